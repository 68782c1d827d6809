// H.264's profile-level-id (RFC 6184, section 8). One profile has several spellings, so these can't
// be compared as text.

// The three bytes of a profile-level-id, which is written in hex, as in 42e01f.
pub data ProfileLevel { profile_idc: u8, constraints: u8, level_idc: u8 }

// What's meant when the parameter is left out: Baseline, at level 1.
pub const default_profile_level = "42000a"

const baseline_idc: u8 = 0x42
const main_idc: u8 = 0x4d
const extended_idc: u8 = 0x58

// Level 1b lies between 1.0 and 1.1. The three oldest profiles write it as 1.1 with a flag among
// the constraints, and the others as 9.
const level_1b_flag: u8 = 0x10
const level_1b_idc: u8 = 9
const level_1_1_idc: u8 = 11

pub fn parse(text: [u8]) -> ProfileLevel? {
  if text.size != 6 { return none }
  [_, profile_idc, constraints, level_idc] = (try u32.of(try text.parse_digits(16))).be_bytes()
  ProfileLevel { profile_idc, constraints, level_idc }
}

pub fn ProfileLevel.to_hex(self) -> Text {
  "{@profile_idc.hex(2)}{@constraints.hex(2)}{@level_idc.hex(2)}"
}

// Returns what to answer, which is the offer's profile at a level that both sides can decode. If
// they allow a different level in each direction, it has the local one. Returns none if the
// profiles differ.
pub fn agree(offered: ProfileLevel, local: ProfileLevel, allows_asymmetry: Bool) -> ProfileLevel? {
  if offered.profile() != local.profile() { return none }
  if allows_asymmetry or local.rank() < offered.rank() {
    offered.at_level_of(local)
  } else {
    offered
  }
}

// Whether two profile-level-ids can be read, and are for the same profile.
pub spec fn are_one_profile(one: [u8], other: [u8]) -> Bool {
  one.size == 6
    and other.size == 6
    and parse(one) is some(first)
    and parse(other) is some(second)
    and first.profile() == second.profile()
}

type Profile = constrained_baseline | baseline | other(u8, u8)

// This follows table 5 of the RFC.
fn ProfileLevel.profile(self) -> Profile {
  constraints = @profile_constraints()
  match (@profile_idc, constraints) {
    (h264.baseline_idc, 0x40 | 0x60 | 0xc0 | 0xe0) => :constrained_baseline
    (h264.main_idc, 0x80 | 0xa0 | 0xc0 | 0xe0) => :constrained_baseline
    (h264.extended_idc, 0xc0 | 0xe0) => :constrained_baseline
    (h264.baseline_idc, 0x00 | 0x20 | 0x80 | 0xa0) => :baseline
    (h264.extended_idc, 0x80 | 0xa0) => :baseline
    (h264.main_idc, 0x40) => :other(main_idc, 0)
    (h264.extended_idc, 0x20) => :other(extended_idc, 0)
    else => :other(@profile_idc, constraints)
  }
}

fn ProfileLevel.flags_level_1b(self) -> Bool {
  @profile_idc is h264.baseline_idc | h264.main_idc | h264.extended_idc
}

// The constraints that are about the profile, and not the level.
fn ProfileLevel.profile_constraints(self) -> u8 {
  if @flags_level_1b() { @constraints & ~level_1b_flag } else { @constraints }
}

fn ProfileLevel.is_level_1b(self) -> Bool {
  @level_idc == level_1b_idc
    or (@level_idc == level_1_1_idc and @profile_constraints() != @constraints)
}

// Puts the levels in order.
fn ProfileLevel.rank(self) -> Int {
  if @is_level_1b() { 2 * Int(level_1_1_idc) - 1 } else { 2 * Int(@level_idc) }
}

// The two have the same profile, so they spell their levels in the same way.
fn ProfileLevel.at_level_of(self, other: ProfileLevel) -> ProfileLevel {
  flag = other.constraints ^ other.profile_constraints()
  ProfileLevel { ..self, constraints: @profile_constraints() | flag, level_idc: other.level_idc }
}
