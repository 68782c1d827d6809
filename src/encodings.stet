// What's known of each encoding, such as Opus or H.264. To add one, give it an arm in `Traits.of`,
// and say what its parameters mean in `fmtp.fit`, which the claims check this against.
//
// rtx and red aren't here, since they only repeat other formats' packets. See `codec.Layer`.

import ./codec { Parameters }
import ./h264
import ./sdp

pub type Traits {
  // It isn't a codec if it only repairs a stream, or adds tones or background noise to it.
  pub readonly is_codec: Bool = true,
  // The parameters that have to match. The others only say what a receiver prefers, so each side
  // has its own. It's none if that isn't known, and then they all have to match.
  defining: [Defining]? = none,
  profiles: Profiles? = none,
}

// A parameter that changes what's in the packets, so that both sides need the same value.
data Defining { name: Str, default: Str }

// An encoding whose profile and level take more than comparing values, with the further parameter
// that its profile is found in.
table Profiles | parameter: Str {
  h264         | "profile-level-id"
  h265         | "interop-constraints"
}

pub fn Traits.of(name: Str) -> Traits {
  match name.lower_ascii()[..] {
    "opus" | "pcmu" | "pcma" | "g722" | "vp8" => Traits { defining: [] }
    "g729" => Traits { defining: [Defining { name: "annexb", default: "yes" }] }
    "vp9" => Traits { defining: [Defining { name: "profile-id", default: "0" }] }
    "av1" => Traits { defining: [Defining { name: "profile", default: "0" }] }
    "h264" => Traits {
      defining: [Defining { name: "packetization-mode", default: "0" }],
      profiles: :h264,
    }
    "h265" => Traits {
      defining: [
        Defining { name: "profile-space", default: "0" },
        Defining { name: "profile-id", default: "1" },
        Defining { name: "tier-flag", default: "0" },
        Defining { name: "tx-mode", default: "srst" },
      ],
      profiles: :h265,
    }
    "telephone-event" | "cn" | "ulpfec" | "flexfec" | "flexfec-03" => Traits {
      is_codec: false,
      defining: [],
    }
    "tone" | "parityfec" | "1d-interleaved-parityfec" | "raptorfec" => Traits { is_codec: false }
    else => Traits {}
  }
}

// Returns the parameters that are known to have to match.
pub fn Traits.names_to_match(self) -> List<Str> {
  var names = (@defining else []).map(parameter => parameter.name)
  if @profiles is some(profiles) { names.push(profiles.parameter) }
  names
}

// Returns the parameters to answer with, or none if the two sides don't mean the same format.
pub fn Traits.answer(self, theirs: Parameters, ours: Parameters) -> Text? {
  defining = @defining else return if theirs.are_same_as(ours) { ours.text } else { none }
  for parameter in defining {
    if (theirs.get(parameter.name) else parameter.default)
        != (ours.get(parameter.name) else parameter.default) {
      return none
    }
  }

  match @profiles {
    none => ours.text
    some(:h264) => answer_h264(theirs, ours)
    some(:h265) => answer_h265(theirs, ours)
  }
}

fn answer_h264(theirs: Parameters, ours: Parameters) -> Text? {
  offered = try h264.parse(theirs.get("profile-level-id") else h264.default_profile_level)
  local = try h264.parse(ours.get("profile-level-id") else h264.default_profile_level)
  allows_asymmetry =
    theirs.get("level-asymmetry-allowed") == "1" and ours.get("level-asymmetry-allowed") == "1"
  agreed = try h264.agree(offered, local, allows_asymmetry)
  ours.text_with("profile-level-id", agreed.to_hex())
}

// This follows section 7.2.2 of RFC 7798.
fn answer_h265(theirs: Parameters, ours: Parameters) -> Text? {
  // Past the three Main profiles, a profile-id is for a family, which the constraints tell apart.
  default_constraints = "b00000000000"
  if (ours.get("profile-id") else "1") is not "1" | "2" | "3"
      and (theirs.get("interop-constraints") else default_constraints)
        != (ours.get("interop-constraints") else default_constraints) {
    return none
  }

  // An answer may lower the level, but not raise it.
  default_level = "93"
  offered = try sdp.number(theirs.get("level-id") else default_level)
  local = try sdp.number(ours.get("level-id") else default_level)
  ours.text_with("level-id", "{min(offered, local)}")
}
