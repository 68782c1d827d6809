fn agreed(offered: Str, local: Str, allows_asymmetry: Bool) -> Text? {
  (try agree(try parse(offered), try parse(local), allows_asymmetry)).to_hex()
}

test "a profile matches each of its own spellings, and no other profile" {
  profiles: List<List<Text>> = [
    ["42e01f", "42401f", "42C01F", "4d801f", "58c01f"],  // Constrained Baseline
    ["42001f", "42801f", "42a01f", "58801f"],            // Baseline
    ["4d001f", "4d401f"],                                // Main
    ["58001f", "58201f"],                                // Extended
    ["64001f"],                                          // High
    ["640c1f"],                                          // Constrained High
    ["6e001f"],                                          // High 10
    ["6e101f"],                                          // High 10 Intra
  ]

  for i, offered_spellings in profiles {
    for j, local_spellings in profiles {
      for offered in offered_spellings {
        for local in local_spellings {
          expect agreed(offered, local, false) == if i == j { offered.lower_ascii() } else { none }
        }
      }
    }
  }
}

test agreed {
  "42e034", "42e01f", false => some("42e01f")
  "42e00d", "42e01f", false => some("42e00d")
  "42e00d", "42e01f", true  => some("42e01f")
  "42e034", "4d801f", true  => some("42e01f")
  "42e0", "42e01f", false   => none
  "42e01g", "42e01f", false => none
}

test "level 1b is above 1.0 and below 1.1" {
  expect agreed("42f00b", "42e00a", false) == "42e00a"
  expect agreed("42f00b", "42e00b", false) == "42f00b"
  expect agreed("42e00b", "42f00b", false) == "42f00b"
  expect agreed("640009", "64000a", false) == "64000a"
  expect agreed("64000b", "640009", false) == "640009"
}

test "the three oldest profiles all flag level 1b" {
  (level_1b, level_1_1) = each(("42100b", "42000b"), ("4d100b", "4d000b"), ("58100b", "58000b"))
  expect agreed(level_1b, level_1_1, false) == level_1b
  expect agreed(level_1_1, level_1b, false) == level_1b
}

// Table 5 of RFC 6184 gives each profile's constraints as bits, where x may be either.
fn profile_in_table(profile_idc: u8, constraints: u8) -> Str? {
  rows = [
    ("CB", 0x42, "x1xx0000"),
    ("CB", 0x4d, "1xxx0000"),
    ("CB", 0x58, "11xx0000"),
    ("B", 0x42, "x0xx0000"),
    ("B", 0x58, "10xx0000"),
    ("M", 0x4d, "0x0x0000"),
    ("E", 0x58, "00xx0000"),
  ]

  bits = Int(constraints).to_radix(2, 8)
  for (name, idc, pattern) in rows {
    if idc == profile_idc
        and List.filled_by(8, i => pattern[i] == 'x' or pattern[i] == bits[i]).all(fits => fits) {
      return name
    }
  }

  none
}

test "every spelling of the oldest profiles is the profile that the RFC's table says" {
  (name, usual) = each(("CB", "42e01f"), ("B", "42001f"), ("M", "4d001f"), ("E", "58001f"))
  for profile_idc in [baseline_idc, main_idc, extended_idc] {
    for constraints in 0..=255 {
      spelling = "{profile_idc.hex(2)}{constraints.hex(2)}1f"
      is_same = profile_in_table(profile_idc, u8(constraints)) == name
      expect (agreed(spelling, usual, false) is not none) == is_same
    }
  }
}
