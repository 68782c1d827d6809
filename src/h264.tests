fn agreed(offered: Str, local: Str, allows_asymmetry: Bool) -> Text? {
  (try agree(try parse(offered), try parse(local), allows_asymmetry)).to_hex()
}

test "a profile matches each of its own spellings, and no other profile" {
  profiles: List<List<Text>> = [
    ["42e01f", "42401f", "42C01F", "4d801f", "58c01f"],  // Constrained Baseline
    ["42001f", "42801f", "42a01f", "58801f"],            // Baseline
    ["4d001f", "4d401f"],                                // Main
    ["58001f", "58201f"],                                // Extended
    ["64001f"],                                          // High
    ["640c1f"],                                          // Constrained High
    ["6e001f"],                                          // High 10
    ["6e101f"],                                          // High 10 Intra
  ]

  for i, offered_spellings in profiles {
    for j, local_spellings in profiles {
      for offered in offered_spellings {
        for local in local_spellings {
          expect agreed(offered, local, false) == if i == j { offered.lower_ascii() } else { none }
        }
      }
    }
  }
}

test agreed {
  "42e034", "42e01f", false => some("42e01f")
  "42e00d", "42e01f", false => some("42e00d")
  "42e00d", "42e01f", true  => some("42e01f")
  "42e034", "4d801f", true  => some("42e01f")
  "42e0", "42e01f", false   => none
  "42e01g", "42e01f", false => none
}

test "level 1b is above 1.0 and below 1.1" {
  expect agreed("42f00b", "42e00a", false) == "42e00a"
  expect agreed("42f00b", "42e00b", false) == "42f00b"
  expect agreed("42e00b", "42f00b", false) == "42f00b"
  expect agreed("640009", "64000a", false) == "64000a"
  expect agreed("64000b", "640009", false) == "640009"
}
