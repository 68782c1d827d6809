test parse_encoding {
  "opus/48000/2"   => some(Encoding { name: "opus", clock_rate: 48000, channels: 2 })
  "VP8/90000"      => some(Encoding { name: "VP8", clock_rate: 90000, channels: 1 })
  "VP8"            => none
  "/90000"         => none
  "VP8/0"          => none
  "VP8/4294967296" => none
  "opus/48000/0"   => none
  "opus/48000/2/1" => none
}

test parse_payload_type {
  "0"   => some(0)
  "127" => some(127)
  "128" => none
  "+9"  => none
  ""    => none
}

test "parameters are found whatever their case and spacing" {
  parameters =
    parse_parameters(" MinPTime = 10 ; flag;; mode=SRST; minptime=10") else panic("refused")
  expect parameters.get("minptime") == "10"
  expect parameters.get("mode") == "srst"
  expect parameters.get("flag") == ""
  expect parameters.get("min") is none
}

expect parse_parameters("apt=96;APT=98") is none

// Reads a format such as "VP9/90000 profile-id=2".
fn sample(payload_type: PayloadType, text: Str) -> Codec {
  (encoding, parameters) = text.cut(' ')
  Codec.parse(payload_type, encoding, parameters else "") else panic("bad sample")
}

fn answer_to(offered: Str, local: Str) -> Text? {
  answer_parameters(sample(96, offered), sample(120, local))
}

test answer_to {
  "VP8/90000", "vp8/90000"                               => some("")
  "VP8/90000", "VP9/90000"                               => none
  "PCMU/8000/1", "PCMU/8000"                             => some("")
  "L16/44100/2", "L16/44100"                             => none
  "CN/8000", "CN/16000"                                  => none
  "opus/48000/2 stereo=1", "opus/48000/2 useinbandfec=1" => some("useinbandfec=1")
  "VP9/90000", "VP9/90000 profile-id=0"                  => some("profile-id=0")
  "VP9/90000 profile-id=2", "VP9/90000"                  => none
  "AV1/90000 level-idx=5;profile=0", "AV1/90000"         => some("")
  "AV1/90000 profile=1", "AV1/90000 profile=0"           => none
  "G729/8000", "G729/8000 annexb=yes"                    => some("annexb=yes")
  "G729/8000 annexb=no", "G729/8000"                     => none
}

test "an unknown encoding needs the same parameters, in any order" {
  expect answer_to("AMR/8000 octet-align=1; crc=1", "AMR/8000 crc=1;octet-align=1")
    == "crc=1;octet-align=1"
  expect answer_to("AMR/8000 octet-align=1", "AMR/8000") is none
  expect answer_to("AMR/8000", "AMR/8000 octet-align=1") is none
}

fn h264_answer(offered: Str, local: Str) -> Text? {
  answer_to("H264/90000 {offered}", "H264/90000 {local}")
}

test h264_answer {
  "", ""                               => some("profile-level-id=42000a")
  "", "profile-level-id=42e01f"        => none
  "packetization-mode=1", ""           => none
  "packetization-mode=0", "max-br=500" => some("max-br=500;profile-level-id=42000a")
  "profile-level-id=42e00d", "Profile-Level-Id=42e01f;" => some("profile-level-id=42e00d")
  "profile-level-id=nonsense", ""      => none
}

test "H.264's level may go up only if both sides allow asymmetry" {
  (low, high, allowed) =
    ("profile-level-id=42e00d", "profile-level-id=42e01f", "level-asymmetry-allowed=1")
  expect h264_answer("{allowed};{low}", "{allowed};{high}") == "{allowed};{high}"
  expect h264_answer(low, "{allowed};{high}") == "{allowed};{low}"
  expect h264_answer("{allowed};{low}", high) == low
}

fn h265_answer(offered: Str, local: Str) -> Text? {
  answer_to("H265/90000 {offered}", "H265/90000 {local}")
}

test h265_answer {
  "level-id=180;profile-id=1;tier-flag=0;tx-mode=SRST", "" => some("level-id=93")
  "level-id=90", "level-id=120"                            => some("level-id=90")
  "", "level-id=120"                                       => some("level-id=93")
  "profile-id=2", ""                                       => none
  "", "tier-flag=1"                                        => none
  "level-id=high", ""                                      => none
}

test "H.265 is answered at the lower level" (offered: u8, local: u8) {
  expect h265_answer("level-id={offered}", "level-id={local}") == "level-id={min(offered, local)}"
}

test "H.265's Main 4:4:4 isn't Main 4:2:2 10, though both have profile-id 4" {
  range_extensions = "profile-id=4;interop-constraints"
  expect h265_answer("{range_extensions}=BE0800000000", "{range_extensions}=BD0800000000") is none
}

// The first byte of the constraints begins with four flags about the source, which a Main profile
// doesn't depend on. The later profiles are told apart by the rest (H.265, annex A).
test "an H.265 profile matches each of its own spellings, and no other profile" {
  profiles: List<List<(Int, Text)>> = [
    [(1, ""), (1, "B00000000000"), (1, "900000000000")],  // Main
    [(2, ""), (2, "000000000000")],                       // Main 10
    [(3, ""), (3, "900000000000")],                       // Main Still Picture
    [(4, ""), (4, "B00000000000")],                       // What's meant with no constraints
    [(4, "B98800000000"), (4, "b98800000000")],           // Main 12
    [(4, "BD0800000000")],                                // Main 4:2:2 10
    [(4, "BE0800000000")],                                // Main 4:4:4
    [(4, "BE2800000000")],                                // Main 4:4:4 Intra
    [(9, "BF8C00000000")],                                // Screen-Extended Main
    [(9, "BE0C00000000")],                                // Screen-Extended Main 4:4:4
  ]

  for i, offered_spellings in profiles {
    for j, local_spellings in profiles {
      for offered in offered_spellings {
        for local in local_spellings {
          expect (h265_answer(h265_profile(offered), h265_profile(local)) is not none) == (i == j)
        }
      }
    }
  }
}

fn h265_profile(spelling: (Int, Text)) -> Text {
  (id, constraints) = spelling
  "profile-id={id}" + if constraints.is_empty() { "" } else { ";interop-constraints={constraints}" }
}

test "each side keeps its own preferences" {
  name = each(
    "opus",
    "PCMU",
    "PCMA",
    "G722",
    "VP8",
    "ulpfec",
    "flexfec",
    "flexfec-03",
    "telephone-event",
    "CN",
  )
  expect answer_to("{name}/8000 x=1", "{name}/8000 x=2") == "x=2"
}

test "repair, key presses and comfort noise carry no media" {
  name = each("rtx", "RED", "ulpfec", "flexfec", "flexfec-03", "telephone-event", "CN")
  expect not Encoding { name, clock_rate: 8000, channels: 1 }.carries_media()
}
