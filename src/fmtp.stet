// What the text of an a=fmtp line means, as in minptime=10;useinbandfec=1, and when two of them
// fit. Only claims use this. It follows NOTES.md, and is kept apart from the code that it checks.

import ./codec { PayloadType }
import ./h264

pub spec fn is_blank(text: [u8]) -> Bool {
  every character in utf8_chars(text) { is_blank_char(character) }
}

pub spec fn name_of(part: [u8]) -> [u8] { part.cut('=').0.trim().lower_ascii() }

spec fn value_of(part: [u8]) -> [u8] { (part.cut('=').1 else "").trim().lower_ascii() }

// The first value that these parts give a parameter.
pub spec fn value_among(parts: [[u8]], name: [u8]) -> [u8]? {
  last = try parts.last()
  if value_among(parts[..parts.size - 1], name) is some(earlier) { return earlier }
  if not is_blank(last) and name_of(last) == name { value_of(last) } else { none }
}

pub spec fn value_in(text: [u8], name: [u8]) -> [u8]? { value_among(text.parts(';'), name) }

// Whether two sides that have this encoding mean the same format by it.
pub spec fn fit(encoding_name: Str, theirs: [u8], ours: [u8]) -> Bool {
  opaque

  name = encoding_name.lower_ascii()
  if name == "g729" { return agree_on(theirs, ours, "annexb", "yes") }
  if name == "vp9" { return agree_on(theirs, ours, "profile-id", "0") }
  if name == "av1" { return agree_on(theirs, ours, "profile", "0") }
  if name == "h264" {
    return agree_on(theirs, ours, "packetization-mode", "0")
      and h264.are_one_profile(
        value_in(theirs, "profile-level-id") else "42000a",
        value_in(ours, "profile-level-id") else "42000a",
      )
  }

  if name == "h265" {
    id = value_in(ours, "profile-id") else "1"
    return agree_on(theirs, ours, "profile-space", "0")
      and agree_on(theirs, ours, "profile-id", "1")
      and (id == "1"
        or id == "2"
        or id == "3"
        or agree_on(theirs, ours, "interop-constraints", "b00000000000"))
      and agree_on(theirs, ours, "tier-flag", "0")
      and agree_on(theirs, ours, "tx-mode", "srst")
  }

  // These two name other formats, which have rules of their own.
  if name == "rtx" or name == "red" { return true }

  has_only_preferences = name == "opus"
    or name == "pcmu"
    or name == "pcma"
    or name == "g722"
    or name == "vp8"
    or name == "ulpfec"
    or name == "flexfec"
    or name == "flexfec-03"
    or name == "telephone-event"
    or name == "cn"
  has_only_preferences
    or every parameter: Text { value_in(theirs, parameter) == value_in(ours, parameter) }
}

spec fn agree_on(theirs: [u8], ours: [u8], name: [u8], default: [u8]) -> Bool {
  (value_in(theirs, name) else default) == (value_in(ours, name) else default)
}

// Whether an answer gives the server's parameters for this encoding just as they were written. The
// others have originals to renumber, or a level to settle.
pub spec fn is_copied(encoding_name: Str) -> Bool {
  name = encoding_name.lower_ascii()
  name != "rtx" and name != "red" and name != "h264" and name != "h265"
}

// The numbers of the formats that one side's parameters say its format repeats.
pub spec fn originals_in(text: [u8], encoding_name: Str) -> [Int] {
  if encoding_name.equals_no_case_ascii("rtx") and value_in(text, "apt") is some(apt) {
    [value_of_digits(apt, 10)]
  } else if encoding_name.equals_no_case_ascii("red") and not is_blank(text) {
    text.parts('/').map(part => value_of_digits(part.trim(), 10))
  } else {
    []
  }
}

// Whether an answer's parameters name just these originals, in a way that no reader could mistake.
pub spec fn spells_originals(text: [u8], encoding_name: Str, originals: [PayloadType]) -> Bool {
  if encoding_name.equals_no_case_ascii("rtx") {
    originals.size == 1 and has_just(text, "apt", signed_decimal(originals[0]))
  } else if encoding_name.equals_no_case_ascii("red") {
    text == originals.map(number => signed_decimal(number)).join("/")
  } else {
    originals.size == 0
  }
}

// Whether the last part gives this parameter that value, and no other part mentions it.
pub spec fn has_just(text: [u8], name: [u8], value: [u8]) -> Bool {
  parts = text.parts(';')
  parts[parts.size - 1] == name + "=" + value
    and every part in parts[..parts.size - 1] { name_of(part) != name }
}
