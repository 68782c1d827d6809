// Rearranges a browser's offer, and checks SPEC.md's three rules on whatever answer comes back. It
// reads both texts in its own plain way.

import /offer_answer
import /src/capabilities { Capabilities, Format }
import /src/sdp { Attribute }
import ./helpers/servers { plain_server }

const browser_offer: [u8] = embed "browser_offer.sdp"

const strange_lines: List<Text> = [
  "a=sendonly",
  "a=recvonly",
  "a=inactive",
  "a=sendrecv",
  "a=bundle-only",
  "b=AS:0",
  "m=video 0 UDP/TLS/RTP/SAVPF 97 96",
  "m=video 9 UDP/TLS/RTP/SAVPF 97 99 96 98",
  "a=rtpmap:96 rtx/90000",
  "a=rtpmap:96 AV1/90000",
  "a=fmtp:96 apt=97",
  "a=fmtp:97 apt=98",
  "a=mid:x\rm=video 9 RTP/AVP 96",
]

type Change = remove(u8) | swap(u8, u8) | repeat(u8, u8) | insert(u8, u8) | cut_short(u8, u8)

fn changed_offer(changes: [Change]) -> Text {
  original = browser_offer.utf8_lossy()
  var lines: List<Text> = original.lines().map(line => "{line}")
  for change in changes {
    size = lines.size
    match change {
      :remove(at) => lines[at % size] = ""
      :swap(a, b) => lines.swap(a % size, b % size)
      :repeat(a, b) => lines.insert(b % size + 1, lines[a % size])
      :insert(at, which) => lines.insert(at % size + 1, strange_lines[which % strange_lines.size])
      :cut_short(at, kept) => lines[at % size].truncate(kept)
    }
  }

  lines.join("\r\n")
}

fn ice_server() -> Capabilities {
  var server = plain_server()
  server.session_attributes.push(Attribute { name: "ice-ufrag", value: "8hhY" })
  server.video.formats.append([
    Format {
      payload_type: 82,
      encoding: "H264/90000",
      parameters: "packetization-mode=1;profile-level-id=42e01f",
    },
    Format { payload_type: 83, encoding: "rtx/90000", parameters: "apt=82" },
  ])

  server
}

// Returns the session's lines, and then each section's.
fn blocks(text: Str) -> List<List<Str>> {
  var found: List<List<Str>> = [[]]
  for line in text.lines() {
    if line.starts_with("m=") { found.push([]) }
    found[found.size - 1].push(line.trim())
  }

  found
}

fn directions(lines: [Str]) -> List<Str> {
  lines.filter(line => line is "a=sendrecv" | "a=sendonly" | "a=recvonly" | "a=inactive")
}

fn check_rules(offer: Str, answer: offer_answer.Answer) {
  (offered, answered) = (blocks(offer), blocks(answer.text))
  expect answered.size == offered.size and answer.sections.size == offered.size - 1
  expect answer.text.count("\r") == answer.text.count("\r\n") == answer.text.count("\n")
  for at in 1..offered.size {
    (theirs, ours) = (offered[at], answered[at])
    (their_words, our_words) = (theirs[0].words().list(), ours[0].words().list())
    expect our_words[0] == their_words[0] and our_words[2] == their_words[2]
    expect our_words[3..].all(number => their_words[3..].has(number))
    expect (our_words[1] == "0") == (answer.sections[at - 1].outcome is :refused(_))
    if our_words[1] == "0" { continue }

    stated = if directions(theirs).is_empty() { directions(offered[0]) } else { directions(theirs) }
    expect directions(ours).size == 1
    if stated.has("a=sendonly") or stated.has("a=inactive") or theirs.has("b=AS:0") {
      expect directions(ours)[0] is "a=recvonly" | "a=inactive"
    }

    for line in ours {
      (_, some(original)) = line.cut_text("apt=") else continue
      expect our_words[3..].has(original) and theirs.has(line)
      expect not ours.has("a=rtpmap:{original} rtx/90000")
    }
  }
}

test "a browser's offer is answered" {
  offer = changed_offer([])
  answer = offer_answer.negotiate(offer, ice_server())
  check_rules(offer, answer)
  expect answer.text.lines().filter(line => line.starts_with("m=")) == [
    "m=audio 5000 UDP/TLS/RTP/SAVPF 111 0 126",
    "m=video 5000 UDP/TLS/RTP/SAVPF 96 97 106 107",
    "m=application 0 UDP/DTLS/SCTP webrtc-datachannel",
  ]
}

fn check_changed(changes: [Change]) {
  offer = changed_offer(changes)
  answer = offer_answer.negotiate(offer, ice_server()) catch problem {
    expect problem is :bad_offer(_)
    return
  }

  check_rules(offer, answer)
}

test "the rules hold however the offer is changed" (changes: List<Change>) {
  check_changed(changes)
}

test "the rules hold with any one line removed, or a strange one added" {
  set_time_limit(120s)
  for at in 0..changed_offer([]).lines().size {
    check_changed([:remove(u8(at))])
    for which in 0..strange_lines.size { check_changed([:insert(u8(at), u8(which))]) }
  }
}
