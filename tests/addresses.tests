// Writes addresses in every way that a socket library would read them, and checks that what's done
// with each follows from its number.

import /offer_answer
import /src/capabilities { Capabilities, Transport }
import ./helpers/calls { audio, first, offer, plain_outcomes, problem_with, section_named }
import ./helpers/servers { both_families, demo_server, plain_server, transport }
import ./helpers/summaries { lines_with, outcomes, ports }

type Treatment = sent_to | held | refused

// The family that's written before an address can't be trusted to match it.
fn section_at(host: Str) -> Text { "m=audio 9 RTP/AVP 0|c=IN {each("IP4", "IP6")} {host}" }

fn server_at(address: Str) -> Capabilities {
  Capabilities { ..plain_server(), transports: [Transport { address, port: 5000 }] }
}

fn treatment_of(host: Str) -> Treatment {
  match first(section_at(host), plain_server()).sections[0].outcome {
    :accepted(stream) => if stream.direction.sends { :sent_to } else { :held }
    :refused(reason) => {
      expect reason == :unsupported_address
      :refused
    }
  }
}

// Gives the families of transport that an offer from this host can be answered with.
fn families_for(host: Str) -> Text {
  lines = section_at(host)
  var families = List<Str>()
  for (family, address) in [("IP4", "198.51.100.1"), ("IP6", "2001:db8::1")] {
    if not first(lines, server_at(address)).connections.is_empty() { families.push(family) }
  }

  families.join(" ")
}

fn server_may_use(address: Str) -> Bool { problem_with("v=0", server_at(address)) == "" }

fn check_ipv4(number: u32) {
  [a, b, c, d] = number.be_bytes()
  dotted = "{a}.{b}.{c}.{d}"
  expected: Treatment = match number {
    0 => :held
    0xe000_0000..=0xefff_ffff | 0xffff_ffff => :refused
    else => :sent_to
  }

  in_hex = "0:0:0:0:0:FFFF:{a.hex(2)}{b.hex(2)}:{c.hex(2)}{d.hex(2)}"
  host = each(dotted, "::ffff:{dotted}", "[::ffff:{dotted}]", in_hex)
  expect treatment_of(host) == expected
  expect families_for(host) == if expected == :refused { "" } else { "IP4" }
  expect server_may_use(dotted) == (expected != :refused)
  expect not server_may_use("{dotted}:5000")
}

// Programs differ on these, so there's no telling where the packets would go.
fn check_shorthands(number: u32) {
  [a, b, c, d] = number.be_bytes()
  host = each(
    "{number}",
    "0x{number.hex(8)}",
    "{a}.{number & 0xff_ffff}",
    "0{Int(a).to_radix(8, 3)}.{b}.{c}.{d}",
    "{a}.{b}.{c}.{d}.",
  )

  expect treatment_of(host) == if number == 0 and not host.has('x') { :held } else { :refused }
}

test "an IPv4 address is treated by its number" (number: u32) { check_ipv4(number) }

test "nothing is sent to a shorthand for an IPv4 address" (number: u32) { check_shorthands(number) }

test "IPv4 addresses at the edges of each range" {
  number: u32 = each(0, 1, 0xdfff_ffff, 0xe000_0000, 0xefff_ffff, 0xf000_0000, 0xffff_ffff)
  if each(true, false) { check_ipv4(number) } else { check_shorthands(number) }
}

fn check_ipv6(high: u16, low: u16) {
  expected: Treatment = match (high, low) {
    (0, 0) => :held
    (0xff00..=0xffff, _) => :refused
    else => :sent_to
  }

  short = "{high.hex(1)}::{low.hex(1)}"
  long = "{high.hex(4)}:0:0:0:0:0:0:{low.hex(4)}".upper_ascii()
  host = each(short, long, "[{short}]", "{short}%eth0")
  expect treatment_of(host) == expected
  expect families_for(host) == if expected == :refused { "" } else { "IP6" }
  expect server_may_use(short) == (expected != :refused)
}

test "an IPv6 address is treated by its number" (high: u16, low: u16) { check_ipv6(high, low) }

test "IPv6 addresses at the edges of each range" {
  check_ipv6(each(0, 0xff, 0x2002, 0xfeff, 0xff00, 0xffff), each(0, 1))
}

test treatment_of {
  "phone.example"      => :sent_to
  "sip_1"              => :sent_to
  "invalid.example"    => :sent_to
  "phone.notinvalid"   => :sent_to
  ".invalid"           => :held
  "Hold.INVALID."      => :held
  "phone..example"     => :refused
  "192.0.2.1:4000"     => :refused
  "192.0.2.1/127"      => :refused
  "\u{1b}[2J$(reboot)" => :refused
}

test families_for {
  "phone.example"      => "IP4 IP6"
  "web.1"              => "IP4 IP6"
  ".invalid"           => "IP4 IP6"
  "0"                  => "IP4"
  "000.000.000.000"    => "IP4"
  "0:0"                => "IP6"
  "::192.0.2.1"        => "IP6"
  "64:ff9b::192.0.2.1" => "IP6"
  "1::ffff:192.0.2.1"  => "IP6"
}

test "junk is no address" {
  expect treatment_of(
    each(
      "192.0.2.1%$(reboot)",
      "192.0.2.1%eth0",
      "fe80::1%$(reboot)",
      "fe80::1%",
      "$(reboot).invalid",
      "a..b.invalid",
      "--help",
      "２２４.０.０.１",
      "224。0。0。1",
    )
  ) == :refused
}

test "a byte that isn't UTF-8 is no address" {
  bytes = concat(["v=0\r\nm=audio 4000 RTP/AVP 0\r\nc=IN IP4 ", [u8(0xff)]])
  expect offer_answer.negotiate(bytes, plain_server()).sections[0].outcome
    == :refused(:unsupported_address)
}

test "unusual addresses and holds are accepted" {
  for host in "phone.example. a_b.example xn--bcher-kva.example fe80::1%eth0 [2001:db8::1]".words() {
    expect treatment_of(host) == :sent_to
  }

  for host in "HOLD.invalid. .invalid 000.0.0.0".words() { expect treatment_of(host) == :held }
}

test "the server's own address has to be a proper one" {
  junk = each("...", "bad..name.invalid", "--help", "0.0.0.0:0", ".invalid", "000.0.0.0")
  expect problem_with(offer(audio), server_at(junk))
    == "the server's capabilities: \"{junk}\" isn't an address"
  for address in ["0.0.0.0", "media.example"] {
    answer = first(audio, server_at(address))
    expect outcomes(answer) == "sendrecv" and lines_with("c=", answer) == ["c=IN IP4 {address}"]
  }
}

// None of these can spell a number or a hold, so what they make is a name or nothing.
const pieces: List<Text> = ["", "a", "Z_9", "-", ".", "%", "$", "é"]

test "a name is accepted just if each of its labels is sound" {
  name = "{each(pieces)}{each(pieces)}{each(pieces)}x{each("", ".", "..", ".-y")}"
  is_sound = name.trim_suffix(".")
    .split('.')
    .all(
      label => not (label.is_empty() or label.starts_with("-"))
        and not ["%", "$", "é"].any(junk => label.contains(junk))
    )

  expect treatment_of(name) == if is_sound { :sent_to } else { :refused }
  expect server_may_use(name) == (is_sound and not name.has('_'))
  if not name.ends_with(".") {
    expect treatment_of("{name}.invalid") == if is_sound { :held } else { :refused }
  }
}

test "only an IPv6 address has a zone, which is made of a name's characters" {
  zone = "{each(pieces)}{each(pieces)}{each("", ".invalid")}"
  is_sound = not zone.is_empty() and not ["%", "$", "é"].any(junk => zone.contains(junk))
  expect treatment_of("fe80::1%{zone}") == if is_sound { :sent_to } else { :refused }
  expect treatment_of("{each("192.0.2.1", "0.0.0.0", "phone.example", "ff02::1")}%{zone}")
    == :refused
}

fn outcome_at(address: Str) -> Text { plain_outcomes("{audio}|c=IN {address}") }

test outcome_at {
  "IP6 hold.invalid"     => "recvonly"
  "IP6 ::ffff:0.0.0.0"   => "recvonly"
  "IP6 [::]"             => "recvonly"
  "IP4 0x0"              => "unsupported_address"
  "IP4 ff02::1"          => "unsupported_address"
  "IP6 ::ffff:224.0.0.1" => "unsupported_address"
  "IP4 3758096385"       => "unsupported_address"
  "IP4 255.255.255.255"  => "unsupported_address"
}

test "a section with two addresses is refused" {
  (one, other) = ("c=IN IP4 {each("0.0.0.0", "233.252.0.1/127")}", "c=IN IP4 192.0.2.7")
  expect plain_outcomes("{audio}|{one}|{other}") == "unsupported_address"
  expect plain_outcomes("{one}|{other}|{audio}|{audio}|{other}") == "unsupported_address sendrecv"
  expect plain_outcomes("{audio}|{other}|{other}") == "sendrecv"

  bundle = "a=group:BUNDLE a only|{section_named("a")}|{section_named("only")}"
  expect plain_outcomes("{bundle}|{one}|{other}") == "sendrecv unsupported_address"
}

test "a zone or brackets don't change an address's family, and come back as they were written" {
  (host, port) = each(("::ffff:192.0.2.1%eth0", "5002"), ("[2001:db8::1]", "5000"))
  answer = first("{audio}|c=IN IP6 {host}", both_families())
  expect outcomes(answer) == "sendrecv" and ports(answer) == port
  expect answer.connections[0].remote_address == host
}

test "the server's own address can't have a zone or brackets" {
  address = each("fe80::1%eth0", "[2001:db8::2]")
  expect problem_with(offer(audio), demo_server([transport(5000, address)]))
    == "the server's capabilities: \"{address}\" isn't an address"
}

test "a section's c= lines have to spell their host in the same way" {
  expect outcomes(first("{audio}|c=IN IP4 phone.example|c=IN IP4 PHONE.example"))
    == "unsupported_address"
}
