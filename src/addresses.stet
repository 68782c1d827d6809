// Reads an address, to find where packets to it would go, its IP family and which host it is. One
// address has many spellings, so none of those can go by the text, or by the family that a c= line
// gives.

import ./sdp

// What an address says, apart from its zone.
type Form = ipv4(u32) | ipv6(u64, u64) | name | unreadable

// A zone names a network interface, as in fe80::1%eth0.
type Zone = absent | sound | unsound

fn parse(text: Str) -> (Form, Zone) {
  (address, suffix) = text.cut('%')
  kind = Url.host_kind(address)
  form: Form = match kind {
    some(:v4(number)) => :ipv4(number)
    some(:v6(0, low)) if (low >> 32) == 0xffff => :ipv4(u32.wrap(low))  // As in ::ffff:192.0.2.1.
    some(:v6(high, low)) => :ipv6(high, low)
    some(:name | :ends_in_number | :unicode) => :name
    none => :unreadable
  }

  zone = suffix else return (form, :absent)
  (form, if kind is some(:v6(_, _)) and has_name_characters(zone) { :sound } else { :unsound })
}

// A hold is an address that names no host, such as 0.0.0.0. An address is unusable if it's for many
// hosts, or if programs would read it in different ways.
pub type Reach = hold | one_host | unusable

// Reads an offer's address, which may be a hold that's no proper address.
pub fn Reach.of(text: Str) -> Reach {
  claim if result != :unusable { is_proper_or_hold(text) }

  if is_zeros(text) or text.lower_ascii() is ".invalid" | ".invalid." { return :hold }
  Reach.of_proper(text)
}

// Anything but an IP address or a name is unusable, since the server will log it and resolve it.
// That goes for the zone too, which is passed on with the rest.
fn Reach.of_proper(text: Str) -> Reach {
  claim if result != :unusable { is_proper(text) }

  match parse(text) {
    (:unreadable, _) | (_, :unsound) => :unusable
    (:name, _) => of_name(text)
    (:ipv4(number), _) => of_ipv4(number)
    (:ipv6(0, 0), _) => :hold
    (:ipv6(high, _), _) => if (high >> 56) == 0xff { :unusable } else { :one_host }
  }
}

table of_ipv4(number: u32) -> Reach {
  0                         => :hold
  0xe000_0000..=0xefff_ffff => :unusable  // Multicast
  0xffff_ffff               => :unusable  // Broadcast
  else                      => :one_host
}

fn of_name(name: Str) -> Reach {
  claim if result != :unusable { has_labels(name) }

  if not has_name_characters(name) { return :unusable }
  for at, byte in name.bytes {
    begins_label = at == 0 or name[at - 1] == '.'
    if begins_label and byte is '.' | '-' { return :unusable }
  }

  // IPv6 phones write such a name in place of zeros (RFC 6157, section 4.1).
  if name.lower_ascii().trim_suffix(".").ends_with(".invalid") { :hold } else { :one_host }
}

const name_characters =
  ascii_set_where(c => c is 'a'..='z' | 'A'..='Z' | '0'..='9' | '-' | '_' | '.')

fn has_name_characters(text: Str) -> Bool {
  not text.is_empty() and text.bytes.all(byte => name_characters.has(byte))
}

fn is_zeros(host: Str) -> Bool { host.bytes.all(byte => byte is '0' | '.' | ':') }

const written_characters =
  ascii_set_where(c => c is 'a'..='z' | 'A'..='Z' | '0'..='9' | '.' | ':' | '-')

// Whether the server may give this as its own address. That's copied into the answer, for any
// parser to read, so it can't have the brackets, zones and underscores that an offer is forgiven.
// SDP's grammar for addresses and names has none of them (RFC 8866, section 9).
pub fn is_fit_for_answer(text: Str) -> Bool {
  claim if result { is_proper(text) and sdp.is_one_line(text) }

  text.bytes.all(byte => written_characters.has(byte)) and Reach.of_proper(text) != :unusable
}

pub type Family = ipv4 | ipv6 | name

// A zone only picks an interface, so it has no bearing on the family.
pub fn Family.of(text: Str) -> Family {
  claim if is_ipv4(text) { result == :ipv4 }
  claim if is_ipv6(text) { result == :ipv6 }

  match parse(text).0 {
    :ipv4(_) => :ipv4
    :ipv6(_, _) => :ipv6
    :name => :name
    // Of what can't be read, only holds are accepted, such as 000.0.0.0 and .invalid.
    :unreadable => if not is_zeros(text) { :name } else if text.has(':') { :ipv6 } else { :ipv4 }
  }
}

// What an address means, so that two spellings of it are equal.
pub type Host = ipv4(u32) | ipv6(u64, u64) | other(Text)

// One number may be two hosts in two zones, and only the operating system knows which spellings are
// one zone. So an address that has a zone goes by its spelling, as one that can't be read does.
pub fn Host.of(text: Str) -> Host {
  match parse(text) {
    (:ipv4(number), :absent) => :ipv4(number)
    (:ipv6(high, low), :absent) => :ipv6(high, low)
    (:name, :absent) => :other(text.lower_ascii())
    else => :other(text)
  }
}

// Only claims use the rest of this file.

// Whether it's the likes of 0.0.0.0 or ::, or another way to name no host.
pub spec fn is_hold(host: Str) -> Bool {
  (every byte in host.bytes { byte == '0' or byte == '.' or byte == ':' })
    or Reach.of(host) == :hold
}

// Whether this is an IP address or a name. Only an IPv6 address may have a zone.
pub spec fn is_proper(host: Str) -> Bool {
  if host.cut('%').1 is some(zone) {
    parsed_ipv6(host.cut('%').0) is not none and has_name_bytes(zone)
  } else {
    parsed_ipv4(host) is not none or parsed_ipv6(host) is not none or has_labels(host)
  }
}

// An offer also has two ways to write a hold that aren't proper addresses.
pub spec fn is_proper_or_hold(host: Str) -> Bool {
  is_proper(host)
    or (every byte in host.bytes { byte == '0' or byte == '.' or byte == ':' })
    or host.lower_ascii() == ".invalid"
    or host.lower_ascii() == ".invalid."
}

spec fn has_name_bytes(text: [u8]) -> Bool {
  text.size > 0 and every byte in text {
    'a' <= byte <= 'z'
      or 'A' <= byte <= 'Z'
      or '0' <= byte <= '9'
      or byte == '-'
      or byte == '_'
      or byte == '.'
  }
}

// No label is empty or begins with a hyphen. A final dot begins no label.
spec fn has_labels(name: [u8]) -> Bool {
  has_name_bytes(name) and every at, byte in name {
    if at == 0 or name[at - 1] == '.' { byte != '.' and byte != '-' }
  }
}

// Whether one host is an IPv4 address and the other an IPv6 one.
pub spec fn are_of_two_families(one: Str, other: Str) -> Bool {
  (is_ipv4(one) and is_ipv6(other)) or (is_ipv6(one) and is_ipv4(other))
}

spec fn is_ipv4(host: Str) -> Bool {
  parsed_ipv4(host.cut('%').0) is not none
    or (parsed_ipv6(host.cut('%').0) is some((high, low))
      and high == 0
      and 0xffff_0000_0000 <= low <= 0xffff_ffff_ffff)
}

spec fn is_ipv6(host: Str) -> Bool {
  parsed_ipv6(host.cut('%').0) is not none and not is_ipv4(host)
}
