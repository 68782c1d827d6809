// Decides where packets to an address would go. One address has many spellings, so this can't go by
// the text, or by the family that a c= line gives.

// An address is unusable if it's for many hosts, or if programs would read it in different ways.
pub type Reach = nobody | one_host | unusable

// Reads an offer's address, which may be a hold that's no proper address.
pub fn Reach.of(host: Str) -> Reach {
  claim if result != :unusable { is_proper_or_hold(host) }

  if is_zeros(host) or host.lower_ascii() is ".invalid" | ".invalid." { return :nobody }
  Reach.of_proper(host)
}

// Anything but an IP address or a name is unusable, since the server will log it and resolve it.
pub fn Reach.of_proper(host: Str) -> Reach {
  claim if result != :unusable { is_proper(host) }

  (address, zone) = host.cut('%')
  kind = Url.host_kind(address) else return :unusable
  if zone is some(text) and not (kind is :v6(_, _) and has_name_characters(text)) {
    return :unusable
  }

  match kind {
    :name | :ends_in_number | :unicode => of_name(address)
    :v4(number) => of_ipv4(number)
    :v6(0, 0) => :nobody
    :v6(0, low) if (low >> 32) == 0xffff => of_ipv4(u32.wrap(low))  // As in ::ffff:192.0.2.1.
    :v6(high, _) => if (high >> 56) == 0xff { :unusable } else { :one_host }
  }
}

fn of_name(name: Str) -> Reach {
  claim if result != :unusable { has_labels(name) }

  if not has_name_characters(name) { return :unusable }
  for at, byte in name.bytes {
    begins_label = at == 0 or name[at - 1] == '.'
    if begins_label and byte is '.' | '-' { return :unusable }
  }

  // IPv6 phones write such a name in place of zeros (RFC 6157, section 4.1).
  if name.lower_ascii().trim_suffix(".").ends_with(".invalid") { :nobody } else { :one_host }
}

const name_characters =
  ascii_set_where(c => c is 'a'..='z' | 'A'..='Z' | '0'..='9' | '-' | '_' | '.')

fn has_name_characters(text: Str) -> Bool {
  not text.is_empty() and text.bytes.all(byte => name_characters.has(byte))
}

fn is_zeros(host: Str) -> Bool { host.bytes.all(byte => byte is '0' | '.' | ':') }

table of_ipv4(number: u32) -> Reach {
  0                         => :nobody
  0xe000_0000..=0xefff_ffff => :unusable  // Multicast
  0xffff_ffff               => :unusable  // Broadcast
  else                      => :one_host
}

pub type Family = ipv4 | ipv6 | name

pub fn Family.of(host: Str) -> Family {
  claim if is_ipv4(host) { result == :ipv4 }
  claim if is_ipv6(host) { result == :ipv6 }

  (without_zone, _) = host.cut('%')
  kind = Url.host_kind(without_zone) else {
    // Of what can't be read, only holds are accepted, such as 000.0.0.0 and .invalid.
    return if not is_zeros(host) { :name } else if host.has(':') { :ipv6 } else { :ipv4 }
  }

  match kind {
    :name | :ends_in_number | :unicode => :name
    :v4(_) => :ipv4
    :v6(0, low) if (low >> 32) == 0xffff => :ipv4
    :v6(_, _) => :ipv6
  }
}

// What an address means, so that two spellings of it are equal.
pub type Host = ipv4(u32) | ipv6(u64, u64) | other(Text)

pub fn Host.of(address: Str) -> Host {
  match Url.host_kind(address) else return :other(address) {
    :name | :ends_in_number | :unicode => :other(address.lower_ascii())
    :v4(number) => :ipv4(number)
    :v6(0, low) if (low >> 32) == 0xffff => :ipv4(u32.wrap(low))
    :v6(high, low) => :ipv6(high, low)
  }
}

// Whether this is an IP address or a name. Only an IPv6 address may have a zone.
pub spec fn is_proper(host: Str) -> Bool {
  if host.cut('%').1 is some(zone) {
    parsed_ipv6(host.cut('%').0) is not none and has_name_bytes(zone)
  } else {
    parsed_ipv4(host) is not none or parsed_ipv6(host) is not none or has_labels(host)
  }
}

// An offer also has two ways to write a hold that aren't proper addresses.
pub spec fn is_proper_or_hold(host: Str) -> Bool {
  is_proper(host)
    or (every byte in host.bytes { byte == '0' or byte == '.' or byte == ':' })
    or host.lower_ascii() == ".invalid"
    or host.lower_ascii() == ".invalid."
}

spec fn has_name_bytes(text: [u8]) -> Bool {
  text.size > 0 and every byte in text {
    'a' <= byte <= 'z'
      or 'A' <= byte <= 'Z'
      or '0' <= byte <= '9'
      or byte == '-'
      or byte == '_'
      or byte == '.'
  }
}

// No label is empty or begins with a hyphen. A final dot begins no label.
spec fn has_labels(name: [u8]) -> Bool {
  has_name_bytes(name) and every at, byte in name {
    if at == 0 or name[at - 1] == '.' { byte != '.' and byte != '-' }
  }
}

// Whether one host is an IPv4 address and the other an IPv6 one.
pub spec fn are_of_two_families(one: Str, other: Str) -> Bool {
  (is_ipv4(one) and is_ipv6(other)) or (is_ipv6(one) and is_ipv4(other))
}

spec fn is_ipv4(host: Str) -> Bool {
  parsed_ipv4(host.cut('%').0) is not none
    or (parsed_ipv6(host.cut('%').0) is some((high, low))
      and high == 0
      and 0xffff_0000_0000 <= low <= 0xffff_ffff_ffff)
}

spec fn is_ipv6(host: Str) -> Bool {
  parsed_ipv6(host.cut('%').0) is not none and not is_ipv4(host)
}
