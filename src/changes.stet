// Tells the server what an answer changes, so that it needn't compare two results.

import ./addresses { Host }
import ./connection { Connection }
import ./negotiation { Agreement }
import ./past { Past }

// A stream that was accepted both times, with the same position, kind and mid.
pub data RunningStream {
  // Its section's position.
  section: Size,
  direction_changed: Bool,
  // Whether their order changed, or any field of one.
  formats_changed: Bool,
  // Whether its connection isn't the continuation of the one that it had.
  connection_changed: Bool,
}

pub data ContinuedConnection {
  // An index into the answer's connections. That connection's `continues` says which old one it is.
  connection: Size,
  // Whether the remote address or port changed.
  remote_changed: Bool,
  // Whether ICE is now in use and wasn't, or is in use with another remote ice-ufrag or ice-pwd.
  ice_restarts: Bool,
  // Whether the protocol became secure or stopped being secure, the DTLS role changed, or the
  // remote fingerprint, tls-id or crypto lines did.
  needs_new_keys: Bool,
}

// What has changed since the last answer. In a first answer, everything is new.
pub data Changes {
  // Streams are named by their sections' positions. A new one may be where another has just ended.
  new_streams: List<Size> = [],
  ended_streams: List<Size> = [],
  running_streams: List<RunningStream> = [],
  // These are indexes into the last answer's connections. A new connection may have the transport
  // of one of them, so close them first.
  closed_connections: List<Size> = [],
  continued_connections: List<ContinuedConnection> = [],
}

pub fn between(past: Past, now: Agreement) -> Changes {
  proved require now.has_connections()
  proved require every path in now.connections {
    if path.continues is some(index) { index < past.connections.size }
  }

  var changes = Changes {}
  changes.add_streams(past, now)
  changes.add_connections(past.connections, now.connections)
  changes
}

fn Changes.add_streams(edit self, past: Past, now: Agreement) {
  proved require now.has_connections()

  for at, section in now.sections {
    if section.outcome is :accepted(stream) {
      if past.stream_for(at, section.kind, section.mid) is some(before) {
        @running_streams.push(RunningStream {
          section: at,
          direction_changed: stream.direction != before.direction,
          formats_changed: stream.formats != before.formats,
          connection_changed: now.connections[stream.connection].continues != before.connection,
        })

        continue
      }

      @new_streams.push(at)
    }

    if past.sections.get(at)?.outcome is some(:accepted(_)) { @ended_streams.push(at) }
  }
}

fn Changes.add_connections(edit self, last: [Connection], now: [Connection]) {
  proved require every path in now {
    if path.continues is some(index) { index < last.size }
  }

  var continued = Set<Size>()
  for at, path in now {
    index = path.continues else continue
    before = last[index]
    continued.add(index)
    @continued_connections.push(ContinuedConnection {
      connection: at,
      remote_changed: has_moved(before, path),
      ice_restarts: restarts_ice(before, path),
      needs_new_keys: needs_new_keys(before, path),
    })
  }

  for index in 0..last.size {
    if not continued.has(index) { @closed_connections.push(index) }
  }
}

fn has_moved(before: Connection, now: Connection) -> Bool {
  now.remote_port != before.remote_port
    or Host.of(now.remote_address) != Host.of(before.remote_address)
}

fn restarts_ice(before: Connection, now: Connection) -> Bool {
  now.uses_ice
    and (not before.uses_ice or differ("ice-ufrag", before, now) or differ("ice-pwd", before, now))
}

fn needs_new_keys(before: Connection, now: Connection) -> Bool {
  now.is_secure != before.is_secure
    or now.dtls_role != before.dtls_role
    or differ("fingerprint", before, now)
    or differ("tls-id", before, now)
    or differ("crypto", before, now)
}

// Whether the other side's lines with this name differ, other than in their order.
fn differ(name: Str, before: Connection, now: Connection) -> Bool {
  values_of(name, before) != values_of(name, now)
}

// A fingerprint is a hash's name and hex digits. In the other lines, case is part of the value.
fn values_of(name: Str, path: Connection) -> Set<Text> {
  var values = Set<Text>()
  for line in path.remote_attributes {
    if line.name == name {
      values.add(if name == "fingerprint" { line.value.lower_ascii() } else { line.value })
    }
  }

  values
}
