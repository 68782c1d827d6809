// Numbers the answers of a call (RFC 3264, sections 5 and 8).

import ./capabilities { BadCapabilities }

// What an answer's o= line says.
pub data Origin { session_id: u64, version: u64 }

// The other side may read them as signed numbers.
pub fn Origin.check(self) fails BadCapabilities {
  if Int.of(max(@session_id, @version)) is none {
    fail BadCapabilities { message: "a session's id and version have to be less than 2^63" }
  }
}

// Returns the origin for an answer that differs from the one with this origin.
pub fn Origin.next(self) -> Origin fails BadCapabilities {
  if @version >= Int.max_value() {
    fail BadCapabilities { message: "the session's version would reach 2^63" }
  }

  Origin { ..self, version: @version + 1 }
}
