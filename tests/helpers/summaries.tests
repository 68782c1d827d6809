// Puts the parts of an answer into words, so that a test can say what it expects in one line.

import /offer_answer { Answer }
import /src/formats { DroppedFormat }
import /src/negotiation { Stream }

// Gives each section's direction, or else its reason.
pub fn outcomes(answer: Answer) -> Text {
  answer.sections
    .map(section => match section.outcome {
      :accepted(stream) => stream.direction.name
      :refused(reason) => reason.name
    })
    .join(" ")
}

// Returns the lines of the answer's text that begin with this.
pub fn lines_with(start: Str, answer: Answer) -> List<Text> {
  answer.text.lines().filter(line => line.starts_with(start)).map(line => "{line}")
}

// Gives the port of each m= line in the answer's text.
pub fn ports(answer: Answer) -> Text {
  lines_with("m=", answer).map(line => "{line.words().list()[1]}").join(" ")
}

pub fn stream(answer: Answer, position: Int) -> Stream {
  :accepted(accepted) = answer.sections[position].outcome else panic("the section was refused")
  accepted
}

// Gives a section's agreed numbers, which its m= line has to have too, and then those left out.
pub fn formats(answer: Answer, position: Int = 0) -> Text {
  section = answer.sections[position]
  :accepted(accepted) = section.outcome else return reasons(section.dropped)
  numbers = accepted.formats.map(format => "{format.payload_type}").join(" ")
  expect lines_with("m=", answer)[position].ends_with(" {section.protocol} {numbers}")
  if section.dropped.is_empty() { numbers } else { "{numbers}, {reasons(section.dropped)}" }
}

pub fn reasons(dropped: [DroppedFormat]) -> Text {
  dropped.map(each => "{each.format} {each.reason.name}").join(", ")
}

// Gives the index of the old connection that each one continues, or else "new".
pub fn continued(answer: Answer) -> Text {
  answer.connections.map(path => path.continues.map(index => "{index}") else "new").join(" ")
}

// Puts an answer's changes into words, apart from what's the same as before. A stream's position
// comes before the word, and a connection's index after it.
pub fn changes(answer: Answer) -> Text {
  all = answer.changes
  var said = all.ended_streams.map(at => "{at} ended") + all.new_streams.map(at => "{at} new")
  for each in all.running_streams {
    if each.direction_changed { said.push("{each.section} direction") }
    if each.formats_changed { said.push("{each.section} formats") }
    if each.connection_changed { said.push("{each.section} connection") }
  }

  said.append(all.closed_connections.map(index => "closed {index}"))
  for each in all.continued_connections {
    if each.remote_changed { said.push("remote {each.connection}") }
    if each.ice_restarts { said.push("ice {each.connection}") }
    if each.needs_new_keys { said.push("keys {each.connection}") }
  }

  said.join(", ")
}

// Gives an answer's version, ports and changes.
pub fn overview(answer: Answer) -> Text {
  "v{answer.origin.version} on {ports(answer)}: {changes(answer)}".trim_suffix(": ")
}
