// Reads an offer from standard input, and writes the answer to standard output. What was agreed and
// what was refused go to standard error. Given files instead, it answers each as the next offer of
// one call, and also says what each answer changes.
#include <fstream>
#include <iostream>
#include <optional>
#include <sstream>

#include "demo_server.hpp"

namespace {

const char *describe(sdp_Direction direction) {
  switch (direction) {
    case sdp_Direction_sendrecv: return "we send and receive";
    case sdp_Direction_sendonly: return "we only send";
    case sdp_Direction_recvonly: return "we only receive";
    default: return "inactive";
  }
}

void report(std::ostream &out, const sdp_Stream &stream, const sdp_Connection &connection) {
  out << describe(stream.direction) << ", with " << sdp::view(connection.remote_address) << " port "
      << connection.remote_port << "\n";
  for (const sdp_AgreedFormat &format : sdp::items(stream.formats)) {
    out << "  " << +format.payload_type << " is our " << +format.local_payload_type << ", "
        << sdp::view(format.encoding.name);
    for (uint8_t original : sdp::items(format.originals)) out << " for " << +original;
    out << "\n";
  }
}

std::string report(const sdp::Answer &answer) {
  std::ostringstream out;
  for (const sdp_Section &section : sdp::items(answer->sections)) {
    out << sdp::view(section.kind) << ": ";
    if (section.outcome.kind == sdp_Outcome_accepted) {
      const sdp_Stream &stream = section.outcome.accepted;
      report(out, stream, sdp::items(answer->connections)[stream.connection]);
    } else {
      out << "refused, since " << sdp::explain_refusal(section.outcome.refused) << "\n";
    }

    for (const sdp_DroppedFormat &dropped : sdp::items(section.dropped)) {
      out << "  " << sdp::view(dropped.format) << " is left out, since "
          << sdp::explain_drop(dropped.reason) << "\n";
    }
  }
  return out.str();
}

std::string report_changes(const sdp::Answer &answer, const sdp::Answer *last) {
  std::ostringstream out;
  const sdp_Changes &changes = answer->changes;
  for (int64_t at : sdp::items(changes.ended_streams)) out << "stream " << at << " has ended\n";
  for (int64_t at : sdp::items(changes.new_streams)) out << "stream " << at << " is new\n";
  for (const sdp_RunningStream &stream : sdp::items(changes.running_streams)) {
    out << "stream " << stream.section << " runs on";
    if (stream.direction_changed) out << ", in another direction";
    if (stream.formats_changed) out << ", with other formats";
    if (stream.connection_changed) out << ", on another connection";
    out << "\n";
  }

  for (int64_t index : sdp::items(changes.closed_connections)) {
    out << "the connection on " << sdp::items((*last)->connections)[index].local_port
        << " is closed\n";
  }
  for (const sdp_Connection &connection : sdp::items(answer->connections)) {
    if (connection.continues.is_some) continue;
    out << "the connection on " << connection.local_port << " is new\n";
  }
  for (const sdp_ContinuedConnection &continued : sdp::items(changes.continued_connections)) {
    out << "the connection on " << sdp::items(answer->connections)[continued.connection].local_port
        << " continues";
    if (continued.remote_changed) out << ", to another address or port";
    if (continued.ice_restarts) out << ", with an ICE restart";
    if (continued.needs_new_keys) out << ", with new keys";
    out << "\n";
  }
  return out.str();
}

std::optional<sdp::Answer> respond(std::istream &in, const sdp::Answer *last) {
  std::ostringstream offer;
  offer << in.rdbuf();

  try {
    sdp::Answer answer = sdp::negotiate(offer.str(), demo_server(), last);
    std::cout << sdp::view(answer->text) << std::flush;
    std::cerr << report(answer);
    return answer;
  } catch (const std::exception &error) {
    std::cerr << "no answer: " << error.what() << "\n";
    return std::nullopt;
  }
}

// Returns whether every offer got an answer. One that doesn't leaves the call as it was.
bool answer_call(std::span<char *> paths) {
  std::optional<sdp::Answer> sent;
  bool answered_all = true;
  for (const char *path : paths) {
    std::ifstream file(path, std::ios::binary);
    if (!file) {
      std::cerr << "can't read " << path << "\n";
      return false;
    }

    std::cerr << "== " << path << "\n";
    const sdp::Answer *last = sent ? &*sent : nullptr;
    if (std::optional<sdp::Answer> answer = respond(file, last)) {
      std::cerr << report_changes(*answer, last);
      sent = std::move(answer);
    } else {
      answered_all = false;
    }
  }
  return answered_all;
}

}  // namespace

int main(int argc, char **argv) {
  std::ios::sync_with_stdio(false);
  const bool answered =
      argc > 1 ? answer_call({argv + 1, argv + argc}) : respond(std::cin, nullptr).has_value();
  return answered && std::cout ? 0 : 1;
}
