// Reads an offer from standard input, and writes the answer to standard output. What was agreed and
// what was refused go to standard error.
#include <iostream>
#include <sstream>

#include "demo_server.hpp"

namespace {

const char *describe(sdp_Direction direction) {
  switch (direction) {
    case sdp_Direction_sendrecv: return "we send and receive";
    case sdp_Direction_sendonly: return "we only send";
    case sdp_Direction_recvonly: return "we only receive";
    default: return "inactive";
  }
}

void report(std::ostream &out, const sdp_Stream &stream, const sdp_Connection &connection) {
  out << describe(stream.direction) << ", with " << sdp::view(connection.remote_address) << " port "
      << connection.remote_port << "\n";
  for (const sdp_AgreedFormat &format : sdp::items(stream.formats)) {
    out << "  " << +format.payload_type << " is our " << +format.local_payload_type << ", "
        << sdp::view(format.encoding.name);
    for (uint8_t original : sdp::items(format.originals)) out << " for " << +original;
    out << "\n";
  }
}

std::string report(const sdp::Answer &answer) {
  std::ostringstream out;
  for (const sdp_Section &section : sdp::items(answer->sections)) {
    out << sdp::view(section.kind) << ": ";
    if (section.outcome.kind == sdp_Outcome_accepted) {
      const sdp_Stream &stream = section.outcome.accepted;
      report(out, stream, sdp::items(answer->connections)[stream.connection]);
    } else {
      out << "refused, since " << sdp::explain_refusal(section.outcome.refused) << "\n";
    }

    for (const sdp_DroppedFormat &dropped : sdp::items(section.dropped)) {
      out << "  " << sdp::view(dropped.format) << " is left out, since "
          << sdp::explain_drop(dropped.reason) << "\n";
    }
  }
  return out.str();
}

}  // namespace

int main() {
  std::ios::sync_with_stdio(false);
  std::ostringstream offer;
  offer << std::cin.rdbuf();

  try {
    sdp::Answer answer = sdp::negotiate(offer.str(), demo_server());
    std::cout << sdp::view(answer->text) << std::flush;
    std::cerr << report(answer);
    return std::cout ? 0 : 1;
  } catch (const std::exception &error) {
    std::cerr << "no answer: " << error.what() << "\n";
    return 1;
  }
}
