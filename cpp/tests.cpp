// Tests what crosses between C++ and the library. The rules of negotiation are tested beside their
// code.
#include <algorithm>
#include <chrono>
#include <cstdlib>
#include <iostream>
#include <thread>
#include <vector>

#include "demo_server.hpp"

#define CHECK(condition)                                                       \
  do {                                                                         \
    if (!(condition)) {                                                        \
      std::cerr << __FILE__ << ":" << __LINE__ << ": failed: " #condition "\n"; \
      std::exit(1);                                                            \
    }                                                                          \
  } while (false)

namespace {

const std::string offer =
    "v=0\r\no=- 1 1 IN IP4 192.0.2.1\r\ns=caf\xe9\r\nc=IN IP4 192.0.2.1\r\nt=0 0\r\na=sendonly\r\n"
    "m=audio 4000 RTP/AVP 8\r\n"
    "m=video 4002 RTP/AVP 96 97 98 99\r\na=mid:camera\r\n"
    "a=rtpmap:96 VP8/90000\r\na=rtpmap:97 rtx/90000\r\na=fmtp:97 apt=96\r\n"
    "a=rtpmap:98 AV1/90000\r\na=rtpmap:99 rtx/90000\r\na=fmtp:99 apt=98\r\n";

template <class Error>
std::string message_of(std::string_view text, const sdp_Capabilities &server,
                       const sdp::Answer *last = nullptr) {
  try {
    sdp::negotiate(text, server, last);
  } catch (const Error &error) {
    return error.what();
  }
  return "";
}

void reads_streams_and_reasons() {
  sdp::Answer answer = sdp::negotiate(offer, demo_server());
  auto sections = sdp::items(answer->sections);
  CHECK(sections.size() == 2);
  CHECK(sections[0].outcome.kind == sdp_Outcome_refused);
  CHECK(sections[0].outcome.refused == sdp_Refusal_no_common_format);
  CHECK(!sections[0].mid.is_some && sdp::view(sections[1].mid.value) == "camera");

  CHECK(sections[1].outcome.kind == sdp_Outcome_accepted);
  const sdp_Stream &video = sections[1].outcome.accepted;
  CHECK(video.direction == sdp_Direction_recvonly);
  CHECK(sdp::items(answer->connections)[video.connection].remote_port == 4002);

  auto formats = sdp::items(video.formats);
  CHECK(formats.size() == 2);
  CHECK(formats[0].payload_type == 96 && formats[0].local_payload_type == 120);
  CHECK(formats[1].originals.size == 1 && formats[1].originals.data[0] == 96);

  auto dropped = sdp::items(sections[1].dropped);
  CHECK(dropped.size() == 2 && sdp::view(dropped[1].format) == "99");
  CHECK(sdp::explain_drop(dropped[1].reason) == "the format that it repairs isn't in the answer");
}

void a_connection_names_its_transport() {
  const sdp_Transport transports[] = {{sdp::text("2001:db8::2"), 5000, {}},
                                      {sdp::text("198.51.100.1"), 5002, {}}};
  sdp_Capabilities server = demo_server();
  server.transports = sdp::list(transports);
  sdp::Answer answer = sdp::negotiate(offer, server);
  auto connections = sdp::items(answer->connections);
  CHECK(connections.size() == 1 && connections[0].transport == 1);
}

// If each section's search began at the first transport, this would take minutes.
void many_transports_of_the_wrong_family() {
  const size_t count = 50000;
  std::vector<sdp_Transport> transports(count, {sdp::text("2001:db8::2"), 5000, {}});
  transports.push_back({sdp::text("198.51.100.1"), 5002, {}});
  sdp_Capabilities server = demo_server();
  server.transports = sdp::list(transports);

  std::string many = "v=0\nc=IN IP4 192.0.2.1\n";
  for (size_t section = 0; section < count; section++) many += "m=audio 9 RTP/AVP 0\n";
  const auto start = std::chrono::steady_clock::now();
  sdp::Answer answer = sdp::negotiate(many, server);
  CHECK(std::chrono::steady_clock::now() - start < std::chrono::seconds(30));
  CHECK(answer->connections.size == 1 && answer->connections.data[0].transport == count);
}

// If each old connection looked through the whole list for its transport, this would take minutes.
void many_connections_continue() {
  const size_t count = 50000;
  std::vector<sdp_Transport> transports;
  std::string many = "v=0\nc=IN IP4 192.0.2.1\n";
  for (size_t index = 0; index < count; index++) {
    transports.push_back({sdp::text("198.51.100.1"), static_cast<uint16_t>(index + 1), {}});
    many += "m=audio 9 RTP/AVP 0\n";
  }
  sdp_Capabilities server = demo_server();
  server.transports = sdp::list(transports);
  const sdp::Answer first = sdp::negotiate(many, server);

  std::reverse(transports.begin(), transports.end());
  const auto start = std::chrono::steady_clock::now();
  const sdp::Answer later = sdp::negotiate(many, server, &first);
  CHECK(std::chrono::steady_clock::now() - start < std::chrono::seconds(30));
  CHECK(sdp::view(later->text) == sdp::view(first->text));
  CHECK(later->changes.continued_connections.size == count);
  CHECK(later->connections.data[0].transport == count - 1);
}

void a_server_asks_for_one_codec() {
  const std::string phone =
      "v=0\nc=IN IP4 192.0.2.1\nm=audio 4000 RTP/AVP 8 0 111 101\n"
      "a=rtpmap:111 opus/48000/2\na=rtpmap:101 telephone-event/8000\n";
  sdp_Capabilities server = demo_server();
  CHECK(sdp::view(sdp::negotiate(phone, server)->text).find(" RTP/AVP 0 111 101\r\n") !=
        std::string_view::npos);

  server.audio.max_codecs = 1;
  sdp::Answer answer = sdp::negotiate(phone, server);
  CHECK(sdp::view(answer->text).find(" RTP/AVP 0 101\r\n") != std::string_view::npos);
  auto dropped = sdp::items(answer->sections.data[0].dropped);
  CHECK(dropped.size() == 2 && sdp::view(dropped[1].format) == "111");
  CHECK(dropped[1].reason == sdp_DropReason_over_limit);
  CHECK(sdp::explain_drop(dropped[1].reason) ==
        "the section already has as many codecs as the server allows");
}

// Every number is a codec, in each section of a 6 MB offer.
void many_codecs_are_limited() {
  std::string section = "m=video 9 RTP/AVP", rtpmaps, many = "v=0\nc=IN IP4 192.0.2.1\n";
  for (int number = 0; number < 128; number++) {
    section += " " + std::to_string(number);
    rtpmaps += "\na=rtpmap:" + std::to_string(number) + " VP8/90000";
  }
  for (int count = 0; count < 2000; count++) many += section + rtpmaps + "\n";

  for (uint32_t limit : {1, 127}) {
    sdp_Capabilities server = demo_server();
    server.video.max_codecs = limit;
    const auto start = std::chrono::steady_clock::now();
    sdp::Answer answer = sdp::negotiate(many, server);
    CHECK(std::chrono::steady_clock::now() - start < std::chrono::seconds(30));
    CHECK(answer->sections.data[0].outcome.kind == sdp_Outcome_accepted);
    CHECK(answer->sections.data[0].outcome.accepted.formats.size == limit);
    for (const sdp_Section &each : sdp::items(answer->sections)) {
      CHECK(each.dropped.size == 128 - limit);
    }
  }
}

void an_answer_outlives_its_inputs() {
  std::vector<sdp::Answer> answers;
  for (int call = 0; call < 10; call++) {
    std::string address = "media-" + std::to_string(call) + ".a-long-name.example";
    std::vector<sdp_Transport> transports{{sdp::text(address), 6000, {}}};
    sdp_Capabilities server = demo_server();
    server.transports = sdp::list(transports);
    answers.push_back(sdp::negotiate(std::string(offer), server));
  }
  CHECK(sdp::view(answers[3]->text).find("c=IN IP4 media-3.a-long") != std::string_view::npos);
  CHECK(sdp::view(answers[3]->connections.data[0].remote_address) == "192.0.2.1");
}

void a_later_answer_outlives_the_last() {
  sdp::Answer answer = sdp::negotiate(offer, demo_server());
  for (uint64_t version = 2; version < 10; version++) {
    answer = sdp::negotiate(version % 2 ? offer : offer + "a=inactive\r\n", demo_server(), &answer);
    CHECK(answer->origin.session_id == 4242 && answer->origin.version == version);
    CHECK(sdp::view(answer->sections.data[1].mid.value) == "camera");
  }
}

void a_failed_offer_leaves_the_last_answer() {
  const sdp::Answer last = sdp::negotiate(offer, demo_server());
  const std::string text(sdp::view(last->text));
  CHECK(message_of<sdp::BadOffer>("v=0", demo_server(), &last) ==
        "line 1 of the offer: it ends with fewer sections than the last offer had");

  sdp_Transport transports[] = {{sdp::text("\xff"), 9, {}}};
  sdp_Capabilities server = demo_server();
  server.transports = sdp::list(transports);
  CHECK(!message_of<sdp::Stopped>(offer, server, &last).empty());
  CHECK(sdp::view(last->text) == text);
  CHECK(sdp::view(sdp::negotiate(offer, demo_server(), &last)->text) == text);
}

void mistakes_are_exceptions() {
  CHECK(message_of<sdp::BadOffer>({}, demo_server()) ==
        "line 1 of the offer: an offer has to begin with v=0");

  sdp_Transport transports[] = {{sdp::text("192.0.2.9"), 0, {}}};
  sdp_Capabilities server = demo_server();
  server.transports = sdp::list(transports);
  CHECK(message_of<sdp::BadCapabilities>(offer, server) ==
        "the server's capabilities: port 0 would mark a section as refused");

  transports[0] = {sdp::text("\xff"), 9, {}};
  CHECK(!message_of<sdp::Stopped>(offer, server).empty());
  reads_streams_and_reasons();
}

void empty_capabilities_refuse_everything() {
  sdp::Answer answer = sdp::negotiate(offer, sdp_Capabilities{});
  CHECK(answer->sections.size == 2);
  for (const sdp_Section &section : sdp::items(answer->sections)) {
    CHECK(section.outcome.kind == sdp_Outcome_refused);
    CHECK(section.outcome.refused == sdp_Refusal_unsupported_kind);
  }
}

void threads_share_capabilities_and_an_answer() {
  const sdp_Capabilities server = demo_server();
  const sdp::Answer expected = sdp::negotiate(offer, server);
  std::vector<std::jthread> threads;
  for (int thread = 0; thread < 4; thread++) {
    threads.emplace_back([&] {
      for (int call = 0; call < 500; call++) {
        CHECK(sdp::view(sdp::negotiate(offer, server)->text) == sdp::view(expected->text));
        CHECK(sdp::view(sdp::negotiate(offer, server, &expected)->text) ==
              sdp::view(expected->text));
        CHECK(!message_of<sdp::BadOffer>("v=1", server).empty());
      }
    });
  }
}

}  // namespace

int main() {
  reads_streams_and_reasons();
  a_connection_names_its_transport();
  many_transports_of_the_wrong_family();
  many_connections_continue();
  a_server_asks_for_one_codec();
  many_codecs_are_limited();
  an_answer_outlives_its_inputs();
  a_later_answer_outlives_the_last();
  a_failed_offer_leaves_the_last_answer();
  mistakes_are_exceptions();
  empty_capabilities_refuse_everything();
  threads_share_capabilities_and_an_answer();
}
