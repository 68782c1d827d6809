// Checks that time grows in step with the offer and the capabilities, for a server with thousands of
// transports.
#include <algorithm>
#include <ctime>
#include <iostream>
#include <vector>

#include "demo_server.hpp"

namespace {

bool has_failed = false;

void expect(bool condition, const std::string &what) {
  if (!condition) std::cerr << "failed: " << what << "\n";
  has_failed |= !condition;
}

// The transports alternate between IPv4 and IPv6, and have no ICE.
std::vector<sdp_Transport> range_of_ports(int count) {
  std::vector<sdp_Transport> transports;
  for (int index = 0; index < count; index++) {
    const char *address = index % 2 ? "2001:db8::1" : "198.51.100.1";
    transports.push_back({sdp::text(address), static_cast<uint16_t>(1000 + 2 * index), {}});
  }
  return transports;
}

const std::string start = "v=0\nc=IN IP4 192.0.2.1\n";
const std::string off = "m=audio 0 RTP/AVP 0\n";
const std::string on = "m=audio 9 RTP/AVP 0\n";
const std::string on_a_name = on + "c=IN IP4 phone.example\n";

std::string repeat(const std::string &lines, int count) {
  std::string text;
  for (int i = 0; i < count; i++) text += lines;
  return text;
}

// Sections with mids such as a0, a1 and so on, which are each in the family of transport i + shift.
std::string sections(const std::string &letter, int count, int shift) {
  std::string text;
  for (int i = 0; i < count; i++) {
    text += on + ((i + shift) % 2 ? "c=IN IP6 2001:db8::7\n" : "c=IN IP4 192.0.2.1\n");
    text += "a=mid:" + letter + std::to_string(i) + "\n";
  }
  return text;
}

// Bundles each ai with bi, on transport i.
std::string bundled(int count) {
  std::string groups;
  for (int i = 0; i < count; i++) {
    groups += "a=group:BUNDLE a" + std::to_string(i) + " b" + std::to_string(i) + "\n";
  }
  return groups + off + sections("a", count, 0) + sections("b", count, 0);
}

// Moves each ai to the other family. If the opener takes a transport, the last ai gets none, so its
// bi keeps the old one. That leaves none for the ai before it, and so on.
std::string split(const std::string &opener, int count) {
  return opener + sections("a", count, 1) + sections("b", count, 0);
}

// The processor's time for an answer, at the best of three, so that a busy machine matters little.
double seconds_for(const std::string &offer, const sdp_Capabilities &server,
                   const sdp::Answer *last = nullptr) {
  std::vector<std::clock_t> times;
  for (int attempt = 0; attempt < 3; attempt++) {
    const std::clock_t before = std::clock();
    sdp::negotiate(offer, server, last);
    times.push_back(std::clock() - before);
  }
  return static_cast<double>(std::ranges::min(times)) / CLOCKS_PER_SEC;
}

void a_chain_of_splits_is_quick(int count) {
  const std::vector<sdp_Transport> transports = range_of_ports(count);
  sdp_Capabilities server = demo_server();
  server.transports = sdp::list(transports);

  const sdp::Answer first = sdp::negotiate(start + bundled(count), server);
  const sdp::Answer later = sdp::negotiate(start + split(on, count), server, &first);
  expect(std::ssize(sdp::items(later->connections)) == count, "each bi has a connection");
  for (int i = 0; const sdp_Connection &path : sdp::items(later->connections)) {
    expect(path.section == 1 + count + i && path.transport == i && path.continues.is_some &&
               path.continues.value == i,
           "each bi continues its connection");
    i++;
  }

  const double calm = seconds_for(start + split(off, count), server, &first);
  const double first_time = seconds_for(start + bundled(count), server);
  const double later_time = seconds_for(start + split(on, count), server, &first);
  std::cout << count << " transports: " << first_time << " s and " << later_time << " s, against "
            << calm << " s\n";
  expect(first_time < 8 * calm, "the first offer is quick");
  expect(later_time < 8 * calm, "the later offer is quick");
}

struct Call {
  std::vector<sdp_Transport> transports;
  std::string first, later;
  // The server's transports for the later offer, and its lines for the top of each answer.
  std::vector<sdp_Transport> later_transports = transports;
  std::vector<sdp_Attribute> lines = {};
};

Call chain(int count, const std::string &opener) {
  return {range_of_ports(count), bundled(count), split(opener, count)};
}

// Each connection has these lines of its own, and the session has as many copies of the others.
Call with_lines(int count, const std::string &session, const std::string &own = "") {
  const std::string offer = repeat(session, count) + repeat(on_a_name + own, count);
  return {range_of_ports(count), offer, offer};
}

Call on_one_port(int count) {
  Call call = with_lines(count, "");
  call.transports = call.later_transports = std::vector(count, call.transports[0]);
  return call;
}

// Each di has a copy of transport i, and the later offer bundles it with the next a. The copies are
// gone by then, so when bi keeps the transport, di and that a both end.
Call chain_through_copies(int count) {
  Call call{range_of_ports(count), bundled(count) + sections("d", count, 0), ""};
  call.transports.insert(call.transports.end(), call.later_transports.begin(),
                         call.later_transports.end());
  for (int i = 0; i < count; i++) {
    call.later += "a=group:BUNDLE d" + std::to_string(i) + " a" + std::to_string(i + 1) + "\n";
  }
  call.later += split(off, count) + sections("d", count, 0);
  return call;
}

// In each of these, everything grows with the count.
const std::pair<std::string, Call (*)(int)> shapes[] = {
    {"unknown lines", [](int count) { return with_lines(count, "a=x\n"); }},
    {"empty lines", [](int count) { return with_lines(count, "a=ice-ufrag\na=crypto\n"); }},
    {"hidden lines", [](int count) { return with_lines(count, "a=rtcp:9\n", "a=rtcp:7\n"); }},
    {"the server's lines",
     [](int count) {
       const std::string offer = "a=ice-ufrag:x\n" + repeat(on, count);
       Call call{range_of_ports(count), offer, offer};
       call.lines.assign(count, {sdp::text("candidate"), sdp::text("x")});
       return call;
     }},
    {"one port", on_one_port},
    {"one port, listed further down",
     [](int count) {
       Call call = on_one_port(count);
       call.later_transports = range_of_ports(count);
       call.later_transports.resize(2 * count, call.transports[0]);
       return call;
     }},
    {"a chain", [](int count) { return chain(count, on); }},
    {"a chain that a name opens", [](int count) { return chain(count, on_a_name); }},
    {"a chain on reversed transports",
     [](int count) {
       Call call = chain(count, on);
       std::ranges::reverse(call.later_transports);
       return call;
     }},
    {"a chain through copies", chain_through_copies},
};

std::pair<double, double> seconds_for(const Call &call) {
  sdp_Capabilities server = demo_server();
  server.session_attributes = sdp::list(call.lines);
  server.transports = sdp::list(call.transports);
  const double first_time = seconds_for(start + call.first, server);
  const sdp::Answer first = sdp::negotiate(start + call.first, server);
  server.transports = sdp::list(call.later_transports);
  return {first_time, seconds_for(start + call.later, server, &first)};
}

// Ten times the size would take a hundred times as long if time were quadratic.
void time_grows_in_step() {
  for (const auto &[name, call_of] : shapes) {
    const auto small = seconds_for(call_of(2000)), large = seconds_for(call_of(20000));
    const double first = large.first / small.first, later = large.second / small.second;
    std::cout << name << ": " << large.first << " s (" << first << " times as long) and "
              << large.second << " s (" << later << ")" << std::endl;
    expect(first < 35 && later < 35, name + ": time grows in step");
  }
}

}  // namespace

int main() {
  a_chain_of_splits_is_quick(10000);
  time_grows_in_step();
  return has_failed;
}
