# Call Offer and Answer

A library that parses a call's SDP offer and writes the answer, for a media server in C++. The server passes in the offer and its own capabilities. It gets back the answer's text, the agreed streams, and a reason for each section and format that was refused. Signaling, encryption and packets stay with the server.

It applies session-wide defaults, matches formats by their parameters and not their numbers, keeps retransmission formats tied to their originals, and settles who sends. It also handles what a browser needs: BUNDLE, rtcp-mux, RTCP feedback, header extensions and the DTLS role. NOTES.md has the detailed rules.

## Build it and try it
You need Stet, make and a C++20 compiler.

```sh
stet release offer_answer.stet --lib c --name sdp -o dist
make
dist/answer < tests/browser_offer.sdp
```

That prints the answer, and then what was agreed:

```text
video: we only receive, with 0.0.0.0 port 9
  96 is our 120, VP8
  97 is our 121, rtx for 96
  ...
  99 is left out, since the format that it repairs isn't in the answer
application: refused, since the server doesn't handle this kind of media
```

## Call it
```cpp
#include <iostream>

#include "sdp.hpp"

int main() {
  using sdp::list, sdp::text;

  const sdp_Text protocols[] = {text("RTP/AVP")};
  const sdp_Format formats[] = {
      {120, text("VP8/90000"), {}, {}},
      {121, text("rtx/90000"), text("apt=120"), {}},
  };
  const sdp_Transport transports[] = {{text("198.51.100.1"), 5000, {}}};

  sdp_Capabilities server{};
  server.protocols = list(protocols);
  server.video.direction = sdp_Direction_sendrecv;
  server.video.formats = list(formats);
  server.transports = list(transports);

  try {
    sdp::Answer answer = sdp::negotiate(
        "v=0\r\nc=IN IP4 192.0.2.1\r\nm=audio 4000 RTP/AVP 0\r\n"
        "m=video 4002 RTP/AVP 96\r\na=rtpmap:96 VP8/90000\r\na=sendonly\r\n",
        server);
    std::cout << sdp::view(answer->text);
    for (const sdp_Section &section : sdp::items(answer->sections)) {
      if (section.outcome.kind == sdp_Outcome_refused) {
        std::cerr << sdp::explain_refusal(section.outcome.refused) << "\n";
      }
    }
  } catch (const sdp::BadOffer &error) {
    std::cerr << error.what() << "\n";
  }
}
```

Save that as call.cpp, and build it with:

```sh
c++ -std=c++20 -Icpp -isystem dist call.cpp dist/sdp_rt.o dist/sdp_try.o dist/libsdp.a -pthread -o dist/call
```

- dist/sdp.h describes every field, and cpp/sdp.hpp the lifetimes and exceptions. cpp/answer.cpp shows how to read the streams, and cpp/demo_server.hpp has capabilities for WebRTC.
- Give your ICE and fingerprint lines as a transport's `attributes`. The other side's come back in each connection's `remote_attributes`. For a line that depends on the result, such as `a=ssrc` or `a=crypto`, negotiate again with `section_attributes`.
- The library keeps no state, so any thread may call it. A browser's offer takes about 30 µs.
- It sets no limit on an offer's size. Time and memory grow in step with that, and a hostile offer took 65 times its size in memory, so limit it where it arrives.

## What's proved
These hold for every offer and all capabilities. The first three are about the sections and streams that `negotiate` returns, and the offer as it was parsed.

- There's one section for each `m=` line, in the same order, with the same kind, protocol and mid. One that the offer turned off is refused.
- The server never sends on a stream that the offer marks `sendonly` or `inactive` (itself, or by the session's default), that has no bandwidth, or whose connection was found to be on hold. Otherwise an accepted stream flows in just the directions that both sides allow.
- Each retransmission format names one original, which is in the same stream and isn't a retransmission itself. A redundancy format's originals are there too.
- The step that selects a section's formats either agrees to each or gives a reason, and agrees only to encodings that the server listed. Passing those reasons on to the caller is only tested.
- No offer makes a call panic. A call can still run out of memory.

## What's only tested
- That the answer's text says what those sections say, and has no line that the offer smuggled in. It's compared with a plain model on generated offers, and checked on damaged copies of a browser-style offer.
- Reading each line's fields, including `apt` and bandwidths, and finding that a connection is on hold.
- That whatever can be accepted is, and that each reason is the right one.
- Comparing encodings, parameters, profiles and levels. Bundles, feedback, header extensions and the DTLS role.
- The C++ header, calls from several threads, and offers of up to 14 MB.

The sample offers were written by hand. The library hasn't yet been tried against a real browser or phone.
