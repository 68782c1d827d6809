# Call Offer and Answer

Before a call starts, one side describes its audio and video in an *offer*, and the other replies with an *answer*. Both are written in SDP, a format of short text lines. This library writes the answer for a media server in C++, whether the offer comes from a browser or a SIP phone.

You pass in the offer and your server's *capabilities*, which say what it can do. You get back the answer's text, what was agreed, and a reason for whatever was refused. Signaling, encryption and packets stay with your server. NOTES.md has the detailed rules.

## The words used here
- A *section* is the part of an offer that describes one flow of audio or video. It begins with an `m=` line, and may have a name, its *mid*. An accepted section is a *stream*.
- A *format* is one way to fill a stream's packets, and each side gives it a number. A *codec* is a format with sound or pictures, such as Opus or VP8. Other formats carry key presses or comfort noise, or repair losses, as retransmission (`rtx`) and redundancy (`red`) do.
- A *transport* is an address and port at which your server can receive packets.
- A *connection* joins one of your transports to an address and port of the other side's.
- A *bundle* is a group of streams that share one connection.
- A *hold* is an address that names no host, such as `0.0.0.0`. It asks you not to send.
- *ICE* lets the two sides find each other's real addresses, so with it a hold means nothing. A connection uses it if both sides give an `ice-ufrag` line that isn't empty.
- *DTLS* is the handshake that agrees on keys. Each side has a *role* in it, active or passive.
- *RTCP* reports on a stream. With *rtcp-mux* it shares the stream's port.

## Answer an offer
You need Stet, make and a C++20 compiler. Save this as call.cpp, in this folder:

```cpp
#include <iostream>

#include "sdp.hpp"

int main() {
  using sdp::list, sdp::text;

  // This server has VP8 with retransmission, and no audio.
  const sdp_Text protocols[] = {text("RTP/AVP")};
  const sdp_Format formats[] = {
      {120, text("VP8/90000"), {}, {}},
      {121, text("rtx/90000"), text("apt=120"), {}},
  };
  sdp_Transport transports[] = {{text("198.51.100.1"), 5000, {}}};

  sdp_Capabilities server{};
  server.protocols = list(protocols);
  server.video.direction = sdp_Direction_sendrecv;
  server.video.formats = list(formats);
  server.transports = list(transports);

  const std::string start = "v=0\r\nc=IN IP4 192.0.2.1\r\nm=audio 4000 RTP/AVP 0\r\n";
  sdp::Answer sent = sdp::negotiate(
      start + "m=video 4002 RTP/AVP 96\r\na=rtpmap:96 VP8/90000\r\na=sendonly\r\n", server);

  std::cout << sdp::view(sent->text) << "\n";
  for (const sdp_Section &section : sdp::items(sent->sections)) {
    std::cout << sdp::view(section.kind) << ": ";
    if (section.outcome.kind == sdp_Outcome_refused) {
      std::cout << sdp::explain_refusal(section.outcome.refused) << "\n";
    } else {
      const auto &path = sdp::items(sent->connections)[section.outcome.accepted.connection];
      std::cout << "port " << path.local_port << ", with " << sdp::view(path.remote_address) << "\n";
    }
  }
}
```

Build the library, and then build and run the example:

```sh
stet release offer_answer.stet --lib c --name sdp -o dist
make
c++ -std=c++20 -Icpp -isystem dist call.cpp dist/sdp_rt.o dist/sdp_try.o dist/libsdp.a -pthread -o dist/call
dist/call
```

It prints the answer, in which port 0 marks the refused section, and then what became of each section:

```text
v=0
o=- 0 0 IN IP4 0.0.0.0
s=-
t=0 0
m=audio 0 RTP/AVP 0
c=IN IP4 0.0.0.0
m=video 5000 RTP/AVP 96
c=IN IP4 198.51.100.1
a=recvonly
a=rtpmap:96 VP8/90000

audio: the server doesn't handle this kind of media
video: port 5000, with 192.0.2.1
```

If there can be no answer at all, `negotiate` throws `sdp::BadOffer` or `sdp::BadCapabilities`, which a real server has to catch. It keeps no state, so any thread may call it.

**Filter each connection's `remote_address` before you send to it.** The offer's author chooses it, and the library accepts any single host, even `127.0.0.1` or one on your own network. The same goes for what a name resolves to, and for the addresses in `remote_attributes`.

Give your ICE and fingerprint lines as a transport's `attributes`. The other side's come back in each connection's `remote_attributes`. For a line that depends on the result, such as `a=ssrc` or `a=crypto`, negotiate again with `section_attributes`.

The other side may switch between a stream's codecs without warning. To open just one decoder, set `server.audio.max_codecs` or `server.video.max_codecs` to 1. The codec needn't be the first of the stream's `formats`, and a later offer may change it.

dist/sdp.h describes every field, and cpp/sdp.hpp the lifetimes and exceptions. For a fuller caller, read cpp/answer.cpp, and try `dist/answer < tests/browser_offer.sdp`. Given several files, it answers them as the offers of one call.

## Answer a later offer
To hold a call, add video or change networks, the other side sends another offer. Pass it with your current capabilities and the result of the last answer that you sent. That result is only read, so if an offer gets no answer, or you don't send the answer, keep the one that you had.

Add this to the end of `main`, to have the other side turn its video off:

```cpp
sdp::Answer next = sdp::negotiate(start + "m=video 0 RTP/AVP 96\r\n", server, &sent);
for (int64_t position : sdp::items(next->changes.ended_streams)) {
  std::cout << "stop stream " << position << "\n";
}
for (int64_t index : sdp::items(next->changes.closed_connections)) {
  std::cout << "close port " << sdp::items(sent->connections)[index].local_port << "\n";
}
sent = std::move(next);  // Do this once it has been sent.
```

It then prints two more lines:

```text
stop stream 1
close port 5000
```

| In `changes` | What it lists |
|-|-|
| `new_streams`, `ended_streams` | The positions of sections. One is in both if its kind or mid changed. In a first answer, every stream is new. |
| `running_streams` | Each stream that *runs on* from the last answer, with `direction_changed`, `formats_changed` and `connection_changed`. |
| `closed_connections` | Indexes into the last result's `connections`. Close them first, since a new one may take the same transport. |
| `continued_connections` | Each connection that continues, with `remote_changed`, `ice_restarts` and `needs_new_keys`. Its `continues` is its index in the last result. |

Other changes aren't reported, so take a stream's protocol, header extensions and bitrate, and a connection's rtcp-mux and candidates, from each result.

### An ICE restart
The answer to a restart needs a fresh `ice-ufrag` and `ice-pwd` of your own. Negotiate once to see which connections restart, put new lines on their transports, and negotiate again **from the same last result**. The new values change nothing but the text and its version. In this outline, `fresh_lines` is yours to write:

```cpp
sdp::Answer answer = sdp::negotiate(offer, server, &sent);
bool restarts = false;
for (const sdp_ContinuedConnection &continued : sdp::items(answer->changes.continued_connections)) {
  if (!continued.ice_restarts) continue;
  const int64_t index = sdp::items(answer->connections)[continued.connection].transport;
  transports[index].attributes = fresh_lines(index);  // A new ufrag and pwd, with your other lines.
  restarts = true;
}
if (restarts) answer = sdp::negotiate(offer, server, &sent);
```

Go on passing those lines for the rest of the call, since the library copies whichever it's given.

## Known limits
The library hasn't yet been tried against a real browser or phone. The sample offers were written by hand.

Size
- A browser's offer takes about 30 µs. Time and memory grow with an offer's size, and the library sets no limit, so set one where offers arrive. With two transports, a hostile offer took 90 times its size in memory, on top of the last result's.
- One offer can take every transport that you list, and each connection gets its own copy of the address and the ICE, key and `rtcp` lines at the top of the offer. With 64 transports a hostile offer took 600 times its size, and with 1,000 it took 6,000 times. So list no more than one call may have.
- Each section is compared with all your protocols, formats and header extensions, so keep those lists short.

Your own side
- Without ICE, don't give `0.0.0.0` as your address. The result says `sendrecv`, but a phone reads it as a hold.
- Without rtcp-mux, RTCP uses the next port up, which isn't kept free. List only even ports.
- Nothing checks that you gave a fingerprint for a secure answer, or that the other side's keys are valid.
- An IPv6 `remote_address` keeps any brackets that the offer gave it, which `getaddrinfo` refuses.

Formats
- Only semicolons separate parameters. A misspelled one, such as `profile_id=2`, is passed over and the default is agreed. So is a line with no number at its start.
- List each variant that you can decode. A plain `G729/8000` doesn't match `annexb=no`, nor a plain `iLBC/8000` `mode=30`.
- Parameters' values are compared in any case, even base64 ones such as Vorbis's `configuration`.
- In a bundle, one number may stand for two formats, and one id for two header extensions.

Calls that fail
- One small flaw can get the whole offer no answer, such as an `m=` line with no format, a final zero byte or a tab in a `t=` line.
- Saying one thing twice can cost a section or a format: two `c=` lines that spell one host differently, two `rtpmap` lines that differ only in `/1`, or a `red`'s repeated `fmtp` line.
- If a bundle's only section with a port is refused, so are its `bundle-only` ones.
- Replacing a bundle's only stream closes its connection, and may flip the DTLS role, though the other side asked for no new handshake.

## What's proved
The compiler proves these of every answer, first or later, whatever the input. They limit what an answer may accept, and don't say that it has to accept anything. Their exact form is at the top of `negotiate` in offer_answer.stet, and of `parse` in src/sdp.stet.

- The answer has the offer's sections, in the same order. Each refused section has a reason, and so does each format that a stream leaves out.
- A stream flows in just the directions that both sides allow. The server never sends on one that's on hold or has no bandwidth.
- Both sides listed each agreed format, with parameters that fit, and it has the offer's number. An `rtx` or `red` is agreed only if the formats that it repairs are too.
- No stream has more codecs than the limit, and none loses a codec to the limit without reaching it. With rtcp-mux, no agreed number can be taken for RTCP.
- A stream uses the address of its own section, or of one that it's bundled with, and that section decides rtcp-mux and the DTLS role. A secure stream's connection has a key line from the offer.
- Each connection has its own entry in your transports. Its addresses are IP addresses, names or holds, and without ICE it never joins IPv4 to IPv6.
- A stream that runs on keeps its numbers' encodings. It keeps its transport too, while that's listed and suits it, unless its connection splits, merges or had the same address and port as another.
- A later answer's version, on its `o=` line, goes up by one just when the rest of the text changes.
- The text says just what the result does, so an offer can't slip in a line of its own.
- No offer makes a call panic, though a call can still run out of memory.

## What's only tested
The proofs take some things as given, so only tests check them. These are which encodings are codecs, what the numbers that need no `rtpmap` stand for, which spellings are one H.264 profile or one address, which unusual addresses are holds and what their families are, and which transports suit a running stream.

These are only tested too, many of them against slow, plain models:
- Whatever can be accepted is, each reason is the right one, and every stream has a codec.
- Which offers and capabilities get no answer, which addresses are refused, and that a format is left out if a parameter that has to match is misplaced.
- The order of the formats, which codecs the limit keeps, and the parameters that H.264 and H.265 are answered with.
- Which streams are bundled and on whose address, which transport a new connection gets, and which connection continues after a split or a merge.
- Everything in `changes`, and that a number is free again once its stream has ended.
- Feedback, header extensions, bitrates, timing lines, and the rest of the other side's lines that are passed on.
- The C++ header, calls from several threads, and that time grows in step with size, on offers of up to 20 MB and servers with 20,000 transports.

To check it all, run `stet prove --thorough`, `stet test --thorough --scripts` and `sh slow/twice.sh`.
