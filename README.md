# Call Offer and Answer

A library that parses a call's SDP offer and writes the answer, for a media server in C++. The server passes in the offer and its own capabilities. It gets back the answer's text, the agreed streams, and a reason for each section and format that was refused. With a later offer in the same call, it also passes the last result, and is told what changed. Signaling, encryption and packets stay with the server.

It applies session-wide defaults, matches formats by their parameters and not their numbers, keeps retransmission formats tied to their originals, and settles who sends. It also handles what a browser needs: BUNDLE, rtcp-mux, RTCP feedback, header extensions and the DTLS role. NOTES.md has the detailed rules.

## Build it and try it
You need Stet, make and a C++20 compiler.

```sh
stet release offer_answer.stet --lib c --name sdp -o dist
make
dist/answer < tests/browser_offer.sdp
```

That prints the answer, and then what was agreed:

```text
video: we only receive, with 0.0.0.0 port 9
  96 is our 120, VP8
  97 is our 121, rtx for 96
  ...
  99 is left out, since the format that it repairs isn't in the answer
application: refused, since the server doesn't handle this kind of media
```

Given files, as in `dist/answer first.sdp second.sdp`, it answers them as the offers of one call, and also prints what each answer changes.

## Call it
```cpp
#include <iostream>

#include "sdp.hpp"

int main() {
  using sdp::list, sdp::text;

  const sdp_Text protocols[] = {text("RTP/AVP")};
  const sdp_Format formats[] = {
      {120, text("VP8/90000"), {}, {}},
      {121, text("rtx/90000"), text("apt=120"), {}},
  };
  const sdp_Transport transports[] = {{text("198.51.100.1"), 5000, {}}};

  sdp_Capabilities server{};
  server.protocols = list(protocols);
  server.video.direction = sdp_Direction_sendrecv;
  server.video.formats = list(formats);
  server.transports = list(transports);

  try {
    sdp::Answer answer = sdp::negotiate(
        "v=0\r\nc=IN IP4 192.0.2.1\r\nm=audio 4000 RTP/AVP 0\r\n"
        "m=video 4002 RTP/AVP 96\r\na=rtpmap:96 VP8/90000\r\na=sendonly\r\n",
        server);
    std::cout << sdp::view(answer->text);
    for (const sdp_Section &section : sdp::items(answer->sections)) {
      if (section.outcome.kind == sdp_Outcome_refused) {
        std::cerr << sdp::explain_refusal(section.outcome.refused) << "\n";
      }
    }
  } catch (const sdp::BadOffer &error) {
    std::cerr << error.what() << "\n";
  }
}
```

Save that as call.cpp, and build it with:

```sh
c++ -std=c++20 -Icpp -isystem dist call.cpp dist/sdp_rt.o dist/sdp_try.o dist/libsdp.a -pthread -o dist/call
```

**Filter each connection's `remote_address` before you send to it.** The offer's author chooses it, and the library accepts any single host, even `127.0.0.1` or one on your own network. The same goes for what a name resolves to, and for the addresses in `remote_attributes`.

- dist/sdp.h describes every field, and cpp/sdp.hpp the lifetimes and exceptions. cpp/answer.cpp shows how to read the streams, and cpp/demo_server.hpp has capabilities for WebRTC.
- A stream's `connection` is an index into the answer's `connections`, and a connection's `transport` is an index into your `transports`. The two needn't be equal, since each new connection takes the first unused transport that suits its IP family.
- Give your ICE and fingerprint lines as a transport's `attributes`. The other side's come back in each connection's `remote_attributes`. For a line that depends on the result, such as `a=ssrc` or `a=crypto`, negotiate again with `section_attributes`.
- The library keeps no state, so any thread may call it. A browser's offer takes about 30 µs, or 35 as a later one.
- It sets no limit on an offer's size. Time and memory grow in step with that and with your list of transports, apart from the first of the known limits below, so limit it where it arrives. With two transports, a hostile offer took 90 times its size in memory. A later offer needs its memory on top of the last result's.

## Ask for one codec
The other side may switch between an answer's codecs without warning. To open just one decoder for a stream, list all that you can decode, and set a limit for audio, video or both. The default is 0, which means no limit. With the demo's server, which has Opus and PCMU but not PCMA:

```cpp
sdp_Capabilities server = demo_server();
server.audio.max_codecs = 1;
server.video.max_codecs = 1;

// This is answered with `m=audio 5000 RTP/AVP 0 101`.
sdp::Answer answer = sdp::negotiate(
    "v=0\r\nc=IN IP4 192.0.2.1\r\nm=audio 4000 RTP/AVP 8 0 111 101\r\n"
    "a=rtpmap:111 opus/48000/2\r\na=rtpmap:101 telephone-event/8000\r\n",
    server);
```

Each section keeps the first codecs that can be agreed, in the offer's order. The others, like 111 here, are in its `dropped` as `sdp_DropReason_over_limit`, and their retransmission formats go with them. Key presses, comfort noise and repair formats don't count, so the codec needn't be the first of a stream's `formats`. A later offer is judged afresh and may bring another codec, so watch `formats_changed`.

## Later offers
To hold a call, add video or change networks, the other side sends another offer. Pass it with your current capabilities and the result of the last answer that you sent. Running streams then keep their ports and their numbers' meanings, connections keep their DTLS roles, and the session's version is looked after. With the demo's server, this call turns its audio off:

```cpp
const std::string start = "v=0\r\nc=IN IP4 192.0.2.1\r\n";
const std::string video = "m=video 4002 RTP/AVP 96\r\na=rtpmap:96 VP8/90000\r\n";

// The audio gets port 5000, and the video 5002.
sdp::Answer sent = sdp::negotiate(start + "m=audio 4000 RTP/AVP 0\r\n" + video, server);

// The video stays on 5002, and the version is 2.
sdp::Answer next = sdp::negotiate(start + "m=audio 0 RTP/AVP 0\r\n" + video, server, &sent);
for (int64_t position : sdp::items(next->changes.ended_streams)) {
  std::cout << "stop stream " << position << "\n";  // 0
}
for (int64_t index : sdp::items(next->changes.closed_connections)) {
  std::cout << "close port " << sdp::items(sent->connections)[index].local_port << "\n";  // 5000
}
sent = std::move(next);  // Once it has been sent.
```

The last result is only read. If an offer gets no answer, or you don't send the answer, keep the result that you had.

| In `changes` | What it lists |
|-|-|
| `new_streams`, `ended_streams` | Sections' positions. One is in both if its kind or mid changed. In a first answer, every stream is new. |
| `running_streams` | Each stream that runs on, with `direction_changed`, `formats_changed` and `connection_changed`. |
| `closed_connections` | Indexes into the last result's `connections`. Close them first, since a new one may take the same transport. |
| `continued_connections` | Each connection that continues, with `remote_changed`, `ice_restarts` and `needs_new_keys`. |

A connection's `continues` is its index in the last result, and is none if it's new. One that continues needs new keys if its protocol becomes secure or stops being secure, or if its DTLS role or the other side's keys change. Other changes aren't reported, so take a stream's protocol, header extensions and bitrate, and a connection's rtcp-mux and candidates, from each result.

### An ICE restart
The answer to a restart needs a fresh `ice-ufrag` and `ice-pwd` of your own. Negotiate once to see which connections restart, put new lines on their transports, and negotiate again **from the same last result**. New values on those lines change nothing but the text and its version.

```cpp
// `transports` is what `server.transports` points to.
sdp::Answer answer = sdp::negotiate(offer, server, &sent);
bool restarts = false;
for (const sdp_ContinuedConnection &continued : sdp::items(answer->changes.continued_connections)) {
  if (!continued.ice_restarts) continue;
  const int64_t index = sdp::items(answer->connections)[continued.connection].transport;
  transports[index].attributes = fresh_lines(index);  // A new ufrag and pwd, with your other lines.
  restarts = true;
}
if (restarts) answer = sdp::negotiate(offer, server, &sent);
```

Go on passing those lines for the rest of the call, since the library copies whichever it's given.

## Known limits
Size
- One offer can take every transport that you list, and each connection gets its own copy of the session's address and its ICE, key and `rtcp` lines. With 64 transports a hostile offer took 600 times its size in memory, and with 1,000 it took 6,000 times. So list no more than one call may have.
- Each section is compared with all your protocols, formats and header extensions, so keep those lists short.

Your own side
- Without ICE, don't give `0.0.0.0` as your address. The result says `sendrecv`, but a phone reads it as a hold.
- Without rtcp-mux, RTCP uses the next port up, which isn't kept free. List only even ports.
- Nothing checks that you gave a fingerprint for a secure answer, or that the other side's keys are valid.
- An IPv6 `remote_address` keeps any brackets that the offer gave it, which `getaddrinfo` refuses.

Formats
- Only semicolons separate parameters. A format is left out if one that has to match, such as `profile-id`, appears as a word anywhere else. The library guesses no further, so a misspelling such as `profile_id=2` is passed over and the default is agreed. So is a line with no number at its start.
- List each variant that you can decode. A plain `G729/8000` doesn't match `annexb=no`, nor a plain `iLBC/8000` `mode=30`.
- Parameters' values are compared in any case, even base64 ones such as Vorbis's `configuration`.
- In a bundle, one number may stand for two formats, and one id for two header extensions.

Calls that fail
- One small flaw can get the whole offer no answer, such as an `m=` line with no format, a final zero byte or a tab in a `t=` line.
- Saying one thing twice can cost a section or a format: two `c=` lines that spell one host differently, two `rtpmap` lines that differ only in `/1`, or a `red`'s repeated `fmtp` line.
- If a bundle's only section with a port is refused, so are its `bundle-only` ones.
- Replacing a bundle's only stream closes its connection, and may flip the DTLS role, though the other side asked for no new handshake.

## What's proved
These hold of every answer that `negotiate` returns, first or later, for any offer, any capabilities and any last result. The numbers are those of the rules in NOTES.md. They say what an answer may accept, and not that it has to accept anything.

- **Sections (1).** There's one for each of the offer's `m=` lines, in the same order, with the same kind, protocol and mid. One that the offer turned off is refused. A later answer has at least as many as the last.
- **Sending (2).** The server never sends on a stream that the offer marks `sendonly` or `inactive`, that has a `b=AS` or `b=TIAS` of 0, or that's on hold. The session's lines count too. Otherwise a stream flows in just the directions that both sides allow. A stream is on hold if its own address or its connection's names nobody, as `0.0.0.0` and `::` do, and ICE isn't in use.
- **Connections.** A stream uses the address and port of its own section, or of one that the offer bundles it with and that has the same protocol. That section decides the connection's `is_secure`, rtcp-mux and DTLS role. If the offer says `actpass`, a continued connection keeps the role that it had. A stream with `a=rtcp-mux-only` always has rtcp-mux. An accepted section's `c=` lines all name the same host.
- **Addresses (12).** A connection's `remote_address` is an IP address, a name or a hold, and its `local_address`, which the answer gives, is one of the first two. A name has only ASCII letters, digits, hyphens, underscores and dots, and no label that's empty or begins with a hyphen. An IPv6 address may have a zone of those characters. A hold may also be a bare `.invalid`, or any zeros, dots and colons. Nothing checks the addresses inside `remote_attributes`.
- **Keys (7).** If a stream's protocol has `SAVP` or `TLS` in its name, its connection's `remote_attributes` have a fingerprint from the offer. Without `TLS`, a crypto line will do. The line isn't empty, but nothing checks that it's a valid key.
- **Transports (8).** Each connection has its own entry in your `transports`, and the answer gives that entry's address and port. If you list those twice, two connections may have them. Unless ICE is in use, no connection joins an IPv4 address to an IPv6 one. `::ffff:192.0.2.1` counts as IPv4.
- **Running streams (9).** A stream that runs on keeps its connection, on the same address and port, while those are listed and suit it, unless that connection splits or merges with another. The proof of that leaves out two old connections with the same address and port. No old connection continues twice.
- **Numbers.** While a stream runs on, no number that was ever agreed for it is agreed with another name, clock rate or count of channels.
- **Version.** A first answer has the capabilities' id and version. A later one keeps the last one's id. It keeps the version too if the rest of its text is the same, and otherwise adds one. Both numbers are less than 2^63.
- **RTCP.** No stream on a connection with rtcp-mux has a number from 64 to 95.
- **Repair (3).** A retransmission format (`rtx`) has one original, which both the offer's `apt` and the answer's name. That's in the same stream, at the same clock rate, and isn't an `rtx` itself. A redundancy format (`red`) has all its originals in the stream too, and the answer names just those. A `red` that names none has a codec at its clock rate in the stream.
- **Formats (4).** An agreed format is on the offer's `m=` line, and has the encoding and parameters that the offer gave its number, with or without leading zeros. None of its `rtpmap` and `fmtp` lines runs on from that number without a blank. The server listed that encoding, with parameters that fit the offer's. It listed an `rtx` or `red` for each format that it repairs, except that a `red` which names none on both sides may repair any. Apart from `rtx`, `red`, H.264 and H.265, a format is answered with the server's parameters.
- **The limit on codecs (10 and 11).** No stream has more codecs than its kind's limit, and one that lost a codec as `over_limit` has exactly that many. The limit never gets a section refused. Of that, the proof covers just one part: no section is refused as `no_common_format` with a codec that's `over_limit`.
- **Reasons (5).** A refused section has a reason, and so does each format that an accepted section leaves out.
- **The text (1, 2 and 6).** It says just what the result does, line for line, as src/layout.stet lays it out. Each line ends in CR LF, and holds no other CR or LF and no zero byte, so an offer can't slip in a line of its own. A refused section has port 0. An accepted one has another port, just the agreed numbers, and the agreed direction and no other.
- **No crash (6).** No offer makes a call panic. A call can still run out of memory, and nothing is proved about how long it takes.

Here ICE is in use if both sides have an `ice-ufrag` line for the connection, and neither is empty.

The proofs take these things as given, so they're only tested:
- Which encodings are codecs. Every one counts except `rtx`, `red`, `ulpfec`, `flexfec`, `flexfec-03`, `parityfec`, `1d-interleaved-parityfec`, `raptorfec`, `telephone-event`, `tone` and `CN`. So any other format that you list can be a stream's only "codec".
- Which encoding each static number stands for, and which spellings are one H.264 profile.
- Which addresses mean hold, beyond those of just zeros, dots and colons, and the family of an odd one such as `000.0.0.0`.
- Which transports suit a running stream, and which spellings are one address.

The claims are at the top of `negotiate` in offer_answer.stet, and of `parse` in src/sdp.stet, which ties them to the offer's text.

## What's only tested
- That whatever can be accepted is, and that each reason is the right one. The answer's text is compared with two plain models, one of formats and directions and one of connections, and is checked on damaged copies of a browser-style offer.
- That every accepted stream has a codec.
- That the limit keeps the first codecs, and changes nothing else but their repair formats. Drawn calls are answered with and without it, and compared.
- Which offers and capabilities get no answer at all. That includes senseless timing lines, TCP without TLS, and the lines that the server may not give, other than a direction.
- Which well-formed addresses are refused, such as multicast ones, on drawn addresses in many spellings.
- That a format is left out if a parameter that has to match is out of place, as in `max-fr=30,profile-id=2`. The proofs read only the parts between semicolons.
- The parameters and level that H.264 and H.265 are answered with, and the order of the formats.
- Which section carries a bundle, which mids the answer's `a=group` line has, and that a new connection gets the first transport that suits it.
- Which connection continues when bundles split or merge, or transports are listed twice. Thousands of drawn calls are compared with a plain model, as are long chains of connections that each end another's stream.
- All of `changes`, and that a number is free again once its stream has ended.
- That `a=setup` is ignored where the protocol isn't secure, and what becomes of numbers 64 to 95 without rtcp-mux.
- Which feedback and header extensions are agreed, a bitrate above 0, the timing lines, the rest of the other side's lines that are passed on, and the reasons for a refused section's formats.
- That time grows in step, on ten shapes of call with up to 20,000 transports.
- The C++ header, calls from several threads, and offers of up to 20 MB. `sh slow/twice.sh` also repeats each huge first offer as a later one.

The sample offers were written by hand. The library hasn't yet been tried against a real browser or phone.
