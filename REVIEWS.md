# Reviews
Bugs 1, 2, 5, 6 and 9 have since been fixed, and question A is settled: an empty ufrag counts as no line. The owner has let bugs 3, 4, 7 and 8 and questions B to L stand, and README.md gives them as known limits.

## 2027-01-07, at 6207bfd
I called the release build from C++, with the demo's server unless a case says otherwise. Offers start with `v=0` and, unless they have their own, `c=IN IP4 192.0.2.1`.

What I tried:
- Odd addresses, repeated and padded lines, broken offers, H.264 and H.265 levels, and the last version number, by hand.
- 37,000 drawn offers in calls of five, with changing bundles, transports and limits. I compared each with the same offer under no limit, worked out `changes` separately, and sent 15,000 of them a second time. Nothing broke the rules.
- The same under AddressSanitizer, overwriting the offer and the capabilities after each call and freeing the last result. No result pointed into them.
- 21 shapes of large offer at two sizes, up to 3 MB, as first and later offers. Time grew in step with size, except in D below. Nothing panicked.

I found four bugs. All need unusual input, and none touches SPEC.md's three rules.

### Bugs, worst first
**1. An address that's neither an IP address nor a name is accepted.** Offer `m=audio 4000 RTP/AVP 0` with each of these after `c=IN IP4`. `<ESC>` is the byte 0x1b.

| Address | What the library did |
|-|-|
| `192.0.2.1%<ESC>[2J$(reboot)`, or `a%00;$(id)/../` | Accepted it as `sendrecv` |
| `<ESC>[2J$(reboot).invalid` | Accepted it as a hold |
| `２２４.０.０.１` (full-width digits), or `224。0。0。1` | Accepted it as `sendrecv` |
| The single byte 0xff | Accepted it as `sendrecv`, to U+FFFD |

Each should be refused as `unsupported_address`. NOTES.md refuses what's "neither an IP address nor a name, or a form that programs read differently", and tests/addresses.tests expects that of `<ESC>[2J$(reboot)` by itself. Instead the stranger's text comes back in `remote_address` as a checked host, and `dist/answer` prints the escape to the terminal. A resolver that applies IDNA, as Python's does, reads the full-width one as the multicast address 224.0.0.1.

**2. Some FEC formats count as codecs, so a stream can be left with no media.** Add `parityfec/90000` (RFC 5109) to the server's video formats, and set a video limit of 1.

```text
m=video 4002 RTP/AVP 100 96
a=rtpmap:100 parityfec/90000
a=rtpmap:96 VP8/90000
```

The answer should be `100 96`, as it is with `ulpfec`, since NOTES.md says that repair doesn't count and FEC stays. The library answered `100` alone, as `sendrecv`, and left VP8 out as `over_limit`. With VP9 in place of VP8, the section should be refused, since "all that's agreed is repair", but it too was accepted with just `100`. The same goes for `1d-interleaved-parityfec` (RFC 6015) and `raptorfec` (RFC 6682). With an audio limit of 1, `tone/8000` (RFC 4733) pushed out PCMU in the same way.

**3. One host in two spellings is refused as two hosts.**

```text
m=audio 4000 RTP/AVP 0
c=IN IP4 phone.example
c=IN IP4 PHONE.example
```

This should be accepted, as it is when the lines are identical. NOTES.md refuses only lines that "name two hosts", and says that "two addresses are the same if they mean the same". The library refused it as `unsupported_address`. So it did `192.0.2.1` with `::ffff:192.0.2.1`, and `2001:db8::1` with `2001:DB8::1` on an IPv6 transport.

**4. Lines that say the same thing twice make a format `malformed`.** NOTES.md leaves a format out if its lines "can't be read or contradict each other". These do neither, so both formats should be agreed.
- Add `red/48000/2` with `109/109` to the server. Offer `m=audio 4000 RTP/AVP 111 63`, with 111 as `opus/48000/2`, 63 as `red/48000/2`, and `a=fmtp:63 111/111` twice. The library left 63 out as `malformed`. It's agreed with one such line, and an `rtx` is agreed with its `fmtp` line twice.
- Offer `m=audio 4000 RTP/AVP 0` with `a=rtpmap:0 PCMU/8000` and `a=rtpmap:0 PCMU/8000/1`. The library left 0 out as `malformed`, and refused the section.

### For the owner to decide
These follow the notes, or fall between them, but could hurt a user. I've left out what the last ticket settled.

- **A. Should an empty `a=ice-ufrag:` count as ICE?** It does, though an empty key counts as no line. With one, `c=IN IP4 0.0.0.0` isn't a hold, and is answered `sendrecv`, and `2001:db8::1` gets an IPv4 transport. An empty one in a section also hides the session's real one.
- **B. Should a small flaw cost the whole call?** Good audio gets no answer if it's followed by a turned-off `m=video 0 RTP/AVP` with no format, or if the offer ends in a zero byte, as a C string does.
- **C. Should these phones be refused?** G.729 with `annexb=no` doesn't match a server's plain `G729/8000`. Nor does iLBC with `mode=30` match a plain `iLBC/8000`, though 30 is its default. The server has to list each variant.
- **D. Should there be a limit on connections?** One offer can take every transport that's listed. With 1,000 of them, a 62 KB offer (6,000 `a=rtcp` lines in the session, and 1,000 sections) took 400 MB and 0.6 s. That's 6,000 times its size, where README.md's largest figure is 600. With one address and port listed 20,000 times, a later offer of 400 KB took 3.7 s, and a quarter of that many took 0.2.
- **E. Should a number have two meanings in a bundle?** 96 is agreed as both Opus and VP8 on one port, even with no mid extension, so the number doesn't tell the server which stream a packet is for.
- **F. Should a secure answer need keys on both sides?** `a=fingerprint:x` passes as the other side's key. And a server that gives no fingerprint of its own gets a `UDP/TLS/RTP/SAVPF` answer without one, and no warning.

## 2027-01-07, a second look, at 4c57287
The code is the same as above, so those bugs still stand. I called the release build from C++, with the same conventions.

What I tried:
- 60,000 drawn video offers against drawn servers, compared with a model that I wrote from NOTES.md and RFC 6184. It covered H.264's spellings and levels, H.265, VP9, `red`, `rtx`, feedback and the limit. None differed.
- Each accepted answer, fed back in as an offer. About 3% came back changed. All but five of those allowed H.264 asymmetry, and the ones that I read follow the notes.
- 150,000 failed calls, a call handed through 15,000 short-lived threads, 10,000 results held at once, and running out of memory at 131 points. Nothing leaked, and the last result stayed usable.
- 23 shapes of large offer for the demo's server. Time grew in step with size, and memory stayed under README.md's 90 times. Then large later offers with thousands of distinct transports.
- By hand: damaged format lines, timing lines, header extensions, the server's own addresses, bundles that lose their first section, and README.md's first example.

I found five more bugs. All need unusual input or an unusual server, and none touches SPEC.md's three rules. The numbers and letters go on from above.

### Bugs, worst first
**5. A later offer can take quadratic time when the server lists many transports.** List N transports with distinct ports and no ICE, alternating between `198.51.100.1` and `2001:db8::1`. Every section is `m=audio 9 RTP/AVP 0`, at `192.0.2.1` or `2001:db8::7`.
- The first offer has one section that's turned off, then mids `a0` to `a(N-1)`, then `b0` to `b(N-1)`. It bundles each `ai` with `bi`, both in the family of transport i.
- The later offer drops the bundles, moves each `ai` to the other family, and turns the first section on, in IPv4.

| N | The later offer's size | Its time | With the first section left off |
|-|-|-|-|
| 1,000 | 102 KB | 0.1 s | 0.01 s |
| 4,000 | 414 KB | 1.9 s | 0.02 s |
| 10,000 | 1 MB | 12 s | 0.06 s |
| 20,000 | 2.1 MB | 51 s | 0.12 s |

It should take about as long as the last column, since README.md says that time grows in step with the offer's size. Unlike D, no transport is listed twice, so a server that passes its whole range of ports is open to it. With 64 transports it took 2 ms.

**6. A format is agreed as something else when its line is slightly off.** NOTES.md leaves out "a format whose lines can't be read". Each of these should be left out, whether the line is understood or found unreadable. The library agreed each one, with no reason given, so the server would use the wrong codec or profile.

| The offer's format | The server's | Agreed as |
|-|-|-|
| 98, with `a=rtpmap:98 VP9/90000` and `a=fmtp:098 profile-id=2` | `VP9/90000` | Profile 0 |
| The same, with `a=fmtp:98 max-fr=30,profile-id=2`, or a space for the comma | `VP9/90000` | Profile 0 |
| 18, with `a=fmtp:18 annexb:no` or `a=fmtp:18 bitrate=8 annexb=no` | `G729/8000` | G.729 with Annex B |
| 0, with `a=rtpmap:00 PCMA/8000` or `a=rtpmap:0PCMA/8000` | `PCMU/8000` | PCMU |

With `a=fmtp:98 profile-id=2`, `a=fmtp:18 annexb=no` or `a=rtpmap:0 PCMA/8000`, it does leave them out. And it reads `apt=096` as 96.

**7. Parameters that differ only in case are taken as the same, even where case is data.** List `vorbis/44100/2` with `configuration=aaaa`. Offer `m=audio 4000 RTP/AVP 96`, with `a=rtpmap:96 vorbis/44100/2` and `a=fmtp:96 configuration=AAAA`. The values are base64 for different bytes, and NOTES.md says that for such an encoding "both sides need the same parameters". So 96 should be left out as `parameters_differ`. The library agreed it, and answered `configuration=aaaa`.

**8. Padding in a `t=` line can cost the whole call.** Put `t=0<TAB>0`, or `t=0 <TAB>0`, before `m=audio 4000 RTP/AVP 0`. It should be answered, since NOTES.md tolerates padding, and tabs pass in `m=`, `c=` and `rtpmap` lines. The library gave no answer, for `bad_timing`.

**9. The server's own address may be no address at all.** Give one transport, at `...` or `bad..name.invalid`, and offer `m=audio 4000 RTP/AVP 0`. This should fail as bad capabilities, since NOTES.md holds the server's addresses to the rule in bug 1. The library answered `sendrecv`, with `c=IN IP4 ...`. To an IPv6 offer, `0.0.0.0:0` gave `c=IN IP6 0.0.0.0:0`, though `0.0.0.0:5000` is refused. Whoever mends bug 1 should also try an offer from `--help`, which is accepted as a name.

### For the owner to decide
- **G. Should a bundle's connection close when its only stream is replaced?** Offer a DTLS bundle of mid 0 with `a=setup:active`. Then turn mid 0 off and bundle a new mid 1, with `actpass` and the same address, ufrag, password, fingerprint and `tls-id`. The server is told to close the connection and open a new one on the same port, and its role flips from passive to active. The other side has asked for no new handshake, so the call may go silent.
- **H. Should a refused first section take its bundle with it?** A server with no audio refuses VP8 that's `bundle-only` behind an audio section, as `needs_bundle`. So does any server for audio behind a data channel. RFC 9143 asks for that, but a browser that bundles in this way gets no media.
- **I. Should `0.0.0.0` be allowed as the server's address without ICE?** It's an easy mistake to pass the address that a socket is bound to. The result says `sendrecv`, but a phone reads the answer's `c=IN IP4 0.0.0.0` as a hold, and sends nothing.
- **J. Should RTCP's port be kept free?** With transports on 5000 and 5001, two streams without rtcp-mux get both, so the first's RTCP arrives on the second's RTP port. Port 65535 is given out too, with no port above it.
- **K. Should `remote_address` lose its brackets?** `c=IN IP6 [2001:db8::1]` is accepted, and comes back as `[2001:db8::1]`, which `getaddrinfo` refuses as a numeric address. The documentation doesn't warn of that.
- **L. Should a header extension's id have two meanings in a bundle?** As with E, id 1 is agreed as the mid in audio and as another extension in video, on one port. The server then can't tell which of a packet's extensions is the mid.
