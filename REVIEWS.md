# Reviews

## 2027-01-07, at 6207bfd
I called the release build from C++, with the demo's server unless a case says otherwise. Offers start with `v=0` and, unless they have their own, `c=IN IP4 192.0.2.1`.

What I tried:
- Odd addresses, repeated and padded lines, broken offers, H.264 and H.265 levels, and the last version number, by hand.
- 37,000 drawn offers in calls of five, with changing bundles, transports and limits. I compared each with the same offer under no limit, worked out `changes` separately, and sent 15,000 of them a second time. Nothing broke the rules.
- The same under AddressSanitizer, overwriting the offer and the capabilities after each call and freeing the last result. No result pointed into them.
- 21 shapes of large offer at two sizes, up to 3 MB, as first and later offers. Time grew in step with size, except in D below. Nothing panicked.

I found four bugs. All need unusual input, and none touches SPEC.md's three rules.

### Bugs, worst first
**1. An address that's neither an IP address nor a name is accepted.** Offer `m=audio 4000 RTP/AVP 0` with each of these after `c=IN IP4`. `<ESC>` is the byte 0x1b.

| Address | What the library did |
|-|-|
| `192.0.2.1%<ESC>[2J$(reboot)`, or `a%00;$(id)/../` | Accepted it as `sendrecv` |
| `<ESC>[2J$(reboot).invalid` | Accepted it as a hold |
| `２２４.０.０.１` (full-width digits), or `224。0。0。1` | Accepted it as `sendrecv` |
| The single byte 0xff | Accepted it as `sendrecv`, to U+FFFD |

Each should be refused as `unsupported_address`. NOTES.md refuses what's "neither an IP address nor a name, or a form that programs read differently", and tests/addresses.tests expects that of `<ESC>[2J$(reboot)` by itself. Instead the stranger's text comes back in `remote_address` as a checked host, and `dist/answer` prints the escape to the terminal. A resolver that applies IDNA, as Python's does, reads the full-width one as the multicast address 224.0.0.1.

**2. Some FEC formats count as codecs, so a stream can be left with no media.** Add `parityfec/90000` (RFC 5109) to the server's video formats, and set a video limit of 1.

```text
m=video 4002 RTP/AVP 100 96
a=rtpmap:100 parityfec/90000
a=rtpmap:96 VP8/90000
```

The answer should be `100 96`, as it is with `ulpfec`, since NOTES.md says that repair doesn't count and FEC stays. The library answered `100` alone, as `sendrecv`, and left VP8 out as `over_limit`. With VP9 in place of VP8, the section should be refused, since "all that's agreed is repair", but it too was accepted with just `100`. The same goes for `1d-interleaved-parityfec` (RFC 6015) and `raptorfec` (RFC 6682). With an audio limit of 1, `tone/8000` (RFC 4733) pushed out PCMU in the same way.

**3. One host in two spellings is refused as two hosts.**

```text
m=audio 4000 RTP/AVP 0
c=IN IP4 phone.example
c=IN IP4 PHONE.example
```

This should be accepted, as it is when the lines are identical. NOTES.md refuses only lines that "name two hosts", and says that "two addresses are the same if they mean the same". The library refused it as `unsupported_address`. So it did `192.0.2.1` with `::ffff:192.0.2.1`, and `2001:db8::1` with `2001:DB8::1` on an IPv6 transport.

**4. Lines that say the same thing twice make a format `malformed`.** NOTES.md leaves a format out if its lines "can't be read or contradict each other". These do neither, so both formats should be agreed.
- Add `red/48000/2` with `109/109` to the server. Offer `m=audio 4000 RTP/AVP 111 63`, with 111 as `opus/48000/2`, 63 as `red/48000/2`, and `a=fmtp:63 111/111` twice. The library left 63 out as `malformed`. It's agreed with one such line, and an `rtx` is agreed with its `fmtp` line twice.
- Offer `m=audio 4000 RTP/AVP 0` with `a=rtpmap:0 PCMU/8000` and `a=rtpmap:0 PCMU/8000/1`. The library left 0 out as `malformed`, and refused the section.

### For the owner to decide
These follow the notes, or fall between them, but could hurt a user. I've left out what the last ticket settled.

- **A. Should an empty `a=ice-ufrag:` count as ICE?** It does, though an empty key counts as no line. With one, `c=IN IP4 0.0.0.0` isn't a hold, and is answered `sendrecv`, and `2001:db8::1` gets an IPv4 transport. An empty one in a section also hides the session's real one.
- **B. Should a small flaw cost the whole call?** Good audio gets no answer if it's followed by a turned-off `m=video 0 RTP/AVP` with no format, or if the offer ends in a zero byte, as a C string does.
- **C. Should these phones be refused?** G.729 with `annexb=no` doesn't match a server's plain `G729/8000`. Nor does iLBC with `mode=30` match a plain `iLBC/8000`, though 30 is its default. The server has to list each variant.
- **D. Should there be a limit on connections?** One offer can take every transport that's listed. With 1,000 of them, a 62 KB offer (6,000 `a=rtcp` lines in the session, and 1,000 sections) took 400 MB and 0.6 s. That's 6,000 times its size, where README.md's largest figure is 600. With one address and port listed 20,000 times, a later offer of 400 KB took 3.7 s, and a quarter of that many took 0.2.
- **E. Should a number have two meanings in a bundle?** 96 is agreed as both Opus and VP8 on one port, even with no mid extension, so the number doesn't tell the server which stream a packet is for.
- **F. Should a secure answer need keys on both sides?** `a=fingerprint:x` passes as the other side's key. And a server that gives no fingerprint of its own gets a `UDP/TLS/RTP/SAVPF` answer without one, and no warning.
