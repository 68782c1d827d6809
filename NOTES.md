# Notes
README.md explains the words that are used here.

## Rules that must always hold
These hold for later answers as well as first ones.

1. The answer has exactly the offer's media sections, in the same order, with the refused ones marked.
2. The server never sends on a stream that the other side won't receive, including one that's on hold.
3. A retransmission format survives only if the format that it repairs does.
4. A format is agreed only if both sides listed it with parameters that fit. It keeps the offer's number, and the encoding and profile that the offer's lines give that number.
5. Every refused section, and every format that was tried and left out, has a reason.
6. No offer, however broken, crashes the server or adds a line of its own to the answer.
7. Every secure stream that's accepted runs on a connection that has the other side's keys.
8. Without ICE, no connection joins an IPv4 address to an IPv6 one, and no two connections ever share a transport.
9. A stream that runs on keeps its transport while that's listed and suits it, unless its connection is split or merged with another.
10. No section is answered with more codecs than its limit, and none is refused because of the limit.
11. Every address in a result or an answer is an IP address, a name or a hold. The other side's lines that are passed on, such as `a=candidate`, are just text.

## Other rules
Scope
- The standards are RFC 8866 (SDP) and RFC 3264 (offer and answer).
- Only audio and video are accepted, and only for one address and port, so multicast and data channels are refused. Simulcast lines go unanswered, so the other side sends one encoding.
- It's a mistake in the capabilities to list a `TCP` protocol whose name has no `TLS`, or to give a line that the library settles, such as a direction, `rtpmap` or `setup`.

Reading an offer
- Line endings, blank lines, padding, unknown lines, and a missing `o=`, `s=` or `t=` are all tolerated. Bytes that aren't UTF-8 come back as U+FFFD.
- There's no answer at all if `v=0` is missing or repeated, a line isn't `x=value` or holds a stray CR or zero byte, an `m=`, `c=`, `b=` or timing line can't be read, or a mid is ambiguous.
- A `t=` line is two whole numbers. An `r=` line is three or more times, each a whole number with an optional `d`, `h`, `m` or `s`. A `z=` line is one or more pairs of a whole number and such a time, which may be negative. The numbers may have any size, and `r=` and `z=` have to come after a `t=`.
- A section inherits the session's address, direction, header extensions, and ICE and DTLS lines, unless it has its own. Its bitrate is the lowest `b=AS` or `b=TIAS` of either. `b=CT` is ignored.
- An empty `ice-ufrag`, `fingerprint` or `crypto` counts as no line, so it brings nothing, isn't passed on and doesn't hide the session's. An `ice-ufrag` of the server's that's empty or only blanks brings no ICE either, but is still copied into the answer.

Addresses
- An address goes by what it means, whether it's marked `IP4` or `IP6`, so `::ffff:192.0.2.1` is IPv4. Two are the same if they mean the same: names in any case, and IP addresses in any spelling. One with a zone, or a hold that's no proper address, goes by its spelling.
- A proper address is an IP address or a name. A name has only ASCII letters, digits, hyphens, underscores and dots. No label is empty or begins with a hyphen, and a final dot is allowed. Only an address that's written as IPv6 may have a zone, which is one or more of those characters.
- A section, even a `bundle-only` one, is refused if its `c=` lines (or the session's, if it has none) differ in their host, or if that's neither a proper address nor a hold. It's also refused for a multicast address, `255.255.255.255`, or a form that programs read differently, such as `127.1` or `010.0.0.1`.
- The server's own address has to be a proper one that wouldn't be refused in an offer, with no underscore, zone or brackets, or there's no answer. It's written as the server spelled it, so `::ffff:198.51.100.1` comes after `IN IP6`, which an IPv4 phone may not read.

Directions and holds
- With no direction, a section is `sendrecv`. With several, it allows only what all of them do. A stream on which nothing can flow is accepted as `inactive`.
- The holds are an address of all zeros (`::ffff:0.0.0.0` too), any text of only zeros, dots and colons, a name under `.invalid`, and a bare `.invalid`.
- A stream is on hold if its connection doesn't use ICE, and either the connection's address or its own is a hold. Its own is the session's if it has none, even if it's `bundle-only`. Hold, or a bandwidth of 0, stops the server from sending but not from receiving.
- A hold has a family: `0.0.0.0` is IPv4, `::` is IPv6, and `hold.invalid` is a name. So an IPv6 phone that holds with `0.0.0.0` loses its IPv6 transport, and its stream ends if the server has no other.

Formats
- The answer keeps the offer's order. Each format is paired with the first of the server's that fits.
- Names (in any case), clock rates and channels have to match. So do H.264's profile and packetization mode, H.265's profile, tier and transmission mode, VP9's and AV1's profile, and G.729's `annexb`, with their standard defaults. H.265's `interop-constraints` is part of its profile, unless `profile-id` is 1, 2 or 3.
- For Opus, G.711, G.722, VP8, `ulpfec`, `flexfec`, `flexfec-03`, `telephone-event` and comfort noise, parameters are preferences. For any other encoding, both sides need the same parameters.
- The answer has the server's parameters. An H.264 or H.265 level is the lower of the two, except that H.264 keeps the server's if both sides allow asymmetry.
- `rtx` and `red` need their originals at the same clock rate, and the server has to list them for those originals. An `rtx` has one original, which may be a `red` but not an `rtx`. An offer's `red` that names none has all the agreed codecs at its clock rate as originals, and needs at least one. A server's `red` that names none fits just such an offer.
- An `rtpmap` or `fmtp` line belongs to the number that the digits at its start spell, even with leading zeros, and says nothing if it has only that number. A format is left out as malformed if anything but a blank follows those digits, or if its lines can't be read or contradict each other. The rest of its section goes on.
- Where only certain parameters have to match, a format is also malformed if its `fmtp` line has one of those, as a whole word in any case, anywhere but as the name of a part between semicolons. Words are made of ASCII letters, digits and hyphens. H.265's `interop-constraints` counts whatever the profile, and levels don't. Such a format of the server's is a mistake in the capabilities.
- Numbers 64 to 95 are left out, whatever they stand for, just where the server can mux and the section has `a=rtcp-mux` or `a=rtcp-mux-only`, or where the server bundles and an offered bundle names the section.
- Feedback and header extensions that only one side has are left out without a reason.

Codecs and their limit
- A section is refused unless a codec is agreed. Every encoding is one except `rtx`, `red`, FEC (`ulpfec`, `flexfec`, `flexfec-03`, `parityfec`, `1d-interleaved-parityfec` and `raptorfec`), key presses (`telephone-event` and `tone`) and comfort noise (`CN`). Two numbers with one encoding are two codecs.
- Each kind's limit applies to every section separately, even in a bundle. A limit of 0, which is the default, means none.
- Of the codecs that would be agreed with no limit, a section keeps the first in the offer's order, and leaves out the others as `over_limit`. An `rtx` or `red` that names a format which the limit took is left out as `original_missing`. A `red` that names none stays while any codec at its clock rate does. Key presses, comfort noise and FEC stay, whatever their clock rate.
- The limit only takes away. A format that would be left out anyway keeps that reason and doesn't count, even a `red` that would fit the codecs that are left. One that stays is paired as it would be with no limit.

Connections
- A protocol is secure if its name has `SAVP` or `TLS`, so `TCP/TLS/RTP/AVP` is. Its keys are an `a=fingerprint` or, if its name has no `TLS`, an `a=crypto`, in the section or the session.
- A secure section without keys may join a bundle. If it joins none, it's refused for having no keys, unless it has no port either.
- A bundle uses the address and the ICE and key lines of its first acceptable section that has a port, and keys if it's secure. A section with another protocol gets its own connection, and so does one with `a=rtcp-mux-only` if the bundle's RTCP doesn't share its port.
- Connections are in the order of their first sections, and each new one takes the first unused transport that suits it, or else its sections are refused. A transport suits if it's of the remote address's IP family, if either address is a name, or if ICE would be in use on it. An address and port that are listed twice are two transports.
- RTCP shares a port if the server can, and the section whose address is used has `a=rtcp-mux` or `a=rtcp-mux-only`. A section with the latter is refused if the server can't.
- There's a DTLS role only for a secure protocol with a fingerprint. With no `a=setup`, the server is passive, and `holdconn` is refused. On a continued connection that had a role, `actpass` leaves the server that role, whatever it prefers. On a protocol that isn't secure, `a=setup` is ignored.

Later offers
- An offer with fewer sections than the last gets no answer, as the offer's mistake, on its last line.
- A first answer has the capabilities' `session_id` and `session_version`. A later one ignores those and the offer's `o=` line, keeps the last answer's id, and goes on from its version. If either number would be 2^63 or more, there's no answer, as the server's mistake.
- A stream *runs on* if its position is accepted both times, with the same kind (in any case) and mid. Any other stream of the last answer has *ended*, and any other accepted one is *new*.
- While a stream runs on, a number that was ever agreed for it keeps its encoding's name (in any case), clock rate and channels, though its parameters may change. A format that would be agreed but breaks this is left out as `number_reused`. Formats are otherwise judged afresh, with the current limit, and a number that was only ever left out is free.
- An old connection follows the stream whose address it used or, if that ended, its first by position that runs on. It *continues*, on the same transport, if that's still listed and suits the connection which the stream now has. Every other old connection is *closed*. New connections choose afterwards, from the transports that are left, including those just freed.
- If several could continue as one bundle, the winner is the one whose stream runs on in the section whose address is now used, or else the earliest in the last answer.
- A transport is known by its address and port, wherever it's now listed. Among equal ones, its old position comes first, and then the first unused one that suits. If two old connections were on equal ones and just one is left, one of them is closed, since rule 8 comes before rule 9.
- A stream that its old transport doesn't suit, and that gets no other, has ended too, so its old connection follows its next stream. It stays with that one even if this frees a transport for the first.
- That can end another stream in turn, and so on. After 32 such steps the rest of the chain is forecast by counting transports, and after 48 every old connection follows its first stream that its transport suits. The outcome can differ from the step-by-step one only if a name or ICE lets a connection choose its family, or equal transports have run short. Then a connection may continue with its next stream although the first gets a transport.

What changed
- A stream's formats have changed if their order has, or anything that's returned about them. A connection's remote end has changed if its address or port has.
- ICE restarts if it's now in use and wasn't, or is in use with another remote `ice-ufrag` or `ice-pwd`. New keys are needed if the protocol became secure or stopped being secure, or if the role, or the remote `fingerprint`, `tls-id` or `crypto` lines, changed. The order of any of those lines, a repeat of one and a fingerprint's case don't count.
