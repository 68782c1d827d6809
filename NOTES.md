# Notes

## Open questions
- **Which standards?** SPEC.md names none. The library follows RFC 8866 (SDP) and RFC 3264 (offer and answer), and takes offers from both browsers and SIP phones.
- **Who writes the lines about encryption?** The server keeps its keys, so it passes those lines in, and the library copies them into the answer.

## Rules that must always hold
1. The answer has exactly the offer's media sections, in the same order, with the refused ones marked.
2. The server never sends on a stream that the other side won't receive.
3. A retransmission format survives only if the format that it repairs does.
4. A format is agreed only if both sides listed it with parameters that fit, and it keeps the offer's number.
5. Every refused section, and every format that was tried and left out, has a reason.
6. No offer, however broken, crashes the server or adds a line of its own to the answer.
