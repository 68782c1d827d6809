"""Runs the built demo on a browser's offer, and on huge offers that are shaped to be slow."""

import subprocess
import time


def answer(offer):
    # Linear work on these offers takes a second or less, and quadratic work a minute or more.
    return subprocess.run(["dist/answer"], input=offer, capture_output=True, timeout=30)


with open("tests/browser_offer.sdp", "rb") as file:
    run = answer(file.read())
assert run.returncode == 0
assert b"\r\na=group:BUNDLE 0 1\r\n" in run.stdout
assert b"\r\nm=video 5000 UDP/TLS/RTP/SAVPF 96 97 106 107\r\n" in run.stdout
assert b"\r\na=setup:active\r\na=rtcp-mux\r\na=recvonly\r\n" in run.stdout
assert b"99 is left out, since the format that it repairs isn't in the answer\n" in run.stderr

run = answer(b"v=0\r\nm=audio\r\n")
assert (run.returncode, run.stdout) == (1, b"")
assert run.stderr.startswith(b"no answer: line 2 of the offer: ")

N = 200_000


def repeat(pattern, count=N):
    return "".join(pattern.format(i) for i in range(count))


audio = "m=audio 9 RTP/AVP 0\n"
bundle = "a=group:BUNDLE" + repeat(" {}") + "\n"
members = repeat(audio + "a=mid:{}\n")
secure = "m=audio 9 UDP/TLS/RTP/SAVPF 0\n"
real_address = "\nc=IN IP4 192.0.2.1\n"
vp8 = "m=video 9 RTP/AVP" + repeat(" {}", 128) + "\n" + repeat("a=rtpmap:{} VP8/90000\n", 128)

# Each has the number of sections that should be sendrecv. The demo's server has two transports.
huge_offers = {
    "one bundle": (bundle + members, N),
    "many bundles": (repeat("a=group:BUNDLE {}\n") + members, 2),
    "many defaults": (bundle + repeat("a=extmap:1 u{}\na=candidate:x\n") + members, N),
    "long defaults": (f"c=IN IP4 {'0' * N * 10}\na=setup:{'x' * N * 10}\n" + audio * N, 0),
    "a long hold": (f"c=IN IP4 {'0' * N * 10}\n" + bundle + members.replace("\n", real_address, 1), 1),
    "a long carrier": (bundle + audio * 2 + members.replace("\n", "\n" + "a=x\n" * N, 1), 2),
    "a long setup": (f"a=fingerprint:x\na=setup:{'x' * N * 10}\n" + secure * N, 0),
    "many empty keys": ("a=fingerprint\n" * N + secure * N, 0),
    "keys at the end": (bundle + members.replace(audio, secure) + "a=fingerprint:x\n", N),
    "a long carrier in IPv6": (
        f"c=IN IP6 {'0:' * N * 5}\n" + bundle + members.replace("\n", "\n" + "a=x\n" * N, 1), 0),
    "much timing": ("t=0 0\nr=" + "1h " * N + "\nz=" + "1 -1h " * N + "\n" + "t=0 0\n" * N + audio, 1),
    "many formats": ("m=audio 9 RTP/AVP 0" + repeat(" {}") + "\n" + repeat("a=rtpmap:{} x\n"), 0),
    "much feedback": (vp8 + repeat("a=rtcp-fb:* kind{}\n"), 1),
    "many parameters": (vp8 + repeat("a=fmtp:5 name{}=1\n"), 1),
}

for name, (lines, two_way) in huge_offers.items():
    offer = ("v=0" + ("\n" if lines.startswith("c=") else real_address) + lines).encode()
    start = time.monotonic()
    run = answer(offer)
    print(f"{name}: {len(offer) / 1e6:.1f} MB in {time.monotonic() - start:.2f} s")
    assert run.returncode == 0, name
    assert run.stdout.count(b"\nm=") == offer.count(b"\nm="), name
    assert run.stdout.count(b"\na=sendrecv\r") == two_way, name
