"""Runs the built demo on a browser's offer, on a call, and on huge offers that are shaped to be slow."""

import pathlib
import subprocess
import sys
import tempfile
import time


def answer(offer):
    # Linear work on these offers takes a second or less, and quadratic work a minute or more.
    return subprocess.run(["dist/answer"], input=offer, capture_output=True, timeout=30)


def answer_call(*offers):
    with tempfile.TemporaryDirectory() as folder:
        paths = [pathlib.Path(folder, f"{number}.sdp") for number in range(len(offers))]
        for path, offer in zip(paths, offers):
            path.write_bytes(offer)
        return subprocess.run(["dist/answer", *paths], capture_output=True, timeout=60)


with open("tests/browser_offer.sdp", "rb") as file:
    run = answer(file.read())
assert run.returncode == 0 and run.stdout == pathlib.Path("tests/browser_answer.sdp").read_bytes()
assert b"\r\na=group:BUNDLE 0 1\r\n" in run.stdout
assert b"\r\nm=video 5000 UDP/TLS/RTP/SAVPF 96 97 106 107\r\n" in run.stdout
assert b"\r\na=setup:active\r\na=rtcp-mux\r\na=recvonly\r\n" in run.stdout
assert b"99 is left out, since the format that it repairs isn't in the answer\n" in run.stderr

run = answer(b"v=0\r\nm=audio\r\n")
assert (run.returncode, run.stdout) == (1, b"")
assert run.stderr.startswith(b"no answer: line 2 of the offer: ")

start = b"v=0\nc=IN IP4 192.0.2.1\n"
video = b"m=video 4002 RTP/AVP 96\na=rtpmap:96 VP8/90000\n"
run = answer_call(
    start + b"m=audio 4000 RTP/AVP 0\n" + video,
    start + b"m=audio 4000 RTP/AVP 0\n",
    start + b"m=audio 0 RTP/AVP 0\n" + video.replace(b"4002", b"4012") + b"a=sendonly\n",
)
assert run.returncode == 1
assert [line for line in run.stdout.splitlines() if line.startswith((b"o=", b"m="))] == [
    b"o=- 4242 1 IN IP4 0.0.0.0", b"m=audio 5000 RTP/AVP 0", b"m=video 5002 RTP/AVP 96",
    b"o=- 4242 2 IN IP4 0.0.0.0", b"m=audio 0 RTP/AVP 0", b"m=video 5002 RTP/AVP 96",
]
assert [line for line in run.stderr.splitlines() if line.startswith((b"stream", b"the", b"no"))] == [
    b"stream 0 is new",
    b"stream 1 is new",
    b"the connection on 5000 is new",
    b"the connection on 5002 is new",
    b"no answer: line 3 of the offer: it ends with fewer sections than the last offer had",
    b"stream 0 has ended",
    b"stream 1 runs on, in another direction",
    b"the connection on 5000 is closed",
    b"the connection on 5002 continues, to another address or port",
]

N = 200_000


def repeat(pattern, count=N):
    return "".join(pattern.format(i) for i in range(count))


audio = "m=audio 9 RTP/AVP 0\n"
bundle = "a=group:BUNDLE" + repeat(" {}") + "\n"
members = repeat(audio + "a=mid:{}\n")
secure = "m=audio 9 UDP/TLS/RTP/SAVPF 0\n"
real_address = "\nc=IN IP4 192.0.2.1\n"
vp8 = "m=video 9 RTP/AVP" + repeat(" {}", 128) + "\n" + repeat("a=rtpmap:{} VP8/90000\n", 128)

# Each has the number of sections that should be sendrecv. The demo's server has two transports.
huge_offers = {
    "one bundle": (bundle + members, N),
    "many bundles": (repeat("a=group:BUNDLE {}\n") + members, 2),
    "many defaults": (bundle + repeat("a=extmap:1 u{}\na=candidate:x\n") + members, N),
    "long defaults": (f"c=IN IP4 {'0' * N * 10}\na=setup:{'x' * N * 10}\n" + audio * N, 0),
    "a long hold": (f"c=IN IP4 {'0' * N * 10}\n" + bundle + members.replace("\n", real_address, 1), 1),
    "a long carrier": (bundle + audio * 2 + members.replace("\n", "\n" + "a=x\n" * N, 1), 2),
    "a long setup": (f"a=fingerprint:x\na=setup:{'x' * N * 10}\n" + secure * N, 0),
    "many empty keys": ("a=fingerprint\n" * N + secure * N, 0),
    "keys at the end": (bundle + members.replace(audio, secure) + "a=fingerprint:x\n", N),
    "a long carrier in IPv6": (
        f"c=IN IP6 {'0:' * N * 5}\n" + bundle + members.replace("\n", "\n" + "a=x\n" * N, 1), 0),
    "much timing": ("t=0 0\nr=" + "1h " * N + "\nz=" + "1 -1h " * N + "\n" + "t=0 0\n" * N + audio, 1),
    "many formats": ("m=audio 9 RTP/AVP 0" + repeat(" {}") + "\n" + repeat("a=rtpmap:{} x\n"), 0),
    "much feedback": (vp8 + repeat("a=rtcp-fb:* kind{}\n"), 1),
    "many parameters": (vp8 + repeat("a=fmtp:5 name{}=1\n"), 1),
}

for name, (lines, two_way) in huge_offers.items():
    offer = ("v=0" + ("\n" if lines.startswith("c=") else real_address) + lines).encode()
    start = time.monotonic()
    run = answer(offer)
    print(f"{name}: {len(offer) / 1e6:.1f} MB in {time.monotonic() - start:.2f} s")
    assert run.returncode == 0, name
    assert run.stdout.count(b"\nm=") == offer.count(b"\nm="), name
    assert run.stdout.count(b"\na=sendrecv\r") == two_way, name

    # The same offer again changes nothing. This triples the time, so only slow/twice.sh asks for it.
    if "--twice" not in sys.argv:
        continue
    start = time.monotonic()
    twice = answer_call(offer, offer)
    print(f"  twice in {time.monotonic() - start:.2f} s")
    assert twice.returncode == 0 and twice.stdout == run.stdout * 2, name
    assert b" runs on," not in twice.stderr and b" continues," not in twice.stderr, name

keys = [f"a=fingerprint:{i}\na=ice-pwd:{i}\n" for i in range(N)]
in_ipv6 = members.replace(audio, audio + "c=IN IP6 2001:db8::7\n", N - 1)
renumbered = vp8.replace("VP8/90000", "H264/90000") + repeat(
    "a=fmtp:{} packetization-mode=1;profile-level-id=42e01f\n", 128)

# Each has a line that the later answer's report should have.
huge_calls = {
    "a split": (bundle + members, members, "stream 1 runs on, on another connection"),
    "a merge": (members, bundle + members, "the connection on 5002 is closed"),
    "all but the last stream end": (bundle + members, in_ipv6, f"stream {N - 1} runs on"),
    "keys in another order": (
        "".join(keys) + secure, "".join(reversed(keys)) + secure, "the connection on 5000 continues"),
    "every number reused": (vp8 * 2000, renumbered * 2000, "stream 0 has ended"),
}

for name, (first, later, line) in huge_calls.items():
    start = time.monotonic()
    run = answer_call(*(("v=0" + real_address + lines).encode() for lines in (first, later)))
    print(f"{name}: {len(later) / 1e6:.1f} MB in {time.monotonic() - start:.2f} s")
    assert run.returncode == 0 and line.encode() in run.stderr.splitlines(), name
