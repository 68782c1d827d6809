#!/bin/sh
# Answers each huge offer twice, as one call. Run it in the package's folder.
set -eu

stet build --lib c offer_answer.stet --name sdp -o dist
make --silent -j2
python3 cpp/demo_tests.py --twice
