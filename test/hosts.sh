#!/bin/sh
# Builds the library and its C++ callers, and tests them. It runs in the package's folder.
set -eu

stet build --lib c offer_answer.stet --name sdp -o dist
make --silent -j2
dist/tests
dist/growth_tests
python3 cpp/demo_tests.py
python3 cpp/readme_tests.py
