// The t=, r= and z= lines. src/sdp.tests has every shape of one.

import /src/sdp { BadOffer }
import ./helpers/calls { first }

test "a senseless timing line gets no answer" {
  line = each("t=-", "t=0", "t=1 2 3", "r=-", "z=-", "t=abc")
  expect first(line) fails :bad_offer(BadOffer { line_number: 3, flaw: :bad_timing })
  expect first("t=0 0|{line}") fails :bad_offer(BadOffer { line_number: 4, flaw: :bad_timing })
}

test "sound timing lines are repeated" {
  timing = "t=3034423619 0|r=7d 1h 0 25h|z=2882844526 -1h 2898848070 0"
  expect first(timing).text.ends_with("s=-|{timing}|".replace("|", "\r\n"))
}
