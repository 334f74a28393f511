#!/bin/sh
# Replays 240,000 entries: 500 notices of 20 paragraphs and one of 10,000 revisions. The languages
# take turns to be the original.
. "$(dirname "$0")/helpers.sh"

write_log <<'END'
function round(n, p, r) {
  from = (r + p) % 2 ? "cy" : "en"
  if (r == 1) added(n, p, from, "round " r)
  else edited(n, p, from, r - 1, "meaning", "round " r)
  translated(n, p, from, r, "round " r)
  proofread(n, p, "cy", r)
  proofread(n, p, "en", r)
}
BEGIN {
  for (n = 1; n <= 500; n++) for (r = 1; r <= 5; r++) for (p = 1; p <= 20; p++) round(n, p, r)
  for (r = 1; r <= 10000; r++) round(0, 0, r)
}
END

expect_exit 0 "$PROGRAM" work log
expect_same "$(cat out err)" 'Nothing is outstanding.'

expect_exit 0 "$PROGRAM" publish n500 log
expect_count out '^round 5$' 40

expect_exit 0 "$PROGRAM" history n0 log
expect_count out '^' 20001
