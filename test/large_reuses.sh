#!/bin/sh
# A paragraph that has been mended 50,000 times is reused in 5,000 notices, and in each of them the
# copy is reused 19 times more. The source is then changed.
. "$(dirname "$0")/helpers.sh"

write_log <<'END'
BEGIN {
  added(0, 0, "cy", "x")
  translated(0, 0, "cy", 1, "x")
  proofread(0, 0, "cy", 1)
  proofread(0, 0, "en", 1)
  for (r = 1; r <= 50000; r++) edited(0, 0, "cy", r, "cosmetic", "fersiwn " (r + 1))
  for (n = 1; n <= 5000; n++) {
    reused(n, 0, 0, 0)
    for (p = 1; p < 20; p++) reused(n, p, n, p - 1)
  }
  edited(0, 0, "cy", 50001, "meaning", "fersiwn 50002")
}
END

expect_exit 0 "$PROGRAM" work log
expect_same "$(cat out err)" \
  "$(printf '%s\n  n0/p0: Welsh 50002\n' 'Translate Welsh into English' Proofread)"

expect_exit 0 "$PROGRAM" publish n5000 log
expect_count out '^fersiwn 50001$' 20

expect_exit 0 "$PROGRAM" history n5000 log
expect_text out 'Welsh 1 (reused from Welsh 50001 of n0/p0, current, proofread)'
expect_count out 'reused from English 1 of n5000/p' 19
