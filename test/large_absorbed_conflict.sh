#!/bin/sh
# Each of 2,000 paragraphs absorbs the one before it, and the last is reused in 1,000 notices. A
# late change to the first then stops the next reuse.
. "$(dirname "$0")/helpers.sh"

write_log <<'END'
BEGIN {
  for (p = 0; p <= 2000; p++) added(0, p, "en", "x")
  for (p = 1; p <= 2000; p++) merged(0, p, "en", 1, "x", p - 1, p == 1 ? 1 : 2)
  translated(0, 2000, "en", 2, "x")
  proofread(0, 2000, "cy", 1)
  proofread(0, 2000, "en", 2)
  for (n = 1; n <= 1000; n++) reused(n, 0, 0, 2000)
  edited(0, 0, "cy", 0, "meaning", "x")
  reused(1001, 0, 0, 2000)
}
END

expect_exit 1 "$PROGRAM" work log
expect_count err '^instep: line 5006: "n0/p2000" .* "n0/p0", which is in conflict$' 1
