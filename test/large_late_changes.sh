#!/bin/sh
# A paragraph has 1,000 pieces cut from it. Its Welsh is then mended 100,000 times, each from the
# last, and changed 100 times.
. "$(dirname "$0")/helpers.sh"

write_log <<'END'
BEGIN {
  added(0, 0, "en", "x")
  translated(0, 0, "en", 1, "x")
  cut_pieces(0, "en", 1000)
  for (r = 1; r <= 100100; r++) edited(0, 0, "cy", r, r <= 100000 ? "cosmetic" : "meaning", "x")
}
END

expect_exit 0 "$PROGRAM" work log
expect_same "$(head -n 1 out)" Reconcile
expect_count out ': Welsh 100 and English' 1000
expect_count err 'has to be reconciled$' 100000

# The whole Welsh is then removed, which reaches every piece too.
echo '{"notice":"n0","paragraph":"p0","event":"removed","language":"cy","revision":100101}' >> log
expect_exit 0 "$PROGRAM" work log
expect_count out ' (removed) and English' 1001
