#!/bin/sh
# The English of a paragraph is cut into 1,001, and then the Welsh is too.
. "$(dirname "$0")/helpers.sh"

write_log <<'END'
BEGIN {
  added(0, 0, "en", "x")
  translated(0, 0, "en", 1, "x")
  cut_pieces(0, "en", 1000)
  cut_pieces(0, "cy", 1000)
}
END

expect_exit 0 "$PROGRAM" work log
expect_same "$(head -n 1 out)" Reconcile
expect_count out ': Welsh [0-9]* and English' 1001
