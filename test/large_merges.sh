#!/bin/sh
# In each of 100 notices, the first of 500 paragraphs absorbs the rest. The last notice then loses
# that one too.
. "$(dirname "$0")/helpers.sh"

write_log <<'END'
BEGIN {
  for (n = 1; n <= 100; n++) {
    for (p = 0; p < 500; p++) added(n, p, "en", "x")
    for (p = 1; p < 500; p++) {
      merged(n, 0, "en", p, "up to " p, p, 1)
      proofread(n, p, "en", 2)
    }
    translated(n, 0, "en", 500, "popeth")
    proofread(n, 0, "cy", 1)
    proofread(n, 0, "en", 500)
  }
  removed(100, 0, "cy", 1)
  proofread(100, 0, "cy", 2)
}
END

expect_exit 0 "$PROGRAM" work log
expect_same "$(cat out err)" 'Nothing is outstanding.'

expect_exit 0 "$PROGRAM" publish n1 log
expect_same "$(cat out)" "$(printf '[Welsh]\npopeth\n\n[English]\nup to 499')"

expect_exit 0 "$PROGRAM" history n1 log
expect_count out '(merge of 1 into p0, current, proofread)$' 499

expect_exit 4 "$PROGRAM" publish n100 log
expect_same "$(cat out err)" 'instep: the notice has been withdrawn'
