#!/bin/sh
# Replays 240,000 entries: 500 notices of 20 paragraphs and one of 10,000 revisions. The languages
# take turns to be the original.
set -eu

awk 'function entry(fields) { printf "{\"notice\":\"n%d\",\"paragraph\":\"p%d\",%s}\n", n, p, fields }
function round(r) {
  from = (r + p) % 2 ? "cy" : "en"
  text = "\"text\":\"round " r "\""
  if (r == 1) entry("\"event\":\"added\",\"language\":\"" from "\"," text)
  else entry("\"event\":\"edited\",\"change\":\"meaning\",\"language\":\"" from "\",\"revision\":" (r - 1) "," text)
  entry("\"event\":\"translated\",\"from\":\"" from "\",\"revision\":" r "," text)
  entry("\"event\":\"proofread\",\"language\":\"cy\",\"revision\":" r)
  entry("\"event\":\"proofread\",\"language\":\"en\",\"revision\":" r)
}
BEGIN {
  for (n = 1; n <= 500; n++) for (r = 1; r <= 5; r++) for (p = 1; p <= 20; p++) round(r)
  n = 0; p = 0
  for (r = 1; r <= 10000; r++) round(r)
}' > log

"$PROGRAM" work log > out 2> err
test "$(cat out err)" = 'Nothing is outstanding.'

"$PROGRAM" publish n500 log > out
test "$(grep -c '^round 5$' out)" = 40

"$PROGRAM" history n0 log > out
test "$(wc -l < out)" -eq 20001
