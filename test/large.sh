#!/bin/sh
# Replays 240,000 entries: 500 notices of 20 paragraphs and one of 10,000 revisions. The languages
# take turns to be the original.
set -eu

awk 'function entry(fields) { printf "{\"notice\":\"n%d\",\"paragraph\":\"p%d\",%s}\n", n, p, fields }
function round(r) {
  from = (r + p) % 2 ? "cy" : "en"
  text = "\"text\":\"round " r "\""
  if (r == 1) entry("\"event\":\"added\",\"language\":\"" from "\"," text)
  else entry("\"event\":\"edited\",\"change\":\"meaning\",\"language\":\"" from "\",\"revision\":" (r - 1) "," text)
  entry("\"event\":\"translated\",\"from\":\"" from "\",\"revision\":" r "," text)
  entry("\"event\":\"proofread\",\"language\":\"cy\",\"revision\":" r)
  entry("\"event\":\"proofread\",\"language\":\"en\",\"revision\":" r)
}
BEGIN {
  for (n = 1; n <= 500; n++) for (r = 1; r <= 5; r++) for (p = 1; p <= 20; p++) round(r)
  n = 0; p = 0
  for (r = 1; r <= 10000; r++) round(r)
}' > log

"$PROGRAM" work log > out 2> err
test "$(cat out err)" = 'Nothing is outstanding.'

"$PROGRAM" publish n500 log > out
test "$(grep -c '^round 5$' out)" = 40

"$PROGRAM" history n0 log > out
test "$(wc -l < out)" -eq 20001

# A paragraph is cut into 1,000 pieces. Its Welsh is then mended 100,000 times, each from the last,
# and changed 100 times.
awk 'function entry(p, fields) { printf "{\"notice\":\"n\",\"paragraph\":\"p%d\",%s}\n", p, fields }
function edit(r, change) {
  entry(0, "\"event\":\"edited\",\"language\":\"cy\",\"revision\":" r ",\"change\":\"" change "\",\"text\":\"x\"")
}
BEGIN {
  entry(0, "\"event\":\"added\",\"language\":\"en\",\"text\":\"x\"")
  entry(0, "\"event\":\"translated\",\"from\":\"en\",\"revision\":1,\"text\":\"x\"")
  for (p = 0; p < 1000; p++)
    entry(p, "\"event\":\"split\",\"language\":\"en\",\"revision\":1,\"first\":\"x\",\"second\":\"x\",\"into\":\"p" (p + 1) "\"")
  for (r = 1; r <= 100100; r++) edit(r, r <= 100000 ? "cosmetic" : "meaning")
}' > log

"$PROGRAM" work log > out 2> err
test "$(head -n 1 out)" = Reconcile
test "$(grep -c ': Welsh 100 and English' out)" = 1000
test "$(grep -c 'has to be reconciled$' err)" = 100000

# The whole Welsh is then removed, which reaches every piece too.
echo '{"notice":"n","paragraph":"p0","event":"removed","language":"cy","revision":100101}' >> log
"$PROGRAM" work log > out 2> err
test "$(grep -c ' (removed) and English' out)" = 1001

# In each of 100 notices, the first of 500 paragraphs absorbs the rest. The last notice then loses
# that one too.
awk 'function entry(p, fields) { printf "{\"notice\":\"n%d\",\"paragraph\":\"p%d\",%s}\n", n, p, fields }
function proofread(p, language, r) {
  entry(p, "\"event\":\"proofread\",\"language\":\"" language "\",\"revision\":" r)
}
BEGIN {
  for (n = 1; n <= 100; n++) {
    for (p = 0; p < 500; p++) entry(p, "\"event\":\"added\",\"language\":\"en\",\"text\":\"x\"")
    for (p = 1; p < 500; p++) {
      entry(0, "\"event\":\"merged\",\"language\":\"en\",\"revision\":" p ",\"text\":\"up to " p "\",\"absorbs\":\"p" p "\",\"absorbs_revision\":1")
      proofread(p, "en", 2)
    }
    entry(0, "\"event\":\"translated\",\"from\":\"en\",\"revision\":500,\"text\":\"popeth\"")
    proofread(0, "cy", 1)
    proofread(0, "en", 500)
  }
  n = 100
  entry(0, "\"event\":\"removed\",\"language\":\"cy\",\"revision\":1")
  proofread(0, "cy", 2)
}' > log

"$PROGRAM" work log > out 2> err
test "$(cat out err)" = 'Nothing is outstanding.'

"$PROGRAM" publish n1 log > out
test "$(cat out)" = "$(printf '[Welsh]\npopeth\n\n[English]\nup to 499')"

"$PROGRAM" history n1 log > out
test "$(grep -c '(merge of 1 into p0, current, proofread)$' out)" = 499

code=0
"$PROGRAM" publish n100 log > out 2> err || code=$?
test "$code" = 4
test "$(cat out err)" = 'instep: the notice has been withdrawn'

# A paragraph that has been mended 50,000 times is reused in 5,000 notices, and in each of them the
# copy is reused 19 times more. The source is then changed.
awk 'function entry(n, p, fields) { printf "{\"notice\":\"n%d\",\"paragraph\":\"p%d\",%s}\n", n, p, fields }
function edit(r, change) {
  entry(0, 0, "\"event\":\"edited\",\"language\":\"cy\",\"revision\":" r ",\"change\":\"" change "\",\"text\":\"fersiwn " (r + 1) "\"")
}
function reuse(n, p, source_n, source_p) {
  entry(n, p, "\"event\":\"reused\",\"source_notice\":\"n" source_n "\",\"source_paragraph\":\"p" source_p "\"")
}
BEGIN {
  entry(0, 0, "\"event\":\"added\",\"language\":\"cy\",\"text\":\"x\"")
  entry(0, 0, "\"event\":\"translated\",\"from\":\"cy\",\"revision\":1,\"text\":\"x\"")
  entry(0, 0, "\"event\":\"proofread\",\"language\":\"cy\",\"revision\":1")
  entry(0, 0, "\"event\":\"proofread\",\"language\":\"en\",\"revision\":1")
  for (r = 1; r <= 50000; r++) edit(r, "cosmetic")
  for (n = 1; n <= 5000; n++) {
    reuse(n, 0, 0, 0)
    for (p = 1; p < 20; p++) reuse(n, p, n, p - 1)
  }
  edit(50001, "meaning")
}' > log

"$PROGRAM" work log > out 2> err
test "$(cat out err)" = "$(printf '%s\n  n0/p0: Welsh 50002\n' 'Translate Welsh into English' Proofread)"

"$PROGRAM" publish n5000 log > out
test "$(grep -c '^fersiwn 50001$' out)" = 20

"$PROGRAM" history n5000 log > out
grep -qF 'Welsh 1 (reused from Welsh 50001 of n0/p0, current, proofread)' out
test "$(grep -c 'reused from English 1 of n5000/p' out)" = 19

# Each of 2,000 paragraphs absorbs the one before it, and the last is reused in 1,000 notices. A late
# change to the first then stops the next reuse.
awk 'function entry(n, p, fields) { printf "{\"notice\":\"n%d\",\"paragraph\":\"p%d\",%s}\n", n, p, fields }
function reuse(n) { entry(n, 0, "\"event\":\"reused\",\"source_notice\":\"n0\",\"source_paragraph\":\"p2000\"") }
BEGIN {
  for (p = 0; p <= 2000; p++) entry(0, p, "\"event\":\"added\",\"language\":\"en\",\"text\":\"x\"")
  for (p = 1; p <= 2000; p++)
    entry(0, p, "\"event\":\"merged\",\"language\":\"en\",\"revision\":1,\"text\":\"x\",\"absorbs\":\"p" (p - 1) "\",\"absorbs_revision\":" (p == 1 ? 1 : 2))
  entry(0, 2000, "\"event\":\"translated\",\"from\":\"en\",\"revision\":2,\"text\":\"x\"")
  entry(0, 2000, "\"event\":\"proofread\",\"language\":\"cy\",\"revision\":1")
  entry(0, 2000, "\"event\":\"proofread\",\"language\":\"en\",\"revision\":2")
  for (n = 1; n <= 1000; n++) reuse(n)
  entry(0, 0, "\"event\":\"edited\",\"language\":\"cy\",\"revision\":0,\"change\":\"meaning\",\"text\":\"x\"")
  reuse(1001)
}' > log

code=0
"$PROGRAM" work log > out 2> err || code=$?
test "$code" = 1
grep -q '^instep: line 5006: "n0/p2000" .* "n0/p0", which is in conflict$' err

# The English of a paragraph is cut into 1,001, and then the Welsh is too.
awk 'function entry(p, fields) { printf "{\"notice\":\"n\",\"paragraph\":\"p%d\",%s}\n", p, fields }
function cut(language) {
  for (p = 0; p < 1000; p++)
    entry(p, "\"event\":\"split\",\"language\":\"" language "\",\"revision\":1,\"first\":\"x\",\"second\":\"x\",\"into\":\"p" (p + 1) "\"")
}
BEGIN {
  entry(0, "\"event\":\"added\",\"language\":\"en\",\"text\":\"x\"")
  entry(0, "\"event\":\"translated\",\"from\":\"en\",\"revision\":1,\"text\":\"x\"")
  cut("en")
  cut("cy")
}' > log

"$PROGRAM" work log > out 2> err
test "$(head -n 1 out)" = Reconcile
test "$(grep -c ': Welsh [0-9]* and English' out)" = 1001
