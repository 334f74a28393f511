# Prints entries for the large logs. Notices and paragraphs go by number, so with n = 1 and p = 2,
# an entry is about the paragraph "p2" of the notice "n1". r is the revision that it starts from.

function field(name, value) { return ",\"" name "\":\"" value "\"" }
function base(language, r) { return field("language", language) ",\"revision\":" r }

function entry(n, p, event, fields) {
  print "{\"notice\":\"n" n "\"" field("paragraph", "p" p) field("event", event) fields "}"
}

function added(n, p, language, text) {
  entry(n, p, "added", field("language", language) field("text", text))
}

function reused(n, p, source_n, source_p) {
  entry(n, p, "reused", field("source_notice", "n" source_n) \
    field("source_paragraph", "p" source_p))
}

function edited(n, p, language, r, change, text) {
  entry(n, p, "edited", base(language, r) field("change", change) field("text", text))
}

function removed(n, p, language, r) { entry(n, p, "removed", base(language, r)) }

function merged(n, p, language, r, text, absorbs, absorbs_r) {
  entry(n, p, "merged", base(language, r) field("text", text) field("absorbs", "p" absorbs) \
    ",\"absorbs_revision\":" absorbs_r)
}

function translated(n, p, from, r, text) {
  entry(n, p, "translated", field("from", from) ",\"revision\":" r field("text", text))
}

function proofread(n, p, language, r) { entry(n, p, "proofread", base(language, r)) }

# Splits p0 into p1, p1 into p2 and so on, each at its revision 1.
function cut_pieces(n, language, count,    p) {
  for (p = 0; p < count; p++)
    entry(n, p, "split", base(language, 1) field("first", "x") field("second", "x") \
      field("into", "p" (p + 1)))
}
