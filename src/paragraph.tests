// Each test runs both ways round: `first` is the language of the draft.

test "a draft leaves the other language behind" (first: Language) {
  expect Paragraph.draft(first, "Monday").standing() == :behind(other(first))
}

test "drafts in both languages are in conflict" (first: Language) {
  var paragraph = Paragraph.draft(first, "Monday")
  expect paragraph.revise(other(first), 0, :meaning, "Tuesday") == :applied
  expect paragraph.standing() == :in_conflict
}

test "a cosmetic edit can't bring back an old meaning" (first: Language) {
  var paragraph = Paragraph.draft(first, "monday")
  expect paragraph.revise(first, 1, :meaning, "tuesday") == :applied
  expect paragraph.revise(first, 1, :cosmetic, "Monday") == :set_aside(:outdated)
  expect paragraph.revise(first, 3, :cosmetic, "Monday.") == :set_aside(:outdated)
  expect paragraph.side(first).text() == "tuesday"
  expect paragraph.revise(first, 2, :cosmetic, "Tuesday") == :applied
  expect paragraph.side(first).text() == "Tuesday" and paragraph.side(first).current == 5
}

test "of two changes to one revision, the later wins and says so" (first: Language) {
  var paragraph = Paragraph.draft(first, "Monday")
  expect paragraph.revise(first, 1, :meaning, "Tuesday") == :applied
  expect paragraph.revise(first, 1, :meaning, "Friday") == :overwrote(2)
  expect paragraph.side(first).text() == "Friday"
}

test "an edit needs a revision that exists" (first: Language, mark: Mark) {
  var paragraph = Paragraph.draft(first, "Monday")
  expect paragraph.revise(first, 2, mark, "x") fails NoSuchRevision { number: 2, .. }
  expect paragraph.revise(other(first), 0, :cosmetic, "x") fails NoSuchRevision { number: 0, .. }
  expect paragraph == Paragraph.draft(first, "Monday")
}
