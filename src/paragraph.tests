// Each test runs both ways round: `first` is the language of the draft.

fn translated(first: Language) -> Paragraph {
  var paragraph = Paragraph.draft(first, "Monday")
  expect paragraph.translate(first, 1, "Llun") == :applied
  paragraph
}

// Both sides are at revision 2.
fn conflicted(first: Language) -> Paragraph {
  var paragraph = translated(first)
  expect paragraph.revise(first, 1, :meaning, "Tuesday") == :applied
  expect paragraph.revise(other(first), 1, :meaning, "Gwener") == :applied
  paragraph
}

// With both of its current revisions proofread.
fn passed(take paragraph: Paragraph) -> Paragraph {
  for language in Language.all {
    expect paragraph.proofread(language, paragraph.side(language).current) == :applied
  }

  paragraph
}

fn fit(first: Language) -> Paragraph { passed(translated(first)) }

// The side `first` has a removal as its revision 2, which has been proofread.
fn gone(first: Language) -> Paragraph {
  var paragraph = fit(first)
  expect paragraph.remove(first, 1) == :applied
  expect paragraph.is_gone() and paragraph.jobs() == [:proofread(first, 2)]
  expect paragraph.proofread(first, 2) == :applied
  expect paragraph.is_fit() and paragraph.fit_texts() is none
  paragraph
}

fn copy_of(source: Paragraph) -> Paragraph {
  Paragraph.reuse("standard", "day", source.excerpt() else panic("the source is fit"))
}

// The stamps on this side and on the other, as (own, reflects), and the standing.
fn Paragraph.stamps(self, language: Language) -> ((Int, Int), (Int, Int), Standing) {
  (one, two) = (@side(language).stamp(), @side(other(language)).stamp())
  ((one.own, one.reflects), (two.own, two.reflects), @standing())
}

test "the stamps are as in the example at the top of paragraph.stet" (first: Language) {
  second = other(first)
  var paragraph = Paragraph.draft(first, "Monday")
  expect paragraph.stamps(second) == ((0, 0), (1, 0), :behind(second))
  _ = paragraph.translate(first, 1, "Llun")
  expect paragraph.stamps(second) == ((0, 1), (1, 0), :in_step)
  _ = paragraph.revise(second, 1, :meaning, "Mawrth")
  expect paragraph.stamps(second) == ((2, 1), (1, 0), :behind(first))
  _ = paragraph.revise(first, 1, :meaning, "Friday")
  expect paragraph.stamps(second) == ((2, 1), (2, 0), :in_conflict)
  _ = paragraph.reconcile(Both { cy: 2, en: 2 }, Both { cy: "Iau", en: "Thursday" })
  expect paragraph.stamps(second) == ((3, 3), (3, 3), :in_step)
}

test "a draft leaves the other language behind" (first: Language) {
  expect Paragraph.draft(first, "Monday").standing() == :behind(other(first))
}

test "drafts in both languages are in conflict" (first: Language) {
  var paragraph = Paragraph.draft(first, "Monday")
  expect paragraph.revise(other(first), 0, :meaning, "Tuesday") == :applied
  expect paragraph.standing() == :in_conflict
}

test "a cosmetic edit can't bring back an old meaning" (first: Language) {
  var paragraph = Paragraph.draft(first, "monday")
  expect paragraph.revise(first, 1, :meaning, "tuesday") == :applied
  expect paragraph.revise(first, 1, :cosmetic, "Monday") == :set_aside(:outdated)
  expect paragraph.revise(first, 3, :cosmetic, "Monday.") == :set_aside(:outdated)
  expect paragraph.side(first).text() == "tuesday"
  expect paragraph.revise(first, 2, :cosmetic, "Tuesday") == :applied
  expect paragraph.side(first).text() == "Tuesday" and paragraph.side(first).current == 5
}

test "of two changes to one revision, the later wins and says so" (first: Language) {
  var paragraph = Paragraph.draft(first, "Monday")
  expect paragraph.revise(first, 1, :meaning, "Tuesday") == :applied
  expect paragraph.revise(first, 1, :meaning, "Friday") == :overwrote(2)
  expect paragraph.side(first).text() == "Friday"
}

test "work that drops only cosmetic edits names the last of them" (first: Language) {
  var paragraph = Paragraph.draft(first, "monday at 7am")
  expect paragraph.revise(first, 1, :cosmetic, "Monday at 7am") == :applied
  expect paragraph.revise(first, 2, :cosmetic, "Monday at 7am.") == :applied

  base = each(1, 2)
  outcome = match each(Origin.edited(:cosmetic, base), :edited(:meaning, base), :first_half(base)) {
    :edited(mark, _) => paragraph.revise(first, base, mark, "monday")
    else => paragraph.split(first, base, "monday", "at 7am").0
  }

  expect outcome == :overwrote(3) and paragraph.side(first).text() == "monday"
}

test "an edit needs a revision that exists" (first: Language, mark: Mark) {
  var paragraph = Paragraph.draft(first, "Monday")
  expect paragraph.revise(first, 2, mark, "x") fails NoSuchRevision { number: 2, .. }
  expect paragraph.revise(other(first), 0, :cosmetic, "x") fails NoSuchRevision { number: 0, .. }
  expect paragraph == Paragraph.draft(first, "Monday")
}

test "a translation can become the original" (first: Language) {
  var paragraph = translated(first)
  expect paragraph.standing() == :in_step
  expect paragraph.revise(other(first), 1, :meaning, "Mawrth") == :applied
  expect paragraph.standing() == :behind(first)
  expect paragraph.translate(other(first), 2, "Tuesday") == :applied
  expect paragraph.standing() == :in_step
}

test "a cosmetic edit doesn't outdate a translation that's under way" (first: Language) {
  var paragraph = Paragraph.draft(first, "monday")
  expect paragraph.revise(first, 1, :cosmetic, "Monday") == :applied
  expect paragraph.translate(first, 1, "Llun") == :applied
  expect paragraph.standing() == :in_step
}

test "a translation of an outdated revision leaves its side behind" (first: Language) {
  var paragraph = Paragraph.draft(first, "Monday")
  expect paragraph.revise(first, 1, :meaning, "Tuesday") == :applied
  expect paragraph.translate(first, 1, "Llun") == :applied
  expect paragraph.standing() == :behind(other(first))
}

test "a late translation doesn't replace a newer one" (first: Language) {
  var paragraph = Paragraph.draft(first, "Monday")
  expect paragraph.revise(first, 1, :meaning, "Tuesday") == :applied
  expect paragraph.translate(first, 2, "Mawrth") == :applied
  expect paragraph.translate(first, 1, "Llun") == :set_aside(:outdated)
  expect paragraph.side(other(first)).text() == "Mawrth" and paragraph.standing() == :in_step

  // Nor does what was set aside come back by being translated.
  expect paragraph.translate(other(first), 2, "Monday") == :set_aside(:would_overwrite)
}

test "a translation doesn't overwrite a change on its own side" (first: Language) {
  var paragraph = translated(first)
  expect paragraph.revise(other(first), 1, :meaning, "Mawrth") == :applied
  expect paragraph.translate(first, 1, "Dydd Llun") == :set_aside(:would_overwrite)
  expect paragraph.side(other(first)).text() == "Mawrth" and paragraph.standing() == :behind(first)
}

test "a translation can be done again" (first: Language) {
  var paragraph = translated(first)
  expect paragraph.translate(first, 1, "Dydd Llun") == :applied
  expect paragraph.side(other(first)).text() == "Dydd Llun" and paragraph.standing() == :in_step
}

test "an edit or a split that overwrites a corrected translation says so" (first: Language) {
  var paragraph = Paragraph.draft(first, "Monday")
  expect paragraph.translate(first, 1, "Mawrth") == :applied
  expect paragraph.translate(first, 1, "Llun") == :applied

  outcome = if each(true, false) {
    paragraph.revise(other(first), 1, :meaning, "Mawrth, 9am")
  } else {
    paragraph.split(other(first), 1, "Mawrth.", "9am.").0
  }

  expect outcome == :overwrote(2)
  expect paragraph.jobs() == [:proofread(other(first), 3), :translate(other(first), 3)]
}

test "an edit that missed a translation is an independent change" (first: Language) {
  var paragraph = translated(first)
  expect paragraph.revise(first, 1, :meaning, "Tuesday") == :applied
  expect paragraph.translate(first, 2, "Mawrth") == :applied
  expect paragraph.revise(other(first), 1, :meaning, "Llun, 9am") == :overwrote(2)
  expect paragraph.standing() == :in_conflict

  // Going back to the translation doesn't settle it.
  expect paragraph.revise(other(first), 2, :meaning, "Mawrth, 9am") == :overwrote(3)
  expect paragraph.standing() == :in_conflict
}

test "changes to one side alone are no conflict, whatever was set aside" (first: Language) {
  var paragraph = translated(first)
  second = other(first)
  expect paragraph.revise(second, 1, :meaning, "Mawrth") == :applied

  // Each of these makes revision 3, which has all that the draft says.
  late = match each(Origin.edited(:cosmetic, 1), :translated(1), :reconciled(1)) {
    :translated(source) => paragraph.translate(first, source, "Dydd Llun")
    :reconciled(_) => paragraph.reconcile(Both { cy: 1, en: 1 }, Both { cy: none, en: none })
    else => paragraph.revise(second, 1, :cosmetic, "Llun.")
  }

  expect late is :set_aside(_)
  expect paragraph.revise(second, 3, :meaning, "Llun, 9am") == :overwrote(2)
  expect paragraph.standing() == :behind(first)
  expect paragraph.translate(second, 4, "Monday, 9am") == :applied
}

test "translating what was set aside doesn't blame the other side" (first: Language) {
  var paragraph = translated(first)
  expect paragraph.revise(other(first), 1, :meaning, "Mawrth") == :applied
  expect paragraph.revise(other(first), 1, :cosmetic, "Llun.") == :set_aside(:outdated)
  expect paragraph.translate(other(first), 3, "Monday.") == :set_aside(:outdated)
}

test "no translation settles a conflict" (first: Language, from: Language) {
  var paragraph = conflicted(first)
  expect paragraph.translate(from, each(1, 2), "x") == :set_aside(:in_conflict)
  expect paragraph.standing() == :in_conflict
}

test "a reconciliation settles a conflict, once" (first: Language) {
  var paragraph = conflicted(first), texts = Both<Wording?> { cy: none, en: none }
  texts.at(first) = "Friday"
  expect paragraph.reconcile(Both { cy: 2, en: 2 }, texts) == :applied
  expect paragraph.standing() == :in_step
  expect paragraph.side(first).text() == "Friday"
  expect paragraph.side(other(first)).text() == "Gwener"
  expect paragraph.reconcile(Both { cy: 3, en: 3 }, texts) == :set_aside(:not_in_conflict)
  expect paragraph.translate(first, 2, "Mawrth") == :set_aside(:would_overwrite)
}

test "a reconciliation that missed a change settles nothing" (first: Language, changed: Language) {
  var paragraph = conflicted(first)
  expect paragraph.revise(changed, 2, :meaning, "Sunday") == :applied
  outcome = paragraph.reconcile(Both { cy: 2, en: 2 }, Both { cy: "Gwener", en: "Friday" })
  expect outcome == :set_aside(:outdated)
  expect paragraph.standing() == :in_conflict and paragraph.side(changed).text() == "Sunday"
}

test "the original and the translation both need proofreading" (first: Language, done: Language) {
  var paragraph = translated(first)
  expect paragraph.proofread(done, 1) == :applied
  expect paragraph.fit_texts() is none and paragraph.jobs() == [:proofread(other(done), 1)]
  expect paragraph.proofread(other(done), 1) == :applied
  expect paragraph.fit_texts()?.at(first) == "Monday" and paragraph.jobs() == []
}

test "proofreading lasts through a cosmetic edit" (first: Language, edited: Language) {
  var paragraph = fit(first)
  expect paragraph.revise(edited, 1, :cosmetic, "Tidied") == :applied
  expect paragraph.fit_texts()?.at(edited) == "Tidied"
}

test "proofreading an old meaning doesn't pass the new one" (first: Language, edited: Language) {
  var paragraph = fit(first)
  expect paragraph.revise(edited, 1, :meaning, "Changed") == :applied
  expect paragraph.proofread(edited, 1) == :set_aside(:outdated)
  expect paragraph.jobs() == [:proofread(edited, 2), :translate(edited, 2)]
}

test "a translation that's done again is proofread again" (first: Language) {
  var paragraph = fit(first)
  expect paragraph.translate(first, 1, "Dydd Llun") == :applied
  expect paragraph.proofread(other(first), 1) == :set_aside(:outdated)
  expect paragraph.jobs() == [:proofread(other(first), 2)]
}

test "proofreading settles no conflict, and follows the reconciliation" (first: Language) {
  var paragraph = conflicted(first)
  for language in Language.all { expect paragraph.proofread(language, 2) == :applied }
  expect paragraph.fit_texts() is none and paragraph.jobs() == [:reconcile(Both { cy: 2, en: 2 })]
  expect paragraph.reconcile(Both { cy: 2, en: 2 }, Both { cy: none, en: none }) == :applied
  expect paragraph.jobs() == [:proofread(:cy, 3), :proofread(:en, 3)]
}

test "both halves of a split need translating" (first: Language, cut: Language) {
  var paragraph = fit(first)
  (outcome, rest) = paragraph.split(cut, 1, "One.", "Two.")
  expect outcome == :applied
  expect paragraph.side(cut).text() == "One." and rest.side(cut).text() == "Two."
  expect paragraph.standing() == :behind(other(cut)) and rest.standing() == :behind(other(cut))

  // A translation of the whole was still on its way.
  expect paragraph.translate(cut, 1, "Un. Dau.") is :set_aside(_)
  expect paragraph.standing() == :behind(other(cut))
}

test "a split that overwrites a change says so" (first: Language) {
  var paragraph = Paragraph.draft(first, "Monday. At 7am.")
  expect paragraph.revise(first, 1, :meaning, "Tuesday. At 7am.") == :applied
  expect paragraph.revise(first, 2, :cosmetic, "Tuesday. At 7 am.") == :applied
  expect paragraph.split(first, 1, "Monday.", "At 7am.").0 == :overwrote(2)
  expect paragraph.side(first).text() == "Monday."
}

test "a split doesn't shake off the other side's change" (first: Language) {
  var paragraph = translated(first)
  expect paragraph.revise(other(first), 1, :meaning, "Gwener") == :applied
  if each(false, true) { paragraph = conflicted(first) }

  (_, rest) = paragraph.split(first, paragraph.side(first).current, "One.", "Two.")
  expect paragraph.standing() == :in_conflict and rest.standing() == :in_conflict
  expect rest.side(other(first)).text() == "Gwener"
}

test "a reconciliation may name a side whose only revision was set aside" (first: Language) {
  var paragraph = Paragraph.draft(first, "monday")
  expect paragraph.revise(first, 1, :meaning, "Tuesday") == :applied
  expect paragraph.revise(first, 1, :cosmetic, "Monday") == :set_aside(:outdated)
  expect paragraph.translate(first, 3, "Llun") == :set_aside(:outdated)
  outcome = paragraph.reconcile(Both { cy: 1, en: 1 }, Both { cy: none, en: none })
  expect outcome == :set_aside(:not_in_conflict)
}

test "a draft can be removed without ever being translated" (first: Language) {
  var paragraph = Paragraph.draft(first, "Oops")
  expect paragraph.remove(first, 1) == :applied
  expect paragraph.proofread(first, 2) == :applied
  expect paragraph.is_gone() and paragraph.is_fit()

  // The translation was already under way.
  expect paragraph.translate(first, 1, "Wps") == :applied
  expect paragraph.is_gone() and paragraph.is_fit()
}

test "a change or a removal in the other language is a conflict with a removal" (first: Language) {
  var paragraph = gone(first)
  outcome = if each(true, false) {
    paragraph.revise(other(first), 1, :meaning, "Mawrth")
  } else {
    paragraph.remove(other(first), 1)
  }

  expect outcome == :applied and not paragraph.is_gone()
  expect paragraph.jobs() == [:reconcile(Both { cy: 2, en: 2 })]
}

test "a removal that missed a translation is a conflict, and says so" (first: Language) {
  var paragraph = translated(first)
  expect paragraph.revise(first, 1, :meaning, "Tuesday") == :applied
  expect paragraph.translate(first, 2, "Mawrth") == :applied
  expect paragraph.remove(other(first), 1) == :overwrote(2)
  expect paragraph.standing() == :in_conflict and not paragraph.is_gone()
}

test "a late change overwrites a removal, but a translation or a mended typo can't" (
  first: Language,
) {
  var paragraph = gone(first)
  expect paragraph.translate(other(first), 1, "Monday") == :set_aside(:would_overwrite)
  expect paragraph.revise(first, 1, :cosmetic, "Monday.") == :set_aside(:outdated)
  expect paragraph.is_gone() and paragraph.is_fit()
  expect paragraph.revise(first, 1, :meaning, "Tuesday") == :overwrote(2)
  expect paragraph.jobs() == [:proofread(first, 5), :translate(first, 5)]
}

test "a split copies the other side's removal to its second half" (first: Language) {
  var paragraph = gone(first)
  (_, rest) = paragraph.split(other(first), 1, "Un.", "Dau.")
  expect paragraph.standing() == :in_conflict and rest.standing() == :in_conflict
  expect rest.side(first).is_removed()
}

test "a reconciliation may remove both sides, and each is then proofread" (first: Language) {
  var paragraph = conflicted(first)
  expect paragraph.reconcile(Both { cy: 2, en: 2 }, Both { cy: none, en: none }, removes: true)
    == :applied
  expect paragraph.is_gone() and paragraph.jobs() == [:proofread(:cy, 3), :proofread(:en, 3)]
  expect paragraph.proofread(first, 3) == :applied
  expect not paragraph.is_fit()

  // The removal on the side that's behind no longer counts.
  expect paragraph.revise(first, 3, :meaning, "Sunday") == :applied
  expect not paragraph.is_gone()
    and paragraph.jobs() == [:proofread(first, 4), :translate(first, 4)]
}

test "a reconciliation that missed a change removes nothing" (first: Language, changed: Language) {
  var paragraph = conflicted(first)
  expect paragraph.revise(changed, 2, :meaning, "Sunday") == :applied
  outcome = paragraph.reconcile(Both { cy: 2, en: 2 }, Both { cy: none, en: none }, removes: true)
  expect outcome == :set_aside(:outdated) and not paragraph.is_gone()
  expect paragraph.side(changed).text() == "Sunday"
}

test "a copy has its source's current texts, and needs no work" (first: Language) {
  var source = fit(first)
  expect source.revise(first, 1, :cosmetic, "Monday.") == :applied
  expect source.revise(first, 1, :cosmetic, "Monday!") == :overwrote(2)
  expect source.translate(other(first), 1, "Monday?") == :applied
  source = passed(source)
  expect source.revise(first, 3, :cosmetic, "Too late") == :set_aside(:outdated)

  reused = copy_of(source)
  expect reused.jobs() == [] and reused.fit_texts() == source.fit_texts()
  for (language, revision) in [(first, 4), (other(first), 1)] {
    expect reused.side(language).history is [only]
      and only.origin
        == :reused(Box.of(Original { notice: "standard", paragraph: "day", revision }))
  }
}

test "a paragraph that has work outstanding, or is gone, gives nothing to copy" (first: Language) {
  var half_read = translated(first), behind = fit(first), gone = copy behind
  expect half_read.proofread(first, 1) == :applied
  expect behind.revise(first, 1, :meaning, "Tuesday") == :applied
  expect gone.remove(first, 1) == :applied

  source = each(half_read, passed(behind), passed(conflicted(first)), passed(gone))
  expect source.excerpt() is none
}

test "neither side of a copy is the original" (first: Language, changed: Language) {
  var edited = copy_of(fit(first)), corrected = copy edited, redrafted = copy edited
  expect edited.revise(changed, 1, :meaning, "Tuesday") == :applied
  expect edited.jobs() == [:proofread(changed, 2), :translate(changed, 2)]
  expect corrected.translate(changed, 1, "Dydd Llun") == :applied
  expect corrected.jobs() == [:proofread(other(changed), 2)]
  expect redrafted.revise(changed, 0, :meaning, "Tuesday") == :overwrote(1)
  expect redrafted.standing() == :in_conflict
}

test "a translation is done again from the same revision or a later one, but not an earlier" (
  first: Language,
) {
  var paragraph = translated(first)
  for base in 1..=2 {
    expect paragraph.revise(first, base, :cosmetic, "Monday.") == :applied
  }

  expect paragraph.translate(first, 1, "Dydd Llun") == :applied
  expect paragraph.translate(first, 2, "Dydd Llun.") == :applied
  expect paragraph.translate(first, 1, "Llun") == :set_aside(:superseded)
  expect paragraph.translate(first, each(2, 3), "Llun.") == :applied
}
