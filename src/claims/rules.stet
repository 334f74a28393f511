// What an event may do to a whole notice, for the claims of `Notice.apply` and `Register.apply`.
// Each rule compares the notice as it `was` with how it is `now`, after an event that it accepted.
// None of this is built into the program.
import ../cuts
import ../events { Event, Name, Split }
import ../language { Both, Language, other }
import ../notice { Notice, Passage }
import ../outcomes { Outcome, Piece }
import ../paragraph { Excerpt, Paragraph }
import ../side { Number, Origin }
import ./merge_rules

// Translating an outdated revision never clears a newer change, on either side. If that change is a
// removal, the paragraph stays gone, and is as fit as it was.
pub spec fn keeps_newer_changes(was: Notice, now: Notice, name: Name, event: Event) -> Bool {
  :translated(done) = event else return true
  before = was.paragraphs.get(name) else return false
  after = now.paragraphs.get(name) else return false
  to = other(done.from)
  misses_a_change =
    before.is_ahead(done.from) and not before.side(done.from).has_current_meaning(done.revision)

  after.side(done.from) == before.side(done.from)
    and after.side(to).stamp().reflects >= before.side(to).stamp().reflects
    and (if misses_a_change {
      after.is_ahead(done.from)
        and if before.is_gone() {
          after.is_gone() and after.is_fit() == before.is_fit()
        } else {
          now.publishable == was.publishable
        }
    })
    and if before.is_ahead(to) {
      after.is_ahead(to) and after.side(to).text() == before.side(to).text()
    }
}

// A new pair has every paragraph in both languages, unless its removal has been proofread.
pub spec fn leaves_out_only_removals(was: Notice, now: Notice) -> Bool {
  now.publishable == was.publishable
    or now.publishable is some(pair) and lacks_only_removals(pair, now.order, now.paragraphs)
}

pub spec fn lacks_only_removals(
  pair: [Passage],
  order: [Name],
  paragraphs: Map<Name, Paragraph>,
) -> Bool {
  opaque

  every name in order {
    (any passage in pair { passage.paragraph == name })
      or paragraphs.get(name) is some(left_out) and left_out.is_gone() and any language: Language {
        left_out.side(language).is_removed() and left_out.side(language).is_proofread
      }
  }
}

// Whether an event reaches the paragraph `reached`, as one of its pieces, or as the relative that a
// split names. Only a change of meaning, a removal, a split or a merge reaches any.
pub spec fn reaches(was: Notice, name: Name, event: Event, reached: Name) -> Bool {
  match event {
    :edited(done) =>
      done.change == :meaning and was.pieces(name, done.language, done.revision).has(reached)
    :removed(done) => was.pieces(name, done.language, done.revision).has(reached)
    :split(split) => was.pieces(name, split.language, split.revision).has(reached)
      or reached == split.into and names_a_relative(was, name, split)
    :merged(done) => was.pieces(done.absorbs, done.language, done.absorbs_revision).has(reached)
      or was.pieces(name, done.language, done.revision).has(reached)
    else => false
  }
}

// Whether a split leaves its own paragraph in conflict, and names as `into` another that's related
// to it, and that a split in the other language made.
pub spec fn names_a_relative(was: Notice, name: Name, split: Split) -> Bool {
  was.paragraphs.get(name) is some(own)
    and own.has_text(split.language, split.revision)
    and own.misses_other_side(split.language, split.revision)
    and split.into != name
    and cuts.have_an_ancestor(was.cuts, name, split.into)
    and any cut in was.cuts {
      cut.into == split.into and cut.language == other(split.language)
    }
}

// No paragraph is lost, and only one that the event names can change, or a piece that it reaches.
pub spec fn leaves_the_rest(was: Notice, now: Notice, name: Name, event: Event) -> Bool {
  every kept, before in was.paragraphs {
    now.paragraphs.get(kept) is some(after)
      and (after == before
        or kept == name and event is not :moved(_)
        or event is :merged(done) and kept == done.absorbs
        or reaches(was, name, event, kept))
  }
}

// A late change gives its text to every piece. That leaves them all in conflict, along with the
// paragraph that it names, and nothing's published meanwhile.
pub spec fn holds_back_every_piece(was: Notice, now: Notice, name: Name, event: Event) -> Bool {
  if event is :merged(done) {
    return merge_rules.holds_back_both_steps(was, now, name, done)
  }

  every piece, before in was.paragraphs {
    if reaches(was, name, event, piece) {
      now.paragraphs.get(piece) is some(after)
        and match event {
          :edited(done) => after.has_received(before, done.language, done.text, :unsplit)
          :removed(done) => after.has_received(before, done.language, none, :unsplit)
          :split(split) => after.has_received(before, split.language, split.second, :second_half)
          else => false
        }
        and now.paragraphs.get(name) is some(named)
        and named.standing() == :in_conflict
        and now.publishable == was.publishable
    }
  }
}

// Each split that makes a paragraph is remembered, and nothing else is.
pub spec fn records_cuts(was: Notice, now: Notice, name: Name, event: Event) -> Bool {
  if event is :split(split) and not was.paragraphs.has(split.into) {
    now.cuts.size == was.cuts.size + 1
      and was.cuts.is_prefix_of(now.cuts)
      and now.cuts.last() is some(cut)
      and cut.from == name
      and cut.into == split.into
      and cut.language == split.language
      and was.paragraphs.get(name) is some(whole)
      and every language: Language {
        cut.earlier.at(language) == whole.side(language).history.size
      }
  } else {
    now.cuts == was.cuts
  }
}

// Both halves of a split need translating and proofreading, and nothing's published meanwhile. If
// the other language had a change of its own, both need reconciling.
pub spec fn holds_back_both_halves(was: Notice, now: Notice, name: Name, event: Event) -> Bool {
  :split(split) = event else return true
  whole = was.paragraphs.get(name) else return false
  first = now.paragraphs.get(name) else return false
  second = now.paragraphs.get(split.into) else return false

  first.side(split.language).text() == split.first
    and second.side(split.language).text() == split.second
    and first.is_ahead(split.language)
    and second.standing() == first.standing()
    and not first.side(split.language).is_proofread
    and not second.side(split.language).is_proofread
    and (was.paragraphs.has(split.into) or not second.side(other(split.language)).is_proofread)
    and (if whole.is_ahead(other(split.language)) { second.standing() == :in_conflict })
    and now.publishable == was.publishable
}

// A split that writes into a paragraph that exists says so in its outcome, and leaves both in
// conflict, whatever the reason that it reached that paragraph.
pub spec fn warns_of_each_write(
  was: Notice,
  now: Notice,
  name: Name,
  event: Event,
  outcome: Outcome,
) -> Bool {
  opaque

  :split(split) = event else return true
  every written, before in was.paragraphs {
    if written == split.into or written != name and now.paragraphs.get(written) != before {
      outcome is :reached(pieces, _)
        and (any piece in pieces { piece.paragraph == written })
        and now.paragraphs.get(written)?.standing() == :in_conflict
        and now.paragraphs.get(name)?.standing() == :in_conflict
    }
  }
}

// A cosmetic edit makes no work and clears none. One of an outdated revision leaves the text alone.
pub spec fn keeps_cosmetic_edits_harmless(
  was: Notice,
  now: Notice,
  name: Name,
  event: Event,
) -> Bool {
  :edited(done) = event else return true
  before = was.paragraphs.get(name) else return false
  after = now.paragraphs.get(name) else return false

  if done.change == :cosmetic {
    after.standing() == before.standing() and every language: Language {
      is_used =
        language == done.language and before.side(language).has_current_meaning(done.revision)
      after.side(language).is_proofread == before.side(language).is_proofread
        and after.side(language).text()
          == if is_used { done.text } else { before.side(language).text() }
    }
  }
}

// Only a reconciliation that has seen the latest meaning on both sides ends a conflict.
pub spec fn keeps_conflicts(was: Notice, now: Notice, name: Name, event: Event) -> Bool {
  every each_name, before in was.paragraphs {
    is_settled = each_name == name and event is :reconciled(done) and every language: Language {
      before.side(language).has_current_meaning(done.revisions.at(language))
    }

    now.paragraphs.get(each_name) is some(after)
      and if before.standing() == :in_conflict {
        after.standing() == if is_settled { :in_step } else { :in_conflict }
      }
  }
}

// An event is accepted if all that it refers to exists, and a new paragraph's name is free. A
// late split may name a piece or a relative instead. Only a change of meaning, proofreading and a
// reconciliation may name a removal. A reconciliation either removes the paragraph, or leaves each
// side a text.
pub spec fn is_valid(was: Notice, name: Name, event: Event) -> Bool {
  named = was.paragraphs.get(name)
    else return event is :added(added) and is_place(was, added.before)
      or event is :reused(reused) and is_place(was, reused.before)

  match event {
    :added(_) | :reused(_) => false
    :moved(moved) => is_place(was, moved.before) and moved.before != name
    :split(split) => named.has_text(split.language, split.revision)
      and (not was.paragraphs.has(split.into) or reaches(was, name, event, split.into))
    :edited(done) if done.change == :cosmetic => named.has_text(done.language, done.revision)
    :edited(done) => has_revision(named, done.language, done.revision) or done.revision == 0
    :removed(done) => named.has_text(done.language, done.revision)
    :merged(done) => done.absorbs != name
      and was.paragraphs.get(done.absorbs) is some(absorbed)
      and absorbed.has_text(done.language, done.absorbs_revision)
      and (named.has_text(done.language, done.revision) or done.revision == 0)
    :translated(done) => named.has_text(done.from, done.revision)
    :proofread(done) => has_revision(named, done.language, done.revision)
    :reconciled(done) => every language: Language {
      has_revision(named, language, done.revisions.at(language))
        and if Both { cy: done.cy, en: done.en }.at(language) is none {
          done.remove or named.has_text(language, done.revisions.at(language))
        } else {
          not done.remove
        }
    }
  }
}

spec fn is_place(was: Notice, before: Name?) -> Bool {
  if before is some(name) { was.paragraphs.has(name) } else { true }
}

spec fn has_revision(named: Paragraph, language: Language, number: Number) -> Bool {
  1 <= number <= named.side(language).history.size
}

// All that an event does, before the pair is brought up to date.
pub spec fn is_carried_out(
  was: Notice,
  now: Notice,
  name: Name,
  event: Event,
  outcome: Outcome,
) -> Bool {
  opaque

  now.publishable == was.publishable
    and leaves_the_rest(was, now, name, event)
    and is_handed_on(was, now, name, event, outcome)
    and is_in_place(was.order, now.order, name, event)
    and records_cuts(was, now, name, event)
    and holds_back_every_piece(was, now, name, event)
    and warns_of_each_write(was, now, name, event, outcome)
    and merge_rules.merges_both(was, now, name, event)
    and if event is :merged(_) { keeps_conflicts(was, now, name, event) }
}

// The paragraphs and the outcome are just what the paragraph's own method gives, so all of that
// method's claims hold of a notice too. The outcome also names any pieces. A merge has two
// paragraphs, and a rule of its own. So has a reuse.
pub spec fn is_handed_on(
  was: Notice,
  now: Notice,
  name: Name,
  event: Event,
  outcome: Outcome,
) -> Bool {
  after = now.paragraphs.get(name) else return false
  if event is :added(added) {
    return outcome == :applied and after == Paragraph.draft(added.language, added.text)
  }

  if event is :reused(_) {
    return outcome == :applied and after.is_fit() and not after.is_gone()
  }

  if event is :merged(done) { return merge_rules.is_merge(was, now, name, done, outcome) }

  before = was.paragraphs.get(name) else return false
  alone = tried_alone(before, event) else return false
  after == alone.paragraph and match event {
    :edited(done) if done.change == :meaning => adds_pieces(
      alone.outcome,
      outcome,
      was.pieces(name, done.language, done.revision),
      was.paragraphs,
      done.language,
    )
    :removed(done) => adds_pieces(
      alone.outcome,
      outcome,
      was.pieces(name, done.language, done.revision),
      was.paragraphs,
      done.language,
    )
    :split(split) => adds_pieces(
      alone.outcome,
      outcome,
      was.recipients(name, :split(split)),
      was.paragraphs,
      split.language,
    ) and (was.paragraphs.has(split.into) or now.paragraphs.get(split.into) == alone.second_half)
    else => outcome == alone.outcome
  }
}

// Whether an outcome says all that the paragraph's `own` does, and names just these recipients.
pub spec fn adds_pieces(
  own: Outcome,
  outcome: Outcome,
  recipients: Set<Name>,
  was: Map<Name, Paragraph>,
  language: Language,
) -> Bool {
  if recipients.is_empty() { return outcome == own }
  :reached(named, lost) = outcome else return false

  (if lost is some(number) { own == :overwrote(number) } else { own == :applied })
    and (every name in recipients {
      any piece in named { piece.paragraph == name }
    })
    and every piece in named {
      recipients.has(piece.paragraph) and is_true_report(piece, was, language)
    }
}

// Whether each recipient exists, and has a change for one in this language to conflict with.
pub spec fn can_hold_back(
  recipients: Set<Name>,
  paragraphs: Map<Name, Paragraph>,
  language: Language,
) -> Bool {
  every name in recipients {
    paragraphs.get(name) is some(piece) and piece.side(other(language)).stamp().own > 0
  }
}

// Whether it names the revision that was current in the piece, if there was one.
pub spec fn is_true_report(piece: Piece, was: Map<Name, Paragraph>, language: Language) -> Bool {
  before = was.get(piece.paragraph) else return false
  current = before.side(language).current
  if current == 0 { piece.replaced is none } else { piece.replaced == current }
}

pub data Applied { outcome: Outcome, paragraph: Paragraph, second_half: Paragraph? }

// What the event does to a paragraph outside any notice. Keep this apart from `Notice.carry_out`,
// which it checks.
pub fn applied_alone(was: Paragraph, event: Event) -> Applied {
  var paragraph = copy was, second_half: Paragraph? = none
  outcome: Outcome = match event {
    :added(_) | :reused(_) | :moved(_) => :applied
    :split(split) => {
      halves = paragraph.split(split.language, split.revision, split.first, split.second)
      second_half = halves.1
      halves.0
    }
    :edited(done) => paragraph.revise(done.language, done.revision, done.change, done.text)
    :removed(done) => paragraph.remove(done.language, done.revision)
    :merged(done) => paragraph.absorb(done)
    :translated(done) => paragraph.translate(done.from, done.revision, done.text)
    :proofread(done) => paragraph.proofread(done.language, done.revision)
    :reconciled(done) =>
      paragraph.reconcile(done.revisions, Both { cy: done.cy, en: done.en }, done.remove)
  }

  Applied { outcome, paragraph, second_half }
}

// A proof knows that the call returned wherever this has a value.
pub fn tried_alone(was: Paragraph, event: Event) -> Applied? {
  applied_alone(was, event) catch _ { return none }
}

// The notice after an event, and the event's outcome, or none if it's refused.
pub spec fn after_event(
  was: Notice,
  name: Name,
  event: Event,
  source: Excerpt?,
) -> (Notice, Outcome)? {
  var now = copy was
  outcome = now.apply(name, event, source) catch _ { return none }
  (now, outcome)
}

// A paragraph goes where the event says, and the others keep their order.
pub spec fn is_in_place(was: [Name], now: [Name], name: Name, event: Event) -> Bool {
  at = now.find(name) else return false
  match event {
    :added(added) => now.get(at + 1) == added.before and now.without(at) == was
    :reused(reused) => now.get(at + 1) == reused.before and now.without(at) == was
    :moved(moved) => now.get(at + 1) == moved.before
      and was.find(name) is some(from)
      and now.without(at) == was.without(from)
    :split(split) if was.has(split.into) => now == was
    :split(split) => now.get(at + 1) == split.into and now.without(at + 1) == was
    :edited(_) | :removed(_) | :merged(_) | :translated(_) | :proofread(_) | :reconciled(_) =>
      now == was
  }
}

// The main rules follow from the paragraph's own claims, and from what a late change does.
pub proof fn main_rules_follow(
  was: Notice,
  now: Notice,
  name: Name,
  event: Event,
  outcome: Outcome,
) {
  require is_valid(was, name, event), is_carried_out(was, now, name, event, outcome)

  claim keeps_newer_changes(was, now, name, event)
  claim holds_back_both_halves(was, now, name, event)
  claim keeps_cosmetic_edits_harmless(was, now, name, event)
  claim keeps_conflicts(was, now, name, event)
}
