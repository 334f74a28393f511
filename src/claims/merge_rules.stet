// What a merge may do to a notice, for the claims of `Notice.apply`. None of this is built into the
// program, whose code for a merge is in src/changes.stet.
import ../events { Event, Merged, Name }
import ../language { Language, other }
import ../notice { Notice }
import ../outcomes { Outcome }
import ../paragraph { Paragraph, reports_loss }
import ../side { Origin, Source, Wording }
import ./rules { adds_pieces }

// A merge happens to both of its paragraphs, and nothing's published until its text is fit.
pub spec fn merges_both(was: Notice, now: Notice, name: Name, event: Event) -> Bool {
  opaque

  :merged(done) = event else return true
  before = was.paragraphs.get(done.absorbs) else return false
  absorbed = now.paragraphs.get(done.absorbs) else return false
  own = now.paragraphs.get(name) else return false
  removal = absorbed.side(done.language).history.get(before.side(done.language).history.size)
    else return false
  change = own.side(done.language).history.last() else return false

  removal.text is none
    and removal.origin == :absorbed(done.absorbs_revision, Box.of(name))
    and not removal.is_set_aside
    and (absorbed.side(done.language).is_removed() or absorbed.standing() == :in_conflict)
    and not absorbed.side(done.language).is_proofread
    and change.origin is :merged(base, source)
    and base == done.revision
    and source.paragraph == done.absorbs
    and source.revision == done.absorbs_revision
    and own.side(done.language).text() == done.text
    and own.is_ahead(done.language)
    and not own.side(done.language).is_proofread
    and now.publishable == was.publishable
}

// Either step may be a late change, which leaves its pieces and its own paragraph in conflict.
// `is_merge` says what each piece is given.
pub spec fn holds_back_both_steps(was: Notice, now: Notice, name: Name, done: Merged) -> Bool {
  absorbed_pieces = was.pieces(done.absorbs, done.language, done.absorbs_revision)
  own_pieces = was.pieces(name, done.language, done.revision)

  now.publishable == was.publishable
    and (every piece in absorbed_pieces {
      is_in_conflict(now, piece) and is_in_conflict(now, done.absorbs)
    })
    and every piece in own_pieces { is_in_conflict(now, piece) and is_in_conflict(now, name) }
}

spec fn is_in_conflict(now: Notice, name: Name) -> Bool {
  now.paragraphs.get(name) is some(found) and found.standing() == :in_conflict
}

// A merge is a removal from one paragraph, and then a change of meaning to the other.
pub spec fn is_merge(was: Notice, now: Notice, name: Name, done: Merged, outcome: Outcome) -> Bool {
  opaque

  :merged(absorbed, removal, change) = outcome else return false
  absorbed_pieces = was.pieces(done.absorbs, done.language, done.absorbs_revision)
  own_pieces = was.pieces(name, done.language, done.revision)

  absorbed == done.absorbs and any between: Map<Name, Paragraph> {
    is_removal_step(was.paragraphs, between, name, done, absorbed_pieces, removal)
      and is_change_step(between, now.paragraphs, name, done, own_pieces, change)
  }
}

pub spec fn is_removal_step(
  was: Map<Name, Paragraph>,
  now: Map<Name, Paragraph>,
  name: Name,
  done: Merged,
  pieces: Set<Name>,
  outcome: Outcome,
) -> Bool {
  before = was.get(done.absorbs) else return false
  after = now.get(done.absorbs) else return false
  origin = Origin.absorbed(done.absorbs_revision, Box.of(name))

  after.has_changed(before, done.language, done.absorbs_revision, none, origin)
    and reports_loss(without_pieces(outcome), before.side(done.language), done.absorbs_revision)
    and adds_pieces(without_pieces(outcome), outcome, pieces, was, done.language)
    and is_copied_to(pieces, was, now, done.absorbs, done.language, none, :unsplit)
}

pub spec fn is_change_step(
  was: Map<Name, Paragraph>,
  now: Map<Name, Paragraph>,
  name: Name,
  done: Merged,
  pieces: Set<Name>,
  outcome: Outcome,
) -> Bool {
  before = was.get(name) else return false
  after = now.get(name) else return false
  source = Source { paragraph: done.absorbs, revision: done.absorbs_revision }
  origin = Origin.merged(done.revision, Box.of(source))

  after.has_changed(before, done.language, done.revision, done.text, origin)
    and reports_loss(without_pieces(outcome), before.side(done.language), done.revision)
    and adds_pieces(without_pieces(outcome), outcome, pieces, was, done.language)
    and is_copied_to(pieces, was, now, name, done.language, done.text, :unsplit)
}

// What an outcome says of the paragraph that was changed.
spec fn without_pieces(outcome: Outcome) -> Outcome {
  :reached(_, lost) = outcome else return outcome
  if lost is some(number) { :overwrote(number) } else { :applied }
}

// Whether the recipients have been given this text, and no other paragraph has changed but the one
// that's `named`.
pub spec fn is_copied_to(
  recipients: Set<Name>,
  was: Map<Name, Paragraph>,
  now: Map<Name, Paragraph>,
  named: Name,
  language: Language,
  text: Wording?,
  origin: Origin,
) -> Bool {
  every name, before in was {
    now.get(name) is some(after)
      and if recipients.has(name) {
        after.has_received(before, language, text, origin)
      } else {
        name == named or after == before
      }
  }
}

// All that's claimed of a merge follows from its two steps.
pub proof fn steps_make_a_merge(
  was: Notice,
  between: Map<Name, Paragraph>,
  now: Notice,
  name: Name,
  done: Merged,
  removal: Outcome,
  change: Outcome,
) {
  spec event = Event.merged(done)
  spec absorbed_pieces = was.pieces(done.absorbs, done.language, done.absorbs_revision)
  spec own_pieces = was.pieces(name, done.language, done.revision)

  require rules.is_valid(was, name, event), now.publishable == was.publishable
  require is_removal_step(was.paragraphs, between, name, done, absorbed_pieces, removal)
  require is_change_step(between, now.paragraphs, name, done, own_pieces, change)

  claim is_merge(was, now, name, done, :merged(done.absorbs, removal, change))
  claim rules.leaves_the_rest(was, now, name, event)
  claim holds_back_both_steps(was, now, name, done)
  claim merges_both(was, now, name, event)
  claim rules.keeps_conflicts(was, now, name, event)

  prove between.has(name) and between.has(done.absorbs)
  prove now.paragraphs.has(name) and now.paragraphs.has(done.absorbs)
  prove between[name].side(other(done.language)) == was.paragraphs[name].side(other(done.language))
  prove between[name].side(done.language).stamp_at(done.revision)
    == was.paragraphs[name].side(done.language).stamp_at(done.revision)
  prove own_pieces.is_empty() or is_in_conflict(now, name)
  prove absorbed_pieces.is_empty() or between[done.absorbs].standing() == :in_conflict
  prove absorbed_pieces.is_empty() or is_in_conflict(now, done.absorbs)
  prove every piece in absorbed_pieces {
    between.get(piece) is some(found) and found.standing() == :in_conflict
  }

  prove every piece in absorbed_pieces { is_in_conflict(now, piece) }
  prove every piece in own_pieces { is_in_conflict(now, piece) }
  prove between[done.absorbs].side(done.language).history
    .is_prefix_of(now.paragraphs[done.absorbs].side(done.language).history)
}
