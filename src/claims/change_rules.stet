// What one change of meaning does, of whatever kind, for the claims of `Notice.make_change`. The
// rules for whole events follow from it. None of this is built into the program.
import ../events { Event, Name }
import ../notice { Change, Notice }
import ../outcomes { Outcome }
import ../paragraph { Paragraph }
import ./merge_rules
import ./rules

// The event that a change is, or is a step of.
pub spec fn event_of(change: Change) -> Event {
  match change {
    :edited(done) => :edited(done)
    :removed(done) => :removed(done)
    :split(done) => :split(done)
    :absorbed(done, _) | :merged(done) => :merged(done)
  }
}

pub spec fn makes_a_paragraph(change: Change, recipients: Set<Name>) -> Bool {
  change is :split(split) and not recipients.has(split.into)
}

pub spec fn can_make(was: Notice, name: Name, change: Change, recipients: Set<Name>) -> Bool {
  own = was.paragraphs.get(name) else return false
  has_text = own.has_text(change.language(), change.base())

  match change {
    :edited(done) => done.revision <= own.side(done.language).history.size
    :removed(_) | :absorbed(_, _) => has_text
    :merged(done) => has_text or done.revision == 0
    :split(split) => has_text and (recipients.has(split.into) or not was.paragraphs.has(split.into))
  }
}

// Whether the paragraph `name` and the recipients have had the change, and no other has.
pub spec fn is_made(
  was: Notice,
  now: Notice,
  name: Name,
  change: Change,
  recipients: Set<Name>,
  outcome: Outcome,
) -> Bool {
  is_laid_out = if makes_a_paragraph(change, recipients) {
    rules.is_in_place(was.order, now.order, name, event_of(change))
      and rules.records_cuts(was, now, name, event_of(change))
  } else {
    now.order == was.order and now.cuts == was.cuts
  }

  is_laid_out and now.publishable == was.publishable and match change {
    :absorbed(done, into) =>
      merge_rules.is_removal_step(was.paragraphs, now.paragraphs, into, done, recipients, outcome)
    :merged(done) =>
      merge_rules.is_change_step(was.paragraphs, now.paragraphs, name, done, recipients, outcome)
    else => is_single_step(was.paragraphs, now.paragraphs, name, change, recipients, outcome)
  }
}

spec fn is_single_step(
  was: Map<Name, Paragraph>,
  now: Map<Name, Paragraph>,
  name: Name,
  change: Change,
  recipients: Set<Name>,
  outcome: Outcome,
) -> Bool {
  before = was.get(name) else return false
  alone = rules.tried_alone(before, event_of(change)) else return false
  (text, origin) = change.passed_on()

  now.get(name) == alone.paragraph
    and (alone.paragraph.standing() == :in_conflict)
      == before.misses_other_side(change.language(), change.base())
    and rules.adds_pieces(alone.outcome, outcome, recipients, was, change.language())
    and merge_rules.is_copied_to(recipients, was, now, name, change.language(), text, origin)
    and if change is :split(split) and not recipients.has(split.into) {
      now.get(split.into) == alone.second_half
    }
}

// An event that's a single change is carried out by making that change.
pub proof fn change_carries_out(
  was: Notice,
  now: Notice,
  name: Name,
  change: Change,
  recipients: Set<Name>,
  outcome: Outcome,
) {
  spec event = event_of(change)

  require identical(recipients, was.recipients(name, change))
  require change is :edited(_) | :removed(_) | :split(_)
  require if change is :edited(done) { done.change == :meaning }
  require can_make(was, name, change, recipients),
    is_made(was, now, name, change, recipients, outcome)

  claim rules.is_carried_out(was, now, name, event, outcome)

  // The whole of it at once is too long a search.
  prove every reached: Name {
    recipients.has(reached) == rules.reaches(was, name, event, reached)
  } by {
    cases change
  }

  prove every reached in recipients { was.paragraphs.has(reached) and was.order.has(reached) }
  prove recipients.is_empty() or now.paragraphs.get(name)?.standing() == :in_conflict
  prove rules.is_in_place(was.order, now.order, name, event) by { cases change }
  prove rules.records_cuts(was, now, name, event) by { cases change }
  prove rules.is_handed_on(was, now, name, event, outcome) by { cases change }
  prove rules.holds_back_every_piece(was, now, name, event) by { cases change }
  prove rules.leaves_the_rest(was, now, name, event) by { cases change }
  prove rules.warns_of_each_write(was, now, name, event, outcome) by { cases change }
}
