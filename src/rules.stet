// What an event may do to a whole notice, for the claims of `Notice.apply` and `Register.apply`.
// Each rule compares the notice as it `was` with how it is `now`, after an event that it accepted.
// None of this is built into the program.
import ./events { Event, Name }
import ./language { Language, other }
import ./notice { Notice }

// Translating an outdated revision never clears a newer change, on either side.
pub spec fn keeps_newer_changes(was: Notice, now: Notice, name: Name, event: Event) -> Bool {
  :translated(done) = event else return true
  before = was.paragraphs.get(name) else return false
  after = now.paragraphs.get(name) else return false
  to = other(done.from)

  after.side(done.from) == before.side(done.from)
    and after.side(to).stamp().reflects >= before.side(to).stamp().reflects
    and (if before.is_ahead(done.from)
        and not before.side(done.from).has_current_meaning(done.revision) {
          after.is_ahead(done.from) and now.publishable == was.publishable
        })
    and if before.is_ahead(to) {
      after.is_ahead(to) and after.side(to).text() == before.side(to).text()
    }
}

// Both halves of a split need translating and proofreading, and nothing's published meanwhile. If
// the other language had a change of its own, both need reconciling.
pub spec fn holds_back_both_halves(was: Notice, now: Notice, name: Name, event: Event) -> Bool {
  :split(split) = event else return true
  whole = was.paragraphs.get(name) else return false
  first = now.paragraphs.get(name) else return false
  second = now.paragraphs.get(split.into) else return false

  first.side(split.language).text() == split.first
    and second.side(split.language).text() == split.second
    and first.is_ahead(split.language)
    and second.standing() == first.standing()
    and not first.side(split.language).is_proofread
    and (every language: Language { not second.side(language).is_proofread })
    and (if whole.is_ahead(other(split.language)) { second.standing() == :in_conflict })
    and now.publishable == was.publishable
}

// A cosmetic edit makes no work and clears none. One of an outdated revision leaves the text alone.
pub spec fn keeps_old_meanings_out(was: Notice, now: Notice, name: Name, event: Event) -> Bool {
  :edited(done) = event else return true
  before = was.paragraphs.get(name) else return false
  after = now.paragraphs.get(name) else return false

  if done.change == :cosmetic {
    after.standing() == before.standing() and every language: Language {
      is_used =
        language == done.language and before.side(language).has_current_meaning(done.revision)
      after.side(language).is_proofread == before.side(language).is_proofread
        and after.side(language).text()
          == if is_used { done.text } else { before.side(language).text() }
    }
  }
}

// Only a reconciliation that has seen the latest meaning on both sides ends a conflict.
pub spec fn keeps_conflicts(was: Notice, now: Notice, name: Name, event: Event) -> Bool {
  every each_name, before in was.paragraphs {
    is_settled = each_name == name and event is :reconciled(done) and every language: Language {
      before.side(language).has_current_meaning(done.revisions.at(language))
    }

    now.paragraphs.get(each_name) is some(after)
      and if before.standing() == :in_conflict {
        after.standing() == if is_settled { :in_step } else { :in_conflict }
      }
  }
}
