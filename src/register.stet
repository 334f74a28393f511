// Every notice in a log, which has an entry in JSON on each line.
import format { Flat }
import json { Json }
import ./claims/merge_rules
import ./claims/reuse_rules
import ./claims/rules
import ./events { Event, Name }
import ./mistakes { BadMerge, BadName, BadRemoval, BadSource, NoSuchRevision }
import ./notice { Notice }
import ./outcomes { Outcome }
import ./paragraph { Excerpt }

pub data Entry { notice: Name, paragraph: Name, event: Flat<Event> }

pub Entry is Json

// Unknown fields are refused, since a misspelled one could drop a reconciled text unnoticed.
pub fn parse_entry(line: [u8]) -> Entry { json.decode_strict<Entry>(line) }

pub type Register { pub readonly notices: Map<Name, Notice> = Map() }

pub fn Register.new() -> Register { Register {} }

// A notice begins with its first paragraph. This fails when `Notice.apply` does, or a reuse
// has no source that's fit to copy.
pub fn Register.apply(edit self, entry: Entry) -> Outcome
    fails BadName | NoSuchRevision | BadRemoval | BadMerge | BadSource {
  spec was = (old @notices).get(entry.notice) else Notice.new()
  spec event = entry.event.value
  spec taken = if event is :reused(reused) and reuse_rules.can_reuse(old @notices, reused) {
    reuse_rules.source_of(old @notices, reused)?.excerpt()
  } else {
    none
  }

  claim never panics
  claim if fails { identical(self, old self) }

  // Notices are kept apart.
  claim every name: Name {
    name == entry.notice or identical(@notices.get(name), (old @notices).get(name))
  }

  // The one that's named is treated just as `Notice.apply` would, so all of its claims hold here.
  claim if rules.after_event(was, entry.paragraph, event, taken) is some((now, outcome)) {
    succeeds and result == outcome and identical(@notices.get(entry.notice), now)
  } else {
    fails
  }

  claim if succeeds {
    @notices.get(entry.notice) is some(now)
      and rules.keeps_newer_changes(was, now, entry.paragraph, event)
      and rules.holds_back_both_halves(was, now, entry.paragraph, event)
      and rules.holds_back_every_piece(was, now, entry.paragraph, event)
      and rules.warns_of_each_write(was, now, entry.paragraph, event, result)
      and rules.keeps_cosmetic_edits_harmless(was, now, entry.paragraph, event)
      and rules.keeps_conflicts(was, now, entry.paragraph, event)
      and rules.leaves_out_only_removals(was, now)
      and merge_rules.merges_both(was, now, entry.paragraph, event)
  }

  // A reuse is refused just when its name or its place is wrong, or its source isn't fit to copy.
  claim if event is :reused(reused) {
    succeeds
      == (rules.is_valid(was, entry.paragraph, event)
        and reuse_rules.can_reuse(old @notices, reused))
  }

  // It makes a true copy, and changes nothing in the source.
  claim if succeeds and event is :reused(reused) {
    reuse_rules.source_of(old @notices, reused) is some(original)
      and reuse_rules.source_of(@notices, reused) == original
      and @notices.get(entry.notice)?.paragraphs.get(entry.paragraph) is some(made)
      and reuse_rules.is_copy(made, original, reused)
  }

  source = @excerpt_for(entry.event.value)
  if edit @notices.get(entry.notice) is some(known) {
    return known.apply(entry.paragraph, entry.event.value, source)
  }

  var begun = Notice.new()
  outcome = begun.apply(entry.paragraph, entry.event.value, source)
  @notices[entry.notice] = begun
  outcome
}

// What the event copies, if it's a reuse.
fn Register.excerpt_for(self, event: Event) -> Excerpt? {
  :reused(reused) = event else return none
  from = @notices.get(reused.source_notice) else fail BadSource(reused, :unknown)
  from.excerpt(reused)
}
