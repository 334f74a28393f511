// Every notice in a log, which has an entry in JSON on each line.
import format { Flat }
import json { Json }
import ./events { Event, Name }
import ./notice { Notice }
import ./paragraph { Outcome }

pub data Entry { notice: Name, paragraph: Name, event: Flat<Event> }

pub Entry is Json

// Unknown fields are refused, since a misspelled one could drop a reconciled text unnoticed.
pub fn parse_entry(line: [u8]) -> Entry { json.decode_strict<Entry>(line) }

pub type Register { pub readonly notices: Map<Name, Notice> = Map() }

pub fn Register.new() -> Register { Register {} }

// A notice begins with its first paragraph. This fails when `Notice.apply` does.
pub fn Register.apply(edit self, entry: Entry) -> Outcome {
  if edit @notices.get(entry.notice) is some(known) {
    return known.apply(entry.paragraph, entry.event.value)
  }

  var begun = Notice.new()
  outcome = begun.apply(entry.paragraph, entry.event.value)
  @notices[entry.notice] = begun
  outcome
}
