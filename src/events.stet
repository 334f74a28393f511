// What the translation unit logs about a paragraph. Each `revision` is the one that the work
// started from, in the event's language.
import json { Json }
import ./language { Both, Language }
import ./side { Mark, Number, Wording }

// The name of a notice, or of a paragraph within its notice.
pub type Name = Text where not it.is_blank(), "can't be blank"

pub type Event =
  | added(Added)
  | reused(Reused)
  | edited(Edited)
  | removed(Removed)
  | split(Split)
  | merged(Merged)
  | moved(Moved)
  | translated(Translated)
  | proofread(Proofread)
  | reconciled(Reconciled)

pub Event is Json { tag = :member("event") }

// With no `before`, the paragraph goes at the end.
pub data Added { language: Language, text: Wording, before: Name? = none }
pub data Reused { source_notice: Name, source_paragraph: Name, before: Name? = none }
pub data Moved { before: Name? = none }

pub data Edited { language: Language, revision: Number, change: Mark, text: Wording }
pub data Removed { language: Language, revision: Number }

// The second half becomes the paragraph `into`, which follows the first. If the split leaves a
// conflict, `into` may instead name a related paragraph that the other language's split has made.
pub data Split { language: Language, revision: Number, first: Wording, second: Wording, into: Name }

// Removes a revision of the paragraph `absorbs`, and then changes the meaning of this one.
pub data Merged {
  language: Language,
  revision: Number,
  text: Wording,
  absorbs: Name,
  absorbs_revision: Number,
}

pub data Translated { from: Language, revision: Number, text: Wording }
pub data Proofread { language: Language, revision: Number }

// A side with no text keeps the one that it has. With `remove`, both get a removal instead.
pub data Reconciled {
  revisions: Both<Number>,
  cy: Wording? = none,
  en: Wording? = none,
  remove: Bool = false,
}
