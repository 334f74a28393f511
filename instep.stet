// Keeps the Welsh and English of a notice in step. Start with `Notice`, or with `Register` for a
// whole log.

pub module

import json
import ./src/cuts
import ./src/events
import ./src/language
import ./src/mistakes
import ./src/notice
import ./src/outcomes
import ./src/paragraph
import ./src/register
import ./src/side

// A whole log, which may be about many notices.
pub type Register = register.Register
pub type Entry = register.Entry

// Reads one line of a log.
pub fn parse_entry(line: [u8]) -> Entry fails json.Error { register.parse_entry(line) }

// One notice, its outstanding work, and its latest pair that was fit to publish.
pub type Notice = notice.Notice
pub type Task = notice.Task
pub type Job = paragraph.Job
pub type Pair = notice.Pair
pub type Passage = notice.Passage

// What a notice remembers of each `Split` event that made a new paragraph.
pub type Cut = cuts.Cut

// The texts that a reuse copies. Take one from the source's notice, with `Notice.excerpt`.
pub type Excerpt = paragraph.Excerpt

// What can be logged.
pub type Event = events.Event
pub type Added = events.Added
pub type Reused = events.Reused
pub type Edited = events.Edited
pub type Removed = events.Removed
pub type Split = events.Split
pub type Merged = events.Merged
pub type Moved = events.Moved
pub type Translated = events.Translated
pub type Proofread = events.Proofread
pub type Reconciled = events.Reconciled

// What came of an event that was accepted.
pub type Outcome = outcomes.Outcome
pub type Piece = outcomes.Piece
pub type Reason = outcomes.Reason

// Why an event was refused.
pub type BadName = mistakes.BadName
pub type NoSuchRevision = mistakes.NoSuchRevision
pub type BadRemoval = mistakes.BadRemoval
pub type BadMerge = mistakes.BadMerge
pub type BadSource = mistakes.BadSource
pub type Flaw = mistakes.Flaw

// A paragraph, and its history in each language.
pub type Paragraph = paragraph.Paragraph
pub type Standing = paragraph.Standing
pub type Side = side.Side
pub type Revision = side.Revision
pub type Stamp = side.Stamp
pub type Origin = side.Origin

// In an `Origin`, the revision that a merge absorbed. It isn't the source of a reuse.
pub type Source = side.Source

// In an `Origin`, the revision of a reuse's source that was copied.
pub type Original = side.Original

// The values that events are made of.
pub type Language = language.Language
pub type Both<T> = language.Both<T>
pub type Name = events.Name
pub type Wording = side.Wording
pub type Number = side.Number
pub type Mark = side.Mark
