// Keeps the Welsh and English of a notice in step. Start with `Notice`, or with `Register` for a
// whole log.

pub module

import json
import ./src/cuts
import ./src/events
import ./src/language
import ./src/mistakes
import ./src/notice
import ./src/paragraph
import ./src/register
import ./src/side

pub type Original = side.Original

pub type Excerpt = paragraph.Excerpt

pub type Register = register.Register
pub type Entry = register.Entry

// Reads one line of a log.
pub fn parse_entry(line: [u8]) -> Entry fails json.Error { register.parse_entry(line) }

pub type Notice = notice.Notice
pub type Task = notice.Task
pub type Job = paragraph.Job
pub type Pair = notice.Pair
pub type Passage = notice.Passage
pub type Cut = cuts.Cut

pub type Event = events.Event
pub type Added = events.Added
pub type Reused = events.Reused
pub type Edited = events.Edited
pub type Removed = events.Removed
pub type Split = events.Split
pub type Merged = events.Merged
pub type Moved = events.Moved
pub type Translated = events.Translated
pub type Proofread = events.Proofread
pub type Reconciled = events.Reconciled

pub type Outcome = paragraph.Outcome
pub type Piece = paragraph.Piece
pub type Reason = paragraph.Reason
pub type BadName = mistakes.BadName
pub type BadMerge = mistakes.BadMerge
pub type BadSource = mistakes.BadSource
pub type Flaw = mistakes.Flaw
pub type NoSuchRevision = mistakes.NoSuchRevision
pub type BadRemoval = mistakes.BadRemoval

pub type Paragraph = paragraph.Paragraph
pub type Standing = paragraph.Standing
pub type Side = side.Side
pub type Revision = side.Revision
pub type Origin = side.Origin
pub type Source = side.Source
pub type Stamp = side.Stamp

pub type Language = language.Language
pub type Both<T> = language.Both<T>
pub type Name = events.Name
pub type Wording = side.Wording
pub type Number = side.Number
pub type Mark = side.Mark
