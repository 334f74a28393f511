// One language's side of a paragraph: its revisions, and which of them is current. The paragraph
// decides which change to make to it.
import ./events { Name }

pub type Wording = Text where not it.is_blank(), "can't be blank"

// Each side numbers its revisions from 1, in the order that they were logged. 0 stands for the
// blank page before the first.
pub type Number = Size

pub type Mark = cosmetic | meaning

// The revision of another paragraph that a merge absorbed. Despite the name, it has nothing to do
// with the source of a reuse, which is an `Original`.
pub data Source { paragraph: Name, revision: Number }

// The revision of a reuse's source that one side of the copy was taken from, in the same language.
pub data Original { notice: Name, paragraph: Name, revision: Number }

// How a revision came about. Names are boxed, since few revisions have one and all would pay for
// it.
pub type Origin =
  | drafted
  | edited(mark: Mark, base: Number)
  | removed(base: Number)
  | absorbed(base: Number, into: Box<Name>)  // the removal that a merge writes
  | merged(base: Number, absorbs: Box<Source>)
  | first_half(base: Number)
  // Written by the split that made this paragraph, or by a late split that reached it.
  | second_half
  // A text or a removal that was copied whole from another paragraph. A split that leaves a
  // conflict copies the other language's to its new half, and a late change of meaning, removal or
  // step of a merge copies its own to each piece.
  | unsplit
  | translated(source: Number)       // a revision of the other side
  | reconciled(counterpart: Number)  // likewise
  | reused(from: Box<Original>)

// The revision that an edit started from. A removal and each step of a merge are edits too, but a
// split isn't.
pub fn Origin.edit_base(self) -> Number? {
  match self {
    :edited(_, base) | :removed(base) | :absorbed(base, _) | :merged(base, _) => base
    :drafted | :first_half(_) | :second_half | :unsplit | :translated(_) | :reconciled(_) => none
    :reused(_) => none
  }
}

// The changes of meaning that a revision has in it. A translation or a cosmetic edit carries
// changes along, but isn't one itself.
pub data Stamp {
  own: Number = 0,       // the last one that was made on this side
  reflects: Number = 0,  // the last one that was made on the other side
}

pub data Revision {
  text: Wording?,  // none in a removal
  origin: Origin,
  // The earliest revision that this one comes from by edits alone, which may be itself.
  root: Number,
  // A revision that was set aside never became current. It still takes a number, so that the
  // numbers in the rest of the log don't depend on what was set aside, and has a stamp, since later
  // work may start from it.
  is_set_aside: Bool = false,
  stamp: Stamp,
}

pub type Side {
  pub readonly history: List<Revision> = [],
  pub readonly current: Number = 0,
  // Every edit since this revision has been cosmetic.
  pub readonly meaning_since: Number = 0,
  pub readonly is_proofread: Bool = false,
}
  claim @meaning_since <= @current <= @history.size
  claim (@meaning_since == 0) == (@current == 0)
  claim @current == 0 or not @history[@current - 1].is_set_aside
  claim every index, revision in @history {
    if not revision.is_set_aside and index + 1 >= @meaning_since {
      @current > 0 and revision.stamp == @history[@current - 1].stamp
    }
  }

  // The current revision is the last one that took effect, and its meaning dates from the last
  // one that wasn't cosmetic.
  claim @current == 0 or not @history[@meaning_since - 1].is_set_aside
  claim every index, revision in @history {
    if not revision.is_set_aside and index + 1 >= @meaning_since {
      index < @current and revision.is_cosmetic() == (index + 1 > @meaning_since)
    }
  }

  // A cosmetic edit neither removes a text nor brings one back.
  claim every index, revision in @history {
    if not revision.is_set_aside and index + 1 >= @meaning_since {
      revision.is_removal() == @has_removal_at(@current)
    }
  }

  // The stamp of a revision that took effect names the last change of meaning that was made here,
  // up to and including that revision.
  claim every index, revision in @history {
    own = revision.stamp.own
    revision.is_set_aside or own <= index + 1 and (own == 0 or @history[own - 1].is_change())
  }

  claim every index, revision in @history {
    revision.is_set_aside
      or every later in revision.stamp.own..index + 1 { not @history[later].is_change() }
  }

  // An edit has the root of the revision that it started from, and anything else is its own root.
  claim every index, revision in @history {
    1 <= revision.root <= index + 1
      and if revision.origin.edit_base() is some(base) and base > 0 {
        base <= index and revision.root == @history[base - 1].root
      } else {
        revision.root == index + 1
      }
  }

pub fn Revision.is_removal(self) -> Bool { @text is none }

pub spec fn Revision.is_cosmetic(self) -> Bool { @origin is :edited(:cosmetic, _) }

// Whether it replaced its side's text with more than a cosmetic edit.
pub spec fn Revision.is_rewrite(self) -> Bool { not @is_set_aside and not @is_cosmetic() }

// Whether it changed the meaning. A translation only carries the other side's changes over.
pub spec fn Revision.is_change(self) -> Bool { @is_rewrite() and @origin is not :translated(_) }

pub fn Side.blank() -> Side { Side {} }

pub fn Side.revision(self, number: Number) -> read Revision? { @history.get(number - 1) }

// The current text, which is none before the first revision, and after a removal.
pub fn Side.text(self) -> read Wording? {
  claim if @current == 0 { result is none } else { result == @history[@current - 1].text }

  @revision(@current)?.text
}

pub fn Side.has_removal_at(self, number: Number) -> Bool {
  @revision(number) is some(revision) and revision.is_removal()
}

pub fn Side.is_removed(self) -> Bool {
  claim result == (@current > 0 and @history[@current - 1].text is none)

  @has_removal_at(@current)
}

pub fn Side.stamp_at(self, number: Number) -> Stamp { @revision(number)?.stamp else Stamp {} }

pub fn Side.stamp(self) -> Stamp { @stamp_at(@current) }

pub fn Side.next_number(self) -> Number { @history.size + 1 }

// The root of the next revision, if it has this origin.
fn Side.next_root(self, origin: Origin) -> Number {
  if origin.edit_base() is some(base) and @revision(base) is some(start) {
    start.root
  } else {
    @next_number()
  }
}

// Whether this revision differs from the current one only by cosmetic edits.
pub fn Side.has_current_meaning(self, number: Number) -> Bool {
  // The history alone says so: it took effect, and all that has since was cosmetic.
  claim result
    == (1 <= number <= @history.size
      and not @history[number - 1].is_set_aside
      and every later in number..@history.size {
        @history[later].is_set_aside or @history[later].is_cosmetic()
      })

  revision = @revision(number) else return false
  number >= @meaning_since and not revision.is_set_aside
}

// Whether the history has gained one revision since `was`, with this text and origin.
pub spec fn Side.has_added(
  self,
  was: Side,
  text: Wording?,
  origin: Origin,
  is_set_aside: Bool,
) -> Bool {
  @history.size == was.history.size + 1
    and was.history.is_prefix_of(@history)
    and @history.last() is some(added)
    and added.text == text
    and added.origin == origin
    and added.is_set_aside == is_set_aside
}

pub fn Side.rewrite(edit self, take text: Wording?, origin: Origin, stamp: Stamp) {
  proved require origin is not :edited(:cosmetic, _)
  proved require if origin.edit_base() is some(base) { base <= @history.size }
  proved require stamp.own
    == if origin is :translated(_) { @stamp().own } else { @history.size + 1 }

  @history.push(Revision { text, origin, root: @next_root(origin), stamp })
  @current = @history.size
  @meaning_since = @current
  @is_proofread = false
}

pub fn Side.touch_up(edit self, take text: Wording, base: Number) {
  proved require @current > 0 and base <= @history.size and not @is_removed()

  origin = Origin.edited(:cosmetic, base)
  @history.push(Revision { text, origin, root: @next_root(origin), stamp: @stamp() })
  @current = @history.size
}

pub fn Side.set_aside(edit self, take text: Wording?, origin: Origin, stamp: Stamp) {
  proved require if origin.edit_base() is some(base) { base <= @history.size }

  @history.push(Revision { text, origin, root: @next_root(origin), stamp, is_set_aside: true })
}

pub fn Side.pass_proofreading(edit self) { @is_proofread = true }
