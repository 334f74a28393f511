// The splits of a notice, which say how far a late change is followed. The other language's text
// stays whole in the paragraph that was split, so a change to it may belong to any of the pieces.
import ./events { Name }
import ./language { Both, Language, other }
import ./paragraph { Paragraph }
import ./side { Number, Side }

// What a notice remembers of a split of the paragraph `from` that made the paragraph `into`. A
// `Split` is the event in the log, with its texts. One that names a paragraph that exists already
// makes none, and so leaves no `Cut`.
pub data Cut {
  from: Name,
  into: Name,
  language: Language,
  earlier: Both<Number>,  // how many revisions each side of `from` had before it
}

// Whether this revision, on the side of `from` that wasn't split, was logged before the split,
// translates one that was, or comes from such a revision by edits alone.
pub spec fn Cut.predates(self, uncut: Side, number: Number) -> Bool {
  decreases number

  revision = uncut.revision(number) else return false
  number <= @earlier.at(other(@language)) or match revision.origin {
    :translated(source) => source <= @earlier.at(@language)
    :edited(_, base) | :removed(base) | :absorbed(base, _) | :merged(base, _) =>
      base < number and @predates(uncut, base)
    else => false
  }
}

// Goes straight to the revision's root, so that a long run of edits takes no longer.
fn Cut.is_whole(self, uncut: Side, number: Number) -> Bool {
  claim result == @predates(uncut, number)

  proof root_decides(self, uncut, number)
  root = uncut.revision(number)?.root else return false
  root <= @earlier.at(other(@language))
    or uncut.history[root - 1].origin is :translated(source) and source <= @earlier.at(@language)
}

// Whether these are just the pieces that a change to this revision reaches. A cut has to be in the
// other language, and be either one that the revision predates, or made in a piece.
pub spec fn are_pieces(
  found: Set<Name>,
  cuts: [Cut],
  name: Name,
  language: Language,
  side: Side,
  number: Number,
) -> Bool {
  (every piece in found {
    any cut in cuts { cut.into == piece }
  })
    and every cut in cuts {
      found.has(cut.into)
        == (cut.language != language
          and (cut.from == name and cut.predates(side, number) or found.has(cut.from)))
    }
}

// The pieces of every split for which this revision of the paragraph `name` is whole, in the order
// that they were cut. `side` is that paragraph's side in `language`.
pub fn pieces(
  cuts: [Cut],
  name: Name,
  language: Language,
  side: Side,
  number: Number,
) -> Set<Name> {
  proved require are_in_order(cuts) and cuts.size < 1 << 32

  claim are_pieces(result, cuts, name, language, side, number)
  claim not result.has(name)
  claim result.is_empty() or any cut in cuts {
    cut.from == name and cut.language != language and cut.predates(side, number)
  }

  var found = Set<Name>()
  for at, cut in cuts {
    invariant are_pieces(found, cuts[..at], name, language, side, number)
    invariant not found.has(name) and found.size <= at
    invariant found.is_empty() or any before in 0..at {
      cuts[before].from == name
        and cuts[before].language != language
        and cuts[before].predates(side, number)
    }

    if cut.language == language { continue }
    if cut.from == name and cut.is_whole(side, number) or found.has(cut.from) {
      found.add(cut.into)
    }
  }

  found
}

// Whether two paragraphs are, or come by splits in either language from, the same paragraph.
pub spec fn have_an_ancestor(cuts: [Cut], this: Name, that: Name) -> Bool {
  opaque

  any ancestor: Name {
    comes_from(cuts, this, ancestor) and comes_from(cuts, that, ancestor)
  }
}

spec fn comes_from(cuts: [Cut], name: Name, ancestor: Name) -> Bool {
  // No paragraph is older than the first split of one that it comes from.
  claim if result and name != ancestor {
    any at, cut in cuts {
      cut.into == name and any first in 0..=at { cuts[first].from == ancestor }
    }
  }

  if name == ancestor { return true }
  last = cuts.last() else return false
  comes_from(cuts[..cuts.size - 1], if last.into == name { last.from } else { name }, ancestor)
}

pub fn are_related(cuts: [Cut], this: Name, that: Name) -> Bool {
  proved require are_in_order(cuts)

  claim result == have_an_ancestor(cuts, this, that)

  one = first_ancestor(cuts, this)
  two = first_ancestor(cuts, that)
  prove every common: Name {
    if comes_from(cuts, this, common) and comes_from(cuts, that, common) { one == two }
  } by {
    // An ancestor of both comes from the first ancestor of this one.
    ancestors_share_the_first(cuts, this, common, one)

    // It comes from that one's too.
    ancestors_share_the_first(cuts, that, common, two)

    // So those two come from each other.
    ancestors_share_the_first(cuts, common, one, two)
  }

  one == two
}

// The paragraph that this one comes from, and that no split made.
fn first_ancestor(cuts: [Cut], name: Name) -> Name {
  proved require are_in_order(cuts)

  claim comes_from(cuts, name, result) and every cut in cuts { cut.into != result }

  var found = copy name
  for at, cut in reverse cuts {
    invariant every ancestor: Name {
      if comes_from(cuts[..at], found, ancestor) { comes_from(cuts, name, ancestor) }
    }

    if cut.into == found { found = cut.from }
  }

  found
}

// Whether each cut made a paragraph that hadn't been made or split before.
pub spec fn are_in_order(cuts: [Cut]) -> Bool {
  opaque

  every at, cut in cuts {
    cut.into != cut.from and every before in 0..at {
      cut.into != cuts[before].from and cut.into != cuts[before].into
    }
  }
}

// Whether both halves exist, and each has the split as a change of meaning.
pub spec fn Cut.is_true_of(self, paragraphs: Map<Name, Paragraph>) -> Bool {
  opaque

  first = paragraphs.get(@from) else return false
  second = paragraphs.get(@into) else return false
  second.side(@language).stamp().own > 0 and @is_made_in(first)
}

// Whether the first half has that change, which no earlier revision of its other side reflects.
pub spec fn Cut.is_made_in(self, first: Paragraph) -> Bool {
  uncut = first.side(other(@language))
  @earlier.at(@language) < first.side(@language).stamp().own
    and @earlier.at(other(@language)) <= uncut.history.size
    and every index in 0..@earlier.at(other(@language)) {
      uncut.history[index].stamp.reflects <= @earlier.at(@language)
    }
}

pub proof fn cuts_stay_true(cuts: [Cut], was: Map<Name, Paragraph>, now: Map<Name, Paragraph>) {
  require every cut in cuts { cut.is_true_of(was) }
  require every name, before in was { now.get(name) is some(after) and after.follows(before) }

  claim every cut in cuts { cut.is_true_of(now) }
}

// A whole revision lacks the split, so a change to it is a conflict.
pub proof fn whole_misses_the_cut(cut: Cut, first: Paragraph, number: Number) {
  require cut.is_made_in(first)
  decreases number

  spec uncut = first.side(other(cut.language))
  claim if cut.predates(uncut, number) {
    uncut.stamp_at(number).reflects <= cut.earlier.at(cut.language)
  }

  if uncut.revision(number) is some(revision) and revision.origin.edit_base() is some(base) {
    whole_misses_the_cut(cut, first, base)
  }
}

proof fn root_decides(cut: Cut, uncut: Side, number: Number) {
  decreases number
  claim if uncut.revision(number)?.root is some(root) {
    uncut.history[root - 1].root == root
      and cut.predates(uncut, number) == cut.predates(uncut, root)
  }

  if uncut.revision(number) is some(revision) and revision.origin.edit_base() is some(base) {
    root_decides(cut, uncut, base)
  }
}

// No piece is older than the first split of the paragraph that it's a piece of.
pub proof fn pieces_come_later(
  found: Set<Name>,
  cuts: [Cut],
  name: Name,
  language: Language,
  side: Side,
  number: Number,
  at: Size,
) {
  require are_in_order(cuts), are_pieces(found, cuts, name, language, side, number), at < cuts.size
  decreases at

  claim if found.has(cuts[at].into) {
    any first in 0..=at { cuts[first].from == name }
  }

  if cuts[..at].find_where(cut => cut.into == cuts[at].from) is some(parent) {
    pieces_come_later(found, cuts, name, language, side, number, parent)
  }
}

proof fn ancestors_share_the_first(cuts: [Cut], name: Name, ancestor: Name, first: Name) {
  require are_in_order(cuts), every cut in cuts { cut.into != first }
  decreases cuts.size

  claim if comes_from(cuts, name, ancestor) and comes_from(cuts, name, first) {
    comes_from(cuts, ancestor, first)
  }

  if cuts.last() is some(last) {
    parent = if last.into == name { last.from } else { name }
    ancestors_share_the_first(cuts[..cuts.size - 1], parent, ancestor, first)
  }
}
