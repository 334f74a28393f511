// The splits of a notice, which say how far a late change is followed. The other language's text
// stays whole in the paragraph that was split, so a change to it may belong to any of the pieces.
import ./events { Name }
import ./language { Both, Language, other }
import ./side { Number, Side }

// A split of the paragraph `from`, which made the paragraph `into`.
pub data Cut {
  from: Name,
  into: Name,
  language: Language,
  earlier: Both<Number>,  // how many revisions each side of `from` had before it
}

// Whether this revision, on the side of `from` that wasn't split, stands for both halves.
fn Cut.is_whole(self, uncut: Side, number: Number) -> Bool {
  root = uncut.revision(number)?.root else return false
  root <= @earlier.at(other(@language))
    or uncut.history[root - 1].origin is :translated(source) and source <= @earlier.at(@language)
}

// The pieces of every split for which this revision of the paragraph `name` is whole, in the order
// that they were cut. `side` is that paragraph's side in `language`.
pub fn pieces(
  cuts: [Cut],
  name: Name,
  language: Language,
  side: Side,
  number: Number,
) -> Set<Name> {
  var found = Set<Name>()
  for cut in cuts {
    if cut.language == language { continue }
    if cut.from == name and cut.is_whole(side, number) or found.has(cut.from) {
      found.add(cut.into)
    }
  }

  found
}
