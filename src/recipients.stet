// Which other paragraphs a late change reaches. src/cuts.stet has the searches.
part of notice

// The other paragraphs that get a change's text, in the order that they were cut. They're its
// pieces, and any relative that it names.
internal fn Notice.recipients(self, name: Name, change: Change) -> Set<Name> {
  claim if change is :split(split) {
    every reached: Name {
      result.has(reached) == rules.reaches(self, name, :split(split), reached)
    }
  } else {
    identical(result, @pieces(name, change.language(), change.base()))
  }

  claim not result.has(name)
  claim rules.can_hold_back(result, @paragraphs, change.language())

  // A change that has recipients leaves its own paragraph in conflict too.
  claim result.is_empty()
    or @paragraphs.get(name) is some(own)
      and own.misses_other_side(change.language(), change.base())

  pieces = @pieces(name, change.language(), change.base())
  relative = @named_relative(name, change) else return pieces

  var found = Set<Name>()
  for at, cut in @cuts {
    invariant every reached: Name {
      found.has(reached)
        == ((reached == relative or pieces.has(reached))
          and any before in @cuts[..at] { before.into == reached })
    }

    if cut.into == relative or pieces.has(cut.into) { found.add(cut.into) }
  }

  found
}

// The pieces of each split for which this revision is whole, which a change to it reaches.
internal fn Notice.pieces(self, name: Name, language: Language, number: Number) -> Set<Name> {
  claim never panics
  claim terminates
  claim if @paragraphs.get(name) is some(first) {
    cuts.are_pieces(result, @cuts, name, language, first.side(language), number)
  }

  claim not result.has(name)
  claim rules.can_hold_back(result, @paragraphs, language)

  // A revision that has pieces lacks a change on the other side.
  claim result.is_empty()
    or @paragraphs.get(name) is some(first)
      and first.side(language).stamp_at(number).reflects < first.side(other(language)).stamp().own

  named = @paragraphs.get(name) else return Set()
  prove every cut in @cuts {
    if cut.from == name
        and cut.language != language
        and cut.predates(named.side(language), number) {
      named.side(language).stamp_at(number).reflects <= cut.earlier.at(cut.language)
    }
  } by {
    cuts.whole_misses_the_cut(cut, named, number)
  }

  // Without this, the last claim takes a long search.
  prove every cut in @cuts {
    if cut.from == name and cut.language != language {
      cut.earlier.at(cut.language) < named.side(other(language)).stamp().own
    }
  }

  cuts.pieces(@cuts, name, language, named.side(language), number)
}

// The paragraph that a split names as its `into`, if a split in the other language has made it
// already, and this one may write into it.
fn Notice.named_relative(self, name: Name, change: Change) -> Name? {
  claim if change is :split(split) and rules.names_a_relative(self, name, split) {
    result == split.into
  } else {
    result is none
  }

  :split(split) = change else return none
  if split.into == name or not @paragraphs.has(split.into) { return none }
  own = try @paragraphs.get(name)

  is_allowed = own.has_text(split.language, split.revision)
    and own.misses_other_side(split.language, split.revision)
    and @cuts.any(cut => cut.into == split.into and cut.language != split.language)
    and cuts.are_related(@cuts, name, split.into)
  if is_allowed { split.into } else { none }
}
