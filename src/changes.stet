// The events that change a paragraph's meaning: edits, removals, splits and merges. Any of them may
// be late, and made to a text that the other language has since split. It then holds back the
// paragraphs that were split off, by giving each its text and leaving it in conflict.
part of notice

// One change of meaning to one paragraph. A merge makes two.
internal type Change =
  | edited(read Edited)
  | removed(Removed)
  | split(read Split)
  | absorbed(read Merged, into: read Name)  // a merge's first step, which is a removal
  | merged(read Merged)                     // its second

internal fn Change.language(self) -> Language {
  match self {
    :edited(done) => done.language
    :removed(done) => done.language
    :split(done) => done.language
    :absorbed(done, _) | :merged(done) => done.language
  }
}

// The revision that it started from.
internal fn Change.base(self) -> Number {
  match self {
    :edited(done) => done.revision
    :removed(done) => done.revision
    :split(done) => done.revision
    :absorbed(done, _) => done.absorbs_revision
    :merged(done) => done.revision
  }
}

// The text that it gives to any other paragraph that it reaches, and that text's origin there.
internal fn Change.passed_on(self) -> (Wording?, Origin) {
  match self {
    :edited(done) => (done.text, :unsplit)
    :merged(done) => (done.text, :unsplit)
    :removed(_) | :absorbed(_, _) => (none, :unsplit)
    :split(done) => (done.second, :second_half)
  }
}

// Carries out an event that's a single change of meaning.
fn Notice.change_meaning(edit self, name: Name, change: Change) -> Outcome {
  spec event = change_rules.event_of(change)

  proved require change is :edited(_) | :removed(_) | :split(_)
  proved require if change is :edited(done) { done.change == :meaning }

  claim succeeds == rules.is_valid(old self, name, event)
  claim if fails { identical(self, old self) }
  claim if succeeds { rules.is_carried_out(old self, self, name, event, result) }

  recipients = @recipients(name, change)
  outcome = @make_change(name, change, recipients)
  proof change_rules.change_carries_out(old self, self, name, change, recipients, outcome)
  outcome
}

// A merge is two changes, whose pieces are both found before either is made.
fn Notice.merge(edit self, name: Name, merged: Merged) -> Outcome {
  spec event = Event.merged(merged)

  claim succeeds == rules.is_valid(old self, name, event)
  claim if fails { identical(self, old self) }
  claim if succeeds { rules.is_carried_out(old self, self, name, event, result) }

  // Both steps are checked first, so that a mistake in either changes nothing.
  Merged { language, revision, absorbs, absorbs_revision, .. } = merged
  own = @paragraph(name)
  if absorbs == name { fail BadMerge.itself(name) }
  if not @paragraph(absorbs).has_text(language, absorbs_revision) {
    fail BadMerge.nothing_to_absorb(absorbs, language, absorbs_revision)
  }

  if revision != 0 { own.check_has_text(language, revision) }

  absorbed_pieces = @pieces(absorbs, language, absorbs_revision)
  own_pieces = @pieces(name, language, revision)

  removal = @make_change(absorbs, :absorbed(merged, name), absorbed_pieces)
  spec between = @paragraphs
  change = @make_change(name, :merged(merged), own_pieces)
  proof merge_rules.steps_make_a_merge(old self, between, self, name, merged, removal, change)
  :merged(absorbs, removal, change)
}

// Makes a change to the paragraph `name`. A late one also gives its text to its recipients.
fn Notice.make_change(edit self, name: Name, change: Change, recipients: Set<Name>) -> Outcome {
  proved require if change is :edited(done) { done.change == :meaning }
  proved require if change is :absorbed(done, _) { name == done.absorbs }
  proved require not recipients.has(name)
  proved require rules.can_hold_back(recipients, @paragraphs, change.language())

  claim never panics
  claim succeeds == change_rules.can_make(old self, name, change, recipients)
  claim if fails { identical(self, old self) }
  claim if succeeds {
    change_rules.is_made(old self, self, name, change, recipients, result)
  }

  outcome = match change {
    :edited(done) => @paragraph(name).revise(done.language, done.revision, :meaning, done.text)
    :removed(done) => @paragraph(name).remove(done.language, done.revision)
    :absorbed(done, into) => @paragraph(name).remove(done.language, done.absorbs_revision, into)
    :merged(done) => @paragraph(name).absorb(done)
    // The other language's split has made the new half already.
    :split(done) if recipients.has(done.into) =>
      @paragraph(name).split(done.language, done.revision, done.first, done.second).0
    :split(done) => @cut(name, done)
  }

  proof if not change_rules.makes_a_paragraph(change, recipients) {
    cuts.cuts_stay_true(@cuts, old @paragraphs, @paragraphs)
  }

  // The whole claim at once is too long a search.
  spec before = (old @paragraphs)[name]
  prove outcome is :applied | :overwrote(_)
  prove (@paragraphs[name].standing() == :in_conflict)
      == before.misses_other_side(change.language(), change.base()) by {
    cases change
  }

  prove every kept, was in old @paragraphs { kept == name or @paragraphs.get(kept) == was }
  prove if change is :edited(_) | :removed(_) | :split(_) {
    rules.tried_alone(before, change_rules.event_of(change)) is some(alone)
      and outcome == alone.outcome
      and @paragraphs.get(name) == alone.paragraph
  }

  if recipients.is_empty() { return outcome }

  (text, origin) = change.passed_on()
  @hold_back(recipients, change.language(), text, origin, outcome)
}

// Makes a new paragraph of a split's second half.
fn Notice.cut(edit self, name: Name, split: Split) -> Outcome {
  claim succeeds
    == (not (old @paragraphs).has(split.into) and rules.is_valid(old self, name, :split(split)))
  claim if fails { identical(self, old self) }
  claim @publishable == old @publishable
  claim every kept: Name {
    kept == name or kept == split.into or @paragraphs.get(kept) == (old @paragraphs).get(kept)
  }

  claim if succeeds { rules.is_in_place(old @order, @order, name, :split(split)) }
  claim if succeeds { rules.records_cuts(old self, self, name, :split(split)) }

  claim if succeeds {
    @paragraphs[name].has_changed(
      (old @paragraphs)[name],
      split.language,
      split.revision,
      split.first,
      :first_half(split.revision),
    )
  }

  claim if succeeds {
    rules.tried_alone((old @paragraphs)[name], :split(split)) is some(alone)
      and result == alone.outcome
      and @paragraphs.get(name) == alone.paragraph
      and @paragraphs.get(split.into) == alone.second_half
  }

  at = @position(name)
  if @paragraphs.has(split.into) { fail BadName.taken(split.into) }

  earlier = @paragraph(name).revision_counts()
  (outcome, rest) =
    @paragraph(name).split(split.language, split.revision, split.first, split.second)
  @order.insert(at + 1, split.into)
  @paragraphs[split.into] = rest
  proof cuts.cuts_stay_true(@cuts, old @paragraphs, @paragraphs)
  made = Cut { from: name, into: split.into, language: split.language, earlier }
  prove made.is_made_in(@paragraphs[name])
  prove made.is_true_of(@paragraphs)
  @cuts.push(made)
  outcome
}

// Gives each recipient the text of a change, or a removal, and adds them to its outcome.
fn Notice.hold_back(
  edit self,
  recipients: Set<Name>,
  language: Language,
  text: Wording?,
  origin: Origin,
  outcome: Outcome,
) -> Outcome {
  proved require origin is :unsplit | :second_half
  proved require not recipients.is_empty() and outcome is :applied | :overwrote(_)
  proved require rules.can_hold_back(recipients, @paragraphs, language)

  claim never panics
  claim identical(self, Notice { ..old self, paragraphs: @paragraphs })
  claim every name: Name {
    recipients.has(name) or @paragraphs.get(name) == (old @paragraphs).get(name)
  }

  claim every name in recipients {
    @paragraphs.get(name) is some(now)
      and now.has_received((old @paragraphs)[name], language, text, origin)
  }

  claim rules.adds_pieces(outcome, result, recipients, old @paragraphs, language)

  var reached = List<Piece>()
  for name in recipients {
    invariant every each_name: Name {
      recipients.has(each_name) and not _rest.has(each_name)
        or @paragraphs.get(each_name) == (old @paragraphs).get(each_name)
    }

    invariant every each_name in recipients {
      _rest.has(each_name)
        or @paragraphs.get(each_name) is some(now)
          and now.has_received((old @paragraphs)[each_name], language, text, origin)
    }

    invariant every each_name in recipients {
      _rest.has(each_name) or any piece in reached { piece.paragraph == each_name }
    }

    invariant every piece in reached {
      recipients.has(piece.paragraph) and rules.is_true_report(piece, old @paragraphs, language)
    }

    replaced = @paragraphs[name].receive(language, text, origin)
    reached.push(Piece { paragraph: name, replaced })
  }

  proof cuts.cuts_stay_true(@cuts, old @paragraphs, @paragraphs)
  :reached(reached, if outcome is :overwrote(number) { number } else { none })
}
