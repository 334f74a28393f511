// A notice: its paragraphs, in the one order that both languages share. This is the library's main
// entry point. Pass each event to `apply`, and then ask what's outstanding.
import ./claims/change_rules
import ./claims/merge_rules
import ./claims/reuse_rules
import ./claims/rules
import ./cuts { Cut }
import ./disputes { disputed_part }
import ./events { Added, Edited, Event, Merged, Moved, Name, Removed, Reused, Split }
import ./language { Both, Language, other }
import ./mistakes { BadMerge, BadName, BadRemoval, BadSource, NoSuchRevision }
import ./paragraph { Excerpt, Job, Outcome, Paragraph, Piece }
import ./side { Number, Origin, Wording }

pub data Task { paragraph: Name, job: Job }

pub data Passage { paragraph: Name, texts: Both<Wording> }

// The whole notice in both languages, as it stood at one time, without the paragraphs that were
// gone.
pub type Pair = List<Passage>

pub type Notice {
  pub readonly order: List<Name> = [],
  pub readonly paragraphs: Map<Name, Paragraph> = Map(),
  pub readonly cuts: List<Cut> = [],  // each split that made a paragraph, oldest first
  // The latest pair that was fit to publish. Unless `is_fit`, the notice has changed since. It's
  // empty while the notice is withdrawn.
  pub readonly publishable: Pair? = none,
}
  // The order has each paragraph once.
  claim every name in @order { @paragraphs.has(name) }
  claim every name, _ in @paragraphs { @order.count(listed => listed == name) == 1 }

  claim cuts.are_in_order(@cuts)
  claim @cuts.size <= @paragraphs.size  // So a set of pieces always has room.
  claim every cut in @cuts { cut.is_true_of(@paragraphs) }

// Whether the pair has the current texts of these paragraphs, in this order, apart from those that
// are gone.
spec fn shows(pair: [Passage], order: [Name], paragraphs: Map<Name, Paragraph>) -> Bool {
  opaque

  kept = order.filter(name => not (paragraphs.get(name) is some(found) and found.is_gone()))
  pair.size == kept.size and every at, name in kept {
    pair[at].paragraph == name
      and paragraphs.get(name) is some(shown)
      and shown.sides.cy.text() == pair[at].texts.cy
      and shown.sides.en.text() == pair[at].texts.en
  }
}

pub fn Notice.new() -> Notice {
  claim result.order.is_empty() and result.publishable is none

  Notice {}
}

// Applies an event to the paragraph with this name. It fails if the event names a paragraph or a
// revision that doesn't exist, gives a new paragraph a name that's taken, needs the text of a
// removal, or merges a paragraph with itself.
//
// A notice doesn't know any other, or its own name. So `reused` also needs a `source`, which comes
// from the `excerpt` of the notice that it names. Other events ignore that.
pub fn Notice.apply(edit self, name: Name, event: Event, source: Excerpt? = none) -> Outcome
    fails BadName | NoSuchRevision | BadRemoval | BadMerge | BadSource {
  claim never panics
  claim succeeds
    == (rules.is_valid(old self, name, event) and reuse_rules.has_source(event, source))
  claim if fails { identical(self, old self) }

  // The pair on offer is replaced just when every paragraph is fit, and by the whole notice.
  claim if succeeds and @is_fit() {
    @publishable is some(pair) and shows(pair, @order, @paragraphs)
  }

  claim if not @is_fit() { @publishable == old @publishable }
  claim if succeeds and @is_fit() {
    @is_withdrawn() == every listed in @order { @paragraphs[listed].is_gone() }
  }

  claim rules.leaves_out_only_removals(old self, self)
  claim rules.leaves_the_rest(old self, self, name, event)
  claim if succeeds { rules.is_handed_on(old self, self, name, event, result) }
  claim if succeeds { rules.is_in_place(old @order, @order, name, event) }
  claim if succeeds { rules.records_cuts(old self, self, name, event) }
  claim if succeeds { rules.holds_back_every_piece(old self, self, name, event) }
  claim if succeeds { rules.keeps_newer_changes(old self, self, name, event) }
  claim if succeeds { rules.holds_back_both_halves(old self, self, name, event) }
  claim if succeeds {
    rules.warns_of_each_write(old self, self, name, event, result)
  }

  claim if succeeds {
    rules.keeps_cosmetic_edits_harmless(old self, self, name, event)
  }

  claim if succeeds { rules.keeps_conflicts(old self, self, name, event) }
  claim if succeeds { merge_rules.merges_both(old self, self, name, event) }
  claim if succeeds { reuse_rules.makes_a_copy(self, name, event, source) }

  outcome = @carry_out(name, event, source)
  proof rules.main_rules_follow(old self, self, name, event, outcome)
  if @is_fit() { @publishable = @current_pair() }
  outcome
}

// Whether the notice is fit to publish as it stands.
pub fn Notice.is_fit(self) -> Bool {
  claim result == (@order.size > 0 and every name in @order { @paragraphs[name].is_fit() })

  not @paragraphs.is_empty() and @paragraphs.all((_, paragraph) => paragraph.is_fit())
}

// Whether every paragraph was gone the last time that the notice was fit.
pub fn Notice.is_withdrawn(self) -> Bool { @publishable is some(pair) and pair.is_empty() }

// The work that's outstanding, in the order of the paragraphs.
pub fn Notice.tasks(self) -> List<Task> {
  claim result.is_empty() == (@is_fit() or @order.is_empty())
  claim every task in result {
    @paragraphs.get(task.paragraph) is some(named) and named.jobs().has(task.job)
  }

  claim every name in @order {
    every job in @paragraphs[name].jobs() { result.has(Task { paragraph: name, job }) }
  }

  @order.flat_map(name => @paragraphs[name].jobs().map(job => Task { paragraph: name, job }))
}

// What a reuse takes from this notice, which is its `source_notice`. A copy needs no work, so a
// source that still does is refused, or words that nobody had checked would be published. So is
// one that has absorbed words that are now in dispute.
pub fn Notice.excerpt(self, reused: Reused) -> Excerpt fails BadSource {
  claim succeeds == reuse_rules.is_reusable(@paragraphs, reused.source_paragraph)
  claim if succeeds {
    @paragraphs.get(reused.source_paragraph)?.excerpt() == result
  }

  source = @paragraphs.get(reused.source_paragraph) else fail BadSource(reused, :unknown)
  taken =
    source.excerpt() else fail BadSource(reused, if source.is_gone() { :gone } else { :unfit })
  if disputed_part(@paragraphs, reused.source_paragraph) is some(part) {
    fail BadSource(reused, :disputed(part))
  }

  taken
}

fn Notice.current_pair(self) -> Pair {
  proved require @is_fit()

  claim never panics
  claim shows(result, @order, @paragraphs)
  claim result.is_empty() == every name in @order { @paragraphs[name].is_gone() }
  claim rules.lacks_only_removals(result, @order, @paragraphs)

  var pair = Pair()
  pair.reserve(@order.size)
  for name in @order {
    texts = @paragraphs[name].fit_texts() else continue
    pair.push(Passage { paragraph: name, texts })
  }

  pair
}

// Does all that an event asks, apart from bringing the pair up to date.
fn Notice.carry_out(edit self, name: Name, event: Event, source: Excerpt?) -> Outcome {
  claim succeeds
    == (rules.is_valid(old self, name, event) and reuse_rules.has_source(event, source))
  claim if fails { identical(self, old self) }
  claim if succeeds { reuse_rules.makes_a_copy(self, name, event, source) }
  claim if succeeds { rules.is_carried_out(old self, self, name, event, result) }

  outcome = match event {
    :added(added) => @add(name, Paragraph.draft(added.language, added.text), added.before)
    :reused(reused) => @reuse(name, reused, source)
    :moved(moved) => @move(name, moved.before)
    :edited(done) if done.change == :cosmetic =>
      @paragraph(name).revise(done.language, done.revision, :cosmetic, done.text)
    :edited(done) => @change_meaning(name, :edited(done))
    :removed(done) => @change_meaning(name, :removed(done))
    :split(done) => @change_meaning(name, :split(done))
    :merged(done) => @merge(name, done)
    :translated(done) => @paragraph(name).translate(done.from, done.revision, done.text)
    :proofread(done) => @paragraph(name).proofread(done.language, done.revision)
    :reconciled(done) =>
      @paragraph(name).reconcile(done.revisions, Both { cy: done.cy, en: done.en }, done.remove)
  }

  proof if event is :translated(_) | :proofread(_) | :reconciled(_)
      or event is :edited(done) and done.change == :cosmetic {
    cuts.cuts_stay_true(@cuts, old @paragraphs, @paragraphs)
  }

  outcome
}

fn Notice.paragraph(self, name: Name) -> edit Paragraph fails BadName {
  @paragraphs.get(name) else fail BadName.unknown(name)
}

fn Notice.position(self, name: Name) -> Size { @order.find(name) else fail BadName.unknown(name) }

fn Notice.position_before(self, next: Name?) -> Size {
  if next is some(name) { @position(name) } else { @order.size }
}

fn Notice.add(edit self, name: Name, take paragraph: Paragraph, before: Name?) -> Outcome {
  if @paragraphs.has(name) { fail BadName.taken(name) }

  @order.insert(@position_before(before), name)
  @paragraphs[name] = paragraph
  :applied
}

fn Notice.reuse(edit self, name: Name, reused: Reused, source: Excerpt?) -> Outcome {
  spec event = Event.reused(reused)

  claim succeeds == (rules.is_valid(old self, name, event) and source is not none)
  claim if fails { identical(self, old self) }
  claim if succeeds { reuse_rules.makes_a_copy(self, name, event, source) }
  claim if succeeds { rules.is_carried_out(old self, self, name, event, result) }

  excerpt = source else fail BadSource(reused, :unknown)
  @add(name, Paragraph.reuse(reused.source_notice, reused.source_paragraph, excerpt), reused.before)
}

// One change of meaning to one paragraph. A merge makes two.
internal type Change =
  | edited(read Edited)
  | removed(Removed)
  | split(read Split)
  | absorbed(read Merged, into: read Name)  // a merge's first step, which is a removal
  | merged(read Merged)                     // its second

internal fn Change.language(self) -> Language {
  match self {
    :edited(done) => done.language
    :removed(done) => done.language
    :split(done) => done.language
    :absorbed(done, _) | :merged(done) => done.language
  }
}

// The revision that it started from.
internal fn Change.base(self) -> Number {
  match self {
    :edited(done) => done.revision
    :removed(done) => done.revision
    :split(done) => done.revision
    :absorbed(done, _) => done.absorbs_revision
    :merged(done) => done.revision
  }
}

// The text that it gives to any other paragraph that it reaches, and that text's origin there.
internal fn Change.passed_on(self) -> (Wording?, Origin) {
  match self {
    :edited(done) => (done.text, :unsplit)
    :merged(done) => (done.text, :unsplit)
    :removed(_) | :absorbed(_, _) => (none, :unsplit)
    :split(done) => (done.second, :second_half)
  }
}

// Carries out an event that's a single change of meaning.
fn Notice.change_meaning(edit self, name: Name, change: Change) -> Outcome {
  spec event = change_rules.event_of(change)

  proved require change is :edited(_) | :removed(_) | :split(_)
  proved require if change is :edited(done) { done.change == :meaning }

  claim succeeds == rules.is_valid(old self, name, event)
  claim if fails { identical(self, old self) }
  claim if succeeds { rules.is_carried_out(old self, self, name, event, result) }

  outcome = @make_change(name, change, @recipients(name, change))
  proof change_rules.change_carries_out(old self, self, name, change, outcome)
  outcome
}

// Makes a change to the paragraph `name`. A late one also gives its text to its recipients.
fn Notice.make_change(edit self, name: Name, change: Change, recipients: Set<Name>) -> Outcome {
  proved require if change is :edited(done) { done.change == :meaning }
  proved require if change is :absorbed(done, _) { name == done.absorbs }
  proved require not recipients.has(name)
  proved require rules.can_hold_back(recipients, @paragraphs, change.language())

  claim never panics
  claim succeeds == change_rules.can_make(old self, name, change, recipients)
  claim if fails { identical(self, old self) }
  claim if succeeds {
    change_rules.is_made(old self, self, name, change, recipients, result)
  }

  outcome = match change {
    :edited(done) => @paragraph(name).revise(done.language, done.revision, :meaning, done.text)
    :removed(done) => @paragraph(name).remove(done.language, done.revision)
    :absorbed(done, into) => @paragraph(name).remove(done.language, done.absorbs_revision, into)
    :merged(done) => @paragraph(name).absorb(done)
    // The other language's split has made the new half already.
    :split(done) if recipients.has(done.into) =>
      @paragraph(name).split(done.language, done.revision, done.first, done.second).0
    :split(done) => @cut(name, done)
  }

  proof if not change_rules.makes_a_paragraph(change, recipients) {
    cuts.cuts_stay_true(@cuts, old @paragraphs, @paragraphs)
  }

  if recipients.is_empty() { return outcome }

  (text, origin) = change.passed_on()
  @hold_back(recipients, change.language(), text, origin, outcome)
}

fn Notice.merge(edit self, name: Name, merged: Merged) -> Outcome {
  spec event = Event.merged(merged)

  claim succeeds == rules.is_valid(old self, name, event)
  claim if fails { identical(self, old self) }
  claim if succeeds { rules.is_carried_out(old self, self, name, event, result) }

  // Both steps are checked first, so that a mistake in either changes nothing.
  Merged { language, revision, absorbs, absorbs_revision, .. } = merged
  own = @paragraph(name)
  if absorbs == name { fail BadMerge.itself(name) }
  if not @paragraph(absorbs).has_text(language, absorbs_revision) {
    fail BadMerge.nothing_to_absorb(absorbs, language, absorbs_revision)
  }

  if revision != 0 { own.check_has_text(language, revision) }

  absorbed_pieces = @pieces(absorbs, language, absorbs_revision)
  own_pieces = @pieces(name, language, revision)

  removal = @make_change(absorbs, :absorbed(merged, name), absorbed_pieces)
  spec between = @paragraphs
  change = @make_change(name, :merged(merged), own_pieces)
  proof merge_rules.steps_make_a_merge(old self, between, self, name, merged, removal, change)
  :merged(absorbs, removal, change)
}

// The other paragraphs that get a change's text, in the order that they were cut. They're its
// pieces, and any relative that it names.
internal fn Notice.recipients(self, name: Name, change: Change) -> Set<Name> {
  claim if change is :split(split) {
    every reached: Name {
      result.has(reached) == rules.reaches(self, name, :split(split), reached)
    }
  } else {
    identical(result, @pieces(name, change.language(), change.base()))
  }

  claim not result.has(name)
  claim rules.can_hold_back(result, @paragraphs, change.language())

  // A change that has recipients leaves its own paragraph in conflict too.
  claim result.is_empty()
    or @paragraphs.get(name) is some(own)
      and own.misses_other_side(change.language(), change.base())

  pieces = @pieces(name, change.language(), change.base())
  relative = @named_relative(name, change) else return pieces

  var found = Set<Name>()
  for at, cut in @cuts {
    invariant every reached: Name {
      found.has(reached)
        == ((reached == relative or pieces.has(reached))
          and any before in @cuts[..at] { before.into == reached })
    }

    if cut.into == relative or pieces.has(cut.into) { found.add(cut.into) }
  }

  found
}

// The other paragraphs that a change of meaning to this revision reaches.
internal fn Notice.pieces(self, name: Name, language: Language, number: Number) -> Set<Name> {
  claim never panics
  claim terminates
  claim if @paragraphs.get(name) is some(first) {
    cuts.are_pieces(result, @cuts, name, language, first.side(language), number)
  }

  claim not result.has(name)
  claim rules.can_hold_back(result, @paragraphs, language)

  // A revision that has pieces lacks a change on the other side.
  claim result.is_empty()
    or @paragraphs.get(name) is some(first)
      and first.side(language).stamp_at(number).reflects < first.side(other(language)).stamp().own

  named = @paragraphs.get(name) else return Set()
  prove every cut in @cuts {
    if cut.from == name
        and cut.language != language
        and cut.predates(named.side(language), number) {
      named.side(language).stamp_at(number).reflects <= cut.earlier.at(cut.language)
    }
  } by {
    cuts.whole_misses_the_cut(cut, named, number)
  }

  // Without this, the last claim takes a long search.
  prove every cut in @cuts {
    if cut.from == name and cut.language != language {
      cut.earlier.at(cut.language) < named.side(other(language)).stamp().own
    }
  }

  cuts.pieces(@cuts, name, language, named.side(language), number)
}

// The paragraph that a split names as its `into`, if a split in the other language has made it
// already, and this one may write into it.
fn Notice.named_relative(self, name: Name, change: Change) -> Name? {
  claim if change is :split(split) and rules.names_a_relative(self, name, split) {
    result == split.into
  } else {
    result is none
  }

  :split(split) = change else return none
  if split.into == name or not @paragraphs.has(split.into) { return none }
  own = try @paragraphs.get(name)

  is_allowed = own.has_text(split.language, split.revision)
    and own.misses_other_side(split.language, split.revision)
    and @cuts.any(cut => cut.into == split.into and cut.language != split.language)
    and cuts.are_related(@cuts, name, split.into)
  if is_allowed { split.into } else { none }
}

// Makes a new paragraph of a split's second half.
fn Notice.cut(edit self, name: Name, split: Split) -> Outcome {
  claim succeeds
    == (not (old @paragraphs).has(split.into) and rules.is_valid(old self, name, :split(split)))
  claim if fails { identical(self, old self) }
  claim @publishable == old @publishable
  claim every kept: Name {
    kept == name or kept == split.into or @paragraphs.get(kept) == (old @paragraphs).get(kept)
  }

  claim if succeeds { rules.is_in_place(old @order, @order, name, :split(split)) }
  claim if succeeds { rules.records_cuts(old self, self, name, :split(split)) }

  claim if succeeds {
    rules.tried_alone((old @paragraphs)[name], :split(split)) is some(alone)
      and result == alone.outcome
      and @paragraphs.get(name) == alone.paragraph
      and @paragraphs.get(split.into) == alone.second_half
  }

  at = @position(name)
  if @paragraphs.has(split.into) { fail BadName.taken(split.into) }

  earlier = @paragraph(name).revision_counts()
  (outcome, rest) =
    @paragraph(name).split(split.language, split.revision, split.first, split.second)
  @order.insert(at + 1, split.into)
  @paragraphs[split.into] = rest
  proof cuts.cuts_stay_true(@cuts, old @paragraphs, @paragraphs)
  made = Cut { from: name, into: split.into, language: split.language, earlier }
  prove made.is_made_in(@paragraphs[name])
  prove made.is_true_of(@paragraphs)
  @cuts.push(made)
  outcome
}

fn Notice.move(edit self, name: Name, next: Name?) -> Outcome {
  claim if succeeds {
    rules.is_in_place(old @order, @order, name, :moved(Moved { before: next }))
  }

  from = @position(name)
  to = @position_before(next)
  if from == to { fail BadName.before_itself(name) }

  _ = @order.remove(from)
  @order.insert(if to > from { to - 1 } else { to }, name)
  :applied
}

// Gives each recipient the text of a change, or a removal, and adds them to its outcome.
fn Notice.hold_back(
  edit self,
  recipients: Set<Name>,
  language: Language,
  text: Wording?,
  origin: Origin,
  outcome: Outcome,
) -> Outcome {
  proved require origin is :unsplit | :second_half
  proved require not recipients.is_empty() and outcome is :applied | :overwrote(_)
  proved require rules.can_hold_back(recipients, @paragraphs, language)

  claim never panics
  claim identical(self, Notice { ..old self, paragraphs: @paragraphs })
  claim every name: Name {
    recipients.has(name) or @paragraphs.get(name) == (old @paragraphs).get(name)
  }

  claim every name in recipients {
    @paragraphs.get(name) is some(now)
      and now.has_received((old @paragraphs)[name], language, text, origin)
  }

  claim rules.adds_pieces(outcome, result, recipients, old @paragraphs, language)

  var reached = List<Piece>()
  for name in recipients {
    invariant every each_name: Name {
      recipients.has(each_name) and not _rest.has(each_name)
        or @paragraphs.get(each_name) == (old @paragraphs).get(each_name)
    }

    invariant every each_name in recipients {
      _rest.has(each_name)
        or @paragraphs.get(each_name) is some(now)
          and now.has_received((old @paragraphs)[each_name], language, text, origin)
    }

    invariant every each_name in recipients {
      _rest.has(each_name) or any piece in reached { piece.paragraph == each_name }
    }

    invariant every piece in reached {
      recipients.has(piece.paragraph) and rules.is_true_report(piece, old @paragraphs, language)
    }

    replaced = @paragraphs[name].receive(language, text, origin)
    reached.push(Piece { paragraph: name, replaced })
  }

  proof cuts.cuts_stay_true(@cuts, old @paragraphs, @paragraphs)
  :reached(reached, if outcome is :overwrote(number) { number } else { none })
}
