// A notice: its paragraphs, in the one order that both languages share. This is the library's main
// entry point. Pass each event to `apply`, and then ask what's outstanding.
//
// Changes of meaning, which may reach several paragraphs, are in src/changes.stet.
import ./claims/change_rules
import ./claims/merge_rules
import ./claims/reuse_rules
import ./claims/rules
import ./cuts { Cut }
import ./disputes { disputed_part }
import ./events { Added, Edited, Event, Merged, Moved, Name, Removed, Reused, Split }
import ./language { Both, Language, other }
import ./mistakes { BadMerge, BadName, BadRemoval, BadSource, NoSuchRevision }
import ./outcomes { Outcome, Piece }
import ./paragraph { Excerpt, Job, Paragraph }
import ./side { Number, Origin, Wording }

part changes, recipients

pub data Task { paragraph: Name, job: Job }

pub data Passage { paragraph: Name, texts: Both<Wording> }

// The whole notice in both languages, as it stood at one time, without the paragraphs that were
// gone.
pub type Pair = List<Passage>

pub type Notice {
  pub readonly order: List<Name> = [],
  pub readonly paragraphs: Map<Name, Paragraph> = Map(),
  pub readonly cuts: List<Cut> = [],  // each split that made a paragraph, oldest first
  // The latest pair that was fit to publish. Unless `is_fit`, the notice has changed since. It's
  // empty while the notice is withdrawn.
  pub readonly publishable: Pair? = none,
}
  // The order has each paragraph once.
  claim every name in @order { @paragraphs.has(name) }
  claim every name, _ in @paragraphs { @order.count(listed => listed == name) == 1 }

  claim cuts.are_in_order(@cuts)
  claim @cuts.size <= @paragraphs.size  // So a set of pieces always has room.
  claim every cut in @cuts { cut.is_true_of(@paragraphs) }

// Whether the pair has the current texts of these paragraphs, in this order, apart from those that
// are gone.
spec fn shows(pair: [Passage], order: [Name], paragraphs: Map<Name, Paragraph>) -> Bool {
  opaque

  kept = order.filter(name => not (paragraphs.get(name) is some(found) and found.is_gone()))
  pair.size == kept.size and every at, name in kept {
    pair[at].paragraph == name
      and paragraphs.get(name) is some(shown)
      and shown.sides.cy.text() == pair[at].texts.cy
      and shown.sides.en.text() == pair[at].texts.en
  }
}

pub fn Notice.new() -> Notice {
  claim result.order.is_empty() and result.publishable is none

  Notice {}
}

// Applies an event to the paragraph with this name. It fails if the event names a paragraph or a
// revision that doesn't exist, gives a new paragraph a name that's taken, needs the text of a
// removal, or merges a paragraph with itself.
//
// A notice doesn't know any other, or its own name. So `reused` also needs a `source`, which comes
// from the `excerpt` of the notice that it names. Other events ignore that.
pub fn Notice.apply(edit self, name: Name, event: Event, source: Excerpt? = none) -> Outcome
    fails BadName | NoSuchRevision | BadRemoval | BadMerge | BadSource {
  claim never panics
  claim succeeds
    == (rules.is_valid(old self, name, event) and reuse_rules.has_source(event, source))
  claim if fails { identical(self, old self) }

  // The pair on offer is replaced just when every paragraph is fit, and by the whole notice.
  claim if succeeds and @is_fit() {
    @publishable is some(pair) and shows(pair, @order, @paragraphs)
  }

  claim if not @is_fit() { @publishable == old @publishable }
  claim if succeeds and @is_fit() {
    @is_withdrawn() == every listed in @order { @paragraphs[listed].is_gone() }
  }

  claim rules.leaves_out_only_removals(old self, self)
  claim rules.leaves_the_rest(old self, self, name, event)
  claim if succeeds { rules.is_handed_on(old self, self, name, event, result) }
  claim if succeeds { rules.is_in_place(old @order, @order, name, event) }
  claim if succeeds { rules.records_cuts(old self, self, name, event) }
  claim if succeeds { rules.holds_back_every_piece(old self, self, name, event) }
  claim if succeeds { rules.keeps_newer_changes(old self, self, name, event) }
  claim if succeeds { rules.holds_back_both_halves(old self, self, name, event) }
  claim if succeeds {
    rules.warns_of_each_write(old self, self, name, event, result)
  }

  claim if succeeds {
    rules.keeps_cosmetic_edits_harmless(old self, self, name, event)
  }

  claim if succeeds { rules.keeps_conflicts(old self, self, name, event) }
  claim if succeeds { merge_rules.merges_both(old self, self, name, event) }
  claim if succeeds { reuse_rules.makes_a_copy(self, name, event, source) }

  outcome = @carry_out(name, event, source)
  proof rules.main_rules_follow(old self, self, name, event, outcome)
  if @is_fit() { @publishable = @current_pair() }
  outcome
}

// Whether the notice is fit to publish as it stands.
pub fn Notice.is_fit(self) -> Bool {
  claim result == (@order.size > 0 and every name in @order { @paragraphs[name].is_fit() })

  not @paragraphs.is_empty() and @paragraphs.all((_, paragraph) => paragraph.is_fit())
}

// Whether every paragraph was gone the last time that the notice was fit.
pub fn Notice.is_withdrawn(self) -> Bool { @publishable is some(pair) and pair.is_empty() }

// The work that's outstanding, in the order of the paragraphs.
pub fn Notice.tasks(self) -> List<Task> {
  claim result.is_empty() == (@is_fit() or @order.is_empty())
  claim every task in result {
    @paragraphs.get(task.paragraph) is some(named) and named.jobs().has(task.job)
  }

  claim every name in @order {
    every job in @paragraphs[name].jobs() { result.has(Task { paragraph: name, job }) }
  }

  @order.flat_map(name => @paragraphs[name].jobs().map(job => Task { paragraph: name, job }))
}

// What a reuse takes from this notice, which is its `source_notice`. A copy needs no work, so a
// source that still does is refused, or words that nobody had checked would be published. So is
// one that has absorbed words that are now in dispute.
pub fn Notice.excerpt(self, reused: Reused) -> Excerpt fails BadSource {
  claim succeeds == reuse_rules.is_reusable(@paragraphs, reused.source_paragraph)
  claim if succeeds {
    @paragraphs.get(reused.source_paragraph)?.excerpt() == result
  }

  source = @paragraphs.get(reused.source_paragraph) else fail BadSource(reused, :unknown)
  taken =
    source.excerpt() else fail BadSource(reused, if source.is_gone() { :gone } else { :unfit })
  if disputed_part(@paragraphs, reused.source_paragraph) is some(part) {
    fail BadSource(reused, :disputed(part))
  }

  taken
}

fn Notice.current_pair(self) -> Pair {
  proved require @is_fit()

  claim never panics
  claim shows(result, @order, @paragraphs)
  claim result.is_empty() == every name in @order { @paragraphs[name].is_gone() }
  claim rules.lacks_only_removals(result, @order, @paragraphs)

  var pair = Pair()
  pair.reserve(@order.size)
  for name in @order {
    texts = @paragraphs[name].fit_texts() else continue
    pair.push(Passage { paragraph: name, texts })
  }

  pair
}

// Does all that an event asks, apart from bringing the pair up to date.
fn Notice.carry_out(edit self, name: Name, event: Event, source: Excerpt?) -> Outcome {
  claim succeeds
    == (rules.is_valid(old self, name, event) and reuse_rules.has_source(event, source))
  claim if fails { identical(self, old self) }
  claim if succeeds { reuse_rules.makes_a_copy(self, name, event, source) }
  claim if succeeds { rules.is_carried_out(old self, self, name, event, result) }

  outcome = match event {
    :added(added) => @add(name, Paragraph.draft(added.language, added.text), added.before)
    :reused(reused) => @reuse(name, reused, source)
    :moved(moved) => @move(name, moved.before)
    :edited(done) if done.change == :cosmetic =>
      @paragraph(name).revise(done.language, done.revision, :cosmetic, done.text)
    :edited(done) => @change_meaning(name, :edited(done))
    :removed(done) => @change_meaning(name, :removed(done))
    :split(done) => @change_meaning(name, :split(done))
    :merged(done) => @merge(name, done)
    :translated(done) => @paragraph(name).translate(done.from, done.revision, done.text)
    :proofread(done) => @paragraph(name).proofread(done.language, done.revision)
    :reconciled(done) =>
      @paragraph(name).reconcile(done.revisions, Both { cy: done.cy, en: done.en }, done.remove)
  }

  proof if event is :translated(_) | :proofread(_) | :reconciled(_)
      or event is :edited(done) and done.change == :cosmetic {
    cuts.cuts_stay_true(@cuts, old @paragraphs, @paragraphs)
  }

  outcome
}

fn Notice.paragraph(self, name: Name) -> edit Paragraph fails BadName {
  @paragraphs.get(name) else fail BadName.unknown(name)
}

fn Notice.position(self, name: Name) -> Size { @order.find(name) else fail BadName.unknown(name) }

fn Notice.position_before(self, next: Name?) -> Size {
  if next is some(name) { @position(name) } else { @order.size }
}

fn Notice.add(edit self, name: Name, take paragraph: Paragraph, before: Name?) -> Outcome {
  if @paragraphs.has(name) { fail BadName.taken(name) }

  @order.insert(@position_before(before), name)
  @paragraphs[name] = paragraph
  :applied
}

fn Notice.reuse(edit self, name: Name, reused: Reused, source: Excerpt?) -> Outcome {
  spec event = Event.reused(reused)

  claim succeeds == (rules.is_valid(old self, name, event) and source is not none)
  claim if fails { identical(self, old self) }
  claim if succeeds { reuse_rules.makes_a_copy(self, name, event, source) }
  claim if succeeds { rules.is_carried_out(old self, self, name, event, result) }

  excerpt = source else fail BadSource(reused, :unknown)
  @add(name, Paragraph.reuse(reused.source_notice, reused.source_paragraph, excerpt), reused.before)
}

fn Notice.move(edit self, name: Name, next: Name?) -> Outcome {
  claim if succeeds {
    rules.is_in_place(old @order, @order, name, :moved(Moved { before: next }))
  }

  from = @position(name)
  to = @position_before(next)
  if from == to { fail BadName.before_itself(name) }

  _ = @order.remove(from)
  @order.insert(if to > from { to - 1 } else { to }, name)
  :applied
}
