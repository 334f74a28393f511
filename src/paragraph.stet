// A paragraph in both languages, and the rules that decide which side is behind.
//
// Everything rests on stamps. A revision's stamp numbers the last change of meaning that it has
// from its `own` side, and the last that it `reflects` from the other. A side is ahead if its `own`
// is more than the other side `reflects`. If one side is ahead, the other is behind, and if both
// are, they're in conflict. For example, these are the current stamps, as (own, reflects):
//
//     After                   Welsh    English   Standing
//     the English is drafted  (0, 0)   (1, 0)    Welsh is behind: English's 1 > Welsh's 0
//     it's translated         (0, 1)   (1, 0)    in step
//     Welsh 1 is changed      (2, 1)   (1, 0)    English is behind: Welsh's 2 > English's 0
//     English 1 is changed    (2, 1)   (2, 0)    in conflict, since English's 2 > Welsh's 1 too
//     they're reconciled      (3, 3)   (3, 3)    in step
//
// A translation takes the stamp of the revision that it was made from, turned around, so one of an
// outdated revision can't clear a newer change. A cosmetic edit keeps the stamp that it found.
//
// Each piece of work names the revision that it started from. Work that has been overtaken since is
// set aside, and only a mistake in the log is a failure.
import ./events { Merged, Name }
import ./language { Both, Language, other }
import ./mistakes { BadRemoval, NoSuchRevision }
import ./outcomes { Outcome, Reason }
import ./side { Mark, Number, Origin, Original, Side, Source, Stamp, Wording }

part claims/paragraph_rules

pub type Standing = in_step | behind(Language) | in_conflict

pub type Paragraph {
  pub readonly sides: Both<Side>,
  // The paragraphs that have ever been merged into this one. The history says so too, but may be
  // too long to search at each reuse.
  pub readonly absorbed: List<Name> = [],
}
  claim is_coherent(@sides.cy, @sides.en) and is_coherent(@sides.en, @sides.cy)
  claim @sides.cy.stamp().own > 0 or @sides.en.stamp().own > 0

  claim has_true_sources(@sides.cy, @sides.en) and has_true_sources(@sides.en, @sides.cy)

  // The stamps say that neither side is ahead just when the history shows that they match.
  claim are_matched(@sides.cy, @sides.en)
    == (@sides.cy.stamp().own <= @sides.en.stamp().reflects
      and @sides.en.stamp().own <= @sides.cy.stamp().reflects)

  // No paragraph is gone while the other language has a change that neither its removal nor a
  // reconciliation has seen.
  claim is_disputed_or_seen(@sides.cy, @sides.en) and is_disputed_or_seen(@sides.en, @sides.cy)

  claim every name: Name {
    @absorbed.has(name) == (has_merge_of(@sides.cy, name) or has_merge_of(@sides.en, name))
  }

  claim every method { @follows(old self) }

  // Only a reconciliation ends a conflict.
  claim every method except [reconcile] {
    if (old self).standing() == :in_conflict { @standing() == :in_conflict }
  }

  // A revision that's outdated, or was set aside, never counts as current again.
  claim every method {
    every language: Language {
      every number in 1..=(old self).side(language).history.size {
        if @side(language).has_current_meaning(number) {
          (old self).side(language).has_current_meaning(number)
        }
      }
    }
  }

  // Only proofreading passes a meaning as proofread.
  claim every method except [proofread] {
    every language: Language {
      if @side(language).is_proofread {
        (old self).side(language).is_proofread
          and @side(language).meaning_since == (old self).side(language).meaning_since
      }
    }
  }

pub fn Paragraph.draft(language: Language, take text: Wording) -> Paragraph {
  claim result.standing() == :behind(other(language))
  claim not result.sides.cy.is_proofread and not result.sides.en.is_proofread
  claim result.side(language).history is [only]
    and only.text == old text
    and only.origin == :drafted
  claim result.side(other(language)).history.is_empty()

  var sides = Both { cy: Side.blank(), en: Side.blank() }
  sides.at(language).rewrite(text, :drafted, Stamp { own: 1 })
  Paragraph { sides }
}

pub fn Paragraph.side(self, language: Language) -> read Side { @sides.at(language) }

// Whether this side has a change of meaning that the other doesn't reflect.
pub fn Paragraph.is_ahead(self, language: Language) -> Bool {
  @side(language).stamp().own > @side(other(language)).stamp().reflects
}

pub fn Paragraph.standing(self) -> Standing {
  claim (result == :in_step) == are_matched(@sides.cy, @sides.en)

  match (@is_ahead(:cy), @is_ahead(:en)) {
    (false, false) => :in_step
    (true, false) => :behind(:en)
    (false, true) => :behind(:cy)
    (true, true) => :in_conflict
  }
}

// Whether the other side has a change that an editor of revision `base` didn't have.
internal fn Paragraph.misses_other_side(self, language: Language, base: Number) -> Bool {
  @is_ahead(other(language))
    or @side(language).stamp_at(base).reflects < @side(other(language)).stamp().own
}

// Whether it has been removed, and that's not in dispute. The removal may still need proofreading.
pub fn Paragraph.is_gone(self) -> Bool {
  claim result
    == (@standing() != :in_conflict and any language: Language {
      @standing() != :behind(language) and @side(language).is_removed()
    })

  claim if result {
    any language: Language {
      @side(language).is_removed() and removal_has_seen(@side(language), @side(other(language)))
    }
  }

  match @standing() {
    :in_step => @sides.cy.is_removed() or @sides.en.is_removed()
    :behind(language) => @side(other(language)).is_removed()
    :in_conflict => false
  }
}

// The text in both languages, if it's fit to publish and isn't gone.
pub fn Paragraph.fit_texts(self) -> Both<Wording>? {
  claim (result is not none) == (@is_fit() and not @is_gone())
  claim if result is some(texts) {
    @sides.cy.text() == texts.cy and @sides.en.text() == texts.en
  }

  if not @is_fit() { return none }
  Both { cy: try @sides.cy.text(), en: try @sides.en.text() }
}

pub fn Paragraph.is_fit(self) -> Bool {
  // Each side has just the changes that the other has, and has been proofread. If the paragraph is
  // gone, that isn't asked of a side that's behind.
  claim result == every language: Language {
    @is_gone() and @standing() == :behind(language)
      or @side(language).is_proofread
        and @side(language).stamp().reflects == @side(other(language)).stamp().own
  }

  // Nothing is published unless a translator or a reconciler has seen its latest meaning.
  claim if result and not @is_gone() { are_matched(@sides.cy, @sides.en) }

  match @standing() {
    :in_step => @sides.cy.is_proofread and @sides.en.is_proofread
    :behind(language) => @side(other(language)).is_removed() and @side(other(language)).is_proofread
    :in_conflict => false
  }
}

// Something that's left to do, with the revisions to do it on.
pub type Job =
  | translate(from: Language, source: Number)
  | proofread(Language, Number)
  | reconcile(Both<Number>)

// What can be done now. A text that's about to be replaced isn't worth proofreading, and a
// removal needs no translation.
pub fn Paragraph.jobs(self) -> List<Job> {
  claim result.is_empty() == @is_fit()

  // Each job is listed just when it's needed, and names the current revisions.
  claim every job: Job {
    result.has(job) == match job {
      :translate(from, number) =>
        @standing() == :behind(other(from)) and not @is_gone() and number == @side(from).current
      :proofread(language, number) => not @is_ahead(other(language))
        and not @side(language).is_proofread
        and number == @side(language).current
      :reconcile(numbers) => @standing() == :in_conflict
        and numbers.cy == @sides.cy.current
        and numbers.en == @sides.en.current
    }
  }

  match @standing() {
    :in_step => @proofreading(:cy) + @proofreading(:en)
    :behind(language) => {
      from = other(language)
      if @side(from).is_removed() { return @proofreading(from) }
      @proofreading(from) + [Job.translate(from, @side(from).current)]
    }
    :in_conflict => [:reconcile(Both { cy: @sides.cy.current, en: @sides.en.current })]
  }
}

fn Paragraph.proofreading(self, language: Language) -> List<Job> {
  if @side(language).is_proofread { [] } else { [:proofread(language, @side(language).current)] }
}

// Records an edit of revision `base`. A change of meaning may start from 0, the blank page, or
// from a removal.
pub fn Paragraph.revise(
  edit self,
  language: Language,
  base: Number,
  mark: Mark,
  take text: Wording,
) -> Outcome fails NoSuchRevision | BadRemoval {
  claim succeeds
    == if mark == :cosmetic {
      (old self).has_text(language, base)
    } else {
      base <= (old self).side(language).history.size
    }

  claim if fails { self == old self }
  claim if succeeds and result is :set_aside(_) { @stands_as(old self) }
  claim if succeeds and (mark == :meaning or result is not :set_aside(_)) {
    reports_loss(result, (old self).side(language), base)
  }

  claim if succeeds and mark == :meaning {
    @has_changed(old self, language, base, old text, :edited(:meaning, base))
  }

  // A cosmetic edit is recorded, and makes no work and clears none.
  claim if succeeds and mark == :cosmetic {
    @side(language).has_added(
      (old self).side(language),
      old text,
      :edited(mark, base),
      result is :set_aside(_),
    )
      and @side(language).is_proofread == (old self).side(language).is_proofread
      and @side(other(language)) == (old self).side(other(language))
      and @standing() == (old self).standing()
  }

  // A cosmetic edit of an outdated revision leaves the text alone. Any other is used.
  claim if succeeds and mark == :cosmetic {
    if (old self).side(language).has_current_meaning(base) {
      result is not :set_aside(_) and @side(language).text() == old text
    } else {
      result == :set_aside(:outdated) and @side(language).text() == (old self).side(language).text()
    }
  }

  if mark == :cosmetic {
    @check_has_text(language, base)
  } else if base != 0 {
    @check_exists(language, base)
  }

  edit edited = @sides.at(language)
  match mark {
    :meaning => change_meaning(edit edited, base, text, :edited(mark, base))
    :cosmetic if edited.has_current_meaning(base) => {
      outcome = outcome_of_editing(edited, base)
      edited.touch_up(text, base)
      outcome
    }
    // Otherwise, mending a typo in an old text would bring back its meaning unnoticed.
    :cosmetic => {
      edited.set_aside(text, :edited(mark, base), edited.stamp_at(base))
      :set_aside(:outdated)
    }
  }
}

// Records a change of meaning to revision `base` that leaves no text. A merge names the paragraph
// that it goes `into`.
pub fn Paragraph.remove(edit self, language: Language, base: Number, into: Name? = none) -> Outcome
    fails NoSuchRevision | BadRemoval {
  claim succeeds == (old self).has_text(language, base)
  claim if fails { self == old self }
  claim if succeeds { reports_loss(result, (old self).side(language), base) }
  claim if succeeds {
    how: Origin = if into is some(name) { :absorbed(base, Box.of(name)) } else { :removed(base) }
    @has_changed(old self, language, base, none, how)
  }

  @check_has_text(language, base)
  origin: Origin = if into is some(name) { :absorbed(base, Box.of(name)) } else { :removed(base) }
  change_meaning(edit @sides.at(language), base, none, origin)
}

// Records a merge's text, as a change of meaning. The notice sees to the paragraph that it absorbs.
pub fn Paragraph.absorb(edit self, merged: Merged) -> Outcome fails NoSuchRevision | BadRemoval {
  claim succeeds == (merged.revision == 0 or (old self).has_text(merged.language, merged.revision))
  claim if fails { self == old self }
  claim if succeeds {
    reports_loss(result, (old self).side(merged.language), merged.revision)
  }

  claim if succeeds {
    how = Origin.merged(merged.revision, Box.of(Source {
      paragraph: merged.absorbs,
      revision: merged.absorbs_revision,
    }))

    @has_changed(old self, merged.language, merged.revision, merged.text, how)
  }

  if merged.revision != 0 { @check_has_text(merged.language, merged.revision) }

  origin = Origin.merged(merged.revision, Box.of(Source {
    paragraph: merged.absorbs,
    revision: merged.absorbs_revision,
  }))

  @absorbed.push_unique(merged.absorbs)
  change_meaning(edit @sides.at(merged.language), merged.revision, merged.text, origin)
}

// Records that revision `base` was split in two. This paragraph keeps the first half, and the one
// that's returned has the second. Each says less than the other language's text, so both are
// changes of meaning.
pub fn Paragraph.split(
  edit self,
  language: Language,
  base: Number,
  take first: Wording,
  take second: Wording,
) -> (Outcome, Paragraph) fails NoSuchRevision | BadRemoval {
  claim succeeds == (old self).has_text(language, base)
  claim if fails { self == old self }
  claim if succeeds { reports_loss(result.0, (old self).side(language), base) }
  claim if succeeds {
    @has_changed(old self, language, base, old first, :first_half(base))
  }

  // The second half is recorded as what it is, and needs the same work as the first.
  claim if succeeds {
    result.1.side(language).history is [only]
      and only.text == old second
      and only.origin == :second_half
      and result.1.standing() == @standing()
      and not result.1.sides.cy.is_proofread
      and not result.1.sides.en.is_proofread
  }

  claim if succeeds and @standing() == :in_conflict {
    result.1.side(other(language)).history is [only]
      and only.text == @side(other(language)).text()
      and only.origin == :unsplit
  }

  claim if succeeds and @standing() != :in_conflict {
    result.1.side(other(language)).history.is_empty()
  }

  @check_has_text(language, base)

  outcome = change_meaning(edit @sides.at(language), base, first, :first_half(base))
  var sides = Both { cy: Side.blank(), en: Side.blank() }
  sides.at(language).rewrite(second, :second_half, Stamp { own: 1 })

  // The other side's change may belong to either half, so both have to be reconciled with it.
  if @is_ahead(other(language)) {
    sides.at(other(language)).rewrite(@side(other(language)).text(), :unsplit, Stamp { own: 1 })
  }

  (outcome, Paragraph { sides })
}

// Records a late change to a paragraph that this one is related to by splits. Whoever made it saw
// neither side of this one, so it's a conflict. Returns the revision that it replaces.
pub fn Paragraph.receive(
  edit self,
  language: Language,
  take text: Wording?,
  origin: Origin,
) -> Number? {
  proved require origin is :unsplit | :second_half
  proved require @side(other(language)).stamp().own > 0

  claim @has_received(old self, language, old text, origin)
  claim (result else 0) == (old self).side(language).current and result != 0

  edit changed = @sides.at(language)
  replaced = changed.current
  changed.rewrite(text, origin, Stamp { own: changed.next_number() })
  if replaced == 0 { none } else { replaced }
}

fn change_meaning(
  edit changed: Side,
  base: Number,
  take text: Wording?,
  origin: Origin,
) -> Outcome {
  proved require origin is not :edited(:cosmetic, _)
  proved require origin.edit_base() == base or origin == :first_half(base)
  proved require base <= changed.history.size

  outcome = outcome_of_editing(changed, base)

  // An edit of an old revision lacks whatever has been translated into this side since.
  reflects = min(changed.stamp_at(base).reflects, changed.stamp().reflects)
  changed.rewrite(text, origin, Stamp { own: changed.next_number(), reflects })
  outcome
}

// What's lost if work that started from revision `base` becomes current.
fn outcome_of_editing(edited: Side, base: Number) -> Outcome {
  if edited.current == 0 or edited.current == base { return :applied }
  :overwrote(if edited.has_current_meaning(base) { edited.current } else { edited.meaning_since })
}

// Records a translation of revision `source` of the language `from`. One of an outdated revision is
// still progress if it's newer than the last, but it leaves its side behind.
pub fn Paragraph.translate(edit self, from: Language, source: Number, take text: Wording) -> Outcome
    fails NoSuchRevision | BadRemoval {
  claim succeeds == @has_text(from, source)
  claim if fails { self == old self }
  claim if succeeds and result != :applied { result is :set_aside(_) and @stands_as(old self) }
  claim if succeeds and (old self).standing() == :in_conflict { result == :set_aside(:in_conflict) }
  claim @side(from) == (old self).side(from)
  claim if @side(other(from)).current != (old self).side(other(from)).current {
    not @side(other(from)).is_proofread
  }

  // It's recorded as a translation of the revision that it was made from.
  claim if succeeds {
    @side(other(from))
      .has_added((old self).side(other(from)), old text, :translated(source), result != :applied)
  }

  // Translating an outdated revision never clears a newer change.
  claim if (old self).is_ahead(from) and not @side(from).has_current_meaning(source) {
    @is_ahead(from)
  }

  // No translation overwrites an untranslated change, or takes its side back to an older meaning.
  claim if (old self).is_ahead(other(from)) {
    @is_ahead(other(from)) and @side(other(from)).text() == (old self).side(other(from)).text()
  }

  claim @side(other(from)).stamp().own == (old self).side(other(from)).stamp().own
  claim @side(other(from)).stamp().reflects >= (old self).side(other(from)).stamp().reflects

  // Nor does it replace a translation of a later revision, whatever cosmetic edits that has had.
  claim if meaning_origin((old self).side(other(from))) is some(:translated(later))
      and later > source {
    @stands_as(old self) and if succeeds { result is :set_aside(_) }
  }

  // An up-to-date translation does clear the work.
  claim if (old self).standing() == :behind(other(from))
      and not (old self).is_gone()
      and @side(from).has_current_meaning(source) {
    succeeds and @standing() == :in_step and @side(other(from)).text() == old text
  }

  @check_has_text(from, source)

  carried = @side(from).stamp_at(source)
  stamp = Stamp { own: carried.reflects, reflects: carried.own }
  if @objection_to_translation(from, source) is some(reason) {
    @sides.at(other(from)).set_aside(text, :translated(source), stamp)
    return :set_aside(reason)
  }

  @sides.at(other(from)).rewrite(text, :translated(source), stamp)
  :applied
}

fn Paragraph.objection_to_translation(self, from: Language, source: Number) -> Reason? {
  carried = @side(from).stamp_at(source)
  target = @side(other(from)).stamp()

  if @standing() == :in_conflict { return :in_conflict }
  if carried.reflects < target.own { return :would_overwrite }
  if @side(from).history[source - 1].is_set_aside { return :outdated }
  if carried.own <= target.reflects and not @side(from).has_current_meaning(source) {
    return :outdated
  }

  // The stamps can't tell these apart if only cosmetic edits lie between the two sources.
  replaced = @side(other(from))
  if replaced.revision(replaced.meaning_since)?.origin is some(:translated(last))
      and last > source {
    return :superseded
  }

  none
}

// Records that a revision passed proofreading, which lasts through cosmetic edits.
pub fn Paragraph.proofread(edit self, language: Language, number: Number) -> Outcome
    fails NoSuchRevision {
  claim succeeds == (1 <= number <= @side(language).history.size)
  claim if fails { self == old self }
  claim if succeeds {
    if @side(language).has_current_meaning(number) {
      result == :applied
    } else {
      result == :set_aside(:outdated) and self == old self
    }
  }

  claim @standing() == (old self).standing()
  claim @side(other(language)) == (old self).side(other(language))
  claim @side(language).history == (old self).side(language).history
  claim @side(language).is_proofread
    == ((old self).side(language).is_proofread or @side(language).has_current_meaning(number))

  @check_exists(language, number)

  if not @side(language).has_current_meaning(number) { return :set_aside(:outdated) }
  @sides.at(language).pass_proofreading()
  :applied
}

// Records that someone compared these two revisions, and agreed a text for each language. Where
// there's no text, the current one stays. With `removes`, they agreed on a removal instead. Either
// way, each side gets a new revision.
pub fn Paragraph.reconcile(
  edit self,
  compared: Both<Number>,
  texts: Both<Wording?>,
  removes: Bool = false,
) -> Outcome fails NoSuchRevision | BadRemoval {
  claim succeeds == every language: Language {
    1 <= compared.at(language) <= (old self).side(language).history.size
      and if texts.at(language) is none {
        removes or (old self).has_text(language, compared.at(language))
      } else {
        not removes
      }
  }

  claim if fails { self == old self }
  claim if succeeds {
    (result == :applied) == (@standing() != (old self).standing())
  }

  claim if succeeds and result != :applied { result is :set_aside(_) and @stands_as(old self) }

  claim if @standing() != (old self).standing() {
    not @sides.cy.is_proofread and not @sides.en.is_proofread
  }

  // It settles a conflict if, and only if, it has seen the latest meaning on both sides.
  spec has_seen_both = (old @sides).cy.has_current_meaning(compared.cy)
    and (old @sides).en.has_current_meaning(compared.en)
  claim @standing()
    == if succeeds and (old self).standing() == :in_conflict and has_seen_both {
      :in_step
    } else {
      (old self).standing()
    }

  // Each side records the revision of the other that it was compared with.
  claim if succeeds {
    every language: Language {
      was = (old self).side(language)
      named = compared.at(language)
      kept = if was.has_current_meaning(named) { was.current } else { named }
      text = if removes { none } else { texts.at(language) else was.history[kept - 1].text }
      origin = Origin.reconciled(compared.at(other(language)))
      @side(language).has_added(was, text, origin, result != :applied)
    }
  }

  // One that takes effect leaves the paragraph gone just when it says so.
  claim if succeeds and result == :applied {
    every language: Language { @side(language).is_removed() == removes }
  }

  // One that's set aside agrees nothing, so each side has just the changes that it had before.
  claim if succeeds and result != :applied {
    every language: Language {
      was = (old self).side(language)
      @side(language).stamp_at(was.history.size + 1) == was.stamp_at(compared.at(language))
    }
  }

  @check_exists(:cy, compared.cy)
  @check_exists(:en, compared.en)

  if removes and (texts.cy is not none or texts.en is not none) { fail BadRemoval.with_text }

  welsh: Wording? = if removes { none } else { texts.cy else @kept_text(:cy, compared.cy) }
  english: Wording? = if removes { none } else { texts.en else @kept_text(:en, compared.en) }
  if @objection_to_reconciliation(compared) is some(reason) {
    @sides.cy.set_aside(welsh, :reconciled(compared.en), @sides.cy.stamp_at(compared.cy))
    @sides.en.set_aside(english, :reconciled(compared.cy), @sides.en.stamp_at(compared.en))
    return :set_aside(reason)
  }

  // The agreed meaning is a change on both sides, so work that began before it can't undo it.
  cy = @sides.cy.next_number()
  en = @sides.en.next_number()
  @sides.cy.rewrite(welsh, :reconciled(compared.en), Stamp { own: cy, reflects: en })
  @sides.en.rewrite(english, :reconciled(compared.cy), Stamp { own: en, reflects: cy })
  :applied
}

// The text that was compared, with any cosmetic edits that it has had since.
fn Paragraph.kept_text(self, language: Language, compared: Number) -> Wording {
  kept = @side(language)
  number = if kept.has_current_meaning(compared) { kept.current } else { compared }
  kept.history[number - 1].text else fail BadRemoval.kept(language, compared)
}

fn Paragraph.objection_to_reconciliation(self, compared: Both<Number>) -> Reason? {
  if @standing() != :in_conflict { return :not_in_conflict }
  if not @sides.cy.has_current_meaning(compared.cy) { return :outdated }
  if not @sides.en.has_current_meaning(compared.en) { return :outdated }
  none
}

// What a copy takes from its source. Only a paragraph that's fit and isn't gone gives one, so its
// texts match and have been proofread.
pub type Excerpt { pub readonly revisions: Both<Number>, pub readonly texts: Both<Wording> }

// What a copy would take, if it's fit to publish and isn't gone. Callers have to ask the notice,
// which also looks at the paragraphs that this one has absorbed.
internal fn Paragraph.excerpt(self) -> Excerpt? {
  claim (result is not none) == (@is_fit() and not @is_gone())
  claim if result is some(taken) {
    every language: Language {
      taken.revisions.at(language) == @side(language).current
        and @side(language).text() == taken.texts.at(language)
    }
  }

  texts = try @fit_texts()
  Excerpt { revisions: Both { cy: @sides.cy.current, en: @sides.en.current }, texts }
}

// A copy of the paragraph with these names. Each side has the other's meaning, as after a
// reconciliation, so neither is the original.
pub fn Paragraph.reuse(notice: Name, paragraph: Name, source: Excerpt) -> Paragraph {
  claim result.is_made_from(notice, paragraph, source)

  var sides = Both { cy: Side.blank(), en: Side.blank() }
  for language in Language.all {
    from = Original { notice, paragraph, revision: source.revisions.at(language) }
    edit side = sides.at(language)
    side.rewrite(source.texts.at(language), :reused(Box.of(from)), Stamp { own: 1, reflects: 1 })
    side.pass_proofreading()
  }

  Paragraph { sides }
}

pub fn Paragraph.revision_counts(self) -> Both<Number> {
  Both { cy: @sides.cy.history.size, en: @sides.en.history.size }
}

// Whether this revision exists, and isn't a removal.
pub fn Paragraph.has_text(self, language: Language, number: Number) -> Bool {
  1 <= number <= @side(language).history.size
    and @side(language).history[number - 1].text is not none
}

fn Paragraph.check_exists(self, language: Language, number: Number) {
  if @side(language).revision(number) is none { fail NoSuchRevision { language, number } }
}

internal fn Paragraph.check_has_text(self, language: Language, number: Number) {
  @check_exists(language, number)
  if @side(language).has_removal_at(number) { fail BadRemoval.named(language, number) }
}
