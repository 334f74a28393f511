// Compares a Notice with a slow model, on generated logs. The model has no stamps. Each revision
// holds the set of changes that its text has in it, and two texts match if their sets are equal.
import ./claims/symmetry { mirrored, swapped }
import ./events {
  Added, Edited, Event, Merged, Moved, Proofread, Reconciled, Removed, Reused, Split, Translated,
}
import ./language { Both, Language, other }
import ./mistakes { BadMerge, BadName, BadRemoval, BadSource, Flaw }
import ./notice { Notice, Passage, Task }
import ./outcomes { Outcome, Piece, Reason }
import ./paragraph { Excerpt, Job }
import ./report
import ./side { Mark }

// Each text in a generated log is unique, so it also names the change that it makes.
data Version {
  text: Text?,  // none in a removal
  story: Text,  // how the history describes it
  changes: Set<Text> = Set(),
  family: Text = "",
  translates: Size = 0,  // which revision, if it's a translation or a cosmetic edit of one
}

// Cosmetic edits stay in one family, and it's a family that's proofread.
data Column { versions: List<Version> = [], current: Size = 0, own_changes: Set<Text> = Set() }

data Row { name: Text, columns: Both<Column> = Both { cy: Column {}, en: Column {} } }

// A split, whose pieces and whole revisions are added to as each one is logged.
data Parting {
  row: Text,
  language: Language,
  earlier: Size,  // how many revisions that language had
  whole: Set<Int>,
  pieces: List<Text>,
}

data Model {
  rows: List<Row> = [],
  partings: List<Parting> = [],
  merges: List<(Text, Text)> = [],  // each row that has absorbed another, and that other
  proofread: Set<Text> = Set(),
  pair: List<Passage>? = none,
}

fn Column.version(self, number: Size) -> Version {
  if number == 0 { Version { text: "", story: "" } } else { @versions[number - 1] }
}

fn Column.now(self) -> Version { @version(@current) }

fn Column.published(self) -> Text { @now().text else panic("a removal is never published") }

fn Column.is_live(self, number: Size) -> Bool {
  @current > 0 and @version(number).family == @now().family
}

fn Column.put(edit self, take version: Version) {
  @versions.push(version)
  @current = @versions.size
}

// What's set aside has no family.
fn Column.shelve(edit self, version: Version, reason: Reason) -> Outcome {
  @versions.push(Version { ..version, story: "{version.story}, set aside", family: "" })
  :set_aside(reason)
}

// The first revision of the current family.
fn Column.family_start(self) -> Size? {
  if @current == 0 { return none }
  @versions.find_where(version => version.family == @now().family).map(index => index + 1)
}

fn Column.warning(self, base: Size) -> Outcome {
  if base == @current { return :applied }
  if @is_live(base) { return :overwrote(@current) }
  if @family_start() is some(number) { :overwrote(number) } else { :applied }
}

fn Column.change(edit self, base: Size, text: Str, story: Str) -> Outcome {
  seen = copy @version(base).changes
  outcome = @warning(base)
  @own_changes.add(text)
  kept = seen.intersection(@now().changes)
  @put(Version { text, story, changes: kept.union(@own_changes), family: text })
  outcome
}

// A change whose text, if it has one, isn't unique.
fn Column.change_as(edit self, id: Str, base: Size, text: Text?, story: Str) -> Outcome {
  outcome = @change(base, id, story)
  @versions[@current - 1].text = text
  outcome
}

fn Column.revise(edit self, done: Edited) -> Outcome {
  if done.change == :meaning {
    story = if done.revision == 0 { "drafted" } else { "change of meaning to {done.revision}" }
    return @change(done.revision, done.text, story)
  }

  story = "cosmetic edit of {done.revision}"
  version = Version { ..@version(done.revision), text: done.text, story }
  if not @is_live(done.revision) { return @shelve(version, :outdated) }
  outcome = @warning(done.revision)
  @put(version)
  outcome
}

fn Row.lacks(self, language: Language) -> Bool {
  not @columns.at(language).now().changes.has_all(@columns.at(other(language)).now().changes)
}

fn Row.is_in_conflict(self) -> Bool { @lacks(:cy) and @lacks(:en) }

fn Row.is_gone(self) -> Bool {
  Language.all.any(language => not @lacks(language) and @columns.at(language).now().text is none)
}

fn Row.translate(edit self, done: Translated) -> Outcome {
  source = @columns.at(done.from).version(done.revision).changes
  is_live = @columns.at(done.from).is_live(done.revision)
  is_shelved = @columns.at(done.from).version(done.revision).family == ""
  is_in_conflict = @is_in_conflict()
  story = "translation of {done.from.title} {done.revision}"
  version = Version {
    text: done.text,
    story,
    changes: source,
    family: done.text,
    translates: done.revision,
  }

  edit target = @columns.at(other(done.from))
  if is_in_conflict { return target.shelve(version, :in_conflict) }
  if not source.has_all(target.own_changes) { return target.shelve(version, :would_overwrite) }

  is_useful = source.has_all(target.now().changes) and (source != target.now().changes or is_live)
  if is_shelved or not is_useful { return target.shelve(version, :outdated) }
  if target.now().translates > done.revision { return target.shelve(version, :superseded) }

  target.put(version)
  :applied
}

fn Row.reconcile(edit self, done: Reconciled, id: Str) -> Outcome {
  was_in_conflict = @is_in_conflict()
  settles = was_in_conflict
    and Language.all.all(language => @columns.at(language).is_live(done.revisions.at(language)))

  var changes = @columns.cy.own_changes.union(@columns.en.own_changes)
  changes.extend(["{id} cy", "{id} en"])
  for language in Language.all {
    edit column = @columns.at(language)
    compared = done.revisions.at(language)
    kept = if column.is_live(compared) { column.now() } else { column.version(compared) }
    story = "reconciled with {other(language).title} {done.revisions.at(other(language))}"
    given = Both { cy: done.cy, en: done.en }.at(language)
    text: Text? = if done.remove { none } else { given else kept.text }
    if settles {
      column.own_changes.add("{id} {language}")
      column.put(Version { text, story, changes, family: "{id} {language}" })
    } else {
      column.versions.push(Version { text, story: "{story}, set aside", changes: kept.changes })
    }
  }

  if settles {
    :applied
  } else {
    :set_aside(if was_in_conflict { :outdated } else { :not_in_conflict })
  }
}

fn Model.at(self, name: Str?) -> Size { @rows.find_where(row => row.name == name) else @rows.size }

fn Model.has_row(self, name: Str) -> Bool { @at(name) < @rows.size }

fn Model.newest(self, name: Str, language: Language) -> Size {
  @rows[@at(name)].columns.at(language).versions.size
}

fn Model.is_removal(self, name: Str, language: Language, number: Size) -> Bool {
  @rows[@at(name)].columns.at(language).version(number).text is none
}

// Whether the event names a removal where it mayn't, or gives one a text.
fn Model.misuses_removal(self, name: Str, event: Event) -> Bool {
  match event {
    :added(_) | :reused(_) | :moved(_) | :proofread(_) => false
    :merged(done) => @is_removal(name, done.language, done.revision)
    :edited(done) => done.change == :cosmetic and @is_removal(name, done.language, done.revision)
    :removed(done) => @is_removal(name, done.language, done.revision)
    :split(done) => @is_removal(name, done.language, done.revision)
    :translated(done) => @is_removal(name, done.from, done.revision)
    :reconciled(done) if done.remove => done.cy is not none or done.en is not none
    :reconciled(done) => done.cy is none and @is_removal(name, :cy, done.revisions.cy)
      or done.en is none and @is_removal(name, :en, done.revisions.en)
  }
}

fn Parting.is_whole(self, name: Str, language: Language, number: Size) -> Bool {
  @row == name and @language != language and @whole.has(number)
}

// The pieces of each split for which this revision is whole, in the order that they were made.
fn Model.pieces(self, name: Str, language: Language, number: Size) -> List<Text> {
  reached = @partings
    .filter(parting => parting.is_whole(name, language, number))
    .flat_map(parting => parting.pieces)
  @partings.map(parting => parting.pieces[0]).filter(piece => reached.has(piece))
}

// The row itself, the one that it was split from, and so on.
fn Model.ancestors(self, name: Str) -> List<Text> {
  made = @partings.first_where(parting => parting.pieces[0] == name) else return [name]
  @ancestors(made.row) + [name]
}

// Whether a split may name a row that exists as its `into`.
fn Model.allows(self, name: Str, split: Split) -> Bool {
  var tried = copy @rows[@at(name)]
  _ = tried.columns.at(split.language).change(split.revision, split.first, "")

  tried.is_in_conflict()
    and split.into != name
    and @ancestors(name).any(common => @ancestors(split.into).has(common))
    and @partings.any(made => made.pieces[0] == split.into and made.language != split.language)
}

fn Model.follow_edit(edit self, name: Str, language: Language, base: Size) {
  number = @newest(name, language) + 1
  for edit parting in @partings {
    if parting.is_whole(name, language, base) { parting.whole.add(number) }
  }
}

// Notes what an event that's about to be applied does to the splits. `change` does so for a removal
// or a merge.
fn Model.follow_splits(edit self, name: Str, event: Event) {
  match event {
    :edited(done) => @follow_edit(name, done.language, done.revision)
    :translated(done) => {
      number = @newest(name, other(done.from)) + 1
      for edit parting in @partings {
        if parting.row == name
            and parting.language == done.from
            and done.revision <= parting.earlier {
          parting.whole.add(number)
        }
      }
    }
    :split(split) => {
      if @has_row(split.into) { return }
      for edit parting in @partings {
        if parting.language == split.language and parting.pieces.has(name) {
          parting.pieces.push(split.into)
        }
      }

      @partings.push(Parting {
        row: name,
        language: split.language,
        earlier: @newest(name, split.language),
        whole: Set.of(List.filled_by(@newest(name, other(split.language)), index => index + 1)),
        pieces: [split.into],
      })
    }
    :added(_)
      | :reused(_)
      | :removed(_)
      | :merged(_)
      | :moved(_)
      | :proofread(_)
      | :reconciled(_) => {}
  }
}

// A text from another row is a change of its own, which has seen nothing here.
fn Column.copy_in(edit self, text: Text?, story: Str, id: Str) {
  _ = @change_as(id, 0, text, story)
}

fn Model.copy_to(
  edit self,
  names: [Text],
  language: Language,
  text: Text?,
  story: Str,
  id: Str,
) -> List<Piece> {
  names.map(name => {
    edit column = @rows[@at(name)].columns.at(language)
    piece = Piece {
      paragraph: name,
      replaced: if column.current > 0 { column.current } else { none },
    }

    column.copy_in(text, story, "{id} {name}")
    piece
  })
}

const copied_whole = "copied whole from before a split"
const second_half = "second half of a split"

// A removal, or one step of a merge.
fn Model.change(
  edit self,
  name: Str,
  language: Language,
  base: Size,
  text: Text?,
  story: Str,
  id: Str,
) -> Outcome {
  @follow_edit(name, language, base)
  outcome = @rows[@at(name)].columns.at(language).change_as(id, base, text, story)
  with_pieces(outcome, @copy_to(@pieces(name, language, base), language, text, copied_whole, id))
}

// The source is one of the model's own rows. Both texts say the same, and count as proofread.
fn Model.reuse(edit self, name: Str, reused: Reused, id: Str) {
  var row = Row { name }
  for language in Language.all {
    source = @rows[@at(reused.source_paragraph)].columns.at(language)
    story = "reused from {language.title} {source.current} of "
      + "{reused.source_notice}/{reused.source_paragraph}"
    family = "{id} {language}"
    changes = Set.of(["{id} cy", "{id} en"])
    row.columns.at(language).own_changes.add(family)
    row.columns.at(language).put(Version { text: source.now().text, story, changes, family })
    @proofread.add(family)
  }

  @rows.insert(@at(reused.before), row)
}

// Why a row can't be reused, if it can't.
fn Model.flaw(self, name: Str) -> Flaw? {
  if @rows[@at(name)].is_gone() { return :gone }
  if @tasks().any(task => task.paragraph == name) { :unfit } else { none }
}

// The rows in conflict that this one has ever absorbed, or that those have, and so on.
fn Model.disputes(self, name: Str) -> List<Text> {
  var found = Set<Text>()
  for _ in @merges {
    for (into, absorbed) in @merges {
      if into == name or found.has(into) { found.add(absorbed) }
    }
  }

  found.keys().filter(absorbed => @rows[@at(absorbed)].is_in_conflict())
}

fn Model.apply(edit self, name: Str, event: Event, id: Str) -> Outcome {
  at = @at(name)
  @follow_splits(name, event)
  var reached = List<Piece>()
  outcome: Outcome = match event {
    :added(added) => {
      var row = Row { name }
      _ = row.columns.at(added.language).change(0, added.text, "drafted")
      @rows.insert(@at(added.before), row)
      :applied
    }
    :reused(reused) => {
      @reuse(name, reused, id)
      :applied
    }
    :moved(moved) => {
      row = @rows.remove(at)
      @rows.insert(@at(moved.before), row)
      :applied
    }
    :edited(edited) => {
      if edited.change == :meaning {
        pieces = @pieces(name, edited.language, edited.revision)
        reached = @copy_to(pieces, edited.language, edited.text, copied_whole, id)
      }

      @rows[at].columns.at(edited.language).revise(edited)
    }
    :split(split) => {
      of_first_half = @rows[at].columns.at(split.language)
        .change(split.revision, split.first, "first half of {split.revision}")
      pieces = @pieces(name, split.language, split.revision)
      is_made = @has_row(split.into)
      given = @partings
        .map(parting => parting.pieces[0])
        .filter(made => pieces.has(made) or is_made and made == split.into)
      reached = @copy_to(given, split.language, split.second, second_half, id)

      var row = Row { name: split.into }
      _ = row.columns.at(split.language).change(0, split.second, second_half)
      if @rows[at].lacks(split.language) {
        whole = @rows[at].columns.at(other(split.language)).now().text
        row.columns.at(other(split.language)).copy_in(whole, copied_whole, "{id} copy")
      }

      if not is_made { @rows.insert(at + 1, row) }
      of_first_half
    }
    :removed(done) =>
      @change(name, done.language, done.revision, none, "removal of {done.revision}", id)
    :merged(done) => {
      @merges.push((name, done.absorbs))
      base = done.absorbs_revision
      story = "merge of {done.revision} and {done.absorbs} {base}"
      removal =
        @change(done.absorbs, done.language, base, none, "merge of {base} into {name}", "{id}a")
      change = @change(name, done.language, done.revision, done.text, story, "{id}b")
      :merged(done.absorbs, removal, change)
    }
    :translated(done) => @rows[at].translate(done)
    :proofread(done) => {
      column = @rows[at].columns.at(done.language)
      if column.is_live(done.revision) {
        @proofread.add(column.now().family)
        :applied
      } else {
        :set_aside(:outdated)
      }
    }
    :reconciled(done) => @rows[at].reconcile(done, id)
  }

  if @tasks().is_empty() {
    @pair = @rows.filter(row => not row.is_gone()).map(row => Passage {
      paragraph: row.name,
      texts: Both { cy: row.columns.cy.published(), en: row.columns.en.published() },
    })
  }

  with_pieces(outcome, reached)
}

fn with_pieces(outcome: Outcome, reached: [Piece]) -> Outcome {
  if reached.is_empty() { return outcome }
  :reached(reached, if outcome is :overwrote(number) { number } else { none })
}

fn Model.tasks(self) -> List<Task> {
  @rows.flat_map(row => {
    var jobs = List<Job>()
    for language in Language.all {
      column = row.columns.at(language)
      if row.lacks(language) { continue }
      if not @proofread.has(column.now().family) { jobs.push(:proofread(language, column.current)) }
      if row.lacks(other(language)) and not row.is_gone() {
        jobs.push(:translate(language, column.current))
      }
    }

    if row.is_in_conflict() {
      jobs.push(:reconcile(Both { cy: row.columns.cy.current, en: row.columns.en.current }))
    }

    jobs.map(job => Task { paragraph: row.name, job })
  })
}

fn Model.history(self) -> Text {
  var lines = ""
  for row in @rows {
    lines.add("{row.name}\n")
    for language in Language.all {
      column = row.columns.at(language)
      state = if @proofread.has(column.now().family) { ", current, proofread" } else { ", current" }
      for index, version in column.versions {
        facts = version.story + if index + 1 == column.current { state } else { "" }
        ending = if version.text is some(text) { ": {text}" } else { "" }
        lines.add("  {language.title} {index + 1} ({facts}){ending}\n")
      }
    }
  }

  lines
}

// How many revisions before the newest.
type Age = Int where 0 <= it <= 3

type Action =
  | add(Language, before: u8)
  | reuse(before: u8)
  | move(before: u8)
  | revise(Language, Age, Mark)
  | remove(Language, Age)
  | merge(Language, Age, absorbs: u8, absorbs_age: Age)
  | split(Language, Age)
  | split_into(Language, Age, existing: u8)
  | translate(Language, Age)
  | proofread(Language, Age)
  | reconcile(Both<Age>, keeps: Both<Bool>)
  | agree_to_remove(Both<Age>, has_text: Language?)
  | do_a_task
  | catch_up  // Random work alone would seldom make a notice fit.

data Step { paragraph: u8, action: Action }

// A notice and its model, beside a notice that gets the same log with the languages swapped.
type Trial {
  notice: Notice = Notice.new(),
  mirror: Notice = Notice.new(),
  model: Model = Model {},
  count: Int = 0,
}

fn Notice.own_source(self, event: Event) -> Excerpt? {
  if event is :reused(reused) { @excerpt(reused) } else { none }
}

fn Notice.refusal(self, reused: Reused) -> Text? {
  _ = @excerpt(reused) catch bad { return "{bad}" }
  none
}

fn Trial.log(edit self, name: Str, event: Event) {
  if @model.misuses_removal(name, event) {
    was = copy @notice
    expect @notice.apply(name, event) fails BadRemoval(_)
    expect @notice == was
    return
  }

  outcome = @model.apply(name, event, "#{@count}")
  expect @notice.apply(name, event, @notice.own_source(event)) == outcome
  expect @mirror.apply(name, mirrored(event), @mirror.own_source(event)) == outcome
  @count += 1

  expect @notice.order == @model.rows.map(row => row.name)
  expect @notice.tasks() == @model.tasks()
  expect @notice.publishable == @model.pair
  expect report.history(@notice) == @model.history()
  expect @mirror.order == @notice.order
  expect @mirror.publishable == @model.pair.map(pair => pair.map(passage => Passage {
    ..passage,
    texts: swapped(passage.texts),
  }))

  for each_name, paragraph in @notice.paragraphs {
    expect @mirror.paragraphs[each_name].sides == swapped(paragraph.sides)
  }
}

fn Trial.do_task(edit self, task: Task) {
  @log(task.paragraph, match task.job {
    :translate(from, revision) => :translated(Translated { from, revision, text: "t{@count}" })
    :proofread(language, revision) => :proofread(Proofread { language, revision })
    :reconcile(revisions) => :reconciled(Reconciled {
      revisions,
      cy: if @model.is_removal(task.paragraph, :cy, revisions.cy) { "t{@count}cy" } else { none },
      en: if @model.is_removal(task.paragraph, :en, revisions.en) { "t{@count}en" } else { none },
    })
  })
}

// No paragraph takes more than three jobs.
fn Trial.catch_up(edit self) {
  for _ in 0..3 * @model.rows.size { @do_task(@notice.tasks().first() else break) }
  expect @notice.is_fit()
}

fn Trial.take_step(edit self, step: Step) {
  row = copy @model.rows[Int(step.paragraph) % @model.rows.size]
  text = "t{@count}"
  event: Event = match step.action {
    :add(language, before) =>
      return @log("p{@count}", :added(Added { language, text, before: @name_or_end(before) }))
    :reuse(before) => {
      reused = Reused {
        source_notice: "n",
        source_paragraph: row.name,
        before: @name_or_end(before),
      }

      if @model.flaw(row.name) is some(flaw) {
        expect @notice.excerpt(reused) fails BadSource { notice: "n", paragraph: row.name, flaw }
        return
      }

      disputes = @model.disputes(row.name)
      if not disputes.is_empty() {
        expect @notice.refusal(reused) is some(message)
          and message.contains("\"n/{row.name}\"")
          and disputes.any(name => message.contains("\"n/{name}\""))
        expect @mirror.refusal(reused) == @notice.refusal(reused)
        return
      }

      return @log("p{@count}", :reused(reused))
    }
    :move(before) => {
      if @name_or_end(before) == row.name { return }
      :moved(Moved { before: @name_or_end(before) })
    }
    :revise(language, age, change) => {
      revision = if change == :meaning {
        row.aged(language, age)
      } else {
        row.written(language, age) else return
      }

      :edited(Edited { language, revision, change, text })
    }
    :remove(language, age) =>
      :removed(Removed { language, revision: row.written(language, age) else return })
    :merge(language, age, choice, absorbs_age) => {
      absorbed = copy @model.rows[Int(choice) % @model.rows.size]
      absorbs_revision = absorbed.aged(language, absorbs_age)
      merge = Event.merged(Merged {
        language,
        revision: row.aged(language, age),
        text,
        absorbs: absorbed.name,
        absorbs_revision,
      })

      if absorbed.name == row.name
          or absorbs_revision == 0
          or @model.is_removal(absorbed.name, language, absorbs_revision) {
        was = copy @notice
        expect @notice.apply(row.name, merge) fails BadMerge(_)
        expect @notice == was
        return
      }

      merge
    }
    :split(language, age) => {
      revision = row.written(language, age) else return
      :split(Split { language, revision, first: text, second: "{text}b", into: "p{@count}" })
    }
    :split_into(language, age, existing) => {
      revision = row.written(language, age) else return
      into = copy @model.rows[Int(existing) % @model.rows.size].name
      split = Split { language, revision, first: text, second: "{text}b", into }
      is_allowed = @model.pieces(row.name, language, revision).has(into)
        or not @model.is_removal(row.name, language, revision) and @model.allows(row.name, split)
      if not is_allowed {
        was = copy @notice
        expect @notice.apply(row.name, :split(split)) fails BadName.taken(into)
        expect @notice == was
        return
      }

      :split(split)
    }
    :translate(from, age) =>
      :translated(Translated { from, revision: row.written(from, age) else return, text })
    :proofread(language, age) =>
      :proofread(Proofread { language, revision: row.written(language, age) else return })
    :reconcile(ages, keeps) => :reconciled(Reconciled {
      revisions: row.both_written(ages) else return,
      cy: if keeps.cy { none } else { "{text}cy" },
      en: if keeps.en { none } else { "{text}en" },
    })
    :agree_to_remove(ages, has_text) => :reconciled(Reconciled {
      revisions: row.both_written(ages) else return,
      cy: if has_text == :cy { text } else { none },
      en: if has_text == :en { text } else { none },
      remove: true,
    })
    :do_a_task => return @do_task(@notice.tasks().last() else return)
    :catch_up => return @catch_up()
  }

  @log(row.name, event)
}

fn Trial.name_or_end(self, choice: u8) -> Text? {
  @model.rows.get(Int(choice) % (@model.rows.size + 1))?.name
}

fn Row.aged(self, language: Language, age: Age) -> Size {
  max(@columns.at(language).versions.size - age, 0)
}

// None if the side has no revisions yet.
fn Row.written(self, language: Language, age: Age) -> Size? {
  if @columns.at(language).versions.is_empty() { none } else { max(@aged(language, age), 1) }
}

fn Row.both_written(self, ages: Both<Age>) -> Both<Size>? {
  Both { cy: try @written(:cy, ages.cy), en: try @written(:en, ages.en) }
}

fn run_trial(first: Language, steps: [Step]) {
  var trial = Trial {}
  trial.log("start", :added(Added { language: first, text: "draft" }))
  for step in steps { trial.take_step(step) }
  trial.catch_up()
}

test "a notice agrees with the model and its mirror, and the listed work makes it fit" (
  first: Language,
  steps: List<Step>,
) {
  run_trial(first, steps)
}

test "so does one paragraph, with all of the work on it" (first: Language, actions: List<Action>) {
  run_trial(first, actions.map(action => Step { paragraph: 0, action }))
}

// Generated logs seldom build on work that was set aside, so this tries all the short ones.
test "so does every log of four edits, translations and reconciliations" {
  set_time_limit(120s)
  var actions: List<Action> = [:reconcile(Both { cy: 0, en: 0 }, Both { cy: true, en: true })]
  for language in Language.all {
    for age in 0..=1 {
      actions.push(:translate(language, age))
      for mark in Mark.all { actions.push(:revise(language, age, mark)) }
    }
  }

  var trial = Trial {}
  trial.log("start", :added(Added { language: :en, text: "draft" }))
  explore(trial, actions.map(action => Step { paragraph: 0, action }), 4)
}

// Nor do they often split the same text in both languages.
test "so does every log of three steps on the two halves of a split" {
  set_time_limit(120s)
  var actions = List<Action>()
  for language in Language.all {
    actions.extend([:split(language, 0), :split_into(language, 0, 1), :split_into(language, 1, 2)])
    actions.extend([:revise(language, 0, :meaning), :revise(language, 1, :meaning)])
    actions.push(:translate(language, 1))
  }

  var trial = Trial {}, steps = List<Step>()
  trial.log("start", :added(Added { language: :en, text: "draft" }))
  trial.take_step(Step { paragraph: 0, action: :translate(:en, 0) })
  trial.take_step(Step { paragraph: 0, action: :split(:en, 0) })
  for action in actions {
    steps.extend([Step { paragraph: 0, action }, Step { paragraph: 1, action }])
  }

  explore(trial, steps, 3)
}

// Each language has made paragraphs of its own, and one paragraph is related to none of them.
test "so does every split into a paragraph that exists, after any step among several pieces" {
  set_time_limit(120s)
  var trial = Trial {}, steps = List<Step>(), splits = List<Step>()
  trial.log("start", :added(Added { language: :en, text: "draft" }))
  trial.log("apart", :added(Added { language: :en, text: "apart" }))
  for (paragraph, action) in [
    (u8(1), Action.split(:en, 0)),
    (0, :translate(:en, 0)),
    (0, :split(:en, 0)),
    (1, :split(:en, 0)),
    (0, :catch_up),
    (1, :split(:cy, 0)),
  ] {
    trial.take_step(Step { paragraph, action })
  }

  for paragraph in u8(0)..6 {
    for language in Language.all {
      for age in 0..=3 {
        steps.push(Step { paragraph, action: :revise(language, age, :meaning) })
      }

      steps.push(Step { paragraph, action: :remove(language, 0) })
      for into in u8(0)..6 {
        for age in 0..=1 {
          splits.push(Step { paragraph, action: :split_into(language, age, into) })
        }
      }
    }
  }

  for step in steps {
    var next = copy trial
    next.take_step(step)
    explore(next, splits, 1)
  }
}

test "so does every log of four steps that may remove a paragraph or bring it back" {
  set_time_limit(120s)
  var actions: List<Action> = [
    :reconcile(Both { cy: 0, en: 0 }, Both { cy: false, en: false }),
    :agree_to_remove(Both { cy: 0, en: 0 }, none),
  ]
  for language in Language.all {
    actions.extend([:remove(language, 0), :remove(language, 1), :revise(language, 0, :meaning)])
    actions.extend([:translate(language, 1), :proofread(language, 0)])
  }

  var trial = Trial {}
  trial.log("start", :added(Added { language: :en, text: "draft" }))
  trial.take_step(Step { paragraph: 0, action: :translate(:en, 0) })
  explore(trial, actions.map(action => Step { paragraph: 0, action }), 4)
}

// A step of a merge may reach the merge's other paragraph, as one of its pieces.
test "so does every log of three steps that may merge the pieces of a split" {
  set_time_limit(120s)
  var trial = Trial {}, steps = List<Step>()
  trial.log("start", :added(Added { language: :en, text: "draft" }))
  trial.take_step(Step { paragraph: 0, action: :translate(:en, 0) })
  for paragraph in [u8(0), 1] { trial.take_step(Step { paragraph, action: :split(:en, 0) }) }
  trial.take_step(Step { paragraph: 1, action: :translate(:en, 0) })

  for (paragraph, absorbs) in [(u8(0), u8(1)), (1, 0), (1, 2)] {
    steps.push(Step { paragraph, action: :revise(:cy, 0, :meaning) })
    for language in Language.all {
      steps.push(Step { paragraph, action: :merge(language, 0, absorbs, 0) })
      steps.push(Step { paragraph, action: :merge(language, 1, absorbs, 1) })
    }
  }

  steps.push(Step { paragraph: 0, action: :catch_up })
  explore(trial, steps, 3)
}

// The source is a piece of a split, and the copy follows it.
test "so does every log of three steps on a copy and its source" {
  set_time_limit(120s)
  var trial = Trial {}, steps = List<Step>()
  trial.log("start", :added(Added { language: :en, text: "draft" }))
  for action in [Action.translate(:en, 0), :split(:en, 0), :catch_up] {
    trial.take_step(Step { paragraph: 0, action })
  }

  trial.take_step(Step { paragraph: 1, action: :reuse(2) })
  expect trial.notice.order.size == 3

  for action in [Action.reuse(0), :merge(:cy, 0, 1, 0), :merge(:cy, 0, 0, 1), :remove(:en, 0)] {
    steps.push(Step { paragraph: 2, action })
  }

  for language in Language.all {
    for action in [
      Action.split(language, 0),
      :translate(language, 0),
      :revise(language, 1, :meaning),
    ] {
      steps.push(Step { paragraph: 2, action })
    }
  }

  steps.push(Step { paragraph: 0, action: :revise(:cy, 1, :meaning) })
  steps.push(Step { paragraph: 1, action: :revise(:en, 0, :cosmetic) })
  steps.push(Step { paragraph: 1, action: :reuse(0) })
  steps.push(Step { paragraph: 0, action: :catch_up })
  explore(trial, steps, 3)
}

test "so does a copy, with all of the work on it" (first: Language, actions: List<Action>) {
  run_trial(first, ([Action.catch_up, :reuse(0)] + actions).map(action => Step {
    paragraph: 0,
    action,
  }))
}

type Mishap = merge(Language, Age, absorbs: u8, absorbs_age: Age) | change(Language, Age) | catch_up

// Random work seldom leaves one paragraph fit while another is in conflict.
test "so does a reuse of each paragraph, after merges and late changes among five" (
  mishaps: List<(u8, Mishap)>,
) {
  var trial = Trial {}
  for name in ["a", "b", "c", "d", "e"] {
    trial.log(name, :added(Added { language: :en, text: name }))
  }

  trial.catch_up()
  for (paragraph, mishap) in mishaps {
    trial.take_step(Step {
      paragraph,
      action: match mishap {
        :merge(language, age, absorbs, absorbs_age) => :merge(language, age, absorbs, absorbs_age)
        :change(language, age) => :revise(language, age, :meaning)
        :catch_up => :catch_up
      },
    })
  }

  // All but one of the conflicts are settled, and each has its turn.
  for left in trial.model.rows.filter(row => row.is_in_conflict()) {
    var rest = copy trial
    while rest.notice.tasks().first_where(task => task.paragraph != left.name) is some(task) {
      rest.do_task(task)
    }

    for paragraph in u8(0)..5 {
      rest.take_step(Step { paragraph, action: :reuse(u8(rest.model.rows.size)) })
    }
  }
}

fn explore(trial: Trial, steps: [Step], depth: Int) {
  if depth == 0 { return }
  for step in steps {
    var next = copy trial
    next.take_step(step)
    explore(next, steps, depth - 1)
  }
}
