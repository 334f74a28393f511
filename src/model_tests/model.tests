// A slow model of a notice, which shares none of the program's rules. It has no stamps. Each
// revision holds the set of changes that its text has in it, and two texts match if their sets are
// equal. trial.tests runs it beside a real notice.
import ../events { Event, Reconciled, Reused, Split, Translated }
import ../language { Both, Language, other }
import ../mistakes { Flaw }
import ../notice { Passage, Task }
import ../outcomes { Outcome, Piece, Reason }
import ../paragraph { Job }

// Each change, and each family, is named by the `id` of the entry that made it. A translation's
// family is named by its text, which is unique in a generated log.
pub data Version {
  text: Text?,  // none in a removal
  story: Text,  // how the history describes it
  changes: Set<Text> = Set(),
  family: Text = "",
  translates: Size = 0,  // which revision, if it's a translation or a cosmetic edit of one
}

// Cosmetic edits stay in one family, and it's a family that's proofread.
pub data Column { versions: List<Version> = [], current: Size = 0, own_changes: Set<Text> = Set() }

pub data Row { name: Text, columns: Both<Column> = Both { cy: Column {}, en: Column {} } }

// A split, whose pieces and whole revisions are added to as each one is logged.
pub data Parting {
  row: Text,
  language: Language,
  earlier: Size,  // how many revisions that language had
  whole: Set<Int>,
  pieces: List<Text>,
}

pub data Model {
  rows: List<Row> = [],
  partings: List<Parting> = [],
  merges: List<(Text, Text)> = [],  // each row that has absorbed another, and that other
  proofread: Set<Text> = Set(),
  pair: List<Passage>? = none,
}

fn Column.version(self, number: Size) -> Version {
  if number == 0 { Version { text: "", story: "" } } else { @versions[number - 1] }
}

fn Column.now(self) -> Version { @version(@current) }

fn Column.published(self) -> Text { @now().text else panic("a removal is never published") }

fn Column.is_live(self, number: Size) -> Bool {
  @current > 0 and @version(number).family == @now().family
}

fn Column.put(edit self, take version: Version) {
  @versions.push(version)
  @current = @versions.size
}

// What's set aside has no family.
fn Column.shelve(edit self, version: Version, reason: Reason) -> Outcome {
  @versions.push(Version { ..version, story: "{version.story}, set aside", family: "" })
  :set_aside(reason)
}

// The first revision of the current family.
fn Column.family_start(self) -> Size? {
  if @current == 0 { return none }
  @versions.find_where(version => version.family == @now().family).map(index => index + 1)
}

fn Column.warning(self, base: Size) -> Outcome {
  if base == @current { return :applied }
  if @is_live(base) { return :overwrote(@current) }
  if @family_start() is some(number) { :overwrote(number) } else { :applied }
}

fn Column.change(edit self, base: Size, text: Text?, story: Str, id: Str) -> Outcome {
  seen = copy @version(base).changes
  outcome = @warning(base)
  @own_changes.add(id)
  kept = seen.intersection(@now().changes)
  @put(Version { text, story, changes: kept.union(@own_changes), family: id })
  outcome
}

// A first draft, or a text from another row, is a change that has seen nothing here.
fn Column.write_afresh(edit self, text: Text?, story: Str, id: Str) {
  _ = @change(0, text, story, id)
}

fn Column.mend(edit self, base: Size, text: Str) -> Outcome {
  version = Version { ..@version(base), text, story: "cosmetic edit of {base}" }
  if not @is_live(base) { return @shelve(version, :outdated) }
  outcome = @warning(base)
  @put(version)
  outcome
}

fn Row.lacks(self, language: Language) -> Bool {
  not @columns.at(language).now().changes.has_all(@columns.at(other(language)).now().changes)
}

pub fn Row.is_in_conflict(self) -> Bool { @lacks(:cy) and @lacks(:en) }

fn Row.is_gone(self) -> Bool {
  Language.all.any(language => not @lacks(language) and @columns.at(language).now().text is none)
}

fn Row.translate(edit self, done: Translated) -> Outcome {
  source = @columns.at(done.from).version(done.revision).changes
  is_live = @columns.at(done.from).is_live(done.revision)
  is_shelved = @columns.at(done.from).version(done.revision).family == ""
  is_in_conflict = @is_in_conflict()
  story = "translation of {done.from.title} {done.revision}"
  version = Version {
    text: done.text,
    story,
    changes: source,
    family: done.text,
    translates: done.revision,
  }

  edit target = @columns.at(other(done.from))
  if is_in_conflict { return target.shelve(version, :in_conflict) }
  if not source.has_all(target.own_changes) { return target.shelve(version, :would_overwrite) }

  is_useful = source.has_all(target.now().changes) and (source != target.now().changes or is_live)
  if is_shelved or not is_useful { return target.shelve(version, :outdated) }
  if target.now().translates > done.revision { return target.shelve(version, :superseded) }

  target.put(version)
  :applied
}

fn Row.reconcile(edit self, done: Reconciled, id: Str) -> Outcome {
  was_in_conflict = @is_in_conflict()
  settles = was_in_conflict
    and Language.all.all(language => @columns.at(language).is_live(done.revisions.at(language)))

  var changes = @columns.cy.own_changes.union(@columns.en.own_changes)
  changes.extend(["{id} cy", "{id} en"])
  for language in Language.all {
    edit column = @columns.at(language)
    compared = done.revisions.at(language)
    kept = if column.is_live(compared) { column.now() } else { column.version(compared) }
    story = "reconciled with {other(language).title} {done.revisions.at(other(language))}"
    given = Both { cy: done.cy, en: done.en }.at(language)
    text: Text? = if done.remove { none } else { given else kept.text }
    if settles {
      column.own_changes.add("{id} {language}")
      column.put(Version { text, story, changes, family: "{id} {language}" })
    } else {
      column.versions.push(Version { text, story: "{story}, set aside", changes: kept.changes })
    }
  }

  if settles {
    :applied
  } else {
    :set_aside(if was_in_conflict { :outdated } else { :not_in_conflict })
  }
}

fn Model.at(self, name: Str?) -> Size { @rows.find_where(row => row.name == name) else @rows.size }

fn Model.has_row(self, name: Str) -> Bool { @at(name) < @rows.size }

fn Model.newest(self, name: Str, language: Language) -> Size {
  @rows[@at(name)].columns.at(language).versions.size
}

pub fn Model.is_removal(self, name: Str, language: Language, number: Size) -> Bool {
  @rows[@at(name)].columns.at(language).version(number).text is none
}

fn Parting.is_whole(self, name: Str, language: Language, number: Size) -> Bool {
  @row == name and @language != language and @whole.has(number)
}

// The pieces of each split for which this revision is whole, in the order that they were made.
fn Model.pieces(self, name: Str, language: Language, number: Size) -> List<Text> {
  reached = @partings
    .filter(parting => parting.is_whole(name, language, number))
    .flat_map(parting => parting.pieces)
  @partings.map(parting => parting.pieces[0]).filter(piece => reached.has(piece))
}

// The row itself, the one that it was split from, and so on.
fn Model.ancestors(self, name: Str) -> List<Text> {
  made = @partings.first_where(parting => parting.pieces[0] == name) else return [name]
  @ancestors(made.row) + [name]
}

// Whether a split may name a row that exists as its `into`.
fn Model.allows(self, name: Str, split: Split) -> Bool {
  if @pieces(name, split.language, split.revision).has(split.into) { return true }
  if @is_removal(name, split.language, split.revision) { return false }

  var tried = copy @rows[@at(name)]
  _ = tried.columns.at(split.language).change(split.revision, split.first, "", "tried")

  tried.is_in_conflict()
    and split.into != name
    and @ancestors(name).any(common => @ancestors(split.into).has(common))
    and @partings.any(made => made.pieces[0] == split.into and made.language != split.language)
}

// Whether the event names a removal where it mayn't, or gives one a text.
fn Model.misuses_removal(self, name: Str, event: Event) -> Bool {
  match event {
    :added(_) | :reused(_) | :moved(_) | :proofread(_) => false
    :merged(done) => @is_removal(name, done.language, done.revision)
    :edited(done) => done.change == :cosmetic and @is_removal(name, done.language, done.revision)
    :removed(done) => @is_removal(name, done.language, done.revision)
    :split(done) => @is_removal(name, done.language, done.revision)
    :translated(done) => @is_removal(name, done.from, done.revision)
    :reconciled(done) if done.remove => done.cy is not none or done.en is not none
    :reconciled(done) => done.cy is none and @is_removal(name, :cy, done.revisions.cy)
      or done.en is none and @is_removal(name, :en, done.revisions.en)
  }
}

// The mistakes that a trial's steps can make.
pub type Mistake = bad_merge | name_taken(Text) | bad_removal

pub fn Model.mistake(self, name: Str, event: Event) -> Mistake? {
  match event {
    :merged(done)
      if done.absorbs == name
        or done.absorbs_revision == 0
        or @is_removal(done.absorbs, done.language, done.absorbs_revision) => :bad_merge
    :split(split) if @has_row(split.into) and not @allows(name, split) => :name_taken(split.into)
    else => if @misuses_removal(name, event) { :bad_removal } else { none }
  }
}

// The next three keep the partings up to date. Each is called just before its revision is logged.

// An edit of a whole revision is whole, whether it's cosmetic or a change of meaning.
fn Model.follow_edit(edit self, name: Str, language: Language, base: Size) {
  number = @newest(name, language) + 1
  for edit parting in @partings {
    if parting.is_whole(name, language, base) { parting.whole.add(number) }
  }
}

// So is a translation of a revision from before the split.
fn Model.follow_translation(edit self, name: Str, done: Translated) {
  number = @newest(name, other(done.from)) + 1
  for edit parting in @partings {
    if parting.row == name and parting.language == done.from and done.revision <= parting.earlier {
      parting.whole.add(number)
    }
  }
}

// A new half is a piece of its own split, and of each in that language that this row is a piece of.
fn Model.follow_split(edit self, name: Str, split: Split) {
  for edit parting in @partings {
    if parting.language == split.language and parting.pieces.has(name) {
      parting.pieces.push(split.into)
    }
  }

  @partings.push(Parting {
    row: name,
    language: split.language,
    earlier: @newest(name, split.language),
    whole: Set.of(List.filled_by(@newest(name, other(split.language)), index => index + 1)),
    pieces: [split.into],
  })
}

fn Model.copy_to(
  edit self,
  names: [Text],
  language: Language,
  text: Text?,
  story: Str,
  id: Str,
) -> List<Piece> {
  names.map(name => {
    edit column = @rows[@at(name)].columns.at(language)
    piece = Piece {
      paragraph: name,
      replaced: if column.current > 0 { column.current } else { none },
    }

    column.write_afresh(text, story, "{id} {name}")
    piece
  })
}

fn with_pieces(outcome: Outcome, reached: [Piece]) -> Outcome {
  if reached.is_empty() { return outcome }
  :reached(reached, if outcome is :overwrote(number) { number } else { none })
}

const copied_whole = "copied whole from before a split"
const second_half = "second half of a split"

// A change of meaning, whether it's an edit, a removal or one step of a merge.
fn Model.change(
  edit self,
  name: Str,
  language: Language,
  base: Size,
  text: Text?,
  story: Str,
  id: Str,
) -> Outcome {
  @follow_edit(name, language, base)
  outcome = @rows[@at(name)].columns.at(language).change(base, text, story, id)
  with_pieces(outcome, @copy_to(@pieces(name, language, base), language, text, copied_whole, id))
}

fn Model.split(edit self, name: Str, split: Split, id: Str) -> Outcome {
  Split { language, revision, first, second, into } = split
  pieces = @pieces(name, language, revision)
  given =
    @partings.map(parting => parting.pieces[0]).filter(made => pieces.has(made) or made == into)
  is_new = not @has_row(into)
  if is_new { @follow_split(name, split) }

  at = @at(name)
  outcome = @rows[at].columns.at(language).change(revision, first, "first half of {revision}", id)
  if is_new {
    var row = Row { name: into }
    row.columns.at(language).write_afresh(second, second_half, "{id} half")
    if @rows[at].lacks(language) {
      whole = @rows[at].columns.at(other(language)).now().text
      row.columns.at(other(language)).write_afresh(whole, copied_whole, "{id} copy")
    }

    @rows.insert(at + 1, row)
  }

  with_pieces(outcome, @copy_to(given, language, second, second_half, id))
}

// The source is one of the model's own rows. Both texts say the same, and count as proofread.
fn Model.reuse(edit self, name: Str, reused: Reused, id: Str) {
  var row = Row { name }
  for language in Language.all {
    source = @rows[@at(reused.source_paragraph)].columns.at(language)
    story = "reused from {language.title} {source.current} of "
      + "{reused.source_notice}/{reused.source_paragraph}"
    family = "{id} {language}"
    changes = Set.of(["{id} cy", "{id} en"])
    row.columns.at(language).own_changes.add(family)
    row.columns.at(language).put(Version { text: source.now().text, story, changes, family })
    @proofread.add(family)
  }

  @rows.insert(@at(reused.before), row)
}

// Why a row can't be reused, if it can't.
pub fn Model.flaw(self, name: Str) -> Flaw? {
  if @rows[@at(name)].is_gone() { return :gone }
  if @tasks().any(task => task.paragraph == name) { :unfit } else { none }
}

// The rows in conflict that this one has ever absorbed, or that those have, and so on.
pub fn Model.disputes(self, name: Str) -> List<Text> {
  var found = Set<Text>()
  for _ in @merges {
    for (into, absorbed) in @merges {
      if into == name or found.has(into) { found.add(absorbed) }
    }
  }

  found.keys().filter(absorbed => @rows[@at(absorbed)].is_in_conflict())
}

pub fn Model.apply(edit self, name: Str, event: Event, id: Str) -> Outcome {
  at = @at(name)
  outcome: Outcome = match event {
    :added(added) => {
      var row = Row { name }
      row.columns.at(added.language).write_afresh(added.text, "drafted", id)
      @rows.insert(@at(added.before), row)
      :applied
    }
    :reused(reused) => {
      @reuse(name, reused, id)
      :applied
    }
    :moved(moved) => {
      row = @rows.remove(at)
      @rows.insert(@at(moved.before), row)
      :applied
    }
    :edited(done) if done.change == :cosmetic => {
      @follow_edit(name, done.language, done.revision)
      @rows[at].columns.at(done.language).mend(done.revision, done.text)
    }
    :edited(done) => {
      story = if done.revision == 0 { "drafted" } else { "change of meaning to {done.revision}" }
      @change(name, done.language, done.revision, done.text, story, id)
    }
    :split(split) => @split(name, split, id)
    :removed(done) =>
      @change(name, done.language, done.revision, none, "removal of {done.revision}", id)
    :merged(done) => {
      @merges.push((name, done.absorbs))
      base = done.absorbs_revision
      story = "merge of {done.revision} and {done.absorbs} {base}"
      removal =
        @change(done.absorbs, done.language, base, none, "merge of {base} into {name}", "{id}a")
      change = @change(name, done.language, done.revision, done.text, story, "{id}b")
      :merged(done.absorbs, removal, change)
    }
    :translated(done) => {
      @follow_translation(name, done)
      @rows[at].translate(done)
    }
    :proofread(done) => {
      column = @rows[at].columns.at(done.language)
      if column.is_live(done.revision) {
        @proofread.add(column.now().family)
        :applied
      } else {
        :set_aside(:outdated)
      }
    }
    :reconciled(done) => @rows[at].reconcile(done, id)
  }

  if @tasks().is_empty() {
    @pair = @rows.filter(row => not row.is_gone()).map(row => Passage {
      paragraph: row.name,
      texts: Both { cy: row.columns.cy.published(), en: row.columns.en.published() },
    })
  }

  outcome
}

pub fn Model.tasks(self) -> List<Task> {
  @rows.flat_map(row => {
    var jobs = List<Job>()
    for language in Language.all {
      column = row.columns.at(language)
      if row.lacks(language) { continue }
      if not @proofread.has(column.now().family) { jobs.push(:proofread(language, column.current)) }
      if row.lacks(other(language)) and not row.is_gone() {
        jobs.push(:translate(language, column.current))
      }
    }

    if row.is_in_conflict() {
      jobs.push(:reconcile(Both { cy: row.columns.cy.current, en: row.columns.en.current }))
    }

    jobs.map(job => Task { paragraph: row.name, job })
  })
}

pub fn Model.history(self) -> Text {
  var lines = ""
  for row in @rows {
    lines.add("{row.name}\n")
    for language in Language.all {
      column = row.columns.at(language)
      state = if @proofread.has(column.now().family) { ", current, proofread" } else { ", current" }
      for index, version in column.versions {
        facts = version.story + if index + 1 == column.current { state } else { "" }
        ending = if version.text is some(text) { ": {text}" } else { "" }
        lines.add("  {language.title} {index + 1} ({facts}){ending}\n")
      }
    }
  }

  lines
}
