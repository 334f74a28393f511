import ./events { Edited, Moved, Proofread, Reconciled, Translated }
import ./side { Mark }

fn Notice.record(edit self, name: Name, event: Event) { expect @apply(name, event) == :applied }

fn draft(language: Language, before: Name? = none) -> Event {
  :added(Added { language, text: "draft", before })
}

fn edited(
  language: Language,
  revision: Size,
  change: Mark = :meaning,
  text: Str = "edited",
) -> Event {
  :edited(Edited { language, revision, change, text })
}

fn split(language: Language, into: Name, revision: Size = 1) -> Event {
  :split(Split { language, revision, first: "first {language}", second: "second {language}", into })
}

fn merge(language: Language, revision: Size, absorbs: Name, absorbs_revision: Size = 1) -> Event {
  :merged(Merged { language, revision, text: "both", absorbs, absorbs_revision })
}

// Of an English revision.
fn translation(revision: Size, text: Str = "un dau") -> Event {
  :translated(Translated { from: :en, revision, text })
}

fn proofread(language: Language, revision: Size) -> Event {
  :proofread(Proofread { language, revision })
}

// Translates an English revision, and proofreads both sides.
fn Notice.finish(edit self, name: Name, revision: Size, welsh: Wording) {
  @record(name, translation(revision, welsh))
  for language in Language.all {
    @record(name, proofread(language, @paragraphs[name].side(language).current))
  }
}

fn Notice.welsh(self) -> Text? {
  @publishable.map(pair => pair.map(passage => passage.texts.cy).join(" "))
}

fn drafted(names: [Name]) -> Notice {
  var notice = Notice.new()
  for name in names { notice.record(name, draft(:en)) }
  notice
}

// Welsh 1 of "a" translates English 1, whose second half is then "b".
fn parted() -> Notice {
  var notice = drafted(["a"])
  notice.record("a", translation(1))
  notice.record("a", split(:en, "b"))
  notice
}

test "work is listed in each direction, in the order of the paragraphs" {
  var notice = drafted(["b"])
  notice.record("a", draft(:cy, before: "b"))
  notice.record("b", proofread(:en, 1))
  notice.record("a", proofread(:cy, 1))
  expect notice.tasks() == [
    Task { paragraph: "a", job: :translate(:cy, 1) },
    Task { paragraph: "b", job: :translate(:en, 1) },
  ]
}

test "a paragraph moves up, down and to the end" {
  var notice = drafted(["a", "b", "c"])
  notice.record("c", :moved(Moved { before: "a" }))
  expect notice.order == ["c", "a", "b"]
  notice.record("c", :moved(Moved { before: "b" }))
  expect notice.order == ["a", "c", "b"]
  notice.record("a", :moved(Moved {}))
  expect notice.order == ["c", "b", "a"]
}

test "the second half of a split follows the first" {
  var notice = drafted(["a", "b"])
  notice.record("a", split(:en, "c"))
  expect notice.order == ["a", "c", "b"]
}

test "a refused event changes nothing" {
  var notice = drafted(["a", "b"])
  expect notice.apply("a", draft(:cy)) fails BadName.taken("a")
  expect notice.apply("c", draft(:cy, before: "x")) fails BadName.unknown("x")
  expect notice.apply("a", split(:en, "b")) fails BadName.taken("b")
  expect notice.apply("a", split(:en, "c", revision: 2)) fails NoSuchRevision { .. }
  expect notice.apply("a", :moved(Moved { before: "x" })) fails BadName.unknown("x")
  expect notice.apply("a", :moved(Moved { before: "a" })) fails BadName.before_itself("a")
  expect notice.apply("x", proofread(:en, 1)) fails BadName.unknown("x")

  expect notice == drafted(["a", "b"])
}

test "there's no pair until every paragraph is fit" {
  expect not Notice.new().is_fit()
  var notice = drafted(["a", "b"])
  notice.finish("a", 1, "un")
  expect notice.publishable is none
  notice.finish("b", 1, "dau")
  expect notice.welsh() == "un dau" and notice.is_fit() and notice.tasks() == []
}

test "the latest pair stays whole while the notice changes" {
  var notice = drafted(["a", "b"])
  notice.finish("a", 1, "un")
  notice.finish("b", 1, "dau")
  notice.record("a", edited(:en, 1))
  notice.record("b", edited(:en, 1))
  notice.record("a", :moved(Moved {}))
  notice.finish("a", 2, "tri")
  expect notice.welsh() == "un dau" and not notice.is_fit()
  notice.finish("b", 2, "pedwar")
  expect notice.welsh() == "pedwar tri"
}

test "a move or a cosmetic edit goes straight into the pair" {
  var notice = drafted(["a", "b"])
  notice.finish("a", 1, "un")
  notice.finish("b", 1, "dau")
  notice.record("a", :moved(Moved {}))
  expect notice.welsh() == "dau un"
  notice.record("b", edited(:cy, 1, :cosmetic, "Dau"))
  expect notice.welsh() == "Dau un"
}

test "a cosmetic edit, a new text or a change in the split's language stays in its paragraph" {
  var notice = parted()
  _ = notice.apply("a", each(edited(:cy, 1, :cosmetic), edited(:cy, 0), edited(:en, 1)))
  expect notice.paragraphs["b"] == parted().paragraphs["b"]
}

test "a revision is whole if it translates or edits one from before the split" {
  var notice = parted()
  _ = notice.apply("a", each(translation(1), edited(:cy, 1, :cosmetic), edited(:cy, 1)))
  _ = notice.apply("a", edited(:cy, 2, :cosmetic))
  expect notice.apply("a", edited(:cy, 3)) is :reached([Piece { paragraph: "b", .. }], _)
  expect notice.paragraphs["b"].standing() == :in_conflict
}

test "a change reaches the pieces of just those splits that its revision predates" {
  var notice = parted()
  notice.record("a", translation(2))
  notice.record("a", split(:en, "c", revision: 2))
  expect notice.apply("a", edited(:cy, 2))
    == :reached([Piece { paragraph: "c", replaced: none }], none)
  expect notice.apply("a", edited(:cy, 1)) == :reached(
    [Piece { paragraph: "b", replaced: none }, Piece { paragraph: "c", replaced: 1 }],
    3,
  )
}

test "a piece that was reconciled is held back by the next late change" {
  var notice = parted()
  _ = notice.apply("a", edited(:cy, 1))
  notice.record("b", :reconciled(Reconciled { revisions: Both { cy: 1, en: 1 } }))
  _ = notice.apply("a", edited(:cy, 2))
  expect notice.paragraphs["b"].jobs() == [:reconcile(Both { cy: 3, en: 2 })]
}

test "a late split into a new name makes a paragraph, and reaches the pieces too" {
  var notice = parted()
  expect notice.apply("a", split(:cy, "c"))
    == :reached([Piece { paragraph: "b", replaced: none }], none)
  expect notice.order == ["a", "c", "b"]
  for _, paragraph in notice.paragraphs { expect paragraph.standing() == :in_conflict }
  expect notice.paragraphs[each("b", "c")].side(:cy).text() == "second cy"
}

test "a late split that's refused changes no piece" {
  var notice = parted()
  notice.record("c", draft(:en))
  was = copy notice
  expect notice.apply("a", split(:cy, "a")) fails BadName.taken("a")
  expect notice.apply("a", split(:cy, "c")) fails BadName.taken("c")
  expect notice.apply("a", split(:cy, "b", revision: 2)) fails BadName.taken("b")
  expect notice.apply("a", split(:cy, "d", revision: 2)) fails NoSuchRevision { .. }
  expect notice == was
}

test "a split that made no paragraph has no pieces" {
  var notice = parted()
  _ = notice.apply("a", split(:cy, "b"))
  notice.record("a", edited(:en, 2))
  expect notice.paragraphs["b"].side(:en).text() == "second en"
}

test "a merge is published only once both of its paragraphs are fit" {
  var notice = drafted(["a", "b", "c"])
  for name in ["a", "b", "c"] { notice.finish(name, 1, name) }
  expect notice.apply("c", merge(:en, 1, "a")) == :merged("a", :applied, :applied)
  notice.record("a", proofread(:en, 2))
  expect notice.welsh() == "a b c"
  notice.finish("c", 2, "ac")
  expect notice.welsh() == "b ac" and notice.order == ["a", "b", "c"]
}

test "a merge with a mistake in either step changes nothing" {
  var notice = parted()
  was = copy notice
  expect notice.apply("b", merge(:cy, 1, "a")) fails NoSuchRevision { .. }
  expect notice.apply("a", merge(:cy, 1, "b")) fails BadMerge.nothing_to_absorb("b", :cy, 1)
  expect notice == was
}

test "each step of a merge reaches its own pieces" {
  var notice = parted()
  notice.record("c", draft(:cy))
  held_back = Outcome.reached([Piece { paragraph: "b", replaced: none }], none)
  if each(true, false) {
    expect notice.apply("c", merge(:cy, 1, "a")) == :merged("a", held_back, :applied)
    expect notice.paragraphs["b"].side(:cy).is_removed()
  } else {
    expect notice.apply("a", merge(:cy, 1, "c")) == :merged("c", :applied, held_back)
    expect notice.paragraphs["b"].side(:cy).text() == "both"
  }

  expect notice.paragraphs["b"].standing() == :in_conflict
}

test "paragraphs that have absorbed each other are reused, unless either is in conflict" {
  var notice = drafted(["a", "b"])
  _ = notice.apply("a", merge(:en, 1, "b"))
  _ = notice.apply("b", edited(:en, 2))
  _ = notice.apply("b", merge(:en, 3, "a", 2))
  notice.finish("b", 4, "y ddau")

  reused = Reused { source_notice: "n", source_paragraph: "b" }
  expect notice.excerpt(reused).texts.en == "both"
  _ = notice.apply("a", edited(:cy, 0))
  expect notice.excerpt(reused) fails BadSource(reused, :disputed("a"))
}

test "a split into a relative reaches that and its own pieces, in the order that they were cut" {
  var notice = parted()
  _ = notice.apply("a", split(:cy, "b"))
  _ = notice.apply("a", split(:en, "c", revision: 2))
  _ = notice.apply("b", split(:en, "d"))
  expect notice.apply("b", split(:cy, "c")) == :reached(
    [Piece { paragraph: "c", replaced: 1 }, Piece { paragraph: "d", replaced: 1 }],
    none,
  )
}
