import ./events { Edited, Moved, Proofread, Translated }
import ./language { Language }
import ./paragraph { NoSuchRevision }

fn Notice.record(edit self, name: Name, event: Event) { expect @apply(name, event) == :applied }

fn draft(language: Language, before: Name? = none) -> Event {
  :added(Added { language, text: "draft", before })
}

fn split_into(into: Name, revision: Size = 1) -> Event {
  :split(Split { language: :en, revision, first: "one", second: "two", into })
}

fn drafted(names: [Name]) -> Notice {
  var notice = Notice.new()
  for name in names { notice.record(name, draft(:en)) }
  notice
}

test "work is listed in each direction, in the order of the paragraphs" {
  var notice = drafted(["b"])
  notice.record("a", draft(:cy, before: "b"))
  for name in notice.paragraphs.keys() {
    notice.record(name, :proofread(Proofread {
      language: if name == "a" { :cy } else { :en },
      revision: 1,
    }))
  }

  expect notice.tasks() == [
    Task { paragraph: "a", job: :translate(:cy, 1) },
    Task { paragraph: "b", job: :translate(:en, 1) },
  ]
}

test "a paragraph moves up, down and to the end" {
  var notice = drafted(["a", "b", "c"])
  notice.record("c", :moved(Moved { before: "a" }))
  expect notice.order == ["c", "a", "b"]
  notice.record("c", :moved(Moved { before: "b" }))
  expect notice.order == ["a", "c", "b"]
  notice.record("a", :moved(Moved {}))
  expect notice.order == ["c", "b", "a"]
}

test "the second half of a split follows the first" {
  var notice = drafted(["a", "b"])
  notice.record("a", split_into("c"))
  expect notice.order == ["a", "c", "b"]
}

test "a refused event changes nothing" {
  var notice = drafted(["a", "b"])
  expect notice.apply("a", draft(:cy)) fails BadName.taken("a")
  expect notice.apply("c", draft(:cy, before: "x")) fails BadName.unknown("x")
  expect notice.apply("a", split_into("b")) fails BadName.taken("b")
  expect notice.apply("a", split_into("c", revision: 2)) fails NoSuchRevision { .. }
  expect notice.apply("a", :moved(Moved { before: "x" })) fails BadName.unknown("x")
  expect notice.apply("a", :moved(Moved { before: "a" })) fails BadName.before_itself("a")
  expect notice.apply("x", :proofread(Proofread {
    language: :en,
    revision: 1,
  })) fails BadName.unknown("x")

  expect notice == drafted(["a", "b"])
}
