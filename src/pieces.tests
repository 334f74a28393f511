// Checks late work on a split paragraph by what the texts say, without the rule for what's whole or
// a piece. Each word stands for a sentence, and is spelled alike in both languages.
import ./events { Added, Edited, Event, Moved, Proofread, Reconciled, Removed, Split, Translated }
import ./language { Language, other }
import ./mistakes { BadName }
import ./notice { Notice }
import ./paragraph { Job }
import ./side { Wording }

type Action =
  | split(words: u8)
  | translate(revision: u8)
  | mend(revision: u8)  // a cosmetic edit of a translation
  | move
  | catch_up

data Step { paragraph: u8, action: Action }

// Only the language `original` is split, and nothing changes what a sentence means.
fn worked_on(original: Language, steps: [Step]) -> Notice {
  var notice = Notice.new()
  _ = notice.apply("a", :added(Added { language: original, text: "a b c d e f g h" }))
  _ = notice.apply("a", :translated(Translated {
    from: original,
    revision: 1,
    text: "a b c d e f g h",
  }))

  for step in steps { notice.take_step(original, step) }
  notice
}

fn Notice.take_step(edit self, original: Language, step: Step) {
  name = copy @order[Int(step.paragraph) % @order.size]
  source = copy @paragraphs[name].side(original)
  match step.action {
    :split(choice) => {
      words = written(source.text()).words().list()
      if words.size < 2 { return }
      at = 1 + Int(choice) % (words.size - 1)
      _ = @apply(name, :split(Split {
        language: original,
        revision: source.current,
        first: words[..at].join(" "),
        second: words[at..].join(" "),
        into: words[at],
      }))
    }
    :translate(choice) => {
      (revision, text) = @pick(name, original, choice) else return
      _ = @apply(name, :translated(Translated { from: original, revision, text }))
    }
    :mend(choice) => {
      language = other(original)
      (revision, text) = @pick(name, language, choice) else return
      _ = @apply(name, :edited(Edited { language, revision, change: :cosmetic, text }))
    }
    :move => _ = @apply(name, :moved(Moved {}))
    :catch_up => while @tasks().first() is some(task) { @do_job(task.paragraph, task.job) }
  }
}

fn written(text: Wording?) -> Wording { text else panic("these steps remove nothing") }

// One of a side's revisions, with its text.
fn Notice.pick(self, name: Str, language: Language, choice: u8) -> (Size, Text)? {
  history = @paragraphs[name].side(language).history
  if history.is_empty() { return none }
  index = Int(choice) % history.size
  (index + 1, written(history[index].text))
}

fn Notice.do_job(edit self, name: Str, job: Job) {
  outcome = @apply(name, match job {
    :translate(from, revision) => :translated(Translated {
      from,
      revision,
      text: written(@paragraphs[name].side(from).history[revision - 1].text),
    })
    :proofread(language, revision) => :proofread(Proofread { language, revision })
    :reconcile(revisions) => :reconciled(Reconciled { revisions })
  })

  expect outcome == :applied
}

// After work on the paragraph `named`, any other that has one of these sentences has to be
// reconciled, and the rest are untouched.
fn expect_held_back(was: Notice, now: Notice, named: Str, original: Language, sentences: Str) {
  expect now.order == was.order and now.publishable == was.publishable
  for name, before in was.paragraphs {
    if name == named { continue }
    text = before.side(original).text() else panic("the original has a text")
    if text.words().any(word => sentences.contains(word)) {
      expect now.paragraphs[name].standing() == :in_conflict
    } else {
      expect now.paragraphs[name] == before
    }
  }
}

test "a change or a removal holds back every paragraph that has one of its sentences" (
  original: Language,
  steps: List<Step>,
) {
  was = worked_on(original, steps)
  language = other(original)
  for name in was.order {
    for index, start in was.paragraphs[name].side(language).history {
      change = Edited { language, revision: index + 1, change: :meaning, text: "changed" }
      for event in [Event.edited(change), :removed(Removed { language, revision: index + 1 })] {
        var now = copy was
        _ = now.apply(name, event)
        expect_held_back(was, now, name, original, written(start.text))
      }
    }
  }
}

test "a split into a paragraph that exists holds back that one, and any with one of its sentences" (
  original: Language,
  steps: List<Step>,
) {
  was = worked_on(original, steps)
  language = other(original)
  for name in was.order {
    for index, start in was.paragraphs[name].side(language).history {
      // A paragraph is named after its first sentence.
      for into in was.order.filter(each_name => each_name != name) {
        var now = copy was
        event = Event.split(Split { language, revision: index + 1, first: "1", second: "2", into })

        // No split made "a", and a split of a text that matches the original's is no conflict.
        if into == "a" or start.text == was.paragraphs[name].side(original).text() {
          expect now.apply(name, event) fails BadName.taken(into)
          continue
        }

        _ = now.apply(name, event)
        expect_held_back(was, now, name, original, "{written(start.text)} {into}")
        expect now.paragraphs[name].standing() == :in_conflict
        expect now.paragraphs[into].side(language).text() == "2"
      }
    }
  }
}

// A paragraph that one language's officer has yet to cut into sentences, and their revision of it.
data Uncut { language: Language, sentences: List<Text>, revision: Size }

// Tries every order of the cuts that are left, and returns how many there were.
fn finish_cutting(notice: Notice, left: [Uncut]) -> Int {
  if left.is_empty() {
    expect notice.order.sorted() == ["a", "b", "c", "d"]
    for _, paragraph in notice.paragraphs { expect paragraph.standing() == :in_conflict }
    return 1
  }

  var orders = 0
  for index, uncut in left {
    Uncut { language, sentences, revision } = uncut
    for at in 1..sentences.size {
      var now = copy notice, rest = copy left
      _ = rest.remove(index)
      _ = now.apply(sentences[0], :split(Split {
        language,
        revision,
        first: sentences[..at].join(" "),
        second: sentences[at..].join(" "),
        into: sentences[at],
      }))

      for half in [sentences[..at], sentences[at..]] {
        side = now.paragraphs[half[0]].side(language)
        expect side.text() == half.join(" ")
        if half.size > 1 {
          rest.push(Uncut { language, sentences: half, revision: side.current })
        }
      }

      orders += finish_cutting(now, rest)
    }
  }

  orders
}

test "both languages can be cut into four with the same names, in any order" {
  original = each(Language.all)
  text = "a b c d"
  var notice = Notice.new()
  _ = notice.apply("a", :added(Added { language: original, text }))
  _ = notice.apply(
    "a",
    each(
      Event.translated(Translated { from: original, revision: 1, text }),
      :edited(Edited { language: other(original), revision: 0, change: :meaning, text }),
    ),
  )

  whole =
    Language.all.map(language => Uncut { language, sentences: ["a", "b", "c", "d"], revision: 1 })
  expect finish_cutting(notice, whole) == 720
}
