// Uses the library by its name, and so sees only what another project would.
import instep { Added, BadName, Notice, Proofread, Register, Task, Translated, parse_entry }
import json

test "the example in the README" {
  var bins = Notice.new()
  _ = bins.apply("day", :added(Added { language: :cy, text: "Dydd Llun." }))
  _ = bins.apply("day", :translated(Translated { from: :cy, revision: 1, text: "Monday." }))
  _ = bins.apply("day", :proofread(Proofread { language: :cy, revision: 1 }))
  expect bins.tasks() == [Task { paragraph: "day", job: :proofread(:en, 1) }]
  expect bins.publishable is none
}

test "a caller can replay a log, and tell its mistakes apart" {
  var register = Register.new()
  line = `{"notice":"bins","paragraph":"day","event":"added","language":"en","text":"Monday."}`
  expect register.apply(parse_entry(line)) == :applied
  expect register.notices["bins"].paragraphs["day"].standing() == :behind(:cy)
  expect register.apply(parse_entry(line)) fails BadName.taken("day")
  expect parse_entry(line.replace("text", "txet")) fails json.Error { .. }
}
