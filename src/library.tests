// Uses the library by its name, and so sees only what another project would.
import instep {
  Added, BadMerge, BadName, BadRemoval, BadSource, Merged, Notice, Proofread, Register, Removed,
  Reused, Task, Translated, parse_entry,
}
import json

test "the examples in the README" {
  var standard = Notice.new()
  _ = standard.apply("contact", :added(Added { language: :cy, text: "Ffoniwch." }))
  _ = standard.apply("contact", :translated(Translated { from: :cy, revision: 1, text: "Call." }))
  _ = standard.apply("contact", :proofread(Proofread { language: :cy, revision: 1 }))
  expect standard.tasks() == [Task { paragraph: "contact", job: :proofread(:en, 1) }]
  expect standard.publishable is none

  _ = standard.apply("contact", :proofread(Proofread { language: :en, revision: 1 }))
  var bins = Notice.new()
  reused = Reused { source_notice: "standard", source_paragraph: "contact" }
  _ = bins.apply("help", :reused(reused), standard.excerpt(reused))
  expect bins.publishable is some([only]) and only.texts.en == "Call."
}

test "a caller can replay a log, and tell its mistakes apart" {
  var register = Register.new()
  line = `{"notice":"bins","paragraph":"day","event":"added","language":"en","text":"Monday."}`
  expect register.apply(parse_entry(line)) == :applied
  expect register.notices["bins"].paragraphs["day"].standing() == :behind(:cy)
  expect register.apply(parse_entry(line)) fails BadName.taken("day")
  expect parse_entry(line.replace("text", "txet")) fails json.Error { .. }
}

test "a caller can merge paragraphs, remove them and see the notice withdrawn" {
  var bins = Notice.new()
  for name in ["day", "time"] {
    _ = bins.apply(name, :added(Added { language: :en, text: name }))
  }

  merged = Merged { language: :en, revision: 1, text: "both", absorbs: "time", absorbs_revision: 1 }
  expect bins.apply("time", :merged(merged)) fails BadMerge.itself("time")
  expect bins.apply("day", :merged(merged)) == :merged("time", :applied, :applied)
  expect bins.paragraphs["time"].is_gone()

  removed = Removed { language: :en, revision: 2 }
  expect bins.apply("time", :removed(removed)) fails BadRemoval.named(:en, 2)
  expect bins.apply("day", :removed(removed)) == :applied
  _ = bins.apply("time", :proofread(Proofread { language: :en, revision: 2 }))
  expect not bins.is_withdrawn()
  _ = bins.apply("day", :proofread(Proofread { language: :en, revision: 3 }))
  expect bins.is_withdrawn() and bins.publishable is some([])
}

test "a caller can reuse a paragraph without a register, once it's fit" {
  var standard = Notice.new(), bins = Notice.new()
  reused = Reused { source_notice: "standard", source_paragraph: "contact" }
  _ = standard.apply("contact", :added(Added { language: :cy, text: "Ffoniwch ni." }))
  _ = standard.apply("contact", :translated(Translated {
    from: :cy,
    revision: 1,
    text: "Phone us.",
  }))

  _ = standard.apply("contact", :proofread(Proofread { language: :cy, revision: 1 }))
  expect standard.excerpt(reused) fails BadSource { flaw: :unfit, .. }

  // The rest of the source's notice needn't be fit.
  _ = standard.apply("contact", :proofread(Proofread { language: :en, revision: 1 }))
  _ = standard.apply("address", :added(Added { language: :en, text: "County Hall." }))
  expect bins.apply("help", :reused(reused)) fails BadSource { flaw: :unknown, .. }
  expect bins.apply("help", :reused(reused), standard.excerpt(reused)) == :applied
  expect bins.publishable is some([only]) and only.texts.en == "Phone us."
}
