// Reusing a paragraph, through the command.
import server/scenarios { CommandResult, run_command }
import ../main { with_tool }
import ./entries { Place, bins, day, disputed_merge, finish_day, fit_bins, held_back, time }

const contact = Place { notice: "standard", paragraph: "contact" }
const help = bins("help")
const leaflet = Place { notice: "leaflet", paragraph: "when" }

const contact_pair = "[Welsh]\nFfoniwch ni.\n\n[English]\nPhone us.\n"

// Four lines, after which "standard/contact" is fit to publish.
fn standard() -> Text { contact.fit(:cy, "Ffoniwch ni.", "Phone us.") }

// Eight, after which "bins/day" is too.
fn two_notices() -> Text {
  standard() + day.fit(:cy, "Cesglir biniau ddydd Llun.", "Bins go on Monday.")
}

// How a log ends if its last line reuses a source that it may not.
fn refused(log: Str, source: Place, reason: Str) -> CommandResult {
  CommandResult {
    exit_code: 1,
    stderr: "instep: line {log.count("\n")}: \"{source.notice}/{source.paragraph}\" "
      + "can't be reused, since {reason}\n",
  }
}

const unfit = "it has work outstanding"

fn disputed(part: Str) -> Text { "it has absorbed \"bins/{part}\", which is in conflict" }

test "a notice of reused paragraphs is published at once" with scenarios {
  log = standard() + help.reused(contact)
  with_tool(() => {
    expect run_command("publish bins", input: log) == CommandResult { stdout: contact_pair }
    expect run_command("work", input: log) == CommandResult { stdout: "Nothing is outstanding.\n" }
  })
}

test "a copy goes where it's told, and can be reused in its own notice" with scenarios {
  log = two_notices() + help.reused(contact, before: "day") + bins("again").reused(help)

  published = `{"is_current":true,"paragraphs":[`
    + `{"paragraph":"help","texts":{"cy":"Ffoniwch ni.","en":"Phone us."}},`
    + `{"paragraph":"day","texts":{"cy":"Cesglir biniau ddydd Llun.","en":"Bins go on Monday."}},`
    + `{"paragraph":"again","texts":{"cy":"Ffoniwch ni.","en":"Phone us."}}]}`
  with_tool(() => {
    expect run_command("publish bins --json", input: log)
      == CommandResult { stdout: published + "\n" }
  })
}

test "history gives the revision that each side of a copy was taken from" with scenarios {
  log = contact.fit(:cy, "Ffoniwch ni", "Phone us.")
    + contact.mended(:cy, 1, "Ffoniwch ni.")
    + help.reused(contact)

  listed = """
    help
      Welsh 1 (reused from Welsh 2 of standard/contact, current, proofread): Ffoniwch ni.
      English 1 (reused from English 1 of standard/contact, current, proofread): Phone us.

    """
  with_tool(() => {
    expect run_command("history bins", input: log) == CommandResult { stdout: listed }
  })
}

test "a source and its copies change apart" with scenarios {
  log = standard()
    + help.reused(contact)
    + Place { notice: "library", paragraph: "help" }.reused(contact)
    + contact.changed(:cy, 1, "E-bostiwch ni.")
    + help.changed(:en, 1, "Phone the depot.")

  listed = """
    Translate Welsh into English
      standard/contact: Welsh 2
    Translate English into Welsh
      bins/help: English 2
    Proofread
      standard/contact: Welsh 2
      bins/help: English 2

    """
  with_tool(() => {
    expect run_command("work", input: log) == CommandResult { stdout: listed }
  })
}

test "a merge of a copy with a third paragraph reaches a source that's one of the third's pieces"
    with scenarios {
  log = day.in_step(:en, "Monday. 7am.", "Llun. 7yb.")
    + day.split(:en, 1, "Monday.", "7am.", "time")
    + time.translated(:en, 1, "7yb.")
    + time.both_proofread(1)
    + bins("again").reused(time)
    + bins("again").merged(:cy, 1, "7yb. Llun. 7yb.", "day", 1)

  listed = """
    Translate Welsh into English
      bins/again: Welsh 2
    Reconcile
      bins/day: Welsh 2 (merged into again) and English 2
      bins/time: Welsh 2 (removed) and English 1
    Proofread
      bins/again: Welsh 2

    """
  with_tool(() => {
    expect run_command("work", input: log)
      == CommandResult { stdout: listed, stderr: held_back(8, "time", replaced: 1) }
  })
}

test "a copy ends a withdrawal, and outlasts its source" with scenarios {
  log = two_notices()
    + day.removed(:en, 1)
    + day.proofread(:en, 2)
    + help.reused(contact)
    + contact.removed(:cy, 1)
    + contact.proofread(:cy, 2)

  with_tool(() => {
    expect run_command("publish bins", input: log) == CommandResult { stdout: contact_pair }
  })
}

test "a source that's unknown, gone or has work outstanding is a mistake that names it"
    with scenarios {
  unknown = "there's no such paragraph"
  changed = contact.changed(:cy, 1, "E-bostiwch ni.") + contact.proofread(:cy, 2)
  (since, source, reason) = each(
    ("", Place { ..contact, paragraph: "address" }, unknown),
    ("", Place { ..contact, notice: "other" }, unknown),
    ("", help, unknown),
    (contact.removed(:cy, 1), contact, "it's gone"),
    (contact.removed(:cy, 1) + contact.proofread(:cy, 2), contact, "it's gone"),
    (changed, contact, unfit),
    (changed + contact.removed(:en, 1), contact, unfit),
    (contact.translated(:cy, 1, "Call us."), contact, unfit),
  )

  log = standard() + since + help.reused(source)
  with_tool(() => {
    expect run_command(each("work", "publish bins"), input: log) == refused(log, source, reason)
  })
}

test "a copy needs a name that's free, and a place that exists" with scenarios {
  (entry, message) = each(
    (day.reused(contact), `there's already a paragraph "day"`),
    (contact.reused(contact), `there's already a paragraph "contact"`),
    (help.reused(contact, before: "contact"), `there's no paragraph "contact"`),
    (help.reused(contact, before: "help"), `there's no paragraph "help"`),
  )

  with_tool(() => {
    expect run_command("work", input: two_notices() + entry)
      == CommandResult { exit_code: 1, stderr: "instep: line 9: {message}\n" }
  })
}

test "a source's names are safe for a terminal" with scenarios {
  source = Place { ..contact, notice: `s\u001b` }
  reuse = help.reused(source)
  log = source.fit(:cy, "Ffoniwch ni.", "Phone us.") + reuse
  with_tool(() => {
    expect run_command("history bins", input: log).stdout.contains(" of s\u{fffd}/contact, ")
    expect run_command("work", input: reuse).stderr
      == `instep: line 1: "s\x1b/contact" can't be reused, since there's no such paragraph` + "\n"
  })
}

test "a paragraph can't be reused while one that it absorbed is in conflict" with scenarios {
  log = disputed_merge() + finish_day() + leaflet.reused(day)
  with_tool(() => {
    expect run_command("publish leaflet", input: log) == refused(log, day, disputed("time"))
  })
}

test "a conflict that's two merges away also stops a reuse" with scenarios {
  intro = bins("intro")
  log = fit_bins()
    + day.merged(:en, 1, "Monday, 7am.", "time", 1)
    + time.proofread(:en, 2)
    + day.translated(:en, 2, "Llun, 7yb.")
    + intro.in_step(:cy, "Biniau.", "Bins.")
    + intro.merged(:cy, 1, "Biniau: Llun, 7yb.", "day", 2)
    + day.proofread(:cy, 3)
    + intro.translated(:cy, 2, "Bins: Monday, 7am.")
    + intro.both_proofread(2)
    + time.changed(:cy, 1, "6yb.")
    + leaflet.reused(intro)

  with_tool(() => {
    expect run_command("publish leaflet", input: log) == refused(log, intro, disputed("time"))
  })
}

test "of several conflicts that a source absorbed, the one that's fewest merges away is named"
    with scenarios {
  (lid, place) = (bins("lid"), bins("place"))
  log = day.in_step(:en, "Monday.", "Llun.")
    + time.in_step(:en, "7am.", "7yb.")
    + lid.in_step(:en, "Shut the lid.", "Caewch y caead.")
    + place.in_step(:en, "At the kerb.", "Ar y palmant.")
    + time.merged(:en, 1, "7am. Shut the lid.", "lid", 1)
    + day.merged(:en, 1, "Monday. 7am. Shut the lid.", "time", 2)
    + day.merged(:en, 2, "Monday. 7am. Shut the lid. At the kerb.", "place", 1)
    + day.translated(:en, 3, "Llun. 7yb. Caewch y caead. Ar y palmant.")
    + day.proofread(:cy, 2)
    + day.proofread(:en, 3)
    + lid.changed(:cy, 1, "Clowch y caead.")
    + place.changed(:cy, 1, "Wrth y drws.")

  // "time" is as near as "place", and was absorbed first.
  (since, named) = each(("", "place"), (time.changed(:cy, 1, "6yb."), "time"))
  whole = log + since + leaflet.reused(day)
  with_tool(() => {
    expect run_command("work", input: whole) == refused(whole, day, disputed(named))
  })
}

test "a source's own work outstanding is named before a conflict that it absorbed" with scenarios {
  log = disputed_merge() + leaflet.reused(day)
  with_tool(() => {
    expect run_command("publish leaflet", input: log) == refused(log, day, unfit)
  })
}

test "other work on an absorbed paragraph doesn't stop a reuse" with scenarios {
  log = disputed_merge()
    + finish_day()
    + day.changed(:cy, 2, "Llun, 6yb.")
    + day.translated(:cy, 3, "Monday, 6am.")
    + day.both_proofread(3)
    + time.reconciled((2, 2), remove: true)
    + leaflet.reused(day)

  with_tool(() => {
    expect run_command("publish leaflet", input: log)
      == CommandResult { stdout: "[Welsh]\nLlun, 6yb.\n\n[English]\nMonday, 6am.\n" }
  })
}
