// Merging two paragraphs, through the command.
import server/scenarios { CommandResult, run_command }
import ../main { with_tool }
import ./entries { bins, day, disputed_merge, fit_bins, held_back, time }

test "a late change to an absorbed paragraph is a conflict there, and goes no further"
    with scenarios {
  listed = """
    Translate English into Welsh
      bins/day: English 2
    Reconcile
      bins/time: Welsh 2 and English 2 (merged into day)
    Proofread
      bins/day: English 2

    """
  log = disputed_merge()
  keep_both = time.reconciled((2, 2))
  with_tool(() => {
    expect run_command("work", input: log) == CommandResult { stdout: listed }
    expect run_command("work", input: log + keep_both) == CommandResult {
      exit_code: 1,
      stderr: "instep: line 11: English revision 2 is a removal, so it has no text to keep\n",
    }
  })
}

test "history shows both steps of a merge, and each kind of removal" with scenarios {
  log = disputed_merge()
    + time.reconciled((2, 2), remove: true)
    + time.proofread(:cy, 3)
    + day.removed(:en, 2)

  listed = """
    day
      Welsh 1 (translation of English 1, current, proofread): Cesglir biniau ddydd Llun.
      English 1 (drafted): Bins go on Monday.
      English 2 (merge of 1 and time 1): Bins go on Monday. Put them out by 7am.
      English 3 (removal of 2, current)
    time
      Welsh 1 (drafted): Rhowch nhw allan erbyn 7am.
      Welsh 2 (change of meaning to 1): Rhowch nhw allan erbyn 6am.
      Welsh 3 (reconciled with English 2, current, proofread)
      English 1 (translation of Welsh 1): Put them out by 7am.
      English 2 (merge of 1 into day)
      English 3 (reconciled with Welsh 2, current)

    """
  with_tool(() => {
    expect run_command("history bins", input: log) == CommandResult { stdout: listed }
  })
}

test "a merge may start from revision 0 of its own paragraph" with scenarios {
  log = day.added(:en, "Monday.")
    + time.added(:cy, "7yb.")
    + day.merged(:cy, 0, "Llun, 7yb.", "time", 1)

  listed = """
    day
      Welsh 1 (merge of 0 and time 1, current): Llun, 7yb.
      English 1 (drafted, current): Monday.
    time
      Welsh 1 (drafted): 7yb.
      Welsh 2 (merge of 1 into day, current)

    """
  with_tool(() => {
    expect run_command("history bins", input: log) == CommandResult { stdout: listed }
  })
}

test "a merge's text reaches the paragraph that it absorbs, if that's one of its pieces"
    with scenarios {
  log = day.in_step(:en, "Monday. 7am.", "Llun. 7yb.")
    + day.split(:en, 1, "Monday.", "7am.", "time")
    + time.translated(:en, 1, "7yb.")
    + day.merged(:cy, 1, "Llun, 7yb.", "time", 1)

  listed = """
    day
      Welsh 1 (translation of English 1): Llun. 7yb.
      Welsh 2 (merge of 1 and time 1, current): Llun, 7yb.
      English 1 (drafted): Monday. 7am.
      English 2 (first half of 1, current): Monday.
    time
      Welsh 1 (translation of English 1): 7yb.
      Welsh 2 (merge of 1 into day)
      Welsh 3 (copied whole from before a split, current): Llun, 7yb.
      English 1 (second half of a split, current): 7am.

    """
  with_tool(() => {
    expect run_command("history bins", input: log)
      == CommandResult { stdout: listed, stderr: held_back(5, "time", replaced: 2) }
  })
}

test "a merge's warning or mistake names the absorbed paragraph, if it's about that"
    with scenarios {
  // By line 9, the English of "time" has a removal as its revision 2.
  (entry, exit_code, message) = each(
    (
      day.merged(:en, 1, "Both.", "time", 1),
      0,
      `this overwrites revision 2 of "time", which it didn't start from`,
    ),
    (
      time.merged(:en, 1, "Both.", "day", 1),
      0,
      "this overwrites revision 2, which it didn't start from",
    ),
    (
      day.merged(:en, 1, "Both.", "time", 2),
      1,
      `"time" has no English revision 2 with a text to absorb`,
    ),
    (
      day.merged(:en, 1, "Both.", "time", 3),
      1,
      `"time" has no English revision 3 with a text to absorb`,
    ),
    (
      day.merged(:en, 1, "Both.", "time", 0),
      1,
      `"time" has no English revision 0 with a text to absorb`,
    ),
    (
      time.merged(:en, 2, "Both.", "day", 1),
      1,
      "English revision 2 is a removal, so it has no text to work on",
    ),
    (day.merged(:en, 2, "Both.", "time", 1), 1, "the paragraph has no English revision 2"),
    (day.merged(:en, 1, "Both.", "day", 1), 1, `"day" can't absorb itself`),
    (day.merged(:en, 1, "Both.", "lid", 1), 1, `there's no paragraph "lid"`),
    (bins("lid").merged(:en, 1, "Both.", "day", 1), 1, `there's no paragraph "lid"`),
  )

  with_tool(() => {
    ended = run_command("work", input: fit_bins() + time.removed(:en, 1) + entry)
    expect ended.exit_code == exit_code and ended.stderr == "instep: line 10: {message}\n"
  })
}

test "the names in a merge are safe for a terminal" with scenarios {
  (own, absorbed) = (bins(`d\u001b`), bins(`t\n`))
  log = own.fit(:en, "Monday.", "Llun.")
    + absorbed.fit(:cy, "7yb.", "7am.")
    + own.merged(:en, 1, "Monday, 7am.", absorbed.paragraph, 1)

  with_tool(() => {
    expect run_command("work", input: log).stdout.ends_with("English 2 (merged into d\u{fffd})\n")
    history = run_command("history bins", input: log).stdout
    expect history.contains("(merge of 1 and t\u{fffd} 1, current): ")
    expect history.ends_with("(merge of 1 into d\u{fffd}, current)\n")
  })
}
