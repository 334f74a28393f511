// Work that's set aside, or overwrites other work, through the command.
import server/scenarios { CommandResult, run_command }
import ../main { with_tool }
import ./entries { day, example, example_lines }

test "an edit that overwrites another is reported" with scenarios {
  again = example.lines()[9]
  with_tool(() => {
    expect run_command("work", input: example_lines(10) + again).stderr
      == "instep: line 11: this overwrites revision 2, which it didn't start from\n"
  })
}

test "a split that overwrites is reported, and so is each reason for setting work aside"
    with scenarios {
  // By line 10, the Welsh of "day" has a change, revision 2, that the English lacks.
  (entry, message) = each(
    (
      day.split(:cy, 1, "Un.", "Dau.", "rest"),
      "this overwrites revision 2, which it didn't start from",
    ),
    (day.mended(:cy, 1, "Dydd Llun."), "set aside, since it was made from an outdated revision"),
    (day.proofread(:cy, 1), "set aside, since it was made from an outdated revision"),
    (day.translated(:en, 1, "Dydd Llun."), "set aside, since it would overwrite a newer change"),
    (day.reconciled((2, 1)), "set aside, since there's no conflict to reconcile"),
  )

  with_tool(() => {
    ended = run_command("work", input: example_lines(10) + entry)
    expect ended.exit_code == 0 and ended.stderr == "instep: line 11: {message}\n"
  })
}

test "a cosmetic edit that drops another wins, and is reported" with scenarios {
  welsh = "Cesglir biniau ddydd Llun. Rhowch nhw allan erbyn 7am."
  log = day.fit(:en, "Bins go on Monday. Put them out by 7am.", welsh)
    + day.mended(:en, 1, "Bins go on Monday. Put them out by 7 am.")
    + day.mended(:en, 1, "Bins go on Monday; put them out by 7am.")

  pair = """
    [Welsh]
    Cesglir biniau ddydd Llun. Rhowch nhw allan erbyn 7am.

    [English]
    Bins go on Monday; put them out by 7am.

    """
  with_tool(() => {
    expect run_command("publish bins", input: log) == CommandResult {
      stdout: pair,
      stderr: "instep: line 6: this overwrites revision 2, which it didn't start from\n",
    }
  })
}

test "a late translation doesn't undo a corrected one, even after a cosmetic edit" with scenarios {
  log = day.in_step(:en, "Monday. 7am.", "Llun. 7yh.")
    + day.mended(:en, 1, "Monday, 7am.")
    + day.translated(:en, 2, "Llun, 7yb.")
    + day.proofread(:cy, 2)
    + day.mended(:cy, 2, "Llun, 7 yb.")
    + day.translated(:en, 1, "Dydd Llun. 7yh.")

  listed = """
    day
      Welsh 1 (translation of English 1): Llun. 7yh.
      Welsh 2 (translation of English 2): Llun, 7yb.
      Welsh 3 (cosmetic edit of 2, current, proofread): Llun, 7 yb.
      Welsh 4 (translation of English 1, set aside): Dydd Llun. 7yh.
      English 1 (drafted): Monday. 7am.
      English 2 (cosmetic edit of 1, current): Monday, 7am.

    """
  with_tool(() => {
    expect run_command("history bins", input: log) == CommandResult {
      stdout: listed,
      stderr: "instep: line 7: set aside, since it would replace a translation of a later revision\n",
    }
  })
}

test "a reconciliation that missed a change is set aside" with scenarios {
  log = day.in_step(:en, "Monday.", "Llun.")
    + day.changed(:en, 1, "Tuesday.")
    + day.changed(:cy, 1, "Gwener.")
    + day.changed(:cy, 2, "Iau.")
    + day.reconciled((2, 2), en: "Friday.")

  with_tool(() => {
    expect run_command("work", input: log) == CommandResult {
      stdout: "Reconcile\n  bins/day: Welsh 3 and English 2\n",
      stderr: "instep: line 6: set aside, since it was made from an outdated revision\n",
    }
  })
}
