// These tests run the real main on a simulated machine. The ones here are of each report and of the
// command line, and src/command_tests/ has the rest, by topic.
import server/scenarios { CommandResult, run_command, start_command }
import ./command_tests/entries { day, example, example_lines, example_warning, time }

const overtaken = "instep: the notice has changed since this pair, and has work outstanding\n"

// The example is in the file "log".
pub fn with_tool(scene: fn()) {
  scenarios.run(main, autostart: false, files: [("log", example)], scene)
}

test "work lists what's outstanding in each direction" with scenarios {
  listed = """
    Translate Welsh into English
      bins/day: Welsh 2
    Translate English into Welsh
      library/reopens: English 1
    Reconcile
      bins/time: Welsh 2 and English 3
    Proofread
      bins/day: Welsh 2
      library/closed: Welsh 1
      library/closed: English 2
      library/reopens: English 1

    """
  with_tool(() => {
    expect run_command("work log") == CommandResult { stdout: listed, stderr: example_warning }
    expect run_command("work", input: each("", example_lines(9)))
      == CommandResult { stdout: "Nothing is outstanding.\n" }
  })
}

test "publish prints the latest fit pair, and says if it's been overtaken" with scenarios {
  pair = """
    [Welsh]
    Cesglir biniau ddydd Llun.

    Rhowch nhw allan erbyn 7am.

    [English]
    Bins are collected on Monday.

    Put them out by 7am.

    """
  with_tool(() => {
    expect run_command("publish bins", input: example_lines(9)) == CommandResult { stdout: pair }
    expect run_command("publish bins log")
      == CommandResult { stdout: pair, stderr: example_warning + overtaken }
    expect run_command("publish bins", input: example_lines(7))
      == CommandResult { exit_code: 4, stderr: "instep: no pair has been fit to publish yet\n" }
    expect run_command("publish bins")
      == CommandResult { exit_code: 2, stderr: "instep: there's no notice \"bins\"\n" }
  })
}

test "a pair never mixes paragraphs from different times" with scenarios {
  log = day.fit(:en, "Monday.", "Llun.")
    + time.fit(:cy, "7yb.", "7am.")
    + time.changed(:cy, 1, "6yb.")
    + day.changed(:en, 1, "Tuesday.")
    + day.translated(:en, 2, "Mawrth.")
    + day.both_proofread(2)

  published = `{"is_current":false,"paragraphs":[`
    + `{"paragraph":"day","texts":{"cy":"Llun.","en":"Monday."}},`
    + `{"paragraph":"time","texts":{"cy":"7yb.","en":"7am."}}]}`
  with_tool(() => {
    expect run_command("publish bins --json", input: log)
      == CommandResult { stdout: published + "\n", stderr: overtaken }
  })
}

test "late work completes no older pair" with scenarios {
  log = day.added(:en, "Monday.")
    + day.proofread(:en, 1)
    + day.changed(:en, 1, "Tuesday.")
    + day.translated(:en, 1, "Llun.")
    + day.proofread(:cy, 1)
    + day.proofread(:en, 2)

  with_tool(() => {
    expect run_command("publish bins", input: log)
      == CommandResult { exit_code: 4, stderr: "instep: no pair has been fit to publish yet\n" }
  })
}

test "JSON says when the pair is current" with scenarios {
  with_tool(() => {
    ended = run_command("publish bins --json", input: example_lines(9))
    expect ended.stdout.starts_with(`{"is_current":true,`) and ended.stderr == ""
  })
}

test "a notice that isn't fit doesn't get another's pair" with scenarios {
  with_tool(() => {
    expect run_command(each("publish library log", "publish library log --json")) == CommandResult {
      exit_code: 4,
      stderr: example_warning + "instep: no pair has been fit to publish yet\n",
    }
  })
}

test "history says which revision each translation reflects" with scenarios {
  listed = """
    day
      Welsh 1 (translation of English 1): Cesglir biniau ddydd Llun.
      Welsh 2 (change of meaning to 1, current): Cesglir biniau ddydd Mawrth.
      English 1 (drafted, current, proofread): Bins are collected on Monday.
    time
      Welsh 1 (drafted): Rhowch nhw allan erbyn 7am.
      Welsh 2 (change of meaning to 1, current): Rhowch nhw allan erbyn 8am.
      Welsh 3 (translation of English 3, set aside): Rhowch nhw allan erbyn 6am.
      English 1 (translation of Welsh 1): put them out by 7am.
      English 2 (cosmetic edit of 1): Put them out by 7am.
      English 3 (change of meaning to 2, current): Put them out by 6am.

    """
  with_tool(() => {
    expect run_command("history bins log")
      == CommandResult { stdout: listed, stderr: example_warning }
  })
}

test "history names the revision that a late translation was made from" with scenarios {
  log = day.added(:en, "Monday")
    + day.changed(:en, 1, "Tuesday")
    + day.translated(:en, 1, "Llun")
    + day.mended(:en, 2, "Tuesday.")
    + day.translated(:en, 2, "Mawrth")
    + day.proofread(:en, 2)

  listed = """
    day
      Welsh 1 (translation of English 1): Llun
      Welsh 2 (translation of English 2, current): Mawrth
      English 1 (drafted): Monday
      English 2 (change of meaning to 1): Tuesday
      English 3 (cosmetic edit of 2, current, proofread): Tuesday.

    """
  with_tool(() => {
    expect run_command("history bins", input: log) == CommandResult { stdout: listed }
  })
}

test "history follows a split, and the reconciliations after it" with scenarios {
  log = day.added(:en, "one. two.")
    + day.changed(:cy, 0, `un.\ntri.`)
    + day.mended(:en, 1, "One. Two.")
    + day.split(:en, 1, "One.", "Two.", "time")
    + day.mended(:cy, 1, `Un.\u001bTri.`)
    + day.reconciled((1, 1))
    + day.reconciled((1, 3), cy: "Un.")

  listed = """
    day
      Welsh 1 (drafted): un. tri.
      Welsh 2 (cosmetic edit of 1): Un.\u{fffd}Tri.
      Welsh 3 (reconciled with English 1, set aside): Un.\u{fffd}Tri.
      Welsh 4 (reconciled with English 3, current): Un.
      English 1 (drafted): one. two.
      English 2 (cosmetic edit of 1): One. Two.
      English 3 (first half of 1): One.
      English 4 (reconciled with Welsh 1, set aside): one. two.
      English 5 (reconciled with Welsh 1, current): One.
    time
      Welsh 1 (copied whole from before a split, current): un. tri.
      English 1 (second half of a split, current): Two.

    """
  with_tool(() => {
    expect run_command("history bins", input: log) == CommandResult {
      stdout: listed,
      stderr: "instep: line 4: this overwrites revision 2, which it didn't start from\n"
        + "instep: line 6: set aside, since it was made from an outdated revision\n",
    }
  })
}

test "a wrong command line or a missing log exits with 2" with scenarios {
  with_tool(() => {
    expect run_command("work x")
      == CommandResult { exit_code: 2, stderr: "instep: \"x\": no such file or folder\n" }
    expect run_command("").exit_code == 2
    expect run_command("--help").stdout.contains("usage")
  })
}

test "a reader that goes away ends the tool with 141" with scenarios {
  with_tool(() => {
    process = start_command("work log")
    process.close_output()
    expect process.wait_for_exit(1m) == 141
  })
}
