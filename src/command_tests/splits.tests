// Late work on a paragraph that has been split, through the command.
import server/scenarios { CommandResult, run_command }
import ../main { with_tool }
import ./entries { bins, day, held_back, time }

const monday = "Bins go on Monday."
const by_seven = "Put them out by 7am."
const dydd_llun = "Cesglir biniau ddydd Llun."
const erbyn_saith = "Rhowch nhw allan erbyn 7am."

// Five lines, after which the second half of the English of "day" is "time".
fn split_day() -> Text {
  day.fit(:en, "{monday} {by_seven}", "{dydd_llun} {erbyn_saith}")
    + day.split(:en, 1, monday, by_seven, "time")
}

// A late change to the whole Welsh.
fn change_to_six() -> Text {
  day.changed(:cy, 1, "{dydd_llun} Rhowch nhw allan erbyn 6am.")
}

// Six lines, after which both languages have been split into "time".
fn split_both() -> Text {
  split_day() + day.split(:cy, 1, dydd_llun, erbyn_saith, "time")
}

// Two lines, after which "day" has three sentences in each language.
fn three_sentences() -> Text {
  day.in_step(:en, "Monday. By 7am. At the kerb.", "Llun. Erbyn 7am. Ar y palmant.")
}

// Two more, which cut the Welsh into three.
fn cut_welsh() -> Text {
  day.split(:cy, 1, "Llun.", "Erbyn 7am. Ar y palmant.", "time")
    + time.split(:cy, 1, "Erbyn 7am.", "Ar y palmant.", "place")
}

test "a late change holds back both halves of a split" with scenarios {
  with_tool(() => {
    expect run_command("work", input: split_day() + change_to_six()) == CommandResult {
      stdout: "Reconcile\n  bins/day: Welsh 2 and English 2\n  bins/time: Welsh 1 and English 1\n",
      stderr: held_back(6, "time"),
    }
  })
}

test "a piece that was finished needs a reconciliation of its own" with scenarios {
  log = split_day()
    + time.translated(:en, 1, erbyn_saith)
    + time.both_proofread(1)
    + change_to_six()
    + day.reconciled((2, 2), cy: dydd_llun)
    + day.both_proofread(3)

  with_tool(() => {
    expect run_command("work", input: log) == CommandResult {
      stdout: "Reconcile\n  bins/time: Welsh 2 and English 1\n",
      stderr: held_back(9, "time", replaced: 1),
    }
  })
}

test "a late change reaches a piece of a piece, wherever it has moved" with scenarios {
  (english, lid) = ("{monday} {by_seven}", "Caewch y caead.")
  log = day.in_step(:cy, "{dydd_llun} {erbyn_saith} {lid}", "{english} Shut the lid.")
    + day.split(:cy, 1, dydd_llun, "{erbyn_saith} {lid}", "time")
    + time.split(:cy, 1, erbyn_saith, lid, "lid")
    + bins("lid").moved(before: "day")
    + day.changed(:en, 1, "{english} Lock the lid.")

  listed = """
    lid
      Welsh 1 (second half of a split, current): {lid}
      English 1 (copied whole from before a split, current): {english} Lock the lid.
    day
      Welsh 1 (drafted): {dydd_llun} {erbyn_saith} {lid}
      Welsh 2 (first half of 1, current): {dydd_llun}
      English 1 (translation of Welsh 1): {english} Shut the lid.
      English 2 (change of meaning to 1, current): {english} Lock the lid.
    time
      Welsh 1 (second half of a split): {erbyn_saith} {lid}
      Welsh 2 (first half of 1, current): {erbyn_saith}
      English 1 (copied whole from before a split, current): {english} Lock the lid.

    """
  with_tool(() => {
    expect run_command("history bins", input: log)
      == CommandResult { stdout: listed, stderr: held_back(6, "time") + held_back(6, "lid") }
  })
}

test "a change to a translation of the first half stays there" with scenarios {
  log = split_day()
    + day.translated(:en, 2, dydd_llun)
    + day.changed(:cy, 2, "Cesglir biniau ddydd Mawrth.")

  listed = """
    Translate Welsh into English
      bins/day: Welsh 3
    Translate English into Welsh
      bins/time: English 1
    Proofread
      bins/day: Welsh 3
      bins/time: English 1

    """
  with_tool(() => {
    expect run_command("work", input: log) == CommandResult { stdout: listed }
  })
}

test "splitting both languages gives two paragraphs to reconcile and publish" with scenarios {
  log = split_both()
    + day.reconciled((2, 2))
    + time.reconciled((1, 1))
    + day.both_proofread(3)
    + time.both_proofread(2)

  pair = """
    [Welsh]
    Cesglir biniau ddydd Llun.

    Rhowch nhw allan erbyn 7am.

    [English]
    Bins go on Monday.

    Put them out by 7am.

    """
  with_tool(() => {
    expect run_command("publish bins", input: log)
      == CommandResult { stdout: pair, stderr: held_back(6, "time") }
  })
}

test "after both languages are split, a change to a first half stays there" with scenarios {
  log = split_both() + day.changed(:cy, 2, "Cesglir biniau ddydd Mawrth.")
  listed = """
    day
      Welsh 1 (translation of English 1): Cesglir biniau ddydd Llun. Rhowch nhw allan erbyn 7am.
      Welsh 2 (first half of 1): Cesglir biniau ddydd Llun.
      Welsh 3 (change of meaning to 2, current): Cesglir biniau ddydd Mawrth.
      English 1 (drafted): Bins go on Monday. Put them out by 7am.
      English 2 (first half of 1, current): Bins go on Monday.
    time
      Welsh 1 (second half of a split, current): Rhowch nhw allan erbyn 7am.
      English 1 (second half of a split, current): Put them out by 7am.

    """
  with_tool(() => {
    expect run_command("history bins", input: log)
      == CommandResult { stdout: listed, stderr: held_back(6, "time") }
  })
}

test "a split that leaves no conflict can't name a paragraph that exists" with scenarios {
  log = split_day()
    + day.translated(:en, 2, dydd_llun)
    + day.split(:cy, 2, "Cesglir biniau.", "Dydd Llun yw'r diwrnod.", "time")

  with_tool(() => {
    expect run_command("work", input: log) == CommandResult {
      exit_code: 1,
      stderr: "instep: line 7: there's already a paragraph \"time\"\n",
    }
  })
}

test "a late split is warned of all that it overwrites, here and in the pieces" with scenarios {
  log = split_day() + change_to_six() + day.split(:cy, 1, "Un.", "Dau.", "time")
  with_tool(() => {
    expect run_command("work", input: log).stderr
      == held_back(6, "time")
        + "instep: line 7: this overwrites revision 2, which it didn't start from\n"
        + held_back(7, "time", replaced: 1)
  })
}

test "removing a whole revision copies the removal to each piece" with scenarios {
  log = day.in_step(:en, "{monday} {by_seven}", "Dydd Llun. Erbyn 7am.")
    + day.split(:en, 1, monday, by_seven, "time")
    + day.removed(:cy, 1)

  listed = """
    Reconcile
      bins/day: Welsh 2 (removed) and English 2
      bins/time: Welsh 1 (removed) and English 1

    """
  with_tool(() => {
    expect run_command("work", input: log)
      == CommandResult { stdout: listed, stderr: held_back(4, "time") }
  })
}

test "cutting both languages into three gives three paragraphs to reconcile" with scenarios {
  log = three_sentences()
    + day.split(:en, 1, "Monday.", "By 7am. At the kerb.", "time")
    + time.split(:en, 1, "By 7am.", "At the kerb.", "place")
    + cut_welsh()

  listed = """
    Reconcile
      bins/day: Welsh 2 and English 2
      bins/time: Welsh 2 and English 2
      bins/place: Welsh 2 and English 1

    """
  with_tool(() => {
    expect run_command("work", input: log) == CommandResult {
      stdout: listed,
      stderr: held_back(5, "time") + held_back(5, "place") + held_back(6, "place", replaced: 1),
    }
  })
}

test "cutting the languages from opposite ends gives the same three paragraphs" with scenarios {
  log = three_sentences()
    + day.split(:en, 1, "Monday. By 7am.", "At the kerb.", "place")
    + day.split(:en, 2, "Monday.", "By 7am.", "time")
    + cut_welsh()

  listed = """
    day
      Welsh 1 (translation of English 1): Llun. Erbyn 7am. Ar y palmant.
      Welsh 2 (first half of 1, current): Llun.
      English 1 (drafted): Monday. By 7am. At the kerb.
      English 2 (first half of 1): Monday. By 7am.
      English 3 (first half of 2, current): Monday.
    time
      Welsh 1 (second half of a split): Erbyn 7am. Ar y palmant.
      Welsh 2 (first half of 1, current): Erbyn 7am.
      English 1 (second half of a split, current): By 7am.
    place
      Welsh 1 (second half of a split): Erbyn 7am. Ar y palmant.
      Welsh 2 (second half of a split, current): Ar y palmant.
      English 1 (second half of a split, current): At the kerb.

    """
  with_tool(() => {
    expect run_command("history bins", input: log) == CommandResult {
      stdout: listed,
      stderr: held_back(5, "place") + held_back(5, "time") + held_back(6, "place", replaced: 1),
    }
  })
}

test "a text that was written from scratch can be split into the other's half" with scenarios {
  log = day.added(:en, "Monday. 7am.")
    + day.split(:en, 1, "Monday.", "7am.", "time")
    + day.changed(:cy, 0, "Llun. 6yb.")
    + day.split(:cy, 1, "Llun.", "6yb.", "time")

  with_tool(() => {
    expect run_command("work", input: log) == CommandResult {
      stdout: "Reconcile\n  bins/day: Welsh 2 and English 2\n  bins/time: Welsh 1 and English 1\n",
      stderr: held_back(4, "time"),
    }
  })
}
