// These tests run the real main on a simulated machine.
import tasks
import server/scenarios { CommandResult, run_command, start_command }

const example: Str = embed "../examples/council.jsonl"

const example_warning =
  "instep: line 13: set aside, since both sides have changed, and have to be reconciled\n"

pub fn with_tool(scene: fn()) {
  scenarios.run(main, autostart: false, files: [("log", example)], scene)
}

fn example_lines(count: Size) -> Text { example.lines()[..count].join("\n") + "\n" }

test "work lists what's outstanding in each direction" with scenarios {
  listed = """
    Translate Welsh into English
      bins/day: Welsh 2
    Translate English into Welsh
      library/reopens: English 1
    Reconcile
      bins/time: Welsh 2 and English 3
    Proofread
      bins/day: Welsh 2
      library/closed: Welsh 1
      library/closed: English 2
      library/reopens: English 1

    """
  with_tool(() => {
    expect run_command("work log") == CommandResult { stdout: listed, stderr: example_warning }
    expect run_command("work", input: each("", example_lines(9)))
      == CommandResult { stdout: "Nothing is outstanding.\n" }
  })
}

test "publish prints the latest fit pair, and says if it's been overtaken" with scenarios {
  pair = """
    [Welsh]
    Cesglir biniau ddydd Llun.

    Rhowch nhw allan erbyn 7am.

    [English]
    Bins are collected on Monday.

    Put them out by 7am.

    """
  overtaken = "instep: the notice has changed since this pair, and has work outstanding\n"
  with_tool(() => {
    expect run_command("publish bins", input: example_lines(9)) == CommandResult { stdout: pair }
    expect run_command("publish bins log")
      == CommandResult { stdout: pair, stderr: example_warning + overtaken }
    expect run_command("publish bins", input: example_lines(7))
      == CommandResult { exit_code: 4, stderr: "instep: no pair has been fit to publish yet\n" }
    expect run_command("publish bins")
      == CommandResult { exit_code: 2, stderr: "instep: there's no notice \"bins\"\n" }
  })
}

test "JSON has the exact text, and the plain report is safe for a terminal" with scenarios {
  log = example_lines(10).replace("Put them out", `Put\nthem\u001bout`)
  with_tool(() => {
    expect run_command("publish bins", input: log).stdout
      .ends_with("Put\nthem\u{fffd}out by 7am.\n")
    expect run_command("publish bins --json", input: log).stdout
      == `{"is_current":false,"paragraphs":[{"paragraph":"day","texts":`
        + `{"cy":"Cesglir biniau ddydd Llun.","en":"Bins are collected on Monday."}},`
        + `{"paragraph":"time","texts":`
        + `{"cy":"Rhowch nhw allan erbyn 7am.","en":"Put\nthem\u001bout by 7am."}}]}`
        + "\n"
  })
}

test "a tab in a text is printed as a tab" with scenarios {
  log = example_lines(9).replace("out by", `out\tby`)
  with_tool(() => {
    expect run_command(each("publish bins", "history bins"), input: log).stdout
      .ends_with("Put them out\tby 7am.\n")
  })
}

test "JSON says when the pair is current" with scenarios {
  with_tool(() => {
    ended = run_command("publish bins --json", input: example_lines(9))
    expect ended.stdout.starts_with(`{"is_current":true,`) and ended.stderr == ""
  })
}

test "a notice that isn't fit doesn't get another's pair" with scenarios {
  with_tool(() => {
    expect run_command(each("publish library log", "publish library log --json")) == CommandResult {
      exit_code: 4,
      stderr: example_warning + "instep: no pair has been fit to publish yet\n",
    }
  })
}

test "names are exact, and safe for a terminal" with scenarios {
  log = [
    `{"notice":"n\u001b","paragraph":"p","event":"added","language":"en","text":"Closed"}`,
    `{"notice":"n","paragraph":"p\nq","event":"added","language":"en","text":"Closed"}`,
    `{"notice":"N","paragraph":"p\nq","event":"added","language":"en","text":"Open"}`,
  ].join("\n")
  listed = "  n\u{fffd}/p: English 1\n  n/p\u{fffd}q: English 1\n  N/p\u{fffd}q: English 1\n"
  with_tool(() => {
    expect run_command("work", input: log)
      == CommandResult { stdout: "Translate English into Welsh\n{listed}Proofread\n{listed}" }
    expect run_command("history n", input: log)
      == CommandResult { stdout: "p\u{fffd}q\n  English 1 (drafted, current): Closed\n" }
    expect run_command("work", input: `{"notice":"n","paragraph":"\u001b","event":"moved"}`).stderr
      == `instep: line 1: there's no paragraph "\x1b"` + "\n"
  })
}

test "history says which revision each translation reflects" with scenarios {
  listed = """
    day
      Welsh 1 (translation of English 1): Cesglir biniau ddydd Llun.
      Welsh 2 (change of meaning to 1, current): Cesglir biniau ddydd Mawrth.
      English 1 (drafted, current, proofread): Bins are collected on Monday.
    time
      Welsh 1 (drafted): Rhowch nhw allan erbyn 7am.
      Welsh 2 (change of meaning to 1, current): Rhowch nhw allan erbyn 8am.
      Welsh 3 (translation of English 3, set aside): Rhowch nhw allan erbyn 6am.
      English 1 (translation of Welsh 1): put them out by 7am.
      English 2 (cosmetic edit of 1): Put them out by 7am.
      English 3 (change of meaning to 2, current): Put them out by 6am.

    """
  with_tool(() => {
    expect run_command("history bins log")
      == CommandResult { stdout: listed, stderr: example_warning }
  })
}

// Entries about the paragraph "p" of the notice "n". Each starts with the value of its `event`.
fn entries(events: [Str]) -> Text {
  events.map(event => `{"notice":"n","paragraph":"p","event":` + event + "}\n").join("")
}

test "history names the revision that a late translation was made from" with scenarios {
  log = entries([
    `"added","language":"en","text":"Monday"`,
    `"edited","language":"en","revision":1,"change":"meaning","text":"Tuesday"`,
    `"translated","from":"en","revision":1,"text":"Llun"`,
    `"edited","language":"en","revision":2,"change":"cosmetic","text":"Tuesday."`,
    `"translated","from":"en","revision":2,"text":"Mawrth"`,
    `"proofread","language":"en","revision":2`,
  ])

  listed = """
    p
      Welsh 1 (translation of English 1): Llun
      Welsh 2 (translation of English 2, current): Mawrth
      English 1 (drafted): Monday
      English 2 (change of meaning to 1): Tuesday
      English 3 (cosmetic edit of 2, current, proofread): Tuesday.

    """
  with_tool(() => {
    expect run_command("history n", input: log) == CommandResult { stdout: listed }
  })
}

test "history follows a split, and the reconciliations after it" with scenarios {
  log = entries([
    `"added","language":"en","text":"one. two."`,
    `"edited","language":"cy","revision":0,"change":"meaning","text":"un.\ntri."`,
    `"edited","language":"en","revision":1,"change":"cosmetic","text":"One. Two."`,
    `"split","language":"en","revision":1,"first":"One.","second":"Two.","into":"q"`,
    `"edited","language":"cy","revision":1,"change":"cosmetic","text":"Un.\u001bTri."`,
    `"reconciled","revisions":{"cy":1,"en":1}`,
    `"reconciled","revisions":{"cy":1,"en":3},"cy":"Un."`,
  ])

  listed = """
    p
      Welsh 1 (drafted): un. tri.
      Welsh 2 (cosmetic edit of 1): Un.\u{fffd}Tri.
      Welsh 3 (reconciled with English 1, set aside): Un.\u{fffd}Tri.
      Welsh 4 (reconciled with English 3, current): Un.
      English 1 (drafted): one. two.
      English 2 (cosmetic edit of 1): One. Two.
      English 3 (first half of 1): One.
      English 4 (reconciled with Welsh 1, set aside): one. two.
      English 5 (reconciled with Welsh 1, current): One.
    q
      Welsh 1 (copied whole from before a split, current): un. tri.
      English 1 (second half of a split, current): Two.

    """
  with_tool(() => {
    expect run_command("history n", input: log) == CommandResult {
      stdout: listed,
      stderr: "instep: line 4: this overwrites revision 2, which it didn't start from\n"
        + "instep: line 6: set aside, since it was made from an outdated revision\n",
    }
  })
}

test "an edit that overwrites another is reported" with scenarios {
  again = example.lines()[9]
  with_tool(() => {
    expect run_command("work", input: example_lines(10) + again).stderr
      == "instep: line 11: this overwrites revision 2, which it didn't start from\n"
  })
}

test "so is a split that does, and each reason for setting work aside" with scenarios {
  // By line 10, the Welsh of "day" has a change, revision 2, that the English lacks.
  (fields, message) = each(
    (
      `"split","language":"cy","revision":1,"first":"Un.","second":"Dau.","into":"rest"`,
      "this overwrites revision 2, which it didn't start from",
    ),
    (
      `"edited","language":"cy","revision":1,"change":"cosmetic","text":"Dydd Llun."`,
      "set aside, since it was made from an outdated revision",
    ),
    (
      `"proofread","language":"cy","revision":1`,
      "set aside, since it was made from an outdated revision",
    ),
    (
      `"translated","from":"en","revision":1,"text":"Dydd Llun."`,
      "set aside, since it would overwrite a newer change",
    ),
    (
      `"reconciled","revisions":{"cy":2,"en":1}`,
      "set aside, since there's no conflict to reconcile",
    ),
  )

  log = example_lines(10) + `{"notice":"bins","paragraph":"day","event":` + fields + "}"
  with_tool(() => {
    ended = run_command("work", input: log)
    expect ended.exit_code == 0 and ended.stderr == "instep: line 11: {message}\n"
  })
}

test "a mistake stops the replay, and names its line" with scenarios {
  (fields, message) = each(
    (`"paragraph":"x","event":"moved"`, `there's no paragraph "x"`),
    (`"paragraph":"day","event":"moved","before":"day"`, `"day" can't go before itself`),
    (
      `"paragraph":"day","event":"added","language":"cy","text":"Eto"`,
      `there's already a paragraph "day"`,
    ),
    (
      `"paragraph":"day","event":"proofread","language":"cy","revision":1`,
      "the paragraph has no Welsh revision 1",
    ),
    (`"paragraph":"day","event":"added","language":"cy","text":""`, `"text": can't be blank`),
    (
      `"paragraph":"day","event":"moved","after":"time"`,
      `"after": the name at column 52 isn't allowed here`,
    ),
  )

  with_tool(() => {
    expect run_command("work", input: example_lines(1) + "\r\n\{\"notice\":\"bins\",{fields}}")
      == CommandResult { exit_code: 1, stderr: "instep: line 3: {message}\n" }
  })
}

// The entry may have been a change of meaning, so the pair from before it can't be trusted.
test "nothing is published from a log with a mistake in it" with scenarios {
  change = example.lines()[9]
  mistake = each(
    change.replace(`"revision":1`, `"revision":2`),
    change.replace(`"day"`, `"Day"`),
    change.replace(`"bins"`, `"bin"`),
    change.first_bytes(change.size - 1),
  )

  with_tool(() => {
    ended = run_command("publish bins", input: example_lines(9) + mistake)
    expect ended.exit_code == 1 and ended.stdout == ""
    expect ended.stderr.starts_with("instep: line 10: ")
  })
}

test "a wrong command line or a missing log exits with 2" with scenarios {
  with_tool(() => {
    expect run_command("work x")
      == CommandResult { exit_code: 2, stderr: "instep: \"x\": no such file or folder\n" }
    expect run_command("").exit_code == 2
    expect run_command("--help").stdout.contains("usage")
  })
}

// Changes one byte of the example, or truncates it there.
test "a damaged log doesn't hang or crash the program" (position: u16, new_byte: u8?) {
  var input = copy example.bytes
  index = Int(position) % input.size
  if new_byte is some(byte) { input[index] = byte } else { input.truncate(index) }
  _ = tasks.isolated(limits: tasks.Limits { cpu: :total(1s), memory: 1 << 28 }, () => {
    var register = Register.new()
    for line in input.split('\n') {
      _ = register.apply(parse_entry(line)) catch _ { continue }
    }

    report.work(register).size
  })
}

test "a reader that goes away ends the tool with 141" with scenarios {
  with_tool(() => {
    process = start_command("work log")
    process.close_output()
    expect process.wait_for_exit(1m) == 141
  })
}

// An entry about the notice "bins". The fields start with the value of its `event`.
fn bins(paragraph: Str, fields: Str) -> Text {
  "\{\"notice\":\"bins\",\"paragraph\":\"{paragraph}\",\"event\":{fields}}\n"
}

fn proofread_both(paragraph: Str, number: Size) -> Text {
  bins(paragraph, `"proofread","language":"cy","revision":` + "{number}")
    + bins(paragraph, `"proofread","language":"en","revision":` + "{number}")
}

// Four lines, after which "day" is fit to publish.
fn fit_day() -> Text {
  bins("day", `"added","language":"en","text":"Bins go on Monday. Put them out by 7am."`)
    + bins(
      "day",
      `"translated","from":"en","revision":1,`
        + `"text":"Cesglir biniau ddydd Llun. Rhowch nhw allan erbyn 7am."`,
    )
    + proofread_both("day", 1)
}

test "a cosmetic edit that drops another wins, and is reported" with scenarios {
  mend = `"edited","language":"en","revision":1,"change":"cosmetic",`
  log = fit_day()
    + bins("day", mend + `"text":"Bins go on Monday. Put them out by 7 am."`)
    + bins("day", mend + `"text":"Bins go on Monday; put them out by 7am."`)

  pair = """
    [Welsh]
    Cesglir biniau ddydd Llun. Rhowch nhw allan erbyn 7am.

    [English]
    Bins go on Monday; put them out by 7am.

    """
  with_tool(() => {
    expect run_command("publish bins", input: log) == CommandResult {
      stdout: pair,
      stderr: "instep: line 6: this overwrites revision 2, which it didn't start from\n",
    }
  })
}

fn translate(paragraph: Str, from: Str, revision: Size, text: Str) -> Text {
  bins(paragraph, "\"translated\",\"from\":\"{from}\",\"revision\":{revision},\"text\":\"{text}\"")
}

test "a late translation doesn't undo a corrected one, even after a cosmetic edit" with scenarios {
  log = bins("day", `"added","language":"en","text":"Monday. 7am."`)
    + translate("day", "en", 1, "Llun. 7yh.")
    + bins("day", `"edited","language":"en","revision":1,"change":"cosmetic","text":"Monday, 7am."`)
    + translate("day", "en", 2, "Llun, 7yb.")
    + bins("day", `"proofread","language":"cy","revision":2`)
    + bins("day", `"edited","language":"cy","revision":2,"change":"cosmetic","text":"Llun, 7 yb."`)
    + translate("day", "en", 1, "Dydd Llun. 7yh.")

  listed = """
    day
      Welsh 1 (translation of English 1): Llun. 7yh.
      Welsh 2 (translation of English 2): Llun, 7yb.
      Welsh 3 (cosmetic edit of 2, current, proofread): Llun, 7 yb.
      Welsh 4 (translation of English 1, set aside): Dydd Llun. 7yh.
      English 1 (drafted): Monday. 7am.
      English 2 (cosmetic edit of 1, current): Monday, 7am.

    """
  with_tool(() => {
    expect run_command("history bins", input: log) == CommandResult {
      stdout: listed,
      stderr: "instep: line 7: set aside, since it would replace a translation of a later revision\n",
    }
  })
}

test "each kind of line break is shown as a line feed is, except in JSON" with scenarios {
  welsh = `Neuadd y Sir\u000bYr Wyddgrug\u0085Sir y Fflint\fCymru`
  english = `County Hall\u2028Raikes Lane\u2029Mold\rFlintshire\r\nWales\u001b`
  log = bins("address", "\"added\",\"language\":\"en\",\"text\":\"{english}\"")
    + translate("address", "en", 1, welsh)
    + proofread_both("address", 1)

  pair = """
    [Welsh]
    Neuadd y Sir
    Yr Wyddgrug
    Sir y Fflint
    Cymru

    [English]
    County Hall
    Raikes Lane
    Mold
    Flintshire
    Wales\u{fffd}

    """
  with_tool(() => {
    expect run_command("publish bins", input: log) == CommandResult { stdout: pair }
    expect run_command("history bins", input: log).stdout
      .ends_with(": County Hall Raikes Lane Mold Flintshire Wales\u{fffd}\n")

    exact = json.decode<Published>(run_command("publish bins --json", input: log).stdout)
    expect exact.paragraphs[0].texts.cy == json.decode<Text>("\"{welsh}\"")
    expect exact.paragraphs[0].texts.en == json.decode<Text>("\"{english}\"")
  })
}

test "a line break in a name is still shown as U+FFFD" with scenarios {
  name = "a" + each(`\u000b`, `\f`, `\r`, `\u0085`, `\u2028`, `\u2029`) + "b"
  log = bins(name, `"added","language":"en","text":"Closed"`)
  with_tool(() => {
    expect run_command(each("work", "history bins"), input: log).stdout.contains("a\u{fffd}b")
  })
}
