// How the command prints tabs, line breaks and characters that could harm a terminal.
import json
import server/scenarios { CommandResult, run_command }
import ../main { with_tool }
import ../notice { Pair }
import ./entries { Place, bins, example_lines }

// What a caller reads of `publish --json`.
data Published is json.Json { paragraphs: Pair }

test "JSON has the exact text, and the plain report is safe for a terminal" with scenarios {
  log = example_lines(10).replace("Put them out", `Put\nthem\u001bout`)
  with_tool(() => {
    expect run_command("publish bins", input: log).stdout
      .ends_with("Put\nthem\u{fffd}out by 7am.\n")
    expect run_command("publish bins --json", input: log).stdout
      == `{"is_current":false,"paragraphs":[{"paragraph":"day","texts":`
        + `{"cy":"Cesglir biniau ddydd Llun.","en":"Bins are collected on Monday."}},`
        + `{"paragraph":"time","texts":`
        + `{"cy":"Rhowch nhw allan erbyn 7am.","en":"Put\nthem\u001bout by 7am."}}]}`
        + "\n"
  })
}

test "a tab in a text is printed as a tab" with scenarios {
  log = example_lines(9).replace("out by", `out\tby`)
  with_tool(() => {
    expect run_command(each("publish bins", "history bins"), input: log).stdout
      .ends_with("Put them out\tby 7am.\n")
  })
}

test "each kind of line break is shown as a line feed is, except in JSON" with scenarios {
  welsh = `Neuadd y Sir\u000bYr Wyddgrug\u0085Sir y Fflint\fCymru`
  english = `County Hall\u2028Raikes Lane\u2029Mold\rFlintshire\r\nWales\u001b`
  log = bins("address").fit(:en, english, welsh)

  pair = """
    [Welsh]
    Neuadd y Sir
    Yr Wyddgrug
    Sir y Fflint
    Cymru

    [English]
    County Hall
    Raikes Lane
    Mold
    Flintshire
    Wales\u{fffd}

    """
  with_tool(() => {
    expect run_command("publish bins", input: log) == CommandResult { stdout: pair }
    expect run_command("history bins", input: log).stdout
      .ends_with(": County Hall Raikes Lane Mold Flintshire Wales\u{fffd}\n")

    exact = json.decode<Published>(run_command("publish bins --json", input: log).stdout)
    expect exact.paragraphs[0].texts.cy == json.decode<Text>("\"{welsh}\"")
    expect exact.paragraphs[0].texts.en == json.decode<Text>("\"{english}\"")
  })
}

test "blank lines in a text are kept, but a line break at its very end isn't shown" with scenarios {
  log = bins("day")
    .fit(:cy, `Llun:\t7yb\r\n\r\nMawrth:\t8yb\u2028`, `Monday:\t7am\n\nTuesday:\t8am\n`)
  with_tool(() => {
    expect run_command("publish bins", input: log) == CommandResult {
      stdout: "[Welsh]\nLlun:\t7yb\n\nMawrth:\t8yb\n\n[English]\nMonday:\t7am\n\nTuesday:\t8am\n",
    }
  })
}

test "names are exact, and safe for a terminal" with scenarios {
  log = Place { notice: `n\u001b`, paragraph: "p" }.added(:en, "Closed")
    + Place { notice: "n", paragraph: `p\nq` }.added(:en, "Closed")
    + Place { notice: "N", paragraph: `p\nq` }.added(:en, "Open")

  listed = "  n\u{fffd}/p: English 1\n  n/p\u{fffd}q: English 1\n  N/p\u{fffd}q: English 1\n"
  with_tool(() => {
    expect run_command("work", input: log)
      == CommandResult { stdout: "Translate English into Welsh\n{listed}Proofread\n{listed}" }
    expect run_command("history n", input: log)
      == CommandResult { stdout: "p\u{fffd}q\n  English 1 (drafted, current): Closed\n" }
    expect run_command("work", input: bins(`\u001b`).moved()).stderr
      == `instep: line 1: there's no paragraph "\x1b"` + "\n"
  })
}

test "a line break in a name is shown as U+FFFD" with scenarios {
  name = "a" + each(`\u000b`, `\f`, `\r`, `\u0085`, `\u2028`, `\u2029`) + "b"
  log = bins(name).added(:en, "Closed")
  with_tool(() => {
    expect run_command(each("work", "history bins"), input: log).stdout.contains("a\u{fffd}b")
  })
}
