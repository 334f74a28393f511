// These tests run the real main on a simulated machine.
import tasks
import server/scenarios { CommandResult, run_command, start_command }

const example: Str = embed "../examples/council.jsonl"

const example_warning =
  "instep: line 13: set aside, since both sides have changed, and have to be reconciled\n"

fn with_tool(scene: fn()) {
  scenarios.run(main, autostart: false, files: [("log", example)], scene)
}

fn example_lines(count: Size) -> Text { example.lines()[..count].join("\n") + "\n" }

test "work lists what's outstanding in each direction" with scenarios {
  listed = """
    Translate Welsh into English
      bins/day: Welsh 2
    Translate English into Welsh
      library/reopens: English 1
    Reconcile
      bins/time: Welsh 2 and English 3
    Proofread
      bins/day: Welsh 2
      library/closed: Welsh 1
      library/closed: English 2
      library/reopens: English 1

    """
  with_tool(() => {
    expect run_command("work log") == CommandResult { stdout: listed, stderr: example_warning }
    expect run_command("work", input: each("", example_lines(9)))
      == CommandResult { stdout: "Nothing is outstanding.\n" }
  })
}

test "an edit that overwrites another is reported" with scenarios {
  again = example.lines()[9]
  with_tool(() => {
    expect run_command("work", input: example_lines(10) + again).stderr
      == "instep: line 11: this overwrites revision 2, which it didn't start from\n"
  })
}

test "a mistake stops the replay, and names its line" with scenarios {
  (fields, message) = each(
    (`"paragraph":"x","event":"moved"`, `there's no paragraph "x"`),
    (`"paragraph":"day","event":"moved","before":"day"`, `"day" can't go before itself`),
    (
      `"paragraph":"day","event":"added","language":"cy","text":"Eto"`,
      `there's already a paragraph "day"`,
    ),
    (
      `"paragraph":"day","event":"proofread","language":"cy","revision":1`,
      "the paragraph has no Welsh revision 1",
    ),
    (`"paragraph":"day","event":"added","language":"cy","text":""`, `"text": can't be blank`),
  )

  with_tool(() => {
    expect run_command("work", input: example_lines(1) + "\r\n\{\"notice\":\"bins\",{fields}}")
      == CommandResult { exit_code: 1, stderr: "instep: line 3: {message}\n" }
  })
}

test "a wrong command line or a missing log exits with 2" with scenarios {
  with_tool(() => {
    expect run_command("work x")
      == CommandResult { exit_code: 2, stderr: "instep: \"x\": no such file or folder\n" }
    expect run_command("").exit_code == 2
    expect run_command("--help").stdout.contains("usage")
  })
}

// Changes one byte of the example, or truncates it there.
test "a damaged log doesn't hang or crash the program" (position: u16, new_byte: u8?) {
  var input = copy example.bytes
  index = Int(position) % input.size
  if new_byte is some(byte) { input[index] = byte } else { input.truncate(index) }
  _ = tasks.isolated(limits: tasks.Limits { cpu: :total(1s), memory: 1 << 28 }, () => {
    var register = Register.new()
    for line in input.split('\n') {
      _ = register.apply(parse_entry(line)) catch _ { continue }
    }

    report.work(register).size
  })
}

test "a reader that goes away ends the tool with 141" with scenarios {
  with_tool(() => {
    process = start_command("work log")
    process.close_output()
    expect process.wait_for_exit(1m) == 141
  })
}
