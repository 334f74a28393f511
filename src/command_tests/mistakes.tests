// Mistakes in the log, through the command. Those that belong to a removal, a merge, a split or a
// reuse are with that event's tests.
import tasks
import server/scenarios { CommandResult, run_command }
import ../main { with_tool }
import ../register { Register, parse_entry }
import ../report
import ./entries { bins, day, example, example_lines, field }

test "a mistake stops the replay, and names its line" with scenarios {
  (entry, message) = each(
    (bins("x").moved(), `there's no paragraph "x"`),
    (day.moved(before: "day"), `"day" can't go before itself`),
    (day.added(:cy, "Eto"), `there's already a paragraph "day"`),
    (day.proofread(:cy, 1), "the paragraph has no Welsh revision 1"),
    (day.added(:cy, ""), `"text": can't be blank`),
    (
      day.entry("moved", [field("after", "time")]),
      `"after": the name at column 52 isn't allowed here`,
    ),
  )

  // A blank line is counted, and the last one needn't end.
  with_tool(() => {
    expect run_command("work", input: example_lines(1) + "\r\n" + entry.trim_end())
      == CommandResult { exit_code: 1, stderr: "instep: line 3: {message}\n" }
  })
}

// The entry may have been a change of meaning, so the pair from before it can't be trusted.
test "nothing is published from a log with a mistake in it" with scenarios {
  change = example.lines()[9]
  mistake = each(
    change.replace(`"revision":1`, `"revision":2`),
    change.replace(`"day"`, `"Day"`),
    change.replace(`"bins"`, `"bin"`),
    change.first_bytes(change.size - 1),
  )

  with_tool(() => {
    ended = run_command("publish bins", input: example_lines(9) + mistake)
    expect ended.exit_code == 1 and ended.stdout == ""
    expect ended.stderr.starts_with("instep: line 10: ")
  })
}

// Changes one byte of the example, or truncates it there.
test "a damaged log doesn't hang or crash the program" (position: u16, new_byte: u8?) {
  var input = copy example.bytes
  index = Int(position) % input.size
  if new_byte is some(byte) { input[index] = byte } else { input.truncate(index) }
  _ = tasks.isolated(limits: tasks.Limits { cpu: :total(1s), memory: 1 << 28 }, () => {
    var register = Register.new()
    for line in input.split('\n') {
      _ = register.apply(parse_entry(line)) catch _ { continue }
    }

    report.work(register).size
  })
}
