// Follows the README's examples, by replaying the entries that it shows.
import server/scenarios { CommandResult, run_command }
import ../main { with_tool }
import ./entries { Place, day, disputed_merge, finish_day, time }

const readme: Str = embed "../../README.md"

// The README's example of an entry about this paragraph, with this event.
fn advised(place: Place, event: Str) -> Text {
  start = place.entry(event, []).trim_suffix("}\n")
  line = readme.lines().first_where(line => line.trim().starts_with(start))
    else panic("the README has no such example")
  "{line.trim()}\n"
}

test "the README's steps carry a late change into a merged paragraph, in conflict or not"
    with scenarios {
  translated = day.translated(:en, 3, "Llun, 6yb.")
  (so_far, event, listed) = each(
    ("", "edited", translated + day.proofread(:cy, 2) + day.proofread(:en, 3)),
    (finish_day(), "edited", translated + day.both_proofread(3)),
    (day.changed(:cy, 1, "Dydd Llun."), "reconciled", day.both_proofread(3)),
  )

  log = disputed_merge()
    + so_far
    + advised(day, event)
    + advised(time, "reconciled")
    + listed
    + time.both_proofread(3)

  with_tool(() => {
    expect run_command("publish bins", input: log)
      == CommandResult { stdout: "[Welsh]\nLlun, 6yb.\n\n[English]\nMonday, 6am.\n" }
  })
}
