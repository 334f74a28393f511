// Removing a paragraph, and withdrawing a notice, through the command.
import server/scenarios { CommandResult, run_command }
import ../main { with_tool }
import ./entries { bins, day, fit_bins, time }

// Ten lines, after which "time" is gone, and its removal has been proofread.
fn without_time() -> Text { fit_bins() + time.removed(:en, 1) + time.proofread(:en, 2) }

test "a removal is proofread but not translated, and holds back the pair" with scenarios {
  log = fit_bins() + time.removed(:en, 1)
  with_tool(() => {
    expect run_command("work", input: log)
      == CommandResult { stdout: "Proofread\n  bins/time: English 2 (removed)\n" }
    expect run_command("publish bins", input: log).stdout.ends_with("Put them out by 7am.\n")
    expect run_command("history bins", input: log).stdout
      .ends_with("\n  English 2 (removal of 1, current)\n")
  })
}

test "the pair leaves out a paragraph that's gone, in both languages" with scenarios {
  with_tool(() => {
    expect run_command("publish bins", input: without_time()) == CommandResult {
      stdout: "[Welsh]\nCesglir biniau ddydd Llun.\n\n[English]\nBins go on Monday.\n",
    }

    expect run_command("publish bins --json", input: without_time()).stdout
      == `{"is_current":true,"paragraphs":[{"paragraph":"day","texts":`
        + `{"cy":"Cesglir biniau ddydd Llun.","en":"Bins go on Monday."}}]}`
        + "\n"
  })
}

test "a change of meaning to a removal brings the paragraph back" with scenarios {
  log = without_time() + time.changed(:en, 2, "Put them out by 8am.")

  listed = """
    Translate English into Welsh
      bins/time: English 3
    Proofread
      bins/time: English 3

    """
  with_tool(() => {
    expect run_command("work", input: log) == CommandResult { stdout: listed }
  })
}

test "a removal has no text, and the blank page can't be removed" with scenarios {
  no_text = "English revision 2 is a removal, so it has no text to work on"
  (entry, message) = each(
    (time.removed(:en, 2), no_text),
    (time.mended(:en, 2, "."), no_text),
    (time.split(:en, 2, "1", "2", "lid"), no_text),
    (time.translated(:en, 2, "Dim"), no_text),
    (
      time.reconciled((1, 2), cy: "Dim"),
      "English revision 2 is a removal, so it has no text to keep",
    ),
    (
      time.reconciled((1, 2), cy: "Dim", remove: true),
      "a reconciliation can't both remove the paragraph and give it a text",
    ),
    (time.removed(:cy, 0), "the paragraph has no Welsh revision 0"),
  )

  with_tool(() => {
    expect run_command("work", input: without_time() + entry)
      == CommandResult { exit_code: 1, stderr: "instep: line 11: {message}\n" }
  })
}

test "two removals are a conflict, until a reconciliation agrees to remove" with scenarios {
  disputed = without_time() + time.removed(:cy, 1)
  agreed = disputed + time.reconciled((2, 2), remove: true)
  with_tool(() => {
    expect run_command("work", input: disputed).stdout
      == "Reconcile\n  bins/time: Welsh 2 (removed) and English 2 (removed)\n"
    expect run_command("work", input: agreed).stdout
      == "Proofread\n  bins/time: Welsh 3 (removed)\n  bins/time: English 3 (removed)\n"
  })
}

test "a notice is withdrawn until it's next fit with a paragraph in it" with scenarios {
  removed = without_time() + day.removed(:cy, 1)
  withdrawn = removed + day.proofread(:cy, 2)
  begun = withdrawn + bins("new").added(:en, "Bins go on Friday.")
  finished = begun + bins("new").translated(:en, 1, "Dydd Gwener.") + bins("new").both_proofread(1)

  with_tool(() => {
    expect run_command("publish bins", input: removed).stdout.ends_with("Bins go on Monday.\n")
    expect run_command(each("publish bins", "publish bins --json"), input: each(withdrawn, begun))
      == CommandResult { exit_code: 4, stderr: "instep: the notice has been withdrawn\n" }
    expect run_command("publish bins", input: finished)
      == CommandResult { stdout: "[Welsh]\nDydd Gwener.\n\n[English]\nBins go on Friday.\n" }
  })
}
