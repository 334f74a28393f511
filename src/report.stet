// The command's reports. Where both languages appear, they're in the order of their codes.
import printf { replace_control_chars }
import ./language { Language, other }
import ./paragraph { Job }
import ./register { Register }
import ./side { Number }

// The work that's outstanding in every notice, under a heading for each kind.
pub fn work(register: Register) -> Text {
  var sections = Map<Text, Text>()
  for from in Language.all { sections[direction(from)] = "" }
  for heading in [reconciling, proofreading] { sections[heading] = "" }

  for name, notice in register.notices {
    for task in notice.tasks() {
      (heading, revisions) = describe(task.job)
      sections[heading] += "  {replace_control_chars("{name}/{task.paragraph}")}: {revisions}\n"
    }
  }

  var report = ""
  for heading, lines in sections {
    if not lines.is_empty() { report.add("{heading}\n{lines}") }
  }

  if report.is_empty() { "Nothing is outstanding.\n" } else { report }
}

const reconciling = "Reconcile"
const proofreading = "Proofread"

fn direction(from: Language) -> Text { "Translate {from.title} into {other(from).title}" }

fn describe(job: Job) -> (Text, Text) {
  match job {
    :translate(from, source) => (direction(from), label(from, source))
    :reconcile(numbers) => (reconciling, "{label(:cy, numbers.cy)} and {label(:en, numbers.en)}")
    :proofread(language, number) => (proofreading, label(language, number))
  }
}

fn label(language: Language, number: Number) -> Text { "{language.title} {number}" }
