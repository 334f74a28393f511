// The command's reports. Where both languages appear, they're in the order of their codes.
import printf { replace_control_chars }
import ./language { Language, other }
import ./notice { Notice, Pair }
import ./paragraph { Job, Paragraph }
import ./register { Register }
import ./side { Number, Origin, Side }

// The work that's outstanding in every notice, under a heading for each kind.
pub fn work(register: Register) -> Text {
  var sections = Map<Text, Text>()
  for from in Language.all { sections[direction(from)] = "" }
  for heading in [reconciling, proofreading] { sections[heading] = "" }

  for name, notice in register.notices {
    for task in notice.tasks() {
      (heading, revisions) = describe(task.job, notice.paragraphs[task.paragraph])
      sections[heading] += "  {full_name(name, task.paragraph)}: {revisions}\n"
    }
  }

  var report = ""
  for heading, lines in sections {
    if not lines.is_empty() { report.add("{heading}\n{lines}") }
  }

  if report.is_empty() { "Nothing is outstanding.\n" } else { report }
}

const reconciling = "Reconcile"
const proofreading = "Proofread"

fn direction(from: Language) -> Text { "Translate {from.title} into {other(from).title}" }

fn describe(job: Job, paragraph: Paragraph) -> (Text, Text) {
  match job {
    :translate(from, source) => (direction(from), label(from, source))
    :reconcile(numbers) =>
      (reconciling, "{marked(paragraph, :cy, numbers.cy)} and {marked(paragraph, :en, numbers.en)}")
    :proofread(language, number) => (proofreading, marked(paragraph, language, number))
  }
}

// A revision's label, which says if it's a removal.
fn marked(paragraph: Paragraph, language: Language, number: Number) -> Text {
  plain = label(language, number)
  revision = paragraph.side(language).history[number - 1]
  match revision.origin {
    :absorbed(_, into) => "{plain} (merged into {replace_control_chars(into.value)})"
    else => if revision.is_removal() { "{plain} (removed)" } else { plain }
  }
}

// The whole notice in one language, and then in the other.
pub fn pair(passages: Pair) -> Text {
  Language.all
    .map(language => {
      texts = passages.map(passage => printable_lines(passage.texts.at(language), "\n"))
      "[{language.title}]\n{texts.join("\n\n")}\n"
    })
    .join("\n")
}

// CR LF comes first, so that it counts as one.
const line_breaks: List<Text> = ["\r\n", "\r", "\u{b}", "\u{c}", "\u{85}", "\u{2028}", "\u{2029}"]

// A text that's safe for a terminal, with `between` for each line break, of whatever kind.
fn printable_lines(text: Str, between: Str) -> Text {
  var fed: Text = text
  for line_break in line_breaks {
    if fed.contains(line_break) { fed = fed.replace(line_break, "\n") }
  }

  fed.lines().map(line => printable_line(line)).join(between)
}

fn printable_line(line: Str) -> Text {
  line.split('\t').map(piece => replace_control_chars(piece)).join("\t")
}

// Every revision of each paragraph, with its number and where it came from.
pub fn history(notice: Notice) -> Text {
  var report = ""
  for name in notice.order {
    report.add("{replace_control_chars(name)}\n")
    for language in Language.all {
      report.add(side_history(language, notice.paragraphs[name].side(language)))
    }
  }

  report
}

fn side_history(language: Language, side: Side) -> Text {
  var lines = ""
  for index, revision in side.history {
    number = index + 1
    var facts: List<Text> = [origin(language, revision.origin)]
    if revision.is_set_aside { facts.push("set aside") }
    if number == side.current { facts.push("current") }
    if number == side.current and side.is_proofread { facts.push("proofread") }
    lines.add("  {label(language, number)} ({facts.join(", ")})")
    if revision.text is some(text) { lines.add(": {printable_lines(text, " ")}") }
    lines.add("\n")
  }

  lines
}

fn origin(language: Language, how: Origin) -> Text {
  match how {
    :drafted | :edited(_, 0) => "drafted"
    :edited(:cosmetic, base) => "cosmetic edit of {base}"
    :edited(:meaning, base) => "change of meaning to {base}"
    :removed(base) => "removal of {base}"
    :absorbed(base, into) => "merge of {base} into {replace_control_chars(into.value)}"
    :merged(base, source) =>
      "merge of {base} and {replace_control_chars(source.paragraph)} {source.revision}"
    :first_half(base) => "first half of {base}"
    :second_half => "second half of a split"
    :unsplit => "copied whole from before a split"
    :translated(source) => "translation of {label(other(language), source)}"
    :reconciled(counterpart) => "reconciled with {label(other(language), counterpart)}"
    :reused(from) =>
      "reused from {label(language, from.revision)} of {full_name(from.notice, from.paragraph)}"
  }
}

fn label(language: Language, number: Number) -> Text { "{language.title} {number}" }

fn full_name(notice: Str, paragraph: Str) -> Text { replace_control_chars("{notice}/{paragraph}") }
