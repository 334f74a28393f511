// Writes the logs that the command's tests replay, and has the beginnings and warnings that several
// share. The JSON is spelled out here, and not encoded from the program's own types, so that a test
// would notice if a field were renamed.
import ../language { Language }

// The paragraph that an entry is about. Each method returns lines of a log. Names and texts are
// put between quotes as they stand, so they may have JSON's escapes.
pub data Place { notice: Text, paragraph: Text }

pub fn bins(paragraph: Str) -> Place { Place { notice: "bins", paragraph } }

pub const day = bins("day")
pub const time = bins("time")

// Any entry, even one that the program refuses to read.
pub fn Place.entry(self, event: Str, fields: [Text]) -> Text {
  start = [field("notice", @notice), field("paragraph", @paragraph), field("event", event)]
  "\{{start.join(",")}{fields.map(each_field => ",{each_field}").join("")}}\n"
}

pub fn field(name: Str, value: Str) -> Text { "\"{name}\":\"{value}\"" }

fn optional(name: Str, value: Str?) -> List<Text> {
  if value is some(given) { [field(name, given)] } else { [] }
}

// The revision that a piece of work started from.
fn base(language: Language, revision: Size, key: Str = "language") -> List<Text> {
  [field(key, language.name), "\"revision\":{revision}"]
}

pub fn Place.added(self, language: Language, text: Str) -> Text {
  @entry("added", [field("language", language.name), field("text", text)])
}

pub fn Place.reused(self, source: Place, before: Str? = none) -> Text {
  names = [field("source_notice", source.notice), field("source_paragraph", source.paragraph)]
  @entry("reused", optional("before", before) + names)
}

pub fn Place.moved(self, before: Str? = none) -> Text {
  @entry("moved", optional("before", before))
}

// A change of meaning.
pub fn Place.changed(self, language: Language, revision: Size, text: Str) -> Text {
  @entry("edited", base(language, revision) + [field("change", "meaning"), field("text", text)])
}

// A cosmetic edit.
pub fn Place.mended(self, language: Language, revision: Size, text: Str) -> Text {
  @entry("edited", base(language, revision) + [field("change", "cosmetic"), field("text", text)])
}

pub fn Place.removed(self, language: Language, revision: Size) -> Text {
  @entry("removed", base(language, revision))
}

pub fn Place.split(
  self,
  language: Language,
  revision: Size,
  first: Str,
  second: Str,
  into: Str,
) -> Text {
  halves = [field("first", first), field("second", second), field("into", into)]
  @entry("split", base(language, revision) + halves)
}

pub fn Place.merged(
  self,
  language: Language,
  revision: Size,
  text: Str,
  absorbs: Str,
  absorbs_revision: Size,
) -> Text {
  rest = [field("text", text), field("absorbs", absorbs), "\"absorbs_revision\":{absorbs_revision}"]
  @entry("merged", base(language, revision) + rest)
}

pub fn Place.translated(self, from: Language, revision: Size, text: Str) -> Text {
  @entry("translated", base(from, revision, "from") + [field("text", text)])
}

pub fn Place.proofread(self, language: Language, revision: Size) -> Text {
  @entry("proofread", base(language, revision))
}

pub fn Place.both_proofread(self, revision: Size) -> Text {
  @proofread(:cy, revision) + @proofread(:en, revision)
}

// `compared` has the Welsh revision, and then the English.
pub fn Place.reconciled(
  self,
  compared: (Size, Size),
  cy: Str? = none,
  en: Str? = none,
  remove: Bool = false,
) -> Text {
  var fields: List<Text> = ["\"revisions\":\{\"cy\":{compared.0},\"en\":{compared.1}}"]
  if remove { fields.push(`"remove":true`) }
  @entry("reconciled", fields + optional("cy", cy) + optional("en", en))
}

// Two lines, which add a text and translate it.
pub fn Place.in_step(self, language: Language, text: Str, translation: Str) -> Text {
  @added(language, text) + @translated(language, 1, translation)
}

// Four lines, after which it's fit to publish.
pub fn Place.fit(self, language: Language, text: Str, translation: Str) -> Text {
  @in_step(language, text, translation) + @both_proofread(1)
}

// Eight lines, after which "day" and "time" are fit to publish.
pub fn fit_bins() -> Text {
  day.fit(:en, "Bins go on Monday.", "Cesglir biniau ddydd Llun.")
    + time.fit(:cy, "Rhowch nhw allan erbyn 7am.", "Put them out by 7am.")
}

// Ten lines, after which the English of "time" has gone into "day", and its Welsh has then changed.
pub fn disputed_merge() -> Text {
  fit_bins()
    + day.merged(:en, 1, "Bins go on Monday. Put them out by 7am.", "time", 1)
    + time.changed(:cy, 1, "Rhowch nhw allan erbyn 6am.")
}

// Three more, which make "day" fit.
pub fn finish_day() -> Text { day.translated(:en, 2, "Llun, 7yb.") + day.both_proofread(2) }

pub const example: Str = embed "../../examples/council.jsonl"

pub const example_warning =
  "instep: line 13: set aside, since both sides have changed, and have to be reconciled\n"

pub fn example_lines(count: Size) -> Text { example.lines()[..count].join("\n") + "\n" }

// The warning for a piece that had no text in the change's language, or had the revision
// `replaced`.
pub fn held_back(line: Size, piece: Str, replaced: Size? = none) -> Text {
  effect = if replaced is some(number) { "replaces revision {number} of" } else { "goes into" }
  "instep: line {line}: this also {effect} \"{piece}\", "
    + "which was split off, and has to be reconciled\n"
}
