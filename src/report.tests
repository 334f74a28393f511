import ./events { Added }
import ./language { Both }
import ./notice { Passage }

const breaks: List<Text> = ["\n", "\r\n", "\r", "\u{b}", "\u{c}", "\u{85}", "\u{2028}", "\u{2029}"]

// What `publish` and `history` print of a paragraph with this text.
fn printed(text: Str) -> (Text, Text) {
  var notice = Notice.new()
  _ = notice.apply("p", :added(Added { language: :cy, text }))
  (pair([Passage { paragraph: "p", texts: Both { cy: text, en: text } }]), history(notice))
}

test "a text keeps its line breaks, and loses only what could harm a terminal" (character: Char) {
  tried = each(character, '\t', '\n', '\r', '\u{1b}', '\u{1c}', '\u{84}', '\u{2028}', '\u{202e}')
  shown = if tried == '\t' or not tried.is_unsafe_to_print() { tried } else { '\u{fffd}' }
  (published, listed) = if breaks.has("{tried}") { ('\n', ' ') } else { (shown, shown) }
  expect pair([Passage { paragraph: "p", texts: Both { cy: "a{tried}b", en: "c{tried}d" } }])
    == "[Welsh]\na{published}b\n\n[English]\nc{published}d\n"
  expect printed("a{tried}b").1 == "p\n  Welsh 1 (drafted, current): a{listed}b\n"
}

test "any two line breaks are shown as two line feeds are, wherever they come" {
  (first, second) = (each(breaks), each(breaks))
  layout = each("12a", "1a2", "a12", "a12b", "a1b2c")
  with_feeds = layout.replace("12", if first + second == "\r\n" { "1" } else { "12" })
  expect printed(layout.replace("1", first).replace("2", second))
    == printed(with_feeds.replace("1", "\n").replace("2", "\n"))
}
