import ./language { Both }
import ./notice { Passage }

test "a published text loses only what could harm a terminal" (character: Char) {
  tried = each(character, '\t', '\n', '\r', '\u{1b}', '\u{202e}')
  is_harmless = tried is '\t' | '\n' or not tried.is_unsafe_to_print()
  shown = if is_harmless { tried } else { '\u{fffd}' }
  expect pair([Passage { paragraph: "p", texts: Both { cy: "a{tried}b", en: "c{tried}d" } }])
    == "[Welsh]\na{shown}b\n\n[English]\nc{shown}d\n"
}
