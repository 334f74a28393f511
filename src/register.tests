import ./events { Added, Reconciled }
import ./language { Both }

fn entry(fields: Str) -> Entry { parse_entry(`{"notice":"n","paragraph":"p",` + fields + "}") }

test "an entry's fields stand side by side" {
  expect entry(`"event":"added","language":"cy","text":"Dŵr"`).event.value
    == :added(Added { language: :cy, text: "Dŵr" })
  expect entry(`"event":"reconciled","revisions":{"cy":2,"en":3},"en":"Water"`).event.value
    == :reconciled(Reconciled { revisions: Both { cy: 2, en: 3 }, en: "Water" })
}

test "any entry reads back" (written: Entry) { expect parse_entry(json.encode(written)) == written }

test "an entry that leaves room for doubt is refused" {
  fields = each(
    `"event":"added","text":"No language"`,
    `"event":"added","language":"fr","text":"Eau"`,
    `"event":"added","language":"en","text":" "`,
    `"event":"edited","language":"en","revision":1,"text":"No mark"`,
    `"event":"edited","language":"en","revision":1,"change":"meaning","text":"x","text":"Twice"`,
    `"event":"edited","language":"en","change":"meaning","text":"No revision"`,
    `"event":"translated","from":"en","text":"No revision"`,
    `"event":"translated","revision":1,"text":"No language"`,
    `"event":"split","language":"en","first":"No","second":"revision","into":"q"`,
    `"event":"reconciled","revisions":{"cy":2}`,
    `"event":"proofread","language":"en"`,
    `"event":"proofread","language":"en","revision":-1`,
    `"event":"reconciled","revisions":{"cy":2,"en":3},"english":"Water"`,
    `"event":"moved","after":"q"`,
    `"event":"reused","source_paragraph":"q"`,
    `"event":"reused","source_notice":"m","source_paragraph":"q","revision":1`,
    `"event":"deleted"`,
  )
  expect entry(fields) fails json.Error { .. }
}

test "notices are separate, and a refused entry doesn't begin one" {
  var register = Register.new()
  added = entry(`"event":"added","language":"cy","text":"Dŵr"`)
  expect register.apply(entry(`"event":"moved"`)) fails BadName.unknown("p")
  expect register.notices.is_empty()
  expect register.apply(added) == :applied
  expect register.apply(Entry { ..added, notice: "m" }) == :applied
  expect register.apply(added) fails BadName.taken("p")
  expect register.notices.keys() == ["n", "m"]
}
