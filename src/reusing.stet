// What a reuse may do, for the claims of `Notice.apply` and `Register.apply`. None of this is built
// into the program.
import ./events { Event, Name, Reused }
import ./language { Language }
import ./notice { Notice }
import ./paragraph { Excerpt, Paragraph }

// Whether an event has a source, if it needs one.
pub spec fn has_source(event: Event, source: Excerpt?) -> Bool {
  event is not :reused(_) or source is not none
}

// A reuse makes its paragraph from the excerpt that it's given.
pub spec fn makes_a_copy(now: Notice, name: Name, event: Event, source: Excerpt?) -> Bool {
  opaque

  :reused(reused) = event else return true
  source is some(excerpt)
    and now.paragraphs.get(name) is some(made)
    and made.is_made_from(reused.source_notice, reused.source_paragraph, excerpt)
}

// The paragraph that a reuse names as its source.
pub spec fn source_of(notices: Map<Name, Notice>, reused: Reused) -> Paragraph? {
  from = notices.get(reused.source_notice) else return none
  from.paragraphs.get(reused.source_paragraph)
}

// Each side of a copy has just the source's current text, and says which revision that was. It
// needs no work, and nor did the source, so nothing is published that nobody has checked.
pub spec fn is_copy(made: Paragraph, source: Paragraph, reused: Reused) -> Bool {
  source.is_fit()
    and not source.is_gone()
    and made.is_fit()
    and not made.is_gone()
    and every language: Language {
      made.side(language).history is [only]
        and only.text == source.side(language).text()
        and only.origin is :reused(from)
        and from.notice == reused.source_notice
        and from.paragraph == reused.source_paragraph
        and from.revision == source.side(language).current
    }
}
