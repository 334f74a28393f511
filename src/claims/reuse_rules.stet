// What a reuse may do, for the claims of `Notice.apply` and `Register.apply`. None of this is built
// into the program, whose code for a reuse is `Notice.excerpt` and `Notice.reuse`.
import ../cuts { Cut }
import ../events { Event, Name, Reused }
import ../language { Language }
import ../notice { Notice }
import ../paragraph { Excerpt, Paragraph }
import ../side { Number }
import ./rules { after_event }

// Whether an event has a source, if it needs one.
pub spec fn has_source(event: Event, source: Excerpt?) -> Bool {
  event is not :reused(_) or source is not none
}

// A reuse makes its paragraph from the excerpt that it's given.
pub spec fn makes_a_copy(now: Notice, name: Name, event: Event, source: Excerpt?) -> Bool {
  opaque

  :reused(reused) = event else return true
  source is some(excerpt)
    and now.paragraphs.get(name) is some(made)
    and made.is_made_from(reused.source_notice, reused.source_paragraph, excerpt)
}

// The paragraph that a reuse names as its source.
pub spec fn source_of(notices: Map<Name, Notice>, reused: Reused) -> Paragraph? {
  from = notices.get(reused.source_notice) else return none
  from.paragraphs.get(reused.source_paragraph)
}

pub spec fn can_reuse(notices: Map<Name, Notice>, reused: Reused) -> Bool {
  notices.get(reused.source_notice) is some(from)
    and is_reusable(from.paragraphs, reused.source_paragraph)
}

// Whether a paragraph may be reused: it's fit, it isn't gone, and none of its words are in dispute.
pub spec fn is_reusable(paragraphs: Map<Name, Paragraph>, name: Name) -> Bool {
  paragraphs.get(name) is some(source)
    and source.is_fit()
    and not source.is_gone()
    and every part, found in paragraphs {
      if is_part_of(paragraphs, part, name) { found.standing() != :in_conflict }
    }
}

// Whether `part` is the paragraph `name`, or one that it has ever absorbed, or one that those have,
// and so on. That's to say that no group can have `name` and all that its members have absorbed,
// and yet leave out `part`.
pub spec fn is_part_of(paragraphs: Map<Name, Paragraph>, part: Name, name: Name) -> Bool {
  every group: Set<Name> {
    if group.has(name) and has_all_absorbed(group, paragraphs) { group.has(part) }
  }
}

pub spec fn has_all_absorbed(group: Set<Name>, paragraphs: Map<Name, Paragraph>) -> Bool {
  every member in group {
    if paragraphs.get(member) is some(found) {
      every absorbed in found.absorbed { group.has(absorbed) }
    }
  }
}

// Each side of a copy has just the source's current text, and says which revision that was. It
// needs no work, and nor did the source, so nothing is published that nobody has checked.
pub spec fn is_copy(made: Paragraph, source: Paragraph, reused: Reused) -> Bool {
  source.is_fit()
    and not source.is_gone()
    and made.is_fit()
    and not made.is_gone()
    and every language: Language {
      made.side(language).history is [only]
        and only.text == source.side(language).text()
        and only.origin is :reused(from)
        and from.notice == reused.source_notice
        and from.paragraph == reused.source_paragraph
        and from.revision == source.side(language).current
    }
}

// The rest proves that a copy and its source change apart. Notices are kept apart already, so this
// is about a source in the copy's own notice. A reuse starts the two apart, each event keeps them
// so, and then no change to one reaches the other.

// Whether no split made the copy, and the copy was first split after any that made the source.
spec fn are_apart(cuts: [Cut], made: Name, source: Name) -> Bool {
  every at, cut in cuts {
    cut.into != made
      and if cut.into == source {
        every before in 0..=at { cuts[before].from != made }
      }
  }
}

spec fn has_apart(notice: Notice, made: Name, source: Name) -> Bool {
  notice.paragraphs.has(made)
    and notice.paragraphs.has(source)
    and are_apart(notice.cuts, made, source)
}

pub proof fn copies_start_apart(was: Notice, made: Name, reused: Reused, excerpt: Excerpt?) {
  require was.paragraphs.has(reused.source_paragraph)

  claim if after_event(was, made, :reused(reused), excerpt) is some((now, _)) {
    has_apart(now, made, reused.source_paragraph)
  }
}

pub proof fn copies_stay_apart(
  was: Notice,
  made: Name,
  source: Name,
  name: Name,
  event: Event,
  excerpt: Excerpt?,
) {
  require has_apart(was, made, source)

  claim if after_event(was, name, event, excerpt) is some((now, _)) { has_apart(now, made, source) }

  claim if after_event(was, name, event, excerpt) is some((now, _)) {
    have_changed_apart(was, now, made, source, name, event)
  }

  if after_event(was, name, event, excerpt) is some((now, _)) {
    neither_changes_the_other(was, now, made, source, name, event)
  }
}

// Only an entry that names the copy changes it. One that does changes the source only by merging
// the copy with it, or with a paragraph that it's a piece of.
spec fn have_changed_apart(
  was: Notice,
  now: Notice,
  made: Name,
  source: Name,
  name: Name,
  event: Event,
) -> Bool {
  opaque

  if not changes(name, event, made) { return now.paragraphs.get(made) == was.paragraphs.get(made) }

  now.paragraphs.get(source) == was.paragraphs.get(source)
    or changes(name, event, source)
    or event is :merged(done)
      and if name == made {
        was.pieces(done.absorbs, done.language, done.absorbs_revision).has(source)
      } else {
        was.pieces(name, done.language, done.revision).has(source)
      }
}

// Whether an event on the paragraph `name` is about the paragraph `named`.
spec fn changes(name: Name, event: Event, named: Name) -> Bool {
  name == named or event is :merged(done) and done.absorbs == named
}

proof fn neither_changes_the_other(
  was: Notice,
  now: Notice,
  made: Name,
  source: Name,
  name: Name,
  event: Event,
) {
  require has_apart(was, made, source), rules.leaves_the_rest(was, now, name, event)

  claim have_changed_apart(was, now, made, source, name, event)

  match event {
    :edited(done) => neither_is_reached(was, made, source, name, done.language, done.revision)
    :removed(done) => neither_is_reached(was, made, source, name, done.language, done.revision)
    :split(done) => neither_is_reached(was, made, source, name, done.language, done.revision)
    :merged(done) => {
      neither_is_reached(was, made, source, name, done.language, done.revision)
      neither_is_reached(was, made, source, done.absorbs, done.language, done.absorbs_revision)
    }
    else => {}
  }
}

// The copy is no paragraph's piece, and the source isn't one of the copy's.
proof fn neither_is_reached(
  notice: Notice,
  made: Name,
  source: Name,
  name: Name,
  language: Language,
  number: Number,
) {
  spec pieces = notice.pieces(name, language, number)

  require has_apart(notice, made, source)

  claim not pieces.has(made)
  claim if name == made { not pieces.has(source) }

  if name == made and notice.cuts.find_where(cut => cut.into == source) is some(at) {
    side = notice.paragraphs[made].side(language)
    cuts.pieces_come_later(pieces, notice.cuts, made, language, side, number, at)
  }
}
