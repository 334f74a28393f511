// Proves that neither language is a paragraph's default: swap Welsh and English in all of its
// events, and every answer swaps. A draft or a copy starts the two off as mirror images, and each
// event keeps them so.
import ../events {
  Added, Edited, Event, Merged, Name, Proofread, Reconciled, Removed, Split, Translated,
}
import ../language { Both, Language, other }
import ../paragraph { Job, Paragraph }
import ../side { Wording }
import ./rules { applied_alone }

pub proof fn drafts_are_mirrored(language: Language, text: Wording) {
  claim are_mirrored(Paragraph.draft(language, text), Paragraph.draft(other(language), text))
}

pub proof fn copies_are_mirrored(this: Paragraph, that: Paragraph, notice: Name, name: Name) {
  require are_mirrored(this, that)

  claim if this.excerpt() is some(one) {
    that.excerpt() is some(two)
      and are_mirrored(Paragraph.reuse(notice, name, one), Paragraph.reuse(notice, name, two))
  }
}

pub proof fn events_keep_the_mirror(this: Paragraph, that: Paragraph, event: Event) {
  require are_mirrored(this, that)

  claim if applied_alone(this, event) returns one {
    applied_alone(that, mirrored(event)) returns two
      and one.outcome == two.outcome
      and are_mirrored(one.paragraph, two.paragraph)
      and if one.second_half is some(half) {
        two.second_half is some(twin) and are_mirrored(half, twin)
      }
  }

  // The whole claim at once is too long a search.
  prove if applied_alone(this, event) returns one {
    applied_alone(that, mirrored(event)) returns two and one.outcome == two.outcome
  } by {
    cases event
  }

  prove if applied_alone(this, event) returns one {
    applied_alone(that, mirrored(event)) returns two and are_mirrored(one.paragraph, two.paragraph)
  } by {
    cases event
  }
}

pub proof fn answers_are_mirrored(this: Paragraph, that: Paragraph, job: Job) {
  require are_mirrored(this, that)

  claim this.jobs().has(job) == that.jobs().has(mirrored_job(job))
  claim this.fit_texts() == that.fit_texts().map(texts => swapped(texts))
}

spec fn are_mirrored(this: Paragraph, that: Paragraph) -> Bool {
  this.sides.cy == that.sides.en and this.sides.en == that.sides.cy
}

pub fn swapped<T: Copy>(both: Both<T>) -> Both<T> { Both { cy: both.en, en: both.cy } }

pub fn mirrored(event: Event) -> Event {
  match event {
    :added(e) => :added(Added { ..e, language: other(e.language) })
    :reused(e) => :reused(e)
    :edited(e) => :edited(Edited { ..e, language: other(e.language) })
    :removed(e) => :removed(Removed { ..e, language: other(e.language) })
    :split(e) => :split(Split { ..e, language: other(e.language) })
    :merged(e) => :merged(Merged { ..e, language: other(e.language) })
    :moved(e) => :moved(e)
    :translated(e) => :translated(Translated { ..e, from: other(e.from) })
    :proofread(e) => :proofread(Proofread { ..e, language: other(e.language) })
    :reconciled(e) =>
      :reconciled(Reconciled { ..e, revisions: swapped(e.revisions), cy: e.en, en: e.cy })
  }
}

spec fn mirrored_job(job: Job) -> Job {
  match job {
    :translate(from, number) => :translate(other(from), number)
    :proofread(language, number) => :proofread(other(language), number)
    :reconcile(numbers) => :reconcile(swapped(numbers))
  }
}
