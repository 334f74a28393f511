// The terms that a paragraph's claims use. None of this is built into the program.
part of paragraph

// What the stamps on one side can be, given those on the other.
spec fn is_coherent(this: Side, that: Side) -> Bool {
  own = this.stamp().own
  is_alone_ahead = own > that.stamp().reflects and that.stamp().own <= this.stamp().reflects

  (every index, revision in this.history { revision.stamp.own <= min(own, index + 1) })
    and (every revision in that.history { revision.stamp.reflects <= own })
    and if is_alone_ahead {
      this.meaning_since == own and every revision in that.history {
        revision.is_set_aside or revision.stamp.reflects < own
      }
    }
}

// Whether each translation and cosmetic edit has just the changes of the revision that it names,
// even if it was set aside. Only a revision that took effect has a translation that does. A change
// of meaning has no more of the other side's changes than the revision that it names.
spec fn has_true_sources(this: Side, that: Side) -> Bool {
  every revision in this.history {
    match revision.origin {
      :translated(number) => that.revision(number) is some(source)
        and (revision.is_set_aside or not source.is_set_aside)
        and revision.stamp.reflects == source.stamp.own
        and revision.stamp.own == source.stamp.reflects
      :edited(:cosmetic, base) => this.revision(base)?.stamp == revision.stamp
      :edited(:meaning, base) | :removed(base) | :absorbed(base, _) | :merged(base, _) =>
        revision.stamp.reflects <= this.stamp_at(base).reflects
      else => true
    }
  }
}

// Whether a removal on this side has seen all of the other, if that side isn't ahead.
spec fn is_disputed_or_seen(this: Side, that: Side) -> Bool {
  if this.is_removed() and that.stamp().own <= this.stamp().reflects {
    removal_has_seen(this, that)
  }
}

// Whether this side's removal was made from a revision that had each of the other side's changes,
// or both sides were removed by a reconciliation. A copy of a removal has seen nothing.
spec fn removal_has_seen(this: Side, that: Side) -> Bool {
  match meaning_origin(this) {
    some(:removed(base)) | some(:absorbed(base, _)) => every later in this.stamp_at(
      base
    ).reflects..that.history.size {
      not that.history[later].is_change()
    }
    some(:reconciled(_)) => meaning_origin(that) is some(:reconciled(_)) and that.is_removed()
    else => false
  }
}

// What it takes for two sides to mean the same, without looking at a stamp. Apart from cosmetic
// edits, one is a translation of the other as it stands, or both are as they were reconciled or
// reused.
spec fn are_matched(this: Side, that: Side) -> Bool {
  is_translation_of(this, that)
    or is_translation_of(that, this)
    or meaning_origin(this) is some(:reconciled(_)) and meaning_origin(that) is some(:reconciled(_))
    or meaning_origin(this) is some(:reused(_)) and meaning_origin(that) is some(:reused(_))
}

spec fn is_translation_of(this: Side, that: Side) -> Bool {
  meaning_origin(this) is some(:translated(source)) and that.has_current_meaning(source)
}

spec fn meaning_origin(this: Side) -> Origin? { this.revision(this.meaning_since)?.origin }

// Whether this side's history has a merge that absorbed the paragraph with this name.
spec fn has_merge_of(this: Side, name: Name) -> Bool {
  any revision in this.history {
    revision.origin is :merged(_, source) and source.paragraph == name
  }
}

// Whether the outcome of work on revision `base` names the last work that it overwrote. It names a
// cosmetic edit only if nothing more was lost. The blank page and a revision that was set aside
// were never current, so a change to one overwrites whatever is.
pub spec fn reports_loss(outcome: Outcome, was: Side, base: Number) -> Bool {
  seen = if was.revision(base) is some(start) and not start.is_set_aside { base } else { 0 }
  match outcome {
    :applied => is_untouched_since(was, seen)
    :overwrote(lost) => seen < lost <= was.history.size
      and if is_unchanged_since(was, seen) {
        not was.history[lost - 1].is_set_aside and is_untouched_since(was, lost)
      } else {
        was.history[lost - 1].is_rewrite() and is_unchanged_since(was, lost)
      }
    :set_aside(_) | :reached(_, _) | :merged(_, _, _) => false
  }
}

spec fn is_unchanged_since(this: Side, number: Number) -> Bool {
  every later in number..this.history.size { not this.history[later].is_rewrite() }
}

spec fn is_untouched_since(this: Side, number: Number) -> Bool {
  every later in number..this.history.size { this.history[later].is_set_aside }
}

// Whether revision `base` has had a change of meaning since `was`, with this text and origin.
pub spec fn Paragraph.has_changed(
  self,
  was: Paragraph,
  language: Language,
  base: Number,
  text: Wording?,
  origin: Origin,
) -> Bool {
  // It follows that the change is current, and outdates every revision before it.
  claim if result {
    @side(language).text() == text and every number: Number {
      @side(language).has_current_meaning(number) == (number == @side(language).history.size)
    }
  }

  claim if result and origin is not :translated(_) {
    @side(language).stamp().own == @side(language).history.size
  }

  @side(language).has_added(was.side(language), text, origin, false)
    and @side(language).meaning_since == @side(language).history.size
    and not @side(language).is_proofread
    and @side(other(language)) == was.side(other(language))
    and @is_ahead(language)
    and (@standing() == :in_conflict) == was.misses_other_side(language, base)
}

// Whether all that has changed since `was` is the history.
spec fn Paragraph.stands_as(self, was: Paragraph) -> Bool {
  @standing() == was.standing() and every language: Language {
    @side(language).current == was.side(language).current
      and @side(language).text() == was.side(language).text()
      and @side(language).is_proofread == was.side(language).is_proofread
  }
}

// Whether each side still has all the revisions and changes that it had in `was`.
pub spec fn Paragraph.follows(self, was: Paragraph) -> Bool {
  every language: Language {
    was.side(language).history.is_prefix_of(@side(language).history)
      and was.side(language).stamp().own <= @side(language).stamp().own
  }
}

// Whether it has been given this text since `was`, and so is in conflict.
pub spec fn Paragraph.has_received(
  self,
  was: Paragraph,
  language: Language,
  text: Wording?,
  origin: Origin,
) -> Bool {
  @standing() == :in_conflict
    and @side(language).has_added(was.side(language), text, origin, false)
    and @side(language).text() == text
    and @side(language).meaning_since == @side(language).history.size
    and not @side(language).is_proofread
    and @side(other(language)) == was.side(other(language))
}

// Whether it's a new copy of this excerpt, which needs no work.
pub spec fn Paragraph.is_made_from(self, notice: Name, paragraph: Name, source: Excerpt) -> Bool {
  @is_fit() and not @is_gone() and every language: Language {
    @side(language).history is [only]
      and only.text == source.texts.at(language)
      and only.origin is :reused(from)
      and from.notice == notice
      and from.paragraph == paragraph
      and from.revision == source.revisions.at(language)
  }
}
