// A paragraph in both languages, and the rules that decide which side is behind.
//
// Each piece of work names the revision that it started from. Work that has been overtaken since is
// set aside, and only a mistake in the log is a failure.
import ./language { Both, Language, other }
import ./side { Mark, Number, Origin, Side, Stamp, Wording }

pub type Standing = in_step | behind(Language) | in_conflict

pub type Outcome =
  | applied
  | overwrote(Number)  // applied, over this change of meaning that the editor hadn't seen
  | set_aside(Reason)

pub table Reason | message: Str {
  outdated       | "it was made from an outdated revision"
}

pub data NoSuchRevision { language: Language, number: Number }

pub type Paragraph { pub readonly sides: Both<Side> }

pub fn Paragraph.draft(language: Language, take text: Wording) -> Paragraph {
  var sides = Both { cy: Side.blank(), en: Side.blank() }
  sides.at(language).rewrite(text, :drafted, Stamp { own: 1 })
  Paragraph { sides }
}

pub fn Paragraph.side(self, language: Language) -> read Side { @sides.at(language) }

// Whether this side has a change of meaning that the other doesn't reflect.
pub fn Paragraph.is_ahead(self, language: Language) -> Bool {
  @side(language).stamp().own > @side(other(language)).stamp().reflects
}

pub fn Paragraph.standing(self) -> Standing {
  match (@is_ahead(:cy), @is_ahead(:en)) {
    (false, false) => :in_step
    (true, false) => :behind(:en)
    (false, true) => :behind(:cy)
    (true, true) => :in_conflict
  }
}

// Records an edit of revision `base`. A change of meaning may start from 0, the blank page.
pub fn Paragraph.revise(
  edit self,
  language: Language,
  base: Number,
  mark: Mark,
  take text: Wording,
) -> Outcome {
  if mark == :cosmetic or base != 0 { @check_exists(language, base) }

  edit edited = @sides.at(language)
  match mark {
    :meaning => change_meaning(edit edited, base, text, :edited(mark, base))
    :cosmetic if edited.has_current_meaning(base) => {
      edited.touch_up(text, base)
      :applied
    }
    // Otherwise, mending a typo in an old text would bring back its meaning unnoticed.
    :cosmetic => {
      edited.set_aside(text, :edited(mark, base))
      :set_aside(:outdated)
    }
  }
}

fn change_meaning(edit changed: Side, base: Number, take text: Wording, origin: Origin) -> Outcome {
  seen = changed.stamp_at(base)
  now = changed.stamp()

  // An edit of an old revision lacks whatever has been translated into this side since.
  reflects = min(seen.reflects, now.reflects)
  changed.rewrite(text, origin, Stamp { own: changed.next_number(), reflects })
  if seen.own < now.own { :overwrote(now.own) } else { :applied }
}

fn Paragraph.check_exists(self, language: Language, number: Number) {
  if @side(language).revision(number) is none { fail NoSuchRevision { language, number } }
}
