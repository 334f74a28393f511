// The mistakes that an entry can have. An entry with one is refused, and changes nothing. Work that
// has only been overtaken is no mistake, and is reported in an `Outcome`.
import ./events { Name, Reused }
import ./language { Language }
import ./side { Number }

pub type BadName = unknown(Name) | taken(Name) | before_itself(Name)

pub BadName is Shown {
  fn text(self) -> Text {
    match self {
      :unknown(name) => "there's no paragraph \"{name}\""
      :taken(name) => "there's already a paragraph \"{name}\""
      :before_itself(name) => "\"{name}\" can't go before itself"
    }
  }
}

pub data NoSuchRevision { language: Language, number: Number }

pub NoSuchRevision is Shown {
  fn text(self) -> Text { "the paragraph has no {@language.title} revision {@number}" }
}

pub type BadRemoval =
  | named(Language, Number)  // by work that needs a text to start from
  | kept(Language, Number)   // by a reconciliation that gives that side no text
  | with_text                // a reconciliation that removes the paragraph, and gives a text too

pub BadRemoval is Shown {
  fn text(self) -> Text {
    match self {
      :named(language, number) =>
        "{language.title} revision {number} is a removal, so it has no text to work on"
      :kept(language, number) =>
        "{language.title} revision {number} is a removal, so it has no text to keep"
      :with_text => "a reconciliation can't both remove the paragraph and give it a text"
    }
  }
}

pub type BadMerge =
  | itself(Name)
  | nothing_to_absorb(Name, Language, Number)  // the revision doesn't exist, or is a removal

pub BadMerge is Shown {
  fn text(self) -> Text {
    match self {
      :itself(name) => "\"{name}\" can't absorb itself"
      :nothing_to_absorb(name, language, number) =>
        "\"{name}\" has no {language.title} revision {number} with a text to absorb"
    }
  }
}

// Why the paragraph with these names can't be reused.
pub data BadSource { notice: Name, paragraph: Name, flaw: Flaw }

pub type Flaw =
  | unknown
  | gone
  | unfit
  | disputed(Name)  // a paragraph in conflict that it has absorbed, perhaps by way of others

pub fn BadSource.new(reused: Reused, flaw: Flaw) -> BadSource {
  BadSource { notice: reused.source_notice, paragraph: reused.source_paragraph, flaw }
}

pub BadSource is Shown {
  fn text(self) -> Text {
    reason: Text = match @flaw {
      :unknown => "there's no such paragraph"
      :gone => "it's gone"
      :unfit => "it has work outstanding"
      :disputed(part) => "it has absorbed \"{@notice}/{part}\", which is in conflict"
    }

    "\"{@notice}/{@paragraph}\" can't be reused, since {reason}"
  }
}
