// The two languages. The rules only ever speak of a language and its other, so that neither can
// become the default.

pub table Language | title: Str {
  cy               | "Welsh"
  en               | "English"
}

pub table other(language: Language) -> Language {
  :cy => :en
  :en => :cy
}

claim every language: Language { other(language) != language }

// One value for each language.
pub data Both<T> { cy: T, en: T }

pub fn Both.at(self, language: Language) -> edit T {
  match language {
    :cy => @cy
    :en => @en
  }
}
