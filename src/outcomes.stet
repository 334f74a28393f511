// What came of an entry that was accepted. The command warns of all but `applied`.
import ./events { Name }
import ./side { Number }

pub type Outcome =
  | applied
  | overwrote(Number)  // applied, over this revision that the editor didn't start from
  | set_aside(Reason)
  // Applied, perhaps over such a revision, and also given to paragraphs that had been split off.
  | reached(pieces: List<Piece>, overwrote: Number?)
  // What came of each step of a merge: the removal from `absorbed`, and then the change of meaning.
  | merged(absorbed: Name, removal: Outcome, change: Outcome)

// A paragraph that a late change has put in conflict, and the revision that it replaced there. It's
// a piece of an earlier split, or else the related paragraph that a late split names.
pub data Piece { paragraph: Name, replaced: Number? }

pub table Reason  | message: Str {
  outdated        | "it was made from an outdated revision"
  in_conflict     | "both sides have changed, and have to be reconciled"
  would_overwrite | "it would overwrite a newer change"
  superseded      | "it would replace a translation of a later revision"
  not_in_conflict | "there's no conflict to reconcile"
}
