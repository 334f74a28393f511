# Two Languages in Step

A Welsh council publishes each notice in Welsh and in English, and its officers may write in either. This program keeps the two in step, paragraph by paragraph. It reads the translation unit's log of work, and tells you what still needs translating or proofreading, and where both languages have changed and someone has to reconcile them. It also gives you the latest *pair* that's fit to publish, which is the whole notice in both languages. It's a library, with a small command.

## From a draft to a published pair

Run these commands in this folder. They build the program, log a Welsh draft, and ask what's left to do.

```sh
stet build
cat > pool.log <<'END'
{"notice":"pool","paragraph":"closed","event":"added","language":"cy","text":"Mae'r pwll ar gau."}
END
tmp/main work pool.log
```
```text
Translate Welsh into English
  pool/closed: Welsh 1
Proofread
  pool/closed: Welsh 1
```

"Welsh 1" is the first revision of the paragraph's Welsh. Log its translation, and the proofreading of both languages, and the notice can be published.

```sh
cat >> pool.log <<'END'
{"notice":"pool","paragraph":"closed","event":"translated","from":"cy","revision":1,"text":"The pool is closed."}
{"notice":"pool","paragraph":"closed","event":"proofread","language":"cy","revision":1}
{"notice":"pool","paragraph":"closed","event":"proofread","language":"en","revision":1}
END
tmp/main publish pool pool.log
```
```text
[Welsh]
Mae'r pwll ar gau.

[English]
The pool is closed.
```

If someone now changes the meaning of either language, the other is *behind*. This pair stays on offer, with a warning, until the change has been translated and both sides proofread.

## What's proved

The compiler proves these rules for every possible entry. The reference ends with [the others that it proves](#the-other-proved-rules).

- The pair is replaced just when every paragraph is *fit*. That means that its two languages match and both have been proofread, or that it's been removed without dispute and the removal has been proofread.
- Translating an outdated revision never clears a newer change.
- A change of meaning that didn't have the other language's last change leaves a *conflict*. Only a reconciliation that has seen the latest meaning on both sides ends it.
- A notice lists just the jobs that its paragraphs need, each with the current revisions. The list is empty just when the notice is fit to publish, or has no paragraphs.
- An entry that's refused changes nothing, and applying an entry never panics, as long as memory lasts.

All of the proofs share three limits:
- The program can't read either language. "Meaning" is what the log says, so it trusts each translation and reconciliation, and each edit that's marked as cosmetic.
- The two languages are matched a paragraph at a time. After late work on a split or a merge, a notice that's fit can still lack a sentence, or have both its old and its new wording.
- The proofs start at an entry that has been read, and stop at the values that the library returns.

## What's only tested

Example tests cover reading the log, stopping at a mistake, the printed reports and warnings, the exit codes and this page's examples. They also cover which paragraph a refused reuse names, if its source absorbed several that are in conflict. Generated characters test that a printed text keeps its line breaks, and loses only what could harm a terminal.

Generated logs are compared with a slow model after every event, and with the same log with its languages swapped. That checks:
- that a whole notice treats the two languages alike, which is proved only for one paragraph
- whether a translation that's outdated or done again is used, where no proved rule decides
- which reason is given for setting aside a translation or a reconciliation, or for refusing a reuse
- the order of the jobs and of the paragraphs that a late change reaches, and that none is listed twice
- that doing the jobs makes a notice fit
- every line that `history` prints

Other generated logs check that a late change or removal holds back just the paragraphs that have any of its sentences. Cutting both languages into four is tried in every order, and always gives four paragraphs to reconcile.

That names and texts aren't blank, and that revisions aren't negative, is checked as each entry is read.

# Reference

## The command

    tmp/main work [LOG]              # the work that's outstanding
    tmp/main publish NOTICE [LOG]    # the latest fit pair; --json gives its exact texts
    tmp/main history NOTICE [LOG]    # each revision, and which one it reflects

With no log, it reads standard input. Warnings go to standard error, as the first line here does:

```sh
tmp/main work examples/council.jsonl
```
```text
instep: line 13: set aside, since both sides have changed, and have to be reconciled
Translate Welsh into English
  bins/day: Welsh 2
Translate English into Welsh
  library/reopens: English 1
Reconcile
  bins/time: Welsh 2 and English 3
Proofread
  bins/day: Welsh 2
  library/closed: Welsh 1
  library/closed: English 2
  library/reopens: English 1
```

`publish` shows a line break in a text as a new line, and `history` as a space. A line break is a line feed, a carriage return, CRLF, U+000B, U+000C, U+0085, U+2028 or U+2029.

It exits with 1 for a mistake in the log, 2 for a wrong argument, an unknown notice or a log that can't be read, 3 if output was lost, and 4 if no pair has been fit to publish yet or the notice is withdrawn. A closed pipe ends it with 141.

## The log

Each line is a JSON object with a `notice`, a `paragraph` and an `event`. You choose the names. A language is `cy` or `en`.

| `event` | Its other fields | |
|-|-|-|
| `added` | `language`, `text`, `before`? | A new paragraph, before the one named or else at the end. |
| `reused` | `source_notice`, `source_paragraph`, `before`? | A new paragraph that's a copy of that one, placed as for `added` (see below). |
| `edited` | `language`, `revision`, `change`, `text` | `change` is `cosmetic` or `meaning`. Text written from scratch is a change of meaning to revision 0. |
| `removed` | `language`, `revision` | A change of meaning that leaves no text (see below). |
| `split` | `language`, `revision`, `first`, `second`, `into` | The second half becomes the new paragraph `into`, unless the other language has been split into it already (see below). |
| `merged` | `language`, `revision`, `text`, `absorbs`, `absorbs_revision` | Removes that revision of the paragraph `absorbs`, and then makes `text` a change of meaning to this one. |
| `moved` | `before`? | Moves it in both languages, before the one named or else to the end. |
| `translated` | `from`, `revision`, `text` | Writes the other language. Log a corrected translation this way too, since a change of meaning would put the original behind. |
| `proofread` | `language`, `revision` | That revision passed. |
| `reconciled` | `revisions`, `cy`?, `en`?, `remove`? | `revisions` are the two that were compared, as in `{"cy":2,"en":3}`. A side with no new text keeps its own. `"remove":true` gives both sides a removal instead, and can't go with a text. |

Each side of a paragraph numbers its revisions from 1. Every text or removal that's logged for it takes the next number, and a reconciliation takes one on both sides. If a split leaves a conflict, the new half starts with a revision 1 on both sides. `revision` is the one that the work started from, which is how late work is noticed. A revision is *outdated* if it was set aside, or something other than a cosmetic edit has since taken effect on its side.

Work that has been overtaken, such as a translation that would overwrite a newer change, is *set aside*. It's reported on standard error and keeps its number in the history, and the replay goes on. A mistake, such as a paragraph that doesn't exist, stops the replay.

A translation is also set aside if the text that it would replace translates a later revision, or comes from such a translation by cosmetic edits alone. That's so even if the later revision was only a cosmetic edit.

### Late work on a paragraph that has been split

A split is made in one language, and changes the meaning of both halves. The other language's text stays in the first paragraph. A revision of that text is *whole* if it was logged before the split, translates one that was, or comes from such a revision by edits alone. The split's *pieces* are the paragraph that it made, and any that were later cut from a piece by splits in the same language.

A change of meaning to a whole revision also gives its text to every piece, as that language's next revision there. Each piece is then in conflict until it has a reconciliation of its own, even if it had been moved, translated, proofread or reconciled. Standard error names each piece, and any revision that was replaced there.

A split of a whole revision is a late change too, and every piece gets its `second`.

To split both languages, give the same halves the same `into`. The cuts may come in any order. Paragraphs are *related* if they are, or come by splits in either language from, the same paragraph. A split that leaves its own paragraph in conflict may name any other related paragraph that a split in the other language made. Its revision needn't be whole, and may have been written from scratch. No paragraph is then made. The one that's named gets `second` once, as a piece does, and both need reconciling, since the languages may have been cut in different places. Any other `into` makes a paragraph as usual, or is a mistake if it's in use.

A late change is followed no further than that. These touch only the paragraphs that they name, so whoever reconciles or translates it has to carry anything more across:
- a cosmetic edit, or text written from scratch
- a late change in the split's own language, or a change to a translation of that
- a change to a revision that isn't whole, such as a translation of the first half, or a reconciliation since the split

Nor does a change reach a paragraph that was cut from a piece in the change's own language. A split that made no paragraph has no pieces.

### Removing, merging and withdrawing

A *removal* is a revision with no text. It follows all the rules for a change of meaning, so it can overwrite work, be in conflict, or be copied to the pieces of a split. It needs proofreading, but no translation. `work` marks it "(removed)", or "(merged into day)" if a merge into `day` wrote it.

A paragraph is *gone* when it's not in conflict, and a side that isn't behind has a removal as its current revision. Once that's proofread the paragraph counts as fit, and the pair leaves it out in both languages. It keeps its name, place and history. A change or a removal in the other language puts it in conflict, and an `edited` change of meaning to the removal brings it back.

Only that, proofreading and a reconciliation may name a removal. Such a reconciliation has to give that side a text, or else have `"remove":true`, which leaves a removal to proofread on each side. Revision 0 can't be removed.

A merge may absorb any other paragraph of its notice. If either of its steps is a mistake, neither happens. A late change to the absorbed paragraph isn't carried into the merged one, so this is left to do by hand:
- A change in the other language puts the absorbed paragraph in conflict, whether it's logged before or after the merge. Carry it over by the steps below. Nothing checks that you have.
- A change in the merge's own language brings the absorbed paragraph back, with a warning, so its text is there twice. Merge the two again, from their current revisions.

The reverse isn't followed either. If a late change overwrites the merged text, there's a warning, but the absorbed paragraph stays gone, so its words have to be put back.

A notice that's fit with all of its paragraphs gone is *withdrawn*, until it's next fit with a paragraph in it. Meanwhile `publish` prints nothing, says so on standard error and exits with 4.

### Carrying a late change into a merged paragraph

Say that the English of `time`, "7am.", is merged into `day`, and the Welsh of `time` is changed to 6am. Take these steps in order, with the revisions that `history` marks as current.

1. Write 6am into `day`, or into the paragraph that has since absorbed it. How depends on whether `work` lists that paragraph under Reconcile.

   If it doesn't, log a change of meaning, since a reconciliation would be set aside. Make it on a side that isn't waiting for a translation:

       {"notice":"bins","paragraph":"day","event":"edited","language":"en","revision":2,"change":"meaning","text":"Monday, 6am."}

   If it does, reconcile it, with 6am in both texts:

       {"notice":"bins","paragraph":"day","event":"reconciled","revisions":{"cy":2,"en":2},"cy":"Llun, 6yb.","en":"Monday, 6am."}

2. Check that the entry wasn't set aside, and only then agree to remove `time`:

       {"notice":"bins","paragraph":"time","event":"reconciled","revisions":{"cy":2,"en":2},"remove":true}

3. Do what `work` lists: translate `day` if you logged a change of meaning, proofread both of its sides, and proofread both removals in `time`. The notice is then published with 6am.

### Reusing a paragraph

    {"notice":"bins","paragraph":"help","event":"reused","source_notice":"standard","source_paragraph":"contact"}

The source may be in any notice, including the entry's own. The copy takes its current Welsh and English, each as revision 1, and needs no translation or proofreading. `history` says where each came from:

    Welsh 1 (reused from Welsh 2 of standard/contact, current, proofread): Ffoniwch ni.

So the source has to be fit to publish at that point in the log. It's a mistake to reuse one that doesn't exist, is gone, or still needs translating, reconciling or proofreading, and the message names it.

If none of those applies, it's still a mistake while any paragraph that the source has ever absorbed is in conflict, or any that those have absorbed, and so on. The message names the source and one such paragraph. Other work on them, or on the rest of the source's notice, doesn't stop a reuse.

From then on the copy is an ordinary paragraph. It isn't one of its source's pieces, and starts with none of its own.

### Limits that can catch you out

**Marks and translations**
- A change of meaning that's marked `cosmetic` needs no translation or proofreading, so it's published at once beside the other language's old text.
- While the two sides match, a translation can replace either one, even the original. A wrong `from` shows only as a proofreading job.
- A translation that's done again, or a reconciliation with a text, drops any cosmetic edits that it didn't see, with no warning.

**Splits**
- A late change or removal in the split's own language leaves the old second half in the notice. The warning of an overwrite doesn't name that paragraph.
- A change to the text that a late split gave a piece doesn't reach the later pieces that had been cut by then. Text written from scratch reaches none. So a piece can be published with the old wording.
- Splitting both languages under different `into` names makes two new paragraphs. The later one has one language's second half beside the other's *first* half, which `history` calls "copied whole from before a split".
- A reconciliation with no text keeps a piece's copy of the whole text, so give it just that piece's words.
- A new half always follows the paragraph that it was cut from. If the languages take turns to make paragraphs, check their order.
- A move or a reuse names no revision, so it's never noticed as late. After a split, it takes only the first half.

**Reuse**
- A notice that begins with a reuse is fit at once, so it can be published as nothing but that paragraph. Log its own text first.
- One reuse of a source that isn't ready stops the replay, so no notice can be listed or published until the log is mended.
- A correction to the source isn't carried into its copies, so make it in each. Until then they're still published as current, and `work` doesn't list them. Only each notice's `history` shows that it has a copy.
- A conflict in an absorbed paragraph doesn't hold back a copy that was made earlier, or stop the reuse of a half that was split off the merged paragraph.
- A merge of a copy with a third paragraph can change the source, with a warning, if the source is one of that paragraph's pieces.
- A reuse into a misspelled notice begins a new notice with no work, so `work` never shows it, and the real one is published without the paragraph.

**Withdrawing**
- An unfinished draft keeps a notice from being withdrawn. `publish` goes on printing the old pair, with the usual warning, even once every paragraph in it is gone.

## The library

Another Stet project adds this folder with `stet add DIR council/instep`, and can use the names in instep.stet. The library does no input or output.

    import council/instep { Added, Notice, Proofread, Reused, Task, Translated }

    var standard = Notice.new()
    _ = standard.apply("contact", :added(Added { language: :cy, text: "Ffoniwch." }))
    _ = standard.apply("contact", :translated(Translated { from: :cy, revision: 1, text: "Call." }))
    _ = standard.apply("contact", :proofread(Proofread { language: :cy, revision: 1 }))
    expect standard.tasks() == [Task { paragraph: "contact", job: :proofread(:en, 1) }]
    expect standard.publishable is none

`apply` returns whether the event was applied or set aside, what it overwrote and which pieces it reached. For a merge, it returns that for each step. It fails for a mistake. A removal's `text` is none. While a notice `is_withdrawn()`, its `publishable` is a pair with no paragraphs.

`Register.apply` finds a reuse's source by itself. A `Notice` knows no other, nor its own name, so give it an excerpt from the source's notice. That call fails with `BadSource` if the source can't be reused, and so does `apply` if it's given no excerpt. This goes on from the example above:

    _ = standard.apply("contact", :proofread(Proofread { language: :en, revision: 1 }))
    var bins = Notice.new()
    reused = Reused { source_notice: "standard", source_paragraph: "contact" }
    _ = bins.apply("help", :reused(reused), standard.excerpt(reused))
    expect bins.publishable is some([only]) and only.texts.en == "Call."

A million entries about notices of 20 paragraphs replay in about 2 seconds. Each entry takes time in proportion to its notice's length, so 8,000 entries on one notice of 1,000 paragraphs take under a second, but 80,000 on one of 10,000 take one to three minutes. A reuse also looks at each paragraph that its source has absorbed.

## The other proved rules

Like those [above](#whats-proved), these hold for every event that's given to `Register.apply`, which the command calls, or to `Notice.apply`.

**Publishing**
- A paragraph is *fit* just when its two sides match and both are proofread, or it's gone and each side that isn't behind is proofread.
- A new pair has the paragraphs' current texts, in order, without those that are gone. The notice is withdrawn just if that leaves none.
- Two sides match just when, apart from cosmetic edits, one is a translation of the other as it stands, or both are as they were reconciled or reused.
- A change of meaning, a removal, a merge, a split, a translation or a reconciliation that takes effect leaves what it wrote unproofread, and only proofreading that meaning passes it.

**Late work**
- The program takes a revision for outdated just when it is, as that's defined above.
- No translation overwrites an untranslated change, or takes its side back to an older meaning. An up-to-date translation does bring a side that's behind into step, unless the paragraph is gone.
- A translation never replaces the translation of a later revision, even one that has since had cosmetic edits. It's set aside, and its outcome says so.
- A cosmetic edit of an outdated revision leaves the text alone. No cosmetic edit changes which side is behind or what's proofread.
- An edit, a removal, a split or a step of a merge that overwrites work it didn't start from always says so in its outcome. It names the last work that was lost, passing over cosmetic edits unless they were all that was lost.
- Translations and reconciliations have no such rule. One that's used replaces a text with no warning.
- Work that's reported as set aside changes no current text, conflict or proofreading.

**Conflicts and splits**
- A change of meaning, a removal, a split or a step of a merge leaves a conflict just when it didn't have the other side's last change, or there was one already.
- After a split, both halves need translating, or else both need reconciling, and the pair stays as it was.
- A change of meaning to a whole revision, or a split of one, gives its text or its second half to just the pieces that are described above, and to any related paragraph that the split names. They and the paragraph that it names are then in conflict, and the pair stays as it was. Its outcome names each piece, and the revision that was current there.
- A split that writes into a paragraph that exists always names it in its outcome, and leaves both paragraphs in conflict.

**Removing and merging**
- A paragraph leaves the pair only in both languages at once, and only by a removal that has been proofread.
- A paragraph is gone only if its removal was made from a revision that had each of the other language's changes, or a reconciliation removed both sides. A copied removal never makes it gone.
- A merge happens to both of its paragraphs or to neither, and leaves the pair as it was.
- A removal of a whole revision reaches the same pieces as a change of meaning, and so does each step of a merge. They get the removal or the merged text, are then in conflict, and are named in the outcome.

**Reusing**
- The register accepts a reuse just when its name is free, any `before` exists, its source is fit and isn't gone, and no paragraph that the source has ever absorbed is in conflict, nor any that those have, and so on.
- Each side of the copy has one revision, with the source's current text, and records that revision's number and the source's names. The copy is fit, so it has no jobs. A caller of `Notice.apply` is trusted to pass the excerpt that the event names, freshly taken.
- Reusing a paragraph changes nothing in its source.
- Only an entry that names the copy ever changes it. Such an entry changes the source only if it merges the copy with the source, or with a third paragraph that has the source as a piece.

**The history**
- Each text or removal that's logged becomes the next revision, and earlier ones never change. It records the revision that an edit, a removal, a step of a merge or a first half started from, that a translation was made from, or that a reconciliation compared it with.
- A translation or a cosmetic edit has just the changes of the revision that it names, even if it's set aside.

**Everything else**
- A new, reused, split or moved paragraph goes where the event says, and the rest keep their order. A split into a paragraph that exists makes no other, and a move changes none.
- No event changes another notice, or a paragraph that it doesn't name, apart from the pieces that a late change reaches.
- An event is refused just when it:
  - names a paragraph or a revision that doesn't exist
  - takes a name that's in use. Only a split that leaves its own paragraph in conflict may do that, by naming one of its pieces, or another related paragraph that a split in the other language made.
  - moves a paragraph before itself, or merges it with itself
  - names a removal where that isn't allowed, or both removes a paragraph and gives it a text
  - reuses a paragraph that's gone, isn't fit, or has absorbed one that's in conflict
- Neither language is a paragraph's default. Swap Welsh and English in its events, and its revisions, jobs and fit texts swap too, as do its copies, and the same work is set aside or overwritten. For merges, and for late changes that reach pieces, that's only tested.

## The code

| Where | What |
|-|-|
| src/paragraph.stet | Start here. It decides which side is behind, and opens with an example. |
| src/events.stet, outcomes.stet, mistakes.stet | What can be logged, and what may come of it. |
| src/notice.stet, register.stet | One notice, and a whole log of them. |
| src/changes.stet, recipients.stet, cuts.stet | Changes of meaning, and how far a late one reaches. |
| src/main.stet, report.stet | The command. |
| src/claims/ | The terms and proofs that the claims use. |
| src/command_tests/, model_tests/ | The command's tests by topic, and the slow model. |
| test/ | Scripts that run the built program, mostly on large logs. |

A change has to pass `stet prove --thorough` and `stet test --thorough --scripts`. NOTES.md has the rules that must always hold, and some finer points.
