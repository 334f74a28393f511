# Notes

## Open questions about the spec
- **Does a cosmetic edit need proofreading again?** The spec asks for proofread *meaning*, so it doesn't. The mark is trusted: a change of meaning that's logged as cosmetic gets published.
- **Is the original proofread too?** Yes, since neither language is the default. Each side is proofread on its own.
- **Which pair is "the latest"?** The whole notice, as it stood the last time that every paragraph was fit. Paragraphs from different times are never mixed, since one may depend on another. So revisions that were never current and proofread at the same time don't make a pair: if the English changes just before its Welsh passes proofreading, the two that matched are never offered. The alternative is to let late proofreading complete an older pair.
- **What becomes of a translation that would overwrite a newer change?** It's set aside: it stays in the history, and the text stays as it was.
- **Do splits and moves happen in one language or both?** A split happens in one, and changes the meaning of both halves. A move takes both languages along, and changes no meaning.
- **Can a paragraph be removed or merged?** The spec's list of what's logged has neither, so no.
- **Should `publish` succeed when its pair has been overtaken?** It prints that pair and exits with 0. It warns on standard error, and its JSON has `"is_current":false`. A script that only checks the exit code would publish the old meaning. The alternative is an exit code of its own.
- **How long can a notice be?** The spec gives no size, so the code is kept plain, and a notice's replay takes time in proportion to the square of its length. README.md has the figures. Notices of many thousands of paragraphs would need the pair to be updated a paragraph at a time.

## Rules that must always hold
1. A pair is offered for publishing only if every paragraph means the same in both languages, and that meaning has been proofread in both.
2. Translating an outdated revision never clears a newer change, on either side.
3. Independent changes on both sides stay in conflict until someone records a reconciliation that has seen them both.
4. Neither language is the default: swap Welsh and English in the log, and every answer swaps.
5. A cosmetic edit or a move makes no work and clears none.
6. Whatever keeps a notice from being published is on the list of work.
7. Apart from the pieces in rule 10, no entry changes a paragraph that it doesn't name. An entry that's refused changes nothing.
8. The history says which revision each piece of work was made from, and is never rewritten.
9. Work that's set aside is always reported. No edit or split overwrites work that it didn't start from without a warning.
10. A change to a text that the other language has split holds back every piece, until each has been reconciled.

## Other rules that a user would notice
- A translation of an outdated revision is used if it's newer than the last translation, though its side stays behind. Otherwise it's set aside.
- Every translation is set aside while its paragraph is in conflict. So is any translation of a revision that was set aside.
- A cosmetic edit, proofreading or a reconciliation is set aside if it names a revision that has since had more than cosmetic edits, or one that was itself set aside. So is a reconciliation where there's no conflict.
- A change of meaning is never set aside. If it was made to a revision from before the other side's last change was translated, that's a conflict. A revision that was set aside has the changes of the one that it was made from, and a reconciliation that was set aside has only those of its own side.
- An edit or a split that takes effect, and didn't start from its side's current revision, wins with a warning. That names the change, translation or reconciliation that it overwrote, or the revision that was current if only cosmetic edits were lost. A side with no current text has nothing to overwrite.
- If a split side lacks a change that the other side has, both halves are in conflict. The new half then gets the other language's whole text as its revision 1. Otherwise it starts with no text in the other language.
- Each piece that a late change reaches gets a warning of its own, in the order that they were cut, and after any about the paragraph that the entry names. A revision that was set aside can be whole.
- A reconciliation with no text for a side records the one that it compared, with any cosmetic edits that it has had since. If that revision is outdated, the history shows its text as it was.
- `history` marks only a side's current revision as proofread, even if the proofreader named an earlier one with the same meaning.
- A side that's behind or in conflict isn't listed for proofreading, since its text is about to be replaced.
- A warning that can't be written to standard error is lost, and doesn't change the exit code.
- `work` joins the names of a notice and a paragraph with `/`, and doesn't escape one that's in a name.
- Names are compared exactly as they're spelled. Blank names, blank texts and unknown fields are mistakes, and blank lines are skipped.
- The plain reports show control characters as U+FFFD, apart from tabs and line breaks in a text. Where both languages are listed, Welsh comes first, since `cy` sorts before `en`. So if neither of a reconciliation's revisions exists, the mistake names the Welsh one.
