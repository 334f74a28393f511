# Notes

## Open questions about the spec
- **Can a paragraph be removed or merged?** The spec's list of what's logged has neither, so no. If the two languages are split into different names, the second half appears twice, and stays.
- **Does a split that names an existing piece have pieces of its own?** No, since it made no paragraph. Say that the English of `day` is split into `time`, and the Welsh of `time` into `lid`, and then the English of `time` into `lid` too. A late change to the whole Welsh of `day` reaches `time`, but not `lid`. The alternative is to count `lid` as cut in both languages.
- **Is a copy of a whole text whole too?** Only if it was logged before the split. A later one, such as a reconciliation that was set aside, or the text that a late change gave to a piece that had been split again, isn't. So a change to it stays in its own paragraph, though its text may cover more.

## Rules that must always hold
1. A pair is offered for publishing only if every paragraph means the same in both languages, and that meaning has been proofread in both.
2. Translating an outdated revision never clears a newer change, on either side.
3. Independent changes on both sides stay in conflict until someone records a reconciliation that has seen them both.
4. Neither language is the default: swap Welsh and English in the log, and every answer swaps.
5. A cosmetic edit or a move makes no work and clears none.
6. Whatever keeps a notice from being published is on the list of work.
7. Apart from the pieces in rule 10, no entry changes a paragraph that it doesn't name. An entry that's refused changes nothing.
8. The history says which revision each piece of work was made from, and is never rewritten.
9. Work that's set aside is always reported. No edit or split overwrites work that it didn't start from without a warning.
10. A change to a text that the other language has split holds back every piece, until each has been reconciled.

## Other rules that a user would notice
- The original is proofread as well as the translation, each on its own. A cosmetic edit needs no proofreading, and its mark is trusted, so a change of meaning that's logged as cosmetic gets published.
- The latest pair is the whole notice, as it stood the last time that every paragraph was fit. Paragraphs from different times are never mixed, and late proofreading completes no older pair.
- `publish` prints a pair that has been overtaken, and exits with 0. It warns on standard error, and its JSON has `"is_current":false`.
- A translation of an outdated revision is used if it's newer than the last translation, though its side stays behind. Otherwise it's set aside.
- Every translation is set aside while its paragraph is in conflict. So is any translation of a revision that was set aside.
- A cosmetic edit, proofreading or a reconciliation is set aside if it names a revision that has since had more than cosmetic edits, or one that was itself set aside. So is a reconciliation where there's no conflict.
- A change of meaning is never set aside. If it was made to a revision from before the other side's last change was translated, that's a conflict. A revision that was set aside has the changes of the one that it was made from, and a reconciliation that was set aside has only those of its own side.
- An edit or a split that takes effect, and didn't start from its side's current revision, wins with a warning. That names the change, translation or reconciliation that it overwrote, or the revision that was current if only cosmetic edits were lost. A side with no current text has nothing to overwrite.
- If a split side lacks a change that the other side has, both halves are in conflict. The new half then gets the other language's whole text as its revision 1. Otherwise it starts with no text in the other language.
- Each piece that a late change reaches gets a warning of its own, in the order that they were cut, and after any about the paragraph that the entry names. A revision that was set aside can be whole.
- A reconciliation with no text for a side records the one that it compared, with any cosmetic edits that it has had since. If that revision is outdated, the history shows its text as it was.
- `history` marks only a side's current revision as proofread, even if the proofreader named an earlier one with the same meaning.
- A side that's behind or in conflict isn't listed for proofreading, since its text is about to be replaced.
- A warning that can't be written to standard error is lost, and doesn't change the exit code.
- `work` joins the names of a notice and a paragraph with `/`, and doesn't escape one that's in a name.
- Names are compared exactly as they're spelled. Blank names, blank texts and unknown fields are mistakes, and blank lines are skipped.
- The plain reports show control characters as U+FFFD, apart from tabs and line breaks in a text. Where both languages are listed, Welsh comes first, since `cy` sorts before `en`. So if neither of a reconciliation's revisions exists, the mistake names the Welsh one.
