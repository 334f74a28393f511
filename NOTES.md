# Notes

## Open questions about the spec
None.

## Rules that must always hold
1. A pair is offered for publishing only if every paragraph in it means the same in both languages, and that meaning has been proofread in both.
2. Translating an outdated revision never clears a newer change, on either side.
3. Independent changes on both sides stay in conflict until someone records a reconciliation that has seen them both.
4. Neither language is the default: swap Welsh and English in the log, and every answer swaps.
5. A cosmetic edit or a move makes no work and clears none.
6. Whatever keeps a notice from being published is on the list of work.
7. Apart from the pieces in rule 10, no entry changes a paragraph that it doesn't name. An entry that's refused changes nothing.
8. The history says which revision each piece of work was made from, and is never rewritten.
9. Work that's set aside is always reported. No edit, split, removal or merge overwrites work that it didn't start from without a warning.
10. A change to a text that the other language has split holds back every piece, until each has been reconciled.
11. A paragraph leaves the pair only in both languages at once, and only by a removal that has been proofread.
12. No paragraph is gone while the other language has a change that neither its removal nor a reconciliation has seen.
13. A merge happens to both of its paragraphs or to neither, and no pair is taken between its steps.
14. Reusing a paragraph changes nothing in its source.
15. A later change to the source never alters the copy, nor the other way round, unless the entry names both.
16. No paragraph is reused while one that it absorbed is in conflict.
17. A split that writes into an existing paragraph always warns of it, and leaves both paragraphs in conflict.
18. A translation never replaces the translation of a later revision.

## Other rules that a user would notice
- The original is proofread as well as the translation, each on its own. A cosmetic edit needs no proofreading, and its mark is trusted, so a change of meaning that's logged as cosmetic gets published.
- The latest pair is the whole notice, as it stood the last time that every paragraph was fit. Paragraphs from different times are never mixed, and late proofreading completes no older pair.
- `publish` prints a pair that has been overtaken, and exits with 0. It warns on standard error, and its JSON has `"is_current":false`.
- A notice can be withdrawn though it was never published. `publish` then says only that it's withdrawn, even with `--json`, or if there's new work outstanding.
- A translation of an outdated revision is used if it's newer than the last translation, though its side stays behind. Otherwise it's set aside.
- Every translation is set aside while its paragraph is in conflict. So is any translation of a revision that was set aside. The warning gives rule 18 as its reason only if there's no other.
- A cosmetic edit, proofreading or a reconciliation is set aside if it names a revision that has since had more than cosmetic edits, or one that was itself set aside. So is a reconciliation where there's no conflict.
- A change of meaning is never set aside. If it was made to a revision from before the other side's last change was translated, that's a conflict. A revision that was set aside has the changes of the one that it was made from, and a reconciliation that was set aside has only those of its own side.
- An edit, a split, a removal or a step of a merge that takes effect, and didn't start from its side's current revision, wins with a warning. That names the change, translation or reconciliation that it overwrote, or the revision that was current if only cosmetic edits were lost. A side with no current revision has nothing to overwrite.
- If a split side lacks a change that the other side has, both halves are in conflict. The new half then gets the other language's whole text, or its removal, as its revision 1. Otherwise it starts with no text in the other language.
- Each piece that a late change reaches gets a warning of its own, in the order that they were cut, and after any about the paragraph that was changed. A related paragraph that a split names takes its turn among them. A merge's warnings for its removal come before those for its text.
- A revision that was set aside can be whole. A copy of a whole text is whole only if it was logged before the split, so a later one isn't, such as a reconciliation that was set aside, or the text that a late change gave to a piece.
- A removal that was set aside or is outdated is still a removal, so it's a mistake to name it where a text is needed. The mistakes in a reconciliation are mistakes even if it would have been set aside.
- A translation of a revision from before a removal is used or set aside as usual, and doesn't bring the paragraph back. A change of meaning to one, in the removal's language, overwrites the removal and does.
- A step of a merge reaches the merge's other paragraph, if that's one of its pieces. Say that the English of `day` is split into `time`, and the whole Welsh of `day` then absorbs the Welsh of `time`. The merged text replaces the removal in `time`, with a warning, and both have to be reconciled.
- A merge may start from revision 0 of its own paragraph, and the history then says "merge of 0 and time 1". Only `absorbs_revision` can't be 0.
- If both the source of a reuse and the new paragraph's name or place are wrong, the mistake names the source. If several paragraphs that the source absorbed are in conflict, it names the one that's fewest merges away, and of those the first that it comes to, going by the order of the merges.
- Neither side of a copy is the original, as after a reconciliation. So text written from scratch on either side is a conflict, and a corrected translation may go either way.
- A source that's a piece of some third paragraph still gets that one's late changes (rule 10), even from a merge of that paragraph with the copy. The copy never gets them.
- `work` says "(removed)" of a copy of a removal, even if a merge wrote the original.
- A reconciliation with no text for a side records the one that it compared, with any cosmetic edits that it has had since. If that revision is outdated, the history shows its text as it was.
- `history` marks only a side's current revision as proofread, even if the proofreader named an earlier one with the same meaning.
- A side that's behind or in conflict isn't listed for proofreading, since its text is about to be replaced.
- A warning that can't be written to standard error is lost, and doesn't change the exit code.
- `work`, `history` and the mistakes about a source join the names of a notice and a paragraph with `/`, and don't escape one that's in a name.
- Names are compared exactly as they're spelled. Blank names, blank texts and unknown fields are mistakes, and blank lines are skipped.
- The plain reports show control characters as U+FFFD, apart from tabs and line breaks in a text. A line break at the very end of a text isn't shown. Where both languages are listed, Welsh comes first, since `cy` sorts before `en`. So if neither of a reconciliation's revisions exists, the mistake names the Welsh one.
