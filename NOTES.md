# Notes

## Open questions about the spec
None.

## Rules that must always hold
1. A pair is offered for publishing only if every paragraph in it means the same in both languages, and that meaning has been proofread in both.
2. A late translation never undoes newer work. It clears no newer change on either side, and never replaces the translation of a later revision.
3. Independent changes on both sides stay in conflict until someone records a reconciliation that has seen them both.
4. Neither language is the default: swap Welsh and English in the log, and every answer swaps.
5. A cosmetic edit or a move makes no work and clears none.
6. Whatever keeps a notice from being published is on the list of work.
7. An entry changes only the paragraphs that it names and the pieces in rule 10, and one that's refused changes nothing. A reuse changes nothing in its source, and from then on a change to one of the two reaches the other only if the entry names both. The one exception is a merge of the copy with a third paragraph, which reaches the source if that's one of the third's pieces. The copy is never a piece.
8. The history says which revision each piece of work was made from, and is never rewritten.
9. Work that's set aside is always reported, and so is work that an edit, a split, a removal or a merge overwrites without having started from it. A split that writes into an existing paragraph always warns of it, and leaves both paragraphs in conflict.
10. A change to a text that the other language has split holds back every piece, until each has been reconciled.
11. A paragraph leaves the pair only in both languages at once, and only by a removal that has been proofread. It's never gone while the other language has a change that neither its removal nor a reconciliation has seen.
12. A merge happens to both of its paragraphs or to neither, and no pair is taken between its steps.
13. No paragraph is reused while one that it absorbed is in conflict.

## Other rules that a user would notice

### Publishing
- A pair never mixes paragraphs from different times, so late proofreading completes no older pair.
- `publish` prints a pair that has been overtaken, and exits with 0. It warns on standard error, and its JSON has `"is_current":false`.
- A notice can be withdrawn though it was never published. `publish` says only that a notice is withdrawn, even with `--json`, or if there's new work outstanding.

### Work that's set aside or overwritten
- A translation of an outdated revision is used if it's newer than the last translation, though its side stays behind. Otherwise it's set aside.
- Every translation is set aside while its paragraph is in conflict. So is any translation of a revision that was set aside. The warning says that it would replace the translation of a later revision only if there's no other reason.
- A cosmetic edit, proofreading or a reconciliation is set aside if it names an outdated revision. So is a reconciliation where there's no conflict.
- A change of meaning is never set aside. If it was made to a revision from before the other side's last change was translated, that's a conflict. A revision that was set aside has the changes of the one that it was made from, and a reconciliation that was set aside has only those of its own side.
- An edit, a split, a removal or a step of a merge that takes effect wins over its side's current revision, even if it didn't start from that. A side with no current revision has nothing to overwrite, so there's no warning.
- A reconciliation with no text for a side records the one that it compared, with any cosmetic edits that it has had since. If that revision is outdated, the history shows its text as it was.

### Splits
- If a split side lacks a change that the other side has, both halves are in conflict. The new half then gets the other language's whole text, or its removal, as its revision 1. Otherwise it starts with no text in the other language.
- Each piece that a late change reaches gets a warning of its own, in the order that they were cut, and after any about the paragraph that was changed. A related paragraph that a split names takes its turn among them. A merge's warnings for its removal come before those for its text.
- A revision that was set aside can be whole. A copy of a whole text is whole only if it was logged before the split, so a later one isn't, such as a reconciliation that was set aside, or the text that a late change gave to a piece.

### Removals and merges
- A removal that was set aside or is outdated is still a removal, so it's a mistake to name it where a text is needed. The mistakes in a reconciliation are mistakes even if it would have been set aside.
- A translation of a revision from before a removal doesn't bring the paragraph back, even if it's used. A change of meaning to one, in the removal's language, overwrites the removal and does.
- A step of a merge reaches the merge's other paragraph, if that's one of its pieces. Say that the English of `day` is split into `time`, and the whole Welsh of `day` then absorbs the Welsh of `time`. The merged text replaces the removal in `time`, with a warning, and both have to be reconciled.
- A merge may start from revision 0 of its own paragraph, and the history then says "merge of 0 and time 1". Only `absorbs_revision` can't be 0.

### Reuse
- If both the source of a reuse and the new paragraph's name or place are wrong, the mistake names the source. If several paragraphs that the source absorbed are in conflict, it names the one that's fewest merges away, and of those the first that it comes to, going by the order of the merges.
- Neither side of a copy is the original, as after a reconciliation. So text written from scratch on either side is a conflict, and a corrected translation may go either way.

### Reading the log, and the reports
- Names are compared exactly as they're spelled. Unknown fields are mistakes, and blank lines are skipped.
- A side that's behind or in conflict isn't listed for proofreading, since its text is about to be replaced.
- `work` says "(removed)" of a copy of a removal, even if a merge wrote the original.
- `history` marks only a side's current revision as proofread, even if the proofreader named an earlier one with the same meaning.
- `work`, `history` and the mistakes about a source join the names of a notice and a paragraph with `/`, and don't escape one that's in a name.
- The plain reports show control characters as U+FFFD, apart from tabs and line breaks in a text. A line break at the very end of a text isn't shown.
- Where both languages are listed, Welsh comes first, since `cy` sorts before `en`. So if neither of a reconciliation's revisions exists, the mistake names the Welsh one.
- A warning that can't be written to standard error is lost, and doesn't change the exit code.
