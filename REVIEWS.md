# Reviews

## 2027-01-07, at 2e08d47

Two bugs, both loud or in plain sight. I found no panic, and no published paragraph whose two languages differed, as long as the log's marks were honest.

### What I tried
- 1,000 random logs of 70 tries each through the built program, with every kind of event, late work and two notices. Published meanings matched, swapping the languages swapped the work, doing the listed work emptied the list, and every paragraph that changed without being named had a warning and wasn't a copy.
- By hand: splits, merges, removals and reuses that meet late work, and each gap that README.md and NOTES.md name.
- Input: a byte order mark, CRLF, a log that's cut short, doubled or in the wrong encoding, repeated and misspelled fields, odd numbers, odd names and texts, deep nesting, a link, a folder, and full or closed output.
- Size: a million entries (2 s), 80,000 revisions of one paragraph (0.2 s), 80,000 reuses (0.2 s) and a text of 100 MB (3 s). 10,000 reuses of 400 characters into one notice take 13 s.
- The library, from another project. A caller can't forge an excerpt, or change a notice except by `apply`.

### Bug 1: cutting both languages into three stops the replay
Give this to `work`:

    {"notice":"bins","paragraph":"day","event":"added","language":"en","text":"Monday. By 7am. At the kerb."}
    {"notice":"bins","paragraph":"day","event":"translated","from":"en","revision":1,"text":"Llun. Erbyn 7am. Ar y palmant."}
    {"notice":"bins","paragraph":"day","event":"split","language":"en","revision":1,"first":"Monday.","second":"By 7am. At the kerb.","into":"time"}
    {"notice":"bins","paragraph":"time","event":"split","language":"en","revision":1,"first":"By 7am.","second":"At the kerb.","into":"place"}
    {"notice":"bins","paragraph":"day","event":"split","language":"cy","revision":1,"first":"Llun.","second":"Erbyn 7am. Ar y palmant.","into":"time"}
    {"notice":"bins","paragraph":"time","event":"split","language":"cy","revision":1,"first":"Erbyn 7am.","second":"Ar y palmant.","into":"place"}

**Right answer:** three paragraphs, `day`, `time` and `place`, each listed under Reconcile, and exit code 0. README.md says "To split both languages, give both splits the same `into`", and the log does just that. The ticket on late work called the same stop a fault for two paragraphs. The program does give this answer if lines 4 and 5 change places.

**What it did:** it exits with 1, and `line 6: there's already a paragraph "place"`. No notice in the log can then be listed or published. Cutting from the end fails in the same way: split revision 1 of `day` into `place` and revision 2 into `time`, first in English and then in Welsh.

The revision that line 6 splits isn't *whole*, so the refusal keeps to the letter of that ticket. But it hits anyone who finishes one language before starting the other. The owner has settled how far a late change is followed, and that needn't change.

### Bug 2: some line breaks are published as U+FFFD
Give this to `publish bins`:

    {"notice":"bins","paragraph":"address","event":"added","language":"en","text":"County Hall\u2028Mold"}
    {"notice":"bins","paragraph":"address","event":"translated","from":"en","revision":1,"text":"Neuadd y Sir\u000bYr Wyddgrug"}
    {"notice":"bins","paragraph":"address","event":"proofread","language":"en","revision":1}
    {"notice":"bins","paragraph":"address","event":"proofread","language":"cy","revision":1}

**Right answer:** each address on two lines. U+2028 is Unicode's line separator, and U+000B is how Word stores a manual line break, so pasted text can have either. NOTES.md says that the plain reports show control characters as U+FFFD "apart from tabs and line breaks in a text".

**What it did:** it prints `Neuadd y Sir�Yr Wyddgrug` and `County Hall�Mold`, with no warning, and exits with 0. U+2029, U+0085 and a lone carriage return go the same way, and `history` shows the same. `--json` keeps the texts exactly.

### For the owner to decide
Each of these keeps to the tickets or is written down as a gap, but could hurt someone. I saw each one happen.

New with reuse:
1. **A notice can be published as nothing but its standard paragraph.** Begin `bins` by reusing `contact`, and then add its real text. Until that's fit, `publish bins` prints only "Ring us.", warns that there's work outstanding, and exits with 0. Had the real text been logged first, there would be no pair, and it would exit with 4.
2. **A reuse can publish words that are in dispute.** Merge the English of `time` ("7am") into `day`, change the Welsh of `time` to 6am, and translate and proofread `day`. `bins` is held back, since `time` is in conflict. But `day` can be reused, and the copy is published with 7am, as current, with no warning.
3. **One badly timed reuse stops every notice.** If `standard/contact` has just been edited, reusing it is a mistake, so even an unrelated notice can't be published until the log is mended. This is the open question in NOTES.md.
4. **Correcting a standard paragraph leaves its copies wrong.** They're still published as current, and `work` says that nothing is outstanding. Only each notice's `history` shows that it has a copy.
5. **A merge that names the copy, and not the source, can change the source,** if the source is a piece of the merge's other paragraph. There's a warning. NOTES.md gives this exception, but the ticket and rule 15 have none.

Work that's lost with no warning:

6. **A translation can replace the original.** With English 1 drafted and Welsh 1 in step, a translation `from` Welsh 1 becomes the current English. So one wrong `from` puts Welsh words on the English side, and all that shows is a proofreading job.
7. **A second translation, or a reconciliation with a text, drops cosmetic edits** that it never saw. A typo that had been mended can come back, though the text does need proofreading again.
8. **A change to an absorbed paragraph can vanish.** In item 2, reconcile `time` with `"remove":true` and proofread it. `bins` is published with 7am.
9. **A late change can miss the paragraph that now has its sentence.** After line 5 of bug 1, reconcile `place`, and then change the kerb sentence in Welsh 1 of `time`. `place` isn't listed. A paragraph that was cut from a piece in the change's own language is missed too.
10. **A change of meaning that's marked cosmetic is published at once,** as "Friday." beside "Llun.".

A wrong notice whose only warning is "this overwrites revision N", which doesn't name the other paragraph:

11. **A late change in a split's own language leaves the old second half.** Split English 1, "Monday. 7am.", and then change English 1 to "Monday. 6am.". Once the listed work is done, the notice has both times. A late removal of English 1 leaves "7am." as the whole notice. `time` isn't held back even if the Welsh has been split into it too.
12. **A late change around a merge loses or repeats words.** An edit that overwrites the merged text drops the absorbed words from the notice. An edit to the absorbed paragraph in the merge's language gets both 7am and 6am published.

## 2027-01-07, at 3903e8f

No new bug. The code hasn't changed since the review above, so its two bugs and 12 gaps still stand.

### What I tried
- Every order of two or three entries that start from the same revisions, out of edits, removals, splits, merges and translations in either language (2,366 logs). None stopped the replay, and the paragraph was in conflict just when both languages had changed.
- By hand: splits with different `into` names, merges in both languages and in opposite directions, work on revisions that were set aside, a repeated entry, and README.md's steps for mending a merge.
- 10,000 entries with shuffled fields and a byte or two damaged, checked against another JSON reader. Broken JSON was always refused, and the rest read the same. Nulls and wrong types, also inside `revisions`.
- Every Unicode character through `publish`, plain and `--json`. Notice names that look like options, commands or numbers.
- Slow and non-blocking pipes, which lost none of 30,000 warnings. Closed streams, a log that's replaced while it's read, and the program piped into itself.
- Large reports: 400,000 jobs, 300,000 warnings and a history of 89 MB. Also 50,000 merges, and 10,000 moves among 1,000 paragraphs. Each took about a second or less.
- The library: generated entries that a caller writes as JSON read back the same.

### For the owner to decide
I saw each of these happen. Unless it says otherwise, English 1 of `day` is "Monday. 7am.", Welsh 1 is "Llun. 7yb.", and *the split* cuts "7am." from the English into `time`.

A wrong notice, published as current:

13. **Splitting both languages under different names pairs the wrong halves.** After the split, split Welsh 1 into `amser`. That gets "7yb." beside the English *first* half, "Monday.", which `history` calls "copied whole from before a split". NOTES.md's "whole text" suggests "Monday. 7am.". `time` gets "7yb." too, with a warning. If all three are reconciled as they stand, the Welsh has the time twice, and the English has the day twice. This came nearest to a bug, but the ticket on late work left such a split "as it is today".
14. **A reconciliation with no text keeps the whole copy in a piece.** After the split, change Welsh 1 to "Mawrth. 7yb.". The time hasn't changed, so it's natural to reconcile `time` with no text. Once that's proofread, "Mawrth. 7yb." is published beside "7am.".
15. **Text written from scratch misses the pieces.** With no Welsh yet, make the split, and then log "Llun. 6yb." as a change to revision 0. Only `day` is in conflict, and `time` is translated and published with 7am, with no warning. Splitting that Welsh into `time` stops the replay, as in bug 1.
16. **A move or a reuse is never noticed as late,** since neither names a revision. After the split, someone who still has the whole `day` moves it to the end. Only "Monday." moves, so "7am." is published before it. Reusing `day`, once it's fit, copies only "Monday.". Neither gives a warning.
17. **A reuse into a misspelled notice goes unseen.** Give `Bins` for `bins`, or `dŵr` with a combining accent. That begins a notice with no work, so `work` never shows it, and the real notice is published without the paragraph.
18. **One of README.md's ways to mend a merge can drop the change.** It says to write a late change into the merged paragraph "as a change of meaning or in a reconciliation there". If only the absorbed paragraph is in conflict, that reconciliation is set aside, with a warning. The remaining steps then publish the old wording.

Others:

19. **An unfinished draft keeps a notice from being withdrawn.** Add a paragraph to a published notice, and then remove all the others and proofread their removals. `publish` still prints the whole old notice and exits with 0, with just the usual warning of work outstanding.
20. **A late translation undoes a corrected one.** English 2 is a cosmetic edit, and Welsh 2 is a corrected, proofread translation of it. A late translation of English 1 then replaces Welsh 2 with no warning, though it does need proofreading. Unlike in item 7, what's lost is a mend to the meaning.
