# Notes

## Open questions about the spec
- **Does a cosmetic edit need proofreading again?** The spec asks for proofread *meaning*, so it doesn't. The mark is trusted: a change of meaning that's logged as cosmetic gets published.
- **Is the original proofread too?** Yes, since neither language is the default. Each side is proofread on its own.
- **Which pair is "the latest"?** The whole notice, as it stood the last time that every paragraph was fit. Paragraphs from different times are never mixed, since one may depend on another. So revisions that were never current and proofread at the same time don't make a pair.
- **What becomes of a translation that would overwrite a newer change?** It's set aside: it stays in the history, and the text stays as it was.
- **Do splits and moves happen in one language or both?** A split happens in one, and changes the meaning of both halves. A move takes both languages along, and changes no meaning.
- **Can a paragraph be removed or merged?** The spec's list of what's logged has neither, so no.

## Rules that must always hold
1. A pair is offered for publishing only if every paragraph means the same in both languages, and that meaning has been proofread in both.
2. Translating an outdated revision never clears a newer change, on either side.
3. Independent changes on both sides stay in conflict until someone records a reconciliation that has seen them both.
4. Neither language is the default: swap Welsh and English in the log, and every answer swaps.
5. A cosmetic edit or a move makes no work and clears none.
6. Whatever keeps a notice from being published is on the list of work.
7. An entry that's refused changes nothing.
