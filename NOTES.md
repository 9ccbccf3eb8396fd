# Notes

## Open questions about the spec
- **Should `rn` be able to stand for `m`?** The spec merges *letters* by union-find, so a table cell
  holds one character. A longer cell stops the run, rather than being ignored.
- **Is paypal.net a lookalike of paypal.com?** Not today. Whole names are compared, ending and all.
- **Are "Acme" and "ACME" one customer?** Not today. Taking two customers for one would hide a
  lookalike, so owners have to match exactly. Account numbers work best.
- **Should a name that fails the round trip be grouped too?** It is, by its letters as written, so
  that a sound application which resembles it isn't cleared. Its own verdict is always "needs review".

## Rules that must always hold
1. If my table links two names, even through a chain of letters, they end up together. If it doesn't,
   they don't.
2. I can see each letter that differs, and the chain of my own table's rows that links it.
3. No customer is flagged for resembling only their own names.
4. An application that resembles someone else's name is never cleared.
5. A name that fails the round trip comes to me for review. It's never cleared, and never flagged.
6. Groups with different owners come first.
7. No application is left out of the report, and no name or owner can forge or hide a part of it.
