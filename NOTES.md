# Notes

## Rules that must always hold
1. Two names end up together exactly when my rows, sequences included, can turn one into the other,
   used anywhere and any number of times.
2. Every difference is in brackets, and its chain leads from one piece to the other by my own rows.
3. No customer is flagged or held back for resembling only their own names.
4. An application that resembles someone else's name, or the second reading of one, is never cleared.
5. A name comes to me for review if it fails the round trip, has a stray mark, or would be changed by
   today's normalizing (NFKC). It's never cleared, and never flagged.
6. Groups with different owners come first.
7. No application is left out of the report, full or brief. No name or owner can forge or hide a part
   of the report, or swallow another row.
8. Every application gets the same verdict with `--brief` as without it, and the exit code is the same.
9. A name under review whose second reading looks like that of someone else's name always leads me to
   another owner's name.
10. The line number in a refusal is a line of the faulty row or header.

## Other rules
These are the ones that neither SPEC.md nor README.md gives.

### Files
- A file's first row is its header, even below blank lines, and whatever it holds. A file with no rows
  at all is refused on line 1.
- A blank or invisible owner stops the run, and so does a needed column that's missing or repeated.
- Any kind of space is ignored around an owner, even a no-break space. A name with such a space around
  it goes to review, and its second reading leaves it out.
- A line break inside a name or an owner is U+000A or U+000D.
- A cell reads as a whole row if it fills a line of the file and has a part for each column. An owner
  also needs a dot inside the part for the name. The table's cells are checked in the same way, with
  the letter as the name and the lookalike as the owner.
- A refusal gives one fault, with the line that its row starts on. In a table, a damaged row is
  reported before a sequence that's at fault.

### The table
- A sequence's characters are counted as code points, so a letter with a separate accent is a sequence.
- A cell is refused if NFKC would change it, as it's written or in the small letters that it stands
  for. That's reported before a character that a host name can't hold.

### Names
- A label that's written in Unicode is encoded first, and has to decode to what was written.
- Letter case means a capital and its own small letter. ẞ is ß, but the Kelvin sign isn't k, and ς
  isn't σ.
- One dot at the end of a name is ignored, in its second reading too.
- A combining mark is stray unless it's of the same script as the nearest character before it in its
  decoded label that isn't a mark. A mark of no one script, such as U+0307 or an Arabic vowel sign, is
  always stray, and so is one that begins a label. The report names a label's first.
- A blank name, an empty label or one of over 63 characters goes to review. Its second reading
  still holds back another owner's application.
- A label gets one reason for review. Its length and the round trip come first, then a character that
  a host name can't hold, then today's normalizing, then a stray mark, and last a hyphen at either end
  of the decoded label. The whole name's length is only a reason if every label passes.
- A second reading starts from the codec's reading, which may be the name itself. It then leaves out
  invisible characters, normalizes by NFKC, leaves out stray marks and takes small letters, in that
  order. It never forms a group, and flags nobody.

### Verdicts
- Existing names go to review too, but they're never flagged and don't change the exit code.
- Two applications by different owners flag each other, and so does the very same name.
- Owning one name in a group doesn't excuse resembling another owner's name in it.

### The reports
- Groups with different owners and an application come before those of existing names only.
- An existing name that resembles nothing and needs no review isn't listed.
- A group lists existing names first. Each name is compared with the first, unless it's an
  application by that same owner and the group has another owner's name to show.
- Brackets go by the whole group's pieces, and chains by those of just the two names that are compared.
- Unless it's between two letters that single-letter rows link, a chain spells out the piece's letters
  that have sequences, then changes single letters, and then joins sequences into the other piece's
  letters, each from left to right. Of a letter's sequences, it uses the first in the table.
- Letters are numbered from 1 in the decoded name, dots included.
- Of other owners' names with a given second reading, an entry under "Needs review" is shown the first.
  Existing names come first, in file order, and only second readings that differ from their own names
  count. If the entry's last line would repeat a name or a group that it already points to, no later
  name takes that place.
- If a row's name and owner come to over 512 bytes, other names only refer to it by its line. Their
  chains still show the pieces of it that they differ in.
- In the full report, a character that's invisible, or could be taken for the report's own marks, is
  shown as `<U+202E>`. The marks are brackets of any script in a name, and double quotes and `<` anywhere.
- The brief report only does that, for rule 7, to a character that's unsafe to print: a control
  character such as a tab or a line break, a line or paragraph separator, a mark that changes the
  direction of text, or U+10FE80 to U+10FEFF, which stand for raw bytes. All else stays as it's
  written, even an invisible character, a quote or the text `<U+0009>` itself.
