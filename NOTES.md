# Notes

## Open questions about the spec
- **Should a line break around a cell be ignored even when it hides a row?** The two rows `b.com,"` and
  `c.com,"`, with ditto marks, are valid CSV for one row, whose owner is a line break and `c.com,`.
  Ignoring that line break would break rule 12, so for now the run stops. That happens just when a name
  or an owner fills a line of the file, and reads as a row: it has a part for each column. An owner
  also needs a dot inside the part for the name, so that `Acme, Inc.` is still accepted. A row whose name
  has no dot can't be told from such an owner.

## Rules that must always hold
1. Two names end up together exactly when my rows, sequences included, can turn one into the other,
   used anywhere and any number of times.
2. Every difference is in brackets, and its chain leads from one piece to the other by my own rows.
3. No customer is flagged or held back for resembling only their own names.
4. An application that resembles someone else's name is never cleared.
5. A name that fails the round trip comes to me for review. It's never cleared, and never flagged.
6. Groups with different owners come first.
7. No application is left out of the report, full or brief, and no name or owner can forge or hide a
   part of it.
8. A name with a stray mark, or one that today's normalizing (NFKC) would change, always comes to me
   for review.
9. An application that looks like the second reading of someone else's name is never cleared.
10. A table with no sequences marks and explains each letter by itself, and isn't slowed by them.
11. Every application gets the same verdict with `--brief` as without it, and the exit code is the same.
12. No row vanishes into another row's name or owner.
13. A name under review whose second reading looks like that of someone else's name always leads me to
    another owner's name.
14. The line number in a refusal is a line of the faulty row or header.

## Other rules
- A label that's written in Unicode is encoded first, and has to decode to what was written.
- Letter case means a capital and its own small letter. ẞ is ß, but the Kelvin sign isn't k, and ς
  isn't σ.
- A combining mark is stray unless it's of the same script as the nearest character before it in its
  decoded label that isn't a mark. A mark of no one script, such as U+0307 or an Arabic vowel sign, is
  always stray, and so is one that begins a label. The report names a label's first.
- A label gets one reason for review. Its length and the round trip come first, then a character that
  a host name can't hold, then today's normalizing, then a stray mark, and last a hyphen at either end
  of the decoded label.
- If every label passes, a name still goes to review if it has over 253 characters once it's encoded,
  not counting a final dot.
- A name under review has a second reading. It starts from the codec's reading, which may be the name
  itself. It then leaves out invisible characters, normalizes by NFKC, leaves out stray marks and
  takes small letters, in that order. It never forms a group, and flags nobody.
- An entry under "Needs review" ends with the first name of another owner whose second reading is the
  same as its own, or linked to it. Existing names come first, in file order, and only second readings
  that differ from their own names count. If the entry already points to that name or to its group,
  the line is left out, and no later name takes its place.
- Invisible characters are those that are ignorable, unprintable or drawn as a blank. That includes
  private and unassigned code points, and not the plain space.
- One dot at the end of a name is ignored, in its second reading too.
- Plain spaces, tabs and line breaks around a cell are ignored. So is any other kind of space, such as
  a no-break space, around an owner. A name with another kind around it goes to review, and its second
  reading leaves it out.
- A blank name, an empty label or one of over 63 characters goes to review. Its second reading
  still holds back another owner's application.
- A blank or invisible owner, a damaged row, or a needed column that's missing or repeated stops the
  run, with its file and line.
- So does a line break (U+000A or U+000D) inside a name or an owner, with the line that its row starts
  on. Other columns may hold line breaks.
- A file's first row is its header, even below blank lines, and whatever it holds. A file with no rows
  at all is refused on line 1.
- One cell of a table's row may be a sequence of two to four characters. They're counted as code
  points, so a letter with a separate accent is a sequence.
- A table's row is damaged if NFKC would change a cell, as it's written or in the small letters that it
  stands for. The message gives the code points that it would become. Failing that, so is a cell that's
  one character that a host name can't hold, other than a dot.
- A table is refused if a sequence holds a dot or a character that a host name can't, if a letter has
  two sequences that single-letter rows don't link letter for letter, or if a letter inside a sequence
  has one itself. A letter has the sequences of all that single-letter rows link it to.
- A refusal gives one fault, with the line of each sequence in it. A damaged row is reported first.
- Existing names go to review too, but they're never flagged and don't change the exit code.
- Two applications by different owners flag each other, and so does the very same name.
- Owning one name in a group doesn't excuse resembling another owner's name in it.
- Groups with different owners and an application come before those of existing names only.
- A group lists existing names first. Each name is compared with the first, unless it's an
  application by that same owner and the group has another owner's name to show.
- Names are cut into pieces wherever the parts before the cut are linked in all of them. Brackets go
  by the whole group's pieces, and chains by those of just the two names that are compared.
- Unless it's between two letters that single-letter rows link, a chain spells out the piece's letters
  that have sequences, then changes single letters, and then joins sequences into the other piece's
  letters, each from left to right. Of a letter's sequences, it uses the first in the table.
- If a row's name and owner come to over 512 bytes, other names only refer to it by its line. Their
  chains still show the pieces of it that they differ in.
- An existing name that resembles nothing and needs no review isn't listed.
- Letters are numbered from 1 in the decoded name, dots included.
- In the full report, a character that's invisible, or could be taken for the report's own marks, is
  shown as `<U+202E>`. The marks are brackets of any script in a name, and double quotes and `<` anywhere.
- The brief report only does that, for rule 7, to a character that's unsafe to print: a control
  character such as a tab or a line break, a line or paragraph separator, a mark that changes the
  direction of text, or U+10FE80 to U+10FEFF, which stand for raw bytes. All else stays as it's
  written, even an invisible character, a quote or the text `<U+0009>` itself.
