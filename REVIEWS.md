# Reviews

## 2027-01-06, at commit 18422b8
No verdict broke the written rules, and nothing panicked or ran slowly. One message has a small bug.

### What was tried
- About 205,000 code points inside a name, both in Unicode and as `xn--…`, and inside an owner. Each
  name that failed Python's own round trip went to review, each brief line had four fields, and the
  two reports had the same counts of verdicts.
- 300 random tables, with sequences and capitals. For the 162 that were accepted, all 4,860 verdicts
  matched a search that rewrites names row by row.
- 200,000 names of broken Punycode and odd text, and single names of up to a million characters.
- Files with a byte-order mark, other line endings and encodings, blank lines, line breaks in cells,
  stray quotes, a quote cut short, or a header twice. Also links, slow pipes, one file given twice,
  the report piped back in, and a full disk.
- 50,000 lookalike applications against a million names. The full report took 24 s, both with the
  starter table and with one of 3,669 rows.

### Bugs
1. **Minor: a bad header after blank lines is reported on the wrong line.**
   - Input: applications made by `printf '\n\nname,ownr\na.com,M\n'`, and any other usable files.
   - Right answer: line 3. NOTES.md says that a missing column stops the run "with its file and
     line". A good header is accepted on line 3, and other line numbers count blank lines.
   - The program exits with 2, as it should, but says
     `line 1: the first row has to name the columns name and owner`.

### For the owner to decide
Each of these was seen, and may be what you want. Those that could hurt most come first.

1. **Should `--brief` warn you when an existing name needs review?** A damaged existing name doesn't
   always protect the name that was meant. Take the existing names `<U+200E>straße.de`,
   `<U+200E>xn--bcher-kva.de` and `paypal.com..`, where `<U+200E>` is an invisible mark that pasting
   can leave. A stranger's `strasse.de`, `bücher.de` and `paypal.com` are all `clear`, with exit
   code 0. The full report lists the damaged names, but doesn't tie them to the applications.
   `--brief` shows nothing of them, so your script would release all three.
2. **Should a mark of its letter's own script always pass?** A stranger's `pа<U+0487>ypal.com`, with
   a Cyrillic а, is clear against paypal.com, so adding a mark turns a flagged name into a clear one.
   A doubled Thai vowel passes too: `กู<U+0E39>เกิล.com` is clear against `กูเกิล.com`.
3. **Should you be told of a table row whose letter the codec always changes?** With the row
   `u,U+00B5`, the micro sign, `µber.com` goes to review. But its encoded form, `xn--ber-wyc.com`,
   has a Greek μ, and is clear against uber.com. Likewise, a row that pairs e with ё written as
   U+0435 U+0308 leaves `ёbay.com` clear against ebay.com.
4. **Are your owners exact enough?** `paypa1.com` is clear against paypal.com if both owners are
   "N/A". And a customer is flagged for resembling their own name if one row has "ACME" for "Acme",
   or has a zero-width space after the owner.
5. **Should only whole names be compared?** A stranger's `paypal.net` and `www.paypa1.com` are clear
   against paypal.com, and `paypa1.com` is clear against `www.paypal.com`.
6. **Should a table or a file of existing names that has only its header be refused?** With either,
   the example's flagged application becomes `clear`, and `--brief` gives no sign of why.
7. **Should spaces outside a cell's quotes be ignored too?** The row `paypa1.com, "PayPal"` stops the
   run as damaged, though NOTES.md says that plain spaces around a cell are ignored.
8. **Should a name that DNS rules out go to review?** `-paypal.com` is clear, and so is a name of a
   million characters in short labels.

## 2027-01-06, a second review, at commit 6bfb31e
No new bug was found. The bug above is still open, and a repeated column shows it too: a table that
begins `\n\nletter,letter,lookalike` gets `line 1: two columns have the same name`, for line 3.

### What was tried
- Second readings, against an independent model of NOTES.md: 10,000 applications in 400 runs, with
  invisible characters, stray marks, styled letters, ß, other dots and `xn--` forms in both files.
  Every brief line matched, and each application had the same verdict in the full report. The files
  had blank lines and cells of several lines, so that checked the line numbers too.
- Reports read by hand: a real owner beside a stranger, several second readings of one name, blank
  names, Turkish and Cherokee capitals, Hebrew, and a table row for the dot.
- The released program: moved, run through a link, with an empty or a misleading Python environment,
  with closed streams, odd arguments and file names, and eight runs at once. Without its Python it
  exits with 2. If its Python is killed during a run, it prints no lines and exits with 101.
- 200,000 Chinese and Russian names, and 20,000 lookalikes with the last code point in the table.

### For the owner to decide
Each of these was seen, and may be what you want. Those that could hurt most come first.

1. **Should a line break in an owner stop the run?** Two stray quotes make one cell of all the rows
   between them, which is valid CSV. With the three existing rows `a.com,"Acme`, `bankl.com,B` and
   `x.com,Monitors 24"`, a stranger's `bank1.com` is `clear`, with exit code 0 and no warning. Among
   the applications, the rows that are swallowed get no line of their own.
2. **Should a table cell that's probably a slip be refused?** `a,0430` (no `U+`), `a,аα` (two
   lookalikes in one cell) and `a,Ð°` (saved in the wrong encoding) are taken for sequences, and
   `a,?` for a letter. With each, `pаypal.com` with a Cyrillic а is `clear` against paypal.com.
3. **Should two names under review be tied together when their second readings match?** A
   stranger's `stra<U+00AD>ße.de`, with a soft hyphen, goes to review, and so does the existing
   `straße.de`. Both are read as strasse.de, but neither entry mentions the other, so in a long
   report you could release the application without seeing whose name it copies.
4. **Should you see the chain when a second reading holds an application back?** `strаsse.de`, with
   a Cyrillic а, "looks like another reading of straße.de". No letter is marked, and no row is given.
5. **Are many of your names internationalized?** README.md's 20 seconds for a million names only
   fits ASCII. 200,000 Chinese and Russian names took 195 s in Unicode and 106 s as `xn--…`, against
   8 s for ASCII, so a million would take some 9 to 16 minutes. Python's codec alone takes about half
   to three quarters of that.
6. **Should a tab or a line break around a name send it to review?** `paypal.com<U+0009>` is treated
   and shown as `paypal.com`, and can be `clear`. NOTES.md says that only plain spaces are ignored
   around a name.
