# Lookalike domain name grouper

Shows a registrar's reviewer which of today's applications could pass for someone else's name, and
which letters make them look alike. Python's `encodings.idna` decodes each label and encodes it
again. Your table's letters are merged by union-find, those with a sequence, such as rn for m, are
spelled out, and names with the same shape form a group.

## Running it
Building needs Python 3.11 or later and a C compiler. Ship the whole of out/, which has its own Python.

    stet release -o out/lookalikes
    out/lookalikes example/applications.csv example/existing.csv confusables.csv

The three files are CSV in UTF-8, with a header row. Other columns are ignored. A damaged row stops the
run, with its file and line. So does a line break inside a name or an owner, since two stray quotes
make one cell of all the rows between them. Tabs and line breaks around a cell are ignored, unless the
cell then reads as a whole row, as ditto marks can make it (see NOTES.md).

| File | Columns | |
|-|-|-|
| Applications | `name`, `owner` | Write a name in Unicode or as `xn--…`. Owners are compared and shown in NFC, so ü may be one character or two. |
| Existing names | `name`, `owner` | The same. |
| Table | `letter`, `lookalike` | Each is one character, or a code point such as `U+0430`. One of the two may be a sequence of two to four, such as `rn` or `U+0072 U+006E`. A cell that begins with `U+` or `u+` is always code points. |

confusables.csv is a small starter table for you to extend. **A name is only as clear as your table
is complete.** Each row works both ways, and a capital stands for its small letter. Rows are used
anywhere in a name and any number of times, so `d,cl` and `l,1` link d to c1, and `w,vv` links vw to wv.

A table is refused, with the lines of one fault, if:
- Today's normalizing (NFKC) would change a cell, as with the micro sign, or ё written as
  `U+0435 U+0308`. Such a row would protect nothing, so you're given the code points that it would become.
- A cell is one character that a host name can't hold, such as the `?` that saving in the wrong encoding
  leaves. A lone dot is allowed.
- A sequence holds a dot, or a character that doesn't belong in a host name.
- A letter has two sequences that single-letter rows don't link letter for letter. `m,rn` with `m,nn`
  is refused, but `d,cl` with `d,c1` and `l,1` is fine.
- A letter inside a sequence has a sequence itself, as with `m,rn` and `n,ri`.

A letter also has the sequences of all that single-letter rows link it to, so `w,vv` with `v,w` is
refused too. The order of rows doesn't matter.

The exit code is 0 if every application is clear, 1 if one is flagged or needs review, 2 if an
argument or a file can't be used, and 3 if the report couldn't be written.

## The report
After a summary come the groups with different owners, the names that need review, the groups with
one owner, and the applications with no lookalike. Brackets mark the pieces that differ, and each
has its chain of table rows:

    A group of 2 names like paypal.com
      p[a]ypa[l].com
        existing name on line 2, owner "PayPal"
      p[а]ypa[i].com
        application on line 2, owner "Mallory", written xn--pypai-4ve.com
        FLAGGED: could pass for someone else's name
        compared with paypal.com, owner "PayPal":
          letter 2 is а (U+0430 Cyrillic)
            like a (U+0061 Latin), by table line 5
          letter 6 is i (U+0069 Latin)
            like l (U+006C Latin), by table line 4, which pairs l with I

With a sequence, a piece may be several letters. Each line of its chain shows what one row changes:

      [c1]ropbox.com
        application on line 2, owner "Mallory"
        FLAGGED: could pass for someone else's name
        compared with dropbox.com, owner "Dropbox":
          letters 1-2 are c1, in place of d
            1 (U+0031) is like l (U+006C Latin), by table line 3
            cl (U+0063 Latin, U+006C Latin) is like d (U+0064 Latin), by table line 48

A name that fails the round trip is neither cleared nor flagged. The codec follows the rules of 2003,
so it fails some names that are valid today:

      straße.de
        application on line 4, owner "Jo", written xn--strae-oqa.de
        label "xn--strae-oqa" was refused by the codec: "IDNA does not round-trip"
        read another way, looks like strasse.de (existing name on line 4, owner "Stadtplan GmbH")

A name that passes the round trip goes to review too if it has a character that a host name can't
hold, if today's normalizing (NFKC) would change it, as with ᵖaypal.com, or if it has a stray mark:

      paypal្.com
        application on line 2, owner "Mallory"
        label "paypal្" has U+17D2, a mark that doesn't belong to its letter
        read another way, looks like paypal.com (existing name on line 2, owner "PayPal")

So does a name that can't be registered, because a decoded label begins or ends with a hyphen, or
because the encoded name has over 253 characters, not counting a final dot.

Each of those names is still grouped by its own letters. It also has a second reading, which is the
codec's with no invisible characters, styled letters or stray marks. Someone else's application that
looks like that reading goes to review, as strasse.de does for straße.de. NOTES.md has the exact rules.

If two owners' names are both under review, and their second readings look alike, each entry ends with
the first such name of another owner, unless it already points to that name or to its group:

      grossstraße.de
        application on line 2, owner "Mallory"
        label "grossstraße" came back from the codec as "grossstrasse"
        read another way, looks like another reading of großstraße.de (existing name on line 2, owner "Stadtplan")

Comparing 50,000 applications with a million names takes about 20 seconds and 1 GB of memory, if they're
ASCII. Internationalized names take many times as long, much of it in Python's codec.

## The brief report
With `--brief`, before or after the three files, there's one line for each application, in the order
of your file, and nothing else. The verdicts, the exit code and the messages are the same as without it.

    out/lookalikes --brief example/applications.csv example/existing.csv confusables.csv

    flagged	2	xn--pypai-4ve.com	Mallory
    clear	3	ma11.com	Mall Ltd
    review	4	xn--strae-oqa.de	Jo
    clear	5	bücher.de	Kim

A line has four fields, with one tab between them:

1. The verdict: `flagged`, `review` or `clear`.
2. The number of the line that the application's row starts on.
3. The name as you wrote it, without the spaces around it. A blank name is an empty field.
4. The owner, in NFC.

So that nobody can forge a line, a tab or another character that's unsafe to print is
shown as its code point, such as `<U+0009>`. The line number still finds that row. Nothing is quoted,
and a field may hold a `"`, so have your script split each line at its tabs, and not read it as CSV.

## Limits
- Other columns, such as a note, may hold line breaks. So two stray quotes there can still swallow the
  rows between them, with no warning.
- Two ditto marks for owners can swallow one row if its name has no dot, since that can't be told from
  an owner such as "Acme, Inc." with a line break around it.
- A mark on a letter of its own script passes, as it has to in Hindi, Thai or Khmer. So does a whole
  letter such as ü or ệ, which only your table can link to another.
- A slip such as `a,0430`, with no `U+`, can't be told from a real sequence. It's accepted, and doesn't
  protect the letter that you meant.
- A row can't pair two sequences, and a sequence has at most four characters.
- A second reading doesn't go through the codec again. So `straße<U+202E>.de` doesn't hold back a
  stranger's strasse.de, nor `xn--bcher-kva<U+2064>.de` their bücher.de. Such an odd name comes to you
  for review anyway. But if it's an existing name, only the full report shows it: `--brief` and the
  exit code don't.
- Whole names are compared, ending and all, so paypal.net isn't a lookalike of paypal.com.
- Apart from NFC and the spaces around them, owners match exactly. "Acme" and "ACME" are two
  customers, and all the rows whose owner is "N/A" are one. Account numbers work best.
- A real owner's application is flagged when a stranger applies for a lookalike too, even one that's
  under review, so that you look at both.

## What's proved
The proofs cover the decisions: the groups, the verdicts and what goes in brackets. Reading your
files and printing those decisions are only tested. Two names are *linked* if your table's rows,
sequences included, can turn one into the other.

- No accepted table has a cell with either of the first two faults above. Once a cell's characters are
  read, it's refused for those and for nothing else.
- Once its rows are read, a table is refused exactly when a sequence has one of the other three faults.
- Every name is in a group, with all the names that it's linked to and no others.
- A name *passes* only if the codec gave back every one of its labels, apart from letter case, the
  encoded name has at most 253 characters, and no decoded label has a stray mark, a hyphen at either
  end, a character that a host name can't hold, or anything that NFKC would change. It's then compared
  by the letters that the codec decoded. A name only fails for one of those reasons, or for a label
  that's empty or too long.
- A name that doesn't pass always gets "needs review".
- An application is flagged exactly when it passes and is linked to another owner's name, in either
  file. It's then compared with such a name, never with its owner's own.
- An application is cleared exactly when it passes, and is linked neither to another owner's name nor
  to the second reading of one. Working out the letters and the second reading of a name that
  doesn't pass is only tested.
- The search for another owner's name whose second reading looks like a given one finds such a name
  whenever there is one. That it's the first, and that the entry then leads you to it, is only tested.
- A group's names are cut into pieces wherever the parts before the cut are linked in all of them,
  and nowhere else. Every letter is in one piece, and a piece is chosen for brackets exactly when two
  of the names differ in it.
- Each name's comparison leads to the group's first name in at most two steps.
- Groups with different owners are sorted first. The order of the report's sections is only tested.
- The check that chooses exit code 1 over 0 is true exactly when an application isn't cleared.
- The brief report has a line for every application and for nothing else, in the order of your file,
  with the verdict that the full report is written from. Some line isn't `clear` exactly when that
  same check chooses exit code 1.

**Checked on every call:** each chain that's shown leads from one piece to the other by rows of your
table. The steps between single letters are checked, and if one were wrong, the program would stop
with no report. It's proved that they join the steps with sequences into a whole chain.

**Only tested:**
- The report's text. Generated reports are read back, and their marks, chains, verdicts, counts and
  sections are checked against a slow model. That also checks that a chain of single letters is as
  short as it can be. Examples check the order of a longer piece's chain.
- The brief report's text, and that each row gets just one line. It's compared with the slow model's
  on generated files.
- Which fault and which lines a refused file is shown.
- Escaping names and owners, so that they can't forge or hide a part of the report. The lists of
  blank symbols and of lookalike quotes are made by hand, and may miss some. Two apostrophes in an
  owner can still pass for a double quote.
- Reading the files, including owners in NFC, and the exit codes. Generated files are run through
  the command. Pairs of stray quotes are tried among the names and owners, to see that no row vanishes.
- The Python code that calls the codec, and which reason is shown for a name under review.
- That a disguised name holds back a stranger's application for the plain one. Generated disguises
  are tried, and "Limits" has some that get through.
- What counts as letter case, as a combining mark or as a character that a host name can't hold, and
  joining labels with dots. The proofs share those definitions with the code, and take NFKC and
  scripts from Stet's library, which has Unicode 17.
