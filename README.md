# Lookalike domain name grouper

This command is for an abuse reviewer at a domain registrar. It shows you which of today's applications
could pass for someone else's name, and which letters make them look alike. You give it the
applications, the existing names with their owners, and a table of confusable letters.

Each application gets one of three verdicts:
- It's **flagged** if there's no doubt how to read it, and your table links it to another owner's name,
  even through a chain of letters.
- It **needs review** if the program can't be sure how to read it, or if it only looks like another
  reading of someone else's name. That's no sign of fraud.
- Otherwise it's **clear**. Nobody is flagged for resembling only their own names.

## An example
Building needs Stet, Python 3.11 or later and a C compiler. This command builds the program. To use it
on another machine, copy the whole of out/, which has its own Python.

    stet release -o out/lookalikes

Today's applications are in example/applications.csv:

    name,owner
    xn--pypai-4ve.com,Mallory
    ma11.com,Mall Ltd
    xn--strae-oqa.de,Jo
    bücher.de,Kim

The existing names are in example/existing.csv:

    name,owner
    paypal.com,PayPal
    mall.com,Mall Ltd
    strasse.de,Stadtplan GmbH

The table is confusables.csv. This example only needs its first five lines:

    letter,lookalike,note
    o,0,digit zero
    l,1,digit one
    l,I,latin capital letter i
    a,а,cyrillic small letter a

Give the program the three files, in that order:

    out/lookalikes example/applications.csv example/existing.csv confusables.csv

It prints this report, and exits with 1:

    Compared 4 applications and 3 existing names. Of the applications:
          1 FLAGGED: could pass for someone else's name
          1 NEEDS REVIEW: not cleared, and not accused
          1 clear: only resembles its owner's names
          1 clear: resembles no other name

    == Different owners ==

    A group of 2 names like paypal.com
      p[a]ypa[l].com
        existing name on line 2, owner "PayPal"
      p[а]ypa[i].com
        application on line 2, owner "Mallory", written xn--pypai-4ve.com
        FLAGGED: could pass for someone else's name
        compared with paypal.com, owner "PayPal":
          letter 2 is а (U+0430 Cyrillic)
            like a (U+0061 Latin), by table line 5
          letter 6 is i (U+0069 Latin)
            like l (U+006C Latin), by table line 4, which pairs l with I

    == Needs review ==
    These names couldn't be confirmed, which is no sign of fraud. The codec follows the naming rules
    of 2003, so it fails some names that are valid today.

      straße.de
        application on line 4, owner "Jo", written xn--strae-oqa.de
        label "xn--strae-oqa" was refused by the codec: "IDNA does not round-trip"
        read another way, looks like strasse.de (existing name on line 4, owner "Stadtplan GmbH")

    == One owner ==

    A group of 2 names like mall.com
      ma[l][l].com
        existing name on line 3, owner "Mall Ltd"
      ma[1][1].com
        application on line 3, owner "Mall Ltd"
        clear: only resembles its owner's names
        compared with mall.com, owner "Mall Ltd":
          letter 3 is 1 (U+0031)
            like l (U+006C Latin), by table line 3
          letter 4 is 1 (U+0031)
            like l (U+006C Latin), by table line 3

    == Applications with no lookalike ==
      bücher.de
        application on line 5, owner "Kim"

The exit code is 0 if every application is clear, 1 if one is flagged or needs review, 2 if an
argument or a file can't be used, and 3 if the report couldn't be written.

## Reading the report
After a summary come the groups with different owners, the names that need review, the groups with
one owner, and the applications with no lookalike. Brackets mark the pieces that differ, and each
piece has a chain of your table's rows that leads to the other name.

If your table pairs a letter with a sequence, such as d with cl, a piece may be several letters. Each
line of its chain then shows what one row changes:

      [c1]ropbox.com
        application on line 2, owner "Mallory"
        FLAGGED: could pass for someone else's name
        compared with dropbox.com, owner "Dropbox":
          letters 1-2 are c1, in place of d
            1 (U+0031) is like l (U+006C Latin), by table line 3
            cl (U+0063 Latin, U+006C Latin) is like d (U+0064 Latin), by table line 48

### Why a name needs review
A name's *labels* are the parts between its dots. Python's codec, `encodings.idna`, decodes each label
and encodes it again, and the label has to come back the same, apart from letter case. That's the
*round trip*. A name goes to review, and is neither cleared nor flagged, for any of these reasons:
- It fails the round trip. The codec follows the rules of 2003, so it fails some names that are valid
  today, such as straße.de.
- It has a character that a host name can't hold.
- Today's normalizing (NFKC) would change it, as with ᵖaypal.com.
- It has a stray mark, which is a combining mark that doesn't belong to its letter, such as a Khmer
  sign on a Latin l.
- It can't be registered, because a label is empty or too long, a decoded label begins or ends with a
  hyphen, or the encoded name has over 253 characters, not counting a final dot.

*A character that a host name can't hold* is any ASCII character other than a letter, a digit or a
hyphen, such as a space, `_` or `?`. A dot can only stand between labels. Outside ASCII, it's any
*invisible* character, which is one that's ignorable, unprintable or drawn as a blank. Private and
unassigned code points count as invisible, and so does every space but the plain one.

A name under review is still grouped by its own letters. It also has a *second reading*, which is the
codec's with no invisible characters, styled letters or stray marks. Someone else's application that
looks like that reading goes to review, as strasse.de does for straße.de. NOTES.md has the exact rules.

If two owners' names are both under review, and their second readings look alike, each entry ends with
the first such name of another owner, unless it already points to that name or to its group:

      grossstraße.de
        application on line 2, owner "Mallory"
        label "grossstraße" came back from the codec as "grossstrasse"
        read another way, looks like another reading of großstraße.de (existing name on line 2, owner "Stadtplan")

## The brief report
With `--brief`, before or after the three files, there's one line for each application, in the order
of your file, and nothing else. The verdicts, the exit code and the messages are the same as without it.

    out/lookalikes --brief example/applications.csv example/existing.csv confusables.csv

    flagged	2	xn--pypai-4ve.com	Mallory
    clear	3	ma11.com	Mall Ltd
    review	4	xn--strae-oqa.de	Jo
    clear	5	bücher.de	Kim

A line has four fields, with one tab between them:

1. The verdict: `flagged`, `review` or `clear`.
2. The number of the line that the application's row starts on.
3. The name as you wrote it, without the spaces around it. A blank name is an empty field.
4. The owner, in NFC.

So that nobody can forge a line, a tab or another character that's unsafe to print is
shown as its code point, such as `<U+0009>`. The line number still finds that row. Nothing is quoted,
and a field may hold a `"`, so have your script split each line at its tabs, and not read it as CSV.

## Writing the files
The three files are CSV in UTF-8, with a header row. Columns other than these are ignored.

| File | Columns | What they hold |
|-|-|-|
| Applications and existing names | `name`, `owner` | Write a name in Unicode or as `xn--…`. Owners are compared and shown in NFC, so ü may be one character or two. |
| Table | `letter`, `lookalike` | Each is one character, or a code point such as `U+0430`. One of the two may be a sequence of two to four, such as `rn` or `U+0072 U+006E`. A cell that begins with `U+` or `u+` is always code points. |

A file with only its header is accepted, with no warning. So check that an export isn't empty, since
an application can't be flagged for a name or a row that isn't there.

Spaces, tabs and line breaks around a cell's text are ignored. But if the cell has quotes, they have
to be its first and last characters. A space outside them, as in `a.com, "Ann"`, makes a damaged row.

A damaged row stops the run, with its file and line. So does a line break inside a name or an owner,
since two stray quotes make one cell of all the rows between them. A cell that reads as a whole row
stops it too. For example, the rows `b.com,"` and `c.com,"`, with ditto marks, are CSV for just one row.

### The table
confusables.csv is a small starter table for you to extend. **A name is only as clear as your table
is complete.** Each row works both ways, and a capital stands for its small letter. Rows are used
anywhere in a name and any number of times, so `d,cl` and `l,1` link d to c1, and `w,vv` links vw to wv.
The order of rows doesn't matter.

A table is refused, with the lines of one fault, in any of these cases:
- Today's normalizing (NFKC) would change a cell, as with the micro sign, or ё written as
  `U+0435 U+0308`. Such a row would protect nothing, so you're given the code points that it would become.
- A cell is one character that a host name can't hold, such as the `?` that saving in the wrong encoding
  leaves. A lone dot is allowed.
- A sequence holds a dot, or a character that a host name can't hold.
- A letter has two sequences that single-letter rows don't link letter for letter. `m,rn` with `m,nn`
  is refused, but `d,cl` with `d,c1` and `l,1` is fine.
- A letter inside a sequence has a sequence itself, as with `m,rn` and `n,ri`.

A letter also has the sequences of all that single-letter rows link it to, so `w,vv` with `v,w` is
refused too.

## Speed
Comparing 50,000 applications with a million names takes about 20 seconds and 1 GB of memory, if they're
ASCII. Internationalized names take many times as long, much of it in Python's codec.

## Limits
- Other columns, such as a note, may hold line breaks. So two stray quotes there can still swallow the
  rows between them, with no warning.
- Two ditto marks for owners can swallow one row if its name has no dot, since that can't be told from
  an owner such as "Acme, Inc." with a line break around it.
- A mark on a letter of its own script passes, as it has to in Hindi, Thai or Khmer. So does a whole
  letter such as ü or ệ, which only your table can link to another.
- A slip such as `a,0430`, with no `U+`, can't be told from a real sequence. It's accepted, and doesn't
  protect the letter that you meant.
- A row can't pair two sequences, and a sequence has at most four characters.
- A second reading doesn't go through the codec again. So `straße<U+202E>.de` doesn't hold back a
  stranger's strasse.de, nor `xn--bcher-kva<U+2064>.de` their bücher.de. Such an odd name comes to you
  for review anyway. But if it's an existing name, only the full report shows it: `--brief` and the
  exit code don't.
- Whole names are compared, ending and all, so paypal.net isn't a lookalike of paypal.com.
- Apart from NFC and the spaces around them, owners match exactly. "Acme" and "ACME" are two
  customers, and all the rows whose owner is "N/A" are one. Account numbers work best.
- A real owner's application is flagged when a stranger applies for a lookalike too, even one that's
  under review, so that you look at both.

## What's proved and what's only tested
The proofs cover the decisions: the groups, the verdicts and what goes in brackets. Reading your
files and printing those decisions are only tested. Two names are *linked* if your table's rows,
sequences included, can turn one into the other.

### What's proved
- No accepted table has a cell that NFKC would change, as it's written or in small letters. Nor does it
  have a cell that's one character that a host name can't hold, other than a dot. Once a cell's
  characters are read, the check of that cell alone refuses it for nothing else.
- Once its rows are read, a table is refused exactly when a sequence holds a dot or a character that a
  host name can't, a letter has two sequences that aren't linked letter for letter, or a letter inside
  a sequence has one itself.
- Every name is in a group, with all the names that it's linked to and no others.
- A name *passes* only if the codec gave back every one of its labels, apart from letter case, the
  encoded name has at most 253 characters, and no decoded label has a stray mark, a hyphen at either
  end, a character that a host name can't hold, or anything that NFKC would change. It's then compared
  by the letters that the codec decoded. A name only fails for one of those reasons, or for a label
  that's empty or too long.
- A name that doesn't pass always gets "needs review".
- An application is flagged exactly when it passes and is linked to another owner's name, in either
  file. It's then compared with such a name, never with its owner's own.
- An application is cleared exactly when it passes, and is linked neither to another owner's name nor
  to the second reading of one. Working out the letters and the second reading of a name that
  doesn't pass is only tested.
- The search for another owner's name whose second reading looks like a given one finds such a name
  whenever there is one. That it's the first, and that the entry then leads you to it, is only tested.
- A group's names are cut into pieces wherever the parts before the cut are linked in all of them,
  and nowhere else. Every letter is in one piece, and a piece is chosen for brackets exactly when two
  of the names differ in it.
- Each name's comparison leads to the group's first name in at most two steps.
- Groups with different owners are sorted first. The order of the report's sections is only tested.
- The check that chooses exit code 1 over 0 is true exactly when an application isn't cleared.
- The brief report has a line for every application and for nothing else, in the order of your file,
  with the verdict that the full report is written from. Some line isn't `clear` exactly when that
  same check chooses exit code 1.

### What's checked on every call
Each chain that's shown leads from one piece to the other by rows of your
table. The steps between single letters are checked, and if one were wrong, the program would stop
with no report. It's proved that they join the steps with sequences into a whole chain.

### What's only tested
- The report's text is tested by reading generated reports back, and checking their marks, chains,
  verdicts, counts and sections against a slow model. That also checks that a chain of single letters
  is as short as it can be. Examples check the order of a longer piece's chain.
- The brief report's text is compared with the slow model's on generated files, which also checks that
  each row gets just one line.
- Tests check which fault and which lines you're shown when a file is refused.
- Tests check that names and owners are escaped, so that they can't forge or hide a part of the report.
  The lists of blank symbols and of lookalike quotes are made by hand, and may miss some. Two
  apostrophes in an owner can still pass for a double quote.
- Reading the files, including owners in NFC, and the exit codes are tested by running examples and
  generated files through the command. Pairs of stray quotes are tried among the names and owners, to
  see that no row vanishes.
- Tests check the Python code that calls the codec, and which reason is shown for a name under review.
- Generated disguises test that a disguised name holds back a stranger's application for the plain one.
  "Limits" has some that get through.
- The proofs share some definitions with the code, so those are only tested. They are letter case, a
  combining mark, a character that a host name can't hold, and joining labels with dots. NFKC and
  scripts come from Stet's library, which has Unicode 17.

## Changing the program
The code is in src/, and a run goes through it in this order:
1. inputs.stet reads the files, with csv_rows.stet and swallowed_rows.stet.
2. names.stet checks each name's labels, and asks idna.py for the round trip.
3. confusables.stet reduces each name to a *shape*. It spells out the letters that have sequences, and
   merges the table's single letters by union-find.
4. groups.stet groups the names that have one shape, and decides the verdicts. readings.stet finds other
   owners' names by their second readings.
5. brief.stet or report.stet writes the report. For the full one, pieces.stet decides what goes in
   brackets, and leads.stet decides what an entry under review points to.

A module's tests are beside it. src/command/ has more tests of the whole command, src/report_models/
checks generated reports against slow models, and test/ runs the built program on large files.
NOTES.md has the rules that a change has to keep. These two commands run all the checks:

    stet prove --thorough
    stet test --thorough --scripts
