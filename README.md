# Lookalike domain name grouper

Shows a registrar's reviewer which of today's applications could pass for someone else's name, and
which letters make them look alike. Python's `encodings.idna` decodes each label and encodes it
again. Your table's letters are merged by union-find, and names with the same shape form a group.

## Running it
Building needs Python 3.11 or later and a C compiler. Ship the whole of out/, which has its own Python.

    stet release -o out/lookalikes
    out/lookalikes example/applications.csv example/existing.csv confusables.csv

The three files are CSV in UTF-8, with a header row. Other columns are ignored.

| File | Columns | |
|-|-|-|
| Applications | `name`, `owner` | Write a name in Unicode or as `xn--…`. Owners have to match exactly. |
| Existing names | `name`, `owner` | The same. |
| Table | `letter`, `lookalike` | Each is one character, or a code point such as `U+0430`. |

confusables.csv is a small starter table for you to extend. **A name is only as clear as your table
is complete.** Each row works both ways, and a capital stands for its small letter.

The exit code is 0 if every application is clear, 1 if one is flagged or needs review, 2 if an
argument or a file can't be used, and 3 if the report couldn't be written.

## The report
After a summary come the groups with different owners, the names that need review, the groups with
one owner, and the applications with no lookalike. Brackets mark the letters that differ, and each
has its chain of table rows:

    A group of 2 names like paypal.com
      p[a]ypa[l].com
        existing name on line 2, owner "PayPal"
      p[а]ypa[i].com
        application on line 2, owner "Mallory", written xn--pypai-4ve.com
        FLAGGED: could pass for someone else's name
        compared with paypal.com, owner "PayPal":
          letter 2 is а (U+0430 Cyrillic)
            like a (U+0061 Latin), by table line 5
          letter 6 is i (U+0069 Latin)
            like l (U+006C Latin), by table line 4, which pairs l with I

A name that fails the round trip is neither cleared nor flagged. The codec follows the rules of 2003,
so it fails some names that are valid today:

      straße.de
        application on line 4, owner "Jo", written xn--strae-oqa.de
        label "xn--strae-oqa" was refused by the codec: "IDNA does not round-trip"
        as the codec reads it, looks like strasse.de (existing name on line 4, owner "Stadtplan GmbH")

Comparing 50,000 applications with a million names takes about 20 seconds and 1 GB of memory.

## What's proved
- Names whose letters the table links, through chains of any length, have the same shape. Every name
  is in a group, and a group has all the names of its shape and no others.
- An application is only flagged if its group has another owner's name, and such a name is the one
  that's chosen to compare it with. If its group has one, it's never cleared.
- A label only passes if the codec was asked about it and gave it back, apart from letter case. A
  name that has a doubt recorded against it always gets "needs review".
- In the list of groups, those with different owners come first.

**Checked on every call:** each chain that's shown leads from one letter to the other by rows of your
table. If it didn't, the program would stop with no report.

**Only tested:** that letters which the table doesn't link stay apart, and that chains are the
shortest (both against a slow model); Python's side; what counts as letter case; splitting a name
into labels and gathering their doubts; holding back an application that the codec takes someone
else's name for; reading the files; the report's text, its marks and the order of its sections; and
the exit codes.
