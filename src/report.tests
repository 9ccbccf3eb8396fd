// Examples of the report. report_models/ checks generated reports against slow models.
import ./samples { applied, existing, table_of }

// Each entry's line is its position in `entries`, from 1.
fn report_of(entries: [Entry]) -> Text {
  numbered = List.filled_by(entries.size, index => Entry { ..entries[index], line: index + 1 })
  confusables = table_of(["l1", "1I", "aа", "ßβ"])
  render(groups.group_by_shape(numbered, confusables), confusables)
}

test "a report has each section, with different owners first" {
  report = report_of([
    existing("lamp.org", "Cy"),
    existing("ill.net", "Di"),
    existing("lil.net", "Ed"),
    existing("mall.com", "Ann"),
    existing("unrelated.com", "Ann"),
    applied("fresh.com", "Bob"),
    applied("1amp.org", "Cy"),
    applied("xn--mil-6cd.com", "Bob"),
    applied("faß.de", "Flo"),
  ])
  expect report == """
    Compared 4 applications and 5 existing names. Of the applications:
          1 FLAGGED: could pass for someone else's name
          1 NEEDS REVIEW: not cleared, and not accused
          1 clear: only resembles its owner's names
          1 clear: resembles no other name

    == Different owners ==

    A group of 2 names like mall.com
      m[a][l]l.com
        existing name on line 4, owner "Ann"
      m[а][i]l.com
        application on line 8, owner "Bob", written xn--mil-6cd.com
        FLAGGED: could pass for someone else's name
        compared with mall.com, owner "Ann":
          letter 2 is а (U+0430 Cyrillic)
            like a (U+0061 Latin), by table line 4
          letter 3 is i (U+0069 Latin)
            like 1 (U+0031), by table line 3, which pairs 1 with I
            like l (U+006C Latin), by table line 2

    == Different owners, among existing names only ==

    A group of 2 names like ill.net
      [i][l]l.net
        existing name on line 2, owner "Di"
      [l][i]l.net
        existing name on line 3, owner "Ed"
        compared with ill.net, owner "Di":
          letter 1 is l (U+006C Latin)
            like 1 (U+0031), by table line 2
            like i (U+0069 Latin), by table line 3, which pairs 1 with I
          letter 2 is i (U+0069 Latin)
            like 1 (U+0031), by table line 3, which pairs 1 with I
            like l (U+006C Latin), by table line 2

    == Needs review ==
    These names couldn't be confirmed, which is no sign of fraud. The codec follows the naming rules
    of 2003, so it fails some names that are valid today.

      faß.de
        application on line 9, owner "Flo"
        label "faß" came back from the codec as "fass"

    == One owner ==

    A group of 2 names like lamp.org
      [l]amp.org
        existing name on line 1, owner "Cy"
      [1]amp.org
        application on line 7, owner "Cy"
        clear: only resembles its owner's names
        compared with lamp.org, owner "Cy":
          letter 1 is 1 (U+0031)
            like l (U+006C Latin), by table line 2

    == Applications with no lookalike ==
      fresh.com
        application on line 6, owner "Bob"

    """
}

test "a flagged application is compared with the other owner's name, and not its own" {
  report = report_of([existing("l.com", "Ann"), existing("1.com", "Bob"), applied("i.com", "Ann")])
  expect report.contains("else's name\n    compared with 1.com, owner \"Bob\":\n")
}

test "two applications for one name are each shown the other" {
  report = report_of([applied("a.com", "Ann"), applied("A.com", "Bob")])
  expect report.contains(
    "else's name\n    has the same letters as a.com, owner \"{each("Ann", "Bob")}\"\n"
  )
}

test "a doubtful name in a group is sent for review there too, and isn't flagged" {
  report = report_of([existing("faβ.de", "Ann"), applied("faß.de", "Bob")])
  expect report.contains("  fa[ß].de\n    application on line 2, owner \"Bob\"\n    NEEDS REVIEW")
  expect report.contains("== Needs review ==") and not report.contains("\n    FLAGGED")
  expect report.ends_with("\n    is in the group of 2 names like faβ.de\n")
}

test "a doubtful name is shown what it would pass for under the old rules" {
  entries = [existing("paypal.com", "Ann"), applied("pay\u{ad}pa1.com", "Bob")]
  expect report_of(entries)
    .ends_with("read another way, looks like paypal.com (existing name on line 1, owner \"Ann\")\n")
  expect report_of(entries + [existing("paypai.com", "Cy")])
    .ends_with("read another way, looks like the group of 2 names like paypal.com\n")
}

test "a doubtful name isn't said to look like itself" {
  confusables = table_of(["σς"])
  report = render(groups.group_by_shape([applied("βόλος.gr", "Bob")], confusables), confusables)
  expect report.ends_with("came back from the codec as \"βόλοσ\"\n")
}

test "a sound application under review is shown the name that put it there" {
  report = report_of([existing("faß.de", "Ann"), applied("fass.de", "Bob")])
  expect report.contains(
    "\"Bob\"\n    looks like another reading of faß.de (existing name on line 1, "
  )
  expect not report.contains("== Applications with no lookalike ==")
}

test "a very long row whose second reading is like another's is referred to by its line" {
  report = report_of([applied("ßss.de", "Bob"), existing("ssß.de", "M".repeat(1000))])
  expect report.contains(
    "\n    read another way, looks like another reading of the existing name on line 2\n\n"
  )
}

test "an entry that already leads to the first name that's read alike isn't shown the next" {
  report = report_of([applied("ßl.de", "Ann"), applied("ß1.de", "Bob"), applied("ｓsl.de", "Cy")])
  expect report.count("looks like another reading of") == 1
  expect report.ends_with("another reading of ßl.de (application on line 1, owner \"Ann\")\n")
}

test "an application that's read alike doesn't hide an existing name, which comes first" {
  entries = [existing("ｏ", "Ann"), applied("ᵒ", "Bob"), existing("ᵒ", "Bob")]
  confusables = table_of(["ｏo"])
  report = render(groups.group_by_shape(entries, confusables), confusables)
  expect report.contains("""
        label "ｏ" came back from the codec as "o"
        looks like another reading of ᵒ (existing name on line 0, owner "Bob")


    """)
}

test "an existing name that fails the round trip is listed for review" {
  expect report_of([existing("a..com", "Ann")]).contains("owner \"Ann\"\n    label \"\" is empty\n")
}

test "a name under review is shown each of its doubts" {
  long = "a".repeat(64)
  expect report_of([applied("ß..{long}.a_b.ok.ς", "Ann")]).ends_with("""
        label "ß" came back from the codec as "ss"
        label "" is empty
        label "{long}" is longer than DNS allows
        label "a<U+005F>b" has U+005F, which doesn't belong in a host name
        label "ς" came back from the codec as "σ"

    """)
}

test "what a styled letter is read as can't forge the report's marks" {
  expect report_of([applied("🄟aypal.com", "Ann")])
    .ends_with("label \"🄟aypal\" is read as \"<U+0028>p<U+0029>aypal\" by today's rules\n")
}

test "every application is in the report, whatever it holds" (rows: List<(Text, Text)>) {
  report = report_of(rows.map(((name, owner)) => applied(name, owner)))
  for line in 1..=rows.size { expect report.contains("\n    application on line {line}, ") }
  expect not report.chars.any(shown => shown != '\n' and shown.is_unsafe_to_print())
}

test "a stranger's text is escaped wherever the report repeats it" {
  evil = each("\n", "\r", "\u{1b}", "\"", "<", "\u{202e}", "\u{2028}")
  entries = [
    existing("l{evil}x.com", "Ann{evil}x"),
    applied("{evil}{evil}x.com", "Bob{evil}x"),  // This is compared with the one above.
    applied("L{evil}X.com", "Cy{evil}x"),        // This has the same letters.
    existing("ss.{evil}x", "Di{evil}x"),
    applied("ß.{evil}x", "Ed{evil}x"),  // The codec reads this as the one above.
    applied("ß{evil}x.de", "Flo{evil}x"),
    existing("faß.de", "Gus{evil}x"),
    applied("fass.de", "Hal{evil}x"),
    applied("fresh.com", "Ida{evil}x"),
  ]
  confusables = table_of(["L{evil}"])
  report = render(groups.group_by_shape(entries, confusables), confusables)
  for place in [
    "compared with", "same letters", "which pairs", "another way", "reading of", "no lookalike",
  ] {
    expect report.contains(place)
  }

  expect not report.contains("{evil}x") and not report.contains("{evil}X")
  expect not report.contains("[{evil}]") and not report.contains("{evil} (U+")
  expect not report.contains("pairs L with {evil}\n")
  expect not report.chars.any(shown => shown != '\n' and shown.is_unsafe_to_print())
}

test "a very long owner isn't repeated for each name in its group" {
  owner = "M".repeat(10_000)
  report = report_of([applied("a.com", owner)] + List.filled(20, applied("a.com", "Bob")))
  expect report.count(owner) == 1
  expect report.count("\n    has the same letters as the application on line 1\n") == 20
}

test "a letter is marked and explained, however late it comes in the name and in the group" {
  names = List.filled_by(60, at => "l".repeat(at) + "1" + "l".repeat(59 - at))
  report = report_of([existing("l".repeat(60), "Ann")] + names.map(name => applied(name, "Bob")))
  for at in 0..60 {
    expect report.contains("\n  {"[l]".repeat(at)}[1]{"[l]".repeat(59 - at)}\n")
    expect report.contains(
      "\n      letter {at + 1} is 1 (U+0031)\n        like l (U+006C Latin), by table line 2\n"
    )
  }
}
