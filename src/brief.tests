import ./samples { applied, table_of }

test "each application has one line of four fields, whatever it holds" (rows: List<(Text, Text)>) {
  // These line numbers are large enough to show a comma, if there were one.
  entries =
    List.filled_by(rows.size, at => Entry { ..applied(rows[at].0, rows[at].1), line: 1000 + at })
  text = render(groups.group_by_shape(entries, table_of(["l1"])).groups)
  lines = text.lines()
  expect lines.size == rows.size and text.count("\n") == rows.size
  for at, line in lines {
    fields = line.split('\t').list()
    expect fields.size == 4 and fields[1] == "{1000 + at}"
    expect not fields.any(field => field.chars.any(shown => shown.is_unsafe_to_print()))
  }
}
