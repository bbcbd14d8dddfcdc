// What an editor shows on one line.
type Row = entry | entry_and_comment | comment | blank

table Ending | spelled: Str | has_newline: Bool {
  newline    | "\n"         | true
  cr_newline | "\r\n"       | true
  padded     | "\r \t\r\n"  | true
  cr         | "\r"         | false
  cr_and_tab | "\r\t"       | false
}

test "every entry is taken or the file is refused, whatever ends its lines" (
  rows: List<(Row, Ending)>,
) {
  var text = "", written = List<Text>()
  for at, (row, ending) in rows {
    if row is :entry | :entry_and_comment {
      text.add("entry {at}")
      written.push("entry {at}")
    }

    if row is :comment | :entry_and_comment { text.add(" # a note") }
    text.add(ending.spelled)
  }

  var taken = List<Text>()
  each_entry(:log, text + "\n", entry => taken.push(entry.trim().utf8_lossy())) catch _ {
    expect rows.any(((_, ending)) => not ending.has_newline)
    return
  }

  expect taken == written
}
