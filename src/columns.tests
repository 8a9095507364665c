type Width = Int where 0 <= it <= 9

// The report's other tables are laid out by the library, and all of them have to look alike.
test "the rows are those of unicode.format_table" (
  widths: List<[Width; 3]>,
  alignments: [Align; 3],
) {
  rows = widths.map(row => row.map(width => "x".repeat(width)))
  columns = Columns.fitting(rows, alignments)
  var text = ""
  for row in rows { columns.add_row(edit text, row) }
  expect text == unicode.format_table(rows, alignments)
}
