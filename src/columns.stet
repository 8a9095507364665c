// Lays out a table as `unicode.format_table` does, but a row at a time, so that other lines can go
// between its rows without widening it.
import unicode { Align }

data Column { width: Int, align: Align }

pub type Columns { each: List<Column> }

// Every row has a cell for each of the alignments.
pub fn Columns.fitting(rows: [List<Text>], alignments: [Align]) -> Columns {
  var each = alignments.map(align => Column { width: 0, align })
  for row in rows {
    for index, cell in row {
      each[index].width = max(each[index].width, unicode.display_width(cell))
    }
  }

  Columns { each }
}

pub fn Columns.add_row(self, edit text: Text, row: [Text]) {
  var spaces = 0  // These are only written once a cell follows, so no line ends with any.
  for index, cell in row {
    column = @each[index]
    padding = column.width - unicode.display_width(cell)
    if column.align is :right { spaces += padding }
    if not cell.is_empty() {
      for _ in 0..replace(edit spaces, 0) { text.push(' ') }
      text.add(cell)
    }

    spaces += if column.align is :left { padding + 2 } else { 2 }
  }

  text.push('\n')
}
