// How a table below the map shares the sheet's width between its rows.
import vectors { vec2 }
import ./sheet { Spot }

const row_height = 17.0
const title_height = 34.0

// The space at each side of the sheet, and between two columns.
pub const margin = 34.0
const column_gap = 30.0

// `head_rows` is 1 if each column has a row of headings, and otherwise 0.
pub type Columns { top: F64, pitch: F64, count: Int, rows: Int, head_rows: Int }

// Makes as many columns as the sheet's width holds.
pub fn Columns.new(top: F64, rows: Int, row_width: F64, headed: Bool) -> Columns {
  pitch = row_width + column_gap
  count = ((sheet.width - 2.0 * margin + column_gap) / pitch).floor().to_int()
    else panic("a column has a width")
  Columns { top, pitch, count, rows, head_rows: if headed { 1 } else { 0 } }
}

// This takes in the table's title.
pub fn Columns.height(self) -> F64 {
  title_height + F64(@head_rows + @rows.ceil_div(@count) + 1) * row_height
}

// Returns the left end of a row's baseline.
pub fn Columns.start_of(self, row: Int) -> Spot {
  (across, down) = place_of(row, @rows, @count)
  @start_at(across, @head_rows + down)
}

// Returns the same for the headings of each column that has a row.
pub fn Columns.heads(self) -> List<Spot> {
  List.filled_by(min(@count, @rows), across => @start_at(across, 0))
}

fn Columns.start_at(self, across: Int, down: Int) -> Spot {
  vec2(margin + F64(across) * @pitch, @top + title_height + F64(down + 1) * row_height)
}

// Returns a row's column, and its place in that. Rows run down and then across. If they don't share
// out evenly, the first columns have one more each.
fn place_of(row: Int, rows: Int, columns: Int) -> (Int, Int) {
  (short, long) = (rows / columns, rows / columns + 1)
  in_long_columns = rows % columns * long
  if row < in_long_columns { return (row / long, row % long) }
  (rows % columns + (row - in_long_columns) / short, (row - in_long_columns) % short)
}
