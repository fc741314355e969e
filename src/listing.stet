// A table below the map, whichever calls it lists: how its cells line up, and how it's written.
import markup
import ./columns { Columns }
import ./sheet { Spot }
import ./svg

const font_size = 12.0
const cell_gap = 12.0

// `ems` is the width that's kept for the words.
pub data Cell { words: Text, ems: F64 }

// A table's fonts aren't in the style sheet, so that a plat with no table has no trace of one.
pub table RowStyle | class: Str   | font_weight: Str? {
  line             | "table-row"  | none
  curve            | "curve-row"  | "normal"
  curve_head       | "curve-head" | "bold"
}

pub data Row<n> { style: RowStyle, cells: [Cell; n] }

// `head` stands above each column of rows. `indents` are where a row's cells start, from its own
// start.
pub type Listing<n> {
  pub readonly title: Text,
  pub readonly head: Row<n>?,
  pub readonly rows: List<Row<n>>,
  top: F64,
  indents: [F64; n],
  grid: Columns,
}

pub fn new<n>(title: Str, take head: Row<n>?, take rows: List<Row<n>>, top: F64) -> Listing<n> {
  claim result.title == title and identical(result.head, head) and identical(result.rows, rows)

  var indents = [0.0; n], width = 0.0
  for i in 0..n {
    var ems = if head is some(row) { row.cells[i].ems } else { 0.0 }
    for row in rows { ems = max(ems, row.cells[i].ems) }
    indents[i] = width
    width += ems * font_size + cell_gap
  }

  grid = Columns.new(top, rows.size, width - cell_gap, headed: head is not none)
  Listing { title, head, rows, top, indents, grid }
}

// With no rows there's no table, so it takes no room and isn't drawn.
pub fn Listing.height(self) -> F64 {
  if @rows.is_empty() { 0.0 } else { @grid.height() }
}

pub fn Listing.draw(self) -> Html {
  claim if @rows.is_empty() {
    result.text().is_empty()
  } else {
    result.text().bytes
      == @draw_title().text().bytes + @draw_heads().text().bytes + @draw_rows().text().bytes
  }

  if @rows.is_empty() { return "" }
  "{@draw_title()}{@draw_heads()}{@draw_rows()}"
}

fn Listing.draw_title(self) -> Html {
  claim svg.has(result, svg.escaped(@title))

  "<text class='table-heading' x='{columns.margin}' y='{svg.number(@top + 28.0)}' font-size='15' font-weight='bold'>{@title}</text>\n"
}

fn Listing.draw_heads(self) -> Html {
  claim if @head is none { result.text().is_empty() }

  head = @head else return ""
  Html.join(@grid.heads().map(start => @draw_row(head, start)))
}

fn Listing.draw_rows(self) -> Html {
  // Each row is written once, in order.
  claim result.text().bytes
    == range_list(0, @rows.size).flat_map(i => @draw_row(@rows[i], @grid.start_of(i)).text().bytes)

  var marks: Html = ""
  for i in 0..@rows.size { marks.add(@draw_row(@rows[i], @grid.start_of(i))) }
  marks
}

fn Listing.draw_row(self, row: Row<n>, start: Spot) -> Html {
  claim every cell in row.cells { svg.has(result, svg.escaped(cell.words)) }

  var spans: Html = ""
  for i, cell in row.cells {
    if i > 0 { spans.add(" ") }
    spans.add(span(start.x + @indents[i], cell.words))
  }

  (class, x, y) = (row.style.class, svg.number(start.x), svg.number(start.y))
  match row.style.font_weight {
    some(weight) => "<text class='{class}' x='{x}' y='{y}' font-size='{font_size}' font-weight='{weight}'>{spans}</text>\n"
    none => "<text class='{class}' x='{x}' y='{y}' font-size='{font_size}'>{spans}</text>\n"
  }
}

fn span(x: F64, words: Str) -> Html {
  claim svg.has(result, svg.escaped(words))

  "<tspan x='{svg.number(x)}'>{words}</tspan>"
}
