// Draws the whole sheet.
import markup
import vectors { vec2 }
import ./curve_table
import ./deed { Deed, Unit }
import ./label { Label }
import ./layout
import ./line_table
import ./panel { Panel }
import ./report { Finding }
import ./segment { Segment }
import ./sheet { View, map_side }
import ./svg
import ./traverse { Misclosure, Traverse }

const style: Html = embed "style.html"
const border = 14.0

pub fn draw(description: Deed, walked: Traverse, findings: [Finding]) -> Text {
  // This ties the file to compose's claims. The library's `xml` only replaces control characters.
  claim result == compose(description, walked, findings).xml()

  compose(description, walked, findings).xml()
}

fn view_of(description: Deed, walked: Traverse) -> View {
  View.fit(walked, description.basis?.north else 0)
}

// The names that begin with `claimed_` are only the claims'. They're worked out apart from the
// code's, so that a slip in the code can't change both.
fn compose(description: Deed, walked: Traverse, findings: [Finding]) -> Html {
  spec claimed_view = view_of(description, walked)
  spec claimed_corners = claimed_view.corners
  spec claimed_end = claimed_corners[claimed_corners.size - 1]

  // The boundary has every corner as it was walked, and a gap is dashed and ringed.
  claim svg.has(result, svg.line("boundary", claimed_view.outline()))
  claim if walked.misclosure is not :zero {
    svg.has(result, svg.line("gap", [claimed_end, claimed_corners[0]]))
      and svg.has(result, svg.circle("gap-ring", claimed_end, 10.0))
  }

  // P.O.B. stands nearest the point of beginning, or has a leader to it.
  spec claimed_letters = layout.place_beginning_letters(claimed_view)
  claim claimed_letters.names_first_of(claimed_corners) and svg.has(result, claimed_letters.draw())

  // The labels are written once each, in order. Each is turned to the deed's own basis, and tied to
  // the middle of its own line or arc.
  spec claimed_labels = layout.place_labels(description, claimed_view, claimed_letters)
  claim claimed_labels.size == description.calls.size
  claim every i, call in description.calls {
    claimed_labels[i].number == i + 1
      and claimed_labels[i].is_for(call, walked.legs[i].bearing, description.basis?.north else 0)
  }

  claim every i, each in claimed_labels {
    each.position.is_tied_to(
      if walked.legs[i].bend is none {
        claimed_corners[i].mix(claimed_corners[i + 1], 0.5)
      } else {
        claimed_view.middle(i)
      }
    )
  }

  claim svg.has(result, written(claimed_labels, description.unit))

  // No bearing or distance is a speck: each is in a label that can be read, or else in the table.
  spec claimed_map_bottom =
    map_bottom_of(panel.draw(description, claimed_view, walked.misclosure, findings))
  spec claimed_lines = line_table.new(claimed_labels, description.unit, claimed_map_bottom)
  claim every each in claimed_labels { each.is_tag() or each.position.style.font_size >= 8.0 }
  claim line_table.are_rows_of(claimed_lines.rows, claimed_labels, description.unit)
    and svg.has(result, claimed_lines.draw())

  // Each curve has a tag, and its figures are in the curve table.
  spec claimed_curves_top = claimed_map_bottom + claimed_lines.height()
  spec claimed_curves =
    curve_table.new(description.calls, walked.legs, description.unit, claimed_curves_top)
  claim every each in claimed_labels { each.call is :line(_) or each.is_tag() }
  claim curve_table.are_rows_of(claimed_curves.rows, description.calls, description.unit)
    and svg.has(result, claimed_curves.draw())

  view = view_of(description, walked)
  letters = layout.place_beginning_letters(view)
  labels = layout.place_labels(description, view, letters)
  side_panel = panel.draw(description, view, walked.misclosure, findings)

  map_bottom = map_bottom_of(side_panel)
  lines = line_table.new(labels, description.unit, map_bottom)
  curves_top = map_bottom + lines.height()
  curves = curve_table.new(description.calls, walked.legs, description.unit, curves_top)
  height = curves_top + curves.height() + border
  marks = [
    style,
    frame(sheet.width, height, map_bottom),
    parcel(view),
    gap(view, walked.misclosure),
    letters.draw(),
    written(labels, description.unit),
    side_panel.marks,
    lines.draw(),
    curves.draw(),
  ]
  svg.document(description.heading(), sheet.width, height, marks)
}

// A long title makes the sheet taller, so that it can't push the findings off the page.
fn map_bottom_of(side_panel: Panel) -> F64 {
  max(map_side, side_panel.bottom + 2.0 * border).ceil() - border
}

fn frame(width: F64, height: F64, map_bottom: F64) -> Html {
  var marks: Html = """
    <rect class="paper" width="{width}" height="{height}"/>
    <rect class="frame" x="{border}" y="{border}" width="{width - 2.0 * border}" height="{height - 2.0 * border}"/>
    {svg.line("frame", [vec2(map_side, border), vec2(map_side, map_bottom)])}
    """
  if map_bottom < height - border {
    marks.add(svg.line("frame", [vec2(border, map_bottom), vec2(width - border, map_bottom)]))
  }

  marks
}

// The boundary is an open line, which ends wherever the last call does.
fn parcel(view: View) -> Html {
  claim svg.has(result, svg.line("boundary", view.outline()))

  outline = view.outline()
  var marks = svg.polygon("parcel", outline)
  marks.add(svg.line("boundary", outline))
  for i in 0..view.legs.size { marks.add(direction_mark(view.side(i))) }
  for corner in view.corners[1..] { marks.add(svg.circle("corner", corner, sheet.corner_radius)) }
  marks.add(svg.circle("beginning", view.beginning(), sheet.beginning_radius))
  marks
}

// A label may read against its call's direction, so a line that has room gets an arrowhead.
fn direction_mark(side: Segment) -> Html {
  if side.length() < 50.0 { return "" }
  ahead = side.bend?.way_at(0.5) else (side.to - side.from).normalize_or_zero()
  aside = vec2(-ahead.y, ahead.x) * 3.5
  base = side.at(0.5) - ahead * 5.0
  svg.polygon("direction", [base + aside, base + ahead * 10.0, base - aside])
}

// Most gaps are too short to see, so a ring marks where the last call ends.
fn gap(view: View, misclosure: Misclosure) -> Html {
  claim if misclosure is not :zero {
    svg.has(result, svg.line("gap", [view.end(), view.beginning()]))
      and svg.has(result, svg.circle("gap-ring", view.end(), 10.0))
  }

  if misclosure is :zero { return "" }
  ring = svg.circle("gap-ring", view.end(), sheet.ring_radius)
  "{svg.line("gap", [view.end(), view.beginning()])}{ring}"
}

fn written(labels: [Label], unit: Unit) -> Html {
  claim result.text().bytes == labels.flat_map(each => each.draw(unit).text().bytes)

  var marks: Html = ""
  for each in labels { marks.add(each.draw(unit)) }
  marks
}
