// The column beside the map, which is filled from the top down.
import markup
import unicode
import vectors { vec2 }
import unicode/wrapping
import ./deed { Deed }
import ./detail
import ./legend
import ./lettering
import ./report { Finding }
import ./sheet { View }
import ./svg
import ./traverse { Misclosure }

const left = sheet.map_side + 20.0

// This stops 8% short of the frame, for letters that are wider than their estimates.
const width = sheet.panel_width - 54.0

pub data Panel { marks: Html, bottom: F64 }

pub fn draw(description: Deed, view: View, misclosure: Misclosure, findings: [Finding]) -> Panel {
  var panel = Panel { marks: "", bottom: 30.0 }
  panel.add_paragraph("title", 19.0, description.heading())

  center = vec2(left + width / 2.0, panel.bottom + 20.0 + legend.compass_radius)
  panel.marks.add(legend.north_arrow(view, description.basis is not none, center))
  panel.bottom = center.y + legend.compass_radius - 20.0

  panel.add_heading("Scale")
  panel.marks.add(legend.scale_bar(view, description.unit, vec2(left, panel.bottom + 16.0), width))
  panel.bottom += 32.0

  for finding in findings {
    panel.add_heading(finding.heading)
    class = if finding.is_warning { "warning" } else { "finding" }
    for clause in finding.clauses { panel.add_paragraph(class, 13.0, clause) }
  }

  if misclosure is :measured(gap) and detail.is_needed(gap, view) {
    middle = vec2(left + width / 2.0, panel.bottom + 20.0 + detail.radius)
    panel.marks.add(detail.draw(gap, description.calls, view, middle))
    panel.bottom = middle.y + detail.radius + 15.0
  }

  panel
}

fn Panel.add_heading(edit self, heading: Str) {
  @bottom += 14.0
  @add_paragraph("heading", 10.0, heading.upper_ascii())
}

fn Panel.add_paragraph(edit self, class: Str, font_size: F64, words: Str) {
  for row in rows_of(words, width / font_size) {
    @bottom += font_size * 1.35
    @marks.add(svg.text(class, vec2(left, @bottom), row))
  }
}

// Breaks at spaces, and inside a word only if it's wider than a whole row.
fn rows_of(words: Str, max_ems: F64) -> List<Text> {
  var rows = List<Text>()
  for line in wrapping.at_spaces(words, max_ems, part => lettering.width(part)) {
    var row = "", ems = 0.0
    for character in unicode.graphemes(line) {
      if ems + lettering.width(character) > max_ems {
        rows.push(row)
        (row, ems) = ("", 0.0)
      }

      row.add(character)
      ems += lettering.width(character)
    }

    rows.push(row)
  }

  rows
}
