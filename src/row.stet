// The report as one line for a spreadsheet.
import ./deed { Deed }
import ./report { Finding }
import ./traverse { Misclosure, Traverse }

pub fn line(description: Deed, walked: Traverse, findings: [Finding]) -> Text {
  fields(description, walked, findings).map(field => with_spaces_for_controls(field)).join("\t")
}

fn fields(description: Deed, walked: Traverse, findings: [Finding]) -> [Text; 7] {
  perimeter = description.perimeter()
  [
    description.title else "",
    "{description.calls.size}",
    description.unit.name,
    deed.digits_like(perimeter, perimeter),
    misclosure_field(walked.misclosure, findings[2]),
    report.land_digits(walked.area, description.unit),
    remarks(walked.misclosure, findings).join("; "),
  ]
}

// A gap is always printed, so one that two places would hide is shown as the report shows it.
fn misclosure_field(misclosure: Misclosure, reported: Finding) -> Text {
  match misclosure {
    :zero => "0.00"
    :faint | :uncertain => reported.text()
    :measured(gap) => {
      rounded = gap.length.to_fixed(2)
      if rounded == "0.00" { report.gap_digits(gap.length) } else { rounded }
    }
  }
}

// Says whether the calls close, and then gives each of the report's warnings.
fn remarks(misclosure: Misclosure, findings: [Finding]) -> List<Text> {
  var said: List<Text> = if misclosure is :zero { ["closes exactly"] } else { [] }

  // After its figures, the area says whether it assumes a line, and whether it's unreliable.
  said.extend(findings[3].clauses[1..])
  for check in findings[4..] { said.push("{check.heading}: {check.text()}") }
  said
}

fn with_spaces_for_controls(words: Str) -> Text {
  var plain = ""
  for char in words.chars {
    plain.push_char(if char.is_unsafe_to_print() { ' ' } else { char })
  }

  plain
}
