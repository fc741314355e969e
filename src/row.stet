// The report as one line for a spreadsheet.
import ./deed { Deed }
import ./report { Finding, Report }
import ./traverse { Misclosure, Traverse }

pub fn line(description: Deed, walked: Traverse, reported: Report) -> Text {
  // Whatever the title, this is one line of seven fields.
  claim every byte in result.bytes { byte >= ' ' or byte == '\t' }
  claim result.bytes.parts('\t').size == 7
  claim every i, field in fields(description, walked, reported) {
    plain = with_spaces_for_controls(field)
    result.bytes.parts('\t')[i]
      == if i == 0 and opens_formula_or_quote(plain.bytes) { "'{plain}".bytes } else { plain.bytes }
  }

  // A spreadsheet can't take the title for a formula, or for a quotation that runs on.
  claim every at, byte in result.bytes {
    if byte is '"' | '=' | '+' | '-' | '@' {
      any earlier in result.bytes[..at] { earlier != ' ' }
    }
  }

  var cells = fields(description, walked, reported).map(field => with_spaces_for_controls(field))
  if needs_apostrophe(cells[0]) { cells[0] = "'{cells[0]}" }
  cells.join("\t")
}

spec fn opens_formula_or_quote(cell: [u8]) -> Bool {
  any at, byte in cell {
    byte is '"' | '=' | '+' | '-' | '@' and every earlier in 0..at { cell[earlier] == ' ' }
  }
}

fn needs_apostrophe(title: Str) -> Bool {
  claim result == opens_formula_or_quote(title.bytes)

  first = title.bytes.find_where(byte => byte != ' ') else return false
  title[first] is '"' | '=' | '+' | '-' | '@'
}

fn fields(description: Deed, walked: Traverse, reported: Report) -> [Text; 7] {
  // The last field has what the area assumes, any doubt about it and each curve check.
  claim every caveat in reported.area.caveats { result[6].contains(caveat) }
  claim every check in reported.curve_checks { result[6].contains(check.line()) }

  perimeter = description.perimeter()
  said = remarks(walked.misclosure, reported)
  proof join_has_each(said, "; ")
  [
    description.title else "",
    "{description.calls.size}",
    description.unit.name,
    deed.digits_like(perimeter, perimeter),
    misclosure_field(walked.misclosure, reported.misclosure),
    report.land_digits(walked.area, description.unit),
    said.join("; "),
  ]
}

proof fn join_has_each(parts: [Text], separator: Str) {
  claim every part in parts { parts.join(separator).contains(part) }

  if parts.size > 1 { join_has_each(parts[..parts.size - 1], separator) }
}

// A gap is always printed, so one that two places would hide is shown as the report shows it.
fn misclosure_field(misclosure: Misclosure, finding: Finding) -> Text {
  match misclosure {
    :zero => "0.00"
    :faint | :uncertain => finding.text()
    :measured(gap) => {
      rounded = gap.length.to_fixed(2)
      if rounded == "0.00" { report.gap_digits(gap.length) } else { rounded }
    }
  }
}

// Says whether the calls close, and then gives each of the report's warnings.
fn remarks(misclosure: Misclosure, reported: Report) -> List<Text> {
  claim every caveat in reported.area.caveats { result.has(caveat) }
  claim every check in reported.curve_checks { result.has(check.line()) }

  var said: List<Text> = if misclosure is :zero { ["closes exactly"] } else { [] }
  said.extend(reported.area.caveats)
  for check in reported.curve_checks { said.push(check.line()) }
  said
}

fn with_spaces_for_controls(words: Str) -> Text {
  claim every byte in result.bytes { byte >= ' ' }
  claim result.chars.remaining()
    == words.chars.remaining().map(char => if char.is_unsafe_to_print() { ' ' } else { char })

  var plain = ""
  for char in words.chars {
    invariant plain.chars.remaining() + _rest.chars.remaining().map(space_if_control)
      == words.chars.remaining().map(space_if_control)

    plain.push_char(space_if_control(char))
  }

  plain
}

fn space_if_control(char: Char) -> Char {
  if char.is_unsafe_to_print() { ' ' } else { char }
}
