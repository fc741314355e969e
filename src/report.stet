// What the examiner is told about a parcel, both in print and on the plat.
import ./bearing
import ./crossing { Crossing }
import ./curve { Curve }
import ./deed { Basis, Call, Deed, Unit }
import ./traverse { Misclosure, Traverse }

// Each clause starts a new row on the plat, which keeps a bearing from being split across two.
pub data Finding { heading: Text, clauses: List<Text>, is_warning: Bool = false }

pub fn Finding.text(self) -> Text { @clauses.join("; ") }

// Returns the finding as it's printed, and as a row quotes it.
pub fn Finding.line(self) -> Text {
  claim result.bytes == @heading.bytes + ": ".bytes + @text().bytes

  "{@heading}: {@text()}"
}

// `caveats` say what the figures assume, and why they're unreliable if they are.
pub data Area { figures: Text, caveats: List<Text>, is_unreliable: Bool }

pub fn Area.finding(self) -> Finding {
  claim result.heading == "Area" and result.is_warning == @is_unreliable
  claim result.clauses == [@figures] + @caveats

  var clauses: List<Text> = [@figures]
  clauses.extend(@caveats)
  Finding { heading: "Area", clauses, is_warning: @is_unreliable }
}

pub data Report {
  basis: Finding,
  perimeter: Finding,
  misclosure: Finding,
  area: Area,
  curve_checks: List<Finding>,
}

pub fn Report.of(description: Deed, walked: Traverse) -> Report {
  claim result.misclosure.heading == "Misclosure"
  claim states(result.misclosure.text(), walked.misclosure, description.unit)

  // A gap is always stated, as a warning, and the area says that it depends on closing it.
  claim if walked.misclosure is not :zero {
    result.misclosure.is_warning
      and result.area.caveats.has("assumes a straight line across the gap")
  }

  claim are_checks_of(result.curve_checks, description.calls, description.unit)

  unit = description.unit
  perimeter = description.perimeter()
  calls = description.calls.size.with_noun("call", "calls")
  Report {
    basis: Finding { heading: "Basis of bearings", clauses: basis_clauses(description.basis) },
    perimeter: Finding {
      heading: "Perimeter",
      clauses: ["{unit.length_text(perimeter)} in {calls}"],
    },
    misclosure: Finding {
      heading: "Misclosure",
      clauses: misclosure_clauses(walked.misclosure, deed.to_float(perimeter), unit),
      is_warning: walked.misclosure is not :zero,
    },
    area: area_of(walked, unit),
    curve_checks: curve_checks(description),
  }
}

// Returns the findings in the order that they're shown.
pub fn Report.findings(self) -> List<Finding> {
  claim result == [@basis, @perimeter, @misclosure, @area.finding()] + @curve_checks

  var shown: List<Finding> = [@basis, @perimeter, @misclosure, @area.finding()]
  shown.extend(@curve_checks)
  shown
}

// Whether there's one warning for each curve that disagrees, in order, and no other.
spec fn are_checks_of(checks: [Finding], calls: [Call], unit: Unit) -> Bool {
  checks.size == count_disagreeing(calls) and every i, call in calls {
    at = count_disagreeing(calls[..i])
    if call is :curve(given) and given.disagrees() {
      at < checks.size and warns_of(checks[at], i + 1, given, unit)
    }
  }
}

spec fn count_disagreeing(calls: [Call]) -> Int {
  calls.count(call => call is :curve(given) and given.disagrees())
}

spec fn warns_of(check: Finding, number: Int, given: Curve, unit: Unit) -> Bool {
  opaque
  check.heading == "Curve check"
    and check.is_warning
    and check.clauses.size == 1
    and given.chord is some(chord)
    and check.clauses[0].starts_with(
      "call {number} has a chord of {unit.length_text(chord.distance)}"
    )
}

fn curve_checks(description: Deed) -> List<Finding> {
  claim are_checks_of(result, description.calls, description.unit)

  var checks = List<Finding>()
  for i, call in description.calls {
    if call is :curve(given) and given.disagrees() {
      checks.push(curve_check(i + 1, given, description.unit))
    }
  }

  checks
}

fn curve_check(number: Int, given: Curve, unit: Unit) -> Finding {
  claim if given.chord is not none { warns_of(result, number, given, unit) }

  arc = given.arc else panic("only a given arc can disagree")
  stated = unit.length_text(given.chord_length())
  made = unit.length_text_like(curve.chord_of_arc(arc, given.radius), arc)
  Finding {
    heading: "Curve check",
    clauses: ["call {number} has a chord of {stated}, but its radius and arc give {made}"],
    is_warning: true,
  }
}

// Whether these words give a misclosure's own length and bearing, or as much as is known of it.
pub spec fn states(words: Str, misclosure: Misclosure, unit: Unit) -> Bool {
  match misclosure {
    :zero => words.starts_with("none")
    :faint => words.starts_with("above zero")
    :uncertain => words.starts_with("less than")
    :measured(gap) => words.starts_with(gap_text(gap.length, unit))
      and words.ends_with("{bearing.text(gap.bearing)} back to the beginning")
  }
}

fn basis_clauses(basis: Basis?) -> List<Text> {
  stated = basis else return ["none stated"]
  offset = "{bearing.text(stated.north)} true is the deed's north"
  if stated.name is some(name) { [name, offset] } else { [offset] }
}

fn misclosure_clauses(misclosure: Misclosure, perimeter: F64, unit: Unit) -> List<Text> {
  match misclosure {
    :zero => ["none", "the calls close exactly"]
    :faint => ["above zero, but less than 1 in {traverse.finest_ratio.with_commas()}"]
    :uncertain => ["less than 1 in {traverse.finest_ratio.with_commas()}"]
    :measured(gap) => [
      "{gap_text(gap.length, unit)} (1 in {(perimeter / gap.length).to_fixed(0).with_commas()})",
      "{bearing.text(gap.bearing)} back to the beginning",
    ]
  }
}

fn gap_text(length: F64, unit: Unit) -> Text { "{gap_digits(length).with_commas()} {unit.symbol}" }

// Shows at least two significant digits, so that a small gap is never rounded to 0.00.
pub fn gap_digits(length: F64) -> Text {
  leading_place = length.log10().floor().to_int() else panic("a measured gap is above zero")
  length.to_fixed(max(2, 1 - leading_place))
}

// Shows an area in acres or hectares.
pub fn land_digits(area: F64, unit: Unit) -> Text {
  (area / unit.squares_per_land_unit).to_fixed(4)
}

fn area_of(walked: Traverse, unit: Unit) -> Area {
  squares = walked.area.to_fixed(2).with_commas()
  land = land_digits(walked.area, unit).with_commas()
  var caveats = List<Text>()
  if walked.misclosure is not :zero { caveats.push("assumes a straight line across the gap") }

  doubt = doubt_about_area(walked)
  if doubt is some(reason) { caveats.push("unreliable, since {reason}") }
  Area {
    figures: "{squares} sq {unit.symbol} ({land} {unit.land_unit})",
    caveats,
    is_unreliable: doubt is not none,
  }
}

fn doubt_about_area(walked: Traverse) -> Text? {
  if crossing.first(walked) is some(lines) { return crossing_text(lines) }
  if crossing.miscounts_land(walked) { return "the calls go around some land twice or backward" }
  none
}

fn crossing_text(lines: Crossing) -> Text {
  later = lines.later else return "that line crosses call {lines.earlier}"
  "call {later} crosses call {lines.earlier}"
}
