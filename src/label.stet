// A call's label: what it says, how it's turned, and how it's drawn.
import markup
import vectors { Vec2, vec2 }
import ./bearing { Bearing, half_turn, quarter_turn }
import ./deed { Call, Course, Unit }
import ./sheet { Spot }
import ./svg

// Degrees clockwise from level, as in SVG's `rotate`. Four places keep an angle that's one second
// above -90 from being written as -90.
pub type Angle = Decimal(4)

// Returns the angle of text that runs along a line, given the line's bearing on the sheet.
pub fn upright_angle(line: Bearing) -> Angle {
  claim -90 < result <= 90

  // Text at this angle reads toward one end of the line, to within 0.0001 degrees.
  claim reads_toward(result, line)
    or reads_toward(result, line - half_turn)
    or reads_toward(result, line + half_turn)

  eastward = line % half_turn
  seconds = if eastward == 0 { quarter_turn } else { eastward - quarter_turn }
  Angle.units(seconds * 10_000 / 3600)
}

// Level text reads toward a bearing of 90 degrees.
spec fn reads_toward(angle: Angle, seconds: Int) -> Bool {
  -3600 < (angle.units + 900_000) * 3600 - seconds * 10_000 < 3600
}

pub const max_font_size = 13.0
pub type FontSize = F64 where 0.0 < it <= max_font_size

// Anything smaller is a speck on paper.
pub const min_legible_size = 8.0
pub type LegibleSize = FontSize where it >= min_legible_size

// A stacked label has its bearing above its distance, which suits a shorter line. A tag has only
// the call's number, and leaves the rest to the line table or the curve table.
pub type Form = one_row | stacked | tag

pub data Style { font_size: FontSize, form: Form }
  where form is :tag or font_size >= min_legible_size

// A label that stands away from its line has a leader back to it.
pub data Position { center: Spot, style: Style, leader: (Spot, Spot)? = none }

// Whether a label is centered on the map, and either has a leader from the middle of its own line,
// or is centered within 20 pixels of that, both across and down the sheet.
pub spec fn Position.is_tied_to(self, middle: Spot) -> Bool {
  20.0 <= @center.x <= 830.0 and 20.0 <= @center.y <= 830.0 and match @leader {
    some((start, _)) => identical(start, middle)
    none => (@center.x - middle.x).abs() <= 20.0 and (@center.y - middle.y).abs() <= 20.0
  }
}

// `number` is the call's place in the deed, counting from 1.
pub data Label { number: Int, call: Call, angle: Angle, position: Position }

pub fn Label.is_tag(self) -> Bool { @position.style.form is :tag }

pub fn tag_text(number: Int, call: Call) -> Text {
  if call is :curve(_) { "C{number}" } else { "L{number}" }
}

// Whether this is the call's label, upright and along `direction` once that's turned to the basis.
pub spec fn Label.is_for(self, call: Call, direction: Bearing, north: Bearing) -> Bool {
  line = (direction + north) % 1_296_000
  @call == call
    and -90 < @angle <= 90
    and (reads_toward(@angle, line)
      or reads_toward(@angle, line - 648_000)
      or reads_toward(@angle, line + 648_000))
}

// The viewer chooses the font, so these widths are estimates that err on the large side.
pub const bearing_ems = 7.2

// A C is wider than an L or a digit.
pub fn tag_ems(number: Int, call: Call) -> F64 {
  0.58 * F64(tag_text(number, call).size) + if call is :curve(_) { 0.15 } else { 0.0 }
}

pub fn distance_ems(course: Course, unit: Unit) -> F64 {
  0.54 * F64(unit.length_text(course.distance).size)
}

// Returns the width and height of a call's label.
pub fn Style.extent(self, number: Int, call: Call, unit: Unit) -> Vec2<F64> {
  ems = match (@form, call) {
    (:one_row, :line(course)) => vec2(bearing_ems + 0.5 + distance_ems(course, unit), 1.1)
    (:stacked, :line(course)) => vec2(max(bearing_ems, distance_ems(course, unit)), 2.2)
    (:tag, _) | (_, :curve(_)) => vec2(tag_ems(number, call), 1.1)
  }

  ems * @font_size
}

pub fn Label.draw(self, unit: Unit) -> Html {
  // It's written at its own place, angle and size, with its tag or else its call's bearing and
  // distance.
  spec place = svg.escaped(svg.pair(@position.center)).text()
  spec size = svg.escaped("{@position.style.font_size}").text()
  claim result.text().contains(
    "<text class='label' transform='translate({place}) rotate({@angle})' font-size='{size}'"
  )
  claim if not @is_tag() and @call is :line(course) {
    svg.has(result, svg.escaped(bearing.text(course.bearing)))
      and svg.has(result, svg.escaped(unit.length_text(course.distance)))
  } else {
    svg.has(result, svg.escaped(tag_text(@number, @call)))
  }

  claim if @position.leader is some((from, to)) { svg.has(result, svg.line("leader", [from, to])) }

  words: Html = match (@position.style.form, @call) {
    (:one_row, :line(course)) => "<tspan y='0.35em'>{bearing.text(course.bearing)}\u{2002}{unit.length_text(course.distance)}</tspan>"
    (:stacked, :line(course)) => "<tspan x='0' y='-0.2em'>{bearing.text(course.bearing)}</tspan><tspan x='0' y='0.9em'>{unit.length_text(course.distance)}</tspan>"
    (:tag, _) | (_, :curve(_)) => "<tspan y='0.35em'>{tag_text(@number, @call)}</tspan>"
  }

  leader: Html = if @position.leader is some((from, to)) {
    svg.line("leader", [from, to])
  } else {
    ""
  }

  "{leader}<text class='label' transform='translate({svg.pair(@position.center)}) rotate({@angle})' font-size='{@position.style.font_size}'>{words}</text>\n"
}
