// A call's label: what it says, how it's turned, and how it's drawn.
import markup
import ./bearing { Bearing, half_turn, quarter_turn }
import ./deed { Call, Unit }
import ./sheet { Spot }
import ./svg

// Degrees clockwise from level, as in SVG's `rotate`. Four places keep an angle that's one second
// above -90 from being written as -90.
pub type Angle = Decimal(4)

// Returns the angle of text that runs along a line, given the line's bearing on the sheet.
pub fn upright_angle(line: Bearing) -> Angle {
  claim -90 < result <= 90

  // Text at this angle reads toward one end of the line, to within 0.0001 degrees.
  claim reads_toward(result, line)
    or reads_toward(result, line - half_turn)
    or reads_toward(result, line + half_turn)

  eastward = line % half_turn
  seconds = if eastward == 0 { quarter_turn } else { eastward - quarter_turn }
  Angle.units(seconds * 10_000 / 3600)
}

// Level text reads toward a bearing of 90 degrees.
spec fn reads_toward(angle: Angle, seconds: Int) -> Bool {
  -3600 < (angle.units + 900_000) * 3600 - seconds * 10_000 < 3600
}

pub data Label { call: Call, angle: Angle, center: Spot }

pub fn Label.draw(self, unit: Unit) -> Html {
  words = "{bearing.text(@call.bearing)}\u{2002}{unit.length_text(@call.distance)}"
  turn = "translate({svg.pair(@center)}) rotate({@angle})"
  "<text class='label' transform='{turn}' y='0.35em'>{words}</text>\n"
}
