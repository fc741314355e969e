// The north arrow and the scale bar.
import markup
import vectors { vec2 }
import ./deed { Unit }
import ./sheet { Spot, View }
import ./svg

// The arrow and its lettering stay within this distance of its center.
pub const compass_radius = 88.0

// The arrow points to the deed's north. Without a stated basis nothing is known of true north, so
// it isn't shown.
pub fn north_arrow(view: View, has_basis: Bool, center: Spot) -> Html {
  var marks = svg.circle("thin", center, 30.0)
  if has_basis {
    marks.add(svg.line("true-north", [center, center - vec2(0.0, 74.0)]))
    marks.add(svg.text("caption", center - vec2(0.0, 79.0), "true north"))
  }

  ahead = view.heading(0)
  aside = vec2(-ahead.y, ahead.x) * 11.0
  (tip, notch, tail) = (center + ahead * 48.0, center - ahead * 20.0, center - ahead * 36.0)
  marks.add(svg.polygon("north-arrow", [notch, tip, tail + aside]))
  marks.add(svg.polygon("north-arrow-light", [notch, tip, tail - aside]))
  marks.add(svg.text("north-letter", center + ahead * 60.0 + vec2(0.0, 6.0), "N"))
  marks
}

// Draws the longest bar of a round length that fits in `max_width`.
pub fn scale_bar(view: View, unit: Unit, start: Spot, max_width: F64) -> Html {
  (length, places) = round_length(max_width / view.pixels_per_unit)
  end = start + vec2(length * view.pixels_per_unit, 0.0)
  tick = vec2(0.0, -6.0)
  middle = start.mix(end, 0.5)
  Html.join([
    svg.line("scale-bar", [start + tick, start, end, end + tick]),
    svg.line("thin", [middle, middle + tick]),
    svg.text(
      "scale",
      start + vec2(0.0, 16.0),
      "{length.to_fixed(places).with_commas()} {unit.symbol}",
    ),
  ])
}

// Returns 1, 2 or 5 times a power of ten, and the decimal places that it needs.
fn round_length(limit: F64) -> (F64, Int) {
  exponent = limit.log10().floor().to_int() else panic("a parcel has a size")
  power = (10.0).powi(exponent)
  digit = if limit >= 5.0 * power { 5.0 } else if limit >= 2.0 * power { 2.0 } else { 1.0 }
  (digit * power, max(0, -exponent))
}
