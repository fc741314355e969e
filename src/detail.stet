// An enlargement of a gap that's too short to make out on the map.
import markup
import vectors { vec2 }
import ./deed { Call }
import ./sheet { Spot, View }
import ./svg
import ./traverse { Gap }

pub const radius = 68.0

// The enlarged gap always has this length, in pixels.
const shown_length = 56.0

pub fn is_needed(gap: Gap, view: View) -> Bool { gap.length * view.pixels_per_unit < 25.0 }

// Draws the gap between the end of the last call and the start of the first, turned as on the map.
pub fn draw(gap: Gap, calls: [Call], view: View, center: Spot) -> Html {
  half = view.heading(gap.bearing) * (shown_length / 2.0)
  (end, beginning) = (center - half, center + half)
  (first, last) = (calls[0], calls[calls.size - 1])
  pixels_per_unit = shown_length / gap.length
  times = (pixels_per_unit / view.pixels_per_unit).to_fixed(0).with_commas()
  leaving = view.heading(view.legs[0].bearing) * (deed.to_float(first.length()) * pixels_per_unit)
  arriving = view.heading(view.legs[calls.size - 1].bearing)
    * (deed.to_float(last.length()) * pixels_per_unit)
  Html.join([
    svg.circle("detail-rim", center, radius),
    svg.line("detail-first", [beginning, beginning + cut_at_rim(half, leaving)]),
    svg.line("detail-last", [end + cut_at_rim(-half, -arriving), end]),
    svg.line("detail-gap", [end, beginning]),
    svg.circle("corner", end, 3.2),
    svg.circle("beginning", beginning, 4.5),
    svg.text("caption", center + vec2(0.0, radius + 15.0), "the gap, about {times} times as large"),
  ])
}

// Shortens a step so that it stays inside the circle. `start` is measured from the center.
fn cut_at_rim(start: Spot, step: Spot) -> Spot {
  way = step.normalize_or_zero()
  ahead = start.dot(way)
  to_rim = (ahead * ahead + radius * radius - start.length_squared()).sqrt() - ahead
  way * min(step.length(), to_rim)
}
