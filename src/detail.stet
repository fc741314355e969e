// An enlargement of a gap that's too short to make out on the map.
import markup
import math { tau }
import vectors { vec2 }
import ./deed { Call }
import ./segment { Bend, Segment }
import ./sheet { Spot, View }
import ./svg
import ./traverse { Gap }

pub const radius = 68.0

// The enlarged gap always has this length, in pixels.
const shown_length = 56.0

pub fn is_needed(gap: Gap, view: View) -> Bool { gap.length * view.pixels_per_unit < 25.0 }

// Draws the gap between the end of the last call and the start of the first, turned as on the map.
pub fn draw(gap: Gap, calls: [Call], view: View, center: Spot) -> Html {
  half = view.heading(gap.bearing) * (shown_length / 2.0)
  (end, beginning) = (center - half, center + half)
  pixels_per_unit = shown_length / gap.length
  scale = pixels_per_unit / view.pixels_per_unit
  times = scale.to_fixed(0).with_commas()
  last = calls.size - 1
  leaving = match view.side(0).bend {
    some(bend) => arc_to_rim(half, bend, scale)
    none => line_to_rim(half, step_of(calls[0], view, pixels_per_unit))
  }

  arriving = match view.side(last).reversed().bend {
    some(bend) => arc_to_rim(-half, bend, scale)
    none => line_to_rim(-half, -step_of(calls[last], view, pixels_per_unit))
  }

  Html.join([
    svg.circle("detail-rim", center, radius),
    svg.line("detail-first", leaving.map(step => beginning + step)),
    svg.line("detail-last", arriving.reversed().map(step => end + step)),
    svg.line("detail-gap", [end, beginning]),
    svg.circle("corner", end, 3.2),
    svg.circle("beginning", beginning, 4.5),
    svg.text("caption", center + vec2(0.0, radius + 15.0), "the gap, about {times} times as large"),
  ])
}

fn step_of(call: Call, view: View, pixels_per_unit: F64) -> Spot {
  course = call.course() else panic("a line has a course")
  view.heading(course.bearing) * (deed.to_float(course.distance) * pixels_per_unit)
}

// Both of these return steps from `start` to the spots of a call, as far as the rim.
fn line_to_rim(start: Spot, step: Spot) -> List<Spot> { [vec2(0.0, 0.0), cut_at_rim(start, step)] }

fn arc_to_rim(start: Spot, on_map: Bend, scale: F64) -> List<Spot> {
  bend = Bend { ..on_map, radius: on_map.radius * scale }
  arc = Segment { from: vec2(0.0, 0.0), to: bend.chord_to(1.0), bend }

  // No arc inside the rim is longer than the rim.
  steps = arc.part(0.0, min(tau * radius / arc.length(), 1.0)).points(sheet.arc_error)
  outside = steps.find_where(step => (start + step).length() >= radius) else return steps
  inside = steps[outside - 1]
  steps[..outside] + [inside + cut_at_rim(start + inside, steps[outside] - inside)]
}

// Shortens a step so that it stays inside the circle. `start` is measured from the center.
fn cut_at_rim(start: Spot, step: Spot) -> Spot {
  way = step.normalize_or_zero()
  ahead = start.dot(way)
  to_rim = (ahead * ahead + radius * radius - start.length_squared()).sqrt() - ahead
  way * min(step.length(), to_rim)
}
