import ./deed { Call, Deed }
import ./parcels { SideLength }

fn view_of(calls: [Call], north: Bearing) -> View { View.fit(traverse.walk(Deed { calls }), north) }

test "a basis east of true north turns the parcel clockwise" {
  due_north = [parcels.line(0, 10)]
  expect view_of(due_north, 0).corners == [vec2(425.0, 740.0), vec2(425.0, 110.0)]
  expect view_of(due_north, bearing.quarter_turn).corners
    == [vec2(110.0, 425.0), vec2(740.0, 425.0)]
}

test "each call is drawn to scale along its heading, inside the map" (
  steps: List<(Bearing, SideLength)>,
  north: Bearing,
) {
  if steps.is_empty() { return }
  calls = parcels.calls_of(steps)
  view = view_of(calls, north)
  for i, call in calls {
    step = view.heading(parcels.course_of(call).bearing)
      * deed.to_float(parcels.course_of(call).distance) * view.pixels_per_unit
    expect (view.corners[i] + step - view.corners[i + 1]).length() < 1e-6
  }

  expect view.corners.all(corner => (corner - vec2(425.0, 425.0)).max_abs_component() < 315.001)
}

// A View and a Step are checked as they're made, and these show that a real deed passes the checks.
test "every bearing has a step of one pixel" {
  view = view_of([parcels.line(0, 1)], 0)
  var worst = 0.0
  for way in 0..bearing.full_turn { worst = max(worst, (view.heading(way).length() - 1.0).abs()) }
  expect worst < 1e-15
}

test "the shortest and the longest calls fit the map" (way: Bearing, north: Bearing) {
  calls = [
    parcels.line(way, each(0.000001, 4_500_000_000_000)),
    parcels.line(bearing.turned(way, each(0, 324_000, 648_000)), each(0.000001, 4_500_000_000_000)),
  ]
  expect view_of(calls, north).corners.all(corner => is_inside(corner, 109.999))
}
