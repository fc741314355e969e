import ./deed { Call, Deed, Distance }

type Side = Distance where it <= 1_000_000

fn view_of(calls: [Call], north: Bearing) -> View {
  View.fit(traverse.walk(Deed { calls }).corners, north)
}

test "a basis east of true north turns the parcel clockwise" {
  due_north = [Call { bearing: 0, distance: 10 }]
  expect view_of(due_north, 0).corners == [vec2(425.0, 740.0), vec2(425.0, 110.0)]
  expect view_of(due_north, bearing.quarter_turn).corners
    == [vec2(110.0, 425.0), vec2(740.0, 425.0)]
}

test "each call is drawn to scale along its heading, inside the map" (
  steps: List<(Bearing, Side)>,
  north: Bearing,
) {
  if steps.is_empty() { return }
  calls = steps.map(((way, distance)) => Call { bearing: way, distance })
  view = view_of(calls, north)
  for i, call in calls {
    step = view.heading(call.bearing) * deed.to_float(call.distance) * view.pixels_per_unit
    expect (view.corners[i] + step - view.corners[i + 1]).length() < 1e-6
  }

  expect view.corners.all(corner => (corner - vec2(425.0, 425.0)).max_abs_component() < 315.001)
}
