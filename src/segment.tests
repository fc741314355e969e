import vectors { vec2 }

// Returns an arc around (3, 4), with its ends placed by plain trigonometry.
fn around_center(radius: F64, start: F64, sweep: F64) -> Segment {
  on_circle = [start, start + sweep].map(angle => vec2(3.0, 4.0) + space.direction(angle) * radius)
  leaving = space.direction(start).perpendicular() * sweep.sign()
  Segment { from: on_circle[0], to: on_circle[1], bend: Bend { leaving, radius, sweep } }
}

fn arc_of(start: u8, sweep: i8) -> Segment {
  around_center(10.0, F64(start) * pi / 60.0, (F64(sweep) + 0.5) / 20.5)
}

test "an arc and its parts keep to their circle" (start: u8, sweep: i8) {
  arc = arc_of(start, sweep)
  part = arc.part(0.25, 0.75)
  expect (arc.at(1.0 - 1e-15) - arc.to).length() < 1e-12
  expect (part.at(0.5) - arc.at(0.5)).length() < 1e-12
  expect (part.at(1.0 - 1e-15) - part.to).length() < 1e-12
  expect (arc.reversed().at(0.7) - arc.at(0.3)).length() < 1e-12
  expect (arc.at(0.3) - vec2(3.0, 4.0)).length().is_near(10.0, 1e-12)
}

test "an arc's points have its length, its bulge and its bounds" (start: u8, sweep: i8) {
  arc = arc_of(start, sweep)
  points = arc.points(1e-5)
  ring = List.filled_by(points.size, i => {
    Segment { from: points[i], to: points[(i + 1) % points.size] }
  })

  pieces = ring[..ring.size - 1]
  expect pieces.all(piece => (piece.at(0.5) - vec2(3.0, 4.0)).length() >= 10.0 - 1e-5)
  expect (pieces.sum(piece => piece.length()) - arc.length()).abs() < 1e-4
  expect (signed_area(ring) - arc.bulge()).abs() < 1e-3

  (box, expected) = (arc.bounds(), space.Bounds.from_points(points.map(p => Vec3.of(p, 0.0))))
  expect (box.low - expected.low).length() < 2e-5 and (box.high - expected.high).length() < 2e-5
}

test "a very flat arc keeps its bulge" {
  bend = Bend { leaving: vec2(1.0, 0.0), radius: 1e12, sweep: 1e-9 }
  arc = Segment { from: vec2(0.0, 0.0), to: vec2(1000.0, 5e-7), bend }
  expect (arc.at(0.5) - vec2(500.0, 1.25e-7)).length() < 1e-12
  expect (arc.bulge() * 12e3 - 1.0).abs() < 1e-14
}

test "a straight line has only its ends" {
  line = Segment { from: vec2(1.0, 2.0), to: vec2(4.0, 6.0) }
  expect line.points(0.01) == [line.from, line.to] and line.length() == 5.0 and line.bulge() == 0.0
}
