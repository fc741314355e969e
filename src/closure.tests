import ./deed { Distance }
import ./parcels { SideLength }

// Every exact closure is made by adding and subtracting these: a line and its return, and two
// regular polygons.
table Shape | sides: Int {
  line      | 2
  triangle  | 3
  pentagon  | 5
}

fn regular(sides: Int, start: Bearing, distance: Distance) -> List<Course> {
  List.filled_by(sides, i => Course {
    bearing: bearing.turned(start, i * full_turn / sides),
    distance,
  })
}

fn joined(shapes: [(Shape, Bearing, SideLength)]) -> List<Course> {
  shapes.flat_map(((shape, start, side)) => regular(shape.sides, start, side))
}

test "a regular polygon closes at any bearing" (start: Bearing, side: SideLength) {
  expect is_exact(regular(each(2, 3, 4, 5, 6, 8, 9, 25, 30), start, side))
}

test "closed figures close together in any order" (shapes: List<(Shape, Bearing, SideLength)>) {
  expect is_exact(joined(shapes).sorted_by(call => call.bearing))
}

test "one more call opens them" (
  shapes: List<(Shape, Bearing, SideLength)>,
  way: Bearing,
  side: SideLength,
) {
  expect not is_exact(joined(shapes) + [Course { bearing: way, distance: side }])
}

test "one second or one millionth opens them" (shape: Shape, start: Bearing, side: SideLength) {
  var calls = regular(shape.sides, start, side)
  if each(true, false) {
    calls[0].bearing = bearing.turned(start, 1)
  } else {
    calls[0].distance += 0.000001
  }

  expect not is_exact(calls)
}

test "six calls of which no fewer close are found to close" {
  // This is a pentagon with one side replaced by the other two sides of a triangle.
  calls =
    [72, 144, 216, 288, 60, 300].map(degrees => Course { bearing: degrees * 3600, distance: 9 })
  expect is_exact(calls)
}

test "a 3-4-5 triangle can't close on whole seconds" {
  calls = deed.read("N 0 0 0 E 300\nN 90 0 0 E 400\nS 53 07 48 W 500").calls
  expect not is_exact(calls.map(call => parcels.course_of(call)))
}

// With so few short calls, a real gap is far larger than the floats' error.
test "agrees with plain trigonometry on every three calls at multiples of 12 degrees" {
  angles = [0, each(0..30) * 12, each(0..30) * 12]
  east = angles.sum(degrees => F64(degrees).to_radians().sin())
  north = angles.sum(degrees => F64(degrees).to_radians().cos())
  calls = angles.map(degrees => Course { bearing: degrees * 3600, distance: 1 })
  expect is_exact(calls) == (east.hypot(north) < 1e-9)
}
