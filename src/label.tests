import ./curve { Curve }
import ./deed { Course }
import ./drawing { ems }
import ./parcels

test "a line and its reverse have the same angle" {
  (degrees, expected) = each((0, 90), (30, -60), (90, 0), (150, 60))
  expect upright_angle(degrees * 3600 + each(0, half_turn)) == Angle.units(expected * 10_000)
}

test "a line one second off vertical stays inside the range" {
  expect "{upright_angle(1)}" == "-89.9997"
  expect "{upright_angle(1_295_999)}" == "89.9997"
}

test "a label's words fit the space that's kept for them" (number: u32, call: Course, unit: Unit) {
  (direction, distance) = (ems(bearing.text(call.bearing)), ems(unit.length_text(call.distance)))
  (form, width) = each(
    (Form.stacked, max(direction, distance)),
    (Form.one_row, direction + 0.5 + distance),
    (Form.tag, ems("L{number}")),
  )
  expect Style { font_size: 10.0, form }.extent(number, :line(call), unit).x >= width * 10.0
}

test "a tag gives only its call's number" {
  tag = Label {
    number: 12,
    call: parcels.line(0, 5),
    angle: 90,
    position: Position { center: vec2(30.0, 40.0), style: Style { font_size: 8.0, form: :tag } },
  }

  expect tag.draw(:feet).text()
    == "<text class='label' transform='translate(30.00,40.00) rotate(90.0000)' font-size='8'><tspan y='0.35em'>L12</tspan></text>\n"
}

test "a curve's tag fits the space that's kept for it" (number: u32) {
  call = Call.curve(Curve { turn: :left, radius: 9, arc: 9 })
  expect Style { font_size: 10.0, form: :tag }.extent(number, call, :feet).x
    >= ems("C{number}") * 10.0
}
