test "a line and its reverse have the same angle" {
  (degrees, expected) = each((0, 90), (30, -60), (90, 0), (150, 60))
  expect upright_angle(degrees * 3600 + each(0, half_turn)) == Angle.units(expected * 10_000)
}

test "a line one second off vertical stays inside the range" {
  expect "{upright_angle(1)}" == "-89.9997"
  expect "{upright_angle(1_295_999)}" == "89.9997"
}
