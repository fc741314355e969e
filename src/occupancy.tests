import extra/space

test "a block has no room on a line, whichever way they run" (line_angle: u8, block_angle: u8) {
  center = vec2(400.3, 400.7)
  reach = space.direction_from_degrees(F64(line_angle)) * 100.0
  var inked = Occupancy.new()
  inked.add_line(center - reach, center + reach)

  along = space.direction_from_degrees(F64(block_angle))
  expect not inked.has_room_for(Block { center, along, width: 40.0, height: 6.0 })
  expect inked.has_room_for(Block { center: vec2(600.0, 600.0), along, width: 40.0, height: 6.0 })
}

test "a block keeps out others that overlap it, and no more" {
  var inked = Occupancy.new()
  inked.add(Block.level(vec2(400.0, 400.0), 100.0, 20.0))
  expect not inked.has_room_for(Block.level(vec2(400.0, 400.0), 2.0, 2.0))
  expect inked.has_room_for(Block.level(vec2(400.0, 423.0), 100.0, 20.0))
}

test "there's room up to the map's edge, and none beyond" {
  expect Occupancy.new().has_room_for(Block.level(vec2(824.0, 824.0), 10.0, 10.0))
  expect not Occupancy.new().has_room_for(Block.level(vec2(826.0, 400.0), 10.0, 10.0))
}

test "a leader that may cross lines still keeps off words, even where a line has crossed them" {
  var inked = Occupancy.new()
  inked.add(Block.level(vec2(400.0, 400.0), 20.0, 10.0))
  inked.add_line(vec2(400.0, 200.0), vec2(400.0, 500.0))
  (over_line, over_words) = (vec2(400.0, 300.0), vec2(400.0, 450.0))
  expect not inked.has_room_for_line(vec2(400.0, 250.0), over_line, :nothing)
  expect inked.has_room_for_line(vec2(400.0, 250.0), over_line, :lines)
  expect not inked.has_room_for_line(vec2(400.0, 250.0), over_words, :lines)
  expect inked.has_room_for_line(vec2(400.0, 250.0), over_words, :anything)
}
