// Chooses where each label goes. A label's place and size may give way to its neighbors, but its
// angle never does, and it's never left out.
import ./bearing { quarter_turn }
import ./beginning_letters { BeginningLetters }
import ./deed { Call, Deed, Unit }
import ./label { FontSize, Form, Label, LegibleSize, Position, Style }
import ./occupancy { Block, MayCross, Occupancy }
import ./segment
import ./sheet { Spot, Step, View }
import ./traverse

const font_sizes: [LegibleSize; 4] = [13.0, 11.0, 9.0, 8.0]
const tag_sizes: [LegibleSize; 3] = [11.0, 9.0, 8.0]

// These can only be read by zooming in, which is still better than overlapping.
const shrunken_sizes: [FontSize; 5] = [7.0, 6.0, 5.0, 4.0, 3.0]

// How often to start over before shrinking the font, if no more than `few` labels found no room.
const retries = 6
const few = 12

// The space between a line and a label that's beside it.
const clearance = 5.0

// A line inks the cells that it passes through, which reach less than this far from it.
const own_ink = 2.2

// Where a label with a leader may go, nearest first: how far outside its line and how far along it,
// in ems. A negative distance is inside.
const leader_offsets: List<(F64, F64)> = offsets_by_distance()

fn offsets_by_distance() -> List<(F64, F64)> {
  var offsets = List<(F64, F64)>()
  for away in [1.5, 3.0, 4.5, 6.0, 8.0, 10.0, 13.0, 16.0] {
    for along in [0.0, 2.0, -2.0, 4.0, -4.0, 6.5, -6.5, 10.0, -10.0] {
      offsets.extend([(away, along), (-away, along)])
    }
  }

  offsets.sorted_by(((away, along)) => away.hypot(along))
}

pub fn place_beginning_letters(view: View) -> BeginningLetters {
  beginning_letters.place(view, inked_by_parcel(view))
}

pub fn place_labels(description: Deed, view: View, letters: BeginningLetters) -> List<Label> {
  require view.corners.size == description.calls.size + 1

  // Each call has exactly one label, which is upright and runs along its line.
  claim result.size == description.calls.size
  claim every i, placed in result {
    placed.number == i + 1
      and placed.call == description.calls[i]
      and placed.angle == label.upright_angle(bearing.turned(view.legs[i].bearing, view.north))
  }

  claim every i, placed in result { placed.position.is_tied_to(view.middle(i)) }
  claim every placed in result { placed.call is :line(_) or placed.is_tag() }

  var inked = inked_by_parcel(view)
  if letters.leader is some((from, to)) { inked.add_line(from, to) }
  inked.add(letters.block)
  positions = arrange(lines_of(description.calls, view), description.unit, inked)
  var labels = List<Label>()
  for i, call in description.calls {
    angle = label.upright_angle(bearing.turned(view.legs[i].bearing, view.north))
    labels.push(Label { number: i + 1, call, angle, position: positions[i] })
  }

  labels
}

// A call as it lies on the sheet. `along` and `outward` have a length of 1. A curve's are those at
// its middle, and `curl` is its curvature, which is above zero if its ends bend outward.
type Line {
  number: Int,
  call: Call,
  middle: Spot,
  length: F64,
  along: Step,
  outward: Step,
  curl: F64,
}
  claim sheet.is_inside(@middle, 100.0)

fn lines_of(calls: [Call], view: View) -> List<Line> {
  require view.corners.size == calls.size + 1
  claim result.size == calls.size
  claim every i, line in result {
    line.call == calls[i] and identical(line.middle, view.middle(i))
  }

  // The sheet's y runs down, so an area above zero means a clockwise walk, whose outside is on its
  // left.
  area = segment.signed_area(traverse.ring_of(view.corners, view.legs))
  (turn, outward_sign) = if area > 0.0 { (-quarter_turn, -1.0) } else { (quarter_turn, 1.0) }
  List.filled_by(calls.size, i => Line {
    number: i + 1,
    call: calls[i],
    middle: view.middle(i),
    length: view.side(i).length(),
    along: view.heading(view.legs[i].bearing),
    outward: view.heading(bearing.turned(view.legs[i].bearing, turn)),
    curl: (view.legs[i].bend?.curvature() else 0.0) * outward_sign,
  })
}

// A curve has too many figures for the map.
fn Line.takes(self, style: Style) -> Bool { @call is :line(_) or style.form is :tag }

spec fn Line.is_labeled_by(self, position: Position) -> Bool {
  position.is_tied_to(@middle) and @takes(position.style)
}

fn inked_by_parcel(view: View) -> Occupancy {
  var inked = Occupancy.new()
  outline = view.outline()
  for i in 1..outline.size { inked.add_line(outline[i - 1], outline[i]) }
  inked.add_line(view.end(), view.beginning())
  for corner in view.corners { inked.add_circle(corner, sheet.corner_radius) }
  inked.add_circle(view.beginning(), sheet.beginning_radius)

  // Like the line across the gap, the ring is given room even if the calls close.
  inked.add_circle(view.end(), sheet.ring_radius)
  inked
}

fn arrange(lines: [Line], unit: Unit, inked: Occupancy) -> List<Position> {
  claim result.size == lines.size
  claim every i, position in result { lines[i].is_labeled_by(position) }

  with_tags(lines, unit, plan_full_labels(lines, unit, inked)).finish(lines, unit)
}

// Uses the largest font that has room for every straight call's full label.
fn plan_full_labels(lines: [Line], unit: Unit, inked: Occupancy) -> Plan {
  claim are_tied(result.positions, lines)

  for font_size in font_sizes {
    var plan = Plan.new(lines, inked)
    on_leader = Style { font_size, form: :stacked }
    plan.add_beside(lines, unit, full_choices(font_size))
    plan.add_leaders(lines, unit, on_leader)
    if plan.waiting().all(i => not lines[i].takes(on_leader)) { return plan }
  }

  // The plat is crowded. Only the calls with room beside their own lines keep their full labels,
  // since any on leaders would take the room that the tags need.
  var crowded = Plan.new(lines, inked)
  crowded.add_beside(lines, unit, full_choices(label.min_legible_size))
  crowded
}

fn with_tags(lines: [Line], unit: Unit, full_labels: Plan) -> Plan {
  claim if are_tied(full_labels.positions, lines) { are_tied(result.positions, lines) }

  var plan = copy full_labels
  for font_size in tag_sizes {
    plan = copy full_labels
    plan.add_beside(lines, unit, [(tag(font_size), 1.0), (tag(font_size), -1.0)])
    plan.add_leaders(lines, unit, tag(font_size))
    if plan.is_complete() { break }
  }

  // A leader that crosses other marks is better than a tag that's too small to read.
  plan.add_crossing_leaders(lines, unit, tag(label.min_legible_size), :lines)
  plan.add_crossing_leaders(lines, unit, tag(label.min_legible_size), :anything)
  for font_size in shrunken_sizes {
    plan.add_crossing_leaders(lines, unit, tag(font_size), :anything)
  }

  plan
}

fn tag(font_size: FontSize) -> Style { Style { font_size, form: :tag } }

// 1 is outside the parcel, and -1 is inside.
type Side = F64 where it.abs() <= 1.0

// Returns the ways to write a full label beside its line, best first.
fn full_choices(min_font_size: F64) -> List<(Style, Side)> {
  var choices = List<(Style, Side)>()
  for font_size in font_sizes {
    if font_size < min_font_size { break }
    for (side, form) in [(1.0, Form.one_row), (1.0, :stacked), (-1.0, :one_row), (-1.0, :stacked)] {
      choices.push((Style { font_size, form }, side))
    }
  }

  choices
}

// Each line's label, if it has found room yet, and the map with those labels on it.
type Plan { positions: List<Position?>, inked: Occupancy }

spec fn are_tied(positions: [Position?], lines: [Line]) -> Bool {
  positions.size == lines.size and every i, found in positions {
    if found is some(position) { lines[i].is_labeled_by(position) }
  }
}

fn Plan.new(lines: [Line], inked: Occupancy) -> Plan {
  claim are_tied(result.positions, lines)

  Plan { positions: List.filled_by(lines.size, _ => none), inked }
}

fn Plan.is_complete(self) -> Bool { @positions.all(position => position is not none) }

fn Plan.waiting(self) -> List<Int> {
  List.filled_by(@positions.size, i => i).filter(i => @positions[i] is none)
}

// This comes before any leaders, so that one can't take the place of a label that fits.
fn Plan.add_beside(edit self, lines: [Line], unit: Unit, choices: [(Style, Side)]) {
  claim if are_tied(old @positions, lines) { are_tied(@positions, lines) }

  for i in @waiting() {
    @positions[i] = lines[i].place_beside(unit, choices, edit @inked)
  }
}

fn Plan.add_leaders(edit self, lines: [Line], unit: Unit, style: Style) {
  claim if are_tied(old @positions, lines) { are_tied(@positions, lines) }

  var waiting = @waiting().filter(i => lines[i].takes(style))
  without_leaders = copy @inked

  // A label can wall in a neighbor's line, so those that found no room go first the next time.
  for _ in 0..=retries {
    @inked = copy without_leaders
    for i in waiting {
      @positions[i] = lines[i].place_with_leader(unit, style, edit @inked)
    }

    if not 0 < waiting.count(i => @positions[i] is none) <= few { break }
    waiting.sort_by(i => @positions[i] is not none)
  }
}

fn Plan.add_crossing_leaders(
  edit self,
  lines: [Line],
  unit: Unit,
  style: Style,
  may_cross: MayCross,
) {
  claim if are_tied(old @positions, lines) { are_tied(@positions, lines) }

  for i in @waiting() {
    @positions[i] = lines[i].place_with_leader(unit, style, edit @inked, may_cross)
  }
}

// A call that found no room at all gets the smallest tag, beside its line anyway.
fn Plan.finish(self, lines: [Line], unit: Unit) -> List<Position> {
  style = tag(shrunken_sizes[shrunken_sizes.size - 1])
  List.filled_by(lines.size, i => {
    @positions[i] else Position { center: lines[i].block(style, unit, 1.0).center, style }
  })
}

// Returns the space that a label takes beside the line.
fn Line.block(self, style: Style, unit: Unit, side: Side) -> Block {
  claim Position { center: result.center, style }.is_tied_to(@middle)

  extent = style.extent(@number, @call, unit)
  away = side * (clearance + extent.y / 2.0)
  offset = @outward * away

  // These steps keep the proof to a few seconds.
  prove 0.0 <= extent.y <= 29.0
  prove away.abs() <= 19.5
  prove offset.x.abs() <= 19.5 and offset.y.abs() <= 19.5

  center = @middle + offset
  Block { center, along: @along, width: extent.x, height: extent.y }
}

// Returns the space that has to be free for a label beside the line. It runs from the line to as
// far again beyond the label, since a label that's nearer to another line would be read as that
// one's.
fn Line.lane(self, block: Block, side: Side) -> Block {
  // An arc's own ink may bend into the space between it and the label.
  sag = max(@curl * side, 0.0) * block.width * block.width / 8.0
  near = min(own_ink + sag, clearance)
  far = 2.0 * clearance + block.height
  Block { ..block, center: @middle + @outward * (side * (near + far) / 2.0), height: far - near }
}

fn Line.place_beside(
  self,
  unit: Unit,
  choices: [(Style, Side)],
  edit inked: Occupancy,
) -> Position? {
  claim if result is some(position) { @is_labeled_by(position) }

  for (style, side) in choices {
    if not @takes(style) { continue }
    block = @block(style, unit, side)
    if block.width <= @length and inked.has_room_for(@lane(block, side)) {
      inked.add(block)
      return Position { center: block.center, style }
    }
  }

  none
}

fn Line.place_with_leader(
  self,
  unit: Unit,
  style: Style,
  edit inked: Occupancy,
  may_cross: MayCross = :nothing,
) -> Position? {
  claim if result is some(position) { @is_labeled_by(position) }

  if not @takes(style) { return none }
  on_line = Block { ..@block(style, unit, 1.0), center: @middle }

  // A leader that needs no clear path can reach as far as one in the largest font.
  em = if may_cross is :nothing { style.font_size } else { font_sizes[0] }
  for (away, along) in leader_offsets {
    across = away * em + (on_line.height / 2.0).copysign(away)
    block = Block { ..on_line, center: @middle + @outward * across + @along * (along * em) }
    tip = block.nearest_to(@middle)

    // The leader's first few pixels are bound to touch its own line.
    start = @middle + (tip - @middle).normalize_or_zero() * clearance
    if inked.has_room_for_line(start, tip, may_cross) and inked.has_room_for(block) {
      inked.add_line(start, tip)
      inked.add(block)
      return Position { center: block.center, style, leader: (@middle, tip) }
    }
  }

  none
}
