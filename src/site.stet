// Where one label can stand: beside its call's line, or at the end of a leader from it.
import ./bearing { quarter_turn }
import ./deed { Call, Unit }
import ./label { Position, Style }
import ./occupancy { Block, MayCross, Occupancy }
import ./segment
import ./sheet { Spot, Step, View }
import ./traverse

// The space between a line and a label that's beside it.
const clearance = 5.0

// A line inks the cells that it passes through, which reach less than this far from it.
const own_ink = 2.2

// Where a label with a leader may go, nearest first: how far outside its line and how far along it,
// in ems. A negative distance is inside.
const leader_offsets: List<(F64, F64)> = offsets_by_distance()

fn offsets_by_distance() -> List<(F64, F64)> {
  var offsets = List<(F64, F64)>()
  for away in [1.5, 3.0, 4.5, 6.0, 8.0, 10.0, 13.0, 16.0] {
    for along in [0.0, 2.0, -2.0, 4.0, -4.0, 6.5, -6.5, 10.0, -10.0] {
      offsets.extend([(away, along), (-away, along)])
    }
  }

  offsets.sorted_by(((away, along)) => away.hypot(along))
}

// The two sides of a call's line: outside the parcel, and inside it.
pub table Flank | sign: F64 {
  outside       | 1.0
  inside        | -1.0
}

// A call as it lies on the sheet. `along` and `outward` have a length of 1. A curve's are those at
// its middle, and `curl` is its curvature, which is above zero if its ends bend outward.
pub type Site {
  number: Int,
  call: Call,
  middle: Spot,
  length: F64,
  along: Step,
  outward: Step,
  curl: F64,
}
  claim sheet.is_inside(@middle, 100.0)

pub fn for_calls(calls: [Call], view: View) -> List<Site> {
  require view.corners.size == calls.size + 1
  claim result.size == calls.size
  claim every i, each in result {
    each.call == calls[i] and identical(each.middle, view.middle(i))
  }

  // The sheet's y runs down, so an area above zero means a clockwise walk, whose outside is on its
  // left.
  area = segment.signed_area(traverse.ring_of(view.corners, view.legs))
  (turn, outward_sign) = if area > 0.0 { (-quarter_turn, -1.0) } else { (quarter_turn, 1.0) }
  List.filled_by(calls.size, i => Site {
    number: i + 1,
    call: calls[i],
    middle: view.middle(i),
    length: view.side(i).length(),
    along: view.heading(view.legs[i].bearing),
    outward: view.heading(bearing.turned(view.legs[i].bearing, turn)),
    curl: (view.legs[i].bend?.curvature() else 0.0) * outward_sign,
  })
}

// A curve has too many figures for the map.
pub fn Site.takes(self, style: Style) -> Bool { @call is :line(_) or style.form is :tag }

pub spec fn Site.is_labeled_by(self, position: Position) -> Bool {
  position.is_tied_to(@middle) and @takes(position.style)
}

// Returns the space that a label takes beside the line.
fn Site.block(self, style: Style, unit: Unit, flank: Flank) -> Block {
  claim Position { center: result.center, style }.is_tied_to(@middle)

  extent = style.extent(@number, @call, unit)
  away = flank.sign * (clearance + extent.y / 2.0)
  offset = @outward * away

  // These steps keep the proof to a few seconds.
  prove 0.0 <= extent.y <= 29.0
  prove away.abs() <= 19.5
  prove offset.x.abs() <= 19.5 and offset.y.abs() <= 19.5

  center = @middle + offset
  Block { center, along: @along, width: extent.x, height: extent.y }
}

// Returns the space that has to be free for a label beside the line. It runs from the line to as
// far again beyond the label, since a label that's nearer to another line would be read as that
// one's.
fn Site.lane(self, block: Block, flank: Flank) -> Block {
  // An arc's own ink may bend into the space between it and the label.
  sag = max(@curl * flank.sign, 0.0) * block.width * block.width / 8.0
  near = min(own_ink + sag, clearance)
  far = 2.0 * clearance + block.height
  Block {
    ..block,
    center: @middle + @outward * (flank.sign * (near + far) / 2.0),
    height: far - near,
  }
}

pub fn Site.place_beside(
  self,
  unit: Unit,
  choices: [(Style, Flank)],
  edit inked: Occupancy,
) -> Position? {
  claim if result is some(position) { @is_labeled_by(position) }

  for (style, flank) in choices {
    if not @takes(style) { continue }
    block = @block(style, unit, flank)
    if block.width <= @length and inked.has_room_for(@lane(block, flank)) {
      inked.add(block)
      return Position { center: block.center, style }
    }
  }

  none
}

// Returns the position outside the line, whether or not there's room there.
pub fn Site.force_beside(self, unit: Unit, style: Style) -> Position {
  claim if @takes(style) { @is_labeled_by(result) }

  Position { center: @block(style, unit, :outside).center, style }
}

pub fn Site.place_with_leader(
  self,
  unit: Unit,
  style: Style,
  edit inked: Occupancy,
  may_cross: MayCross = :nothing,
) -> Position? {
  claim if result is some(position) { @is_labeled_by(position) }

  if not @takes(style) { return none }
  on_line = Block { ..@block(style, unit, :outside), center: @middle }

  // A leader that needs no clear path can reach as far as one in the largest font.
  em = if may_cross is :nothing { style.font_size } else { label.max_font_size }
  for (away, along) in leader_offsets {
    across = away * em + (on_line.height / 2.0).copysign(away)
    block = Block { ..on_line, center: @middle + @outward * across + @along * (along * em) }
    tip = block.nearest_to(@middle)

    // The leader's first few pixels are bound to touch its own line.
    start = @middle + (tip - @middle).normalize_or_zero() * clearance
    if inked.has_room_for_line(start, tip, may_cross) and inked.has_room_for(block) {
      inked.add_line(start, tip)
      inked.add(block)
      return Position { center: block.center, style, leader: (@middle, tip) }
    }
  }

  none
}
