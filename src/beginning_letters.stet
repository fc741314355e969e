// The letters P.O.B., by which an examiner ties the parcel to the ground.
import markup
import vectors { vec2 }
import ./bearing
import ./occupancy { Block, Occupancy }
import ./sheet { Spot, View }
import ./svg
import ./traverse

// A corner within 2.5 pixels of the beginning is the same point, even after both are rounded.
const same_point = 2.48

// The letters have to be this much nearer to the beginning, since fonts vary in their middles.
const margin = 1.0

pub data BeginningLetters { block: Block, leader: (Spot, Spot)? }

// Whether the letters have a leader from the first corner, or are nearer to it than to any other.
pub spec fn BeginningLetters.names_first_of(self, corners: [Spot]) -> Bool {
  match @leader {
    some((from, to)) => identical(from, corners[0]) and identical(to, @block.nearest_to(corners[0]))
    none => every corner in corners {
      (corner - corners[0]).length() <= 2.5
        or (@block.center - corners[0]).length() < (@block.center - corner).length()
    }
  }
}

// Finds room near the point of beginning, away from the parcel if it can, and with no leader if it
// can.
pub fn place(view: View, inked: Occupancy) -> BeginningLetters {
  claim result.names_first_of(view.corners)

  beginning = view.beginning()
  candidates = List
    .filled_by(12, hour => {
      toward = traverse.heading(hour * bearing.full_turn / 12)
      Block.level(beginning + toward.times(vec2(38.0, 24.0)), 44.0, 14.0)
    })
    .sorted_by(block => -(block.center - sheet.map_center).length())
  free = candidates.filter(block => inked.has_room_for(block))
  block = free.first_where(each => is_nearest_beginning(each.center, view))
    else free.first_where(each => has_clear_leader(each, beginning, inked))
    else free.first()
    else candidates[0]
  if is_nearest_beginning(block.center, view) { return BeginningLetters { block, leader: none } }
  BeginningLetters { block, leader: (beginning, block.nearest_to(beginning)) }
}

fn is_nearest_beginning(spot: Spot, view: View) -> Bool {
  view.corners.all(corner => {
    (corner - view.beginning()).length() <= same_point
      or is_plainly_shorter((spot - view.beginning()).length(), (spot - corner).length())
  })
}

fn is_plainly_shorter(this: F64, that: F64) -> Bool {
  claim if result { this < that }

  this + margin < that
}

// A leader's first few pixels are bound to touch the lines that meet at the beginning.
fn has_clear_leader(block: Block, beginning: Spot, inked: Occupancy) -> Bool {
  tip = block.nearest_to(beginning)
  start = beginning + (tip - beginning).normalize_or_zero() * sheet.beginning_radius
  inked.has_room_for_line(start, tip, :nothing)
}

// The class is "beginning-tag", but these letters aren't a tag, which is a call's short label.
pub fn BeginningLetters.draw(self) -> Html {
  claim svg.has(result, svg.text("beginning-tag", @block.center + vec2(0.0, 4.5), "P.O.B."))
  claim if @leader is some((from, to)) { svg.has(result, svg.line("leader", [from, to])) }

  letters = svg.text("beginning-tag", @block.center + vec2(0.0, 4.5), "P.O.B.")
  (from, to) = @leader else return letters
  "{svg.line("leader", [from, to])}{letters}"
}
