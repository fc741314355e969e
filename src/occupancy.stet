// Which parts of the map are already inked, so that a label can find a free one. It's a grid of
// cells, so a test takes the same time however many calls there are.
import vectors { vec2 }
import ./sheet { Spot }

const cell_side = 1.5
const columns = 567  // This is enough to cover the map.

// Samples this close together can't step over a cell, whichever way they run.
const sample_step = 1.0

// Labels keep this far from the map's edge, which clears its frame.
const edge = 20.0

// A rectangle whose width runs in the direction `along`, which has a length of 1.
pub data Block { center: Spot, along: Spot, width: F64, height: F64 }

pub fn Block.level(center: Spot, width: F64, height: F64) -> Block {
  Block { center, along: vec2(1.0, 0.0), width, height }
}

pub fn Block.across(self) -> Spot { vec2(-@along.y, @along.x) }

pub fn Block.nearest_to(self, spot: Spot) -> Spot {
  offset = spot - @center
  @center
    + @along * offset.dot(@along).clamp(-@width / 2.0, @width / 2.0)
    + @across() * offset.dot(@across()).clamp(-@height / 2.0, @height / 2.0)
}

// Returns the ends of the line that crosses the block at this fraction of its height.
fn Block.row(self, fraction: F64) -> (Spot, Spot) {
  middle = @center + @across() * ((fraction - 0.5) * @height)
  (middle - @along * (@width / 2.0), middle + @along * (@width / 2.0))
}

// A leader may pass over a round mark, or a short line inside the gap's ring could have none.
type Cell = free | round_mark | line | words

// What else a leader may pass over.
pub type MayCross = nothing | lines | anything

pub type Occupancy { cells: List<Cell> }

pub fn Occupancy.new() -> Occupancy {
  Occupancy { cells: List.filled(columns * columns, Cell.free) }
}

pub fn Occupancy.has_room_for_line(self, from: Spot, to: Spot, may_cross: MayCross) -> Bool {
  match may_cross {
    :nothing => @all_along(from, to, cell => cell is :free | :round_mark)
    :lines => @all_along(from, to, cell => cell is not :words)
    :anything => true
  }
}

fn Occupancy.all_along(self, from: Spot, to: Spot, allows: fn(Cell) -> Bool) -> Bool {
  steps = step_count((to - from).length())
  for i in 0..=steps {
    cell = cell_at(from.mix(to, F64(i) / F64(steps))) else return false
    if not allows(@cells[cell]) { return false }
  }

  true
}

pub fn Occupancy.add_line(edit self, from: Spot, to: Spot) { @ink(from, to, :line) }

fn Occupancy.ink(edit self, from: Spot, to: Spot, mark: Cell) {
  steps = step_count((to - from).length())
  for i in 0..=steps {
    if cell_at(from.mix(to, F64(i) / F64(steps))) is some(cell) and @cells[cell] is not :words {
      @cells[cell] = mark
    }
  }
}

pub fn Occupancy.has_room_for(self, block: Block) -> Bool {
  claim if result { sheet.is_inside(block.center, 20.0) }

  if not sheet.is_inside(block.center, edge) { return false }
  rows = step_count(block.height)
  for i in 0..=rows {
    (from, to) = block.row(F64(i) / F64(rows))
    if not @all_along(from, to, cell => cell is :free) { return false }
  }

  true
}

pub fn Occupancy.add(edit self, block: Block) {
  rows = step_count(block.height)
  for i in 0..=rows {
    (from, to) = block.row(F64(i) / F64(rows))
    @ink(from, to, :words)
  }
}

pub fn Occupancy.add_circle(edit self, center: Spot, radius: F64) {
  outer_radius = radius + 1.0  // This takes in the circle's stroke.
  reach = step_count(outer_radius)
  for down in -reach..=reach {
    for across in -reach..=reach {
      offset = vec2(F64(across), F64(down)) * sample_step
      if offset.length() > outer_radius { continue }
      if cell_at(center + offset) is some(cell) and @cells[cell] is :free {
        @cells[cell] = :round_mark
      }
    }
  }
}

fn step_count(length: F64) -> Int {
  1 + ((length / sample_step).to_int() else panic("a length on the map is finite"))
}

// Returns none for a spot that's off the map, or too near its edge.
fn cell_at(spot: Spot) -> Int? {
  if not (edge <= spot.x < sheet.map_side - edge and edge <= spot.y < sheet.map_side - edge) {
    return none
  }

  (try (spot.y / cell_side).to_int()) * columns + (try (spot.x / cell_side).to_int())
}
