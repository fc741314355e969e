// Chooses the order in which labels try for room, and what they try next if they find none. A
// label's place and size may give way to its neighbors, but its angle never does, and it's never
// left out.
import ./bearing
import ./beginning_letters { BeginningLetters }
import ./deed { Deed, Unit }
import ./label { FontSize, Form, Label, LegibleSize, Position, Style }
import ./occupancy { MayCross, Occupancy }
import ./sheet { View }
import ./site { Flank, Site }

const font_sizes: [LegibleSize; 4] = [label.max_font_size, 11.0, 9.0, 8.0]
const tag_sizes: [LegibleSize; 3] = [11.0, 9.0, 8.0]

// These can only be read by zooming in, which is still better than overlapping.
const shrunken_sizes: [FontSize; 5] = [7.0, 6.0, 5.0, 4.0, 3.0]

// How often to start over before shrinking the font, if no more than `few` labels found no room.
const retries = 6
const few = 12

pub fn place_beginning_letters(view: View) -> BeginningLetters {
  beginning_letters.place(view, inked_by_parcel(view))
}

pub fn place_labels(description: Deed, view: View, letters: BeginningLetters) -> List<Label> {
  require view.corners.size == description.calls.size + 1

  // Each call has exactly one label, which is upright and runs along its line.
  claim result.size == description.calls.size
  claim every i, placed in result {
    placed.number == i + 1
      and placed.call == description.calls[i]
      and placed.angle == label.upright_angle(bearing.turned(view.legs[i].bearing, view.north))
  }

  claim every i, placed in result { placed.position.is_tied_to(view.middle(i)) }
  claim every placed in result { placed.call is :line(_) or placed.is_tag() }

  var inked = inked_by_parcel(view)
  if letters.leader is some((from, to)) { inked.add_line(from, to) }
  inked.add(letters.block)
  positions = arrange(site.for_calls(description.calls, view), description.unit, inked)
  var labels = List<Label>()
  for i, call in description.calls {
    angle = label.upright_angle(bearing.turned(view.legs[i].bearing, view.north))
    labels.push(Label { number: i + 1, call, angle, position: positions[i] })
  }

  labels
}

fn inked_by_parcel(view: View) -> Occupancy {
  var inked = Occupancy.new()
  outline = view.outline()
  for i in 1..outline.size { inked.add_line(outline[i - 1], outline[i]) }
  inked.add_line(view.end(), view.beginning())
  for corner in view.corners { inked.add_circle(corner, sheet.corner_radius) }
  inked.add_circle(view.beginning(), sheet.beginning_radius)

  // Like the line across the gap, the ring is given room even if the calls close.
  inked.add_circle(view.end(), sheet.ring_radius)
  inked
}

fn arrange(sites: [Site], unit: Unit, inked: Occupancy) -> List<Position> {
  claim result.size == sites.size
  claim every i, position in result { sites[i].is_labeled_by(position) }

  with_tags(sites, unit, plan_full_labels(sites, unit, inked)).finish(sites, unit)
}

// Uses the largest font that has room for every straight call's full label.
fn plan_full_labels(sites: [Site], unit: Unit, inked: Occupancy) -> Plan {
  claim are_tied(result.positions, sites)

  for font_size in font_sizes {
    var plan = Plan.new(sites, inked)
    on_leader = Style { font_size, form: :stacked }
    plan.add_beside(sites, unit, full_choices(font_size))
    plan.add_leaders(sites, unit, on_leader)
    if plan.waiting().all(i => not sites[i].takes(on_leader)) { return plan }
  }

  // The plat is crowded. Only the calls with room beside their own lines keep their full labels,
  // since any on leaders would take the room that the tags need.
  var crowded = Plan.new(sites, inked)
  crowded.add_beside(sites, unit, full_choices(label.min_legible_size))
  crowded
}

fn with_tags(sites: [Site], unit: Unit, full_labels: Plan) -> Plan {
  claim if are_tied(full_labels.positions, sites) { are_tied(result.positions, sites) }

  var plan = copy full_labels
  for font_size in tag_sizes {
    plan = copy full_labels
    style = tag_style(font_size)
    plan.add_beside(sites, unit, [(style, :outside), (style, :inside)])
    plan.add_leaders(sites, unit, style)
    if plan.is_complete() { break }
  }

  // A leader that crosses other marks is better than a tag that's too small to read.
  plan.add_crossing_leaders(sites, unit, tag_style(label.min_legible_size), :lines)
  plan.add_crossing_leaders(sites, unit, tag_style(label.min_legible_size), :anything)
  for font_size in shrunken_sizes {
    plan.add_crossing_leaders(sites, unit, tag_style(font_size), :anything)
  }

  plan
}

fn tag_style(font_size: FontSize) -> Style { Style { font_size, form: :tag } }

// Returns the ways to write a full label beside its line, best first.
fn full_choices(min_font_size: F64) -> List<(Style, Flank)> {
  var choices = List<(Style, Flank)>()
  for font_size in font_sizes {
    if font_size < min_font_size { break }
    for flank in [Flank.outside, :inside] {
      for form in [Form.one_row, :stacked] { choices.push((Style { font_size, form }, flank)) }
    }
  }

  choices
}

// Each call's label, if it has found room yet, and the map with those labels on it.
type Plan { positions: List<Position?>, inked: Occupancy }

spec fn are_tied(positions: [Position?], sites: [Site]) -> Bool {
  positions.size == sites.size and every i, found in positions {
    if found is some(position) { sites[i].is_labeled_by(position) }
  }
}

fn Plan.new(sites: [Site], inked: Occupancy) -> Plan {
  claim are_tied(result.positions, sites)

  Plan { positions: List.filled_by(sites.size, _ => none), inked }
}

fn Plan.is_complete(self) -> Bool { @positions.all(position => position is not none) }

fn Plan.waiting(self) -> List<Int> {
  List.filled_by(@positions.size, i => i).filter(i => @positions[i] is none)
}

// This comes before any leaders, so that one can't take the place of a label that fits.
fn Plan.add_beside(edit self, sites: [Site], unit: Unit, choices: [(Style, Flank)]) {
  claim if are_tied(old @positions, sites) { are_tied(@positions, sites) }

  for i in @waiting() {
    @positions[i] = sites[i].place_beside(unit, choices, edit @inked)
  }
}

fn Plan.add_leaders(edit self, sites: [Site], unit: Unit, style: Style) {
  claim if are_tied(old @positions, sites) { are_tied(@positions, sites) }

  var waiting = @waiting().filter(i => sites[i].takes(style))
  without_leaders = copy @inked

  // A label can wall in a neighbor's line, so those that found no room go first the next time.
  for _ in 0..=retries {
    @inked = copy without_leaders
    for i in waiting {
      @positions[i] = sites[i].place_with_leader(unit, style, edit @inked)
    }

    if not 0 < waiting.count(i => @positions[i] is none) <= few { break }
    waiting.sort_by(i => @positions[i] is not none)
  }
}

fn Plan.add_crossing_leaders(
  edit self,
  sites: [Site],
  unit: Unit,
  style: Style,
  may_cross: MayCross,
) {
  claim if are_tied(old @positions, sites) { are_tied(@positions, sites) }

  for i in @waiting() {
    @positions[i] = sites[i].place_with_leader(unit, style, edit @inked, may_cross)
  }
}

// A call that found no room at all gets the smallest tag, beside its line anyway.
fn Plan.finish(self, sites: [Site], unit: Unit) -> List<Position> {
  style = tag_style(shrunken_sizes[shrunken_sizes.size - 1])
  List.filled_by(sites.size, i => @positions[i] else sites[i].force_beside(unit, style))
}
