// Where labels stand in the finished SVG: on the map, clear of each other, and plainly belonging to
// their own lines.
import vectors { vec2 }
import ./bearing { Bearing }
import ./deed { Basis, Call, Deed, Length }
import ./drawing { Written, across, overlap, reach }
import ./parcels { Steps }
import ./sheet { Spot }

type Bends = Int where 5 <= it <= 120

fn labels_of(calls: [Call], north: Bearing) -> List<Written> {
  drawing.written_labels(Deed { calls, basis: Basis { north } })
}

fn middle(label: Written) -> Spot { drawing.middle_of(label.run) }
fn end(label: Written) -> Spot { label.run[label.run.size - 1] }

// Returns how far a spot is outside a label, or below zero for one that's inside.
fn outside(label: Written, spot: Spot) -> F64 {
  offset = spot - label.center
  max(label.along.dot(offset).abs() - label.half.x, label.along.cross(offset).abs() - label.half.y)
}

fn is_struck(label: Written, from: Spot, to: Spot) -> Bool {
  normal = across(to - from).normalize() else label.along
  [label.along, across(label.along), normal].all(way => {
    apart = ((from + to) / 2.0 - label.center).dot(way).abs()
    apart < reach(label, way) + (to - from).dot(way).abs() / 2.0 - 1.0
  })
}

fn is_struck_by(label: Written, run: [Spot]) -> Bool {
  List.filled_by(run.size - 1, i => i).any(i => is_struck(label, run[i], run[i + 1]))
}

fn distance(spot: Spot, run: [Spot]) -> F64 {
  List.filled_by(run.size - 1, i => distance_to_line(spot, run[i], run[i + 1])).min() else 0.0
}

fn distance_to_line(spot: Spot, from: Spot, to: Spot) -> F64 {
  if from == to { return (spot - from).length() }
  share = ((spot - from).dot(to - from) / (to - from).length_squared()).clamp(0.0, 1.0)
  (spot - from.mix(to, share)).length()
}

// This holds however crowded the map is.
fn expect_on_map_and_tied_to_line(labels: [Written]) {
  for label in labels {
    for way in [vec2(1.0, 0.0), vec2(0.0, 1.0)] {
      expect (label.center.dot(way) - 425.0).abs() + reach(label, way) < 405.01
    }

    // An arc's middle is read from pieces, which add their own error.
    error = if label.run.size == 2 { 0.02 } else { 0.05 }
    if label.leader is some(leader) {
      expect leader.size == 2 and (leader[0] - middle(label)).length() < error
      expect outside(label, leader[1]).abs() < 0.02
    } else {
      // It's centered on its line, with 5 pixels between them.
      expect label.along.dot(middle(label) - label.center).abs() < error
      expect (outside(label, middle(label)) - 5.0).abs() < error
    }
  }
}

// This holds as long as every label finds room.
fn expect_legible(labels: [Written]) {
  expect_on_map_and_tied_to_line(labels)
  for i, label in labels {
    expect label.font_size >= 8.0
    for j, other in labels {
      expect not is_struck_by(label, other.run)
      if j == i { continue }
      expect not overlap(label, other)

      // Only the leader of a tag at the smallest legible size may cross a label.
      if other.leader is some(leader) and not (other.is_tag and other.font_size == 8.0) {
        expect not is_struck(label, leader[0], leader[1])
      }

      // With no leader, a label is taken to belong to the nearest line. Two lines within 2.5 pixels
      // of each other are drawn as one.
      if label.leader is none {
        expect distance(label.center, other.run) > distance(label.center, label.run) - 2.5
      }
    }
  }
}

test "any calls' labels are on the map, and tied to their own lines" (
  steps: Steps,
  north: Bearing,
) {
  expect_on_map_and_tied_to_line(labels_of(parcels.calls_of(steps), north))
}

test "an irregular parcel's labels are legible" (seed: Int, north: Bearing) {
  expect_legible(labels_of(parcels.irregular(seed), north))
}

test "a creek's labels are legible" (seed: Int, bends: Bends, north: Bearing) {
  expect_legible(labels_of(parcels.creek(seed, bends), north))
}

test "the farm and the branch are legible, and their long sides keep their full labels" {
  (source, expected) = each((parcels.farm, [1, 47, 48]), (parcels.branch, [1, 2, 37]))
  labels = drawing.written_labels(deed.read(source))
  expect_legible(labels)
  expect not has_struck_label(labels)
  expect List.filled_by(labels.size, i => i + 1).filter(n => not labels[n - 1].is_tag)
    == expected[..]
}

// Whether a full label of 8 pixels would plainly fit on one side of a call's line, were it not for
// any tags. The strip that's tried is a few pixels larger than one needs.
fn has_room_beside(labels: [Written], call: Int, side: F64) -> Bool {
  own = labels[call]
  center = middle(own) + across(own.along) * (side * 16.0)
  strip = Written { ..own, center, half: vec2(36.0, 18.0) }
  (end(own) - own.run[0]).length() > 72.0
    and distance_to(strip, labels[0].run[0]) > 65.0  // The ring and P.O.B. are within this.
    and labels.all(other => {
      (other == own or not is_struck_by(strip, other.run))
        and (other.is_tag or not overlap(strip, other))
    })
}

test "a call with room beside its line keeps its full label" (
  seed: Int,
  bends: u8,
  north: Bearing,
) {
  // A knot of short calls crowds the plat, at any corner of the parcel.
  calls = parcels.irregular(seed)
  step = Length.units(parcels.course_of(calls[0]).distance.units / 1000)
  knot = List.filled_by(40 + Int(bends), i => parcels.line(i % 4 * 324_000, step))
  at = Int(bends) % calls.size
  labels = labels_of(calls[..at] + knot + calls[at..], north)
  expect labels.any(label => label.is_tag)
  for i, label in labels {
    if has_room_beside(labels, i, 1.0) or has_room_beside(labels, i, -1.0) {
      expect not label.is_tag and label.leader is none
    }
  }
}

test "a label that its neighbors wall in doesn't overlap them" {
  expect_legible(labels_of(parcels.creek(5, 39), 62))
  expect_legible(labels_of(parcels.creek(567, 10), 20))
}

fn has_struck_label(labels: [Written]) -> Bool {
  leaders = labels.filter_map(label => label.leader)
  labels.any(label => leaders.any(leader => is_struck(label, leader[0], leader[1])))
}

// Even a short creek can have a call in a tight pocket, but that has to stay rare.
test "few short creeks have a leader that crosses a label" {
  creeks = List.filled_by(40, seed => labels_of(parcels.creek(seed, 15), seed * 30_001))
  expect creeks.count(labels => has_struck_label(labels)) <= 1
}

test "along a long creek, most leaders find a way between the tags" {
  creeks = List.filled_by(20, seed => labels_of(parcels.creek(seed, 80), seed * 30_001))
  expect creeks.count(labels => has_struck_label(labels)) <= 6
}

test "a label with no room at all stays beside its own line" {
  labels = labels_of(parcels.creek(1, 1500), 0)
  expect labels.count(label => label.font_size == 3.0 and label.leader is none) > 100
  expect labels.count(label => not label.is_tag and label.font_size == 13.0) == 3
  expect_on_map_and_tied_to_line(labels)
}

test "the two sides of a narrow notch keep their own labels" (north: Bearing) {
  width = each(2, 3, 4, 6, 10, 20, 22, 24, 30)
  notched = deed.read("""
    N 0 0 0 E 630\nN 90 0 0 E 300\nS 0 0 0 E 400\nN 90 0 0 E {width}
    N 0 0 0 E 400\nN 90 0 0 E {330 - width}\nS 0 0 0 E 630\nN 90 0 0 W 630
    """)
  expect_legible(labels_of(notched.calls, north))
}

// Returns how far a spot is from the nearest part of a label.
fn distance_to(label: Written, spot: Spot) -> F64 {
  offset = spot - label.center
  beyond = vec2(label.along.dot(offset).abs(), label.along.cross(offset).abs()) - label.half
  max(beyond.x, 0.0).hypot(max(beyond.y, 0.0))
}

test "the gap's ring doesn't strike through the last call's label" {
  lot = deed.read("N 0 0 0 E 630\nN 90 0 0 E 175\nS 0 0 0 E 630\nN 90 0 0 W 174.9")
  last = drawing.written_labels(lot)[3]
  expect distance_to(last, end(last)) > 10.0
}

// As with lines, up to a pixel doesn't count.
fn expect_circles_are_clear(description: Deed) {
  labels = drawing.written_labels(description)
  for circle in drawing.drawn(description).lines().filter(row => row.starts_with("<circle ")) {
    radius = drawing.float(drawing.between(circle, " r='", "'"))
    center = drawing.circle_center(circle)
    expect labels.all(label => distance_to(label, center) > radius - 1.0)
  }
}

test "no label of an irregular parcel covers a ring or a dot" (seed: Int, north: Bearing) {
  // Without its last call, a parcel has its ring away from the beginning.
  calls = parcels.irregular(seed)
  expect_circles_are_clear(Deed { calls: calls[..calls.size - each(0, 1)], basis: Basis { north } })
}

test "no label along a creek covers a ring or a dot" (seed: Int, bends: Bends, north: Bearing) {
  expect_circles_are_clear(Deed { calls: parcels.creek(seed, bends), basis: Basis { north } })
}

test "labels are legible among curves, and just the curves have C tags" (
  seed: Int,
  north: Bearing,
) {
  calls = each(parcels.bent(seed, 1.5), parcels.bent(seed, 6.0), parcels.winding(seed))
  labels = labels_of(calls, north)
  expect_legible(labels)
  expect_circles_are_clear(Deed { calls, basis: Basis { north } })

  written = drawing.elements(drawing.drawn(Deed { calls, basis: Basis { north } }), "label")
  for i, label in labels {
    expect (drawing.label_words(written[i]) == ["C{i + 1}"]) == (calls[i] is :curve(_))
    expect -90.0 < drawing.label_degrees(written[i]) <= 90.0
    expect label.along.cross(end(label) - label.run[0]).abs() < 0.02
  }
}

test "a curve's tag doesn't crowd a plat, even if it has no room itself" {
  knot = "curve right, radius 0.01, arc 0.03\n".repeat(each(1, 300))
  lot = "N 0 0 0 E 500\nN 90 0 0 E 10\nS 45 0 0 E 100\nS 0 0 0 E 400\n{knot}N 90 0 0 W 80"
  labels = drawing.written_labels(deed.read(lot))
  expect labels.count(label => not label.is_tag and label.font_size == 13.0) == 5
  expect labels[1].leader is not none
}

test "a curve's tag stands outside the parcel, whichever way the curve bends" (north: Bearing) {
  curved = "curve {each("left", "right")}, radius {each(26, 60)}, chord N 90 0 0 W 50"
  lot = deed.read("N 0 0 0 E 300\nN 90 0 0 E 250\nS 0 0 0 E 300\nN 90 0 0 W 100\n{curved}")
  labels = labels_of(lot.calls, north)
  tag = labels[4]
  expect tag.leader is none and tag.font_size == 11.0
  expect (tag.center - middle(tag)).dot(labels[0].run[0] - end(labels[0])) > 0.0
}

test "few parcels with curves have a leader that crosses a label" {
  lots = List.filled_by(100, seed => labels_of(parcels.bent(seed, 1.5), seed * 12_001))
  expect lots.count(labels => has_struck_label(labels)) <= 1
}

// The middle of the letters is nearer to the point of beginning than to any other corner, or else a
// leader joins the two. Corners within 2.5 pixels of that point count as the same one.
fn expect_beginning_is_named(description: Deed) {
  page = drawing.drawn(description)
  (letters, runs) = (drawing.written_beginning_letters(page), drawing.call_spots(page))
  beginning = runs[0][0]
  if letters.leader is some(leader) {
    expect leader.size == 2 and leader[0] == beginning
    expect outside(letters, leader[1]).abs() < 0.02
    return
  }

  for run in runs {
    corner = run[run.size - 1]
    if (corner - beginning).length() <= 2.5 { continue }
    expect (letters.center - beginning).length() < (letters.center - corner).length()
  }
}

test "P.O.B. doesn't stand at a corner that's 20 ft from the beginning" {
  expect_beginning_is_named(deed.read(parcels.front_lot))
}

test "P.O.B. names the beginning, wherever a parcel's calls start and stop" (
  seed: Int,
  start: u8,
  north: Bearing,
) {
  around = each(parcels.creek(seed, 30), parcels.irregular(seed), parcels.bent(seed, 1.5))
  at = Int(start) % around.size
  calls = around[at..] + around[..at]
  expect_beginning_is_named(Deed {
    calls: calls[..calls.size - each(0, 1)],
    basis: Basis { north },
  })
}

test "P.O.B. names a beginning that's hemmed in by corners" (
  steps: List<(Bearing, u8)>,
  north: Bearing,
) {
  // A foot is about a pixel, so these calls wander among the places where the letters could go.
  knot = steps.first_items(12).map(((way, feet)) => parcels.line(way, Length(1 + Int(feet) % 40)))
  calls = knot + [parcels.line(0, 600)]
  expect_beginning_is_named(Deed { calls, basis: Basis { north } })
}

test "P.O.B. names the beginning of any calls" (steps: Steps, north: Bearing) {
  expect_beginning_is_named(Deed { calls: parcels.calls_of(steps), basis: Basis { north } })
}

test "P.O.B. has a leader only where it needs one, and labels keep off both" (north: Bearing) {
  // These calls wind around the beginning, so every spot is nearer to another corner.
  spiral = "N 0 0 0 E 4\nN 90 0 0 E 4\nS 0 0 0 E 8\nN 90 0 0 W 8\nN 0 0 0 E 600"
  (source, needs_leader) = each((parcels.front_lot, false), (spiral, true))
  description = Deed { ..deed.read(source), basis: Basis { north } }
  expect_beginning_is_named(description)

  letters = drawing.written_beginning_letters(drawing.drawn(description))
  expect (letters.leader is not none) == needs_leader
  for label in drawing.written_labels(description) {
    expect not overlap(label, letters) and not is_struck_by(letters, label.run)
    if letters.leader is some(leader) { expect not is_struck_by(label, leader) }
  }
}
