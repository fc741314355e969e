import random
import vectors { vec2 }
import ./parcels
import ./segment { Bend }

fn arc_from(from: Point, bend: Bend) -> Segment {
  Segment { from, to: from + bend.chord_to(1.0), bend }
}

fn any_segment(edit rng: random.Rng) -> Segment {
  (from, angle) = (vec2(rng.float(), rng.float()) * 10.0, rng.float() * 2.0 * pi)
  leaving = vec2(angle.cos(), angle.sin())
  sign = if rng.chance(0.5) { 1.0 } else { -1.0 }
  match rng.below(4) {
    0 => Segment { from, to: from + leaving * 15.0 }
    1 => arc_from(from, Bend { leaving, radius: 1e12, sweep: sign * 15e-12 })
    else => {
      radius = 1.0 + 6.0 * rng.float()
      arc_from(from, Bend { leaving, radius, sweep: sign * (0.1 + 6.18 * rng.float()) })
    }
  }
}

test "segments cut where their short pieces do" {
  var rng = random.new(each(0..600))
  (first, second) = (any_segment(edit rng), any_segment(edit rng))
  found = between(first, second, 1e-10)
  expect found.size == parcels.crossings(first.points(1e-4), second.points(1e-4)).size
  expect found.all(cut => (first.at(cut.first) - second.at(cut.second)).length() < 1e-9)
}

test "an arc doesn't cut a part of itself, or what only touches it" (seed: Int) {
  var rng = random.new(seed)
  side = any_segment(edit rng)
  bend = side.bend else return
  (touch, way) = (side.at(0.5), bend.way_at(0.5))
  around = Bend { leaving: way, radius: each(0.5, 9.0), sweep: each(3.0, -3.0) }
  other = each(
    side.part(0.2, 1.0),
    side.reversed(),
    Segment { from: touch - way * 5.0, to: touch + way * 5.0 },
    arc_from(touch, around).part(-0.5, 0.5),
  )
  expect between(side, other, 1e-10).is_empty() and between(other, side, 1e-10).is_empty()
}
