import ./drawing { overlap, written_labels }
import ./parcels
import ./traverse

fn labels_of(description: Deed) -> List<Label> {
  view = View.fit(traverse.walk(description), 0)
  place_labels(description, view, place_beginning_letters(view))
}

fn regular_polygon(sides: Int) -> Deed {
  turn = bearing.full_turn / sides
  Deed { calls: List.filled_by(sides, i => parcels.line(i * turn, 100)) }
}

test "only a line that's too short for its label gets a leader" {
  labels = labels_of(deed.read("N 0 0 0 E 500\nN 90 0 0 E 10\nS 45 0 0 E 100\nS 0 0 0 E 400"))
  expect labels.map(placed => placed.position.leader is not none) == [false, true, false, false]
  expect labels.map(placed => placed.position.style.form)
    == [:one_row, :stacked, :stacked, :one_row]
  expect labels.all(placed => placed.position.style.font_size == 13.0)
}

test "labels shrink and move so as not to overlap" {
  labels = written_labels(regular_polygon(each(3, 12, 30, 60, 100)))
  for i, a in labels { expect not labels[..i].any(b => overlap(a, b)) }
}

test "a line that's walked twice has a label on each side" {
  [out, back] = written_labels(deed.read("N 45 0 0 E 9\nS 45 0 0 W 9")) else panic("expected two")
  expect not overlap(out, back)
}

test "a label with no room is kept, as a tag" {
  sides = each(600, 2400)
  labels = labels_of(regular_polygon(sides))
  expect labels.size == sides and labels.all(placed => placed.is_tag())
}
