// Chooses where each label goes.
import ./bearing { quarter_turn }
import ./deed { Call }
import ./label { Label }
import ./sheet { View }
import ./traverse

pub fn place_labels(calls: [Call], view: View) -> List<Label> {
  require view.corners.size == calls.size + 1

  // Each call has exactly one label, which is upright and runs along its line.
  claim result.size == calls.size
  claim every i, placed in result {
    placed.call == calls[i]
      and placed.angle == label.upright_angle(bearing.turned(calls[i].bearing, view.north))
  }

  // The sheet's y runs down, so an area above zero means a clockwise walk, whose outside is on its
  // left.
  outward = if traverse.signed_area(view.corners) > 0.0 { -quarter_turn } else { quarter_turn }
  var labels = List<Label>()
  for i, call in calls {
    middle = view.corners[i].mix(view.corners[i + 1], 0.5)
    labels.push(Label {
      call,
      angle: label.upright_angle(bearing.turned(call.bearing, view.north)),
      center: middle + view.heading(bearing.turned(call.bearing, outward)) * 13.0,
    })
  }

  labels
}
