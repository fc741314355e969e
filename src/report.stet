// What the examiner is told about a parcel, both in print and on the plat.
import ./bearing
import ./deed { Basis, Deed, Unit }
import ./traverse { Misclosure, Traverse }

pub data Finding { heading: Text, text: Text, is_warning: Bool = false }

pub fn findings(description: Deed, walked: Traverse) -> List<Finding> {
  unit = description.unit
  perimeter = description.perimeter()
  calls = description.calls.size.with_noun("call", "calls")
  [
    Finding { heading: "Basis of bearings", text: basis_text(description.basis) },
    Finding { heading: "Perimeter", text: "{unit.length_text(perimeter)} in {calls}" },
    Finding {
      heading: "Misclosure",
      text: misclosure_text(walked.misclosure, deed.to_float(perimeter), unit),
      is_warning: walked.misclosure is not :zero,
    },
    Finding { heading: "Area", text: area_text(walked, unit) },
  ]
}

fn basis_text(basis: Basis?) -> Text {
  stated = basis else return "none stated"
  offset = "the deed's north is {bearing.text(stated.north)} true"
  if stated.name is some(name) { "{name}; {offset}" } else { offset }
}

fn misclosure_text(misclosure: Misclosure, perimeter: F64, unit: Unit) -> Text {
  match misclosure {
    :zero => "none; the calls close exactly"
    :faint => "above zero, but less than 1 in {traverse.finest_ratio.with_commas()}"
    :measured(gap) => {
      ratio = (perimeter / gap.length).to_fixed(0).with_commas()
      way = bearing.text(gap.bearing)
      "{gap_text(gap.length, unit)} (1 in {ratio}), {way} back to the beginning"
    }
  }
}

// Shows at least two significant digits, so that a small gap is never rounded to 0.00.
pub fn gap_text(length: F64, unit: Unit) -> Text {
  leading_place = length.log10().floor().to_int() else panic("a measured gap is above zero")
  "{length.to_fixed(max(2, 1 - leading_place)).with_commas()} {unit.symbol}"
}

fn area_text(walked: Traverse, unit: Unit) -> Text {
  squares = walked.area.to_fixed(2).with_commas()
  land = (walked.area / unit.squares_per_land_unit).to_fixed(4).with_commas()
  caveat = if walked.misclosure is :zero { "" } else { ", if a straight line closes the gap" }
  "{squares} sq {unit.symbol} ({land} {unit.land_unit}){caveat}"
}
