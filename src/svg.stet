// The marks that a plat is made of.
import markup
import ./sheet { Spot }

pub fn number(value: F64) -> Text { value.round_to(2).to_fixed(2) }

pub fn pair(spot: Spot) -> Text { "{number(spot.x)},{number(spot.y)}" }

pub fn points(spots: [Spot]) -> Text { spots.map(spot => pair(spot)).join(" ") }

// A line's class chooses its look from the plat's style sheet.
pub fn line(class: Str, spots: [Spot]) -> Html {
  "<polyline class='{class}' points='{points(spots)}'/>\n"
}

pub fn polygon(class: Str, spots: [Spot]) -> Html {
  "<polygon class='{class}' points='{points(spots)}'/>\n"
}

pub fn circle(class: Str, center: Spot, radius: F64) -> Html {
  "<circle class='{class}' cx='{number(center.x)}' cy='{number(center.y)}' r='{radius}'/>\n"
}

pub fn text(class: Str, at: Spot, words: Str) -> Html {
  "<text class='{class}' x='{number(at.x)}' y='{number(at.y)}'>{words}</text>\n"
}
