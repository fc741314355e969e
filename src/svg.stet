// The marks that a plat is made of.
import markup
import ./sheet { Spot }

pub fn number(value: F64) -> Text { value.round_to(2).to_fixed(2) }

pub fn pair(spot: Spot) -> Text { "{number(spot.x)},{number(spot.y)}" }

pub fn points(spots: [Spot]) -> Text { spots.map(spot => pair(spot)).join(" ") }

// Returns words as they appear in markup, for claims to look for.
pub fn escaped(words: Str) -> Html { "{words}" }

// A line's class chooses its look from the plat's style sheet.
pub fn line(class: Str, spots: [Spot]) -> Html {
  claim if class == "gap" { result.text().starts_with("<polyline class='gap' points='") }
  claim if class == "boundary" {
    result.text().starts_with("<polyline class='boundary' points='")
  }

  claim if class == "leader" {
    result.text().starts_with("<polyline class='leader' points='")
  }

  "<polyline class='{class}' points='{points(spots)}'/>\n"
}

pub fn polygon(class: Str, spots: [Spot]) -> Html {
  "<polygon class='{class}' points='{points(spots)}'/>\n"
}

pub fn circle(class: Str, center: Spot, radius: F64) -> Html {
  claim if class == "gap-ring" { result.text().starts_with("<circle class='gap-ring' cx='") }

  "<circle class='{class}' cx='{number(center.x)}' cy='{number(center.y)}' r='{radius}'/>\n"
}

pub fn text(class: Str, at: Spot, words: Str) -> Html {
  "<text class='{class}' x='{number(at.x)}' y='{number(at.y)}'>{words}</text>\n"
}

pub fn document(title: Str, width: F64, height: F64, marks: [Html]) -> Html {
  claim every mark in marks { has(result, mark) }

  var body: Html = ""
  for at, mark in marks {
    invariant every i in 0..at { has(body, marks[i]) }

    spec earlier = body
    body.add(mark)
    prove has(body, earlier) and has(body, mark)
  }

  page: Html = """
    <svg xmlns="http://www.w3.org/2000/svg" width="{width}" height="{height}" viewBox="0 0 {width} {height}">
    <title>{title}</title>
    {body}</svg>

    """
  prove has(page, body)
  page
}

// Whether one piece of markup is written out in full inside another.
pub spec fn has(whole: Html, part: Html) -> Bool {
  opaque
  whole.text().contains(part.text())
}

pub proof fn has_parts_of_parts(whole: Html, part: Html, inner: Html) {
  about has(whole, part), has(part, inner)
  claim if has(whole, part) and has(part, inner) { has(whole, inner) }
}
