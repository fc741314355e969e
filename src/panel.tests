import ./deed { Basis }
import ./drawing
import ./fonts
import ./parcels

fn expect_inside_frame(words: Str) {
  basis = Basis { north: 0, name: words }
  page = drawing.drawn(Deed { title: words, basis, calls: [parcels.line(0, 1)] })
  frame = drawing.between(page, `<rect class="frame"`, "/>")
  [x, across] = [` x="`, ` width="`].map(name => drawing.float(drawing.between(frame, name, `"`)))
    else panic("there are two")

  for (class, font, font_size) in [
    ("title", fonts.serif_bold, 19.0),
    ("finding", fonts.sans, 13.0),
  ] {
    expect drawing.words_of(page, class).replace(" ", "").starts_with(words.replace(" ", ""))
    for row in drawing.elements(page, class) {
      start = drawing.x_of(row)
      shown = drawing.unescaped(drawing.between(row, ">", "<"))
      expect start + fonts.ems(font, shown) * font_size < x + across - 1.0
    }
  }
}

test "a title or a basis in Cyrillic or Greek capitals ends inside the frame" {
  expect_inside_frame(
    each(
      "ДОМОВЛАДЕНИЕ ШИШКИНА",
      "ΘΕΣΣΑΛΟΝΙΚΗΣ ΑΡΙΘΜΟΣ 12",
      "ЗЕМЕЛЬНЫЙ УЧАСТОК ЖИЛИЩНОГО ФОНДА МОСКОВСКОЙ ОБЛАСТИ",
    )
  )
}

const glyphs: List<Char> = fonts.sans.flat_map(((_, listed)) => listed.char_list())

test "a row that's full of any one letter or mark ends inside the frame" {
  expect_inside_frame("{glyphs[each(0..glyphs.size)]}".repeat(150).trim())
}

test "so does a row of ideographs" { expect_inside_frame("{fonts.ideograph}".repeat(150)) }

// Each run picks a glyph, the number of times that it's repeated, and whether a word ends there.
fn mixture_of(choices: [Char], runs: [(u16, u8, Bool)], longest_run: Int) -> Text {
  pieces = runs.first_items(20).map(((glyph, times, ends_word)) => {
    repeated = "{choices[Int(glyph) % choices.size]}".repeat(1 + Int(times) % longest_run)
    if ends_word { "{repeated} " } else { repeated }
  })

  pieces.join("")
}

test "any mixture of letters and marks ends inside the frame" (runs: List<(u16, u8, Bool)>) {
  expect_inside_frame(mixture_of(glyphs, runs, 24))
}

test "so does a mixture with ideographs" (runs: List<(u16, u8, Bool)>) {
  expect_inside_frame(mixture_of("{fonts.ideograph} ,-8@%HMWeimtw".char_list(), runs, 64))
}
