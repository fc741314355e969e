import ./deed { Basis, Call }
import ./drawing
import ./fonts
import ./parcels

// These are the widths of Times Bold and of Helvetica, whichever is wider, in thousandths of an em.
table Glyph | text: Str | width: Int {
  space     | " "       | 278
  comma     | ","       | 278
  dash      | "-"       | 333
  digit     | "8"       | 556
  at_sign   | "@"       | 1015
  percent   | "%"       | 1000
  capital_h | "H"       | 778
  capital_m | "M"       | 944
  capital_w | "W"       | 1000
  small_e   | "e"       | 556
  small_i   | "i"       | 278
  small_m   | "m"       | 833
  small_t   | "t"       | 333
  small_w   | "w"       | 722
  ideograph | "地"      | 1000
}

fn ems(row: Str) -> F64 {
  F64(Glyph.all.sum(glyph => row.count(glyph.text) * glyph.width)) / 1000.0
}

test "a title and a basis are written in full, on the sheet" (runs: List<(Glyph, u8)>) {
  words = runs.first_items(20).map(((glyph, times)) => glyph.text.repeat(times % 64)).join("")
  page = drawing.drawn(Deed {
    title: words,
    basis: Basis { north: 0, name: words },
    calls: [parcels.line(0, 1)],
  })

  sheet_width = drawing.float(drawing.between(page, `width="`, `"`))
  (class, font_size) = each(("title", 19.0), ("finding", 13.0))
  expect drawing.words_of(page, class).replace(" ", "").starts_with(words.replace(" ", ""))
  for row in drawing.elements(page, class) {
    start = drawing.x_of(row)
    expect start + ems(drawing.between(row, ">", "<")) * font_size <= sheet_width
  }
}

fn expect_inside_frame(words: Str) {
  basis = Basis { north: 0, name: words }
  page = drawing.drawn(Deed { title: words, basis, calls: [parcels.line(0, 1)] })
  frame = drawing.between(page, `<rect class="frame"`, "/>")
  [x, across] = [` x="`, ` width="`].map(name => drawing.float(drawing.between(frame, name, `"`)))
    else panic("there are two")

  for (class, font, font_size) in [
    ("title", fonts.serif_bold, 19.0),
    ("finding", fonts.sans, 13.0),
  ] {
    expect drawing.words_of(page, class).replace(" ", "").starts_with(words.replace(" ", ""))
    for row in drawing.elements(page, class) {
      start = drawing.x_of(row)
      shown = drawing.unescaped(drawing.between(row, ">", "<"))
      expect start + fonts.ems(font, shown) * font_size < x + across - 1.0
    }
  }
}

test "a title or a basis in Cyrillic or Greek capitals ends inside the frame" {
  expect_inside_frame(
    each(
      "ДОМОВЛАДЕНИЕ ШИШКИНА",
      "ΘΕΣΣΑΛΟΝΙΚΗΣ ΑΡΙΘΜΟΣ 12",
      "ЗЕМЕЛЬНЫЙ УЧАСТОК ЖИЛИЩНОГО ФОНДА МОСКОВСКОЙ ОБЛАСТИ",
    )
  )
}

const glyphs: List<Char> = fonts.sans.flat_map(((_, listed)) => listed.char_list())

test "a row that's full of any one letter or mark ends inside the frame" {
  expect_inside_frame("{glyphs[each(0..glyphs.size)]}".repeat(150).trim())
}

test "any mixture of letters and marks ends inside the frame" (runs: List<(u16, u8, Bool)>) {
  words = runs.first_items(20).map(((glyph, times, ends_word)) => {
    "{glyphs[Int(glyph) % glyphs.size]}".repeat(1 + times % 24) + if ends_word { " " } else { "" }
  })

  expect_inside_frame(words.join(""))
}
