// The letters and marks of the two Liberation fonts that a title and a basis are written in. Their
// widths were read from the font files (1.07), and rounded up to an even hundredth of an em.
pub const serif_bold: List<(Int, Text)> = [
  (18, "\u{2044}"),
  (24, "|¦"),
  (26, " ,.·"),
  (28, "'/\\ilìíîïĩīĭįıĺļłſії"),
  (30, "ª²³¹′"),
  (32, "ΐίιϊ"),
  (34, "!()-:;[]`fjt¡¨´¸ºĵţŧțˆˇˉ˘˙˚˛˜\u{02dd}΄΅ј‐‑‘’‚‛‹›‾"),
  (36, "•ⁿ"),
  (38, "ℓ"),
  (40, "Is\{}°ÌÍÎÏĨĪĬĮİŀśŝşšșΙΪІЇѕґ"),
  (42, "ζз"),
  (44, "έεςэє"),
  (46, "cerzçèéêëćĉċčēĕėęěŕŗřźżžνξгесѐёѓ"),
  (48, "ľγτχ"),
  (50, "#$*0123456789?J_agovxy¢£¤¥§«¯»¿àáâãäåðòóôõöøýÿāăąĝğġģĴōŏőŷƒǻǿλοόЈаботу"),
  (50, "хўỳ–‗“”„†‡₣₤€"),
  (52, "ΰδυϋύд"),
  (54, "~ťΊβθρЗьђҐ"),
  (56, "\"Sbdhknpqu±¶ßñ÷ùúûüþđĥħĳķĸńņňŋŚŜŞŠũūŭůűųȘάακπσЅвряћ\u{2033}ﬁﬂ"),
  (58, "+<=>¬µ×ήημийклнпцчќѝџ"),
  (60, "^ъ"),
  (62, "FPÞΡР‼℮"),
  (64, "ΓΔφЃГ"),
  (66, "Σ"),
  (68, "BELTZÈÉÊËĒĔĖĘĚĹĻĽĿŁŢŤŦŹŻŽȚΒΕΖΞΤЀЁЄБВЕТЬЭ"),
  (70, "ψДмф"),
  (72, "Λ"),
  (74, "ACDNRUVXYwÀÁÂÃÄÅÇÐÑÙÚÛÜÝæĀĂĄĆĈĊČĎďĐŃŅŇŉœŔŖŘŨŪŬŮŰŲŵŶŸǺǽΆΑΝΥΧΫωώЌЎАКСУХЧ"),
  (74, "ЯжẁẃẅỲ"),
  (76, "©®¼½¾Л⅛⅜⅝⅞"),
  (78, "GHKOQÒÓÔÕÖØĜĞĠĢĤĦĶŊŌŎŐǾΌΗΘΚΟΠΨЍЏИЙНОПЦЪюљ"),
  (80, "ΈЂЋыњ"),
  (82, "ΏΩ"),
  (84, "&mĲΦ℅"),
  (86, "Фшщ"),
  (88, "Ύ"),
  (92, "Ή"),
  (94, "@"),
  (96, "MΜМ"),
  (98, "₧"),
  (100, "%WÆŒŴǼЖЫẀẂẄ—―…‰™"),
  (102, "ЉЊ№"),
  (110, "ШЩ"),
  (114, "Ю"),
]

pub const sans: List<(Int, Text)> = [
  (18, "\u{2044}"),
  (20, "'′"),
  (24, "ijlįĵĺļłſΐίιϊіј‘’‚‛"),
  (26, "|¦"),
  (28, " !,./:;I[\\]ft·ÌÍÎÏìíîïĨĩĪīĬĭĮİıţŧțΙΪІЇї"),
  (30, "ľ"),
  (34, "()-`r\{}¡¨²³´¸¹ŀŕŗřˆˇˉ˘˙˚˛˜\u{02dd}΄΅‐‑“”„‹›‾ℓ"),
  (36, "\"•\u{2033}"),
  (38, "ªºťгѓⁿ"),
  (40, "*°Ίτ"),
  (42, "ґ"),
  (44, "кќ"),
  (46, "ĳέεζξзт"),
  (48, "^"),
  (50, "JcksvxyzçýÿćĉċčĴķĸśŝşšŷźżžșγκλνςЈсухѕўҐỳ‼ﬁﬂ"),
  (52, "эє"),
  (54, "¶χвчь"),
  (56, "#$0123456789?L_abdeghnopqu¢£¤¥§«¯±»àáâãäåèéêëðñòóôõö÷ùúûüþāăąđēĕėęěĝğġ"),
  (56, "ģĥħĹĻĽĿŁńņňŋōŏőũūŭůűųƒǻΓήΰδηθουϋόύЃГаеийнопряѐёђћѝџ–‗†‡₣₤€"),
  (58, "µάαβμρбц"),
  (60, "+<=>~¬×ЌКдл"),
  (62, "FTZ¿ßøďŉŢŤŦŹŻŽǿȚΖΣΤσЗТ℮"),
  (64, "ЎУъ"),
  (66, "ΞφБЛЬ"),
  (68, "&ABEKPSVXYÀÁÂÃÄÅÈÉÊËÝÞĀĂĄĒĔĖĘĚĶŚŜŞŠŶŸǺȘΆΑΒΔΕΚΛΡΥΧΫЀЁЅАВДЕРХЧжỲ"),
  (70, "πм"),
  (72, "ψЄЏИЙПЭы"),
  (74, "CDHNRUw©®ÇÐÑÙÚÛÜĆĈĊČĎĐĤĦĲŃŅŇŊŔŖŘŨŪŬŮŰŲŵΗΝΠЍНСЦЯẁẃẅ"),
  (76, "ΏΩю"),
  (78, "GOQÒÓÔÕÖØĜĞĠĢŌŎŐǾΌΘΟОФ"),
  (80, "ΈΦωώЪ"),
  (82, "шњ"),
  (84, "Mm¼½¾ΉΜΨМфщ⅛⅜⅝⅞"),
  (86, "ΎЋ"),
  (88, "Ђ"),
  (90, "%æǽЫ℅"),
  (92, "Шљ"),
  (94, "ЖЩ"),
  (96, "WœŴẀẂẄ"),
  (100, "ÆŒǼ—―…‰™"),
  (102, "@ЊЮ"),
  (106, "Љ"),
  (108, "№"),
  (110, "₧"),
]

// Neither font has this. Whichever font does makes it one em wide.
pub const ideograph: Char = '地'

pub fn ems(font: [(Int, Text)], words: Str) -> F64 {
  hundredths = words.char_list().sum(glyph => {
    if glyph == ideograph { return 100 }
    font.first_where(((_, glyphs)) => glyphs.contains("{glyph}"))?.0 else panic("it's in the font")
  })

  F64(hundredths) / 100.0
}
