import unicode

test "every Latin, Greek or Cyrillic letter that splits is sorted as its bare letter" {
  for code in 0xc0..0x2000 {
    char = Char.of(u32(code)) else panic("that's a Char")
    if not unicode.is_letter(char) or unicode.script(char) is not :latin | :greek | :cyrillic {
      continue
    }

    // A Greek iota below a letter is written after it in capitals, so it's no accent.
    parts = unicode.nfd("{char}").char_list()
    if parts.has('\u{345}') { continue }
    expect sort_key("{char}z").0 == sort_key("{parts[0]}z").0
  }
}

test "a letter that doesn't split stays after Z" {
  expect sort_key(each("Østby", "Łukasz", "Đorđe", "Ærø")) > sort_key("Zz")
}

test "a Hindi or Thai vowel is no accent" {
  (earlier, later) = each(("कविता", "कुमार"), ("สวัสดิ์", "สุดา"))
  expect sort_key(earlier) < sort_key(later)
}
