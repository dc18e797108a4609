test "names match whatever their case, spaces and width" {
  (first, second) = each(
    ("Saito", "SAITO"),
    ("Sato", "ＳＡ ＴＯ"),
    ("田中 花子", "田中\u{3000}花子"),
    ("田中花子", " 田中\u{a0}花\u{200b}子\t"),
    ("Ōno", "ōNO"),
    ("Ōno", "O\u{304}no"),
    ("ヤマダ", "ﾔﾏﾀﾞ"),
    ("ヤマダ", "ヤマタ゛"),
    ("パーク２", "ﾊﾟｰｸ2"),
  )

  expect match_key(first) == match_key(second)
}

test "names that differ in anything else don't match" {
  (first, second) = each(
    ("Ito", "Saito"),
    ("Sato", "Sato Jiro"),
    ("Ōno", "Ono"),
    ("ごとう", "ことう"),
    ("ﾊﾞﾝ", "ﾊﾟﾝ"),
    ("さとう", "サトウ"),
    ("キョウコ", "キヨウコ"),
    ("斉藤", "斎藤"),
    ("Abe ②", "Abe 2"),
    ("Weiß", "Weiss"),
    ("O'Hara", "OHara"),
  )

  expect match_key(first) != match_key(second)
}

test "no name matches a blank one" (name: Text) {
  expect match_key(name).is_empty() == name.is_blank()
}

test "every kind of space is ignored, and nothing else is" {
  for code in 0..0x1_0000 {
    letter = Char.of(code) else continue
    expect match_key("{letter}").is_empty() == "{letter}".is_blank()
  }
}
