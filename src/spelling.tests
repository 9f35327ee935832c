test "width, kana, spaces and group marks don't make a new name" {
  written =
    each("タマネギ", "ﾀﾏﾈｷﾞ", "たま　ねぎ", "★たまねぎ", "【Ａ】たまねぎ※", "♥\u{fe0f}たまねぎ")
  expect key(written) == "たまねぎ"
}

expect key("(L)卵") == "卵"
expect key("ＥＶオイル") == key("evおいる")

test "what may be another ingredient keeps its own key" {
  expect key("しいたけ(乾燥)") != key("しいたけ")
  expect key("(生)しいたけ") != key("しいたけ")
  expect key("ビール") != key("ビル")
  expect key("★") != key("☆")
}
