fn reading(written: Str) -> Text {
  amount = parse(written)
  "{amount.count.text().without_trailing_zeros()} x {amount.measure}"
}

test "numbers, fractions and ranges" {
  expect reading("２００ｇ") == "200 x 1g"
  expect reading("1,200g") == "1200 x 1g"
  expect reading(".5kg") == "0.5 x 1kg"
  expect reading("約 300cc くらい") == "300 x 1ml"
  expect reading("二コ") == "2 x 1個"
  expect reading(each("2〜3枚", "２～３枚", "2-3枚")) == "2.5 x 1枚"
  expect reading(each("1/4本", "4分の1本", "¼本")) == "0.25 x 1本"
  expect reading("半丁") == "0.5 x 1丁"
  expect reading("小さじ半分") == "0.5 x 小さじ1"
  expect reading("2ﾊﾟｯｸ半") == "2.5 x 1パック"
}

test "the ways to write a tablespoon and a half" {
  written = each(
    "大さじ1と1/2",
    "大さじ1 1/2",
    "大サジ1½",
    "大匙１・１\u{ff0f}２",
    "おおさじ1.5",
    "大さじ1杯半",
  )
  expect reading(written) == "1.5 x 大さじ1"
}

test "a weight in or beside brackets is the whole line's" {
  expect reading(each("2パック（約400g）", "400g(2パック)")) == "400 x 1g"
}

test "a word that changes the size makes another measure" {
  expect reading("大2") == "2 x 大1"
  expect reading("大2個") == "2 x 大1個"
  expect reading("大さじ山盛り2") == "2 x 大さじ山盛り1"
  expect reading("各100g") == "100 x 各1g"
}

test "anything doubtful stays whole, for an editor to weigh" {
  written = each(
    "",
    "少々",
    "200",
    "半分",
    "1/0個",
    "大さじ11/2",
    "1-1/2カップ",
    "1,5g",
    "十二枚",
    "2枚(各100g)",
    "大さじ1+小さじ1",
    "1000001g",
    "99999999999999999999g",
  )
  expect reading(written) == "1 x {written}"
}

const pieces = [
  "1", "0", "999999", "/", "と", "~", ".", ",", "半", "分の", "三", "g", "大さじ", "(", ")", " ",
  "½",
]

test "no jumble of an amount's parts panics" (choices: List<u8>, other: Text) {
  _ = parse(choices.map(choice => pieces[Int(choice) % pieces.size]).join(""))
  _ = parse(other)
}
