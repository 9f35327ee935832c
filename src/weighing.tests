import ./samples { demo_dictionary, rule }

fn outcome(name: Str, amount: Str, answers: Answers = Map()) -> Text {
  match read_line(Line { name, amount }, demo_dictionary(), answers).outcome {
    :resolved(:weighed(line)) => "{line.ingredient} {line.grams}"
    :resolved(:unmeasurable(line)) => "{line.ingredient else "nothing"} unmeasurable"
    :unknown(:name(key)) => "{key}?"
    :unknown(:measure(ingredient, measure)) => "{ingredient} {measure}?"
  }
}

test "the dictionary weighs what it knows" {
  expect outcome("★しょう油", "大さじ1と1/2") == "醤油 27.00"
  expect outcome("醤油", "小さじ2") == "醤油 12.00"
  expect outcome("醤油", "100cc") == "醤油 120.00"
  expect outcome("タマネギ", "1/3個") == "玉ねぎ 66.67"
  expect outcome("豚肉", "1.2kg") == "豚肉 1200.00"
  expect outcome("砂糖", "少々") == "砂糖 unmeasurable"
}

test "an ingredient's own measure comes before a general one" {
  expect outcome("砂糖", "1カップ") == "砂糖 130.00"
  expect outcome("塩", "少々") == "塩 0.50"
}

test "anything else is a question" {
  expect outcome("ケール", each("100g", "適量")) == "けーる?"
  expect outcome("ブナシメジ", "1/2パック") == "しめじ 1パック?"
  expect outcome("みそ", each("小さじ2", "1カップ", "30ml")) == "味噌 大さじ1?"
  expect outcome("卵", "") == "卵 ?"
}

test "one answer covers every volume, up to the largest" {
  var answers: Answers = Map()
  rule(edit answers, :measure("味噌", "大さじ1"), :grams(18))
  expect outcome("みそ", "小さじ2", answers) == "味噌 12.00"
  expect outcome("みそ", "1/2カップ", answers) == "味噌 120.00"

  rule(edit answers, :measure("味噌", "大さじ1"), :grams(1_000_000))
  expect outcome("みそ", "1000000L", answers) == "味噌 66666666666666.67"
}

test "the answer to a name can lead to a question about its measure" {
  var answers: Answers = Map()
  rule(edit answers, :name("ぶなぴー"), :ingredient("しめじ"))
  expect outcome("ブナピー", "2パック", answers) == "しめじ 1パック?"
  rule(edit answers, :measure("しめじ", "1パック"), :grams(100))
  expect outcome("ブナピー", "2パック", answers) == "しめじ 200.00"
  rule(edit answers, :measure("しめじ", "1パック"), :unmeasurable)
  expect outcome("ブナピー", "2パック", answers) == "しめじ unmeasurable"
  rule(edit answers, :name("ぶなぴー"), :unmeasurable)
  expect outcome("ブナピー", "2パック", answers) == "nothing unmeasurable"
}
