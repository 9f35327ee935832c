import ./questions { Answers }
import ./samples { counted, demo_dictionary, means, means_for_all, rule }

fn outcome(name: Str, amount: Str, answers: Answers = Map()) -> Text {
  match read_line(Line { name, amount }, demo_dictionary(), counted(answers)).outcome {
    :resolved(:weighed(line)) => "{line.ingredient} {line.grams}"
    :resolved(:unmeasurable(line)) => "{line.ingredient else "nothing"} unmeasurable"
    :unknown(:name(key)) => "{key}?"
    :unknown(:measure(ingredient, measure)) => "{ingredient} {measure}?"
    :stuck(ingredient) => "{ingredient} stuck"
  }
}

test "the dictionary weighs what it knows" {
  expect outcome("★しょう油", "大さじ1と1/2") == "醤油 27.00"
  expect outcome("醤油", "小さじ2") == "醤油 12.00"
  expect outcome("醤油", "100cc") == "醤油 120.00"
  expect outcome("タマネギ", "1/3個") == "玉ねぎ 66.67"
  expect outcome("豚肉", "1.2kg") == "豚肉 1200.00"
  expect outcome("砂糖", "少々") == "砂糖 unmeasurable"
}

test "an ingredient's own measure comes before a general one" {
  expect outcome("砂糖", "1カップ") == "砂糖 130.00"
  expect outcome("塩", "少々") == "塩 0.50"
}

test "anything else is a question" {
  expect outcome("ケール", each("100g", "適量")) == "けーる?"
  expect outcome("ブナシメジ", "1/2パック") == "しめじ 1パック?"
  expect outcome("みそ", each("小さじ2", "1カップ", "30ml")) == "味噌 大さじ1?"
  expect outcome("卵", "") == "卵 ?"
}

test "a piece that's 10 cm square isn't ten that are 1 cm square" {
  var answers: Answers = Map()
  rule(edit answers, :name("昆布"), :ingredient("昆布"))
  rule(edit answers, :measure("昆布", "1cm角"), :grams(0.1))
  expect outcome("昆布", "10cm角", answers) == "昆布 10cm角?"
}

test "one answer covers every volume, up to the largest" {
  var answers: Answers = Map()
  rule(edit answers, :measure("味噌", "大さじ1"), :grams(18))
  expect outcome("みそ", "小さじ2", answers) == "味噌 12.00"
  expect outcome("みそ", "1/2カップ", answers) == "味噌 120.00"

  rule(edit answers, :measure("味噌", "大さじ1"), :grams(1_000_000))
  expect outcome("みそ", "1000000L", answers) == "味噌 66666666666666.67"
}

test "the answer to a name can lead to a question about its measure" {
  var answers: Answers = Map()
  rule(edit answers, :name("ぶなぴー"), :ingredient("しめじ"))
  expect outcome("ブナピー", "2パック", answers) == "しめじ 1パック?"
  rule(edit answers, :measure("しめじ", "1パック"), :grams(100))
  expect outcome("ブナピー", "2パック", answers) == "しめじ 200.00"
  rule(edit answers, :measure("しめじ", "1パック"), :unmeasurable)
  expect outcome("ブナピー", "2パック", answers) == "しめじ unmeasurable"
  rule(edit answers, :name("ぶなぴー"), :unmeasurable)
  expect outcome("ブナピー", "2パック", answers) == "nothing unmeasurable"
}

test "a meaning leads to the dictionary, to another answer or to a question" {
  var answers: Answers = Map()
  rule(edit answers, :measure("醤油", "大1"), means("大さじ1"))
  rule(edit answers, :measure("豚肉", "1g前後"), means("1g"))
  rule(edit answers, :measure("砂糖", "お好み量"), means("適量"))
  rule(edit answers, :measure("味噌", "小1"), means("小さじ1"))
  rule(edit answers, :measure("しめじ", "1袋"), means("２ぱっく"))
  expect outcome("醤油", "大2", answers) == "醤油 36.00"
  expect outcome("豚肉", "200g前後", answers) == "豚肉 200.00"
  expect outcome("砂糖", "お好み量", answers) == "砂糖 unmeasurable"
  expect outcome("味噌", "小2", answers) == "味噌 大さじ1?"
  expect outcome("しめじ", "3袋", answers) == "しめじ 1パック?"
  expect outcome("みりん", "大2", answers) == "みりん 大1?"

  rule(edit answers, :measure("味噌", "大さじ1"), :grams(18))
  rule(edit answers, :measure("しめじ", "1パック"), means("1/2株"))
  rule(edit answers, :measure("しめじ", "1株"), :grams(170))
  expect outcome("味噌", "小2", answers) == "味噌 12.00"
  expect outcome("しめじ", "3袋", answers) == "しめじ 510.00"
}

test "the dictionary comes before a meaning, at the start of a chain or further on" {
  var answers: Answers = Map()
  rule(edit answers, :measure("卵", "1個"), means("1/6パック"))
  rule(edit answers, :measure("卵", "1パック"), means("6個"))
  expect outcome("卵", "2個", answers) == "卵 100.00"
  expect outcome("卵", "2パック", answers) == "卵 600.00"
}

test "each meaning keeps the count to six places, and the weight is rounded once" {
  var answers: Answers = Map()
  rule(edit answers, :measure("玉ねぎ", "1切れ"), means("1/3個"))
  expect outcome("玉ねぎ", "300切れ", answers) == "玉ねぎ 19999.98"

  rule(edit answers, :measure("豚肉", "1枚"), means("0.5本"))
  rule(edit answers, :measure("豚肉", "1本"), means("1000kg"))
  expect outcome("豚肉", "0.000001枚", answers) == "豚肉 1.00"
  rule(edit answers, :measure("豚肉", "1枚"), means("0.499999本"))
  expect outcome("豚肉", "0.000001枚", answers) == "豚肉 0.00"
}

test "a line is stuck in a circle, or on the way into one" {
  var answers: Answers = Map()
  rule(edit answers, :measure("しめじ", "1箱"), means("2袋"))
  rule(edit answers, :measure("しめじ", "1袋"), means("2パック"))
  rule(edit answers, :measure("しめじ", "1パック"), means(each("1/2袋", "1パック", "1000箱")))
  expect outcome("しめじ", each("1箱", "1袋", "0パック"), answers) == "しめじ stuck"
}

test "a line is stuck at a count above a million, even if a later meaning would lower it" {
  var answers: Answers = Map()
  rule(edit answers, :measure("しめじ", "1袋"), means("2パック"))
  expect outcome("しめじ", "500000袋", answers) == "しめじ 1パック?"
  expect outcome("しめじ", "500000.000001袋", answers) == "しめじ stuck"
  rule(edit answers, :measure("しめじ", "1パック"), means(each("0.1g", "1000000g")))
  expect outcome("しめじ", "1000000袋", answers) == "しめじ stuck"
}

test "a shared meaning comes after the dictionary and an ingredient's own answer" {
  var answers: Answers = Map()
  rule(edit answers, :measure("豚肉", "1個"), means_for_all("30g"))
  rule(edit answers, :measure("しめじ", "1個"), :grams(5))
  expect outcome("卵", "2個", answers) == "卵 100.00"
  expect outcome("しめじ", "2個", answers) == "しめじ 10.00"
  expect outcome("味噌", "2コ", answers) == "味噌 60.00"
}

test "a shared meaning is used only where it leads to a weight or to unmeasurable" {
  var answers: Answers = Map()
  rule(edit answers, :measure("醤油", "大1"), means_for_all("大さじ1"))
  rule(edit answers, :measure("醤油", "1山"), means_for_all("大2"))
  rule(edit answers, :measure("玉ねぎ", "1盛り"), means("2山"))
  expect outcome("砂糖", "2山", answers) == "砂糖 36.00"
  expect outcome("砂糖", "500001山", answers) == "砂糖 1山?"
  expect outcome("玉ねぎ", "大1", answers) == "玉ねぎ 大1?"
  expect outcome("玉ねぎ", each("1山", "1盛り"), answers) == "玉ねぎ 1山?"

  rule(edit answers, :measure("玉ねぎ", "大さじ1"), :unmeasurable)
  expect outcome("玉ねぎ", each("大1", "1山", "1盛り"), answers) == "玉ねぎ unmeasurable"
}

test "a circle that's reached or closed by a shared meaning raises the ingredient's own question" {
  var answers: Answers = Map()
  rule(edit answers, :measure("味噌", "1袋"), means_for_all("2パック"))
  rule(edit answers, :measure("しめじ", "1パック"), means_for_all("1/2袋"))
  rule(edit answers, :measure("豚肉", "1パック"), means("1枚"))
  rule(edit answers, :measure("豚肉", "1枚"), means("1パック"))
  expect outcome("卵", "1袋", answers) == "卵 1袋?"
  expect outcome("味噌", "1袋", answers) == "味噌 1パック?"
  expect outcome("豚肉", "1袋", answers) == "豚肉 1袋?"
}

// The volumes as NOTES.md gives them. The code's own table mustn't be used here.
table Volume | prefix: Str | suffix: Str | milliliters: Int {
  milliliter | ""          | "ml"        | 1
  teaspoon   | "小さじ"    | ""          | 5
  tablespoon | "大さじ"    | ""          | 15
  go         | ""          | "合"        | 180
  cup        | ""          | "カップ"    | 200
  liter      | ""          | "L"         | 1000
}

fn Volume.written(self, number: Str) -> Text { "{@prefix}{number}{@suffix}" }

// A count or a weight, in hundredths, up to the largest that's allowed.
type Hundredths = Int where 1 <= it <= 100_000_000

fn decimal(hundredths: Int) -> Text { "{hundredths / 100}.{(hundredths % 100).zero_pad(2)}" }

fn nearest(numerator: i128, denominator: i128) -> Text {
  is_half_or_more = 2 * (numerator % denominator) >= denominator
  decimal(Int(numerator / denominator) + if is_half_or_more { 1 } else { 0 })
}

test "a volume is weighed by its own entry, or else the first one, or else an editor's spoonful" (
  entries: List<(Volume, Hundredths)>,
  spoonful: Hundredths,
  count: Hundredths,
) {
  listed = Map.of_pairs(entries)
  members =
    [`"1個":7`] + listed.map((volume, grams) => "\"{volume.written("1")}\":{decimal(grams)}")
  dictionary =
    Dictionary.parse(`{"ingredients":[{"name":"粉","grams":{` + members.join(",") + "}}]}")
  var answers: Answers = Map()
  rule(edit answers, :measure("粉", "大さじ1"), :grams(Weight.units(spoonful)))

  for volume in Volume.all {
    basis = if listed.has(volume) { volume } else { listed.keys().first() else :tablespoon }
    grams = listed.get(basis) else spoonful
    reading = read_line(
      Line { name: "粉", amount: volume.written(decimal(count)) },
      dictionary,
      InForce { own: answers },
    )
    expect reading.outcome is :resolved(:weighed(line))
      and "{line.grams}"
        == nearest(i128(count) * grams * volume.milliliters, 100 * basis.milliliters)
    expect reading.consulted.is_empty() == not listed.is_empty()
  }
}

test "grams, kilograms, pieces and packs are multiplied out" (pack: Hundredths, count: Hundredths) {
  var answers: Answers = Map()
  rule(edit answers, :measure("卵", "1パック"), :grams(Weight.units(pack)))
  for (unit, each) in [("g", 100), ("kg", 100_000), ("個", 5000), ("パック", pack)] {
    expect outcome("卵", "{decimal(count)}{unit}", answers)
      == "卵 {nearest(i128(count) * each, 100)}"
  }
}

type Modest = Int where 1 <= it <= 100_000

test "a line comes out as it would had the cook written the meant amount" (
  count: Modest,
  each_one: Modest,
) {
  var answers: Answers = Map()
  rule(edit answers, :measure("味噌", "大さじ1"), :grams(17.77))
  rule(edit answers, :measure("卵", "1パック"), :grams(333.33))
  rule(edit answers, :measure("卵", "1枚"), :unmeasurable)
  total = "{count * each_one / 10_000}.{(count * each_one % 10_000).zero_pad(4)}"
  for name in ["味噌", "卵", "砂糖"] {
    for pattern in ["#g", "小さじ#", "#カップ", "#個", "#パック", "#枚", "#ビン"] {
      rule(edit answers, :measure(name, "1山"), means(pattern.replace("#", decimal(each_one))))
      expect outcome(name, "{decimal(count)}山", answers)
        == outcome(name, pattern.replace("#", total), answers)
    }
  }
}

test "half a hundredth of a gram rounds up, and less rounds down" {
  expect outcome("卵", "0.005g") == "卵 0.01"
  expect outcome("卵", "0.004999g") == "卵 0.00"
  expect outcome("卵", "0.025g") == "卵 0.03"
}

test "a dictionary that gains an editor's new ingredient gives it its standard name" {
  var answers: Answers = Map()
  rule(edit answers, :name("egg"), :ingredient("タマゴ"))
  expect outcome("egg", "2個", answers) == "卵 100.00"
}

// Each bit of `mask` says whether a kana is switched to the other script.
fn switched(text: Str, mask: u8) -> Text {
  var other = ""
  for at, c in text.char_list() {
    shift = if c is 'ぁ'..='ゖ' { 0x60 } else if c is 'ァ'..='ヶ' { -0x60 } else { 0 }
    code = Int(c) + shift * ((Int(mask) >> (at % 8)) & 1)
    other.push_char(Char.of(u32(code)) else panic("the two kana run in parallel"))
  }

  other
}

// The number goes in place of the #.
const amounts_with_kana = [
  "#びん", "#パック", "カップ#", "小さじ#", "#グラム", "ひとつまみ", "大きめ#こ", "#びんくらい",
  "#コほど", "#センチ角", "#つ切り", "#Lサイズ", "#枚ずつ(100g)", "#びんか#袋",
]

test "a line weighs the same whatever the kana in it, in the dictionary and in the answer" (
  in_recipe: u8,
  in_source: u8,
) {
  (pattern, number) = (each(amounts_with_kana), each("1", "10"))
  (usual, one) = (pattern.replace("#", number), pattern.replace("#", "1"))
  (written, weighed) = (switched(usual, in_recipe), each(usual, one))
  is_listed = each(false, true) and amounts.parse(weighed).count == 1
  expect weight_given(written, switched(weighed, in_source), is_listed)
    == weight_given(usual, weighed, is_listed)
}

// Weighs an amount, once the dictionary or an editor has put another amount's measure at 30 g.
fn weight_given(amount: Str, other: Str, is_listed: Bool) -> Weight? {
  grams = if is_listed { "\"{other}\":30" } else { "" }
  dictionary = Dictionary.parse(`{"ingredients":[{"name":"粉","grams":{` + grams + "}}]}")
  var given: Answers = Map()
  if read_line(Line { name: "粉", amount: other }, dictionary, InForce {}).outcome
      is :unknown(question) {
    rule(edit given, question, :grams(30))
  }

  reading =
    read_line(Line { name: "粉", amount }, dictionary, questions.in_force(given, dictionary))
  if reading.outcome is :resolved(:weighed(line)) { line.grams } else { none }
}
