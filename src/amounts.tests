fn reading(written: Str) -> Text {
  amount = parse(written)
  "{amount.count.text().without_trailing_zeros()} x {amount.measure}"
}

test "numbers, fractions and ranges" {
  expect reading("２００ｇ") == "200 x 1g"
  expect reading("1,200g") == "1200 x 1g"
  expect reading(".5kg") == "0.5 x 1kg"
  expect reading("約 300cc くらい") == "300 x 1ml"
  expect reading("二コ") == "2 x 1個"
  expect reading(each("2〜3枚", "２～３枚", "2-3枚")) == "2.5 x 1枚"
  expect reading(each("1/4本", "4分の1本", "¼本")) == "0.25 x 1本"
  expect reading("半丁") == "0.5 x 1丁"
  expect reading("小さじ半分") == "0.5 x 小さじ1"
  expect reading("2ﾊﾟｯｸ半") == "2.5 x 1パック"
}

test "the ways to write a tablespoon and a half" {
  written = each(
    "大さじ1と1/2",
    "大さじ1 1/2",
    "大サジ1½",
    "大匙１・１\u{ff0f}２",
    "おおさじ1.5",
    "大さじ1杯半",
  )
  expect reading(written) == "1.5 x 大さじ1"
}

test "a weight in or beside brackets is the whole line's" {
  expect reading(each("2パック（約400g）", "400g(2パック)")) == "400 x 1g"
}

test "a weight that's only part of the line isn't taken for all of it" {
  written = each("30g(生地用)+20g(仕上げ用)", "100g(×2)", "100g(1枚あたり)", "2枚各(100g)")
  expect scale(parse(written).measure) is :other
}

test "a word that changes the size makes another measure" {
  expect reading("大2") == "2 x 大1"
  expect reading("大2個") == "2 x 大1個"
  expect reading("大さじ山盛り2") == "2 x 大さじ山盛り1"
  expect reading("各100g") == "100 x 各1g"
}

test "a size or a note in words that aren't listed is read like any other, as README.md warns" {
  expect reading("18cm型") == "18 x 1cm型"
  expect reading("100g(2倍)") == "100 x 1g"
  expect reading("200g(飾り用20g)") == "200 x 1g"
}

test "anything doubtful stays whole, for an editor to weigh" {
  written = each(
    "",
    "少々",
    "200",
    "半分",
    "1/0個",
    "大さじ11/2",
    "1-1/2カップ",
    "1,5g",
    "十二枚",
    "2枚(各100g)",
    "大さじ1+小さじ1",
    "1と2個",
    "1000001g",
    "1~1000001g",
    "1~1000000と1/2g",
    "99999999999999999999g",
  )
  expect reading(written) == "1 x {written}"
}

test "a number that's in none of the usual forms is left for an editor" {
  written = each(
    "1~,500g",
    "大さじ1.1/2",
    "1.2/3カップ",
    "0,500kg",
    "大さじ2~3杯半",
    "①100g",
    "10³g",
    "½2g",
  )
  expect parse(written).count == 1 and scale(parse(written).measure) is :other
}

const pieces = [
  "1", "0", "999999", "/", "と", "~", ".", ",", "半", "分の", "三", "g", "大さじ", "(", ")", " ",
  "½",
]

test "no jumble of an amount's parts panics" (choices: List<u8>, other: Text) {
  _ = parse(choices.map(choice => pieces[Int(choice) % pieces.size]).join(""))
  _ = parse(other)
}

const words = ["1", "ビン", "ぱっく", "カップ", "大サジ", "コ", "クライ", "ほど", "位", "約", "①"]

// The desk is given both keys and measures, and takes the key of either.
test "a key is its own key, and has its measure's scale" (choices: List<u8>) {
  measure = parse(choices.map(choice => words[Int(choice) % words.size]).join("")).measure
  expect key(key(measure)) == key(measure) and scale(key(measure)) == scale(measure)
}

expect key("1ビンクライ") == key(parse("2ビンクライ").measure)
expect reading("2トレー") == "2 x 1トレー"

// The tests below write a known number in each way that a cook might, and read it back.
type Integer = Int where 0 <= it <= 1_000_000
type Digit = Int where 1 <= it <= 9
type Thousandths = Int where 0 <= it <= 999

// This is always a proper fraction: `part` / (`part` + `rest`).
data Fraction { part: Digit, rest: Digit }

table Joiner | mark: Str {
  and_word   | "と"
  dot        | "・"
  plus       | "+"
  space      | " "
}

table Dash | mark: Str {
  tilde    | "~"
  wave     | "〜"
  hyphen   | "-"
}

type Numeral =
  | plain(Integer)
  | grouped(Integer)
  | kanji(Digit)
  | decimal(Integer, Thousandths)
  | slashed(Fraction)
  | spoken(Fraction)
  | mixed(Integer, Joiner, Fraction)
  | half

fn Fraction.slashed(self) -> Text { "{@part}/{@part + @rest}" }

fn Fraction.millionths(self) -> Int { (10_000_000 * @part / (@part + @rest) + 5) / 10 }

fn Numeral.written(self) -> Text {
  match self {
    :plain(whole) => "{whole}"
    :grouped(whole) => whole.with_commas()
    :kanji(digit) => "{"一二三四五六七八九".char_list()[digit - 1]}"
    :decimal(whole, thousandths) => "{whole}.{thousandths.zero_pad(3)}"
    :slashed(fraction) => fraction.slashed()
    :spoken(fraction) => "{fraction.part + fraction.rest}分の{fraction.part}"
    :mixed(whole, joiner, fraction) => "{whole}{joiner.mark}{fraction.slashed()}"
    :half => "半"
  }
}

fn Numeral.millionths(self) -> Int {
  match self {
    :plain(whole) | :grouped(whole) => 1_000_000 * whole
    :kanji(digit) => 1_000_000 * digit
    :decimal(whole, thousandths) => 1_000_000 * whole + 1000 * thousandths
    :slashed(fraction) | :spoken(fraction) => fraction.millionths()
    :mixed(whole, _, fraction) => 1_000_000 * whole + fraction.millionths()
    :half => 500_000
  }
}

// Each measure, with the ways to write it. The number goes in place of the #.
const units = [
  ("1g", "#g #G #グラム"),
  ("1kg", "#kg #キロ #キログラム"),
  ("1ml", "#ml #mL #cc #ミリリットル"),
  ("1l", "#L #リットル"),
  ("小さじ1", "小さじ# 小さじ#杯 小匙# 小匙#杯 こさじ#"),
  ("大さじ1", "大さじ# 大さじ#杯 大匙# 大匙#杯 おおさじ#"),
  ("1合", "#合"),
  ("1カップ", "#カップ カップ# カップ#杯"),
  ("1個", "#個 #コ #ケ #ヶ #つ"),
  ("1パック", "#パック #ぱっく"),
  ("1かけ", "#かけ #カケ #片"),
  ("1切れ", "#切れ #切 #きれ"),
  ("1枚", "#枚"),
]

table Manner | prefix: Str | suffix: Str {
  exact      | ""          | ""
  about      | "約"        | ""
  kurai      | "約 "       | "くらい"
  gurai      | ""          | " ぐらい"
  kanji      | ""          | "位"
  teido      | ""          | "程度"
  hodo       | ""          | "ほど"
}

fn widened(text: Str) -> Text {
  text.chars
    .map(c => "{if c is '!'..='~' { Char.of(u32(Int(c) + 0xfee0)) else c } else { c }}")
    .join("")
}

// `millionths` is none if the number is doubtful, and then the whole phrase has to be the measure.
fn check_units(number: Str, millionths: Int?, manner: Manner, is_wide: Bool) {
  for (measure, patterns) in units {
    for pattern in patterns.words() {
      phrase = pattern.replace("#", number)
      written = "{manner.prefix}{phrase}{manner.suffix}"
      amount = parse(if is_wide { widened(written) } else { written })
      if millionths is some(exact) {
        expect amount.count.units == exact and amount.measure == measure
      } else {
        expect amount.count == 1 and amount.measure == tidy(phrase)
      }
    }
  }
}

const max_millionths = 1_000_000 * 1_000_000

test "a number keeps its value, however it's written and whatever its unit" (
  numeral: Numeral,
  manner: Manner,
  is_wide: Bool,
) {
  value = numeral.millionths()
  check_units(
    numeral.written(),
    if value <= max_millionths { value } else { none },
    manner,
    is_wide,
  )
}

test "a rising range counts as its middle unless it looks shortened, and no other does" (
  low: Numeral,
  dash: Dash,
  high: Numeral,
  manner: Manner,
  is_wide: Bool,
) {
  (from, to) = (low.millionths(), high.millionths())
  middle = (from + to + 1) / 2
  looks_shortened = (from >= 1_000_000 and to > 10 * from)
    or (low is :spoken(_) and to > 1_000_000 and to % 1_000_000 == 0)
  is_plain = from < to and to <= max_millionths and not looks_shortened
  written = "{low.written()}{dash.mark}{high.written()}"
  check_units(written, if is_plain { middle } else { none }, manner, is_wide)
}

fn is_left_whole(written: Str) -> Bool {
  parse(written) == Amount { count: 1, measure: tidy(written) }
}

// This starts from the range that the cook meant, and leaves out what its two ends share.
test "a range whose ends share their zeros or their denominator is never given a value" (
  low: Digit,
  rise: Digit,
  dash: Dash,
  manner: Manner,
  is_wide: Bool,
) {
  ends = "{low}{dash.mark}{low + rise}"
  for range in ["{ends}0", "{ends}00", "{ends},000", "1{ends}00", "{low + rise + 1}分の{ends}"] {
    check_units(range, none, manner, is_wide)
    for pattern in ["1枚(#g)", "大(#g)", "#g(1枚)", "#枚(200g)", "200g(1袋に#枚)"] {
      expect is_left_whole(pattern.replace("#", range))
    }
  }
}

test "a range is only taken for shortened above ten times, or from 分の to a whole number above 1" {
  expect reading("10〜100g") == "55 x 1g"
  expect reading("0〜10g") == "5 x 1g"
  expect reading("0.9〜10g") == "5.45 x 1g"
  expect reading("2分の1〜1個") == "0.75 x 1個"
  expect reading("2分の1〜1.5個") == "1 x 1個"
  expect reading("1/2〜2個") == "1.25 x 1個"
  expect reading(each("2〜3枚(200g)", "1,001〜2,000粒(200g)", "0.1〜20枚(200g)")) == "200 x 1g"
  expect is_left_whole(each("10〜101g", "1〜10.1g", "2分の1〜2個", "三分の一〜二カップ"))
}

test "a weight in brackets is read in place of the count outside them" (
  pieces_count: Numeral,
  grams: Integer,
) {
  counted = "{pieces_count.written()}パック"
  for written in ["{counted}({grams}g)", "{counted}（約{grams}ｇ）", "{grams}g({counted})"] {
    expect reading(written) == "{grams} x 1g"
  }
}

const notes = ["2枚", "生地用", "正味", "1/2パック", "中1個"]

// A weight, with a note on either side of a bracket.
fn with_note(grams: Int, note: Str) -> List<Text> { ["{grams}g({note})", "{note}({grams}g)"] }

fn is_weighed(written: Str) -> Bool { scale(parse(written).measure) is :grams(_) }

test "a line that has several parts is never weighed as one of them" (
  first: Integer,
  second: Integer,
) {
  (note, link) = (each(notes), each("+", "、", "と", " ", ""))
  for one in with_note(first, note) {
    expect reading(one) == "{first} x 1g"
    for other in with_note(second, note) { expect not is_weighed("{one}{link}{other}") }
  }
}

test "a weight with an extra is left whole, whatever its unit and whatever joins them" (
  numeral: Numeral,
  extra: Integer,
  manner: Manner,
  is_wide: Bool,
) {
  for unit in ["g", "G", "kg", "㎏", "グラム", "ぐらむ", "キロ", "ｷﾛｸﾞﾗﾑ"] {
    for link in ["+飾り用", "、飾り用", "と飾り用", "に加えて", " 飾り用", "×2", ""] {
      phrase = "{numeral.written()}{unit}{manner.suffix}{link}({extra}g)"
      written = "{manner.prefix}{phrase}"
      expect parse(if is_wide { widened(written) } else { written })
        == Amount { count: 1, measure: tidy(phrase) }
    }
  }
}

// With only one number, such a line could pass for a count of "少々+飾り用(1g)".
test "a weight that's added to any other amount is left whole" (grams: Integer) {
  for other in ["大さじ2", "大さじ1+1/2", "2枚", "20g", "少々", "α"] {
    for written in [
      "{other}+飾り用({grams}g)",
      "{other}、飾り用({grams}g)",
      "{other}､飾り用（{grams}ｇ）",
      "飾り用 ＋ {other}({grams}g)",
      "{other}+({grams}g)",
      "{grams}g(飾り用に+{other})",
      "{grams}g(+{other})",
    ] {
      expect is_left_whole(written)
    }
  }
}

test "a + inside a number, or a 、 or a weight inside the note, leaves a weight as it is" {
  written = each(
    "大さじ1+1/2(200g)",
    "大さじ１＋½(200g)",
    "200g(1+1/2カップ)",
    "200g(バラ、ロース)",
    "200g(100g×2)",
    "bigサイズ1枚(200g)",
  )
  expect reading(written) == "200 x 1g"
}

test "a weight that's multiplied, added to or given for each piece is left for an editor" (
  grams: Integer,
  number: Digit,
) {
  pattern = each(
    "×# x# ＊# ✕#袋 #枚× +#g ~#g 各#枚 #枚各 #枚ずつ #枚づつ #枚あたり #枚当たり #枚当り #枚につき".words()
      .list()
  )
  for written in with_note(grams, pattern.replace("#", "{number}")) {
    expect not is_weighed(written)
  }
}

// This note only says how the total is made up.
expect reading("200g(100g×2パック)") == "200 x 1g"

// Twice the number isn't twice the weight in any of these.
const sizes = [
  "#cm角", "#センチ角", "#mm角", "#ミリ角", "#cm四方", "#㎝大", "#cm幅", "#mm厚", "#センチ厚さ",
  "直径#cm", "厚さ#cm", "幅#cm", "ひとかけ(#cm角)", "#枚切り", "#枚切", "#つ切り", "#等分", "#号缶",
  "#Lサイズ",
]

// It is in these.
const lengths_and_pieces = [
  "#cm", "#センチ", "#cm分", "長さ#cm", "#枚", "角切り#個", "#個(Lサイズ)",
]

test "a number that gives a size is never multiplied out, and one that counts is" (
  number: Integer,
  manner: Manner,
) {
  for pattern in sizes[..] + lengths_and_pieces[..] {
    phrase = pattern.replace("#", "{number}")
    amount = parse("{manner.prefix}{phrase}{manner.suffix}")
    if sizes.has(pattern) {
      expect amount.count == 1 and amount.measure == tidy(phrase)
    } else {
      expect amount.count == Number(number)
    }
  }
}

// The tests above show that the usual forms are read. Those below show that nothing else is.
fn is_digits(text: Str) -> Bool { not text.is_empty() and text.bytes.all(c => c.is_digit()) }

fn is_whole(text: Str) -> Bool {
  groups = text.split(',').list()
  groups.all(group => is_digits(group))
    and groups[1..].all(group => group.size == 3)
    and (groups.size == 1 or not text.starts_with("0"))
}

fn is_pair(text: Str, mark: Str, left: fn(Str) -> Bool, right: fn(Str) -> Bool) -> Bool {
  text.cut_text(mark) is (first, some(second)) and left(first) and right(second)
}

fn is_slashed(text: Str) -> Bool { is_pair(text, "/", is_whole, is_whole) }

fn is_single(text: Str) -> Bool {
  text == "半"
    or is_whole(text)
    or is_pair(text, ".", is_whole, places => places.is_empty() or is_digits(places))
    or is_pair(text, ".", whole => whole.is_empty(), is_digits)
    or is_slashed(text)
    or is_pair(text, "分の", is_whole, is_whole)
    or is_pair(text, "と", is_whole, is_slashed)
}

fn is_usual(text: Str) -> Bool {
  is_single(text)
    or is_pair(text, "~", is_single, is_single)
    or is_pair(text, "半", is_whole, rest => rest.is_empty())
}

const number_parts = ["0", "1", "2", "500", ".", ",", "/", "分の", "と", "~", "半"]

// Returns the unusual numbers that get a value, of all that add up to `more` parts to `start`.
fn guessed(start: Str, more: Int) -> List<Text> {
  if parse("大さじ{start}").measure == "大さじ1" and not is_usual(start) { return [start] }
  if more == 0 {
    []
  } else {
    number_parts.flat_map(part => guessed("{start}{part}", more - 1))
  }
}

test "no run of digits and marks gets a value unless it's in a usual form" {
  expect guessed(each(number_parts), 4).first_items(5).is_empty()
}

test "no character but a digit adds a digit to a number" {
  var joined = ""
  for code in 0..0x20000 {
    c = Char.of(u32(code)) else continue
    if c is '0'..='9' | '０'..='９' { continue }
    (before, after) = (parse("{c}7g"), parse("7{c}g"))
    if (before.measure == "1g" and before.count != 7 and before.count != 0.7)
        or (after.measure == "1g" and not 7 <= after.count < 8) {
      joined.push_char(c)
    }
  }

  expect joined == ""
}
