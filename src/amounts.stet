// Reads an amount as a cook writes it, such as "大さじ1と1/2" or "2〜3枚".
import scan { Scanner }
import unicode
import ./spelling

// This limit, and the one on Grams, keep any weight from overflowing.
pub type Count = Number where 0 <= it <= 1_000_000
pub type Number = Decimal(6)
type Whole = Int where 0 <= it <= 1_000_000

// A measure is written as one of it would be: "大さじ1", "1パック" or "少々".
pub data Amount { count: Count, measure: Text }

// Returns `count` of this amount, or none if that comes to more than a million of its measure.
pub fn Amount.times(self, count: Count) -> Amount? {
  // The product is kept to the nearest millionth, with a half going up.
  spec units = (@count.units * count.units + 500_000) / 1_000_000
  claim (result is none) == (units > 1_000_000 * 1_000_000)
  claim if result is some(total) { total.count.units == units and total.measure == @measure }
  claim never panics

  each: Number = @count
  total = each.mul_div(count.units, 1_000_000, :half_up) else panic("both are at most a million")
  Amount { count: try Count.of(total), measure: @measure }
}

// The measures whose size is the same for every ingredient.
pub type Scale = grams(Multiple) | milliliters(Multiple) | other
pub type Multiple = Int where 1 <= it <= 1000

pub table scale(measure: Str) -> Scale {
  "1g"      => :grams(1)
  "1kg"     => :grams(1000)
  "1ml"     => :milliliters(1)
  "小さじ1" => :milliliters(5)
  "大さじ1" => :milliliters(15)
  "1合"     => :milliliters(180)
  "1カップ" => :milliliters(200)
  "1l"      => :milliliters(1000)
  else      => :other
}

// Every volume is asked about as a tablespoon, so one answer also covers teaspoons and cups.
pub const tablespoon = "大さじ1"
pub const tablespoon_milliliters = 15

// Each way to write a unit of weight, in hiragana, with its standard measure.
const weight_units = [
  ("g", "1g"),
  ("ぐらむ", "1g"),
  ("kg", "1kg"),
  ("きろ", "1kg"),
  ("きろぐらむ", "1kg"),
]

fn standard_weight(in_hiragana: Str) -> Str? {
  unit = try in_hiragana.strip_prefix("1")
  weight_units.first_where(((written, _)) => written == unit)?.1
}

// "大1" isn't here, since it's a tablespoon of sugar but one large onion.
table standard_measure(in_hiragana: Str) -> Str? {
  "1cc" or "1みりりっとる"              => "1ml"
  "1りっとる"                           => "1l"
  "小さじ1" or "小さじ1杯" or "小匙1" or "小匙1杯" or "こさじ1" => "小さじ1"
  "大さじ1" or "大さじ1杯" or "大匙1" or "大匙1杯" or "おおさじ1" => "大さじ1"
  "1かっぷ" or "かっぷ1" or "かっぷ1杯" => "1カップ"
  "1こ" or "1け" or "1ゖ" or "1つ"      => "1個"
  "1ぱっく"                             => "1パック"
  "1かけ" or "1片"                      => "1かけ"
  "1切" or "1きれ"                      => "1切れ"
  else                                  => standard_weight(in_hiragana)
}

// Two measures are the same if their keys are, which ignores the choice of kana. A standard measure
// is its own key. Hedges are dropped here too, since older desks have measures such as
// "1ビンクライ".
pub fn key(measure: Str) -> Text {
  claim never panics
  claim terminates

  if scale(measure) is not :other { return measure }
  folded = spelling.hiragana(measure)
  bare = without_hedges(folded)
  standard_measure(bare) else bare
}

const hedges = ["くらい", "ぐらい", "位", "程度", "ほど"]

fn without_hedges(in_hiragana: Str) -> Str {
  var bare = in_hiragana
  while hedges.first_where(hedge => bare.ends_with(hedge)) is some(last) {
    decreases bare.size

    bare = bare.trim_suffix(last)
  }

  bare
}

const digits = ascii_set("0123456789")
const kanji_digits = ["一", "二", "三", "四", "五", "六", "七", "八", "九"]

// An amount that isn't plainly one number and a unit is never guessed at. The whole phrase becomes
// a measure of its own, which an editor can weigh.
pub fn parse(written: Str) -> Amount {
  if written.chars.any(c => passes_for_digit(c)) { return whole_phrase(unicode.trim(written)) }

  text = tidy(written)
  noted = find_noted_weight(text) else return parse_plain(text)
  match noted.effect(text) {
    :keeps_weight => noted.weight
    :scales_weight => parse_plain(text)
    :casts_doubt => whole_phrase(bare_phrase(text).0)
  }
}

fn whole_phrase(phrase: Str) -> Amount { Amount { count: 1, measure: phrase } }

// A weight with one note, as in "2パック(400g)" or "400g(2パック)".
data NotedWeight { weight: Amount, note: Str, is_in_brackets: Bool }

// If both sides of the bracket are weights, the one outside is taken for the note.
fn find_noted_weight(text: Str) -> NotedWeight? {
  (outside, some(inside)) = (try text.strip_suffix(")")).cut('(') else return none
  if inside.contains(")") { return none }
  if parse_weight(inside) is some(weight) {
    return NotedWeight { weight, note: outside, is_in_brackets: true }
  }

  NotedWeight { weight: try parse_weight(outside), note: inside, is_in_brackets: false }
}

fn parse_weight(text: Str) -> Amount? {
  amount = parse_plain(text)
  if scale(amount.measure) is :grams(_) { amount } else { none }
}

// What a note does to the weight beside it. Unless it keeps the weight, an editor is asked.
type Effect =
  // The weight is the whole line's, as in "200g(バラ)".
  | keeps_weight
  // The line is some multiple of the weight, so the note is read as part of the unit. "200g(各)" is
  // 200 of "1g(各)", and one answer about that covers "300g(各)" too.
  | scales_weight
  // The line may have more than the weight, as in "200g(+α)", or has a shortened range. No answer
  // could carry over to another number, so it's a whole phrase.
  | casts_doubt

// `text` is the whole amount.
fn NotedWeight.effect(self, text: Str) -> Effect {
  folded = spelling.hiragana(@note)

  // In "200g、飾り用(20g)", the weight in brackets is only that of an extra.
  may_be_extra = @is_in_brackets and (@note.contains("、") or has_weight(folded))
  if may_be_extra or has_sum(text) or has_shortened_range(@note) { return :casts_doubt }
  if is_scaling(folded) { :scales_weight } else { :keeps_weight }
}

// A + between two digits is part of a number, as in "1+1/2".
fn has_sum(text: Str) -> Bool {
  for at, byte in text.bytes {
    if byte == '+' and not (is_digit_at(text, at - 1) and is_digit_at(text, at + 1)) { return true }
  }

  false
}

fn is_digit_at(text: Str, at: Int) -> Bool { text.get(at) is some(byte) and byte.is_digit() }

fn has_weight(in_hiragana: Str) -> Bool {
  for (at, c) in unicode.char_indices(in_hiragana) {
    rest = in_hiragana[at + c.utf8_size()..]
    if is_numeral(c) and weight_units.any(((unit, _)) => rest.starts_with(unit)) { return true }
  }

  false
}

const operators = ["×", "✕", "✖", "x", "*", "~"]
const words_for_each = ["各", "ずつ", "づつ", "あたり", "当たり", "当り", "につき"]

// A × inside a note, as in "200g(100g×2)", only says how the total is made up.
fn is_scaling(note: Str) -> Bool {
  operators.any(operator => note.starts_with(operator) or note.ends_with(operator))
    or words_for_each.any(word => note.contains(word))
}

// NFKC turns marks such as ① and ³ into digits, which would join the number beside them.
fn passes_for_digit(c: Char) -> Bool {
  // These ranges have the real digits, and nearly all else that cooks write. NFKC is slow.
  if c is ' '..='~' | '！'..='～' | 'ぁ'..='ヿ' | '一'..='龥' or is_fraction(c) { return false }
  unicode.nfkc("{c}").find_in(digits) is not none
}

fn is_fraction(c: Char) -> Bool { c is '¼'..='¾' | '⅐'..='⅞' }

fn tidy(written: Str) -> Text {
  // NFKC alone would turn "1½" into "11/2", and dropping spaces would do the same to "1 1/2".
  var spaced = ""
  for c in written.chars {
    if is_fraction(c) { spaced.add(" {c} ") } else { spaced.push_char(c) }
  }

  var text = ""
  for word in unicode.words(unicode.lower(unicode.nfkc(spaced))) {
    if text.bytes.last() is some(last) and last.is_digit() and word[0].is_digit() { text.add("と") }
    text.add(spelling.without_spaces(word))
  }

  text.replace("\u{2044}", "/").replace("〜", "~")
}

fn parse_plain(text: Str) -> Amount {
  (phrase, folded) = bare_phrase(text)
  parse_counted(phrase, folded) else whole_phrase(phrase)
}

// Returns the text without its words for "about", and then in hiragana from the same place on.
fn bare_phrase(text: Str) -> (Str, Text) {
  written = text.trim_prefix("約")
  folded = spelling.hiragana(written)
  (written.first_bytes(without_hedges(folded).size), folded)
}

// `folded` has the phrase in hiragana, with each character at the same offset.
fn parse_counted(phrase: Str, folded: Str) -> Amount? {
  var scanner = scan.new(phrase)
  before = scanner.eat_chars_while(c => not is_numeral(c))
  start = scanner.offset()
  :value(value) = try read_range(edit scanner) else return none
  var count = value
  number = scanner.text_since(start)
  after = scanner.eat_chars_while(c => not is_numeral(c))
  if is_whole_number(number) and scanner.eat("半") { count += 0.5 }
  if not scanner.is_at_end() { return none }

  // A bare "200" could be grams or pieces.
  if before.is_empty() and after.is_empty() { return none }
  (prefix, suffix) = (folded[..start], folded[start + number.size..][..after.size])
  if is_size(prefix, suffix) { return none }

  Amount {
    count: try Count.of(count),
    measure: standard_measure("{prefix}1{suffix}") else "{before}1{after}",
  }
}

const lengths = ["cm", "mm", "せんち", "みり"]

// Says whether the number between these gives a size. "10cm角" isn't ten of "1cm角". Both are in
// hiragana.
fn is_size(before: Str, after: Str) -> Bool {
  for length in lengths {
    shape = after.strip_prefix(length) else continue
    return ["角", "四方", "大", "幅", "厚"].any(word => shape.starts_with(word))
      or ["直径", "幅", "厚さ"].any(word => before.ends_with(word))
  }

  ["枚切", "つ切", "等分", "号", "lさいず"].any(word => after.starts_with(word))
}

fn is_numeral(c: Char) -> Bool { "0123456789.一二三四五六七八九十百千半".chars.has(c) }

// Cooks leave out what a range's ends share: "2~300" is 200 to 300, and "3分の1~2" is 1/3 to 2/3.
type Figure = value(Number) | shortened_range

// A range counts as its middle.
fn read_range(edit scanner: Scanner) -> Figure? {
  claim scanner.remaining() <= (old scanner).remaining()

  start = scanner.offset()
  low: Number = try read_fraction(edit scanner)
  if not scanner.eat("~") and not scanner.eat("-") { return :value(low) }
  has_denominator_first = scanner.text_since(start).contains("分の")
  high: Number = try read_fraction(edit scanner)
  if low >= 1 and high > low * 10 { return :shortened_range }
  if has_denominator_first and high > 1 and high.round(0, :half_up) == high {
    return :shortened_range
  }

  if low < high { :value((low + high).div(2, :half_up)) } else { none }
}

fn has_shortened_range(note: Str) -> Bool {
  var scanner = scan.new(note)
  while not scanner.is_at_end() {
    decreases scanner.remaining()

    if read_range(edit scanner) is some(:shortened_range) { return true }
    _ = scanner.next() else break
  }

  false
}

// Only whole numbers make up a fraction, since "1.1/2" is how some cooks write 1と1/2.
fn read_fraction(edit scanner: Scanner) -> Count? {
  if scanner.eat("半分") or scanner.eat("半") { return 0.5 }
  if scanner.eat(".") { return read_decimal("", edit scanner) }
  first = try read_whole(edit scanner)
  if scanner.eat(".") { return read_decimal("{first}", edit scanner) }
  if scanner.eat("/") { return proper_fraction(first, try read_whole(edit scanner)) }
  if scanner.eat("分の") { return proper_fraction(try read_whole(edit scanner), first) }
  if not scanner.eat("と") and not scanner.eat("・") and not scanner.eat("+") {
    return Count.of(Number(first))
  }

  numerator = try read_whole(edit scanner)
  if not scanner.eat("/") { return none }
  Count.of(Number(first) + try proper_fraction(numerator, try read_whole(edit scanner)))
}

// "11/2" is likelier to be a slip for 1と1/2 than to mean five and a half.
fn proper_fraction(numerator: Whole, denominator: Whole) -> Count? {
  // Every proper fraction is read, to the nearest millionth, and nothing else is.
  claim (result is not none) == (numerator < denominator)
  claim if result is some(value) {
    2 * (value.units * denominator - 1_000_000 * numerator).abs() <= denominator
  }

  if numerator >= denominator { return none }
  Number.from_ratio(numerator, denominator, :half_up)
}

fn read_decimal(before_point: Str, edit scanner: Scanner) -> Count? {
  Count.of(try Number.read("{before_point}.{scanner.eat_while(digits)}"))
}

fn read_whole(edit scanner: Scanner) -> Whole? {
  for index, kanji in kanji_digits {
    if scanner.eat(kanji) { return index + 1 }
  }

  var number = copy scanner.eat_while(digits)
  if number.is_empty() { return none }
  while scanner.eat(",") {
    thousands = scanner.eat_while(digits)

    // The comma in "0,500" is a decimal point.
    if thousands.size != 3 or number.starts_with("0") { return none }
    number.add(thousands)
  }

  Whole.of(try number.to_int())
}

fn is_whole_number(text: Str) -> Bool {
  var scanner = scan.new(text)
  read_whole(edit scanner) is not none and scanner.is_at_end()
}
