// The supplied dictionary: standard ingredients, their spellings, and what their measures weigh.
import json { Json }
import system
import ./amounts
import ./spelling

pub type Weight = Decimal(2)

// What one of a measure weighs.
pub type Grams = Weight where 0 < it <= 1_000_000

data Source is Json { ingredients: List<Entry>, unmeasurable: List<Text> = [] }
data Entry { name: Text, spellings: List<Text> = [], grams: Map<Text, Grams> = Map() }

// Measures are filed by `amounts.key`.
pub type Dictionary {
  names_by_key: Map<Text, Text> = Map(),
  measures_by_name: Map<Text, Map<Text, Grams>> = Map(),
  unmeasurable: Set<Text> = Set(),
}

pub data Invalid { reason: Text }

pub Invalid is Shown {
  fn text(self) -> LogLine { "dictionary.json: {system.unquoted_line(@reason)}" }
}

pub fn Dictionary.parse(text: [u8]) -> Dictionary {
  source = json.decode_strict<Source>(text) catch e { fail Invalid { reason: "{e}" } }
  var dictionary = Dictionary {}
  for written in source.unmeasurable {
    dictionary.unmeasurable.add(amounts.key(parse_measure(written)))
  }

  for entry in source.ingredients { dictionary.add(entry) }
  dictionary
}

fn Dictionary.add(edit self, entry: Entry) {
  if @measures_by_name.has(entry.name) { fail Invalid { reason: "{entry.name} is listed twice" } }
  for written in [entry.name] + entry.spellings {
    key = spelling.key(written)
    if key.is_empty() { fail Invalid { reason: "a name or a spelling is blank" } }
    owner = @names_by_key.get_or_insert(key, entry.name)
    if owner != entry.name {
      fail Invalid { reason: "{written} means both {owner} and {entry.name}" }
    }
  }

  var measures = Map<Text, Grams>()
  for written, grams in entry.grams {
    measure = parse_measure(written)
    if measures.get_or_insert(amounts.key(measure), grams) != grams {
      fail Invalid { reason: "{entry.name} lists {measure} twice, with different weights" }
    }
  }

  @measures_by_name[entry.name] = measures
}

fn parse_measure(written: Str) -> Text {
  amount = amounts.parse(written)
  if amount.count != 1 {
    fail Invalid { reason: "list {amount.measure}, and not {written}" }
  }

  amount.measure
}

// `key` comes from `spelling.key`.
pub fn Dictionary.standard_name(self, key: Str) -> Text? { @names_by_key.get(key) }

// Returns what an ingredient that was named earlier is called now. One that editors added keeps its
// name until the dictionary lists it.
pub fn Dictionary.current_name(self, name: Str) -> Text {
  @standard_name(spelling.key(name)) else name
}

pub fn Dictionary.is_unmeasurable(self, measure: Str) -> Bool {
  @unmeasurable.has(amounts.key(measure))
}

pub fn Dictionary.grams(self, ingredient: Str, measure: Str) -> Grams? {
  (try @measures_by_name.get(ingredient)).get(amounts.key(measure))
}

pub data Density { grams: Grams, milliliters: amounts.Multiple }

// This comes from the first spoon, cup or other volume that's listed for the ingredient.
pub fn Dictionary.density(self, ingredient: Str) -> Density? {
  for measure, grams in try @measures_by_name.get(ingredient) {
    if amounts.scale(measure) is :milliliters(milliliters) { return Density { grams, milliliters } }
  }

  none
}
