// Takes the whole program through drawn changes to the dictionary, among recipes, answers and
// corrections, with measures in either kana. What it should say is worked out afresh after each,
// from the rules in README.md and NOTES.md.
import json
import server/scenarios { HostProcess, wait, write_file }
import ../samples { submission }
import ./site { launch_worker, open_questions, outbox_summaries, output_of, stop, with_site }

// Each word is an ingredient: its name, and then its spellings.
table Edition | entries: Str {
  first       | "しめじ ぶなしめじ"
  joined      | "ぶなしめじ=しめじ ケール"
  reversed    | "しめじ=ぶなしめじ 羽衣甘藍=ケール"
  moved       | "シメジ ぶなしめじ=けーる"
  all_one     | "きのこ=しめじ=ぶなしめじ=けーる=羽衣甘藍"
}

fn Edition.ingredients(self) -> List<List<Text>> {
  @entries.words().map(entry => entry.split('=').map(name => copy name))
}

fn Edition.json(self) -> Text {
  entries = @ingredients().map(names => {
    "\{\"name\":{json.quote(names[0])},\"spellings\":{json.encode(copy names[1..])}}"
  })

  "\{\"ingredients\":[{entries.join(",")}]}"
}

fn Edition.standard_name(self, name: Str) -> Text? {
  @ingredients().first_where(names => names.any(each => plain(each) == plain(name)))?.first()
}

fn plain(text: Str) -> Text {
  text
    .replace("ケール", "けーる")
    .replace("シメジ", "しめじ")
    .replace("ビ", "び")
    .replace("ン", "ん")
}

table Food | written: Str {
  shimeji  | "しめじ"
  buna     | "ぶなしめじ"
  kale     | "けーる"
}

table Unit     | written: Str {
  pack         | "パック"
  bag          | "袋"
  jar          | "びん"
  katakana_jar | "ビン"
  mixed_jar    | "ビん"
}

// A u8 picks one of the open questions, or one of the weights that have been given.
type Event = send(Food, Unit) | weigh(u8) | amend(u8) | publish(Edition)
type Events = List<Event> where it.size <= 10

data Measure { ingredient: Text, unit: Text }
data Weight { number: Int, measure: Measure, grams: Int, version: Int = 1 }
data Sent { food: Food, unit: Unit, revision: Int = 0, said: Text = "withdrawn" }

type Site {
  edition: Edition = :first,
  worker: HostProcess? = none,
  recipes: List<Sent> = [],
  weights: List<Weight> = [],
  expected: List<Text> = [],
}

fn Site.meaning(self, measure: Measure) -> Measure {
  ingredient = @edition.standard_name(measure.ingredient) else measure.ingredient
  Measure { ingredient, unit: plain(measure.unit) }
}

fn Site.measure_in(self, recipe: Sent) -> Measure {
  @meaning(Measure { ingredient: recipe.food.written, unit: recipe.unit.written })
}

fn Site.weight_of(self, measure: Measure) -> Weight? {
  @weights.filter(each => @meaning(each.measure) == measure).min_by(each => each.number)
}

fn Site.verdict(self, recipe: Sent) -> Text {
  measure = @measure_in(recipe)
  weight = @weight_of(measure) else return "withdrawn"
  var cited: List<(Int, Int)> = [(weight.number, weight.version)]
  if @edition.standard_name(recipe.food.written) is none { cited.insert(0, (1, 1)) }
  "[\"{measure.ingredient}={2 * weight.grams}\"] {cited}"
}

fn Site.listing(self, weight: Weight) -> Text {
  counted = @weight_of(@meaning(weight.measure))?.number else panic("it covers its own question")
  "{weight.number}. {weight.measure.ingredient} 「1{weight.measure.unit}」 = {weight.grams} g"
    + " (aki, version {weight.version})"
    + if counted == weight.number { "" } else { " (replaced by {counted})" }
}

fn open_measures() -> List<(Int, Measure)> {
  open_questions("aki").map(((number, question)) => {
    :measure(ingredient, measure) = question else panic("it asks how many grams a measure is")
    (number, Measure { ingredient, unit: measure.trim_prefix("1") })
  })
}

fn Site.check(edit self) {
  wait(2s)
  for at in 0..@recipes.size {
    verdict = @verdict(@recipes[at])
    if verdict == @recipes[at].said { continue }
    @recipes[at].revision += 1
    @recipes[at].said = verdict
    @expected.push("r{at}-{@recipes[at].revision} {verdict}")
  }

  expect outbox_summaries() == @expected
  expect output_of("answers").cut('\n').1
    == @weights.map(weight => @listing(weight) + "\n").join("")

  // Each measure that's still lacking is open once, and no other is.
  lacking = @recipes.map(recipe => @measure_in(recipe)).filter(each => @weight_of(each) is none)
  open = open_measures().map(((_, measure)) => @meaning(measure))
  expect Set.of(open) == Set.of(lacking) and open.size == Set.of(open).size
  expect output_of("waiting").lines().size == lacking.size
}

fn Site.stop(edit self) {
  if @worker.take() is some(process) { stop(process) }
}

fn Site.live(edit self, event: Event) {
  match event {
    :send(food, unit) => {
      write_file("site/inbox/new", submission("r{@recipes.size}-", food.written, "2{unit.written}"))
      @recipes.push(Sent { food, unit })
    }
    :weigh(pick) => {
      open = open_measures()
      if open.is_empty() { return }
      (number, measure) = open[Int(pick) % open.size]
      _ = output_of("answer aki {number} --grams {100 * number}")
      @weights.push(Weight { number, measure, grams: 100 * number })
    }
    :amend(pick) => if not @weights.is_empty() {
      edit weight = @weights[Int(pick) % @weights.size]
      weight.grams += 1
      weight.version += 1
      _ = output_of("correct aki {weight.number} --grams {weight.grams}")
    }
    :publish(edition) => {
      @stop()
      @edition = edition
      write_file("site/dictionary.json", edition.json())
      @worker = launch_worker("--per-editor 99")
    }
  }
}

fn check_renames(events: [Event]) {
  var site = Site {}

  // Answer 1 adds けーる, which the first dictionary lacks.
  site.live(:publish(:first))
  _ = output_of("on aki")
  site.live(:send(:kale, :pack))
  wait(2s)
  _ = output_of("answer aki 1 --new けーる")
  site.check()

  opening: List<Event> = [
    :send(:shimeji, :pack),
    :send(:buna, :pack),
    :weigh(1),
    :weigh(0),
    :send(:shimeji, :katakana_jar),
    :send(:shimeji, :jar),
  ]
  for event in opening + events {
    site.live(event)
    site.check()
  }

  site.stop()
}

test "whatever the dictionary calls an ingredient, its weights reach its recipes" (events: Events)
    with scenarios {
  set_time_limit(120s)
  with_site(() => check_renames(events))
}

test "weights follow an ingredient from any dictionary to any other, and back" with scenarios {
  set_time_limit(120s)
  (one, another) = (each(Edition.all), each(Edition.all))
  answers: List<Event> = [:weigh(0), :weigh(0), :amend(1)]
  with_site(() => {
    check_renames([:publish(one)] + answers + [:publish(another)] + answers + [:publish(one)])
  })
}
