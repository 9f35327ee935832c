// Takes the whole program through drawn meanings, teaching, corrections and dictionaries. What it
// should say is worked out afresh after each, from the rules in README.md and NOTES.md.
import server/scenarios { HostProcess, wait, write_file }
import ../dictionary { Weight }
import ../samples { submission }
import ./site {
  attempt, launch_worker, open_questions, outbox_summaries, output_of, stop, with_site,
}

table Edition | entries: Str {
  apart       | `{"name":"しめじ"},{"name":"ぶなしめじ"},{"name":"味噌"}`
  joined      | `{"name":"しめじ","spellings":["ぶなしめじ"]},{"name":"味噌"}`
  listed      | `{"name":"しめじ","grams":{"1袋":500}},{"name":"ぶなしめじ"},{"name":"味噌"}`
}

table Food | written: Str {
  shimeji  | "しめじ"
  buna     | "ぶなしめじ"
  miso     | "味噌"
}

table Unit | written: Str {
  bag      | "袋"
  pack     | "パック"
  box      | "箱"
  gram     | "g"
}

table Factor | written: Str | millionths: Int {
  third      | "1/3"        | 333_333
  two        | "2"          | 2_000_000
  thousand   | "1000"       | 1_000_000_000
}

type Reply = grams(u8) | unmeasurable | means(Factor, Unit) | shares(Factor, Unit)

// A u8 picks one of the open questions, or one of the answers. While the worker is stopped, an
// editor can answer a question that a shared meaning has settled.
type Event =
  | answer(u8, Reply)
  | correct(u8, Reply)
  | teach(Food, Unit, Reply)
  | publish(Edition)
  | stop

type Events = List<Event> where it.size <= 14

data Measure { food: Food, unit: Unit }
data Given { number: Int, measure: Measure, reply: Reply, version: Int = 1 }
data Sent { measure: Measure, revision: Int = 0, said: Text = "withdrawn" }
type Verdict = comes_to(Text, used: List<Given>) | asks(Unit) | stuck(followed: List<Given>)

type Site {
  edition: Edition = :apart,
  worker: HostProcess? = none,
  recipes: List<Sent> = [],
  answers: List<Given> = [],
  last_number: Int = 0,
  expected: List<Text> = [],
}

fn Reply.words(self) -> Text {
  match self {
    :grams(grams) => "--grams {Int(grams) + 1}"
    :unmeasurable => "--unmeasurable"
    :means(factor, unit) => "--means {factor.written}{unit.written}"
    :shares(factor, unit) => "--means {factor.written}{unit.written} --for-all"
  }
}

fn Site.current(self, measure: Measure) -> Measure {
  is_joined = @edition is :joined and measure.food is :buna
  if is_joined { Measure { ..measure, food: :shimeji } } else { measure }
}

fn Site.listed_grams(self, measure: Measure) -> Int? {
  if measure.unit is :gram { return 1 }
  if @edition is :listed and measure == Measure { food: :shimeji, unit: :bag } { 500 } else { none }
}

fn Site.own(self, measure: Measure) -> Given? {
  @answers.filter(given => @current(given.measure) == measure).min_by(given => given.number)
}

fn Site.shared(self, unit: Unit) -> Given? {
  @answers.first_where(given => given.measure.unit == unit and given.reply is :shares(_, _))
}

fn grams_text(millionths: Int, each: Int) -> Text {
  Weight.units((millionths * each + 5000) / 10_000).text().without_trailing_zeros()
}

fn Site.verdict(self, measure: Measure, millionths: Int, used: [Given]) -> Verdict {
  if millionths > 1_000_000 * 1_000_000 { return :stuck(copy used) }
  if @listed_grams(measure) is some(each) {
    return :comes_to(grams_text(millionths, each), copy used)
  }

  own = @own(measure)
  given = (own else @shared(measure.unit)) else return :asks(measure.unit)
  if used.has(given) { return :stuck(copy used) }
  verdict: Verdict = match given.reply {
    :grams(grams) => :comes_to(grams_text(millionths, Int(grams) + 1), used + [given])
    :unmeasurable => :comes_to("-", used + [given])
    :means(factor, unit) | :shares(factor, unit) => {
      product = (i128(millionths) * factor.millionths + 500_000) / 1_000_000
      @verdict(Measure { ..measure, unit }, Int(product), used + [given])
    }
  }

  if own is none and verdict is not :comes_to(_, _) { :asks(measure.unit) } else { verdict }
}

fn Site.leads_to(self, goal: Measure, reply: Reply, steps: Int) -> Bool {
  (:means(_, unit) | :shares(_, unit)) = reply else return false
  next = Measure { ..goal, unit }
  if next == goal { return true }
  if steps == 0 or @listed_grams(next) is not none { return false }
  @own(next) is some(given) and @leads_to(goal, given.reply, steps - 1)
}

fn Site.refuses_reply(self, given: Given) -> Bool {
  is_second = given.reply is :shares(_, _)
    and @shared(given.measure.unit) is some(first)
    and first.number != given.number
  is_second or @leads_to(@current(given.measure), given.reply, Unit.all.size)
}

// Runs the command, and says whether it was accepted.
fn Site.send(self, verb: Str, given: Given) -> Bool {
  is_refused = @refuses_reply(given)
  expect attempt("{verb} aki {given.number} {given.reply.words()}").exit_code
    == if is_refused { 1 } else { 0 }
  not is_refused
}

fn Site.teach(edit self, typed: Measure, reply: Reply) {
  measure = @current(typed)
  given = Given { number: @last_number + 1, measure, reply }
  unit = measure.unit.written
  outcome = attempt("teach ben {typed.food.written} 1{unit} {reply.words()}")
  if @listed_grams(measure) is not none or @own(measure) is not none or @refuses_reply(given) {
    expect outcome.exit_code == 1 and outcome.stdout == ""
    if @listed_grams(measure) is none and @own(measure) is some(earlier) {
      expect outcome.stderr.contains("answer {earlier.number} ")
    }

    return
  }

  expect outcome.exit_code == 0
  expect outcome.stdout.starts_with("{given.number}. {measure.food.written} 「1{unit}」 = ")
  expect output_of("answers").ends_with(outcome.stdout)
  expect open_measures().all(question => question.1 != measure)
  @answers.push(given)
  @last_number += 1
}

fn open_measures() -> List<(Int, Measure)> {
  open_questions("aki").map(((number, question)) => {
    :measure(name, measure) = question else panic("it's about a measure")
    food = Food.all.first_where(each => each.written == name) else panic("it's a food")
    unit = Unit.all.first_where(each => measure == "1{each.written}") else panic("it's a unit")
    (number, Measure { food, unit })
  })
}

fn Site.check(edit self) {
  if @worker is none { return }
  wait(1s)
  var waiting = List<Text>(), asked = Set<Measure>()
  for at in 0..@recipes.size {
    measure = @current(@recipes[at].measure)
    name = measure.food.written
    var said = "withdrawn"
    match @verdict(measure, 2_000_000, []) {
      :comes_to(grams, used) => {
        said = "[\"{name}={grams}\"] {used.map(given => (given.number, given.version)).sorted()}"
      }
      :asks(unit) => {
        asked.add(Measure { ..measure, unit })
        waiting.push("r{at}-: {name} 「1{unit.written}」 (with aki)")
      }
      :stuck(followed) => {
        numbers = followed.map(given => given.number).sorted().map(number => "{number}").join(", ")
        waiting.push("r{at}-: {name} 「1{measure.unit.written}」 (check answers {numbers})")
      }
    }

    if said == @recipes[at].said { continue }
    @recipes[at].revision += 1
    @recipes[at].said = said
    @expected.push("r{at}-{@recipes[at].revision} {said}")
  }

  expect outbox_summaries() == @expected
  expect output_of("waiting").lines().map(line => copy line) == waiting
  open = open_measures()
  expect Set.of(open.map(question => question.1)) == asked and open.size == asked.size
  for (number, _) in open { @last_number = max(@last_number, number) }
}

fn Site.live(edit self, event: Event) {
  match event {
    :answer(pick, reply) => {
      open = open_measures()
      if open.is_empty() { return }
      (number, measure) = open[Int(pick) % open.size]
      given = Given { number, measure, reply }
      if @send("answer", given) { @answers.push(given) }
    }
    :correct(pick, reply) => if not @answers.is_empty() {
      at = Int(pick) % @answers.size
      given = Given { ..@answers[at], reply, version: @answers[at].version + 1 }
      if @send("correct", given) and reply != @answers[at].reply { @answers[at] = given }
    }
    :teach(food, unit, reply) => @teach(Measure { food, unit }, reply)
    :publish(edition) => {
      @live(:stop)
      @edition = edition
      write_file("site/dictionary.json", "\{\"ingredients\":[{edition.entries}]}")
      @worker = launch_worker("--per-editor 99")
    }
    :stop => if @worker.take() is some(process) { stop(process) }
  }
}

// There's a recipe for two of each unit of each food, and the questions start in that order.
fn check_meanings(events: [Event]) {
  var site = Site {}, batch = ""
  for food in Food.all {
    for unit in [Unit.bag, Unit.pack, Unit.box] {
      batch.add(submission("r{site.recipes.size}-", food.written, "2{unit.written}"))
      site.recipes.push(Sent { measure: Measure { food, unit } })
    }
  }

  write_file("site/state/accepted/00000001.jsonl", batch)
  _ = output_of("on aki")
  for event in [Event.publish(:apart)] + events + [Event.publish(:joined), Event.publish(:listed)] {
    site.live(event)
    site.check()
  }

  site.live(:stop)
}

test "through drawn meanings, teaching and corrections, the notices and questions are the model's" (
  opening: [(u8, Reply); 6],
  events: Events,
) with scenarios {
  set_time_limit(120s)
  answers = opening.map(((pick, reply)) => Event.answer(pick, reply))
  with_site(() => check_meanings(answers + events))
}

test "a taught answer comes before a shared meaning, and follows its ingredient" with scenarios {
  set_time_limit(120s)
  reply: Reply = each(:grams(9), :means(:two, :box), :shares(:third, :gram))
  with_site(() => check_meanings([
    :teach(:miso, :bag, :shares(:thousand, :gram)),
    :teach(:buna, :bag, reply),
    :stop,
    :teach(:shimeji, :pack, reply),
    :teach(:shimeji, :box, :means(:two, :pack)),
    :publish(:joined),
    :teach(:buna, :box, :grams(4)),
    :teach(:shimeji, :bag, :grams(4)),
    :correct(1, :grams(19)),
  ]))
}

test "an own answer that's given after a shared meaning comes first, and may close a circle"
    with scenarios {
  set_time_limit(120s)
  late: Reply = each(:grams(9), :means(:third, :bag), :shares(:thousand, :box))
  with_site(() => check_meanings([
    :stop,
    :answer(0, :shares(:two, :pack)),
    :answer(3, late),
    :answer(5, :grams(99)),
    :publish(:apart),
    :answer(0, :means(:thousand, :box)),
    :correct(2, :shares(:thousand, :gram)),
    :stop,
    :correct(0, :shares(:third, :gram)),
    :answer(0, :unmeasurable),
  ]))
}
