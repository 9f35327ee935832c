// Turns one line of a recipe into a standard ingredient and a weight, or else into a question.
// The dictionary is tried first, and the editors' answers only where it's silent.
part ways

import json { Json }
import ./amounts { Amount, Count, Multiple, tablespoon, tablespoon_milliliters }
import ./dictionary { Dictionary, Grams, Weight }
import ./questions { InForce, Meaning, Question }
import ./spelling

// A line as the cook wrote it.
pub data Line { name: Text, amount: Text }

pub type Resolved = weighed(Weighed) | unmeasurable(Unmeasurable)
pub data Weighed { name: Text, amount: Text, ingredient: Text, grams: Weight }
pub data Unmeasurable { name: Text, amount: Text, ingredient: Text? }
pub Resolved is Json { tag = :member("status") }

// `consulted` has each question that the outcome depends on, whether or not it has been answered.
// A reading has questions by their keys.
pub data Reading { outcome: Outcome, consulted: List<Question> }

// A line is stuck if its ingredient's own answers lead round a circle, or to too high a count.
pub type Outcome = resolved(Resolved) | unknown(Question) | stuck(ingredient: Text)

spec fn agree_on(questions: [Question], first: InForce, second: InForce) -> Bool {
  every question in questions { first.agrees_with(second, question) }
}

// The line reads this way under `answers`, whatever becomes of those that it didn't consult.
pub spec fn reads_as(
  line: Line,
  reading: Reading,
  dictionary: Dictionary,
  answers: InForce,
) -> Bool {
  every others: InForce {
    if agree_on(reading.consulted, answers, others) {
      if resolve(line, dictionary, others) returns fresh { reading == fresh }
    }
  }
}

// `weight` is count * hundredths / per, to the nearest hundredth of a gram. A half rounds up.
spec fn is_rounded(weight: Weight, count: Count, hundredths: Int, per: Int) -> Bool {
  exact = count.units * hundredths
  step = 1_000_000 * per
  (2 * weight.units - 1) * step <= 2 * exact < (2 * weight.units + 1) * step
}

// The weight comes from the first of these that applies: a measure in grams, the ingredient's own
// measure, its first listed volume, and an editor's answer.
spec fn is_weight_of(
  line: Weighed,
  amount: Amount,
  dictionary: Dictionary,
  answers: InForce,
) -> Bool {
  scale = amounts.scale(amount.measure)
  if scale is :grams(size) { return is_rounded(line.grams, amount.count, 100 * size, 1) }
  if dictionary.grams(line.ingredient, amount.measure) is some(each) {
    return is_rounded(line.grams, amount.count, each.units, 1)
  }

  if scale is :milliliters(size) {
    if dictionary.density(line.ingredient) is some(listed) {
      return is_rounded(line.grams, amount.count, listed.grams.units * size, listed.milliliters)
    }

    return answers.get(:measure(line.ingredient, "大さじ1"))?.ruling is some(:grams(spoonful))
      and is_rounded(line.grams, amount.count, spoonful.units * size, 15)
  }

  answers.get(:measure(line.ingredient, amounts.key(amount.measure)))?.ruling is some(:grams(each))
    and is_rounded(line.grams, amount.count, each.units, 1)
}

// What the cook's amount comes to by the meanings among these questions' answers, taken in order.
spec fn meant(written: Amount, consulted: [Question], answers: InForce) -> Amount? {
  question = consulted.last() else return written
  amount = try meant(written, consulted[..consulted.size - 1], answers)
  some(:means(meaning)) = answers.get(question)?.ruling else return amount
  meaning.times(amount.count)
}

// A line waits only for a question that has no answer of its own, and gets past one only by a
// shared meaning that resolves it.
spec fn stops_rightly(reading: Reading, answers: InForce) -> Bool {
  match reading.outcome {
    :unknown(question) => reading.consulted.has(question) and not answers.own.has(question)
    :resolved(_) => every question in reading.consulted { answers.get(question) is not none }
    :stuck(_) => every question in reading.consulted { answers.own.has(question) }
  }
}

pub fn read_line(line: Line, dictionary: Dictionary, answers: InForce) -> Reading {
  // No answer or correction can change a line that didn't consult it.
  claim reads_as(line, result, dictionary, answers)

  claim stops_rightly(result, answers)

  // A line is unmeasurable only if the dictionary or an editor says so.
  claim if result.outcome is :resolved(:unmeasurable(_)) {
    (meant(amounts.parse(line.amount), result.consulted, answers) is some(amount)
        and dictionary.is_unmeasurable(amount.measure))
      or any question in result.consulted { answers.get(question)?.ruling == :unmeasurable }
  }

  // A resolved line is the cook's own, and a weight is its count times what its measure weighs.
  claim match result.outcome {
    :resolved(:weighed(weighed)) => weighed.name == line.name
      and weighed.amount == line.amount
      and meant(amounts.parse(line.amount), result.consulted, answers) is some(amount)
      and is_weight_of(weighed, amount, dictionary, answers)
    :resolved(:unmeasurable(marked)) => marked.name == line.name and marked.amount == line.amount
    :unknown(_) | :stuck(_) => true
  }

  prove every others: InForce {
    if resolve(line, dictionary, answers) returns first
        and agree_on(first.consulted, answers, others) {
      if resolve(line, dictionary, others) returns fresh { first == fresh }
    }
  } by {
    resolves_alike(line, dictionary, answers, others)
  }

  reading = resolve(line, dictionary, answers)
  proof if reading.consulted.first() is some(name)
      and answers.get(name)?.ruling is some(:ingredient(_))
      and amounts.parse(line.amount) returns written {
    skips_name(written, reading.consulted, answers)
  }

  reading
}

// The reading consulted this question, and the two agree on every other one that it did.
spec fn differ_at(question: Question, reading: Reading, first: InForce, second: InForce) -> Bool {
  reading.consulted.has(question)
    and every other in reading.consulted { other == question or first.agrees_with(second, other) }
}

// The line waits for this question, or for one on the way that only a shared meaning got it past.
spec fn Reading.waits_at(self, question: Question, answers: InForce) -> Bool {
  @consulted.last() == question
    and @outcome is :unknown(asked)
    and (asked == question or not answers.own.has(asked))
}

// A line consults no answer idly: without that one answer, it would be waiting for it.
pub proof fn needs_what_it_consults(
  line: Line,
  dictionary: Dictionary,
  answers: InForce,
  question: Question,
  fewer: InForce,
) {
  require fewer.get(question) is none
  claim if resolve(line, dictionary, answers) returns reading
      and differ_at(question, reading, answers, fewer) {
    if resolve(line, dictionary, fewer) returns without { without.waits_at(question, answers) }
  }

  prove every ingredient: Text {
    if weigh(line, ingredient, dictionary, answers) returns reading
        and differ_at(question, reading, answers, fewer) {
      if weigh(line, ingredient, dictionary, fewer) returns without {
        without.waits_at(question, answers)
      }
    }
  } by {
    stops_short(line, ingredient, dictionary, answers, question, fewer)
  }
}

// This is apart from `read_line` so that its first claim can compare two calls.
fn resolve(line: Line, dictionary: Dictionary, answers: InForce) -> Reading {
  key = spelling.key(line.name)
  if dictionary.standard_name(key) is some(ingredient) {
    return weigh(line, ingredient, dictionary, answers)
  }

  question = Question.name(key)
  answer = answers.own.get(question) else return unanswered(question)
  match answer.ruling {
    :ingredient(named) => {
      reading = weigh(line, dictionary.current_name(named), dictionary, answers)
      Reading { outcome: reading.outcome, consulted: [question] + reading.consulted }
    }
    :unmeasurable => Reading { outcome: line.unmeasurable(none), consulted: [question] }
    :grams(_) | :means(_) => panic("the desk refuses an amount as the answer to a name")
  }
}

// Follows meanings from the cook's amount until it comes to one that's weighed or unmeasurable.
fn weigh(line: Line, ingredient: Str, dictionary: Dictionary, answers: InForce) -> Reading {
  spec walk = Walk { line, ingredient, written: amounts.parse(line.amount), dictionary, answers }
  claim amounts.parse(line.amount) returns _

  // It takes each step that it can and no other, and its outcome is decided by where it stops.
  claim walk.passes(result.consulted)
  claim walk.ends(result.consulted)
  claim walk.gives(result.consulted, result.outcome)

  claim stops_rightly(result, answers)

  // A line is only resolved by coming to a weight or to unmeasurable, so never by a circle.
  claim if result.outcome is :resolved(resolved) {
    meant(walk.written, result.consulted, answers) is some(amount) and match resolved {
      :weighed(weighed) => is_weight_of(weighed, amount, dictionary, answers)
      :unmeasurable(_) => dictionary.is_unmeasurable(amount.measure)
        or any question in result.consulted { answers.get(question)?.ruling == :unmeasurable }
    }
  }

  // No circle of meanings keeps it going.
  claim terminates

  var amount = amounts.parse(line.amount), consulted = List<Question>()
  loop {
    invariant walk.passes(consulted)
    invariant walk.arrives(consulted) == amount
    invariant every question in consulted { answers.get(question) is not none }
    decreases walk.unused(consulted)

    if known_weight(ingredient, amount, dictionary) is some(grams) {
      return Reading { outcome: line.weighed(ingredient, grams), consulted }
    }

    if dictionary.is_unmeasurable(amount.measure) {
      return Reading { outcome: line.unmeasurable(ingredient), consulted }
    }

    question = Question.about(ingredient, amount.measure)
    if consulted.has(question) { break }
    answer = answers.get(question)
    proof if answer is not none { uses_one_up(walk, consulted, question) }
    consulted.push(question)
    match (answer else break).ruling {
      :means(meaning) => amount = meaning.times(amount.count) else break
      :grams(each) => {
        return Reading { outcome: line.weighed(ingredient, ruled_weight(amount, each)), consulted }
      }
      :unmeasurable => return Reading { outcome: line.unmeasurable(ingredient), consulted }
      :ingredient(_) => panic("the desk refuses a name as the answer to a measure")
    }
  }

  Reading { outcome: dead_end(ingredient, consulted, answers), consulted }
}

// A shared meaning that leads nowhere isn't used, so the line waits at the first one that it tried.
fn dead_end(ingredient: Str, consulted: [Question], answers: InForce) -> Outcome {
  open =
    consulted.first_where(question => not answers.own.has(question)) else return :stuck(ingredient)
  :unknown(open)
}

// Says whether a meaning leads back to the question that it answers, whatever the counts. As for a
// line, the way ends at a measure that the dictionary has.
pub fn leads_back(
  start: Question,
  meaning: Meaning,
  dictionary: Dictionary,
  answers: InForce,
) -> Bool {
  :measure(ingredient, _) = start else return false
  var amount = meaning.amount(), passed = Set<Question>()
  loop {
    question = Question.about(ingredient, amount.measure)
    if question == start { return true }
    if needs_no_answer(ingredient, amount, dictionary) or not passed.add(question) { return false }

    some(:means(next)) = answers.own.get(question)?.ruling else return false
    amount = next.amount()
  }
}

// The amount is a weight, or the dictionary weighs it or calls it unmeasurable.
pub fn needs_no_answer(ingredient: Str, amount: Amount, dictionary: Dictionary) -> Bool {
  known_weight(ingredient, amount, dictionary) is not none
    or dictionary.is_unmeasurable(amount.measure)
}

// `each` is an editor's answer to the question about this amount's measure.
fn ruled_weight(amount: Amount, each: Grams) -> Weight {
  :milliliters(size) = amounts.scale(amount.measure) else return times(each, amount.count)
  times(each, amount.count, size, tablespoon_milliliters)
}

fn known_weight(ingredient: Str, amount: Amount, dictionary: Dictionary) -> Weight? {
  scale = amounts.scale(amount.measure)
  if scale is :grams(size) { return times(1, amount.count, size) }
  if dictionary.grams(ingredient, amount.measure) is some(each) { return times(each, amount.count) }

  :milliliters(size) = scale else return none
  density = try dictionary.density(ingredient)
  times(density.grams, amount.count, size, density.milliliters)
}

// Returns grams * count * size / per, rounded once.
fn times(grams: Grams, count: Count, size: Multiple = 1, per: Multiple = 1) -> Weight {
  claim is_rounded(result, count, grams.units * size, per)

  // No amount, however large, overflows or weighs less than nothing.
  claim never panics
  claim result >= 0

  one: Count = 1
  weight: Weight = grams
  weight.mul_div(count.units * size, one.units * per, :half_up)
    else panic("the ranges of Grams and Count keep a weight in range")
}

// What a line lacks, in the kana of the line or of the meaning that led it there. `count` is how
// many of the measure it has, unless it's asked about as a name or as a tablespoon.
pub data Need { question: Question, count: Count? }

// `reading` is the line's own, and has to be waiting for an answer.
pub fn Line.need(self, reading: Reading, answers: InForce) -> Need {
  :unknown(question) = reading.outcome else panic("the line is waiting")
  :measure(ingredient, key) = question else return Need { question, count: none }
  if key == tablespoon { return Need { question, count: none } }

  var amount = amounts.parse(@amount)
  for passed in reading.consulted {
    if passed == question { break }
    if answers.own[passed].ruling is :means(meaning) {
      amount = meaning.times(amount.count) else panic("the line got past this meaning")
    }
  }

  Need { question: :measure(ingredient, amount.measure), count: amount.count }
}

fn unanswered(question: Question) -> Reading {
  Reading { outcome: :unknown(question), consulted: [question] }
}

fn Line.weighed(self, ingredient: Str, grams: Weight) -> Outcome {
  :resolved(:weighed(Weighed { name: @name, amount: @amount, ingredient, grams }))
}

fn Line.unmeasurable(self, ingredient: Str?) -> Outcome {
  :resolved(:unmeasurable(Unmeasurable { name: @name, amount: @amount, ingredient }))
}
