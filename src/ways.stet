// The way that a line takes through meanings, as the proofs about `weigh` describe it.
part of weighing

// A way is the list of questions about measures that a line has consulted, in order.
data Walk {
  line: Line,
  ingredient: Text,
  written: Amount,
  dictionary: Dictionary,
  answers: InForce,
}

// The amount that the line goes on with after these questions, if it does.
spec fn Walk.arrives(self, way: [Question]) -> Amount? {
  if way.last() is some(question) and @answers.get(question)?.ruling is not some(:means(_)) {
    return none
  }

  meant(@written, way, @answers)
}

spec fn Walk.is_listed(self, amount: Amount) -> Bool {
  known_weight(@ingredient, amount, @dictionary) is not none
    or @dictionary.is_unmeasurable(amount.measure)
}

// After these questions, the line comes to that one, for the first time.
spec fn Walk.comes_to(self, way: [Question], question: Question) -> Bool {
  @arrives(way) is some(amount)
    and not @is_listed(amount)
    and question == Question.about(@ingredient, amount.measure)
    and not way.has(question)
}

// The line comes to each of these questions in turn.
spec fn Walk.passes(self, way: [Question]) -> Bool {
  every at in 0..way.size { @comes_to(way[..at], way[at]) }
}

spec fn Walk.ends(self, way: [Question]) -> Bool {
  every question: Question { not @comes_to(way, question) }
}

// The outcome of a line whose way ends here.
spec fn Walk.gives(self, way: [Question], outcome: Outcome) -> Bool {
  amount =
    meant(@written, way, @answers) else return outcome == dead_end(@ingredient, way, @answers)
  if known_weight(@ingredient, amount, @dictionary) is some(grams) {
    return outcome == @line.weighed(@ingredient, grams)
  }

  if @dictionary.is_unmeasurable(amount.measure) {
    return outcome == @line.unmeasurable(@ingredient)
  }

  question = way.last() else return false
  match @answers.get(question)?.ruling {
    some(:grams(each)) => outcome == @line.weighed(@ingredient, ruled_weight(amount, each))
    some(:unmeasurable) => outcome == @line.unmeasurable(@ingredient)
    else => outcome == dead_end(@ingredient, way, @answers)
  }
}

spec fn Walk.under(self, answers: InForce) -> Walk { Walk { ..self, answers } }

// A line goes the same way under other answers, for as long as they agree.
proof fn same_start(walk: Walk, way: [Question], others: InForce, other: [Question], steps: Int) {
  require walk.passes(way), walk.under(others).passes(other), walk.under(others).ends(other)
  require 0 <= steps <= way.size, agree_on(way[..steps], walk.answers, others)
  decreases steps
  claim steps <= other.size and other[..steps] == way[..steps]
  claim meant(walk.written, way[..steps], walk.answers) == meant(walk.written, way[..steps], others)
  claim walk.arrives(way[..steps]) == walk.under(others).arrives(way[..steps])

  if steps > 0 {
    same_start(walk, way, others, other, steps - 1)
    prove walk.comes_to(way[..steps - 1], way[steps - 1])
  }
}

proof fn weighs_alike(
  line: Line,
  ingredient: Str,
  dictionary: Dictionary,
  answers: InForce,
  others: InForce,
) {
  claim if weigh(line, ingredient, dictionary, answers) returns reading
      and agree_on(reading.consulted, answers, others) {
    if weigh(line, ingredient, dictionary, others) returns fresh { reading == fresh }
  }

  if weigh(line, ingredient, dictionary, answers) returns reading
      and agree_on(reading.consulted, answers, others)
      and weigh(line, ingredient, dictionary, others) returns fresh
      and amounts.parse(line.amount) returns written {
    walk = Walk { line, ingredient, written, dictionary, answers }
    way = reading.consulted
    same_start(walk, way, others, fresh.consulted, way.size)
    prove if fresh.consulted.size > way.size { walk.comes_to(way, fresh.consulted[way.size]) }
    prove fresh.consulted == way
  }
}

proof fn resolves_alike(line: Line, dictionary: Dictionary, answers: InForce, others: InForce) {
  claim if resolve(line, dictionary, answers) returns reading
      and agree_on(reading.consulted, answers, others) {
    if resolve(line, dictionary, others) returns fresh { reading == fresh }
  }

  prove every ingredient: Text {
    if weigh(line, ingredient, dictionary, answers) returns reading
        and agree_on(reading.consulted, answers, others) {
      if weigh(line, ingredient, dictionary, others) returns fresh { reading == fresh }
    }
  } by {
    weighs_alike(line, ingredient, dictionary, answers, others)
  }
}

proof fn stops_short(
  line: Line,
  ingredient: Str,
  dictionary: Dictionary,
  answers: InForce,
  question: Question,
  fewer: InForce,
) {
  require fewer.get(question) is none
  claim if weigh(line, ingredient, dictionary, answers) returns reading
      and differ_at(question, reading, answers, fewer) {
    if weigh(line, ingredient, dictionary, fewer) returns without {
      without.waits_at(question, answers)
    }
  }

  if weigh(line, ingredient, dictionary, answers) returns reading
      and differ_at(question, reading, answers, fewer)
      and weigh(line, ingredient, dictionary, fewer) returns without
      and amounts.parse(line.amount) returns written
      and reading.consulted.find(question) is some(at) {
    walk = Walk { line, ingredient, written, dictionary, answers }
    (way, other) = (reading.consulted, without.consulted)
    same_start(walk, way, fewer, other, at)
    prove walk.under(fewer).comes_to(way[..at], question)
    prove other[at] == question
    prove other == way[..at] + [question]
    prove without.outcome == dead_end(ingredient, other, fewer)
  }
}

// The answer to a name doesn't change the amount.
proof fn skips_name(written: Amount, consulted: [Question], answers: InForce) {
  require consulted.size > 0, answers.get(consulted[0])?.ruling is not some(:means(_))
  claim meant(written, consulted, answers) == meant(written, consulted[1..], answers)

  if consulted.size > 1 {
    skips_name(written, consulted[..consulted.size - 1], answers)
  }
}

// How many answers a line could still come to.
spec fn Walk.unused(self, way: [Question]) -> Int {
  @answers.own.keys().count(question => not way.has(question))
    + @answers.shared.keys().count(key => not way.has(:measure(@ingredient, key)))
}

proof fn uses_one_up(walk: Walk, way: [Question], question: Question) {
  require question is :measure(ingredient, _) and ingredient == walk.ingredient
  require not way.has(question), walk.answers.get(question) is not none
  claim walk.unused(way + [question]) < walk.unused(way)
}
