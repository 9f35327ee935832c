// What editors are asked, and what they may answer.
import ./amounts
import ./dictionary { Dictionary, Grams }

pub type Question =
  | name(key: Text)                           // Which ingredient is this?
  | measure(ingredient: Text, measure: Text)  // What does one of these weigh?

pub type Ruling = ingredient(Text) | grams(Grams) | means(Meaning) | unmeasurable

// One of the measure is this much of the ingredient. It's kept as the editor typed it.
pub data Meaning { written: Text, is_shared: Bool = false }

pub fn Meaning.amount(self) -> amounts.Amount { amounts.parse(@written) }

// Returns what `count` of the measure come to, or none if that's too many.
pub fn Meaning.times(self, count: amounts.Count) -> amounts.Amount? { @amount().times(count) }

// Two meanings are the same if they have one count and one measure, however they were typed, and
// are shared alike.
pub fn Ruling.is_same_as(self, other: Ruling) -> Bool {
  (:means(first), :means(second)) = (self, other) else return self == other
  (one, another) = (first.amount(), second.amount())
  one.count == another.count
    and amounts.key(one.measure) == amounts.key(another.measure)
    and first.is_shared == second.is_shared
}

// `number` is the one that the question was asked under. `version` goes up with each correction.
pub data Answer { number: Int, version: Int, ruling: Ruling, editor: Text }

pub type Answers = Map<Question, Answer>

// Returns the key of the question that a measure raises, if the dictionary lacks it.
pub fn Question.about(ingredient: Str, measure: Str) -> Question {
  if amounts.scale(measure) is :milliliters(_) { return :measure(ingredient, amounts.tablespoon) }
  :measure(ingredient, amounts.key(measure))
}

// An editor is asked in a cook's own kana. Two questions are the same if their keys are.
pub fn Question.key(self) -> Question {
  :measure(ingredient, measure) = self else return self
  :measure(ingredient, amounts.key(measure))
}

// Returns a saved question as a line would raise it now.
pub fn Question.current(self, dictionary: Dictionary) -> Question {
  :measure(ingredient, measure) = self else return self
  :measure(dictionary.current_name(ingredient), amounts.key(measure))
}

// Returns the key of the measure that this ruling gives a meaning for every ingredient, if it does.
pub fn shared_measure(question: Question, ruling: Ruling) -> Text? {
  (:measure(_, measure), :means(meaning)) = (question, ruling) else return none
  if meaning.is_shared { amounts.key(measure) } else { none }
}

// The answers that lines are read by. `shared` has the shared meanings, by their measures' keys.
pub data InForce { own: Answers = Map(), shared: Map<Text, Answer> = Map() }

// An ingredient's own answer comes before a shared meaning.
pub fn InForce.get(self, question: Question) -> read Answer? {
  if @own.get(question) is some(answer) { return answer }
  :measure(_, key) = question else return none
  @shared.get(key)
}

// Says whether a line that comes to this question finds the same in both.
pub fn InForce.agrees_with(self, other: InForce, question: Question) -> Bool {
  (mine, theirs) = (@own.get(question), other.own.get(question))
  if mine is not none or theirs is not none { return mine == theirs }
  :measure(_, key) = question else return true
  @shared.get(key) == other.shared.get(key)
}

// The desk keeps each answer as it was given. This files them as lines look them up now.
pub fn in_force(given: Answers, dictionary: Dictionary) -> InForce {
  claim are_in_force(result.own, given, dictionary)
  claim are_shared(result.shared, given)

  InForce { own: own_answers(given, dictionary), shared: shared_meanings(given) }
}

// This includes a meaning that has been replaced for its own ingredient.
fn shared_meanings(given: Answers) -> Map<Text, Answer> {
  claim are_shared(result, given)

  var shared = Map<Text, Answer>()
  for asked, answer in given {
    if shared_measure(asked, answer.ruling) is some(key) { shared[key] = answer }
  }

  shared
}

// Every measure that an answer shares a meaning for has such an answer, and no other has any.
spec fn are_shared(shared: Map<Text, Answer>, given: Answers) -> Bool {
  (every asked, answer in given {
    if shared_measure(asked, answer.ruling) is some(key) { shared.has(key) }
  })
    and every key, found in shared {
      any asked, answer in given {
        shared_measure(asked, answer.ruling) == key and answer == found
      }
    }
}

// Where several answers cover one question, the lowest number counts.
fn own_answers(given: Answers, dictionary: Dictionary) -> Answers {
  claim are_in_force(result, given, dictionary)

  var counted: Answers = Map()
  for asked, answer in given {
    invariant every other, earlier in given {
      _rest.has(other)
        or (counted.get(other.current(dictionary)) is some(best) and best.number <= earlier.number)
    }

    invariant every question, best in counted {
      any other, earlier in given { other.current(dictionary) == question and earlier == best }
    }

    question = asked.current(dictionary)
    if counted.get(question) is some(rival) and rival.number < answer.number { continue }
    counted[question] = answer
  }

  counted
}

// Every question that an answer covers has one that counts. That's one of those that cover it, and
// none of them has a lower number.
spec fn are_in_force(counted: Answers, given: Answers, dictionary: Dictionary) -> Bool {
  (every asked, answer in given {
    counted.get(asked.current(dictionary)) is some(best) and best.number <= answer.number
  })
    and every question, best in counted {
      any asked, answer in given { asked.current(dictionary) == question and answer == best }
    }
}

// The catalog's claim about corrections asks this of the answers in force. The desk's own claims
// give it, unless a new answer replaces one with a higher number.
pub proof fn stay_in_step(earlier: Answers, later: Answers, dictionary: Dictionary) {
  require follows(earlier, later), are_numbered_apart(later)
  require replaces_none(earlier, later, dictionary), shares_once(later)

  // An answer that a line could use goes out of force exactly when it's corrected.
  claim every question: Question {
    if in_force(earlier, dictionary).get(question) is some(used) {
      in_force(later, dictionary).lacks(used)
        == any _, now in later { now.number == used.number and now.version != used.version }
    }
  }

  claim in_step(in_force(earlier, dictionary), in_force(later, dictionary))

  if in_force(earlier, dictionary) returns before and in_force(later, dictionary) returns after {
    own_answers_follow(earlier, later, dictionary, before.own, after.own)
    prove every key, was in before.shared {
      after.shared.get(key) == was
        or any _, now in later { now.number == was.number and now.version != was.version }
    }

    prove every _, was in earlier {
      if any _, now in later { now.number == was.number and now.version != was.version } {
        after.lacks(was)
      }
    }
  }
}

// No new answer takes the place of one with a higher number.
spec fn replaces_none(earlier: Answers, later: Answers, dictionary: Dictionary) -> Bool {
  every asked, added in later {
    earlier.has(asked) or every other, was in earlier {
      other.current(dictionary) != asked.current(dictionary) or was.number < added.number
    }
  }
}

proof fn own_answers_follow(
  earlier: Answers,
  later: Answers,
  dictionary: Dictionary,
  before: Answers,
  after: Answers,
) {
  require follows(earlier, later),
    are_numbered_apart(later),
    replaces_none(earlier, later, dictionary)
  require are_in_force(before, earlier, dictionary), are_in_force(after, later, dictionary)
  claim follows(before, after)
}

// No measure has two shared meanings, whatever its kana.
pub spec fn shares_once(given: Answers) -> Bool {
  every question, answer in given {
    every other, rival in given {
      if shared_measure(question, answer.ruling) is some(key) {
        shared_measure(other, rival.ruling) != key or other == question
      }
    }
  }
}

// This version of the answer isn't in force for any ingredient.
pub spec fn InForce.lacks(self, used: Answer) -> Bool {
  (every _, now in @own { now.number != used.number or now.version != used.version })
    and every _, now in @shared { now.number != used.number or now.version != used.version }
}

// The question's ingredient has been given an answer of its own.
pub spec fn is_newly_answered(question: Question, earlier: InForce, later: InForce) -> Bool {
  not earlier.own.has(question) and later.own.has(question)
}

// This question has been given its own answer. All else is as it was, but for new shared meanings.
pub spec fn only_adds(taught: Question, earlier: InForce, later: InForce) -> Bool {
  is_newly_answered(taught, earlier, later)
    and same_except(taught, earlier.own, later.own)
    and every key, was in earlier.shared { later.shared.get(key) == was }
}

// What a line finds only changes by a correction, or by its ingredient's first answer of its own.
pub spec fn in_step(earlier: InForce, later: InForce) -> Bool {
  every question: Question {
    if earlier.get(question) is some(used) {
      earlier.agrees_with(later, question)
        or later.lacks(used)
        or is_newly_answered(question, earlier, later)
    }
  }
}

pub spec fn are_numbered_apart(answers: Answers) -> Bool {
  every question: Question {
    every other, answer in answers {
      if answers.get(question)?.number == answer.number { other == question }
    }
  }
}

// No answer is lost or renumbered on the way to `later`, and one that changed has a higher version.
pub spec fn follows(earlier: Answers, later: Answers) -> Bool {
  every question, was in earlier {
    later.get(question) is some(now)
      and now.number == was.number
      and (now == was or now.version > was.version)
  }
}

// So it doesn't matter how many commands there are between two of the worker's looks at the desk.
pub proof fn follows_in_steps(first: Answers, second: Answers, third: Answers) {
  require follows(first, second), follows(second, third)
  claim follows(first, third)
}

pub spec fn same_except(question: Question, first: Answers, second: Answers) -> Bool {
  every other: Question { other == question or first.get(other) == second.get(other) }
}

pub fn fits(question: Question, ruling: Ruling) -> Bool {
  match ruling {
    :unmeasurable => true
    :ingredient(_) => question is :name(_)
    :grams(_) => question is :measure(_, _)

    // The answer about a tablespoon stands for every volume, so it has to be a weight.
    :means(_) => question is :measure(_, measure) and amounts.key(measure) != amounts.tablespoon
  }
}
