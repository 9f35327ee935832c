// What editors are asked, and what they may answer.
import ./dictionary { Grams }

pub type Question =
  | name(key: Text)                           // Which ingredient is this?
  | measure(ingredient: Text, measure: Text)  // What does one of these weigh?

pub type Ruling = ingredient(Text) | grams(Grams) | unmeasurable

// `number` is the one that the question was asked under. `version` goes up with each correction.
pub data Answer { number: Int, version: Int, ruling: Ruling, editor: Text }

pub type Answers = Map<Question, Answer>

pub spec fn are_numbered_apart(answers: Answers) -> Bool {
  every question: Question {
    every other, answer in answers {
      if answers.get(question)?.number == answer.number { other == question }
    }
  }
}

pub table fits(question: Question, ruling: Ruling) -> Bool {
  _              | :unmeasurable  => true
  :name(_)       | :ingredient(_) => true
  :measure(_, _) | :grams(_)      => true
  _              | _              => false
}
