// Values that several modules' tests use.
import ./dictionary { Dictionary }
import ./questions { Answer, Answers, Question, Ruling }

pub const dictionary_json: [u8] = embed "../demo/dictionary.json"

pub fn demo_dictionary() -> Dictionary { Dictionary.parse(dictionary_json) }

// Answers the question, or corrects its answer if it has one.
pub fn rule(edit answers: Answers, question: Question, ruling: Ruling) {
  answers[question] = if answers.get(question) is some(earlier) {
    Answer { ..earlier, version: earlier.version + 1, ruling }
  } else {
    Answer { number: answers.size + 1, version: 1, ruling, editor: "aki" }
  }
}
