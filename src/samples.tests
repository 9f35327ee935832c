// Values that several modules' tests use.
import io
import json
import ./dictionary { Dictionary }
import ./questions { Answer, Answers, InForce, Meaning, Question, Ruling, in_force }
import ./workspace { Workspace }

pub const dictionary_json: [u8] = embed "../demo/dictionary.json"

pub fn demo_dictionary() -> Dictionary { Dictionary.parse(dictionary_json) }

// Answers the question, or corrects its answer if it has one.
pub fn rule(edit answers: Answers, question: Question, ruling: Ruling) {
  answers[question] = if answers.get(question) is some(earlier) {
    Answer { ..earlier, version: earlier.version + 1, ruling }
  } else {
    Answer { number: answers.size + 1, version: 1, ruling, editor: "aki" }
  }
}

pub fn means(written: Str) -> Ruling { :means(Meaning { written }) }

pub fn means_for_all(written: Str) -> Ruling { :means(Meaning { written, is_shared: true }) }

pub fn counted(answers: Answers) -> InForce { in_force(answers, demo_dictionary()) }

pub fn demo_workspace() -> Workspace {
  io.make_folders("site")
  io.save("site/dictionary.json", dictionary_json)
  Workspace.open("site")
}

// Returns a line of JSON for a recipe with one ingredient.
pub fn submission(id: Str, name: Str, amount: Str) -> Text {
  line = json.object().put("name", name).put("amount", amount).finish()
  "\{\"id\":{json.quote(id)},\"ingredients\":[{line}]}\n"
}
