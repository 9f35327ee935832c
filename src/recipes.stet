// A recipe as it arrives, and as it goes out.
import json { Json }
import ./questions { Answers, Question }
import ./weighing { Line, Reading, Resolved }

pub type Id = Text where not it.is_blank(), "can't be blank"
pub type Lines = List<Line> where not it.is_empty(), "can't be empty"
pub data Recipe is Json { id: Id, title: Text = "", ingredients: Lines }

// Each notice replaces the earlier ones with its id. One with no recipe withdraws them.
pub data Notice { id: Text, revision: Int, recipe: Release? }
pub Notice is Json { writes_null = true }

pub data Release { title: Text, ingredients: List<Resolved>, answers: List<Citation> }

// An answer that a release relied on.
pub data Citation { question: Int, version: Int }

// `readings` has one item for each of the recipe's lines.
pub fn release(title: Str, readings: [Reading], answers: Answers) -> Release? {
  // A recipe is released exactly when all of its lines are resolved, and none is left out.
  claim (result is not none) == readings.all(reading => reading.outcome is :resolved(_))
  claim if result is some(released) {
    released.ingredients.size == readings.size and every at, reading in readings {
      reading.outcome is :resolved(line) and released.ingredients[at] == line
    }
  }

  var ingredients = List<Resolved>()
  for reading in readings {
    :resolved(line) = reading.outcome else return none
    ingredients.push(line)
  }

  Release { title, ingredients, answers: citations(readings, answers) }
}

fn citations(readings: [Reading], answers: Answers) -> List<Citation> {
  var cited = Set<Citation>()
  for reading in readings {
    for question in reading.consulted {
      answer = answers.get(question) else panic("a resolved line has no unanswered question")
      cited.add(Citation { question: answer.number, version: answer.version })
    }
  }

  cited.keys()
}

// Returns the questions that a recipe waits for, each once.
pub fn unknowns(readings: [Reading]) -> List<Question> {
  var found = Set<Question>()
  for reading in readings {
    if reading.outcome is :unknown(question) { found.add(question) }
  }

  found.keys()
}
