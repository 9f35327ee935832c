// A recipe as it arrives, and as it goes out.
import json { Json }
import ./questions { Answer, InForce, Question }
import ./weighing { Line, Reading, Resolved }

pub type Id = Text where not it.is_blank(), "can't be blank"
pub type Lines = List<Line> where not it.is_empty(), "can't be empty"
pub data Recipe is Json { id: Id, title: Text = "", ingredients: Lines }

// Each notice replaces the earlier ones with its id. One with no recipe withdraws them.
pub data Notice { id: Text, revision: Int, recipe: Release? }
pub Notice is Json { writes_null = true }

pub data Release { title: Text, ingredients: List<Resolved>, answers: List<Citation> }

// An answer that a release relied on.
pub data Citation { question: Int, version: Int }

pub spec fn Citation.is_of(self, answer: Answer) -> Bool {
  @question == answer.number and @version == answer.version
}

// The citations are those of the answers that the lines consulted, all of them and no others.
pub spec fn cites_exactly(cited: [Citation], readings: [Reading], answers: InForce) -> Bool {
  (every reading in readings { cites_all(cited, reading.consulted, answers) })
    and every citation in cited { was_consulted(citation, readings, answers) }
}

spec fn cites_all(cited: [Citation], questions: [Question], answers: InForce) -> Bool {
  every question in questions {
    answers.get(question) is some(answer) and any citation in cited { citation.is_of(answer) }
  }
}

spec fn was_consulted(citation: Citation, readings: [Reading], answers: InForce) -> Bool {
  any reading in readings {
    any question in reading.consulted {
      answers.get(question) is some(answer) and citation.is_of(answer)
    }
  }
}

// What a notice has to say about a recipe. It's released exactly when all of its lines are
// resolved, and then with every one of them, and with the answers that they used.
pub spec fn describes(said: Release?, title: Str, readings: [Reading], answers: InForce) -> Bool {
  released = said else return any reading in readings { reading.outcome is not :resolved(_) }
  released.title == title
    and released.ingredients.size == readings.size
    and (every at, reading in readings {
      reading.outcome is :resolved(line) and released.ingredients[at] == line
    })
    and cites_exactly(released.answers, readings, answers)
}

// `readings` has one item for each of the recipe's lines.
pub fn release(title: Str, readings: [Reading], answers: InForce) -> Release? {
  claim describes(result, title, readings, answers)

  var ingredients = List<Resolved>()
  for reading in readings {
    :resolved(line) = reading.outcome else return none
    ingredients.push(line)
  }

  Release { title, ingredients, answers: citations(readings, answers) }
}

fn citations(readings: [Reading], answers: InForce) -> List<Citation> {
  claim cites_exactly(result, readings, answers)

  var cited = Set<Citation>()
  for done, reading in readings {
    invariant every earlier in readings[..done] {
      cites_all(cited.keys(), earlier.consulted, answers)
    }

    invariant every citation in cited { was_consulted(citation, readings, answers) }

    for at, question in reading.consulted {
      invariant every earlier in readings[..done] {
        cites_all(cited.keys(), earlier.consulted, answers)
      }

      invariant cites_all(cited.keys(), reading.consulted[..at], answers)
      invariant every citation in cited { was_consulted(citation, readings, answers) }

      answer = answers.get(question) else panic("a resolved line has no unanswered question")
      cited.add(Citation { question: answer.number, version: answer.version })
    }
  }

  cited.keys()
}

pub spec fn waits_for(readings: [Reading], question: Question) -> Bool {
  any reading in readings { reading.outcome == :unknown(question) }
}

// Returns the questions that a recipe waits for, each once.
pub fn unknowns(readings: [Reading]) -> List<Question> {
  claim every question: Question { result.has(question) == waits_for(readings, question) }

  var found = Set<Question>()
  for done, reading in readings {
    invariant every question: Question {
      found.has(question) == waits_for(readings[..done], question)
    }

    if reading.outcome is :unknown(question) { found.add(question) }
  }

  found.keys()
}
