// A recipe as it arrives, and as it goes out.
import json { Json }
import ./questions { Answer, Answers, InForce, Question, are_numbered_apart }
import ./weighing { Line, Reading, Resolved }

pub type Id = Text where not it.is_blank(), "can't be blank"
pub type Lines = List<Line> where not it.is_empty(), "can't be empty"
pub data Recipe is Json { id: Id, title: Text = "", ingredients: Lines }

// Each notice replaces the earlier ones with its id. One with no recipe withdraws them.
pub data Notice { id: Text, revision: Int, recipe: Release? }
pub Notice is Json { writes_null = true }

pub data Release { title: Text, ingredients: List<Resolved>, answers: List<Citation> }

// An answer that a release relied on.
pub data Citation { question: Int, version: Int }

pub spec fn Citation.is_of(self, answer: Answer) -> Bool {
  @question == answer.number and @version == answer.version
}

// The notice cites an answer that `given` lacks, or has only in a lower version.
pub spec fn Notice.is_ahead_of(self, given: Answers) -> Bool {
  @recipe is some(released) and any citation in released.answers {
    every _, answer in given {
      answer.number != citation.question or answer.version < citation.version
    }
  }
}

// Returns the ids of the recipes whose notices show that a desk is out of date. `given` is all of
// its answers, since a notice may cite one that has been replaced.
pub fn ahead_of(latest: Map<Text, Notice>, given: Answers) -> List<Text> {
  claim if are_numbered_apart(given) {
    every id: Text {
      result.has(id) == (latest.get(id) is some(notice) and notice.is_ahead_of(given))
    }
  }

  versions = Map.of(given.values(), answer => (answer.number, answer.version))
  var ids = List<Text>()
  for id, notice in latest {
    released = notice.recipe else continue
    if not released.answers.all(citation => citation.is_backed(versions)) { ids.push(id) }
  }

  ids
}

pub fn cited_by(latest: Map<Text, Notice>) -> Set<Citation> {
  claim every citation: Citation {
    result.has(citation) == any _, notice in latest {
      notice.recipe is some(released) and released.answers.has(citation)
    }
  }

  var cited = Set<Citation>()
  for _, notice in latest {
    if notice.recipe is some(released) { cited.extend(released.answers) }
  }

  cited
}

// Returns the citations of answers that `given` lacks, or has only in a lower version.
pub fn unbacked(cited: Set<Citation>, given: Answers) -> Set<Citation> {
  claim if are_numbered_apart(given) {
    every citation: Citation {
      result.has(citation)
        == (cited.has(citation) and every _, answer in given {
          answer.number != citation.question or answer.version < citation.version
        })
    }
  }

  versions = Map.of(given.values(), answer => (answer.number, answer.version))
  cited.filter(citation => not citation.is_backed(versions))
}

fn Citation.is_backed(self, versions: Map<Int, Int>) -> Bool {
  versions.get(@question) is some(version) and version >= @version
}

// The editors' commands go by the citations alone, and find just the same desks to be behind.
pub proof fn citations_suffice(latest: Map<Text, Notice>, given: Answers) {
  require are_numbered_apart(given)
  claim unbacked(cited_by(latest), given).is_empty()
    == every _, notice in latest { not notice.is_ahead_of(given) }
}

// The citations are those of the answers that the lines consulted, all of them and no others.
pub spec fn cites_exactly(cited: [Citation], readings: [Reading], answers: InForce) -> Bool {
  (every reading in readings { cites_all(cited, reading.consulted, answers) })
    and every citation in cited { was_consulted(citation, readings, answers) }
}

spec fn cites_all(cited: [Citation], questions: [Question], answers: InForce) -> Bool {
  every question in questions {
    answers.get(question) is some(answer) and any citation in cited { citation.is_of(answer) }
  }
}

spec fn was_consulted(citation: Citation, readings: [Reading], answers: InForce) -> Bool {
  any reading in readings {
    any question in reading.consulted {
      answers.get(question) is some(answer) and citation.is_of(answer)
    }
  }
}

// What a notice has to say about a recipe. It's released exactly when all of its lines are
// resolved, and then with every one of them, and with the answers that they used.
pub spec fn describes(said: Release?, title: Str, readings: [Reading], answers: InForce) -> Bool {
  released = said else return any reading in readings { reading.outcome is not :resolved(_) }
  released.title == title
    and released.ingredients.size == readings.size
    and (every at, reading in readings {
      reading.outcome is :resolved(line) and released.ingredients[at] == line
    })
    and cites_exactly(released.answers, readings, answers)
}

// `readings` has one item for each of the recipe's lines.
pub fn release(title: Str, readings: [Reading], answers: InForce) -> Release? {
  // A recipe is released exactly when all of its lines are resolved, and none is left out.
  claim (result is not none) == readings.all(reading => reading.outcome is :resolved(_))
  claim if result is some(released) {
    released.ingredients.size == readings.size and every at, reading in readings {
      reading.outcome is :resolved(line) and released.ingredients[at] == line
    }
  }

  claim describes(result, title, readings, answers)

  var ingredients = List<Resolved>()
  for reading in readings {
    :resolved(line) = reading.outcome else return none
    ingredients.push(line)
  }

  Release { title, ingredients, answers: citations(readings, answers) }
}

fn citations(readings: [Reading], answers: InForce) -> List<Citation> {
  claim cites_exactly(result, readings, answers)

  var cited = Set<Citation>()
  for done, reading in readings {
    invariant every earlier in readings[..done] {
      cites_all(cited.keys(), earlier.consulted, answers)
    }

    invariant every citation in cited { was_consulted(citation, readings, answers) }

    for at, question in reading.consulted {
      invariant every earlier in readings[..done] {
        cites_all(cited.keys(), earlier.consulted, answers)
      }

      invariant cites_all(cited.keys(), reading.consulted[..at], answers)
      invariant every citation in cited { was_consulted(citation, readings, answers) }

      answer = answers.get(question) else panic("a resolved line has no unanswered question")
      cited.add(Citation { question: answer.number, version: answer.version })
    }
  }

  cited.keys()
}

pub spec fn waits_for(readings: [Reading], question: Question) -> Bool {
  any reading in readings { reading.outcome == :unknown(question) }
}

// Returns the questions that a recipe waits for, each once.
pub fn unknowns(readings: [Reading]) -> List<Question> {
  claim every question: Question { result.has(question) == waits_for(readings, question) }

  var found = Set<Question>()
  for done, reading in readings {
    invariant every question: Question {
      found.has(question) == waits_for(readings[..done], question)
    }

    if reading.outcome is :unknown(question) { found.add(question) }
  }

  found.keys()
}
