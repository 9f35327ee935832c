// Mends a desk as it's loaded, in case an older release saved it.
part of desk

// An older release told questions apart by their kana, and editors by the width of their names.
pub fn Desk.from_saved(saved: Desk) -> Desk {
  claim asks_once(result.open, result.answers)

  // No question or answer is lost.
  claim every held in saved.open { is_taken(held.question.key(), result.open, saved.answers) }
  claim same_but_for_editors(result.answers, saved.answers)

  Desk {
    on_duty: editor_keys(saved.on_duty),
    open: open_once(saved),
    answers: with_editor_keys(saved.answers),
    passes: joined_passes(saved.passes),
    last_number: saved.last_number,
  }
}

// Of the questions that are now one, only the first stays open, and none does if it has an answer.
fn open_once(saved: Desk) -> List<Assignment> {
  claim asks_once(result, saved.answers)
  claim every one in result { result.count(other => other.question == one.question) == 1 }
  claim every one in result {
    any held in saved.open { held.number == one.number and held.question == one.question }
  }

  claim every held in saved.open { is_taken(held.question.key(), result, saved.answers) }

  var taken = keys_taken([], saved.answers), open = List<Assignment>()
  for done, held in saved.open {
    invariant every key: Question { taken.has(key) == is_taken(key, open, saved.answers) }
    invariant asks_once(open, saved.answers)
    invariant every one in open { open.count(other => other.question == one.question) == 1 }
    invariant every one in open {
      any was in saved.open { was.number == one.number and was.question == one.question }
    }

    invariant every was in saved.open[..done] { taken.has(was.question.key()) }

    if taken.add(held.question.key()) {
      open.push(Assignment { ..held, editor: editor_key(held.editor) })
    }
  }

  open
}

spec fn same_but_for_editors(first: Answers, second: Answers) -> Bool {
  every question: Question {
    first.get(question)?.number == second.get(question)?.number
      and first.get(question)?.version == second.get(question)?.version
      and first.get(question)?.ruling == second.get(question)?.ruling
  }
}

fn with_editor_keys(saved: Answers) -> Answers {
  claim same_but_for_editors(result, saved)

  var answers = copy saved
  for _, edit answer in answers { answer.editor = editor_key(answer.editor) }

  answers
}

fn joined_passes(saved: Map<Question, Passes>) -> Map<Question, Passes> {
  var passes = Map<Question, Passes>()
  for question, passed in saved {
    edit joined = passes.get_or_insert(question.key(), Passes { ..passed, editors: Set() })
    joined.editors.add_all(editor_keys(passed.editors))
    joined.latest = max(joined.latest, passed.latest)
  }

  passes
}

fn editor_keys(names: Set<Text>) -> Set<Text> { Set.of(names.map(name => editor_key(name))) }
