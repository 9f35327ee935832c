// Each word is a recipe, and each of its letters is a question that it waits for.
fn waiting(recipes: Str) -> List<Waiting> {
  recipes.words()
    .map(word => Waiting { id: word, questions: word.chars.map(c => Question.name("{c}")) })
}

fn desk_with(editors: [Str]) -> Desk {
  var desk = Desk()
  for editor in editors { desk.sign_on(editor) }
  desk
}

fn deal(edit desk: Desk, recipes: Str, max_load: Load) -> Text {
  hand_out(edit desk, waiting(recipes), max_load, Moment.epoch(), question => {
    :name(key) = question else panic("these tests only have names")
    key
  })

  desk.open.map(assignment => "{assignment.editor}{assignment.wording}").join(" ")
}

fn order(recipes: Str) -> Text {
  var desk = desk_with([""])
  deal(edit desk, recipes, 9)
}

test "a question that releases recipes beats a commoner one that doesn't" {
  expect order("ab ac ad e e") == "e a b c d"
}

test "two questions that release many together beat one that releases few" {
  expect order("c ab ba ab") == "a b c"
}

test "a tie goes to the quicker release, then the commoner question, then the older" {
  expect order("ab ab c") == "c a b"
  expect order("a b bcd") == "b a c d"
  expect order("z y x") == "z y x"
  expect order("") == ""
}

test "the best questions are spread over the editors, up to their load" {
  var desk = desk_with(["1", "2"])
  expect deal(edit desk, "a a a b b c d e", 2) == "1a 2b 1c 2d"
  expect deal(edit desk, "a a a b b c d e e e e", 2) == "1a 2b 1c 2d"
}

test "a question that one editor passed waits for another, who may be busy" {
  var desk = desk_with(["1", "2"])
  expect deal(edit desk, "a a b c", 1) == "1a 2b"
  desk.skip("1", 1, Moment.epoch())
  expect deal(edit desk, "a a b c", 1) == "2b 1c"
  desk.answer("2", 2, :unmeasurable)
  expect deal(edit desk, "a a c", 1) == "1c 2a"
}

test "the partner of a question that nobody can answer goes last" {
  var desk = desk_with(["1"])
  expect deal(edit desk, "ab ab ab c", 1) == "1a"
  desk.skip("1", 1, Moment.epoch())
  expect deal(edit desk, "ab ab ab c", 3) == "1c 1b"
}

type Letter = a | b | c | d

test "where each recipe lacks one answer, no other two questions would release more" (
  letters: List<Letter>,
) {
  var desk = desk_with([""])
  asked = deal(edit desk, letters.map(letter => letter.name).join(" "), 2)
  released = letters.count(letter => asked.contains(letter.name))
  for first in Letter.all {
    for second in Letter.all {
      expect released >= letters.count(letter => letter == first or letter == second)
    }
  }
}
