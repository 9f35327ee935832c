// Each word is a recipe, and each of its letters is a question that it waits for. A ! is a stuck
// line.
fn waiting(recipes: Str) -> List<Waiting> {
  recipes.words().map(word => Waiting {
    id: word,
    questions: word.trim_suffix("!").chars.map(c => Question.name("{c}")),
    has_stuck_line: word.ends_with("!"),
  })
}

fn desk_with(editors: [Str]) -> Desk {
  var desk = Desk()
  for editor in editors { desk.sign_on(editor) }
  desk
}

fn deal(edit desk: Desk, recipes: Str, max_load: Load) -> Text {
  hand_out(edit desk, waiting(recipes), max_load, Moment.epoch(), question => {
    :name(key) = question else panic("these tests only have names")
    Wording { question, text: key }
  })

  desk.open.map(assignment => "{assignment.editor}{assignment.wording}").join(" ")
}

fn order(recipes: Str) -> Text {
  var desk = desk_with([""])
  deal(edit desk, recipes, 9)
}

test "a question that releases recipes beats a commoner one that doesn't" {
  expect order("ab ac ad e e") == "e a b c d"
}

test "two questions that release many together beat one that releases few" {
  expect order("c ab ba ab") == "a b c"
}

test "a tie goes to the quicker release, then the commoner question, then the older" {
  expect order("ab ab c") == "c a b"
  expect order("a b bcd") == "b a c d"
  expect order("z y x") == "z y x"
  expect order("") == ""
}

test "the best questions are spread over the editors, up to their load" {
  var desk = desk_with(["1", "2"])
  expect deal(edit desk, "a a a b b c d e", 2) == "1a 2b 1c 2d"
  expect deal(edit desk, "a a a b b c d e e e e", 2) == "1a 2b 1c 2d"
}

test "a question that one editor passed waits for another, who may be busy" {
  var desk = desk_with(["1", "2"])
  expect deal(edit desk, "a a b c", 1) == "1a 2b"
  desk.skip("1", 1, Moment.epoch())
  expect deal(edit desk, "a a b c", 1) == "2b 1c"
  desk.answer("2", 2, :unmeasurable)
  expect deal(edit desk, "a a c", 1) == "1c 2a"
}

test "the partner of a question that nobody can answer goes last" {
  var desk = desk_with(["1"])
  expect deal(edit desk, "ab ab ab c", 1) == "1a"
  desk.skip("1", 1, Moment.epoch())
  expect deal(edit desk, "ab ab ab c", 3) == "1c 1b"
}

test "a recipe with a stuck line is asked about, but after those that answers would release" {
  expect order("a! a! a! ! bc") == "b c a"
}

type Letter = a | b | c | d

test "where each recipe lacks one answer, no other two questions would release more" (
  letters: List<Letter>,
) {
  var desk = desk_with([""])
  asked = deal(edit desk, letters.map(letter => letter.name).join(" "), 2)
  released = letters.count(letter => asked.contains(letter.name))
  for first in Letter.all {
    for second in Letter.all {
      expect released >= letters.count(letter => letter == first or letter == second)
    }
  }
}

// From here on, a recipe may lack several answers.
type Topic = p | q | r | s | t | u
type Needs = List<Topic> where 1 <= it.size <= 4

fn word(needs: [Topic]) -> Text { Set.of(needs).map(topic => topic.name).join("") }

fn released_by(asked: Str, recipes: [Text]) -> Int {
  recipes.count(recipe => recipe.chars.all(c => asked.chars.has(c)))
}

// The greedy choice is exact in this case, so it can be compared with every possible choice.
test "where groups share no question, none of as many questions would release more" (
  recipes: List<Topic>,
  links: [Bool; 5],
) {
  // Neighboring topics that are linked are only ever needed together.
  var groups: List<Text> = ["p"]
  for at, is_linked in links {
    if not is_linked { groups.push("") }
    groups[groups.size - 1].add(Topic.all[at + 1].name)
  }

  words = recipes.flat_map(topic => groups.filter(group => group.contains(topic.name)))
  var asked = ""
  for next in order(words.join(" ")).words() {
    asked.add(next)
    if groups.any(group => group.contains(next) and released_by(asked, [copy group]) == 0) {
      continue
    }

    for mask in 0..64 {
      other = word(Topic.all.filter(topic => ((mask >> Int(topic)) & 1) == 1))
      if other.size <= asked.size {
        expect released_by(other, words) <= released_by(asked, words)
      }
    }
  }

  expect released_by(asked, words) == words.size
}

// NOTES.md has this rule, though a and b together would release ten recipes.
test "recipes that lack only part of a group's answers don't count toward it" {
  expect order("a a a b b b ab ab ab ab c c c c") == "c a b"
}

// A model of the rules in NOTES.md. It counts everything afresh for each question that it asks.
fn model_deal(edit desk: Desk, recipes: [Waiting], max_load: Int) {
  loop {
    lacking = recipes.map(recipe => recipe.questions.filter(question => {
      not desk.answers.has(question) and desk.open.all(held => held.question != question)
    }))

    // Every group's size divides 12, so the recipes for each answer are counted in twelfths.
    var options = List<((Int, Int, Int, Int, Int), Question, Text)>()
    for group in lacking {
      is_passed_by_all =
        group.any(question => desk.on_duty.all(editor => desk.has_passed(editor, question)))
      released = if is_passed_by_all {
        0
      } else {
        lacking.count(other => Set.of(other) == Set.of(group))
      }

      for question in group {
        commonness = lacking.count(other => other.has(question))
        arrival = lacking.flat_map(other => other).find(question) else panic("it's in this group")
        for editor in desk.on_duty {
          load = desk.open.count(held => held.editor == editor)
          if load >= max_load or desk.has_passed(editor, question) { continue }
          cost = (-12 * released / group.size, group.size, -commonness, arrival, load)
          options.push((cost, question, editor))
        }
      }
    }

    (_, question, editor) = options.min_by(option => option.0) else return
    expect desk.ask(editor, question, "", Moment.epoch())
  }
}

type Person = aki | ben | cho
type Event = arrive(Needs) | answer(u8) | skip(u8) | sign_on(Person) | sign_off(Person)
type SmallLoad = Int where 1 <= it <= 3

test "whatever the editors do, the questions go out as a plain model says" (
  backlog: List<Needs>,
  events: List<Event>,
  max_load: SmallLoad,
) {
  set_time_limit(120s)
  var desk = desk_with(["aki", "ben"]), words = backlog.map(needs => word(needs))
  for event in [Event.sign_on(:aki)] + events {
    match event {
      :arrive(needs) => words.push(word(needs))
      :sign_on(person) => desk.sign_on(person.name)
      :sign_off(person) => desk.sign_off(person.name)
      :answer(choice) | :skip(choice) => if not desk.open.is_empty() {
        held = desk.open[Int(choice) % desk.open.size]
        if event is :skip(_) {
          desk.skip(held.editor, held.number, Moment.epoch())
        } else {
          desk.answer(held.editor, held.number, :unmeasurable)
        }
      }
    }

    recipes = waiting(words.join(" "))
    var model = copy desk
    model_deal(edit model, recipes, max_load)
    hand_out(edit desk, recipes, max_load, Moment.epoch(), question => Wording {
      question,
      text: "",
    })

    expect desk.open == model.open

    // Nobody is overloaded, and nobody has room while there's a question that they could take.
    for editor in desk.on_duty {
      expect desk.load_of(editor) <= max_load
      if desk.load_of(editor) == max_load { continue }
      expect recipes.flat_map(recipe => recipe.questions).all(question => {
        desk.answers.has(question)
          or desk.has_passed(editor, question)
          or desk.open.any(held => held.question == question)
      })
    }
  }
}
