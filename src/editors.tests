import system { FakeDisk }
import ./samples { demo_workspace }

with Fs, Disk, FileInfo, FileControl = FakeDisk.new()

// Three ingredients, of which the dictionary has the last.
table Typed | text: Name | food: Int {
  katakana  | "ケール"   | 1
  hiragana  | "けーる"   | 1
  narrow    | "ｹｰﾙ"      | 1
  upper     | "Basil"    | 2
  lower     | "basil"    | 2
  standard  | "卵"       | 3
  other     | "タマゴ"   | 3
}

// A u8 picks one of the names that have been answered.
type Step = answer_name(Typed) | correct_name(u8, Typed) | ask_measure(u8) | answer_measure(u8)
type Steps = List<Step> where it.size <= 12

fn new_reply(typed: Typed) -> Reply {
  Reply {
    known: none,
    new: typed.text,
    grams: none,
    means: none,
    for_all: false,
    unmeasurable: false,
  }
}

// Returns the question's number, unless it's open or answered already.
fn ask(workspace: Workspace, question: Question) -> Int? {
  desk_file.update(workspace, (edit desk) => {
    if desk.ask("aki", question, "", Moment.epoch()) { desk.open.last()?.number } else { none }
  }).value
}

// Lists each ingredient that the desk names, with the number of the question or answer that does.
fn mentions(workspace: Workspace) -> List<(Int, Typed)> {
  desk = desk_file.load(workspace)
  var found = List<(Int, Text)>()
  for held in desk.open {
    if held.question is :measure(name, _) { found.push((held.number, name)) }
  }

  for question, given in desk.answers {
    if question is :measure(name, _) { found.push((given.number, name)) }
    if given.ruling is :ingredient(name) { found.push((given.number, name)) }
  }

  found.map(((number, name)) => {
    (number, Typed.all.first_where(typed => typed.text == name) else panic("nobody typed that"))
  })
}

fn named_by(workspace: Workspace, number: Int) -> Typed {
  mentions(workspace).first_where(mention => mention.0 == number)?.1 else panic("it's answered")
}

test "whatever editors type, an ingredient has one spelling on the desk" (steps: Steps) {
  workspace = demo_workspace()
  sign_on(workspace, "aki")
  var numbers = List<Int>()
  for at, step in [Step.answer_name(:katakana)] + steps {
    match step {
      :answer_name(typed) => {
        number = ask(workspace, :name("{at}")) else panic("each name is new")
        answer(workspace, "aki", number, new_reply(typed))
        expect named_by(workspace, number).food == typed.food
        numbers.push(number)
      }
      :correct_name(pick, typed) => {
        number = numbers[Int(pick) % numbers.size]
        is_spelled_otherwise = typed.food != 3 and mentions(workspace).any(((other, name)) => {
          other != number and name.food == typed.food and name != typed
        })

        if is_spelled_otherwise {
          expect correct(workspace, "aki", number, new_reply(typed)) fails error.Error { .. }
        } else {
          correct(workspace, "aki", number, new_reply(typed))
          expect named_by(workspace, number) == if typed.food == 3 { :standard } else { typed }
        }
      }
      :ask_measure(pick) | :answer_measure(pick) => {
        ingredient = named_by(workspace, numbers[Int(pick) % numbers.size])
        number = ask(workspace, :measure(ingredient.text, "1枚")) else continue
        if step is :answer_measure(_) {
          reply = Reply {
            known: none,
            new: none,
            grams: 5,
            means: none,
            for_all: false,
            unmeasurable: false,
          }

          answer(workspace, "aki", number, reply)
        }
      }
    }

    spellings = Set.of(mentions(workspace).map(mention => mention.1))
    expect spellings.size == Set.of(spellings.map(typed => typed.food)).size
  }
}
