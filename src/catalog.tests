import ./samples { demo_dictionary, rule }
import ./weighing { Line }

const pack = Question.measure("しめじ", "1パック")
const bunapi = Question.name("ぶなぴー")

fn recipe(id: recipes.Id, lines: [(Str, Str)]) -> Recipe {
  Recipe { id, ingredients: lines.map(((name, amount)) => Line { name, amount }) }
}

fn Catalog.news(edit self) -> List<Text> {
  @take_notices().map(notice => {
    release = notice.recipe else return "{notice.id}{notice.revision} withdrawn"
    weights = release.ingredients.map(line => match line {
      :weighed(weighed) => weighed.grams.text().without_trailing_zeros()
      :unmeasurable(_) => "-"
    })

    "{notice.id}{notice.revision} {weights.join(" ")}"
  })
}

test "answers release recipes, and corrections reissue or withdraw the ones that used them" {
  var catalog = Catalog(demo_dictionary()), answers: Answers = Map()
  catalog.submit(recipe("a", [("しめじ", "50g")]))
  catalog.submit(recipe("b", [("卵", "1個"), ("しめじ", "1パック")]))
  catalog.submit(recipe("c", [("ブナピー", "2パック")]))
  expect catalog.news() == ["a1 50"]
  expect catalog.waiting()
    == [Waiting { id: "b", questions: [pack] }, Waiting { id: "c", questions: [bunapi] }]

  rule(edit answers, bunapi, :ingredient("しめじ"))
  catalog.learn(answers)
  expect catalog.news().is_empty()

  rule(edit answers, pack, :grams(100))
  catalog.learn(answers)
  expect catalog.news() == ["b1 50 100", "c1 200"]

  rule(edit answers, pack, :grams(90))
  catalog.learn(answers)
  expect catalog.news() == ["b2 50 90", "c2 180"]

  rule(edit answers, bunapi, :ingredient("豚肉"))
  catalog.learn(answers)
  expect catalog.news() == ["c3 withdrawn"]

  rule(edit answers, pack, :unmeasurable)
  catalog.learn(answers)
  expect catalog.news() == ["b3 50 -"]
}

test "a recipe that's sent again is reissued only if it changed, even after a restart" {
  var catalog = Catalog(demo_dictionary())
  catalog.submit(recipe("a", [("卵", "1個")]))
  issued = Map.of(catalog.take_notices(), notice => (notice.id, notice))

  catalog = Catalog(demo_dictionary(), issued: issued)
  catalog.submit(recipe("a", [("卵", "1個")]))
  expect catalog.news().is_empty()
  catalog.submit(recipe("a", [("卵", "2個")]))
  catalog.submit(recipe("a", [("卵", "2ダース")]))
  expect catalog.news() == ["a2 100", "a3 withdrawn"]
}

// A small world for a model that's written from the spec: two names and two measures to ask about.
table Item | written: Str | amount: Str {
  egg      | "たまご"     | "1個"
  shimeji  | "しめじ"     | "1パック"
  pork     | "豚肉"       | "1パック"
  x        | "x"          | "1パック"
  y        | "y"          | "1パック"
}

type Dish = a | b | c
type Choice = first | second | unmeasurable
type Step = submit(Dish, Item, Item?) | decide(Item, Choice)

// Returns a line's weight, if it has one yet, and adds the answers that it used to `used`.
fn model_line(item: Item, choices: Map<Item, Choice>, edit used: Set<Item>) -> Text? {
  if item is :egg { return "50" }
  choice = try choices.get(item)
  used.add(item)
  match (item, choice) {
    (_, :unmeasurable) => "-"
    (:x | :y, :first) => model_line(:shimeji, choices, edit used)
    (:x | :y, :second) => model_line(:pork, choices, edit used)
    (_, :first) => "100"
    (_, :second) => "200"
  }
}

fn model_recipe(items: [Item], choices: Map<Item, Choice>) -> (Text, Set<Item>)? {
  var weights = List<Text>(), used = Set<Item>()
  for item in items { weights.push(try model_line(item, choices, edit used)) }
  (weights.join(" "), used)
}

fn decide(edit answers: Answers, item: Item, choice: Choice) {
  is_name = item is :x | :y
  question: Question = if is_name { :name(item.written) } else { :measure(item.written, "1パック") }
  rule(edit answers, question, match choice {
    :first => if is_name { :ingredient("しめじ") } else { :grams(100) }
    :second => if is_name { :ingredient("豚肉") } else { :grams(200) }
    :unmeasurable => :unmeasurable
  })
}

test "after every step, exactly the right recipes go out" (steps: List<Step>) {
  var catalog = Catalog(demo_dictionary()), answers: Answers = Map()
  var dishes = Map<Dish, List<Item>>(), choices = Map<Item, Choice>()
  var relied_on = Map<Dish, Set<Item>>(), revisions = Map<Dish, Int>()
  for step in steps {
    before = copy dishes
    match step {
      :submit(dish, item, another) => {
        dishes[dish] = if another is some(second) { [item, second] } else { [item] }
        catalog.submit(recipe(dish.name, dishes[dish].map(each => (each.written, each.amount))))
      }
      :decide(item, choice) => {
        choices[item] = choice
        decide(edit answers, item, choice)
        catalog.learn(answers)
      }
    }

    var expected = List<Text>()
    for dish, items in dishes {
      now = model_recipe(items, choices)
      is_due = if relied_on.get(dish) is some(used) {
        before.get(dish) != items or (step is :decide(item, _) and used.has(item))
      } else {
        now is not none
      }

      if not is_due { continue }
      revisions.increment(dish)
      expected.push("{dish.name}{revisions[dish]} {now?.0 else "withdrawn"}")
      if now is some((_, used)) { relied_on[dish] = used } else { _ = relied_on.swap_remove(dish) }
    }

    expect catalog.news() == expected
    expect catalog.waiting().size == dishes.size - relied_on.size
  }
}
