import ./model { Choice, Dish, Item, Items, Model, summary }
import ./samples { counted, demo_dictionary, means, means_for_all, rule }
import ./weighing { Line }

const pack = Question.measure("しめじ", "1パック")
const bunapi = Question.name("ぶなぴー")

fn recipe(id: recipes.Id, lines: [(Str, Str)]) -> Recipe {
  Recipe { id, ingredients: lines.map(((name, amount)) => Line { name, amount }) }
}

fn Catalog.news(edit self) -> List<Text> {
  @take_notices().map(notice => {
    release = notice.recipe else return "{notice.id}{notice.revision} withdrawn"
    weights = release.ingredients.map(line => match line {
      :weighed(weighed) => weighed.grams.text().without_trailing_zeros()
      :unmeasurable(_) => "-"
    })

    "{notice.id}{notice.revision} {weights.join(" ")}"
  })
}

test "answers release recipes, and corrections reissue or withdraw the ones that used them" {
  var catalog = Catalog(demo_dictionary()), answers: Answers = Map()
  catalog.submit(recipe("a", [("しめじ", "50g")]))
  catalog.submit(recipe("b", [("卵", "1個"), ("しめじ", "1パック")]))
  catalog.submit(recipe("c", [("ブナピー", "2パック")]))
  expect catalog.news() == ["a1 50"]
  expect catalog.waiting()
    == [Waiting { id: "b", questions: [pack] }, Waiting { id: "c", questions: [bunapi] }]

  rule(edit answers, bunapi, :ingredient("しめじ"))
  catalog.learn(counted(answers))
  expect catalog.news().is_empty()

  rule(edit answers, pack, :grams(100))
  catalog.learn(counted(answers))
  expect catalog.news() == ["b1 50 100", "c1 200"]

  rule(edit answers, pack, :grams(90))
  catalog.learn(counted(answers))
  expect catalog.news() == ["b2 50 90", "c2 180"]

  rule(edit answers, bunapi, :ingredient("豚肉"))
  catalog.learn(counted(answers))
  expect catalog.news() == ["c3 withdrawn"]

  rule(edit answers, pack, :unmeasurable)
  catalog.learn(counted(answers))
  expect catalog.news() == ["b3 50 -"]
}

test "a recipe that's sent again is reissued only if it changed, even after a restart" {
  var catalog = Catalog(demo_dictionary())
  catalog.submit(recipe("a", [("卵", "1個")]))
  issued = Map.of(catalog.take_notices(), notice => (notice.id, notice))

  catalog = Catalog(demo_dictionary(), issued: issued)
  catalog.submit(recipe("a", [("卵", "1個")]))
  expect catalog.news().is_empty()
  catalog.submit(recipe("a", [("卵", "2個")]))
  catalog.submit(recipe("a", [("卵", "2ダース")]))
  expect catalog.news() == ["a2 100", "a3 withdrawn"]
}

test "a question shows the first line that waits for it, in its recipe" {
  var catalog = Catalog(demo_dictionary())
  catalog.submit(Recipe { ..recipe("a", [("卵", "1個"), ("シメジ", "2ぱっく")]), title: "鍋" })
  catalog.submit(recipe("b", [("しめじ", "1パック"), ("卵", "")]))
  expect catalog.wording(pack)?.text
    == "How many grams is しめじ 「1パック」? In 鍋: シメジ 2ぱっく = 2 × 「1パック」"
  expect catalog.wording(:measure("卵", ""))?.text
    == "How many grams is 卵 when no amount is given? In b: 卵 "
  expect catalog.wording(bunapi) is none
}

test "a question gives its line's count, unless that's 1 or it's about a name or a spoonful" {
  (name, amount, ending) = each(
    ("豚肉", "200g前後", " = 200 × 「1g前後」"),
    ("豚肉", "1/3枚", " = 0.333333 × 「1枚」"),
    ("豚肉", "2〜3ビン", " = 2.5 × 「1ビン」"),
    ("豚肉", "0枚", " = 0 × 「1枚」"),
    ("豚肉", "1.0枚", ""),
    ("豚肉", "半分", ""),
    ("味噌", "大さじ2", ""),
    ("味噌", "小さじ2", ""),
    ("ケール", "2枚", ""),
  )
  var catalog = Catalog(demo_dictionary())
  catalog.submit(recipe("a", [(name, amount)]))
  expect catalog.wording(catalog.waiting()[0].questions[0])?.text is some(text)
    and text.ends_with("? In a: {name} {amount}{ending}")
}

test "a question that a meaning leads to has the meaning's kana, and the multiplied count" {
  var answers: Answers = Map()
  rule(edit answers, bunapi, :ingredient("しめじ"))
  rule(edit answers, :measure("しめじ", "半分"), means("1/2箱"))
  rule(edit answers, :measure("しめじ", "1箱"), means("3ビン"))
  var catalog = Catalog(demo_dictionary(), counted(answers))
  catalog.submit(recipe("a", [("ブナピー", "半分")]))
  expect catalog.wording(:measure("しめじ", "1びん"))?.text
    == "How many grams is しめじ 「1ビン」? In a: ブナピー 半分 = 1.5 × 「1ビン」"
}

test "a shared meaning's correction reissues its users, and an own answer takes its place" {
  var catalog = Catalog(demo_dictionary()), answers: Answers = Map()
  for (id, name) in [("a", "醤油"), ("b", "砂糖"), ("c", "塩"), ("d", "豚肉")] {
    catalog.submit(recipe(id, [(name, "大2")]))
  }

  steps: List<(Text, questions.Ruling, List<Text>)> = [
    ("醤油", means("大さじ1"), ["a1 36"]),
    ("醤油", means_for_all("大さじ1"), ["a2 36", "b1 18", "c1 36"]),
    ("塩", :grams(15), ["c2 30"]),
    ("醤油", means_for_all("小さじ1"), ["a3 12", "b2 6"]),
    ("醤油", means("小さじ1"), ["a4 12", "b3 withdrawn"]),
  ]
  for (name, ruling, news) in steps {
    rule(edit answers, :measure(name, "大1"), ruling)
    catalog.learn(counted(answers))
    expect catalog.news() == news
  }
}

test "a question that a shared meaning didn't settle has the count from before that meaning" {
  var answers: Answers = Map()
  rule(edit answers, :measure("しめじ", "1箱"), means("3ビン"))
  rule(edit answers, :measure("味噌", "1びん"), means_for_all("5袋"))
  var catalog = Catalog(demo_dictionary(), counted(answers))
  catalog.submit(recipe("a", [("しめじ", "2箱")]))
  expect catalog.wording(:measure("しめじ", "1びん"))?.text
    == "How many grams is しめじ 「1ビン」? In a: しめじ 2箱 = 6 × 「1ビン」"
}

fn order(dish: Dish, items: [Item]) -> Recipe {
  recipe(dish.name, items.map(item => (item.written, item.amount)))
}

// Returns the answer's number.
fn decide(edit answers: Answers, item: Item, choice: Choice) -> Int {
  question: Question = if item.is_name() {
    :name(item.written)
  } else {
    :measure(item.written, "1パック")
  }

  rule(edit answers, question, match choice {
    :first => if item.is_name() { :ingredient("しめじ") } else { :grams(100) }
    :second => if item.is_name() { :ingredient("豚肉") } else { :grams(200) }
    :unmeasurable => :unmeasurable
  })

  answers[question].number
}

// The worker may find several answers and corrections at once.
type Change = submit(Dish, Items) | decide((Item, Choice), Extra)
type Extra = List<(Item, Choice)> where it.size <= 2

// A change is always saved, but the worker may stop before or after it has sent the notices.
type Fate = carries_on | stops_before_sending | stops_after_sending

fn restarted(model: Model, answers: Answers, issued: Map<Text, Notice>) -> Catalog {
  var catalog = Catalog(demo_dictionary(), counted(answers), issued)
  for dish, items in model.dishes { catalog.submit(order(dish, items)) }
  catalog
}

fn check_steps(steps: [(Change, Fate)]) {
  var catalog = Catalog(demo_dictionary()), model = Model(), is_running = true
  var answers: Answers = Map(), issued = Map<Text, Notice>()
  for (change, fate) in steps {
    match change {
      :submit(dish, items) => {
        model.submit(dish, items)
        catalog.submit(order(dish, items))
      }
      :decide(first, others) => {
        for (item, choice) in [first] + others {
          model.decide(item, decide(edit answers, item, choice), choice)
        }

        catalog.learn(counted(answers))
      }
    }

    if fate is :stops_before_sending {
      is_running = false
      continue
    }

    if not is_running { catalog = restarted(model, answers, issued) }
    notices = catalog.take_notices()
    expect notices.map(notice => summary(notice)) == model.notices()
    expect catalog.waiting().size == model.parked_count()
    for notice in notices { issued[notice.id] = notice }
    is_running = fate is :carries_on
  }
}

test "after every step, exactly the right recipes go out" (changes: List<Change>) {
  check_steps(changes.map(change => (change, Fate.carries_on)))
}

test "restarts lose no notice and add none" (steps: List<(Change, Fate)>) { check_steps(steps) }
