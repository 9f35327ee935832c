// A small world, and a model of its notices that's written from the spec. There are two names and
// two measures to ask about.
import ./recipes { Notice }

pub table Item | written: Str | amount: Str {
  egg          | "たまご"     | "1個"
  shimeji      | "しめじ"     | "1パック"
  pork         | "豚肉"       | "1パック"
  x            | "x"          | "1パック"
  y            | "y"          | "1パック"
}

pub fn Item.is_name(self) -> Bool { self is :x | :y }

// What an editor may say of a name, or of a measure.
pub table Choice | ingredient: Item? | grams: Int? {
  first          | :shimeji          | 100
  second         | :pork             | 200
  unmeasurable   | none              | none
}

pub type Dish = a | b | c
pub type Items = List<Item> where 1 <= it.size <= 3

pub data Decision { number: Int, version: Int, choice: Choice }

// What a dish was last released with.
data Basis { items: List<Item>, used: Set<Item>, is_corrected: Bool = false }

pub type Model {
  pub readonly dishes: Map<Dish, List<Item>> = Map(),
  pub readonly decisions: Map<Item, Decision> = Map(),
  released: Map<Dish, Basis> = Map(),
  revisions: Map<Dish, Int> = Map(),
}

pub fn Model.new() -> Model { Model {} }

pub fn Model.submit(edit self, dish: Dish, items: [Item]) { @dishes[dish] = copy items }

// Answers the question about an item under this number, or corrects its answer if it has one.
pub fn Model.decide(edit self, item: Item, number: Int, choice: Choice) {
  version = (@decisions.get(item)?.version else 0) + 1
  @decisions[item] = Decision { number, version, choice }
  for _, edit basis in @released {
    if basis.used.has(item) { basis.is_corrected = true }
  }
}

pub fn Model.parked_count(self) -> Int { @dishes.size - @released.size }

// Says whether some dish has a line that waits for the answer about this item.
pub fn Model.awaits(self, asked: Item) -> Bool {
  not @decisions.has(asked) and @dishes.any((_, items) => {
    items.any(item => {
      item == asked or (item.is_name() and @decisions.get(item)?.choice.ingredient == asked)
    })
  })
}

// Returns the notices that are owed since the last call, as `summary` writes them.
pub fn Model.notices(edit self) -> List<Text> {
  var owed = List<Text>()
  for dish, items in @dishes {
    now = @weigh_all(items)
    is_due = if @released.get(dish) is some(basis) {
      basis.is_corrected or basis.items != items
    } else {
      now is not none
    }

    if not is_due { continue }
    @revisions.increment(dish)
    heading = "{dish.name}{@revisions[dish]}"
    if now is some((weights, used)) {
      cited = used.map(item => (@decisions[item].number, @decisions[item].version))
      owed.push("{heading} {weights} {cited.sorted()}")
      @released[dish] = Basis { items, used }
    } else {
      owed.push("{heading} withdrawn")
      _ = @released.swap_remove(dish)
    }
  }

  owed
}

fn Model.weigh_all(self, items: [Item]) -> (List<Text>, Set<Item>)? {
  var weights = List<Text>(), used = Set<Item>()
  for item in items { weights.push(try @weigh(item, edit used)) }
  (weights, used)
}

// Returns a line's ingredient and weight, if it has them yet, and adds what it used to `used`.
fn Model.weigh(self, item: Item, edit used: Set<Item>) -> Text? {
  if item is :egg { return "卵=50" }
  choice = (try @decisions.get(item)).choice
  used.add(item)
  if item.is_name() { return @weigh(choice.ingredient else return "=-", edit used) }
  grams = choice.grams else return "{item.written}=-"
  "{item.written}={grams}"
}

pub fn summary(notice: Notice) -> Text {
  heading = "{notice.id}{notice.revision}"
  release = notice.recipe else return "{heading} withdrawn"
  weights = release.ingredients.map(line => match line {
    :weighed(weighed) => "{weighed.ingredient}={weighed.grams.text().without_trailing_zeros()}"
    :unmeasurable(marked) => "{marked.ingredient else ""}=-"
  })

  "{heading} {weights} {release.answers.map(cited => (cited.question, cited.version)).sorted()}"
}
