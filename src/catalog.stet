// Every recipe, waiting or released, kept up to date with the editors' answers.
import ./backing
import ./dictionary { Dictionary }
import ./questions {
  Answers, InForce, Question, are_numbered_apart, in_step, is_newly_answered, only_adds,
}
import ./recipes { Citation, Notice, Recipe, Release, describes }
import ./weighing { Need, Reading, read_line, reads_as }

data Entry { recipe: Recipe, readings: List<Reading> }

pub type Catalog {
  dictionary: Dictionary,
  answers: InForce,
  entries: List<Entry> = [],
  positions: Map<Text, Size> = Map(),
  history: History,
  submissions: Int = 0,
}
  // No line is ever left as an earlier answer had it, or waiting for one that has come.
  claim every entry in @entries { is_current(entry, @dictionary, @answers) }
  claim every method except [learn] { identical(@answers, old @answers) }

  // Each id has one recipe.
  claim every at, entry in @entries { @positions.get(entry.recipe.id) == at }
  claim every id, at in @positions { at < @entries.size and @entries[at].recipe.id == id }

  // Each recipe's latest notice says what its lines come to now.
  claim every entry in @entries { is_announced(entry, @history.latest, @answers) }

  // A notice is queued exactly when it becomes the latest of a recipe that's here. So with the
  // claim above, each one was true of that recipe's lines when it was queued.
  claim every method except [take_notices] {
    every id: Text {
      is_quiet(id, old @history, @history)
        or (is_sent_once(id, old @history, @history) and @positions.has(id))
    }
  }

spec fn is_current(entry: Entry, dictionary: Dictionary, answers: InForce) -> Bool {
  entry.readings.size == entry.recipe.ingredients.size and every at, reading in entry.readings {
    reads_as(entry.recipe.ingredients[at], reading, dictionary, answers)
  }
}

spec fn is_announced(entry: Entry, latest: Map<Text, Notice>, answers: InForce) -> Bool {
  describes(latest.get(entry.recipe.id)?.recipe, entry.recipe.title, entry.readings, answers)
}

// The latest notice of each recipe, and the notices that haven't been collected for delivery.
data History { latest: Map<Text, Notice>, outgoing: List<Notice> = [] }

spec fn History.queued(self, id: Str) -> [Notice] { @outgoing.filter(notice => notice.id == id) }

spec fn History.is_released(self, id: Str) -> Bool { @latest.get(id)?.recipe is not none }

// Nothing has been issued for this id.
spec fn is_quiet(id: Str, before: History, after: History) -> Bool {
  after.latest.get(id) == before.latest.get(id) and after.queued(id) == before.queued(id)
}

// One notice has been issued for this id. It has the next revision, and says something new.
spec fn is_sent_once(id: Str, before: History, after: History) -> Bool {
  notice = after.latest.get(id) else return false
  last = before.latest.get(id)
  after.queued(id) == before.queued(id) + [notice]
    and notice.revision == (last?.revision else 0) + 1
    and notice.recipe != last?.recipe
}

// `issued` has the latest notice of each recipe from earlier runs.
pub fn Catalog.new(
  take dictionary: Dictionary,
  take answers: InForce = InForce {},
  take issued: Map<Text, Notice> = Map(),
) -> Catalog {
  claim result.history.outgoing.is_empty() and result.history.latest == issued

  Catalog { dictionary, answers, history: History { latest: issued } }
}

// Adds a recipe, or replaces the one with its id.
pub fn Catalog.submit(edit self, take recipe: Recipe) {
  // The recipe is kept as it came, and no other is lost or gets a notice.
  claim any entry in @entries { entry.recipe == recipe }
  claim every at, entry in old @entries {
    entry.recipe.id == recipe.id or @entries.get(at) == entry
  }

  claim every id: Text { id == recipe.id or is_quiet(id, old @history, @history) }

  entry = read_recipe(recipe, @dictionary, @answers)
  @history.review(entry, @answers)
  @submissions += 1
  if @positions.get(entry.recipe.id) is some(position) {
    @entries[position] = entry
  } else {
    @positions[entry.recipe.id] = @entries.size
    @entries.push(entry)
  }
}

pub fn Catalog.submission_count(self) -> Int { @submissions }

fn read_recipe(take recipe: Recipe, dictionary: Dictionary, answers: InForce) -> Entry {
  claim is_current(result, dictionary, answers)
  claim result.recipe == recipe

  readings = recipe.ingredients.map(line => read_line(line, dictionary, answers))
  Entry { recipe, readings }
}

// Applies whichever of `answers` are new or corrected.
pub fn Catalog.learn(edit self, take answers: InForce) {
  claim identical(@answers, old answers)
  claim @entries.size == old @entries.size
    and every at, entry in old @entries { @entries[at].recipe == entry.recipe }

  // A released recipe is reissued, once, if it used an answer that has been corrected. Otherwise it
  // gets no notice, unless it used a shared meaning where its ingredient now has its own answer.
  // The desk's claims say that its answers meet this condition.
  spec is_from_desk = in_step(old @answers, old answers)
  claim if is_from_desk {
    every entry in old @entries {
      if (old @history).is_released(entry.recipe.id) {
        if used_corrected(entry, old @answers, @answers) {
          is_sent_once(entry.recipe.id, old @history, @history)
        } else {
          is_quiet(entry.recipe.id, old @history, @history)
            or gained_own_answer(entry, old @answers, @answers)
        }
      }
    }
  }

  // Teaching reissues only the recipes with a line that comes to the question that was taught.
  claim every taught: Question {
    if only_adds(taught, old @answers, old answers) {
      every entry in old @entries {
        if (old @history).is_released(entry.recipe.id) {
          is_quiet(entry.recipe.id, old @history, @history)
            or any reading in entry.readings { reading.consulted.has(taught) }
        }
      }
    }
  }

  for done, edit entry in @entries {
    invariant if is_from_desk {
      every at in 0..done {
        id = (old @entries)[at].recipe.id
        has_changed = @history.latest.get(id) != (old @history).latest.get(id)
        if (old @history).is_released(id) {
          if used_corrected((old @entries)[at], @answers, answers) {
            has_changed
          } else {
            not has_changed or gained_own_answer((old @entries)[at], @answers, answers)
          }
        }
      }
    }

    invariant every at in 0..@entries.size { @entries[at].recipe == (old @entries)[at].recipe }
    invariant every at in done..@entries.size { @entries[at] == (old @entries)[at] }
    invariant every at in 0..done { is_current(@entries[at], @dictionary, answers) }
    invariant every at in 0..done { is_announced(@entries[at], @history.latest, answers) }
    invariant every id: Text {
      is_quiet(id, old @history, @history)
        or (is_sent_once(id, old @history, @history)
          and @positions.get(id) is some(at)
          and at < done)
    }

    if is_affected(entry, @answers, answers) {
      spec was = entry
      spec before = @history
      entry = read_recipe(entry.recipe, @dictionary, answers)
      @history.review(entry, answers)
      proof if is_from_desk and before.is_released(was.recipe.id) {
        is_outdated(was, entry, before.latest, @answers, answers)
      }
    } else {
      proof stays_current(entry, @dictionary, @answers, answers)
      proof stays_announced(entry, @history.latest, @answers, answers)
    }
  }

  @answers = answers
}

spec fn used_corrected(entry: Entry, before: InForce, after: InForce) -> Bool {
  any reading in entry.readings {
    any question in reading.consulted { before.get(question) is some(used) and after.lacks(used) }
  }
}

spec fn gained_own_answer(entry: Entry, before: InForce, after: InForce) -> Bool {
  any reading in entry.readings {
    any question in reading.consulted { is_newly_answered(question, before, after) }
  }
}

// A release that used a corrected answer cites a version that no current release can.
proof fn is_outdated(
  was: Entry,
  now: Entry,
  latest: Map<Text, Notice>,
  before: InForce,
  after: InForce,
) {
  require in_step(before, after), now.recipe.id == was.recipe.id
  require latest.get(was.recipe.id)?.recipe is not none
  require is_announced(was, latest, before), is_affected(was, before, after)
  claim used_corrected(was, before, after) or gained_own_answer(was, before, after)
  claim if used_corrected(was, before, after) { not is_announced(now, latest, after) }
}

fn is_affected(entry: Entry, before: InForce, after: InForce) -> Bool {
  entry.readings.any(reading => {
    reading.consulted.any(question => not before.agrees_with(after, question))
  })
}

proof fn stays_current(entry: Entry, dictionary: Dictionary, before: InForce, after: InForce) {
  require is_current(entry, dictionary, before), not is_affected(entry, before, after)
  claim is_current(entry, dictionary, after)
}

proof fn stays_announced(entry: Entry, latest: Map<Text, Notice>, before: InForce, after: InForce) {
  require is_announced(entry, latest, before), not is_affected(entry, before, after)
  claim is_announced(entry, latest, after)
}

fn History.review(edit self, entry: Entry, answers: InForce) {
  claim is_announced(entry, @latest, answers)
  claim is_quiet(entry.recipe.id, old self, self) or is_sent_once(entry.recipe.id, old self, self)
  claim every id: Text { id == entry.recipe.id or is_quiet(id, old self, self) }

  @issue(entry.recipe.id, recipes.release(entry.recipe.title, entry.readings, answers))
}

fn History.issue(edit self, id: Str, take release: Release?) {
  notice = next_notice(id, @latest.get(id), release) else return
  @latest[id] = notice
  @outgoing.push(notice)
}

// Returns none if the last notice, or the lack of one, already says the right thing.
fn next_notice(id: Str, last: read Notice?, take release: Release?) -> Notice? {
  claim (result is none) == (last?.recipe == old release)
  claim if result is some(notice) {
    notice.id == id
      and notice.recipe == old release
      and notice.revision == if last is some(earlier) { earlier.revision + 1 } else { 1 }
  }

  if last?.recipe == release { return none }
  Notice { id, revision: (last?.revision else 0) + 1, recipe: release }
}

pub fn Catalog.take_notices(edit self) -> List<Notice> {
  // Each notice is handed over once, as it was queued.
  claim result == old @history.outgoing and @history.outgoing.is_empty()
  claim identical(@history.latest, old @history.latest) and @entries == old @entries

  replace(edit @history.outgoing, [])
}

// Returns the recipes whose latest notice, sent or queued, a desk's answers don't back. An old
// notice whose recipe isn't on record is left out, since trusting a desk can't reissue it.
pub fn Catalog.unbacked_recipes(self, given: Answers) -> List<Text> {
  claim if are_numbered_apart(given) {
    every id: Text {
      result.has(id)
        == (@positions.has(id)
          and @history.latest.get(id) is some(notice)
          and backing.is_behind(given, notice))
    }
  }

  backing.unbacked_recipes(@history.latest, given).filter(id => @positions.has(id))
}

// Returns what the latest notices cite, whether they're sent or queued.
pub fn Catalog.citations(self) -> Set<Citation> { backing.cited_by(@history.latest) }

// A recipe that has a stuck line won't be released by answers to its questions.
pub data Waiting { id: Text, questions: List<Question>, has_stuck_line: Bool = false }

// Returns the parked recipes, oldest first.
pub fn Catalog.waiting(self) -> List<Waiting> {
  @entries.filter_map(entry => {
    unknowns = recipes.unknowns(entry.readings)
    has_stuck_line = entry.readings.any(reading => reading.outcome is :stuck(_))
    if unknowns.is_empty() and not has_stuck_line { return none }
    Waiting { id: entry.recipe.id, questions: unknowns, has_stuck_line }
  })
}

pub fn Catalog.needed_answers(self) -> Set<Question> {
  // Any other question is taken back, so none that a parked recipe waits for may be left out.
  claim every question: Question {
    result.has(question) == any entry in @entries { recipes.waits_for(entry.readings, question) }
  }

  var needed = Set<Question>()
  for entry in @entries { needed.extend(recipes.unknowns(entry.readings)) }

  needed
}

pub data Wording { question: Question, text: Text }

// Puts a question into words, in the kana of the first line that waits for it, and with that line
// as an example.
pub fn Catalog.wording(self, key: Question) -> Wording? {
  for entry in @entries {
    at = entry.readings.find_where(reading => reading.outcome is :unknown(asked) and asked == key)
      else continue
    line = entry.recipe.ingredients[at]
    need = line.need(entry.readings[at], @answers)
    asking = match need.question {
      :name(_) => "Which ingredient is 「{line.name}」?"
      :measure(ingredient, "") => "How many grams is {ingredient} when no amount is given?"
      :measure(ingredient, measure) => "How many grams is {ingredient} 「{measure}」?"
    }

    source = if entry.recipe.title.is_blank() { entry.recipe.id } else { entry.recipe.title }
    text = "{asking} In {source}: {line.name} {line.amount}{count_note(need)}"
    return Wording { question: need.question, text }
  }

  none
}

// Without this, an editor might give the weight of the whole line for one of its measure.
fn count_note(need: Need) -> Text {
  (:measure(_, measure), some(count)) = (need.question, need.count) else return ""
  if count == 1 { return "" }
  " = {count.text().without_trailing_zeros()} × 「{measure}」"
}
