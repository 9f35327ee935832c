// Chooses which questions to ask, and of whom. It only proposes: the desk keeps the rules.
//
// Recipes that lack the same answers form a group, and the group with the most recipes for each
// answer goes first. A question that's open counts as answered, so its partners come next.
import ./catalog { Waiting, Wording }
import ./desk { Desk, keys_taken }
import ./questions { Question }

pub type Load = Int where it >= 1

// Hands out questions until each editor has `max_load`, or there's nothing left to ask them.
pub fn hand_out(
  edit desk: Desk,
  waiting: [Waiting],
  max_load: Load,
  due: Moment,
  wording: fn(Question) -> Wording,
) {
  var backlog = Backlog(waiting, desk)
  loop {
    free = free_editors(desk, max_load)
    if free.is_empty() { return }
    best = backlog.best(question => free.any(editor => not desk.has_passed(editor, question)))
      else return
    question = backlog.candidates[best].question
    editor = free
        .filter(each => not desk.has_passed(each, question))
        .min_by(each => desk.load_of(each))
      else panic("the best question is one that a free editor can take")
    worded = wording(question)
    if not desk.ask(editor, worded.question, worded.text, due) {
      panic("the desk refused a question")
    }

    backlog.remove(best)
  }
}

pub fn free_editors(desk: Desk, max_load: Load) -> List<Text> {
  desk.on_duty.keys().filter(editor => desk.load_of(editor) < max_load)
}

// Once every editor on duty has passed on a question, no group that has it counts as releasing any
// recipes.
data Candidate { question: Question, is_passed_by_all: Bool, recipes: Int = 0 }

// `candidates` are oldest first. A group is a sorted list of positions there, with a count of the
// recipes that those answers would release.
type Backlog { candidates: List<Candidate> = [], groups: Map<List<Size>, Int> = Map() }

fn Backlog.new(waiting: [Waiting], desk: Desk) -> Backlog {
  taken = keys_taken(desk.open, desk.answers)
  var backlog = Backlog {}, positions = Map<Question, Size>()
  for recipe in waiting {
    var group = List<Size>()
    for question in recipe.questions {
      if taken.has(question) { continue }
      position = positions.get_or_insert(question, backlog.candidates.size)
      if position == backlog.candidates.size {
        is_passed_by_all = desk.on_duty.all(editor => desk.has_passed(editor, question))
        backlog.candidates.push(Candidate { question, is_passed_by_all })
      }

      backlog.candidates[position].recipes += 1
      group.push(position)
    }

    backlog.groups.get_or_insert(group.sorted(), 0) += if recipe.has_stuck_line { 0 } else { 1 }
  }

  backlog
}

// Higher is better, field by field.
data Rank { recipes_per_answer: F64, closeness: Int, recipes_waiting: Int, age: Int }
Rank is Ordered

fn Backlog.best(self, can_ask: fn(Question) -> Bool) -> Size? {
  var best: (Rank, Size)? = none
  for group, recipes in @groups {
    released = if group.any(position => @candidates[position].is_passed_by_all) {
      0
    } else {
      recipes
    }

    for position in group {
      candidate = @candidates[position]
      rank = Rank {
        recipes_per_answer: F64(released) / F64(group.size),
        closeness: -group.size,
        recipes_waiting: candidate.recipes,
        age: -position,
      }

      if best is some((leader, _)) and rank <= leader { continue }
      if can_ask(candidate.question) { best = (rank, position) }
    }
  }

  best?.1
}

// Counts a question as answered, which merges the groups that differed only in it.
fn Backlog.remove(edit self, asked: Size) {
  affected = @groups.filter_map((group, _) => if group.has(asked) { copy group } else { none })
  for group in affected {
    recipes = @groups.swap_remove(group) else panic("the group was just found")
    @groups.get_or_insert(group.filter(position => position != asked), 0) += recipes
  }
}
