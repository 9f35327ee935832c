// The editors' commands. They only use saved files, so they work whether or not the worker runs.
import cli
import error
import printf
import unicode
import ./amounts { Amount, tablespoon }
import ./backing
import ./desk { Desk }
import ./desk_file
import ./dictionary { Dictionary, Grams }
import ./inbox
import ./questions { Answer, Answers, InForce, Meaning, Question, Ruling, in_force }
import ./recipes { Recipe }
import ./sizes
import ./spelling
import ./weighing { Line, Reading, leads_back, needs_no_answer, read_line }
import ./workspace { Workspace }

pub type Name = Text where not unicode.trim(it).is_empty(), "can't be blank"

pub data Reply {
  known: Name?,        // it's this known ingredient, in any of its spellings
  new: Name?,          // it's an ingredient that the dictionary lacks
  grams: Grams?,       // one of the measure weighs this much
  means: Name?,        // one of the measure is this amount, as a cook would write it
  for_all: Bool,       // that meaning goes for every other ingredient too
  unmeasurable: Bool,  // such a line has no weight
}
  where [
    known is not none,
    new is not none,
    grams is not none,
    means is not none,
    unmeasurable,
  ].count(given => given) == 1, "give one of --is, --new, --grams, --means and --unmeasurable",
    means is not none or not for_all, "--for-all needs --means"

pub Reply is cli.Cli {
  known as "--is NAME", new as "--new NAME", grams as "--grams GRAMS", means as "--means AMOUNT"
}

// `corrected` is the number of the answer that this reply would replace.
fn Reply.ruling(self, dictionary: Dictionary, desk: Desk, corrected: Int? = none) -> Ruling {
  if @grams is some(grams) { return :grams(grams) }
  if @means is some(written) {
    meaning = Meaning { written, is_shared: @for_all }
    if meaning.amount().count == 0 { fail error.other("a meaning's count can't be zero") }
    return :means(meaning)
  }

  if @new is some(name) {
    return :ingredient(new_ingredient(name, dictionary, desk, corrected))
  }

  name = @known else return :unmeasurable

  // Without this, a slip of the keyboard would become an ingredient.
  known = find_ingredient(name, dictionary, desk.answers)
    else fail error.other("{name} isn't a known ingredient; to add it, use --new")
  :ingredient(known)
}

// Returns the spelling that an ingredient given by --new is filed under. An answer takes the one
// that's in use. In a correction the spelling may be the very thing that's being corrected, so it's
// taken as it was typed, or else refused.
fn new_ingredient(name: Str, dictionary: Dictionary, desk: Desk, corrected: Int?) -> Text {
  if dictionary.standard_name(spelling.key(name)) is some(standard) { return standard }
  if corrected is none and find_added(name, desk.answers) is some(added) { return added }

  used = other_spelling(name, desk, ignored: corrected) else return unicode.trim(name)
  if corrected is none { return used }
  fail error.other("{name} is already in use as {used}; only the dictionary can respell it")
}

// Finds another spelling of an ingredient on the desk, apart from in the answer that's `ignored`.
// Measures are asked and filed by the spelling, so with two of them each would be asked twice.
fn other_spelling(name: Str, desk: Desk, ignored: Int?) -> Text? {
  var in_use = List<Text>()
  for question, given in desk.answers {
    if given.ruling is :ingredient(added) and given.number != ignored { in_use.push(added) }
    if question is :measure(ingredient, _) { in_use.push(ingredient) }
  }

  for held in desk.open {
    if held.question is :measure(ingredient, _) { in_use.push(ingredient) }
  }

  key = spelling.key(name)
  in_use.first_where(used => used != unicode.trim(name) and spelling.key(used) == key)
}

fn find_ingredient(name: Str, dictionary: Dictionary, answers: Answers) -> Text? {
  dictionary.standard_name(spelling.key(name)) else find_added(name, answers)
}

// Finds an ingredient that an editor has named in an answer.
fn find_added(name: Str, answers: Answers) -> Text? {
  key = spelling.key(name)
  for _, answer in answers {
    if answer.ruling is :ingredient(added) and spelling.key(added) == key { return added }
  }

  none
}

pub fn sign_on(workspace: Workspace, editor: Str) {
  _ = desk_file.update(workspace, (edit desk) => desk.sign_on(editor))
}

pub fn sign_off(workspace: Workspace, editor: Str) {
  _ = desk_file.update(workspace, (edit desk) => desk.sign_off(editor))
}

pub fn answer(workspace: Workspace, editor: Str, number: Int, reply: Reply) {
  _ = desk_file.update(workspace, (edit desk) => {
    backing.stop_editor_if_behind(workspace, desk.answers)
    desk.answer(editor, number, reply.ruling(workspace.dictionary, desk))
    refuse_circle(desk.answers, number, workspace.dictionary)
  })
}

pub fn correct(workspace: Workspace, editor: Str, number: Int, reply: Reply) {
  _ = desk_file.update(workspace, (edit desk) => {
    backing.stop_editor_if_behind(workspace, desk.answers)
    desk.correct(editor, number, reply.ruling(workspace.dictionary, desk, corrected: number))
    refuse_circle(desk.answers, number, workspace.dictionary)
  })
}

pub fn teach(workspace: Workspace, editor: Str, name: Str, measure: Str, reply: Reply) {
  dictionary = workspace.dictionary
  taught = desk_file.update(workspace, (edit desk) => {
    backing.stop_editor_if_behind(workspace, desk.answers)
    ingredient = find_ingredient(name, dictionary, desk.answers)
      else fail error.other("{name} isn't a known ingredient")
    question = question_to_teach(ingredient, amounts.parse(measure), dictionary)
    given = desk.teach(editor, question, reply.ruling(dictionary, desk), dictionary)
    refuse_circle(desk.answers, given.number, dictionary)
    listing(question, given)
  })

  print(taught.value)
}

// Only a question that an editor could have been asked can be taught.
fn question_to_teach(ingredient: Str, amount: Amount, dictionary: Dictionary) -> Question {
  if needs_no_answer(ingredient, amount, dictionary) {
    fail error.other("that measure needs no answer: it's a weight, or the dictionary covers it")
  }

  if amounts.scale(amount.measure) is :milliliters(_) and amount.measure != tablespoon {
    fail error.other("teach 大さじ1, which covers every volume")
  }

  if amount.count != 1 {
    fail error.other("a reply is about one of a measure, so give {amount.measure}")
  }

  :measure(ingredient, amount.measure)
}

// `given` already has the reply, under `number`. If this fails, the desk isn't saved.
fn refuse_circle(given: Answers, number: Int, dictionary: Dictionary) {
  for asked, reply in given {
    if reply.number == number
        and reply.ruling is :means(meaning)
        and leads_back(
          asked.current(dictionary),
          meaning,
          dictionary,
          in_force(given, dictionary),
        ) {
      fail error.other("that meaning leads the measure back to itself")
    }
  }
}

pub fn skip(workspace: Workspace, editor: Str, number: Int) {
  _ = desk_file.update(workspace, (edit desk) => desk.skip(editor, number, Clock.now()))
}

pub fn list_questions(workspace: Workspace, editor: Str) {
  desk = desk_file.load(workspace)
  if not desk.on_duty.has(editor) { fail error.other("{editor} isn't on duty") }
  now = Clock.now()
  for held in desk.open {
    if held.editor != editor { continue }
    left = if held.due > now {
      "{(held.due - now).ms().ceil_div(60_000)} min left"
    } else {
      "overdue"
    }

    print("{held.number}. {held.wording} ({left})")
  }
}

pub fn list_answers(workspace: Workspace) {
  answers = desk_file.load(workspace).answers
  counted = in_force(answers, workspace.dictionary).own
  for question, given in answers {
    winner = counted[question.current(workspace.dictionary)].number
    note = if winner == given.number { "" } else { " (replaced by {winner})" }
    print(listing(question, given) + note)
  }
}

fn listing(question: Question, given: Answer) -> Text {
  ruling = match given.ruling {
    :ingredient(name) => name
    :grams(grams) => "{grams.text().without_trailing_zeros()} g"
    :means(meaning) => "「{meaning.written}」" + if meaning.is_shared { " for all" } else { "" }
    :unmeasurable => "unmeasurable"
  }

  "{given.number}. {subject(question)} = {ruling} ({given.editor}, version {given.version})"
}

pub fn list_waiting(workspace: Workspace) {
  sizes.refuse_if_cut(workspace, :accepted)
  desk = desk_file.load(workspace)
  answers = in_force(desk.answers, workspace.dictionary)
  holders = Map.of(desk.open, held => (held.question.current(workspace.dictionary), held.editor))
  for recipe in inbox.accepted_recipes(workspace) {
    delays = delays_of(recipe, workspace.dictionary, answers, holders)
    if delays.is_empty() { continue }
    print("{recipe.id}: {delays.map(delay => "{subject(delay.question)}{delay.note}").join(", ")}")
  }
}

// What a line is held up by. `note` says who has that question, or which answers to check.
data Delay { question: Question, note: Text }

// Returns each delay once, in the kana of the first line that has it. `holders` has the editor of
// each open question.
fn delays_of(
  recipe: Recipe,
  dictionary: Dictionary,
  answers: InForce,
  holders: Map<Question, Text>,
) -> List<Delay> {
  var listed = Set<(Question, Text)>(), delays = List<Delay>()
  for line in recipe.ingredients {
    delay = delay_of(line, read_line(line, dictionary, answers), answers, holders) else continue
    if listed.add((delay.question.key(), delay.note)) { delays.push(delay) }
  }

  delays
}

fn delay_of(
  line: Line,
  reading: Reading,
  answers: InForce,
  holders: Map<Question, Text>,
) -> Delay? {
  match reading.outcome {
    :resolved(_) => none
    :unknown(key) => Delay {
      question: line.need(reading, answers).question,
      note: holders.get(key).map(editor => " (with {editor})") else "",
    }
    :stuck(ingredient) => Delay {
      question: :measure(ingredient, amounts.parse(line.amount).measure),
      note: " (check answers {meanings_followed(reading, answers).join(", ")})",
    }
  }
}

// Returns their numbers, lowest first.
fn meanings_followed(reading: Reading, answers: InForce) -> List<Text> {
  followed = reading.consulted
    .map(question => answers.own[question])
    .filter(given => given.ruling is :means(_))
  followed.map(given => given.number).sorted().map(number => "{number}")
}

fn subject(question: Question) -> Text {
  match question {
    :name(key) => "「{key}」"
    :measure(ingredient, measure) => "{ingredient} 「{measure}」"
  }
}

// Cooks write these texts, so they mustn't reach a terminal as they are.
fn print(line: Str) { Console.print(printf.replace_control_chars(line)) }
