// What the worker and the editors share: who is on duty, who has which question, and the answers.
part older_desks

import json { Json }
import ./counters
import ./dictionary { Dictionary }
import ./questions {
  Answer, Answers, Question, Ruling, are_numbered_apart, fits, follows, in_force, only_adds,
  same_except, shared_measure, shares_once,
}
import ./spelling { editor_key }

// A question gets a new number each time that it's asked, so a late answer can't match.
pub data Assignment { number: Int, question: Question, wording: Text, editor: Text, due: Moment }

// The editors who skipped a question or left it unanswered, and when the last one did.
data Passes { editors: Set<Text>, latest: Moment }

pub type Desk {
  pub readonly on_duty: Set<Text> = Set(),
  pub readonly open: List<Assignment> = [],
  pub readonly answers: Answers = Map(),
  passes: Map<Question, Passes> = Map(),  // by key
  last_number: Int = 0,
}
  // The same question is never open with two editors at once.
  // allow(slow-guard): a few editors have a few questions each.
  claim every one in @open { @open.count(other => other.question == one.question) == 1 }

  // Nobody is asked a question that has its answer.
  claim every assignment in @open { not @answers.has(assignment.question) }
  claim every question, answer in @answers { fits(question, answer.ruling) }

  // Both hold whatever the kana, too. An older release's desk may break this until `from_saved` has
  // mended it, so it can't be asked of every desk that's read.
  claim every method {
    if asks_once(old @open, old @answers) { asks_once(@open, @answers) }
  }

  // A measure is never given a second shared meaning.
  claim every method {
    if shares_once(old @answers) { shares_once(@answers) }
  }

  // No two open questions or answers share a number.
  // allow(slow-guard): a few editors have a few questions each.
  claim every one in @open {
    every other in @open { other.number != one.number or other == one }
  }

  // allow(slow-guard): as above.
  claim every assignment in @open {
    every _, answer in @answers { answer.number != assignment.number }
  }

  // The second follows from the first, which is quick enough to test each time the desk is loaded.
  claim has_no_repeated_number(@answers)
  claim are_numbered_apart(@answers)

  // A number is never used again: an assignment is either an earlier one, unchanged, or has a
  // higher number than any before it.
  claim every assignment in @open { assignment.number <= @last_number }
  claim every _, answer in @answers { answer.number <= @last_number }
  claim every method {
    @last_number >= old @last_number and every assignment in @open {
      (old @open).has(assignment) or assignment.number > old @last_number
    }
  }

  // Only a correction changes an answer, and only an editor's reply adds one.
  claim every method except [correct] {
    every question, answer in old @answers { @answers.get(question) == answer }
  }

  claim every method except [answer, teach, correct] { identical(@answers, old @answers) }

  // The catalog relies on this to tell what has been corrected.
  claim every method { follows(old @answers, @answers) }

pub Desk is Json { is_saved = true }

spec fn is_taken(key: Question, open: [Assignment], answers: Answers) -> Bool {
  (any held in open { held.question.key() == key })
    or any answered, _ in answers { answered.key() == key }
}

// No open question is another's respelling, or an answered one's.
pub spec fn asks_once(open: [Assignment], answers: Answers) -> Bool {
  every one in open {
    (every other in open { other.question.key() != one.question.key() or other == one })
      and every answered, _ in answers { answered.key() != one.question.key() }
  }
}

fn has_no_repeated_number(answers: Answers) -> Bool {
  claim result == are_numbered_apart(answers)
  claim never panics
  claim terminates

  var seen = Map<Int, Question>()
  for question, answer in answers {
    invariant every other, given in answers { _rest.has(other) or seen.get(given.number) == other }
    invariant every number, other in seen {
      not _rest.has(other) and answers.get(other)?.number == number
    }

    if seen.has(answer.number) { return false }
    seen[answer.number] = question
  }

  true
}

pub table Refusal | message: LogLine {
  not_yours       | "that question isn't open with you; it may have been taken back"
  not_answered    | "no answer has that number"
  wrong_kind      | "a name takes an ingredient, and a measure takes --grams or, unless it's 大さじ1, --means"
}

pub Refusal is Shown {
  fn text(self) -> LogLine { @message }
}

pub data AlreadyShared { number: Int }

pub AlreadyShared is Shown {
  fn text(self) -> LogLine {
    "answer {@number} already gives that measure a meaning for all"
  }
}

pub data AlreadyAnswered { number: Int }

pub AlreadyAnswered is Shown {
  fn text(self) -> LogLine {
    "answer {@number} already covers that measure; to change it, use correct"
  }
}

// The ruling would give the question's measure a second shared meaning.
spec fn is_second_share(question: Question, ruling: Ruling, answers: Answers) -> Bool {
  shared_measure(question, ruling) is some(key) and any other, given in answers {
    other != question and shared_measure(other, given.ruling) == key
  }
}

fn refuse_second_share(question: Question, ruling: Ruling, answers: Answers) {
  claim fails == is_second_share(question, ruling, answers)

  key = shared_measure(question, ruling) else return
  for other, given in answers {
    if other != question and shared_measure(other, given.ruling) == key {
      fail AlreadyShared { number: given.number }
    }
  }
}

spec fn suits(question: Question, ruling: Ruling, answers: Answers) -> Bool {
  fits(question, ruling) and not is_second_share(question, ruling, answers)
}

fn refuse_unsuited(question: Question, ruling: Ruling, answers: Answers) {
  claim succeeds == suits(question, ruling, answers)

  if not fits(question, ruling) { fail Refusal.wrong_kind }
  refuse_second_share(question, ruling, answers)
}

pub fn Desk.new() -> Desk { Desk {} }

pub fn Desk.has_sound_counters(self) -> Bool {
  counters.is_sound(@last_number) and @answers.all((_, answer) => counters.is_sound(answer.version))
}

pub fn Desk.sign_on(edit self, editor: Str) { @on_duty.add(editor) }

pub fn Desk.sign_off(edit self, editor: Str) {
  // Their questions are freed, and nobody else's.
  claim @open == (old @open).filter(assignment => assignment.editor != editor)

  @on_duty.retain(other => other != editor)
  keep_open(edit @open, assignment => assignment.editor != editor)
}

pub fn Desk.load_of(self, editor: Str) -> Int {
  @open.count(assignment => assignment.editor == editor)
}

pub fn Desk.has_passed(self, editor: Str, question: Question) -> Bool {
  @passes.get(question.key()) is some(passes) and passes.editors.has(editor)
}

// Returns the keys of the questions that are open or answered.
pub fn keys_taken(open: [Assignment], answers: Answers) -> Set<Question> {
  claim every key: Question { result.has(key) == is_taken(key, open, answers) }

  var keys = Set<Question>()
  for question, _ in answers { keys.add(question.key()) }
  for held in open { keys.add(held.question.key()) }

  keys
}

// Returns false, and does nothing, if this editor mustn't be asked this question.
pub fn Desk.ask(edit self, editor: Str, question: Question, wording: Str, due: Moment) -> Bool {
  // An editor on duty can be asked any question that's free, unless they've passed on it.
  claim result
    == ((old @on_duty).has(editor)
      and not (old self).has_passed(editor, question)
      and not is_taken(question.key(), old @open, old @answers))

  // The question that's opened is the one that was given, with that editor and that deadline.
  claim if result {
    @open.last() is some(asked)
      and (asked.question, asked.editor, asked.due) == (question, editor, due)
      and @open == old @open + [asked]
  } else {
    identical(self, old self)
  }

  if not @on_duty.has(editor) or @has_passed(editor, question) { return false }
  if keys_taken(@open, @answers).has(question.key()) { return false }

  @last_number += 1
  @open.push(Assignment { number: @last_number, question, wording, editor, due })
  true
}

fn Desk.question_held(self, editor: Str, number: Int) -> Question {
  held = @open.first_where(each => each.number == number and each.editor == editor)
    else fail Refusal.not_yours
  held.question
}

pub fn Desk.answer(edit self, editor: Str, number: Int, ruling: Ruling) {
  // Only the editor who has a question can answer it.
  claim identical(self, old self)
    or any held in old @open { held.number == number and held.editor == editor }

  // A confirmed answer is on record, and a refused one changes nothing.
  spec given = Answer { number, version: 1, ruling, editor }
  claim if succeeds {
    any _, recorded in @answers { recorded == given }
  }

  claim if fails { identical(self, old self) }

  // The holder's answer is accepted if it suits the question. It's filed under the question that
  // they were asked and no other, and closes just that one.
  claim every held in old @open {
    if held.number == number and held.editor == editor {
      succeeds == suits(held.question, ruling, old @answers)
        and if succeeds {
          @answers.get(held.question) == given
            and same_except(held.question, old @answers, @answers)
            and @open == (old @open).filter(other => other.question != held.question)
        }
    }
  }

  // An editor who never saw the confirmation may send the same answer again.
  answer = Answer { number, version: 1, ruling, editor }
  if @answers.any((_, earlier) => earlier == answer) { return }

  question = @question_held(editor, number)
  refuse_unsuited(question, ruling, @answers)
  keep_open(edit @open, assignment => assignment.question != question)
  file_answer(edit @answers, edit @passes, question, answer)
}

// Answers a question without its being asked, under the number that the next one would have had.
pub fn Desk.teach(
  edit self,
  editor: Str,
  question: Question,
  ruling: Ruling,
  dictionary: Dictionary,
) -> Answer {
  spec key = question.current(dictionary)
  spec before = in_force(old @answers, dictionary)

  // It's accepted exactly when no answer covers the question, and the ruling suits it.
  claim succeeds == (not before.own.has(key) and suits(question, ruling, old @answers))
  claim if fails { identical(self, old self) }

  // It's filed as a first answer is, under a new number, and closes just the questions it covers.
  claim if succeeds {
    result.number == old @last_number + 1
      and (result.version, result.ruling, result.editor) == (1, ruling, editor)
      and @answers.get(question) == result
      and same_except(question, old @answers, @answers)
      and @open == (old @open).filter(held => held.question.current(dictionary) != key)
  }

  // It counts, and puts no other answer out of force. The catalog's claim about teaching asks this.
  claim if succeeds and shares_once(old @answers) {
    in_force(@answers, dictionary).own.get(key) == result
      and only_adds(key, before, in_force(@answers, dictionary))
  }

  taught = question.current(dictionary)
  if in_force(@answers, dictionary).own.get(taught) is some(earlier) {
    fail AlreadyAnswered { number: earlier.number }
  }

  refuse_unsuited(question, ruling, @answers)

  // Left open under an earlier name, it could get an answer whose lower number would replace this.
  keep_open(edit @open, assignment => assignment.question.current(dictionary) != taught)
  @last_number += 1
  answer = Answer { number: @last_number, version: 1, ruling, editor }
  file_answer(edit @answers, edit @passes, question, answer)
  answer
}

pub fn Desk.correct(edit self, editor: Str, number: Int, ruling: Ruling) {
  claim every question, answer in old @answers {
    answer.number == number or @answers.get(question) == answer
  }

  // A correction is accepted exactly when an answer has that number and the ruling suits it.
  claim succeeds == any question, earlier in old @answers {
    earlier.number == number and suits(question, ruling, old @answers)
  }

  claim if fails { identical(self, old self) }
  claim @open == old @open

  // That answer then has the ruling, in a new version if it differs. No other answer changes.
  claim every question, earlier in old @answers {
    if succeeds and earlier.number == number {
      same_except(question, old @answers, @answers)
        and @answers.get(question) is some(now)
        and if earlier.ruling.is_same_as(ruling) {
          now == earlier
        } else {
          now.number == number
            and now.version == earlier.version + 1
            and now.ruling == ruling
            and now.editor == editor
        }
    }
  }

  question = @answers.keys().first_where(each => @answers[each].number == number)
    else fail Refusal.not_answered
  refuse_unsuited(question, ruling, @answers)
  earlier = @answers[question]
  if earlier.ruling.is_same_as(ruling) { return }
  @answers[question] = Answer { number, version: earlier.version + 1, ruling, editor }
}

pub fn Desk.skip(edit self, editor: Str, number: Int, now: Moment) {
  // An editor can give up their own question, and nobody else's.
  claim succeeds == any held in old @open { held.number == number and held.editor == editor }
  claim if fails { identical(self, old self) }
  claim if succeeds {
    every held in old @open { @open.has(held) == (held.number != number) }
  }

  question = @question_held(editor, number)
  keep_open(edit @open, assignment => assignment.question != question)
  note_pass(edit @passes, question, editor, now)
}

// Takes back each question whose key isn't `needed`. That doesn't count as a pass.
pub fn Desk.drop_unneeded(edit self, needed: Set<Question>) {
  claim @open == (old @open).filter(assignment => needed.has(assignment.question.key()))

  keep_open(edit @open, assignment => needed.has(assignment.question.key()))
}

// Takes back each question whose time is up.
pub fn Desk.take_back(edit self, now: Moment) {
  claim @open == (old @open).filter(assignment => assignment.due > now)

  for late in @open {
    if late.due <= now { note_pass(edit @passes, late.question, late.editor, now) }
  }

  keep_open(edit @open, assignment => assignment.due > now)
}

// Once everyone on duty has passed on a question, it rests and then goes round again. Waiting for
// all of them stops two absent editors from handing it back and forth.
pub fn Desk.forget_passes(edit self, now: Moment, rest: Duration) {
  @passes.retain((_, passes) => now < passes.latest + rest or not passes.editors.has_all(@on_duty))
}

// Returns when `take_back` or `forget_passes` may next have something to do.
pub fn Desk.next_timer(self, now: Moment, rest: Duration) -> Moment? {
  // The worker never sleeps past a question's deadline.
  claim every assignment in @open { result is some(time) and time <= assignment.due }

  rests = @passes.map((_, passes) => passes.latest + rest).filter(end => end > now)
  (@open.map(assignment => assignment.due) + rests).min()
}

// These helpers take just the fields that they change, since a desk's claims needn't hold until the
// method that calls them returns.

// Closes every question but those that `stays` picks.
fn keep_open(edit open: List<Assignment>, stays: fn(Assignment) -> Bool) {
  claim open == (old open).filter(stays)

  // Closing questions can't leave one open twice. The prover has to be told so, for the desk's
  // first claim.
  claim if every one in old open {
    (old open).count(other => other.question == one.question) == 1
  } {
    every one in open { open.count(other => other.question == one.question) == 1 }
  }

  open.retain(stays)
}

// An answered question is never asked again, so it no longer matters who passed on it.
fn file_answer(
  edit answers: Answers,
  edit passes: Map<Question, Passes>,
  question: Question,
  answer: Answer,
) {
  claim answers.get(question) == answer and same_except(question, old answers, answers)

  answers[question] = answer
  _ = passes.swap_remove(question.key())
}

fn note_pass(edit all: Map<Question, Passes>, question: Question, editor: Str, now: Moment) {
  edit passes = all.get_or_insert(question.key(), Passes { editors: Set(), latest: now })
  passes.editors.add(editor)
  passes.latest = now
}
