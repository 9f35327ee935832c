import ./samples { demo_dictionary, means_for_all }

const kale = Question.name("けーる")
const pack = Question.measure("しめじ", "1パック")

fn at(time: Duration) -> Moment { Moment.epoch() + time }

// Aki and Ben are on duty, and Aki has question 1 for ten minutes.
fn busy_desk() -> Desk {
  var desk = Desk()
  for editor in ["aki", "ben"] { desk.sign_on(editor) }
  expect desk.ask("aki", pack, "", at(10m))
  desk
}

test "a question goes to one editor on duty, until it's answered" {
  var desk = busy_desk()
  expect not desk.ask(each("aki", "ben"), pack, "", at(10m))
  expect not desk.ask("cho", kale, "", at(10m))
  expect desk.answer("ben", 1, :grams(100)) fails :not_yours
  expect desk.answer("aki", 1, :ingredient("しめじ")) fails :wrong_kind

  desk.answer("aki", 1, :grams(100))
  desk.answer("aki", 1, :grams(100))
  expect desk.answer("aki", 1, :grams(90)) fails :not_yours
  expect desk.open.is_empty() and not desk.ask("ben", pack, "", at(10m))
}

test "a question that's taken back goes to someone else, and a late answer is refused" {
  var desk = busy_desk()
  desk.take_back(at(10m - 1ms))
  expect desk.load_of("aki") == 1
  desk.take_back(at(10m))
  expect not desk.ask("aki", pack, "", at(20m)) and desk.ask("ben", pack, "", at(20m))
  expect desk.answer("aki", each(1, 2), :grams(100)) fails :not_yours
}

test "a question goes round again only after everyone has passed and it has rested" {
  var desk = busy_desk()
  desk.skip("aki", 1, at(1m))
  desk.forget_passes(at(1h), 10m)
  expect desk.has_passed("aki", pack) and desk.ask("ben", pack, "", at(2h))

  desk.take_back(at(2h))
  desk.forget_passes(at(2h + 9m), 10m)
  expect desk.has_passed("aki", pack)
  desk.forget_passes(at(2h + 10m), 10m)
  expect desk.ask("aki", pack, "", at(3h))
}

test "a question in other kana is the same one, whether it's open, passed on or answered" {
  var desk = busy_desk()
  (jar, other) = (Question.measure("ジャム", "1ビン"), Question.measure("ジャム", "1びん"))
  expect desk.ask("aki", jar, "", at(10m)) and not desk.ask("ben", other, "", at(10m))
  desk.skip("aki", 2, at(1m))
  expect not desk.ask("aki", other, "", at(10m)) and desk.ask("ben", other, "", at(10m))
  desk.answer("ben", 3, :grams(150))
  expect not desk.ask("ben", jar, "", at(10m))
}

test "passes that were saved under two spellings are joined, and rest from the later one" {
  jar = Question.measure("ジャム", "1ビン")
  passes = Map.of_pairs([
    (jar, Passes { editors: Set.of(["ａｋｉ"]), latest: at(5m) }),
    (jar.key(), Passes { editors: Set.of(["ben"]), latest: at(1m) }),
  ])
  desk = Desk.from_saved(Desk { passes })
  expect desk.has_passed(each("aki", "ben"), jar) and desk.next_timer(at(6m), 10m) == at(15m)
}

test "going off duty frees an editor's questions" {
  var desk = busy_desk()
  desk.sign_off("aki")
  expect desk.ask("ben", pack, "", at(10m))
}

test "a correction makes a new version only if it changes the answer" {
  var desk = busy_desk()
  expect desk.correct("ben", 1, :grams(90)) fails :not_answered
  desk.answer("aki", 1, :grams(100))
  expect desk.correct("ben", 1, :ingredient("卵")) fails :wrong_kind
  desk.correct("ben", 1, :grams(90))
  desk.correct("cho", 1, :grams(90))
  expect desk.answers[pack] == Answer { number: 1, version: 2, ruling: :grams(90), editor: "ben" }
}

test "a saved desk that has a question open twice is refused" {
  var desk = busy_desk()
  expect desk.ask("ben", :measure("しめじ", "1袋"), "", at(10m))
  saved = json.encode(desk)
  expect json.decode_saved<Desk>(saved) == desk
  expect json.decode_saved<Desk>(saved.replace("1袋", "1パック")) fails json.Error { .. }
}

test "a saved desk that has used a number twice, or would use one again, is refused" {
  var desk = busy_desk()
  desk.answer("aki", 1, :grams(100))
  for name in ["a", "b", "c"] { expect desk.ask("ben", :name(name), "", at(10m)) }
  desk.answer("ben", 2, :unmeasurable)
  saved = json.encode(desk)
  expect json.decode_saved<Desk>(saved) == desk

  (right, wrong) = each(
    (`"number":2`, `"number":1`),
    (`"number":3`, `"number":1`),
    (`"number":3`, `"number":4`),
    (`"number":2`, `"number":5`),
    (`"last_number":4`, `"last_number":3`),
  )
  expect json.decode_saved<Desk>(saved.replace(right, wrong)) fails json.Error { .. }
}

test "an editor who is asked a question again can't answer it by its earlier number" {
  var desk = busy_desk()
  desk.sign_off("aki")
  desk.sign_on("aki")
  expect desk.ask("aki", kale, "", at(10m)) and desk.ask("aki", pack, "", at(10m))
  expect desk.answer("aki", 1, :unmeasurable) fails :not_yours
  expect desk.open.map(assignment => assignment.number) == [2, 3]
}

test "a taught answer takes the next number, and leaves other questions open" {
  var desk = busy_desk()
  bag = Question.measure("しめじ", "1袋")
  taught = desk.teach("cho", bag, :grams(170), demo_dictionary())
  expect taught == Answer { number: 2, version: 1, ruling: :grams(170), editor: "cho" }
  expect desk.answers[bag] == taught and not desk.ask("ben", bag, "", at(10m))
  expect desk.ask("ben", kale, "", at(10m))
  expect desk.open.map(assignment => assignment.number) == [1, 3]
}

test "teaching takes its question back, in any kana or under an earlier name" {
  var desk = busy_desk()
  expect desk.ask(
    "ben",
    :measure(each("しめじ", "ぶなしめじ"), each("1ビン", "1びん")),
    "",
    at(10m),
  )
  _ = desk.teach("cho", :measure("しめじ", "1ビン"), :grams(150), demo_dictionary())
  expect desk.answer("ben", 2, :grams(90)) fails :not_yours
  expect desk.open.map(assignment => assignment.number) == [1]
}

test "teaching leaves the desk as asking and answering would" {
  var asked = busy_desk()
  asked.skip("aki", 1, at(1m))
  var taught = copy asked
  ruling: Ruling = each(:grams(100), :unmeasurable, means_for_all("1/2袋"))
  expect asked.ask("ben", pack, "", at(10m))
  asked.answer("ben", 2, ruling)
  _ = taught.teach("ben", pack, ruling, demo_dictionary())
  expect taught == asked
}

test "teaching is refused if an answer covers the question, or the ruling doesn't suit it" {
  var desk = busy_desk()
  expect desk.ask("ben", :measure("ぶなしめじ", "1ビン"), "", at(10m))
  desk.answer("ben", 2, means_for_all("50g"))
  (before, dictionary) = (copy desk, demo_dictionary())
  expect desk.teach(
    "cho",
    :measure("しめじ", "1びん"),
    :grams(9),
    dictionary,
  ) fails AlreadyAnswered { number: 2 }
  expect desk.teach(
    "cho",
    :measure("味噌", "1びん"),
    means_for_all("9g"),
    dictionary,
  ) fails AlreadyShared { number: 2 }
  expect desk.teach("cho", pack, :ingredient("卵"), dictionary) fails Refusal.wrong_kind
  expect desk == before
}
