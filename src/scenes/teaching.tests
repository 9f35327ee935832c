// Answers that an editor gives without being asked.
import json
import server/scenarios { write_file }
import ../samples { submission }
import ./site {
  attempt, command, delivered, outbox_notices, refusal, start_worker, stop, submit, with_site,
}
import ./state_files { saved_meaning, saved_question, saved_weight, write_accepted, write_desk }

// 大1 is shared as 大さじ1, Ben has question 2, and the next question would be 5.
fn write_potatoes() {
  write_file(
    "site/dictionary.json",
    `{"unmeasurable":["適量"],"ingredients":[{"name":"醤油","grams":{"大さじ1":18}},`
      + `{"name":"じゃがいも","spellings":["じゃが芋"],"grams":{"1個":150,"1カップ":130}},`
      + `{"name":"しめじ"},{"name":"味噌"}]}`,
  )
  write_desk(
    ["aki", "ben"],
    open: [saved_question(2, "味噌", "大さじ1", "ben")],
    answers: [saved_meaning(1, "醤油", "大1", "大さじ1", is_shared: true)],
    last_number: 4,
  )
  write_accepted([
    ("じゃがいも", "大2"),
    ("シメジ", "2パック"),
    ("味噌", "大さじ1"),
    ("しめじ", "1袋"),
  ])
}

// Sets up a new site, where `give` returns the exit code of a reply about this amount of miso.
// Returns all that editors and the outbox's reader then see.
fn aftermath(amount: Str, give: fn() -> Int) -> List<Text> {
  var seen = List<Text>()
  with_site(() => {
    write_accepted([("みそ", amount), ("卵", amount), ("みそ", "小さじ2")])
    stop(start_worker())
    exit_code = give()
    stop(start_worker())
    seen = ["{exit_code}", command("answers"), command("waiting"), json.encode(outbox_notices())]
  })

  seen
}

test "any editor can teach a measure while the worker is down, and it's then like any answer"
    with scenarios {
  with_site(() => {
    write_potatoes()
    expect command("teach Cho じゃが芋 大１ --means 1.5個")
      == "5. じゃがいも 「大1」 = 「1.5個」 (cho, version 1)\n"
    _ = refusal("teach aki シメジ 2袋 --grams 200")
    _ = refusal("teach aki じゃがいも 大さじ1 --grams 10")
    expect command("teach aki シメジ 1パック --grams 100")
      == "6. しめじ 「1パック」 = 100 g (aki, version 1)\n"
    expect refusal("teach ben しめじ 1ぱっく --grams 90").contains("answer 6 ")
    expect command("waiting") == "3: 味噌 「大さじ1」 (with ben)\n4: しめじ 「1袋」\n"
    expect command("correct ben 5 --grams 220") == ""
    expect command("answers").lines() == [
      "1. 醤油 「大1」 = 「大さじ1」 for all (aki, version 1)",
      "5. じゃがいも 「大1」 = 220 g (ben, version 2)",
      "6. しめじ 「1パック」 = 100 g (aki, version 1)",
    ]
  })
}

test "teaching puts right what a shared meaning got wrong, and reissues nothing else"
    with scenarios {
  with_site(() => {
    write_potatoes()
    process = start_worker()
    submit(submission("a", "醤油", "大2") + submission("b", "じゃがいも", "大さじ2"))
    expect delivered() == ["11 19.5", "a1 36", "b1 19.5"]
    _ = command("teach aki じゃがいも 大1 --grams 220")
    expect delivered()[3..] == ["12 440"]
    _ = command("teach aki 味噌 大匙1 --grams 17")
    expect delivered()[4..] == ["31 17"]
    stop(process)
  })
}

test "a blank measure is taught for lines with no amount, and an added ingredient can be taught"
    with scenarios {
  with_site(() => {
    process = start_worker()
    submit(submission("a", "kale", "") + submission("b", "kale", "2びん"))
    for words in ["on aki", "answer aki 1 --new ケール", "off aki"] { _ = command(words) }
    blank = each(`""`, "\u{3000}")
    expect command("teach aki けーる {blank} --unmeasurable")
      == "4. ケール 「」 = unmeasurable (aki, version 1)\n"
    expect command("teach aki ｹｰﾙ 約１ビン --grams 40")
      == "5. ケール 「1ビン」 = 40 g (aki, version 1)\n"
    expect delivered() == ["a1 -", "b1 80"]
    stop(process)
  })
}

test "teaching is refused for what nobody could be asked, and for a reply that answer refuses"
    with scenarios {
  with_site(() => {
    write_potatoes()
    _ = command("teach aki しめじ 1袋 --means 2パック")
    for (words, reason) in [
      ("ケール 1枚 --grams 5", "isn't a known"),
      ("しめじ 1/2株 --grams 5", "one of a measure"),
      ("しめじ 0株 --grams 5", "one of a measure"),
      ("味噌 大さじ2 --grams 5", "one of a measure"),
      ("味噌 15ml --grams 5", "every volume"),
      ("味噌 小さじ1 --grams 5", "every volume"),
      ("味噌 1cc --grams 5", "every volume"),
      ("味噌 1g --grams 5", "needs no answer"),
      ("味噌 1キロ --grams 5", "needs no answer"),
      ("味噌 適量 --grams 5", "needs no answer"),
      ("じゃがいも 1コ --grams 5", "needs no answer"),
      ("醤油 大1 --grams 5", "answer 1 already covers"),
      ("味噌 1袋 --is 醤油", "a name takes"),
      ("味噌 1袋 --new ケール", "a name takes"),
      ("味噌 大さじ1 --means 18g", "a name takes"),
      ("味噌 1袋 --means 0g", "zero"),
      ("味噌 1ビン --means 2びん", "back to itself"),
      ("しめじ 1パック --means 1/2袋", "back to itself"),
      ("味噌 大1 --means 18g --for-all", "answer 1 already gives"),
    ] {
      expect refusal("teach aki {words}").contains(reason)
    }

    for words in ["1袋", "--grams 5", "1袋 --grams 0", "1袋 --grams 5 --for-all"] {
      _ = refusal("teach aki 味噌 {words}", 2)
    }
  })
}

test "what was asked or answered under an earlier name counts when a measure is taught"
    with scenarios {
  with_site(() => {
    write_desk(open: [saved_question(3, "ぶなしめじ", "1袋", "aki")], answers: [
      saved_weight(2, "しめじ", "1ビン", 90),
      saved_weight(1, "ぶなしめじ", "1びん", 100),
    ])
    write_accepted([("しめじ", "2袋")])
    expect refusal("teach ben しめじ 1ビン --grams 80").contains("answer 1 ")
    expect command("teach ben ぶなしめじ 1袋 --grams 170")
      == "4. しめじ 「1袋」 = 170 g (ben, version 1)\n"
    expect refusal("answer aki 3 --grams 5").contains("taken back")
    stop(start_worker())
    expect delivered() == ["11 340"]
  })
}

test "a taught measure, however it's written, comes out as if it had been asked about"
    with scenarios {
  set_time_limit(120s)
  amount =
    each("", "大１", "大匙１杯", "1ビン", "約1びんくらい", "200", "半分", "5cm角", "①袋", "-")
  reply = each("--grams 12.5", "--unmeasurable", "--means 2ビン", "--means 1/2個 --for-all")
  asked = aftermath(amount, () => {
    _ = command("on aki")
    stop(start_worker("--per-editor 1"))
    expect command("questions aki").starts_with("1. How many grams is 味噌")
    exit_code = attempt("answer aki 1 {reply}").exit_code
    _ = command("off aki")
    exit_code
  })

  expect aftermath(amount, () => attempt("teach aki みそ \"{amount}\" {reply}").exit_code) == asked
}
