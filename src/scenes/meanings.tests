// Answers that give one measure in terms of another, for one ingredient or for all.
import server/scenarios { check_concurrent, read_file, write_file }
import ../samples { dictionary_json, submission }
import ./site {
  command, delivered, outbox_summaries, refusal, start_worker, stop, submit, with_site,
}
import ./state_files {
  saved_meaning, saved_name, saved_name_question, saved_question, saved_weight, write_accepted,
  write_desk,
}

fn write_seasonings() {
  write_file(
    "site/dictionary.json",
    `{"ingredients":[{"name":"醤油","grams":{"大さじ1":18}},{"name":"みりん","grams":{"小さじ1":6}},`
      + `{"name":"味噌"},{"name":"玉ねぎ","grams":{"1個":200}},{"name":"しめじ"},{"name":"キャベツ"}]}`,
  )
}

test "a recipe waits for the measure that's meant, and follows a correction at either step"
    with scenarios {
  with_site(() => {
    process = start_worker()
    submit(submission("a", "シメジ", "3袋"))
    for words in ["on aki", "answer aki 1 --means ２パック"] { _ = command(words) }
    expect command("questions aki")
      == "2. How many grams is しめじ 「1パック」? In a: シメジ 3袋 = 6 × 「1パック」 (10 min left)\n"
    _ = command("answer aki 2 --grams 100")
    expect read_file("site/outbox/00000001.jsonl") is some(batch)
      and batch.contains(`"name":"シメジ","amount":"3袋"`)

    _ = command("correct ben 1 --means 2.0ぱっく")
    expect command("answers").starts_with("1. しめじ 「1袋」 = 「２パック」 (aki, version 1)\n")
    for reply in [
      "2 --grams 90", "1 --grams 50", "1 --means 1パック", "2 --means 1株", "1 --unmeasurable",
    ] {
      _ = command("correct ben {reply}")
    }

    expect outbox_summaries() == [
      `a1 ["しめじ=600"] [(1, 1), (2, 1)]`,
      `a2 ["しめじ=540"] [(1, 1), (2, 2)]`,
      `a3 ["しめじ=150"] [(1, 2)]`,
      `a4 ["しめじ=270"] [(1, 3), (2, 2)]`,
      "a5 withdrawn",
      `a6 ["しめじ=-"] [(1, 4)]`,
    ]
    stop(process)
  })
}

test "a meaning is refused for a name or a tablespoon, or if it's zero or blank" with scenarios {
  with_site(() => {
    process = start_worker()
    submit(
      submission("a", "ケール", "1枚")
        + submission("b", "みそ", "小さじ1")
        + submission("c", "みそ", "1袋")
    )
    _ = command("on aki")
    stop(process)

    for verb in ["answer", "correct"] {
      for number in [1, 2] {
        expect refusal("{verb} aki {number} --means 15g").contains("--means")
      }

      for zero in ["0g", "大さじ0", "0.0パック", "0/2個"] {
        expect refusal("{verb} aki 3 --means {zero}").contains("zero")
      }

      for reply in [
        `--means ""`,
        "--means \u{3000}",
        "--means 1g --grams 1",
        "--means 1g --unmeasurable",
        "--for-all",
        "--grams 1 --for-all",
      ] {
        _ = refusal("{verb} aki 3 {reply}", 2)
      }

      for number in 1..=3 { _ = command("answer aki {number} --unmeasurable") }
    }
  })
}

test "a reply that leads a measure back to itself is refused, whatever its kana, count or name"
    with scenarios {
  with_site(() => {
    write_desk(open: [saved_question(4, "しめじ", "1ビン", "aki")], answers: [
      saved_weight(1, "ぶなしめじ", "1袋", 100),
      saved_weight(2, "しめじ", "1箱", 100),
      saved_weight(3, "味噌", "1袋", 100),
    ])
    for reply in ["1 --means 1000000びん", "2 --means 1000000袋", "3 --means 1箱"] {
      _ = command("correct aki {reply}")
    }

    for meant in ["1ビン", "2びん", "1袋", "3箱"] {
      expect refusal("answer aki 4 --means {meant}").contains("back to itself")
    }

    expect refusal("correct aki 1 --means 1箱").contains("back to itself")

    // Once the dictionary has a measure on the way, no line would go round.
    write_file(
      "site/dictionary.json",
      `{"ingredients":[{"name":"しめじ","spellings":["ぶなしめじ"],"grams":{"1袋":90}}]}`,
    )
    _ = command("answer aki 4 --means 3箱")
  })
}

test "a dictionary that joins two ingredients into a circle parks its lines until it's mended"
    with scenarios {
  with_site(() => {
    write_file("site/dictionary.json", `{"ingredients":[{"name":"しめじ"},{"name":"ぶなしめじ"}]}`)
    write_desk(answers: [
      saved_weight(1, "ぶなしめじ", "1パック", 100),
      saved_weight(2, "しめじ", "1袋", 100),
      saved_weight(3, "しめじ", "1パック", 100),
      saved_weight(4, "しめじ", "1箱", 100),
      saved_name(5, "ぶなぴー", "しめじ"),
    ])
    write_accepted([("しめじ", "3袋"), ("ブナピー", "1箱")])
    for reply in ["1 --means 1/2袋", "2 --means 2パック", "4 --means 3袋"] {
      _ = command("correct aki {reply}")
    }

    stop(start_worker())
    write_file("site/dictionary.json", dictionary_json)
    process = start_worker()

    // This one leads into the circle, but not back to itself.
    _ = command("correct aki 4 --means 2袋")
    expect command("waiting").lines()
      == ["1: しめじ 「1袋」 (check answers 1, 2)", "2: しめじ 「1箱」 (check answers 1, 2, 4)"]
    expect command("questions aki") == ""
    _ = command("correct aki 1 --grams 90")
    expect delivered() == ["11 600", "21 600", "12 withdrawn", "22 withdrawn", "13 540", "23 360"]
    stop(process)
  })
}

test "a line whose count passes a million is listed once, beside its recipe's questions"
    with scenarios {
  with_site(() => {
    write_desk(answers: [saved_weight(1, "味噌", "1ビン", 100)])
    _ = command("correct aki 1 --means 1000パック")
    process = start_worker()
    submit(
      `{"id":"a","ingredients":[{"name":"みそ","amount":"1001びん"},{"name":"豚肉","amount":"1枚"},`
        + `{"name":"みそ","amount":"2000ビン"}]}`
    )
    expect command("waiting") == "a: 味噌 「1びん」 (check answers 1), 豚肉 「1枚」 (with aki)\n"
    expect command("questions aki").lines().size == 1 and delivered().is_empty()
    stop(process)
  })
}

test "what's waiting follows the meanings that are given, shared and no longer shared"
    with scenarios {
  with_site(() => {
    write_seasonings()
    write_desk(
      ["aki", "ben"],
      open: [
        saved_question(3, "醤油", "大1", "aki"),
        saved_question(4, "しめじ", "1袋", "aki"),
        saved_question(5, "キャベツ", "半分", "aki"),
        saved_question(6, "玉ねぎ", "大1", "ben"),
      ],
      answers: [saved_weight(1, "しめじ", "1パック", 100), saved_weight(2, "味噌", "大さじ1", 18)],
    )
    write_accepted([
      ("醤油", "大2"),
      ("みりん", "大1"),
      ("味噌", "大1/2"),
      ("玉ねぎ", "大1"),
      ("しめじ", "3袋"),
      ("キャベツ", "半分"),
      ("玉ねぎ", "半分"),
      ("しめじ", "半分"),
    ])
    for reply in ["3 --means 大さじ1 --for-all", "4 --means 2パック", "5 --means 1/2個 --for-all"] {
      expect command("answer aki {reply}") == ""
    }

    left = "4: 玉ねぎ 「大1」 (with ben)\n6: キャベツ 「1個」\n8: しめじ 「半分」\n"
    expect command("waiting") == left
    _ = refusal("correct ben 1 --means 1/2袋")
    expect command("correct ben 3 --means 大さじ1") == ""
    expect command("waiting") == "2: みりん 「大1」\n3: 味噌 「大1」\n" + left
    expect command("answers").lines() == [
      "1. しめじ 「1パック」 = 100 g (aki, version 1)",
      "2. 味噌 「大さじ1」 = 18 g (aki, version 1)",
      "3. 醤油 「大1」 = 「大さじ1」 (ben, version 2)",
      "4. しめじ 「1袋」 = 「2パック」 (aki, version 1)",
      "5. キャベツ 「半分」 = 「1/2個」 for all (aki, version 1)",
    ]
  })
}

test "once onions have a spoon weight, 大1 is a spoonful of them, unless the dictionary lists it"
    with scenarios {
  with_site(() => {
    var process = start_worker()
    submit(
      submission("a", "醤油", "大2")
        + submission("b", "玉ねぎ", "大1")
        + submission("c", "玉ねぎ", "小さじ1")
    )
    for words in ["on aki", "answer aki 1 --means 大さじ1 --for-all"] { _ = command(words) }
    expect command("questions aki").starts_with("2. How many grams is 玉ねぎ 「大1」?")
    _ = command("answer aki 3 --grams 12")
    expect command("questions aki") == "" and delivered() == ["a1 36", "b1 12", "c1 4"]

    stop(process)
    write_file("site/dictionary.json", dictionary_json.replace(`"1個": 200`, `"大1": 300`))
    stop(start_worker())
    expect delivered()[3..] == ["b2 300"]
  })
}

test "a measure has one shared meaning in any kana, which outlasts its answer's replacement"
    with scenarios {
  with_site(() => {
    write_desk(
      open: [saved_question(3, "塩", "1びん", "aki"), saved_question(4, "砂糖", "1ビン", "aki")],
      answers: [
        saved_weight(1, "しめじ", "1ビン", 100),
        saved_weight(2, "ぶなしめじ", "1ビン", 90),
      ],
    )
    write_accepted([("しめじ", "1びん"), ("味噌", "2びん")])
    _ = command("correct aki 2 --means 50g --for-all")
    for words in ["answer aki 3", "correct aki 1"] {
      expect refusal("{words} --means 50g --for-all").contains("answer 2 ")
    }

    _ = command("correct aki 2 --means 60g --for-all")
    expect command("answers").ends_with("「60g」 for all (aki, version 3) (replaced by 1)\n")
    _ = command("correct aki 2 --means 60グラム --for-all")
    expect command("answers").contains("「60g」 for all (aki, version 3)")
    _ = command("answer aki 4 --means 1カップ")
    process = start_worker()

    // An editor who missed the confirmation may send the same answer again.
    submit(submission("a", "豚肉", "1枚"))
    for _ in 0..2 { _ = command("answer aki 5 --means 20g --for-all") }
    for reply in ["2 --grams 60", "4 --means 70g --for-all"] { _ = command("correct aki {reply}") }
    expect delivered() == ["11 100", "21 120", "a1 20", "22 withdrawn", "23 140"]
    stop(process)
  })
}

test "two editors at once can't share two meanings for a measure, or close a circle"
    with scenarios {
  with_site(() => {
    write_desk(
      ["aki", "ben"],
      [
        saved_question(1, "しめじ", "1袋", "aki"),
        saved_question(2, "味噌", "1袋", "ben"),
        saved_question(3, "しめじ", "1箱", "ben"),
      ],
    )
    second = each("2 --means 500g --for-all", "3 --means 4袋")
    check_concurrent(
      "site answer aki 1 --means 1/4箱 --for-all",
      "site answer ben {second}",
      reads: ["site answers"],
    )
  })
}

test "overdue questions can be answered and skipped beside a circle of meanings" with scenarios {
  with_site(() => {
    write_desk(
      ["aki", "ben"],
      open: [
        saved_name_question(3, "けーる"),
        saved_name_question(4, "竹串"),
        saved_question(5, "豚肉", "1枚", "ben"),
      ],
      answers: [
        saved_meaning(1, "ぶなしめじ", "1パック", "1/2袋"),
        saved_meaning(2, "しめじ", "1袋", "2パック"),
      ],
    )
    write_accepted([("ケール", "2枚"), ("竹串", "4本"), ("豚肉", "3枚"), ("しめじ", "3袋")])
    expect refusal("answer aki 3 --is ケール").contains("--new")
    for words in ["answer aki 3 --new ケール", "answer aki 4 --unmeasurable", "skip ben 5"] {
      expect command(words) == ""
    }

    expect command("waiting").lines()
      == ["1: ケール 「1枚」", "3: 豚肉 「1枚」", "4: しめじ 「1袋」 (check answers 1, 2)"]
    expect command("answers").lines() == [
      "1. ぶなしめじ 「1パック」 = 「1/2袋」 (aki, version 1)",
      "2. しめじ 「1袋」 = 「2パック」 (aki, version 1)",
      "3. 「けーる」 = ケール (aki, version 1)",
      "4. 「竹串」 = unmeasurable (aki, version 1)",
    ]
  })
}
