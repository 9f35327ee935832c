// One ingredient or measure under several spellings, from cooks, editors and new dictionaries.
import server/scenarios { wait, write_file }
import ../samples { dictionary_json, submission }
import ./site {
  attempt, command, delivered, outbox_summaries, start_worker, stop, submit, with_site,
}
import ./state_files { saved_name, saved_question, saved_weight, write_accepted, write_desk }

test "an ingredient that an editor added can be named again, and respelled" with scenarios {
  with_site(() => {
    process = start_worker()
    submit(submission("a", "kale", "10g") + submission("b", "羽衣甘藍", "20g"))
    _ = command("on aki")
    _ = command("answer aki 1 --new けーる")
    _ = command("correct aki 1 --new ケール")
    _ = command("answer aki 2 --is ｹｰﾙ")
    expect command("answers").lines()
      == ["1. 「kale」 = ケール (aki, version 2)", "2. 「羽衣甘藍」 = ケール (aki, version 1)"]
    expect delivered() == ["a1 10", "a2 10", "b1 20"]
    stop(process)
  })
}

test "a correction can't put one question to two editors under two spellings" with scenarios {
  with_site(() => {
    process = start_worker("--per-editor 1")
    for editor in ["aki", "ben"] { _ = command("on {editor}") }
    submit(submission("a", "kale", "1枚") + submission("b", "羽衣甘藍", "1枚"))
    _ = command("answer aki 1 --new ケール")
    _ = command("answer ben 2 --unmeasurable")

    correction = attempt("correct ben 2 --new けーる")
    wait(1s)
    expect command("questions aki").starts_with("3. How many grams is ケール 「1枚」?")
    expect command("questions ben") == ""
    expect correction.exit_code == 1 and correction.stderr.contains(`in use as "ケール"`)
    stop(process)
  })
}

test "a correction can't lose what an ingredient weighs by respelling it" with scenarios {
  with_site(() => {
    process = start_worker()
    submit(submission("a", "kale", "1枚"))
    for words in ["on aki", "answer aki 1 --new けーる", "answer aki 2 --grams 5"] {
      _ = command(words)
    }

    correction = attempt("correct aki 1 --new ケール")
    wait(1s)
    expect delivered() == ["a1 5"] and command("questions aki") == ""
    expect correction.exit_code == 1
    stop(process)
  })
}

test "a dictionary that respells an ingredient doesn't put its question to two editors"
    with scenarios {
  with_site(() => {
    var process = start_worker()
    for editor in ["aki", "ben"] { _ = command("on {editor}") }
    submit(submission("a", "しめじ", "1パック"))
    stop(process)

    write_file("site/dictionary.json", dictionary_json.replace(`"しめじ"`, `"シメジ"`))
    process = start_worker()
    expect (command("questions aki") + command("questions ben")).lines()
      == ["2. How many grams is シメジ 「1パック」? In a: しめじ 1パック (10 min left)"]
    stop(process)
  })
}

test "a renamed ingredient keeps its weights, and a correction still reaches them" with scenarios {
  with_site(() => {
    write_file("site/dictionary.json", `{"ingredients":[{"name":"しめじ"}]}`)
    var process = start_worker()
    submit(submission("a", "しめじ", "2パック"))
    for words in ["on aki", "answer aki 1 --grams 100"] { _ = command(words) }
    stop(process)

    write_file(
      "site/dictionary.json",
      `{"ingredients":[{"name":"ぶなしめじ","spellings":["しめじ"]}]}`,
    )
    process = start_worker()
    expect command("questions aki") == ""
    _ = command("correct aki 1 --grams 90")
    expect outbox_summaries() == [
      `a1 ["しめじ=200"] [(1, 1)]`,
      `a2 ["ぶなしめじ=200"] [(1, 1)]`,
      `a3 ["ぶなしめじ=180"] [(1, 2)]`,
    ]
    stop(process)
  })
}

test "nothing waits for a measure that was weighed under an earlier name" with scenarios {
  with_site(() => {
    write_file(
      "site/dictionary.json",
      `{"ingredients":[{"name":"ぶなしめじ","spellings":["しめじ"]},{"name":"ケール"}]}`,
    )
    write_desk(answers: [
      saved_weight(1, "しめじ", "1パック", 100),
      saved_name(2, "けーる", "けーる"),
      saved_weight(3, "けーる", "1枚", 30),
    ])
    write_accepted([("しめじ", "2パック"), ("しめじ", "1袋"), ("けーる", "2枚")])
    expect command("waiting") == "2: ぶなしめじ 「1袋」\n"
  })
}

test "of two answers to one question the lower number counts, even if it was given later"
    with scenarios {
  with_site(() => {
    write_file("site/dictionary.json", `{"ingredients":[{"name":"しめじ"},{"name":"ぶなしめじ"}]}`)
    write_desk(answers: [
      saved_weight(2, "ぶなしめじ", "1袋", 90),
      saved_weight(1, "しめじ", "1袋", 100),
    ])
    write_accepted([("しめじ", "1袋"), ("ぶなしめじ", "2袋")])
    stop(start_worker())

    write_file("site/dictionary.json", dictionary_json)
    process = start_worker()
    _ = command("correct aki 2 --grams 80")
    expect delivered() == ["11 100", "21 180", "22 200"]
    expect command("answers").lines() == [
      "2. ぶなしめじ 「1袋」 = 80 g (aki, version 2) (replaced by 1)",
      "1. しめじ 「1袋」 = 100 g (aki, version 1)",
    ]
    stop(process)
  })
}

test "one measure goes to one editor, whatever its kana" with scenarios {
  with_site(() => {
    process = start_worker()
    for editor in ["aki", "ben"] { _ = command("on {editor}") }
    submit(submission("a", "みそ", "1ビン") + submission("b", "みそ", "2びん"))
    expect (command("questions aki") + command("questions ben")).lines()
      == ["1. How many grams is 味噌 「1ビン」? In a: みそ 1ビン (10 min left)"]
    expect command("waiting").lines()
      == ["a: 味噌 「1ビン」 (with aki)", "b: 味噌 「1びん」 (with aki)"]

    _ = command("answer aki 1 --grams 150")
    expect delivered() == ["a1 150", "b1 300"]
    expect command("answers") == "1. 味噌 「1ビン」 = 150 g (aki, version 1)\n"
    stop(process)
  })
}

test "the dictionary's measures and the editors' match a recipe's in either kana" with scenarios {
  with_site(() => {
    write_file(
      "site/dictionary.json",
      `{"unmeasurable":["てきりょう"],"ingredients":[{"name":"ジャム","grams":{"1びん":150}},{"name":"塩"}]}`,
    )
    write_desk(answers: [saved_weight(1, "塩", "ヒトツマミ", 1)])
    write_accepted([("ジャム", "2ビン"), ("塩", "ひとつまみ"), ("塩", "テキリョウ"), ("塩", "1袋")])
    expect command("waiting") == "4: 塩 「1袋」\n"
  })
}

test "answers are listed as they were given, with the number that replaces each" with scenarios {
  with_site(() => {
    write_file(
      "site/dictionary.json",
      `{"ingredients":[{"name":"ぶなしめじ","spellings":["しめじ"]},{"name":"ジャム"}]}`,
    )
    write_desk(answers: [
      saved_weight(1, "しめじ", "1パック", 100),
      saved_weight(2, "ぶなしめじ", "1パック", 90, "ben"),
      saved_weight(3, "ジャム", "1ビン", 150),
      saved_weight(4, "ジャム", "1びん", 200, "ben"),
      saved_weight(5, "ぶなしめじ", "1袋", 170),
    ])
    expect command("answers").lines() == [
      "1. しめじ 「1パック」 = 100 g (aki, version 1)",
      "2. ぶなしめじ 「1パック」 = 90 g (ben, version 1) (replaced by 1)",
      "3. ジャム 「1ビン」 = 150 g (aki, version 1)",
      "4. ジャム 「1びん」 = 200 g (ben, version 1) (replaced by 3)",
      "5. ぶなしめじ 「1袋」 = 170 g (aki, version 1)",
    ]
  })
}

test "of a saved desk's questions that differ in kana, only the first stays, unless it's answered"
    with scenarios {
  with_site(() => {
    write_desk(
      ["aki", "ben"],
      open: [
        saved_question(2, "味噌", "1ビン", "aki"),
        saved_question(3, "味噌", "1びん", "ben"),
        saved_question(4, "塩", "ひとつまみ", "ben"),
      ],
      answers: [saved_weight(1, "塩", "ヒトツマミ", 1)],
    )
    write_accepted([("みそ", "2びん"), ("みそ", "1ビン")])
    expect command("questions aki").starts_with("2. ") and command("questions ben") == ""
    expect attempt("answer ben 3 --grams 200").stderr.contains("taken back")
    _ = command("answer aki 2 --grams 150")
    stop(start_worker())
    expect delivered() == ["11 300", "21 150"]
  })
}
