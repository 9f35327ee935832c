// The everyday work, through the real main. scenes/ has the helpers, and the other subjects.
import server/scenarios { CommandResult, read_file, run_command, wait, write_file }
import ./samples { dictionary_json, submission }
import ./scenes/site { attempt, command, delivered, start_worker, stop, submit, with_site }

test "a known recipe comes out with weights, and an unknown one is parked" with scenarios {
  with_site(() => {
    process = start_worker()
    submit(submission("a", "★しょう油", "大さじ２") + submission("b", "ケール", "1枚"))
    expect read_file("site/outbox/00000001.jsonl")
      == `{"id":"a","revision":1,"recipe":{"title":"","ingredients":[{"status":"weighed",`
        + `"name":"★しょう油","amount":"大さじ２","ingredient":"醤油","grams":36.00}],"answers":[]}}`
        + "\n"
    stop(process)
  })
}

test "a restart reissues only what a new dictionary changes" with scenarios {
  with_site(() => {
    process = start_worker()
    submit(submission("a", "卵", "1個") + submission("b", "塩", "3g"))
    stop(process)
    write_file("site/dictionary.json", dictionary_json.replace(`"1個": 50`, `"1個": 60`))
    stop(start_worker())
    expect delivered() == ["a1 50", "b1 3", "a2 60"]
  })
}

test "a second worker, or one with no dictionary, refuses to start" with scenarios {
  with_site(() => {
    process = start_worker()
    expect attempt("work") == CommandResult {
      exit_code: 1,
      stderr: "ingredients: another worker is using this folder\n",
    }

    missing = run_command("elsewhere work")
    expect missing.exit_code == 1 and missing.stderr.contains("dictionary.json")
    stop(process)
  })
}

test "answers release every waiting recipe, and a correction reissues those that used it"
    with scenarios {
  with_site(() => {
    process = start_worker("--per-editor 1")
    submit(
      submission("a", "ブナピー", "1パック")
        + submission("b", "しめじ", "1/2パック")
        + submission("c", "シメジ", "2ぱっく")
        + submission("d", "しめじ", "70g")
    )
    for editor in ["aki", "Ben"] { _ = command("on {editor}") }
    expect command("questions aki")
      == "1. How many grams is しめじ 「1パック」? In b: しめじ 1/2パック = 0.5 × 「1パック」 (10 min left)\n"
    expect command("questions ben").starts_with("2. Which ingredient is 「ブナピー」?")

    _ = command("answer aki 1 --grams 100")
    expect delivered() == ["d1 70", "b1 50", "c1 200"]
    _ = command("answer ben 2 --is ブナシメジ")
    _ = command("correct ben 1 --grams 90.5")
    expect delivered()[3..] == ["a1 100", "a2 90.5", "b2 45.25", "c2 181"]

    _ = command("correct aki 2 --new 白しめじ")
    expect delivered()[7..] == ["a3 withdrawn"]
    _ = command("answer aki 3 --unmeasurable")
    expect delivered()[8..] == ["a4 -"]
    stop(process)
  })
}

test "an unanswered question is taken back on time, even across a restart" with scenarios {
  with_site(() => {
    var process = start_worker("--timeout 20s")
    for editor in ["aki", "ben"] { _ = command("on {editor}") }
    submit(submission("a", "ケール", "30g"))
    stop(process)
    process = start_worker("--timeout 20s")
    expect command("questions aki").starts_with("1. ") and command("questions ben") == ""

    wait(16s)
    expect command("questions aki") == "" and command("questions ben").starts_with("2. ")
    late = attempt("answer aki 1 --is 卵")
    expect late.exit_code == 1 and late.stderr.contains("taken back")

    _ = command("skip ben 2")
    expect command("questions aki") == "" and command("questions ben") == ""
    wait(20s)
    expect command("questions aki").starts_with("3. ")
    _ = command("off aki")
    _ = command("answer ben 4 --new ケール")
    expect delivered() == ["a1 30"]
    stop(process)
  })
}

test "each question runs out at its own deadline, and can be answered until it's taken back"
    with scenarios {
  with_site(() => {
    process = start_worker("--timeout 30s")
    _ = command("on aki")
    submit(submission("a", "しめじ", "1パック"))
    wait(15s)
    submit(submission("b", "豚肉", "1枚"))
    wait(15s)
    expect command("questions aki").starts_with("2. ")

    stop(process)
    wait(30s)
    expect command("questions aki").ends_with("(overdue)\n")
    _ = command("answer aki 2 --grams 20")
    stop(start_worker())
    expect delivered() == ["b1 20"]
  })
}

test "a mistaken answer is refused, and a cook's control characters aren't printed" with scenarios {
  with_site(() => {
    process = start_worker()
    submit(submission("a", "ケール\u{1b}[2J", "30g"))
    expect attempt("questions aki").exit_code == 1
    _ = command("on aki")
    expect attempt("answer aki 1 --is ケール").stderr.contains("use --new")
    expect attempt("answer aki 1 --grams 5").stderr.contains("a name takes an ingredient")
    for reply in ["", "--is 卵 --unmeasurable", "--grams 0", "--grams -1", "--grams 1000001"] {
      expect attempt("answer aki 1 {reply}").exit_code == 2
    }

    expect command("questions aki").starts_with("1. Which ingredient is 「ケール\u{fffd}[2J」?")
    expect delivered().is_empty()
    stop(process)
  })
}

test "editors can answer, and see what's answered and waiting, while the worker is down"
    with scenarios {
  with_site(() => {
    process = start_worker()
    submit(
      submission("a", "ケール", "1枚")
        + submission("b", "みそ", "小さじ1")
        + submission("c", "豚肉", "1枚")
    )
    _ = command("on aki")
    stop(process)

    _ = command("answer aki 1 --new ケール")
    _ = command("answer aki 2 --grams 18")
    expect command("answers").lines()
      == ["1. 「けーる」 = ケール (aki, version 1)", "2. 味噌 「大さじ1」 = 18 g (aki, version 1)"]
    expect command("waiting").lines() == ["a: ケール 「1枚」", "c: 豚肉 「1枚」 (with aki)"]
    stop(start_worker())
    expect delivered() == ["b1 6"]
  })
}
