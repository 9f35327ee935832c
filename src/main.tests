// These tests run the real main on a simulated machine.
import unicode
import server/scenarios { CommandResult, read_file, run_command, wait, write_file }
import ./samples { dictionary_json, submission }
import ./scenes/site {
  attempt, command, delivered, start_with_open_questions, start_worker, stop, submit, with_site,
}
import ./scenes/state_files { saved_question, saved_weight, write_accepted, write_desk }

test "a known recipe comes out with weights, and an unknown one is parked" with scenarios {
  with_site(() => {
    process = start_worker()
    submit(submission("a", "★しょう油", "大さじ２") + submission("b", "ケール", "1枚"))
    expect read_file("site/outbox/00000001.jsonl")
      == `{"id":"a","revision":1,"recipe":{"title":"","ingredients":[{"status":"weighed",`
        + `"name":"★しょう油","amount":"大さじ２","ingredient":"醤油","grams":36.00}],"answers":[]}}`
        + "\n"
    stop(process)
  })
}

test "a restart reissues only what a new dictionary changes" with scenarios {
  with_site(() => {
    process = start_worker()
    submit(submission("a", "卵", "1個") + submission("b", "塩", "3g"))
    stop(process)
    write_file("site/dictionary.json", dictionary_json.replace(`"1個": 50`, `"1個": 60`))
    stop(start_worker())
    expect delivered() == ["a1 50", "b1 3", "a2 60"]
  })
}

test "a second worker, or one with no dictionary, refuses to start" with scenarios {
  with_site(() => {
    process = start_worker()
    expect attempt("work") == CommandResult {
      exit_code: 1,
      stderr: "ingredients: another worker is using this folder\n",
    }

    missing = run_command("elsewhere work")
    expect missing.exit_code == 1 and missing.stderr.contains("dictionary.json")
    stop(process)
  })
}

test "answers release every waiting recipe, and a correction reissues those that used it"
    with scenarios {
  with_site(() => {
    process = start_worker("--per-editor 1")
    submit(
      submission("a", "ブナピー", "1パック")
        + submission("b", "しめじ", "1/2パック")
        + submission("c", "シメジ", "2ぱっく")
        + submission("d", "しめじ", "70g")
    )
    for editor in ["aki", "Ben"] { _ = command("on {editor}") }
    expect command("questions aki")
      == "1. How many grams is しめじ 「1パック」? In b: しめじ 1/2パック = 0.5 × 「1パック」 (10 min left)\n"
    expect command("questions ben").starts_with("2. Which ingredient is 「ブナピー」?")

    _ = command("answer aki 1 --grams 100")
    expect delivered() == ["d1 70", "b1 50", "c1 200"]
    _ = command("answer ben 2 --is ブナシメジ")
    _ = command("correct ben 1 --grams 90.5")
    expect delivered()[3..] == ["a1 100", "a2 90.5", "b2 45.25", "c2 181"]

    _ = command("correct aki 2 --new 白しめじ")
    expect delivered()[7..] == ["a3 withdrawn"]
    _ = command("answer aki 3 --unmeasurable")
    expect delivered()[8..] == ["a4 -"]
    stop(process)
  })
}

test "an unanswered question is taken back on time, even across a restart" with scenarios {
  with_site(() => {
    var process = start_worker("--timeout 20s")
    for editor in ["aki", "ben"] { _ = command("on {editor}") }
    submit(submission("a", "ケール", "30g"))
    stop(process)
    process = start_worker("--timeout 20s")
    expect command("questions aki").starts_with("1. ") and command("questions ben") == ""

    wait(16s)
    expect command("questions aki") == "" and command("questions ben").starts_with("2. ")
    late = attempt("answer aki 1 --is 卵")
    expect late.exit_code == 1 and late.stderr.contains("taken back")

    _ = command("skip ben 2")
    expect command("questions aki") == "" and command("questions ben") == ""
    wait(20s)
    expect command("questions aki").starts_with("3. ")
    _ = command("off aki")
    _ = command("answer ben 4 --new ケール")
    expect delivered() == ["a1 30"]
    stop(process)
  })
}

test "each question runs out at its own deadline, and can be answered until it's taken back"
    with scenarios {
  with_site(() => {
    process = start_worker("--timeout 30s")
    _ = command("on aki")
    submit(submission("a", "しめじ", "1パック"))
    wait(15s)
    submit(submission("b", "豚肉", "1枚"))
    wait(15s)
    expect command("questions aki").starts_with("2. ")

    stop(process)
    wait(30s)
    expect command("questions aki").ends_with("(overdue)\n")
    _ = command("answer aki 2 --grams 20")
    stop(start_worker())
    expect delivered() == ["b1 20"]
  })
}

test "an editor is the same person in every command, whatever the case of the name" with scenarios {
  with_site(() => {
    process = start_with_open_questions()
    expect command("questions AKI").starts_with("1. ")
    for words in ["answer Aki 1 --grams 100", "correct AKI 1 --grams 90", "skip Ben 2", "off AKI"] {
      _ = command(words)
    }

    expect command("answers").ends_with("(aki, version 2)\n")
    expect command("waiting") == "b: 豚肉 「1枚」\n"
    stop(process)
  })
}

test "going off duty in full-width letters frees an editor's questions" with scenarios {
  with_site(() => {
    process = start_with_open_questions()
    _ = command("off ａｋｉ")
    expect command("waiting").lines()
      == ["a: しめじ 「1パック」 (with ben)", "b: 豚肉 「1枚」 (with ben)"]
    stop(process)
  })
}

test "a saved desk's aki and ａｋｉ are one editor, who keeps the questions of both"
    with scenarios {
  with_site(() => {
    write_desk(
      ["aki", "ａｋｉ"],
      [saved_question(1, "しめじ", "1袋", "aki"), saved_question(2, "しめじ", "1株", "ａｋｉ")],
    )
    write_accepted([("しめじ", "1袋"), ("しめじ", "1株")])
    expect command("questions aki") == "1. 1袋? (overdue)\n2. 1株? (overdue)\n"
    expect command("off ＡＫＩ") == ""
    outcome = attempt("questions aki")
    expect outcome.exit_code == 1 and outcome.stdout == "" and outcome.stderr.contains("duty")
  })
}

table Editor | usual: Str | others: Str {
  aki        | "aki"      | "ａｋｉ ａkｉ"
  gaku       | "ガク"     | "ｶﾞｸ ガｸ"
}

// Pick 3 is in capitals. It's only ever typed, since a saved name is in lower case.
fn Editor.spelled(self, pick: Int) -> Text {
  spellings = "{@usual} {@others}".words().list()
  if pick < 3 { spellings[pick] } else { unicode.upper(spellings[1]) }
}

type Typed = Int where 0 <= it <= 3
type Saved = Int where 0 <= it <= 2
type Orders = List<(Order, Editor, Typed)> where it.size <= 8

table Order    | words: Str {
  on           | "on #"
  off          | "off #"
  answer       | "answer # 2 --grams 5"
  answer_again | "answer # 1 --grams 100"
  skip         | "skip # 3"
  correct      | "correct # 1 --grams 90"
}

// `saved` has the spelling of each name in the desk. Returns all that the commands print.
fn transcript(saved: [Saved; 6], orders: [(Order, Editor, Typed)]) -> List<CommandResult> {
  (aki, gaku) = (Editor.aki, Editor.gaku)
  write_desk(
    Set.of([aki.spelled(saved[0]), gaku.spelled(saved[1]), aki.spelled(saved[2])]).keys(),
    [
      saved_question(2, "しめじ", "1袋", aki.spelled(saved[3])),
      saved_question(3, "しめじ", "1株", gaku.spelled(saved[4])),
    ],
    [saved_weight(1, "しめじ", "1パック", 100, aki.spelled(saved[5]))],
  )
  write_accepted([("しめじ", "1袋"), ("しめじ", "1株")])
  orders.flat_map(((order, editor, pick)) => {
    lines: List<Text> = [order.words, "questions #", "answers", "waiting"]
    lines.map(words => attempt("{words.replace("#", editor.spelled(pick))}"))
  })
}

test "the width of editors' names, typed or saved, never changes what a command does" (
  saved: [Saved; 6],
  orders: Orders,
) with scenarios {
  with_site(() => {
    all: List<(Order, Editor, Typed)> = [(:answer_again, :aki, 3)] + orders
    expect transcript(saved, all)
      == transcript([0; 6], all.map(((order, editor, _)) => (order, editor, 0)))
  })
}

test "a mistaken answer is refused, and a cook's control characters aren't printed" with scenarios {
  with_site(() => {
    process = start_worker()
    submit(submission("a", "ケール\u{1b}[2J", "30g"))
    expect attempt("questions aki").exit_code == 1
    _ = command("on aki")
    expect attempt("answer aki 1 --is ケール").stderr.contains("use --new")
    expect attempt("answer aki 1 --grams 5").stderr.contains("a name takes an ingredient")
    for reply in ["", "--is 卵 --unmeasurable", "--grams 0", "--grams -1", "--grams 1000001"] {
      expect attempt("answer aki 1 {reply}").exit_code == 2
    }

    expect command("questions aki").starts_with("1. Which ingredient is 「ケール\u{fffd}[2J」?")
    expect delivered().is_empty()
    stop(process)
  })
}

test "editors can answer, and see what's answered and waiting, while the worker is down"
    with scenarios {
  with_site(() => {
    process = start_worker()
    submit(
      submission("a", "ケール", "1枚")
        + submission("b", "みそ", "小さじ1")
        + submission("c", "豚肉", "1枚")
    )
    _ = command("on aki")
    stop(process)

    _ = command("answer aki 1 --new ケール")
    _ = command("answer aki 2 --grams 18")
    expect command("answers").lines()
      == ["1. 「けーる」 = ケール (aki, version 1)", "2. 味噌 「大さじ1」 = 18 g (aki, version 1)"]
    expect command("waiting").lines() == ["a: ケール 「1枚」", "c: 豚肉 「1枚」 (with aki)"]
    stop(start_worker())
    expect delivered() == ["b1 6"]
  })
}
