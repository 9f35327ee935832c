// One editor under several spellings, typed or saved.
import unicode
import server/scenarios { CommandResult }
import ./site { attempt, command, start_with_open_questions, stop, with_site }
import ./state_files { saved_question, saved_weight, write_accepted, write_desk }

table Editor | usual: Str | others: Str {
  aki        | "aki"      | "ａｋｉ ａkｉ"
  gaku       | "ガク"     | "ｶﾞｸ ガｸ"
}

// Pick 3 is in capitals. It's only ever typed, since a saved name is in lower case.
fn Editor.spelled(self, pick: Int) -> Text {
  spellings = "{@usual} {@others}".words().list()
  if pick < 3 { spellings[pick] } else { unicode.upper(spellings[1]) }
}

type Typed = Int where 0 <= it <= 3
type Saved = Int where 0 <= it <= 2
type Orders = List<(Order, Editor, Typed)> where it.size <= 8

table Order    | words: Str {
  on           | "on #"
  off          | "off #"
  answer       | "answer # 2 --grams 5"
  answer_again | "answer # 1 --grams 100"
  skip         | "skip # 3"
  correct      | "correct # 1 --grams 90"
}

// `saved` has the spelling of each name in the desk. Returns all that the commands print.
fn transcript(saved: [Saved; 6], orders: [(Order, Editor, Typed)]) -> List<CommandResult> {
  (aki, gaku) = (Editor.aki, Editor.gaku)
  write_desk(
    Set.of([aki.spelled(saved[0]), gaku.spelled(saved[1]), aki.spelled(saved[2])]).keys(),
    [
      saved_question(2, "しめじ", "1袋", aki.spelled(saved[3])),
      saved_question(3, "しめじ", "1株", gaku.spelled(saved[4])),
    ],
    [saved_weight(1, "しめじ", "1パック", 100, aki.spelled(saved[5]))],
  )
  write_accepted([("しめじ", "1袋"), ("しめじ", "1株")])
  orders.flat_map(((order, editor, pick)) => {
    lines: List<Text> = [order.words, "questions #", "answers", "waiting"]
    lines.map(words => attempt("{words.replace("#", editor.spelled(pick))}"))
  })
}

test "an editor is the same person in every command, whatever the case of the name" with scenarios {
  with_site(() => {
    process = start_with_open_questions()
    expect command("questions AKI").starts_with("1. ")
    for words in ["answer Aki 1 --grams 100", "correct AKI 1 --grams 90", "skip Ben 2", "off AKI"] {
      _ = command(words)
    }

    expect command("answers").ends_with("(aki, version 2)\n")
    expect command("waiting") == "b: 豚肉 「1枚」\n"
    stop(process)
  })
}

test "going off duty in full-width letters frees an editor's questions" with scenarios {
  with_site(() => {
    process = start_with_open_questions()
    _ = command("off ａｋｉ")
    expect command("waiting").lines()
      == ["a: しめじ 「1パック」 (with ben)", "b: 豚肉 「1枚」 (with ben)"]
    stop(process)
  })
}

test "a saved desk's aki and ａｋｉ are one editor, who keeps the questions of both"
    with scenarios {
  with_site(() => {
    write_desk(
      ["aki", "ａｋｉ"],
      [saved_question(1, "しめじ", "1袋", "aki"), saved_question(2, "しめじ", "1株", "ａｋｉ")],
    )
    write_accepted([("しめじ", "1袋"), ("しめじ", "1株")])
    expect command("questions aki") == "1. 1袋? (overdue)\n2. 1株? (overdue)\n"
    expect command("off ＡＫＩ") == ""
    outcome = attempt("questions aki")
    expect outcome.exit_code == 1 and outcome.stdout == "" and outcome.stderr.contains("duty")
  })
}

test "the width of editors' names, typed or saved, never changes what a command does" (
  saved: [Saved; 6],
  orders: Orders,
) with scenarios {
  with_site(() => {
    all: List<(Order, Editor, Typed)> = [(:answer_again, :aki, 3)] + orders
    expect transcript(saved, all)
      == transcript([0; 6], all.map(((order, editor, _)) => (order, editor, 0)))
  })
}
