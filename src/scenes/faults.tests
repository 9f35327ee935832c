// Commands that run at once, and kills, power cuts and failing disks partway through the work.
import sim
import tasks
import server/scenarios {
  check_all_or_nothing, check_concurrent, power_loss, read_file, run_command, wait, write_file,
}
import ../samples { submission }
import ./site {
  command, delivered, simulate_worker, start_with_open_questions, start_worker, stop, with_site,
}
import ./state_files {
  check_loss_is_noticed, filed_batches, saved_question, write_accepted, write_desk,
}

table Action   | words: Str {
  answer       | "site answer aki 1 --grams 100"
  other_answer | "site answer aki 1 --grams 90"
  colleague    | "site answer ben 2 --grams 20"
  correct      | "site correct ben 1 --grams 80"
  leave        | "site off aki"
}

const listings: List<Text> = ["site answers", "site waiting"]

const lesson = "site teach cho しめじ 1パック --means 1/2袋 --for-all"

test "a notice that went out just before a crash keeps its revision, whatever is corrected next"
    with scenarios {
  with_site(() => {
    process = start_with_open_questions()
    _ = command("answer aki 1 --grams 100")
    stop(process)

    // This is what's left if the worker dies between delivering a batch and filing it as issued.
    _ = command("correct aki 1 --grams 90")
    first = read_file("site/outbox/00000001.jsonl") else panic("recipe a was released")
    second = first
      .replace(`"revision":1`, `"revision":2`)
      .replace(`"version":1`, `"version":2`)
      .replace("100.00", "90.00")
    for folder in ["state/sending", "outbox"] { write_file("site/{folder}/00000002.jsonl", second) }

    _ = command("correct aki 1 --grams 80")
    stop(start_worker())
    expect delivered() == ["a1 100", "a2 90", "a3 80"]
  })
}

test "two editors' commands at once act as if one ran after the other" (
  first: Action,
  second: Action,
) with scenarios {
  with_site(() => {
    stop(start_with_open_questions())
    check_concurrent(first.words, second.words, reads: listings)
  })
}

test "whatever fails, an answer is saved whole or not at all" with scenarios {
  with_site(() => {
    stop(start_with_open_questions())
    check_all_or_nothing(Action.answer.words, reads: listings)
  })
}

test "teaching takes turns with an answer to its question, and with other teaching" with scenarios {
  with_site(() => {
    stop(start_with_open_questions())
    other = each(
      "answer aki 1 --grams 100",
      "teach ben シメジ 1ぱっく --grams 90",
      "teach ben しめじ 1袋 --means 2パック",
      "teach ben 味噌 1パック --means 500g --for-all",
      "teach ben 豚肉 1枚 --grams 20",
    )
    check_concurrent(lesson, "site {other}", reads: listings)
  })
}

test "whatever fails, what's taught is saved whole or not at all" with scenarios {
  with_site(() => {
    write_desk(open: [saved_question(1, "しめじ", "1パック", "aki")])
    write_accepted([("しめじ", "1パック")])
    check_all_or_nothing(lesson, reads: listings + ["site questions aki"])
  })
}

test "an answer that races its deadline either counts or is refused" with scenarios {
  with_site(() => {
    process = start_with_open_questions()
    wait(8s)
    var codes = List<Int>()

    // By default a wait may end seconds late, and the checks below need the worker to have caught
    // up.
    sim.set_max_delay(100ms)
    simulate(only: [], () => {
      wait(Duration.from_ms(250 * Sim.below(6)))
      write_file("site/inbox/more", submission("c", "しめじ", "2パック"))
      codes =
        tasks.map([Action.answer, Action.colleague], action => run_command(action.words).exit_code)
      wait(1s)
    })

    wait(2s)
    var expected = List<Text>()
    if codes[0] == 0 { expected += ["a1 100", "c1 200"] }
    if codes[1] == 0 { expected.push("b1 20") }
    expect delivered().sorted() == expected.sorted()
    expect command("questions ben").contains("しめじ") == (codes[0] != 0)
    expect not command("questions aki").contains("しめじ")
    stop(process)
  })
}

test "whatever befalls the worker, each notice is delivered and none ever changes" with scenarios {
  set_time_limit(120s)
  with_site(() => {
    first = start_with_open_questions()
    _ = command("answer aki 1 --grams 100")
    stop(first)
    _ = command("correct aki 1 --grams 90")
    write_file(
      "site/inbox/more",
      "oops\n" + submission("c", "しめじ", "2パック") + submission("d", "卵", ""),
    )

    simulate_worker()

    seen = delivered()
    _ = command("teach aki 味噌 1袋 --grams 500")
    stop(start_worker())
    power_loss()
    stop(start_worker())
    expect delivered() == ["a1 100", "a2 90", "c1 180"]
      and delivered().first_items(seen.size) == seen
    expect read_file("site/rejected/00000002.txt") is some(report) and report.starts_with("more:1:")
    expect command("waiting").lines().map(line => line.first_bytes(2)) == ["b:", "d:"]
  })
}

test "whatever befalls the worker, whole batches aren't refused and cut ones are" with scenarios {
  set_time_limit(120s)
  with_site(() => {
    expect command("waiting") == ""
    write_file("site/inbox/new", submission("a", "卵", "1個") + submission("b", "謎", "1個"))
    simulate_worker()

    _ = command("waiting")
    for path in filed_batches() { check_loss_is_noticed(path, 0) }
    stop(start_worker())
    expect delivered() == ["a1 50"] and command("waiting") == "b: 「謎」\n"
  })
}
