// A desk that's lost, or put back from before an answer that the notices cite.
import server/scenarios { power_loss, read_file, remove_file, wait, write_file }
import ../samples { submission }
import ./site {
  attempt, command, delivered, files_in, launch_worker, refusal, simulate_worker, start_worker,
  stop, submit, terminate, with_site,
}
import ./state_files { saved_notice, saved_question, saved_weight, write_accepted, write_desk }

// Recipe a goes out at 2,000 g and is corrected to 200 g. Returns the desk from between the two.
fn correct_a_slip() -> Text {
  submit(submission("a", "しめじ", "2パック"))
  for words in ["on aki", "answer aki 1 --grams 1000"] { _ = command(words) }
  earlier = read_file("site/state/desk.json") else panic("the answer is saved")
  _ = command("correct aki 1 --grams 100")
  earlier
}

test "an older desk, or none, stops the worker before it can undo a correction" with scenarios {
  with_site(() => {
    var process = start_worker()
    earlier = correct_a_slip()
    is_running = each(false, true)
    if not is_running { stop(process) }

    if each(false, true) {
      remove_file("site/state/desk.json")
    } else {
      write_file("site/state/desk.json", earlier)
    }

    if not is_running { process = launch_worker() }
    wait(2s)
    expect delivered() == ["a1 2000", "a2 200"]
    expect process.wait_for_exit(5s) == 1 and process.stderr().contains("desk.json")
  })
}

test "an editor can't take a number or a version that a lost desk had used" with scenarios {
  with_site(() => {
    write_accepted([("しめじ", "1袋")])
    write_file(
      "site/state/issued/00000001.jsonl",
      saved_notice(1, "しめじ", "1袋", 100, version: 1),
    )
    expect refusal("teach ben 味噌 大さじ1 --grams 18").contains("desk.json")

    write_desk(open: [saved_question(2, "味噌", "1袋", "aki")], answers: [
      saved_weight(1, "しめじ", "1袋", 100),
    ])
    write_file(
      "site/state/{each("issued", "sending")}/00000002.jsonl",
      saved_notice(2, "しめじ", "1袋", 90, version: 2),
    )
    for words in ["correct aki 1", "answer aki 2"] {
      expect refusal("{words} --grams 6").contains("desk.json")
    }

    expect command("answers") == "1. しめじ 「1袋」 = 100 g (aki, version 1)\n"
    stop(start_worker("--trust-desk"))
    _ = command("correct aki 1 --grams 6")
  })
}

test "however soon after a correction the desk loses it, no version gets two meanings"
    with scenarios {
  set_time_limit(120s)
  with_site(() => {
    process = start_worker()
    submit(submission("a", "しめじ", "1袋"))
    _ = command("teach aki しめじ 1袋 --grams 100")
    earlier = read_file("site/state/desk.json") else panic("the answer is saved")

    // A slow disk leaves time between the worker's reading a correction and saving its notices.
    scenarios.set_disk_fault(:slow(20ms))
    expect attempt("correct aki 1 --grams 90").exit_code == 0
    wait(Duration.from_ms(25 * each(0..30)))
    write_file("site/state/desk.json", earlier)
    is_refused = attempt("correct aki 1 --grams 6").stderr.contains("desk.json")
    wait(5s)
    expect delivered() == ["a1 100", if is_refused { "a2 90" } else { "a2 6" }]
    expect terminate(process) == if is_refused { 1 } else { 0 }
  })
}

test "whatever befalls --trust-desk, editors can carry on exactly once its notices are on record"
    with scenarios {
  set_time_limit(120s)
  with_site(() => {
    first = start_worker()
    earlier = correct_a_slip()
    stop(first)
    write_file("site/state/desk.json", earlier)
    simulate_worker("--trust-desk")

    exit_code = attempt("correct aki 1 --grams 6").exit_code
    power_loss()
    is_on_record = files_in("state").any((path, _) => path.ends_with("/00000003.jsonl"))
    expect exit_code == if is_on_record { 0 } else { 1 }
  })
}

test "without a current summary of what's cited, the editors' commands read the notices"
    with scenarios {
  with_site(() => {
    process = start_worker()
    outdated = read_file("site/state/cited.json") else panic("the worker has saved it")
    earlier = correct_a_slip()
    stop(process)
    left: Text? = each(none, "", outdated)
    match left {
      some(contents) => write_file("site/state/cited.json", contents)
      none => remove_file("site/state/cited.json")
    }

    _ = command("correct aki 1 --grams 90")
    write_file("site/state/desk.json", earlier)
    expect refusal("correct aki 1 --grams 6").contains("desk.json")
    write_file("site/state/issued/00000002.jsonl", "")
    expect refusal("correct aki 1 --grams 6").contains("issued/00000002.jsonl")
  })
}

test "a lost answer that no latest notice cites doesn't stop the editors" with scenarios {
  with_site(() => {
    process = start_worker()
    _ = correct_a_slip()
    submit(submission("a", "しめじ", "70g"))
    _ = command("teach aki 味噌 1袋 --grams 500")
    stop(process)
    remove_file("site/state/desk.json")
    expect command("teach aki 味噌 1袋 --grams 400").starts_with("1. ")
  })
}

test "--trust-desk accepts the desk that the worker starts with, and no older one" with scenarios {
  with_site(() => {
    var process = start_worker()
    earlier = correct_a_slip()
    stop(process)

    write_file("site/state/desk.json", earlier)
    stop(start_worker("--trust-desk"))
    stop(start_worker())
    process = start_worker("--trust-desk")
    _ = command("correct aki 1 --grams 90")
    write_file("site/state/desk.json", earlier)
    expect process.wait_for_exit(5s) == 1 and process.stderr().contains("desk.json")
    expect delivered() == ["a1 2000", "a2 200", "a3 2000", "a4 180"]
  })
}

test "a notice counts against the desk even if it's half delivered, or its recipe is lost"
    with scenarios {
  with_site(() => {
    process = start_worker()
    earlier = correct_a_slip()
    stop(process)

    write_file("site/state/desk.json", earlier)
    if each(false, true) {
      // This is a loss from before the sizes were kept. A later one is refused in its own right.
      for name in ["accepted/00000001.jsonl", "accepted.sizes"] { remove_file("site/state/{name}") }
    } else {
      batch = read_file("site/state/issued/00000002.jsonl") else panic("recipe a was reissued")
      remove_file("site/state/issued/00000002.jsonl")
      write_file("site/state/sending/00000002.jsonl", batch)
    }

    outcome = attempt("work")
    expect outcome.exit_code == 1 and outcome.stdout == "" and outcome.stderr.contains("desk.json")
    expect refusal("correct aki 1 --grams 6").contains("desk.json")
    stop(start_worker("--trust-desk"))
    _ = command("correct aki 1 --grams 6")
  })
}
