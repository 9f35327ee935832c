// Files in state/ that are damaged or cut short, and a state/ that's older than the outbox.
import server/scenarios { read_file, remove_file, write_file }
import ../samples { submission }
import ./site {
  attempt, command, delivered, files_in, launch_worker, refusal, start_with_open_questions,
  start_worker, stop, submit, with_site,
}
import ./state_files {
  check_loss_is_noticed, filed_batches, replace_state, saved_notice, write_accepted,
}

// Runs a worker that has to refuse to start, and issue nothing. Returns its message.
fn refusal_to_start() -> Text {
  before = delivered()
  process = launch_worker(each("", "--trust-desk"))
  expect process.wait_for_exit(5s) == 1 and delivered() == before
  process.stderr()
}

test "waiting refuses an accepted file that's smaller than its noted size" with scenarios {
  with_site(() => {
    write_accepted([("卵", "1個")])
    write_file("site/state/accepted.sizes", `{"batch":1,"bytes":150}` + "\n")
    expect refusal("waiting").contains("00000001.jsonl")
  })
}

test "a damaged record stops the worker, before it can reuse a number or a revision"
    with scenarios {
  with_site(() => {
    process = start_with_open_questions()
    _ = command("answer aki 1 --grams 100")
    stop(process)

    (name, right, wrong) = each(
      ("desk.json", `"last_number":2`, `"last_number":1`),
      ("desk.json", `"last_number":2`, `"last_number":9223372036854775807`),
      ("desk.json", `"version":1`, `"version":9223372036854775807`),
      ("issued/00000001.jsonl", `"revision":1`, `"revision":9223372036854775807`),
      ("issued/00000001.jsonl", `"revision":1`, `"revision":`),
    )
    saved = read_file("site/state/{name}") else panic("the worker has saved it")
    write_file("site/state/{name}", saved.replace(right, wrong))
    outcome = attempt("work")
    expect outcome.exit_code == 1 and outcome.stderr.contains("state/{name} is damaged")
  })
}

test "a file that's cut short stops the worker until it's put back" with scenarios {
  with_site(() => {
    process = start_worker()
    submit(submission("a", "卵", "1個"))
    submit(
      submission("b", "謎", "1個") + submission("c", "卵", "1個") + submission("a", "卵", "2個")
    )
    stop(process)

    name = "state/{each("accepted", "issued")}/00000002.jsonl"
    whole = read_file("site/{name}") else panic("the worker has saved it")
    write_file("site/{name}", whole.first_bytes(each(20, whole.lines()[0].size + 1, 0)))
    expect refusal_to_start().contains(name)
    if name.contains("accepted") { expect refusal("waiting").contains(name) }

    write_file("site/{name}", whole)
    stop(start_worker())
    expect delivered() == ["a1 50", "c1 50", "a2 100"] and command("waiting") == "b: 「謎」\n"
  })
}

test "an earlier release's batches are covered from the first start, and again once they're mended"
    with scenarios {
  with_site(() => {
    path = "state/accepted/00000001.jsonl"
    whole = submission("1", "卵", "1個") + "not a recipe\n" + submission("2", "卵", "2個")
    write_file("site/{path}", whole.first_bytes(whole.size - 3))
    for folder in ["state/issued", "outbox"] {
      write_file("site/{folder}/00000001.jsonl", saved_notice(1, "卵", "1個", 50))
    }

    stop(start_worker())
    for filed in filed_batches() { check_loss_is_noticed(filed, 0) }
    write_file("site/{path}", whole)
    stop(start_worker())
    expect delivered() == ["11 50", "21 100"]
    check_loss_is_noticed(path, u16(whole.size - 1))
  })
}

test "a list of sizes that's torn or removed is made again from the batches" with scenarios {
  with_site(() => {
    write_accepted([("卵", "1個")])
    stop(start_worker())
    for list in ["site/state/accepted.sizes", "site/state/issued.sizes"] {
      if each(false, true) { remove_file(list) } else { write_file(list, `{"batch":1,"bytes":1`) }
    }

    stop(start_worker())
    for path in filed_batches() { check_loss_is_noticed(path, 20) }
  })
}

test "an older state/ doesn't overwrite a batch that's still in the outbox" with scenarios {
  with_site(() => {
    write_accepted([("卵", "1個")])
    stop(start_worker())
    backup = files_in("state")
    process = start_worker()
    submit(submission("1", "卵", "2個") + submission("2", "卵", "1個"))
    stop(process)

    replace_state(backup)
    submit(submission("1", "卵", "3個"))
    expect refusal_to_start().contains("outbox/00000002.jsonl")

    // This is the limit that README.md gives.
    remove_file("site/outbox/00000002.jsonl")
    stop(start_worker())
    expect delivered() == ["11 50", "12 150"]
  })
}

test "a backup's half-delivered batch waits too, and the reader's own files aren't batches"
    with scenarios {
  with_site(() => {
    write_accepted([("卵", "1個")])
    write_file("site/state/sending/00000001.jsonl", saved_notice(1, "卵", "1個", 50))
    later: List<Text> = ["site/outbox/00000002.jsonl", "site/outbox/00000003.jsonl"]
    for path in later + ["site/outbox/9.jsonl"] { write_file(path, "") }
    expect refusal_to_start().contains("outbox/00000002.jsonl to 00000003.jsonl;")
    for path in later { remove_file(path) }
    stop(start_worker())
    expect delivered() == ["11 50"]
  })
}
