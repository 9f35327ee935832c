// These tests run the real main on a simulated machine.
import json
import server/scenarios {
  CommandResult, HostProcess, read_file, run_command, start_command, wait, write_file,
}
import ./recipes { Notice }
import ./samples { dictionary_json, submission }
import ./workspace { batch_name }

fn with_site(scene: fn()) {
  scenarios.run(main, autostart: false, files: [("site/dictionary.json", dictionary_json)], scene)
}

fn start_worker(options: Str = "") -> HostProcess {
  process = start_command("site work {options}")
  wait(2s)
  process
}

fn stop(process: HostProcess) {
  process.signal(:term)
  expect process.wait_for_exit(5s) == 0
}

fn submit(lines: Str) {
  write_file("site/inbox/new.jsonl", lines)
  wait(2s)
}

// Returns each notice in the outbox as its id and revision, and the weight of its first line.
fn delivered() -> List<Text> {
  var found = List<Text>(), number = 1
  while read_file("site/outbox/{batch_name(number)}") is some(batch) {
    for line in batch.lines() {
      notice = json.decode<Notice>(line)
      weight = match notice.recipe?.ingredients.first() {
        some(:weighed(weighed)) => weighed.grams.text().without_trailing_zeros()
        some(:unmeasurable(_)) => "-"
        none => "withdrawn"
      }

      found.push("{notice.id}{notice.revision} {weight}")
    }

    number += 1
  }

  found
}

test "a known recipe comes out with weights, and an unknown one is parked" with scenarios {
  with_site(() => {
    process = start_worker()
    submit(submission("a", "★しょう油", "大さじ２") + submission("b", "ケール", "1枚"))
    expect read_file("site/outbox/00000001.jsonl")
      == `{"id":"a","revision":1,"recipe":{"title":"","ingredients":[{"status":"weighed",`
        + `"name":"★しょう油","amount":"大さじ２","ingredient":"醤油","grams":36.00}],"answers":[]}}`
        + "\n"
    stop(process)
  })
}

test "a restart reissues only what a new dictionary changes" with scenarios {
  with_site(() => {
    process = start_worker()
    submit(submission("a", "卵", "1個") + submission("b", "塩", "3g"))
    stop(process)
    write_file("site/dictionary.json", dictionary_json.replace(`"1個": 50`, `"1個": 60`))
    stop(start_worker())
    expect delivered() == ["a1 50", "b1 3", "a2 60"]
  })
}

test "a second worker, or one with no dictionary, refuses to start" with scenarios {
  with_site(() => {
    process = start_worker()
    expect run_command("site work") == CommandResult {
      exit_code: 1,
      stderr: "ingredients: another worker is using this folder\n",
    }

    missing = run_command("elsewhere work")
    expect missing.exit_code == 1 and missing.stderr.contains("dictionary.json")
    stop(process)
  })
}
