// What every scene uses. A scene runs the real main on a simulated machine, in the folder site/.
import json
import server/scenarios {
  CommandResult, HostProcess, main_host, read_file, run_command, start_command, wait, write_file,
}
import ../main
import ../model { summary }
import ../questions { Question }
import ../recipes { Notice }
import ../samples { dictionary_json, submission }
import ../workspace { batch_name }

// The site starts with the demo's dictionary, and nothing else.
pub fn with_site(scene: fn()) {
  files = [("site/dictionary.json", dictionary_json)]
  scenarios.run(main.main, autostart: false, files: files, scene)
}

// Returns at once.
pub fn launch_worker(options: Str = "") -> HostProcess { start_command("site work {options}") }

// Gives the worker time to catch up.
pub fn start_worker(options: Str = "") -> HostProcess {
  process = launch_worker(options)
  wait(2s)
  process
}

// Returns its exit code, or none if it's still running after `limit`.
pub fn terminate(process: HostProcess, limit: Duration = 5s) -> Int? {
  process.signal(:term)
  process.wait_for_exit(limit)
}

pub fn stop(process: HostProcess) { expect terminate(process) == 0 }

// Runs the worker for a while, through whatever faults the simulation draws.
pub fn simulate_worker(options: Str = "") {
  simulate(() => { _ = terminate(start_worker(options), 1m) })
}

// Sends a file of recipes, and gives the worker time to react.
pub fn submit(lines: Str) {
  write_file("site/inbox/new.jsonl", lines)
  wait(2s)
}

// Runs a command, which may or may not succeed.
pub fn attempt(words: Str) -> CommandResult { run_command("site {words}") }

// Runs an editor's command that has to succeed.
pub fn output_of(words: Str) -> Text {
  outcome = attempt(words)
  expect outcome.stderr == "" and outcome.exit_code == 0
  outcome.stdout
}

// The same, and then gives the worker time to react.
pub fn command(words: Str) -> Text {
  output = output_of(words)
  wait(1s)
  output
}

// Runs an editor's command that has to fail and leave the desk as it was. Returns its message.
pub fn refusal(words: Str, exit_code: Int = 1) -> Text {
  before = read_file("site/state/desk.json")
  outcome = attempt(words)
  expect outcome.exit_code == exit_code and outcome.stdout == ""
  expect read_file("site/state/desk.json") == before
  outcome.stderr
}

// Returns each question that's listed for an editor, with its number, and spelled as it's asked.
pub fn open_questions(editor: Str) -> List<(Int, Question)> {
  output_of("questions {editor}").lines().map(line => {
    number = line.cut('.').0.to_int() else panic("a question begins with its number")
    question: Question = match line.cut('?').0.words().list()[1..] {
      ["Which", "ingredient", "is", name] => :name(unquoted(name))
      ["How", "many", "grams", "is", ingredient, measure] => :measure(ingredient, unquoted(measure))
      else => panic("it asks about a name or a measure")
    }

    (number, question)
  })
}

fn unquoted(text: Str) -> Str {
  text.strip_prefix("「")?.strip_suffix("」") else panic("a question quotes what it asks about")
}

// Aki has question 1, about recipe a, and Ben has question 2, about b.
pub fn start_with_open_questions() -> HostProcess {
  process = start_worker("--timeout 10s")
  for editor in ["aki", "ben"] { _ = command("on {editor}") }
  submit(submission("a", "しめじ", "1パック") + submission("b", "豚肉", "1枚"))
  process
}

pub fn outbox_notices() -> List<Notice> {
  var found = List<Notice>(), number = 1
  while read_file("site/outbox/{batch_name(number)}") is some(batch) {
    for line in batch.lines() { found.push(json.decode<Notice>(line)) }
    number += 1
  }

  found
}

// Returns each notice in the outbox with all of its weights and citations, as the models write it.
pub fn outbox_summaries() -> List<Text> { outbox_notices().map(notice => summary(notice)) }

// Returns each notice in the outbox as its id and revision, and the weight of its first line.
pub fn delivered() -> List<Text> {
  outbox_notices().map(notice => {
    weight = match notice.recipe?.ingredients.first() {
      some(:weighed(weighed)) => weighed.grams.text().without_trailing_zeros()
      some(:unmeasurable(_)) => "-"
      none => "withdrawn"
    }

    "{notice.id}{notice.revision} {weight}"
  })
}

// The contents of each file below one of the site's folders, by its path.
pub type Files = Map<Text, List<u8>>

pub fn files_in(folder: Str) -> Files {
  main_host().edit_disk(disk => disk.files.filter((path, _) => path.starts_with("site/{folder}/")))
}
