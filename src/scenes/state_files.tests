// Writes the site's state/ by hand, in the form that the first release saved, and damages it.
import json
import server/scenarios { read_file_bytes, remove_file, write_file }
import ../samples { submission }
import ../workspace { batch_name }
import ./site { Files, attempt, files_in, launch_worker, outbox_notices }

// Unless `last_number` is given, every number so far is open or answered.
pub fn write_desk(
  on_duty: [Text] = ["aki"],
  open: [Text] = [],
  answers: [Text] = [],
  last_number: Int? = none,
) {
  last = last_number else (open.size + answers.size)
  write_file(
    "site/state/desk.json",
    "\{\"on_duty\":{json.encode(copy on_duty)},\"open\":[{open.join(",")}],"
      + "\"answers\":[{answers.join(",")}],\"passes\":[],\"last_number\":{last}}",
  )
}

fn about_name(name: Str) -> Text { "\{\"name\":\"{name}\"}" }

fn about_measure(ingredient: Str, measure: Str) -> Text {
  "\{\"measure\":[\"{ingredient}\",\"{measure}\"]}"
}

// The question has been overdue for years.
fn saved_assignment(number: Int, question: Str, wording: Str, editor: Str) -> Text {
  "\{\"number\":{number},\"question\":{question},"
    + "\"wording\":\"{wording}\",\"editor\":\"{editor}\",\"due\":\"2020-01-01T00:00:00Z\"}"
}

pub fn saved_question(number: Int, ingredient: Str, measure: Str, editor: Str) -> Text {
  saved_assignment(number, about_measure(ingredient, measure), "{measure}?", editor)
}

pub fn saved_name_question(number: Int, name: Str) -> Text {
  saved_assignment(number, about_name(name), "?", "aki")
}

fn saved_answer(number: Int, question: Str, ruling: Str, editor: Str = "aki") -> Text {
  "[{question},\{\"number\":{number},\"version\":1,\"ruling\":{ruling},\"editor\":\"{editor}\"}]"
}

pub fn saved_name(number: Int, name: Str, ingredient: Str) -> Text {
  saved_answer(number, about_name(name), "\{\"ingredient\":\"{ingredient}\"}")
}

pub fn saved_weight(
  number: Int,
  ingredient: Str,
  measure: Str,
  grams: Int,
  editor: Str = "aki",
) -> Text {
  saved_answer(number, about_measure(ingredient, measure), "\{\"grams\":{grams}}", editor)
}

pub fn saved_meaning(
  number: Int,
  ingredient: Str,
  measure: Str,
  written: Str,
  is_shared: Bool = false,
) -> Text {
  ruling = "\{\"means\":\{\"written\":\"{written}\",\"is_shared\":{is_shared}}}"
  saved_answer(number, about_measure(ingredient, measure), ruling)
}

// Each line is a recipe of its own, and their ids count from 1.
pub fn write_accepted(lines: [(Str, Str)]) {
  var batch = ""
  for at, (name, amount) in lines { batch.add(submission("{at + 1}", name, amount)) }
  write_file("site/state/accepted/00000001.jsonl", batch)
}

// This is about recipe 1, and cites answer 1 if it's given a `version` of that.
pub fn saved_notice(
  revision: Int,
  name: Str,
  amount: Str,
  grams: Int,
  version: Int? = none,
) -> Text {
  cited = version.map(number => "\{\"question\":1,\"version\":{number}}") else ""
  "\{\"id\":\"1\",\"revision\":{revision},\"recipe\":\{\"title\":\"\",\"ingredients\":["
    + "\{\"status\":\"weighed\",\"name\":\"{name}\",\"amount\":\"{amount}\","
    + "\"ingredient\":\"{name}\",\"grams\":{grams}.00}],\"answers\":[{cited}]}}\n"
}

// Returns the batches in state/, by their paths below the site.
pub fn filed_batches() -> List<Text> {
  var paths = List<Text>()
  for folder in ["state/accepted", "state/issued"] {
    var number = 1
    while read_file_bytes("site/{folder}/{batch_name(number)}") is not none {
      paths.push("{folder}/{batch_name(number)}")
      number += 1
    }
  }

  paths
}

// Cuts a batch to fewer bytes, or removes it if `kept` is none. That has to be refused, and then
// the batch is put back.
pub fn check_loss_is_noticed(path: Str, kept: u16?) {
  notices = outbox_notices()
  whole = read_file_bytes("site/{path}") else panic("the batch is there")
  if kept is some(size) {
    write_file("site/{path}", whole[..Int(size) % whole.size])
  } else {
    remove_file("site/{path}")
  }

  for options in ["", "--trust-desk"] {
    worker = launch_worker(options)
    expect worker.wait_for_exit(5s) == 1 and worker.stderr().contains(path)
  }

  if path.contains("accepted") {
    listing = attempt("waiting")
    expect listing.exit_code == 1 and listing.stdout == "" and listing.stderr.contains(path)
  }

  expect outbox_notices() == notices
  write_file("site/{path}", whole)
}

pub fn replace_state(backup: Files) {
  for path, _ in files_in("state") { remove_file(path) }
  for path, contents in backup { write_file(path, contents) }
}
