import file_details
import system { FakeDisk, FakeLog }
import ./samples { demo_workspace, submission }

with Fs, Disk, FileInfo, FileControl = FakeDisk.new(), Log = FakeLog.new()

// Collects a file as the worker does, once it has been seen in the inbox.
fn Inbox.see_and_collect(edit self, workspace: Workspace, name: Str) -> List<Recipe> {
  _ = @settled_files(workspace)
  @collect(workspace, name)
}

test "a file is left alone while it grows or has a temporary name" {
  workspace = demo_workspace()
  var inbox = Inbox.open(workspace)
  io.make_folders("site/inbox/folder")
  for name in ["a", "b", ".c", "d~"] { io.save("site/inbox/{name}", "") }
  expect inbox.settled_files(workspace).is_empty()
  io.save("site/inbox/b", "more")
  expect inbox.settled_files(workspace) == ["a"]
}

test "files are taken oldest first, so that a later form of a recipe wins" {
  workspace = demo_workspace()
  var inbox = Inbox.open(workspace)
  for name in ["b", "c", "a"] {
    io.save("site/inbox/{name}", "")
    _ = tasks.sleep(1s)
  }

  _ = inbox.settled_files(workspace)
  expect inbox.settled_files(workspace) == ["b", "c", "a"]
}

test "a file that its sender takes up again while an earlier one is read is left alone" {
  workspace = demo_workspace()
  var inbox = Inbox.open(workspace)
  for name in ["a", "b"] { io.save("site/inbox/{name}", submission(name, "卵", "1個")) }
  _ = inbox.settled_files(workspace)
  expect inbox.settled_files(workspace) == ["a", "b"]
  _ = inbox.collect(workspace, "a")

  io.append_lines("site/inbox/b", submission("c", "卵", "1個"))
  expect inbox.collect(workspace, "b").is_empty() and io.exists("site/inbox/b")
}

test "a byte-order mark, or a field that the program has no use for, loses no recipe" {
  line = `{"id":"a","cook":"x","ingredients":[{"name":"卵","amount":"1個","note":"L"}]}`
  expect parse("\u{feff}{line}").recipes.map(recipe => recipe.id) == ["a"]
}

test "bad lines are reported, and the others are kept" {
  workspace = demo_workspace()
  var inbox = Inbox.open(workspace)
  empty = `{"id":"b","ingredients":[]}`
  io.save(
    "site/inbox/in",
    "oops\r\n\n{submission("a", "卵", "1個")}{submission(" ", "卵", "")}{empty}",
  )
  expect inbox.see_and_collect(workspace, "in").map(recipe => recipe.id) == ["a"]
  report = io.read_text("site/rejected/00000001.txt")
  expect report.lines().map(line => line.first_bytes(4)) == ["in:1", "in:4", "in:5"]
  expect report.contains("can't be empty: {empty}")
}

test "a file that vanishes or can't be read holds nothing up" {
  workspace = demo_workspace()
  var inbox = Inbox.open(workspace)
  expect inbox.collect(workspace, "gone").is_empty()
  io.save("site/inbox/private", submission("a", "卵", "1個"))
  Fs.read.answer_next(:failed(:denied))
  expect inbox.see_and_collect(workspace, "private").is_empty()
    and io.exists("site/rejected/private.1")
}

// Says whether some file below the folder has just these contents, even if it can't be read.
fn is_kept(folder: Str, contents: Str) -> Bool {
  Fs.files.any((path, bytes) => path.starts_with("site/{folder}/") and bytes == contents.bytes)
}

test "a file that can't be read doesn't replace an earlier one of its name" {
  workspace = demo_workspace()
  var inbox = Inbox.open(workspace)
  for id in ["a", "b"] {
    io.save("site/inbox/orders", submission(id, "卵", "1個"))
    file_details.chmod("site/inbox/orders", 0)
    expect inbox.see_and_collect(workspace, "orders").is_empty()
  }

  for id in ["a", "b"] { expect is_kept("rejected", submission(id, "卵", "1個")) }
}

// Writes the sender's own file in place, and gives it a second name in the inbox.
fn send_by_link(name: Str, contents: Str) {
  export = io.open_to_write("export")
  export.resize(0)
  export.add(contents)
  _ = take export
  file_details.make_hard_link("export", "site/inbox/{name}")
}

test "a recipe that came by a hard link outlasts its sender's next export" {
  workspace = demo_workspace()
  var inbox = Inbox.open(workspace)
  for id in ["a", "b"] {
    send_by_link("in", submission(id, "卵", "1個"))
    _ = inbox.see_and_collect(workspace, "in")
  }

  expect accepted_recipes(workspace).map(recipe => recipe.id) == ["a", "b"]
}

// Some of these are names that the worker might choose for a file of its own.
table FileName | text: Str {
  orders       | "orders"
  numbered     | "orders.1"
  report       | "00000002.txt"
  batch        | "00000001.jsonl"
  longest      | "レシピ一覧"
}

fn FileName.written(self) -> Text {
  @text.repeat(if self is :longest { 17 } else { 1 })
}

type Arrival = sound | with_bad_line | unreadable | linked
type Arrivals = List<(FileName, Arrival)> where it.size <= 12

test "whatever comes later, each file that was taken is kept as it came, and so is its report" (
  arrivals: Arrivals,
) {
  workspace = demo_workspace()
  var inbox = Inbox.open(workspace), kept = List<(Text, Text)>()
  for id, (file, arrival) in arrivals {
    name = file.written()
    contents = submission("{id}", "卵", "1個") + if arrival is :with_bad_line { "oops" } else { "" }
    if arrival is :linked {
      send_by_link(name, contents)
    } else {
      io.save("site/inbox/{name}", contents)
    }

    if arrival is :unreadable { file_details.chmod("site/inbox/{name}", 0) }
    _ = inbox.see_and_collect(workspace, name)

    kept.push((if arrival is :unreadable { "rejected" } else { "state/accepted" }, contents))
    if arrival is :with_bad_line {
      report = io.read_text("site/rejected/{inbox.last_batch.zero_pad(8)}.txt")
      kept.push(("rejected", report))
    }

    for (folder, earlier) in kept { expect is_kept(folder, earlier) }

    // Nobody else has a name by which to change the record.
    for batch in workspace.files(:accepted) {
      expect file_details.metadata(workspace.file(:accepted, batch.name), false)?.links == 1
    }
  }
}

test "a restart finds the latest form of each recipe, and notices a lost batch" {
  workspace = demo_workspace()
  var inbox = Inbox.open(workspace)
  io.save("site/inbox/in", submission("a", "卵", "1個") + submission("b", "卵", "2個"))
  _ = inbox.see_and_collect(workspace, "in")
  io.save("site/state/taking/in", submission("a", "卵", "3個"))

  recover(workspace)
  expect accepted_recipes(workspace).map(recipe => recipe.ingredients[0].amount) == ["3個", "2個"]
  io.remove("site/state/accepted/00000001.jsonl")
  expect accepted_recipes(workspace) fails io.Error { reason: :missing, .. }
}
