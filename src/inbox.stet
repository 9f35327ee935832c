// Takes in submissions. A file moves from inbox/ through state/taking/ to state/accepted/, which is
// the only record of the recipes. Each move is atomic, so a crash can't lose one.
import file_details
import io
import json
import printf
import tasks
import ./recipes { Recipe }
import ./sizes
import ./workspace { Workspace, batch_name }

pub unique type Inbox { last_batch: Int, last_seen: Map<Text, io.Stat> = Map() }

pub fn Inbox.open(workspace: Workspace) -> Inbox {
  Inbox { last_batch: workspace.last_batch(:accepted) }
}

// Accepts any file that an earlier run was partway through.
pub fn recover(workspace: Workspace) {
  var inbox = Inbox.open(workspace)
  for file in workspace.files(:taking) { _ = inbox.accept(workspace, file.name) }
}

// Returns the files that are complete, oldest first.
pub fn Inbox.settled_files(edit self, workspace: Workspace) -> List<Text> {
  files = workspace.files(:inbox).sorted_by(file => file.stat.modified)
  settled = files.filter(file => @is_settled(workspace, file.name, file.stat))
  @last_seen = Map.of(files, file => (file.name, file.stat))
  settled.map(file => file.name)
}

// The system can't always say whether a file is still being written, so it also has to be unchanged
// since the inbox was last listed.
fn Inbox.is_settled(self, workspace: Workspace, name: Str, now: io.Stat) -> Bool {
  @last_seen.get(name) == now and io.is_open_for_writing(workspace.file(:inbox, name)) != true
}

pub fn Inbox.collect(edit self, workspace: Workspace, name: Str) -> List<Recipe> {
  // Earlier files may have taken a long time, so this one is only moved after a fresh look has
  // found it unchanged, and not open for writing.
  claim before io.rename(_, _, _) {
    last io.stat returned some(now) and (old @last_seen).get(name) == now
  }

  claim before io.rename(_, _, _) { last io.is_open_for_writing returned open and open != true }

  stat = io.stat(workspace.file(:inbox, name)) else return []
  if not @is_settled(workspace, name, stat) { return [] }

  // It's moved before it's read, since its sender may put another file at the same name.
  io.rename(workspace.file(:inbox, name), workspace.file(:taking, name)) catch e {
    if e.reason is :missing and not io.exists(workspace.file(:inbox, name)) { return [] }
    fail e
  }

  @accept(workspace, name)
}

fn Inbox.accept(edit self, workspace: Workspace, name: Str) -> List<Recipe> {
  file = workspace.file(:taking, name)
  contents = io.read(file) catch io.Error { reason: :denied, .. } {
    new_name = set_aside(workspace, name)
    Log.line("{name} can't be read, and was moved to rejected/ as {new_name}")
    return []
  }

  // A file with another name is still its sender's to change, so a copy takes its place.
  if file_details.metadata(file, follow: false)?.links != 1 {
    own_copy = workspace.file(:taking, ".copy")
    io.save(own_copy, contents)
    io.rename(own_copy, file)
  }

  batch = parse(contents)
  number = @last_batch + 1
  if not batch.problems.is_empty() {
    report = batch.problems.map(problem => printf.replace_control_chars("{name}:{problem}") + "\n")
    io.save(workspace.file(:rejected, "{number.zero_pad(8)}.txt"), report.join(""))
  }

  sizes.note(workspace, :accepted, number, contents.size)
  io.rename(file, workspace.file(:accepted, batch_name(number)))
  @last_batch = number
  Log.line("{name}: {batch.recipes.size} accepted, {batch.problems.size} rejected")
  batch.recipes
}

// A name can have 255 bytes, and this leaves room for a number.
const max_stem_bytes = 230

// Moves a file to rejected/, and returns its name there. That ends in a number, as no report's
// does.
fn set_aside(workspace: Workspace, name: Str) -> Text {
  var number = 0
  loop {
    number += 1
    new_name = "{name.first_bytes(max_stem_bytes)}.{number}"
    io.rename_new(
      workspace.file(:taking, name),
      workspace.file(:rejected, new_name),
    ) catch io.Error { reason: :exists, .. } {
      continue
    }

    return new_name
  }
}

data Batch { recipes: List<Recipe> = [], problems: List<Text> = [] }

fn parse(contents: [u8]) -> Batch {
  var batch = Batch {}
  for index, line in contents.split('\n').list() {
    if line.trim().is_empty() { continue }
    batch.recipes.push(json.decode_strict<Recipe>(line, ignores_unknown_names: true)) catch e {
      batch.problems.push("{index + 1}: {e}: {line.trim().utf8_lossy()}")
    }
  }

  batch
}

// Returns the latest form of every recipe that has been accepted, in order of first arrival.
pub fn accepted_recipes(workspace: Workspace) -> List<Recipe> {
  var latest = Map<Text, Recipe>()
  for number in 1..=workspace.last_batch(:accepted) {
    batch = parse(io.read(workspace.file(:accepted, batch_name(number))))
    for recipe in take batch.recipes { latest[recipe.id] = recipe }
  }

  latest.values()
}
