// The size of each batch on record, which is how one that's cut short is told from a whole one.
// Each folder has a list beside it that only grows, and a batch's last line there counts.
import error
import io
import json { Json }
import ./workspace { Place, Workspace, batch_name }

// A batch is moved from `staging` to `place` once its size has been noted.
pub table Archive | place: Place | staging: Place {
  accepted        | :accepted    | :taking
  issued          | :issued      | :sending
}

data Entry { batch: Int, bytes: Int }
Entry is Json { is_saved = true }

fn path(workspace: Workspace, archive: Archive) -> Path {
  workspace.file(:state, "{archive.name}.sizes")
}

fn load(workspace: Workspace, archive: Archive) -> Map<Int, Int> {
  var noted = Map<Int, Int>()
  saved = io.read(path(workspace, archive)) catch io.Error { reason: :missing, .. } { return noted }
  for line in saved.split('\n') {
    // A crash can leave part of a line. Its batch is noted again at the next start.
    entry = json.decode_saved<Entry>(line) catch _ { continue }
    noted[entry.batch] = entry.bytes
  }

  noted
}

fn append(workspace: Workspace, archive: Archive, entries: [Entry]) {
  io.append_lines(path(workspace, archive), entries.map(entry => "{json.encode(entry)}\n").join(""))
}

pub fn note(workspace: Workspace, archive: Archive, batch: Int, bytes: Int) {
  append(workspace, archive, [Entry { batch, bytes }])
}

// Notes the batches that an earlier release filed, and any of those that has since been made whole.
pub fn catch_up(workspace: Workspace, archive: Archive) {
  noted = load(workspace, archive)
  entries = workspace.batches(archive.place).filter_map(batch => {
    bytes = try size_of(workspace, archive, batch)
    if noted.get(batch) is some(known) and known >= bytes { return none }
    Entry { batch, bytes }
  })

  if not entries.is_empty() { append(workspace, archive, entries) }
}

fn size_of(workspace: Workspace, archive: Archive, batch: Int) -> Int? {
  io.stat(workspace.file(archive.place, batch_name(batch)))?.size
}

pub fn refuse_if_cut(workspace: Workspace, archive: Archive) {
  // These are read in the order that the worker changes them, since it may be running.
  noted = load(workspace, archive)
  is_filing = not workspace.files(archive.staging).is_empty()
  last = workspace.last_batch(archive.place)

  for batch, bytes in noted {
    if is_filing and batch == last + 1 { continue }
    (folder, name) = (archive.name, batch_name(batch))
    left = size_of(workspace, archive, batch)
      else fail error.other("state/{folder}/{name} is missing; put it back")
    if left < bytes {
      fail error.other(
        "state/{folder}/{name} is damaged: it has {left} of its {bytes} bytes; put it back whole"
      )
    }
  }
}
