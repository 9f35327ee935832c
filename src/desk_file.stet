// The saved desk. The worker and the editors' commands take turns to change it.
import error
import io
import json
import ./desk { Desk, asks_once }
import ./workspace { Workspace }

fn path(workspace: Workspace) -> Path { workspace.file(:state, "desk.json") }

// Returns none if nothing has been saved yet. Comparing this is a cheap way to notice a change.
pub fn contents(workspace: Workspace) -> List<u8>? {
  io.read(path(workspace)) catch io.Error { reason: :missing, .. } { return none }
}

pub fn load(workspace: Workspace) -> Desk { decode(workspace, contents(workspace)) }

fn decode(workspace: Workspace, found: List<u8>?) -> Desk {
  claim before json.decode_saved(_) { io.sync_parent returned _ }
  claim if succeeds { asks_once(result.open, result.answers) }

  saved = found else return Desk()

  // Its writer may not have synced it, and nobody should act on what a power failure could undo.
  io.sync_parent(path(workspace))
  loaded = json.decode_saved<Desk>(saved) catch e {
    fail error.other("state/desk.json is damaged: {e}")
  }

  if not loaded.has_sound_counters() {
    fail error.other("state/desk.json is damaged: a number or a version is out of range")
  }

  Desk.from_saved(loaded)
}

// `contents` are those of the desk that the change left. They aren't read again, or a file that was
// put back meanwhile, without the lock, would pass for one that the caller has seen.
pub data Updated<T> { value: T, contents: List<u8>? }

// Returns what `change` returned, once the desk is saved.
pub fn update<T, E>(workspace: Workspace, change: fn(edit Desk) -> T fails E) -> Updated<T> {
  _lock = io.lock(workspace.folder(:state))
  found = contents(workspace)
  before = decode(workspace, found)
  var after = copy before
  value = change(edit after)
  if after == before { return Updated { value, contents: found } }
  saved = json.encode(after).into_bytes()
  io.save(path(workspace), saved)
  Updated { value, contents: saved }
}
