// A summary of what the latest notices cite, which saves an editor's command from reading them all.
// Only the worker writes it.
import io
import json { Json }
import ./recipes { Citation }
import ./workspace { Workspace }

// `cited` is as of that outgoing batch, and `upcoming` as of the next. The summary is saved before
// the next batch is, so it's right whichever side of that a crash falls.
data Summary { batch: Int, cited: Set<Citation>, upcoming: Set<Citation>? }
Summary is Json { is_saved = true }

fn path(workspace: Workspace) -> Path { workspace.file(:state, "cited.json") }

pub fn save(
  workspace: Workspace,
  batch: Int,
  cited: Set<Citation>,
  upcoming: Set<Citation>? = none,
) {
  io.save(path(workspace), json.encode(Summary { batch, cited, upcoming }))
}

// Returns none if it's missing, damaged or out of date, and the notices have to be read instead.
pub fn load(workspace: Workspace, last_batch: Int) -> Set<Citation>? {
  saved = io.read(path(workspace)) catch io.Error { reason: :missing, .. } { return none }
  summary = json.decode_saved<Summary>(saved) catch _ { return none }
  if summary.batch == last_batch - 1 { return summary.upcoming }
  if summary.batch < last_batch { return none }

  // The next batch may be saved at any moment, or never, so the desk has to suit both.
  summary.cited.union(summary.upcoming else Set())
}
