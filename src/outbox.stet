// Delivers notices. A batch is saved in state/sending/, copied to outbox/, and then moved to
// state/issued/. After a crash it may be delivered again, with the same name and contents.
import error
import io
import json
import system
import ./counters
import ./recipes { Notice }
import ./sizes
import ./workspace { Workspace, batch_name }

pub unique type Outbox { pub readonly last_batch: Int }

// This looks in the order that a batch moves, so it doesn't miss one while the worker runs.
pub fn last_on_record(workspace: Workspace) -> Int {
  sending = workspace.last_batch(:sending)
  max(sending, workspace.last_batch(:issued))
}

// A batch is on record before it's delivered, so one that isn't shows that state/ is an older copy.
pub fn refuse_if_unrecorded(workspace: Workspace) {
  recorded = last_on_record(workspace)
  unrecorded = workspace.batches(:outbox).filter(number => number > recorded)
  (some(first), some(last)) = (unrecorded.min(), unrecorded.max()) else return
  names = batch_name(first) + if last > first { " to {batch_name(last)}" } else { "" }
  fail error.other(
    "state/ is older than outbox/{system.unquoted_line(names)}; restore a newer one, or see README.md"
  )
}

// Delivers any batch that an earlier run was partway through.
pub fn recover(workspace: Workspace) {
  for number in workspace.batches(:sending) { deliver(workspace, number) }
}

pub fn Outbox.open(workspace: Workspace) -> Outbox {
  Outbox { last_batch: workspace.last_batch(:issued) }
}

pub fn Outbox.send(edit self, workspace: Workspace, notices: [Notice]) {
  // Nothing is delivered before it's on record, or a crash could give a revision two meanings.
  claim before deliver(_, _) { io.save_with returned _ }
  claim if succeeds { deliver returned _ }

  @last_batch += 1
  name = batch_name(@last_batch)
  io.save_with(workspace.file(:sending, name), add => {
    for notice in notices { add("{json.encode(notice)}\n") }
  })

  deliver(workspace, @last_batch)

  withdrawn = notices.count(notice => notice.recipe is none)
  Log.line("outbox/{name}: {notices.size - withdrawn} released, {withdrawn} withdrawn")
}

fn deliver(workspace: Workspace, number: Int) {
  claim before io.rename(_, _, _) { io.copy_file returned _ and sizes.note returned _ }

  name = batch_name(number)
  sizes.note(workspace, :issued, number, io.open(workspace.file(:sending, name)).size())
  io.copy_file(workspace.file(:sending, name), workspace.file(:outbox, name))
  io.rename(workspace.file(:sending, name), workspace.file(:issued, name))
}

// Returns the latest notice on record for each recipe.
pub fn issued_notices(workspace: Workspace) -> Map<Text, Notice> {
  var latest = Map<Text, Notice>()
  for number in 1..=last_on_record(workspace) {
    name = batch_name(number)
    open_batch(workspace, name).each_line(line => {
      notice = json.decode_saved<Notice>(line) catch e {
        fail error.other("state/issued/{name} is damaged: {e}")
      }

      if not counters.is_sound(notice.revision) {
        fail error.other("state/issued/{name} is damaged: a revision is out of range")
      }

      latest[notice.id] = notice
    })
  }

  latest
}

fn open_batch(workspace: Workspace, name: Str) -> io.Reader {
  io.reader(workspace.file(:sending, name)) catch io.Error { reason: :missing, .. } {
    io.reader(workspace.file(:issued, name))
  }
}
