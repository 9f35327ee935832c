// The worker. Its tasks run side by side and share only the catalog, which is rebuilt from the
// workspace at each start. If one task fails, they all stop.
import io
import tasks
import ./catalog { Catalog }
import ./inbox { Inbox }
import ./outbox { Outbox }
import ./workspace { Place, Workspace }

const poll_interval = 250ms

shared port Recipes = Catalog { submit, take_notices }

// Runs until it's canceled.
pub fn run(workspace: Workspace) {
  _lock = workspace.lock_for_worker()

  // A run that was killed may have left moves that a power failure could still undo.
  io.sync_all(Place.all.map(place => workspace.folder(place)))
  inbox.recover(workspace)
  outbox.recover(workspace)
  with Recipes = restore(workspace) {
    Log.line("ready")
    _ = tasks.all(() => take_in(workspace), () => send_out(workspace))
  }
}

// Whatever now differs from its last notice is queued, which catches up on any work that was cut
// short, and on changes to the dictionary.
fn restore(workspace: Workspace) -> Catalog {
  var catalog = Catalog(workspace.dictionary, Map(), outbox.issued_notices(workspace))
  for recipe in take inbox.accepted_recipes(workspace) { catalog.submit(recipe) }
  catalog
}

fn take_in(workspace: Workspace) {
  var incoming = Inbox.open(workspace)
  while tasks.sleep(poll_interval) is :woke {
    for name in incoming.settled_files(workspace) {
      for recipe in take incoming.collect(workspace, name) {
        Recipes.submit(recipe)

        // A large file mustn't hold up the other tasks. It's already saved, so it's safe to stop.
        if not tasks.yield_now() { return }
      }
    }
  }
}

fn send_out(workspace: Workspace) {
  var outgoing = Outbox.open(workspace)
  while tasks.sleep(poll_interval) is :woke {
    notices = Recipes.take_notices()
    if not notices.is_empty() { outgoing.send(workspace, notices) }
  }
}
