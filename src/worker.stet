// The worker. Its tasks run side by side and share only the catalog, which is rebuilt from the
// workspace at each start. If one task fails, they all stop.
import cli
import io
import tasks
import ./backing { Keeper }
import ./catalog { Catalog }
import ./desk { Desk }
import ./desk_file { Updated }
import ./dictionary { Dictionary }
import ./inbox { Inbox }
import ./outbox { Outbox }
import ./planner
import ./questions { Answers, in_force }
import ./recipes { Notice }
import ./sizes { Archive }
import ./workspace { Place, Workspace }

const poll_interval = 250ms

pub data Settings {
  timeout: Timeout = 10m,        // how long an editor may keep a question
  per_editor: planner.Load = 3,  // how many questions an editor has at once
  trust_desk: Bool,              // start even if state/desk.json is behind the notices
}

pub Settings is cli.Cli
pub type Timeout = Duration where 1s <= it <= 8760h, "must be from a second to a year"

shared port SharedCatalog = Catalog {
  submit,
  submission_count,
  unbacked_recipes,
  citations,
  learn,
  needed_answers,
  waiting,
  wording,
  take_notices,
}

// Runs until it's canceled.
pub fn run(workspace: Workspace, settings: Settings) {
  // The catalog is only rebuilt once what an earlier run left half done is finished and durable.
  claim before start_up(_, _) {
    Workspace.lock_for_worker returned _
      and io.sync_all returned _
      and inbox.recover returned _
      and outbox.recover returned _
  }

  // Not even a batch that was half delivered goes out until the record has been found whole.
  claim before outbox.recover(_) {
    outbox.refuse_if_unrecorded returned _
      and sizes.refuse_if_cut(archive: Archive.accepted) returned _
      and sizes.refuse_if_cut(archive: Archive.issued) returned _
  }

  _lock = workspace.lock_for_worker()

  // A run that was killed may have left moves that a power failure could still undo.
  io.sync_all(Place.all.map(place => workspace.folder(place)))
  sizes.refuse_if_cut(workspace, :accepted)
  sizes.refuse_if_cut(workspace, :issued)
  outbox.refuse_if_unrecorded(workspace)
  inbox.recover(workspace)
  outbox.recover(workspace)
  with SharedCatalog = start_up(workspace, settings) {
    Log.line("ready")
    _ = tasks.all(() => take_in(workspace), () => hold_rounds(workspace, settings))
  }
}

// Reads the record in state/, brings its sizes and its summary up to date, and builds the catalog.
fn start_up(workspace: Workspace, settings: Settings) -> Catalog {
  // Unless it's trusted, the desk is only used once it's been found to back every issued notice.
  claim before in_force(used, _) {
    settings.trust_desk
      or (last backing.unbacked_recipes(notices, checked) returned unbacked
        and unbacked.is_empty()
        and identical(checked, used)
        and last outbox.issued_notices returned latest
        and identical(latest, notices))
  }

  claim before Catalog.new(_, answers, _) {
    last in_force returned counted and identical(counted, answers)
  }

  given = desk_file.load(workspace).answers
  issued = outbox.issued_notices(workspace)

  // This waits until the notices have been read, so that a damaged batch's size isn't kept.
  for archive in Archive.all { sizes.catch_up(workspace, archive) }

  // The editors' commands need this even if the worker stops at the next line.
  backing.save_summary(workspace, issued)
  if not settings.trust_desk {
    backing.stop_worker_if_behind(backing.unbacked_recipes(issued, given))
  }

  rebuild_catalog(workspace, given, issued)
}

// Whatever now differs from its last notice is queued, which catches up on any work that was cut
// short, and on changes to the dictionary.
fn rebuild_catalog(
  workspace: Workspace,
  given: Answers,
  take issued: Map<Text, Notice>,
) -> Catalog {
  var catalog = Catalog(workspace.dictionary, in_force(given, workspace.dictionary), issued)
  for recipe in take inbox.accepted_recipes(workspace) { catalog.submit(recipe) }
  catalog
}

fn take_in(workspace: Workspace) {
  var incoming = Inbox.open(workspace)
  while tasks.sleep(poll_interval) is :woke {
    for name in incoming.settled_files(workspace) {
      for recipe in take incoming.collect(workspace, name) {
        SharedCatalog.submit(recipe)

        // A large file mustn't hold up the other tasks. It's already saved, so it's safe to stop.
        if not tasks.yield_now() { return }
      }
    }
  }
}

// What a round has dealt with. The next one is due as soon as any of this is out of date.
data Seen { desk: List<u8>?, submissions: Int, timer: Moment? }

// Says whether a question's time is up, a recipe has arrived or an editor has acted.
fn Seen.is_outdated(self, workspace: Workspace) -> Bool {
  (@timer is some(time) and time <= Clock.now())
    or SharedCatalog.submission_count() != @submissions
    or desk_file.contents(workspace) != @desk
}

// A round applies the editors' answers, takes back and hands out questions, and sends the notices
// that have been queued.
fn hold_rounds(workspace: Workspace, settings: Settings) {
  var outgoing = Outbox.open(workspace), keeper = Keeper.open(workspace, settings.trust_desk)
  var last_round: Seen? = none
  while tasks.sleep(poll_interval) is :woke {
    if last_round is some(seen) and not seen.is_outdated(workspace) { continue }

    answers = read_answers(workspace, edit keeper, outgoing.last_batch)

    // This can take seconds, so it's done without the desk's lock.
    learn(answers.value, workspace.dictionary)
    last_round = update_questions(workspace, settings, answers)
    send_out(workspace, edit outgoing, edit keeper)
  }
}

// The answers are reserved under the desk's lock, so no editor's command comes in between.
fn read_answers(workspace: Workspace, edit keeper: Keeper, last_batch: Int) -> Updated<Answers> {
  desk_file.update(workspace, (edit desk) => {
    keeper.reserve(workspace, last_batch, desk.answers)
    copy desk.answers
  })
}

fn learn(given: Answers, dictionary: Dictionary) {
  // The catalog only learns from a desk that has just been found to back all of its notices.
  claim before SharedCatalog.learn(answers) {
    last SharedCatalog.unbacked_recipes(checked) returned unbacked
      and unbacked.is_empty()
      and last in_force(used, _) returned counted
      and identical(used, checked)
      and identical(counted, answers)
  }

  backing.stop_worker_if_behind(SharedCatalog.unbacked_recipes(given))
  SharedCatalog.learn(in_force(given, dictionary))
}

// `learned` has the answers that this round began with, and the desk's contents at that time.
fn update_questions(workspace: Workspace, settings: Settings, learned: Updated<Answers>) -> Seen {
  updated = desk_file.update(workspace, (edit desk) => {
    now = Clock.now()
    assign_questions(edit desk, settings, now)
    (
      desk.answers != learned.value,
      SharedCatalog.submission_count(),
      desk.next_timer(now, settings.timeout),
    )
  })

  // An editor may have answered while the catalog was learning. If the desk counted as seen with
  // that answer on it, nothing would wake the worker to apply it.
  (has_new_answers, submissions, timer) = updated.value
  Seen {
    desk: if has_new_answers { learned.contents } else { updated.contents },
    submissions,
    timer,
  }
}

// Nothing here waits, so no other task changes the catalog meanwhile.
fn assign_questions(edit desk: Desk, settings: Settings, now: Moment) {
  desk.drop_unneeded(SharedCatalog.needed_answers())
  desk.take_back(now)
  desk.forget_passes(now, settings.timeout)
  if planner.free_editors(desk, settings.per_editor).is_empty() { return }
  planner.hand_out(
    edit desk,
    SharedCatalog.waiting(),
    settings.per_editor,
    now + settings.timeout,
    question => {
      SharedCatalog.wording(question) else panic("only a waiting recipe's questions are asked")
    },
  )
}

fn send_out(workspace: Workspace, edit outgoing: Outbox, edit keeper: Keeper) {
  // What's sent is what the catalog has just handed over. Nothing that it hands over is dropped,
  // unless the summary can't be saved, which stops the worker.
  claim before Outbox.send(_, _, notices) {
    last SharedCatalog.take_notices returned taken and taken == notices
  }

  claim after SharedCatalog.take_notices returned taken {
    taken.is_empty() or Outbox.send(notices: taken) called or Keeper.prepare failed _
  }

  claim if succeeds { Outbox.send never failed and Keeper.prepare never failed }

  // No batch is saved before the summary has what it cites.
  claim before Outbox.send(_, _, _) { Keeper.prepare returned _ }

  // There mustn't be a wait between these two, or the citations could miss a notice.
  cited = SharedCatalog.citations()
  notices = SharedCatalog.take_notices()
  if notices.is_empty() {
    keeper.settle(workspace, outgoing.last_batch, cited)
  } else {
    keeper.prepare(workspace, outgoing.last_batch, cited)
    outgoing.send(workspace, notices)
  }
}
