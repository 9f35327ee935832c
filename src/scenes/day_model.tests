// Takes the whole program through a drawn day at work, and compares it with the model.
import json
import server/scenarios {
  HostProcess, power_loss, read_file, read_file_bytes, remove_file, wait, write_file,
}
import ../model { Choice, Decision, Dish, Item, Model }
import ../questions { Question }
import ../workspace { batch_name }
import ./site {
  Files, attempt, files_in, launch_worker, open_questions, outbox_notices, outbox_summaries,
  output_of, stop, with_site,
}
import ./state_files { check_loss_is_noticed, filed_batches, replace_state }

type Editor = aki | ben
type Outage = signal | kill | power_cut

// A u8 picks one of the questions that have been asked or answered so far.
type Event =
  | send(Dish, Item, Item?)
  | reply(u8, Choice)
  | amend(u8, Choice)
  | pass(u8)
  | lapse
  | restart(Outage)
  | stop(Outage)

type Events = List<Event> where it.size <= 12

// This is longer than all the rest of a day takes, so a question only runs out during a lapse.
const timeout = 5m

data Asked { number: Int, item: Item, editor: Editor }

type Day {
  model: Model = Model(),
  worker: HostProcess? = none,
  unread: List<(Dish, List<Item>)> = [],
  open: List<Asked> = [],
  ever_asked: List<Asked> = [],
  expected: List<Text> = [],
}

fn reply_words(item: Item, choice: Choice) -> Text {
  (some(ingredient), some(grams)) = (choice.ingredient, choice.grams) else return "--unmeasurable"
  if item.is_name() { "--is {ingredient.written}" } else { "--grams {grams}" }
}

fn order(dish: Dish, items: [Item]) -> Text {
  lines =
    items.map(item => json.object().put("name", item.written).put("amount", item.amount).finish())
  "\{\"id\":\"{dish.name}\",\"ingredients\":[{lines.join(",")}]}\n"
}

fn question_about(item: Item) -> Question {
  if item.is_name() { :name(item.written) } else { :measure(item.written, item.amount) }
}

fn open_with(editor: Editor) -> List<Asked> {
  open_questions(editor.name).map(((number, question)) => {
    item = Item.all.first_where(each => question_about(each) == question)
      else panic("a question is about one of the items")
    Asked { number, item, editor }
  })
}

fn Day.send(edit self, dish: Dish, items: [Item]) {
  @unread.push((dish, copy items))
  write_file("site/inbox/orders", @unread.map(((id, lines)) => order(id, lines)).join(""))
}

// The latest questions come first, so most replies are in time and some are late.
fn Day.pick_asked(self, pick: u8) -> Asked? {
  if @ever_asked.is_empty() { none } else { @ever_asked.reversed()[Int(pick) % @ever_asked.size] }
}

fn Day.reply(edit self, asked: Asked, choice: Choice) {
  words = "answer {asked.editor.name} {asked.number} {reply_words(asked.item, choice)}"
  is_repeat = @model.decisions.get(asked.item)
    == Decision { number: asked.number, version: 1, choice }
  expect attempt(words).exit_code == if @open.has(asked) or is_repeat { 0 } else { 1 }
  if @open.has(asked) { @model.decide(asked.item, asked.number, choice) }
}

fn Day.amend(edit self, pick: u8, choice: Choice) {
  if @model.decisions.is_empty() { return }
  item = @model.decisions.keys()[Int(pick) % @model.decisions.size]
  earlier = @model.decisions[item]
  expect attempt("correct cho {earlier.number} {reply_words(item, choice)}").exit_code == 0
  if choice != earlier.choice { @model.decide(item, earlier.number, choice) }
}

fn Day.stop(edit self, outage: Outage) {
  if @worker.take() is some(process) {
    process.signal(if outage is :signal { :term } else { :kill })
    _ = process.wait_for_exit(5s)
  }

  // A file that's still in the inbox hasn't been synced, and is its sender's to keep.
  if outage is :power_cut and @unread.is_empty() { power_loss() }
}

fn Day.start(edit self) { @worker = launch_worker("--timeout {timeout}") }

fn Day.check(edit self) {
  if @worker is not none {
    wait(2s)
    @expected += @model.notices()
    for (dish, items) in replace(edit @unread, []) {
      @model.submit(dish, items)
      @expected += @model.notices()
    }
  }

  expect outbox_summaries() == @expected

  @open = Editor.all.flat_map(editor => open_with(editor))
  for asked in @open {
    expect @open.count(other => other.item == asked.item) == 1
    expect not @model.decisions.has(asked.item)
    expect @worker is none or @model.awaits(asked.item)
    @ever_asked.push_unique(asked)
    expect @ever_asked.count(other => other.number == asked.number) == 1
  }
}

fn Day.live(edit self, event: Event) {
  match event {
    :send(dish, item, none) => @send(dish, [item])
    :send(dish, item, some(another)) => @send(dish, [item, another])
    :reply(pick, choice) => if @pick_asked(pick) is some(asked) { @reply(asked, choice) }
    :amend(pick, choice) => @amend(pick, choice)
    :pass(pick) => if @pick_asked(pick) is some(asked) {
      outcome = attempt("skip {asked.editor.name} {asked.number}")
      expect outcome.exit_code == if @open.has(asked) { 0 } else { 1 }
    }
    :lapse => if @worker is not none {
      overdue = copy @open
      wait(timeout)
      @check()
      expect overdue.all(asked => not @open.has(asked))
    }
    :stop(outage) => @stop(outage)
    :restart(outage) => {
      @stop(outage)
      @start()
    }
  }

  @check()
}

fn Day.begin() -> Day {
  var day = Day {}
  for editor in Editor.all { _ = output_of("on {editor.name}") }
  day.send(:a, [:shimeji, :egg])
  day.send(:b, [:x])
  day.send(:c, [:pork, :y])
  day.live(:restart(:signal))
  day.live(:reply(3, :first))
  day
}

fn check_day(events: [Event]) {
  var day = Day.begin()
  for event in events { day.live(event) }

  // Once the editors have answered all that they're asked, nothing is left waiting.
  day.live(:restart(:signal))
  for _ in 0..6 {
    if day.model.parked_count() == 0 { break }
    if day.open.is_empty() { day.live(:lapse) }
    for asked in copy day.open {
      day.reply(asked, :first)
      day.check()
    }
  }

  expect day.model.parked_count() == 0 and output_of("waiting") == ""
  day.stop(:signal)
}

// A copy of desk.json, or none for a lost one, and the version of each answer in it.
data Backup { contents: Text?, versions: Map<Int, Int> }

fn Day.backup(self) -> Backup {
  Backup {
    contents: read_file("site/state/desk.json"),
    versions: Map.of(@model.decisions.values(), given => (given.number, given.version)),
  }
}

fn Backup.put_back(self) {
  if @contents is some(saved) {
    write_file("site/state/desk.json", saved)
  } else {
    remove_file("site/state/desk.json")
  }
}

fn Backup.is_behind_outbox(self) -> Bool {
  latest = Map.of(outbox_notices(), notice => (notice.id, notice.recipe))
  latest.any((_, recipe) => {
    recipe is some(release)
      and release.answers.any(cited => (@versions.get(cited.question) else 0) < cited.version)
  })
}

// Each of these is refused anyway, so the message shows whether the desk was found to be behind.
const doomed = ["answer aki 999", "correct aki 999", "teach aki 卵 1個"]

fn check_editors(backup: Backup, is_behind: Bool) {
  for words in doomed {
    expect attempt("{words} --grams 7").stderr.contains("desk.json") == is_behind
  }

  if not is_behind { return }
  var commands: List<Text> = ["teach aki 卵 1箱"]
  for number, _ in backup.versions { commands.push("correct aki {number}") }

  // A lost desk has nobody on duty, and so no questions to list.
  if backup.contents is not none {
    for asked in Editor.all.flat_map(editor => open_with(editor)) {
      commands.push("answer {asked.editor.name} {asked.number}")
    }
  }

  for words in commands {
    outcome = attempt("{words} --unmeasurable")
    expect outcome.exit_code == 1 and outcome.stderr.contains("desk.json")
  }

  expect read_file("site/state/desk.json") == backup.contents
}

// Puts back the desk from some point in the day, whether or not the worker is running by then.
fn check_restore(events: [Event], pick: u8) {
  var day = Day.begin()
  var backups: List<Backup> = [Backup { contents: none, versions: Map() }, day.backup()]
  opening: List<Event> = [:reply(0, :first), :reply(1, :first), :amend(0, :second)]
  for event in opening + events {
    day.live(event)
    backups.push(day.backup())
  }

  backup = backups[Int(pick) % backups.size]
  is_behind = backup.is_behind_outbox()
  backup.put_back()
  check_editors(backup, is_behind)
  if day.worker is none { day.start() }
  worker = day.worker else panic("it was just started")
  expect worker.wait_for_exit(5s) == if is_behind { 1 } else { none }
  if is_behind {
    expect worker.stderr().contains("desk.json")
    check_editors(backup, is_behind)
    expect outbox_summaries() == day.expected

    // With the right desk back, the day goes on as if nothing had happened.
    backups[backups.size - 1].put_back()
    day.live(:restart(:signal))
  }

  day.stop(:signal)
}

// Ends the day with part of any one batch lost.
fn check_cut(events: [Event], outage: Outage, pick: u8, kept: u16?) {
  var day = Day.begin()
  for event in events { day.live(event) }
  day.stop(outage)
  paths = filed_batches()
  check_loss_is_noticed(paths[Int(pick) % paths.size], kept)
  day.live(:restart(:signal))
  day.stop(:signal)
}

// Puts back all of state/ from some point in the day, once the reader has removed a few batches.
fn check_rollback(events: [Event], pick: u8, removed: u8) {
  var day = Day.begin()
  var backups: List<(Files, Files)> = [(Map(), Map()), (files_in("state"), files_in("outbox"))]
  for event in [Event.send(:a, :egg, none)] + events {
    day.live(event)
    backups.push((files_in("state"), files_in("outbox")))
  }

  day.stop(:signal)
  for number in 1..=Int(removed) % 4 { remove_file("site/outbox/{batch_name(number)}") }
  (latest, unread) = (files_in("state"), files_in("outbox"))
  (state, sent_by_then) = backups[Int(pick) % backups.size]
  replace_state(state)
  worker = launch_worker(each("", "--trust-desk"))
  exit_code = worker.wait_for_exit(5s)
  for path, contents in unread { expect read_file_bytes(path) == contents }

  first_unknown = unread.keys().filter(path => not sent_by_then.has(path)).min() else {
    expect exit_code is none
    stop(worker)
    return
  }

  expect exit_code == 1 and worker.stderr().contains(first_unknown.trim_prefix("site/"))
  expect files_in("outbox") == unread
  replace_state(latest)
  day.start()
  expect day.worker?.wait_for_exit(5s) is none
  day.stop(:signal)
}

test "through a day of answers, corrections and outages, the outbox has just what it should" (
  events: Events,
) with scenarios {
  set_time_limit(120s)
  with_site(() => check_day(events))
}

test "the worker stops for exactly the desks that are behind its notices" (events: Events, pick: u8)
    with scenarios {
  set_time_limit(120s)
  with_site(() => check_restore(events, pick))
}

test "whatever is lost from any batch, nothing is issued until it's back" (
  events: Events,
  outage: Outage,
  pick: u8,
  kept: u16?,
) with scenarios {
  set_time_limit(120s)
  with_site(() => check_cut(events, outage, pick, kept))
}

test "the worker stops for exactly the backups of state/ that are older than the outbox" (
  events: Events,
  pick: u8,
  removed: u8,
) with scenarios {
  set_time_limit(120s)
  with_site(() => check_rollback(events, pick, removed))
}

test "a day of many lapses" with scenarios {
  lapses = List.filled(7, Event.lapse)
  with_site(() => check_day(lapses + [Event.send(:a, :shimeji, none)] + lapses[..4]))
}
