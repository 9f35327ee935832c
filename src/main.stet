// ingredients FOLDER COMMAND
import cli
import io
import sockets
import ./backing
import ./catalog
import ./desk { Desk }
import ./editors { Name, Reply }
import ./outbox
import ./spelling { editor_key }
import ./worker
import ./workspace { Workspace }

// Notices only go from the catalog to the outbox, by one task.
claim never uses outbox.Outbox.send except [worker.send_out]
claim never uses catalog.Catalog.take_notices except [worker.send_out]
claim never uses outbox.deliver except [outbox.Outbox.send, outbox.recover]

// Answers only reach the catalog where their desk is checked against the notices.
claim never uses catalog.Catalog.new except [worker.start_up]
claim never uses catalog.Catalog.learn except [worker.learn]

// Only these change a desk's answers, and only once it's been found to back all that's cited.
claim before Desk.answer(changed) { is_checked(changed) }
claim before Desk.correct(changed) { is_checked(changed) }
claim before Desk.teach(changed) { is_checked(changed) }

spec fn is_checked(changed: Desk) -> Bool {
  last backing.unbacked(cited, given) returned lacking
    and lacking.is_empty()
    and identical(given, changed.answers)
    and last backing.saved_citations returned found
    and identical(found, cited)
}

// Weighs the ingredients of arriving recipes, and asks editors about those that it doesn't know.
data Options {
  folder: cli.File,  // the folder that has dictionary.json
  command: Command,
}

Options is cli.Cli { folder as "FOLDER", command as "COMMAND" }

type Command =
  | work(worker.Settings)  // run the worker until it's stopped
  | on(editor: Name)  // go on duty
  | off(editor: Name)  // go off duty
  | questions(editor: Name)  // list your open questions
  | answer(editor: Name, number: Int, Reply)  // answer one of them
  | skip(editor: Name, number: Int)  // leave one for another editor
  | correct(editor: Name, number: Int, Reply)  // change an earlier answer
  | teach(editor: Name, ingredient: Name, measure: Text, Reply)  // answer without being asked
  | answers  // list the answers, with their numbers
  | waiting  // list the parked recipes, and what they wait for

fn work(workspace: Workspace, settings: worker.Settings) {
  _ = sockets.until_signal([:int, :term, :hup], 10s, () => {
    worker.run(workspace, settings) catch io.Error { reason: :canceled, .. } {}
  })
}

fn main() -> u8 {
  options = cli.read<Options>("ingredients") catch e { return cli.report(e) }
  run(options) catch e { return io.report(1, "ingredients: {e}") }
  0
}

fn run(options: Options) {
  workspace = Workspace.open(options.folder.path())
  match options.command {
    :work(settings) => work(workspace, settings)
    :on(editor) => editors.sign_on(workspace, editor_key(editor))
    :off(editor) => editors.sign_off(workspace, editor_key(editor))
    :questions(editor) => editors.list_questions(workspace, editor_key(editor))
    :answer(editor, number, reply) => editors.answer(workspace, editor_key(editor), number, reply)
    :skip(editor, number) => editors.skip(workspace, editor_key(editor), number)
    :answers => editors.list_answers(workspace)
    :waiting => editors.list_waiting(workspace)
    :correct(editor, number, reply) => editors.correct(workspace, editor_key(editor), number, reply)
    :teach(editor, ingredient, measure, reply) => {
      editors.teach(workspace, editor_key(editor), ingredient, measure, reply)
    }
  }
}
