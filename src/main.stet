// ingredients FOLDER COMMAND
import cli
import io
import sockets
import ./worker
import ./workspace { Workspace }

// Weighs the ingredients of arriving recipes, and asks editors about those that it doesn't know.
data Options {
  folder: cli.File,  // the folder that has dictionary.json
  command: Command,
}

Options is cli.Cli { folder as "FOLDER", command as "COMMAND" }

type Command =
  | work  // run the worker until it's stopped

fn work(workspace: Workspace) {
  _ = sockets.until_signal([:int, :term, :hup], 10s, () => {
    worker.run(workspace) catch io.Error { reason: :canceled, .. } {}
  })
}

fn main() -> u8 {
  options = cli.read<Options>("ingredients") catch e { return cli.report(e) }
  run(options) catch e { return io.report(1, "ingredients: {e}") }
  0
}

fn run(options: Options) {
  workspace = Workspace.open(options.folder.path())
  match options.command {
    :work => work(workspace)
  }
}
