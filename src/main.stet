// layerwatch watch STACK [OPTIONS]
// layerwatch list STACK
// layerwatch why STACK PATH
import cli
import io
import ./layer { Layer }
import ./names
import ./output
import ./patterns { Patterns }
import ./queries
import ./stack { BadStackFile, Stack }
import ./watcher { Timing }
import ./wording

// Shows which files a game would load from stacked folders. STACK is a text file that names one
// folder on each line, lowest first. The lines `ignore PATTERN` and `keep PATTERN` leave files out.
type Command =
  | watch(stack: cli.File, WatchOptions)  // report changes and hidden edits as they happen
  | list(stack: cli.File)                 // list the visible files, and the layer of each
  | why(stack: cli.File, path: GamePath)  // say which layer wins PATH, and what hides the others

data WatchOptions {
  json: Bool,            // print each line as a JSON object
  settle: Wait = 200ms,  // report once the folders have been quiet for this long
  max_wait: Wait = 30s,  // report after this long even if they aren't quiet
  rescan: Wait = 1m,     // look this often for changes that Linux doesn't announce
} where settle <= max_wait, "--settle is longer than --max-wait"

type Wait = Duration where it >= 1ms, "has to be at least 1ms"

type GamePath = Text
  where names.is_path(it), "has to be a path inside the game, such as kits/home.png"

Command is cli.Cli

WatchOptions is cli.Cli {
  settle as "--settle TIME", max_wait as "--max-wait TIME", rescan as "--rescan TIME"
}

fn main() -> u8 {
  command = cli.read<Command>("layerwatch") catch e { return cli.report(e) }
  run(command) catch e {
    match e {
      BadStackFile(bad) => give_up(2, bad.message)
      io.Error { reason: :closed, .. } => 141
      io.Error(failure) => give_up(3, failure.unquoted())
    }
  }
}

fn give_up(exit_code: u8, message: Str) -> u8 {
  output.warn(message)
  exit_code
}

fn run(command: Command) -> u8 {
  match command {
    :watch(file, WatchOptions { json, settle, max_wait, rescan }) => {
      watcher.run(
        file.path(),
        Timing { settle, max_wait, rescan },
        if json { :json } else { :words },
      )
      0
    }
    :list(file) => answer(file.path(), queries.list)
    :why(file, path) =>
      answer(file.path(), (layers, patterns) => queries.why(layers, patterns, path))
  }
}

// Prints the answer to a query, and returns 1 if it may be incomplete.
fn answer(file: Path, query: fn([Layer], Patterns) -> List<Text>) -> u8 {
  var stack = Stack.open(file)
  stack.scan_names()
  output.print(query(stack.layers, stack.patterns))

  troubles = stack.troubles_to_warn_of()
  for trouble in troubles { output.warn(wording.trouble(trouble)) }
  if troubles.is_empty() { 0 } else { 1 }
}
