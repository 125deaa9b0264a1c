// Programs that keep files busy while a test goes on.
import io
import ./machine { finish, place }

// What a program does every 50 ms. It commits in season/.git, or adds a line to its log.
pub type Chore = appending | appending_while_open | committing

pub data Busywork {
  chore: Chore,
  log_path: Text = "season/game.log",
  line_bytes: Size = 5,
  // The log, while it's open.
  log: io.File? = none,
  steps: Int = 0,
}

pub const chore_interval = 50ms

pub const busy_patterns = "ignore *.log\nignore .git/"

pub fn is_busywork(path: Str) -> Bool { path.ends_with("/game.log") or path.contains("/.git/") }

pub fn Busywork.step(edit self) {
  if @chore is :committing {
    folder = "season/.git/{@steps}"
    io.make_folders(place(folder), durable: false)
    finish(io.open_to_write(place("{folder}/new")), :red)
    io.rename(place("{folder}/new"), place("{folder}/object"), durable: false)
    io.remove_tree(place("season/.git/{@steps - 1}"), durable: false)
  } else {
    log = @log.take() else io.open_to_write(place(@log_path))
    log.add(".".repeat(@line_bytes))
    if @chore is :appending_while_open { @log = log } else { log.close() }
  }

  @steps += 1
}

pub fn Busywork.close_log(edit self) {
  if @log.take() is some(log) { log.close() }
}
