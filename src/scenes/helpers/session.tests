// Runs the real watcher on a simulated machine, and reads what it prints.
import io
import tasks
import server/scenarios { HostProcess, start_command }
import /src/main
import ./busywork { Busywork, chore_interval }
import ./machine { on_machine, with_two_layers }

// A running watcher, and how much of its output the test has seen.
pub type Session { pub process: HostProcess, seen: Size = 0 }

// Starts the watcher, and runs `scene` on its machine, where it can change the files.
fn watch(options: Str, scene: fn(edit Session) fails io.Error) {
  var session = Session { process: start_command("watch stack {options}") }
  expect session.news().lines().size == 1
  on_machine(() => scene(edit session))
  expect session.process.exit_code() is none
  session.process.signal(:kill)
}

// Watches the game that `with_two_layers` makes.
pub fn watch_two_layers(
  lines: Str,
  extra_files: [Str] = [],
  options: Str = "",
  scene: fn(edit Session) fails io.Error,
) {
  with_two_layers(lines, extra_files, () => watch(options, scene))
}

// Watches a game that has three visible files, one hidden file and no patterns.
pub fn watch_three_layers(options: Str = "", scene: fn(edit Session) fails io.Error) {
  watch_three_layers_by(main.main, options, scene)
}

pub fn watch_three_layers_by(
  program: concurrent fn() -> u8,
  options: Str,
  scene: fn(edit Session) fails io.Error,
) {
  files: List<(Str, [u8])> = [
    ("stack", "base\nseason\npatch\n"),
    ("base/kits/home", "red"),
    ("base/kits/away", "white"),
    ("season/kits/home", "stripes"),
    ("patch/ball", "gold"),
  ]
  ready = if options == "--json" {
    `{"event":"ready","files":3,"layers":["base","season","patch"]}`
  } else {
    "ready 3 files from base < season < patch"
  }

  scenarios.run(program, autostart: false, files: files, () => watch(options, session => {
    expect session.process.stdout() == "{ready}\n"
    scene(edit session)
  }))
}

pub fn Session.restart(edit self) {
  @process.signal(:kill)
  self = Session { process: start_command("watch stack") }
  expect @news() == "ready 3 files from base < season < patch\n"
}

// Returns what the watcher has printed since the last call, after giving it time.
pub fn Session.news(edit self, time: Duration = 500ms) -> Text {
  _ = tasks.sleep(time)
  printed = @process.stdout()
  printed[replace(edit @seen, printed.size)..]
}

pub fn Session.after(edit self, action: fn() fails io.Error) -> Text {
  action()
  @news()
}

// Does `news`, and takes a step every 50 ms meanwhile.
pub fn Session.news_while(edit self, time: Duration, step: fn() fails io.Error) -> Text {
  end = Clock.monotonic() + time
  while Clock.monotonic() < end {
    step()
    _ = tasks.sleep(min(chore_interval, end - Clock.monotonic()))
  }

  @news(0s)
}

pub fn Session.news_during(edit self, edit work: Busywork, time: Duration = 500ms) -> Text {
  @news_while(time, () => work.step())
}

// Batches that many tests of `watch_two_layers` expect.
pub const home_changed = "changed kits/home.png from season\nreload 1 file\n"
pub const home_uncovered = "uncovered kits/home.png from base, was season\nreload 1 file\n"
pub const old_removed = "removed old.png, was season\nreload 1 file\n"
