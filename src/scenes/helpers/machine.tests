// A simulated machine with a game on it, and the things that people do to its files.
import io
import server/scenarios { main_host }
import /src/main

pub fn on_machine(action: fn() fails io.Error) {
  main_host().run_function(() => action() catch e { panic("the test's own edit failed: {e}") })
}

pub fn place(path: Str) -> Path {
  here: Path = "."
  here.inside(path) else panic("tests use plain paths")
}

pub fn save(path: Str, contents: Str) {
  if path.cut_last('/') is (folder, some(_)) { io.make_folders(place(folder), durable: false) }
  io.save(place(path), contents, durable: false)
}

pub fn save_patterns(lines: Str) { save("stack", "base\nseason\n{lines}") }

// Makes a machine with kits/home.png in base and in season, and with `extra_files`. Its stack file
// names those layers, and then has `lines`.
pub fn with_two_layers(lines: Str, extra_files: [Str] = [], scene: fn()) {
  files: List<(Str, [u8])> = [("base/kits/home.png", "red"), ("season/kits/home.png", "stripes")]
  scenarios.run(main.main, autostart: false, files: files, () => {
    on_machine(() => {
      save_patterns(lines)
      for path in extra_files { save(path, "draft") }
    })

    scene()
  })
}
