// A simulated machine with a game on it, and the things that people do to its files.
import file_details
import io
import server/scenarios { main_host }
import /src/main

pub fn on_machine(action: fn() fails io.Error) {
  main_host().run_function(() => action() catch e { panic("the test's own edit failed: {e}") })
}

pub fn place(path: Str) -> Path {
  here: Path = "."
  here.inside(path) else panic("tests use plain paths")
}

pub fn save(path: Str, contents: Str) {
  if path.cut_last('/') is (folder, some(_)) { io.make_folders(place(folder), durable: false) }
  io.save(place(path), contents, durable: false)
}

// Linux sends no notice of this write, as on a network disk.
pub fn write_unannounced(path: Str, contents: Str) {
  main_host().edit_disk(disk => disk.write_file(path, contents))
}

pub fn run_out_of_watches() { main_host().edit_disk(disk => disk.max_watches = 0) }

pub fn fail_disk_call_after(calls: Int) {
  main_host().edit_disk(disk => disk.failing_calls = [calls])
}

// The simulated machine only enforces the owner's modes, so a file or folder that nobody may read
// stands in for another user's private one.
pub fn lock(path: Str) { file_details.chmod(place(path), 0) }

pub fn unlock(path: Str) { file_details.chmod(place(path), 0o755) }

pub fn save_patterns(lines: Str) { save("stack", "base\nseason\n{lines}") }

// Makes a machine with kits/home.png in base and in season, and with `extra_files`. Its stack file
// names those layers, and then has `lines`.
pub fn with_two_layers(lines: Str, extra_files: [Str] = [], scene: fn()) {
  files: List<(Str, [u8])> = [("base/kits/home.png", "red"), ("season/kits/home.png", "stripes")]
  scenarios.run(main.main, autostart: false, files: files, () => {
    on_machine(() => {
      save_patterns(lines)
      for path in extra_files { save(path, "draft") }
    })

    scene()
  })
}
