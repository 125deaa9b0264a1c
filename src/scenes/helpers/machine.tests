// A simulated machine with a game on it, and the things that people do to its files.
import file_details
import io
import tasks
import server/scenarios { main_host }
import /src/main
import /src/model { Color }

pub fn on_machine(action: fn() fails io.Error) {
  main_host().run_function(() => action() catch e { panic("the test's own edit failed: {e}") })
}

pub fn place(path: Str) -> Path {
  here: Path = "."
  here.inside(path) else panic("tests use plain paths")
}

pub fn save(path: Str, contents: Str) {
  if path.cut_last('/') is (folder, some(_)) { io.make_folders(place(folder), durable: false) }
  io.save(place(path), contents, durable: false)
}

pub fn save_patterns(lines: Str) { save("stack", "base\nseason\n{lines}") }

// Makes a machine with kits/home.png in base and in season, and with `extra_files`. Its stack file
// names those layers, and then has `lines`.
pub fn with_two_layers(lines: Str, extra_files: [Str] = [], scene: fn()) {
  files: List<(Str, [u8])> = [("base/kits/home.png", "red"), ("season/kits/home.png", "stripes")]
  scenarios.run(main.main, autostart: false, files: files, () => {
    on_machine(() => {
      save_patterns(lines)
      for path in extra_files { save(path, "draft") }
    })

    scene()
  })
}

// This is long enough for a scan, and too short for a report.
pub const short_pause = 50ms

pub fn fill(file: io.File, contents: Str) {
  file.resize(0)
  file.write_at(0, contents)
}

pub fn finish(take file: io.File, color: Color) {
  fill(file, color.name)
  file.close()
}

// Empties a file, and fills it again after a pause that's much longer than the settling time.
pub fn save_slowly(path: Path, first_half: Str, second_half: Str) {
  file = io.open_to_write(path)
  file.resize(0)
  file.add(first_half)
  _ = tasks.sleep(3s)
  file.add(second_half)
  file.close()
}

// Linux only tells root whether another user's file is open, so this also stops being root.
pub fn give_away(path: Path) {
  file_details.chown(path, 1000, none)
  main_host().edit_disk(disk => disk.user = 2000)
  expect io.is_open_for_writing(path) is none
}

// The simulated machine only enforces the owner's modes, so a file or folder that nobody may read
// stands in for another user's private one.
pub fn lock(path: Str) { file_details.chmod(place(path), 0) }

pub fn unlock(path: Str) { file_details.chmod(place(path), 0o755) }

pub fn point_current_at(folder: Path) {
  file_details.make_symlink(folder, "new link")
  io.rename("new link", "current")
}

// How the watcher can learn of a change.
pub type Medium = announced | out_of_watches | network

// Linux sends no notice of this write, as on a network disk.
pub fn write_unannounced(path: Str, contents: Str) {
  main_host().edit_disk(disk => disk.write_file(path, contents))
}

// The simulated machine would announce an ordinary write under all the file's names, unlike Linux.
pub fn start_saving_outside(link: Str, first_half: Str) -> io.File {
  file = io.open_to_write(place(link))
  write_unannounced(link, first_half)
  file
}

// Linux announces a write when the call ends, and cp copies a whole file in one call.
pub fn copy_large_file(path: Str, contents: Str, tenths: Size, bytes_per_tenth: Size = 1) {
  file = io.open_to_write(place(path))
  for tenth in 0..tenths {
    write_unannounced(path, ".".repeat((tenth + 1) * bytes_per_tenth))
    _ = tasks.sleep(100ms)
  }

  fill(file, contents)
  file.close()
}

pub fn run_out_of_watches() { main_host().edit_disk(disk => disk.max_watches = 0) }

pub fn fail_disk_call_after(calls: Int) {
  main_host().edit_disk(disk => disk.failing_calls = [calls])
}
