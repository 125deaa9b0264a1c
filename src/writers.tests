import system { FakeDisk }

with Fs, Disk, FileInfo, FileControl = FakeDisk.new()

// Says whether a file is being saved after these notices and a pause, if the system can't tell.
fn is_guessed_open(kinds: [ChangeKind], pause: Duration) -> Bool {
  Fs.files["base/ball"] = []
  var writers = Writers()
  for kind in kinds { writers.note("ball", kind, Clock.monotonic()) }
  writers.forget_idle(Clock.monotonic() + pause)
  FileInfo.has_writer_in.answer_next(:unknown)
  writers.has(io.Folder.open_to_read("base"), "ball", Moment.epoch())
}

expect is_guessed_open([:created], 0s)
expect is_guessed_open([:written, :metadata_changed], 4s)
expect not is_guessed_open([:written], 5s)
expect not is_guessed_open([:written, each(:closed_after_write, :moved_here)], 0s)

// Says the same of kits/home, if it was modified `age` ago and this is the only notice, a second
// old.
fn is_open_unheard(age: Duration, place: Str, kind: ChangeKind) -> Bool {
  Fs.files["base/kits/home"] = []
  var writers = Writers()
  writers.note(place, kind, Clock.monotonic() - 1s)
  writers.forget_idle(Clock.monotonic())
  FileInfo.has_writer_in.answer_next(:unknown)
  writers.has(io.Folder.open_to_read("base"), "kits/home", Clock.now() - age)
}

expect is_open_unheard(each(0s, 4s, -1s), "kits", :created)
expect not is_open_unheard(each(5s, -24h), "kits", :created)
expect not is_open_unheard(each(1s, 2s), "kits/home", :closed_after_write)
expect not is_open_unheard(2s, each("", "kits", "kits/home"), :moved_here)
expect is_open_unheard(2s, "kits/away", :closed_after_write)
expect is_open_unheard(0s, "kits/home", :closed_after_write)
