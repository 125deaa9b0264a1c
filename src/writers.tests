import system { FakeDisk }

with Fs, Disk, FileInfo, FileControl = FakeDisk.new()

// Says whether a file is being saved after these notices and a pause, if the system can't tell.
fn is_guessed_open(kinds: [ChangeKind], pause: Duration) -> Bool {
  Fs.files["base/ball"] = []
  var writers = Writers()
  for kind in kinds { writers.note("ball", kind, Clock.monotonic()) }
  writers.forget_idle(Clock.monotonic() + pause)
  FileInfo.has_writer_in.answer_next(:unknown)
  writers.has(io.Folder.open_to_read("base"), "ball")
}

expect is_guessed_open([:created], 0s)
expect is_guessed_open([:written, :metadata_changed], 4s)
expect not is_guessed_open([:written], 5s)
expect not is_guessed_open([:written, each(:closed_after_write, :moved_here)], 0s)
