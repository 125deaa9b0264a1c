import system { FakeDisk }
import ./samples { digest_of }

with Fs, Disk, FileInfo, FileControl = FakeDisk.new()

// Saves a file, and reads it `age` later.
fn read_back(contents: Str, age: Duration) -> File {
  io.save("ball", contents)
  reading = read(io.Folder.open_to_read("."), "ball", Clock.now() + age, _ => false)
  :complete(file, _) = reading else panic("nobody is writing it")
  file
}

test "the digest is of all of a file's bytes" {
  contents = "x".repeat(each(0, 1, 3_000_001))
  expect read_back(contents, 1h).digest == digest_of(contents)
}

test "a stamp is trusted only if the file was read after its tick of the clock" {
  (age, is_trusted) = each((0s, false), (1.9s, false), (2.1s, true))
  file = read_back("gold", age)
  expect file.is_unchanged(file.stamp else panic("it was read")) == is_trusted
}

test "a save that starts while a file is being read is noticed" {
  io.save("ball", "gold")
  reading = read(io.Folder.open_to_read("."), "ball", Clock.now(), _ => {
    io.open_to_write("ball").resize(0)
    false
  })

  expect reading == :being_written(none)
}
