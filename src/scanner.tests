import system { FakeDisk }
import tasks
import ./layer { Digest }
import ./names { Route }
import ./samples { digest_of, patterns_of }
import ./stacking

with Fs, Disk, FileInfo, FileControl = FakeDisk.new()

type Scanned { scanner: Scanner, layer: Layer }

// Starts with kits/home, which holds "red" and was saved `age` ago.
fn Scanned.new(age: Duration) -> Scanned {
  io.make_folders("base/kits")
  io.save("base/kits/home", "red")
  _ = tasks.sleep(age)
  var base = Scanned { scanner: Scanner("base"), layer: Layer("base") }
  base.rescan("")
  base
}

fn Scanned.rescan(edit self, path: Str) {
  @scanner.mark_stale(path)
  var links = Links()
  @scanner.scan(
    edit @layer,
    :wait_for_close,
    not @scanner.losses.is_empty(),
    edit links,
    (_, _) => none,
  )
  @scanner.end_refresh(@layer, not @scanner.losses.is_empty())
}

fn Scanned.home(self) -> Digest? { stacking.version_in(@layer, Route.to("kits/home"))?.digest }

test "an edit that keeps a file's size and modification time is found" {
  var base = Scanned(each(0s, 1h))
  before = io.stat("base/kits/home") else panic("it was saved")
  io.open_to_write("base/kits/home").write_at(0, "tan")
  file_details.set_times("base/kits/home", before.modified, before.modified)
  base.rescan(each("", "kits", "kits/home"))
  expect base.home() == digest_of("tan")
}

test "a scan leaves an old file alone if it hasn't changed" {
  var base = Scanned(1h)
  _ = base.layer.take_touched()
  base.rescan("")
  expect base.layer.take_touched().is_empty()
}

test "a folder that can't be read keeps its files until it can" {
  var base = Scanned(1h)
  file_details.chmod("base/kits", 0)
  base.rescan("")
  expect base.home() == digest_of("red") and base.scanner.problems["kits"] == :unreadable(:denied)

  file_details.chmod("base/kits", 0o755)
  io.remove("base/kits/home")
  base.rescan("kits")
  expect base.layer.entry("kits", "home") is none and base.scanner.problems.is_empty()
}

test "every scan looks again at a file that was being written" {
  var base = Scanned(1h)
  FileInfo.has_writer_in.answer_next(:yes)
  base.rescan("kits/home")
  expect base.home() is none and base.scanner.problems["kits/home"] == :being_written
  base.rescan("elsewhere")
  expect base.home() == digest_of("red") and base.scanner.problems.is_empty()
}

test "an ignored file isn't read until it stops being ignored" {
  var base = Scanned(1h)
  base.scanner.set_patterns(patterns_of(["ignore kits/"]))
  io.save("base/kits/home", "blue")
  _ = tasks.sleep(1h)
  base.rescan("kits/home")
  expect base.home() is none and base.scanner.problems.is_empty()

  _ = base.layer.take_touched()
  base.rescan("")
  expect base.layer.take_touched().is_empty()

  base.scanner.set_patterns(Patterns())
  base.rescan("elsewhere")
  expect base.home() == digest_of("blue")
}

test "a scan discovers only what isn't ignored" {
  var base = Scanned(1h)
  base.scanner.set_patterns(patterns_of(["ignore kits/", "ignore *.log", "keep game.log"]))
  base.scanner.start_refresh()
  io.remove_tree("base/kits")
  io.save("base/debug.log", "busy")
  io.save("base/game.log", "busy")
  base.rescan("")
  expect base.scanner.activity.discoveries.keys() == ["game.log"]
  expect not base.scanner.activity.may_be_restoring
}

test "a folder that's replaced by a file is a discovery unless both are ignored" {
  (first, second, is_found) = each(
    ("keep kits", "ignore kits/", true),
    ("ignore kits", "keep kits/", true),
    ("ignore kits", "ignore kits/", false),
  )
  var base = Scanned(1h)
  base.scanner.set_patterns(patterns_of([first, second]))
  base.scanner.start_refresh()
  io.remove_tree("base/kits")
  io.save("base/kits", "now a file")
  base.rescan("")
  expect base.scanner.activity.discoveries.has("kits") == is_found
}

// Starts just after a report, with the ignored files .git/a and .git/b too.
fn Scanned.with_git() -> Scanned {
  io.make_folders("base/.git")
  for name in ["a", "b"] { io.save("base/.git/{name}", "blob") }
  var base = Scanned(1h)
  base.scanner.set_patterns(patterns_of(["ignore .git/"]))
  base.scanner.note_report()
  base
}

fn Scanned.discovers(edit self, action: fn() fails io.Error) -> Bool {
  @scanner.start_refresh()
  action()
  @rescan("")
  not @scanner.activity.discoveries.is_empty() or @scanner.activity.may_be_restoring
}

test "work on ignored files counts only while something is gone, and a log's lines never do" {
  var base = Scanned.with_git()
  expect base.discovers(() => io.save("base/spare", "blue"))
  expect base.discovers(() => io.rename("base/spare", "base/kits/home"))
  expect not base.discovers(() => io.remove("base/.git/a"))

  expect base.discovers(() => io.remove("base/kits/home"))
  expect base.discovers(() => io.remove("base/.git/b"))
  expect base.discovers(() => io.save("base/.git/c", "blob"))
  expect not base.discovers(() => io.append_lines("base/.git/c", "more\n"))
  expect base.discovers(() => io.remove("base/.git/c"))
}

test "ignored files stop counting once nothing is gone" {
  var base = Scanned.with_git()
  expect base.discovers(() => io.remove_tree("base"))
  expect base.discovers(() => io.make_folders("base/.git"))
  expect base.discovers(() => io.make_folders("base/kits"))
  expect base.discovers(() => io.save("base/.git/a", "blob"))
  expect not base.discovers(() => io.append_lines("base/.git/a", "more\n"))

  ending = each("the file is back", "it's ignored", "it's reported")
  match ending {
    "the file is back" => expect base.discovers(() => io.save("base/kits/home", "red"))
    "it's ignored" => base.scanner.set_patterns(patterns_of(["ignore .git/", "ignore home"]))
    else => base.scanner.note_report()
  }

  expect not base.discovers(() => io.save("base/.git/b", "blob"))
}

fn Scanned.file_count(self) -> Int {
  var paths = Set<Text>()
  @layer.collect_files("", edit paths)
  paths.size
}

test "a large ignored folder comes and goes over several scans, unless it stops being ignored" {
  stays_ignored = each(true, false)
  var base = Scanned(1h)
  for number in 0..1200 {
    io.make_folders("raw/{number % 2}", durable: false)
    io.save("raw/{number % 2}/{number}", "draft", durable: false)
  }

  for count in [1201, 1] {
    base.scanner.set_patterns(patterns_of(["ignore raw/"]))
    if count > 1 { io.rename("raw", "base/raw") } else { io.rename("base/raw", "raw") }
    io.save("base/kits/home", "{count}")
    base.rescan("")
    expect base.home() == digest_of("{count}") and 1 < base.file_count() < 1201

    if stays_ignored {
      while base.scanner.has_backlog() { base.rescan("elsewhere") }
    } else {
      base.scanner.set_patterns(Patterns())
      base.rescan("elsewhere")
    }

    expect base.file_count() == count and not base.scanner.has_backlog()
  }
}
