// What can't be read isn't reported, and a folder keeps its files meanwhile.
import file_details
import io
import tasks
import server/scenarios
import /src/model { Color, Level, Spot, Tree }
import ./helpers/machine { fail_disk_call_after, lock, place, save, short_pause, unlock }
import ./helpers/session {
  home_changed, home_uncovered, old_removed, watch_three_layers, watch_two_layers,
}
import ./helpers/studio { Studio }

test "a file that can't be read is reported only when it can" with scenarios {
  watch_three_layers(session => {
    save("season/kits/home", "hoops")
    lock("season/kits/home")

    expect session.news(5s) == ""
    expect session.process.stderr()
      == "layerwatch: season/kits/home: can't be read: access is denied\n"
    expect session.after(() => unlock("season/kits/home"))
      == "changed kits/home from season\nreload 1 file\n"
  })
}

test "a file that can't be read at the start has changed once it can" with scenarios {
  watch_three_layers(session => {
    lock("patch/ball")
    session.restart()
    expect session.after(() => unlock("patch/ball")) == "changed ball from patch\nreload 1 file\n"
  })
}

test "whichever call to the disk fails, the report is the same" with scenarios {
  calls_before_failure = each(0..60)
  watch_three_layers(session => {
    save("next/kits/home", "stripes")
    save("next/kits/away", "black")
    _ = io.swap("next", "season")

    fail_disk_call_after(calls_before_failure)
    expect session.news(5s) == "changed kits/away from season, was base\nreload 1 file\n"
  })
}

test "a file in a folder that can't be read is uncovered when it can" with scenarios {
  folder = each("base", "base/kits")
  watch_three_layers(session => {
    expect session.after(() => lock(folder)) == ""
    expect session.after(() => io.remove("season/kits/home")) == ""
    expect session.news(5s) == ""
    expect session.after(() => unlock(folder))
      == "uncovered kits/home from base, was season\nreload 1 file\n"
  })
}

test "a layer that's swapped for an unreadable one keeps its files until it can be read"
    with scenarios {
  watch_two_layers("", session => {
    save("next/kits/home.png", "blue")
    lock("next")
    io.rename("season", "old")
    io.rename("next", "season")
    expect session.news(3s) == ""
    unlock("season")
    expect session.news(2s) == home_changed
  })
}

test "a layer that comes back unreadable keeps its files until it can be read" with scenarios {
  watch_two_layers("", ["season/old.png"], session => {
    io.remove_tree("season")
    _ = tasks.sleep(100ms)
    save("season/kits/home.png", "stripes")
    lock("season")
    expect session.news(2s) == ""
    expect session.process.stderr() == "layerwatch: season: can't be read: access is denied\n"
    save("base/ball.png", "white")
    expect session.news() == "added ball.png from base\nreload 1 file\n"
    unlock("season")
    expect session.news() == old_removed
  })
}

test "a folder that comes back with only its names readable keeps what's in them" with scenarios {
  watch_two_layers("", session => {
    io.remove_tree("season")
    _ = tasks.sleep(100ms)
    save("season/kits/home.png", "stripes")
    file_details.chmod(place(each("season", "season/kits")), 0o444)
    expect session.news(5s) == ""
  })
}

// A folder that's deleted, and is filled again while the watcher can't read it.
data Lockout {
  level: Level,
  depth: Int where 0 <= it <= 2,
  interlude: Interlude,
  can_be_entered: Bool,
  new_files: List<(Spot, Color)>,
}

// What scans see in the folder's place before it's locked.
type Interlude = nothing | gap | file | edited_folder

type Placements = List<(Level, Spot, Color)> where it.size <= 10
type Lockouts = List<Lockout> where it.size <= 4

fn Lockout.folder(self) -> Text { @level.name + "/a".repeat(@depth) }

fn Lockout.carry_out(self) {
  folder = @folder()
  io.remove_tree(place(folder))
  if @interlude is not :nothing { _ = tasks.sleep(short_pause) }
  if @interlude is :file | :edited_folder {
    save(if @interlude is :file { folder } else { "{folder}/b" }, "draft")
    _ = tasks.sleep(short_pause)
    io.remove_tree(place(folder))
  }

  // No scan comes between these steps, since they don't wait for the disk.
  var tree: Tree = Map()
  for (spot, color) in @new_files {
    model.write(edit tree, "{@level.name}/{spot.path}", color.name)
  }

  io.make_folders(place(folder), durable: false)
  for path, contents in tree {
    if path.starts_with("{folder}/") and contents is some(text) { save(path, text) }
  }

  file_details.chmod(place(folder), if @can_be_entered { 0o111 } else { 0 })
}

fn expect_silence_until_unlocked(files: Placements, lockouts: Lockouts) {
  watch_three_layers("--json", session => {
    var studio = Studio {}
    for lockout in lockouts {
      for (level, spot, color) in files { studio.act(:replace(level, spot, color)) }
      studio.act(:replace(lockout.level, :a_a_b, :red))
      _ = session.news()

      var expected = studio.audit()
      lockout.carry_out()
      expect session.news(3s) == ""
      unlock(lockout.folder())
      studio.check(edit expected, session.news(2s))
    }
  })
}

test "nothing is said of a folder that comes back unreadable, until it can be read" (
  files: Placements,
  lockouts: Lockouts,
) with scenarios {
  expect_silence_until_unlocked(files, lockouts)
}

test "a hidden file that came and went before its folder was locked gets no warning"
    with scenarios {
  lockout = Lockout {
    level: :base,
    depth: 0,
    interlude: :edited_folder,
    can_be_entered: false,
    new_files: [],
  }

  expect_silence_until_unlocked([(:patch, :b, :red), (each(Level.all), :b, :red)], [lockout])
}

test "a save doesn't wait for a new folder that can't be read" with scenarios {
  watch_two_layers("", session => {
    io.make_folders("base/private", durable: false)
    lock("base/private")
    save("season/kits/home.png", "blue")
    expect session.news(1s) == home_changed
    expect session.process.stderr() == "layerwatch: base/private: can't be read: access is denied\n"
  })
}

test "a removal doesn't wait for an old folder that can't be read" with scenarios {
  watch_two_layers("", ["season/old.png"], session => {
    lock("season/kits")
    io.remove("season/old.png")
    expect session.news() == old_removed
  })
}

test "a removal waits for a new folder that can't be read, but only once" with scenarios {
  watch_two_layers("", ["season/old.png"], "--max-wait 2s", session => {
    io.make_folders("base/private", durable: false)
    lock("base/private")
    io.remove("season/old.png")
    expect session.news(1.9s) == ""
    expect session.news(300ms) == old_removed
    io.remove("season/kits/home.png")
    expect session.news() == home_uncovered
  })
}
