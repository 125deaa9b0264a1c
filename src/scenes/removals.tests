// While something is gone, work on ignored files puts off the report, but a log doesn't.
import file_details
import io
import tasks
import server/scenarios
import ./helpers/busywork { Busywork, Chore, busy_patterns, chore_interval }
import ./helpers/machine { place, save, short_pause }
import ./helpers/session { home_changed, home_uncovered, old_removed, watch_two_layers }

test "an override that goes waits for work on ignored files, but not for a log" with scenarios {
  chore = each(Chore.all)
  is_swapped = each(false, true)
  watch_two_layers(busy_patterns, session => {
    var work = Busywork { chore }
    io.make_folders("next")
    expect session.news_during(edit work) == ""
    if is_swapped { _ = io.swap("next", "season") } else { io.remove_tree("season/kits") }
    work.close_log()
    if chore is :committing {
      expect session.news_during(edit work, 2s) == ""
      expect session.news(300ms) == home_uncovered
    } else {
      expect session.news_during(edit work) == home_uncovered
    }
  })
}

test "a layer that's all back is reported while ignored files are busy" with scenarios {
  chore = each(Chore.all)
  watch_two_layers(busy_patterns, session => {
    var work = Busywork { chore }
    io.remove_tree("season")
    _ = tasks.sleep(short_pause)
    save("season/kits/home.png", "blue")
    expect session.news_during(edit work) == home_changed
  })
}

const cached_files: List<Text> = List.filled_by(100, number => "base/cache/{number}")

fn delete_one(edit files: List<Text>) {
  io.remove(place(files.pop() else panic("the cleanup outlasts the test")), durable: false)
}

test "a removal waits for a cleanup of ignored files, but only until --max-wait" with scenarios {
  watch_two_layers(
    "ignore cache/",
    cached_files.map(path => path[..]),
    "--max-wait 2s",
    session => {
      var files = copy cached_files
      expect session.news_while(500ms, () => delete_one(edit files)) == ""
      io.remove("season/kits/home.png")
      expect session.news_while(1.9s, () => delete_one(edit files)) == ""
      expect session.news_while(1.1s, () => delete_one(edit files)) == home_uncovered
    },
  )
}

test "a layer that leaves the stack doesn't wait for a cleanup, since nothing is gone"
    with scenarios {
  watch_two_layers("ignore cache/", cached_files.map(path => path[..]), session => {
    var files = copy cached_files
    expect session.news_while(500ms, () => delete_one(edit files)) == ""
    save("stack", "base\nignore cache/")
    expect session.news_while(1s, () => delete_one(edit files)) == "order base\n{home_uncovered}"
  })
}

test "an ignored log in a layer's new folder puts off neither a removal nor a save" with scenarios {
  is_link = each(true, false)
  watch_two_layers("ignore *.log", ["season/old.png"], session => {
    var work = Busywork { chore: :appending_while_open }
    if is_link {
      io.rename("season", "v1")
      file_details.make_symlink("v1", "season")
      save("v2/kits/home.png", "stripes")
      work.log_path = "v2/game.log"
      expect session.news_during(edit work) == ""
      io.remove("season")
      file_details.make_symlink("v2", "season")
    } else {
      io.remove_tree("season")
      save("season/kits/home.png", "stripes")
    }

    expect session.news_during(edit work) == old_removed
    save("season/kits/home.png", "blue")
    expect session.news_during(edit work) == home_changed
  })
}

// The ways in which the season can come to lack old.png.
type Removal = by_itself | by_emptying | by_copying_back | by_swapping | by_linking

fn Removal.carry_out(self) {
  match self {
    :by_itself => io.remove("season/old.png")
    :by_emptying => {
      for name in io.list_names("season") { io.remove_tree("season/{name}") }
      save("season/kits/home.png", "stripes")
    }
    :by_copying_back => {
      io.remove_tree("season")
      _ = tasks.sleep(short_pause)
      save("season/kits/home.png", "stripes")
    }
    :by_swapping => _ = io.swap("next", "season")
    :by_linking => {
      io.remove_tree("season")
      file_details.make_symlink("next", "season")
    }
  }
}

// An ignored log. Even the longest lines, at one every 50 ms, are within README.md's limit.
data IgnoredLog {
  is_in_base: Bool,
  is_in_ignored_folder: Bool,
  stays_open: Bool,
  starts_first: Bool,
  line_bytes: Int where 1 <= it <= 45_000,
}

// This never cuts an interval short, since two long lines close together would look like a copy.
fn IgnoredLog.add_lines(self, edit work: Busywork, layer: Str, count: Int) {
  folder = if @is_in_ignored_folder { "{layer}/logs" } else { "{layer}" }
  io.make_folders(place(folder), durable: false)
  work.log_path = "{folder}/game.log"
  for _ in 0..count {
    work.step()
    _ = tasks.sleep(chore_interval)
  }
}

test "no ignored log puts off a removal or a save, however the file went" (log: IgnoredLog)
    with scenarios {
  removal = each(Removal.all)
  extra_files = ["season/old.png", "next/kits/home.png"]
  watch_two_layers("ignore *.log\nignore logs/", extra_files, session => {
    save("next/kits/home.png", "stripes")
    chore: Chore = if log.stays_open { :appending_while_open } else { :appending }
    var work = Busywork { chore, line_bytes: log.line_bytes }
    layer = if log.is_in_base { "base" } else { "season" }
    if log.starts_first {
      is_in_next = layer == "season" and removal is :by_swapping | :by_linking
      log.add_lines(edit work, if is_in_next { "next" } else { layer }, 10)
    }

    removal.carry_out()
    if removal is :by_emptying | :by_copying_back { work.close_log() }
    log.add_lines(edit work, layer, 7)
    expect session.news(0s) == old_removed
    save("season/kits/home.png", "blue")
    log.add_lines(edit work, layer, 7)
    expect session.news(0s) == home_changed
  })
}
