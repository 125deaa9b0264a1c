// A file that's half saved isn't reported, even if it comes into view meanwhile.
import file_details
import io
import tasks
import server/scenarios
import /src/audit
import ./helpers/machine {
  fail_disk_call_after, fill, finish, give_away, place, save, save_slowly, short_pause,
  start_saving_outside, write_unannounced,
}
import ./helpers/session { watch_three_layers }
import ./helpers/studio { Rounds, Studio }

test "a slow save is judged only when it's complete, whoever owns the file" with scenarios {
  is_ours = each(true, false)
  watch_three_layers(session => {
    expect session.after(() => if not is_ours { give_away("patch/ball") }) == ""
    expect session.after(() => save_slowly("patch/ball", "go", "ld")) == ""
    expect session.after(() => save_slowly("patch/ball", "sil", "ver"))
      == "changed ball from patch\nreload 1 file\n"
  })
}

test "a slow save that's closely followed by another is reported after the second" with scenarios {
  watch_three_layers(session => {
    news = session.after(() => {
      save_slowly("patch/ball", "sil", "ver")
      _ = tasks.sleep(short_pause)
      save_slowly("patch/ball", "bro", "nze")
    })

    expect news == "changed ball from patch\nreload 1 file\n"
  })
}

test "another user's save isn't reported early if it began before its folder was watched"
    with scenarios {
  watch_three_layers(session => {
    news = session.after(() => {
      save("patch/boots/left", "")
      give_away("patch/boots/left")
      save_slowly("patch/boots/left", "bl", "ack")
    })

    expect news == "added boots/left from patch\nreload 1 file\n"
  })
}

test "another user's file is reported within seconds if its close wasn't heard" with scenarios {
  watch_three_layers(session => {
    save("patch/boots/left", "black")
    give_away("patch/boots/left")

    expect session.news(7s) == "added boots/left from patch\nreload 1 file\n"
  })
}

test "another user's layer is complete when it's moved into place" with scenarios {
  watch_three_layers(session => {
    news = session.after(() => {
      save("next/kits/home", "hoops")
      give_away("next/kits/home")
      _ = io.swap("next", "season")
    })

    expect news == "changed kits/home from season\nreload 1 file\n"
  })
}

test "a file that's open at the start is taken as it stands" with scenarios {
  watch_three_layers(session => {
    file = io.open_to_write("patch/ball")
    fill(file, "red")
    session.restart()
    finish(file, :red)

    expect session.news(2s) == ""
  })
}

test "a hidden file that's been open since the start is uncovered when it's closed" with scenarios {
  watch_three_layers(session => {
    file = io.open_to_write("base/kits/home")
    fill(file, "bl")
    session.restart()
    io.remove("season/kits/home")
    expect session.news(10s) == ""
    finish(file, :blue)
    expect session.news() == "uncovered kits/home from base, was season\nreload 1 file\n"
  })
}

test "a file that's being saved through an outside link is uncovered when it's closed"
    with scenarios {
  (first_half, second_half, report) = each(
    ("r", "ed", "uncovered kits/home from base, was season\nreload 1 file\n"),
    ("str", "ipes", "same kits/home from base, was season\n"),
  )
  watch_three_layers(session => {
    file_details.make_hard_link("base/kits/home", "out")
    session.restart()
    file = start_saving_outside("out", first_half)
    io.remove("season/kits/home")
    expect session.news(2s) == ""
    file.write_at(first_half.size, second_half)
    file.close()
    expect session.news(2s) == report
    expect session.news(2m) == ""
  })
}

test "a save through an outside link that's already over decides what's uncovered" with scenarios {
  watch_three_layers(session => {
    file_details.make_hard_link("base/kits/home", "out")
    session.restart()
    write_unannounced("out", "stripes")
    io.remove("season/kits/home")
    expect session.news(1s) == "same kits/home from base, was season\n"
    expect session.news(2m) == "" and session.process.stderr() == ""
  })
}

// The ways in which base/kits/home can come into view.
type Unveiling =
  | override_goes
  | layer_goes
  | marker_goes
  | order_changes
  | layer_leaves
  | layer_joins

fn Unveiling.prepare(self) {
  if self is :marker_goes { io.rename("season/kits/home", "season/.wh.kits") }
  if self is :layer_joins { save("stack", "season") }
}

fn Unveiling.carry_out(self) {
  match self {
    :override_goes => io.remove("season/kits/home")
    :layer_goes => io.remove_tree("season")
    :marker_goes => io.remove("season/.wh.kits")
    :order_changes | :layer_joins => save("stack", "season\nbase")
    :layer_leaves => save("stack", "base")
  }
}

fn about_home(news: Str) -> List<Text> {
  news.lines().filter(line => line.contains("kits/home")).map(line => "{line}")
}

test "a file that comes into view half saved waits for its close, however that happens"
    with scenarios {
  unveiling = each(Unveiling.all)
  is_ours = each(true, false)
  is_save_first = each(true, false)
  max_wait = each("30s", "200ms")
  watch_three_layers("--max-wait {max_wait}", session => {
    file_details.make_hard_link("base/kits/home", "out")
    if not is_ours { give_away("out") }
    unveiling.prepare()
    _ = session.news(70s)  // The rescan sees the link.

    if not is_save_first {
      unveiling.carry_out()
      _ = tasks.sleep(100ms)
    }

    file = start_saving_outside("out", "bl")
    if is_save_first { unveiling.carry_out() }
    expect about_home(session.news(3s)) == []
    finish(file, :blue)
    expect about_home(session.news(7s)) is [line] and line.contains("kits/home from base")
    expect session.news(2m) == ""
  })
}

test "whichever call to the disk fails, a half-saved file isn't uncovered" with scenarios {
  calls_before_failure = each(0..150)
  watch_three_layers(session => {
    file_details.make_hard_link("base/kits/home", "out")
    session.restart()
    file = start_saving_outside("out", "r")
    io.remove("season/kits/home")
    fail_disk_call_after(calls_before_failure)
    expect session.news(10s) == ""
    finish(file, :red)
    expect session.news(2s) == "uncovered kits/home from base, was season\nreload 1 file\n"
  })
}

test "no edit sends the game to a file that's half saved through an outside link" (rounds: Rounds)
    with scenarios {
  watch_three_layers("--json", session => {
    for path in ["patch/b", "patch/a/a", "patch/a/.wh.b"] { save(path, "gold") }
    hidden = ["base/kits/home", "base/b", "base/a/b", "season/b", "season/a/a"]
    for at, path in hidden {
      save(path, "red")
      file_details.make_hard_link(place(path), place("out{at}"))
    }

    _ = session.news()
    var studio = Studio {}
    var expected = studio.audit(), open_files = List<io.File>()
    for at in 0..hidden.size {
      open_files.push(start_saving_outside("out{at}", audit.half_saved))
    }

    for actions in rounds {
      for action in actions { studio.act(action) }
      studio.check(edit expected, session.news(2s))
    }

    for file in take open_files { file.close() }
  })
}
