// A change through one hard link counts under all the file's names.
import file_details
import io
import tasks
import server/scenarios
import ./helpers/busywork { Busywork }
import ./helpers/machine {
  fill, finish, give_away, lock, place, save, save_slowly, short_pause, unlock,
}
import ./helpers/session { home_changed, watch_three_layers, watch_two_layers }

test "an edit through one hard link is seen under the others" with scenarios {
  watch_three_layers(session => {
    _ = session.after(() => file_details.make_hard_link("base/kits/home", "patch/retro"))
    expect session.after(() => save_slowly("base/kits/home", "ma", "roon")).lines() == [
      "changed retro from patch",
      "warning base/kits/home is hidden by the file season/kits/home",
      "reload 1 file",
    ]
  })
}

test "a file that's being saved through one hard link isn't uncovered under another"
    with scenarios {
  is_ours = each(true, false)
  watch_three_layers(session => {
    _ = session.after(() => file_details.make_hard_link("base/kits/home", "patch/retro"))
    if not is_ours { give_away("patch/retro") }
    file = io.open_to_write("patch/retro")
    fill(file, "r")
    io.remove("season/kits/home")
    expect session.news(3s) == ""
    finish(file, :red)

    expect session.news(7s) == "uncovered kits/home from base, was season\nreload 1 file\n"
  })
}

test "a save through a brand new hard link holds up the file's other names" with scenarios {
  watch_three_layers(session => {
    news = session.after(() => {
      io.remove("season/kits/home")
      file_details.make_hard_link("base/kits/home", "patch/retro")
      save_slowly("patch/retro", "ma", "roon")
    })

    expect news
      == "uncovered kits/home from base, was season\nadded retro from patch\nreload 2 files\n"
  })
}

test "a file that's made unreadable through one hard link isn't uncovered under another"
    with scenarios {
  watch_three_layers(session => {
    _ = session.after(() => file_details.make_hard_link("base/kits/home", "patch/retro"))
    expect session.after(() => lock("patch/retro")) == ""
    expect session.after(() => io.remove("season/kits/home")) == ""
    expect session.after(() => unlock("patch/retro"))
      == "uncovered kits/home from base, was season\nreload 1 file\n"
  })
}

test "an edit through a hard link is seen even if that link is removed at once" with scenarios {
  watch_three_layers(session => {
    _ = session.after(() => file_details.make_hard_link("base/kits/away", "patch/retro"))
    news = session.after(() => {
      finish(io.open_to_write("patch/retro"), :blue)
      io.remove("patch/retro")
    })

    expect news == "changed kits/away from base\nremoved retro, was patch\nreload 2 files\n"
  })
}

test "an edit is seen even through a hard link that's a marker" with scenarios {
  watch_three_layers(session => {
    expect session.after(() => file_details.make_hard_link("patch/ball", "patch/.wh.boots")) == ""
    expect session.after(() => save_slowly("patch/.wh.boots", "sil", "ver"))
      == "changed ball from patch\nreload 1 file\n"
  })
}

test "a rescan finds an edit through a hard link that was never seen" with scenarios {
  link = each("outside", "patch/retro")
  watch_three_layers("--rescan 10s", session => {
    file_details.make_hard_link("base/kits/away", place(link))
    finish(io.open_to_write(place(link)), :green)
    io.remove(place(link))

    expect session.news(11s) == "changed kits/away from base\nreload 1 file\n"
  })
}

test "a new link to a file doesn't put off its report" with scenarios {
  link = each("out", "patch/retro")
  watch_three_layers("--settle 2s", session => {
    save("season/boots", "red")
    _ = tasks.sleep(short_pause)
    file_details.make_hard_link("season/boots", place(link))
    expect session.news(2.5s).starts_with("added boots from season\n")
  })
}

test "a save through an ignored hard link counts under the file's other names" with scenarios {
  is_removed = each(true, false)
  watch_two_layers("ignore *~", session => {
    file_details.make_hard_link("season/kits/home.png", "base/home~")
    expect session.news() == ""
    save_slowly("base/home~", "do", "ts")
    if is_removed { io.remove("base/home~") }
    expect session.news() == "changed kits/home.png from season\nreload 1 file\n"
  })
}

test "saves through an ignored hard link put off a report until --max-wait" with scenarios {
  watch_two_layers("ignore *.log", options: "--max-wait 2s", session => {
    file_details.make_hard_link("season/kits/home.png", "season/game.log")
    expect session.news() == ""
    var work = Busywork { chore: :appending }
    expect session.news_during(edit work, 1.9s) == ""
    expect session.news_during(edit work) == home_changed
  })
}
