// What the watcher says of saves, markers and layers that are swapped or go away.
import file_details
import io
import server/scenarios
import ./helpers/machine { save }
import ./helpers/session { watch_three_layers }
import ./helpers/studio { Rounds, Studio }

test "a day in the life of a uniform" with scenarios {
  watch_three_layers(session => {
    expect session.after(() => save("base/kits/home", "blue"))
      == "warning base/kits/home is hidden by the file season/kits/home\n"
    expect session.after(() => save("season/kits/home", "hoops"))
      == "changed kits/home from season\nreload 1 file\n"
    expect session.after(() => save("season/kits/home", "hoops")) == ""
    expect session.after(() => io.remove("season/kits/home"))
      == "uncovered kits/home from base, was season\nreload 1 file\n"
    expect session.after(() => save("patch/kits/home", "blue"))
      == "same kits/home from patch, was base\n"
    expect session.after(() => save("season/.wh.kits", ""))
      == "removed kits/away, was base, hidden by the marker season/.wh.kits\nreload 1 file\n"
    expect session.process.stderr() == ""
  })
}

test "a marker may be a folder, and removing it uncovers what it hid" with scenarios {
  watch_three_layers(session => {
    expect session.after(() => save("season/.wh.kits/readme", "no game file"))
      == "removed kits/away, was base, hidden by the marker season/.wh.kits\nreload 1 file\n"
    expect session.after(() => save("base/kits/away", "black"))
      == "warning base/kits/away is hidden by the marker season/.wh.kits\n"
    expect session.after(() => io.remove_tree("season/.wh.kits"))
      == "uncovered kits/away from base\nreload 1 file\n"
  })
}

test "an override that's replaced by a symbolic link is gone" with scenarios {
  watch_three_layers(session => {
    news = session.after(() => {
      io.remove("season/kits/home")
      file_details.make_symlink("../../patch/ball", "season/kits/home")
    })

    expect news == "uncovered kits/home from base, was season\nreload 1 file\n"
  })
}

test "a folder that moves to another layer is no reload, and is still watched" with scenarios {
  watch_three_layers(session => {
    expect session.after(() => io.rename("season/kits", "patch/kits"))
      == "same kits/home from patch, was season\n"
    expect session.after(() => save("patch/kits/third", "pink"))
      == "added kits/third from patch\nreload 1 file\n"
  })
}

test "a layer that's swapped for another reports only the differences" with scenarios {
  watch_three_layers(session => {
    news = session.after(() => {
      save("next/ball", "gold")
      save("next/kits/away", "black")
      _ = io.swap("next", "patch")
    })

    expect news == "changed kits/away from patch, was base\nreload 1 file\n"
    expect session.after(() => save("next/ball", "not in the stack")) == ""
    expect session.after(() => save("patch/ball", "silver"))
      == "changed ball from patch\nreload 1 file\n"
  })
}

test "a layer that goes away is empty until it comes back" with scenarios {
  watch_three_layers(session => {
    expect session.after(() => io.remove_tree("season"))
      == "uncovered kits/home from base, was season\nreload 1 file\n"
    expect session.after(() => save("season/kits/home", "hoops"))
      == "changed kits/home from season, was base\nreload 1 file\n"
    expect session.process.stderr()
      == "layerwatch: season: no such folder, so this layer is empty\n"
  })
}

test "a layer that's a link follows each name on the way to its folder" with scenarios {
  watch_three_layers(session => {
    linked = session.after(() => {
      save("builds/1/patch/ball", "gold")
      save("builds/2/patch/ball", "silver")
      file_details.make_symlink("1", "builds/latest")
      io.remove_tree("patch")
      file_details.make_symlink("builds/latest/patch", "patch")
    })

    expect linked == ""

    relinked = session.after(() => {
      io.remove("builds/latest")
      file_details.make_symlink("2", "builds/latest")
    })

    expect relinked == "changed ball from patch\nreload 1 file\n"
    expect session.after(() => io.rename("builds", "old builds"))
      == "removed ball, was patch\nreload 1 file\n"
  })
}

test "a layer inside another is still watched when the outer one is dropped" with scenarios {
  watch_three_layers(session => {
    _ = session.after(() => save("stack", "base\nbase/kits"))
    _ = session.after(() => save("stack", "base/kits"))
    expect session.after(() => save("base/kits/home", "blue"))
      == "changed home from base/kits\nreload 1 file\n"
  })
}

test "each batch matches the model, with hard links and unfinished saves" (rounds: Rounds)
    with scenarios {
  watch_three_layers("--json", session => {
    // Few drawn rounds would get as far as editing a link that they had made themselves.
    file_details.make_hard_link("base/kits/home", "patch/b")
    _ = session.news()

    var studio = Studio {}
    var expected = studio.audit()
    for actions in rounds {
      for action in actions { studio.act(action) }
      studio.check(edit expected, session.news(2s))
    }
  })
}
