// What's ignored is as if it weren't in its layer, however the patterns are edited.
import file_details
import io
import server/scenarios
import /src/model { Rule }
import ./helpers/machine { fill, finish, lock, place, save, save_patterns, unlock }
import ./helpers/session { watch_three_layers, watch_two_layers }
import ./helpers/studio { Action, Studio }

test "git's and an editor's files are no news, until one is moved onto a game path" with scenarios {
  watch_two_layers("ignore .git/\nignore *.tmp\nignore *~", session => {
    save("season/.git/objects/a", "blob")
    expect session.news() == ""
    for (layer, report) in [
      ("season", "changed kits/home.png from season\nreload 1 file\n"),
      ("base", "warning base/kits/home.png is hidden by the file season/kits/home.png\n"),
    ] {
      home = "{layer}/kits/home.png"
      save("{home}.tmp", "blue")
      expect session.news(1s) == ""
      io.copy_file(place(home), place("{home}~"))
      io.rename(place("{home}.tmp"), place(home))
      expect session.news() == report
    }

    expect session.process.stderr() == ""
  })
}

test "an ignored file that's moved while it's open is reported when it's closed" with scenarios {
  watch_two_layers("ignore *.tmp", session => {
    file = io.open_to_write("season/a.tmp")
    fill(file, "bl")
    expect session.news(10s) == "" and session.process.stderr() == ""
    io.rename("season/a.tmp", "season/kits/home.png")
    expect session.news(10s) == ""
    finish(file, :blue)
    expect session.news() == "changed kits/home.png from season\nreload 1 file\n"
  })
}

test "a pattern that's added and taken out makes one batch each time" with scenarios {
  watch_two_layers("", ["base/raw", "season/raw/a.psd"], session => {
    save_patterns("ignore raw/")
    expect session.news().lines() == [
      "uncovered raw from base",
      "removed raw/a.psd, was season, ignored by raw/",
      "reload 2 files",
    ]

    save_patterns("")
    expect session.news().lines() == [
      "removed raw, was base, hidden by the folder season/raw",
      "added raw/a.psd from season",
      "reload 2 files",
    ]

    save("stack", "season\nignore *.psd\nbase")
    expect session.news().lines() == [
      "order season < base",
      "uncovered kits/home.png from base, was season",
      "uncovered raw from base",
      "removed raw/a.psd, was season, ignored by *.psd",
      "reload 3 files",
    ]
  })
}

test "a file that stops being ignored is added once it's saved" with scenarios {
  watch_two_layers("ignore *.png", session => {
    expect session.process.stdout() == "ready 0 files from base < season\n"
    save("base/kits/home.png", "blue")
    file = io.open_to_write("season/kits/home.png")
    fill(file, "do")
    save_patterns("")
    expect session.news(2s) == ""
    file.write_at(2, "ts")
    file.close()
    expect session.news() == "added kits/home.png from season\nreload 1 file\n"
    save("base/kits/home.png", "green")
    expect session.news()
      == "warning base/kits/home.png is hidden by the file season/kits/home.png\n"
  })
}

test "a link or an unreadable file is warned about only once it isn't ignored" with scenarios {
  locked = each("season/raw", "season/raw/a.psd")
  watch_two_layers("ignore raw/\nignore latest", ["season/raw/a.psd"], session => {
    lock(locked)
    file_details.make_symlink("kits", "base/latest")
    expect session.news(5s) == "" and session.process.stderr() == ""
    save_patterns("")
    expect session.news(5s) == ""
    expect session.process.stderr().lines() == [
      "layerwatch: base/latest: left out, since it's a link or a special file",
      "layerwatch: {locked}: can't be read: access is denied",
    ]

    unlock(locked)
    expect session.news(2s) == "added raw/a.psd from season\nreload 1 file\n"
  })
}

// Any action may be followed by an edit of the patterns.
type PatternActions = List<(Action, Rule?)> where it.size <= 6
type PatternRounds = List<PatternActions> where it.size <= 12

test "each batch matches the model while the patterns are edited too" (
  first_rule: Rule,
  rounds: PatternRounds,
) with scenarios {
  watch_three_layers("--json", session => {
    var studio = Studio { patterns: [first_rule.line] }
    studio.save_stack()
    for path in ["base/a/a/b", "base/b", "season/a/a", "season/a/b"] { save(path, "red") }
    file_details.make_hard_link("season/a/a", "patch/b")
    _ = session.news()

    var expected = studio.audit()
    for actions in rounds {
      for (action, rule) in actions {
        studio.act(action)
        model.toggle(edit studio.patterns, rule else continue)
        studio.save_stack()
      }

      studio.check(edit expected, session.news(2s))
    }
  })
}
