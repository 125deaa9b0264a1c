// A save is reported after --settle or by --max-wait, and ignored files don't put it off.
import file_details
import io
import tasks
import server/scenarios
import /src/model { Rule }
import ./helpers/busywork { Busywork, Chore, busy_patterns }
import ./helpers/machine {
  Medium, fill, finish, run_out_of_watches, save, save_patterns, write_unannounced,
}
import ./helpers/session { home_changed, home_uncovered, watch_three_layers, watch_two_layers }
import ./helpers/studio { Rounds, Studio, has_lost_anything }

test "folders that are never quiet put a report off only until --max-wait" with scenarios {
  watch_three_layers("--max-wait 2s", session => {
    for _ in 0..23 {
      save("patch/ball", "silver")
      _ = tasks.sleep(100ms)
    }

    expect session.news(0s) == "changed ball from patch\nreload 1 file\n"
  })
}

test "a log that stays open doesn't hold up later reports" with scenarios {
  watch_three_layers("--max-wait 5s", session => {
    var work = Busywork { chore: :appending_while_open, log_path: "patch/log" }
    expect session.news_during(edit work, 6s) == ""
    save("patch/ball", "silver")
    expect session.news_during(edit work, 1s) == "changed ball from patch\nreload 1 file\n"
    work.close_log()
    expect session.news() == "added log from patch\nreload 1 file\n"
  })
}

test "a large file that's still being copied puts off only the first report" with scenarios {
  watch_three_layers("--max-wait 2s", session => {
    file = io.open_to_write("patch/movie")
    for tenth in 0..40 {
      write_unannounced("patch/movie", ".".repeat(tenth + 1))
      if tenth == 30 { save("patch/ball", "silver") }
      _ = tasks.sleep(100ms)
    }

    expect session.news(0s) == "changed ball from patch\nreload 1 file\n"
    file.close()
  })
}

test "an ignored log that stays open puts off no report" with scenarios {
  watch_two_layers("ignore *.log", options: "--max-wait 5s", session => {
    var work = Busywork { chore: :appending_while_open, log_path: "base/game.log" }
    expect session.news_during(edit work, 1s) == ""
    save("base/ball", "gold")
    expect session.news_during(edit work, 300ms) == "added ball from base\nreload 1 file\n"
    expect session.news_during(edit work, 4.7s) == ""
    save("base/ball", "silver")
    expect session.news_during(edit work, 1s) == "changed ball from base\nreload 1 file\n"
    expect session.process.stderr() == ""
  })
}

test "an ignored log that only scans find doesn't put off a save" with scenarios {
  medium = each(Medium.out_of_watches, Medium.network)
  options = if medium is :network { "--rescan 1s" } else { "" }
  watch_two_layers("ignore *.log", options: options, session => {
    if medium is :out_of_watches { run_out_of_watches() }
    io.make_folders("season/new")
    expect session.news() == ""
    write_unannounced("season/new/ball", "gold")
    for line in 0..30 {
      write_unannounced("season/new/game.log", ".".repeat(line))
      _ = tasks.sleep(50ms)
    }

    expect session.news(0s) == "added new/ball from season\nreload 1 file\n"
  })
}

test "saves and new orders are reported after --settle while ignored files are busy"
    with scenarios {
  chore = each(Chore.all)
  start = 500ms + 37ms * each(0..7)
  watch_two_layers(busy_patterns, session => {
    var work = Busywork { chore }
    expect session.news_during(edit work, start) == ""
    for (path, contents, report) in [
      ("season/kits/home.png", "blue", "{home_changed}"),
      ("season/kits/home.png", "green", "{home_changed}"),
      (
        "base/kits/home.png",
        "blue",
        "warning base/kits/home.png is hidden by the file season/kits/home.png\n",
      ),
      ("stack", "season\nbase\n{busy_patterns}", "order season < base\n{home_uncovered}"),
    ] {
      save(path, contents)
      expect session.news_during(edit work, 190ms) == ""
      expect session.news_during(edit work, 150ms) == report
    }

    expect session.news_during(edit work, 3s) == "" and session.process.stderr() == ""
  })
}

test "a log that a keep line brings back puts off the report" with scenarios {
  watch_two_layers("ignore *.log\nkeep game.log", session => {
    var work = Busywork { chore: :appending }
    expect session.news_during(edit work) == ""
    save("season/kits/home.png", "blue")
    expect session.news_during(edit work, 4.5s) == ""
    expect session.news()
      == "added game.log from season\nchanged kits/home.png from season\nreload 2 files\n"
  })
}

test "a new pattern quiets a log that's already running" with scenarios {
  chore = each(Chore.all)
  watch_two_layers("", session => {
    var work = Busywork { chore }
    expect session.news_during(edit work) == ""
    save("season/kits/home.png", "blue")
    expect session.news_during(edit work, 1s) == ""
    save_patterns(busy_patterns)
    expect session.news_during(edit work) == home_changed
    expect session.news_during(edit work, 3s) == ""
  })
}

test "ignored files don't start the clock for --max-wait" with scenarios {
  chore = each(Chore.all)
  start = 1.7s + 50ms * each(0..5)
  (max_wait, pause) = each(("2s", 600ms), ("1s", 900ms))
  watch_two_layers(busy_patterns, options: "--settle 1s --max-wait {max_wait}", session => {
    var work = Busywork { chore }
    expect session.news_during(edit work, start) == ""
    save("season/kits/home.png", "blue")
    expect session.news_during(edit work, pause) == ""
    save("season/kits/home.png", "stripes")
    expect session.news_during(edit work, 3s) == ""
  })
}

test "a slow save waits for --settle, whenever in a scan it ends" with scenarios {
  start = 1s + 4ms * each(0..70)
  watch_two_layers(busy_patterns, session => {
    var work = Busywork { chore: :appending }
    file = io.open_to_write("season/kits/home.png")
    fill(file, "bl")
    expect session.news_during(edit work, start) == ""
    finish(file, :blue)
    expect session.news_during(edit work, 150ms) == ""
    expect session.news_during(edit work) == home_changed
  })
}

fn expect_timely_batches(chore: Chore, rule: Rule, rounds: Rounds) {
  watch_three_layers("--json", session => {
    patterns: List<Text> = [rule.line, "keep /step", "ignore *.log", "ignore .git/"]
    var studio = Studio { patterns }, work = Busywork { chore }
    studio.save_stack()
    file_details.make_hard_link("base/kits/home", "patch/b")
    _ = session.news_during(edit work)

    var expected = studio.audit(), step = 0
    for actions in rounds {
      reported = studio.snapshot()
      for action in actions {
        studio.act(action)
        step += 1
        save("patch/step", "{step}")
        expect session.news_during(edit work, 100ms) == ""
      }

      var news = session.news_during(edit work, 300ms)
      if chore is :committing and has_lost_anything(reported, studio.snapshot(), patterns) {
        expect news == ""
        news = session.news(300ms)
      }

      studio.check(edit expected, news)
    }
  })
}

test "each batch is on time and matches the model while ignored files are busy" (
  chore: Chore,
  rule: Rule,
  rounds: Rounds,
) with scenarios {
  expect_timely_batches(chore, rule, rounds)
}

test "a save that ends in the middle of a scan still waits for --settle" with scenarios {
  expect_timely_batches(:appending, :keep_b, [
    [:link(0, :patch, :a_a_b), :start_new(:base, :a_a_b)],
    [:replace(:patch, :hide_all_in_a, :blue)],
    [:move(1, :season, :a)],
    [:replace(:season, :a_b, :red), :swap_folders(:patch, :base), :swap_folders(:base, :season)],
    [:finish_saving(:green)],
  ])
}
