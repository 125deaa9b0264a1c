// These tests run the real main on a simulated machine.
import file_details
import server/scenarios { CommandResult, main_host, run_command, start_command, write_file }
import ./scenes/helpers/machine { on_machine, with_two_layers }

fn with_game(scene: fn()) {
  scenarios.run(
    main,
    autostart: false,
    files: [
      ("game/stack", "base\nseason\npatch\n"),
      ("game/base/kits/home", "red"),
      ("game/base/kits/away", "white"),
      ("game/base/stadiums/old park/seats", "wood"),
      ("game/season/kits/home", "stripes"),
      ("game/season/stadiums/.wh.old park", ""),
      ("game/patch/kits/third kit", "gold"),
    ],
    scene,
  )
}

test "list names the layer that each visible file comes from" with scenarios {
  with_game(() => {
    stdout = "kits/away from base\nkits/home from season\n\"kits/third kit\" from patch\n"
    expect run_command("list game/stack") == CommandResult { stdout }
  })
}

test "a list that may be incomplete says why, and exits with 1" with scenarios {
  with_game(() => {
    write_file("game/stack", "base\nseason\nregion\n")
    main_host().edit_disk(disk => disk.denied = ["game/base"])
    expect run_command("list game/stack") == CommandResult {
      exit_code: 1,
      stdout: "kits/home from season\n",
      stderr: "layerwatch: base: can't be read: access is denied\n"
        + "layerwatch: region: no such folder, so this layer is empty\n",
    }
  })
}

test "why says which layer wins, and what hides the others" with scenarios {
  with_game(() => {
    expect run_command("why game/stack kits/home").stdout
      == "kits/home from season\nbase/kits/home is hidden by the file season/kits/home\n"
    write_file("game/patch/kits/.wh.away", "")
    expect run_command("why game/stack kits/away").stdout
      == "kits/away isn't in the game\nbase/kits/away is hidden by the marker patch/kits/.wh.away\n"
    expect run_command("why game/stack ball")
      == CommandResult { stdout: "ball isn't in the game\n" }
    expect run_command("why game/stack ../stack").exit_code == 2
  })
}

test "watch --json prints JSON" with scenarios {
  with_game(() => {
    process = start_command("watch game/stack --json")
    expect process.wait_for_exit(1s) is none
    expect process.stdout().lines()
      == [`{"event":"ready","files":3,"layers":["base","season","patch"]}`]
    process.signal(:kill)
  })
}

test "a bad stack file exits with 2" with scenarios {
  with_game(() => {
    write_file("twice", "base\nbase\n")
    expect run_command("list twice") == CommandResult {
      exit_code: 2,
      stderr: "layerwatch: twice: line 2: base is already in the stack\n",
    }

    expect run_command("list absent")
      == CommandResult { exit_code: 2, stderr: "layerwatch: absent: no such file or folder\n" }
  })
}

test "a stack file that has two names for one folder exits with 2" with scenarios {
  command = each("watch game/stack", "list game/stack", "why game/stack kits/home")
  (order, message) = each(
    ("base\n./base\n", "line 2: ./base is already in the stack, as base"),
    ("# 2027\nbase\nseason\ncurrent/\n", "line 4: current is already in the stack, as season"),
  )
  with_game(() => {
    on_machine(() => file_details.make_symlink("season", "game/current"))
    write_file("game/stack", order)
    process = start_command(command)
    expect process.wait_for_exit(1s) == 2
    expect process.stdout() == ""
    expect process.stderr() == "layerwatch: game/stack: {message}\n"
  })
}

test "a reader that goes away ends the tool with 141" with scenarios {
  with_game(() => {
    process = start_command("list game/stack")
    process.close_output()
    expect process.wait_for_exit(1m) == 141
  })
}

test "list and ready leave out the names and paths that are ignored" with scenarios {
  files = [
    "base/raw/a", "base/ui/raw/a", "base/kits/a.psd", "base/kits/A.PSD", "base/kits/old/a.psd",
    "base/ui/lodé.bin", "base/lod10.bin",
  ]
  with_two_layers("ignore /raw\nignore kits/*.psd\nignore lod?.bin", files, () => {
    expect run_command("list stack").stdout.lines() == [
      "kits/A.PSD from base",
      "kits/home.png from season",
      "kits/old/a.psd from base",
      "lod10.bin from base",
      "ui/raw/a from base",
    ]

    process = start_command("watch stack")
    expect process.wait_for_exit(1s) is none
    expect process.stdout() == "ready 5 files from base < season\n"
    process.signal(:kill)
  })
}

test "the last line decides, and why names the outermost folder's pattern" with scenarios {
  files = ["base/game.log", "base/credits.log", "base/raw/credits.log"]
  with_two_layers("ignore raw/\nignore *.log\nkeep credits.log", files, () => {
    expect run_command("list stack").stdout == "credits.log from base\nkits/home.png from season\n"
    for path in ["raw/credits.log", "raw/x.log"] {
      expect run_command("why stack {path}")
        == CommandResult { stdout: "{path} isn't in the game\n{path} is ignored by raw/\n" }
    }

    write_file("stack", "base\nseason\nkeep credits.log\nignore raw/\nignore *.log")
    expect run_command("list stack").stdout == "kits/home.png from season\n"
  })
}

test "why quotes a pattern as it does a name" with scenarios {
  with_two_layers("ignore * copy", () => {
    expect run_command("why stack 'a copy'").stdout.lines()
      == [`"a copy" isn't in the game`, `"a copy" is ignored by "* copy"`]
  })
}

test "a marker isn't ignored, and an ignored link gets no warning" with scenarios {
  with_two_layers("ignore .*", ["base/old.png", "season/.wh.old.png", "season/.DS_Store"], () => {
    on_machine(() => file_details.make_symlink("kits", "season/.latest"))
    expect run_command("list stack") == CommandResult { stdout: "kits/home.png from season\n" }

    write_file("stack", "base\nseason\nignore .*/")
    expect run_command("list stack").exit_code == 1  // A link is no folder.
  })
}

test "an ignored folder that can't be read gets no warning, but a layer does" with scenarios {
  with_two_layers("ignore .git/\nignore base", ["season/.git/objects/a"], () => {
    on_machine(() => file_details.chmod("season/.git", each(0, 0o444)))
    expect run_command("list stack") == CommandResult { stdout: "kits/home.png from season\n" }
    main_host().edit_disk(disk => disk.denied = ["base"])
    expect run_command("list stack").stderr == "layerwatch: base: can't be read: access is denied\n"
  })
}

test "a broken pattern exits with 2" with scenarios {
  command = each("watch stack", "list stack", "why stack kits/home.png")
  (line, flaw) = each(
    ("ignore **/raw", "**"),
    ("ignore *.[oa]", "["),
    ("keep ../x", "an empty, . or .. name"),
    ("ignore a//b", "an empty, . or .. name"),
    ("ignore /", "an empty, . or .. name"),
  )
  with_two_layers(line, () => {
    stderr = "layerwatch: stack: line 3: a pattern can't have {flaw}\n"
    expect run_command(command) == CommandResult { exit_code: 2, stderr }
  })
}

test "why names a folder's marker for each version that it hides" with scenarios {
  with_two_layers("patch", ["patch/kits/.wh..wh..opq"], () => {
    stdout = "kits/home.png isn't in the game\n"
      + "season/kits/home.png is hidden by the marker patch/kits/.wh..wh..opq\n"
      + "base/kits/home.png is hidden by the marker patch/kits/.wh..wh..opq\n"
    expect run_command("why stack kits/home.png") == CommandResult { stdout }
  })
}

test "waits that make no sense exit with 2" with scenarios {
  (options, message) = each(
    ("--settle 2s --max-wait 1s", "--settle is longer than --max-wait"),
    ("--settle 0ms", "has to be at least 1ms"),
  )
  with_two_layers("", () => {
    result = run_command("watch stack {options}")
    expect result.exit_code == 2 and result.stdout == "" and result.stderr.contains(message)
  })
}
