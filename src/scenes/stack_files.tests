// Editing the stack file, and what happens when it's broken or half saved.
import file_details
import io
import tasks
import server/scenarios
import ./helpers/machine { fill, give_away, point_current_at, save, save_patterns, save_slowly }
import ./helpers/session { watch_three_layers, watch_two_layers }

test "layers are reordered, dropped and added by editing the stack file" with scenarios {
  watch_three_layers(session => {
    expect session.after(() => save("stack", "patch\nbase\nseason"))
      == "order patch < base < season\n"
    expect session.after(() => save("stack", "season\nbase"))
      == "order season < base\nremoved ball, was patch\n"
        + "uncovered kits/home from base, was season\nreload 2 files\n"
    expect session.after(() => save("patch/ball", "silver")) == ""
    expect session.after(() => save("stack", "season\nbase\npatch"))
      == "order season < base < patch\nadded ball from patch\nreload 1 file\n"
  })
}

test "a broken or missing stack file leaves the order as it was" with scenarios {
  watch_three_layers(session => {
    expect session.after(() => save("stack", "")) == ""
    expect session.after(() => save("patch/ball", "silver"))
      == "changed ball from patch\nreload 1 file\n"
    expect session.after(() => io.remove("stack")) == ""
    expect session.after(() => save("stack", "patch\nbase\nseason"))
      == "order patch < base < season\n"
    expect session.process.stderr().lines() == [
      "layerwatch: stack: it names no layers; keeping the last good order",
      "layerwatch: stack: no such file or folder; keeping the last good order",
    ]
  })
}

test "a broken pattern leaves the order and the patterns as they were" with scenarios {
  order = each("base\nseason", "season\nbase")
  watch_two_layers("ignore *.tmp", session => {
    save("stack", "{order}\nignore **/*.tmp")
    expect session.news() == ""
    save("season/a.tmp", "blue")
    expect session.news(3s) == ""
    expect session.process.stderr()
      == "layerwatch: stack: line 3: a pattern can't have **; keeping the last good order\n"
  })
}

test "a second name for a layer's folder leaves the order as it was" with scenarios {
  watch_three_layers(session => {
    expect session.after(() => save("stack", "base\nseason\npatch\n/here/base")) == ""
    expect session.after(() => save("base/kits/home", "blue"))
      == "warning base/kits/home is hidden by the file season/kits/home\n"
    expect session.process.stderr()
      == "layerwatch: stack: line 4: /here/base is already in the stack, as base; "
        + "keeping the last good order\n"
  })
}

test "two layers in use that become one folder are warned about once" with scenarios {
  watch_three_layers(session => {
    io.make_folders("empty")
    point_current_at("empty")
    save("stack", "base\nseason\npatch\ncurrent")
    expect session.news() == "order base < season < patch < current\n"

    point_current_at("season")
    expect session.news(3m) == "same kits/home from current, was season\n"
    save("stack", "# The order is the same.\nbase\nseason\npatch\ncurrent")
    save("patch/ball", "silver")
    expect session.news() == "changed ball from patch\nreload 1 file\n"
    expect session.process.stderr() == "layerwatch: season and current are now the same folder\n"

    save("stack", "season\nbase\npatch\ncurrent")
    expect session.news(5s) == ""
    save("stack", "base\npatch\ncurrent")
    expect session.news() == "order base < patch < current\n"
    expect session.process.stderr().lines() == [
      "layerwatch: season and current are now the same folder",
      "layerwatch: stack: line 4: current is already in the stack, as season; keeping the last good order",
    ]
  })
}

test "the last good patterns are used while two layers in use are one folder" with scenarios {
  watch_two_layers("current", session => {
    point_current_at("season")
    expect session.news() == "same kits/home.png from current, was season\n"
    save_patterns("current\nignore *.png")
    _ = tasks.sleep(100ms)
    save_patterns("current\nignore [")
    expect session.news() == "removed kits/home.png, was current, ignored by *.png\nreload 1 file\n"
  })
}

// Names for the stack file, and the folder that each leads to, or "" if there's none.
table Alias       | spelling: Str    | folder: Str {
  base            | "base"           | "base"
  dotted          | "./base"         | "base"
  absolute        | "/here//base/."  | "base"
  roundabout      | "season/../base" | "base"
  inner           | "base/kits"      | "base/kits"
  linked_inner    | "shelf"          | "base/kits"
  above_link      | "shelf/.."       | "base"
  season          | "season"         | "season"
  linked          | "current"        | "season"
  chained         | "latest"         | "season"
  missing         | "region"         | ""
  missing_dotted  | "./region"       | ""
  through_missing | "region/../base" | ""
  file            | "patch/ball"     | ""
  file_dotted     | "./patch/ball"   | ""
}

test "a stack file becomes the order unless it has a name or an existing folder twice" (
  orders: [[Alias; 3]; 8],
) with scenarios {
  watch_three_layers(session => {
    point_current_at("season")
    file_details.make_symlink("current", "latest")
    file_details.make_symlink("base/kits", "shelf")
    var in_use = ""
    for order in orders {
      spellings = order.map(alias => alias.spelling)
      folders =
        order.map(alias => if alias.folder == "" { "{alias.spelling}" } else { "{alias.folder}" })
      line = "order {spellings.join(" < ")}"
      save("stack", spellings.join("\n"))
      if Set.of(folders).size < folders.size or line == in_use {
        expect session.news(2s) == ""
      } else {
        expect session.news(2s).starts_with("{line}\n")
        in_use = line
      }
    }
  })
}

test "an order isn't reported if two of its names have become one folder by then" with scenarios {
  delay = 10ms * each(0..20)
  watch_three_layers(session => {
    save("stack", "season\ncurrent")
    _ = tasks.sleep(delay)
    point_current_at("season")
    expect session.news(5s) == ""
    save("base/kits/home", "blue")
    expect session.news() == "warning base/kits/home is hidden by the file season/kits/home\n"
  })
}

test "patterns go with an order that's refused before it's reported" with scenarios {
  delay = 50ms * each(0..4)
  watch_two_layers("", session => {
    save("stack", "season\ncurrent\nignore *.png")
    _ = tasks.sleep(delay)
    point_current_at("season")
    expect session.news(5s) == ""
  })
}

test "a refused order stays refused if its folder is deleted and copied back" with scenarios {
  watch_three_layers(session => {
    save("stack", "base\nseason\n./season")
    expect session.news() == ""
    io.remove_tree("season")
    _ = tasks.sleep(100ms)
    save("season/kits/home", "stripes")
    expect session.news(5s) == ""
  })
}

test "half of a stack file isn't taken for a shorter stack" with scenarios {
  watch_three_layers(session => {
    expect session.after(() => save_slowly("stack", "base\n", "season\npatch\n")) == ""
  })
}

test "half of a stack file isn't used if the stack file is a link" with scenarios {
  watch_three_layers(session => {
    _ = session.after(() => {
      io.rename("stack", "2027")
      file_details.make_symlink("2027", "stack")
    })

    expect session.after(() => save_slowly("2027", "base\n", "season\npatch\n")) == ""
  })
}

// The ways in which the name `stack` can lead to the file that's edited.
type Way = direct | link | chain_of_links | through_linked_folder

// Returns the path of the real file.
fn move_stack_file(way: Way) -> Path {
  if way is :direct { return "stack" }
  io.make_folders("stacks")
  io.rename("stack", "stacks/2027")
  file_details.make_symlink("2027", "stacks/latest")
  file_details.make_symlink("stacks", "shelf")
  target: Path = match way {
    :chain_of_links => "/here/stacks/latest"
    :through_linked_folder => "shelf/../shelf/2027"
    else => "stacks/2027"
  }

  file_details.make_symlink(target, "stack")
  "stacks/2027"
}

test "only a whole stack file is used, wherever it is and whoever owns it" with scenarios {
  way = each(Way.all)
  is_ours = each(true, false)
  order = "patch\nbase\nseason\n"
  cut = each(0, 3, 6, 11)
  watch_three_layers(session => {
    path = move_stack_file(way)
    if not is_ours { give_away(path) }
    expect session.news(7s) == ""
    save_slowly(path, order[..cut], order[cut..])
    expect session.news() == "order patch < base < season\n"

    // Nothing but Linux can know of so long a pause.
    if is_ours {
      file = io.open_to_write(path)
      fill(file, order[..cut])
      expect session.news(1m) == ""
    }
  })
}
