// The lines that people read.
import json
import printf
import ./changes { Change }
import ./problems { Problem }
import ./stack { Trouble }
import ./stacking { Cover }
import ./view { Batch }

// Quotes a name that has spaces or odd characters, so that it can't pass for another line's words.
fn quoted(name: Str) -> Text {
  is_plain = name.chars.all(c => c is not ' ' | '"' | '\\' and not c.is_unsafe_to_print())
  if is_plain { name } else { printf.replace_control_chars(json.quote(name)) }
}

fn in_layer(layer: Str, path: Str) -> Text {
  quoted(if path.is_empty() { layer } else { "{layer}/{path}" })
}

pub fn visible_file(path: Str, layer: Str) -> Text { "{quoted(path)} from {quoted(layer)}" }

pub fn hidden_file(path: Str, layer: Str, cover: Cover) -> Text {
  "{in_layer(layer, path)} is hidden by {cover_name(cover)}"
}

pub fn no_file(path: Str) -> Text { "{quoted(path)} isn't in the game" }

pub fn ignored_file(path: Str, pattern: Str) -> Text {
  "{quoted(path)} is ignored by {quoted(pattern)}"
}

fn cover_name(cover: Cover) -> Text { "the {cover.kind.name} {in_layer(cover.layer, cover.path)}" }

pub fn ready(visible_count: Int, order: [Text]) -> Text {
  "ready {visible_count.with_noun("file", "files")} from {stacked(order)}"
}

fn stacked(order: [Text]) -> Text { order.map(layer => quoted(layer)).join(" < ") }

pub fn batch(news: Batch) -> List<Text> {
  var lines = List<Text>()
  if news.new_order is some(order) { lines.push("order {stacked(order)}") }
  for (path, what) in news.changes { lines.push(change(path, what)) }
  for (path, warning) in news.hidden_edits {
    lines.push("warning {hidden_file(path, warning.layer, warning.cover)}")
  }

  reloads = news.reload_count()
  if reloads > 0 { lines.push("reload {reloads.with_noun("file", "files")}") }
  lines
}

fn change(path: Str, what: Change) -> Text {
  match what {
    :added(layer) => "added {visible_file(path, layer)}"
    :changed(layer, was) if layer == was => "changed {visible_file(path, layer)}"
    :changed(layer, was) => "changed {visible_file(path, layer)}, was {quoted(was)}"
    :uncovered(layer, none) => "uncovered {visible_file(path, layer)}"
    :uncovered(layer, some(was)) => "uncovered {visible_file(path, layer)}, was {quoted(was)}"
    :removed(was, none) => "removed {quoted(path)}, was {quoted(was)}"
    :removed(was, some(cover)) =>
      "removed {quoted(path)}, was {quoted(was)}, hidden by {cover_name(cover)}"
    :ignored(was, pattern) =>
      "removed {quoted(path)}, was {quoted(was)}, ignored by {quoted(pattern)}"
    :same(layer, was) => "same {visible_file(path, layer)}, was {quoted(was)}"
  }
}

const out_of_watches = "some folders are polled, since fs.inotify.max_user_watches is too low"

pub fn trouble(found: Trouble) -> Text {
  match found {
    :in_layer(layer, path, what) => problem(in_layer(layer, path), what)
    :order_kept(bad) => "{bad.message}; keeping the last good order"
    :same_folder(pair) => "{quoted(pair.lower)} and {quoted(pair.higher)} are now the same folder"
    :blind_spot(:full | :too_many) => out_of_watches
    :blind_spot(reason) => "a folder on the way to the layers can't be watched: {reason}"
  }
}

fn problem(place: Str, what: Problem) -> Text {
  match what {
    :missing_layer => "{place}: no such folder, so this layer is empty"
    :unreadable(reason) => "{place}: can't be read: {reason}"
    :not_regular => "{place}: left out, since it's a link or a special file"
    :being_written => "{place}: still being written, so its changes aren't reported yet"
    // This doesn't name the folder, so that thousands of them make one warning.
    :unwatched(:full | :too_many) => out_of_watches
    :unwatched(reason) => "{place}: can't be watched: {reason}"
  }
}

expect quoted("kits/é.png") == "kits/é.png"
expect quoted("a\nreload 1") == `"a\nreload 1"`
