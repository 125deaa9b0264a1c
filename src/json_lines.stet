// The lines that programs read: one JSON object for each line that src/wording has.
import json { Writer }
import ./changes { Change }
import ./stacking { Cover }
import ./view { Batch }

fn event(name: Str) -> Writer { json.object().put("event", name) }

pub fn ready(visible_count: Int, order: List<Text>) -> Text {
  event("ready").put("files", visible_count).put("layers", order).finish()
}

pub fn batch(news: Batch) -> List<Text> {
  var lines = List<Text>()
  if news.new_order is some(order) { lines.push(event("order").put("layers", order).finish()) }
  for (path, what) in news.changes { lines.push(change(path, what)) }
  for (path, warning) in news.hidden_edits {
    lines.push(file_event("warning", path, warning.layer, cover: warning.cover))
  }

  reloads = news.reload_count()
  if reloads > 0 { lines.push(event("reload").put("files", reloads).finish()) }
  lines
}

fn change(path: Str, what: Change) -> Text {
  match what {
    :added(layer) => file_event("added", path, layer)
    :changed(layer, was) => file_event("changed", path, layer, was)
    :uncovered(layer, was) => file_event("uncovered", path, layer, was)
    :removed(was, cover) => file_event("removed", path, none, was, cover)
    :ignored(was, pattern) =>
      event("removed").put("path", path).put("was", was).put("ignored_by", pattern).finish()
    :same(layer, was) => file_event("same", path, layer, was)
  }
}

fn file_event(name: Str, path: Str, layer: Text?, was: Text? = none, cover: Cover? = none) -> Text {
  var object = event(name).put("path", path)
  if layer is some(current) { object = object.put("layer", current) }
  if was is some(former) { object = object.put("was", former) }
  if cover is some(by) {
    hidden_by = json.object().put("kind", by.kind.name).put("layer", by.layer).put("path", by.path)
    object = object.object("hidden_by", hidden_by)
  }

  object.finish()
}
