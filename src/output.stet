// Reports go to standard output, and trouble goes to standard error.
import io
import ./json_lines
import ./view { Batch, View }
import ./wording

pub type Format = words | json

pub fn Format.print_ready(self, view: View) {
  print([
    match self {
      :words => wording.ready(view.visible_count(), view.plan.order)
      :json => json_lines.ready(view.visible_count(), view.plan.order)
    },
  ])
}

pub fn Format.print_batch(self, news: Batch) {
  print(match self {
    :words => wording.batch(news)
    :json => json_lines.batch(news)
  })
}

// Writes the lines at once, so that a reader gets them together and without delay.
pub fn print(lines: [Text]) {
  if not lines.is_empty() { io.write_stdout(lines.join("\n") + "\n") }
}

pub fn warn(message: Str) { io.print_error("layerwatch: {message}") }
