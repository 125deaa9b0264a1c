// Reports go to standard output, and trouble goes to standard error.
import io

// Writes the lines at once, so that a reader gets them together and without delay.
pub fn print(lines: [Text]) {
  if not lines.is_empty() { io.write_stdout(lines.join("\n") + "\n") }
}

pub fn warn(message: Str) { io.print_error("layerwatch: {message}") }
