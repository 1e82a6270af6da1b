// The passchart command: reads a frame's description, and prints or saves its chart.
import cli
import io
import system
import unicode
import ./chart
import ./parse
import ./plan
import ./wording

// Orders the drawing passes of a headset frame, and charts its image buffers beneath them.
data Options {
  file: cli.FileOrDash?,  // the frame's description; standard input if it's left out
  out: cli.FileOrDash?,   // save to this file instead of printing
  text: Bool,             // write the plan as text instead of SVG
  no_fold: Bool,          // keep the eyes apart, even where they match
  budget: plan.Budget?,   // exit with 3 if the tracks take more than N MiB
}

Options is cli.Cli { file as "FILE", out as "-o --out", budget as "--budget N" }

// Whether saving to `out` would replace the description, or a part of it. One that came by a pipe
// or by standard input has no name, so its files can only be told by what they hold.
fn would_overwrite(out: Path, source: Path?, description: [u8]) -> Bool {
  if source is some(from) and io.is_same_file(from, out) { return true }
  stat = io.stat(out) else return false
  if stat.kind != :file or not (0 < stat.size <= description.size) { return false }

  // This is meant to fail if the file can't be read. A save could still replace such a file, and
  // nothing would have shown that it isn't part of the description.
  held = io.read(out)
  description.contains(held) and unicode.trim(held.utf8_lossy()) != ""
}

// Returns the exit code, once the chart is printed or saved.
fn run(options: Options) -> u8 {
  source = options.file?.path()
  out = options.out?.path()
  bytes = io.reader_or_stdin(source).read_all()
  text = bytes.utf8() else fail parse.Mistake { line: none, message: "the description isn't UTF-8" }
  described = parse.parse(text)
  if out is some(to) and would_overwrite(to, source, bytes) {
    fail cli.invalid("passchart", "--out would overwrite the frame's description")
  }

  budget = options.budget
  if budget is not none and not described.has_sizes {
    fail cli.invalid("passchart", "--budget needs sizes, and this frame has no `size` line")
  }

  planned = plan.make(described, not options.no_fold)
  output = if options.text { wording.as_text(planned, budget) } else { chart.draw(planned, budget) }
  io.save_or_print(out, add => add(output))
  if budget is some(limit) and not planned.is_within(limit) { 3 } else { 0 }
}

fn report_mistake(mistake: parse.Mistake) -> u8 {
  place = if mistake.line is some(line) { "line {line}: " } else { "" }
  io.report(1, "passchart: {system.unquoted_line(place + mistake.message)}")
}

fn main() -> u8 {
  run(cli.read<Options>("passchart")) catch failure {
    match failure {
      cli.Error(e) => cli.report(e)
      parse.Mistake(mistake) => report_mistake(mistake)
      io.Error(e) => io.report(2, "passchart: {e}")
    }
  }
}
