// Random frames, for the tests of several modules.
import random
import ./frame { BufferBytes, Frame, max_buffer_bytes, mib, stem_of }
import ./parse { parse }

// A pass as it's written. A name that ends in `.*` stands for the eye that's being written out.
data Draft { name: Text, reads: List<Text>, writes: List<Text> }

fn Draft.line(self, eye: Str) -> Text {
  reads = if @reads.is_empty() { "" } else { " reads {@reads.join(" ")}" }
  "pass {@name}{reads} writes {@writes.join(" ")}\n".replace(".*", eye)
}

// The ways that a pass can name a buffer, which it chooses among.
fn spelling(edit rng: random.Rng, buffer: Str, is_eye_pass: Bool) -> List<Text> {
  stem = buffer.strip_suffix(".*") else return [buffer]
  if rng.below(12) == 0 {
    return [stem + if rng.chance(0.5) { ".L" } else { ".R" }]
  }

  if is_eye_pass { [buffer] } else { [stem + ".L", stem + ".R"] }
}

// Has up to twice as many passes as `stages`. Most come in matching pairs, but there are also
// shared passes, useless ones, buffers with several writers, and slips that make the eyes differ.
// `overdraw` is the chance that a pass draws over an earlier one.
pub fn random_frame(seed: Int, stages: Int, overdraw: F64 = 0.3) -> Frame {
  parse(random_lines(seed, stages, overdraw).join(""))
}

// A random frame whose lines are out of order. So passes are listed before those that they need,
// the right eye may come first, and the eyes may draw in different orders. A few lose their twins.
pub fn scrambled_frame(seed: Int, stages: Int) -> Frame {
  var rng = random.new(seed), lines = random_lines(seed, stages, 0.9)
  for edit line in lines {
    if rng.below(25) == 0 { line = line.replace("pass p", "pass q") }
  }

  for _ in 0..stages {
    (a, b) = (rng.below(lines.size), rng.below(lines.size))
    lines.swap(a, b)

    // The swap is taken back if it makes a circle, or puts a reader between two writers.
    _ = parse(lines.join("")) catch _ { lines.swap(a, b) }
  }

  parse(lines.join(""))
}

// The frame with a size for each buffer. Many are equal or a byte apart, and a few twins differ.
pub fn with_sizes(take frame: Frame, seed: Int) -> Frame {
  var rng = random.new(seed), sizes = Map<Text, BufferBytes>()
  for edit buffer in frame.buffers {
    size = random_size(edit rng)
    buffer.bytes = if rng.below(15) == 0 {
      size
    } else {
      sizes.get_or_insert(stem_of(buffer.name), size)
    }
  }

  frame.has_sizes = true
  frame
}

// The passes that nothing reads from or draws over, and so could be named last.
pub fn possible_last_passes(frame: Frame) -> List<Int> {
  List.filled_by(frame.passes.size, pass => pass).filter(pass => frame.buffers.all(buffer => {
    not buffer.writers.has(pass) or (buffer.readers.is_empty() and buffer.writers.last() == pass)
  }))
}

fn random_size(edit rng: random.Rng) -> BufferBytes {
  match rng.below(30) {
    0 => max_buffer_bytes
    1..=3 => rng.between(1, 3)
    4..=12 => rng.between(1, 40 * mib)
    else => (mib << rng.below(5)) + rng.below(2)
  }
}

fn random_lines(seed: Int, stages: Int, overdraw: F64) -> List<Text> {
  var rng = random.new(seed), lines: List<Text> = ["input lens camera.L camera.R\n"]
  var buffers: List<Text> = ["lens", "camera.*"], unread = List<Text>()
  for stage in 0..stages {
    is_eye_pass = rng.chance(0.6)
    eye = if is_eye_pass { ".*" } else { "" }
    var draft = Draft { name: "p{stage}{eye}", reads: [], writes: [] }
    for buffer in rng.sample(buffers, min(rng.below(4), buffers.size)) {
      draft.reads.extend(spelling(edit rng, buffer, is_eye_pass))
      unread.retain(other => other != buffer)
    }

    if rng.chance(overdraw) and rng.choice(unread) is some(buffer) {
      draft.writes.extend(spelling(edit rng, buffer, is_eye_pass))
    }

    for n in 0..rng.between(1, 2) {
      buffer = "b{stage}_{n}"
        + if rng.chance(if is_eye_pass { 0.85 } else { 0.2 }) { ".*" } else { "" }
      draft.writes.extend(
        if is_eye_pass or not buffer.ends_with(".*") {
          [buffer]
        } else {
          [buffer.replace("*", "L"), buffer.replace("*", "R")]
        }
      )
      buffers.push(buffer)
      unread.push(buffer)
    }

    lines.push(draft.line(".L"))
    if not is_eye_pass { continue }
    if rng.below(12) == 0 { _ = draft.reads.pop() }
    lines.push(draft.line(".R"))
  }

  for at, buffer in unread {
    if at == unread.size - 1 or rng.chance(0.6) {
      lines.push("output {spelling(edit rng, buffer, false).join(" ")}\n")
    }
  }

  lines
}

// Every connection in the frame, as a pass's name, "reads" or "writes", and a buffer's name.
pub fn connections(frame: Frame) -> List<(Text, Text, Text)> {
  var all = List<(Text, Text, Text)>()
  for buffer in frame.buffers {
    for pass in buffer.writers { all.push((frame.passes[pass], "writes", buffer.name)) }
    for pass in buffer.readers { all.push((frame.passes[pass], "reads", buffer.name)) }
  }

  all
}
