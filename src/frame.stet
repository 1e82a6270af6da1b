// One frame of a headset: its passes, and the image buffers that connect them.
import graph

pub type Eye = left | right

pub const mib = 1_048_576
pub const max_buffer_bytes = 64 * 1024 * mib

pub type BufferBytes = Int where 1 <= it <= max_buffer_bytes

// `writers` and `readers` are positions in the frame's passes. Writers are in the order they draw.
pub data Buffer {
  name: Text,
  writers: List<Int> = [],
  readers: List<Int> = [],
  is_input: Bool = false,   // It's there before the frame starts.
  is_output: Bool = false,  // It's still needed when the frame ends.
  // In a frame without sizes this is 1, so that adding up memory just counts the buffers.
  bytes: BufferBytes = 1,
}

pub data Frame {
  title: Text? = none,
  passes: List<Text> = [],
  buffers: List<Buffer> = [],
  has_sizes: Bool = false,
  last_pass: Int? = none,  // The position of the pass that has to take the final step.
}

// The eye that a pass or a buffer belongs to, or none if the eyes share it.
pub fn eye_of(name: Str) -> Eye? {
  if name.ends_with(".L") { :left } else if name.ends_with(".R") { :right } else { none }
}

// A name without its eye.
pub fn stem_of(name: Str) -> Str {
  name.strip_suffix(".L") else name.strip_suffix(".R") else name
}

// Whether one name ends in `.L`, the other ends in `.R`, and they're otherwise the same.
pub spec fn are_twins(a: [u8], b: [u8]) -> Bool {
  if a.size < 2 { return false }
  stem = a[..a.size - 2]
  (a == stem + ".L" and b == stem + ".R") or (a == stem + ".R" and b == stem + ".L")
}

// The same name for the other eye. A shared name is its own twin.
pub fn twin_of(name: Str) -> Text {
  claim if eye_of(name) is none { result == name } else { are_twins(name, result) }

  match eye_of(name) {
    some(:left) => "{stem_of(name)}.R"
    some(:right) => "{stem_of(name)}.L"
    none => name
  }
}

pub fn is_twin(name: Str, other: Str) -> Bool {
  claim if result { are_twins(name, other) }

  eye_of(name) is not none and other == twin_of(name)
}

pub fn Buffer.users(self) -> List<Int> { @writers + @readers }

// Whether every writer and reader is one of the frame's passes.
pub spec fn Frame.has_all_users(self) -> Bool {
  every buffer in @buffers {
    every pass in buffer.writers + buffer.readers { 0 <= pass < @passes.size }
  }
}

// Whether `pass` reads or draws over the buffer just as `writer` left it.
pub spec fn Buffer.hands_over(self, writer: Int, pass: Int) -> Bool {
  (@writers.last() == writer and @readers.has(pass))
    or any at in 1..@writers.size { @writers[at - 1] == writer and @writers[at] == pass }
}

spec fn Buffer.has_handovers_in(self, pairs: [(Int, Int)]) -> Bool {
  last_writer = @writers.last() else return true
  (every reader in @readers { pairs.has((reader, last_writer)) })
    and every at in 1..@writers.size { pairs.has((@writers[at], @writers[at - 1])) }
}

// Pairs of a pass and one that it needs, and so has to follow. A reader only names a buffer's last
// writer, since that needs the others. Both removing and ordering go by these.
pub fn Frame.dependencies(self) -> List<(Int, Int)> {
  claim every buffer in @buffers { buffer.has_handovers_in(result) }
  claim every pair in result {
    any buffer in @buffers { buffer.hands_over(pair.1, pair.0) }
  }

  var pairs = List<(Int, Int)>()
  for buffer in @buffers {
    for at in 1..buffer.writers.size { pairs.push((buffer.writers[at], buffer.writers[at - 1])) }
    if buffer.writers.last() is some(writer) {
      pairs.append(buffer.readers.map(reader => (reader, writer)))
    }
  }

  pairs
}

pub fn graph_of(node_count: Size, edges: [(Int, Int)]) -> graph.Graph {
  graph.Graph.from_edges(node_count, edges) else panic("every edge joins two of the nodes")
}

expect twin_of("depth.L") == "depth.R" and twin_of("depth.R") == "depth.L"
expect twin_of("depth") == "depth" and twin_of("depth.l") == "depth.l"
expect stem_of("a.R.L") == "a.R"
