// A frame as the search and the slides see it: what each pass has to follow, which buffers it uses,
// and which of those uses begin and end a buffer's lifetime.
//
// The tracks module works out lifetimes in its own way, on purpose, since its count checks theirs.
import graph
import ./frame { Frame, graph_of }

pub data Usage { bytes: Int, user_count: Int, is_input: Bool, is_output: Bool }

// Uses are counted from 1, in the order that the buffer's passes run.
pub fn Usage.begins_at(self, use: Int) -> Bool { use == 1 and not @is_input }

pub fn Usage.ends_at(self, use: Int) -> Bool { use == @user_count and not @is_output }

pub type Workload {
  pub readonly needs: graph.Graph,     // From each pass to those that it has to follow.
  pub readonly uses: List<List<Int>>,  // The buffers that each pass reads or writes.
  pub readonly buffers: List<Usage>,
}

pub fn Workload.new(frame: Frame) -> Workload {
  var uses = List.filled(frame.passes.size, List<Int>())
  for id, buffer in frame.buffers {
    for pass in buffer.users() { uses[pass].push(id) }
  }

  buffers = frame.buffers.map(buffer => {
    Usage {
      bytes: buffer.bytes,
      user_count: buffer.users().size,
      is_input: buffer.is_input,
      is_output: buffer.is_output,
    }
  })

  needs = graph_of(frame.passes.size, frame.dependencies() + waits_of_last_pass(frame))
  Workload { needs, uses, buffers }
}

// The pass that's named last is ordered as if it needed each of the others.
fn waits_of_last_pass(frame: Frame) -> List<(Int, Int)> {
  last = frame.last_pass else return []
  List.filled_by(frame.passes.size, pass => (last, pass)).filter(pair => pair.1 != last)
}

// The same work, in a frame that runs from its end to its start.
pub fn Workload.reversed(self) -> Workload {
  buffers = @buffers.map(buffer => {
    Usage { ..buffer, is_input: buffer.is_output, is_output: buffer.is_input }
  })

  Workload { needs: @needs.reversed(), uses: @uses, buffers }
}

// What's alive before the first pass.
pub fn Workload.input_bytes(self) -> Int {
  @buffers.filter(buffer => buffer.is_input).sum(buffer => buffer.bytes)
}

// What's alive after the final pass.
pub fn Workload.output_bytes(self) -> Int {
  @buffers.filter(buffer => buffer.is_output).sum(buffer => buffer.bytes)
}

// No order has a lower peak than this, since a pass's buffers are all alive together, and so are
// the inputs, and so are the outputs.
pub fn Workload.lower_bound(self) -> Int {
  pass_bytes = @uses.map(used => used.sum(id => @buffers[id].bytes))
  widest_pass = pass_bytes.max() else panic("a frame has a pass")
  max(widest_pass, max(@input_bytes(), @output_bytes()))
}

// Nor is any peak lower than this, since the first step has all the inputs and a pass's other
// buffers.
pub fn Workload.first_step_bound(self) -> Int {
  others =
    @uses.map(used => used.filter(id => not @buffers[id].is_input).sum(id => @buffers[id].bytes))
  @input_bytes() + (others.min() else panic("a frame has a pass"))
}
