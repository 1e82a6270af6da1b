// Removes the passes that contribute nothing to the frame's outputs.
import ./frame { Buffer, Frame, graph_of }

pub data Pruned { frame: Frame, removed_passes: List<Text>, removed_buffers: List<Text> }

// Whether what a buffer's writer draws is put to use, by the frame itself or by a kept pass that
// reads it or draws over it. `turn` is the writer's position among the buffer's.
spec fn is_used(buffer: Buffer, turn: Size, is_kept: [Bool]) -> Bool {
  buffer.is_output
    or (any reader in buffer.readers { is_kept.get(reader) == true })
    or any later in turn + 1..buffer.writers.size { is_kept.get(buffer.writers[later]) == true }
}

spec fn contributes(frame: Frame, pass: Int, is_kept: [Bool]) -> Bool {
  any buffer in frame.buffers {
    any turn, writer in buffer.writers { writer == pass and is_used(buffer, turn, is_kept) }
  }
}

// A flag for each pass, which is set if an output depends on it.
fn needed_passes(frame: Frame) -> List<Bool> {
  claim result.size == frame.passes.size
  claim every pass, is_needed in result { is_needed == contributes(frame, pass, result) }

  outputs = frame.buffers.filter(buffer => buffer.is_output)
  finishers = outputs.filter_map(buffer => buffer.writers.last())
  is_kept = reached(frame.passes.size, frame.dependencies(), finishers)
  prove every buffer in frame.buffers {
    every turn, writer in buffer.writers {
      if is_used(buffer, turn, is_kept) { is_kept.get(writer) == true }
    }
  } by {
    used_writers_are_kept(buffer, is_kept)
  }

  is_kept
}

// A flag for each node, which is set if the edges lead to it from one of `starts`. It's what
// `Graph.reached` gives, but that only claims its size.
fn reached(node_count: Size, edges: [(Int, Int)], starts: [Int]) -> List<Bool> {
  claim result.size == node_count
  claim every start in starts { result.get(start) == true }
  claim every edge in edges {
    if result.get(edge.0) == true { result.get(edge.1) == true }
  }

  claim every node, is_reached in result {
    if is_reached {
      starts.has(node) or any edge in edges { edge.1 == node and result.get(edge.0) == true }
    }
  }

  var marks = List.filled(node_count, false)

  // allow(slow-guard): it loops over the starts, once for each frame.
  _ = graph_of(node_count, edges).mark_reached(edit marks, starts, (_, _) => true)
  marks
}

// A buffer stays if any remaining pass uses it. Even one that nobody reads takes room while it's
// being written.
pub fn prune(frame: Frame) -> Pruned {
  var kept = Frame { title: frame.title }, new_ids = List<Int?>()
  var removed_passes = List<Text>(), removed_buffers = List<Text>()
  for pass, is_needed in needed_passes(frame) {
    if is_needed {
      new_ids.push(kept.passes.size)
      kept.passes.push(frame.passes[pass])
    } else {
      new_ids.push(none)
      removed_passes.push(frame.passes[pass])
    }
  }

  for buffer in frame.buffers {
    writers = buffer.writers.filter_map(pass => new_ids[pass])
    readers = buffer.readers.filter_map(pass => new_ids[pass])
    if writers.is_empty() and readers.is_empty() {
      removed_buffers.push(buffer.name)
    } else {
      kept.buffers.push(Buffer { ..buffer, writers, readers })
    }
  }

  Pruned { frame: kept, removed_passes, removed_buffers }
}

// Keeping just the writer that each use depends on directly keeps all those before it too.
proof fn used_writers_are_kept(buffer: Buffer, is_kept: [Bool]) {
  require every at in 1..buffer.writers.size {
    if is_kept.get(buffer.writers[at]) == true { is_kept.get(buffer.writers[at - 1]) == true }
  }

  require if buffer.writers.last() is some(last) {
    if buffer.is_output or any reader in buffer.readers { is_kept.get(reader) == true } {
      is_kept.get(last) == true
    }
  }

  claim every turn, writer in buffer.writers {
    if is_used(buffer, turn, is_kept) { is_kept.get(writer) == true }
  }
}
