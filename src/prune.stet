// Removes the passes that contribute nothing to the frame's outputs.
import ./frame { Buffer, Frame, graph_of }

pub data Pruned { frame: Frame, removed_passes: List<Text>, removed_buffers: List<Text> }

// Whether what a buffer's writer draws is put to use, by the frame itself or by a kept pass that
// reads it or draws over it. `turn` is the writer's position among the buffer's.
spec fn is_used(buffer: Buffer, turn: Size, is_kept: [Bool]) -> Bool {
  buffer.is_output
    or (any reader in buffer.readers { is_kept.get(reader) == true })
    or any later in turn + 1..buffer.writers.size { is_kept.get(buffer.writers[later]) == true }
}

spec fn contributes(frame: Frame, pass: Int, is_kept: [Bool]) -> Bool {
  any buffer in frame.buffers {
    any turn, writer in buffer.writers { writer == pass and is_used(buffer, turn, is_kept) }
  }
}

// A flag for each pass, which is set if it writes an output, or something that a needed pass reads.
fn needed_passes(frame: Frame) -> List<Bool> {
  claim result.size == frame.passes.size
  claim every pass, is_needed in result { is_needed == contributes(frame, pass, result) }

  // The graph's nodes are the passes and then the buffers, and each points to what it's made from.
  var edges = List<(Int, Int)>(), outputs = List<Int>()
  for id, buffer in frame.buffers {
    node = frame.passes.size + id
    for reader in buffer.readers { edges.push((reader, node)) }
    for writer in buffer.writers { edges.push((node, writer)) }
    if buffer.is_output { outputs.push(node) }
  }

  sources = graph_of(frame.passes.size + frame.buffers.size, edges)

  // allow(slow-guard): it loops over the outputs, once for each frame.
  copy sources.reached(outputs)[..frame.passes.size]
}

// A buffer stays if any remaining pass uses it. Even one that nobody reads takes room while it's
// being written.
pub fn prune(frame: Frame) -> Pruned {
  var kept = Frame { title: frame.title }, new_ids = List<Int?>()
  var removed_passes = List<Text>(), removed_buffers = List<Text>()
  for pass, is_needed in needed_passes(frame) {
    if is_needed {
      new_ids.push(kept.passes.size)
      kept.passes.push(frame.passes[pass])
    } else {
      new_ids.push(none)
      removed_passes.push(frame.passes[pass])
    }
  }

  for buffer in frame.buffers {
    writers = buffer.writers.filter_map(pass => new_ids[pass])
    readers = buffer.readers.filter_map(pass => new_ids[pass])
    if writers.is_empty() and readers.is_empty() {
      removed_buffers.push(buffer.name)
    } else {
      kept.buffers.push(Buffer { ..buffer, writers, readers })
    }
  }

  Pruned { frame: kept, removed_passes, removed_buffers }
}
