// Removes the passes that contribute nothing to the frame's outputs.
import ./frame { Buffer, Frame, graph_of }

pub data Pruned {
  frame: Frame,
  is_kept: List<Bool>,  // For each of the passes that were described.
  removed_passes: List<Text>,
  removed_buffers: List<Text>,
}

// Whether what a buffer's writer draws is put to use, by the frame itself or by a kept pass that
// reads it or draws over it. `turn` is the writer's position among the buffer's.
pub spec fn is_used(buffer: Buffer, turn: Size, is_kept: [Bool]) -> Bool {
  buffer.is_output
    or (any reader in buffer.readers { is_kept.get(reader) == true })
    or any later in turn + 1..buffer.writers.size { is_kept.get(buffer.writers[later]) == true }
}

pub spec fn contributes(frame: Frame, pass: Int, is_kept: [Bool]) -> Bool {
  any buffer in frame.buffers {
    any turn, writer in buffer.writers { writer == pass and is_used(buffer, turn, is_kept) }
  }
}

pub spec fn keeps_what_contributes(frame: Frame, is_kept: [Bool]) -> Bool {
  is_kept.size == frame.passes.size
    and every pass, is_needed in is_kept { is_needed == contributes(frame, pass, is_kept) }
}

// A pass's number once the others are removed, or none if it's removed itself.
pub spec fn new_id(pass: Int, is_kept: [Bool]) -> Int? {
  if is_kept.get(pass) == true { is_kept[..pass].count_of(true) } else { none }
}

pub spec fn has_kept_user(buffer: Buffer, is_kept: [Bool]) -> Bool {
  any pass in buffer.writers + buffer.readers { is_kept.get(pass) == true }
}

// Whether `kept` is `buffer` with all its connections to kept passes, in order, and no others.
pub spec fn is_trimmed(kept: Buffer, buffer: Buffer, is_kept: [Bool]) -> Bool {
  kept.name == buffer.name
    and kept.is_input == buffer.is_input
    and kept.is_output == buffer.is_output
    and kept.bytes == buffer.bytes
    and kept.writers == buffer.writers.filter_map(pass => new_id(pass, is_kept))
    and kept.readers == buffer.readers.filter_map(pass => new_id(pass, is_kept))
}

// Whether `kept` has just the kept passes of `frame` and the buffers that they use, in order.
pub spec fn is_remainder(kept: Frame, frame: Frame, is_kept: [Bool]) -> Bool {
  used = frame.buffers.filter(buffer => has_kept_user(buffer, is_kept))
  kept.title == frame.title
    and kept.has_sizes == frame.has_sizes
    and kept.last_pass == (if frame.last_pass is some(last) { new_id(last, is_kept) } else { none })
    and kept.passes.size == is_kept.count_of(true)
    and (every pass, name in frame.passes {
      if new_id(pass, is_kept) is some(id) { kept.passes.get(id) == name }
    })
    and kept.buffers.size == used.size
    and every at, buffer in used { is_trimmed(kept.buffers[at], buffer, is_kept) }
}

pub spec fn unkept_passes(frame: Frame, is_kept: [Bool]) -> List<Text> {
  range_list(0, frame.passes.size)
    .filter(pass => is_kept.get(pass) != true)
    .map(pass => frame.passes[pass])
}

pub spec fn unused_buffers(frame: Frame, is_kept: [Bool]) -> List<Text> {
  frame.buffers.filter(buffer => not has_kept_user(buffer, is_kept)).map(buffer => buffer.name)
}

// A flag for each pass, which is set if an output depends on it.
pub fn needed_passes(frame: Frame) -> List<Bool> {
  claim keeps_what_contributes(frame, result)

  outputs = frame.buffers.filter(buffer => buffer.is_output)
  finishers = outputs.filter_map(buffer => buffer.writers.last())
  is_kept = reached(frame.passes.size, frame.dependencies(), finishers)
  prove every buffer in frame.buffers {
    every turn, writer in buffer.writers {
      if is_used(buffer, turn, is_kept) { is_kept.get(writer) == true }
    }
  } by {
    used_writers_are_kept(buffer, is_kept)
  }

  is_kept
}

// A flag for each node, which is set if the edges lead to it from one of `starts`. It's what
// `Graph.reached` gives, but that only claims its size.
fn reached(node_count: Size, edges: [(Int, Int)], starts: [Int]) -> List<Bool> {
  claim result.size == node_count
  claim every start in starts { result.get(start) == true }
  claim every edge in edges {
    if result.get(edge.0) == true { result.get(edge.1) == true }
  }

  claim every node, is_reached in result {
    if is_reached {
      starts.has(node) or any edge in edges { edge.1 == node and result.get(edge.0) == true }
    }
  }

  var marks = List.filled(node_count, false)

  // allow(slow-guard): it loops over the starts, once for each frame.
  _ = graph_of(node_count, edges).mark_reached(edit marks, starts, (_, _) => true)
  marks
}

// A buffer stays if any remaining pass uses it. Even one that nobody reads takes room while it's
// being written.
pub fn prune(frame: Frame) -> Pruned {
  claim keeps_what_contributes(frame, result.is_kept)
  claim is_remainder(result.frame, frame, result.is_kept)
  claim frame.has_all_users()
  claim result.removed_passes == unkept_passes(frame, result.is_kept)
  claim result.removed_buffers == unused_buffers(frame, result.is_kept)

  is_kept = needed_passes(frame)
  var kept = Frame { title: frame.title, has_sizes: frame.has_sizes }, new_ids = List<Int?>()
  var removed_passes = List<Text>(), removed_buffers = List<Text>()
  for pass, is_needed in is_kept {
    invariant kept.passes.size == is_kept[..pass].count_of(true) and new_ids.size == pass
    invariant every done, id in new_ids { id == new_id(done, is_kept) }
    invariant every done in 0..pass {
      if new_id(done, is_kept) is some(id) { kept.passes.get(id) == frame.passes[done] }
    }

    if is_needed {
      new_ids.push(kept.passes.size)
      kept.passes.push(frame.passes[pass])
    } else {
      new_ids.push(none)
      removed_passes.push(frame.passes[pass])
    }
  }

  for id, buffer in frame.buffers {
    invariant kept.buffers.size
      == frame.buffers[..id].filter(done => has_kept_user(done, is_kept)).size
    invariant every at, used in frame.buffers[..id].filter(done => has_kept_user(done, is_kept)) {
      is_trimmed(kept.buffers[at], used, is_kept)
    }

    if trim(buffer, new_ids, proof_only(is_kept)) is some(trimmed) {
      kept.buffers.push(trimmed)
    } else {
      removed_buffers.push(buffer.name)
    }
  }

  if frame.last_pass is some(last) { kept.last_pass = new_ids[last] }
  Pruned { frame: kept, is_kept, removed_passes, removed_buffers }
}

fn trim(buffer: Buffer, new_ids: [Int?], is_kept: ProofOnly<List<Bool>>) -> Buffer? {
  proved require new_ids.size == is_kept.size
    and every pass, id in new_ids { id == new_id(pass, is_kept) }
  claim (result is not none) == has_kept_user(buffer, is_kept)
  claim if result is some(kept) { is_trimmed(kept, buffer, is_kept) }
  claim every pass in buffer.writers + buffer.readers { 0 <= pass < new_ids.size }

  writers = buffer.writers.filter_map(pass => new_ids[pass])
  readers = buffer.readers.filter_map(pass => new_ids[pass])
  if writers.is_empty() and readers.is_empty() { return none }
  Buffer { ..buffer, writers, readers }
}

// Keeping just the writer that each use depends on directly keeps all those before it too.
proof fn used_writers_are_kept(buffer: Buffer, is_kept: [Bool]) {
  require every at in 1..buffer.writers.size {
    if is_kept.get(buffer.writers[at]) == true { is_kept.get(buffer.writers[at - 1]) == true }
  }

  require if buffer.writers.last() is some(last) {
    if buffer.is_output or any reader in buffer.readers { is_kept.get(reader) == true } {
      is_kept.get(last) == true
    }
  }

  claim every turn, writer in buffer.writers {
    if is_used(buffer, turn, is_kept) { is_kept.get(writer) == true }
  }
}
