// Finds the left-eye and right-eye chains that match, and pairs up their passes and buffers.
//
// A chain is all the eye passes and eye buffers that are connected without going through anything
// shared, together with their twins. It's folded whole or not at all.
import graph
import ./frame { Frame, eye_of, stem_of, twin_of }
import ./symmetry { is_symmetric, matches_exactly }

// A chain that stays apart: the stems of its passes, and the first difference between its eyes.
pub data Refusal { passes: List<Text>, reason: Text }

// Each pass and buffer has the position of the one that it's folded with, or else its own.
pub data Folding {
  pass_partners: List<Int>,
  buffer_partners: List<Int>,
  refusals: List<Refusal> = [],
}

table Access | verb: Str {
  reads      | "read"
  writes     | "write"
}

// Passes and buffers are numbered together as nodes, with the passes first.
data Node { name: Str, twin: Int? }
data Connection { pass: Int, access: Access, buffer: Int }
data Mismatch { node: Int, reason: Text }

pub fn fold_nothing(frame: Frame) -> Folding {
  claim matches_exactly(frame, result)
  claim every pass, partner in result.pass_partners { partner == pass }

  Folding {
    pass_partners: List.filled_by(frame.passes.size, pass => pass),
    buffer_partners: List.filled_by(frame.buffers.size, buffer => buffer),
  }
}

pub fn fold(frame: Frame) -> Folding {
  claim matches_exactly(frame, result)

  nodes = nodes_of(frame)
  connections = connections_of(frame)
  chains = chains_of(nodes, connections)
  var refusals = Map<Int, Refusal>()
  mismatches = missing_twins(nodes)
    + unmatched_connections(nodes, connections)
    + unmatched_buffers(frame, nodes)
  for mismatch in mismatches {
    _ = refusals.get_or_insert(chains[mismatch.node], Refusal {
      passes: [],
      reason: mismatch.reason,
    })
  }

  var folding = fold_nothing(frame)
  for id, node in nodes {
    if edit refusals.get(chains[id]) is some(refusal) {
      is_first_of_pair = node.twin is none or node.twin is some(twin) and id < twin
      if id < frame.passes.size and is_first_of_pair { refusal.passes.push(stem_of(node.name)) }
      continue
    }

    twin = node.twin else panic("a chain that lacks a twin is refused")
    if id < frame.passes.size {
      folding.pass_partners[id] = twin
    } else {
      folding.buffer_partners[id - frame.passes.size] = twin - frame.passes.size
    }
  }

  folding.refusals = refusals.values()
  if not is_symmetric(frame, folding) { panic("folded chains that don't match") }
  folding
}

fn nodes_of(frame: Frame) -> List<Node> {
  var pass_ids = Map<Text, Int>(), buffer_ids = Map<Text, Int>()
  for id, name in frame.passes { pass_ids[name] = id }
  for id, buffer in frame.buffers { buffer_ids[buffer.name] = frame.passes.size + id }

  var nodes = List<Node>()
  for name in frame.passes { nodes.push(Node { name, twin: pass_ids.get(twin_of(name)) }) }
  for buffer in frame.buffers {
    nodes.push(Node { name: buffer.name, twin: buffer_ids.get(twin_of(buffer.name)) })
  }

  nodes
}

fn connections_of(frame: Frame) -> List<Connection> {
  var connections = List<Connection>()
  for id, each_buffer in frame.buffers {
    buffer = frame.passes.size + id
    for pass in each_buffer.writers {
      connections.push(Connection { pass, access: :writes, buffer })
    }

    for pass in each_buffer.readers {
      connections.push(Connection { pass, access: :reads, buffer })
    }
  }

  connections
}

fn Node.has_eye(self) -> Bool { eye_of(@name) is not none }

// A number for each node, which the nodes of one chain share. A shared node has its own.
fn chains_of(nodes: [Node], connections: [Connection]) -> List<Size> {
  var chains = graph.UnionFind.new()
  for id, node in nodes {
    if node.twin is some(twin) { _ = chains.union(id, twin) }
  }

  for Connection { pass, buffer, .. } in connections {
    if nodes[pass].has_eye() and nodes[buffer].has_eye() { _ = chains.union(pass, buffer) }
  }

  chains.labels(nodes.size)
}

fn missing_twins(nodes: [Node]) -> List<Mismatch> {
  var found = List<Mismatch>()
  for id, node in nodes {
    if node.twin is none {
      found.push(Mismatch { node: id, reason: "{node.name} has no matching {twin_of(node.name)}" })
    }
  }

  found
}

fn unmatched_connections(nodes: [Node], connections: [Connection]) -> List<Mismatch> {
  known = Set.of(connections)
  var found = List<Mismatch>()
  for connection in connections {
    (pass, access, buffer) = (nodes[connection.pass], connection.access, nodes[connection.buffer])
    (some(twin_pass), some(twin_buffer)) = (pass.twin, buffer.twin) else continue
    node = if pass.has_eye() { connection.pass } else { connection.buffer }
    if pass.has_eye() and buffer.has_eye() and eye_of(pass.name) != eye_of(buffer.name) {
      found.push(Mismatch {
        node,
        reason: "{pass.name} {access.name} the other eye's {buffer.name}",
      })
    } else if not known.has(Connection { pass: twin_pass, access, buffer: twin_buffer }) {
      lack = "{twin_of(pass.name)} doesn't {access.verb} {twin_of(buffer.name)}"
      found.push(Mismatch { node, reason: "{pass.name} {access.name} {buffer.name}, but {lack}" })
    }
  }

  found
}

// Finds twins that differ in size or in their part in the frame, and folds that would change which
// pass draws over which.
fn unmatched_buffers(frame: Frame, nodes: [Node]) -> List<Mismatch> {
  var found = List<Mismatch>()
  for id, buffer in frame.buffers {
    node = frame.passes.size + id
    twin_node = nodes[node].twin else continue
    twin = frame.buffers[twin_node - frame.passes.size]
    if buffer.is_input and not twin.is_input {
      found.push(Mismatch { node, reason: "{buffer.name} is an input, but {twin.name} isn't" })
    } else if buffer.is_output and not twin.is_output {
      found.push(Mismatch { node, reason: "{buffer.name} is an output, but {twin.name} isn't" })
    } else if twin_node == node {
      found.append(overdrawn_twins(nodes, buffer.name, buffer.writers))
    } else if buffer.writers.filter_map(pass => nodes[pass].twin) != twin.writers {
      reason = "{buffer.name} and {twin.name} are drawn in different orders"
      found.push(Mismatch { node, reason })
    } else if buffer.bytes != twin.bytes {
      found.push(Mismatch { node, reason: "{buffer.name} and {twin.name} differ in size" })
    }
  }

  found
}

// If twins both write a shared buffer, the later one relies on the earlier, so they can't run at
// once.
fn overdrawn_twins(nodes: [Node], buffer: Str, writers: [Int]) -> List<Mismatch> {
  var found = List<Mismatch>(), earlier = Set<Int>()
  for writer in writers {
    if nodes[writer].twin is some(twin) and earlier.has(twin) {
      reason = "{nodes[writer].name} draws over {nodes[twin].name} in {buffer}"
      found.push(Mismatch { node: writer, reason })
    }

    earlier.add(writer)
  }

  found
}
