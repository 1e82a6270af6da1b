import ./helpers { connections, random_frame }
import ./parse { parse }

test "a chain that leads nowhere goes, with the buffers that only it used" {
  pruned = prune(parse("""
    input lens spare
    pass scene reads lens writes color motion
    pass blur reads motion spare writes blurred
    pass debug reads blurred writes view
    pass idle
    output color
    """))
  expect pruned.removed_passes == ["blur", "debug", "idle"]
  expect pruned.removed_buffers == ["spare", "blurred", "view"]
  expect pruned.frame
    == parse("input lens\npass scene reads lens writes color motion\noutput color")
}

test "every writer before a kept one stays, even of an unread buffer" {
  pruned = prune(parse("""
    pass clear writes stencil
    pass sky writes color
    pass world writes color stencil
    output color
    """))
  expect pruned.frame.passes == ["clear", "sky", "world"]
}

test "keeps just the passes that lead to an output, with all their connections" (seed: u32) {
  frame = random_frame(seed, 10, overdraw: each(0.3, 0.9))
  all = connections(frame)
  var wanted = Set.of(frame.buffers.filter(buffer => buffer.is_output).map(buffer => buffer.name))
  var needed = Set<Text>()
  for _ in frame.passes {
    for (pass, access, buffer) in all {
      if access == "writes" and wanted.has(buffer) { needed.add(pass) }
      if access == "reads" and needed.has(pass) { wanted.add(buffer) }
    }

    for buffer in frame.buffers {
      writers = buffer.writers.map(pass => frame.passes[pass])
      for at, writer in writers {
        if needed.has(writer) { needed.extend(writers[..at]) }
      }
    }
  }

  pruned = prune(frame)
  expect pruned.frame.passes == frame.passes.filter(pass => needed.has(pass))
  expect pruned.removed_passes == frame.passes.filter(pass => not needed.has(pass))
  expect connections(pruned.frame) == all.filter(connection => needed.has(connection.0))
}

test "what stays keeps its size" {
  kept = "pass scene writes color\noutput color\nsize 8 color\n"
  expect prune(parse("size 4 view\npass debug reads color writes view\n" + kept)).frame
    == parse(kept)
}
