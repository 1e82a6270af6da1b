import ./parse { parse }

// Swaps the partners of each two names that are joined by a `+`, such as "a.L+a.R x.L+x.R".
fn partners_for(names: [Text], pairs: Str) -> List<Int> {
  var partners = List.filled_by(names.size, id => id)
  for pair in pairs.words() {
    (one, some(other)) = pair.cut('+') else panic("a pair has two names")
    if names.find(one) is some(a) and names.find(other) is some(b) { partners.swap(a, b) }
  }

  partners
}

fn may_fold(description: Str, pairs: Str) -> Bool {
  frame = parse(description)
  is_symmetric(frame, Folding {
    pass_partners: partners_for(frame.passes, pairs),
    buffer_partners: partners_for(frame.buffers.map(buffer => buffer.name), pairs),
  })
}

test "only twins may be partners, however alike others are" {
  passes = "pass a.L\npass a.R\npass b.L\npass b\npass c writes x\noutput x"
  expect may_fold(passes, "a.L+a.R")
  expect not may_fold(passes, each("a.R+b.L", "b.L+b"))
  buffers = "pass a writes x.L x.R y.R y z\noutput x.L x.R y.R y z"
  expect may_fold(buffers, "x.L+x.R")
  expect not may_fold(buffers, each("x.L+y.R", "y+z"))
}

test "everything has a partner, and is its partner's partner" {
  expect has_only_twins(["a.L", "a.R"], [1, 0])
  expect not has_only_twins(["a.L", "a.R"], each([1, 1], [0, 2], [-1, 1]))
  expect not has_only_twins(["a.L", "a.R"], [0])
}

test "folded buffers have to be drawn in the same order" {
  left = "output x.L x.R\npass a.L writes x.L\npass b.L writes x.L\n"
  pairs = "a.L+a.R b.L+b.R x.L+x.R"
  expect may_fold(left + "pass a.R writes x.R\npass b.R writes x.R", pairs)
  expect not may_fold(left + "pass b.R writes x.R\npass a.R writes x.R", pairs)
}

test "partners can't draw into one buffer" {
  expect not may_fold("pass a.R writes x\npass a.L writes x\npass b writes x\noutput x", "a.L+a.R")
  expect not may_fold("pass a.L writes x\npass b writes x\npass a.R writes x\noutput x", "a.L+a.R")
}

test "a chain can't be folded in part, or across the eyes" {
  one_camera = "input c.L\npass a.L reads c.L writes x\npass a.R reads c.L writes x\noutput x"
  expect not may_fold(one_camera, "a.L+a.R")
  expect not may_fold("pass a.L writes x.L x.R\noutput x.L x.R", "x.L+x.R")
  crossed = "pass a.L writes x.R\npass a.R writes x.L\noutput x.L x.R"
  expect not may_fold(crossed, "a.L+a.R x.L+x.R")
}

test "an input can't be folded with a buffer that isn't one" {
  frame = parse("input c.L c.R\npass a reads c.L c.R writes x\noutput x")
  folding = Folding { pass_partners: [0], buffer_partners: [1, 0, 2] }
  var changed = copy frame
  changed.buffers[1].is_input = false
  expect is_symmetric(frame, folding) and not is_symmetric(changed, folding)
}
