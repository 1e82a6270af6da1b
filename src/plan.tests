import ./helpers { random_frame }
import ./parse { parse }

const stereo = """
  pass warp reads ldr.L ldr.R writes panel
  pass light.L writes hdr.L
  pass light.R writes hdr.R
  pass tone.L reads hdr.L writes ldr.L
  pass tone.R reads hdr.R writes ldr.R
  pass debug reads hdr.L writes view
  output panel
  """

fn Plan.sequence(self) -> List<Text> {
  @columns.map(passes => passes.map(pass => @frame.passes[pass]).join("+"))
}

test "folded buffers take one track, and count twice" {
  plan = make(parse(stereo), true)
  expect plan.removed_passes == ["debug"]
  expect plan.sequence() == ["light.L+light.R", "tone.L+tone.R", "warp"]
  expect plan.alive == [2, 4, 3] and plan.crowded_step == 1
  expect plan.track_count() == 2
}

test "without folding, one eye is finished before the other begins" {
  plan = make(parse(stereo), false)
  expect plan.sequence() == ["light.L", "tone.L", "light.R", "tone.R", "warp"]
  expect plan.alive == [1, 2, 2, 3, 3] and plan.crowded_step == 3
}

test "the run-time check only lets a pass's two eyes draw into a buffer at once" {
  frame = parse("pass clear writes x\npass a.L writes x\npass a.R writes x\noutput x")
  buffer = frame.buffers[0]
  expect make(frame, true).steps == [0, 1, 1] and make(frame, false).steps == [0, 1, 2]
  expect not is_drawn_in_order(buffer, frame.passes, each([1, 0, 0], [0, 0, 1], [0, 2, 1]))
}

test "each pass runs once, and writers keep their order" (seed: u32, should_fold: Bool) {
  plan = make(random_frame(seed, 8), should_fold)
  expect plan.columns.flat_map(passes => passes).sorted()
    == List.filled_by(plan.frame.passes.size, pass => pass)
  for step, passes in plan.columns { expect passes.all(pass => plan.steps[pass] == step) }
  for buffer in plan.frame.buffers {
    expect buffer.writers.map(pass => plan.steps[pass]).is_sorted()
  }
}

test "no buffer is overwritten on its track while it's needed" (seed: u32, should_fold: Bool) {
  plan = make(random_frame(seed, 8), should_fold)
  buffers = plan.frame.buffers
  expect plan.bars.flat_map(bar => bar.buffers).sorted() == List.filled_by(buffers.size, id => id)

  // Plays the frame, keeping the bar that each track holds.
  var held = Map<Int, Bar>()
  for bar in plan.bars {
    if bar.buffers.any(id => buffers[id].is_input) { held[bar.track] = bar }
  }

  for passes in plan.columns {
    for bar in plan.bars {
      if bar.buffers.any(id => buffers[id].writers.any(pass => passes.has(pass))) {
        is_first = bar.buffers.all(id => passes.has(buffers[id].writers[0]))
        if is_first { held[bar.track] = bar }
      }
    }

    for bar in plan.bars {
      if bar.buffers.any(id => buffers[id].users().any(pass => passes.has(pass))) {
        expect held.get(bar.track) == bar
      }
    }
  }

  for bar in plan.bars {
    if bar.buffers.any(id => buffers[id].is_output) { expect held.get(bar.track) == bar }
  }
}

test "each pass and output gets the picture that it would with nothing removed" (
  seed: u32,
  should_fold: Bool,
) {
  described = random_frame(seed, 8, overdraw: each(0.3, 0.9))
  plan = make(described, should_fold)
  sequence = plan.columns.flat_map(passes => passes).map(pass => {
    described.passes.find(plan.frame.passes[pass]) else panic("a pass that wasn't described")
  })

  // Plays the plan on each buffer, whose picture is the passes that have drawn into it so far.
  for buffer in described.buffers {
    var picture = List<Int>()
    for pass in sequence {
      if buffer.readers.has(pass) { expect picture == buffer.writers }
      if buffer.writers.has(pass) {
        expect picture == buffer.writers.filter(writer => writer < pass)
        picture.push(pass)
      }
    }

    if buffer.is_output { expect picture == buffer.writers }
  }
}
