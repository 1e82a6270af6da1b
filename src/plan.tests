import ./helpers { possible_last_passes, random_frame, scrambled_frame, with_sizes }
import ./parse { parse }
import ./wording

const stereo = """
  pass warp reads ldr.L ldr.R writes panel
  pass light.L writes hdr.L
  pass light.R writes hdr.R
  pass tone.L reads hdr.L writes ldr.L
  pass tone.R reads hdr.R writes ldr.R
  pass debug reads hdr.L writes view
  output panel
  """

fn Plan.sequence(self) -> List<Text> {
  @columns.map(passes => passes.map(pass => @frame.passes[pass]).join("+"))
}

test "folded buffers take one track, and count twice" {
  plan = make(parse(stereo), true)
  expect plan.removed_passes == ["debug"]
  expect plan.sequence() == ["light.L+light.R", "tone.L+tone.R", "warp"]
  expect plan.alive == [2, 4, 3] and plan.crowded_step == 1
  expect plan.track_count() == 2
}

test "without folding, one eye is finished before the other begins" {
  plan = make(parse(stereo), false)
  expect plan.sequence() == ["light.L", "tone.L", "light.R", "tone.R", "warp"]
  expect plan.alive == [1, 2, 2, 3, 3] and plan.crowded_step == 3
}

test "the run-time check lets no two passes draw into a buffer at once, or out of order" {
  frame = parse("pass clear writes x\npass a.L writes x\npass a.R writes x\noutput x")
  buffer = frame.buffers[0]
  expect make(frame, each(true, false)).steps == [0, 1, 2]
  expect not is_drawn_in_order(buffer, each([0, 1, 1], [1, 0, 0], [0, 0, 1], [0, 2, 1]))
}

test "each pass runs once, and writers keep their order" (seed: u32, should_fold: Bool) {
  plan = make(random_frame(seed, 8), should_fold)
  expect plan.columns.flat_map(passes => passes).sorted()
    == List.filled_by(plan.frame.passes.size, pass => pass)
  for step, passes in plan.columns { expect passes.all(pass => plan.steps[pass] == step) }
  for buffer in plan.frame.buffers {
    steps = buffer.writers.map(pass => plan.steps[pass])
    expect steps.is_sorted() and Set.of(steps).size == steps.size
  }
}

test "no buffer is overwritten on its track while it's needed" (seed: u32, should_fold: Bool) {
  plan = make(random_frame(seed, 8), should_fold)
  buffers = plan.frame.buffers
  expect plan.bars.flat_map(bar => bar.buffers).sorted() == List.filled_by(buffers.size, id => id)

  // Plays the frame, keeping the bar that each track holds.
  var held = Map<Int, Bar>()
  for bar in plan.bars {
    if bar.buffers.any(id => buffers[id].is_input) { held[bar.track] = bar }
  }

  for passes in plan.columns {
    for bar in plan.bars {
      if bar.buffers.any(id => buffers[id].writers.any(pass => passes.has(pass))) {
        is_first = bar.buffers.all(id => passes.has(buffers[id].writers[0]))
        if is_first { held[bar.track] = bar }
      }
    }

    for bar in plan.bars {
      if bar.buffers.any(id => buffers[id].users().any(pass => passes.has(pass))) {
        expect held.get(bar.track) == bar
      }
    }
  }

  for bar in plan.bars {
    if bar.buffers.any(id => buffers[id].is_output) { expect held.get(bar.track) == bar }
  }
}

test "each pass and output gets the picture that it would with nothing removed" (
  seed: u32,
  should_fold: Bool,
) {
  described = match each(0..3) {
    0 => random_frame(seed, 8)
    1 => random_frame(seed, 8, overdraw: 0.9)
    else => scrambled_frame(seed, 8)
  }

  plan = make(described, should_fold)
  sequence = plan.columns.flat_map(passes => passes).map(pass => {
    described.passes.find(plan.frame.passes[pass]) else panic("a pass that wasn't described")
  })

  // Plays the plan on each buffer, whose picture is the passes that have drawn into it so far.
  for buffer in described.buffers {
    var picture = List<Int>()
    for pass in sequence {
      if buffer.readers.has(pass) { expect picture == buffer.writers }
      if buffer.writers.has(pass) {
        expect picture == buffer.writers.filter(writer => writer < pass)
        picture.push(pass)
      }
    }

    if buffer.is_output { expect picture == buffer.writers }
  }
}

// A set of steps, with a bit for each.
fn bits_of(ids: [Int]) -> u64 {
  var bits = u64(0)
  for id in ids { bits |= u64(1) << id }
  bits
}

// For each step, the others that have a pass whose output it reads or draws over.
fn Plan.earlier_steps(self) -> List<u64> {
  var earlier = List.filled(@columns.size, u64(0))
  for buffer in @frame.buffers {
    for turn, writer in buffer.writers {
      for pass in buffer.writers[turn + 1..] + buffer.readers {
        earlier[@steps[pass]] |= bits_of([@steps[writer]])
      }
    }
  }

  earlier
}

// Whether any order of the plan's steps keeps fewer than `limit` bytes alive, or buffers if it has
// no sizes. It follows every set of steps that can run first, and counts each eye's buffers from
// their own passes. With `keeps_final_step`, it only tries orders that end as the plan does.
fn Plan.can_stay_under(self, limit: Int, keeps_final_step: Bool = false) -> Bool {
  var earlier = @earlier_steps()
  final_step = @columns.size - 1
  if keeps_final_step { earlier[final_step] = (u64(1) << final_step) - 1 }
  uses = @frame.buffers.map(buffer => bits_of(buffer.users().map(pass => @steps[pass])))
  var beginnings = Set.of([u64(0)])
  for _ in @columns {
    var longer = Set<u64>()
    for done in beginnings {
      for step, needed in earlier {
        begun = done | (u64(1) << step)
        if begun == done or (needed & ~done) != 0 { continue }
        var alive = 0
        for id, buffer in @frame.buffers {
          has_begun = buffer.is_input or (uses[id] & begun) != 0
          if has_begun and (buffer.is_output or (uses[id] & ~done) != 0) {
            alive += if @frame.has_sizes { buffer.bytes } else { 1 }
          }
        }

        if alive < limit { longer.add(begun) }
      }
    }

    beginnings = longer
  }

  not beginnings.is_empty()
}

fn Plan.says_optimal(self) -> Bool { wording.crowding(self).contains("No order") }

fn Plan.has_folded_step(self) -> Bool { @columns.any(passes => passes.size == 2) }

test "the order is chosen with a folded pair counting twice" {
  // The pass with more scratch buffers should go first. The eyes have four, but on two tracks.
  plan = make(
    parse("""
      pass hud writes ui scratch1 scratch2 scratch3
      pass world.L writes color.L depth.L stencil.L
      pass world.R writes color.R depth.R stencil.R
      pass blend reads ui color.L color.R writes panel
      output panel
      """),
    true,
  )
  expect plan.sequence() == ["world.L+world.R", "hud", "blend"]
  expect plan.peak() == 6 and plan.says_optimal()
}

// The frame's plan, which has to have the best of all the orders of its steps, and to say so.
fn best_plan(described: Frame, should_fold: Bool) -> Plan {
  plan = make(described, should_fold)
  expect plan.says_optimal() and not plan.can_stay_under(plan.peak())
  expect plan.can_stay_under(plan.peak() + 1)  // Or the model could just be ruling out too much.
  plan
}

test "a frame gets the order with the fewest buffers, or with sizes, the least memory" {
  set_time_limit(120s)
  should_fold = each(true, false)
  var improved_count = 0, folded_count = 0, more_buffers_count = 0
  for seed in 0..300 {
    stages = 5 + seed % 10
    described = if seed < 200 { random_frame(seed, stages) } else { scrambled_frame(seed, stages) }
    unsized = best_plan(described, should_fold)
    if unsized.peak() < make(described, should_fold, effort: 0).peak() {
      improved_count += 1
      if unsized.has_folded_step() { folded_count += 1 }
    }

    sized = best_plan(with_sizes(described, seed), should_fold)
    if sized.alive.any(count => count > unsized.peak()) { more_buffers_count += 1 }
  }

  expect improved_count > 50 and more_buffers_count > 30
  expect if should_fold { folded_count > 30 } else { folded_count == 0 }
}

test "after a narrow search, a plan only says that it's the best if it is" {
  set_time_limit(120s)
  (has_sizes, doubt) = each(
    (false, "That's the fewest found; another order may need fewer."),
    (true, "That's the least found; another order may need less."),
  )
  var missed_count = 0, certain_count = 0  // Of the plans that have a folded step.
  for seed in 0..200 {
    unsized = random_frame(seed, 10)
    described = if has_sizes { with_sizes(unsized, seed) } else { unsized }
    for effort in [0, 1000, 3000, 10_000] {
      plan = make(described, true, effort)
      if plan.can_stay_under(plan.peak()) {
        expect not plan.says_optimal() and wording.crowding(plan).ends_with(doubt)
        if plan.has_folded_step() { missed_count += 1 }
      } else if plan.says_optimal() and plan.has_folded_step() {
        certain_count += 1
      }
    }
  }

  expect missed_count > 50 and certain_count > 50
}

test "a plan has only as many tracks as bars that overlap, with no gaps" (
  seed: u32,
  should_fold: Bool,
) {
  plan = make(scrambled_frame(seed, 8), should_fold)
  overlaps =
    List.filled_by(plan.columns.size, step => plan.bars.count(bar => bar.span.covers(step)))
  expect plan.track_count() == overlaps.max()
  expect plan.track_count() == Set.of(plan.bars.map(bar => bar.track)).size
  expect plan.bars.all(bar => bar.track < plan.track_count())
}

test "memory counts both eyes and nothing that's removed, and decides the mark" {
  sizes = "\nsize 10 hdr.L hdr.R\nsize 100 ldr.L ldr.R\nsize 5000 view\nsize "
  tied = make(parse(stereo + sizes + "20 panel"), true)
  expect tied.memory == [20, 220, 220] and tied.crowded_step == 1
  plan = make(parse(stereo + sizes + "21 panel"), true)
  expect plan.alive == [2, 4, 3] and plan.memory == [20, 220, 221] and plan.crowded_step == 2
}

// The names on each track, in the order that they were placed.
fn tracks_of(text: Str) -> List<Text> {
  plan = make(parse(text), true)
  List.filled_by(plan.track_count(), track => {
    plan.bars.filter(bar => bar.track == track).map(bar => wording.bar_label(plan, bar)).join(" ")
  })
}

test "bars are placed largest first, then earliest, then longest, then as named" {
  frame = "output late\npass a writes short y x\npass b reads x y writes late\n"
  expect tracks_of(frame + "size 4 short x y late") == ["y", "x", "short late"]
  expect tracks_of("size 4 short x y late\n" + frame) == ["x", "y", "short late"]
  expect tracks_of(frame + "size 4 short x y\nsize 5 late") == ["late short", "y", "x"]
}

test "a folded bar is as large as both eyes" {
  frame = "pass a writes y x.L x.R\noutput y\nsize 4 x.L x.R\n"
  expect tracks_of(frame + "size 7 y") == ["x ×2", "y"]
  expect tracks_of(frame + "size 8 y") == ["y", "x ×2"]
  expect make(parse(frame + "size 7 y"), true).track_sizes == [8, 7]
}

test "each track takes as much as its largest bar, which is enough for any step" (
  seed: u32,
  should_fold: Bool,
) {
  plan = make(with_sizes(scrambled_frame(seed, 8), seed), should_fold)
  for track, size in plan.track_sizes {
    bars = plan.bars.filter(bar => bar.track == track)
    expect size == bars.map(bar => bar.buffers.sum(id => plan.frame.buffers[id].bytes)).max()
  }

  expect plan.memory.all(bytes => bytes <= plan.allocated())
}

test "a last line changes only the order, to the best that ends with its pass" {
  set_time_limit(120s)
  (should_fold, has_sizes) = (each(true, false), each(true, false))
  var costly_count = 0, pair_count = 0
  for seed in 0..200 {
    stages = 5 + seed % 6
    unsized = if seed < 100 { scrambled_frame(seed, stages) } else { random_frame(seed, stages) }
    described = if has_sizes { with_sizes(unsized, seed) } else { unsized }
    plain = make(described, should_fold)
    for last in possible_last_passes(plain.frame) {
      last_pass = described.passes.find(plain.frame.passes[last])
      plan = make(Frame { ..described, last_pass }, should_fold)
      expect plan.is_kept == plain.is_kept and plan.folding == plain.folding
      expect plan.columns.last() is some(passes) and passes.has(last)
      expect not plan.can_stay_under(plan.peak(), keeps_final_step: true)
      expect plan.can_stay_under(plan.peak() + 1, keeps_final_step: true)
      expect plan.says_optimal() == not plan.can_stay_under(plan.peak())
      if plan.peak() > plain.peak() { costly_count += 1 }
      if plan.folding.pass_partners[last] != last { pair_count += 1 }
    }
  }

  expect costly_count > 20
  expect if should_fold { pair_count > 20 } else { pair_count == 0 }
}

test "a last line that names a removed pass has no effect" (seed: u32, should_fold: Bool) {
  described = random_frame(seed, 8)
  plain = make(described, should_fold)
  for pass, is_kept in plain.is_kept {
    if not is_kept {
      expect make(Frame { ..described, last_pass: pass }, should_fold) == plain
    }
  }
}
