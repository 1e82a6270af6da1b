// Puts the stages together: removes, folds, orders and packs a frame, ready to be shown.
part harm, memory_proofs

import ./bars {
  Bar, are_apart, fill_tracks, fit_tracks, holds_buffers, pack_bars, size_tracks, spans_lifetimes,
}
import ./fold { Folding }
import ./frame { Buffer, Frame, are_twins, eye_of, mib }
import ./groups { groups_of, is_group, is_grouped, positions_in }
import ./order
import ./prune {
  has_kept_user, is_remainder, is_trimmed, is_used, keeps_what_contributes, new_id, unkept_passes,
  unused_buffers,
}
import ./symmetry { are_paired, matches_exactly }
import ./tracks { is_alive, memory_at }

pub type Budget = Int where it >= 1  // In MiB.

pub data Plan {
  // What's left of the frame. Passes and buffers are numbered as in this.
  frame: Frame,
  folding: Folding,
  steps: List<Int>,          // The step of each pass.
  columns: List<List<Int>>,  // The pass, or the folded pair, at each step.
  bars: List<Bar>,
  track_sizes: List<Int>,  // In bytes.
  alive: List<Int>,        // How many buffers are alive at each step.
  memory: List<Int>,       // Their bytes. Without sizes, this is the same as `alive`.
  crowded_step: Int,
  is_optimal: Bool,     // Whether it's certain that no order of these columns is less crowded.
  is_kept: List<Bool>,  // For each of the passes that were described.
  removed_passes: List<Text>,
  removed_buffers: List<Text>,
}

pub fn Plan.peak(self) -> Int { @memory[@crowded_step] }

pub fn Plan.track_count(self) -> Int { @track_sizes.size }

pub fn Plan.allocated(self) -> Int { @track_sizes.sum() }

pub fn Plan.is_within(self, budget: Budget) -> Bool {
  claim result == (@track_sizes.sum() <= budget * mib)

  @allocated().ceil_div(mib) <= budget  // A huge budget's bytes wouldn't fit in an Int.
}

// Whether each pass is in one column, which is at its step and has no other pass but its partner.
spec fn has_own_steps(plan: Plan) -> Bool {
  is_grouped(plan.columns, plan.folding.pass_partners)
    and plan.steps.size == plan.frame.passes.size
    and every step, column in plan.columns {
      every pass in column { plan.steps.get(pass) == step }
    }
}

// Whether each buffer is in one bar, by itself or with its partner, and that bar is its lifetime.
spec fn has_own_bars(plan: Plan) -> Bool {
  is_grouped(plan.bars.map(bar => bar.buffers), plan.folding.buffer_partners)
    and every bar in plan.bars {
      bar.track >= 0 and spans_lifetimes(bar, plan.frame, plan.steps, plan.columns.size)
    }
}

pub fn make(described: Frame, should_fold: Bool, effort: Int = order.default_effort) -> Plan {
  // The plan's frame is the one described, less just the passes that contribute nothing.
  claim keeps_what_contributes(described, result.is_kept)
  claim is_remainder(result.frame, described, result.is_kept)
  claim result.removed_passes == unkept_passes(described, result.is_kept)
  claim result.removed_buffers == unused_buffers(described, result.is_kept)

  claim every buffer in result.frame.buffers {
    reads_after_writes(buffer, result.steps) and draws_in_order(buffer, result.steps)
  }

  claim finishes_every_picture(described, result) by { pictures_are_safe(described, result) }

  // Passes share a step exactly when they're partners, in chains that match.
  claim matches_exactly(result.frame, result.folding)
  claim has_own_steps(result)
  claim if not should_fold { result.steps.all_distinct(step => step) }
  claim only_twins_run_at_once(result) by { steps_are_safe(result) }

  // The pass that's named last takes the final step, unless it was removed.
  claim if described.last_pass is some(last) and result.is_kept.get(last) == true {
    step_of(result, last) == result.columns.size - 1
  }

  claim nothing_follows_last_pass(result) by { last_pass_is_safe(result) }

  claim has_own_bars(result) and are_apart(result.bars)
  claim has_room_for_every_use(result) and never_overwrites(result) by { tracks_are_safe(result) }

  claim result.alive.size == result.columns.size
  claim every step in 0..result.columns.size {
    result.alive[step] == result.frame.buffers.count(buffer => is_alive(buffer, result.steps, step))
  }

  claim result.memory.size == result.columns.size
  claim every step in 0..result.columns.size {
    result.memory[step] == memory_at(result.frame.buffers, result.steps, step)
  }

  // So without sizes, the mark goes by the count.
  claim if result.frame.buffers.all(buffer => buffer.bytes == 1) { result.memory == result.alive }

  // Each track is as large as its largest bar, and together they're enough for any step.
  claim every bar in result.bars { holds_buffers(bar, result.frame) }
  claim fit_tracks(result.bars, result.track_sizes) and fill_tracks(result.bars, result.track_sizes)
  claim never_runs_out(result) by { memory_is_enough(result) }

  claim every bytes in result.memory { bytes <= result.peak() }
  claim every step in 0..result.crowded_step { result.memory[step] < result.peak() }

  pruned = prune.prune(described)
  frame = pruned.frame
  folding = if should_fold { fold.fold(frame) } else { fold.fold_nothing(frame) }
  partners = folding.pass_partners
  groups = groups_of(partners)
  chosen = order.choose(merge_passes(frame, groups, positions_in(groups, partners)), effort)
  columns = chosen.order.sequence.map(group => groups[group])
  steps = positions_in(columns, partners)

  if not frame.buffers.all(buffer => is_written_before_read(buffer, steps)) {
    panic("a pass was ordered before one whose output it reads")
  }

  if not frame.buffers.all(buffer => is_drawn_in_order(buffer, steps)) {
    panic("a pass wasn't ordered after one that it draws over")
  }

  if frame.last_pass is some(last) and steps[last] != columns.size - 1 {
    panic("the pass that's named last isn't in the final step")
  }

  alive = tracks.alive_counts(frame.buffers, steps, columns.size)
  memory = tracks.alive_bytes(frame.buffers, steps, columns.size)
  crowded_step = tracks.most_crowded(memory)

  // `is_optimal` is about the search's peak, so that has to be the one that's shown.
  if memory[crowded_step] != chosen.order.peak { panic("the order was chosen for other buffers") }

  bars = pack_bars(frame, folding, steps, columns.size)
  Plan {
    track_sizes: size_tracks(bars),
    bars,
    crowded_step,
    is_optimal: chosen.is_optimal,
    frame,
    folding,
    steps,
    columns,
    alive,
    memory,
    is_kept: pruned.is_kept,
    removed_passes: pruned.removed_passes,
    removed_buffers: pruned.removed_buffers,
  }
}

spec fn reads_after_writes(buffer: Buffer, steps: [Int]) -> Bool {
  every writer in buffer.writers {
    every reader in buffer.readers { is_earlier(steps.get(writer), steps.get(reader)) }
  }
}

// Whether each writer runs after the one listed before it.
spec fn draws_in_order(buffer: Buffer, steps: [Int]) -> Bool {
  every turn in 1..buffer.writers.size {
    is_earlier(steps.get(buffer.writers[turn - 1]), steps.get(buffer.writers[turn]))
  }
}

spec fn is_earlier(one: Int?, other: Int?) -> Bool { one is some(a) and other is some(b) and a < b }

fn is_written_before_read(buffer: Buffer, steps: [Int]) -> Bool {
  claim result == reads_after_writes(buffer, steps)

  last_write = buffer.writers.map(pass => steps[pass]).max() else return true
  first_read = buffer.readers.map(pass => steps[pass]).min() else return true
  last_write < first_read
}

fn is_drawn_in_order(buffer: Buffer, steps: [Int]) -> Bool {
  claim if result { draws_in_order(buffer, steps) }

  for turn in 1..buffer.writers.size {
    if steps[buffer.writers[turn - 1]] >= steps[buffer.writers[turn]] { return false }
  }

  true
}

// The frame with one pass for each group. It keeps both eyes' buffers, so that the order is chosen
// with folded buffers counting twice.
fn merge_passes(frame: Frame, groups: [List<Int>], group_of: [Int]) -> Frame {
  Frame {
    passes: groups.map(passes => frame.passes[passes[0]]),
    buffers: frame.buffers.map(buffer => Buffer {
      ..buffer,
      writers: buffer.writers.map(pass => group_of[pass]),
      readers: Set.of(buffer.readers.map(pass => group_of[pass])).keys(),
    }),
    has_sizes: frame.has_sizes,
    last_pass: frame.last_pass.map(pass => group_of[pass]),
  }
}
