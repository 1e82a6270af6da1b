// Why the tracks are enough for any step: its memory is that of the bars that cover it, and each of
// those fits a track of its own.
part of plan

spec fn bar_need(bar: Bar, step: Int) -> Int {
  if bar.span.covers(step) { bar.bytes } else { 0 }
}

proof fn memory_is_enough(plan: Plan) {
  require matches_exactly(plan.frame, plan.folding), has_own_bars(plan), are_apart(plan.bars)
  require every bar in plan.bars { holds_buffers(bar, plan.frame) }
  require fit_tracks(plan.bars, plan.track_sizes), fill_tracks(plan.bars, plan.track_sizes)
  claim never_runs_out(plan)

  prove every step in 0..plan.columns.size {
    memory_at(plan.frame.buffers, plan.steps, step) <= plan.track_sizes.sum()
  } by {
    bars_add_up_to_memory(plan, step)
    tracks_cover_bars(plan.bars, plan.track_sizes, step)
  }
}

proof fn bars_add_up_to_memory(plan: Plan, step: Int) {
  require are_paired(plan.folding.buffer_partners), has_own_bars(plan)
  require plan.folding.buffer_partners.size == plan.frame.buffers.size
  require 0 <= step < plan.columns.size, every bar in plan.bars { holds_buffers(bar, plan.frame) }
  claim memory_at(plan.frame.buffers, plan.steps, step) == plan.bars.sum(bar => bar_need(bar, step))

  needs = plan.frame.buffers.map(buffer => if is_alive(buffer, plan.steps, step) {
    Int(buffer.bytes)
  } else {
    0
  })

  groups = plan.bars.map(bar => bar.buffers)
  groups_add_up(groups, plan.folding.buffer_partners, needs)
  prove every bar in plan.bars { bar_need(bar, step) == group_total(bar.buffers, needs) }
}

spec fn group_total(group: [Int], amounts: [Int]) -> Int { group.sum(id => amounts.get(id) else 0) }

proof fn groups_add_up(groups: [List<Int>], partners: [Int], amounts: [Int]) {
  require are_paired(partners), amounts.size == partners.size
  require every group in groups { is_group(group, partners) }
  require groups.all_distinct(group => group.first())
  require every id, amount in amounts {
    amount == 0 or any group in groups { group.has(id) }
  }

  claim groups.sum(group => group_total(group, amounts)) == amounts.sum()

  if groups.last() is some(last) {
    others = groups[..groups.size - 1]
    rest = amounts.with_item_at(last[0], 0).with_item_at(partners[last[0]], 0)
    groups_add_up(others, partners, rest)
    sum_same(others, group => group_total(group, amounts), group => group_total(group, rest))
  }
}

proof fn tracks_cover_bars(bars: [Bar], sizes: [Int], step: Int) {
  require are_apart(bars), every size in sizes { size >= 0 }
  require every bar in bars {
    if bar.span.covers(step) { sizes.get(bar.track) is some(size) and bar.bytes <= size }
  }

  claim bars.sum(bar => bar_need(bar, step)) <= sizes.sum()

  if bars.last() is some(last) {
    rest = if last.span.covers(step) { sizes.with_item_at(last.track, 0) } else { sizes }
    tracks_cover_bars(bars[..bars.size - 1], rest, step)
  }
}
