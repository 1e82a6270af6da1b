// What a renderer that follows a plan relies on, put in terms of its own passes and buffers, and
// why that follows from what the stages claim.
part of plan

// When a pass of the description runs, if it does.
spec fn step_of(plan: Plan, pass: Int) -> Int? { plan.steps.get(try new_id(pass, plan.is_kept)) }

// Each output, and each pass that runs, gets the picture that was described, with no layer missing
// or out of order.
spec fn finishes_every_picture(described: Frame, plan: Plan) -> Bool {
  every buffer in described.buffers { finishes_picture(buffer, plan) }
}

spec fn finishes_picture(buffer: Buffer, plan: Plan) -> Bool {
  (every writer in buffer.writers { step_of(plan, writer) is not none or not buffer.is_output })
    and (every writer in buffer.writers {
      every reader in buffer.readers {
        step_of(plan, reader) is none or is_earlier(step_of(plan, writer), step_of(plan, reader))
      }
    })
    and every turn in 1..buffer.writers.size {
      (under, over) = (buffer.writers[turn - 1], buffer.writers[turn])
      step_of(plan, over) is none or is_earlier(step_of(plan, under), step_of(plan, over))
    }
}

// Whatever runs along with a pass does that pass's work for the other eye.
spec fn only_twins_run_at_once(plan: Plan) -> Bool {
  every a, step in plan.steps {
    every b in 0..plan.steps.size {
      if a != b and plan.steps[b] == step { does_the_same(plan.frame, a, b) }
    }
  }
}

// Whether `b` is the twin of `a`, and uses the same shared buffers and the twins of the others.
spec fn does_the_same(frame: Frame, a: Int, b: Int) -> Bool {
  (some(a_name), some(b_name)) = (frame.passes.get(a), frame.passes.get(b)) else return false
  are_twins(a_name, b_name) and every buffer in frame.buffers {
    if buffer.readers.has(a) or buffer.writers.has(a) {
      any other in frame.buffers { stands_in_for(buffer, other, a, b) }
    }
  }
}

spec fn stands_in_for(buffer: Buffer, other: Buffer, a: Int, b: Int) -> Bool {
  is_twin = if eye_of(buffer.name) is none {
    other.name == buffer.name
  } else {
    are_twins(buffer.name, other.name)
  }

  is_twin
    and (other.readers.has(b) or not buffer.readers.has(a))
    and (other.writers.has(b) or not buffer.writers.has(a))
}

// All other work is done before the last pass begins, apart from its folded twin's.
spec fn nothing_follows_last_pass(plan: Plan) -> Bool {
  last = plan.frame.last_pass else return true
  every pass, step in plan.steps {
    pass == last
      or plan.folding.pass_partners.get(last) == pass
      or is_earlier(step, plan.steps.get(last))
  }
}

// A buffer is on a track whenever a pass uses it.
spec fn has_room_for_every_use(plan: Plan) -> Bool {
  every id, buffer in plan.frame.buffers {
    any bar in plan.bars { bar.buffers.has(id) and covers_uses(bar, buffer, plan.steps) }
  }
}

spec fn covers_uses(bar: Bar, buffer: Buffer, steps: [Int]) -> Bool {
  every pass in buffer.writers + buffer.readers {
    steps.get(pass) is some(step) and bar.span.covers(step)
  }
}

// No track is needed by two bars at once. This goes by the buffers' own uses, and not by spans.
spec fn never_overwrites(plan: Plan) -> Bool {
  every a, one in plan.bars {
    every b, other in plan.bars {
      if a != b and one.track == other.track {
        every step in 0..plan.columns.size {
          not (is_occupied(plan, one, step) and is_occupied(plan, other, step))
        }
      }
    }
  }
}

spec fn is_occupied(plan: Plan, bar: Bar, step: Int) -> Bool {
  any id in bar.buffers {
    plan.frame.buffers.get(id) is some(buffer) and is_alive(buffer, plan.steps, step)
  }
}

// The buffers that are alive at a step never need more than was allocated for the tracks.
spec fn never_runs_out(plan: Plan) -> Bool {
  every step in 0..plan.columns.size {
    memory_at(plan.frame.buffers, plan.steps, step) <= plan.track_sizes.sum()
  }
}

proof fn pictures_are_safe(described: Frame, plan: Plan) {
  require described.has_all_users(), keeps_what_contributes(described, plan.is_kept)
  require is_remainder(plan.frame, described, plan.is_kept),
    plan.steps.size == plan.frame.passes.size
  require every buffer in plan.frame.buffers {
    reads_after_writes(buffer, plan.steps) and draws_in_order(buffer, plan.steps)
  }

  claim finishes_every_picture(described, plan)

  prove every buffer in described.buffers { finishes_picture(buffer, plan) } by {
    // No layer that matters was removed, so what's left to show is their order.
    prove every turn, writer in buffer.writers {
      if is_used(buffer, turn, plan.is_kept) { plan.is_kept.get(writer) == true }
    }

    if has_kept_user(buffer, plan.is_kept) {
      if plan.frame.buffers.first_where(kept => is_trimmed(kept, buffer, plan.is_kept))
          is some(kept) {
        picture_is_safe(buffer, kept, plan)
      }
    }
  }
}

proof fn picture_is_safe(buffer: Buffer, kept: Buffer, plan: Plan) {
  require is_trimmed(kept, buffer, plan.is_kept)
  require every pass in buffer.writers {
    if new_id(pass, plan.is_kept) is some(id) { 0 <= id < plan.steps.size }
  }

  require every turn, writer in buffer.writers {
    if is_used(buffer, turn, plan.is_kept) { plan.is_kept.get(writer) == true }
  }

  require reads_after_writes(kept, plan.steps), draws_in_order(kept, plan.steps)
  claim finishes_picture(buffer, plan)

  prove every turn in 1..buffer.writers.size {
    if plan.is_kept.get(buffer.writers[turn]) == true {
      kept.writers.get(turn) == new_id(buffer.writers[turn], plan.is_kept)
        and kept.writers.get(turn - 1) == new_id(buffer.writers[turn - 1], plan.is_kept)
    }
  } by {
    kept_writers_keep_turns(buffer.writers, turn + 1, plan.is_kept)
  }
}

proof fn kept_writers_keep_turns(writers: [Int], count: Int, is_kept: [Bool]) {
  require 0 <= count <= writers.size, every turn in 0..count { is_kept.get(writers[turn]) == true }
  claim every turn in 0..count {
    writers.filter_map(pass => new_id(pass, is_kept)).get(turn) == new_id(writers[turn], is_kept)
  }

  claim if count == writers.size {
    writers.filter_map(pass => new_id(pass, is_kept)).size == count
  }

  if writers.size > 0 {
    kept_writers_keep_turns(writers[..writers.size - 1], min(count, writers.size - 1), is_kept)
  }
}

proof fn steps_are_safe(plan: Plan) {
  require matches_exactly(plan.frame, plan.folding), has_own_steps(plan)
  claim only_twins_run_at_once(plan)
}

proof fn last_pass_is_safe(plan: Plan) {
  require matches_exactly(plan.frame, plan.folding), has_own_steps(plan)
  require if plan.frame.last_pass is some(last) { plan.steps.get(last) == plan.columns.size - 1 }
  claim nothing_follows_last_pass(plan)

  prove every pass, step in plan.steps {
    plan.columns.get(step) is some(column) and column.has(pass)
  }
}

proof fn tracks_are_safe(plan: Plan) {
  require matches_exactly(plan.frame, plan.folding),
    has_own_steps(plan),
    has_own_bars(plan),
    are_apart(plan.bars)
  require plan.frame.has_all_users()
  claim has_room_for_every_use(plan)
  claim never_overwrites(plan)

  prove every bar in plan.bars {
    every id in bar.buffers { covers_uses(bar, plan.frame.buffers[id], plan.steps) }
  } by {
    lifetime_covers_uses(bar, plan.frame.buffers[id], plan.steps, plan.columns.size)
  }
}

proof fn lifetime_covers_uses(bar: Bar, buffer: Buffer, steps: [Int], step_count: Int) {
  require every step in 0..step_count { bar.span.covers(step) == is_alive(buffer, steps, step) }
  require every step in steps { 0 <= step < step_count }
  require every pass in buffer.writers + buffer.readers { 0 <= pass < steps.size }
  claim covers_uses(bar, buffer, steps)

  prove every pass in buffer.writers + buffer.readers { is_alive(buffer, steps, steps[pass]) }
}
