// The names and sentences that describe a plan, and the plan as plain text.
import unicode
import ./bars { Bar }
import ./frame { stem_of }
import ./plan { Plan }

// A folded pair goes by its stem.
fn label(first_name: Str, count: Int) -> Text {
  if count == 1 { first_name } else { "{stem_of(first_name)} ×{count}" }
}

pub fn pass_label(plan: Plan, step: Int) -> Text {
  passes = plan.columns[step]
  label(plan.frame.passes[passes[0]], passes.size)
}

pub fn bar_label(plan: Plan, bar: Bar) -> Text {
  label(plan.frame.buffers[bar.buffers[0]].name, bar.buffers.size)
}

pub fn title(plan: Plan) -> Text { plan.frame.title else "Headset frame" }

pub fn totals(plan: Plan) -> Text {
  passes = plan.frame.passes.size.with_noun("pass", "passes")
  steps = plan.columns.size.with_noun("step", "steps")
  buffers = plan.frame.buffers.size.with_noun("buffer", "buffers")
  "{passes} in {steps}, {buffers} on {plan.track_count().with_noun("track", "tracks")}."
}

pub fn crowding(plan: Plan) -> Text {
  count = plan.peak().with_noun("buffer", "buffers")
  moment = "step {plan.crowded_step + 1}, {pass_label(plan, plan.crowded_step)}"
  verdict = if plan.is_fewest {
    "No order of these steps needs fewer."
  } else {
    "That's the fewest found; another order may need fewer."
  }

  "Most crowded: {count} alive at {moment}. {verdict}"
}

// What was removed, and which chains weren't folded.
pub fn notes(plan: Plan) -> List<Text> {
  var lines = List<Text>()
  if not plan.removed_passes.is_empty() {
    lines.push("Removed passes: {plan.removed_passes.join(", ")}.")
  }

  if not plan.removed_buffers.is_empty() {
    lines.push("Removed buffers: {plan.removed_buffers.join(", ")}.")
  }

  for refusal in plan.folding.refusals {
    chain = if refusal.passes.is_empty() { "" } else { " ({refusal.passes.join(", ")})" }
    lines.push("Not folded{chain}: {refusal.reason}.")
  }

  lines
}

pub fn as_text(plan: Plan) -> Text {
  var steps: List<List<Text>> = [["step", "alive", "pass"]]
  for step, alive in plan.alive {
    steps.push(["{step + 1}", "{alive}", pass_label(plan, step)])
  }

  var bars: List<List<Text>> = [["track", "from", "to", "buffer"]]
  for bar in plan.bars.sorted_by(each_bar => each_bar.track) {
    bars.push([
      "{bar.track + 1}",
      "{bar.span.first + 1}",
      "{bar.span.last + 1}",
      bar_label(plan, bar),
    ])
  }

  heading = [title(plan), totals(plan), crowding(plan)].join("\n") + "\n"
  footer = notes(plan).map(note => "\n{note}").join("")
  [
    heading,
    unicode.format_table(steps, [:right, :right, :left]),
    unicode.format_table(bars, [:right, :right, :right, :left]),
  ].join("\n") + if footer == "" { "" } else { "{footer}\n" }
}
