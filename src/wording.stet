// The names and sentences that describe a plan, and the plan as plain text.
import unicode
import ./bars { Bar }
import ./frame { mib, stem_of }
import ./plan { Budget, Plan }

// A folded pair goes by its stem.
fn label(first_name: Str, count: Int) -> Text {
  if count == 1 { first_name } else { "{stem_of(first_name)} ×{count}" }
}

pub fn pass_label(plan: Plan, step: Int) -> Text {
  passes = plan.columns[step]
  label(plan.frame.passes[passes[0]], passes.size)
}

pub fn bar_label(plan: Plan, bar: Bar) -> Text {
  label(plan.frame.buffers[bar.buffers[0]].name, bar.buffers.size)
}

// Rounded up to two decimals, so that nothing seems to need less than it does.
fn in_mib(bytes: Int) -> Text {
  hundredths = bytes.mul_div(100, mib, :ceiling) else panic("it's smaller than the bytes")
  "{hundredths / 100}.{(hundredths % 100).zero_pad(2)}"
}

test in_mib {
  1                         => "0.01"
  262_144                   => "0.25"
  262_145                   => "0.26"
  1_048_575                 => "1.00"
  1_048_576                 => "1.00"
  1_048_577                 => "1.01"
  4_611_686_018_427_387_905 => "4398046511104.01"
}

// The text over a bar in the picture.
pub fn bar_caption(plan: Plan, bar: Bar) -> Text {
  name = bar_label(plan, bar)
  if plan.frame.has_sizes { "{name}, {in_mib(bar.bytes)} MiB" } else { name }
}

// The lines beside a track in the picture.
pub fn track_caption(plan: Plan, track: Int) -> List<Text> {
  name = "track {track + 1}"
  if plan.frame.has_sizes { [name, "{in_mib(plan.track_sizes[track])} MiB"] } else { [name] }
}

// The lines over a step's column, at the bottom of the picture.
pub fn column_caption(plan: Plan, step: Int) -> List<Text> {
  if not plan.frame.has_sizes { return ["{plan.alive[step]}"] }
  ["{in_mib(plan.memory[step])} MiB", plan.alive[step].with_noun("buffer", "buffers")]
}

pub fn title(plan: Plan) -> Text { plan.frame.title else "Headset frame" }

pub fn totals(plan: Plan) -> Text {
  passes = plan.frame.passes.size.with_noun("pass", "passes")
  steps = plan.columns.size.with_noun("step", "steps")
  buffers = plan.frame.buffers.size.with_noun("buffer", "buffers")
  "{passes} in {steps}, {buffers} on {plan.track_count().with_noun("track", "tracks")}."
}

table verdict(has_sizes: Bool, is_certain: Bool) -> Str {
  false | true  => "No order of these steps needs fewer."
  false | false => "That's the fewest found; another order may need fewer."
  true  | true  => "No order of these steps needs less."
  true  | false => "That's the least found; another order may need less."
}

pub fn crowding(plan: Plan) -> Text {
  count = plan.alive[plan.crowded_step].with_noun("buffer", "buffers")
  amount = if plan.frame.has_sizes { "{in_mib(plan.peak())} MiB in {count}" } else { count }
  moment = "step {plan.crowded_step + 1}, {pass_label(plan, plan.crowded_step)}"
  "Most crowded: {amount} alive at {moment}. {verdict(plan.frame.has_sizes, plan.is_optimal)}"
}

// The heading's last sentence, if the frame has sizes.
pub fn allocation(plan: Plan, budget: Budget?) -> Text? {
  if not plan.frame.has_sizes { return none }
  total = "The tracks take {in_mib(plan.allocated())} MiB"
  limit = budget else return "{total}."
  "{total}, {if plan.is_within(limit) { "within" } else { "over" }} the budget of {limit} MiB."
}

// What was removed, and which chains weren't folded.
pub fn notes(plan: Plan) -> List<Text> {
  var lines = List<Text>()
  if not plan.removed_passes.is_empty() {
    lines.push("Removed passes: {plan.removed_passes.join(", ")}.")
  }

  if not plan.removed_buffers.is_empty() {
    lines.push("Removed buffers: {plan.removed_buffers.join(", ")}.")
  }

  for refusal in plan.folding.refusals {
    chain = if refusal.passes.is_empty() { "" } else { " ({refusal.passes.join(", ")})" }
    lines.push("Not folded{chain}: {refusal.reason}.")
  }

  lines
}

// Numbers and then a name, with a column for MiB between them if the frame has sizes.
fn row(plan: Plan, numbers: [Text], size: Text, name: Text) -> List<Text> {
  if plan.frame.has_sizes { numbers + [size, name] } else { numbers + [name] }
}

fn as_table(rows: [List<Text>]) -> Text {
  unicode.format_table(rows, List.filled(rows[0].size - 1, unicode.Align.right))
}

pub fn as_text(plan: Plan, budget: Budget?) -> Text {
  var steps: List<List<Text>> = [row(plan, ["step", "alive"], "MiB", "pass")]
  for step, alive in plan.alive {
    steps.push(
      row(plan, ["{step + 1}", "{alive}"], in_mib(plan.memory[step]), pass_label(plan, step))
    )
  }

  var bars: List<List<Text>> = [row(plan, ["track", "from", "to"], "MiB", "buffer")]
  for bar in plan.bars.sorted_by(each_bar => (each_bar.track, each_bar.span.first)) {
    numbers = [bar.track, bar.span.first, bar.span.last].map(index => "{index + 1}")
    bars.push(row(plan, numbers, in_mib(bar.bytes), bar_label(plan, bar)))
  }

  var heading = [title(plan), totals(plan), crowding(plan)].join("\n") + "\n"
  if allocation(plan, budget) is some(sentence) { heading.add("{sentence}\n") }
  footer = notes(plan).map(note => "\n{note}").join("")
  [heading, as_table(steps), as_table(bars)].join("\n")
    + if footer == "" { "" } else { "{footer}\n" }
}
