// Chooses an order for a frame's passes that keeps its highest memory low. Without sizes, that
// keeps few buffers alive at once.
import ./frame { Frame, graph_of }
import ./search { Search }
import ./slide
import ./tracks

pub type Order {
  pub readonly sequence: List<Int>,  // The pass at each step.
  pub readonly steps: List<Int>,     // The step of each pass.
  pub readonly peak: Int,            // The most bytes that are alive at once.
}
  // Each pass runs once, and has its step to itself.
  claim every step, pass in @sequence { @steps.get(pass) == step }
  claim every pass, step in @steps { @sequence.get(step) == pass }

// `is_optimal` is set only if no order has a lower peak, even one that ignores the frame's last
// pass.
pub data Choice { order: Order, is_optimal: Bool }

// Roughly how many values one search may look at. It's counted and not timed, so that a frame
// always gets the same chart.
pub const default_effort = 60_000_000

// With sizes, a bisection takes some 25 searches, so each is this many times narrower than the
// rest.
const bisection_narrowing = 32

// How many searches of full width may then try to beat its peak.
const max_wide_searches = 3

// The best order of a frame so far, and a peak that none can get under.
type Progress { frame: read Frame, search: Search, best: Order, floor: Int }
  claim @best.steps.size == @frame.passes.size

// Finding the best order is NP-hard. This bisects on the peak, with searches that are complete for
// most real frames and get narrower as frames grow. The very largest keep the first guess.
pub fn choose(frame: Frame, effort: Int = default_effort) -> Choice {
  claim result.order.steps.size == frame.passes.size

  guess = first_guess(frame)
  search = Search(frame, guess.steps)
  frame_size = frame.passes.size + frame.buffers.sum(buffer => buffer.users().size)
  width = effort / frame_size / frame.passes.size

  // Frames without sizes get no slides, shortcuts or bound on the first step, since those would
  // change charts that people already have.
  lower_bound =
    max(search.lower_bound(), if frame.has_sizes { search.first_step_bound() } else { 0 })
  var progress = Progress { frame, search, best: guess, floor: lower_bound }
  if width > 0 and frame.has_sizes {
    progress.lower_memory(width, effort)
  } else if width > 0 {
    progress.bisect(width)
  }

  // Those searches only ruled out orders that end with the last pass, if there is one.
  Progress { best, floor, .. } = take progress
  var is_optimal = best.peak == floor
  if is_optimal and frame.last_pass is not none and best.peak > lower_bound {
    any_order = Search(Frame { ..frame, last_pass: none }, best.steps)
    is_optimal = any_order.run(best.peak - 1, width, takes_shortcuts: true) is :impossible
  }

  Choice { is_optimal: is_optimal, order: best }
}

// Returns whether it found an order with no higher a peak than `target`.
fn Progress.try_for(edit self, target: Int, width: Int) -> Bool {
  // A limit in bytes rules out few orders of the small buffers, so it takes shortcuts to finish.
  match @search.run(target, width, takes_shortcuts: @frame.has_sizes) {
    :found(sequence) => {
      @best = order_of(@frame, sequence)
      if @best.peak > target { panic("the search miscounted the buffers") }
      return true
    }
    :impossible => @floor = target + 1
    :gave_up => {}
  }

  false
}

fn Progress.bisect(edit self, width: Int) {
  // The first search has the peak that's already reached, since it may shorten the lifetimes.
  _ = @try_for(@best.peak, width)
  var untried = @floor
  while untried < @best.peak {
    target = (untried + @best.peak) / 2
    if not @try_for(target, width) { untried = target + 1 }
  }
}

fn Progress.lower_memory(edit self, width: Int, effort: Int) {
  @slide_passes(effort)
  @bisect(width.ceil_div(bisection_narrowing))
  for _ in 0..max_wide_searches {
    if @best.peak == @floor or not @try_for(@best.peak - 1, width) { break }
    @slide_passes(effort)
  }

  // Shortcuts and slides keep the peak as low, but may not keep the lifetimes as short.
  if @search.run(@best.peak, width) is :found(sequence) { @best = order_of(@frame, sequence) }
}

// The order is left as it is unless its peak gets lower.
fn Progress.slide_passes(edit self, effort: Int) {
  slid = order_of(@frame, slide.improve(@search, @best.sequence, effort))
  if slid.peak < @best.peak { @best = slid }
}

fn order_of(frame: Frame, sequence: [Int]) -> Order {
  claim result.steps.size == frame.passes.size

  var steps = List.filled(frame.passes.size, -1)
  for step, pass in sequence {
    if steps[pass] >= 0 { panic("a pass was ordered twice") }
    steps[pass] = step
  }

  if steps.has(-1) { panic("a pass was left out of the order") }
  memory = tracks.alive_bytes(frame.buffers, steps, steps.size)
  Order { sequence, steps, peak: memory[tracks.most_crowded(memory)] }
}

// The better of two quick orders: the one in the description, and one that runs each pass only when
// another needs it.
fn first_guess(frame: Frame) -> Order {
  claim result.steps.size == frame.passes.size

  needs = graph_of(frame.passes.size, frame.dependencies())
  followers = needs.reversed()
  all = List.filled_by(frame.passes.size, pass => pass)
  unfollowed = all.filter(pass => followers.successors(pass).is_empty())
  listed = order_of(frame, ending_with(frame.last_pass, needs.postorder(all)))
  on_demand = order_of(frame, ending_with(frame.last_pass, needs.postorder(unfollowed)))
  if on_demand.peak < listed.peak { on_demand } else { listed }
}

// Moves `last` to the end, if there is one. Nothing needs it, so the order is still a legal one.
fn ending_with(last: Int?, passes: [u32]) -> List<Int> {
  others = passes.map(pass => Int(pass)).filter(pass => pass != last)
  if last is some(pass) { others + [pass] } else { others }
}
