// Chooses an order for a frame's passes that keeps its highest memory low. Without sizes, that
// keeps few buffers alive at once.
import ./frame { Frame, graph_of }
import ./search { Search }
import ./slide
import ./tracks
import ./workload { Workload }

pub type Order {
  pub readonly sequence: List<Int>,  // The pass at each step.
  pub readonly steps: List<Int>,     // The step of each pass.
  pub readonly peak: Int,            // The most bytes that are alive at once.
}
  // Each pass runs once, and has its step to itself.
  claim every step, pass in @sequence { @steps.get(pass) == step }
  claim every pass, step in @steps { @sequence.get(step) == pass }

// `is_optimal` is set only if no order has a lower peak, even one that ignores the frame's last
// pass.
pub data Choice { order: Order, is_optimal: Bool }

// Roughly how many values one search may look at. It's counted and not timed, so that a frame
// always gets the same chart.
pub const default_effort = 60_000_000

// With sizes, a bisection takes some 25 searches, so each is this many times narrower than the
// rest.
const bisection_narrowing = 32

// How many searches of full width may then try to beat its peak.
const max_wide_searches = 3

// The best order of a frame so far, and what's known about how low a peak can get.
type Progress {
  frame: read Frame,
  workload: read Workload,
  search: Search,
  full_width: Int,  // The widest search that the effort allows, or 0 if the frame is too large.
  best: Order,
  bound: Int,  // No order has a lower peak, whichever pass it ends with.
  // Searches have ruled out lower peaks, but only in orders that end with the last pass, if any.
  searched_floor: Int = 0,
}
  claim @best.steps.size == @frame.passes.size

// Finding the best order is NP-hard. This bisects on the peak, with searches that are complete for
// most real frames and get narrower as frames grow. The very largest keep the first guess.
pub fn choose(frame: Frame, effort: Int = default_effort) -> Choice {
  claim result.order.steps.size == frame.passes.size

  workload = Workload(frame)
  var progress = Progress(frame, workload, effort)
  if frame.has_sizes { progress.lower_memory(effort) } else { progress.lower_count() }
  Choice { is_optimal: progress.is_optimal(), order: progress.best }
}

fn Progress.new(frame: Frame, workload: Workload, effort: Int) -> Progress {
  claim result.frame == frame

  guess = first_guess(frame)
  search = Search(workload, guess.steps)
  frame_size = frame.passes.size + frame.buffers.sum(buffer => buffer.users().size)
  full_width = effort / frame_size / frame.passes.size
  Progress { frame, workload, search, full_width, best: guess, bound: workload.lower_bound() }
}

// Orders a frame without sizes. The extra bound, the slides and the shortcuts of `lower_memory`
// would change charts that people already have.
fn Progress.lower_count(edit self) {
  if @full_width > 0 { @bisect(@full_width, takes_shortcuts: false) }
}

// Orders a frame with sizes. A limit in bytes rules out few orders of the small buffers, so its
// searches take shortcuts to finish, and slides mend what they miss.
fn Progress.lower_memory(edit self, effort: Int) {
  @bound = max(@bound, @workload.first_step_bound())
  if @full_width <= 0 { return }
  @slide_passes(effort)
  @bisect(@full_width.ceil_div(bisection_narrowing), takes_shortcuts: true)
  for _ in 0..max_wide_searches {
    if @best.peak == @floor() { break }
    if not @try_for(@best.peak - 1, @full_width, takes_shortcuts: true) { break }
    @slide_passes(effort)
  }

  // Shortcuts and slides keep the peak as low, but may not keep the lifetimes as short.
  _ = @try_for(@best.peak, @full_width, takes_shortcuts: false)
}

// Whether it's certain that no order has a lower peak, even one that ignores the last pass.
fn Progress.is_optimal(self) -> Bool {
  if @best.peak == @bound { return true }
  @best.peak == @searched_floor and (@frame.last_pass is none or @last_pass_costs_nothing())
}

// Whether it's certain that letting the last pass go anywhere wouldn't lower the peak. This keeps
// no order that it finds, so it takes shortcuts with or without sizes.
fn Progress.last_pass_costs_nothing(self) -> Bool {
  any_order = Workload(Frame { ..@frame, last_pass: none })
  Search(any_order, @best.steps).run(@best.peak - 1, @full_width, takes_shortcuts: true)
    is :impossible
}

// The lowest peak that's still worth searching for.
fn Progress.floor(self) -> Int { max(@bound, @searched_floor) }

fn Progress.bisect(edit self, width: Int, takes_shortcuts: Bool) {
  // The first search has the peak that's already reached, since it may shorten the lifetimes.
  _ = @try_for(@best.peak, width, takes_shortcuts)
  var untried = @floor()
  while untried < @best.peak {
    target = (untried + @best.peak) / 2
    if not @try_for(target, width, takes_shortcuts) { untried = target + 1 }
  }
}

// Returns whether it found an order with no higher a peak than `target`.
fn Progress.try_for(edit self, target: Int, width: Int, takes_shortcuts: Bool) -> Bool {
  match @search.run(target, width, takes_shortcuts) {
    :found(sequence) => {
      @best = order_of(@frame, sequence)
      if @best.peak > target { panic("the search miscounted the buffers") }
      return true
    }
    :impossible => @searched_floor = target + 1
    :gave_up => {}
  }

  false
}

// The order is left as it is unless its peak gets lower.
fn Progress.slide_passes(edit self, effort: Int) {
  slid = order_of(@frame, slide.improve(@workload, @best.sequence, effort))
  if slid.peak < @best.peak { @best = slid }
}

fn order_of(frame: Frame, sequence: [Int]) -> Order {
  claim result.steps.size == frame.passes.size

  var steps = List.filled(frame.passes.size, -1)
  for step, pass in sequence {
    if steps[pass] >= 0 { panic("a pass was ordered twice") }
    steps[pass] = step
  }

  if steps.has(-1) { panic("a pass was left out of the order") }
  memory = tracks.alive_bytes(frame.buffers, steps, steps.size)
  Order { sequence, steps, peak: memory[tracks.most_crowded(memory)] }
}

// The better of two quick orders: the one in the description, and one that runs each pass only when
// another needs it.
fn first_guess(frame: Frame) -> Order {
  claim result.steps.size == frame.passes.size

  needs = graph_of(frame.passes.size, frame.dependencies())
  followers = needs.reversed()
  all = List.filled_by(frame.passes.size, pass => pass)
  unfollowed = all.filter(pass => followers.successors(pass).is_empty())
  listed = order_of(frame, ending_with(frame.last_pass, needs.postorder(all)))
  on_demand = order_of(frame, ending_with(frame.last_pass, needs.postorder(unfollowed)))
  if on_demand.peak < listed.peak { on_demand } else { listed }
}

// Moves `last` to the end, if there is one. Nothing needs it, so the order is still a legal one.
fn ending_with(last: Int?, passes: [u32]) -> List<Int> {
  others = passes.map(pass => Int(pass)).filter(pass => pass != last)
  if last is some(pass) { others + [pass] } else { others }
}
