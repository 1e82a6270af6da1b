// Improves an order by sliding each pass to the step where it does the most good.
//
// A search that has run out of width can't tell that a cheap move will keep a large buffer alive
// for most of the frame. A slide is judged on a whole order, so it can.
import ./workload { Workload }

// How hard some steps are on memory. Most slides can't lower the peak by themselves, so they're
// also judged by how many steps have it, and then by a sum in which crowded steps weigh the most.
data Strain { peak: Int = 0, steps_at_peak: Int = 0, squares: i128 = 0 }

Strain is Ordered

fn Strain.plus(self, other: Strain) -> Strain {
  peak = max(@peak, other.peak)
  Strain {
    peak,
    steps_at_peak: Int(@peak == peak) * @steps_at_peak
      + Int(other.peak == peak) * other.steps_at_peak,
    squares: @squares + other.squares,
  }
}

fn Strain.with_step(self, bytes: Int) -> Strain {
  @plus(Strain { peak: bytes, steps_at_peak: 1, squares: i128(bytes) * i128(bytes) })
}

// A frame in which some of the passes have run. Which buffers are alive doesn't depend on their
// order, so they can be run and taken back in any.
type Playback {
  workload: read Workload,
  users_run: List<Int>,  // For each buffer, how many of its passes have run.
  alive: Int,            // The bytes that are alive after those passes.
  work: Int = 0,         // Roughly how many values have been looked at.
}

fn Playback.new(workload: Workload) -> Playback {
  users_run = List.filled(workload.buffers.size, 0)
  Playback { workload, users_run, alive: workload.input_bytes() }
}

// Returns the bytes that are alive while the pass runs.
fn Playback.run(edit self, pass: Int) -> Int {
  var dying = 0
  for id in @workload.uses[pass] {
    buffer = @workload.buffers[id]
    @users_run[id] += 1
    use = @users_run[id]
    if buffer.begins_at(use) { @alive += buffer.bytes }
    if buffer.ends_at(use) { dying += buffer.bytes }
  }

  @work += 2 + @workload.uses[pass].size
  @alive -= dying
  @alive + dying
}

// Returns the bytes that were alive while the pass ran, if it was the latest.
fn Playback.take_back(edit self, pass: Int) -> Int {
  var born = 0
  for id in @workload.uses[pass] {
    buffer = @workload.buffers[id]
    use = @users_run[id]
    @users_run[id] -= 1
    if buffer.ends_at(use) { @alive += buffer.bytes }
    if buffer.begins_at(use) { born += buffer.bytes }
  }

  @alive -= born
  @alive + born
}

// Returns an order that's as legal as `sequence`, and whose peak is no higher. It stops when no
// slide helps, or when it has looked at roughly `effort` values.
pub fn improve(workload: Workload, take sequence: List<Int>, effort: Int) -> List<Int> {
  // To slide a pass later is to slide it earlier in a frame that runs backward.
  backward = workload.reversed()
  var effort_left = effort
  while effort_left > 0 {
    earlier = copy sequence
    effort_left -= sweep(edit sequence, workload, effort_left)
    sequence.reverse()
    effort_left -= sweep(edit sequence, backward, effort_left)
    sequence.reverse()
    if sequence == earlier { break }
  }

  sequence
}

// Slides each pass in turn to its best earlier step, and returns the work that it took.
fn sweep(edit sequence: List<Int>, workload: Workload, effort: Int) -> Int {
  var playback = Playback(workload)
  var memory = sequence.map(pass => playback.run(pass))
  for pass in sequence { _ = playback.take_back(pass) }
  for from in 0..sequence.size {
    if playback.work >= effort { break }
    _ = playback.run(sequence[from])
    (to, slides) = best_slide(sequence[..from + 1], memory, edit playback)
    sequence[to..from + 1].sort_by(pass => not slides[pass])
    for step in to..from + 1 { _ = playback.take_back(sequence[step]) }
    for step in to..from + 1 { memory[step] = playback.run(sequence[step]) }
  }

  playback.work
}

// Slides the latest of the passes that have run toward the start. It pushes ahead of it any that it
// needs, and overtakes the others. Returns the step where they'd best begin, and which they are.
fn best_slide(have_run: [Int], memory: [Int], edit playback: Playback) -> (Int, List<Bool>) {
  from = have_run.size - 1
  var before: List<Strain> = [Strain {}], after = Strain {}
  for step, bytes in memory { before.push(before[step].with_step(bytes)) }
  for bytes in memory[from + 1..] { after = after.with_step(bytes) }
  playback.work += memory.size

  var least = before[memory.size], best = from
  var slides = List.filled(memory.size, false), sliding = List<Int>(), overtaken = List<Int>()
  slides[have_run[from]] = true
  for step, pass in reverse have_run {
    if slides[pass] {
      sliding.push(pass)
      for needed in playback.workload.needs.successors(pass) { slides[needed] = true }
      continue
    }

    overtaken.push(pass)
    after = after.with_step(playback.take_back(pass))
    if after.peak > least.peak { break }
    var strain = before[step].plus(after)
    for other in sliding { strain = strain.with_step(playback.take_back(other)) }
    for other in sliding { _ = playback.run(other) }
    if strain < least { (least, best) = (strain, step) }
  }

  for pass in overtaken { _ = playback.run(pass) }
  (best, slides)
}
