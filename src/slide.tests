import ./frame { Frame }
import ./helpers { possible_last_passes, scrambled_frame, with_sizes }
import ./order
import ./parse { parse }
import ./prune { prune }
import ./tracks

fn improved(frame: Frame, sequence: [Int], effort: Int = order.default_effort) -> List<Int> {
  improve(Workload(frame), sequence, effort)
}

fn steps_of(sequence: [Int]) -> List<Int> {
  List.filled_by(sequence.size, pass => sequence.find(pass) else panic("a pass was left out"))
}

fn peak_of(frame: Frame, sequence: [Int]) -> Int {
  memory = tracks.alive_bytes(frame.buffers, steps_of(sequence), sequence.size)
  memory.max() else panic("a frame has a pass")
}

fn is_legal(frame: Frame, sequence: [Int]) -> Bool {
  steps = steps_of(sequence)
  frame.dependencies().all(((pass, needed)) => steps[needed] < steps[pass])
    and (frame.last_pass is none or frame.last_pass == sequence.last())
}

test "a pass takes along one that it needs, though that gains nothing by itself" {
  frame = parse("""
    pass draw writes map tiles
    pass probe reads tiles writes cube
    pass filter reads cube writes sky
    pass blur reads map writes soft
    pass shrink reads soft writes cache
    output sky cache
    size 100 map soft
    size 500 cube
    size 1 tiles sky cache
    """)
  listed: List<Int> = [0, 1, 2, 3, 4]
  expect peak_of(frame, listed) == 601
  expect peak_of(frame, improved(frame, listed)) == 502
  expect improved(frame, listed, effort: 0) == listed
}

test "sliding keeps an order legal, and leaves no move of one pass that lowers its peak" (
  seed: u32,
  has_last_pass: Bool,
) {
  var frame = with_sizes(prune(scrambled_frame(seed, 8)).frame, seed)
  if has_last_pass { frame.last_pass = possible_last_passes(frame).first() }
  guess = order.choose(frame, effort: 0).order
  hurried = improved(frame, guess.sequence, effort: 200)
  sequence = improved(frame, guess.sequence)
  expect is_legal(frame, hurried) and is_legal(frame, sequence)
  peak = peak_of(frame, sequence)
  expect peak <= peak_of(frame, hurried) <= guess.peak
  for from in 0..sequence.size {
    for to in 0..sequence.size {
      var moved = copy sequence
      pass = moved.remove(from)
      moved.insert(to, pass)
      if is_legal(frame, moved) { expect peak_of(frame, moved) >= peak }
    }
  }
}
