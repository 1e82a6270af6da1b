// When buffers are alive, how crowded that makes each step, and which of them can share a track.
//
// A step is a moment in the frame, at which one pass or one folded pair runs. `steps` has the step
// of each pass.
import ./frame { Buffer }

// A run of steps, including both ends. So what a pass reads overlaps what it writes.
pub data Span { first: Int, last: Int } where first <= last

pub fn Span.covers(self, step: Int) -> Bool { @first <= step <= @last }

pub spec fn Span.is_within(self, step_count: Int) -> Bool { 0 <= @first and @last < step_count }

pub spec fn Span.is_apart_from(self, other: Span) -> Bool {
  @last < other.first or other.last < @first
}

// A buffer is alive from its first use to its last. An input is there from the start, and an output
// stays to the end.
pub spec fn is_alive(buffer: Buffer, steps: [Int], step: Int) -> Bool {
  users = buffer.writers + buffer.readers
  has_begun = buffer.is_input or any pass in users { steps.get(pass) is some(use) and use <= step }
  is_still_needed = buffer.is_output
    or any pass in users { steps.get(pass) is some(use) and use >= step }
  has_begun and is_still_needed
}

pub fn lifetime(buffer: Buffer, steps: [Int], step_count: Size) -> Span {
  claim every step in 0..step_count { result.covers(step) == is_alive(buffer, steps, step) }
  claim if (every step in steps { 0 <= step < step_count }) { result.is_within(step_count) }

  uses = buffer.users().map(pass => steps[pass])
  (some(first), some(last)) = (uses.min(), uses.max()) else panic("unused buffers were removed")
  Span {
    first: if buffer.is_input { 0 } else { first },
    last: if buffer.is_output { step_count - 1 } else { last },
  }
}

// How many buffers are alive at each step. This counts the frame's own buffers and knows nothing of
// folding, which is why a folded pair counts twice.
pub fn alive_counts(buffers: [Buffer], steps: [Int], step_count: Size) -> List<Int> {
  claim result.size == step_count
  claim every step in 0..step_count {
    result[step] == buffers.count(buffer => is_alive(buffer, steps, step))
  }

  var counts = List.filled(step_count, 0)
  for buffer in buffers {
    span = lifetime(buffer, steps, step_count)
    for step in span.first..span.last + 1 { counts[step] += 1 }
  }

  counts
}

// The bytes of all the buffers that are alive at a step.
pub spec fn memory_at(buffers: [Buffer], steps: [Int], step: Int) -> Int {
  buffers.sum(buffer => if is_alive(buffer, steps, step) { Int(buffer.bytes) } else { 0 })
}

pub fn alive_bytes(buffers: [Buffer], steps: [Int], step_count: Size) -> List<Int> {
  claim result.size == step_count
  claim every step in 0..step_count { result[step] == memory_at(buffers, steps, step) }

  var memory = List.filled(step_count, 0)
  for buffer in buffers {
    span = lifetime(buffer, steps, step_count)
    for step in span.first..span.last + 1 { memory[step] += buffer.bytes }
  }

  memory
}

// The step with the most memory, or the earliest of several.
pub fn most_crowded(memory: [Int]) -> Int {
  require memory.size > 0
  claim 0 <= result < memory.size
  claim every bytes in memory { bytes <= memory[result] }
  claim every step in 0..result { memory[step] < memory[result] }

  var best = 0
  for step, bytes in memory {
    if bytes > memory[best] { best = step }
  }

  best
}

// A track for each span. If the spans are in order of their first steps, this uses as few tracks as
// possible.
pub fn pack(spans: [Span]) -> List<Int> {
  claim result.size == spans.size
  claim every track in result { track >= 0 }
  claim every b in 0..spans.size {
    every a in 0..b {
      if result[a] == result[b] { spans[a].last < spans[b].first }
    }
  }

  var tracks = List<Int>(), busy_until = List<Int>()
  for at, span in spans {
    // A track is busy until the end of every span that it has been given.
    invariant every a in 0..at {
      0 <= tracks[a] < busy_until.size and spans[a].last <= busy_until[tracks[a]]
    }

    if busy_until.find_where(last => last < span.first) is some(track) {
      busy_until[track] = span.last
      tracks.push(track)
    } else {
      tracks.push(busy_until.size)
      busy_until.push(span.last)
    }
  }

  tracks
}

// The steps at which a track is taken.
type Track { spans: List<Span> }
  claim every b in 0..@spans.size {
    every a in 0..b { @spans[a].last < @spans[b].first }
  }

// Adds the span, or returns false if it overlaps one that's there.
fn Track.try_add(edit self, span: Span) -> Bool {
  claim result == every taken in old @spans { taken.is_apart_from(span) }
  claim every taken in old @spans { @spans.has(taken) }
  claim if result { @spans.has(span) } else { @spans == old @spans }

  at = @spans.partition_point(taken => taken.last < span.first)
  if at < @spans.size and @spans[at].first <= span.last { return false }
  @spans.insert(at, span)
  true
}

// Gives each span in turn the lowest track where it overlaps nothing. Unlike `pack`, it can put a
// span ahead of those that a track already has, but it's several times slower.
pub fn pack_into_gaps(spans: [Span]) -> List<Int> {
  claim result.size == spans.size
  claim every track in result { track >= 0 }
  claim every b in 0..spans.size {
    every a in 0..b {
      if result[a] == result[b] { spans[a].is_apart_from(spans[b]) }
    }
  }

  var numbers = List<Int>(), tracks = List<Track>()
  for at, span in spans {
    invariant every a in 0..at {
      0 <= numbers[a] < tracks.size and tracks[numbers[a]].spans.has(spans[a])
    }

    numbers.push(place(edit tracks, span))
  }

  numbers
}

// Adds the span to the first track that has room, or else to a new one, and returns its number.
fn place(edit tracks: List<Track>, span: Span) -> Int {
  claim 0 <= result < tracks.size and tracks[result].spans.has(span)
  claim tracks.size >= (old tracks).size
  claim every number, track in old tracks {
    every taken in track.spans {
      tracks[number].spans.has(taken) and (number != result or taken.is_apart_from(span))
    }
  }

  for number in 0..tracks.size {
    if tracks[number].try_add(span) { return number }
  }

  tracks.push(Track { spans: [span] })
  tracks.size - 1
}
