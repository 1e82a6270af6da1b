test "a lifetime runs from first use to last, or to the frame's edge" {
  steps = [3, 1, 2]
  buffer = Buffer { name: "a", writers: [1], readers: [0, 2] }
  expect lifetime(buffer, steps, 6) == Span { first: 1, last: 3 }
  expect lifetime(Buffer { ..buffer, is_output: true }, steps, 6) == Span { first: 1, last: 5 }
  expect lifetime(Buffer { ..buffer, readers: [] }, steps, 6) == Span { first: 1, last: 1 }
  expect lifetime(Buffer { name: "b", readers: [2], is_input: true }, steps, 6)
    == Span { first: 0, last: 2 }
}

test "a buffer that a pass reads doesn't share a track with one that it writes" {
  spans = [Span { first: 0, last: 1 }, Span { first: 1, last: 2 }, Span { first: 2, last: 2 }]
  expect pack(spans) == [0, 1, 0]
}

expect most_crowded([1, 4, 2, 4]) == 1

type SmallStep = Int where 0 <= it < 12

test "there are only as many tracks as spans that overlap" (ends: List<(SmallStep, SmallStep)>) {
  spans = ends.map(((a, b)) => Span { first: min(a, b), last: max(a, b) }).sorted_by(s => s.first)
  most = List.filled_by(12, step => spans.count(span => span.covers(step))).max()
  expect Set.of(pack(spans)).size == most
}

test "each span gets the lowest track that's free, in any order" (
  ends: List<(SmallStep, SmallStep)>,
) {
  spans = ends.map(((a, b)) => Span { first: min(a, b), last: max(a, b) })
  var taken = Set<(Int, Int)>()
  for at, track in pack_into_gaps(spans) {
    steps = List.filled_by(12, step => step).filter(step => spans[at].covers(step))
    for lower in 0..track { expect steps.any(step => taken.has((lower, step))) }
    expect not steps.any(step => taken.has((track, step)))
    taken.extend(steps.map(step => (track, step)))
  }
}
