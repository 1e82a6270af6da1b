// Gives each buffer, or each folded pair, a bar on a track.
import ./fold { Folding }
import ./frame { Frame }
import ./groups { groups_of, is_group, is_grouped }
import ./symmetry { matches_exactly, matches_partner }
import ./tracks { Span, is_alive }

// One buffer, or a folded pair, on its track. A pair has both eyes' bytes.
pub data Bar { buffers: List<Int>, bytes: Int, span: Span, track: Int }

// Whether the bar covers just the steps at which its buffer is alive, and that goes for both eyes'.
pub spec fn spans_lifetimes(bar: Bar, frame: Frame, steps: [Int], step_count: Int) -> Bool {
  bar.span.is_within(step_count) and every id in bar.buffers {
    frame.buffers.get(id) is some(buffer)
      and every step in 0..step_count { bar.span.covers(step) == is_alive(buffer, steps, step) }
  }
}

// Whether the bar is as large as its buffer, or as both eyes' together.
pub spec fn holds_buffers(bar: Bar, frame: Frame) -> Bool {
  bar.bytes == bar.buffers.sum(id => frame.buffers.get(id).map(buffer => Int(buffer.bytes)) else 0)
}

pub spec fn fit_tracks(bars: [Bar], sizes: [Int]) -> Bool {
  every bar in bars { sizes.get(bar.track) is some(size) and bar.bytes <= size }
}

// Whether no track takes more than a bar on it needs.
pub spec fn fill_tracks(bars: [Bar], sizes: [Int]) -> Bool {
  every track, size in sizes {
    size >= 0 and (size == 0 or any bar in bars { bar.track == track and bar.bytes == size })
  }
}

// Whether no two bars on a track share a step.
pub spec fn are_apart(bars: [Bar]) -> Bool {
  every b in 0..bars.size {
    every a in 0..b {
      if bars[a].track == bars[b].track { bars[a].span.is_apart_from(bars[b].span) }
    }
  }
}

pub spec fn run_together(partners: [Int], steps: [Int]) -> Bool {
  every pass, partner in partners { steps.get(partner) == steps.get(pass) }
}

pub fn pack_bars(frame: Frame, folding: Folding, steps: [Int], step_count: Size) -> List<Bar> {
  proved require matches_exactly(frame, folding) and run_together(folding.pass_partners, steps)
  proved require every step in steps { 0 <= step < step_count }
  claim is_grouped(result.map(bar => bar.buffers), folding.buffer_partners)
  claim every bar in result {
    bar.track >= 0 and spans_lifetimes(bar, frame, steps, step_count)
  }

  claim every bar in result { holds_buffers(bar, frame) }
  claim are_apart(result)

  groups = groups_of(folding.buffer_partners)
  var bars = groups.map(buffers => bar_for(buffers, frame, folding, steps, step_count))
  prove bars.map(bar => bar.buffers) == groups
  spec unsorted = bars

  // Without sizes, a folded pair doesn't go ahead of the others. Ties stay in the order named.
  bars.sort_by(
    bar => (if frame.has_sizes { -bar.bytes } else { 0 }, bar.span.first, -bar.span.last)
  )
  prove is_permutation(bars.map(bar => bar.buffers), groups) by {
    permutation_map(bars, unsorted, bar => bar.buffers)
  }

  prove is_grouped(bars.map(bar => bar.buffers), folding.buffer_partners)
  prove every bar in bars { spans_lifetimes(bar, frame, steps, step_count) }
  prove every bar in bars { holds_buffers(bar, frame) }
  place_on_tracks(edit bars, frame.has_sizes)
  bars
}

fn place_on_tracks(edit bars: List<Bar>, should_fill_gaps: Bool) {
  claim bars.size == (old bars).size
  claim every at, bar in bars {
    bar.buffers == (old bars)[at].buffers and bar.span == (old bars)[at].span and bar.track >= 0
  }

  claim every at, bar in bars { bar.bytes == (old bars)[at].bytes }
  claim bars.map(bar => bar.buffers) == (old bars).map(bar => bar.buffers)
  claim are_apart(bars)

  spans = bars.map(bar => bar.span)
  numbers = if should_fill_gaps { tracks.pack_into_gaps(spans) } else { tracks.pack(spans) }
  for at, track in numbers { bars[at].track = track }
}

// Each track takes as much as its largest bar.
pub fn size_tracks(bars: [Bar]) -> List<Int> {
  claim fit_tracks(bars, result) and fill_tracks(bars, result)

  var sizes = List<Int>()
  for bar in bars {
    sizes.grow_to(bar.track + 1, 0)
    sizes[bar.track] = max(sizes[bar.track], bar.bytes)
  }

  sizes
}

// Folded buffers are used at the same steps, so either one's lifetime stands for both.
fn bar_for(buffers: [Int], frame: Frame, folding: Folding, steps: [Int], step_count: Size) -> Bar {
  proved require matches_exactly(frame, folding) and run_together(folding.pass_partners, steps)
  proved require every step in steps { 0 <= step < step_count }
  proved require is_group(buffers, folding.buffer_partners)
  claim result.buffers == buffers and spans_lifetimes(result, frame, steps, step_count)
  claim holds_buffers(result, frame)

  bytes = buffers.sum(id => frame.buffers[id].bytes)
  Bar {
    buffers,
    bytes,
    span: tracks.lifetime(frame.buffers[buffers[0]], steps, step_count),
    track: 0,
  }
}
