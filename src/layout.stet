// Where the chart's columns and rows go, in pixels.
import unicode
import ./plan { Plan }
import ./wording

pub const margin = 28
pub const tracks_left = 92
pub const track_height = 38
pub const crowding_height = 64

// How far a buffer's name starts from its bar's first step.
pub const label_offset = 9

const min_step_width = 58
const roomy_step_width = 120
const min_width = 820
const heading_height = 104

pub data Layout {
  step_xs: List<Int>,
  tracks_right: Int,
  width: Int,
  passes_y: Int,
  tracks_bottom: Int,
  crowding_bottom: Int,
}

// All text is in a fixed-width font, whose characters are a little over 0.6 of its size.
pub fn text_width(text: Str, font_size: Int = 12) -> Int {
  (unicode.display_width(text) * font_size * 61).ceil_div(100)
}

// How far a pass's name reaches, both upward and to the right, at 45 degrees.
fn slanted_reach(plan: Plan, step: Int) -> Int {
  text_width(wording.pass_label(plan, step)) * 71 / 100 + 24
}

// Each step's position, and then the tracks' right edge. A step is widened where a buffer's name
// would otherwise run into the next one on its track.
fn step_edges(plan: Plan) -> List<Int> {
  ending_at = plan.bars.group_by(bar => bar.span.last)
  var edges: List<Int> = [tracks_left + 30]

  // A short frame spreads out to use the page.
  even_share = (min_width - margin - edges[0]) / plan.columns.size
  step_width = even_share.clamp(min_step_width, roomy_step_width)
  for step in 0..plan.columns.size {
    var next = edges[step] + step_width
    if ending_at.get(step) is some(bars) {
      for bar in bars {
        label_end = edges[bar.span.first] + label_offset + text_width(wording.bar_label(plan, bar))
        next = max(next, label_end + 5)
      }
    }

    edges.push(next)
  }

  edges
}

pub fn Layout.new(plan: Plan) -> Layout {
  edges = step_edges(plan)
  tracks_right = edges[plan.columns.size]
  headings_width = max(
    text_width(wording.title(plan), 20),
    max(text_width(wording.totals(plan)), text_width(wording.crowding(plan))),
  )
  var right = max(tracks_right, margin + headings_width), names_height = 0
  for step in 0..plan.columns.size {
    reach = slanted_reach(plan, step)
    right = max(right, edges[step] + reach)
    names_height = max(names_height, reach)
  }

  passes_y = heading_height + names_height
  tracks_bottom = passes_y + 26 + plan.track_count() * track_height
  Layout {
    step_xs: edges[..plan.columns.size],
    tracks_right,
    width: max(min_width, right + margin),
    passes_y,
    tracks_bottom,
    crowding_bottom: tracks_bottom + 30 + crowding_height,
  }
}

pub fn Layout.track_y(self, track: Int) -> Int { @passes_y + 52 + track * track_height }
