// How large the chart's page is, and where its heading, columns, rows and notes go, in pixels.
import unicode
import unicode/wrapping
import ./plan { Budget, Plan }
import ./wording

pub const margin = 28
pub const track_height = 38
pub const crowding_height = 64
pub const caption_line_height = 15

// How far a buffer's name starts from its bar's first step.
pub const label_offset = 9

// The heading's lines. Only a frame with sizes has the fourth.
pub const title_y = 42
pub const totals_y = title_y + 24
pub const crowding_y = totals_y + line_height
pub const allocation_y = crowding_y + line_height

const line_height = 19
const min_tracks_left = 92
const min_mark_width = 44
const min_step_width = 58
const roomy_step_width = 120
const min_width = 820
const max_note_width = 1100

pub data Layout {
  width: Int,
  step_xs: List<Int>,
  tracks_left: Int,
  tracks_right: Int,
  passes_y: Int,
  crowding_bottom: Int,
  mark_width: Int,
  note_lines: List<Text>,  // The notes, wrapped to fit the page.
}

// All text is in a fixed-width font, whose characters are a little over 0.6 of its size.
pub fn text_width(text: Str, font_size: Int = 12) -> Int {
  (unicode.display_width(text) * font_size * 61).ceil_div(100)
}

// How far a pass's name reaches, both upward and to the right, at 45 degrees.
fn slanted_reach(plan: Plan, step: Int) -> Int {
  text_width(wording.pass_label(plan, step)) * 71 / 100 + 24
}

// The widest of `count` captions, with a gap on both sides. Without sizes, they need no extra room.
fn room_for_sizes(plan: Plan, count: Int, caption: fn(Int) -> List<Text>) -> Int {
  if not plan.frame.has_sizes { return 0 }
  var widest = 0
  for at in 0..count {
    for line in caption(at) { widest = max(widest, text_width(line)) }
  }

  widest + 16
}

// Each step's position, and then the tracks' right edge. A step is widened where a buffer's name
// would otherwise run into the next one on its track.
fn step_edges(plan: Plan, tracks_left: Int, column_width: Int) -> List<Int> {
  ending_at = plan.bars.group_by(bar => bar.span.last)
  var edges: List<Int> = [tracks_left + max(30, column_width / 2)]

  // A short frame spreads out to use the page.
  even_share = (min_width - margin - edges[0]) / plan.columns.size
  step_width = max(even_share.clamp(min_step_width, roomy_step_width), column_width)
  for step in 0..plan.columns.size {
    var next = edges[step] + step_width
    if ending_at.get(step) is some(bars) {
      for bar in bars {
        label_end =
          edges[bar.span.first] + label_offset + text_width(wording.bar_caption(plan, bar))
        next = max(next, label_end + 5)
      }
    }

    edges.push(next)
  }

  edges
}

// The width of the heading's longest line, and the baseline of its last.
fn measure_heading(plan: Plan, budget: Budget?) -> (Int, Int) {
  width = max(
    text_width(wording.title(plan), 20),
    max(text_width(wording.totals(plan)), text_width(wording.crowding(plan))),
  )
  allocation = wording.allocation(plan, budget) else return (width, crowding_y)
  (max(width, text_width(allocation)), allocation_y)
}

fn wrap_notes(plan: Plan, page_width: Int) -> List<Text> {
  room = min(page_width - 2 * margin, max_note_width)
  wording.notes(plan).flat_map(note => {
    wrapping.at_spaces(note, F64(room), line => F64(text_width(line)))
  })
}

pub fn Layout.new(plan: Plan, budget: Budget? = none) -> Layout {
  caption_width =
    room_for_sizes(plan, plan.track_count(), track => wording.track_caption(plan, track))
  tracks_left = max(min_tracks_left, caption_width)
  column_width = room_for_sizes(plan, plan.columns.size, step => wording.column_caption(plan, step))
  edges = step_edges(plan, tracks_left, column_width)
  tracks_right = edges[plan.columns.size]
  (heading_width, heading_bottom) = measure_heading(plan, budget)
  var right = max(tracks_right, margin + heading_width), names_height = 0
  for step in 0..plan.columns.size {
    reach = slanted_reach(plan, step)
    right = max(right, edges[step] + reach)
    names_height = max(names_height, reach)
  }

  var width = max(min_width, right + margin)
  note_lines = wrap_notes(plan, width)

  // One long name can't be wrapped.
  for line in note_lines { width = max(width, text_width(line) + 2 * margin) }

  // Sizes add a line to the columns' captions.
  extra_caption = if plan.frame.has_sizes { line_height } else { 0 }
  passes_y = heading_bottom + line_height + names_height
  tracks_bottom = passes_y + 26 + plan.track_count() * track_height
  Layout {
    width,
    step_xs: edges[..plan.columns.size],
    tracks_left,
    tracks_right,
    passes_y,
    crowding_bottom: tracks_bottom + 30 + extra_caption + crowding_height,
    mark_width: max(min_mark_width, column_width),
    note_lines,
  }
}

pub fn Layout.track_y(self, track: Int) -> Int { @passes_y + 52 + track * track_height }

pub fn Layout.legend_y(self) -> Int { @crowding_bottom + 62 }

pub fn Layout.note_y(self, line: Int) -> Int { @legend_y() + 34 + line * line_height }

// The page ends where one more line of notes would go.
pub fn Layout.height(self) -> Int { @note_y(@note_lines.size) }
