// Draws a plan as SVG: passes across the top, buffers on tracks beneath them, and then the
// crowding.
import markup
import ./bars { Bar }
import ./frame { eye_of }
import ./layout {
  Layout, allocation_y, caption_line_height, crowding_height, crowding_y, label_offset, margin,
  text_width, title_y, totals_y, track_height,
}
import ./plan { Budget, Plan }
import ./wording

const style: Html = embed "style.html"

// These are also the names of classes in the style sheet.
type Tint = left | right | shared
type Dot = write | read

// The color of a pass or a buffer, or both eyes' colors if it's folded.
fn tints_of(first_name: Str, count: Int) -> List<Tint> {
  if count == 2 { return [:left, :right] }
  match eye_of(first_name) {
    some(:left) => [:left]
    some(:right) => [:right]
    none => [:shared]
  }
}

pub fn draw(plan: Plan, budget: Budget? = none) -> Text {
  layout = Layout(plan, budget)
  (width, height) = (layout.width, layout.height())
  rows = lanes(plan, layout) + crowding(plan, layout) + passes(plan, layout) + bars(plan, layout)
  svg: Html = """
    <svg xmlns="http://www.w3.org/2000/svg" width="{width}" height="{height}" viewBox="0 0 {width} {height}">
    <title>{wording.title(plan)}</title>
    {style}<rect class="paper" width="{width}" height="{height}"/>
    <text class="title" x="{margin}" y="{title_y}">{wording.title(plan)}</text>
    <text class="quiet" x="{margin}" y="{totals_y}">{wording.totals(plan)}</text>
    <text class="alarm" x="{margin}" y="{crowding_y}">{wording.crowding(plan)}</text>
    {allocation(plan, budget)}{rows}
    {legend(layout.legend_y())}{notes(layout)}</svg>

    """
  svg.xml()
}

// The heading's fourth line, if it has one.
fn allocation(plan: Plan, budget: Budget?) -> Html {
  sentence = wording.allocation(plan, budget) else return ""
  ink = if budget is some(limit) and not plan.is_within(limit) { "alarm" } else { "quiet" }
  "<text class='{ink}' x='{margin}' y='{allocation_y}'>{sentence}</text>\n"
}

// Draws the lines of a caption one above another, with the last at `y`.
fn stacked(lines: [Text], y: Int, draw_line: fn(Str, Int) -> Html) -> List<Html> {
  List.filled_by(
    lines.size,
    at => draw_line(lines[at], y - (lines.size - 1 - at) * caption_line_height),
  )
}

fn row_label(layout: Layout, text: Str, y: Int) -> Html {
  "<text class='quiet' x='{layout.tracks_left - 8}' y='{y + 4}' text-anchor='end'>{text}</text>\n"
}

fn lanes(plan: Plan, layout: Layout) -> List<Html> {
  var parts = List<Html>()
  width = layout.tracks_right - layout.tracks_left
  for track in 0..plan.track_count() {
    y = layout.track_y(track)
    caption = wording.track_caption(plan, track)
    parts.append(stacked(caption, y, (line, line_y) => row_label(layout, line, line_y)))
    if track % 2 == 0 {
      parts.push("""
        <rect class="lane" x="{layout.tracks_left}" y="{y - 26}" width="{width}" height="{track_height}"/>
        """)
    }
  }

  parts
}

// A column for each step's memory, or its count without sizes, and the mark on the most crowded.
fn crowding(plan: Plan, layout: Layout) -> List<Html> {
  bottom = layout.crowding_bottom
  mark_x = layout.step_xs[plan.crowded_step]
  top = layout.passes_y - 17
  width = layout.mark_width
  var parts: List<Html> = [row_label(layout, "alive", bottom - 8)]
  parts.push("""
    <rect class="crowded" x="{mark_x - width / 2}" y="{top}" width="{width}" height="{bottom + 6 - top}" rx="8"/>
    <text class="alarm" x="{mark_x}" y="{bottom + 24}" text-anchor="middle">most crowded</text>

    """)
  for step, bytes in plan.memory {
    x = layout.step_xs[step]
    height = bytes.mul_div(crowding_height, plan.peak(), :ceiling) else panic("the peak isn't 0")
    (fill, ink) = if bytes == plan.peak() { ("peak", "alarm") } else { ("count", "quiet") }
    caption = stacked(wording.column_caption(plan, step), bottom - height - 5, (line, y) => """
      <text class="{ink}" x="{x}" y="{y}" text-anchor="middle">{line}</text>
      """)
    parts.push("""
      <g class="alive"><rect class="{fill}" x="{x - 14}" y="{bottom - height}" width="28" height="{height}"/>
      {caption}</g>

      """)
  }

  parts
}

// Each pass has a numbered head, its name, and a line down to its lowest dot.
fn passes(plan: Plan, layout: Layout) -> List<Html> {
  var lowest_tracks = List.filled(plan.columns.size, 0)
  for bar in plan.bars {
    for pass in plan.frame.buffers[bar.buffers[0]].users() {
      edit lowest = lowest_tracks[plan.steps[pass]]
      lowest = max(lowest, bar.track)
    }
  }

  y = layout.passes_y
  var parts: List<Html> = [row_label(layout, "passes", y)]
  parts.push("<path class='rail' d='M{layout.tracks_left} {y}H{layout.tracks_right}'/>\n")
  for step, column in plan.columns {
    x = layout.step_xs[step]
    names = column.map(pass => plan.frame.passes[pass])
    parts.push("""
      <g class="pass"><title>{names.join(" and ")}</title>
      <path class="stem" d="M{x} {y}V{layout.track_y(lowest_tracks[step])}"/>
      {head(x, y, tints_of(names[0], names.size))}
      <text class="number" x="{x}" y="{y + 4}" text-anchor="middle">{step + 1}</text>
      <text transform="translate({x + 6} {y - 21}) rotate(-45)">{wording.pass_label(plan, step)}</text></g>

      """)
  }

  parts
}

// A folded pair's head is half in each eye's color.
fn head(x: Int, y: Int, tints: [Tint]) -> Html {
  whole: Html = "<circle class='{tints[0].name}' cx='{x}' cy='{y}' r='13'/>"
  second = tints.get(1) else return whole
  "{whole}<path class='{second.name}' d='M{x} {y - 13}a13 13 0 0 1 0 26z'/>"
}

// A line for each buffer, so that a folded pair is twice as thick.
fn strands(from: Int, to: Int, y: Int, tints: [Tint]) -> List<Html> {
  var parts = List<Html>()
  for at, tint in tints {
    top = y - 3 * tints.size + 6 * at
    parts.push(
      "<rect class='{tint.name}' x='{from}' y='{top}' width='{to - from}' height='6' rx='3'/>"
    )
  }

  parts
}

fn dot(kind: Dot, x: Int, y: Int) -> Html {
  radius = if kind == :write { 7 } else { 5 }
  "<circle class='{kind.name}' cx='{x}' cy='{y}' r='{radius}'/>"
}

fn bars(plan: Plan, layout: Layout) -> List<Html> {
  plan.bars.map(bar => draw_bar(plan, layout, bar))
}

// An input comes in from the left edge, and an output runs on to the right one.
fn draw_bar(plan: Plan, layout: Layout, bar: Bar) -> Html {
  buffer = plan.frame.buffers[bar.buffers[0]]
  names = bar.buffers.map(id => plan.frame.buffers[id].name)
  y = layout.track_y(bar.track)
  first_x = layout.step_xs[bar.span.first]
  from = if buffer.is_input { layout.tracks_left } else { first_x - 12 }
  to = if buffer.is_output { layout.tracks_right } else { layout.step_xs[bar.span.last] + 12 }
  var dots = List<Html>()
  for (kind, users) in [(Dot.write, buffer.writers), (Dot.read, buffer.readers)] {
    for step in Set.of(users.map(pass => plan.steps[pass])) {
      dots.push(dot(kind, layout.step_xs[step], y))
    }
  }

  """
    <g class="buffer"><title>{names.join(" and ")}</title>
    {strands(from, to, y, tints_of(buffer.name, names.size))}{dots}
    <text class="name" x="{first_x + label_offset}" y="{y - 11}">{wording.bar_caption(plan, bar)}</text></g>

    """
}

fn legend(y: Int) -> List<Html> {
  colors: List<(Text, List<Tint>)> = [
    ("left eye", [:left]),
    ("right eye", [:right]),
    ("both, folded: counts twice", [:left, :right]),
    ("shared", [:shared]),
  ]
  var parts = List<Html>(), x = margin
  for kind in Dot.all {
    parts.push("{dot(kind, x + 7, y)}<text x='{x + 21}' y='{y + 4}'>{kind.name}</text>\n")
    x += 45 + text_width(kind.name)
  }

  for (label, tints) in colors {
    parts.push("{strands(x, x + 28, y, tints)}<text x='{x + 35}' y='{y + 4}'>{label}</text>\n")
    x += 59 + text_width(label)
  }

  parts
}

fn notes(layout: Layout) -> List<Html> {
  var parts = List<Html>()
  for at, line in layout.note_lines {
    parts.push("<text class='quiet' x='{margin}' y='{layout.note_y(at)}'>{line}</text>\n")
  }

  parts
}
