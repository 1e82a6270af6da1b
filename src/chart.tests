import ./parse { parse }
import ./plan as planning

fn chart_of(text: Str) -> Text { draw(planning.make(parse(text), true)) }

test "a folded pair has one head, one bar and one dot for each use" {
  svg = chart_of(
    "pass a.L writes x.L\npass a.R writes x.R\npass b reads x.L x.R writes y\noutput y"
  )
  expect svg.count("class=\"pass\"") == 2 and svg.count("class=\"buffer\"") == 2
  expect svg.contains(">a ×2<") and svg.contains(">x ×2<")

  // The legend has one more of each dot.
  expect svg.count("class='write'") == 3 and svg.count("class='read'") == 2
}

test "names can't add markup" {
  svg = chart_of("frame <b>&\npass <i> writes <u>\npass <s> writes <q>\noutput <u>")
  expect not svg.contains(each("<b>", "<i>", "<u>", "<s>", "<q>"))
  expect svg.contains("&lt;b&gt;&amp;")
}

test "a long name widens its own step, and stays on the page" {
  name = "w".repeat(200)
  layout =
    Layout(planning.make(parse("pass a writes x {name}\npass b reads x writes y\noutput y"), true))
  expect layout.step_xs[1] > layout.step_xs[0] + label_offset + text_width(name)
  expect layout.tracks_right - layout.step_xs[1] == 120 and layout.width > layout.tracks_right
}

test "the page is wide enough for a long name in a note" {
  name = "w".repeat(200)
  plan = planning.make(parse("pass a writes x\npass {name}\noutput x"), true)
  layout = Layout(plan)
  expect layout.width == text_width("{name}.") + 2 * margin
  expect draw(plan).contains("viewBox=\"0 0 {layout.width} {layout.height()}\"")
}

const two_passes = "pass light writes hdr\npass tone reads hdr writes ldr\noutput ldr\n"

test "sizes are shown by each bar, track and column, and in the heading" {
  svg = chart_of(two_passes + "size 1024x1024x8 hdr\nsize 1024x1024x4 ldr")
  text = each("hdr, 8.00 MiB", "4.00 MiB", "12.00 MiB", "2 buffers", "The tracks take 12.00 MiB.")
  expect svg.count(">{text}<") == 1
}

test "a column is red only if it ties with the most memory to the byte" {
  frame = two_passes + "pass warp reads ldr writes panel\noutput panel\nsize 4096 hdr ldr\n"
  expect chart_of(frame + "size 4096 panel").count("class=\"peak\"") == 2
  expect chart_of(frame + "size {each(4095, 4097)} panel").count("class=\"peak\"") == 1
}
