// These tests run the real main on a simulated machine. Those in end_to_end/ take a subject each,
// and share the helpers here.
import server/scenarios { CommandResult, read_file, run_command, write_file }

pub const stereo = """
  frame Hall
  pass light.L writes hdr.L
  pass light.R writes hdr.R
  pass debug reads hdr.L writes view
  pass warp reads hdr.L hdr.R writes panel
  pass cursor.R writes panel
  output panel
  """

const stereo_text = """
  Hall
  4 passes in 3 steps, 3 buffers on 2 tracks.
  Most crowded: 3 buffers alive at step 2, warp. No order of these steps needs fewer.

  step  alive  pass
     1      2  light ×2
     2      3  warp
     3      1  cursor.R

  track  from  to  buffer
      1     1   2  hdr ×2
      2     2   3  panel

  Removed passes: debug.
  Removed buffers: view.
  Not folded (cursor): cursor.R has no matching cursor.L.

  """

pub const light_frame =
  "pass light writes color\npass warp reads color writes panel\noutput panel\n"

pub const light_sizes = "size 1024x1024x8 color\nsize 1024x1024x4 panel\n"

table Word    | text: Str {
  pass        | "\npass"
  output      | "\noutput"
  input       | "\ninput"
  last        | "\nlast"
  reads       | "reads"
  writes      | "writes"
  left        | "a.L"
  right       | "a.R"
  shared_name | "a"
  other       | "b.L"
}

// The machine starts with `stereo` in the file `in`.
pub fn with_tool(scene: fn()) {
  scenarios.run(main, autostart: false, files: [("in", stereo)], scene)
}

pub fn refusal(exit_code: u8, message: Str) -> CommandResult {
  CommandResult { exit_code, stderr: "passchart: {message}\n" }
}

pub fn expect_plan(description: Str, budget: Int? = none, exit_code: u8 = 0, expected: Str) {
  options = if budget is some(limit) { "--text --budget {limit}" } else { "--text" }
  with_tool(() => {
    expect run_command(options, input: description) == CommandResult { exit_code, stdout: expected }
  })
}

pub fn expect_mistake(description: Str, message: Str) {
  with_tool(() => {
    expect run_command("--text", input: description) == refusal(1, message)
  })
}

test "prints the plan of a file or of standard input, or saves it" with scenarios {
  with_tool(() => {
    expect run_command("in --text") == CommandResult { stdout: stereo_text }
    expect run_command("--text", input: stereo) == CommandResult { stdout: stereo_text }
    expect run_command("in --text -o plan") == CommandResult {}
    expect read_file("plan") == stereo_text
    expect run_command("in --no-fold").stdout.contains("4 passes in 4 steps, 3 buffers on 3 tracks")
  })
}

test "the chart is what's printed or saved unless text is asked for" with scenarios {
  with_tool(() => {
    svg = chart.draw(plan.make(parse.parse(stereo), true))
    expect run_command("in") == CommandResult { stdout: svg }
    expect run_command("in -o chart.svg") == CommandResult {}
    expect read_file("chart.svg") == svg
  })
}

test "a failure has a message and an exit code, and leaves files alone" with scenarios {
  with_tool(() => {
    write_file("out", "earlier")
    expect run_command("-o out", input: "\noutput x")
      == refusal(1, "line 2: no pass writes the output `x`")
    expect read_file("out") == "earlier"
    write_file("binary", [u8(0xff)])
    expect run_command("binary") == refusal(1, "the description isn't UTF-8")
    expect run_command("missing") == refusal(2, "\"missing\": no such file or folder")
    expect run_command("in -o ./in").exit_code == 2
    expect read_file("in") == stereo
  })
}

test "any words are either refused or charted" (words: List<Word>) {
  text = "output z\npass y reads a.L writes z\npass x writes a.L "
    + words.map(word => word.text).join(" ")
  frame = parse.parse(text) catch _ { return }
  planned = plan.make(frame, true)
  expect planned.peak() >= 2 and chart.draw(planned).ends_with("</svg>\n")
}
