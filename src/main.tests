// These tests run the real main on a simulated machine.
import server/scenarios { CommandResult, read_file, read_file_bytes, run_command, write_file }

const stereo = """
  frame Hall
  pass light.L writes hdr.L
  pass light.R writes hdr.R
  pass debug reads hdr.L writes view
  pass warp reads hdr.L hdr.R writes panel
  pass cursor.R writes panel
  output panel
  """

const stereo_text = """
  Hall
  4 passes in 3 steps, 3 buffers on 2 tracks.
  Most crowded: 3 buffers alive at step 2, warp. No order of these steps needs fewer.

  step  alive  pass
     1      2  light ×2
     2      3  warp
     3      1  cursor.R

  track  from  to  buffer
      1     1   2  hdr ×2
      2     2   3  panel

  Removed passes: debug.
  Removed buffers: view.
  Not folded (cursor): cursor.R has no matching cursor.L.

  """

fn with_tool(scene: fn()) {
  scenarios.run(main, autostart: false, files: [("in", stereo)], scene)
}

fn refusal(exit_code: u8, message: Str) -> CommandResult {
  CommandResult { exit_code, stderr: "passchart: {message}\n" }
}

fn expect_plan(description: Str, budget: Int? = none, exit_code: u8 = 0, expected: Str) {
  options = if budget is some(limit) { "--text --budget {limit}" } else { "--text" }
  with_tool(() => {
    expect run_command(options, input: description) == CommandResult { exit_code, stdout: expected }
  })
}

fn expect_mistake(description: Str, message: Str) {
  with_tool(() => {
    expect run_command("--text", input: description) == refusal(1, message)
  })
}

test "prints the plan of a file or of standard input, or saves it" with scenarios {
  with_tool(() => {
    expect run_command("in --text") == CommandResult { stdout: stereo_text }
    expect run_command("--text", input: stereo) == CommandResult { stdout: stereo_text }
    expect run_command("in --text -o plan") == CommandResult {}
    expect read_file("plan") == stereo_text
    expect run_command("in --no-fold").stdout.contains("4 passes in 4 steps, 3 buffers on 3 tracks")
  })
}

test "the chart is what's printed or saved unless text is asked for" with scenarios {
  with_tool(() => {
    svg = chart.draw(plan.make(parse.parse(stereo), true))
    expect run_command("in") == CommandResult { stdout: svg }
    expect run_command("in -o chart.svg") == CommandResult {}
    expect read_file("chart.svg") == svg
  })
}

test "a failure has a message and an exit code, and leaves files alone" with scenarios {
  with_tool(() => {
    write_file("out", "earlier")
    expect run_command("-o out", input: "\noutput x")
      == refusal(1, "line 2: no pass writes the output `x`")
    expect read_file("out") == "earlier"
    write_file("binary", [u8(0xff)])
    expect run_command("binary") == refusal(1, "the description isn't UTF-8")
    expect run_command("missing") == refusal(2, "\"missing\": no such file or folder")
    expect run_command("in -o ./in").exit_code == 2
    expect read_file("in") == stereo
  })
}

test "the chart isn't saved over a description that came by standard input" with scenarios {
  with_tool(() => {
    expect run_command("-o in", input: stereo)
      == refusal(2, "--out would overwrite the frame's description (see --help)")
    expect read_file("in") == stereo
  })
}

const light_frame = "pass light writes color\npass warp reads color writes panel\noutput panel\n"
const light_sizes = "size 1024x1024x8 color\nsize 1024x1024x4 panel\n"

test "the chart isn't saved over a frame that was piped in with its sizes" with scenarios {
  with_tool(() => {
    write_file("a.frame", light_frame)
    expect run_command("-o a.frame", input: light_frame + light_sizes)
      == refusal(2, "--out would overwrite the frame's description (see --help)")
    expect run_command("a.frame --text") == CommandResult {
      stdout: """
        Headset frame
        2 passes in 2 steps, 2 buffers on 2 tracks.
        Most crowded: 2 buffers alive at step 2, warp. No order of these steps needs fewer.

        step  alive  pass
           1      1  light
           2      2  warp

        track  from  to  buffer
            1     1   2  color
            2     2   2  panel

        """,
    }
  })
}

test "a file is spared if it holds any part of the description, unless it's blank" with scenarios {
  description = "\u{feff}pass a writes é \t\r\n\u{a0}\n\noutput é #\n"
  blanks = " \t\r\n\u{a0}\n\n"
  start = each(0..description.size)
  with_tool(() => {
    chart = run_command("--text", input: description).stdout
    for end in start..=description.size {
      part = description.bytes[start..end]
      write_file("out", part)
      result = run_command("--text -o out", input: description)
      if part.utf8() is some(text) and blanks.contains(text) {
        expect result == CommandResult {} and read_file("out") == chart
      } else {
        expect result == refusal(2, "--out would overwrite the frame's description (see --help)")
        expect read_file_bytes("out") is some(kept) and kept == part
      }
    }
  })
}

test "a file that's blank, or only nearly part of the description, is replaced" with scenarios {
  earlier = each("\n", light_frame + "\n", light_sizes + light_frame, light_frame.upper_ascii())
  with_tool(() => {
    write_file("out", earlier)
    expect run_command("--text -o out", input: light_frame + light_sizes) == CommandResult {}
    expect read_file("out") == run_command("--text", input: light_frame + light_sizes).stdout
  })
}

test "a depth prepass stays, though nothing reads the depth" with scenarios {
  description = """
    pass prepass writes depth
    pass opaque writes color depth
    output color
    """
  expect_plan(description, expected: """
    Headset frame
    2 passes in 2 steps, 2 buffers on 2 tracks.
    Most crowded: 2 buffers alive at step 2, opaque. No order of these steps needs fewer.

    step  alive  pass
       1      1  prepass
       2      2  opaque

    track  from  to  buffer
        1     1   2  depth
        2     2   2  color

    """)
}

test "passes that are only drawn over are folded and counted like any others" with scenarios {
  description = """
    input lens
    output panel
    pass hidden_area.L writes depth.L
    pass hidden_area.R writes depth.R
    pass prepass.L writes depth.L
    pass prepass.R writes depth.R
    pass opaque.L writes color.L depth.L
    pass opaque.R writes color.R depth.R
    pass warp reads color.L color.R lens writes panel
    """
  expect_plan(description, expected: """
    Headset frame
    7 passes in 4 steps, 6 buffers on 3 tracks.
    Most crowded: 5 buffers alive at step 3, opaque ×2. No order of these steps needs fewer.

    step  alive  pass
       1      3  hidden_area ×2
       2      3  prepass ×2
       3      5  opaque ×2
       4      4  warp

    track  from  to  buffer
        1     1   4  lens
        2     1   3  depth ×2
        2     4   4  panel
        3     3   4  color ×2

    """)
}

test "what a drawn-over pass reads stays too" with scenarios {
  description = """
    input height
    pass terrain reads height writes relief
    pass prepass reads relief writes depth
    pass opaque writes color depth
    output color
    """
  expect_plan(description, expected: """
    Headset frame
    3 passes in 3 steps, 4 buffers on 2 tracks.
    Most crowded: 2 buffers alive at step 1, terrain. No order of these steps needs fewer.

    step  alive  pass
       1      2  terrain
       2      2  prepass
       3      2  opaque

    track  from  to  buffer
        1     1   2  relief
        1     3   3  color
        2     1   1  height
        2     2   3  depth

    """)
}

test "what a drawn-over pass draws over stays too" with scenarios {
  description = """
    pass mask writes stencil
    pass prepass writes depth stencil
    pass opaque writes color depth
    output color
    """
  expect_plan(description, expected: """
    Headset frame
    3 passes in 3 steps, 3 buffers on 2 tracks.
    Most crowded: 2 buffers alive at step 2, prepass. No order of these steps needs fewer.

    step  alive  pass
       1      1  mask
       2      2  prepass
       3      2  opaque

    track  from  to  buffer
        1     1   2  stencil
        1     3   3  color
        2     2   3  depth

    """)
}

test "a writer after an unread buffer's last kept one goes" with scenarios {
  description = """
    pass clear writes depth
    pass opaque writes color depth
    pass gizmo writes depth overlay
    output color
    """
  expect_plan(description, expected: """
    Headset frame
    2 passes in 2 steps, 2 buffers on 2 tracks.
    Most crowded: 2 buffers alive at step 2, opaque. No order of these steps needs fewer.

    step  alive  pass
       1      1  clear
       2      2  opaque

    track  from  to  buffer
        1     1   2  depth
        2     2   2  color

    Removed passes: gizmo.
    Removed buffers: overlay.

    """)
}

test "passes that only draw over each other all go" with scenarios {
  description = """
    pass clear writes scratch
    pass probe writes scratch
    pass opaque writes color
    output color
    """
  expect_plan(description, expected: """
    Headset frame
    1 pass in 1 step, 1 buffer on 1 track.
    Most crowded: 1 buffer alive at step 1, opaque. No order of these steps needs fewer.

    step  alive  pass
       1      1  opaque

    track  from  to  buffer
        1     1   1  color

    Removed passes: clear, probe.
    Removed buffers: scratch.

    """)
}

test "an eye that draws over the other one comes after it" with scenarios {
  description = """
    pass opaque.L writes color.L depth
    pass opaque.R writes color.R depth
    output color.L color.R
    """
  expect_plan(description, expected: """
    Headset frame
    2 passes in 2 steps, 3 buffers on 3 tracks.
    Most crowded: 3 buffers alive at step 2, opaque.R. No order of these steps needs fewer.

    step  alive  pass
       1      2  opaque.L
       2      3  opaque.R

    track  from  to  buffer
        1     1   2  color.L
        2     1   2  depth
        3     2   2  color.R

    Not folded (opaque): opaque.R draws over opaque.L in depth.

    """)
}

test "a pass can't read what it draws over" with scenarios {
  expect_mistake(
    "pass prepass writes depth\npass opaque reads depth writes color depth\noutput color\n",
    "line 2: this pass reads and writes `depth`; to draw over it, only write it",
  )
}

test "a folded pair takes both eyes' memory, and a removed buffer takes none" with scenarios {
  description = """
    input lens
    output panel
    pass prepass.L writes depth.L
    pass prepass.R writes depth.R
    pass opaque.L writes color.L depth.L
    pass opaque.R writes color.R depth.R
    pass show_depth reads depth.L writes debug
    pass warp reads color.L color.R lens writes panel
    size 2064x2208x8 color.L color.R debug
    size 2064x2208x4x4 depth.L depth.R
    size 4128x2208x4 panel
    size 4096 lens
    """
  expect_plan(description, expected: """
    Headset frame
    5 passes in 3 steps, 6 buffers on 3 tracks.
    Most crowded: 208.63 MiB in 5 buffers alive at step 2, opaque ×2. No order of these steps needs less.
    The tracks take 208.63 MiB.

    step  alive     MiB  pass
       1      3  139.09  prepass ×2
       2      5  208.63  opaque ×2
       3      4  104.32  warp

    track  from  to     MiB  buffer
        1     1   2  139.08  depth ×2
        1     3   3   34.77  panel
        2     2   3   69.54  color ×2
        3     1   3    0.01  lens

    Removed passes: show_depth.
    Removed buffers: debug.

    """)
}

test "the order and the mark go by memory, and not by the count" with scenarios {
  description = """
    output color
    pass cast writes raw
    pass filter reads raw writes shadow
    pass probes writes a b c
    pass blend reads a b c writes sky
    pass light reads shadow sky writes color
    size 4096x4096x4 raw
    size 512x512x4 a b c shadow
    size 1024x1024x4 sky
    size 1024x1024x8 color
    """
  expect_plan(description, expected: """
    Headset frame
    5 passes in 5 steps, 7 buffers on 5 tracks.
    Most crowded: 65.00 MiB in 2 buffers alive at step 2, filter. No order of these steps needs less.
    The tracks take 71.00 MiB.

    step  alive    MiB  pass
       1      1  64.00  cast
       2      2  65.00  filter
       3      4   4.00  probes
       4      5   8.00  blend
       5      3  13.00  light

    track  from  to    MiB  buffer
        1     1   2  64.00  raw
        1     3   4   1.00  a
        1     5   5   8.00  color
        2     4   5   4.00  sky
        3     2   5   1.00  shadow
        4     3   4   1.00  b
        5     3   4   1.00  c

    """)
}

test "twins that differ in size stay apart" with scenarios {
  description = """
    output panel
    pass opaque.L writes color.L depth.L
    pass opaque.R writes color.R depth.R
    pass warp reads color.L color.R writes panel
    size 1024x1024x8 color.L
    size 2048x1024x4 color.R
    size 1024x1024x4 depth.L panel
    size 1024x1024x4x4 depth.R
    """
  expect_plan(description, expected: """
    Headset frame
    3 passes in 3 steps, 5 buffers on 3 tracks.
    Most crowded: 24.00 MiB in 2 buffers alive at step 1, opaque.R. No order of these steps needs less.
    The tracks take 28.00 MiB.

    step  alive    MiB  pass
       1      2  24.00  opaque.R
       2      3  20.00  opaque.L
       3      3  20.00  warp

    track  from  to    MiB  buffer
        1     1   1  16.00  depth.R
        1     2   3   8.00  color.L
        2     1   3   8.00  color.R
        3     2   2   4.00  depth.L
        3     3   3   4.00  panel

    Not folded (opaque): depth.L and depth.R differ in size.

    """)
}

test "eyes stay apart if a mirror reads only one, and an unread input takes no memory"
    with scenarios {
  description = """
    input spare
    output panel desktop
    pass light.L writes color.L
    pass light.R writes color.R
    pass warp reads color.L color.R writes panel
    pass mirror reads color.L writes desktop scratch
    size 1024x1024x16 scratch spare
    size 1024x1024x8 color.L color.R
    size 1024x1024x4 panel
    size 1024x1024x2 desktop
    """
  expect_plan(description, expected: """
    Headset frame
    4 passes in 4 steps, 5 buffers on 4 tracks.
    Most crowded: 26.00 MiB in 3 buffers alive at step 2, mirror. No order of these steps needs less.
    The tracks take 30.00 MiB.

    step  alive    MiB  pass
       1      1   8.00  light.L
       2      3  26.00  mirror
       3      3  18.00  light.R
       4      4  22.00  warp

    track  from  to    MiB  buffer
        1     2   2  16.00  scratch
        1     3   4   8.00  color.R
        2     1   4   8.00  color.L
        3     4   4   4.00  panel
        4     2   4   2.00  desktop

    Removed buffers: spare.
    Not folded (light): mirror reads color.L, but mirror doesn't read color.R.

    """)
}

test "even a buffer that would be removed needs a size" with scenarios {
  description = """
    pass light writes hdr
    pass tone reads hdr writes ldr
    pass probe reads hdr writes histogram
    output ldr
    size 1024x1024x4 hdr ldr
    """
  expect_mistake(
    description,
    "line 3: `histogram` has no size; once one buffer has, they all need one",
  )
}

test "a buffer can't be one byte over 64 GiB" with scenarios {
  description = """
    pass bake writes volume
    output volume
    size 68719476737 volume
    """
  expect_mistake(description, "line 3: the size `68719476737` is more than 64 GiB")
}

test "the budget is for the tracks, though no step needs as much" with scenarios {
  description = """
    output ldr
    pass cull writes tiles
    pass light reads tiles writes hdr
    pass down reads hdr writes half
    pass split reads half writes near far
    pass tone reads near far writes ldr
    size 1024x1024 tiles near
    size 1024x1024x2 far
    size 1024x1024x4 half
    size 2048x2048x8 hdr
    size 2048x2048x4 ldr
    """
  expect_plan(description, budget: 37, exit_code: 3, expected: """
    Headset frame
    5 passes in 5 steps, 6 buffers on 4 tracks.
    Most crowded: 36.00 MiB in 2 buffers alive at step 3, down. No order of these steps needs less.
    The tracks take 39.00 MiB, over the budget of 37 MiB.

    step  alive    MiB  pass
       1      1   1.00  cull
       2      2  33.00  light
       3      2  36.00  down
       4      3   7.00  split
       5      3  19.00  tone

    track  from  to    MiB  buffer
        1     2   3  32.00  hdr
        1     5   5  16.00  ldr
        2     1   2   1.00  tiles
        2     3   4   4.00  half
        3     4   5   2.00  far
        4     4   5   1.00  near

    """)
}

test "exactly the budget is within it" with scenarios {
  description = """
    pass light writes hdr
    pass tone reads hdr writes ldr
    output ldr
    size 1024x1024x8 hdr
    size 1024x1024x4 ldr
    """
  expect_plan(description, budget: 12, expected: """
    Headset frame
    2 passes in 2 steps, 2 buffers on 2 tracks.
    Most crowded: 12.00 MiB in 2 buffers alive at step 2, tone. No order of these steps needs less.
    The tracks take 12.00 MiB, within the budget of 12 MiB.

    step  alive    MiB  pass
       1      1   8.00  light
       2      2  12.00  tone

    track  from  to   MiB  buffer
        1     1   2  8.00  hdr
        2     2   2  4.00  ldr

    """)
}

test "one byte more than the budget is over it" with scenarios {
  description = """
    pass light writes hdr
    pass tone reads hdr writes ldr
    output ldr
    size 1024x1024x8 hdr
    size 4194305 ldr
    """
  expect_plan(description, budget: 12, exit_code: 3, expected: """
    Headset frame
    2 passes in 2 steps, 2 buffers on 2 tracks.
    Most crowded: 12.01 MiB in 2 buffers alive at step 2, tone. No order of these steps needs less.
    The tracks take 12.01 MiB, over the budget of 12 MiB.

    step  alive    MiB  pass
       1      1   8.00  light
       2      2  12.01  tone

    track  from  to   MiB  buffer
        1     1   2  8.00  hdr
        2     2   2  4.01  ldr

    """)
}

test "the largest buffer is charted, and can be over a budget" with scenarios {
  description = """
    pass bake writes volume
    output volume
    size 64x1024x1024x1024 volume
    """
  expect_plan(description, budget: 65535, exit_code: 3, expected: """
    Headset frame
    1 pass in 1 step, 1 buffer on 1 track.
    Most crowded: 65536.00 MiB in 1 buffer alive at step 1, bake. No order of these steps needs less.
    The tracks take 65536.00 MiB, over the budget of 65535 MiB.

    step  alive       MiB  pass
       1      1  65536.00  bake

    track  from  to       MiB  buffer
        1     1   1  65536.00  volume

    """)
}

const two_mib = "pass light writes hdr\noutput hdr\nsize 1024x1024x2 hdr"

test "a chart that's over budget is still saved, and says so in red" with scenarios {
  with_tool(() => {
    expect run_command("--budget 1 -o over", input: two_mib) == CommandResult { exit_code: 3 }
    expect read_file("over") is some(svg)
      and svg.contains(
        "'alarm' x='28' y='104'>The tracks take 2.00 MiB, over the budget of 1 MiB.<"
      )
    for budget in [2, Int.max_value()] {
      result = run_command("--budget {budget}", input: two_mib)
      expect result.exit_code == 0
        and result.stdout.contains(
          "'quiet' x='28' y='104'>The tracks take 2.00 MiB, within the budget of {budget} MiB.<"
        )
    }
  })
}

test "a budget has to be a positive whole number, and needs sizes" with scenarios {
  with_tool(() => {
    for budget in ["0", "-1", "1.5", "2MiB", "1e3", ""] {
      result = run_command("-o out --budget {budget}", input: two_mib)
      expect result.exit_code == 2 and result.stderr.contains("--budget")
    }

    expect run_command("--text --budget 64", input: "pass light writes hdr\noutput hdr\n")
      == refusal(2, "--budget needs sizes, and this frame has no `size` line (see --help)")
    expect run_command("in -o out --budget 64").exit_code == 2
    expect run_command("-o out --budget 64", input: "output x").exit_code == 1
    expect read_file("out") is none
  })
}

const mirrored = """
  output panel desktop
  pass light writes color
  pass warp reads color writes panel
  pass mirror reads color writes desktop

  """

test "the pass that's named last takes the final step" with scenarios {
  expect_plan(mirrored + "last warp\n", expected: """
    Headset frame
    3 passes in 3 steps, 3 buffers on 3 tracks.
    Most crowded: 3 buffers alive at step 3, warp. No order of these steps needs fewer.

    step  alive  pass
       1      1  light
       2      2  mirror
       3      3  warp

    track  from  to  buffer
        1     1   3  color
        2     2   3  desktop
        3     3   3  panel

    """)
}

test "a folded pair takes the final step, and the budget goes by that order" with scenarios {
  description = """
    last warp.L
    input lens
    output panel.L panel.R exposure
    pass opaque.L writes color.L depth.L
    pass opaque.R writes color.R depth.R
    pass warp.L reads color.L lens writes panel.L
    pass warp.R reads color.R lens writes panel.R
    pass meter reads color.L color.R writes histogram
    pass adapt reads histogram writes exposure
    size 1024x1024x8 color.L color.R
    size 1024x1024x4x4 depth.L depth.R
    size 1024x1024x4 panel.L panel.R
    size 512x512x4 lens
    size 256x4 histogram
    size 4 exposure
    """
  expect_plan(description, budget: 50, expected: """
    Headset frame
    6 passes in 4 steps, 9 buffers on 4 tracks.
    Most crowded: 49.00 MiB in 5 buffers alive at step 1, opaque ×2. No order of these steps needs less.
    The tracks take 49.01 MiB, within the budget of 50 MiB.

    step  alive    MiB  pass
       1      5  49.00  opaque ×2
       2      4  17.01  meter
       3      5  17.01  adapt
       4      6  25.01  warp ×2

    track  from  to    MiB  buffer
        1     1   1  32.00  depth ×2
        1     2   3   0.01  histogram
        1     4   4   8.00  panel ×2
        2     1   4  16.00  color ×2
        3     1   4   1.00  lens
        4     3   4   0.01  exposure

    """)
}

test "if the eyes aren't folded, only the one that's named goes last" with scenarios {
  description = """
    output panel.L panel.R
    pass light writes color mask
    pass warp.L reads color mask writes panel.L
    pass warp.R reads color mask writes panel.R
    last warp.R
    size 1024x1024x8 color
    size 1024x1024 mask
    size 1024x1024x4 panel.L
    size 1024x1024x2 panel.R
    """
  expect_plan(description, expected: """
    Headset frame
    3 passes in 3 steps, 4 buffers on 4 tracks.
    Most crowded: 15.00 MiB in 4 buffers alive at step 3, warp.R. No order of these steps needs less.
    The tracks take 15.00 MiB.

    step  alive    MiB  pass
       1      2   9.00  light
       2      3  13.00  warp.L
       3      4  15.00  warp.R

    track  from  to   MiB  buffer
        1     1   3  8.00  color
        2     2   3  4.00  panel.L
        3     3   3  2.00  panel.R
        4     1   3  1.00  mask

    Not folded (warp): panel.L and panel.R differ in size.

    """)
}

test "with --no-fold, the eye that's named goes last, though its twin matches" with scenarios {
  description = """
    frame Hall, at dusk
    output panel.L panel.R
    pass light.L writes color.L
    pass light.R writes color.R
    pass warp.L reads color.L writes panel.L
    pass warp.R reads color.R writes panel.R
    last warp.R
    size 1024x1024x8 color.L color.R
    size 1024x1024x4 panel.L panel.R
    """
  expected = """
    Hall, at dusk
    4 passes in 4 steps, 4 buffers on 3 tracks.
    Most crowded: 16.00 MiB in 3 buffers alive at step 4, warp.R. No order of these steps needs less.
    The tracks take 16.00 MiB, within the budget of 16 MiB.

    step  alive    MiB  pass
       1      1   8.00  light.L
       2      2  12.00  warp.L
       3      2  12.00  light.R
       4      3  16.00  warp.R

    track  from  to   MiB  buffer
        1     1   2  8.00  color.L
        1     3   4  8.00  color.R
        2     2   4  4.00  panel.L
        3     4   4  4.00  panel.R

    """
  with_tool(() => {
    write_file("hall.frame", description)
    expect run_command("hall.frame --text --no-fold --budget 16")
      == CommandResult { stdout: expected }
  })
}

test "a last line doesn't keep a pass that contributes nothing" with scenarios {
  description = """
    output panel
    pass light writes last
    pass warp reads last writes panel
    pass overlay reads last writes debug
    last overlay
    """
  expect_plan(description, expected: """
    Headset frame
    2 passes in 2 steps, 2 buffers on 2 tracks.
    Most crowded: 2 buffers alive at step 2, warp. No order of these steps needs fewer.

    step  alive  pass
       1      1  light
       2      2  warp

    track  from  to  buffer
        1     1   2  last
        2     2   2  panel

    Removed passes: overlay.
    Removed buffers: debug.

    """)
}

test "where a last line raises the peak, the chart doesn't deny a better order" with scenarios {
  description = """
    output panel desktop
    pass warp writes panel scratch
    pass mirror writes desktop
    last warp
    """
  expect_plan(description, expected: """
    Headset frame
    2 passes in 2 steps, 3 buffers on 3 tracks.
    Most crowded: 3 buffers alive at step 2, warp. That's the fewest found; another order may need fewer.

    step  alive  pass
       1      1  mirror
       2      3  warp

    track  from  to  buffer
        1     1   2  desktop
        2     2   2  panel
        3     2   2  scratch

    """)
}

test "where a last line raises the memory, the chart doesn't deny a better order" with scenarios {
  description = """
    output panel desktop
    pass warp writes panel scratch
    pass mirror writes desktop
    last warp
    size 1024x1024x8 scratch
    size 1024x1024x4 panel
    size 1024x1024x2 desktop
    """
  expect_plan(description, expected: """
    Headset frame
    2 passes in 2 steps, 3 buffers on 3 tracks.
    Most crowded: 14.00 MiB in 3 buffers alive at step 2, warp. That's the least found; another order may need less.
    The tracks take 14.00 MiB.

    step  alive    MiB  pass
       1      1   2.00  mirror
       2      3  14.00  warp

    track  from  to   MiB  buffer
        1     2   2  8.00  scratch
        2     2   2  4.00  panel
        3     1   2  2.00  desktop

    """)
}

test "a bad last line is refused, with its line" with scenarios {
  with_tool(() => {
    expect run_command("--text", input: mirrored + "last panel\n")
      == refusal(1, "line 5: `panel` is named last, but there's no such pass")
    expect run_command("--text", input: "last warp\n{mirrored}last mirror\n")
      == refusal(1, "line 6: `warp` is already named last, on line 1")
    expect run_command("--text", input: mirrored + "last mirror warp\n")
      == refusal(1, "line 5: `last` needs exactly one pass after it")
  })
}

test "a last pass that can't be last gets no chart, and is reported first" with scenarios {
  with_tool(() => {
    input = mirrored.replace("mirror reads color", "mirror reads panel") + "last warp"
    message = "line 5: `warp` can't be last, since `mirror` reads or draws over what it writes"
    expect run_command("-o out", input: input) == refusal(1, message)
    expect run_command("-o out --budget 64", input: input) == refusal(1, message)
    expect read_file("out") is none
  })
}

test "a last pass that a mirror copies is reported ahead of a budget without sizes" with scenarios {
  description = """
    output panel desktop
    pass warp writes panel
    pass mirror reads panel writes desktop
    last warp
    """
  with_tool(() => {
    expect run_command("--text --budget 64", input: description) == refusal(
      1,
      "line 4: `warp` can't be last, since `mirror` reads or draws over what it writes",
    )
  })
}

test "passes can't wait in a circle, even if they'd be removed" with scenarios {
  description = """
    output panel
    pass warp writes panel
    pass blur reads glow writes soft
    pass bloom reads soft writes glow
    """
  expect_mistake(description, "line 3: passes wait in a circle: `blur` needs `bloom` needs `blur`")
}

test "a buffer can't be read between two writes" with scenarios {
  description = """
    output color
    pass prepass writes depth
    pass ssao reads depth writes ao
    pass opaque reads ao writes color depth
    """
  expect_mistake(
    description,
    "line 3: `depth` is read between two writes; give the later picture a name of its own",
  )
}

test "a # in a name doesn't make two buffers one" with scenarios {
  input = """
    output color
    pass cast1 writes shadow#1
    pass cast2 writes shadow#2
    pass light writes color reads shadow#1 shadow#2

    """
  message = "`#` touches `shadow`; put a space before it to start a comment, or else take it out"
  expect_mistake(input, "line 2: {message}")
}

test "a zero-width space doesn't remove a pass" with scenarios {
  input = "pass opaque writes color\npass ui writes color\u{200b}\noutput color\n"
  expect_mistake(input, "line 2: this line has the invisible character U+200B; take it out")
}

test "sizes with a byte order mark can be joined on, and comments are left alone" with scenarios {
  description = "#1 is the hall\npass light writes color\t# see #12,\u{200b} below\n"
    + "pass warp reads color writes panel,# the display\noutput panel\n"
    + "\u{feff}# Sizes.\n\u{feff}{light_sizes}"
  expect_plan(description, expected: """
    Headset frame
    2 passes in 2 steps, 2 buffers on 2 tracks.
    Most crowded: 12.00 MiB in 2 buffers alive at step 2, warp. No order of these steps needs less.
    The tracks take 12.00 MiB.

    step  alive    MiB  pass
       1      1   8.00  light
       2      2  12.00  warp

    track  from  to   MiB  buffer
        1     1   2  8.00  color
        2     2   2  4.00  panel

    """)
}

// Each light draws a shadow map, lights the scene with it, and keeps a small copy.
fn shadowed_lights(count: Int) -> Text {
  var text = ""
  for n in 1..=count { text.add("pass shadow{n} writes map{n}\n") }
  for n in 1..=count { text.add("pass light{n} reads map{n} writes color\n") }
  for n in 1..=count {
    side = 1024 << (n % 3)
    text.add("pass shrink{n} reads map{n} writes cache{n}\noutput cache{n}\n")
    text.add("size {side}x{side}x4 map{n}\nsize 256x256x4 cache{n}\n")
  }

  text + "pass warp reads color writes panel\noutput panel\nsize 2064x2208x4 color panel\n"
}

test "shadowed lights need no more than they do one at a time" with scenarios {
  set_time_limit(120s)
  (count, peak) = each((32, "89.39"), (22, "86.39"), (50, "93.89"))
  input = shadowed_lights(count) + each("", "last warp\n")
  with_tool(() => {
    expect run_command("--text --budget 160 -o chart.txt", input: input) == CommandResult {}
    expect read_file("chart.txt") is some(text) and text.contains("Most crowded: {peak} MiB")
  })
}

table Word    | text: Str {
  pass        | "\npass"
  output      | "\noutput"
  input       | "\ninput"
  last        | "\nlast"
  reads       | "reads"
  writes      | "writes"
  left        | "a.L"
  right       | "a.R"
  shared_name | "a"
  other       | "b.L"
}

test "any words are either refused or charted" (words: List<Word>) {
  text = "output z\npass y reads a.L writes z\npass x writes a.L "
    + words.map(word => word.text).join(" ")
  frame = parse.parse(text) catch _ { return }
  planned = plan.make(frame, true)
  expect planned.peak() >= 2 and chart.draw(planned).ends_with("</svg>\n")
}
