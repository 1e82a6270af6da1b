// What a `last` line does, and when it's refused.
import server/scenarios { CommandResult, read_file, run_command, write_file }
import /src/main { expect_plan, refusal, with_tool }

with scenarios

const mirrored = """
  output panel desktop
  pass light writes color
  pass warp reads color writes panel
  pass mirror reads color writes desktop

  """

test "the pass that's named last takes the final step" {
  expect_plan(mirrored + "last warp\n", expected: """
    Headset frame
    3 passes in 3 steps, 3 buffers on 3 tracks.
    Most crowded: 3 buffers alive at step 3, warp. No order of these steps needs fewer.

    step  alive  pass
       1      1  light
       2      2  mirror
       3      3  warp

    track  from  to  buffer
        1     1   3  color
        2     2   3  desktop
        3     3   3  panel

    """)
}

test "a folded pair takes the final step, and the budget goes by that order" {
  description = """
    last warp.L
    input lens
    output panel.L panel.R exposure
    pass opaque.L writes color.L depth.L
    pass opaque.R writes color.R depth.R
    pass warp.L reads color.L lens writes panel.L
    pass warp.R reads color.R lens writes panel.R
    pass meter reads color.L color.R writes histogram
    pass adapt reads histogram writes exposure
    size 1024x1024x8 color.L color.R
    size 1024x1024x4x4 depth.L depth.R
    size 1024x1024x4 panel.L panel.R
    size 512x512x4 lens
    size 256x4 histogram
    size 4 exposure
    """
  expect_plan(description, budget: 50, expected: """
    Headset frame
    6 passes in 4 steps, 9 buffers on 4 tracks.
    Most crowded: 49.00 MiB in 5 buffers alive at step 1, opaque ×2. No order of these steps needs less.
    The tracks take 49.01 MiB, within the budget of 50 MiB.

    step  alive    MiB  pass
       1      5  49.00  opaque ×2
       2      4  17.01  meter
       3      5  17.01  adapt
       4      6  25.01  warp ×2

    track  from  to    MiB  buffer
        1     1   1  32.00  depth ×2
        1     2   3   0.01  histogram
        1     4   4   8.00  panel ×2
        2     1   4  16.00  color ×2
        3     1   4   1.00  lens
        4     3   4   0.01  exposure

    """)
}

test "if the eyes aren't folded, only the one that's named goes last" {
  description = """
    output panel.L panel.R
    pass light writes color mask
    pass warp.L reads color mask writes panel.L
    pass warp.R reads color mask writes panel.R
    last warp.R
    size 1024x1024x8 color
    size 1024x1024 mask
    size 1024x1024x4 panel.L
    size 1024x1024x2 panel.R
    """
  expect_plan(description, expected: """
    Headset frame
    3 passes in 3 steps, 4 buffers on 4 tracks.
    Most crowded: 15.00 MiB in 4 buffers alive at step 3, warp.R. No order of these steps needs less.
    The tracks take 15.00 MiB.

    step  alive    MiB  pass
       1      2   9.00  light
       2      3  13.00  warp.L
       3      4  15.00  warp.R

    track  from  to   MiB  buffer
        1     1   3  8.00  color
        2     2   3  4.00  panel.L
        3     3   3  2.00  panel.R
        4     1   3  1.00  mask

    Not folded (warp): panel.L and panel.R differ in size.

    """)
}

test "with --no-fold, the eye that's named goes last, though its twin matches" {
  description = """
    frame Hall, at dusk
    output panel.L panel.R
    pass light.L writes color.L
    pass light.R writes color.R
    pass warp.L reads color.L writes panel.L
    pass warp.R reads color.R writes panel.R
    last warp.R
    size 1024x1024x8 color.L color.R
    size 1024x1024x4 panel.L panel.R
    """
  expected = """
    Hall, at dusk
    4 passes in 4 steps, 4 buffers on 3 tracks.
    Most crowded: 16.00 MiB in 3 buffers alive at step 4, warp.R. No order of these steps needs less.
    The tracks take 16.00 MiB, within the budget of 16 MiB.

    step  alive    MiB  pass
       1      1   8.00  light.L
       2      2  12.00  warp.L
       3      2  12.00  light.R
       4      3  16.00  warp.R

    track  from  to   MiB  buffer
        1     1   2  8.00  color.L
        1     3   4  8.00  color.R
        2     2   4  4.00  panel.L
        3     4   4  4.00  panel.R

    """
  with_tool(() => {
    write_file("hall.frame", description)
    expect run_command("hall.frame --text --no-fold --budget 16")
      == CommandResult { stdout: expected }
  })
}

test "a last line doesn't keep a pass that contributes nothing" {
  description = """
    output panel
    pass light writes last
    pass warp reads last writes panel
    pass overlay reads last writes debug
    last overlay
    """
  expect_plan(description, expected: """
    Headset frame
    2 passes in 2 steps, 2 buffers on 2 tracks.
    Most crowded: 2 buffers alive at step 2, warp. No order of these steps needs fewer.

    step  alive  pass
       1      1  light
       2      2  warp

    track  from  to  buffer
        1     1   2  last
        2     2   2  panel

    Removed passes: overlay.
    Removed buffers: debug.

    """)
}

test "where a last line raises the peak, the chart doesn't deny a better order" {
  description = """
    output panel desktop
    pass warp writes panel scratch
    pass mirror writes desktop
    last warp
    """
  expect_plan(description, expected: """
    Headset frame
    2 passes in 2 steps, 3 buffers on 3 tracks.
    Most crowded: 3 buffers alive at step 2, warp. That's the fewest found; another order may need fewer.

    step  alive  pass
       1      1  mirror
       2      3  warp

    track  from  to  buffer
        1     1   2  desktop
        2     2   2  panel
        3     2   2  scratch

    """)
}

test "where a last line raises the memory, the chart doesn't deny a better order" {
  description = """
    output panel desktop
    pass warp writes panel scratch
    pass mirror writes desktop
    last warp
    size 1024x1024x8 scratch
    size 1024x1024x4 panel
    size 1024x1024x2 desktop
    """
  expect_plan(description, expected: """
    Headset frame
    2 passes in 2 steps, 3 buffers on 3 tracks.
    Most crowded: 14.00 MiB in 3 buffers alive at step 2, warp. That's the least found; another order may need less.
    The tracks take 14.00 MiB.

    step  alive    MiB  pass
       1      1   2.00  mirror
       2      3  14.00  warp

    track  from  to   MiB  buffer
        1     2   2  8.00  scratch
        2     2   2  4.00  panel
        3     1   2  2.00  desktop

    """)
}

test "a bad last line is refused, with its line" {
  with_tool(() => {
    expect run_command("--text", input: mirrored + "last panel\n")
      == refusal(1, "line 5: `panel` is named last, but there's no such pass")
    expect run_command("--text", input: "last warp\n{mirrored}last mirror\n")
      == refusal(1, "line 6: `warp` is already named last, on line 1")
    expect run_command("--text", input: mirrored + "last mirror warp\n")
      == refusal(1, "line 5: `last` needs exactly one pass after it")
  })
}

test "a last pass that can't be last gets no chart, and is reported first" {
  with_tool(() => {
    input = mirrored.replace("mirror reads color", "mirror reads panel") + "last warp"
    message = "line 5: `warp` can't be last, since `mirror` reads or draws over what it writes"
    expect run_command("-o out", input: input) == refusal(1, message)
    expect run_command("-o out --budget 64", input: input) == refusal(1, message)
    expect read_file("out") is none
  })
}

test "a last pass that a mirror copies is reported ahead of a budget without sizes" {
  description = """
    output panel desktop
    pass warp writes panel
    pass mirror reads panel writes desktop
    last warp
    """
  with_tool(() => {
    expect run_command("--text --budget 64", input: description) == refusal(
      1,
      "line 4: `warp` can't be last, since `mirror` reads or draws over what it writes",
    )
  })
}
