// Whether the tracks fit in `--budget`, and the exit code that says so.
import server/scenarios { CommandResult, read_file, run_command }
import /src/main { expect_plan, refusal, with_tool }

with scenarios

const two_mib = "pass light writes hdr\noutput hdr\nsize 1024x1024x2 hdr"

test "the budget is for the tracks, though no step needs as much" {
  description = """
    output ldr
    pass cull writes tiles
    pass light reads tiles writes hdr
    pass down reads hdr writes half
    pass split reads half writes near far
    pass tone reads near far writes ldr
    size 1024x1024 tiles near
    size 1024x1024x2 far
    size 1024x1024x4 half
    size 2048x2048x8 hdr
    size 2048x2048x4 ldr
    """
  expect_plan(description, budget: 37, exit_code: 3, expected: """
    Headset frame
    5 passes in 5 steps, 6 buffers on 4 tracks.
    Most crowded: 36.00 MiB in 2 buffers alive at step 3, down. No order of these steps needs less.
    The tracks take 39.00 MiB, over the budget of 37 MiB.

    step  alive    MiB  pass
       1      1   1.00  cull
       2      2  33.00  light
       3      2  36.00  down
       4      3   7.00  split
       5      3  19.00  tone

    track  from  to    MiB  buffer
        1     2   3  32.00  hdr
        1     5   5  16.00  ldr
        2     1   2   1.00  tiles
        2     3   4   4.00  half
        3     4   5   2.00  far
        4     4   5   1.00  near

    """)
}

test "exactly the budget is within it" {
  description = """
    pass light writes hdr
    pass tone reads hdr writes ldr
    output ldr
    size 1024x1024x8 hdr
    size 1024x1024x4 ldr
    """
  expect_plan(description, budget: 12, expected: """
    Headset frame
    2 passes in 2 steps, 2 buffers on 2 tracks.
    Most crowded: 12.00 MiB in 2 buffers alive at step 2, tone. No order of these steps needs less.
    The tracks take 12.00 MiB, within the budget of 12 MiB.

    step  alive    MiB  pass
       1      1   8.00  light
       2      2  12.00  tone

    track  from  to   MiB  buffer
        1     1   2  8.00  hdr
        2     2   2  4.00  ldr

    """)
}

test "one byte more than the budget is over it" {
  description = """
    pass light writes hdr
    pass tone reads hdr writes ldr
    output ldr
    size 1024x1024x8 hdr
    size 4194305 ldr
    """
  expect_plan(description, budget: 12, exit_code: 3, expected: """
    Headset frame
    2 passes in 2 steps, 2 buffers on 2 tracks.
    Most crowded: 12.01 MiB in 2 buffers alive at step 2, tone. No order of these steps needs less.
    The tracks take 12.01 MiB, over the budget of 12 MiB.

    step  alive    MiB  pass
       1      1   8.00  light
       2      2  12.01  tone

    track  from  to   MiB  buffer
        1     1   2  8.00  hdr
        2     2   2  4.01  ldr

    """)
}

test "the largest buffer is charted, and can be over a budget" {
  description = """
    pass bake writes volume
    output volume
    size 64x1024x1024x1024 volume
    """
  expect_plan(description, budget: 65535, exit_code: 3, expected: """
    Headset frame
    1 pass in 1 step, 1 buffer on 1 track.
    Most crowded: 65536.00 MiB in 1 buffer alive at step 1, bake. No order of these steps needs less.
    The tracks take 65536.00 MiB, over the budget of 65535 MiB.

    step  alive       MiB  pass
       1      1  65536.00  bake

    track  from  to       MiB  buffer
        1     1   1  65536.00  volume

    """)
}

test "a chart that's over budget is still saved, and says so in red" {
  with_tool(() => {
    expect run_command("--budget 1 -o over", input: two_mib) == CommandResult { exit_code: 3 }
    expect read_file("over") is some(svg)
      and svg.contains(
        "'alarm' x='28' y='104'>The tracks take 2.00 MiB, over the budget of 1 MiB.<"
      )
    for budget in [2, Int.max_value()] {
      result = run_command("--budget {budget}", input: two_mib)
      expect result.exit_code == 0
        and result.stdout.contains(
          "'quiet' x='28' y='104'>The tracks take 2.00 MiB, within the budget of {budget} MiB.<"
        )
    }
  })
}

test "a budget has to be a positive whole number, and needs sizes" {
  with_tool(() => {
    for budget in ["0", "-1", "1.5", "2MiB", "1e3", ""] {
      result = run_command("-o out --budget {budget}", input: two_mib)
      expect result.exit_code == 2 and result.stderr.contains("--budget")
    }

    expect run_command("--text --budget 64", input: "pass light writes hdr\noutput hdr\n")
      == refusal(2, "--budget needs sizes, and this frame has no `size` line (see --help)")
    expect run_command("in -o out --budget 64").exit_code == 2
    expect run_command("-o out --budget 64", input: "output x").exit_code == 1
    expect read_file("out") is none
  })
}
