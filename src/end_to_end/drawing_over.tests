// Which passes are kept, folded and removed when some draw over others.
import server/scenarios
import /src/main { expect_mistake, expect_plan }

with scenarios

test "a depth prepass stays, though nothing reads the depth" {
  description = """
    pass prepass writes depth
    pass opaque writes color depth
    output color
    """
  expect_plan(description, expected: """
    Headset frame
    2 passes in 2 steps, 2 buffers on 2 tracks.
    Most crowded: 2 buffers alive at step 2, opaque. No order of these steps needs fewer.

    step  alive  pass
       1      1  prepass
       2      2  opaque

    track  from  to  buffer
        1     1   2  depth
        2     2   2  color

    """)
}

test "passes that are only drawn over are folded and counted like any others" {
  description = """
    input lens
    output panel
    pass hidden_area.L writes depth.L
    pass hidden_area.R writes depth.R
    pass prepass.L writes depth.L
    pass prepass.R writes depth.R
    pass opaque.L writes color.L depth.L
    pass opaque.R writes color.R depth.R
    pass warp reads color.L color.R lens writes panel
    """
  expect_plan(description, expected: """
    Headset frame
    7 passes in 4 steps, 6 buffers on 3 tracks.
    Most crowded: 5 buffers alive at step 3, opaque ×2. No order of these steps needs fewer.

    step  alive  pass
       1      3  hidden_area ×2
       2      3  prepass ×2
       3      5  opaque ×2
       4      4  warp

    track  from  to  buffer
        1     1   4  lens
        2     1   3  depth ×2
        2     4   4  panel
        3     3   4  color ×2

    """)
}

test "what a drawn-over pass reads stays too" {
  description = """
    input height
    pass terrain reads height writes relief
    pass prepass reads relief writes depth
    pass opaque writes color depth
    output color
    """
  expect_plan(description, expected: """
    Headset frame
    3 passes in 3 steps, 4 buffers on 2 tracks.
    Most crowded: 2 buffers alive at step 1, terrain. No order of these steps needs fewer.

    step  alive  pass
       1      2  terrain
       2      2  prepass
       3      2  opaque

    track  from  to  buffer
        1     1   2  relief
        1     3   3  color
        2     1   1  height
        2     2   3  depth

    """)
}

test "what a drawn-over pass draws over stays too" {
  description = """
    pass mask writes stencil
    pass prepass writes depth stencil
    pass opaque writes color depth
    output color
    """
  expect_plan(description, expected: """
    Headset frame
    3 passes in 3 steps, 3 buffers on 2 tracks.
    Most crowded: 2 buffers alive at step 2, prepass. No order of these steps needs fewer.

    step  alive  pass
       1      1  mask
       2      2  prepass
       3      2  opaque

    track  from  to  buffer
        1     1   2  stencil
        1     3   3  color
        2     2   3  depth

    """)
}

test "a writer after an unread buffer's last kept one goes" {
  description = """
    pass clear writes depth
    pass opaque writes color depth
    pass gizmo writes depth overlay
    output color
    """
  expect_plan(description, expected: """
    Headset frame
    2 passes in 2 steps, 2 buffers on 2 tracks.
    Most crowded: 2 buffers alive at step 2, opaque. No order of these steps needs fewer.

    step  alive  pass
       1      1  clear
       2      2  opaque

    track  from  to  buffer
        1     1   2  depth
        2     2   2  color

    Removed passes: gizmo.
    Removed buffers: overlay.

    """)
}

test "passes that only draw over each other all go" {
  description = """
    pass clear writes scratch
    pass probe writes scratch
    pass opaque writes color
    output color
    """
  expect_plan(description, expected: """
    Headset frame
    1 pass in 1 step, 1 buffer on 1 track.
    Most crowded: 1 buffer alive at step 1, opaque. No order of these steps needs fewer.

    step  alive  pass
       1      1  opaque

    track  from  to  buffer
        1     1   1  color

    Removed passes: clear, probe.
    Removed buffers: scratch.

    """)
}

test "an eye that draws over the other one comes after it" {
  description = """
    pass opaque.L writes color.L depth
    pass opaque.R writes color.R depth
    output color.L color.R
    """
  expect_plan(description, expected: """
    Headset frame
    2 passes in 2 steps, 3 buffers on 3 tracks.
    Most crowded: 3 buffers alive at step 2, opaque.R. No order of these steps needs fewer.

    step  alive  pass
       1      2  opaque.L
       2      3  opaque.R

    track  from  to  buffer
        1     1   2  color.L
        2     1   2  depth
        3     2   2  color.R

    Not folded (opaque): opaque.R draws over opaque.L in depth.

    """)
}

test "a pass can't read what it draws over" {
  expect_mistake(
    "pass prepass writes depth\npass opaque reads depth writes color depth\noutput color\n",
    "line 2: this pass reads and writes `depth`; to draw over it, only write it",
  )
}
