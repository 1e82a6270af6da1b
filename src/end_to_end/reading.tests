// Descriptions that are easy to misread, and the mistakes that are reported for them.
import server/scenarios
import /src/main { expect_mistake, expect_plan, light_sizes }

with scenarios

test "passes can't wait in a circle, even if they'd be removed" {
  description = """
    output panel
    pass warp writes panel
    pass blur reads glow writes soft
    pass bloom reads soft writes glow
    """
  expect_mistake(description, "line 3: passes wait in a circle: `blur` needs `bloom` needs `blur`")
}

test "a buffer can't be read between two writes" {
  description = """
    output color
    pass prepass writes depth
    pass ssao reads depth writes ao
    pass opaque reads ao writes color depth
    """
  expect_mistake(
    description,
    "line 3: `depth` is read between two writes; give the later picture a name of its own",
  )
}

test "a # in a name doesn't make two buffers one" {
  input = """
    output color
    pass cast1 writes shadow#1
    pass cast2 writes shadow#2
    pass light writes color reads shadow#1 shadow#2

    """
  message = "`#` touches `shadow`; put a space before it to start a comment, or else take it out"
  expect_mistake(input, "line 2: {message}")
}

test "a zero-width space doesn't remove a pass" {
  input = "pass opaque writes color\npass ui writes color\u{200b}\noutput color\n"
  expect_mistake(input, "line 2: this line has the invisible character U+200B; take it out")
}

test "sizes with a byte order mark can be joined on, and comments are left alone" {
  description = "#1 is the hall\npass light writes color\t# see #12,\u{200b} below\n"
    + "pass warp reads color writes panel,# the display\noutput panel\n"
    + "\u{feff}# Sizes.\n\u{feff}{light_sizes}"
  expect_plan(description, expected: """
    Headset frame
    2 passes in 2 steps, 2 buffers on 2 tracks.
    Most crowded: 12.00 MiB in 2 buffers alive at step 2, warp. No order of these steps needs less.
    The tracks take 12.00 MiB.

    step  alive    MiB  pass
       1      1   8.00  light
       2      2  12.00  warp

    track  from  to   MiB  buffer
        1     1   2  8.00  color
        2     2   2  4.00  panel

    """)
}
