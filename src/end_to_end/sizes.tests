// How sizes decide the order, the folds, the tracks and the mark.
import server/scenarios { CommandResult, read_file, run_command }
import /src/main { expect_mistake, expect_plan, with_tool }

with scenarios

// Each light draws a shadow map, lights the scene with it, and keeps a small copy.
fn shadowed_lights(count: Int) -> Text {
  var text = ""
  for n in 1..=count { text.add("pass shadow{n} writes map{n}\n") }
  for n in 1..=count { text.add("pass light{n} reads map{n} writes color\n") }
  for n in 1..=count {
    side = 1024 << (n % 3)
    text.add("pass shrink{n} reads map{n} writes cache{n}\noutput cache{n}\n")
    text.add("size {side}x{side}x4 map{n}\nsize 256x256x4 cache{n}\n")
  }

  text + "pass warp reads color writes panel\noutput panel\nsize 2064x2208x4 color panel\n"
}

test "a folded pair takes both eyes' memory, and a removed buffer takes none" {
  description = """
    input lens
    output panel
    pass prepass.L writes depth.L
    pass prepass.R writes depth.R
    pass opaque.L writes color.L depth.L
    pass opaque.R writes color.R depth.R
    pass show_depth reads depth.L writes debug
    pass warp reads color.L color.R lens writes panel
    size 2064x2208x8 color.L color.R debug
    size 2064x2208x4x4 depth.L depth.R
    size 4128x2208x4 panel
    size 4096 lens
    """
  expect_plan(description, expected: """
    Headset frame
    5 passes in 3 steps, 6 buffers on 3 tracks.
    Most crowded: 208.63 MiB in 5 buffers alive at step 2, opaque ×2. No order of these steps needs less.
    The tracks take 208.63 MiB.

    step  alive     MiB  pass
       1      3  139.09  prepass ×2
       2      5  208.63  opaque ×2
       3      4  104.32  warp

    track  from  to     MiB  buffer
        1     1   2  139.08  depth ×2
        1     3   3   34.77  panel
        2     2   3   69.54  color ×2
        3     1   3    0.01  lens

    Removed passes: show_depth.
    Removed buffers: debug.

    """)
}

test "the order and the mark go by memory, and not by the count" {
  description = """
    output color
    pass cast writes raw
    pass filter reads raw writes shadow
    pass probes writes a b c
    pass blend reads a b c writes sky
    pass light reads shadow sky writes color
    size 4096x4096x4 raw
    size 512x512x4 a b c shadow
    size 1024x1024x4 sky
    size 1024x1024x8 color
    """
  expect_plan(description, expected: """
    Headset frame
    5 passes in 5 steps, 7 buffers on 5 tracks.
    Most crowded: 65.00 MiB in 2 buffers alive at step 2, filter. No order of these steps needs less.
    The tracks take 71.00 MiB.

    step  alive    MiB  pass
       1      1  64.00  cast
       2      2  65.00  filter
       3      4   4.00  probes
       4      5   8.00  blend
       5      3  13.00  light

    track  from  to    MiB  buffer
        1     1   2  64.00  raw
        1     3   4   1.00  a
        1     5   5   8.00  color
        2     4   5   4.00  sky
        3     2   5   1.00  shadow
        4     3   4   1.00  b
        5     3   4   1.00  c

    """)
}

test "twins that differ in size stay apart" {
  description = """
    output panel
    pass opaque.L writes color.L depth.L
    pass opaque.R writes color.R depth.R
    pass warp reads color.L color.R writes panel
    size 1024x1024x8 color.L
    size 2048x1024x4 color.R
    size 1024x1024x4 depth.L panel
    size 1024x1024x4x4 depth.R
    """
  expect_plan(description, expected: """
    Headset frame
    3 passes in 3 steps, 5 buffers on 3 tracks.
    Most crowded: 24.00 MiB in 2 buffers alive at step 1, opaque.R. No order of these steps needs less.
    The tracks take 28.00 MiB.

    step  alive    MiB  pass
       1      2  24.00  opaque.R
       2      3  20.00  opaque.L
       3      3  20.00  warp

    track  from  to    MiB  buffer
        1     1   1  16.00  depth.R
        1     2   3   8.00  color.L
        2     1   3   8.00  color.R
        3     2   2   4.00  depth.L
        3     3   3   4.00  panel

    Not folded (opaque): depth.L and depth.R differ in size.

    """)
}

test "eyes stay apart if a mirror reads only one, and an unread input takes no memory" {
  description = """
    input spare
    output panel desktop
    pass light.L writes color.L
    pass light.R writes color.R
    pass warp reads color.L color.R writes panel
    pass mirror reads color.L writes desktop scratch
    size 1024x1024x16 scratch spare
    size 1024x1024x8 color.L color.R
    size 1024x1024x4 panel
    size 1024x1024x2 desktop
    """
  expect_plan(description, expected: """
    Headset frame
    4 passes in 4 steps, 5 buffers on 4 tracks.
    Most crowded: 26.00 MiB in 3 buffers alive at step 2, mirror. No order of these steps needs less.
    The tracks take 30.00 MiB.

    step  alive    MiB  pass
       1      1   8.00  light.L
       2      3  26.00  mirror
       3      3  18.00  light.R
       4      4  22.00  warp

    track  from  to    MiB  buffer
        1     2   2  16.00  scratch
        1     3   4   8.00  color.R
        2     1   4   8.00  color.L
        3     4   4   4.00  panel
        4     2   4   2.00  desktop

    Removed buffers: spare.
    Not folded (light): mirror reads color.L, but mirror doesn't read color.R.

    """)
}

test "even a buffer that would be removed needs a size" {
  description = """
    pass light writes hdr
    pass tone reads hdr writes ldr
    pass probe reads hdr writes histogram
    output ldr
    size 1024x1024x4 hdr ldr
    """
  expect_mistake(
    description,
    "line 3: `histogram` has no size; once one buffer has, they all need one",
  )
}

test "a buffer can't be one byte over 64 GiB" {
  description = """
    pass bake writes volume
    output volume
    size 68719476737 volume
    """
  expect_mistake(description, "line 3: the size `68719476737` is more than 64 GiB")
}

test "shadowed lights need no more than they do one at a time" {
  set_time_limit(120s)
  (count, peak) = each((32, "89.39"), (22, "86.39"), (50, "93.89"))
  input = shadowed_lights(count) + each("", "last warp\n")
  with_tool(() => {
    expect run_command("--text --budget 160 -o chart.txt", input: input) == CommandResult {}
    expect read_file("chart.txt") is some(text) and text.contains("Most crowded: {peak} MiB")
  })
}
