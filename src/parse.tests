fn mistake_in(text: Str) -> Text {
  _ = parse(text) catch mistake {
    return if mistake.line is some(line) { "{line}: {mistake.message}" } else { mistake.message }
  }

  "accepted"
}

test "reads a frame whose lines come in any order" {
  text = """
    # A comment.
    output panel
    pass warp writes panel reads color, lens  # Another.

    frame Hall, at dusk
    pass sky writes color
    pass\tworld writes color
    input lens
    """
  expect parse(text) == Frame {
    title: "Hall, at dusk",
    passes: ["warp", "sky", "world"],
    buffers: [
      Buffer { name: "panel", writers: [0], is_output: true },
      Buffer { name: "color", writers: [1, 2], readers: [0] },
      Buffer { name: "lens", readers: [0], is_input: true },
    ],
  }
}

expect mistake_in("\u{feff}pass a writes x\r\noutput x\r\n") == "accepted"

test "a mistake in a line is named" {
  expect mistake_in("\ndraw a")
    == "2: expected `frame`, `input`, `output` or `pass`, but found `draw`"
  expect mistake_in("pass") == "1: `pass` needs a name after it"
  expect mistake_in("pass writes x") == "1: expected a name, but found `writes`"
  expect mistake_in("input .L") == "1: expected a name, but found `.L`"
  expect mistake_in("pass a x") == "1: expected `reads` or `writes`, but found `x`"
  expect mistake_in("pass a reads writes x") == "1: `reads` needs a buffer after it"
  expect mistake_in("pass a writes") == "1: `writes` needs a buffer after it"
  expect mistake_in("pass a\npass a") == "2: there's already a pass `a`, on line 1"
  expect mistake_in("frame a\nframe b") == "2: the frame already has a title"
  expect mistake_in("pass a reads x x") == "1: this pass reads `x` twice"
  expect mistake_in("pass a writes x x") == "1: this pass writes `x` twice"
  expect mistake_in(each("pass a reads x writes x", "pass a writes x reads x"))
    == "1: this pass reads and writes `x`; to draw over it, only write it"
  expect mistake_in(each("pass a\u{1b}", "frame \u{0}", "input \u{ffff}"))
    == "1: this line has a control character"
}

test "a stray carriage return doesn't hide a pass in a comment" {
  expect mistake_in("output x\npass sky writes x\n# The hands.\rpass hands writes x\n")
    == "3: this line has a control character"
}

test "whatever Unicode takes for the end of a line is read as one, or is refused" {
  lines = [
    "# A hall.",
    "frame Hall",
    "output x  # The panel.",
    "pass sky writes x #",
    "pass hands writes x",
    "",
  ]
  ending = each("\r\n", "\r", "\u{b}", "\u{c}", "\u{85}", "\u{2028}", "\u{2029}")
  at = each(1..lines.size)
  frame = parse(lines[..at].join("\n") + ending + lines[at..].join("\n")) catch mistake {
    expect ending != "\r\n" and mistake.line == at
    return
  }

  expect frame == parse(lines.join("\n"))
}

// A comment is never shown, so it may have direction marks, for instance.
expect mistake_in("pass a writes x  # \u{5d0}\u{200f}\t\u{1b}\noutput x") == "accepted"
expect mistake_in("pass a writes x\noutput x\n# The end.\r") == "accepted"

test "a frame that can't be drawn is refused" {
  expect mistake_in(each("", "pass a writes x"))
    == "the frame has no output, so add a line `output BUFFER`"
  expect mistake_in("output x") == "1: no pass writes the output `x`"
  expect mistake_in("output y\npass a reads x writes y")
    == "2: no pass writes `x`, and it isn't an input"
  expect mistake_in("input x\npass a writes x") == "2: `x` is an input, so it can't be written"
  expect mistake_in("pass a writes x\npass b reads x writes y\npass c writes x\noutput y")
    == "2: `x` is read between two writes; give the later picture a name of its own"
  expect mistake_in("pass a reads y writes x\npass b reads x writes y\noutput y")
    == "1: passes wait in a circle: `a` needs `b` needs `a`"
}
