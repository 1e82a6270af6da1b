fn mistake_in(text: Str) -> Text {
  _ = parse(text) catch mistake {
    return if mistake.line is some(line) { "{line}: {mistake.message}" } else { mistake.message }
  }

  "accepted"
}

test "reads a frame whose lines come in any order" {
  text = """
    # A comment.
    output panel
    pass warp writes panel reads color, lens  # Another.

    frame Hall, at dusk
    pass sky writes color
    pass\tworld writes color
    input lens
    """
  expect parse(text) == Frame {
    title: "Hall, at dusk",
    passes: ["warp", "sky", "world"],
    buffers: [
      Buffer { name: "panel", writers: [0], is_output: true },
      Buffer { name: "color", writers: [1, 2], readers: [0] },
      Buffer { name: "lens", readers: [0], is_input: true },
    ],
  }
}

expect mistake_in("\u{feff}pass a writes x\r\noutput x\r\n") == "accepted"

test "a mistake in a line is named" {
  expect mistake_in("\ndraw a")
    == "2: expected `frame`, `input`, `output`, `pass`, `size` or `last`, but found `draw`"
  expect mistake_in("pass") == "1: `pass` needs a name after it"
  expect mistake_in("pass writes x") == "1: expected a name, but found `writes`"
  expect mistake_in("input .L") == "1: expected a name, but found `.L`"
  expect mistake_in("pass a x") == "1: expected `reads` or `writes`, but found `x`"
  expect mistake_in("pass a reads writes x") == "1: `reads` needs a buffer after it"
  expect mistake_in("pass a writes") == "1: `writes` needs a buffer after it"
  expect mistake_in("pass a\npass a") == "2: there's already a pass `a`, on line 1"
  expect mistake_in("frame a\nframe b") == "2: the frame already has a title"
  expect mistake_in("pass a reads x x") == "1: this pass reads `x` twice"
  expect mistake_in("pass a writes x x") == "1: this pass writes `x` twice"
  expect mistake_in(each("pass a reads x writes x", "pass a writes x reads x"))
    == "1: this pass reads and writes `x`; to draw over it, only write it"
  expect mistake_in(each("pass a\u{1b}", "frame \u{0}", "input \u{ffff}"))
    == "1: this line has a control character"
}

test "a stray carriage return doesn't hide a pass in a comment" {
  expect mistake_in("output x\npass sky writes x\n# The hands.\rpass hands writes x\n")
    == "3: this line has a control character"
}

test "whatever Unicode takes for the end of a line is read as one, or is refused" {
  lines = [
    "# A hall.",
    "frame Hall",
    "output x  # The panel.",
    "pass sky writes x #",
    "pass hands writes x",
    "",
  ]
  ending = each("\r\n", "\r", "\u{b}", "\u{c}", "\u{85}", "\u{2028}", "\u{2029}")
  at = each(1..lines.size)
  frame = parse(lines[..at].join("\n") + ending + lines[at..].join("\n")) catch mistake {
    expect ending != "\r\n" and mistake.line == at
    return
  }

  expect frame == parse(lines.join("\n"))
}

// A comment is never shown, so it may have direction marks, for instance.
expect mistake_in("pass a writes x  # \u{5d0}\u{200f}\t\u{1b}\noutput x") == "accepted"
expect mistake_in("pass a writes x\noutput x\n# The end.\r") == "accepted"

// A frame with every kind of line, and every kind of gap between words.
const every_line: List<Text> = [
  "frame Hall, at dusk",
  "input lens,mask",
  "",
  " pass a.L\treads lens\u{a0}mask\u{3000}writes é ",
  "output é",
  "size 4x4 lens mask é",
  "last a.L",
]

// That frame, with one of its lines replaced.
fn with_line(index: Int, line: Str) -> Text {
  var lines = copy every_line
  lines[index] = line
  lines.join("\n")
}

// Each way to cut a line in two.
fn cuts_of(line: Str) -> List<(Text, Text)> {
  chars = line.char_list().map(c => "{c}")
  List.filled_by(chars.size + 1, at => (chars[..at].join(""), chars[at..].join("")))
}

test "a # drops the rest of its line only between words, and is refused anywhere else" {
  index = each(0..every_line.size)
  for (head, tail) in cuts_of(every_line[index]) {
    text = with_line(index, "{head}#{tail} x#y")
    if head == "" or [" ", "\t", "\u{a0}", "\u{3000}", ","].any(gap => head.ends_with(gap)) {
      expect mistake_in(text) == mistake_in(with_line(index, head))
      if mistake_in(text) == "accepted" { expect parse(text) == parse(with_line(index, head)) }
    } else {
      expect mistake_in(text).starts_with("{index + 1}: `#` touches `")
    }
  }
}

test "an invisible character is refused anywhere but in a comment, or as a line's one mark" {
  (invisible, code) = each(
    ("\u{200b}", "U+200B"),
    ("\u{2060}", "U+2060"),
    ("\u{ad}", "U+00AD"),
    ("\u{feff}", "U+FEFF"),
  )
  (index, mark) = (each(0..every_line.size), each("", "\u{feff}"))
  line = every_line[index]
  plain = parse(every_line.join("\n"))
  expect parse(with_line(index, "{mark}{line} #{invisible} x{invisible}")) == plain
  for (head, tail) in cuts_of(mark + line) {
    text = with_line(index, head + invisible + tail)
    if head + invisible == "\u{feff}" and mark == "" {
      expect parse(text) == plain
    } else {
      expect mistake_in(text)
        == "{index + 1}: this line has the invisible character {code}; take it out"
    }
  }
}

test "a name may have the joiners that some scripts need" {
  name = "a{each("\u{200c}", "\u{200d}", "\u{34f}", "\u{fe0f}")}b"
  expect parse("pass a writes {name}\noutput {name}").buffers[0].name == name
}

test "a frame that can't be drawn is refused" {
  expect mistake_in(each("", "pass a writes x"))
    == "the frame has no output, so add a line `output BUFFER`"
  expect mistake_in("output x") == "1: no pass writes the output `x`"
  expect mistake_in("output y\npass a reads x writes y")
    == "2: no pass writes `x`, and it isn't an input"
  expect mistake_in("input x\npass a writes x") == "2: `x` is an input, so it can't be written"
  expect mistake_in("pass a writes x\npass b reads x writes y\npass c writes x\noutput y")
    == "2: `x` is read between two writes; give the later picture a name of its own"
  expect mistake_in("pass a reads y writes x\npass b reads x writes y\noutput y")
    == "1: passes wait in a circle: `a` needs `b` needs `a`"
}

test "a size line goes anywhere, and gives each of its buffers the product" {
  var lines =
    ["input lens", "pass size reads lens writes read output", "output read"].map(line => "{line}")
  lines.insert(each(0..4), "size 2064x2208x4x4 read, output  # Both.\nsize 4096 lens")
  frame = parse(lines.join("\n"))
  expect frame.has_sizes
  expect Map.of(frame.buffers, buffer => (buffer.name, Int(buffer.bytes)))
    == Map.of_pairs([("lens", 4096), ("read", 72_916_992), ("output", 72_916_992)])
}

const one_buffer = "pass a writes x\noutput x\n"

test "a size is one to four positive whole numbers" {
  size =
    each("0", "4x00", "-4", "+4", "-2x-2", "1.5", "4x", "x4", "4xx4", "4X4", "4MiB", "1x1x1x1x1")
  expect mistake_in(one_buffer + "size {size} x")
    == "3: expected one to four positive whole numbers joined by `x`, but found `{size}`"
}

test "a size is at most 64 GiB, however large its numbers are" {
  largest = each("68719476736", "64x1024x1024x1024", "00000000000000000000064x1073741824")
  expect parse(one_buffer + "size {largest} x").buffers[0].bytes == 68_719_476_736
  size = each("68719476737", "65x1024x1024x1024", "4294967296x4294967296", "18446744073709551617")
  expect mistake_in(one_buffer + "size {size} x") == "3: the size `{size}` is more than 64 GiB"
}

test "each buffer needs exactly one size, and nothing else may have one" {
  expect mistake_in(one_buffer + each("size", "size 4", "size x"))
    == "3: `size` needs a size and then a buffer after it"
  expect mistake_in(one_buffer + "size 4 x x") == "3: `x` already has a size, on line 3"
  expect mistake_in("size 4 x\n{one_buffer}size 4 x") == "4: `x` already has a size, on line 1"
  expect mistake_in(one_buffer + "size 4 x a")
    == "3: `a` has a size, but no other line has it as a buffer"
  expect mistake_in("size 4 x\n{one_buffer}{each("input y", "pass b writes y")}\npass c reads y")
    == "4: `y` has no size; once one buffer has, they all need one"
}

test "a mistake in a buffer's use isn't blamed on its size line" {
  expect mistake_in("size 4 x\noutput x") == "2: no pass writes the output `x`"
}

test "a last line goes anywhere, and changes nothing else in the frame" {
  var lines: List<Text> = ["pass a writes x", "pass b writes y", "output x y"]
  plain = parse(lines.join("\n"))
  lines.insert(each(0..4), "last b  # The warp.")
  expect parse(lines.join("\n")) == Frame { ..plain, last_pass: 1 }
}

test "a pass or a buffer may be called last" {
  text = "pass last writes last\noutput last\n"
  expect parse(text).last_pass is none
  expect parse(text + "last last").last_pass == 0
}

test "there's at most one last line, which names exactly one pass" {
  expect mistake_in(one_buffer + each("last", "last # a", "last a b", "last a,a"))
    == "3: `last` needs exactly one pass after it"
  expect mistake_in("last a\n{one_buffer}last {each("a", "b")}")
    == "4: `a` is already named last, on line 1"
  name = each("x", "warp", "a.L", "reads")
  expect mistake_in("{one_buffer}last {name}\npass warp.L\npass warp.R")
    == "3: `{name}` is named last, but there's no such pass"
}

test "a pass can't be last if one that's kept relies on it" {
  uses = each("reads x writes y", "writes depth y")
  text = "last a\npass a writes x depth\npass b {uses}\noutput x\n"
  expect mistake_in(text + "output y")
    == "1: `a` can't be last, since `b` reads or draws over what it writes"
  expect parse(text).last_pass == 0  // Here `b` is removed.
}

test "an eye can't be last if the other draws over it" {
  text = "pass warp.L writes panel\npass warp.R writes panel\noutput panel\n"
  expect mistake_in(text + "last warp.L")
    == "4: `warp.L` can't be last, since `warp.R` reads or draws over what it writes"
  expect parse(text + "last warp.R").last_pass == 1
}
