// Reads a frame's description, and refuses one that can't be drawn. README.md has the format.
import unicode
import ./frame { Buffer, BufferBytes, Frame, graph_of }
import ./prune { needed_passes }

// `line` is none for a mistake in the frame as a whole.
pub data Mistake { line: Int?, message: Text }

type Access = reads | writes

// What a line says, without its byte order mark or its comment.
data Statement { text: Str, words: List<Str> }

data LastLine { line: Int, name: Text }

type Parser {
  frame: Frame = Frame {},
  line: Int = 0,
  pass_lines: Map<Text, Int> = Map(),
  buffer_ids: Map<Text, Int> = Map(),
  // Where each buffer is first named, other than for its size.
  buffer_lines: Map<Int, Int> = Map(),
  size_lines: Map<Int, Int> = Map(),  // Where each buffer is given its size.
  last_line: LastLine? = none,
}

pub fn parse(text: Str) -> Frame {
  var parser = Parser {}
  for index, line in text.lines() {
    parser.line = index + 1
    parser.read_statement(parser.statement_in(line))
  }

  for id in 0..parser.frame.buffers.size { parser.check_buffer(id) }
  if parser.frame.has_sizes { parser.check_for_missing_size() }
  if not parser.frame.buffers.any(buffer => buffer.is_output) {
    fail Mistake { line: none, message: "the frame has no output, so add a line `output BUFFER`" }
  }

  parser.check_for_cycle()
  parser.frame.last_pass = parser.find_last_pass()
  parser.frame
}

fn Parser.mistake(self, message: Str) -> Mistake { Mistake { line: @line, message } }

fn Parser.mistake_in_pass(self, pass: Int, message: Str) -> Mistake {
  line = @pass_lines.get(@frame.passes[pass]) else panic("every pass has a line")
  Mistake { line, message }
}

// A terminal would act on these characters, or XML would refuse them.
fn is_unprintable(c: Char) -> Bool {
  c != '\t' and (c.is_unsafe_to_print() or c is '\u{fffe}' | '\u{ffff}')
}

// These would make two names differ that look the same. Joiners can too, but some scripts need
// them.
fn is_invisible(c: Char) -> Bool { c is '\u{200b}' | '\u{2060}' | '\u{ad}' | '\u{feff}' }

// Whether an editor may show part of the comment as a line of its own.
fn hides_a_line(comment: Str) -> Bool {
  comment.trim_end()
    .char_list()
    .any(c => c is '\r' | '\u{b}' | '\u{c}' | '\u{85}' | '\u{2028}' | '\u{2029}')
}

fn Parser.statement_in(self, line: Str) -> Statement {
  from line

  // Joined files may each begin with a byte order mark. `lines` has dropped the first line's.
  unmarked = if @line == 1 { line } else { line.trim_prefix("\u{feff}") }
  (text, comment) = unmarked.cut('#')
  @check_characters(text, comment else "")
  Statement { text, words: @split_words(text, ends_at_comment: comment is not none) }
}

fn Parser.check_characters(self, text: Str, comment: Str) {
  chars = text.char_list()
  if chars.any(is_unprintable) or hides_a_line(comment) {
    fail @mistake("this line has a control character")
  }

  if chars.first_where(is_invisible) is some(c) {
    code = Int(c).hex(4).upper_ascii()
    fail @mistake("this line has the invisible character U+{code}; take it out")
  }
}

// A call for each line would make reading a few percent more work, so this is inline.
inline fn Parser.split_words(self, text: Str, ends_at_comment: Bool) -> List<Str> {
  from text

  pieces = unicode.split_where(text, c => c == ',' or c.is_space())
  if ends_at_comment and pieces.last() is some(word) and word != "" {
    fail @mistake(
      "`#` touches `{word}`; put a space before it to start a comment, or else take it out"
    )
  }

  pieces.filter(word => word != "")
}

fn Parser.read_statement(edit self, statement: Statement) {
  words = statement.words
  keyword = words.first() else return
  if words.size == 1 and keyword is "frame" | "input" | "output" | "pass" {
    fail @mistake("`{keyword}` needs a name after it")
  }

  match keyword {
    "frame" => @read_title(statement.text)
    "input" => for name in words[1..] { @frame.buffers[@use_buffer(name)].is_input = true }
    "output" => for name in words[1..] { @frame.buffers[@use_buffer(name)].is_output = true }
    "pass" => @read_pass(words[1], words[2..])
    "size" => @read_sizes(words[1..])
    "last" => @read_last(words[1..])
    else => {
      fail @mistake(
        "expected `frame`, `input`, `output`, `pass`, `size` or `last`, but found `{keyword}`"
      )
    }
  }
}

// A title is the rest of its line, and not words, so it keeps its commas.
fn Parser.read_title(edit self, text: Str) {
  if @frame.title is not none { fail @mistake("the frame already has a title") }
  @frame.title = unicode.trim(text.replace("\t", " ").cut_text("frame").1 else "")
}

fn Parser.check_name(self, name: Str) {
  if Access.from_name(name) is not none or name is ".L" | ".R" {
    fail @mistake("expected a name, but found `{name}`")
  }
}

fn Parser.buffer_id(edit self, name: Str) -> Int {
  if @buffer_ids.get(name) is some(known) { return known }
  @check_name(name)
  id = @frame.buffers.size
  @buffer_ids[name] = id
  @frame.buffers.push(Buffer { name })
  id
}

// A size line isn't a use, so it can't make a name a buffer by itself.
fn Parser.use_buffer(edit self, name: Str) -> Int {
  id = @buffer_id(name)
  _ = @buffer_lines.get_or_insert(id, @line)
  id
}

fn Parser.read_sizes(edit self, words: [Str]) {
  if words.size < 2 {
    fail @mistake("`size` needs a size and then a buffer after it")
  }

  bytes = @bytes_in(words[0])
  @frame.has_sizes = true
  for name in words[1..] {
    id = @buffer_id(name)
    if @size_lines.get(id) is some(line) {
      fail @mistake("`{name}` already has a size, on line {line}")
    }

    @size_lines[id] = @line
    @frame.buffers[id].bytes = bytes
  }
}

fn Parser.bytes_in(self, size: Str) -> BufferBytes {
  factors = size.split('x').list()
  if factors.size > 4 or not factors.all(is_positive_number) {
    fail @mistake("expected one to four positive whole numbers joined by `x`, but found `{size}`")
  }

  product_of(factors) else fail @mistake("the size `{size}` is more than 64 GiB")
}

fn is_positive_number(text: Str) -> Bool {
  text.bytes.all(byte => byte.is_digit()) and text.bytes.any(byte => byte != '0')
}

// The product of some positive numbers, or none if it's too large for a buffer.
fn product_of(factors: [Str]) -> BufferBytes? {
  var product = 1
  for factor in factors { product = try product.checked_mul(try factor.to_int()) }
  BufferBytes.of(product)
}

fn Parser.read_pass(edit self, name: Str, words: [Str]) {
  @check_name(name)
  if @pass_lines.get(name) is some(line) {
    fail @mistake("there's already a pass `{name}`, on line {line}")
  }

  @pass_lines[name] = @line
  @frame.passes.push(name)
  var current: Access? = none
  for at, word in words {
    if Access.from_name(word) is some(next) {
      if at + 1 == words.size or Access.from_name(words[at + 1]) is not none {
        fail @mistake("`{word}` needs a buffer after it")
      }

      current = next
    } else {
      access = current else fail @mistake("expected `reads` or `writes`, but found `{word}`")
      @connect(@frame.passes.size - 1, access, word)
    }
  }
}

fn Parser.connect(edit self, pass: Int, access: Access, name: Str) {
  id = @use_buffer(name)
  is_read = @frame.buffers[id].readers.last() == pass
  is_written = @frame.buffers[id].writers.last() == pass
  match access {
    :reads if not is_read and not is_written => @frame.buffers[id].readers.push(pass)
    :writes if not is_read and not is_written => @frame.buffers[id].writers.push(pass)
    :reads if is_read => fail @mistake("this pass reads `{name}` twice")
    :writes if is_written => fail @mistake("this pass writes `{name}` twice")
    else => fail @mistake("this pass reads and writes `{name}`; to draw over it, only write it")
  }
}

fn Parser.read_last(edit self, words: [Str]) {
  [name] = words else fail @mistake("`last` needs exactly one pass after it")
  if @last_line is some(earlier) {
    fail @mistake("`{earlier.name}` is already named last, on line {earlier.line}")
  }

  @last_line = LastLine { line: @line, name }
}

fn Parser.check_buffer(self, id: Int) {
  buffer = @frame.buffers[id]
  name = buffer.name
  (some(first), some(last)) = (buffer.writers.first(), buffer.writers.last()) else {
    line = @buffer_lines.get(id) else fail Mistake {
      line: @size_lines.get(id),
      message: "`{name}` has a size, but no other line has it as a buffer",
    }

    if buffer.is_output {
      fail Mistake { line, message: "no pass writes the output `{name}`" }
    }

    if buffer.is_input { return }
    fail Mistake { line, message: "no pass writes `{name}`, and it isn't an input" }
  }

  if buffer.is_input {
    fail @mistake_in_pass(first, "`{name}` is an input, so it can't be written")
  }

  // Its author probably expects such a reader to see the earlier picture, and it wouldn't.
  if buffer.readers.first_where(reader => first < reader < last) is some(reader) {
    fail @mistake_in_pass(
      reader,
      "`{name}` is read between two writes; give the later picture a name of its own",
    )
  }
}

fn Parser.check_for_missing_size(self) {
  for id, line in @buffer_lines {
    if not @size_lines.has(id) {
      name = @frame.buffers[id].name
      fail Mistake { line, message: "`{name}` has no size; once one buffer has, they all need one" }
    }
  }
}

fn Parser.check_for_cycle(self) {
  _ = graph_of(@frame.passes.size, @frame.dependencies()).reverse_toposort() catch cycle {
    names = (cycle.nodes + [cycle.nodes[0]]).map(pass => "`{@frame.passes[pass]}`")
    fail @mistake_in_pass(cycle.nodes[0], "passes wait in a circle: {names.join(" needs ")}")
  }
}

fn Parser.find_last_pass(self) -> Int? {
  LastLine { line, name } = try @last_line
  pass = @frame.passes.find(name)
    else fail Mistake { line, message: "`{name}` is named last, but there's no such pass" }

  // A pass that relies on this one would have to run after it, unless it's removed. Folded eyes
  // have matching connections, so looking at the one that's named covers its twin too.
  is_kept = needed_passes(@frame)
  for (follower, needed) in @frame.dependencies() {
    if needed == pass and is_kept[follower] {
      reason = "`{@frame.passes[follower]}` reads or draws over what it writes"
      fail Mistake { line, message: "`{name}` can't be last, since {reason}" }
    }
  }

  pass
}
