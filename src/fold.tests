import ./helpers { connections, random_frame, scrambled_frame, with_sizes }
import ./parse { parse }
import ./prune { prune }

const stereo = """
  input lens
  pass shadows writes shadow
  pass light.L reads shadow writes hdr.L
  pass light.R reads shadow writes hdr.R
  pass tone.L reads hdr.L writes ldr.L
  pass tone.R reads hdr.R writes ldr.R
  pass warp reads ldr.L ldr.R lens writes panel
  output panel

  """

fn folded_names(frame: Frame) -> List<Text> {
  folding = fold(frame)
  var names = List<Text>()
  for id, name in frame.passes {
    if folding.pass_partners[id] != id { names.push(name) }
  }

  for id, buffer in frame.buffers {
    if folding.buffer_partners[id] != id { names.push(buffer.name) }
  }

  names
}

// Why nothing in the frame is folded.
fn reason_for(text: Str) -> Text {
  frame = parse(text)
  expect folded_names(frame) == []
  fold(frame).refusals.map(refusal => refusal.reason).join("; ")
}

test "matching chains are paired up, and shared work is left alone" {
  expect fold(parse(stereo))
    == Folding { pass_partners: [0, 2, 1, 4, 3, 5], buffer_partners: [0, 1, 3, 2, 5, 4, 6] }
}

test "any difference keeps a chain apart, and is named" {
  expect reason_for(stereo.replace("tone.L reads", "tone.L reads lens"))
    == "tone.L reads lens, but tone.R doesn't read lens"
  expect reason_for(stereo.replace("ldr.R lens", "ldr.R hdr.R"))
    == "warp reads hdr.R, but warp doesn't read hdr.L"
  expect reason_for("pass cursor.R writes ldr.R\n" + stereo) == "cursor.R has no matching cursor.L"
  expect reason_for(stereo + "output hdr.R") == "hdr.R is an output, but hdr.L isn't"
  expect reason_for("input a.L\npass p writes a.R\npass q reads a.L a.R writes z\noutput z")
    == "p writes a.R, but p doesn't write a.L"
}

test "eyes that read each other's buffers aren't two chains, even if they mirror each other" {
  crossed =
    stereo.replace("L reads hdr.L", "L reads hdr.R").replace("R reads hdr.R", "R reads hdr.L")
  expect reason_for(crossed) == "tone.R reads the other eye's hdr.L"
}

test "a fold never changes which pass draws over which" {
  expect reason_for("""
    pass a.L writes x.L
    pass b.L writes x.L
    pass b.R writes x.R
    pass a.R writes x.R
    output x.L x.R
    """)
    == "x.L and x.R are drawn in different orders"
  expect reason_for("pass a.L writes x\npass b writes x\npass a.R writes x\noutput x")
    == "a.R draws over a.L in x"
  expect reason_for("pass a.R writes x\npass a.L writes x\npass b writes x\noutput x")
    == "a.L draws over a.R in x"
}

test "a side-by-side target folds if each half has its own name" {
  frame = parse("pass warp.L writes panel.L\npass warp.R writes panel.R\noutput panel.L panel.R")
  expect folded_names(frame) == ["warp.L", "warp.R", "panel.L", "panel.R"]
}

test "twins have to have the same bytes, however their sizes are written" {
  sized = stereo + "size 64 lens shadow panel ldr.L ldr.R\nsize 16x16x8 hdr.L\n"
  expect fold(parse(sized + "size 32x16x4 hdr.R")) == fold(parse(stereo))
  uneven = sized + "size {each(2047, 2049)} hdr.R"
  expect reason_for(uneven) == "hdr.L and hdr.R differ in size"
  expect not is_symmetric(parse(uneven), fold(parse(stereo)))
}

test "a mismatch in one chain doesn't stop another" {
  frame =
    parse(stereo + "pass hud.L reads lens writes ui.L\npass hud.R writes ui.R\noutput ui.L ui.R")
  expect folded_names(frame) == folded_names(parse(stereo))
  expect fold(frame).refusals.map(refusal => refusal.passes) == [["hud"]]
}

test "the run-time check rejects a fold of chains that differ" {
  folding = fold(parse(stereo))
  expect not is_symmetric(parse(stereo.replace("tone.L reads", "tone.L reads lens")), folding)
  expect not is_symmetric(parse(stereo.replace("writes hdr.L", "writes hdr.L panel")), folding)
  expect not is_symmetric(parse(stereo + "output hdr.L"), folding)
}

fn other_eye(name: Str) -> Text {
  if name.ends_with(".L") { name.replace(".L", ".R") } else { name.replace(".R", ".L") }
}

fn is_eye(name: Str) -> Bool { other_eye(name) != name }

// Whether swapping a chain's eyes leaves each of two passes that draw into a buffer on the same
// side of the other.
fn keeps_layers(frame: Frame, chain: Set<Text>) -> Bool {
  var layers = Set<List<Text>>()
  for buffer in frame.buffers {
    writers = buffer.writers.map(pass => frame.passes[pass])
    for turn, under in writers {
      for over in writers[turn + 1..] { layers.add([buffer.name, under, over]) }
    }
  }

  layers.all(names => {
    layers.has(names.map(name => if chain.has(name) { other_eye(name) } else { name }))
  })
}

// Works on names alone, and relies on the random frames' passes and buffers having different ones.
fn should_fold(frame: Frame, name: Str) -> Bool {
  all = connections(frame)
  var chain = Set<Text>()
  chain.add(name)
  for _ in 0..frame.passes.size + 1 {
    for member in chain.keys() { chain.add(other_eye(member)) }
    for (pass, _, buffer) in all {
      if is_eye(pass) and is_eye(buffer) and (chain.has(pass) or chain.has(buffer)) {
        chain.extend([pass, buffer])
      }
    }
  }

  for (pass, access, buffer) in all {
    if not chain.has(pass) and not chain.has(buffer) { continue }
    if not all.has((other_eye(pass), access, other_eye(buffer))) { return false }
    if is_eye(pass) and is_eye(buffer) and pass.last_bytes(1) != buffer.last_bytes(1) {
      return false
    }
  }

  outputs = frame.buffers.filter(buffer => buffer.is_output).map(buffer => buffer.name)
  sizes = Map.of(frame.buffers, buffer => (buffer.name, buffer.bytes))
  outputs.all(output => not chain.has(output) or outputs.has(other_eye(output)))
    and chain.all(member => sizes.get(member) == sizes.get(other_eye(member)))
    and keeps_layers(frame, chain)
}

fn eye_names(frame: Frame) -> List<Text> {
  (frame.passes + frame.buffers.map(buffer => buffer.name)).filter(name => is_eye(name))
}

// The names that are folded, which have to be just those that should be.
fn checked_folds(frame: Frame) -> List<Text> {
  folded = folded_names(frame)
  expect folded == eye_names(frame).filter(name => should_fold(frame, name))
  folded
}

test "folds exactly the chains whose connections match" {
  var folded_count = 0, refused_count = 0
  for seed in 0..300 {
    frame = prune(random_frame(seed, 7)).frame
    folded = checked_folds(frame)
    folded_count += folded.size
    refused_count += eye_names(frame).size - folded.size
  }

  expect folded_count > 500 and refused_count > 500
}

test "folds exactly the chains that match, whatever order their lines are in" {
  set_time_limit(120s)
  var folded_count = 0, reasons = List<Text>()
  for seed in 0..600 {
    frame = prune(scrambled_frame(seed, 5)).frame
    folded_count += checked_folds(frame).size
    reasons.append(fold(frame).refusals.map(refusal => refusal.reason))
  }

  expect folded_count > 500
  for words in ["different orders", "draws over", "no matching"] {
    expect reasons.count(reason => reason.contains(words)) > 5
  }
}

test "folds exactly the chains that match in their sizes too" {
  set_time_limit(120s)
  var folded_count = 0, uneven_count = 0
  for seed in 0..300 {
    frame = with_sizes(prune(random_frame(seed, 7)).frame, seed)
    folded_count += checked_folds(frame).size
    uneven_count += fold(frame).refusals.count(refusal => refusal.reason.ends_with("in size"))
  }

  expect folded_count > 500 and uneven_count > 20
}

test "every way to connect three passes to three buffers is folded if it matches, and only then" {
  set_time_limit(120s)
  passes = each(["a.L", "a.R", "b"], ["a.R", "b", "a.L"], ["b", "a.R", "a.L"])
  var folded_count = 0
  for choice in 0..3.pow(9) {
    var text = "output z\n", rest = choice
    for pass in passes {
      text.add("pass {pass} writes {if pass == "b" { "z" } else { "z" + pass[1..] }}")
      for buffer in ["x.L", "x.R", "y"] {
        if rest % 3 > 0 {
          text.add(" {if rest % 3 == 1 { "reads" } else { "writes" }} {buffer}")
        }

        rest /= 3
      }

      text.add("\n")
    }

    frame = parse(text + "output z.L z.R") catch _ { continue }
    if checked_folds(frame).has("a.L") { folded_count += 1 }
  }

  expect folded_count > 10
}
