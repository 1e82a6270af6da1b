import random
import ./frame { Buffer }
import ./helpers { possible_last_passes, random_frame, with_sizes }
import ./parse { parse }
import ./prune { prune }

// The bytes that are alive while `pass` runs, after the passes in `done`. Without sizes, each
// buffer has one.
fn alive_during(frame: Frame, done: [Int], pass: Int) -> Int {
  frame.buffers.sum(buffer => {
    users = buffer.writers + buffer.readers
    has_begun = buffer.is_input or users.any(user => user == pass or done.has(user))
    is_still_needed = buffer.is_output or users.any(user => not done.has(user))
    if has_begun and is_still_needed { Int(buffer.bytes) } else { 0 }
  })
}

fn may_run(frame: Frame, done: [Int], pass: Int) -> Bool {
  if pass == frame.last_pass and done.size < frame.passes.size - 1 { return false }
  not done.has(pass) and frame.buffers.all(buffer => buffer.writers.all(writer => {
    is_needed = buffer.readers.has(pass) or (buffer.writers.has(pass) and writer < pass)
    done.has(writer) or not is_needed
  }))
}

// Follows every set of passes that can run first, for an order that stays under `limit`.
fn can_stay_under(frame: Frame, limit: Int) -> Bool {
  var beginnings = Set.of([List<Int>()])
  for _ in frame.passes {
    var longer = Set<List<Int>>()
    for done in beginnings {
      for pass in 0..frame.passes.size {
        fits = may_run(frame, done, pass) and alive_during(frame, done, pass) < limit
        if fits { longer.add((done + [pass]).sorted()) }
      }
    }

    beginnings = longer
  }

  not beginnings.is_empty()
}

// Runs the passes in this order, which has to be a legal one, and returns its peak.
fn play(frame: Frame, order: Order) -> Int {
  var done = List<Int>(), peak = 0
  for step in 0..frame.passes.size {
    pass = order.steps.find(step) else panic("no pass runs at step {step}")
    expect may_run(frame, done, pass)
    peak = max(peak, alive_during(frame, done, pass))
    done.push(pass)
  }

  peak
}

test "the hungrier branch goes first" {
  frame = parse("""
    pass hud writes ui
    pass geometry writes albedo normal depth
    pass light reads albedo normal depth writes color
    pass blend reads ui color writes panel
    output panel
    """)
  expect first_guess(frame).peak == 5
  order = Order { sequence: [1, 2, 0, 3], steps: [2, 0, 1, 3], peak: 4 }
  expect choose(frame) == Choice { order, is_optimal: true }
}

test "passes keep their listed order where it makes no difference" {
  sizes = each("", "\nsize 4096 x y z")
  frame = parse("pass a writes x\npass b writes y\npass c writes z\noutput z y x" + sizes)
  expect choose(frame).order.steps == [0, 1, 2]
}

test "a small frame gets the best of all its orders" {
  set_time_limit(120s)
  var improved_count = 0
  for seed in 0..200 {
    frame = prune(random_frame(seed, 6)).frame
    chosen = choose(frame)
    expect play(frame, chosen.order) == chosen.order.peak
    expect chosen.is_optimal and not can_stay_under(frame, chosen.order.peak)
    if chosen.order.peak < first_guess(frame).peak { improved_count += 1 }
  }

  expect improved_count > 20
}

test "a narrow search gives a legal order, and only calls it the best if it is" {
  var missed_count = 0
  for seed in 0..200 {
    frame = prune(random_frame(seed, 6)).frame
    fewest = choose(frame).order.peak  // The test above checks this, on the same frames.
    for effort in [0, 400, 1000] {
      chosen = choose(frame, effort)
      expect play(frame, chosen.order) == chosen.order.peak <= first_guess(frame).peak
      if chosen.order.peak > fewest {
        expect not chosen.is_optimal
        missed_count += 1
      }
    }
  }

  expect missed_count > 20
}

test "a frame with more passes than a word has bits" {
  var text = "output sum40\npass start writes sum0\n"
  for n in 0..40 { text.add("pass draw{n} writes layer{n}\n") }
  for n in 0..40 {
    text.add("pass add{n} reads sum{n} layer{n} writes sum{n + 1}\n")
  }

  frame = parse(text)
  chosen = choose(frame)
  expect play(frame, chosen.order) == 3 and chosen.is_optimal
}

// Numbers the passes 64 apart, and fills the gaps with passes that have to run last. Those draw
// into one more output, and the first of them reads the others.
fn spread_out(frame: Frame) -> Frame {
  all = List.filled_by(frame.passes.size * 64, pass => pass)
  fillers = all.filter(pass => pass % 64 != 0)
  var buffers = frame.buffers.map(buffer => Buffer {
    ..buffer,
    writers: buffer.writers.map(pass => pass * 64),
    readers: buffer.readers.map(pass => pass * 64),
  })

  for edit buffer in buffers {
    if buffer.is_output { buffer.readers.push(fillers[0]) }
  }

  buffers.push(Buffer { name: "filled", writers: fillers, is_output: true })
  Frame { passes: all.map(pass => "p{pass}"), buffers }
}

test "the search tells apart passes that have the same bit in different words" {
  set_time_limit(120s)
  for seed in 0..200 {
    frame = prune(random_frame(seed, 6)).frame
    at_the_end = frame.buffers.count(buffer => buffer.is_output) + 1
    chosen = choose(spread_out(frame), effort: 1_000_000_000)
    expect chosen.is_optimal and chosen.order.peak == max(choose(frame).order.peak, at_the_end)
  }
}

test "where the peak is the same, the larger buffers get the shorter lifetimes" {
  sizes = "size 2 x\nsize 3 y\nsize 1 z"
  frame = parse("pass a writes x\npass b writes y\npass c writes z\noutput x y z\n" + sizes)
  expect choose(frame).order.sequence == [2, 0, 1]
}

test "four dozen passes with sizes get an order that's known to be the best" {
  set_time_limit(120s)
  var text = "output sum12\npass start writes sum0\n"
  for n in 0..12 {
    text.add("""
      pass draw{n} writes color{n} depth{n}
      pass light{n} reads color{n} depth{n} writes lit{n}
      pass blur{n} reads lit{n} writes layer{n}
      pass add{n} reads sum{n} layer{n} writes sum{n + 1}

      """)
  }

  frame = with_sizes(parse(text), each(0..10))
  chosen = choose(frame, effort: default_effort / 10)
  expect play(frame, chosen.order) == chosen.order.peak and chosen.is_optimal
}

test "the last pass goes to the end, and the others keep their listed order" {
  text = "last a\npass a writes x\npass b writes y\npass c writes z\noutput z y x"
  chosen = choose(parse(text + each("", "\nsize 4096 x y z")), each(0, default_effort))
  expect chosen.order.sequence == [1, 2, 0] and chosen.is_optimal
}

test "a last pass gets the best order that ends with it, and the fewest only if none beats that" {
  set_time_limit(120s)
  var costly_count = 0, free_count = 0
  for seed in 0..200 {
    plain = prune(random_frame(seed, 6)).frame
    fewest = choose(plain).order.peak  // An earlier test checks this, on the same frames.
    for last in possible_last_passes(plain) {
      frame = Frame { ..plain, last_pass: last }
      chosen = choose(frame)
      expect play(frame, chosen.order) == chosen.order.peak
      expect not can_stay_under(frame, chosen.order.peak)
      expect chosen.is_optimal == (chosen.order.peak == fewest)
      if chosen.is_optimal { free_count += 1 } else { costly_count += 1 }

      for effort in [0, 400, 1000] {
        hurried = choose(frame, effort)
        expect play(frame, hurried.order) == hurried.order.peak
        expect hurried.order.peak == fewest or not hurried.is_optimal
      }
    }
  }

  expect costly_count > 50 and free_count > 50
}

// The lines for each of some lights, a stage at a time. The seed chooses their sizes, and whether
// they blur their maps, light each eye apart, and shrink in two stages.
fn random_lights(seed: Int, count: Int) -> List<List<Text>> {
  var rng = random.new(seed)
  (blurs, has_eyes, halves) = (rng.chance(0.4), rng.chance(0.4), rng.chance(0.4))
  List.filled_by(count, n => {
    side = 1024 << rng.below(3)
    size = "size {side}x{side}x4"
    var stages = List<Text>()
    if blurs {
      stages.push("pass shadow{n} writes raw{n}\n{size} raw{n}\n")
      stages.push("pass blur{n} reads raw{n} writes map{n}\n")
    } else {
      stages.push("pass shadow{n} writes map{n}\n")
    }

    if has_eyes {
      stages.push("pass light{n}.L reads map{n} writes color.L\n")
      stages.push("pass light{n}.R reads map{n} writes color.R\n")
    } else {
      stages.push("pass light{n} reads map{n} writes color.L color.R\n")
    }

    if halves {
      stages.push("pass halve{n} reads map{n} writes half{n}\n{size} half{n}\n")
    }

    source = if halves { "half{n}" } else { "map{n}" }
    stages.push("""
      pass shrink{n} reads {source} writes cache{n}
      output cache{n}
      {size} map{n}
      size 256x256x4 cache{n}

      """)
    stages
  })
}

test "lights that are listed stage by stage need no more than if they're taken one at a time" {
  set_time_limit(120s)
  seed = each(0..24)
  lights = random_lights(seed, count: if seed < 20 { 20 + 2 * seed } else { 100 })
  ending = "pass warp reads color.L color.R writes panel\noutput panel\n"
    + "size 2064x2208x4 color.L color.R panel\n"
    + if seed % 2 == 0 { "" } else { "last warp\n" }
  by_light = parse(lights.flat_map(stages => stages).join("") + ending)
  one_at_a_time = order_of(by_light, List.filled_by(by_light.passes.size, pass => pass))
  by_stage = List.filled_by(lights[0].size, stage => lights.map(stages => stages[stage]).join(""))
  expect choose(parse(by_stage.join("") + ending)).order.peak <= one_at_a_time.peak
}
