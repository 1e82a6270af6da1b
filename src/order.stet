// Chooses an order for a frame's passes that keeps few buffers alive at once.
import ./frame { Frame, graph_of }
import ./tracks

// `steps` has each pass's place in the order, and `peak` is the most buffers that are alive at
// once.
pub data Order { steps: List<Int>, peak: Int }

pub fn choose(frame: Frame) -> Order { first_guess(frame) }

fn order_of(frame: Frame, sequence: [Int]) -> Order {
  var steps = List.filled(sequence.size, 0)
  for step, pass in sequence { steps[pass] = step }
  counts = tracks.alive_counts(frame.buffers, steps, steps.size)
  Order { steps, peak: counts[tracks.most_crowded(counts)] }
}

// The better of two quick orders: the one in the description, and one that runs each pass only when
// another needs it.
fn first_guess(frame: Frame) -> Order {
  needs = graph_of(frame.passes.size, frame.dependencies())
  followers = needs.reversed()
  all = List.filled_by(frame.passes.size, pass => pass)
  last_passes = all.filter(pass => followers.successors(pass).is_empty())
  listed = order_of(frame, needs.postorder(all).map(pass => Int(pass)))
  on_demand = order_of(frame, needs.postorder(last_passes).map(pass => Int(pass)))
  if on_demand.peak < listed.peak { on_demand } else { listed }
}
