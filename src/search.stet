// Searches for an order of passes in which no more than a given number of bytes are alive at once.
//
// It builds orders backward from the end of the frame, so that a pass is only placed once something
// needs it. Which buffers are alive depends on the set of passes that are placed, and not on their
// order, so one partial order stands for all those with the same set. If there are too many sets,
// it keeps the most promising, as a beam search does.
import ./workload { Workload }

pub type Outcome =
  | found(List<Int>)  // The passes, in order.
  | impossible        // Every order was ruled out.
  | gave_up

pub type Search { workload: read Workload, tie_breaks: List<Int>, start: Ending }

// The last few passes of an order.
data Ending {
  backward: List<Int> = [],
  placed: List<u64>,          // The same passes, as a set of bits.
  ready: List<Int>,           // The passes that could go just before them.
  followers_left: List<Int>,  // For each pass, how many that need it aren't placed yet.
  users_left: List<Int>,      // For each buffer, how many of its passes aren't placed yet.
  alive: Int,                 // The bytes that are alive just before these passes.
  total: Int = 0,             // The sum of the bytes alive at each, which is low if bars are short.
}

// One more pass in front of an ending, with the `alive` and `total` that it leads to.
data Move { alive: Int, total: Int, ending: Int, tie_break: Int, pass: Int }

fn is_better(a: Move, b: Move) -> Bool {
  (a.alive, a.total, a.ending, b.tie_break) < (b.alive, b.total, b.ending, a.tie_break)
}

fn add_bit(edit bits: [u64], pass: Int) { bits[pass / 64] |= u64(1) << (pass % 64) }

// The best move to each of the `width` most promising sets of passes. Most moves lead to a set that
// a better one has reached, or can't make the list, and those are dropped without being sorted.
type Shortlist {
  width: Int,
  moves: Map<List<u64>, Move> = Map(),
  cutoff: Move? = none,  // The worst move that was kept, once a set has been dropped.
  key: List<u64> = [],   // Reused, so that looking up a set allocates nothing.
}

// `placed` is the set that the move starts from.
fn Shortlist.offer(edit self, move: Move, placed: [u64]) {
  if @cutoff is some(worst) and is_better(worst, move) { return }
  @key.clear()
  @key.extend(placed)
  add_bit(edit @key, move.pass)
  edit known = @moves.get_or_insert(@key, move)
  if is_better(move, known) { known = move }
  if @moves.size >= 2 * @width { @trim() }
}

fn Shortlist.trim(edit self) {
  if @moves.size <= @width { return }
  worst = @best_first()[@width - 1]
  @moves.retain((_, move) => not is_better(worst, move))
  @cutoff = worst
}

fn Shortlist.best_first(self) -> List<Move> {
  var moves = @moves.values()
  moves.sort_with(is_better)
  moves
}

// Where it makes no difference, passes keep the order that they have in `preferred_steps`.
pub fn Search.new(workload: Workload, preferred_steps: [Int]) -> Search {
  pass_count = workload.uses.size
  var followers_left = List.filled(pass_count, 0)
  for needed in workload.needs.targets { followers_left[needed] += 1 }
  start = Ending {
    placed: List.filled(pass_count.ceil_div(64), u64(0)),
    ready: List.filled_by(pass_count, pass => pass).filter(pass => followers_left[pass] == 0),
    followers_left,
    users_left: workload.buffers.map(buffer => buffer.user_count),
    alive: workload.output_bytes(),
  }

  Search { workload, tie_breaks: preferred_steps, start }
}

// Keeps at most `width` endings of each length.
//
// A shortcut is a move that fits, and leaves no more alive than there was. Putting it off can't
// help any other pass to fit, so an ending that has one needs no other moves.
pub fn Search.run(self, max_alive: Int, width: Int, takes_shortcuts: Bool) -> Outcome {
  require width > 0

  var endings: List<Ending> = [@start], is_complete = true
  for _ in 0..@workload.uses.size {
    var shortlist = Shortlist { width }, moves = List<Move>()
    for index, ending in endings {
      @list_moves(edit moves, ending, index, max_alive, takes_shortcuts)

      // Later passes win ties, so offering them first spares the shortlist the most work.
      for move in reverse moves { shortlist.offer(move, ending.placed) }
    }

    shortlist.trim()
    if shortlist.cutoff is not none { is_complete = false }
    if shortlist.moves.is_empty() {
      return if is_complete { :impossible } else { :gave_up }
    }

    endings = shortlist.best_first().map(move => @extend(endings[move.ending], move))
  }

  :found(endings[0].backward.reversed())
}

// Replaces `moves` with those that fit in front of the ending at `index`.
fn Search.list_moves(
  self,
  edit moves: List<Move>,
  ending: Ending,
  index: Int,
  max_alive: Int,
  takes_shortcuts: Bool,
) {
  moves.clear()
  for pass in ending.ready {
    var dying = 0, born = 0
    for id in @workload.uses[pass] {
      buffer = @workload.buffers[id]
      use = ending.users_left[id]  // This pass would be the latest of those that are left.
      if buffer.ends_at(use) { dying += buffer.bytes }
      if buffer.begins_at(use) { born += buffer.bytes }
    }

    during = ending.alive + dying
    if during > max_alive { continue }
    is_shortcut = takes_shortcuts and dying <= born
    if is_shortcut { moves.clear() }
    moves.push(Move {
      alive: during - born,
      total: ending.total + during,
      ending: index,
      tie_break: @tie_breaks[pass],
      pass,
    })

    if is_shortcut { break }
  }
}

fn Search.extend(self, ending: Ending, move: Move) -> Ending {
  var longer = Ending { ..ending, alive: move.alive, total: move.total }
  longer.backward.push(move.pass)
  add_bit(edit longer.placed, move.pass)
  longer.ready.retain(pass => pass != move.pass)
  for id in @workload.uses[move.pass] { longer.users_left[id] -= 1 }
  for needed in @workload.needs.successors(move.pass) {
    longer.followers_left[needed] -= 1
    if longer.followers_left[needed] == 0 { longer.ready.push(needed) }
  }

  longer
}
