// A move to the set that has `pass` and the low bits of `placed`, which may be reached many times.
data Offer { placed: u8, pass: u8, total: u8 }

test "a shortlist has what sorting every move would give" (offers: List<Offer>) {
  width = each(1, 2, 5)
  var shortlist = Shortlist { width }, all = List<(Move, u64)>()
  for index, offer in offers {
    (placed, pass) = (u64(offer.placed % 8), Int(offer.pass % 4))
    set = placed | (u64(1) << pass)
    move = Move { alive: Int(set % 3), total: offer.total, ending: index, tie_break: pass, pass }
    shortlist.offer(move, [placed])
    all.push((move, set))
  }

  shortlist.trim()
  all.sort_with((a, b) => is_better(a.0, b.0))
  var best = Map<u64, Move>()
  for (move, set) in all { _ = best.get_or_insert(set, move) }
  expect shortlist.best_first() == best.values().first_items(width)
  expect (shortlist.cutoff is none) == (best.size <= width)
}
