# Notes

## Open questions about the spec
- **Does one mismatch unfold a whole chain?** We say yes, as the strict reading of "match exactly".
  A spectator view that reads only the left eye's picture therefore keeps that whole chain apart,
  and the chart says why. Folding just the part before the mismatch would be the other reading.
- **Do the two eyes of a folded pass run at once?** We say yes, as in multiview rendering, so both
  eyes' buffers are alive together. That can be more crowded than drawing one eye after the other.
  Matching chains are folded all the same, and `--no-fold` shows the other way.
- **May several passes write one buffer?** We say yes: they draw over each other in the order that
  they're listed, and every reader sees the finished picture.
- **Do buffers have sizes?** We say no. The spec counts buffers, so each counts as one, and any two
  may share a track.

## Rules that must always hold
1. Every pass comes after the passes whose output it reads, and passes that draw into one buffer
   keep their order.
2. Two buffers share a track only if their lifetimes don't overlap, and a buffer is alive whenever a
   pass uses it.
3. Eye chains are folded only when their connections match exactly.
4. The marked moment is the most crowded one, and folded buffers count twice toward its total.
5. A pass is removed if, and only if, it contributes nothing to an output.
6. When the chart says that no order does better, none does.
