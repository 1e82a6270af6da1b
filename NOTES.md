# Notes

## Open questions about the spec
- **May two eyes fold if both write one shared buffer?** With `warp.L writes panel` and then
  `warp.R writes panel`, the right eye draws over the left, which says that it comes after. But
  folded eyes run at once. We fold them, so long as no other pass writes the buffer between them.
  The other reading would keep the whole chain apart whenever it ends in a side-by-side target.

## Rules that must always hold
1. Every kept pass comes after the passes whose output it reads or draws over. A folded pair is one
   pass here (see the open question).
2. Two buffers share a track only if their lifetimes don't overlap, and a buffer is alive whenever a
   pass uses it. Every kept buffer is on a track, where a folded pair is one bar.
3. Eye chains are folded only when their connections match exactly, and no other passes share a
   step.
4. The marked moment is the most crowded one, and folded buffers count twice toward its total.
5. A pass is kept exactly when it writes an output, or writes something that a kept pass reads or
   later draws over. It keeps all its connections.
6. When the chart says that no order does better, none does.

## Other rules
- One mismatch unfolds a whole chain, even a spectator view that reads only one eye's picture.
- Folded eyes run at once, so both eyes' buffers are alive together. Matching chains are folded even
  if that raises the peak.
- Several passes may write a buffer, in listed order, and every reader sees the finished picture.
- Each buffer counts as one. Buffers have no sizes, so any two may share a track.
- What a pass reads and what it writes are alive together, so they never share a track.
- A buffer that a kept pass writes and nobody reads still counts while it's being written. An input
  that no kept pass reads is removed.
- Passes are removed before chains are compared, so a leftover debugging pass doesn't stop a fold.
- A chain isn't folded if one eye reads or writes the other's buffer, if only one eye's buffer is an
  input or an output, or if folding would change which pass draws over which.
- A folded pair of buffers takes one track, drawn twice as thick. So there can be fewer tracks than
  buffers alive.
- Among equally crowded orders, the search prefers shorter lifetimes. The same description always
  gives the same chart.
- If several steps are equally the most crowded, all their counts are red, and the first is marked.
- These are refused, even in passes that would be removed: passes that wait in a circle, a pass that
  reads and writes one buffer or names it twice, two passes with one name, writing an input, and
  reading a buffer that's neither written nor an input. So is a frame with no output, or with one
  that no pass writes.
- The first mistake is reported, with its line where it has one, and nothing is written.
- `--out` can't name the description's own file, or any that holds just the same text, since a
  description that's piped in has no name. It replaces any other file.
