# Notes

## Open questions about the spec
- **Should a side-by-side target be an exception to rule 1?** With `warp.L writes panel` and then
  `warp.R writes panel`, the right eye draws over the left, so it comes after, and their whole chain
  stays apart. Naming the halves `panel.L` and `panel.R` lets it fold, but they count as two. The
  other way is to fold such eyes, which would also run them at once where they take turns with one
  depth buffer, since a description can't tell the two apart.
- **Should a buffer be allowed to be called `read`, `write`, `pass`, `input` or `output`?** Today it
  is, so the slip `pass tone writes ldr read hdr` is charted as writing three buffers, and not
  refused. Refusing those names would catch that, and would turn away frames that use them.
- **Do frames of several thousand passes need a good order?** They get a quick one, and the chart
  says that another may need fewer. It can be far off: 3,000 layers that are blended one by one may
  be charted with 3,002 buffers where 3 would do. With 2,000 layers, the search finds the 3.

## Rules that must always hold
1. Every kept pass comes after the passes whose output it reads or draws over.
2. Two buffers share a track only if their lifetimes don't overlap, and a buffer is alive whenever a
   pass uses it. Every kept buffer is on a track, where a folded pair is one bar.
3. Eye chains are folded only when their connections match exactly, and no other passes share a
   step.
4. The marked moment is the most crowded one, and folded buffers count twice toward its total.
5. A pass is kept exactly when it writes an output, or writes something that a kept pass reads or
   later draws over. It keeps all its connections.
6. When the chart says that no order does better, none does.

## Other rules
- One mismatch unfolds a whole chain, even a spectator view that reads only one eye's picture.
- Folded eyes run at once, so both eyes' buffers are alive together. Matching chains are folded even
  if that raises the peak.
- Several passes may write a buffer, in listed order, and every reader sees the finished picture.
- Each buffer counts as one. Buffers have no sizes, so any two may share a track.
- What a pass reads and what it writes are alive together, so they never share a track.
- A buffer that a kept pass writes and nobody reads still counts while it's being written. An input
  that no kept pass reads is removed.
- Passes are removed before chains are compared, so a leftover debugging pass doesn't stop a fold.
- A chain isn't folded if one eye reads or writes the other's buffer, if only one eye's buffer is an
  input or an output, or if the eyes draw in different orders.
- A folded pair of buffers takes one track, drawn twice as thick. So there can be fewer tracks than
  buffers alive.
- Among equally crowded orders, the search prefers shorter lifetimes. The same description always
  gives the same chart.
- If several steps are equally the most crowded, all their counts are red, and the first is marked.
- These are refused, even in passes that would be removed: passes that wait in a circle, a pass that
  reads and writes one buffer or names it twice, two passes with one name, writing an input, and
  reading a buffer that's neither written nor an input. So is a frame with no output, or with one
  that no pass writes.
- Lines end in LF or CR LF. Any other line break is refused, even in the middle of a comment.
- One mistake is reported, with its line where it has one, and nothing is written. Mistakes within a
  line come first, from the top, and then those between lines.
- `--out` can't name the description's own file, or any that holds just the same text, since a
  description that's piped in has no name. It replaces any other file.
