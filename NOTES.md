# Notes

## Open questions about the spec
None.

## Rules that must always hold
1. Every kept pass comes after the passes whose output it reads or draws over.
2. Two buffers share a track only if their lifetimes don't overlap, and a buffer is alive whenever a
   pass uses it. Every kept buffer is on a track, where a folded pair is one bar.
3. Eye chains are folded only when their connections and their buffers' bytes match exactly, and no
   other passes share a step.
4. The count and the memory shown for a step are those of exactly the buffers alive then, with both
   eyes of a folded pair. The marked step is the first with the most memory, or without sizes, the
   most buffers.
5. A pass is kept exactly when it writes an output, or writes something that a kept pass reads or
   later draws over. It keeps all its connections.
6. The same description always gives the same chart. When that says that no order does better, none
   does, even one that ignores a `last` line.
7. Every bar fits its track, so a frame that's called within budget never needs more than that at
   any step.
8. A description without sizes that's still accepted gives the same chart as before.
9. In every chart, the pass that's named last is in the final step, unless it was removed.
10. A `last` line doesn't change which passes are removed or folded.
11. `--out` never replaces a file whose text, unless blank, is all or part of the description.

## Other rules
- One mismatch unfolds a whole chain, even a spectator view that reads only one eye's picture.
- Folded eyes run at once, so both eyes' buffers are alive together. Matching chains are folded even
  if that raises the peak.
- Several passes may write a buffer, in listed order, and every reader sees the finished picture.
- Without sizes, each buffer counts as one. With them, the order keeps the highest memory low,
  whatever that does to the count or to what the tracks take.
- A track takes as much as its largest bar, and a folded bar is both eyes' bytes. Bars are placed
  largest first, each on the lowest-numbered track where it overlaps nothing. Among equal sizes, the
  earlier start goes first, then the longer, then the one named first, even if that's on a size
  line. This may use extra tracks.
- Bytes are added and compared exactly, and only rounded up to be shown. So two steps can show the
  same MiB though only one is red, and a table's figures may add up to more than its total.
- The budget is for what the tracks take, which can be more than any step needs. One of 2^63 MiB or
  more is refused as out of range.
- What a pass reads and what it writes are alive together, so they never share a track.
- A buffer that a kept pass writes and nobody reads still counts while it's being written. An input
  that no kept pass reads is removed.
- Passes are removed before chains are compared, so a leftover debugging pass doesn't stop a fold.
- A chain isn't folded if one eye reads or writes the other's buffer, if only one eye's buffer is an
  input or an output, or if the eyes draw in different orders.
- A folded pair of buffers takes one track, drawn twice as thick. So there can be fewer tracks than
  buffers alive.
- Among equally crowded orders, the search prefers shorter lifetimes, weighted by bytes if there are
  sizes.
- A frame of up to a few hundred passes takes a few seconds at most. With sizes, shadowed lights in
  such a frame need no more than they do one at a time, however their stages are listed.
- Frames of thousands of passes may get a quick order, and the chart says that another may do
  better.
- If several steps are equally the most crowded, all their columns are red, and the first is marked.
- These are refused, even in passes that would be removed: passes that wait in a circle, a pass that
  reads and writes one buffer or names it twice, two passes with one name, writing an input, and
  reading a buffer that's neither written nor an input. So is a frame with no output, or with one
  that no pass writes.
- Once a frame has a size line, every buffer needs exactly one size, even one that would be removed.
  A bad size, a size line with no buffer, a second size, a size for a name that no other kind of
  line has as a buffer, and a missing size are refused.
- A `last` line that names either eye of a folded pair puts the pair in the final step. If the eyes
  aren't folded, it applies only to the one named. If its pass is removed, it has no effect.
- A `last` line with no name or several, a second `last` line, and a name that no pass has are
  refused. So `last warp` is refused if there are only `warp.L` and `warp.R`.
- A buffer or a pass may be called `read`, `write`, `pass`, `input`, `output`, `size` or `last`.
- Lines end in LF or CR LF. Any other line break is refused, even in the middle of a comment.
- Within a line, a control character is reported first, then an invisible one, and then a `#` that
  touches a word.
- One mistake is reported, with its line where it has one, and nothing is written. Mistakes within a
  line come first, from the top, and then those between lines. A mistake in the description is
  reported ahead of a budget that has no sizes to go by.
- `--out` refuses a file that it can't read, with exit 2, if that isn't empty and is small enough to
  be part of the description. Nothing could show that replacing it keeps rule 11.
- For `--out`, a file is blank if it has only Unicode's white space. A byte order mark isn't that.
