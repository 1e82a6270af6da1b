# Notes

## Open questions about the spec
None.

## Rules that must always hold
1. Every kept pass comes after the passes whose output it reads or draws over.
2. Two buffers share a track only if their lifetimes don't overlap, and a buffer is alive whenever a
   pass uses it. So what a pass reads and what it writes never share a track. Every kept buffer is
   on a track, where a folded pair is one bar.
3. Eye chains are folded only when their connections and their buffers' bytes match exactly, and no
   other passes share a step.
4. The count and the memory shown for a step are those of exactly the buffers alive then, with both
   eyes of a folded pair. The marked step is the first with the most memory, or without sizes, the
   most buffers.
5. A pass is kept exactly when it writes an output, or writes something that a kept pass reads or
   later draws over. It keeps all its connections.
6. The same description always gives the same chart. When that says that no order does better, none
   does, even one that ignores a `last` line.
7. Every bar fits its track, so a frame that's called within budget never needs more than that at
   any step.
8. The pass that's named last is in the final step, unless it was removed. Naming it doesn't change
   which passes are removed or folded.
9. `--out` never replaces a file whose text, unless blank, is all or part of the description. So it
   also refuses, with exit 2, a file that it can't read, if that isn't empty and is small enough to
   be such a part. Blank means only Unicode's white space, which a byte order mark isn't.

## Other rules

### Removing and folding
- A buffer that a kept pass writes and nobody reads still counts while it's being written. An input
  that no kept pass reads is removed.
- Passes are removed before chains are compared, so a leftover debugging pass doesn't stop a fold.
- A chain isn't folded if one eye reads or writes the other's buffer, if only one eye's buffer is an
  input or an output, if the eyes draw in different orders, or if a shared pass, such as a spectator
  view, reads only one eye's picture.
- Matching chains are folded even if that raises the peak. A folded pair of buffers is drawn twice
  as thick on its one track, so there can be fewer tracks than buffers alive.

### The order, the tracks and the mark
- With sizes, the order keeps the highest memory low, whatever that does to the count or to what the
  tracks take. Among equally crowded orders, the search prefers shorter lifetimes, weighted by bytes
  if there are sizes.
- With sizes, shadowed lights in a frame of up to a few hundred passes need no more than they do one
  at a time, however their stages are listed.
- With sizes, bars are placed largest first, each on the lowest-numbered track where it overlaps
  nothing. Among equal sizes, the earlier start goes first, then the longer, then the one named
  first, even if that's on a size line. This may use extra tracks.
- Every step that ties for the most crowded has a red column. Bytes are added and compared exactly,
  and only rounded to be shown. So two steps can show the same MiB though only one is red, and a
  table's figures may add up to more than its total.

### Descriptions and mistakes
- A buffer or a pass may be called `read`, `write`, `pass`, `input`, `output`, `size` or `last`.
- Every reader of a buffer sees the finished picture, even if it's listed before the writers.
- Lines end in LF or CR LF. Any other line break is refused, even in the middle of a comment.
- These are refused, even in passes that would be removed: passes that wait in a circle, a pass that
  reads and writes one buffer or names it twice, two passes with one name, writing an input, and
  reading a buffer that's neither written nor an input. So is a frame with no output, or with one
  that no pass writes.
- Even a buffer that would be removed needs its one size. A size line is refused if it has no
  buffer, or a name that no other kind of line has as a buffer. A budget of 2^63 MiB or more is
  refused as out of range.
- A `last` line is refused unless it has exactly one pass's full name, so `last warp` is refused if
  there are only `warp.L` and `warp.R`. If the eyes aren't folded, it applies only to the one named.
- One mistake is reported, with its line where it has one, and nothing is written. Mistakes within a
  line come first, from the top, then those between lines, and then a budget that has no sizes to go
  by. Within a line, a control character comes first, then an invisible one, and then a `#` that
  touches a word.
