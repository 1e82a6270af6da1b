# Headset Frame Pass Chart

`passchart` reads a description of one headset frame and draws it as an SVG. It removes the passes
that contribute nothing, folds matching left-eye and right-eye chains together, and orders what's
left to keep few image buffers alive at once, or little memory if they have sizes. Passes run across
the top, buffers are packed into tracks beneath them with dots for reads and writes, and the most
crowded moment is marked.

![The chart of examples/passthrough.frame](examples/passthrough.svg)

## Running it

    stet build -o tmp/passchart
    tmp/passchart examples/passthrough.frame -o examples/passthrough.svg
    tmp/passchart examples/passthrough.frame --text
    tmp/passchart examples/passthrough.frame --text --no-fold
    cat examples/passthrough.frame examples/passthrough.sizes | tmp/passchart --text --budget 300

With no file it reads standard input, and with no `-o` it prints. `--text` gives the same plan as
tables. `--no-fold` keeps the eyes apart, to show what folding costs: the example needs 17 buffers
at once folded, and 12 unfolded. `--budget N` says whether the tracks fit in N MiB.

It exits with 1 for a mistake in the description, and with 2 for a wrong option, a budget for a
frame without sizes, or a file that it can't read or write. If the tracks are over the budget, it
still prints or saves the chart, and exits with 3.

`-o` exits with 2, and leaves the file alone, if it names the description's own file, or one whose
whole content is somewhere in the description and isn't just white space. So both files of
`cat a.frame a.sizes` are safe. The match is byte for byte: a file that was changed or cut on its
way in, as by `sed`, `grep` or `head`, is replaced like any other. Nor can anything stop the shell's
`> a.frame`.

## Describing a frame

    frame Simple stereo           # the title, which is optional
    input lens                    # buffers that are there before the frame starts
    output panel                  # buffers that are needed after it ends

    pass shadows  writes shadow
    pass light.L  reads shadow  writes color.L
    pass light.R  reads shadow  writes color.R
    pass warp     reads color.L color.R lens  writes panel

- A name that ends in `.L` or `.R` belongs to that eye, and any other is shared. Spaces or commas
  separate names.
- `#` starts a comment at the start of a line, or after white space or a comma. One that touches the
  word before it, as in `shadow#1`, is a mistake, even in a title.
- Outside comments, the invisible characters U+200B, U+2060, U+00AD and U+FEFF are mistakes, except
  that one U+FEFF, a byte order mark, is ignored at the start of any line. Names are still compared
  byte for byte. So two that look the same can differ by another invisible character, such as the
  joiners U+200C and U+200D, by a letter from another script, or by how an accent is encoded. If a
  pass is removed unexpectedly, retype its names.
- Lines can come in any order, except among passes that use a buffer with several writers. Those
  draw over each other in the order listed, and a reader can't be listed between them.
- A pass always relies on what it draws over. So when a kept pass writes a buffer, every pass listed
  before it that writes that buffer is kept, even if nothing reads the buffer, as with a depth
  prepass. So is whatever those passes read or draw over. If a buffer isn't an output and no kept
  pass reads it, the writers after its last kept one are removed, or all of them if none is needed
  for another reason.
- A *chain* is the eye passes and eye buffers that are connected without going through anything
  shared. It's folded whole or not at all, and the chart says why one wasn't.
- If both eyes of a pass write one shared buffer, the second draws over the first, so their chain
  isn't folded. For a side-by-side target, name the halves, as in `panel.L` and `panel.R`, at half
  the size each.

### Sizes

    size 2064x2208x8 color.L color.R

A size line can go anywhere. A size is one to four positive whole numbers joined by `x`, and their
product is each buffer's bytes, up to 64 GiB. Once a frame has a size line, every buffer needs
exactly one size.

The order and the mark then go by memory, and twins fold only if their bytes are equal. The tracks
are what you allocate, so each takes as much as its largest bar. Together they can take more than
any step needs: the example's take 296.74 MiB, and its most crowded step has 261.97. Memory is shown
in MiB, rounded up to two decimals.

### The pass that runs last

    last warp

One such line can go anywhere, and names one pass, which takes the final step. The others are
ordered to keep the peak as low as that allows. If the pass is folded with its twin, the pair goes
last, whichever eye was named. A pass that contributes nothing is still removed, and the line then
has no effect.

It's a mistake to name a pass whose output a kept pass reads or draws over, since that one has to
come later.

Holding a pass to the end can raise the peak. The chart then says that another order may need fewer,
or less. Take the line out to see what it costs.

## How far to trust it

The proofs start from the frame as it was read, and stop at the plan: its steps, bars, tracks,
counts and bytes. They're the claims in src/plan.stet, and they cover every run that makes a plan.

**Proved**
- A pass is kept exactly when it writes an output, or writes something that a kept pass reads or
  later draws over. The plan has just those passes and the buffers that they use, with the names,
  sizes, inputs, outputs, connections and drawing order that were described. It lists just the other
  passes and buffers as removed.
- A buffer's lifetime is exactly from its first use to its last, or to the frame's edge for an input
  or an output.
- The count and the memory at each step are the number and the bytes of the buffers alive then, with
  each eye's counted separately, folded or not. The step that's chosen as most crowded is the first
  with the most memory, or without sizes, the most buffers.

**Checked on every run.** If one of these fails, the program stops and draws nothing. It's proved
that no plan gets past the checks unless they hold.
- Each step is given one place in the order.
- Every pass that's kept comes after the passes whose output it reads or draws over.
- The pass that's named last is in the final step, unless it was removed.
- Only twins are folded, such as `light.L` and `light.R`, and only as whole chains in which neither
  eye uses the other's buffers. Swapping the folded eyes leaves every connection, size, input and
  output as it was, and folding doesn't change which pass draws over which.

**Proved, given those checks**
- Each output, and each pass that runs, gets the picture that was described, with no layer missing
  or out of order.
- Every kept pass is in one step. Two share a step only if they're folded twins, and with
  `--no-fold` none do.
- If the pass that's named last is kept, every other kept pass runs before it, except its folded
  twin.
- Every kept buffer is in one bar on a track, by itself or with its folded twin. The bar covers
  exactly that buffer's lifetime, and in a folded pair, each eye's.
- Buffers in different bars on one track are never alive at the same step.
- A bar is as large as its buffer, or both eyes' together. Every bar fits its track, and no track
  takes more than its largest bar.
- No step needs more than the tracks take, and a plan counts as within a budget exactly when they
  take no more than that. So a frame that's within budget never needs more at any step. That's for
  the order and the tracks that are shown. A frame that's over budget may fit in another order, even
  if the chart says that no order needs less, since that sentence is about the most crowded step.

**Only tested,** mostly against slow, plain models on random frames
- Reading the description, its comments, its sizes and its `last` line, and refusing invisible
  characters, passes that wait in a circle, or a last pass that another relies on.
- That every description which is accepted gets a plan, and isn't stopped by a check.
- That every matching chain is folded, and the reason that's given for one that isn't.
- That a `last` line doesn't change what's folded, and has no effect if its pass is removed.
- Which track a bar gets, and that none is skipped. Without sizes, no more are used than needed.
- That the chart is right when it says "No order of these steps needs fewer", or "less". This is
  tested against all orders, on frames of up to about 100 steps.
- How good the order is, with or without a `last` line. A frame of a few dozen passes usually gets
  the best. Frames of up to 100 shadowed lights with sizes are tested to need no more than they do
  one light at a time. But if the chart says that another order may do better, it may: a frame of
  hundreds of passes isn't searched in full. Beyond about a thousand passes, the order may be a
  quick one that needs many times the memory. Listing the passes in a good order helps in both
  cases.
- That a frame of up to a few hundred passes takes a few seconds at most. A script times about 50
  whose passes can go in many orders, with and without sizes.
- The picture, the text, rounding to MiB and the exit code. A script reads the SVG back, checks the
  rules on its bars, dots, numbers and budget, and checks that no labels collide. The text is tested
  on examples.
- That a description without sizes gives the same chart as before. Scripts compare over 600 such
  charts with digests of the old ones. A frame with sizes may get another order in a new version,
  though about 600 of those are pinned too.
- That `-o` doesn't replace a file that holds all or part of the description. A test tries every run
  of one description's bytes, and a script tries names, links, redirections and pipes.
