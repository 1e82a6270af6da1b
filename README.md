# Headset Frame Pass Chart

`passchart` helps a headset's graphics team to see how many image buffers a frame needs at once, and
how much memory they take. You describe the frame as drawing passes that read and write buffers. The
program removes the passes that contribute nothing, folds matching left-eye and right-eye work
together, and orders what's left to keep few buffers alive at once. It shows the result as an SVG
chart or as text.

## A first frame

This description is in examples/stereo.frame:

    frame Simple stereo           # the title, which is optional
    input lens                    # buffers that are there before the frame starts
    output panel                  # buffers that are needed after it ends

    pass shadows  writes shadow
    pass light.L  reads shadow  writes color.L
    pass light.R  reads shadow  writes color.R
    pass debug    reads color.L  writes view
    pass warp     reads color.L color.R lens  writes panel

Build the program with `stet build -o tmp/passchart`, and then run this:

    tmp/passchart examples/stereo.frame --text

It prints:

    Simple stereo
    4 passes in 3 steps, 5 buffers on 3 tracks.
    Most crowded: 4 buffers alive at step 2, light ×2. No order of these steps needs fewer.

    step  alive  pass
       1      2  shadows
       2      4  light ×2
       3      4  warp

    track  from  to  buffer
        1     1   3  lens
        2     1   2  shadow
        2     3   3  panel
        3     2   3  color ×2

    Removed passes: debug.
    Removed buffers: view.

The first table gives the order of the passes, and how many buffers are alive at each step. `×2`
marks a folded pair, whose two eyes run in one step and whose buffers still count twice. The second
table packs the buffers into tracks. `shadow` and `panel` share one, since they're never alive at
the same step. Nothing needs what `debug` writes, so it was removed.

Without `--text`, the program draws the chart. This command draws a larger frame:

    tmp/passchart examples/passthrough.frame -o examples/passthrough.svg

![The chart of examples/passthrough.frame](examples/passthrough.svg)

Passes run across the top. Each buffer is a bar on a track beneath them, with dots for reads and
writes, and the most crowded moment is marked.

## Describing a frame

Each `pass` line names a pass, and the buffers that it reads and writes. The comments in the first
frame explain its other lines.

- A name that ends in `.L` or `.R` belongs to that eye, and any other is shared. Spaces or commas
  separate names.
- `#` starts a comment at the start of a line, or after white space or a comma. One that touches the
  word before it, as in `shadow#1`, is a mistake, even in a title.
- Outside comments, the invisible characters U+200B, U+2060, U+00AD and U+FEFF are mistakes, except
  that one U+FEFF, a byte order mark, is ignored at the start of any line. Names are still compared
  byte for byte. So two that look the same can differ by another invisible character, such as the
  joiners U+200C and U+200D, by a letter from another script, or by how an accent is encoded. If a
  pass is removed unexpectedly, retype its names.
- Lines can come in any order, but their order breaks ties, and so can change what the tracks take.
- Where several passes write one buffer, their order matters more. They draw over each other in the
  order listed, and a reader can't be listed between them.
- A pass always relies on what it draws over. So when a kept pass writes a buffer, every pass listed
  before it that writes that buffer is kept, even if nothing reads the buffer, as with a depth
  prepass. So is whatever those passes read or draw over. If a buffer isn't an output and no kept
  pass reads it, the writers after its last kept one are removed, or all of them if none is needed
  for another reason.
- A *chain* is the eye passes and eye buffers that are connected without going through anything
  shared. It's folded whole or not at all, and the chart says why one wasn't.
- If both eyes of a pass write one shared buffer, the second draws over the first, so their chain
  isn't folded. For a side-by-side target, name the halves, as in `panel.L` and `panel.R`, at half
  the size each.

### Sizes

    size 2064x2208x8 color.L color.R

A size line can go anywhere. A size is one to four positive whole numbers joined by `x`, and their
product is each buffer's bytes, up to 64 GiB. Once a frame has a size line, every buffer needs
exactly one size.

The order and the mark then go by memory, and twins fold only if their bytes are equal. The tracks
are what you allocate, so each takes as much as its largest bar. Together they can take more than
any step needs. The tracks of this frame take 296.74 MiB, and its most crowded step has 261.97:

    cat examples/passthrough.frame examples/passthrough.sizes | tmp/passchart --text --budget 300

Memory is shown in MiB, rounded up to two decimals.

### The pass that runs last

    last warp

One such line can go anywhere, and names one pass, which takes the final step. The others are
ordered to keep the peak as low as that allows. If the pass is folded with its twin, the pair goes
last, whichever eye was named. A pass that contributes nothing is still removed, and the line then
has no effect.

It's a mistake to name a pass whose output a kept pass reads or draws over, since that one has to
come later.

Holding a pass to the end can raise the peak. The chart then says that another order may need fewer,
or less. Take the line out to see what it costs.

## Options and exit codes

The program reads the file that you name, or standard input if you name none.

- `--text` gives the plan as tables, in place of the SVG.
- `--no-fold` keeps the eyes apart, to show what folding costs. examples/passthrough.frame needs 17
  buffers at once folded, and 12 unfolded.
- `--budget N` says whether the tracks fit in N MiB.
- `-o FILE`, or `--out FILE`, saves the result instead of printing it.

It exits with 1 for a mistake in the description, and with 2 for a wrong option, a budget for a
frame without sizes, or a file that it can't read or write. If the tracks are over the budget, it
still prints or saves the chart, and exits with 3.

`-o` exits with 2, and leaves the file alone, if it names the description's own file, or one whose
whole content is somewhere in the description and isn't just white space. So both files of
`cat a.frame a.sizes` are safe. The match is byte for byte: a file that was changed or cut on its
way in, as by `sed`, `grep` or `head`, is replaced like any other. Nor can anything stop the shell's
`> a.frame`.

## How far to trust it

In short, what's removed, the lifetimes and the totals are proved. That the order and the folds are
safe is checked on every run, and given those checks, it's proved that the tracks are safe too.
Reading the description, finding a good order and drawing the chart are only tested.

The proofs start from the frame as it was read, and stop at the plan: its steps, bars, tracks,
counts and bytes. They're the claims in src/plan.stet, and they cover every run that makes a plan.

### Proved

- **Removal.** A pass is kept exactly when it writes an output, or writes something that a kept pass
  reads or later draws over. The plan has just those passes and their buffers, as they were
  described, and lists just the others as removed.
- **Lifetimes.** A buffer is alive exactly from its first use to its last, or to the frame's edge
  for an input or an output.
- **Totals.** Each step's count and memory are those of the buffers alive then, with both eyes of a
  folded pair. The most crowded step is the first with the most memory, or without sizes, the most
  buffers.

### Checked on every run

If a check fails, the program stops and draws nothing. It's proved that a plan only gets past the
checks if these hold.

- **The order.** Each step has one place in it, and every kept pass comes after the passes whose
  output it reads or draws over. The pass that's named last is in the final step, unless it was
  removed.
- **The folds.** Only twins are folded, such as `light.L` and `light.R`, and only as whole chains in
  which neither eye uses the other's buffers. Swapping the folded eyes changes no connection, size,
  input or output, and folding doesn't change which pass draws over which.

### Proved, given those checks

- **Layers.** Each output, and each pass that runs, gets the picture that was described, with no
  layer missing or out of order.
- **Steps.** Every kept pass is in one step. Only folded twins share one, and with `--no-fold` none
  do. If the pass that's named last is kept, all the others run before it, except its folded twin.
- **Bars.** Every kept buffer is in one bar, alone or with its folded twin. The bar covers exactly
  the lifetime of each, and is as large as its buffers together.
- **Tracks.** Buffers in different bars on one track are never alive at the same step. Every bar
  fits its track, and no track takes more than its largest bar.
- **The budget.** No step needs more than the tracks take, and a plan is within a budget exactly
  when they take no more than that.

### Only tested

Most of these tests compare the program with slow, plain models on random frames.

- **Reading.** Tests cover the format and its mistakes, and that every description which is accepted
  gets a plan, and isn't stopped by a check.
- **Finding the folds.** Tests check that every matching chain is folded, and the reason given for
  one that isn't. They also check that a `last` line changes no fold, and has no effect if its pass
  is removed.
- **How good the order is.** "No order of these steps needs fewer", or "less", is tested against all
  orders, on frames of up to about 100 steps. Frames of up to 100 shadowed lights with sizes are
  tested to need no more than they do one light at a time.
- **Which track a bar gets.** Tests check the choice, that no track is skipped, and that without
  sizes no more are used than needed.
- **The output.** A script reads the SVG back, and checks its bars, dots, numbers, rounding and
  budget, the exit code, and that no labels collide. The text is tested on examples.
- **Speed.** A frame of up to a few hundred passes takes a few seconds at most. A script times about
  50 whose passes can go in many orders, with and without sizes.
- **Steady charts.** Scripts notice any change to over 600 sample charts without sizes, and to about
  600 with them.
- **Saving.** Tests check that `-o` spares a file that holds all or part of the description, even
  one that it can't read. They try every run of one description's bytes, and names, links,
  redirections and pipes.

### Limits

- A frame of a few dozen passes usually gets the best order, with or without a `last` line. But if
  the chart says that another order may do better, it may, since a frame of hundreds of passes isn't
  searched in full. Beyond about a thousand, the order may be a quick one that needs many times the
  memory. Listing the passes in a good order helps in both cases.
- The budget's verdict is for the order and the tracks that are shown. A frame that's over budget
  may fit in another order, even if the chart says that no order needs less, since that sentence is
  about the most crowded step.
- A new version of the program may give a frame with sizes another order.
