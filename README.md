# Headset Frame Pass Chart

`passchart` reads a description of one headset frame and draws it as an SVG. It removes the passes
that contribute nothing, folds matching left-eye and right-eye chains together, and orders what's
left to keep few image buffers alive at once. Passes run across the top, buffers are packed into
tracks beneath them with dots for reads and writes, and the most crowded moment is marked.

![The chart of examples/passthrough.frame](examples/passthrough.svg)

## Running it

    stet build -o tmp/passchart
    tmp/passchart examples/passthrough.frame -o examples/passthrough.svg
    tmp/passchart examples/passthrough.frame --text
    tmp/passchart examples/passthrough.frame --text --no-fold

With no file it reads standard input, and with no `-o` it prints. `--text` gives the same plan as
tables. `--no-fold` keeps the eyes apart, to show what folding costs: the example needs 17 buffers
at once folded, and 12 unfolded. It exits with 1 for a mistake in the description, and with 2 for a
wrong option or a file that it can't read or write.

## Describing a frame

    frame Simple stereo           # the title, which is optional
    input lens                    # buffers that are there before the frame starts
    output panel                  # buffers that are needed after it ends

    pass shadows  writes shadow
    pass light.L  reads shadow  writes color.L
    pass light.R  reads shadow  writes color.R
    pass warp     reads color.L color.R lens  writes panel

- A name that ends in `.L` or `.R` belongs to that eye, and any other is shared. Spaces or commas
  separate names, and `#` starts a comment.
- Lines can come in any order, except among passes that use a buffer with several writers. Those
  draw over each other in the order listed, and a reader can't be listed between them.
- A pass always relies on what it draws over. So when a kept pass writes a buffer, every pass listed
  before it that writes that buffer is kept, even if nothing reads the buffer, as with a depth
  prepass. So is whatever those passes read or draw over. If a buffer isn't an output and no kept
  pass reads it, the writers after its last kept one are removed, or all of them if none is needed
  for another reason.
- A *chain* is the eye passes and eye buffers that are connected without going through anything
  shared. It's folded whole or not at all, and the chart says why one wasn't.

## How far to trust it

**Proved**
- A pass is chosen to be kept exactly when it writes an output, or writes something that a kept pass
  reads or later draws over. Taking the others out of the frame is only tested.
- Given when each pass runs, a buffer's lifetime is exactly from its first use to its last, or to
  the frame's edge for an input or an output.
- The count at each step is the number of buffers alive then, with each eye's counted separately,
  folded or not. No step has a higher count than the one that's chosen as most crowded.
- The packing never gives one track to two lifetimes that overlap. That each buffer is packed by its
  own lifetime is only tested.

**Checked on every run,** which stops rather than draw a wrong chart
- Every pass that's kept comes after the passes whose output it reads or draws over. The exception
  is the two eyes of one folded pass, which run at once even if both write a shared buffer.
- Swapping the folded eyes leaves every connection as it was.

**Only tested,** mostly against slow, plain models on random frames
- Reading the description, and refusing passes that wait in a circle.
- That every matching chain is folded.
- That no more tracks are used than needed.
- The order's quality. The chart says "No order of these steps needs fewer" only when the search has
  ruled out all the others, as it usually can for a few dozen passes. Otherwise it says that this is
  the fewest found. Frames of several thousand passes get a quick order, with no search.
- The picture. A script reads the SVG back, and checks the rules on its bars, dots and numbers.
