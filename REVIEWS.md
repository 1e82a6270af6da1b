# Reviews

## 2027-01-07, at 38d05de

### What I tried
- 11,400 random frames of up to about 80 passes, with and without sizes, folding and a `last` line,
  against a model written for this review. Removal, folding, lifetimes, counts, memory, the mark,
  sized tracks and the budget's exit code all agreed. The model found no order that beat a chart's,
  though its search gave up on some of the largest frames.
- Frames built from repeated lights, probes, cameras and trees, of 25 to 6,000 passes, some with
  their lines in two orders. This found the bug below.
- Markup and keywords as names, odd Unicode, CR LF, sizes and budgets at their limits, the example
  cut short at every byte, the program piped into itself, saving through a link, and printing to a
  full disk. I looked at one sized chart in a browser. Frames of up to 200,000 passes took under 3 s.

### Bug: a sized frame of about 100 passes gets twice the memory it needs, and fails its budget
Each light draws a shadow map, lights the scene with it, and keeps a small copy. In bash:

    lights() {
      for i in $(seq $1); do echo "pass shadow$i writes map$i"; done
      for i in $(seq $1); do echo "pass light$i reads map$i writes color"; done
      for i in $(seq $1); do
        side=$((1024 << i % 3))
        echo "pass shrink$i reads map$i writes cache$i"; echo "output cache$i"
        echo "size ${side}x${side}x4 map$i"; echo "size 256x256x4 cache$i"
      done
      echo "pass warp reads color writes panel"; echo "output panel"
      echo "size 2064x2208x4 color panel"
    }
    lights 32 | tmp/main --text --budget 160

**Right answer:** about 89 MiB, within the budget, and exit 0. NOTES.md says that the order keeps the
highest memory low, and allows a quick order only for thousands of passes. This frame has 97. Taking
one light at a time needs 89.39 MiB, both at the peak and for the tracks. The program says so itself
if the same lines are listed light by light, and it picks that order if the size lines are left out.

**What it did:** "Most crowded: 185.39 MiB", "The tracks take 186.14 MiB, over the budget of 160
MiB", and exit 3. It runs `shrink3`, `shrink6` and so on near the end, so their maps stay alive for
most of the frame. Adding `last warp` gives the same figures.

| Lights | Passes | Peak shown, MiB | Listed light by light, MiB |
|-|-|-|-|
| 21 | 64 | 86.39 | 86.39 |
| 22 | 67 | 101.39 | 86.39 |
| 32 | 97 | 185.39 | 89.39 |
| 50 | 151 | 306.89 | 93.89 |

The chart does say "another order may need less", and its figures are right for the order that it
shows. So no rule that must always hold is broken. I count it for the size of the miss on so plain a
frame, and because a script sees only the exit code.

### Gaps for the owner to decide
1. **`-o` can destroy a description that's piped in from two files.** README.md joins a frame and
   its sizes with `cat`. `cat a.frame a.sizes | tmp/main -o a.frame` replaces a.frame with the SVG,
   and exits with 0. NOTES.md allows it, by "It replaces any other file".
2. **A frame can be over budget though an order with the same peak fits.** With `--budget 17`, this
   one says "No order of these steps needs less" and then "The tracks take 18.00 MiB, over the
   budget", which reads as if nothing could fit. Add `last A`, and they take 17.00 MiB.

       pass A writes a
       pass B writes b
       pass C reads b writes c
       pass D reads c writes d
       output a d
       size 1024x1024 a c
       size 1024x1024x16 b
       size 1024x1024x4 d

3. **A desktop mirror that copies the warp's picture makes `last warp` a mistake,** with exit 1 and
   no chart. The message is clear, and it's the first open question in NOTES.md.
4. **The quick order can be about 100 times too high.** `lights 2000` shows 56041.64 MiB, where
   581.39 would do. The owner has accepted quick orders, but may not know this.

### Smaller things
- A byte order mark is accepted only at the very start. If a.sizes has one, `cat a.frame a.sizes` is
  refused with "expected … `size` or `last`, but found `size`", since the mark can't be seen.
- The slowest frame was a small one. It had 52 passes with sizes, including 16 like chains that each
  start from two inputs, and took 10 to 15 s. Without sizes it took under 1 s.

## 2027-01-08, at d52c289

The code hasn't changed since the review above, so its bug and its gaps still stand.

### What I tried
- 840 runs on frames of 14 to 128 steps, with and without sizes and a `last` line, timed and set
  against simulated annealing. On 400 that were built like real stereo renderers, it found no better
  order, and none took over 3 s. On 440 made of like jobs it beat 16, all sized, by 5% at most. It
  never beat a chart that said no order could. The timing found the bug below.
- 20,000 small random frames with stray connections. Just the right ones were refused for a circle,
  a read between writes or a `last` pass that's relied on, with the right line and names. Each of
  about 8,000 reasons for "Not folded" was true of the kept passes.
- 4,000 sized frames with edits that shouldn't matter. Naming the final pass `last` never changed
  the text, and shuffling the lines never changed the peak.
- Slips in typing, a description given twice, and about 40 odd command lines and places to save,
  such as a dangling link, a named pipe and a save that fails halfway, which kept the old file. I
  looked at three charts in a browser: unfolded, with a `last` line, and with names in other scripts.

### Bug: a sized frame of 20 passes takes about a minute
Each desktop window comes in as an input, and is compressed to a layer. In bash:

    windows() {
      for i in $(seq $1); do
        pixels=$((1280 + 64 * i))x$((720 + 36 * i))
        echo "input window$i"; echo "output layer$i"
        echo "pass compress$i reads window$i writes layer$i"
        echo "size ${pixels}x4 window$i"; echo "size $pixels layer$i"
      done
    }
    time (windows 20 | tmp/main --text)

**Right answer:** 170.34 MiB, in a second or two. Any first step has all the inputs and one layer,
so no order beats starting with the smallest, and the order as listed already has that peak. Without
its size lines the frame takes 1.5 s. Nothing in README.md or NOTES.md warns of a wait.

**What it did:** it printed nothing for 56 s in one run and 72 s in another, with nothing else of
mine running. Then it gave 170.34 MiB, with "another order may need less".

| Passes | 12 | 16 | 18 | 20 | 22 | 32 | 100 |
|-|-|-|-|-|-|-|-|
| Seconds | 0.05 | 3 | 25 | 56 to 72 | 65 | 62 | 15 |

Twenty windows that are all 1920x1080 took 31 s. Twenty at common screen sizes, with a warp pass
that reads the layers, took 53 s beside two other runs. The review above saw 10 to 15 s at 52 passes,
and let it go. The peak is right, and I saw nothing over 75 s, so this is at the low end of what
counts. I count it because the frame is so small and plain, and each edit costs the wait again.

### Gaps for the owner to decide
1. **`read` for `reads` can give a wrong chart, with exit 0.** NOTES.md lets a buffer be called
   `read`, so here `ui` writes `read` and `font`. The chart says "Removed passes: glyphs", and a team
   that acts on that loses its text.

       pass ui writes color read font
       pass glyphs writes font
       output color

2. **A `#` inside a name starts a comment.** `writes shadow#1` and `writes shadow#2` become one
   buffer, `shadow`, and the rest of each line is dropped. The count is then too low, with exit 0.
3. **The order of the lines can change what the tracks take,** and so a budget's verdict. It did in
   2 of the 4,000 shuffles, as from 18 to 19 MiB. README.md says that lines can come in any order.

### Smaller things
- A Hebrew or Arabic buffer name turns a folded bar's caption around in a browser, so that the name
  stands between the number and "MiB".
- A zero-width space is accepted in a name. A pass that writes `color` with one after it is removed,
  and the chart seems to list `color` both on a track and as removed.
