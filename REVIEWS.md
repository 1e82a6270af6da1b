# Reviews

## 2027-01-07, at 38d05de

### What I tried
- 11,400 random frames of up to about 80 passes, with and without sizes, folding and a `last` line,
  against a model written for this review. Removal, folding, lifetimes, counts, memory, the mark,
  sized tracks and the budget's exit code all agreed. The model found no order that beat a chart's,
  though its search gave up on some of the largest frames.
- Frames built from repeated lights, probes, cameras and trees, of 25 to 6,000 passes, some with
  their lines in two orders. This found the bug below.
- Markup and keywords as names, odd Unicode, CR LF, sizes and budgets at their limits, the example
  cut short at every byte, the program piped into itself, saving through a link, and printing to a
  full disk. I looked at one sized chart in a browser. Frames of up to 200,000 passes took under 3 s.

### Bug: a sized frame of about 100 passes gets twice the memory it needs, and fails its budget
Each light draws a shadow map, lights the scene with it, and keeps a small copy. In bash:

    lights() {
      for i in $(seq $1); do echo "pass shadow$i writes map$i"; done
      for i in $(seq $1); do echo "pass light$i reads map$i writes color"; done
      for i in $(seq $1); do
        side=$((1024 << i % 3))
        echo "pass shrink$i reads map$i writes cache$i"; echo "output cache$i"
        echo "size ${side}x${side}x4 map$i"; echo "size 256x256x4 cache$i"
      done
      echo "pass warp reads color writes panel"; echo "output panel"
      echo "size 2064x2208x4 color panel"
    }
    lights 32 | tmp/main --text --budget 160

**Right answer:** about 89 MiB, within the budget, and exit 0. NOTES.md says that the order keeps the
highest memory low, and allows a quick order only for thousands of passes. This frame has 97. Taking
one light at a time needs 89.39 MiB, both at the peak and for the tracks. The program says so itself
if the same lines are listed light by light, and it picks that order if the size lines are left out.

**What it did:** "Most crowded: 185.39 MiB", "The tracks take 186.14 MiB, over the budget of 160
MiB", and exit 3. It runs `shrink3`, `shrink6` and so on near the end, so their maps stay alive for
most of the frame. Adding `last warp` gives the same figures.

| Lights | Passes | Peak shown, MiB | Listed light by light, MiB |
|-|-|-|-|
| 21 | 64 | 86.39 | 86.39 |
| 22 | 67 | 101.39 | 86.39 |
| 32 | 97 | 185.39 | 89.39 |
| 50 | 151 | 306.89 | 93.89 |

The chart does say "another order may need less", and its figures are right for the order that it
shows. So no rule that must always hold is broken. I count it for the size of the miss on so plain a
frame, and because a script sees only the exit code.

### Gaps for the owner to decide
1. **`-o` can destroy a description that's piped in from two files.** README.md joins a frame and
   its sizes with `cat`. `cat a.frame a.sizes | tmp/main -o a.frame` replaces a.frame with the SVG,
   and exits with 0. NOTES.md allows it, by "It replaces any other file".
2. **A frame can be over budget though an order with the same peak fits.** With `--budget 17`, this
   one says "No order of these steps needs less" and then "The tracks take 18.00 MiB, over the
   budget", which reads as if nothing could fit. Add `last A`, and they take 17.00 MiB.

       pass A writes a
       pass B writes b
       pass C reads b writes c
       pass D reads c writes d
       output a d
       size 1024x1024 a c
       size 1024x1024x16 b
       size 1024x1024x4 d

3. **A desktop mirror that copies the warp's picture makes `last warp` a mistake,** with exit 1 and
   no chart. The message is clear, and it's the first open question in NOTES.md.
4. **The quick order can be about 100 times too high.** `lights 2000` shows 56041.64 MiB, where
   581.39 would do. The owner has accepted quick orders, but may not know this.

### Smaller things
- A byte order mark is accepted only at the very start. If a.sizes has one, `cat a.frame a.sizes` is
  refused with "expected … `size` or `last`, but found `size`", since the mark can't be seen.
- The slowest frame was a small one. It had 52 passes with sizes, including 16 like chains that each
  start from two inputs, and took 10 to 15 s. Without sizes it took under 1 s.
