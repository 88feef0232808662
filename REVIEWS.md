# Reviews

## 2027-01-06, at bfda0c8
**No bug found.**

### What was tried
All of it ran on the built program. The generated cases' files were checked by separate readers,
written from FORMATS.md, against their sketches and against the pitches in their printed scores.

- 25,000 seeds at random sizes, and each file's own sketch: whole, without its bars and without its
  grid. The same for 3,900 files that were themselves forged from sketches. All were found.
- 5,000 sketches with and without `--tempo`. Only the tempo differed, in the file and the report.
- Every single mark at five sizes, and 1,800 whole tunes. At 12 by 12, 1,000 patches of 5 by 5 (all
  found) and 1,000 sets of three cells on and three off (996 found).
- 1,800 random grids and 1,800 altered tunes, against a separate solver. None was wrongly refused.
- 4,000 damaged sketches, and sketches and files that were cut short, doubled or empty. None
  panicked. A jingle of 1 MiB took 30 ms. The slowest sketch, 16 by 16 with every cell `o`, gave up
  in 6 s.
- The edges of each option, links, pipes, descriptors, odd names, `sketch` piped into `make`, 20
  `make`s of one file at once, a write that fails, and outputs whose paths are over 4,096 bytes.

### Known gaps, for the owner to decide
README.md or NOTES.md allows each of these, but a maker could be hurt by them. The worst is first.

1. **Three tempos in four are refused.** `make prize --tempo 120` exits with 2 at every size, as do
   140 and 160, though the ticket allows 120 to 183. The formats force it. It's the open question in
   NOTES.md.
2. **Keeping a forged route and leaving the walls to the forge often fails.** Take the grid of
   `make prize --seed 1`, keep its frame and its `o`s, and turn every other mark into `?`. That very
   file meets the sketch, but seeds 1 to 10 all run out of budget, and so does seed 1 with
   `--budget 3000000`, after 45 s. Of the routes of seeds 1 to 30, 13 weren't found with seed 1, and
   6 with none of ten seeds. Keeping the cells that are `.` too found 12 of those 13.
3. **A tune that can't be finished may just run out of budget.** No file has the two bars
   `bar ? ? ? ? ? ? ? ? ?` and `bar ? ? 4 ? ? ? ? 1 ?`. `make` says only that the seed used up its
   budget, so the maker may try other seeds in vain. That befell 2 of 1,358 impossible tunes.
4. **A `make` that exits with 2 may have replaced the file.** `make prize > /dev/full` says "output
   was lost", and not that the old prize is gone.
5. **The file's bytes can reach the screen.** On a terminal, `make /dev/fd/3 3> /dev/tty` prints
   them raw before the report, and exits with 0.
