# Reviews

## 2027-01-06, at bfda0c8
**No bug found.**

### What was tried
All of it ran on the built program. The generated cases' files were checked by separate readers,
written from FORMATS.md, against their sketches and against the pitches in their printed scores.

- 25,000 seeds at random sizes, and each file's own sketch: whole, without its bars and without its
  grid. The same for 3,900 files that were themselves forged from sketches. All were found.
- 5,000 sketches with and without `--tempo`. Only the tempo differed, in the file and the report.
- Every single mark at five sizes, and 1,800 whole tunes. At 12 by 12, 1,000 patches of 5 by 5 (all
  found) and 1,000 sets of three cells on and three off (996 found).
- 1,800 random grids and 1,800 altered tunes, against a separate solver. None was wrongly refused.
- 4,000 damaged sketches, and sketches and files that were cut short, doubled or empty. None
  panicked. A jingle of 1 MiB took 30 ms. The slowest sketch, 16 by 16 with every cell `o`, gave up
  in 6 s.
- The edges of each option, links, pipes, descriptors, odd names, `sketch` piped into `make`, 20
  `make`s of one file at once, a write that fails, and outputs whose paths are over 4,096 bytes.

### Known gaps, for the owner to decide
README.md or NOTES.md allows each of these, but a maker could be hurt by them. The worst is first.

1. **Three tempos in four are refused.** `make prize --tempo 120` exits with 2 at every size, as do
   140 and 160, though the ticket allows 120 to 183. The formats force it. It's the open question in
   NOTES.md.
2. **Keeping a forged route and leaving the walls to the forge often fails.** Take the grid of
   `make prize --seed 1`, keep its frame and its `o`s, and turn every other mark into `?`. That very
   file meets the sketch, but seeds 1 to 10 all run out of budget, and so does seed 1 with
   `--budget 3000000`, after 45 s. Of the routes of seeds 1 to 30, 13 weren't found with seed 1, and
   6 with none of ten seeds. Keeping the cells that are `.` too found 12 of those 13.
3. **A tune that can't be finished may just run out of budget.** No file has the two bars
   `bar ? ? ? ? ? ? ? ? ?` and `bar ? ? 4 ? ? ? ? 1 ?`. `make` says only that the seed used up its
   budget, so the maker may try other seeds in vain. That befell 2 of 1,358 impossible tunes.
4. **A `make` that exits with 2 may have replaced the file.** `make prize > /dev/full` says "output
   was lost", and not that the old prize is gone.
5. **The file's bytes can reach the screen.** On a terminal, `make /dev/fd/3 3> /dev/tty` prints
   them raw before the report, and exits with 0.

## 2027-01-07, at 203494c
**One small bug found.** It's a wrong complaint, and no file is harmed.

### The bug
**A grid that's too tall is blamed for a fault that it doesn't have, on the wrong line.**

The input is a blank grid of 12 by 17 cells, which has 35 lines. Its height is its only fault.

    python3 -c "print('#'*25, *['#'+'?'*23+'#', '#?'*12+'#']*16, '#'+'?'*23+'#', '#'*25, sep='\n')" > tall
    tmp/main make prize --sketch tall

- **The right answer** is `line 34 of the sketch: a grid has an odd number of lines, from 15 to 33`.
  NOTES.md says that a grid with the wrong number of lines is at fault "where it passes 33".
- **The program** says `line 33 of the sketch: the border and the corners between cells are #`. Line
  33 is `#?#?#?#?#?#?#?#?#?#?#?#?#`, whose border and corners are all `#`, and nothing tells the
  maker that the grid is too tall. It rightly exits with 2, and writes nothing.

Grids of 7 by 17, 16 by 17 and 12 by 20 get the same complaint. The right one comes if line 33 is
made a solid wall. Grids that are too short, too narrow or too wide get the right one.

### What was tried
All of it ran on the built program, and nothing else went wrong.

- 19,800 files, most of them forged from extreme sketches: routes along an edge or in a narrow band,
  and tunes full of holds. Each one's own sketch was found with two seeds: whole, without its bars
  and without its grid. At 12 by 12, so were 300 mazes' walls alone, and their doors alone.
- 100,000 seeds at 16 by 16, of which the worst took 20,134 choices. 10,000 patches of ten kinds of
  maze, such as serpentines and rings, were all found.
- 1,600 forged grids with another tune, and doors along the top and the right at every size, against
  an exact solver written from FORMATS.md. The search gave up only where there's no file.
- 18,900 forged, damaged and hand-built files in every reader. The maze's and the route's reasons
  for refusing, the drawings and the totals matched separate code.
- 3,000 sketches against the build from before `--tempo`, and 3,000 seeds against the one from
  before sketches. Files and reports were the same.
- Sketches that took over a minute to arrive by a pipe, a FIFO or a terminal. Dangling and looping
  links, names that are 255 bytes long or not UTF-8, and a replaced file's mode.
- 80 crowded sketches of 16 by 16. The slowest gave up in 7 s, or 9 s on a busy machine.

### More known gaps, for the owner to decide
1. **Keeping a maze and giving it your own tune usually has no file, and `make` doesn't say so.**
   Put README.md's `bar I 1 2 3 - 5 7 8 -` above the grid of `make prize --seed 2`. No file meets
   that, but `make` says only that the seed used up its budget, so the maker may try other seeds in
   vain. That befell 81 of the mazes of seeds 1 to 100. README.md offers to "keep that maze and
   change its jingle", and warns only of a maze or a route that's drawn freely.
2. **A sketch that starts with a byte order mark is refused,** as some Windows editors save one.
   `printf '\357\273\277key G\r\n'` gets "line 1 of the sketch: expected a key, a bar or the top of
   a grid", though the maker sees a key there.
