# Notes

## Open questions
- Should a failed save say that the file may have been replaced? If the disk fails at the very last
  step, as the folder is synced, the new file is already in place. `make` then exits with 2 and
  gives only the disk's error, with no seed, since the owner asked that other complaints stay.

## What must always hold
1. Every file that the forge writes opens, unchanged, as a maze, as a route and as a jingle.
2. The route leads from the maze's entrance to its exit, a cell at a time, and never crosses a wall.
3. Most of a written file's bytes matter to more than one reader. A byte matters to a reader if
   flipping one of its bits makes that reader refuse the file or read something else. "Most" is more
   than half.
4. A reader judges a file by its bytes alone, and shares nothing with the search. It refuses random
   or damaged data with a reason, and never crashes.
5. A search that runs out of budget says so, and writes nothing. If its sketch asks for anything,
   even just a key, the line adds that the sketch may have no file, or may be too hard for the
   search.
6. Undoing a choice puts back exactly what was possible before it, at the cost of only what changed,
   plus a small, bounded amount.
7. A maze of 12 by 12 cells is forged within seconds.
8. Nothing that `make` prints ever ends up in a file with the bytes that it forged.
9. A `make` that's refused writes none of the file.
10. Without `--tempo`, each sketch, size and seed keeps its file and its report, with its counts of
    choices and contradictions. A sketch that asks for nothing gives the same as none.
11. Every file that's written from a sketch has every wall, door, cell, key, chord and note that the
    sketch gives. The same sketch, size, seed and tempo give the same file.
12. `make` keeps to its budget, and never changes the sketch. The one exception is that a complaint
    goes to standard error even if that's the sketch, as with `2>> plan`.
13. A sketch is never called impossible if some file meets it.
14. A malformed sketch is refused before any search, even with a budget of 0. So is one whose doors
    form a loop, whose walls cut off a cell, that keeps the route off the entrance or the exit, or
    whose chords and notes break a rule of the music.
15. These are found on the default budget, within seconds:
    - at any size, a forged file's own sketch, whole or without its bars or its grid
    - at 12 by 12, doors along the top and down the right side
    - at 12 by 12, nine times in ten, a random 5 by 5 patch of any maze, or three random cells on
      the route and three off
    - at 12 by 12, nine times in ten, all of a forged file's cells, with its walls and doors free
16. A file that's written with `--tempo N` has exactly that tempo when `jingle` reads it.
17. `--tempo` changes only the tempo. The maze, route, key, chords, notes and drums, and the counts
    of choices and contradictions, are those that the seed gives without it.
18. A tempo is refused just if it isn't a whole number from 120 to 183, or no file of the maze's
    height has it. `make` then exits with 2 before any search, and says "tempo" on standard error.
19. A complaint names only a fault that the sketch really has.
20. If `make` has written its file and then loses its report, it exits with 2, and its one line says
    that the file was written, and with which seed. A closed pipe ends it quietly.
21. A sketch whose grid gives every wall and door is refused before any search just if no file meets
    it, even with a budget of 0. After rule 14's refusals, the reason has the word "grid" if the
    grid has no file even without the bars, and else the word "tune".

## Other rules
- A forged route takes about 35 to 50 percent as many steps as the maze has cells. Where a sketch
  needs it, the route may be shorter, down to the shortest. It needn't ever have more steps than
  half the cells. The route reader accepts any length.
- A sketch is taken to need a shorter route if it leaves only one, or once 30,000 choices have found
  no file. The least length then falls by a percent of the cells for every 500 choices.
- A choice, which the budget counts, is a guess at what one byte means to one format, at the
  route's length, or at one step of a route that's drafted for a sketch's grid. Trying the other
  values after a contradiction costs nothing more.
- 1 MiB is the most that's read, though FORMATS.md allows a route or a jingle of any size. A larger
  file or sketch exits with 2. A sketch's byte order mark counts toward that.
- `make` writes its file whole or not at all, and before it prints anything.
- `make` may ask the system whether two names are one file. For that, package.stet lets it read
  standard output, standard error and /dev/null, and no more.
- `make` exits with 2 if standard output goes to the sketch, unless that's a terminal or /dev/null.
  It also exits with 2 if the system can't tell whether the file is the sketch.
- Of a sketch's faults, those that exit with 2 come first. Then come a loop, a cell that's cut off,
  the route's ends and the music, in that order. Then, for a whole maze, come the first cell that's
  at odds with its route, a route that's too long for the file, no jingle at all, and the tune.
  Columns and rows are counted from 0.
- A grid with a `?` for any boundary isn't a whole maze, even if the others leave it no choice.
- A tempo that the height rules out is reported after a sketch's faults that exit with 2, and before
  those that exit with 1.
- A broken rule that ties several bars names the first and the last, as in "from bar 1 to bar 3".
  Chords and notes that leave no way to fill in a `?` are mostly refused as breaking a rule. Where
  that takes a search to see, they run out of budget, unless the grid is a whole maze.
- A grid with the wrong number of lines is at fault on its last line, or on its 34th if it's too
  tall, unless an earlier line has a fault. A bar is too many for such a grid only if no height from
  7 to 16 has room for it. A tab isn't a space.
- If the file's place is both outputs, the refusal names standard output.
- Another name for /dev/null, such as a link, is let off as /dev/null is. But /dev/stdout,
  /dev/stderr, /dev/fd/1 and /dev/fd/2 are refused even when they lead there, and a link to one of
  those fails with "access is denied".
- A refusal goes to standard error even if that's the file, so `make prize 2>> prize` adds that line.
