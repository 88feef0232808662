# Notes

## What must always hold
1. Every file that the forge writes opens, unchanged, as a maze, as a route and as a jingle. The
   route leads from the entrance to the exit, a cell at a time, and never crosses a wall.
2. More than half of a written file's bytes matter to more than one reader. A byte matters to a
   reader if flipping one of its bits makes that reader refuse the file or read something else.
3. A reader judges a file by its bytes alone, and shares nothing with the search. It refuses random
   or damaged data with a reason, and never crashes.
4. A written file has every wall, door, cell, key, chord and note that its sketch gives, and just
   the tempo that `--tempo` gives.
5. A seed keeps its file. The same sketch, size and seed always give the same file and report, with
   the same counts of choices and contradictions. `--tempo` changes only the tempo, and a sketch
   that asks for nothing gives the same as none.
6. `make` keeps to its budget, and writes nothing if that runs out or if it refuses the command. It
   says which. If the budget runs out and the sketch asks for anything, even just a key, the line
   adds that the sketch may have no file, or may be too hard for the search.
7. `make` writes its file whole or not at all, and before it prints. If it then loses its report, it
   exits with 2, and its one line says that the file was written, and with which seed. A closed pipe
   ends it quietly.
8. `make` never changes the sketch, and nothing that it prints ends up in a file with the bytes that
   it forged. The one exception is that a complaint goes to standard error even if that's the
   sketch, as with `2>> plan`.
9. A sketch is blamed only for a fault that it really has, so it's never called impossible if some
   file meets it. These are refused before any search, even with a budget of 0:
   - a sketch that's malformed
   - one whose doors form a loop, whose walls cut off a cell, that keeps the route off the entrance
     or the exit, or whose chords and notes break a rule of the music
   - any other that gives every wall and door, and has no file. The reason has the word "grid" if
     the grid has no file even without the bars, and else the word "tune".
10. A tempo is refused just if it isn't a whole number from 120 to 183, or no file of the maze's
    height has it. `make` then exits with 2 before any search, and says "tempo" on standard error.
11. Undoing a choice puts back exactly what was possible before it, at the cost of only what
    changed, plus a small, bounded amount.
12. These are found on the default budget, within seconds:
    - a maze of 12 by 12 cells
    - at any size, a forged file's own sketch, whole or without its bars or its grid
    - at 12 by 12, doors along the top and down the right side
    - at 12 by 12, nine times in ten, a random 5 by 5 patch of any maze, or three random cells on
      the route and three off
    - at 12 by 12, nine times in ten, all of a forged file's cells, with its walls and doors free

## Other rules
- A forged route takes about 35 to 50 percent as many steps as the maze has cells, though the route
  reader accepts any length. A sketch gets a shorter route, down to the shortest, if it leaves only
  one, or once 30,000 choices have found no file. The least length then falls by a percent of the
  cells for every 500 choices.
- A choice, which the budget counts, is a guess at what one byte means to one format, at the
  route's length, or at one step of a route that's drafted for a sketch's grid. Trying the other
  values after a contradiction costs nothing more.
- Of a sketch's faults, those that exit with 2 come first, and then a tempo that the height rules
  out. Then come a loop, a cell that's cut off, the route's ends and the music, in that order. Then,
  for a whole maze, come the first cell that's at odds with its route, a route that's too long for
  the file, no jingle at all, and the tune. Columns and rows are counted from 0.
- A grid with a `?` for any boundary isn't a whole maze, even if the others leave it no choice.
- A broken rule that ties several bars names the first and the last, as in "from bar 1 to bar 3".
  Chords and notes that leave no way to fill in a `?` are mostly refused as breaking a rule. Where
  that takes a search to see, they run out of budget, unless the grid is a whole maze.
- A grid that's too tall is at fault on its 34th line, and one whose bottom border is an even line
  on that border, unless an earlier line has a fault. Any other wrong height is blamed on the grid's
  last line, but only if the sketch has no other fault. A bar is too many for such a grid only if no
  height from 7 to 16 has room for it.
- In a sketch, a tab isn't a space, and a byte order mark counts toward the limit of 1 MiB.
- `make` may ask the system whether two names are one file. For that, package.stet lets it read
  standard output, standard error and /dev/null, and no more. It exits with 2 if the system can't
  tell whether the file is the sketch.
- Standard output may go to the sketch if that's a terminal or /dev/null.
- If the file's place is both outputs, the refusal names standard output. A refusal goes to standard
  error even if that's the file, so `make prize 2>> prize` adds that line.
- Another name for /dev/null, such as a link, is let off as /dev/null is. But /dev/stdout,
  /dev/stderr, /dev/fd/1 and /dev/fd/2 are refused even when they lead there, and a link to one of
  those fails with "access is denied".
