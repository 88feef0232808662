# Notes

## What must always hold
1. Every file that the forge writes opens, unchanged, as a maze, as a route and as a jingle.
2. The route leads from the maze's entrance to its exit, a cell at a time, and never crosses a wall.
3. Most of a written file's bytes matter to more than one reader. A byte matters to a reader if
   flipping one of its bits makes that reader refuse the file or read something else. "Most" is more
   than half.
4. A reader judges a file by its bytes alone, and shares nothing with the search. It refuses random
   or damaged data with a reason, and never crashes.
5. A search that runs out of budget says so, and writes nothing.
6. Undoing a choice puts back exactly what was possible before it, at the cost of only what changed,
   plus a small, bounded amount.
7. A maze of 12 by 12 cells is forged within seconds.
8. Nothing that `make` prints ever ends up in a file with the bytes that it forged.
9. A `make` that's refused writes none of the file.
10. Each seed and size keeps its file and its report, with its counts of choices and contradictions.

## Other rules
- A forged route takes about 35 to 50 percent as many steps as the maze has cells. The route reader
  accepts any length.
- A choice, which the budget counts, is a guess at what one byte means to one format, or at the
  route's length. Trying the other values after a contradiction costs nothing more.
- 1 MiB is the most that's read, though FORMATS.md allows a route or a jingle of any size. A larger
  file exits with 2.
- `make` writes its file whole or not at all, and before it prints anything.
- `make` may ask the system whether two names are one file. For that, package.stet lets it read
  standard output, standard error and /dev/null, and no more.
- If the file's place is both outputs, the refusal names standard output.
- Another name for /dev/null, such as a link, is let off as /dev/null is. But /dev/stdout,
  /dev/stderr, /dev/fd/1 and /dev/fd/2 are refused even when they lead there, and a link to one of
  those fails with "access is denied".
- A refusal goes to standard error even if that's the file, so `make prize 2>> prize` adds that line.
