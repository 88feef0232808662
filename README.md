# forge
The forge makes a curiosity for puzzle makers: one file of a few hundred bytes that opens as a maze,
as the route through that maze and as a victory jingle. The same bytes serve for all three.

## Forging a file
Build the program, and then forge a small maze.

    stet build
    tmp/main make prize.bin --width 7 --height 7 --seed 3

That writes prize.bin, or replaces it if there is one, and prints this report.

    A maze of 7 by 7, and its route of 22 steps

    ╷   ╶───┬───────────────┬───┐
    │ ● ● ● │               │   │
    ├───╴ ● │   ╶───────┐   ╵   │
    │ ● ● ● │           │       │
    │ ● ╶───┴───────╴   └───────┤
    │ ● ● ● ● ● ● ● ● ● ● ● ● ● │
    ├───┬───────────────┬───╴ ● │
    │   │               │ ● ● ● │
    │   ╵   ╶───┬───╴   │ ● ╶───┤
    │           │ ● ● ● │ ●     │
    ├───┬───╴   │ ● ╷ ● ╵ ● ╷   │
    │   │       │ ● │ ● ● ● │   │
    │   ╵   ╶───┤ ● └───────┴───┤
    │           │ ● ● ● ● ● ● ● │
    └───────────┴───────────╴   ╵

    F major, 133 beats a minute, in eighth notes

            | I                               | V                               |
       lead | C6  -   F6  D6  C6  -   F6  F6  | E6  C6  C6  -   E6  C6  C6  E6  |
    harmony | A4  A4  A4  A4  A4  -   C5  C5  | C5  -   G4  -   C5  -   E5  E5  |
       bass | F3  -   F4  F4  C4  -   F3  F3  | C4  C4  C4  C4  C4  C4  G3  G3  |
       drum | K   K   S   K   K   K   S   x   | K   K   S   K   K   x   S   K   |

            | I                               |
       lead | F6  -   -   -   -   -   -   -   |
    harmony | C5  -   -   -   -   -   -   -   |
       bass | F3  -   -   -   -   -   -   -   |
       drum |                                 |

    Of 86 bytes, 86 matter to more than one reader, and 33 to all three.
    Seed 3 took 68 choices, and met 0 contradictions.

The dots are the route, from the entrance at the top left to the exit at the bottom right. In the
score, `-` holds a note, and `K`, `S` and `x` are a kick, a snare and a hi-hat.

The program has a reader for each of the three formats, whose rules are in FORMATS.md. These
commands open the file again.

    tmp/main maze prize.bin      # draw its maze
    tmp/main route prize.bin     # draw its route
    tmp/main jingle prize.bin    # print its score
    tmp/main show prize.bin      # check it in all three readers, and show it as make did
    tmp/main sketch prize.bin    # check it in all three readers, and print its whole sketch

`make` takes these options. With none, it forges a new maze of 12 by 12 each time. That takes about
1 ms, and 16 by 16 about 2 ms, plus the wait for the disk.

| Option | Default | Meaning |
|-|-|-|
| `--width N`, `--height N` | 12 | The maze's size in cells, from 7 to 16, unless a sketch's grid sets it. The file has 86 to 482 bytes. |
| `--seed N` | random | The same sketch, size, seed and tempo give the same file. |
| `--tempo N` | left to the seed | The jingle's beats a minute, from 120 to 183. Each height allows only every fourth one. See "Choosing the tempo". |
| `--sketch SKETCH` | none | What the file must have. See "Forging from a sketch". |
| `--budget N` | 100000 | The most choices that the search may make. A 12 by 12 maze usually needs a few hundred, and 16 by 16 a few thousand. |

If the budget runs out, `make` says so, writes nothing and exits with 1. A command also exits with 1
if a reader refuses its file, and with 2 for a bad option or a file that can't be read or written. A
file of more than 1 MiB isn't read.

## Choosing the tempo
`--tempo` goes with any other option, and changes only the tempo. A seed keeps its maze, route, key,
chords, notes and drums, and takes the same choices and contradictions. A sketch has no tempo.

    tmp/main make prize.bin --seed 7 --tempo 150

**A maze's height allows only every fourth tempo,** since one byte of the file holds both.

| Height | Tempos |
|-|-|
| 7 or 8 | 121, 125, 129 and so on, to 181 |
| 9 to 12 | 122, 126, 130 and so on, to 182 |
| 13 to 16 | 123, 127, 131 and so on, to 183 |

So prizes that play at one speed need heights from one row of the table, and none can have a
multiple of 4, such as 120. `make` refuses a tempo that the height rules out before it searches. It
says which ones the height allows, writes nothing and exits with 2.

## Forging from a sketch
A sketch gives a key, the first bars' chords and lead, and walls, doors and cells, with `?` for all
that's left to the forge. FORMATS.md has its rules. This one has a T in the walls, a route through
the top right cell and not the bottom left one, and an opening tune. Save it as `plan`.

    key G
    bar I 1 2 3 - 5 7 8 -
    bar ? 7 - ? ? ? ? ? ?
    ###############
    #????????????o#
    #?#######?#?#?#
    #?#?.?.?#?????#
    #?###.###?#?#?#
    #???#?#???????#
    #?#?#.#?#?#?#?#
    #???#?#???????#
    #?#?#?#?#?#?#?#
    #?????????????#
    #?#?#?#?#?#?#?#
    #?????????????#
    #?#?#?#?#?#?#?#
    #.????????????#
    ###############

Then forge it, and if you like, keep that maze and change its jingle.

    tmp/main make prize.bin --sketch plan
    tmp/main sketch prize.bin | grep '^#' > same_maze
    tmp/main make other.bin --sketch same_maze

**A kept maze seldom takes a given tune,** since its walls and route leave the bytes little room.
About four in five at 12 by 12 can't even open with the first bar above. `make` says so at once, and
no other seed will help. Leave more of the tune to the forge, or keep less of the maze.

**A whole maze or a long route that's drawn freely will rarely have a file,** since the same bytes
have to spell the walls, the route and the tune. So sketch a little, or start from a forged file's
own sketch. That's found in milliseconds at any size, whole or without its bars or its grid. At 12
by 12, so are most patches of 5 by 5 cells, and most sets of three cells on the route and three off.
Where a sketch needs it, the route is shorter than usual. It never has more steps than half the
cells.

**A route that's kept by its `o`s alone is often too hard for the search,** though the file that it
came from meets it. At 12 by 12, about three in ten run out of budget. So keep the cells that are
`.` too, which at that size is found at least nine times in ten. This keeps all of a file's cells,
and frees its walls and doors.

    tmp/main sketch prize.bin | grep '^#' | sed '1n;s/.\(.\)/?\1/g;s/^?/#/;n;$!s/#./#?/g' > cells
    tmp/main make other.bin --sketch cells

These are refused before any search, with one line on standard error.

| Exit code | The sketch |
|-|-|
| 2 | can't be read, or has more than 1 MiB |
| 2 | is malformed or has too many bars, and the line of the first fault is named |
| 2 | has a grid that disagrees with `--width` or `--height` |
| 2 | is the file to forge or is where standard output goes, by any name |
| 1 | has doors that form a loop, or walls that cut off a cell |
| 1 | keeps the route off the entrance or the exit |
| 1 | has chords or notes that break a rule of the music, and the bar is named |
| 1 | gives every wall and door, and has no file. The reason names the grid if that has none even without the bars, and else the tune |

So a whole maze that isn't refused has a file, though the search may not find it, and never will if
its route is too long. Any other sketch that has no file runs out of budget, in a few seconds at
most. That doesn't show that it's impossible: one that has a file can run out too, above all if it's
large and crowded with marks, and another seed may find it. So the complaint adds that the sketch
may have no file, or may be too hard for the search.

## When a save goes wrong
`make` writes its file whole or not at all, and before it prints. So there are two ways for it to
exit with 2 though your old file has been replaced.

- If the report is lost, as on a full disk, the complaint says that the file was written, and with
  which seed. A closed pipe ends `make` quietly instead.
- A disk that fails at the last step of the save may leave the new file in place. The complaint then
  gives only the disk's error.

## Places that `make` won't write to
`make` won't write its file over the sketch, or to where its standard output or its standard error
goes, whatever that place is called. It refuses before it searches, and exits with 2. The exception
is `make /dev/null`, which shows a seed without keeping it.

It never changes the sketch, except that a complaint goes to standard error even if you've sent that
to the sketch, as with `2>> plan`. A silent failure would be worse.

Where the system can't compare two places, `make` goes by the name alone. It knows /dev/stdout,
/dev/stderr, /dev/fd/1 and /dev/fd/2, and /dev/tty if either output is a terminal. That leaves two
gaps.

- The system doesn't say which terminal /dev/tty stands for. If a link or the shell leads there, as
  in `make /dev/fd/3 3> /dev/tty`, the bytes can share the screen with the report.
- An output's file can't be compared if its path can't be looked up, as when it's over 4,096 bytes
  long. `make` carries on, though a line on standard error may say that a read was denied.

## How it searches
The maze reader looks at each byte's parity, the route reader at its low hex digit, and the jingle
reader at its remainder. The search keeps the values that each byte may still take. It chooses what
one byte means to one format, and then rules out every value that the three formats no longer allow.
If that leaves some byte with none, it has met a contradiction, and undoes the choice. It keeps a
log of what it rules out, so undoing costs only as much as what changed.

A sketch's notes, walls and doors rule out values from the start. If its grid has marks, the search
first drafts a route through them, and keeps that route's length and its steps in the sketched
places. A grid that gives every wall and door has only one route, so it's judged without a search.

The search is in src/search/, and package.stet bars it and the readers from calling each other.

## How sure it is
What's proved holds for every input. The proofs take the formats' rules from src/formats/, which
states FORMATS.md again and shares nothing with the readers or the search.

**Every file is checked before it's written.** It's proved that `make` writes only a file that the
search found, and that has then passed these checks.
- All three readers accept it.
- Its route leads from the entrance to the exit, visits no cell twice and crosses no wall.
- More than half of its bytes matter to more than one reader. A byte matters to a reader if flipping
  one of its bits makes that reader refuse the file, or read something else.
- It has every wall, door, cell, key, chord and note of the sketch, and any tempo that was given.

The search isn't proved to find only good files. If it found a bad one, `make` would crash without
writing it.

**These are proved too.**
- Each reader accepts just the files that follow its format, and reads what their bytes spell. No
  file can make one run forever, or crash if there's enough memory. Only `stet release` proves the
  part about crashes.
- `make` searches at most once, with the size, seed, tempo and budget that it was given. A search
  that ends has made no more choices than its budget, and gives up only when it has made them all.
- Undoing a choice puts back exactly the values that were possible before it. This relies on each
  choice ruling out some value, which is checked on every call.
- A tempo is refused for the maze's height only if no file of that height can have it. `make` never
  searches with such a tempo, and neither searches nor writes when it refuses a sketch.
- `make` writes only to the file that it was given, and doesn't succeed without writing it.
- It writes only once the system has said that the file isn't the sketch. It doesn't write if the
  system says that standard output or standard error goes there, unless that's /dev/null. If the
  system can't tell about those two, it may still write.

**These are only tested.**
- The options and a sketch's text are read as they should be, each command calls the right reader,
  and a file of 1 MiB fits in memory.
- The search ends without a crash, finds a file quickly at every size, and finds the sketches that
  it's said to above. Its routes are of the usual length, and it rules out no good file.
- A seed keeps its file, and `--tempo` changes nothing but the tempo.
- The right sketches are refused, and none is called impossible if a file meets it. A whole maze is
  refused just if it has no file.
- Undoing is cheap. The tests look at the size of the log and time whole searches, but don't measure
  the rest of an undo's work.
- A file is written whole or not at all. Nothing that `make` prints ends up in it, the report stays
  out of the sketch, and other places aren't refused.
- The drawings, scores, totals, printed sketches, complaints and exit codes are right.
