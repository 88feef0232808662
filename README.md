# forge
Searches for one short file whose same bytes read as a maze, as the route through it and as a
victory jingle. The maze reader looks at each byte's parity, the route reader at its low hex digit,
and the jingle reader at its remainder. FORMATS.md has the rules of all three.

Build it with `stet build`, which writes tmp/main.

    tmp/main make prize.bin --seed 7    # forge a file, draw its maze and route, and print its tune
    tmp/main maze prize.bin             # open it in one reader: maze, route or jingle
    tmp/main show prize.bin             # check it in all three, and show it again
    tmp/main sketch prize.bin           # check it in all three, and print its whole sketch

`make` replaces the file if there is one. It takes these options.

| Option | Default | |
|-|-|-|
| `--sketch SKETCH` | none | What the file must have. See "Forging from a sketch". |
| `--width N`, `--height N` | 12 | The maze's size in cells, from 7 to 16, unless a sketch's grid sets it. The file has 86 to 482 bytes. |
| `--tempo N` | left to the seed | The jingle's beats a minute, from 120 to 183. Each height allows only every fourth one. See "Choosing the tempo". |
| `--seed N` | random | The same sketch, size, seed and tempo give the same file. |
| `--budget N` | 100000 | The most choices that the search may make. A 12 by 12 maze usually needs a few hundred, and 16 by 16 a few thousand. |

It exits with 1 if the budget runs out or a reader refuses the file, and with 2 for a bad option or
a file that can't be read or written. A file of more than 1 MiB isn't read. A 12 by 12 maze takes
about 1 ms, and 16 by 16 about 2 ms, plus the wait for the disk.

`make` writes its file before it prints. If the report is then lost, as on a full disk, it exits
with 2, and the complaint says that the file was written, and with which seed. A closed pipe ends it
quietly. A disk that fails at the last step of the save may leave the new file in place, though
`make` exits with 2 and gives only the disk's error.

`make` won't write its file to where its standard output or its standard error goes, whatever that
place is called. It refuses before it searches, and exits with 2. The exception is `make /dev/null`,
which shows a seed without keeping it.

Where the system can't compare two places, `make` goes by the name alone. It knows /dev/stdout,
/dev/stderr, /dev/fd/1 and /dev/fd/2, and /dev/tty if either output is a terminal. So:
- The system doesn't say which terminal /dev/tty stands for. If a link or the shell leads there, as
  in `make /dev/fd/3 3> /dev/tty`, the bytes can share the screen with the report.
- An output's file can't be compared if its path can't be looked up, as when it's over 4,096 bytes
  long. `make` carries on, though a line on standard error may say that a read was denied.

Here's the maze of a 7 by 7 file, with its route, and the first bars of its jingle. In the score,
`-` holds a note, and `K`, `S` and `x` are a kick, a snare and a hi-hat.

    ╷   ╶───┬───┬───┬───────────┐
    │ ● ● ● │   │   │           │
    ├───╴ ● │   ╵   │   ╷   ╶───┤
    │ ● ● ● │       │   │       │
    │ ● ╶───┴───╴   └───┘   ╶───┤
    │ ● ● ● ● ● ● ● ● ● ● ● ● ● │
    ├───────┐   ┌───┬───┬───╴ ● │
    │       │   │   │   │ ● ● ● │
    │   ╷   └───┘   ╵   │ ● ┌───┤
    │   │         ● ● ● │ ● │   │
    ├───┴───╴   ╷ ● ╷ ● ╵ ● │   │
    │           │ ● │ ● ● ● │   │
    ├───╴   ╶───┤ ● └───────┘   │
    │           │ ● ● ● ● ● ● ● │
    └───────────┴───────────╴   ╵

            | I                               | V                               |
       lead | C#6 E6  E6  D6  C#6 -   E6  C#6 | B5  D6  E6  -   G#6 E6  E6  G#6 |
    harmony | E5  E5  C#5 C#5 A4  -   C#5 C#5 | E5  E5  B4  B4  E5  -   G#5 G#5 |
       bass | A3  A3  A3  A3  A4  A4  A3  A3  | E4  -   E4  -   B3  B3  B3  B3  |
       drum | K   K   S   x   K   K   S   x   | K   K   S   K   K   K   S   x   |

## Choosing the tempo
`--tempo` goes with any other option, and changes only the tempo. A seed keeps its maze, route, key,
chords, notes and drums, and takes the same choices and contradictions. A sketch has no tempo.

    tmp/main make prize.bin --seed 7 --tempo 150

**A maze's height allows only every fourth tempo,** since one byte of the file holds both.

| Height | Tempos |
|-|-|
| 7 or 8 | 121, 125, 129 and so on, to 181 |
| 9 to 12 | 122, 126, 130 and so on, to 182 |
| 13 to 16 | 123, 127, 131 and so on, to 183 |

So prizes that play at one speed need heights from one row of the table, and none can have a
multiple of 4, such as 120. `make` refuses a tempo that the height rules out before it searches. It
says which ones the height allows, writes nothing and exits with 2.

## Forging from a sketch
A sketch gives a key, the first bars' chords and lead, and walls, doors and cells, with `?` for all
that's left to the forge. FORMATS.md has its rules. This one has a T in the walls, a route through
the top right cell and not the bottom left one, and an opening tune. Save it as `plan`.

    key G
    bar I 1 2 3 - 5 7 8 -
    bar ? 7 - ? ? ? ? ? ?
    ###############
    #????????????o#
    #?#######?#?#?#
    #?#?.?.?#?????#
    #?###.###?#?#?#
    #???#?#???????#
    #?#?#.#?#?#?#?#
    #???#?#???????#
    #?#?#?#?#?#?#?#
    #?????????????#
    #?#?#?#?#?#?#?#
    #?????????????#
    #?#?#?#?#?#?#?#
    #.????????????#
    ###############

Then forge it, and if you like, keep that maze and change its jingle.

    tmp/main make prize.bin --sketch plan
    tmp/main sketch prize.bin | grep '^#' > same_maze
    tmp/main make other.bin --sketch same_maze

**A kept maze seldom takes a given tune,** since its walls and route leave the bytes little room.
About four in five at 12 by 12 can't even open with the first bar above. `make` says so at once, and
no other seed will help. Leave more of the tune to the forge, or keep less of the maze.

**A whole maze or a long route that's drawn freely will rarely have a file,** since the same bytes
have to spell the walls, the route and the tune. So sketch a little, or start from a forged file's
own sketch. That's found in milliseconds at any size, whole or without its bars or its grid. At 12
by 12, so are most patches of 5 by 5 cells, and most sets of three cells on the route and three off.
Where a sketch needs it, the route is shorter than usual. It never has more steps than half the
cells.

**A route that's kept by its `o`s alone is often too hard for the search,** though the file that it
came from meets it. At 12 by 12, about three in ten run out of budget. So keep the cells that are
`.` too, which at that size is found at least nine times in ten. This keeps all of a file's cells,
and frees its walls and doors.

    tmp/main sketch prize.bin | grep '^#' | sed '1n;s/.\(.\)/?\1/g;s/^?/#/;n;$!s/#./#?/g' > cells
    tmp/main make other.bin --sketch cells

These are refused before any search, with one line on standard error.

| Exit code | The sketch |
|-|-|
| 2 | can't be read, or has more than 1 MiB |
| 2 | is malformed or has too many bars, and the line of the first fault is named |
| 2 | has a grid that disagrees with `--width` or `--height` |
| 2 | is the file to forge or is where standard output goes, by any name |
| 1 | has doors that form a loop, or walls that cut off a cell |
| 1 | keeps the route off the entrance or the exit |
| 1 | has chords or notes that break a rule of the music, and the bar is named |
| 1 | gives every wall and door, and has no file. The reason names the grid if that has none even without the bars, and else the tune |

So a whole maze that isn't refused has a file, though the search may not find it, and never will if
its route is too long. Any other sketch that has no file runs out of budget, in a few seconds at
most. That doesn't show that it's impossible: one that has a file can run out too, above all if it's
large and crowded with marks, and another seed may find it. So the complaint adds that the sketch
may have no file, or may be too hard for the search.

`make` never changes the sketch, with one exception. A complaint goes to standard error even if
you've sent that to the sketch, as with `2>> plan`, since a silent failure would be worse.

## How it searches
Each byte has a set of the values that it may still take, kept as the digits, parities and
remainders that are left. The search settles what one byte means to one format, and then narrows all
the sets under the three sets of rules until nothing changes. Each narrowing goes on a trail, so
putting the sets back costs only what changed. The rules follow that trail too:

- The jingle's are tables that are worked out when the program is built. The contradictions that
  they find are remembered, since backtracking tends to meet them again.
- The maze's keep the rooms that doors make and the fences that walls make, and look only at two
  that have just met.
- The route's sweep bitboards of the cells where each unsettled waypoint may be.

A sketch's notes, walls and doors just narrow their bytes. If its grid has marks, each attempt also
begins by drafting a route through them, with no thought for the bytes. The search keeps the draft's
length and its waypoints in the sketched places, and finds the rest of the route as usual.

A grid that gives every wall and door needs no search to be judged. It has one route, and the two
fix each byte's parity and the route's digits. One sweep over the beats then shows if any jingle
fits.

The search is in src/search/, and package.stet bars it and the readers from calling each other.

## How sure it is
The claims on the readers are about the raw bytes, by the rules of FORMATS.md as src/formats/ states
them. That folder uses nothing of the readers' or the search's.

The proofs begin once the command line has been read. Reading the options, with ranges such as the
tempo's 120 to 183, is only tested. So is calling the right reader or check for each command.

**Proved of the readers,** for any file
- The maze reader accepts just the files that have the size in their header, and exactly one way
  between any two cells. Its doors and walls are those that the bytes spell.
- The route reader accepts just the files that follow its rules, and its waypoints are those that
  the bytes spell.
- The jingle reader accepts just the files that follow the music's seven rules. Its key, tempo,
  chords, notes and drums are those that the bytes spell.
- No file can make a reader panic or run forever, if there's enough memory. The commands read files
  with a limit of 1 MiB. That the largest fits in memory is only tested.

**Proved of the check** that `make`, `show` and `sketch` put a file through
- It passes just the files that all three readers accept, and whose route leads from the entrance to
  the exit, visits no cell twice and crosses no wall.
- It counts a byte for a reader just if flipping one of its bits makes that reader refuse the file,
  or read something else.
- In a file that it passes, more than half of the bytes matter to more than one reader. Today's
  formats always give that, so no file is refused for it.

**Proved of `make`**
- It searches for the size, the seed and the sketch that it was given. Reading the sketch's text is
  only tested.
- It writes only bytes that the search returned, and that then passed the check. So a search that
  gives up writes nothing.
- What it writes has every wall, door, cell, key, chord and note of the sketch.
- With `--tempo`, what it writes has just that tempo in the jingle reader.
- It says that a height can't have a tempo only if no byte spells both, and it never searches or
  writes with such a pair.
- It looks a sketch over first, and neither searches nor writes if it refuses it.
- It writes only to the file that it was given, and doesn't succeed without writing it.
- Once it has saved the file, only the printing can still fail. That the complaint then names the
  seed is only tested.
- It writes only once the system has said that the file isn't the sketch.
- It asks the system whether standard output or standard error goes to the file. On a yes it writes
  nothing, unless the file is /dev/null. If the system can't tell, it may still write.

That a written file is good, meets its sketch and has its tempo is therefore **checked on every
run**. The search isn't proved to find only good files, and if it found a bad one, `make` would
panic without writing it.

**Proved of the search,** unless it panics or never ends. A byte's *set* is the values that it may
still take. A *room* is cells that doors join, and a *fence* is walls that meet.
- It makes no more choices than its budget, and gives up only when it has made just that many. It
  backs out of no more contradictions than that. `make` searches once, on the budget it was given.
- Narrowing a set by digits, parity or remainders keeps just its values that are allowed.
- Backing out of a choice leaves the sets, the rooms, the fences and the route so far exactly as
  they were when it was made. This relies on each choice narrowing its byte's set, which is checked
  on every call.
- When the search starts over, it has the sets, rooms and fences that it first had, and its route
  begins again at the entrance.
- After either of those, an unfinished route may use just the doors, rows and columns that the sets
  allow.
- Each contradiction that it remembers or foresees in the jingle is real, by the search's own tables
  of the music. That those tables match the music's rules is only tested.

**Only tested**
- That the search ends without a panic, and finds a file at every size, quickly.
- That it finds the sketches named above, and keeps to the usual length of route where there's room.
- That the right sketches are refused, and that none is called impossible if a file meets it. The
  refusals are compared with the maze reader and with a plain account of the music, and tried on
  parts of forged files' sketches.
- That a whole maze is refused just if it has no file, and for the right reason. That's compared
  with a plain solver that tries everything, and whose files the readers confirm.
- That `--tempo` changes nothing but the tempo. Every tempo is tried at every height.
- That a sketch's text is read as it should be, and that `sketch` prints a file's own.
- That its rules narrow the sets as they should, and rule out no good file. They're compared with
  the readers.
- That the rooms, the fences and what the route may use keep up with the sets between one undo and
  the next. The maze's and the route's rules are each compared with plain ones, through random
  choices and undos, and the route's through restarts too.
- That undo is cheap. A test sees that the trail holds only what changed, and a script times whole
  searches. Nothing measures what the rules' own undo costs.
- That it gives each seed the same file, after the same choices, as the plain search in
  src/search/plain/. With a sketch, they're compared on small mazes, for the first 300 choices.
- The reason that a refusal gives, the other messages and the exit codes.
- That `make` writes its file whole or not at all.
- That the system's answers, and the names that `make` knows, keep all that it prints out of its
  file and its report out of the sketch, and that other places aren't refused.
- The drawings and the score, which are compared with the plain code in src/plain/, and the totals
  that are printed with them.
