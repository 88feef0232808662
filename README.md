# forge
Searches for one short file whose same bytes read as a maze, as the route through it and as a
victory jingle. The maze reader looks at each byte's parity, the route reader at its low hex digit,
and the jingle reader at its remainder. FORMATS.md has the rules of all three.

Build it with `stet build`, which writes tmp/main.

    tmp/main make prize.bin --seed 7    # forge a file, draw its maze and route, and print its tune
    tmp/main maze prize.bin             # open it in one reader: maze, route or jingle
    tmp/main show prize.bin             # check it in all three, and show it again

`make` replaces the file if there is one. It takes these options.

| Option | Default | |
|-|-|-|
| `--width N`, `--height N` | 12 | The maze's size in cells, from 7 to 16. The file has 86 to 482 bytes. |
| `--seed N` | random | The same seed and size give the same file. |
| `--budget N` | 100000 | The most choices that the search may make. A 12 by 12 maze needs a few hundred. |

It exits with 1 if the budget runs out or a reader refuses the file, and with 2 for a bad option or
a file that can't be read or written. A 12 by 12 maze takes about 1 ms, and 16 by 16 about 2 ms,
plus the wait for the disk.

Here's the maze of a 7 by 7 file, with its route, and the first bars of its jingle. In the score,
`-` holds a note, and `K`, `S` and `x` are a kick, a snare and a hi-hat.

    ╷   ╶───┬───┬───┬───────────┐
    │ ● ● ● │   │   │           │
    ├───╴ ● │   ╵   │   ╷   ╶───┤
    │ ● ● ● │       │   │       │
    │ ● ╶───┴───╴   └───┘   ╶───┤
    │ ● ● ● ● ● ● ● ● ● ● ● ● ● │
    ├───────┐   ┌───┬───┬───╴ ● │
    │       │   │   │   │ ● ● ● │
    │   ╷   └───┘   ╵   │ ● ┌───┤
    │   │         ● ● ● │ ● │   │
    ├───┴───╴   ╷ ● ╷ ● ╵ ● │   │
    │           │ ● │ ● ● ● │   │
    ├───╴   ╶───┤ ● └───────┘   │
    │           │ ● ● ● ● ● ● ● │
    └───────────┴───────────╴   ╵

            | I                               | V                               |
       lead | C#6 E6  E6  D6  C#6 -   E6  C#6 | B5  D6  E6  -   G#6 E6  E6  G#6 |
    harmony | E5  E5  C#5 C#5 A4  -   C#5 C#5 | E5  E5  B4  B4  E5  -   G#5 G#5 |
       bass | A3  A3  A3  A3  A4  A4  A3  A3  | E4  -   E4  -   B3  B3  B3  B3  |
       drum | K   K   S   x   K   K   S   x   | K   K   S   K   K   K   S   x   |

## How it searches
Each byte has a set of the values that it may still take, kept as the digits, parities and
remainders that are left. The search settles what one byte means to one format, and then narrows all
the sets under the three sets of rules until nothing changes. Each narrowing goes on a trail, so
backing out of a contradiction costs only what changed. The rules follow that trail too:

- The jingle's are tables that are worked out when the program is built. The contradictions that
  they find are remembered, since backtracking tends to meet them again.
- The maze's keep the rooms that doors make and the fences that walls make, and look only at two
  that have just met.
- The route's sweep bitboards of the cells where each unsettled waypoint may be.

The search is in src/search/, and package.stet bars it and the readers from calling each other.

## How sure it is
**Proved**
- Nothing is written unless the search returned it, and all three readers then accepted those very
  bytes. So a search that gives up writes nothing.
- In a file that `make` writes or `show` accepts, the route leads from the entrance to the exit,
  visits no cell twice and crosses no wall, as FORMATS.md reads the raw bytes.
- No file can make a reader panic.
- Narrowing a set by digits, parity or remainders keeps just its values that are allowed.
- Undoing to a mark gives each byte exactly the set that it had then.

The first two hold because they're **checked on every run**: the search itself isn't proved, and if
it found a bad file, `make` would panic without writing it. That more than one reader reads most of
the bytes is checked in the same way.

**Only tested**
- That the readers accept every good file and enforce the rest of their rules, such as one way
  between any two cells, and the music's. They're compared with the search's separate account of
  each format, and tried on noise.
- That the search finds a file at every size, quickly, and keeps to its budget.
- That it gives each seed the same file, after the same choices, as the plain search in
  src/search/plain/. That covers what the rules keep beside the sets, and undoing it.
- That the bytes that a reader reads are those that matter to it, which is tried by flipping bits.
- The drawings and the score, which are compared with the plain code in src/plain/.
