A maze of 7 by 7, and its route of 22 steps

╷   ╶───┬───┬───┬───────────┐
│ ● ● ● │   │   │           │
├───╴ ● │   ╵   │   ╷   ╶───┤
│ ● ● ● │       │   │       │
│ ● ╶───┴───╴   └───┘   ╶───┤
│ ● ● ● ● ● ● ● ● ● ● ● ● ● │
├───────┐   ┌───┬───┬───╴ ● │
│       │   │   │   │ ● ● ● │
│   ╷   └───┘   ╵   │ ● ┌───┤
│   │         ● ● ● │ ● │   │
├───┴───╴   ╷ ● ╷ ● ╵ ● │   │
│           │ ● │ ● ● ● │   │
├───╴   ╶───┤ ● └───────┘   │
│           │ ● ● ● ● ● ● ● │
└───────────┴───────────╴   ╵

A major, 141 beats a minute, in eighth notes

        | I                               | V                               |
   lead | C#6 E6  E6  D6  C#6 -   E6  C#6 | B5  D6  E6  -   G#6 E6  E6  G#6 |
harmony | E5  E5  C#5 C#5 A4  -   C#5 C#5 | E5  E5  B4  B4  E5  -   G#5 G#5 |
   bass | A3  A3  A3  A3  A4  A4  A3  A3  | E4  -   E4  -   B3  B3  B3  B3  |
   drum | K   K   S   x   K   K   S   x   | K   K   S   K   K   K   S   x   |

        | I                               |
   lead | A6  -   -   -   -   -   -   -   |
harmony | E5  -   -   -   -   -   -   -   |
   bass | A3  -   -   -   -   -   -   -   |
   drum |                                 |

Of 86 bytes, 86 matter to more than one reader, and 33 to all three.
