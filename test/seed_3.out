A maze of 7 by 7, and its route of 22 steps

╷   ╶───┬───────────────┬───┐
│ ● ● ● │               │   │
├───╴ ● │   ╶───────┐   ╵   │
│ ● ● ● │           │       │
│ ● ╶───┴───────╴   └───────┤
│ ● ● ● ● ● ● ● ● ● ● ● ● ● │
├───┬───────────────┬───╴ ● │
│   │               │ ● ● ● │
│   ╵   ╶───┬───╴   │ ● ╶───┤
│           │ ● ● ● │ ●     │
├───┬───╴   │ ● ╷ ● ╵ ● ╷   │
│   │       │ ● │ ● ● ● │   │
│   ╵   ╶───┤ ● └───────┴───┤
│           │ ● ● ● ● ● ● ● │
└───────────┴───────────╴   ╵

F major, 133 beats a minute, in eighth notes

        | I                               | V                               |
   lead | C6  -   F6  D6  C6  -   F6  F6  | E6  C6  C6  -   E6  C6  C6  E6  |
harmony | A4  A4  A4  A4  A4  -   C5  C5  | C5  -   G4  -   C5  -   E5  E5  |
   bass | F3  -   F4  F4  C4  -   F3  F3  | C4  C4  C4  C4  C4  C4  G3  G3  |
   drum | K   K   S   K   K   K   S   x   | K   K   S   K   K   x   S   K   |

        | I                               |
   lead | F6  -   -   -   -   -   -   -   |
harmony | C5  -   -   -   -   -   -   -   |
   bass | F3  -   -   -   -   -   -   -   |
   drum |                                 |

Of 86 bytes, 86 matter to more than one reader, and 33 to all three.
