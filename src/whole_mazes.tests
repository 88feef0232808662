// Sketches that give every wall and door, for the tests of `make`.

// Its one o is in a side passage.
pub const astray = """
  ###############
  #?.?#?.?#?.?.?#
  #.#####.#.#####
  #?.?#?.?.?.?#?#
  #.###.#.#####.#
  #?.?.?#?#?#?.?#
  #.###.###.#.###
  #?.?#?#?#?.o.?#
  #.###.#.#.#####
  #?.?#?.?.?.?#?#
  #.#####.#.###.#
  #?#?.?.?#?.?.?#
  ###.###.#####.#
  #?#?.?#?.?#?.?#
  #.#.#.#.#.###.#
  #?.?#?#?#?.?#?#
  ###############
  """

// Its route is too long for its file.
pub const serpentine = """
  ###############
  #?.?.?.?.?.?.?#
  #############.#
  #?.?.?.?.?.?.?#
  #.#############
  #?.?.?.?.?.?.?#
  #############.#
  #?.?.?.?.?.?.?#
  #.#############
  #?.?.?.?.?.?.?#
  #############.#
  #?.?.?.?.?.?.?#
  #.#############
  #?.?.?.?.?.?.?#
  ###############
  """

// No file has this maze.
pub const tuneless = """
  ###############
  #?#?#?.?#?.?.?#
  #.#.###.#.#.###
  #?.?.?#?.?#?.?#
  #.#.#.#.#.###.#
  #?#?#?.?#?.?#?#
  ###.#####.#.#.#
  #?.?#?#?.?#?#?#
  #.###.#####.#.#
  #?.?.?.?#?.?#?#
  #.#.###########
  #?#?#?.?#?.?.?#
  #.###.###.#.###
  #?.?.?.?.?#?.?#
  ###############
  """

// A file has this maze, but its route is longer than any that the search tries.
pub const winding = """
  ###############
  #?#?.?.?#?.?.?#
  #.#.###.#.###.#
  #?.?#?#?#?.?#?#
  #####.#.#####.#
  #?.?.?#?.?.?#?#
  #.#########.#.#
  #?.?#?.?#?.?#?#
  ###.#.#.#.###.#
  #?.?#?#?.?#?.?#
  #.###.#####.#.#
  #?#?.?#?.?.?#?#
  #.#.###.#####.#
  #?.?.?.?#?.?.?#
  ###############
  """

// This forged maze is one of the few that take the tune above it.
pub const tuneful = """
  bar I 1 2 3 - 5 7 8 -
  #################
  #o.o.o#.........#
  #####.###.#.###.#
  #....o.o#.#...#.#
  #.#####.#.###.#.#
  #.....#o#.#...#.#
  #.#####.#.#.###.#
  #.#o.o.o#.#.#...#
  #.#.#####.#.#.###
  #.#o#.....#.#...#
  ###.#.#.###.###.#
  #o.o#.#.#.#...#.#
  #.#######.###.###
  #o.o..#.#o.o#o.o#
  #.#.###.#.#.#.#.#
  #.#o.o.o.o#o.o#o#
  #################
  """
