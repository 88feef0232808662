// Why a flood that reaches every cell, and uses every door, leaves one way between any two cells.
//
// A flood lists the cells in the order that it reached them. A cell's parent is its earliest
// neighbor through a door, and following the parents leads back to the entrance.
import /src/formats/maze as format { Cells, has_door, has_no_repeats, is_inside, is_way }
import /src/grid { Cell }

// The flood has every cell once, and came to each but the first from an earlier one.
pub spec fn covers(file: [u8], flood: [Cell]) -> Bool {
  has_no_repeats(flood)
    and (every cell: Cell { flood.has(cell) == is_inside(file, cell) })
    and every j in 1..flood.size {
      any i in 0..j { has_door(file, flood[i], flood[j]) }
    }
}

pub spec fn rank(flood: [Cell], cell: Cell) -> Int { flood.find(cell) else flood.size }

pub spec fn parent(file: [u8], flood: [Cell], cell: Cell) -> Cell {
  opaque

  if flood.find_where(other => has_door(file, other, cell)) is some(i) { flood[i] } else { cell }
}

pub spec fn is_child(file: [u8], flood: [Cell], child: Cell, of: Cell) -> Bool {
  rank(flood, of) < rank(flood, child) and parent(file, flood, child) == of
}

pub spec fn is_branch(file: [u8], flood: [Cell], from: Cell, to: Cell) -> Bool {
  is_child(file, flood, from, to) or is_child(file, flood, to, from)
}

// Every door is between a cell and its parent.
pub spec fn uses_every_door(file: [u8], flood: [Cell]) -> Bool {
  every from: Cell {
    every to: Cell {
      if has_door(file, from, to) { is_branch(file, flood, from, to) }
    }
  }
}

pub proof fn has_parent(file: [u8], flood: [Cell], cell: Cell) {
  require covers(file, flood), is_inside(file, cell), rank(flood, cell) > 0

  spec above = parent(file, flood, cell)
  claim has_door(file, above, cell) and has_door(file, cell, above)
  claim rank(flood, above) < rank(flood, cell)
}

// A way that goes by branches alone, and has no cell that's later than both of its ends.
spec fn is_branch_way(file: [u8], flood: [Cell], way: [Cell], from: Cell, to: Cell) -> Bool {
  is_way(file, way, from, to)
    and (every i in 1..way.size { is_branch(file, flood, way[i - 1], way[i]) })
    and every cell in way { rank(flood, cell) <= max(rank(flood, from), rank(flood, to)) }
}

// The later of the two ends steps to its parent, until they meet.
spec fn way_between(file: [u8], flood: [Cell], from: Cell, to: Cell) -> [Cell] {
  decreases rank(flood, from) + rank(flood, to)

  (above_from, above_to) = (parent(file, flood, from), parent(file, flood, to))
  if rank(flood, from) > rank(flood, to) and rank(flood, above_from) < rank(flood, from) {
    [from] + way_between(file, flood, above_from, to)
  } else if rank(flood, to) > rank(flood, from) and rank(flood, above_to) < rank(flood, to) {
    way_between(file, flood, from, above_to) + [to]
  } else {
    [from]
  }
}

proof fn there_is_a_way(file: [u8], flood: [Cell], from: Cell, to: Cell) {
  require covers(file, flood), is_inside(file, from), is_inside(file, to)
  decreases rank(flood, from) + rank(flood, to)
  claim is_branch_way(file, flood, way_between(file, flood, from, to), from, to)

  if rank(flood, from) > rank(flood, to) {
    has_parent(file, flood, from)
    spec above = parent(file, flood, from)
    there_is_a_way(file, flood, above, to)
  } else if rank(flood, to) > rank(flood, from) {
    spec above = parent(file, flood, to)
    there_is_a_way(file, flood, from, above)
  }
}

// A way that steps to a child can't turn back, so it keeps going to later cells.
proof fn keeps_descending(file: [u8], flood: [Cell], way: [Cell], last: Int) {
  require 1 <= last < way.size, has_no_repeats(way), is_child(file, flood, way[1], way[0])
  require every i in 1..way.size { is_branch(file, flood, way[i - 1], way[i]) }
  decreases last
  claim is_child(file, flood, way[last], way[last - 1])
  claim rank(flood, way[0]) < rank(flood, way[last])

  if last > 1 { keeps_descending(file, flood, way, last - 1) }
}

// Likewise, a way that arrives from a child has come from later cells all along.
proof fn was_climbing(file: [u8], flood: [Cell], way: [Cell], first: Int) {
  require 0 <= first < way.size - 1, has_no_repeats(way)
  require is_child(file, flood, way[way.size - 2], way[way.size - 1])
  require every i in 1..way.size { is_branch(file, flood, way[i - 1], way[i]) }
  decreases way.size - first
  claim is_child(file, flood, way[first], way[first + 1])
  claim rank(flood, way[way.size - 1]) < rank(flood, way[first])

  if first < way.size - 2 { was_climbing(file, flood, way, first + 1) }
}

proof fn is_the_only_way(file: [u8], flood: [Cell], way: [Cell], from: Cell, to: Cell) {
  require uses_every_door(file, flood), is_way(file, way, from, to)
  require way.size == 1 or rank(flood, from) != rank(flood, to)
  require every a: Cell {
    every b: Cell {
      if is_inside(file, a) and rank(flood, a) == rank(flood, b) { a == b }
    }
  }

  decreases way.size
  claim way == way_between(file, flood, from, to)

  spec last = way.size - 1
  if last > 0 {
    prove every i in 1..way.size { is_branch(file, flood, way[i - 1], way[i]) }
    if rank(flood, from) > rank(flood, to) {
      // The first step is to the parent, since one to a child could never get to an earlier cell.
      if is_child(file, flood, way[1], way[0]) { keeps_descending(file, flood, way, last) }
      is_the_only_way(file, flood, way[1..], way[1], to)
    } else {
      // Likewise, the last step is from the parent.
      if is_child(file, flood, way[last - 1], way[last]) { was_climbing(file, flood, way, 0) }
      is_the_only_way(file, flood, way[..last], from, way[last - 1])
    }
  }
}

proof fn gives_one_way(file: [u8], flood: [Cell], from: Cell, to: Cell) {
  require covers(file, flood), uses_every_door(file, flood)
  require is_inside(file, from), is_inside(file, to)
  claim format.has_one_way(file, from, to)

  spec way = Cells { list: way_between(file, flood, from, to) }
  there_is_a_way(file, flood, from, to)

  prove every other: Cells {
    if is_way(file, other.list, from, to) { other.list == way.list }
  } by {
    is_the_only_way(file, flood, other.list, from, to)
  }
}

// A door that isn't a branch is a second way between its two cells.
proof fn gives_two_ways(file: [u8], flood: [Cell], from: Cell, to: Cell) {
  require covers(file, flood), has_door(file, from, to), not is_branch(file, flood, from, to)
  claim not format.has_one_way(file, from, to)

  spec by_branches = Cells { list: way_between(file, flood, from, to) }
  spec direct = Cells { list: [from, to] }
  there_is_a_way(file, flood, from, to)
  prove is_way(file, by_branches.list, from, to) and is_way(file, direct.list, from, to)
}

pub proof fn decides(file: [u8], flood: [Cell]) {
  require format.has_good_size(file), covers(file, flood)
  claim format.is_maze(file) == uses_every_door(file, flood)

  if uses_every_door(file, flood) {
    prove every from: Cell {
      every to: Cell {
        if is_inside(file, from) and is_inside(file, to) { format.has_one_way(file, from, to) }
      }
    } by {
      gives_one_way(file, flood, from, to)
    }
  } else if format.is_maze(file) {
    prove every from: Cell {
      every to: Cell {
        if has_door(file, from, to) { is_branch(file, flood, from, to) }
      }
    } by {
      if not is_branch(file, flood, from, to) { gives_two_ways(file, flood, from, to) }
    }
  }
}
