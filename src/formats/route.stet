// The route's format, for claims. It's written from FORMATS.md, on the raw bytes, and uses nothing
// of the reader's or the search's.

// Whether the file has a route of this many waypoints.
pub spec fn is_route(file: [u8], count: Int) -> Bool {
  count >= 1
    and 2 + 2 * count <= file.size
    and digit(file, 0) >= 6
    and digit(file, 1) >= 6
    and column(file, count - 1) == digit(file, 0)
    and row(file, count - 1) == digit(file, 1)
    and every i in 0..count { is_good_waypoint(file, i) }
}

pub spec fn is_good_waypoint(file: [u8], i: Int) -> Bool {
  (x, y) = (column(file, i), row(file, i))
  is_in_place = if i == 0 {
    x == 0 and y == 0
  } else {
    (x - column(file, i - 1)).abs() + (y - row(file, i - 1)).abs() == 1
  }

  is_in_place
    and x <= digit(file, 0)
    and y <= digit(file, 1)
    and every earlier in 0..i { column(file, earlier) != x or row(file, earlier) != y }
}

pub spec fn column(file: [u8], waypoint: Int) -> Int { digit(file, file.size - 1 - 2 * waypoint) }

pub spec fn row(file: [u8], waypoint: Int) -> Int { digit(file, file.size - 2 - 2 * waypoint) }

pub spec fn digit(file: [u8], at: Int) -> Int { Int(file.get(at) else 0) % 16 }
