// The lemmas that say which bytes matter to the route reader.
part of route

proof fn notices_change(route: Route, file: [u8], other: [u8], at: Size) {
  require at < file.size <= 1 << 48, other.size == file.size
  require read(file) returns given and given == route
  require route.reads(at, file.size), other[at] % 16 != file[at] % 16
  claim not (read(other) returns again and again == route)
}

proof fn ignores_the_rest(route: Route, file: [u8], other: [u8]) {
  require other.size == file.size <= 1 << 48, read(file) returns given and given == route
  require every at in 0..file.size { not route.reads(at, file.size) or other[at] == file[at] }
  claim read(other) returns again and again == route

  spec count = route.cells.size
  prove every i in 0..count {
    format.column(other, i) == format.column(file, i)
      and format.row(other, i) == format.row(file, i)
  }

  prove every i in 0..count { format.is_good_waypoint(other, i) }
}
