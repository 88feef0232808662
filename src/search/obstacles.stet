// Finds the reasons that no file can meet a sketch, where they can be seen without a search.
import ./board { Board, Passages, Spot, entrance, rightward }
import ./domains { Domains }
import ./jingle_rules { JingleRules }
import ./route_rules { RouteRules }
import ./shape { Shape, header_size }
import /src/sketch { Bar, Sketch }
import ./sketched_grid { SketchedGrid }

// Bars are counted from 0.
pub type Obstacle =
  | has_loop(Spot)
  | cut_off(Spot)
  | avoids_entrance
  | avoids_exit
  | bad_music(first: Size, last: Size)
  | route_misses(Spot)
  | route_enters(Spot)
  | route_too_long(steps: Int, most: Int)
  | no_jingle
  | tune_misfits

Obstacle is Shown {
  fn text(self) -> Text {
    match self {
      :has_loop(spot) => "its doors form a loop through column {spot.column()}, row {spot.row()}"
      :cut_off(spot) => "its walls cut off column {spot.column()}, row {spot.row()}"
      :avoids_entrance => "it keeps the route off the entrance"
      :avoids_exit => "it keeps the route off the exit"
      :bad_music(first, last) if first == last => "bar {last + 1} breaks a rule of the music"
      :bad_music(first, last) =>
        "it breaks a rule of the music from bar {first + 1} to bar {last + 1}"
      :route_misses(spot) =>
        "its grid's only route misses the o at column {spot.column()}, row {spot.row()}"
      :route_enters(spot) =>
        "its grid's only route goes through the . at column {spot.column()}, row {spot.row()}"
      :route_too_long(steps, most) =>
        "its grid's only route has {steps} steps, and the file has room for {most}"
      :no_jingle => "no jingle fits the bytes that spell its grid's maze and route"
      :tune_misfits => "its tune doesn't fit the bytes that spell its maze and route"
    }
  }
}

// A sketch that passes has a file if it gives every wall and door. Any other may still have none.
pub fn check(sketch: Sketch) fails Obstacle {
  if not sketch.has_marks() { return check_music(sketch) }

  grid = SketchedGrid.new(sketch)
  check_loops(grid)
  check_reach(grid)
  check_ends(grid)
  check_music(sketch)
  if sketch.has_whole_maze() { check_whole_maze(sketch, grid) }
}

// Doors that lead down make no loop by themselves. The others are opened one by one, in reading
// order, and one between two cells that are already joined closes a loop.
fn check_loops(grid: SketchedGrid) fails Obstacle {
  var opened = Passages { down: grid.doors.down }
  for spot in grid.doors.right.spots() {
    if opened.reach(spot).has(spot.step(rightward)) { fail :has_loop(spot) }
    opened.right.add(spot)
  }
}

// Every cell has to be in reach if all the free boundaries become doors.
fn check_reach(grid: SketchedGrid) fails Obstacle {
  var unwalled = copy grid.doors, unreached = copy grid.cells
  unwalled.right.add_all(grid.free.right)
  unwalled.down.add_all(grid.free.down)
  unreached.remove_all(unwalled.reach(entrance))
  if unreached.spots().first() is some(spot) { fail :cut_off(spot) }
}

fn check_ends(grid: SketchedGrid) fails Obstacle {
  if grid.avoided.has(entrance) { fail :avoids_entrance }
  if grid.avoided.has(grid.exit) { fail :avoids_exit }
}

// A rule may tie several bars, so this blames the shortest run that ends where the trouble first
// shows.
fn check_music(sketch: Sketch) fails Obstacle {
  if not sketch.has_tune() { return }
  for last in 0..sketch.bars.size {
    if not breaks_music(sketch, 0, last) { continue }
    var first = last
    while not breaks_music(sketch, first, last) { first -= 1 }
    fail :bad_music(first, last)
  }
}

// Whether the jingle's rules leave no room for this run of the sketch's bars, whatever the others.
fn breaks_music(sketch: Sketch, first: Size, last: Size) -> Bool {
  rules = JingleRules.new(Shape.of(sketch).file_size())
  bars = List.filled(first, Bar {}) + sketch.bars[first..last + 1]
  var domains = Domains.new()
  {
    jingle_rules.narrow_to(bars, edit domains)
    rules.narrow_all(edit domains)
  } catch _ {
    return true
  }

  false
}

// A whole maze has only one route, and the two settle all that their readers look at. So there's a
// file just if the route fits, and then a jingle does. The header has room for any key.
fn check_whole_maze(sketch: Sketch, grid: SketchedGrid) fails Obstacle {
  route = only_route(grid)
  for spot in grid.cells.spots() {
    if grid.required.has(spot) and not route.has(spot) { fail :route_misses(spot) }
    if grid.avoided.has(spot) and route.has(spot) { fail :route_enters(spot) }
  }

  shape = Shape.of(sketch)
  most_waypoints = (shape.file_size() - header_size) / 2
  if route.size > most_waypoints { fail :route_too_long(route.size - 1, most_waypoints - 1) }

  if leaves_jingle(sketch, route, sketch.bars) { return }
  fail if leaves_jingle(sketch, route, []) { :tune_misfits } else { :no_jingle }
}

// Returns the cells from the entrance to the exit. The grid's doors have to make a maze.
fn only_route(grid: SketchedGrid) -> List<Spot> {
  // It walks on to a new cell wherever it can, and backs out of each dead end.
  var route: List<Spot> = [entrance], seen = Board {}
  loop {
    tip = route.last() else panic("a maze has a way to its exit")
    if tip == grid.exit { return route }
    seen.add(tip)
    ways = grid.doors.ways_from(tip, avoiding: seen)
    if ways == 0 { route.pop() } else { route.push(tip.step(ways.trailing_zeros())) }
  }
}

// Whether bytes that spell the sketch's maze and this route can spell a jingle with these bars too.
fn leaves_jingle(sketch: Sketch, route: [Spot], bars: [Bar]) -> Bool {
  shape = Shape.of(sketch)
  rules = RouteRules.new(shape)
  var domains = Domains.new()
  {
    shape.narrow_boundaries(sketch, edit domains)
    for waypoint, spot in route { rules.write_spot(edit domains, waypoint, spot) }
    jingle_rules.narrow_to(bars, edit domains)
  } catch _ {
    return false
  }

  JingleRules.new(shape.file_size()).has_jingle(domains)
}
