// Finds the reasons that no file can meet a sketch, where they can be seen without a search.
import ./board { Board, Passages, Spot }
import ./domains { Domains }
import ./jingle_rules { JingleRules }
import ./route_rules { RouteRules }
import ./shape { Shape, header_size }
import /src/sketch { Bar, Sketch }

// Bars are counted from 0.
pub type Obstacle =
  | has_loop(Spot)
  | cut_off(Spot)
  | avoids_entrance
  | avoids_exit
  | bad_music(first: Size, last: Size)
  | route_misses(Spot)
  | route_enters(Spot)
  | route_too_long(steps: Int, most: Int)
  | no_jingle
  | tune_misfits

Obstacle is Shown {
  fn text(self) -> Text {
    match self {
      :has_loop(spot) => "its doors form a loop through column {spot.column()}, row {spot.row()}"
      :cut_off(spot) => "its walls cut off column {spot.column()}, row {spot.row()}"
      :avoids_entrance => "it keeps the route off the entrance"
      :avoids_exit => "it keeps the route off the exit"
      :bad_music(first, last) if first == last => "bar {last + 1} breaks a rule of the music"
      :bad_music(first, last) =>
        "it breaks a rule of the music from bar {first + 1} to bar {last + 1}"
      :route_misses(spot) =>
        "its grid's only route misses the o at column {spot.column()}, row {spot.row()}"
      :route_enters(spot) =>
        "its grid's only route goes through the . at column {spot.column()}, row {spot.row()}"
      :route_too_long(steps, most) =>
        "its grid's only route has {steps} steps, and the file has room for {most}"
      :no_jingle => "no jingle fits the bytes that spell its grid's maze and route"
      :tune_misfits => "its tune doesn't fit the bytes that spell its maze and route"
    }
  }
}

// A sketch that passes has a file if it gives every wall and door. Any other may still have none.
pub fn check(sketch: Sketch) fails Obstacle {
  if sketch.has_marks() { check_grid(sketch) }
  if sketch.has_tune() { check_music(sketch) }
  if sketch.has_whole_maze() { check_whole_maze(sketch) }
}

fn check_grid(sketch: Sketch) fails Obstacle {
  // The doors are opened one by one, and one between two cells that are already joined is in a
  // loop.
  var doors = Passages {}, unwalled = Passages {}, cells = Board {}
  for row in 0..sketch.height {
    for column in 0..sketch.width {
      (spot, square) = (Spot.at(column, row), sketch.squares[row][column])
      cells.add(spot)
      if square.door_right == true {
        if doors.reach(spot).has(Spot.at(column + 1, row)) { fail :has_loop(spot) }
        doors.right.add(spot)
      }

      // No door has been opened yet to the cell below.
      if square.door_below == true { doors.down.add(spot) }
      if column + 1 < sketch.width and square.door_right != false { unwalled.right.add(spot) }
      if row + 1 < sketch.height and square.door_below != false { unwalled.down.add(spot) }
    }
  }

  cells.remove_all(unwalled.reach(Spot.at(0, 0)))
  if cells.spots().first() is some(spot) { fail :cut_off(spot) }

  if sketch.squares[0][0].on_route == false { fail :avoids_entrance }
  if sketch.squares[sketch.height - 1][sketch.width - 1].on_route == false { fail :avoids_exit }
}

// A rule may tie several bars, so this blames the shortest run that ends where the trouble first
// shows.
fn check_music(sketch: Sketch) fails Obstacle {
  for last in 0..sketch.bars.size {
    if not breaks_music(sketch, 0, last) { continue }
    var first = last
    while not breaks_music(sketch, first, last) { first -= 1 }
    fail :bad_music(first, last)
  }
}

// Whether the jingle's rules leave no room for this run of the sketch's bars, whatever the others.
fn breaks_music(sketch: Sketch, first: Size, last: Size) -> Bool {
  rules = JingleRules.new(Shape { width: sketch.width, height: sketch.height }.file_size())
  bars = List.filled(first, Bar {}) + sketch.bars[first..last + 1]
  var domains = Domains.new()
  {
    jingle_rules.narrow_to(bars, edit domains)
    rules.narrow_all(edit domains)
  } catch _ {
    return true
  }

  false
}

// A whole maze has only one route, and the two settle all that their readers look at. So there's a
// file just if the route fits, and then a jingle does. The header has room for any key.
fn check_whole_maze(sketch: Sketch) fails Obstacle {
  route = only_route(sketch)
  for row in 0..sketch.height {
    for column in 0..sketch.width {
      (spot, on_route) = (Spot.at(column, row), sketch.squares[row][column].on_route)
      if on_route == true and not route.has(spot) { fail :route_misses(spot) }
      if on_route == false and route.has(spot) { fail :route_enters(spot) }
    }
  }

  shape = Shape { width: sketch.width, height: sketch.height }
  most_waypoints = (shape.file_size() - header_size) / 2
  if route.size > most_waypoints { fail :route_too_long(route.size - 1, most_waypoints - 1) }

  if leaves_jingle(sketch, route, sketch.bars) { return }
  fail if leaves_jingle(sketch, route, []) { :tune_misfits } else { :no_jingle }
}

// Returns the cells from the entrance to the exit. The sketch's doors have to make a maze.
fn only_route(sketch: Sketch) -> List<Spot> {
  var doors = Passages {}
  for row in 0..sketch.height {
    for column in 0..sketch.width {
      (spot, square) = (Spot.at(column, row), sketch.squares[row][column])
      if square.door_right == true { doors.right.add(spot) }
      if square.door_below == true { doors.down.add(spot) }
    }
  }

  // It walks on to a new cell wherever it can, and backs out of each dead end.
  var route: List<Spot> = [Spot.at(0, 0)], seen = Board {}
  loop {
    tip = route.last() else panic("a maze has a way to its exit")
    if tip == Spot.at(sketch.width - 1, sketch.height - 1) { return route }
    seen.add(tip)
    ways = doors.ways_from(tip, avoiding: seen)
    if ways == 0 { route.pop() } else { route.push(tip.step(ways.trailing_zeros())) }
  }
}

// Whether bytes that spell the sketch's maze and this route can spell a jingle with these bars too.
fn leaves_jingle(sketch: Sketch, route: [Spot], bars: [Bar]) -> Bool {
  shape = Shape { width: sketch.width, height: sketch.height }
  rules = RouteRules.new(shape)
  var domains = Domains.new()
  {
    shape.narrow_boundaries(sketch, edit domains)
    for waypoint, spot in route { rules.write_spot(edit domains, waypoint, spot) }
    jingle_rules.narrow_to(bars, edit domains)
  } catch _ {
    return false
  }

  JingleRules.new(shape.file_size()).has_jingle(domains)
}
