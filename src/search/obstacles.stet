// Finds the reasons that no file can meet a sketch, where they can be seen without a search.
import ./board { Board, Passages, Spot }
import ./domains { Domains }
import ./jingle_rules { JingleRules }
import ./shape { Shape }
import /src/sketch { Bar, Sketch }

// Bars are counted from 0.
pub type Obstacle =
  | has_loop(Spot)
  | cut_off(Spot)
  | avoids_entrance
  | avoids_exit
  | bad_music(first: Size, last: Size)

Obstacle is Shown {
  fn text(self) -> Text {
    match self {
      :has_loop(spot) => "its doors form a loop through column {spot.column()}, row {spot.row()}"
      :cut_off(spot) => "its walls cut off column {spot.column()}, row {spot.row()}"
      :avoids_entrance => "it keeps the route off the entrance"
      :avoids_exit => "it keeps the route off the exit"
      :bad_music(first, last) if first == last => "bar {last + 1} breaks a rule of the music"
      :bad_music(first, last) =>
        "it breaks a rule of the music from bar {first + 1} to bar {last + 1}"
    }
  }
}

// A sketch that passes may still have no file.
pub fn check(sketch: Sketch) fails Obstacle {
  if sketch.has_marks() { check_grid(sketch) }
  if sketch.has_tune() { check_music(sketch) }
}

fn check_grid(sketch: Sketch) fails Obstacle {
  // The doors are opened one by one, and one between two cells that are already joined is in a
  // loop.
  var doors = Passages {}, unwalled = Passages {}, cells = Board {}
  for row in 0..sketch.height {
    for column in 0..sketch.width {
      (spot, square) = (Spot.at(column, row), sketch.squares[row][column])
      cells.add(spot)
      if square.door_right == true {
        if doors.reach(spot).has(Spot.at(column + 1, row)) { fail :has_loop(spot) }
        doors.right.add(spot)
      }

      // No door has been opened yet to the cell below.
      if square.door_below == true { doors.down.add(spot) }
      if column + 1 < sketch.width and square.door_right != false { unwalled.right.add(spot) }
      if row + 1 < sketch.height and square.door_below != false { unwalled.down.add(spot) }
    }
  }

  cells.remove_all(unwalled.reach(Spot.at(0, 0)))
  if cells.spots().first() is some(spot) { fail :cut_off(spot) }

  if sketch.squares[0][0].on_route == false { fail :avoids_entrance }
  if sketch.squares[sketch.height - 1][sketch.width - 1].on_route == false { fail :avoids_exit }
}

// A rule may tie several bars, so this blames the shortest run that ends where the trouble first
// shows.
fn check_music(sketch: Sketch) fails Obstacle {
  for last in 0..sketch.bars.size {
    if not breaks_music(sketch, 0, last) { continue }
    var first = last
    while not breaks_music(sketch, first, last) { first -= 1 }
    fail :bad_music(first, last)
  }
}

// Whether the jingle's rules leave no room for this run of the sketch's bars, whatever the others.
fn breaks_music(sketch: Sketch, first: Size, last: Size) -> Bool {
  rules = JingleRules.new(Shape { width: sketch.width, height: sketch.height }.file_size())
  bars = List.filled(first, Bar {}) + sketch.bars[first..last + 1]
  var domains = Domains.new()
  {
    jingle_rules.narrow_to(bars, edit domains)
    rules.narrow_all(edit domains)
  } catch _ {
    return true
  }

  false
}
