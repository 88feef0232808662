import random { Rng }
import /src/maze
import ./pinning { succeeds_at }
import ./plain/whole_maze as plain
import /src/sketch { hold }
import /src/sketch_text
import /src/sketches { thinned }

const blank = Sketch { width: 7, height: 7 }

fn obstacle_in(sketch: Sketch) -> Obstacle? {
  check(sketch) catch obstacle { return obstacle }
  none
}

test "no part of a file's own sketch is called impossible" (shape: Shape, seed: u64) {
  var part = sketches.forged(shape.width, shape.height, seed), rng = random.new(seed)
  for _ in 0..4 {
    expect check(part) succeeds
    part = sketches.faded(part, edit rng)
    part.bars = thinned(part.bars, 0.6, edit rng)
  }
}

test "a loop of doors is named by one of its cells" {
  var ring = sketches.along_the_edge(7)
  for i in 0..6 {
    expect check(ring) succeeds
    ring.squares[i][0].door_below = true
    ring.squares[6][i].door_right = true
  }

  expect obstacle_in(ring) == :has_loop(Spot.at(5, 6))
}

test "the first cell that's cut off is named" {
  var cornered = blank
  cornered.squares[5][6].door_below = false
  expect check(cornered) succeeds
  cornered.squares[6][5].door_right = false
  expect obstacle_in(cornered) == :cut_off(Spot.at(6, 6))
}

test "the route can be kept off any cell but the entrance and the exit" {
  var sketch = Sketch { width: 8, height: 7 }
  (column, row) = (each(0..8), each(0..7))
  sketch.squares[row][column].on_route = false
  expected: Obstacle? = match (column, row) {
    (0, 0) => :avoids_entrance
    (7, 6) => :avoids_exit
    else => none
  }

  expect obstacle_in(sketch) == expected
}

// Opens the sketch's doors, and then each free boundary that joins two rooms. If any maze meets the
// sketch, this is one.
fn completed(sketch: Sketch) -> List<u8> {
  var boundaries = List<(Bool?, Int, Int)>()
  for row in 0..7 {
    for i in 7 * row..7 * row + 6 {
      boundaries.push((sketch.squares[row][i % 7].door_right, i, i + 1))
    }

    if row == 6 { break }
    for i in 7 * row..7 * row + 7 {
      boundaries.push((sketch.squares[row][i % 7].door_below, i, i + 7))
    }
  }

  var file = concat([[u8(6), 6], List.filled(boundaries.size, u8(1))])
  var rooms = List.filled_by(49, cell => cell)
  turns: [Bool?; 2] = [true, none]
  for turn in turns {
    for i, (door, a, b) in boundaries {
      if door != turn or (door is none and rooms[a] == rooms[b]) { continue }
      file[2 + i] = 0
      rooms = rooms.map(room => if room == rooms[a] { rooms[b] } else { room })
    }
  }

  file
}

test "a loop or a cut-off cell is found just if no maze has the doors and walls" (seed: u64) {
  var rng = random.new(seed)
  var sketch = sketches.random_maze(7, edit rng)
  if rng.chance(0.7) { sketch = sketches.faded(sketch, edit rng) }
  for _ in 0..30 {
    edit square = sketch.squares[rng.below(6)][rng.below(6)]
    if rng.chance(0.5) {
      square.door_right = rng.chance(0.5)
    } else {
      square.door_below = rng.chance(0.5)
    }

    match obstacle_in(sketch) {
      none => expect maze.read(completed(sketch)) succeeds
      some(:cut_off(_)) => expect maze.read(completed(sketch)) fails :cut_off(_)
      some(:has_loop(_)) => expect maze.read(completed(sketch)) fails :has_loop | :cut_off(_)
      some(:avoids_entrance | :avoids_exit | :bad_music(_, _) | :tune_misfits) =>
        panic("the route's marks are a maze's own, and there's no tune")
      else =>
        expect sketch.has_whole_maze() and succeeds_at(() => { _ = maze.read(completed(sketch)) })
    }
  }
}

// The bars are set apart by commas, and are for a file that has seven.
fn complaint_about(bars: Str) -> Text {
  text = bars.split(',').map(bar => "bar {bar}{" ?".repeat(9 - bar.words().count())}\n").join("")
  if obstacle_in(sketch_text.read(text, 12, 12)) is some(obstacle) { "{obstacle}" } else { "" }
}

test complaint_about {
  "I 1 2 3 - 5 7 8 -, V" => ""
  "V"                    => "bar 1 breaks a rule of the music"
  "? 2"                  => "bar 1 breaks a rule of the music"
  "I -"                  => "bar 1 breaks a rule of the music"
  "I 1 ? 1"              => "bar 1 breaks a rule of the music"
  "I 1 4"                => "bar 1 breaks a rule of the music"
  "I, V 6, ii -"         => "bar 2 breaks a rule of the music"
  "?, ?, ?, ?, ?, ?, I"  => "bar 7 breaks a rule of the music"
  "?, ii, I"             => "it breaks a rule of the music from bar 2 to bar 3"
  "I ? ? ? ? ? ? 8, ? 2" => "it breaks a rule of the music from bar 1 to bar 2"
  "I ? -, ?, ? ? 3"      => "it breaks a rule of the music from bar 1 to bar 3"
}

// The rules of FORMATS.md for the chords and the lead, of a tune that leaves nothing open.
fn is_good_tune(bars: [Bar]) -> Bool {
  chords = bars.map(bar => bar.chord else never)
  lead = bars.flat_map(bar => bar.lead.map(note => Int(note else never))) + [7]
  if chords.first() != 0 or chords.last() != 3 { return false }
  for i in 1..chords.size {
    if not ["1234", "3", "013", "04", "12"][chords[i - 1]].contains("{chords[i]}") { return false }
  }

  for i in 0..lead.size - 1 by 2 {
    (beat, off_beat, next) = (lead[i], lead[i + 1], lead[i + 2])
    if not ["0247", "135", "3507", "461", "5027"][chords[i / 8]].contains("{beat}") { return false }
    if not (1 <= (beat - next).abs() <= 4) { return false }
    if off_beat != hold and ((off_beat - beat).abs() > 2 or (off_beat - next).abs() > 1) {
      return false
    }

    if i >= 16 and (off_beat == hold) != (lead[i - 15] == hold) { return false }
  }

  true
}

test "a changed chord or note is refused just if it breaks a rule" (shape: Shape, seed: u64) {
  var sketch = sketches.forged(shape.width, shape.height, seed), rng = random.new(seed)
  for _ in 0..20 {
    var changed = copy sketch
    number = rng.below(sketch.bars.size)
    edit bar = changed.bars[number]
    if rng.chance(0.1) { bar.chord = rng.below(5) } else { bar.lead[rng.below(8)] = rng.below(9) }

    if is_good_tune(changed.bars) {
      // A good tune is refused only beside a maze that leaves no file for it.
      expect check(Sketch { ..changed, squares: blank.squares }) succeeds
      if obstacle_in(changed) is some(obstacle) {
        expect obstacle == :tune_misfits and plain.file_for(changed) is none
      }

      sketch = changed
    } else {
      expect obstacle_in(changed) is some(:bad_music(first, last)) and first <= number <= last
    }
  }
}

// Expects a sketch that gives a whole maze to be refused just if no file meets it, and for the part
// that's to blame. Where there's a file, the readers confirm it.
fn expect_judged_exactly(sketch: Sketch) {
  if plain.file_for(sketch) is some(file) {
    sketches.expect_met(sketch, file)
    expect obstacle_in(sketch) is none
    return
  }

  obstacle = obstacle_in(sketch)
  expect obstacle is not none
  if obstacle is some(reason) and reason is not :bad_music(_, _) | :avoids_entrance | :avoids_exit {
    is_grid_alone = plain.file_for(Sketch { ..sketch, bars: [] }) is none
    expect "{reason}".contains("grid") == is_grid_alone
    expect "{reason}".contains("tune") == not is_grid_alone
  }
}

test "a kept maze with another tune is refused just if it has no file" (shape: Shape, seed: u64) {
  set_time_limit(120s)
  var rng = random.new(seed)
  kept = Sketch { ..sketches.forged(shape.width, shape.height, seed), key: none }
  other = sketches.forged(shape.width, shape.height, seed ^ 1)
  expect_judged_exactly(kept)
  expect_judged_exactly(Sketch { ..kept, bars: thinned(other.bars, rng.float() / 3, edit rng) })
}

test "a freely drawn maze is refused just if it has no file, whatever its cells say" (seed: u64) {
  set_time_limit(120s)
  var rng = random.new(seed)
  for side in [7, 7, 8, 9] {
    var sketch = sketches.random_maze(side, edit rng)
    if rng.chance(0.5) {
      sketch.bars = thinned(sketches.forged(side, side, seed).bars, rng.float() / 3, edit rng)
    }

    expect_judged_exactly(sketch)

    for edit row in sketch.squares {
      for edit square in row {
        if rng.chance(0.9) { square.on_route = none }
      }
    }

    sketch.squares[rng.below(side)][rng.below(side)].on_route = rng.chance(0.5)
    expect_judged_exactly(sketch)
  }
}

test "the cell that's at odds with a whole maze's route is named" {
  var sketch = sketches.forged(8, 7, seed: 3)
  (column, row) = (each(0..8), each(0..7))
  was_on_route = sketch.squares[row][column].on_route == true
  sketch.squares[row][column].on_route = not was_on_route
  expected: Obstacle = match (column, row) {
    (0, 0) => :avoids_entrance
    (7, 6) => :avoids_exit
    _ if was_on_route => :route_enters(Spot.at(column, row))
    else => :route_misses(Spot.at(column, row))
  }

  expect obstacle_in(sketch) == expected
}

// Has a corridor that winds along each row in turn, and drops into the last row at this column.
fn serpentine(width: Int, column: Int) -> Sketch {
  var sketch = Sketch { width, height: 7 }
  for row in 0..7 {
    turn = if row == 5 { column } else if row % 2 == 0 { width - 1 } else { 0 }
    for x in 0..width {
      if x + 1 < width { sketch.squares[row][x].door_right = true }
      if row < 6 { sketch.squares[row][x].door_below = x == turn }
    }
  }

  sketch
}

test "a route is too long just if it would run into the header" {
  expect obstacle_in(serpentine(7, 3)) == :route_too_long(42, 41)
  expect obstacle_in(serpentine(7, 4)) == :no_jingle
  expect obstacle_in(serpentine(8, 3)) == :route_too_long(49, 47)
  expect obstacle_in(serpentine(8, 4)) == :no_jingle
  expect_judged_exactly(serpentine(each(7, 8), each(3, 4)))
}

test "a maze with one boundary left open is left to the search" {
  var sketch = serpentine(7, 0)
  expect check(sketch) fails :route_too_long(48, 41)
  if each(true, false) {
    sketch.squares[each(0..7)][each(0..6)].door_right = none
  } else {
    sketch.squares[each(0..6)][each(0..7)].door_below = none
  }

  expect check(sketch) succeeds
}
