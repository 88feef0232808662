// The plain search, which the tests compare the fast one with. It lists every value of each byte,
// and works each rule out anew after every choice. This folder shares no code with the one above.
import random { Rng }
import ./byte_set { ByteSet }
import ./domains { Contradiction, Domains, Mark }
import ./drafts { Draft }
import ./jingle_rules
import ./maze_rules { MazeRules }
import ./remainders { Network }
import ./route_rules { RouteRules }
import ./shape { Shape, doors, walls }
import /src/sketch { Sketch, Square }
import ./false_paths

// An early choice can doom an attempt without showing it. So after this many contradictions, the
// search undoes everything and starts afresh.
const patience = 100

pub data Effort { choices: Size = 0, contradictions: Size = 0, attempts: Size = 0 }
pub data Found { file: List<u8>, effort: Effort }
pub data OutOfBudget { effort: Effort }

// A choice settles what a byte means to one format, which leaves the most room for the others.
// A door is a parity too, for which the search tries a door first.
type Aspect = digit | parity | door | remainder
data Question { at: Size, aspect: Aspect }

// If a choice leads nowhere, its byte has to have one of the values that weren't chosen.
data Choice { mark: Mark, question: Size, chosen: ByteSet }

type Search {
  sketch: Sketch,
  shape: Shape,
  domains: Domains,
  maze: MazeRules,
  route: RouteRules,
  jingle: Network,
  rng: Rng,
  budget: Size,
  effort: Effort = Effort {},
}

// The budget is the most choices that it may make. The same arguments always give the same answer.
pub fn find(sketch: Sketch, seed: u64, budget: Size, tempo: Int?) -> Found fails OutOfBudget {
  var search = Search.new(sketch, seed, budget)
  while not search.attempt() { search.domains.undo(0) }

  // The values that are left for a byte differ only in what no rule cares about, such as the tempo.
  var file = List<u8>()
  for at in 0..search.shape.file_size() { file.push(search.any_value(at)) }
  if sketch.key is some(key) {
    search.domains.narrow(0, byte_set.matching(value => value % 7 == key)) catch _ {
      panic("every digit goes with every key")
    }

    file[0] = search.any_value(0)
  }

  if tempo is some(wanted) {
    search.domains.narrow(1, byte_set.matching(value => 120 + value / 4 == wanted)) catch _ {
      panic("the height rules out that tempo")
    }

    file[1] = search.any_value(1)
  }

  Found { file, effort: search.effort }
}

fn Search.new(sketch: Sketch, seed: u64, budget: Size) -> Search {
  shape = Shape { width: sketch.width, height: sketch.height }
  Search {
    sketch,
    shape,
    domains: Domains.new(shape.file_size()),
    maze: MazeRules.new(shape),
    route: RouteRules.new(shape, 0),
    jingle: jingle_rules.network(shape.file_size()),
    rng: random.new(seed),
    budget,
  }
}

// Returns whether it answered every question.
fn Search.attempt(edit self) -> Bool {
  @spend_choice()  // The route's length is the first choice.
  @effort.attempts += 1
  var steps = @route_length(@rng.between(@least_percent(), 50))
  if @has_marks() { steps = @follow_draft(steps) else return false }
  @route = RouteRules.new(@shape, steps, drafts.cells_marked(@sketch, false))
  @start() catch _ { return false }

  // The route goes first, since it's the hardest to fit in among the others' choices.
  @answer(route_questions(@shape, steps)) and @answer(@remaining_questions())
}

// Makes a choice for each question in turn, and backtracks as far as the first of them.
fn Search.answer(edit self, questions: [Question]) -> Bool {
  var choices = List<Choice>(), next: Size = 0
  last_contradiction = @effort.contradictions + patience
  while next < questions.size {
    chosen = @propose(questions[next]) else {
      next += 1
      continue
    }

    @spend_choice()
    choices.push(Choice { mark: @domains.mark(), question: next, chosen })
    var allowed = chosen
    while not @assume(questions[next].at, allowed) {
      @effort.contradictions += 1
      if @effort.contradictions == last_contradiction { return false }
      choice = choices.pop() else return false
      @domains.undo(choice.mark)
      next = choice.question
      allowed = choice.chosen.complement()
    }
  }

  true
}

fn Search.spend_choice(edit self) {
  if @effort.choices >= @budget { fail OutOfBudget { effort: @effort } }
  @effort.choices += 1
}

// A route that visits 35 to 50 percent of the cells winds, and still leaves room for false paths.
// Every step away from the exit has to be made up by one toward it, so detours come in pairs.
fn Search.route_length(self, percent: Int) -> Size {
  var steps = @shape.width + @shape.height - 2
  while steps + 2 <= @shape.cell_count() * percent / 100 { steps += 2 }
  steps
}

fn Search.least_percent(self) -> Int {
  has_tune = @sketch.bars.any(bar => bar.chord is not none or bar.lead.any(n => n is not none))
  if not (has_tune or @has_marks()) or @effort.choices < 30_000 { return 35 }
  max(35 - (@effort.choices - 30_000) / 500, 0)
}

fn Search.has_marks(self) -> Bool { @sketch.squares != [[Square {}; 16]; 16] }

// Returns the length of a draft that's good enough, and holds its waypoints in sketched places.
fn Search.follow_draft(edit self, wanted_steps: Size) -> Size? {
  var draft = Draft.new(@sketch, wanted_steps)
  while not draft.has_arrived() {
    if 2 * draft.path.size > @shape.cell_count() { return none }
    @spend_choice()
    if not draft.advance(edit @rng) { return none }
  }

  steps = draft.path.size - 1
  if steps < @route_length(@least_percent()) and not draft.is_forced { return none }
  for waypoint, cell in draft.path {
    if draft.is_sketched(cell) {
      @route.hold(edit @domains, waypoint, cell) catch _ { return none }
    }
  }

  steps
}

fn route_questions(shape: Shape, steps: Size) -> List<Question> {
  var questions = List<Question>()
  for waypoint in 0..=steps {
    at = route_rules.column_byte(shape, waypoint)
    questions.extend([Question { at, aspect: :digit }, Question { at: at - 1, aspect: :digit }])
  }

  questions
}

// The end of the file has the least room, as the route is written there, so it's settled first.
fn Search.remaining_questions(edit self) -> List<Question> {
  wishes = false_paths.plan(@shape, @route.cells(@domains), @domains, edit @rng)
  var questions = wishes.map(at => Question { at, aspect: :door })
  for at in reverse shape.header_size..@shape.file_size() {
    questions.extend([Question { at, aspect: :remainder }, Question { at, aspect: :parity }])
  }

  questions
}

// Returns the values that give one answer to the question, or none if it has only one answer left.
// An answer is as likely as the share of the byte's values that it keeps.
fn Search.propose(edit self, question: Question) -> ByteSet? {
  value = @any_value(question.at)
  alike = match question.aspect {
    :digit => byte_set.with_digits(byte_set.only(value).digits())
    :parity => if doors.has(value) { doors } else { walls }
    :door => if @domains.sets[question.at].overlaps(doors) { doors } else { walls }
    :remainder => @jingle.alike(question.at, value)
  }

  if @domains.sets[question.at].overlaps(alike.complement()) { alike } else { none }
}

fn Search.any_value(edit self, at: Size) -> u8 {
  set = @domains.sets[at]
  set.nth(@rng.below(set.size())) else panic("a byte always has a value left")
}

fn Search.start(edit self) {
  @shape.narrow_header(edit @domains)
  @narrow_to_sketch()
  @jingle.narrow_all(edit @domains)
  @settle(@domains.mark())
}

fn Search.narrow_to_sketch(edit self) {
  for number, bar in @sketch.bars {
    start = 2 + 33 * number
    if bar.chord is some(chord) {
      @domains.narrow(start, byte_set.matching(value => value % 5 == chord))
    }

    for eighth, note in bar.lead {
      degree = note else continue
      @domains.narrow(start + 1 + 4 * eighth, byte_set.matching(value => value % 9 == degree))
    }
  }

  for row, squares in @sketch.squares {
    for column, square in squares {
      for (at, door) in [
        (@shape.right_of(column, row), square.door_right),
        (@shape.below(column, row), square.door_below),
      ] {
        if door is some(is_door) {
          @domains.narrow(at, if is_door { doors } else { walls })
        }
      }
    }
  }
}

// Narrows a byte, and then all that follows from that. Returns false on a contradiction.
fn Search.assume(edit self, at: Size, allowed: ByteSet) -> Bool {
  mark = @domains.mark()
  {
    @domains.narrow(at, allowed)
    @settle(mark)
  } catch Contradiction(_) {
    return false
  }

  true
}

// Takes the three sets of rules in turn, until none has anything to add to the others' work.
fn Search.settle(edit self, since: Mark) {
  var mark = since
  loop {
    @jingle.narrow_since(edit @domains, mark)
    mark = @domains.mark()
    @route.narrow(edit @domains)
    @maze.narrow(edit @domains)
    if @domains.mark() == mark { return }
  }
}
