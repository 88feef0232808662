// The search: it makes a choice, narrows every byte under all three sets of rules, and backtracks
// on a contradiction.
import random { Rng }
import ./byte_set { Faces }
import ./domains { Contradiction, Domains, Mark }
import ./jingle_rules { JingleRules }
import ./maze_rules { MazeRules }
import ./route_rules { RouteRules, Steps }
import ./shape { Shape, doors, walls }
import ./trails

// An early choice can doom an attempt without showing it. So after this many contradictions, the
// search undoes everything and starts afresh.
const patience = 100

pub data Effort { choices: Size = 0, contradictions: Size = 0, attempts: Size = 0 }
pub data Found { file: List<u8>, effort: Effort }
pub data OutOfBudget { effort: Effort }

// A choice settles what a byte means to one format, which leaves the most room for the others.
// A door is a parity too, for which the search tries a door first.
type Aspect = digit | parity | door | remainder
data Question { at: Size, aspect: Aspect }

// The values that a byte is narrowed to.
type Answer = faces(Faces) | remainders(u16)

fn Answer.opposite(self) -> Answer {
  match self {
    :faces(faces) => :faces(~faces)
    :remainders(remainders) => :remainders(~remainders)
  }
}

// If a choice leads nowhere, its byte has to have one of the values that weren't chosen.
data Choice { mark: Mark, question: Size, chosen: Answer }

type Search {
  shape: Shape,
  domains: Domains,
  maze: MazeRules,
  route: RouteRules,
  jingle: JingleRules,
  rng: Rng,
  budget: Size,
  effort: Effort = Effort {},
}

// The budget is the most choices that it may make. The same arguments always give the same answer.
pub fn find(shape: Shape, seed: u64, budget: Size) -> Found fails OutOfBudget {
  var search = Search.new(shape, seed, budget)
  while not search.attempt() { search.undo(0) }

  // The values that are left for a byte differ only in what no rule cares about, such as the tempo.
  var file = List<u8>()
  for at in 0..shape.file_size() { file.push(search.any_value(at)) }
  Found { file, effort: search.effort }
}

fn Search.new(shape: Shape, seed: u64, budget: Size) -> Search {
  Search {
    shape,
    domains: Domains.new(),
    maze: MazeRules.new(shape),
    route: RouteRules.new(shape),
    jingle: JingleRules.new(shape.file_size()),
    rng: random.new(seed),
    budget,
  }
}

// Returns whether it answered every question.
fn Search.attempt(edit self) -> Bool {
  @spend_choice()  // The route's length is the first choice.
  @effort.attempts += 1
  steps = @choose_route_length()
  @start(steps) catch _ { return false }

  // The route goes first, since it's the hardest to fit in among the others' choices.
  @answer(route_questions(@shape, steps)) and @answer(@remaining_questions())
}

// Makes a choice for each question in turn, and backtracks as far as the first of them.
fn Search.answer(edit self, questions: [Question]) -> Bool {
  var choices = List<Choice>(), next: Size = 0
  last_contradiction = @effort.contradictions + patience
  while next < questions.size {
    chosen = @propose(questions[next]) else {
      next += 1
      continue
    }

    @spend_choice()
    choices.push(Choice { mark: @domains.mark(), question: next, chosen })
    var allowed = chosen
    while not @assume(questions[next].at, allowed) {
      @effort.contradictions += 1
      if @effort.contradictions == last_contradiction { return false }
      choice = choices.pop() else return false
      @undo(choice.mark)
      next = choice.question
      allowed = choice.chosen.opposite()
    }
  }

  true
}

fn Search.undo(edit self, mark: Mark) {
  @domains.undo(mark)
  @maze.undo(mark)
  @route.undo(mark)
}

fn Search.spend_choice(edit self) {
  if @effort.choices >= @budget { fail OutOfBudget { effort: @effort } }
  @effort.choices += 1
}

// A route that visits 35 to 50 percent of the cells winds, and still leaves room for false trails.
// Every step away from the exit has to be made up by one toward it, so detours come in pairs.
fn Search.choose_route_length(edit self) -> Size {
  shortest = @shape.width + @shape.height - 2
  wanted = @shape.cell_count() * @rng.between(35, 50) / 100
  shortest + (wanted - shortest).round_down(2)
}

fn route_questions(shape: Shape, steps: Size) -> List<Question> {
  var questions = List<Question>()
  for waypoint in 0..=steps {
    at = route_rules.column_byte(shape, waypoint)
    questions.extend([Question { at, aspect: :digit }, Question { at: at - 1, aspect: :digit }])
  }

  questions
}

// The end of the file has the least room, as the route is written there, so it's settled first.
fn Search.remaining_questions(edit self) -> List<Question> {
  wishes = trails.plan(@shape, @route.cells(), @domains, edit @rng)
  var questions = wishes.map(at => Question { at, aspect: :door })
  for at in reverse shape.header_size..@shape.file_size() {
    questions.extend([Question { at, aspect: :remainder }, Question { at, aspect: :parity }])
  }

  questions
}

// Returns the values that give one answer to the question, or none if it has only one answer left.
// An answer is as likely as the share of the byte's values that it keeps.
fn Search.propose(edit self, question: Question) -> Answer? {
  value = @any_value(question.at)
  set = @domains.set(question.at)
  faces = match question.aspect {
    :digit => byte_set.faces_with(u16(1) << (value % 16))
    :parity => if value.count_ones() % 2 == 0 { doors } else { walls }
    :door => if set.faces & doors != 0 { doors } else { walls }
    :remainder => {
      alike = @jingle.alike(question.at, value)
      return if set.remainders & ~alike != 0 { :remainders(alike) } else { none }
    }
  }

  if set.faces & ~faces != 0 { :faces(faces) } else { none }
}

fn Search.any_value(edit self, at: Size) -> u8 {
  values = @domains.set(at).values()
  values.nth(@rng.below(values.size()))
}

fn Search.start(edit self, steps: Steps) {
  @shape.narrow_header(edit @domains)
  @jingle.narrow_all(edit @domains)
  @route.start(edit @domains, steps)
  @settle(0)
}

// Narrows a byte, and then all that follows from that. Returns false on a contradiction.
fn Search.assume(edit self, at: Size, allowed: Answer) -> Bool {
  mark = @domains.mark()
  {
    match allowed {
      :faces(faces) => @domains.keep_faces(at, faces)
      :remainders(remainders) => @domains.keep_remainders(at, remainders)
    }

    @settle(mark)
  } catch Contradiction(_) {
    return false
  }

  true
}

// Takes the three sets of rules in turn, until none has anything to add to the others' work.
fn Search.settle(edit self, since: Mark) {
  @route.walk(edit @domains)
  var jingle_mark = since, maze_mark = since
  loop {
    @jingle.narrow_since(edit @domains, jingle_mark)
    jingle_mark = @domains.mark()
    @maze.narrow_since(edit @domains, maze_mark)
    maze_mark = @domains.mark()

    // The route's rules cost the most, so they wait until the others have nothing to add.
    if maze_mark == jingle_mark and not @route.is_settled() { @route.narrow(edit @domains) }
    if @domains.mark() == jingle_mark { return }
  }
}
