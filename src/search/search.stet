// The search: it makes a choice, narrows every byte under all three sets of rules, and backtracks
// on a contradiction.
part route_length

import random { Rng }
import ./board { Board }
import ./byte_set
import ./known_contradictions { KnownContradictions }
import ./domains { Contradiction, Domains, Mark, Position }
import ./drafts { Draft, Terrain }
import ./jingle_rules { JingleRules }
import ./maze_rules { Groups, MazeRules }
import ./route_rules { Footprint, RouteRules, Steps }
import ./shape { Shape, doors, walls }
import /src/sketch { MajorKey, Sketch }
import ./sketched_grid { SketchedGrid }
import ./tempos { Tempo }
import ./false_paths

// An early choice can doom an attempt without showing it. So after this many contradictions, the
// search undoes everything and starts afresh.
const patience = 100

pub data Effort { choices: Size = 0, contradictions: Size = 0, attempts: Size = 0 }
pub data Found { file: List<u8>, effort: Effort }
pub data OutOfBudget { effort: Effort }

// A choice settles what a byte means to one format, which leaves the most room for the others.
// A door is a parity too, for which the search tries a door first.
type Aspect = digit | parity | door | remainder
data Question { at: Size, aspect: Aspect }

// A choice keeps some of a byte's faces, or some of its remainders if the question is about those.
// If it leads nowhere, the byte has to have one of the others.
data Choice { mark: u16, question: u16, kept: u32, before: ProofOnly<Snapshot> }

// A full copy of what a choice may change. Only proofs keep one, to compare with what undo gives.
spec data Snapshot { domains: Domains, groups: Groups, path: List<Footprint> }

// The route goes first, since it's the hardest to fit in among the others' choices.
type Stage = route | rest

type Search {
  sketch: Sketch,
  shape: Shape,
  terrain: Terrain?,  // This is none if the sketch has no marks.
  domains: Domains,
  maze: MazeRules,
  route: RouteRules,
  jingle: JingleRules,
  rng: Rng,
  budget: Size,
  effort: Effort = Effort {},
  choices: List<Choice> = [],
  known_contradictions: KnownContradictions = KnownContradictions.new(),

  // The doors of the false paths.
  wishes: List<Position> = [],
}
  // Whatever is undone or restarted, each contradiction that it remembers is a real one.
  claim @known_contradictions.are_true(@jingle)

// The budget is the most choices that it may make. The same arguments always give the same answer.
// A tempo has to be one that the sketch's height allows.
pub fn find(sketch: Sketch, seed: u64, budget: Size, tempo: Tempo? = none) -> Found
    fails OutOfBudget {
  // It keeps to its budget, and gives up only once that's spent.
  claim if succeeds { result.effort.choices <= budget }
  claim if fails spent { spent.effort.choices == budget }

  // The count is honest: it has one for each route's length, each step of a draft and each guess at
  // a byte.
  claim if succeeds { result.effort.choices == guesses_made() }
  claim if fails spent { spent.effort.choices == guesses_made() }

  // Backtracking is free, but it can't run away: each contradiction uses up a choice.
  claim if succeeds { result.effort.contradictions <= budget }
  claim if fails spent { spent.effort.contradictions <= budget }

  var search = Search.new(sketch, seed, budget)
  search.open() catch _ {
    panic("the header and the jingle's rules leave room for each other")
  }

  search.commit()
  opening = copy search.domains
  while not search.attempt(proof_only(opening)) {
    // A restart leaves the sets, the rooms and the fences as the first attempt found them.
    invariant search.starts_from(opening)
    invariant search.budget == budget and search.effort.choices == guesses_made()

    search.domains.restart_from(opening)
    search.maze.restart()
  }

  Found { file: search.pick_file(tempo), effort: search.effort }
}

// Any of the values that are left makes a good file, but the header's still differ in the key and
// the tempo. So those are picked again if they were asked for. That comes after all the other
// draws, so that it changes no other byte.
fn Search.pick_file(edit self, tempo: Tempo?) -> List<u8> {
  var file = List.filled_by(@shape.file_size(), at => @pick_value(at))
  if @sketch.key is some(key) { file[0] = @pick_key_byte(key) }
  if tempo is some(wanted) {
    file[1] = tempos.byte_for(wanted, @shape.height) else panic("the height rules out that tempo")
  }

  file
}

inline fn Search.pick_value(edit self, at: Int) -> u8 {
  values = @domains.set(at).values()
  values.nth(@rng.below(values.size()))
}

// The width's digit leaves this byte two or three values for each key.
fn Search.pick_key_byte(edit self, key: MajorKey) -> u8 {
  values = List.filled_by(256, value => u8(value))
  in_key = values.filter(value => value % 7 == key and @domains.set(0).has(value))
  in_key[@rng.below(in_key.size)]
}

spec fn guesses_made() -> Int {
  Search.choose_route_length.calls.size + Draft.advance.calls.size + Search.choose.calls.size
}

fn Search.new(sketch: Sketch, seed: u64, budget: Size) -> Search {
  shape = Shape.of(sketch)
  terrain = if sketch.has_marks() { Terrain.new(SketchedGrid.new(sketch)) } else { none }
  Search {
    sketch,
    shape,
    terrain,
    domains: Domains.new(),
    maze: MazeRules.new(shape),
    route: RouteRules.new(shape, terrain?.grid.avoided else Board {}),
    jingle: JingleRules.new(shape.file_size()),
    rng: random.new(seed),
    budget,
  }
}

// Narrows the bytes as every attempt would.
fn Search.open(edit self) {
  @choices.reserve(2 * @shape.file_size())
  @wishes.reserve(@shape.cell_count())
  @shape.narrow_header(edit @domains)
  @jingle.narrow_all(edit @domains)
}

// Returns whether it answered every question.
fn Search.attempt(edit self, opening: ProofOnly<Domains>) -> Bool fails OutOfBudget {
  // Every attempt starts as the first did.
  proved require @starts_from(opening)
  proved require @effort.contradictions <= @effort.choices <= @budget
  claim @budget == old @budget and @effort.contradictions <= @effort.choices <= @budget
  claim if succeeds { @effort.choices == old @effort.choices + guesses_made() }
  claim if fails spent {
    spent.effort == @effort and @budget == @effort.choices == old @effort.choices + guesses_made()
  }

  @spend_choice()  // The route's length is the first choice.
  @effort.attempts += 1
  steps = @choose_route_length() else return false
  @start(steps) catch _ { return false }
  if not @answer(:route, 2 * (steps + 1)) { return false }

  false_paths.plan(@shape, @route.cells(), @domains, edit @rng, edit @wishes)
  @answer(:rest, @wishes.size + 2 * (@shape.file_size() - shape.header_size))
}

spec fn Search.starts_from(self, opening: Domains) -> Bool {
  @maze.is_fresh()
    and @domains.mark() == 0
    and every byte in 0..domains.capacity { @domains.set(byte) == opening.set(byte) }
}

// The route is asked about from its entrance on, and then the doors of the false paths. The end of
// the file has the least room, as the route is written there, so the rest is settled from there.
inline fn Search.question(self, stage: Stage, number: Int) -> Question {
  last = @shape.file_size() - 1
  if stage == :route { return Question { at: last - number, aspect: :digit } }
  if @wishes.get(number) is some(at) { return Question { at, aspect: :door } }
  later = number - @wishes.size
  Question { at: last - later / 2, aspect: if later % 2 == 0 { :remainder } else { :parity } }
}

// Makes a choice for each of a stage's questions in turn, and backtracks as far as the first.
simd fn Search.answer(edit self, stage: Stage, question_count: Size) -> Bool fails OutOfBudget {
  proved require @effort.contradictions < @effort.choices <= @budget
  claim @budget == old @budget and @effort.contradictions <= @effort.choices <= @budget
  claim if succeeds and result { @effort.contradictions < @effort.choices }
  claim if succeeds {
    @effort.choices == old @effort.choices + Search.choose.calls.size
  }

  claim if fails spent {
    spent.effort == @effort
      and @budget == @effort.choices == old @effort.choices + Search.choose.calls.size
  }

  @commit()
  var next: Size = 0
  last_contradiction = @effort.contradictions + patience
  while next < question_count {
    invariant @remembers_choices() and @is_caught_up()
    invariant @effort.contradictions + @choices.size < @effort.choices <= @budget
    invariant @effort.choices == old @effort.choices + Search.choose.calls.size

    var question = @question(stage, next)
    var kept = @propose(question) else {
      next += 1
      continue
    }

    @spend_choice()
    @choose(next, kept)
    while not @assume(question, kept) {
      invariant @remembers_choices() and @is_caught_up()
      invariant @effort.contradictions + @choices.size < @effort.choices <= @budget
      invariant @effort.choices == old @effort.choices + Search.choose.calls.size

      @effort.contradictions += 1
      if @effort.contradictions == last_contradiction { return false }
      choice = @take_back() else return false
      next = choice.question
      question = @question(stage, next)
      kept = ~choice.kept
    }
  }

  true
}

// Notes a guess, so that it can be undone.
inline fn Search.choose(edit self, question: Size, kept: u32) {
  proved require @remembers_choices() and @is_caught_up()
  claim @remembers_choices() and @is_caught_up() and @choices.size == old @choices.size + 1

  spec before = Snapshot { domains: @domains, groups: @maze.groups, path: @route.path }
  mark = u16(@domains.mark())
  @choices.push(Choice { mark, question: u16(question), kept, before: proof_only(before) })
}

// Undoes the latest choice, and all that came of it.
inline fn Search.take_back(edit self) -> Choice? {
  proved require @remembers_choices()
  claim @remembers_choices() and @effort == old @effort and @budget == old @budget
  claim if result is some(choice) {
    old @choices == @choices + [choice]
  } else {
    old @choices.size == 0
  }

  // The search is exactly as it was when that choice was made.
  claim if result is some(choice) { @looks_like(choice.before) and @is_caught_up() }
  claim if result is not none { @route.is_settled() or @route.has_read(@domains) }

  choice = try @choices.pop()
  @undo(choice.mark)
  choice
}

spec fn Search.looks_like(self, snapshot: Snapshot) -> Bool {
  @maze.groups == snapshot.groups
    and @route.path == snapshot.path
    and every byte in 0..domains.capacity { @domains.set(byte) == snapshot.domains.set(byte) }
}

// The rules keep nothing that came of a change which has been undone.
spec fn Search.is_caught_up(self) -> Bool {
  @maze.is_at(@domains.mark()) and @route.is_at(@domains.mark())
}

// Each choice's mark still stands for the search as it was then.
spec fn Search.remembers_choices(self) -> Bool { can_return_to(@choices, @domains, @maze, @route) }

spec fn can_return_to(
  choices: [Choice],
  sets: Domains,
  maze: MazeRules,
  route: RouteRules,
) -> Bool {
  opaque

  (every choice in choices {
    choice.mark <= sets.mark()
      and maze.groups_as_of(choice.mark) == choice.before.groups
      and route.path_as_of(choice.mark) == choice.before.path
      and every byte in 0..domains.capacity {
        sets.set_as_of(choice.mark, byte) == choice.before.domains.set(byte)
      }
  })
    and every j in 0..choices.size {
      every i in 0..j { choices[i].mark <= choices[j].mark }
    }
}

// Gives up the means to undo what has been done so far, so that the trail stays short.
fn Search.commit(edit self) {
  claim @choices.size == 0 and @remembers_choices() and @is_caught_up()

  @choices.clear()
  @known_contradictions.clear()
  @domains.commit()
  @maze.commit()
  @route.commit()
}

fn Search.undo(edit self, mark: Mark) {
  @domains.undo(mark)
  @maze.undo(mark)
  @route.undo(@domains)
}

fn Search.spend_choice(edit self) {
  if @effort.choices >= @budget { fail OutOfBudget { effort: @effort } }
  @effort.choices += 1
}

// Returns what one answer to the question keeps, or none if it has only one answer left. An answer
// is as likely as the share of the byte's values that it keeps.
inline fn Search.propose(edit self, question: Question) -> u32? {
  claim identical(self, Search { ..old self, rng: @rng })

  set = @domains.set(question.at)
  values = set.values()

  // A number is drawn even if it isn't needed. Without that, each seed would give another file.
  rank = @rng.below(values.size())
  match question.aspect {
    :digit => {
      if byte_set.digits_of(set.faces).is_power_of_two() { return none }
      byte_set.faces_with(u16(1) << (values.nth(rank) % 16))
    }
    :door => if shape.is_unsettled(set.faces) { doors } else { none }
    :parity => {
      if not shape.is_unsettled(set.faces) { return none }
      if values.nth(rank).count_ones() % 2 == 0 { doors } else { walls }
    }
    :remainder => {
      if not @jingle.is_unsettled(question.at, set.remainders) { return none }
      u32(@jingle.alike(question.at, values.nth(rank)))
    }
  }
}

fn Search.start(edit self, steps: Steps) {
  proved require @maze.is_at(0)

  jingle_rules.narrow_to(@sketch.bars, edit @domains)
  @shape.narrow_boundaries(@sketch, edit @domains)
  @route.start(edit @domains, steps)
  @route.walk(edit @domains)
  @settle(0, 0)
}

// Narrows a byte, and then all that follows from that. Returns false on a contradiction.
inline fn Search.assume(edit self, question: Question, kept: u32) -> Bool {
  proved require @remembers_choices() and @is_caught_up()
  claim @remembers_choices() and @choices == old @choices
  claim if result { @is_caught_up() }
  claim @effort == old @effort and @budget == old @budget

  mark = @domains.mark()
  {
    if question.aspect == :remainder {
      @domains.keep_remainders(question.at, u16.wrap(kept))
    } else {
      @domains.keep_faces(question.at, kept)
    }

    // Undo tells what came of an answer by its place on the trail.
    if @domains.mark() == mark { panic("an answer has to rule out some of the byte's values") }

    if question.aspect == :digit {
      @route.walk(edit @domains)
      @settle(mark, mark)
    } else {
      @follow_jingle(question.at, mark)
      @settle(@domains.mark(), mark)
    }
  } catch Contradiction(_) {
    return false
  }

  true
}

// Follows up the one change since the mark under the jingle's rules, unless it's known to fail.
inline fn Search.follow_jingle(edit self, at: Size, mark: Mark) {
  proved require @domains.mark() == mark + 1 and @domains.trail[mark].at == at
  claim @domains.extends(old @domains)

  // Whether it foresees a contradiction or finds one, the jingle's links really leave no way on.
  claim if fails { @jingle.rules_out(old @domains) }

  if @known_contradictions.foresee(@domains, at) { fail Contradiction {} }
  since = @domains.mark()
  spec before = @domains
  @jingle.narrow_since(edit @domains, mark) catch e {
    if e.emptied is some(emptied) {
      @known_contradictions.learn(
        edit @domains,
        @jingle,
        u16(at),
        since,
        emptied,
        proof_only(before),
      )
    }

    fail e
  }
}

// Takes the three sets of rules in turn, until none has anything to add to the others' work. The
// marks say how far the jingle's and the maze's have followed the trail.
fn Search.settle(edit self, jingle_since: Mark, maze_since: Mark) {
  proved require maze_since <= @domains.mark() and @maze.is_at(maze_since)
  proved require @route.is_at(@domains.mark())
  claim @domains.extends(old @domains) and @maze.keeps_marks(old @maze, maze_since)
  claim @route.keeps_marks(old @route, (old @domains).mark() - 1) and @is_caught_up()

  var jingle_mark = jingle_since, maze_mark = maze_since
  loop {
    invariant maze_since <= maze_mark <= @domains.mark() and @maze.is_at(maze_mark)
    invariant @route.is_at(@domains.mark())
      and @route.keeps_marks(old @route, (old @domains).mark() - 1)

    @jingle.narrow_since(edit @domains, jingle_mark)
    jingle_mark = @domains.mark()
    @maze.narrow_since(edit @domains, maze_mark)
    maze_mark = @domains.mark()

    // The route's rules cost the most, so they wait until the others have nothing to add.
    if maze_mark == jingle_mark and not @route.is_settled() { @route.narrow(edit @domains) }
    if @domains.mark() == jingle_mark { return }
  }
}
