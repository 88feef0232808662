// How each attempt chooses the length of its route.
//
// It draws a share of the maze's cells, which gives a number of steps. If the sketch has marks, it
// drafts a route through them that aims for that number, and takes the draft's length instead.
part of search

// A route that visits this share of the cells winds, and still leaves room for false paths.
const usual_least_percent = 35
const most_percent = 50

// A search for a sketch insists on a route of the usual length for this many choices, which is over
// ten times what the largest maze tends to need. Then it lowers its aim a percent at a time.
const usual_route_choices = 30_000
const choices_per_percent = 500

// Returns the route's steps, or none if its draft came to nothing.
fn Search.choose_route_length(edit self) -> Size? {
  wanted_steps = @steps_for(@rng.between(@least_percent(), most_percent))
  if @terrain is some(terrain) { @follow_draft(terrain, wanted_steps) } else { wanted_steps }
}

// A sketch may leave no room for a usual route, so its search settles for less as time goes on.
// That doesn't depend on the budget, or the budget would change a seed's file.
fn Search.least_percent(self) -> Int {
  if @terrain is none and not @sketch.has_tune() { return usual_least_percent }
  late_choices = max(@effort.choices - usual_route_choices, 0)
  max(usual_least_percent - late_choices / choices_per_percent, 0)
}

// Every step away from the exit has to be made up by one toward it, so detours come in pairs.
fn Search.steps_for(self, percent: Int) -> Size {
  shortest = @shape.width + @shape.height - 2
  shortest + max(@share_of_cells(percent) - shortest, 0).round_down(2)
}

fn Search.share_of_cells(self, percent: Int) -> Int { @shape.cell_count() * percent / 100 }

// Drafts a route, and holds the waypoints that it has in sketched places. Returns its length, or
// none if it's stuck, too long, or too short though the sketch left it a choice.
fn Search.follow_draft(edit self, terrain: Terrain, wanted_steps: Size) -> Size? {
  var draft = Draft.new(terrain, wanted_steps)
  while not draft.has_arrived(terrain) {
    if draft.steps() == @share_of_cells(most_percent) { return none }
    @spend_choice()
    if not draft.advance(terrain, edit @rng) { return none }
  }

  if draft.steps() < @steps_for(@least_percent()) and not draft.is_forced { return none }
  for waypoint, spot in draft.path {
    if not terrain.sketched.has(spot) { continue }
    @route.write_spot(edit @domains, waypoint, spot) catch _ { return none }
  }

  draft.steps()
}
