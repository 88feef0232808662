import ./grid { Side }
import ./plain/drawing as plain
import ./samples

test "its pictures are the plain ones" (width: Side, height: Side, seed: u64) {
  file = samples.forge(width, height, seed)
  (the_maze, the_route) = (maze.read(file), route.read(file))
  var out = ""
  draw_maze(the_maze, edit out)
  draw_route(the_route, edit out)
  draw_solution(the_maze, the_route, edit out)
  expect out
    == plain.draw_maze(the_maze)
      + plain.draw_route(the_route)
      + plain.draw_solution(the_maze, the_route)
}
