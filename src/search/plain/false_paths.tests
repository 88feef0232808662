// Plans the false trails that branch off the route. It's only a wish: the rules may refuse a door.
//
// Doors that are chosen one by one make stubs a cell or two deep, which fool nobody. So this digs
// each path as far as it will go before it starts another.
import random { Rng }
import ./domains { Domains }
import /src/grid { Cell, max_side }
import ./shape { Shape, doors }

// Returns the bytes of the doors to open, in the order to try them.
pub fn plan(shape: Shape, route: [Cell], domains: Domains, edit rng: Rng) -> List<Size> {
  var is_dug = [[false; max_side]; max_side]
  for cell in route { is_dug[cell.row][cell.column] = true }

  var wishes = List<Size>(), pending = copy route
  rng.shuffle(edit pending)
  while pending.last() is some(tip) {
    ways_on = shape.neighbors(tip).filter(next => {
      not is_dug[next.row][next.column] and domains.sets[shape.between(tip, next)].overlaps(doors)
    })

    if rng.choice(ways_on) is some(next) {
      wishes.push(shape.between(tip, next))
      is_dug[next.row][next.column] = true
      pending.push(next)
    } else {
      _ = pending.pop()
    }
  }

  wishes
}
