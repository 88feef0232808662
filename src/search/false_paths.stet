// Plans the false trails that branch off the route. It's only a wish: the rules may refuse a door.
//
// Doors that are chosen one by one make stubs a cell or two deep, which fool nobody. So this digs
// each path as far as it will go before it starts another.
import random { Rng }
import ./board { Board, Spot }
import ./domains { Domains, Position }
import ./shape { Shape }

// Sets the wishes to the bytes of the doors to open, in the order to try them.
pub fn plan(
  shape: Shape,
  take route: List<Spot>,
  domains: Domains,
  edit rng: Rng,
  edit wishes: List<Position>,
) {
  passages = shape.passages(domains)
  var dug = Board {}, pending = route
  for spot in pending { dug.add(spot) }

  wishes.clear()
  rng.shuffle(edit pending)
  while pending.last() is some(tip) {
    ways = passages.ways_from(tip, avoiding: dug)
    if ways == 0 {
      pending.pop()
      continue
    }

    way = board.nth_way(ways, rng.below(ways.count_ones()))
    wishes.push(u16(shape.byte_beside(tip, way)))
    dug.add(tip.step(way))
    pending.push(tip.step(way))
  }
}
