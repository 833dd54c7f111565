// Where the things that are rolled aside could go. It doesn't look for a route to get them there.
import ./geometry { Block }
import ./item { Item }
import ./length { inch }
import ./placing { nearest_free, walkways }
import ./run { Run }
import ./shop { Shop }

const elbow_room = 2 * inch

// `to` is none if there's no room for it in the garage.
pub data Move { from: Item, to: Item? }

pub fn park(shop: Shop, run: Run) -> List<Move> {
  path = run.lane.path(run.board.length)
  roomy_path = Block { ..path, x: path.x.grown(elbow_room), y: path.y.grown(elbow_room) }
  keep_clear = [roomy_path, run.lane.standing_room] + walkways(shop)

  var parked = copy shop, moves = List<Move>()
  for item in run.to_move(run.board.length) {
    move = Move { from: item, to: nearest_free(parked, item, keep_clear) }
    move.make(edit parked, 100)
    moves.push(move)
  }

  moves
}

// Takes a thing some of the way to its parking place.
pub fn Move.make(self, edit shop: Shop, percent: Int) {
  to = @to else return shop.remove(@from.id)
  (dx, dy) = ((to.x - @from.x) * percent / 100, (to.y - @from.y) * percent / 100)
  shop.put(shop.moved(@from, @from.x + dx, @from.y + dy))
}
