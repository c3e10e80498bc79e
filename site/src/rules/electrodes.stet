// The squares to energize. A droplet sits on a square that's switched on, and moves when that one
// is switched off and its neighbor is switched on.
import ./grid { Square }
import ./schedule { Stay }

// Each square is listed once, by column and then by row.
pub fn energized(stays: [Stay], tick: Int) -> List<Square> {
  claim every stay in stays {
    if stay.covers(tick) { result.has(stay.stop.square) }
  }

  claim every square in result {
    any stay in stays { stay.covers(tick) and stay.stop.square == square }
  }

  var squares = List<Square>()
  for stay in stays {
    if stay.covers(tick) and not squares.has(stay.stop.square) { squares.push(stay.stop.square) }
  }

  squares.sorted_by(square => (square.column, square.row))
}
