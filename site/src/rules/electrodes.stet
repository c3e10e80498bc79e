// The squares to energize. A droplet sits on a square that's switched on, and moves when that one
// is switched off and its neighbor is switched on.
import csv
import ./grid { Square }
import ./schedule { Stay, last_tick }

// Each square is listed once, by column and then by row.
pub fn energized(stays: [Stay], tick: Int) -> List<Square> {
  claim every stay in stays {
    if stay.covers(tick) { result.has(stay.stop.square) }
  }

  claim every square in result {
    any stay in stays { stay.covers(tick) and stay.stop.square == square }
  }

  var squares = List<Square>()
  for stay in stays {
    if stay.covers(tick) and not squares.has(stay.stop.square) { squares.push(stay.stop.square) }
  }

  squares.sorted_by(square => (square.column, square.row))
}

// What the driver has to do at one tick. `all` includes the squares that are `switched_on`.
pub data Pattern {
  tick: Int,
  all: List<Square>,
  switched_on: List<Square>,
  switched_off: List<Square>,
}

pub fn patterns(stays: [Stay]) -> List<Pattern> {
  claim result.size == last_tick(stays) + 1
  claim every tick, pattern in result {
    pattern.tick == tick and pattern.all == energized(stays, tick)
  }

  // The squares to switch on or off are just those that differ from the tick before.
  claim every tick, pattern in result {
    before = energized(stays, tick - 1)
    every square: Square {
      pattern.switched_on.has(square) == (pattern.all.has(square) and not before.has(square))
        and pattern.switched_off.has(square) == (before.has(square) and not pattern.all.has(square))
    }
  }

  List.filled_by(last_tick(stays) + 1, tick => {
    (before, all) = (energized(stays, tick - 1), energized(stays, tick))
    Pattern {
      tick,
      all,
      switched_on: all.filter(square => not before.has(square)),
      switched_off: before.filter(square => not all.has(square)),
    }
  })
}

pub fn names(squares: [Square]) -> Text { squares.map(square => square.name()).join(" ") }

pub fn as_csv(patterns: [Pattern]) -> Text {
  var out = csv.Writer.for_programs(',')
  out.write_row(["step", "energized", "switch_on", "switch_off"])
  for pattern in patterns {
    out.write_row([
      "{pattern.tick}",
      names(pattern.all),
      names(pattern.switched_on),
      names(pattern.switched_off),
    ])
  }

  out.take_text()
}
