// The plate's squares. Columns have letters and rows have numbers, so the top left square is A1.
import json { Json }

pub const min_side = 4
pub const max_columns = 26
pub const max_rows = 16

pub type Column = Int where 0 <= it < max_columns
pub type Row = Int where 0 <= it < max_rows

pub data Square { column: Column, row: Row }
pub Square is Json

pub data Plate { columns: Int = 16, rows: Int = 9 }
  where min_side <= columns <= max_columns and min_side <= rows <= max_rows

pub Plate is Json

pub table Direction | dx: Int | dy: Int {
  up                | 0       | -1
  right             | 1       | 0
  down              | 0       | 1
  left              | -1      | 0
}

pub Direction is Json

pub fn Direction.opposite(self) -> Direction { Direction.all[(Int(self) + 2) % 4] }

pub fn column_letter(column: Column) -> Char { Char(u8('A') + u8(column)) }

pub fn Square.name(self) -> Text { "{column_letter(@column)}{@row + 1}" }

pub fn Square.parse(name: Str) -> Square? {
  letter = try name.bytes.first()
  column = try Column.of(Int(letter) - Int(u8('A')))
  Square { column, row: try Row.of((try name[1..].parse_digits(10)) - 1) }
}

// Droplets on the same square or on neighboring ones touch, even if that's only at a corner.
pub fn Square.is_near(self, other: Square) -> Bool {
  claim result == (-1 <= @column - other.column <= 1 and -1 <= @row - other.row <= 1)

  (@column - other.column).abs() <= 1 and (@row - other.row).abs() <= 1
}

// The direction in which `other` is exactly `distance` squares away, if there is one.
pub fn Square.direction_to(self, other: Square, distance: Int = 1) -> Direction? {
  Direction.all.first_where(
    direction => @column + direction.dx * distance == other.column
      and @row + direction.dy * distance == other.row
  )
}

pub fn Plate.sized(columns: Int, rows: Int) -> Plate? {
  if not (min_side <= columns <= max_columns and min_side <= rows <= max_rows) { return none }
  Plate { columns, rows }
}

pub fn Plate.has(self, square: Square) -> Bool { square.column < @columns and square.row < @rows }

pub fn Plate.has_on_edge(self, square: Square) -> Bool {
  @has(square)
    and (square.column == 0
      or square.column == @columns - 1
      or square.row == 0
      or square.row == @rows - 1)
}

// Returns none for a position that's off the plate.
pub fn Plate.square(self, column: Int, row: Int) -> Square? {
  if not (0 <= column < @columns and 0 <= row < @rows) { return none }
  Square { column, row }
}

pub fn Plate.next_to(self, square: Square, direction: Direction) -> Square? {
  @square(square.column + direction.dx, square.row + direction.dy)
}

// In reading order.
pub fn Plate.squares(self) -> List<Square> {
  List.filled_by(@columns * @rows, at => Square { column: at % @columns, row: at / @columns })
}

expect Square { column: 2, row: 9 }.name() == "C10"
expect Square.parse("C10") == Square { column: 2, row: 9 }
expect Square.parse(each("", "C", "C0", "c1", "C17", "é1")) is none
