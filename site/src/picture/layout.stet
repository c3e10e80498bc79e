// Where things are in the drawing of the plate.
import ../rules/grid { Plate, Square }

pub const pitch = 40.0

// The room around the squares, which has the columns' letters and the rows' numbers.
pub const margin = 26.0

pub data Point { x: F64, y: F64 }

pub fn Point.toward(self, other: Point, amount: F64) -> Point {
  Point { x: @x + (other.x - @x) * amount, y: @y + (other.y - @y) * amount }
}

pub fn center(square: Square) -> Point {
  Point { x: middle_of(square.column), y: middle_of(square.row) }
}

pub fn middle_of(line: Int) -> F64 { margin + (F64(line) + 0.5) * pitch }

pub fn width(plate: Plate) -> F64 { 2.0 * margin + F64(plate.columns) * pitch }

pub fn height(plate: Plate) -> F64 { 2.0 * margin + F64(plate.rows) * pitch }

// The `points` of a line through these squares.
pub fn line_through(squares: [Square]) -> Text {
  squares.map(center).map(point => "{point.x.to_fixed(0)},{point.y.to_fixed(0)}").join(" ")
}

// The square under a pointer. The drawing is centered in its element, and scaled to fit.
pub fn square_at(plate: Plate, pointer: Point, element_size: Point) -> Square? {
  scale = min(element_size.x / width(plate), element_size.y / height(plate))
  x = (pointer.x - element_size.x / 2.0) / scale + width(plate) / 2.0
  y = (pointer.y - element_size.y / 2.0) / scale + height(plate) / 2.0
  plate.square(try line_at(x), try line_at(y))
}

fn line_at(position: F64) -> Int? { ((position - margin) / pitch).floor().to_int() }
