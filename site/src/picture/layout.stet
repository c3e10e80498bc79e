// Where things are in the drawing of the plate.
import ../rules/grid { Plate, Square }

pub const pitch = 40.0

// The room around the squares, which has the columns' letters and the rows' numbers.
pub const margin = 26.0

pub data Point { x: F64, y: F64 }

pub fn Point.toward(self, other: Point, amount: F64) -> Point {
  Point { x: @x + (other.x - @x) * amount, y: @y + (other.y - @y) * amount }
}

pub fn center(square: Square) -> Point {
  Point { x: middle_of(square.column), y: middle_of(square.row) }
}

pub fn middle_of(line: Int) -> F64 { margin + (F64(line) + 0.5) * pitch }

pub fn width(plate: Plate) -> F64 { 2.0 * margin + F64(plate.columns) * pitch }

pub fn height(plate: Plate) -> F64 { 2.0 * margin + F64(plate.rows) * pitch }

// The pixels that the drawing has in a window of 1280 by 720, with the timeline at its full height.
const laptop_room = Point { x: 656.0, y: 353.0 }

// The widest plate just fits that room at this scale. Any smaller, and names that can be read would
// be wider than their squares.
const least_scale = 0.6

const readable_pixels = 9.5
const least_type_size = 10.5

// The timeline gives up some of its height to leave the drawing this many pixels.
pub fn wanted_height(plate: Plate) -> F64 { height(plate) * least_scale }

// A large plate is scaled down, so its letters, numbers and names are drawn larger to make up.
pub fn type_size(plate: Plate) -> F64 {
  scale = max(scale_to_fit(plate, laptop_room), least_scale)
  max(readable_pixels / scale, least_type_size)
}

fn scale_to_fit(plate: Plate, room: Point) -> F64 {
  min(room.x / width(plate), room.y / height(plate))
}

// The `points` of a line through these squares.
pub fn line_through(squares: [Square]) -> Text {
  squares.map(center).map(point => "{point.x.to_fixed(0)},{point.y.to_fixed(0)}").join(" ")
}

// The square under a pointer. The drawing is centered in its element, and scaled to fit.
pub fn square_at(plate: Plate, pointer: Point, element_size: Point) -> Square? {
  scale = scale_to_fit(plate, element_size)
  x = (pointer.x - element_size.x / 2.0) / scale + width(plate) / 2.0
  y = (pointer.y - element_size.y / 2.0) / scale + height(plate) / 2.0
  plate.square(try line_at(x), try line_at(y))
}

fn line_at(position: F64) -> Int? { ((position - margin) / pitch).floor().to_int() }
