// Places and directions on a flat plain, in whole kilometers, so that the rules of sight are exact.

// Weather drifts off the map, but never this far.
pub type Km = Int where -5000 <= it <= 5000

pub data Point { east: Km, south: Km }

// The way from one point to another.
pub data Offset { east: Span, south: Span }
pub type Span = Int where -10_000 <= it <= 10_000

pub fn Point.to(self, other: Point) -> Offset {
  claim @east + result.east == other.east and @south + result.south == other.south

  Offset { east: other.east - @east, south: other.south - @south }
}

pub fn Point.moved(self, by: Offset) -> Point {
  Point { east: @east + by.east, south: @south + by.south }
}

pub fn Offset.dot(self, other: Offset) -> Int { @east * other.east + @south * other.south }
pub fn Offset.cross(self, other: Offset) -> Int { @east * other.south - @south * other.east }
pub fn Offset.length_squared(self) -> Int { @east * @east + @south * @south }

// The length, rounded down.
pub fn Offset.km(self) -> Int {
  claim result >= 0
    and result * result <= @east * @east + @south * @south < (result + 1) * (result + 1)

  @length_squared().isqrt()
}

// The angle between two directions, from 0 to 180 degrees, rounded to the nearest. Pairs score by
// this, so it's measured in whole numbers, which proofs can follow.
pub fn Offset.degrees_from(self, other: Offset) -> Int {
  claim if self == other { result == 0 }

  // It's within a degree of the true angle, at both angles where a pair's score changes.
  claim if is_below(self, other, tangent_of_19) { result < 20 }
  claim if not is_below(self, other, tangent_of_21) { result >= 20 }
  claim if is_below(self, other, tangent_of_59) { result < 60 }
  claim if not is_below(self, other, tangent_of_61) { result >= 60 }

  (along, across) = (@dot(other), @cross(other).abs())
  if across == 0 and along >= 0 { return 0 }
  degrees = marks.partition_point(mark => mark.is_reached(along, across))
  proof if degrees > 0 { reaching_a_mark(degrees - 1, along, across) }
  proof if degrees < 180 { reaching_a_mark(degrees, along, across) }
  degrees
}

// These are in millionths, and only claims use them. Each is rounded so that a claim says more.
pub const tangent_of_19 = 344_328
pub const tangent_of_21 = 383_864
pub const tangent_of_59 = 1_664_280
pub const tangent_of_61 = 1_804_047

// The true angle between two directions is less than the acute one that has this tangent.
pub spec fn is_below(a: Offset, b: Offset, tangent: Int) -> Bool {
  across = (a.east * b.south - a.south * b.east).abs()
  along = a.east * b.east + a.south * b.south
  across * 1_000_000 < along * tangent or across == along == 0
}

// A protractor's marks, at 0.5, 1.5 and so on up to 179.5 degrees.
data Mark { cosine: Int, sine: Int }

const marks: List<Mark> = List.filled_by(180, index => {
  radians = (F64(index) + 0.5).to_radians()
  Mark { cosine: sixteen_digits(radians.cos()), sine: sixteen_digits(radians.sin()) }
})

fn sixteen_digits(ratio: F64) -> Int { (ratio * 1e16).to_int() else panic("it's from -1 to 1") }

fn Mark.is_reached(self, along: Int, across: Int) -> Bool {
  i128(across) * @cosine >= i128(along) * @sine
}

// What it says of an angle that it reaches a mark, or falls short of it.
proof fn reaching_a_mark(index: Int, along: Int, across: Int) {
  require 0 <= index < 180, across > 0 or (across == 0 and along < 0)
  claim if across * marks[index].cosine >= along * marks[index].sine {
    (index < 19 or across * 1_000_000 >= along * tangent_of_19)
      and (index < 59 or across * 1_000_000 >= along * tangent_of_59)
  } else {
    (index >= 20 or across * 1_000_000 < along * tangent_of_21)
      and (index >= 60 or across * 1_000_000 < along * tangent_of_61)
  } by {
    cases index
  }
}

// Degrees clockwise from north, from 0 to 359.
pub fn Offset.bearing(self) -> Int { whole_degrees(F64(@east).atan2(F64(-@south))).floor_mod(360) }

fn whole_degrees(radians: F64) -> Int {
  radians.to_degrees().round().to_int(-180, 180) else panic("atan2 is within half a turn")
}

pub table Compass | label: Str | east_step: Int | south_step: Int {
  north           | "N"        | 0              | -1
  north_east      | "NE"       | 1              | -1
  east            | "E"        | 1              | 0
  south_east      | "SE"       | 1              | 1
  south           | "S"        | 0              | 1
  south_west      | "SW"       | -1             | 1
  west            | "W"        | -1             | 0
  north_west      | "NW"       | -1             | -1
}

// The nearest of the eight points of the compass. 0.41421 is the tangent of 22.5 degrees.
pub fn Offset.compass(self) -> Compass {
  if @south.abs() * 100_000 < @east.abs() * 41_421 {
    return if @east > 0 { :east } else { :west }
  }

  if @east.abs() * 100_000 < @south.abs() * 41_421 {
    return if @south > 0 { :south } else { :north }
  }

  if @south > 0 {
    return if @east > 0 { :south_east } else { :south_west }
  }

  if @east > 0 { :north_east } else { :north_west }
}

pub const columns = 24
pub const rows = 16
pub const square_km = 40

pub type Column = Int where 0 <= it < columns
pub type Row = Int where 0 <= it < rows

// A square of the map, which the player names by a letter and a number, from A1 to X16.
pub data Square { column: Column, row: Row }

pub fn Square.center(self) -> Point {
  claim result.east == 40 * @column + 20 and result.south == 40 * @row + 20

  Point { east: @column * square_km + square_km / 2, south: @row * square_km + square_km / 2 }
}

pub fn Square.at(column: Int, row: Int) -> Square? {
  Square { column: try Column.of(column), row: try Row.of(row) }
}

// Returns none if the point is off the map.
pub fn Point.square(self) -> Square? {
  Square.at(@east.floor_div(square_km), @south.floor_div(square_km))
}

pub fn Point.nearest_on_map(self) -> Point {
  Point {
    east: @east.clamp(0, columns * square_km - 1),
    south: @south.clamp(0, rows * square_km - 1),
  }
}

pub fn column_letter(column: Column) -> Char { Char(u8('A' + column)) }

pub fn Square.label(self) -> Text { "{column_letter(@column)}{@row + 1}" }

pub fn Square.parse(word: Str) -> Square? {
  letter = (try word.get(0)).lower_ascii()
  if not letter.is_letter() { return none }
  row = try u8.of(try word.bytes[1..].parse_digits(10))
  Square.at(Int(letter) - 'a', Int(row) - 1)
}
