test "a square's label and its center both lead back to it" (square: Square) {
  expect Square.parse(square.label()) == square
  expect square.center().square() == square
}

expect Square.parse("k7") == Square { column: 10, row: 6 }
expect Square.parse("X16") == Square { column: 23, row: 15 }

test "words that aren't squares" {
  word = each("", "k", "7", "y1", "a0", "a17", "a-1", "a+1", "é1", "a99999999999999999999")
  expect Square.parse(word) is none
}

expect Point { east: -1, south: 0 }.square() is none
expect Point { east: 0, south: 640 }.square() is none
expect Offset { east: -300, south: 400 }.km() == 500

test "the compass agrees with the bearing" {
  for east in -200..=200 by 7 {
    for south in -200..=200 by 7 {
      way = Offset { east, south }
      gap = (way.bearing() - 45 * Int(way.compass())).floor_mod(360)
      expect gap <= 23 or gap >= 337
    }
  }
}

test "each point of the compass steps its own way" {
  point = each(Compass.all)
  way = Offset { east: point.east_step, south: point.south_step }
  expect way.compass() == point
  expect way.bearing() == 45 * Int(point)
  expect way.degrees_from(Offset { east: 0, south: -5 }) == 45 * min(Int(point), 8 - Int(point))
}

test "the compass turns at each odd multiple of 22.5 degrees" {
  (point, side) = (each(Compass.all), each(-1.0, 1.0))
  radians = (45.0 * F64(Int(point)) + side * 22.48).to_radians()
  east = (9000.0 * radians.sin()).round().to_int_clamped(-9000, 9000)
  south = (-9000.0 * radians.cos()).round().to_int_clamped(-9000, 9000)
  expect Offset { east, south }.compass() == point
}

fn degrees_by_atan2(a: Offset, b: Offset) -> Int {
  whole_degrees(F64(a.cross(b).abs()).atan2(F64(a.dot(b))))
}

test "an angle is rounded to the nearest degree" (a: Offset, b: Offset) {
  expect a.degrees_from(b) == degrees_by_atan2(a, b)
}

test "an angle that's a hair from a half degree is rounded the right way" {
  first = Offset { east: 1, south: 0 }
  for degree in 0..180 {
    radians = (F64(degree) + 0.5).to_radians()
    for km in 9000..10_000 {
      east = (F64(km) * radians.cos()).round().to_int_clamped(-10_000, 10_000)
      south = (F64(km) * radians.sin()).round().to_int_clamped(-10_000, 10_000)
      second = Offset { east, south }
      expect first.degrees_from(second) == degrees_by_atan2(first, second)
    }
  }
}

fn tangent(degrees: F64) -> F64 { degrees.to_radians().tan() * 1e6 }

test "the claims' tangents are those of their angles" {
  expect F64(tangent_of_19) == tangent(19.0).ceil() and F64(tangent_of_21) == tangent(21.0).floor()
  expect F64(tangent_of_59) == tangent(59.0).ceil() and F64(tangent_of_61) == tangent(61.0).floor()
}
