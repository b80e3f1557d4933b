// What a night's weather is made of. A forecast is made of the same things.
import ./geometry { Offset, Point }
import ./hours { Minute }
import ./moon { Moon }

// A round bank of cloud that drifts at a steady speed, and is there all night.
pub data Cloud {
  center: Point,  // where it is at the minute `as_of`
  as_of: Minute,
  drift: Offset,  // how far it goes in an hour
  radius_km: u8,
}

pub fn Cloud.center_at(self, minute: Minute) -> Point {
  // It has gone as far as the wind takes it in that time, to within a kilometer each way.
  claim -60 < 60 * (result.east - @center.east) - @drift.east * (minute - @as_of) < 60
  claim -60 < 60 * (result.south - @center.south) - @drift.south * (minute - @as_of) < 60

  elapsed = minute - @as_of
  @center.moved(Offset { east: @drift.east * elapsed / 60, south: @drift.south * elapsed / 60 })
}

pub fn Cloud.covers(self, point: Point, minute: Minute) -> Bool {
  point.to(@center_at(minute)).length_squared() <= Int(@radius_km) * @radius_km
}

pub table Strength | sprites_an_hour: Int | anvil_km: u8 {
  weak             | 1                    | 60
  strong           | 2                    | 75
  severe           | 3                    | 90
}

// A storm makes sprites from `starts` until just before `ends`. Its anvil blocks the view like any
// other cloud.
pub data Storm { anvil: Cloud, strength: Strength, starts: Minute, ends: Minute }
  where starts < ends

// `range_km` is how far off the wide lens can record one under a dark sky.
pub table Sprite | title: Str  | range_km: u16 | points: u8 {
  wisp           | "wisp"      | 240           | 1
  column         | "column"    | 320           | 1
  carrot         | "carrot"    | 400           | 2
  jellyfish      | "jellyfish" | 520           | 4
}

// One sprite, high above `place`.
pub data Flash { minute: Minute, place: Point, sprite: Sprite }

// All that's in the sky, apart from the flashes.
pub data Sky { storms: List<Storm>, banks: List<Cloud>, moon: Moon }

// The flashes are in order of time.
pub data Weather { sky: Sky, flashes: List<Flash> }

test "a cloud drifts before and after the time that it's given for" {
  cloud = Cloud {
    center: Point { east: 100, south: 100 },
    as_of: 120,
    drift: Offset { east: 20, south: -10 },
    radius_km: 50,
  }

  expect cloud.center_at(0) == Point { east: 60, south: 120 }
  expect cloud.center_at(210) == Point { east: 130, south: 85 }
}
