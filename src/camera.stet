// Decides whether a camera records a flash, and if it doesn't, why not.
part camera_rules

import ./atlas { Town }
import ./geometry { Offset, Point, Square }
import ./hours { Minute }
import ./weather { Cloud, Flash, Sky }

// The frame is `degrees` wide, which is `half_width` meters to each side for every kilometer ahead.
// Its bottom edge is on the horizon, so a flash that's nearer than `nearest_km` is above it.
pub table Lens | degrees: u8 | half_width: u16 | nearest_km: u8 | range_percent: u8 {
  wide         | 60          | 577             | 110            | 100
  long         | 30          | 268             | 190            | 150
}

pub data Camera { town: Town, aim: Square, lens: Lens }

pub table Obstacle | text: Str {
  under_storm      | "under the storm"
  beside_frame     | "out of frame"
  above_frame      | "too close"
  hills            | "behind hills"
  cloud            | "behind cloud"
  too_far          | "too far"
  moonlight        | "moonlight"
}

pub fn Camera.place(self) -> Point {
  claim result.east == 40 * @town.column + 20 and result.south == 40 * @town.row + 20

  @town.square().center()
}

// Returns none if the camera records the flash.
pub fn Camera.obstacle(self, flash: Flash, sky: Sky) -> Obstacle? {
  claim (result is none) == records(self, flash, sky)
  claim if result is some(obstacle) { is_true_reason(obstacle, self, flash, sky) }

  // Where a miss has several causes, it gives the first.
  claim if result is some(obstacle) { has_no_earlier_cause(obstacle, self, flash, sky) }

  // Standing under a storm is useless, whatever the lens, the aim or the flash.
  claim if is_under_a_storm(self, flash.minute, sky) { result == :under_storm }

  here = @place()
  way = here.to(flash.place)
  for storm in sky.storms {
    if storm.anvil.covers(here, flash.minute) {
      prove is_in_cloud_at(
        way,
        here.to(storm.anvil.center_at(flash.minute)),
        storm.anvil.radius_km,
        0,
        1,
      )
      return :under_storm
    }
  }

  if not is_within_width(@lens, here.to(@aim.center()), way) { return :beside_frame }
  if way.km() < @lens.nearest_km { return :above_frame }
  if is_behind_hills(@town, way) { return :hills }
  if is_behind_cloud(sky, here, flash.place, flash.minute) { return :cloud }

  // This is in hundredths of a kilometer, so that nothing is rounded.
  range = Int(flash.sprite.range_km) * @lens.range_percent
  if way.km() * 100 > range { return :too_far }
  if way.km() * 100 * 100 > range * (100 - sky.moon.glare(flash.minute, way.compass())) {
    return :moonlight
  }

  none
}

fn is_within_width(lens: Lens, aim: Offset, way: Offset) -> Bool {
  claim result == is_inside_wedge(lens, aim, way)

  ahead = aim.dot(way)
  ahead > 0 and aim.cross(way).abs() * 1000 <= ahead * lens.half_width
}

pub fn is_behind_hills(town: Town, way: Offset) -> Bool {
  town.skyline(way.compass()).hides_beyond_km is some(limit) and way.km() > limit
}

pub fn is_behind_cloud(sky: Sky, here: Point, place: Point, minute: Minute) -> Bool {
  claim result == not is_clear_of_cloud(sky, here, place, minute)

  sky.banks.any(bank => blocks(bank, here, place, minute))
    or sky.storms.any(storm => blocks(storm.anvil, here, place, minute))
}

fn blocks(cloud: Cloud, here: Point, place: Point, minute: Minute) -> Bool {
  meets_first_quarter(here.to(place), here.to(cloud.center_at(minute)), cloud.radius_km)
}

// Cloud reaches up 15 km and sprites glow at 60, so a line of sight is above all cloud after a
// quarter of its way. This tests the point on that quarter that's nearest to the cloud's center.
fn meets_first_quarter(way: Offset, center: Offset, radius: u8) -> Bool {
  claim result == passes_through(way, center, radius)

  prove every done: Int {
    every whole: Int {
      if is_in_cloud_at(way, center, radius, done, whole) { nearest_is_inside(way, center, radius) }
    }
  } by {
    nearest_is_inside_too(way, center, radius, done, whole)
  }

  radius_squared = Int(radius) * radius
  along = center.dot(way)
  if along <= 0 {
    is_inside = center.length_squared() <= radius_squared
    prove is_inside == is_in_cloud_at(way, center, radius, 0, 1)
    return is_inside
  }

  if 4 * along >= way.length_squared() {
    east = 4 * center.east - way.east
    south = 4 * center.south - way.south
    is_inside = east * east + south * south <= 16 * radius_squared
    prove is_inside == is_in_cloud_at(way, center, radius, 1, 4)
    return is_inside
  }

  aside = center.cross(way)
  is_inside = aside * aside <= radius_squared * way.length_squared()
  prove is_inside == is_in_cloud_at(way, center, radius, along, way.length_squared())
  is_inside
}
