// The rules of sight, as the claims in camera.stet use them. None of this is built into the game.
part of camera

// A camera records a flash just when it's in frame, with a clear line of sight, and bright enough.
pub spec fn records(camera: Camera, flash: Flash, sky: Sky) -> Bool {
  is_in_frame(camera, flash)
    and has_clear_sight(camera, flash, sky)
    and is_in_range(camera, flash, sky.moon.glare(flash.minute, way_to(camera, flash).compass()))
}

pub spec fn is_true_reason(obstacle: Obstacle, camera: Camera, flash: Flash, sky: Sky) -> Bool {
  way = way_to(camera, flash)
  match obstacle {
    :under_storm => is_under_a_storm(camera, flash.minute, sky)
    :beside_frame => not is_between_the_edges(camera, flash)
    :above_frame => way.km() < camera.lens.nearest_km
    :hills => not is_clear_of_hills(camera, flash)
    :cloud => not is_clear_of_cloud(sky, camera.place(), flash.place, flash.minute)
    :too_far => not is_in_range(camera, flash, 0)
    :moonlight => is_in_range(camera, flash, 0)
      and not is_in_range(camera, flash, sky.moon.glare(flash.minute, way.compass()))
  }
}

// The order is: under the storm, out of frame, too close, hills, cloud, too far, moonlight.
spec fn has_no_earlier_cause(obstacle: Obstacle, camera: Camera, flash: Flash, sky: Sky) -> Bool {
  is_outside = not is_under_a_storm(camera, flash.minute, sky)
  match obstacle {
    :under_storm => true
    :beside_frame => is_outside
    :above_frame => is_outside and is_between_the_edges(camera, flash)
    :hills => is_outside and is_in_frame(camera, flash)
    :cloud => is_outside and is_in_frame(camera, flash) and is_clear_of_hills(camera, flash)
    :too_far | :moonlight =>
      is_outside and is_in_frame(camera, flash) and has_clear_sight(camera, flash, sky)
  }
}

spec fn way_to(camera: Camera, flash: Flash) -> Offset { camera.place().to(flash.place) }

spec fn is_in_frame(camera: Camera, flash: Flash) -> Bool {
  is_between_the_edges(camera, flash) and way_to(camera, flash).km() >= camera.lens.nearest_km
}

spec fn is_between_the_edges(camera: Camera, flash: Flash) -> Bool {
  is_inside_wedge(camera.lens, camera.place().to(camera.aim.center()), way_to(camera, flash))
}

spec fn is_inside_wedge(lens: Lens, aim: Offset, way: Offset) -> Bool {
  opaque
  ahead = aim.east * way.east + aim.south * way.south
  right = aim.east * way.south - aim.south * way.east
  edge = ahead * lens.half_width
  ahead > 0 and -edge <= 1000 * right <= edge
}

spec fn is_in_range(camera: Camera, flash: Flash, glare: Int) -> Bool {
  way_to(camera, flash).km() * 10_000
    <= flash.sprite.range_km * camera.lens.range_percent * (100 - glare)
}

spec fn has_clear_sight(camera: Camera, flash: Flash, sky: Sky) -> Bool {
  is_clear_of_hills(camera, flash)
    and is_clear_of_cloud(sky, camera.place(), flash.place, flash.minute)
}

spec fn is_clear_of_hills(camera: Camera, flash: Flash) -> Bool {
  way = way_to(camera, flash)
  match camera.town.skyline(way.compass()) {
    :plain => true
    :hills => way.km() <= 260
    :mountains => way.km() <= 160
  }
}

spec fn is_clear_of_cloud(sky: Sky, here: Point, place: Point, minute: Minute) -> Bool {
  way = here.to(place)
  (every bank in sky.banks {
    not passes_through(way, here.to(bank.center_at(minute)), bank.radius_km)
  })
    and every storm in sky.storms {
      not passes_through(way, here.to(storm.anvil.center_at(minute)), storm.anvil.radius_km)
    }
}

pub spec fn is_under_a_storm(camera: Camera, minute: Minute, sky: Sky) -> Bool {
  any storm in sky.storms {
    center = camera.place().to(storm.anvil.center_at(minute))
    center.east * center.east + center.south * center.south
      <= storm.anvil.radius_km * storm.anvil.radius_km
  }
}

// Some point of the line of sight is both low enough for cloud and inside this one.
spec fn passes_through(way: Offset, center: Offset, radius: Int) -> Bool {
  any done: Int {
    any whole: Int { is_in_cloud_at(way, center, radius, done, whole) }
  }
}

// This is about the point that's `done / whole` of the way to the flash.
spec fn is_in_cloud_at(way: Offset, center: Offset, radius: Int, done: Int, whole: Int) -> Bool {
  east = whole * center.east - done * way.east
  south = whole * center.south - done * way.south
  whole > 0
    and 0 <= 60 * done <= 15 * whole
    and east * east + south * south <= radius * radius * whole * whole
}

spec fn nearest_is_inside(way: Offset, center: Offset, radius: Int) -> Bool {
  along = center.dot(way)
  if along <= 0 { return is_in_cloud_at(way, center, radius, 0, 1) }
  if 4 * along >= way.length_squared() { return is_in_cloud_at(way, center, radius, 1, 4) }
  is_in_cloud_at(way, center, radius, along, way.length_squared())
}

// If any low point of the line of sight is in a cloud, then so is the one nearest to its center.
proof fn nearest_is_inside_too(way: Offset, center: Offset, radius: Int, done: Int, whole: Int) {
  claim if is_in_cloud_at(way, center, radius, done, whole) {
    nearest_is_inside(way, center, radius)
  }

  if not is_in_cloud_at(way, center, radius, done, whole) { return }
  c = center.length_squared()
  a = center.dot(way)
  w = way.length_squared()
  if a <= 0 { return }  // The nearest point is the camera, which needs no lemma.
  if 4 * a >= w {
    nearest_at_end(c, a, w, radius * radius, done, whole)
  } else {
    nearest_between(c, a, w, radius * radius, done, whole)
  }
}

// In these two, the square of the gap at t = done / whole is c - 2at + wt², and it's at most r.
proof fn nearest_at_end(c: Int, a: Int, w: Int, r: Int, done: Int, whole: Int) {
  require whole > 0, 0 <= 4 * done <= whole, 0 <= w <= 4 * a
  require whole * whole * c - 2 * whole * done * a + done * done * w <= r * whole * whole
  claim 16 * c - 8 * a + w <= 16 * r
}

proof fn nearest_between(c: Int, a: Int, w: Int, r: Int, done: Int, whole: Int) {
  require whole > 0, w > 0
  require whole * whole * c - 2 * whole * done * a + done * done * w <= r * whole * whole
  claim w * w * c - w * a * a <= r * w * w

  mul_monotonic(whole * whole * c - 2 * whole * done * a + done * done * w, r * whole * whole, w)
  prove (whole * a - done * w) * (whole * a - done * w) >= 0
  if w * c - a * a > r * w { mul_monotonic(r * w + 1, w * c - a * a, whole * whole) }
  mul_monotonic(w * c - a * a, r * w, w)
}
