import random
import ./moon { Moon }
import ./samples { dark }
import ./summer
import ./weather { Sprite, Storm }

// Jasper is at I9, with open country to the east and hills to the west.
const looking_east = Camera { town: :jasper, aim: Square { column: 15, row: 8 }, lens: :wide }

fn from_jasper(east: Int, south: Int) -> Point {
  looking_east.place().moved(Offset { east, south })
}

fn flash_at(east: Int, south: Int, sprite: Sprite = :carrot) -> Flash {
  Flash { minute: 180, place: from_jasper(east, south), sprite }
}

fn cloud_at(east: Int, south: Int, radius_km: u8) -> Cloud {
  Cloud {
    center: from_jasper(east, south),
    as_of: 180,
    drift: Offset { east: 20, south: 0 },
    radius_km,
  }
}

test "the edges of the frame" {
  side = each(1, -1)
  expect looking_east.obstacle(flash_at(200, 115 * side), dark) is none
  expect looking_east.obstacle(flash_at(200, 116 * side), dark) == :beside_frame
  expect looking_east.obstacle(flash_at(-200, 0), dark) == :beside_frame
  expect looking_east.obstacle(flash_at(110, 0), dark) is none
  expect looking_east.obstacle(flash_at(109, 0), dark) == :above_frame

  long = Camera { ..looking_east, lens: :long }
  expect long.obstacle(flash_at(200, 53 * side), dark) is none
  expect long.obstacle(flash_at(200, 54 * side), dark) == :beside_frame
  expect long.obstacle(flash_at(189, 0), dark) == :above_frame
}

test "a cloud blocks the view only where the line of sight is low" {
  flash = flash_at(400, 0)
  behind = each((0, 0), (-50, 0), (60, 50), (150, 0))
  clear = each((-51, 0), (60, 51), (151, 0), (400, 0))
  expect looking_east.obstacle(flash, Sky { ..dark, banks: [cloud_at(behind.0, behind.1, 50)] })
    == :cloud
  expect looking_east.obstacle(flash, Sky { ..dark, banks: [cloud_at(clear.0, clear.1, 50)] })
    is none
}

test "a cloud drifts out of the way" {
  sky = Sky { ..dark, banks: [cloud_at(140, 0, 50)] }
  expect looking_east.obstacle(flash_at(400, 0), sky) == :cloud
  expect looking_east.obstacle(Flash { ..flash_at(400, 0), minute: 240 }, sky) is none
}

test "under one storm, even another's sprites are hidden" {
  storm = Storm { anvil: cloud_at(-30, 0, 60), strength: :weak, starts: 0, ends: 60 }
  expect looking_east.obstacle(flash_at(250, 0), Sky { ..dark, storms: [storm] }) == :under_storm
}

test "hills hide distant flashes, which are low in the sky" {
  looking_west = Camera { ..looking_east, aim: Square { column: 0, row: 8 } }
  expect looking_west.obstacle(flash_at(-260, 0), dark) is none
  expect looking_west.obstacle(flash_at(-261, 0), dark) == :hills
}

test "range depends on the sprite, the lens and the moon" {
  expect looking_east.obstacle(flash_at(240, 0, :wisp), dark) is none
  expect looking_east.obstacle(flash_at(241, 0, :wisp), dark) == :too_far
  expect Camera { ..looking_east, lens: :long }.obstacle(flash_at(360, 0, :wisp), dark) is none

  full_moon = Sky { ..dark, moon: Moon { age: 15 } }
  expect looking_east.obstacle(flash_at(340, 0), full_moon) is none
  expect looking_east.obstacle(flash_at(341, 0), full_moon) == :moonlight
  expect looking_east.obstacle(Flash { ..flash_at(221, 0), minute: 0 }, full_moon) == :moonlight
}

// This uses trigonometry, and walks up the line of sight, where the game uses whole numbers.
test "a recorded flash is in frame, and no cloud is on the way up to it" (seed: u16) {
  var rng = random.new(seed), recorded = 0
  for night in summer.make_weather(seed) {
    for flash in night.flashes {
      aim = flash.place.moved(summer.any_way(edit rng, 0, 150)).square() else continue
      camera = Camera {
        town: Town.all[rng.below(Town.all.size)],
        aim,
        lens: Lens.all[rng.below(2)],
      }

      if camera.obstacle(flash, night.sky) is not none { continue }
      recorded += 1
      here = camera.place()
      way = here.to(flash.place)
      expect way.degrees_from(here.to(aim.center())) <= camera.lens.degrees / 2
      for cloud in night.sky.banks + night.sky.storms.map(storm => storm.anvil) {
        center = here.to(cloud.center_at(flash.minute))
        for height_km in 0..=15 {
          part = F64(height_km) / 60.0
          gap = (F64(center.east) - part * F64(way.east)).hypot(
            F64(center.south) - part * F64(way.south)
          )
          expect gap > F64(cloud.radius_km)
        }
      }
    }
  }

  expect recorded > 0
}

test "each lens is as wide as the degrees that the rules give" {
  lens = each(Lens.all)
  expect (F64(lens.half_width) - 1000.0 * (F64(lens.degrees) / 2.0).to_radians().tan()).abs() < 0.5
}
