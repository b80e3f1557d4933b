import ./atlas { Town }
import ./crew { Crew, Hours, Orders }
import ./geometry { Point, Square }
import ./samples { dark, square }
import ./weather { Sprite }

fn flash_over(label: Str, minute: Int = 180, sprite: Sprite = :carrot) -> Flash {
  Flash { minute, place: square(label).center(), sprite }
}

fn watching(town: Town, aim: Str, hours: Hours = crew.all_night) -> Itinerary {
  Crew { town, sleep: crew.most_sleep }.itinerary(Orders { town, aim: square(aim), hours })
    else panic("too tired")
}

fn log_of(first: Itinerary, second: Itinerary, flashes: List<Flash>) -> List<Entry> {
  observe([first, second], Weather { sky: dark, flashes })
}

test "a pair is worth more from a wider angle, and nothing from the same one" {
  (town, pair, points) = each(
    (Town.jasper, Pair { degrees: 0, spread: :narrow }, 0),
    (Town.fossil, Pair { degrees: 45, spread: :fair }, 2),
    (Town.tipton, Pair { degrees: 130, spread: :wide }, 4),
  )

  log = log_of(watching(:jasper, "o9"), watching(town, "o9"), [flash_over("o9")])
  expect log[0].pair == pair and total_points(log) == points
}

test "pictures of two flashes in the same minute aren't a pair" {
  log = log_of(watching(:jasper, "o9"), watching(:jasper, "i3"), [
    flash_over("o9"),
    flash_over("i3"),
  ])
  expect log[0].outcomes == [:captured, :missed(:beside_frame)]
  expect log[1].outcomes == [:missed(:beside_frame), :captured]
  expect log.all(entry => entry.pair is none) and total_points(log) == 0
}

test "a watch includes its first minute and not its last" {
  flashes = [59, 60, 119, 120].map(minute => flash_over("o9", minute))
  log = log_of(
    watching(:jasper, "o9", Hours { from: 60, until: 120 }),
    watching(:fossil, "o9"),
    flashes,
  )
  expect log.map(entry => entry.outcomes[0]) == [:asleep, :captured, :captured, :asleep]
  expect log.map(entry => entry.points()) == [0, 2, 2, 0]
}

test "a crew on the road sees nothing" {
  late = Crew { town: :jasper, sleep: crew.most_sleep }.itinerary(Orders {
    town: :lamar,
    aim: square("o9"),
  }) else panic("too tired")

  log = log_of(late, late, [flash_over("o9", 53), flash_over("o9", 54)])
  expect log.map(entry => entry.outcomes[0]) == [:driving, :captured]
}

// Degrees are rounded, so a pair scores from 19.5 and doubles from 59.5. This checks that in whole
// numbers, with the tangents of those angles in trillionths.
test "the spread agrees with the true angle between the two views" {
  first = each(Offset { east: 300, south: 0 }, Offset { east: -123, south: 217 })
  for east in -400..=400 by 3 {
    for south in -400..=400 by 7 {
      second = Offset { east, south }
      across = first.cross(second).abs() * 1_000_000_000_000
      along = first.dot(second)
      expected: Spread = if across == 0 and along >= 0 or across < along * 354_118_572_531 {
        :narrow
      } else if across < along * 1_697_663_119_326 {
        :fair
      } else {
        :wide
      }

      expect spread(first.degrees_from(second)) == expected
    }
  }
}

// This is the flash at 22:15 on night 10 of seed 401511. Its angle is a hair over 19.5 degrees.
test "a pair that the log gives as 20 degrees scores" {
  flash = Flash { minute: 75, place: Point { east: 664, south: 56 }, sprite: :jellyfish }
  trips = [Town.ione, Town.quill].map(town => {
    Crew { town, sleep: crew.most_sleep }.itinerary(Orders { town, aim: square("q2"), lens: :long })
      else panic("too tired")
  })

  log = log_of(trips[0], trips[1], [flash])
  expect log[0].pair?.degrees == 20
  expect total_points(log) == 4
}
