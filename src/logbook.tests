import ./crew { Orders }
import ./geometry { Point, Square }
import ./night { Outcome, Pair }
import ./players
import ./reading { cells, flash_rows, map_cell }
import ./weather { Flash }

const carrot = Flash { minute: 130, place: Point { east: 100, south: 100 }, sprite: :carrot }

const sample: List<Entry> = [
  Entry { flash: carrot, outcomes: [:captured, :missed(:hills)], pair: none },
  Entry {
    flash: carrot,
    outcomes: [:captured, :captured],
    pair: Pair { degrees: 12, spread: :narrow },
  },
  Entry {
    flash: carrot,
    outcomes: [:captured, :captured],
    pair: Pair { degrees: 75, spread: :wide },
  },
]

expect sample.map(entry => describe_pair(entry)) == ["", "12 deg, no use", "75 deg, +4"]
expect tally(sample) == "3 flashes, 5 pictures, 2 pairs: 4 points."
expect best_pair(sample) == sample[2]
expect best_pair(sample[..2]) is none
expect mirrored(`(/ |`) == `| \)`
expect Sprite.all.all(sprite => drawing(sprite).all(row => row.size == picture_width))

test "the log prints a line for each flash, with what each crew made of it" (
  seed: u16,
  aim: Square,
) {
  var game = Expedition(seed)
  for _ in 0..3 {
    game.give_orders([Orders { town: :fossil, aim }, Orders { town: :otis, aim }])
    game.pass_night()
    log = game.mornings[game.day() - 1].log
    lines = morning_log(game).lines
    expect (lines + last_night_map(game).lines).all(line => line.size <= 80)

    rows = flash_rows(lines)
    expect rows.size == log.size
    for index, entry in log {
      row = cells(rows[index])
      expect row[0] == hours.clock(entry.flash.minute) and row[1] == entry.flash.sprite.name
      expect row[3] == entry.outcomes[0].text() and row[4] == entry.outcomes[1].text()
      expect (row.size == 6) == (entry.pair is not none)
    }
  }
}

test "each review says what comes next" {
  expect describe_review(Review { week: 0, points: 99 }, false).ends_with("L of fuel.")
  expect describe_review(Review { week: 0, points: 1 }, false).contains("a second miss ends")
  expect describe_review(Review { week: 1, points: 1 }, true).contains("wants its cameras back")
  expect describe_review(Review { week: 3, points: 1 }, true).contains("no grant next summer")
  expect describe_review(Review { week: 3, points: 99 }, true).contains("pay for another summer")
}

test "the log's words name what really happened" {
  (outcome, words) = each(
    (Outcome.captured, "CAPTURED"),
    (Outcome.driving, "on the road"),
    (Outcome.asleep, "asleep"),
    (Outcome.missed(:under_storm), "under the storm"),
    (Outcome.missed(:beside_frame), "out of frame"),
    (Outcome.missed(:above_frame), "too close"),
    (Outcome.missed(:hills), "behind hills"),
    (Outcome.missed(:cloud), "behind cloud"),
    (Outcome.missed(:too_far), "too far"),
    (Outcome.missed(:moonlight), "moonlight"),
  )

  expect outcome.text() == words
}

test "all summer, the log gives the night's real storms and flashes, and each crew's outcome" {
  seed = u32(each(0, 3, 4))
  nights = summer.make_weather(seed)
  for day, afternoon in players.afternoons(seed) {
    var game = copy afternoon
    game.pass_night()
    lines = morning_log(game).lines
    expect lines.filter(line => line.starts_with("There was"))
      == nights[day].sky.storms.map(storm => "There was a {briefing.describe_storm(storm)}.")

    rows = flash_rows(lines)
    expect rows.size == nights[day].flashes.size
    for index, flash in nights[day].flashes {
      entry = night.witness(afternoon.trips, flash, nights[day].sky)
      expect cells(rows[index])[..5].join("|")
        == "{hours.clock(flash.minute)}|{flash.sprite}|{flash.place.square()?.label() else "off map"}|{entry.outcomes[0].text()}|{entry.outcomes[1].text()}"
      if entry.pair is some(pair) { expect rows[index].contains("  {pair.degrees} deg, ") }
    }

    log = game.mornings[day].log
    top = log.map(entry => entry.points()).max() else 0
    if top > 0 and log.first_where(entry => entry.points() == top) is some(best) {
      caption = "The night's best pair: a {best.flash.sprite} over {place_label(best.flash.place)}, at {hours.clock(best.flash.minute)}."
      at = lines.find(caption) else panic("the caption is missing")
      expect lines[at + 3].contains(drawing(best.flash.sprite)[1])
    }

    heading =
      "Time|Sprite|Over|Ada in {game.crews[0].town.title}|Ben in {game.crews[1].town.title}|Pair"
    expect rows.is_empty() or lines.any(line => cells(line).join("|") == heading)
  }
}

test "all summer, last night's map marks its flashes and the crews on its real sky" {
  nights = summer.make_weather(3)
  for day, afternoon in players.afternoons(3) {
    var game = copy afternoon
    game.pass_night()
    shown = last_night_map(game).lines
    sky = briefing.sky_chart(nights[day].sky).lines()
    for row in 0..16 {
      for column in 0..24 {
        square = Square { column, row }
        has_crew = game.crews.map(crew => crew.town.square() == square)
        expected = if has_crew[0] {
          if has_crew[1] { "A+B" } else { "[A]" }
        } else if has_crew[1] {
          "[B]"
        } else if nights[day].flashes.any(flash => flash.place.square() == square) {
          " * "
        } else {
          map_cell(sky, square)
        }

        expect map_cell(shown, square) == expected
      }
    }
  }
}

test "the summer's end pictures its best pair, and judges all of its points" {
  game = players.afternoons(0)[27]
  log = game.mornings.flat_map(morning => morning.log)
  best =
    log.first_where(entry => entry.points() == 8) else panic("it has a wide pair of a jellyfish")
  lines = epilogue(game, 0).lines
  expect lines.has(
    "The summer's best pair: a jellyfish over {place_label(best.flash.place)}, at {hours.clock(best.flash.minute)}."
  )
  expect lines.has(legacy(log.sum(entry => Int(entry.points()))))

  var idle = Expedition(0)
  idle.pass_night()
  expect epilogue(idle, 0).lines.has("You come home with some nice pictures of stars.")
}

expect [0, 1, 99, 100, 199, 200, 299, 300]
    .map(points => legacy(points))
    .chunks_by(words => words)
    .list()
    .map(run => run.size)
  == [1, 2, 2, 2, 1]
