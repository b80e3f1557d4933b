import ./crew { Orders }
import ./geometry { Point, Square }
import ./night { Pair }
import ./weather { Flash }

const carrot = Flash { minute: 130, place: Point { east: 100, south: 100 }, sprite: :carrot }

const sample: List<Entry> = [
  Entry { flash: carrot, outcomes: [:captured, :missed(:hills)], pair: none },
  Entry {
    flash: carrot,
    outcomes: [:captured, :captured],
    pair: Pair { degrees: 12, spread: :narrow },
  },
  Entry {
    flash: carrot,
    outcomes: [:captured, :captured],
    pair: Pair { degrees: 75, spread: :wide },
  },
]

expect sample.map(entry => describe_pair(entry)) == ["", "12 deg, no use", "75 deg, +4"]
expect tally(sample) == "3 flashes, 5 pictures, 2 pairs: 4 points."
expect best_pair(sample) == sample[2]
expect best_pair(sample[..2]) is none
expect mirrored(`(/ |`) == `| \)`
expect Sprite.all.all(sprite => drawing(sprite).all(row => row.size == picture_width))

test "the log prints a line for each flash, with what each crew made of it" (
  seed: u16,
  aim: Square,
) {
  var game = Expedition(seed)
  for _ in 0..3 {
    game.give_orders([Orders { town: :fossil, aim }, Orders { town: :otis, aim }])
    game.pass_night()
    log = game.mornings[game.day() - 1].log
    lines = morning_log(game).lines
    expect (lines + last_night_map(game).lines).all(line => line.size <= 80)

    rows = lines.filter(line => line.get(4) == ':' and line[2].is_digit())
    expect rows.size == log.size
    for index, entry in log {
      cells =
        rows[index].split_text("  ").map(cell => cell.trim()).filter(cell => not cell.is_empty())
      expect cells[0] == hours.clock(entry.flash.minute) and cells[1] == entry.flash.sprite.name
      expect cells[3] == entry.outcomes[0].text() and cells[4] == entry.outcomes[1].text()
      expect (cells.size == 6) == (entry.pair is not none)
    }
  }
}

test "each review says what comes next" {
  expect describe_review(Review { week: 0, points: 99 }, false).ends_with("L of fuel.")
  expect describe_review(Review { week: 0, points: 1 }, false).contains("a second miss ends")
  expect describe_review(Review { week: 1, points: 1 }, true).contains("wants its cameras back")
  expect describe_review(Review { week: 3, points: 1 }, true).contains("no grant next summer")
  expect describe_review(Review { week: 3, points: 99 }, true).contains("pay for another summer")
}
