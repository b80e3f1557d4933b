import ./reading { unwrapped }
import ./typing { PageLine, reply }

test "orders add up, and both gives them to each crew" {
  plan = unwrapped(reply(["ada kiowa", "ben otis long", "both s7 23-03"]))
  expect plan.contains(
    "Kiowa, arriving at 18:53, and watches S7 through the wide lens, 23:00-03:00"
  )
  expect plan.contains("Otis, arriving at 19:14, and watches S7 through the long lens, 23:00-03:00")
  expect plan.contains("This burns 37 L")
}

test "a watch can be ordered for the hours that a forecast gives" {
  expect reply([""]).contains("R6 (Garnet), 22:30-03:30")
  expect unwrapped(reply(["ben otis r6 22:30-03:30"]))
    .contains("through the wide lens, 22:30-03:30.")
}

test "a refused order says why, and changes nothing for either crew" {
  (line, reason) = each(
    ("both l12", "Ben would be standing"),
    ("both kiowa s7 03-23", "Hours run forward"),
    ("both tipton 7", "Hours run forward"),
    ("ada nowhere", "An order is made of"),
  )

  expect reply(["ada s7", line]).starts_with(reason)
  expect reply(["ada s7", line, "plan"]) == reply(["ada s7"])
}

test "a drive is refused without the sleep or the fuel for it" {
  expect reply(["ada alder a9", "go", "ada pawnee"]).starts_with("Ada hasn't enough sleep")
  expect reply(["ben alder a9", "go", "ben pawnee"]).starts_with("Ben hasn't enough sleep")
  expect reply(["both alder", "go", "go", "both fossil"])
    .starts_with("Tonight's drives would burn 138 L, and you have 82 L.")
}

test "an empty tank doesn't end the game, and the crews can still watch from where they are" {
  var session = Session(1)
  for night in 0..11 {
    _ = session.respond(if night % 2 == 0 { "ben otis" } else { "ben nolan" })  // 20 L each way
    _ = session.respond("go")
  }

  expect session.game.fuel == 0 and not session.is_over()
  expect session.respond("both l8").text().contains("This burns 0 L of fuel, and leaves 0 L.")
  expect session.game.trips.all(trip => trip.watch is not none)
}

test "each crew rests in its own town" {
  expect reply(["both kiowa s7", "both rest"]) == reply(["plan"])
}

test "each forecaster's name brings its own map" {
  forecaster = each(Forecaster.all)
  expect reply(["map {forecaster}"]).contains("\n({Int(forecaster) + 1}) {forecaster.title} ")
}

test "there's no log before the first night" {
  expect reply([each("log", "map last")]) == "No night has passed yet."
}

test "studying and changing one's mind don't change the night" {
  direct = reply(["ada kiowa s7", "ben otis s7", "go"])
  study = ["map 1", "scout a1", "both jasper b2 long", "record", "both rest", "rules", "help", ""]
  expect reply(study[..] + ["ada kiowa s7", "ben otis s7", "go"]) == direct
}

type Lines = List<PageLine> where it.size <= 40

test "every reply is plain lines that fit the terminal" (seed: u32, lines: Lines, noise: Text) {
  var session = Session(seed)
  for line in lines.map(each => each.text) + [noise[..]] {
    if session.is_over() { break }
    page = session.respond(line)
    expect not page.lines.is_empty()
    expect page.lines.all(row => row.size <= 80 and row.bytes.all(byte => byte is ' '..='~'))
  }
}
