// Types whole summers into the game, and keeps a player's own accounts from the text that comes
// back. The rules and numbers here are written out from the manual, and not taken from the game.
import ./crew { Orders }
import ./hours
import ./page { Page }
import ./players { Style }
import ./reading { flash_rows, single_spaced }
import ./session { Session }

const targets = [15, 25, 35, 45]

data Tally { flashes: Int = 0, pictures: Int = 0, pairs: Int = 0, points: Int = 0 }

data Accounts {
  nights: Int = 0,
  km: Int = 0,
  fuel: Int = 220,
  week_points: Int = 0,
  misses: Int = 0,
  summer: Tally = Tally {},
}

fn Tally.add(edit self, cells: [Text]) {
  pictures = cells.count(cell => cell == "CAPTURED")
  @flashes += 1
  @pictures += pictures
  expect cells.size == if pictures == 2 { 6 } else { 5 }
  if pictures < 2 { return }

  degrees = number(cells[5].cut(' ').0)
  worth = match cells[1] {
    "wisp" | "column" => 1
    "carrot" => 2
    "jellyfish" => 4
    else => panic("no such sprite")
  }

  points = if degrees >= 60 { 2 * worth } else if degrees >= 20 { worth } else { 0 }
  expect cells[5] == if points > 0 { "{degrees} deg, +{points}" } else { "{degrees} deg, no use" }
  @pairs += 1
  @points += points
}

fn Tally.words(self) -> Text {
  "{@flashes.with_noun("flash", "flashes")}, {@pictures.with_noun("picture", "pictures")}, {@pairs.with_noun("pair", "pairs")}: {@points.with_noun("point", "points")}."
}

fn number(digits: Str) -> Int { digits.to_int() else panic("{digits} isn't a number") }

fn between(text: Str, before: Str, after: Str) -> Str {
  rest = text.cut_text(before).1 else panic("there's no '{before}' in: {text}")
  rest.cut_text(after).0
}

// Returns what the plan promises that the next morning will say of the crews.
fn Accounts.read_plan(edit self, plan: Str) -> List<Text> {
  var liters = 0, promises = List<Text>()
  for name in ["Ada", "Ben"] {
    trip = between(plan, "{name}: ", "Sleep tomorrow")
    stays = trip.starts_with("stays")
    km = if stays { 0 } else { number(between(trip, "drives ", " km")) }
    town = between(trip, if stays { "stays in " } else { " km to " }, ",")
    sleep = between(plan, "{name}: {trip}Sleep tomorrow: ", ".")
    promises.push("{name} is in {town}, with {sleep} of sleep to spend.")
    liters += (km + 9) / 10
    @km += km
  }

  @fuel -= liters
  expect @fuel >= 0 and plan.contains("This burns {liters} L of fuel, and leaves {@fuel} L.")
  promises
}

fn Accounts.read_log(edit self, page: Page) {
  log = page.text()
  var night = Tally {}
  for row in flash_rows(page.lines) {
    cells = reading.cells(row)
    night.add(cells)
    @summer.add(cells)
  }

  @nights += 1
  @week_points += night.points
  expect log.starts_with("== Night {@nights}, the morning log ==")
  expect log.lines().has(night.words()) == (night.flashes > 0)
  expect log.contains("No storm formed") == (night.flashes == 0)
  expect log.contains("The night's best pair") == (night.points > 0)
  expect log.contains("REVIEW") == (@nights % 7 == 0)
  if @nights % 7 == 0 { @read_review(single_spaced(log)) }
}

fn Accounts.read_review(edit self, log: Str) {
  week = @nights / 7
  is_met = @week_points >= targets[week - 1]
  if not is_met { @misses += 1 }
  verdict: Text = match (is_met, week) {
    (true, 4) => "The foundation will pay for another summer."
    (false, 4) => "There will be no grant next summer."
    (true, _) => "The next grant is yours: {150 + @week_points} L of fuel."
    else => if @misses == 1 { "There's no grant. Go on" } else { "That's a second miss" }
  }

  expect log.contains(
    "WEEK {week} REVIEW: {@week_points.with_noun("point", "points")}, of {targets[week - 1]} needed. {verdict}"
  )
  if is_met and week < 4 { @fuel += 150 + @week_points }
  @week_points = 0
}

fn Accounts.status(self) -> Text {
  left = (7 - @nights % 7).with_noun("night", "nights")
  "Fuel: {@fuel} L. Next grant: {@week_points} of {targets[@nights / 7]} points, with {left} to go."
}

fn words_for(orders: Orders) -> Text {
  aim = orders.aim else panic("the simulated players always watch")
  "{orders.town} {aim.label()} {orders.lens} {hours.span(orders.hours.from, orders.hours.until)}"
}

// The crews stay in bed for all of `idle_week`, which counts from 1.
fn play(style: Style, seed: u32, idle_week: Int? = none) -> Accounts {
  var session = Session(seed), accounts = Accounts {}
  loop {
    afternoon = session.respond("").lines
    expect afternoon[0].starts_with("== Day {accounts.nights + 1} of 28, afternoon ==")
    expect afternoon.has(accounts.status())
    if idle_week != accounts.nights / 7 + 1
        and players.choose(style, session.game) is some(orders) {
      _ = session.respond("ada {words_for(orders[0])}")
      _ = session.respond("ben {words_for(orders[1])}")

      // The two careless styles don't check that their drives and aims are possible.
      expect session.game.orders == orders or style is :tourist | :homebody
    }

    promises = accounts.read_plan(single_spaced(session.respond("plan").text()))
    page = session.respond("go")
    accounts.read_log(page)
    morning = page.text()
    expect session.is_over() == (accounts.nights == 28 or accounts.misses == 2)
    expect morning.contains("The end of the summer") == session.is_over()
    if session.is_over() {
      expect single_spaced(morning).contains(
        "In {accounts.nights} nights and {accounts.km.with_commas()} km: {accounts.summer.words()}"
      )
      return accounts
    }

    expect morning.lines().has(accounts.status())
    expect promises.all(promise => morning.lines().has(promise))
    expect morning.starts_with(session.respond("log").text())
  }
}

test "all summer, the fuel, sleep, points and grants are what the player's own accounts say" (
  style: Style,
  seed: u32,
) {
  set_time_limit(120s)
  expect play(style, seed).nights >= 14
}

// The seeds are picked to reach each ending. If you change the weather, you may need others.
test "the accounts hold however the summer ends" {
  (seed, idle_week, nights, misses) =
    each((0, 0, 28, 0), (0, 1, 28, 1), (0, 4, 28, 1), (1, 2, 28, 2), (3, 2, 21, 2), (7, 1, 14, 2))

  accounts = play(:trusting, u32(seed), idle_week)
  expect accounts.nights == nights and accounts.misses == misses
}
