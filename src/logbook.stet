// What the player reads in the morning: captures and misses, the review, and the summer's end.
import ./briefing
import ./crew { Name }
import ./expedition { Expedition, Morning }
import ./grants { Review }
import ./hours
import ./night { Entry }
import ./page { Page, place_label }
import ./summer
import ./weather { Sprite }

pub fn morning_log(game: Expedition) -> Page {
  morning = game.mornings.last() else return Page.of(no_night_yet)
  var page = Page {}
  page.heading("Night {game.day()}, the morning log")
  if morning.sky.storms.is_empty() { page.say("No storm formed, and there were only stars.") }
  for storm in morning.sky.storms { page.say("There was a {briefing.describe_storm(storm)}.") }
  if not morning.log.is_empty() {
    page.blank()
    add_entries(edit page, morning)
  }

  if best_pair(morning.log) is some(best) {
    page.blank()
    add_picture(edit page, best, "The night's best pair")
  }

  if game.day() % summer.nights_a_week == 0 and game.reviews.last() is some(review) {
    page.blank()
    page.say(describe_review(review, game.is_over()))
  }

  page
}

const no_night_yet = "No night has passed yet."

fn add_entries(edit page: Page, morning: Morning) {
  var rows: List<List<Text>> = [
    ["Time", "Sprite", "Over"]
      + Name.all.map(name => "{name.title} in {morning.trips[Int(name)].town.title}")
      + ["Pair"],
  ]
  for entry in morning.log {
    rows.push([
      hours.clock(entry.flash.minute),
      entry.flash.sprite.title,
      place_label(entry.flash.place),
      entry.outcomes[0].text(),
      entry.outcomes[1].text(),
      describe_pair(entry),
    ])
  }

  page.add_table(rows)
  page.blank()
  page.say(tally(morning.log))
}

fn describe_pair(entry: Entry) -> Text {
  pair = entry.pair else return ""
  if pair.spread == :narrow {
    "{pair.degrees} deg, no use"
  } else {
    "{pair.degrees} deg, +{entry.points()}"
  }
}

fn tally(log: [Entry]) -> Text {
  pictures = log.sum(entry => entry.outcomes.count(outcome => outcome == :captured))
  pairs = log.count(entry => entry.pair is not none)
  "{log.size.with_noun("flash", "flashes")}, {pictures.with_noun("picture", "pictures")}, {pairs.with_noun("pair", "pairs")}: {night.total_points(log).with_noun("point", "points")}."
}

fn best_pair(log: [Entry]) -> Entry? {
  best = try log.max_by(entry => entry.points())
  if best.points() > 0 { best } else { none }
}

// Prints the two views side by side. The second is mirrored, as if it were seen from around it.
fn add_picture(edit page: Page, entry: Entry, caption: Str) {
  page.say(
    "{caption}: a {entry.flash.sprite.title} over {place_label(entry.flash.place)}, at {hours.clock(entry.flash.minute)}."
  )
  edge = "+{"-".repeat(picture_width)}+"
  page.add_text("  {edge}  {edge}")
  for row in drawing(entry.flash.sprite) { page.add_text("  |{row}|  |{mirrored(row)}|") }
  page.add_text("  {edge}  {edge}")
}

const picture_width = 19

fn drawing(sprite: Sprite) -> [Str; 5] {
  match sprite {
    :wisp => [
      ` .                 `,
      `         ,     .   `,
      `        (:         `,
      `         '         `,
      `____.--~~~~-.______`,
    ]
    :column => [
      `     .  |   .    . `,
      `     |  |  ||      `,
      ` .   |  !  |!      `,
      `     '  :  '       `,
      `___.--~~~~~~-._____`,
    ]
    :carrot => [
      `  .   \\|//  ,     `,
      `       \#/  \|/    `,
      `        #    !   . `,
      `       /|    '     `,
      `__.--~~~~~~~~-.____`,
    ]
    :jellyfish => [
      ` .  .-=#####=-.    `,
      `   (###########) . `,
      `    /|(|/|\||)\    `,
      `   ' ( :/ | :\ '   `,
      `_.-~~~~~~~~~~~~-.__`,
    ]
  }
}

fn mirrored(row: Str) -> Text {
  var mirror = ""
  for char in row.char_list().reversed() {
    mirror.push_char(match char {
      '/' => '\\'
      '\\' => '/'
      '(' => ')'
      ')' => '('
      else => char
    })
  }

  mirror
}

fn describe_review(review: Review, is_last: Bool) -> Text {
  verdict: Text = if review.is_passed() and is_last {
    "The foundation will pay for another summer."
  } else if review.is_passed() {
    "The next grant is yours: {review.liters()} L of fuel."
  } else if review.week == summer.weeks - 1 {
    "There will be no grant next summer."
  } else if is_last {
    "That's a second miss, and the foundation wants its cameras back."
  } else {
    "There's no grant. Go on with what's in the tank, but a second miss ends the expedition."
  }

  "WEEK {review.week + 1} REVIEW: {review.points.with_noun("point", "points")}, of {grants.target(review.week)} needed. {verdict}"
}

pub fn last_night_map(game: Expedition) -> Page {
  morning = game.mornings.last() else return Page.of(no_night_yet)
  var chart = briefing.sky_chart(morning.sky), page = Page {}
  for entry in morning.log {
    if entry.flash.place.square() is some(square) { chart.mark(square, " * ") }
  }

  chart.mark_crews(morning.trips[0].town, morning.trips[1].town)
  page.add_lines(chart.lines())
  page.say("* a flash, ### a storm at its height, ::: cloud at {hours.clock(hours.halfway)}", "   ")
  page
}

pub fn epilogue(game: Expedition, seed: u32) -> Page {
  log = game.mornings.flat_map(morning => morning.log)
  km = game.mornings.sum(morning => morning.trips[0].km + morning.trips[1].km)
  var page = Page {}
  page.heading("The end of the summer")
  page.say("In {game.day().with_noun("night", "nights")} and {km.with_commas()} km: {tally(log)}")
  if best_pair(log) is some(best) { add_picture(edit page, best, "The summer's best pair") }
  page.say(legacy(night.total_points(log)))
  page.say("To chase the same storms again, start with --seed {seed}.")
  page
}

table legacy(points: Size) -> Str {
  0        => "You come home with some nice pictures of stars."
  1..100   => "The local paper prints one of your pictures, upside down."
  100..200 => "Your pairs make a fine poster at the winter conference."
  200..300 => "Your pairs make a paper, and it's cited by people you've never met."
  else     => "Your pairs make the cover of the journal. Ada and Ben sleep for a week."
}
