// The game's own instructions.
import ./atlas { Terrain }
import ./camera { Lens }
import ./crew
import ./geometry
import ./grants
import ./hours
import ./night { Spread }
import ./page { Page }
import ./summer
import ./weather { Sprite }

pub const welcome = """
  A SUMMER CHASING SPRITES

  Sprites are brief red glows, far above a thunderstorm. From under the storm you
  see only rain. You have two vans, two cameras and four weeks. Put Ada's crew and
  Ben's about six squares from a storm, on different sides of it, and catch the
  same flash with both. Those pairs earn the fuel to go on.

  Type help for the commands, or rules for the fine print.
  """

pub const help = """
  Study
    map             the map and tonight's forecasts (or just press Enter)
    map hattie      one forecast's storms and cloud: bureau, model or hattie
    scout k7        the towns that look toward a square, and the drives to them
    record          how each forecaster has done so far
  Give orders, to ada, ben or both. The words may come in any order.
    ada kiowa k3    drive to Kiowa (kio will do) and point the camera at K3
    ben long        use the long lens, or go back to the wide one
    both 23-03      watch only from 23:00 to 03:00, which saves sleep
    ada rest        cancel her orders. With a town, drive there and go to bed
    undo            take back the last order
    plan            the cost of tonight's orders, and what they might catch
  Then
    go              let the night pass. A crew with no square to watch rests
    log, map last   last night's log, and what its weather really was
    rules, help, quit
  """

pub fn rules() -> Page {
  var page = Page {}
  page.say(
    "A square is {geometry.square_km} km. The night's weather is fixed before you give any orders, and the forecasts are guesses at it. A storm is at its square halfway through its hours.",
    "Weather  ",
  )
  page.say(
    "The {describe_lens(:wide)}. The {describe_lens(:long)}, but it reaches {Lens.long.range_percent - 100}% farther. A camera stays on its square all night.",
    "Frame    ",
  )
  ranges = Sprite.all.map(sprite => "a {sprite.title} to {sprite.range_km} km").join(", ")
  page.say(
    "The wide lens records {ranges}. A full moon takes 15% off that, or 45% if you look within a compass point of it.",
    "Range    ",
  )
  page.say(
    "Any cloud on the nearest quarter of the way to a flash hides it, and that includes a storm's own. A storm's hours are when it makes sprites. Its cloud is there all night.",
    "Cloud    ",
  )
  page.say(
    "Only the square next to the town counts, in the direction of the flash. Hills hide what's beyond {hidden_beyond(:hills)} km, and peaks what's beyond {hidden_beyond(:mountains)} km.",
    "Hills    ",
  )
  page.say(
    "The vans leave at {hours.clock(crew.departure)}, do {crew.km_an_hour} km/h, and burn 1 L every {crew.km_a_liter} km. It's dark {hours.span(hours.dusk, hours.dawn)}.",
    "Fuel     ",
  )
  page.say(
    "An hour of driving or watching spends an hour of sleep. A crew gets {crew.sleep_regained_daily / 60} hours back each day, and can store {crew.most_sleep / 60}.",
    "Sleep    ",
  )
  values = Sprite.all.map(sprite => "{sprite.title} {sprite.points}").join(", ")
  page.say(
    "Both crews have to record the same flash, from at least {Spread.fair.least_degrees} degrees apart. Points: {values}. They double from {Spread.wide.least_degrees} degrees.",
    "Pairs    ",
  )
  targets = List.filled_by(summer.weeks, week => "{grants.target(week)}").join(", ")
  page.say(
    "The four weeks need {targets} points, each counted afresh. A grant is {grants.base_liters} L, and {grants.liters_a_point} L for each of the week's points. A second missed grant ends the expedition.",
    "Grants   ",
  )
  page
}

fn describe_lens(lens: Lens) -> Text {
  "{lens} lens sees {lens.degrees} degrees across and nothing nearer than {lens.nearest_km} km"
}

fn hidden_beyond(terrain: Terrain) -> u16 {
  terrain.hides_beyond_km else panic("that's high ground")
}
