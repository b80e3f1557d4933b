// Makes a whole summer's weather from a seed, and from nothing else.
import math { tau }
import random { Rng }
import ./geometry { Offset, Point }
import ./hours
import ./moon { Moon }
import ./weather { Cloud, Flash, Sky, Sprite, Storm, Strength, Weather }

pub const weeks = 4
pub const nights_a_week = 7
pub const nights = weeks * nights_a_week

// Every week has these nights in some order, so that no grant is lost to a week without storms.
const storms_of_a_week: List<List<Strength>> = [
  [],
  [:weak],
  [:weak, :weak],
  [:strong],
  [:strong],
  [:strong, :weak],
  [:severe, :weak],
]

// The part of the map where storms are at their height.
const storm_country_from = Point { east: 140, south: 60 }
const storm_country_to = Point { east: 880, south: 580 }

pub fn make_weather(seed: u32) -> List<Weather> {
  var rng = random.stream(seed, 0), summer = List<Weather>()
  first_moon = rng.below(moon.cycle_days)

  // The main storm forms near last night's, so where a crew ends one night matters for the next.
  var focus = anywhere(edit rng)
  for _ in 0..weeks {
    var week = copy storms_of_a_week
    rng.shuffle(edit week)

    // A game shouldn't open with nothing to chase.
    if summer.is_empty() and week[0].is_empty() { week.swap(0, 3) }
    for strengths in week {
      focus = step_in_storm_country(edit rng, focus, 80, 260)
      moon = Moon { age: (first_moon + summer.size) % moon.cycle_days }
      summer.push(make_night(edit rng, focus, strengths, moon))
    }
  }

  summer
}

fn make_night(edit rng: Rng, focus: Point, strengths: [Strength], moon: Moon) -> Weather {
  wind = Offset { east: rng.between(8, 28), south: rng.between(-14, 14) }
  var storms = List<Storm>(), flashes = List<Flash>()
  for index, strength in strengths {
    center = if index == 0 { focus } else { step_in_storm_country(edit rng, focus, 280, 420) }
    storm = make_storm(edit rng, center, wind, strength)
    flashes += make_flashes(edit rng, storm)
    storms.push(storm)
  }

  var banks = List<Cloud>()
  for _ in 0..rng.between(2, 5) {
    center = anywhere(edit rng)
    banks.push(Cloud {
      center,
      as_of: hours.halfway,
      drift: wind,
      radius_km: u8(rng.between(50, 100)),
    })
  }

  flashes.sort_by(flash => flash.minute)
  Weather { sky: Sky { storms, banks, moon }, flashes }
}

pub fn make_storm(edit rng: Rng, center: Point, wind: Offset, strength: Strength) -> Storm {
  length = 60 * rng.between(3, 5)
  starts = 30 * rng.between(1, (hours.dawn - length) / 30)
  anvil = Cloud { center, as_of: starts + length / 2, drift: wind, radius_km: strength.anvil_km }
  Storm { anvil, strength, starts, ends: starts + length }
}

// Stronger storms make more sprites, and grander ones.
fn make_flashes(edit rng: Rng, storm: Storm) -> List<Flash> {
  odds: [F64; 4] = match storm.strength {
    :weak => [4.0, 4.0, 2.0, 0.2]
    :strong => [2.5, 4.0, 3.0, 0.8]
    :severe => [2.0, 3.0, 3.5, 1.8]
  }

  var flashes = List<Flash>()
  usual_count = storm.strength.sprites_an_hour * (storm.ends - storm.starts) / 60
  for _ in 0..usual_count + rng.between(-1, 2) {
    minute = rng.between(storm.starts, storm.ends - 1)
    place = storm.anvil.center_at(minute).moved(any_way(edit rng, 0, storm.anvil.radius_km / 2))
    kind = rng.weighted(odds) else panic("the odds are positive")
    flashes.push(Flash { minute, place, sprite: Sprite.all[kind] })
  }

  flashes
}

pub fn anywhere(edit rng: Rng) -> Point {
  Point {
    east: rng.between(storm_country_from.east, storm_country_to.east),
    south: rng.between(storm_country_from.south, storm_country_to.south),
  }
}

// Storm country is wide enough for each of the steps that are asked for, so this soon ends.
fn step_in_storm_country(edit rng: Rng, from: Point, least_km: Int, most_km: Int) -> Point {
  loop {
    var step = any_way(edit rng, least_km, most_km)

    // Rounding takes less than a kilometer off each way, which can leave the step too short.
    if step.km() < least_km {
      step = Offset { east: step.east + step.east.sign(), south: step.south + step.south.sign() }
    }

    next = from.moved(step)
    if storm_country_from.east <= next.east <= storm_country_to.east
        and storm_country_from.south <= next.south <= storm_country_to.south {
      return next
    }
  }
}

// A step in a random direction, of about a length between these.
pub fn any_way(edit rng: Rng, least_km: Int, most_km: Int) -> Offset {
  km = F64(rng.between(least_km, most_km))
  angle = tau * rng.float()
  Offset { east: whole_km(km * angle.cos()), south: whole_km(km * angle.sin()) }
}

fn whole_km(km: F64) -> Int { km.trunc().to_int() else panic("a step is finite") }
