// Three forecasters, who each get the real weather wrong in their own way.
import random { Rng }
import ./geometry { Offset, Point }
import ./hours
import ./moon { Moon }
import ./summer
import ./weather { Cloud, Sky, Storm, Strength }

// A forecaster puts every storm `lean_km` off in one direction, which stays the same all summer,
// and up to `scatter_km` more in any direction. The chances are in percent.
data Faults {
  lean_km: Int,
  scatter_km: Int,
  slip_half_hours: Int,
  cloud_scatter_km: Int,
  misjudges_strength: Int,
  overlooks: Int,  // a weak storm or a bank of cloud
  invents_storm: Int,
}

pub table Forecaster | title: Str | reputation: Str {
  bureau             | "Bureau"   | "is good on timing, and middling on the rest"
  model              | "Model"    | "errs the same way each time, and dreams up storms"
  hattie             | "Hattie"   | "knows clouds and a storm's strength, but is vague on where"
}

// The number that stands for a forecaster on the map, in scouting and in the `map` command.
pub fn Forecaster.number(self) -> Int { Int(self) + 1 }

fn faults(forecaster: Forecaster) -> Faults {
  match forecaster {
    :bureau => Faults {
      lean_km: 50,
      scatter_km: 100,
      slip_half_hours: 1,
      cloud_scatter_km: 80,
      misjudges_strength: 35,
      overlooks: 25,
      invents_storm: 10,
    }
    :model => Faults {
      lean_km: 110,
      scatter_km: 40,
      slip_half_hours: 3,
      cloud_scatter_km: 120,
      misjudges_strength: 50,
      overlooks: 10,
      invents_storm: 35,
    }
    :hattie => Faults {
      lean_km: 0,
      scatter_km: 170,
      slip_half_hours: 2,
      cloud_scatter_km: 30,
      misjudges_strength: 0,
      overlooks: 10,
      invents_storm: 0,
    }
  }
}

// One for each forecaster, in the order of their table.
pub type Forecasts = [Sky; 3]

pub fn Forecaster.sky_in(self, forecasts: Forecasts) -> read Sky { forecasts[Int(self)] }

// Every forecaster is right about the moon, so any one of them will do.
pub fn moon_in(forecasts: Forecasts) -> Moon { Forecaster.bureau.sky_in(forecasts).moon }

pub fn forecast_summer(seed: u32, skies: [Sky]) -> List<Forecasts> {
  var rng = random.stream(seed, 1), all = List<Forecasts>()
  leans = Forecaster.all.map(forecaster => {
    km = faults(forecaster).lean_km
    summer.any_way(edit rng, km, km)
  })

  for sky in skies {
    all.push([
      forecast(edit rng, sky, faults(:bureau), leans[Int(Forecaster.bureau)]),
      forecast(edit rng, sky, faults(:model), leans[Int(Forecaster.model)]),
      forecast(edit rng, sky, faults(:hattie), leans[Int(Forecaster.hattie)]),
    ])
  }

  all
}

fn forecast(edit rng: Rng, truth: Sky, faults: Faults, lean: Offset) -> Sky {
  var storms = List<Storm>(), banks = List<Cloud>()
  for storm in truth.storms {
    if storm.strength == :weak and rng.below(100) < faults.overlooks { continue }
    storms.push(guess_storm(edit rng, storm, faults, lean))
  }

  if rng.below(100) < faults.invents_storm {
    center = summer.anywhere(edit rng)
    wind = truth.banks.first()?.drift else panic("every night has some cloud")
    storms.push(summer.make_storm(edit rng, center, wind, Strength.all[rng.below(2)]))
  }

  for bank in truth.banks {
    if rng.below(100) < faults.overlooks { continue }
    error = summer.any_way(edit rng, 0, faults.cloud_scatter_km)
    banks.push(Cloud { ..bank, center: bank.center.moved(error) })
  }

  // They're listed from west to east, so that the order doesn't give away an invented one.
  storms.sort_by(storm => storm.anvil.center.east)
  Sky { storms, banks, moon: truth.moon }
}

fn guess_storm(edit rng: Rng, truth: Storm, faults: Faults, lean: Offset) -> Storm {
  error = summer.any_way(edit rng, 0, faults.scatter_km)
  center = truth.anvil.center.moved(lean).moved(error).nearest_on_map()
  slip = 30 * rng.between(-faults.slip_half_hours, faults.slip_half_hours)
  starts = max(truth.starts + slip, hours.dusk)
  ends = min(truth.ends + slip, hours.dawn)
  strength = if rng.below(100) >= faults.misjudges_strength {
    truth.strength
  } else {
    mistake(edit rng, truth.strength)
  }

  anvil = Cloud {
    center,
    as_of: (starts + ends) / 2,
    drift: truth.anvil.drift,
    radius_km: strength.anvil_km,
  }

  Storm { anvil, strength, starts, ends }
}

fn mistake(edit rng: Rng, truth: Strength) -> Strength {
  match truth {
    :weak | :severe => :strong
    :strong => if rng.chance(0.5) { :weak } else { :severe }
  }
}

// A forecast storm counts as a hit if a real one formed within this distance.
pub const hit_km = 200

// How a forecaster has done, judged only by what the player has seen.
pub data Record {
  errors: List<Offset> = [],  // from each storm that was forecast to where it really formed
  false_alarms: Size = 0,
  surprises: Size = 0,
}

pub fn Record.add(edit self, forecast: Sky, truth: Sky) {
  // Each real storm is a hit or a surprise, and each forecast one is a hit or a false alarm.
  claim @errors.size + @surprises == (old @errors).size + (old @surprises) + truth.storms.size
  claim @errors.size + @false_alarms
    == (old @errors).size + (old @false_alarms) + forecast.storms.size

  calls = forecast.storms.map(storm => storm.anvil.center)
  hits = best_hits(calls, truth.storms.map(storm => storm.anvil.center))
  @errors.extend(hits)
  @surprises += truth.storms.size - hits.size
  @false_alarms += calls.size - hits.size
}

// Matches calls with storms so as to give the most hits, and then the least error. A storm's
// nearest call may be the only one for another storm, so this tries every way. A night has few.
fn best_hits(calls: [Point], storms: [Point]) -> List<Offset> {
  claim result.size <= calls.size and result.size <= storms.size

  if storms.is_empty() { return [] }
  var best = best_hits(calls, storms[1..])
  for index, call in calls {
    error = call.to(storms[0])
    if error.km() > hit_km { continue }
    hits = [error] + best_hits(calls[..index] + calls[index + 1..], storms[1..])
    if credit(hits) > credit(best) { best = hits }
  }

  best
}

fn credit(hits: [Offset]) -> (Int, Int) { (hits.size, -hits.sum(error => error.km())) }

// The average step from a forecast storm to the real one. Returns none before the first hit.
pub fn Record.correction(self) -> Offset? {
  count = @errors.size
  if count == 0 { return none }
  Offset {
    east: @errors.sum(error => error.east) / count,
    south: @errors.sum(error => error.south) / count,
  }
}

pub fn Record.average_error_km(self) -> Int? {
  if @errors.is_empty() { none } else { @errors.sum(error => error.km()) / @errors.size }
}
