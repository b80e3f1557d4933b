import ./geometry { Point }
import ./moon { Moon }

fn skies(seed: u32) -> List<Sky> { summer.make_weather(seed).map(night => night.sky) }

fn record_of(forecaster: Forecaster, seed: u32) -> Record {
  truth = skies(seed)
  var record = Record {}
  for night, forecasts in forecast_summer(seed, truth) {
    record.add(forecasts[Int(forecaster)], truth[night])
  }

  record
}

test "the forecasts disagree, but none overlooks a big storm or leaves the map" (seed: u32) {
  truth = skies(seed)
  for night, forecasts in forecast_summer(seed, truth) {
    for sky in forecasts {
      expect sky.storms.size >= truth[night].storms.count(storm => storm.strength != :weak)
      expect sky.storms.all(storm => storm.anvil.center.square() is not none)
    }

    if truth[night].storms.any(storm => storm.strength != :weak) {
      expect forecasts[0] != forecasts[1]
        and forecasts[1] != forecasts[2]
        and forecasts[0] != forecasts[2]
    }
  }
}

test "a summer's record shows the Model's lean, and that Hattie invents nothing" {
  seed = u32(each(1..6))
  expect 80 <= (record_of(:model, seed).correction()?.km() else 0) <= 130
  expect record_of(:model, seed).false_alarms > 0
  expect record_of(:hattie, seed).false_alarms == 0
}

fn storms_at(easts: [Int]) -> Sky {
  storms = easts.map(east => {
    anvil = Cloud {
      center: Point { east, south: 300 },
      as_of: 60,
      drift: Offset { east: 0, south: 0 },
      radius_km: 60,
    }

    Storm { anvil, strength: :weak, starts: 0, ends: 120 }
  })

  Sky { storms, banks: [], moon: Moon { age: 0 } }
}

test "a record counts each forecast storm once" {
  var record = Record {}
  expect record.correction() is none and record.average_error_km() is none
  record.add(storms_at([100, 900]), storms_at([200, 250]))
  record.add(storms_at([500]), storms_at([300]))
  record.add(storms_at([500]), storms_at([701]))
  expect record.false_alarms == 2 and record.surprises == 2
  expect record.correction() == Offset { east: -50, south: 0 }
  expect record.average_error_km() == 150
}
