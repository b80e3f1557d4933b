import ./moon { Moon }

fn skies(seed: u32) -> List<Sky> { summer.make_weather(seed).map(night => night.sky) }

fn record_of(forecaster: Forecaster, seed: u32) -> Record {
  truth = skies(seed)
  var record = Record {}
  for night, forecasts in forecast_summer(seed, truth) {
    record.add(forecasts[Int(forecaster)], truth[night])
  }

  record
}

test "the forecasts disagree, but none overlooks a big storm or leaves the map" (seed: u32) {
  truth = skies(seed)
  for night, forecasts in forecast_summer(seed, truth) {
    for sky in forecasts {
      expect sky.storms.size >= truth[night].storms.count(storm => storm.strength != :weak)
      expect sky.storms.all(storm => storm.anvil.center.square() is not none)
    }

    if truth[night].storms.any(storm => storm.strength != :weak) {
      expect forecasts[0] != forecasts[1]
        and forecasts[1] != forecasts[2]
        and forecasts[0] != forecasts[2]
    }
  }
}

test "a summer's record shows the Model's lean, and that Hattie invents nothing" {
  seed = u32(each(1..6))
  expect 80 <= (record_of(:model, seed).correction()?.km() else 0) <= 130
  expect record_of(:model, seed).false_alarms > 0
  expect record_of(:hattie, seed).false_alarms == 0
}

fn storms_at(easts: [Int]) -> Sky {
  storms = easts.map(east => {
    anvil = Cloud {
      center: Point { east, south: 300 },
      as_of: 60,
      drift: Offset { east: 0, south: 0 },
      radius_km: 60,
    }

    Storm { anvil, strength: :weak, starts: 0, ends: 120 }
  })

  Sky { storms, banks: [], moon: Moon { age: 0 } }
}

test "a record counts each forecast storm once" {
  var record = Record {}
  expect record.correction() is none and record.average_error_km() is none
  record.add(storms_at([100, 900]), storms_at([200, 250]))
  record.add(storms_at([500]), storms_at([300]))
  record.add(storms_at([500]), storms_at([701]))
  expect record.false_alarms == 2 and record.surprises == 2
  expect record.correction() == Offset { east: -50, south: 0 }
  expect record.average_error_km() == 150
}

type Miss = Int where -200 <= it <= 200
type East = Int where 0 <= it <= 600
type Called = List<(East, Miss)> where it.size <= 3
type Invented = List<East> where it.size <= 2

// Each storm here has a call of its own, so the forecaster is owed at least that much credit.
test "storms that were all called are all hits, and no farther off than their own calls" (
  called: Called,
  invented: Invented,
) {
  calls = (called.map(((east, miss)) => east + miss) + invented.map(east => Int(east))).sorted()
  var record = Record {}
  record.add(storms_at(calls), storms_at(called.map(((east, _)) => Int(east))))
  expect record.surprises == 0 and record.false_alarms == invented.size
  expect record.errors.all(error => error.km() <= 200)
  expect record.errors.sum(error => error.km()) <= called.sum(((_, miss)) => miss.abs())
}

test "Hattie invents nothing, so she never has a false alarm" {
  for seed in 0..300 { expect record_of(:hattie, u32(seed)).false_alarms == 0 }
}

// Hattie called both of this night's storms, and her call for the second was the nearer to the
// first.
test "one storm doesn't take the call that was meant for another" {
  truth = skies(244)
  var record = Record {}
  record.add(forecast_summer(244, truth)[0][Int(Forecaster.hattie)], truth[0])
  expect (record.errors.size, record.false_alarms, record.surprises) == (2, 0, 0)
}

test "every forecaster is right about the wind and the moon" (seed: u32) {
  truth = skies(seed)
  for night, forecasts in forecast_summer(seed, truth) {
    wind = truth[night].banks[0].drift
    for sky in forecasts[..] + [truth[night]] {
      expect sky.moon == truth[night].moon
      expect sky.banks.all(bank => bank.drift == wind)
      expect sky.storms.all(storm => storm.anvil.drift == wind)
    }
  }
}

// A count of storms wouldn't do, since an invented one could stand in for one that's overlooked.
test "each forecast has every big storm, and is as good as its reputation" (seed: u32) {
  truth = skies(seed)
  for night, forecasts in forecast_summer(seed, truth) {
    for real in truth[night].storms.filter(storm => storm.strength != :weak) {
      calls = forecasts.map(sky => {
        sky.storms.filter(storm => storm.anvil.center.to(real.anvil.center).km() <= 170)
      })

      expect calls[0].any(call => (call.starts - real.starts).abs() <= 30)
      expect not calls[1].is_empty()
      expect calls[2].any(call => call.strength == real.strength)
    }
  }
}

test "the order of a forecast's storms doesn't give away an invented one" (seed: u32) {
  for forecasts in forecast_summer(seed, skies(seed)) {
    expect forecasts.all(sky => sky.storms.map(storm => storm.anvil.center.east).is_sorted())
  }
}

// One forecast may be right by luck, so this adds up each night's errors over 40 summers.
test "there's no night on which a forecaster just tells the truth" {
  index = each(0..3)
  var records = List.filled(28, Record {}), true_clouds = List.filled(28, 0)
  for seed in 0..40 {
    truth = skies(u32(seed))
    for night, forecasts in forecast_summer(u32(seed), truth) {
      records[night].add(forecasts[index], truth[night])
      if forecasts[index].banks == truth[night].banks { true_clouds[night] += 1 }
    }
  }

  expect records.all(record => record.average_error_km() is some(km) and 45 <= km <= 130)
  expect true_clouds.all(count => count <= 1)
}

test "a record's correction is the average of its errors, each way" {
  errors =
    [(30, 60), (-60, 30), (0, 90), (90, 0), (40, 20)].map(((east, south)) => Offset { east, south })
  expect Record { errors }.correction() == Offset { east: 20, south: 40 }
}
