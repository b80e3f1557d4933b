test "a seed always makes the same summer, and the next makes another" (seed: u16) {
  expect make_weather(seed) == make_weather(seed)
  expect make_weather(seed) != make_weather(u32(seed) + 1)
}

test "every week has six stormy nights, and one of them is severe" (seed: u32) {
  summer = make_weather(seed)
  expect summer.size == 28
  for week in summer.chunks(7) {
    expect week.count(night => not night.flashes.is_empty()) == 6
    expect week.count(night => night.sky.storms.any(storm => storm.strength == :severe)) == 1
  }
}

test "flashes come in order, each above a storm that's active" (seed: u32) {
  for night in make_weather(seed) {
    expect night.flashes.map(flash => flash.minute).is_sorted()
    for flash in night.flashes {
      expect night.sky.storms.any(storm => {
        storm.starts <= flash.minute < storm.ends
          and storm.anvil.center_at(flash.minute).to(flash.place).km() <= storm.anvil.radius_km / 2
      })
    }
  }
}

test "the moon is a day older each night" (seed: u32) {
  ages = make_weather(seed).map(night => night.sky.moon.age)
  for night in 1..ages.size { expect ages[night] == (ages[night - 1] + 1) % 30 }
}

test "the first night has sprites" {
  expect not make_weather(u32(each(0..50)))[0].flashes.is_empty()
}

fn expect_storms_to_move_on(seed: u32) {
  mains = make_weather(seed).map(night => night.sky.storms.first()?.anvil.center)
  for night in 1..28 {
    if mains[night - 1] is some(last) and mains[night] is some(next) {
      expect 80 <= last.to(next).km() <= 260
    }
  }
}

test "a night's main storm forms 80 to 260 km from last night's" (seed: u32) {
  expect_storms_to_move_on(seed)
}

test "rounding doesn't cut short the step between two storms" {
  expect_storms_to_move_on(u32(each(0, 9, 17, 18)))
}

test "every week has the same seven kinds of night" (seed: u32) {
  for week in make_weather(seed).chunks(7) {
    kinds = week.map(night => night.sky.storms.map(storm => "{storm.strength}").join("+"))
    expect kinds.sorted()
      == ["", "severe+weak", "strong", "strong", "strong+weak", "weak", "weak+weak"]
  }
}

test "the weeks are shuffled, so the quiet night may be any of the seven" {
  var quiet = Set<Int>()
  for seed in 0..20 {
    for index, night in make_weather(u32(seed)) {
      if night.flashes.is_empty() { quiet.add(index % 7) }
    }
  }

  expect quiet.size == 7
}
