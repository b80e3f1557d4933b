test "a seed always makes the same summer, and the next makes another" (seed: u16) {
  expect make_weather(seed) == make_weather(seed)
  expect make_weather(seed) != make_weather(u32(seed) + 1)
}

test "every week has six stormy nights, and one of them is severe" (seed: u32) {
  summer = make_weather(seed)
  expect summer.size == 28
  for week in summer.chunks(7) {
    expect week.count(night => not night.flashes.is_empty()) == 6
    expect week.count(night => night.sky.storms.any(storm => storm.strength == :severe)) == 1
  }
}

test "flashes come in order, each above a storm that's active" (seed: u32) {
  for night in make_weather(seed) {
    expect night.flashes.map(flash => flash.minute).is_sorted()
    for flash in night.flashes {
      expect night.sky.storms.any(storm => {
        storm.starts <= flash.minute < storm.ends
          and storm.anvil.center_at(flash.minute).to(flash.place).km() <= storm.anvil.radius_km / 2
      })
    }
  }
}

test "the moon is a day older each night" (seed: u32) {
  ages = make_weather(seed).map(night => night.sky.moon.age)
  for night in 1..ages.size { expect ages[night] == (ages[night - 1] + 1) % 30 }
}

test "the first night has sprites" {
  expect not make_weather(u32(each(0..50)))[0].flashes.is_empty()
}
