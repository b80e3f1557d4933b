import ./geometry { Compass }
import ./hours { Minute }

pub const cycle_days = 30

// The age is in days since the new moon.
pub data Moon { age: Age }
pub type Age = Int where 0 <= it < cycle_days
pub type Percent = Int where 0 <= it <= 100

const lit_by_days_from_new: [Percent; 16] = [
  0, 1, 4, 10, 17, 25, 35, 45, 55, 65, 75, 83, 90, 96, 99, 100,
]

pub fn Moon.percent_lit(self) -> Percent { lit_by_days_from_new[min(@age, cycle_days - @age)] }

// The new moon is due south at noon, and it's 48 minutes later each day. It's up for 5 hours on
// either side of that, so these times may be before dusk or after dawn.
fn Moon.due_south(self) -> Int { -9 * 60 + 48 * @age }
pub fn Moon.rises(self) -> Int { @due_south() - 5 * 60 }
pub fn Moon.sets(self) -> Int { @due_south() + 5 * 60 }

// Returns none while the moon is down.
pub fn Moon.direction(self, minute: Minute) -> Compass? {
  if not (@rises() <= minute < @sets()) { return none }
  match minute - @rises() {
    0..120 => :east
    120..240 => :south_east
    240..360 => :south
    360..480 => :south_west
    else => :west
  }
}

// How much of a camera's range the moonlight takes, when it looks that way.
pub fn Moon.glare(self, minute: Minute, looking: Compass) -> Percent {
  // A full moon takes 15%, or 45% within a compass point of it, and a thinner one takes its share.
  claim match @direction(minute) {
    none => result == 0
    some(moon) => {
      apart = (Int(looking) - Int(moon)).abs()
      result == @percent_lit() * (if apart <= 1 or apart == 7 { 45 } else { 15 }) / 100
    }
  }

  direction = @direction(minute) else return 0
  is_facing_it = (Int(looking) - Int(direction)).floor_mod(8) is 7 | 0 | 1
  @percent_lit() * (if is_facing_it { 45 } else { 15 }) / 100
}

test "the full moon crosses the sky from dusk to dawn" {
  full = Moon { age: 15 }
  expect full.direction(hours.dusk) == :south_east
  expect full.direction(180) == :south
  expect full.direction(470) == :west
  expect full.glare(180, each(Compass.south_east, :south, :south_west)) == 45
  expect full.glare(180, each(Compass.east, :north, :west)) == 15
}

test "a young moon sets, and an old one rises late" {
  expect hours.clock(Moon { age: 7 }.sets()) == "22:36"
  expect Moon { age: 7 }.glare(96, :west) == 0
  expect hours.clock(Moon { age: 23 }.rises()) == "01:24"
  expect Moon { age: 23 }.glare(263, :east) == 0
  expect Moon { age: 23 }.glare(264, :east) == 20
}

test "the new moon does no harm" (minute: Minute, looking: Compass) {
  expect Moon { age: 0 }.glare(minute, looking) == 0
}

test "the moon waxes and wanes as a lit ball does" {
  age = each(0..30)
  expect (F64(Moon { age }.percent_lit()) - 50.0 * (1.0 - F64(12 * age).to_radians().cos())).abs()
    < 0.51
}

test "the moon is up for ten hours, and spends two at each point from east to west" {
  age = each(0..30)
  path = [Compass.east, :south_east, :south, :south_west, :west]
  for minute in hours.dusk..=hours.dawn {
    since_rising = minute + 14 * 60 - 48 * age  // The new moon rises at 07:00.
    expect Moon { age }.direction(minute) == path.get(since_rising.floor_div(120))
  }
}
