// The foundation reviews each week's pairs, and pays its grants in fuel.
import ./summer

pub const first_grant_liters = 220
pub const base_liters = 150
pub const liters_a_point = 1
pub const misses_allowed = 1

pub type Week = Int where 0 <= it < summer.weeks

pub table target(week: Week) -> u8 {
  0 => 15
  1 => 25
  2 => 35
  3 => 45
}

pub data Review { week: Week, points: Size }

pub fn Review.is_passed(self) -> Bool {
  claim result == (@points >= 15 + 10 * @week)

  @points >= target(@week)
}

// The last grant is for next summer, so it brings no fuel.
pub fn Review.liters(self) -> Size {
  claim (result > 0) == (@points >= target(@week) and @week < 3)
  claim if @points == 0 { result == 0 }
  claim if result > 0 { result == 150 + @points }

  if @is_passed() and @week < summer.weeks - 1 { base_liters + liters_a_point * @points } else { 0 }
}

expect Review { week: 0, points: 14 }.liters() == 0
expect Review { week: 0, points: 15 }.liters() == 165
expect Review { week: 3, points: 45 }.is_passed()
