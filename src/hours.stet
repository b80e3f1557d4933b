// Times of night, counted in minutes after dusk, which is at 21:00.

pub const dusk = 0
pub const dawn = 8 * 60
pub const halfway = 4 * 60  // 01:00, which is the time that maps of cloud are drawn for

pub type Minute = Int where dusk <= it <= dawn

// Takes any minute, since a drive begins before dusk.
pub fn clock(minute: Int) -> Text {
  of_day = (21 * 60 + minute).floor_mod(24 * 60)
  "{(of_day / 60).zero_pad(2)}:{(of_day % 60).zero_pad(2)}"
}

// The minute at which this hour of the clock begins, or none if that's in daylight.
pub fn at_hour(hour: u8) -> Minute? {
  if hour > 24 { return none }
  Minute.of((Int(hour) - 21).floor_mod(24) * 60)
}

pub fn span(from: Int, until: Int) -> Text { "{clock(from)}-{clock(until)}" }

pub fn duration(minutes: Int) -> Text { "{minutes / 60}h{(minutes % 60).zero_pad(2)}" }

test clock {
  -240 => "17:00"
  0    => "21:00"
  185  => "00:05"
  480  => "05:00"
}

test at_hour {
  21 => 0
  24 => 180
  0  => 180
  5  => 480
  6  => none
  20 => none
  45 => none
}

expect duration(125) == "2h05"
