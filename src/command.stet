// Reads a line that the player typed.
import ./atlas { Town }
import ./camera { Lens }
import ./crew { Hours, Name, Orders }
import ./forecast { Forecaster }
import ./geometry { Square }
import ./hours { Minute }

pub type Command =
  | briefing
  | forecast_map(Forecaster)
  | scout(Square)
  | order(List<Name>, Change)
  | undo
  | plan
  | go
  | log
  | last_map
  | record
  | help
  | rules
  | quit

// The parts of a crew's orders that a line names. The others stay as they were.
pub data Change {
  town: Town? = none,
  aim: Square? = none,
  lens: Lens? = none,
  hours: Hours? = none,
  is_rest: Bool = false,
}

pub table Mistake | text: Str {
  unknown_command | "That isn't a command. Type help for the list."
  unknown_map     | "The maps are: map, map bureau, map model, map hattie and map last."
  no_square       | "Name a square from A1 to X16, as in: scout k7"
  no_orders       | "Say what the crew should do, as in: ada kiowa k3 long 23-03"
  unknown_order   | "An order is made of a town, a square, wide or long, hours like 23-03, or rest."
  bad_hours       | "Hours run forward from 21 to 05, as in 23-03 or 22:30-03:30."
  repeated        | "An order can name only one town, one square, one lens and one set of hours."
  resting_watch   | "A crew that rests takes no square, lens or hours."
}

pub fn parse(line: Str) -> Command {
  lower = line.lower_ascii()
  words = lower.words().list()
  match words {
    [] | ["map"] | ["forecast"] => :briefing
    ["map", "last"] => :last_map
    ["map", name] => :forecast_map(parse_forecaster(name) else fail Mistake.unknown_map)
    ["map", ..] => fail Mistake.unknown_map
    ["scout", square] => :scout(Square.parse(square) else fail Mistake.no_square)
    ["scout", ..] => fail Mistake.no_square
    ["ada", ..] => :order([:ada], parse_change(words[1..]))
    ["ben", ..] => :order([:ben], parse_change(words[1..]))
    ["both", ..] => :order([:ada, :ben], parse_change(words[1..]))
    ["undo"] => :undo
    ["plan"] => :plan
    ["go"] => :go
    ["log"] => :log
    ["record"] => :record
    ["help"] | ["?"] => :help
    ["rules"] => :rules
    ["quit"] => :quit
    else => fail Mistake.unknown_command
  }
}

// Takes a name, or the number that the map shows.
fn parse_forecaster(word: Str) -> Forecaster? {
  Forecaster.from_name(word) else Forecaster.all.first_where(each => word == "{each.number()}")
}

// Each kind of word looks different, so they may come in any order.
fn parse_change(words: [Str]) -> Change {
  if words.is_empty() { fail Mistake.no_orders }
  var change = Change {}
  for word in words {
    if word == "rest" {
      change.is_rest = true
    } else if Lens.from_name(word) is some(lens) {
      set_once(edit change.lens, lens)
    } else if Square.parse(word) is some(square) {
      set_once(edit change.aim, square)
    } else if word[0].is_digit() {
      set_once(edit change.hours, parse_hours(word) else fail Mistake.bad_hours)
    } else {
      set_once(edit change.town, parse_town(word) else fail Mistake.unknown_order)
    }
  }

  if change.is_rest and change != (Change { town: change.town, is_rest: true }) {
    fail Mistake.resting_watch
  }

  change
}

fn set_once<T>(edit part: T?, take value: T) {
  if part is not none { fail Mistake.repeated }
  part = value
}

fn parse_town(word: Str) -> Town? {
  if word.size < 3 { return none }
  Town.all.first_where(town => town.name.starts_with(word))
}

fn parse_hours(word: Str) -> Hours? {
  (first, last) = word.cut('-')
  from = try parse_time(first)
  until = try parse_time(try last)
  if from < until { Hours { from, until } } else { none }
}

// Takes an hour, such as 23, or an hour and minutes, such as 22:30.
fn parse_time(word: Str) -> Minute? {
  (hour, minutes) = word.cut(':')
  start = try hours.at_hour(try u8.of(try hour.parse_digits(10)))
  digits = minutes else return start
  past = try digits.parse_digits(10)
  if digits.size == 2 and past < 60 { Minute.of(start + Int(past)) } else { none }
}

// To rest cancels all earlier orders, so the crew stays at `home` unless the line names a town.
pub fn Change.applied_to(self, orders: Orders, home: Town) -> Orders {
  if @is_rest { return Orders { town: @town else home } }
  Orders {
    town: @town else orders.town,
    aim: @aim else orders.aim,
    lens: @lens else orders.lens,
    hours: @hours else orders.hours,
  }
}
