// The conversation with the player: a line comes in, and a page goes out.
part session_rules, undo_rules

import bytes { Bytes }
import ./briefing
import ./command { Change, Command }
import ./crew { Crew, Name, Orders }
import ./expedition { Expedition }
import ./forecast { Forecaster }
import ./leaving
import ./logbook
import ./manual
import ./page { Page }
import ./planning

pub type Session { seed: u32, pub readonly game: Expedition, pub readonly has_quit: Bool = false }
pub Session is Bytes { is_saved = true }

pub fn Session.new(seed: u32) -> Session {
  // The seed that's printed at the end is the one that made the game.
  claim result.seed == seed and identical(result.game, Expedition(seed))
  claim not result.is_over()

  Session { seed, game: Expedition(seed) }
}

pub fn Session.is_over(self) -> Bool { @has_quit or @game.is_over() }

pub fn Session.opening(self) -> Page {
  var page = Page {}
  page.add_text(manual.welcome)
  page.blank()
  page.add_lines(@afternoon().lines)
  page
}

// What a saved summer opens with.
pub fn Session.reopening(self) -> Page {
  if @game.is_over() { return logbook.epilogue(@game, @seed) }
  var page = Page.of("Welcome back.")
  page.blank()
  page.add_lines(@afternoon().lines)
  if @game.has_a_drive_or_watch() {
    page.blank()
    page.add_lines(planning.plan(@game).lines)
  }

  page
}

// `saved_as` is the name of the summer's file, if it has one. Only the reply to `quit` depends on
// it.
pub fn Session.respond(edit self, line: Str, saved_as: Str? = none) -> Page {
  proved require not @is_over()

  // No line of input changes the weather, or swaps in a game with other weather.
  claim expedition.has_same_weather(@game, old @game)

  // The reply to a command is what obeying it once gives, so session_rules.stet covers it.
  claim Session.obey.calls.size <= 1
  claim if command.parse(line) returns typed {
    last Session.obey(_, obeyed, name) returned page
      and obeyed == typed
      and name == saved_as
      and result == page
  }

  // Leaving a saved summer shows only its day and its file's name.
  claim if @has_quit and saved_as is some(name) { result == leaving.farewell(@game.day(), name) }

  // Only `go` passes a night or costs anything, and a line that isn't understood changes nothing.
  claim if command.parse(line) returns :go {
    @game.day() == (old @game).day() + 1
  } else {
    @game.day() == (old @game).day()
      and @game.fuel == (old @game).fuel
      and @game.crews == (old @game).crews
  }

  claim if command.parse(line) fails { identical(self, old self) }

  // Play goes on until the player quits or the expedition is over.
  claim @is_over() == (command.parse(line) returns :quit or @game.is_over())

  // An order is taken whole, or changes nothing.
  claim if command.parse(line) returns :order(names, change) {
    is_taken_whole_or_not_at_all(old @game, @game, names, change)
  }

  typed = command.parse(line) catch mistake { return Page.of(mistake.text) }
  @obey(typed, saved_as)
}

fn Session.obey(edit self, typed: Command, saved_as: Str?) -> Page {
  proved require not @is_over()

  // `go` passes just one night, under the orders that were given. Nothing else costs anything, and
  // only an order or `undo` changes the plan.
  claim match typed {
    :go => @game.day() == (old @game).day() + 1
      and @game.mornings[(old @game).day()].trips == (old @game).trips
      and not expedition.has_an_order_to_take_back(@game)
    :order(names, change) => is_taken_whole_or_not_at_all(old @game, @game, names, change)
      and @game.fuel == (old @game).fuel
      and @game.crews == (old @game).crews
      and identical(@game.mornings, (old @game).mornings)
      and identical(@game.reviews, (old @game).reviews)
    :undo => if expedition.has_an_order_to_take_back(old @game) {
      expedition.is_one_order_later(old @game, @game)
    } else {
      identical(@game, old @game)
    }
    else => identical(@game, old @game)
  }

  claim @has_quit == (typed is :quit)

  match typed {
    :briefing => @afternoon()
    :forecast_map(forecaster) => briefing.forecast_map(@game, forecaster)
    :scout(square) => planning.scout(@game, square)
    :order(names, change) => order(edit @game, names, change)
    :undo => undo(edit @game)
    :plan => planning.plan(@game)
    :go => go(edit @game, @seed)
    :log => logbook.morning_log(@game)
    :last_map => logbook.last_night_map(@game)
    :record => briefing.track_records(@game)
    :help => Page { lines: manual.help.lines().map(row => row) }
    :rules => manual.rules()
    :quit => {
      @has_quit = true
      @parting_words(saved_as)
    }
  }
}

// A saved summer can go on, so it doesn't get the ending, whose seed would give away its nights.
fn Session.parting_words(self, saved_as: Str?) -> Page {
  if saved_as is some(name) {
    leaving.farewell(@game.day(), name)
  } else {
    logbook.epilogue(@game, @seed)
  }
}

fn Session.afternoon(self) -> Page {
  var page = briefing.briefing(@game)
  page.say("Next: scout SQUARE, ada TOWN SQUARE, ben TOWN SQUARE, and then go. Or help.")
  page
}

spec fn is_taken_whole_or_not_at_all(
  before: Expedition,
  after: Expedition,
  names: [Name],
  change: Change,
) -> Bool {
  identical(after, before)
    or changed_orders(before.orders, before.crews, names, change) returns orders
      and after.orders == orders
}

fn order(edit game: Expedition, names: [Name], change: Change) -> Page {
  claim is_taken_whole_or_not_at_all(old game, game, names, change)

  orders = changed_orders(game.orders, game.crews, names, change) catch mistake {
    return Page.of(
      "{mistake.name.title} would be standing in the square that the camera points at. Sprites show only from far away, so pick another town or square."
    )
  }

  game.give_orders(orders) catch refusal {
    return Page.of(match refusal {
      :too_tired(name) =>
        "{name.title} hasn't enough sleep for that drive. The orders stay as they were."
      :too_little_fuel(needed) => "Tonight's drives would burn {needed} L, and you have {game.fuel} L. The orders stay as they were."
    })
  }

  planning.plan(game)
}

type AimsAtOwnSquare { name: Name }

fn changed_orders(
  before: [Orders; 2],
  crews: [Crew; 2],
  names: [Name],
  change: Change,
) -> [Orders; 2] {
  // Only the crews that are named get new orders, and none is left aiming at its own square.
  claim if succeeds {
    every name: Name {
      theirs = result[Int(name)]
      if names.has(name) { theirs.aim != theirs.town.square() } else { theirs == before[Int(name)] }
    }
  }

  var orders = copy before
  for name in names {
    edit theirs = orders[Int(name)]
    theirs = change.applied_to(theirs, crews[Int(name)].town)
    if theirs.aim == theirs.town.square() { fail AimsAtOwnSquare { name } }
  }

  orders
}

fn undo(edit game: Expedition) -> Page {
  if not game.take_back_order() { return Page.of("There's no order to take back.") }
  var page = Page.of("Order taken back.")
  page.blank()
  page.add_lines(planning.plan(game).lines)
  page
}

fn go(edit game: Expedition, seed: u32) -> Page {
  proved require not game.is_over()

  game.pass_night()
  morning(game, seed)
}

fn morning(game: Expedition, seed: u32) -> Page {
  var page = logbook.morning_log(game)
  page.blank()
  if game.is_over() {
    page.add_lines(logbook.epilogue(game, seed).lines)
  } else {
    briefing.add_status(edit page, game)
    page.say("Press Enter for today's forecasts, or type map last to see what happened.")
  }

  page
}
