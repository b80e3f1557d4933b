// Plays out a night: what each crew made of each flash, and what the pairs are worth.
import ./camera { Obstacle }
import ./crew { Itinerary }
import ./geometry { Offset, is_below }
import ./weather { Flash, Sky, Weather }

pub type Outcome = captured | missed(Obstacle) | driving | asleep

pub fn Outcome.text(self) -> Str {
  match self {
    :captured => "CAPTURED"
    :missed(obstacle) => obstacle.text
    :driving => "on the road"
    :asleep => "asleep"
  }
}

// How far apart two views of a flash are. The wider they are, the better they show its shape.
pub table Spread | least_degrees: u8 | multiplier: u8 {
  narrow         | 0                 | 0
  fair           | 20                | 1
  wide           | 60                | 2
}

pub data Pair { degrees: Int, spread: Spread }

// A line of the morning log. Both outcomes are about this one flash, so pictures of two flashes
// can't be paired, even if they were taken in the same minute.
pub data Entry { flash: Flash, outcomes: [Outcome; 2], pair: Pair? }

pub fn Entry.points(self) -> u16 {
  claim (result > 0) == @is_from_two_angles()
  claim result == @worth()

  pair = @pair else return 0
  u16(@flash.sprite.points) * pair.spread.multiplier
}

pub spec fn Entry.worth(self) -> Int {
  pair = @pair else return 0
  single = match @flash.sprite {
    :wisp | :column => 1
    :carrot => 2
    :jellyfish => 4
  }

  match pair.spread {
    :narrow => 0
    :fair => single
    :wide => 2 * single
  }
}

pub spec fn Entry.is_from_two_angles(self) -> Bool {
  @pair is some(pair) and pair.spread != :narrow
}

pub fn total_points(log: [Entry]) -> Size {
  claim (result > 0) == any entry in log { entry.is_from_two_angles() }
  claim result == log.sum(entry => entry.worth())

  log.sum(entry => Int(entry.points()))
}

pub spec fn photographs(trip: Itinerary, flash: Flash, sky: Sky) -> Bool {
  trip.watch is some(watch)
    and watch.hours.from <= flash.minute < watch.hours.until
    and camera.records(watch.camera, flash, sky)
}

// The log has a line for each of the night's flashes, and for nothing else.
pub spec fn is_true_log(log: [Entry], trips: [Itinerary; 2], weather: Weather) -> Bool {
  log.size == weather.flashes.size and every i in 0..log.size {
    is_true_entry(log[i], trips, weather.flashes[i], weather.sky)
  }
}

spec fn is_true_entry(entry: Entry, trips: [Itinerary; 2], flash: Flash, sky: Sky) -> Bool {
  entry.flash == flash
    and is_true_outcome(entry.outcomes[0], trips[0], flash, sky)
    and is_true_outcome(entry.outcomes[1], trips[1], flash, sky)
    and (entry.pair is not none)
      == (photographs(trips[0], flash, sky) and photographs(trips[1], flash, sky))
    and if entry.pair is some(pair) {
      pair.degrees == way_from(trips[0], flash).degrees_from(way_from(trips[1], flash))
        and is_spread_of(pair.spread, pair.degrees)
        and is_true_spread(pair.spread, way_from(trips[0], flash), way_from(trips[1], flash))
    }
}

spec fn is_true_outcome(outcome: Outcome, trip: Itinerary, flash: Flash, sky: Sky) -> Bool {
  is_watching = trip.watch is some(watch) and watch.hours.from <= flash.minute < watch.hours.until
  (outcome is :captured) == photographs(trip, flash, sky) and match outcome {
    :captured => true
    :missed(obstacle) => is_watching
      and trip.watch is some(watch)
      and camera.is_true_reason(obstacle, watch.camera, flash, sky)
    :driving => not is_watching and flash.minute < trip.arrives
    :asleep => not is_watching and flash.minute >= trip.arrives
  }
}

spec fn way_from(trip: Itinerary, flash: Flash) -> Offset {
  Offset {
    east: flash.place.east - 40 * trip.town.column - 20,
    south: flash.place.south - 40 * trip.town.row - 20,
  }
}

// A pair scores by the degrees that the log gives for it.
spec fn is_spread_of(spread: Spread, degrees: Int) -> Bool {
  match spread {
    :narrow => degrees < 20
    :fair => 20 <= degrees < 60
    :wide => degrees >= 60
  }
}

// And so it scores by where the crews and the flash really are, to within a degree.
spec fn is_true_spread(spread: Spread, a: Offset, b: Offset) -> Bool {
  match spread {
    :narrow => is_below(a, b, geometry.tangent_of_21)
    :fair => not is_below(a, b, geometry.tangent_of_19) and is_below(a, b, geometry.tangent_of_61)
    :wide => not is_below(a, b, geometry.tangent_of_59)
  }
}

pub fn observe(trips: [Itinerary; 2], weather: Weather) -> List<Entry> {
  claim is_true_log(result, trips, weather)

  // Two crews in one town have the same view, and one crew has no second view, so neither earns.
  claim if trips[0].town == trips[1].town or trips[0].watch is none or trips[1].watch is none {
    every entry in result { entry.points() == 0 }
  }

  weather.flashes.map(flash => witness(trips, flash, weather.sky))
}

pub fn witness(trips: [Itinerary; 2], flash: Flash, sky: Sky) -> Entry {
  claim is_true_entry(result, trips, flash, sky)
  claim if trips[0].town == trips[1].town { result.points() == 0 }

  // A crew that stands under a storm gets no picture, and so no pair.
  claim every i in 0..2 {
    if trips[i].watch is some(watch) and camera.is_under_a_storm(watch.camera, flash.minute, sky) {
      result.outcomes[i] != :captured and result.pair is none
    }
  }

  outcomes = [outcome(trips[0], flash, sky), outcome(trips[1], flash, sky)]
  if outcomes[0] != :captured or outcomes[1] != :captured {
    return Entry { flash, outcomes, pair: none }
  }

  degrees = view(trips[0], flash).degrees_from(view(trips[1], flash))
  Entry { flash, outcomes, pair: Pair { degrees, spread: spread(degrees) } }
}

fn outcome(trip: Itinerary, flash: Flash, sky: Sky) -> Outcome {
  claim is_true_outcome(result, trip, flash, sky)

  if trip.watch is some(watch) and watch.hours.from <= flash.minute < watch.hours.until {
    return if watch.camera.obstacle(flash, sky) is some(obstacle) {
      :missed(obstacle)
    } else {
      :captured
    }
  }

  if flash.minute < trip.arrives { :driving } else { :asleep }
}

fn view(trip: Itinerary, flash: Flash) -> Offset { trip.town.square().center().to(flash.place) }

fn spread(degrees: Int) -> Spread {
  claim is_spread_of(result, degrees)

  if degrees >= Spread.wide.least_degrees { return :wide }
  if degrees >= Spread.fair.least_degrees { :fair } else { :narrow }
}
