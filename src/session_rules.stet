// Nothing that the player reads gives away a night before it has passed. These proofs compare two
// games whose real weather differs. The game never calls them.
part of session

// Any command but `go` gets the same reply in both games, and they're still alike afterward. The
// seed would give all of the weather away, so only `quit` may show it, and not in a saved summer.
pub fn reply_hides_the_weather(
  take a: Session,
  take b: Session,
  typed: Command,
  saved_as: Str?,
) -> ProofOnly<Bool> {
  proved require not a.is_over() and not b.is_over()
  proved require expedition.differ_only_in_weather(a.game, b.game)
  claim result

  if typed is :go or (typed is :quit and saved_as is none and a.seed != b.seed) {
    return proof_only(true)
  }

  proof if typed is :forecast_map(forecaster) { map_hides_the_weather(a.game, b.game, forecaster) }
  first = a.obey(typed, saved_as)
  second = b.obey(typed, saved_as)

  // These go command by command, so that a failed proof names the one that leaks.
  prove expedition.differ_only_in_weather(a.game, b.game) by { cases typed }
  prove first == second by { cases typed }
  proof_only(first == second and expedition.differ_only_in_weather(a.game, b.game))
}

// `go` shows tonight's weather, and nothing of a later night's.
pub fn go_hides_later_nights(take a: Session, take b: Session, saved_as: Str?) -> ProofOnly<Bool> {
  proved require not a.is_over() and not b.is_over()
  proved require expedition.differ_only_in_weather(a.game, b.game)
  proved require expedition.has_same_tonight(a.game, b.game)
  claim result

  first = a.obey(:go, saved_as)
  second = b.obey(:go, saved_as)
  prove expedition.differ_only_in_weather(a.game, b.game)
  if a.game.is_over() and a.seed != b.seed { return proof_only(true) }
  proof morning_hides_the_weather(a.game, b.game, a.seed, b.seed)
  proof_only(first == second and expedition.differ_only_in_weather(a.game, b.game))
}

pub proof fn opening_hides_the_weather(a: Session, b: Session) {
  require expedition.differ_only_in_weather(a.game, b.game)

  claim if a.opening() returns first and b.opening() returns second { first == second }
}

pub proof fn reopening_hides_the_weather(a: Session, b: Session) {
  require expedition.differ_only_in_weather(a.game, b.game), not a.game.is_over()

  claim if a.reopening() returns first and b.reopening() returns second { first == second }
}

proof fn map_hides_the_weather(a: Expedition, b: Expedition, forecaster: Forecaster) {
  require expedition.differ_only_in_weather(a, b)

  claim if briefing.forecast_map(a, forecaster) returns first
      and briefing.forecast_map(b, forecaster) returns second {
    first == second
  }
}

proof fn morning_hides_the_weather(a: Expedition, b: Expedition, a_seed: u32, b_seed: u32) {
  require expedition.differ_only_in_weather(a, b), a_seed == b_seed or not a.is_over()

  claim if morning(a, a_seed) returns first and morning(b, b_seed) returns second {
    first == second
  }
}
