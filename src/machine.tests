// Helpers for the tests that run the real main on a simulated machine.
import server/scenarios { CommandResult, HostProcess, start_command }
import ./main

// These are command lines.
pub const new_summer = "--seed 1 --save july.summer"
pub const same_summer = "--save july.summer"

pub fn with_game(scene: fn()) { scenarios.run(main.main, autostart: false, scene) }

// Returns once the game has shown its first day.
pub fn start_game(arguments: Str = new_summer) -> HostProcess {
  game = start_command(arguments)
  wait_for(game, "Or help.\n\n")
  game
}

pub fn wait_for(game: HostProcess, text: Str) {
  expect scenarios.becomes_true(1s, () => game.stdout().contains(text))
}

// Types the last lines, and waits for the game to exit. The result leaves out what had been printed
// before them.
pub fn finish(game: HostProcess, lines: Str, ends_input: Bool = true) -> CommandResult {
  printed = game.stdout().size
  game.type_text(lines)
  if ends_input { game.close_input() }
  whole = wait_for_result(game, 1s)
  CommandResult { ..whole, stdout: whole.stdout[printed..] }
}

pub fn wait_for_result(game: HostProcess, timeout: Duration) -> CommandResult {
  exit_code = game.wait_for_exit(timeout) else panic("it's still running")
  CommandResult { exit_code, stdout: game.stdout(), stderr: game.stderr() }
}

// All that a sitting printed before its last page, which begins with these words.
pub fn printed_before(sitting: CommandResult, last_page: Str) -> Text {
  sitting.stdout.cut_text(last_page).0
}

// How a game ends when its file is refused.
pub fn refusal(problem: Str, name: Str = "july.summer") -> CommandResult {
  CommandResult { exit_code: 2, stderr: "sprites: {name}: {problem}\n" }
}

// How a game ends when the player leaves a saved summer.
pub fn goodbye(day: Int, name: Str = "july.summer") -> CommandResult {
  CommandResult { stdout: "Saved on day {day} of 28. To go on, start with --save {name}.\n\n" }
}
