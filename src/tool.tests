// Helpers for the tests that run the real main, on a simulated machine.
import server/scenarios { CommandResult, read_file, run_command }
import ./main

// The board of README.md's examples.
pub const readme_board =
  "--pitch 0.42 --bundle-width 0.25 --glass 6.1 --resin 3 --width 0.1 --spacing 0.12"

// Its legs are half a pitch apart, and its numbers are easy to work with by hand.
pub const round_board =
  "--pitch 0.5 --bundle-width 0.3 --glass 6 --resin 3 --width 0.1 --spacing 0.15"

// Its bundles are too narrow to hold the glass that a usual datasheet's constant calls for.
pub const open_board =
  "--pitch 0.45 --bundle-width 0.15 --glass 6.1 --resin 3 --width 0.1 --spacing 0.12"

// The warnings are written out here, and not taken from the program.
pub const coarse_step_line =
  "weave-skew: warning: --step is more than a tenth of --pitch, so this skew may be far off\n"

pub const lost_glass_line = "weave-skew: warning: --laminate asks for more glass than these bundles hold, so this skew may be too low\n"

pub fn with_tool(scene: fn()) { scenarios.run(main.main, autostart: false, scene) }

// An option in `arguments` overrides the board's.
pub fn run_on(board: Str, arguments: Str) -> CommandResult { run_command("{board} {arguments}") }

pub fn run(arguments: Str) -> CommandResult { run_on(readme_board, arguments) }

pub fn saved_svg(name: Str = "skew.svg") -> Text { read_file(name) else panic("there's no {name}") }

// The result of a run that prints these lines.
pub fn printed(lines: [Str], exit_code: u8 = 0, stderr: Str = "") -> CommandResult {
  CommandResult { exit_code, stdout: lines.join("\n") + "\n", stderr }
}

// The result of a wrong command line.
pub fn refusal(message: Str) -> CommandResult {
  CommandResult { exit_code: 2, stderr: "weave-skew: {message} (see --help)\n" }
}
