// These tests run the real main, and look for the warning about a coarse step.
import server/scenarios { CommandResult, read_file, run_command }
import ./main
import ./picture { Picture }
import ./units { Millimeters }

const stack_up = "--pitch 0.42 --bundle-width 0.25 --glass 6.1 --resin 3 --width 0.1 --spacing 0.12"

const warning_line =
  "weave-skew: warning: --step is more than a tenth of --pitch, so this skew may be far off\n"

const picture_warning = "The step is more than a tenth of the pitch, so this skew may be far off."

fn with_tool(scene: fn()) { scenarios.run(main.main, autostart: false, scene) }

// An option here overrides the stack-up's.
fn run(arguments: Str) -> CommandResult { run_command("{stack_up} --wander 0 {arguments}") }

fn saved_svg() -> Text { read_file("skew.svg") else panic("there are no plots") }

// Expects a warning in both places or in neither, and returns the lines of the summary.
fn expect_run(arguments: Str, is_warned: Bool) -> List<Text> {
  result = run(arguments)
  expect result.exit_code == 0
  expect result.stderr == if is_warned { warning_line } else { "" }
  expect saved_svg().count(">{picture_warning}</text>") == if is_warned { 1 } else { 0 }
  result.stdout.lines().map(line => Text(line))
}

test "a step of a whole pitch or more gives its skew, with a warning" with scenarios {
  with_tool(() => {
    expect expect_run("--angle 10 --step 0.42 0,0 100,0", is_warned: true) == [
      "route    100 mm in 239 steps",
      "P delay  678.196 ps",
      "N delay  680.702 ps",
      "skew     -2.506 ps (N arrives later)",
    ]

    expect expect_run("--angle 10 --step 2.4187 0,0 100,0", is_warned: true) == [
      "route    100 mm in 42 steps",
      "P delay  746.186 ps",
      "N delay  633.010 ps",
      "skew     113.176 ps (P arrives later)",
    ]
  })
}

test "a tenth of the pitch is fine, and a nanometer more is coarse" with scenarios {
  with_tool(() => {
    (step, is_warned) = each(("0.042", false), ("0.042001", true))
    expect expect_run("--angle 10 --step {step} 0,0 100,0", is_warned) == [
      "route    100 mm in 2,381 steps",
      "P delay  682.952 ps",
      "N delay  683.156 ps",
      "skew     -0.204 ps (N arrives later)",
    ]
  })
}

test "the default step counts like any other" with scenarios {
  with_tool(() => {
    (pitch, is_warned) = each(("0.2", false), ("0.199999", true))
    arguments = "--pitch {pitch} --bundle-width 0.12 --angle 2 0,0 30,0 40,10"
    expect expect_run(arguments, is_warned) == [
      "route    44.142136 mm in 2,208 steps",
      "P delay  303.114 ps",
      "N delay  302.914 ps",
      "skew     0.200 ps (P arrives later)",
    ]
  })
}

test "a step is coarse however short the route is" with scenarios {
  with_tool(() => {
    expect expect_run("--step 1 0,0 0.03,0", is_warned: true) == [
      "route    0.03 mm in 1 step",
      "P delay  0.173 ps",
      "N delay  0.211 ps",
      "skew     -0.038 ps (N arrives later)",
    ]
  })
}

// In nanometers. A pitch can be ten of these and a little more.
type StepLength = Int where 2 <= it < 1_000_000_000
type Excess = Int where -10 <= it <= 10

test "at any size, a step is coarse just if ten don't fit in a pitch" (
  step: StepLength,
  excess: Excess,
) with scenarios {
  with_tool(() => {
    length = Millimeters.units(step)
    pitch = Millimeters.units(10 * step - excess)
    sizes = "--pitch {pitch} --bundle-width {length} --width {length} --step {length}"
    expect expect_run("{sizes} 0,0 {length},0", is_warned: excess > 0).size == 4
  })
}

test "the picture's warning is under its title, and stands out" with scenarios {
  with_tool(() => {
    _ = expect_run("--step 1 0,0 10,0", is_warned: true)
    picture = Picture(saved_svg())
    title = picture.panels[0].heading
    warning = picture.panels[0].one("warning")
    expect warning.text() == picture_warning and warning.number("x") == title.number("x")
    expect title.number("y") < warning.number("y") < picture.panels[1].heading.number("y")
    expect warning.source.contains(" style='font-weight: bold; fill: #c00' ")
  })
}

test "the warning is all that a coarse step adds to the picture" with scenarios {
  with_tool(() => {
    // Either step covers this route at once, so both give the same plots.
    _ = expect_run("--step 0.042 0,0 0.03,0", is_warned: false)
    fine = saved_svg()
    expect not fine.contains("warning")

    _ = expect_run("--step 0.043 0,0 0.03,0", is_warned: true)
    coarse = saved_svg().replace(">0.043 mm<", ">0.042 mm<")
    expect coarse.lines().filter(line => not line.contains(picture_warning)) == fine.lines()
  })
}

test "a run that gives no skew gives no warning" with scenarios {
  with_tool(() => {
    unsaved = "weave-skew: can't save the plots: \"missing/skew.svg\": no such file or folder\n"
    expect run("-o missing/skew.svg --step 0.42 0,0 10,0")
      == CommandResult { exit_code: 1, stderr: unsaved }

    refused = "weave-skew: the route needs at least two different points (see --help)\n"
    expect run("--step 0.42 0,0") == CommandResult { exit_code: 2, stderr: refused }
  })
}

test "the help gives the limit" with scenarios {
  with_tool(() => {
    help = run_command("--help").stdout
    expect help.lines()
      .any(line => line.contains("--step") and line.contains("a tenth of the pitch"))
  })
}
