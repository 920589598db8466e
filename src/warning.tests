// These tests run the real main, and look for its warnings on standard error and in the picture.
import server/scenarios { run_command }
import ./picture { Picture }
import ./tool {
  coarse_step_line, lost_glass_line, open_board, printed, readme_board, refusal, run, run_on,
  saved_svg, with_tool,
}
import ./units { Millimeters }

// A warning's words in each place, and the board that it's tested on.
data Expected { line: Text, in_picture: Text, board: Text }

const coarse_step = Expected {
  line: coarse_step_line,
  in_picture: "The step is more than a tenth of the pitch, so this skew may be far off.",
  board: readme_board,
}

const lost_glass = Expected {
  line: lost_glass_line,
  in_picture: "--laminate asks for more glass than these bundles hold, so this skew may be too low",
  board: open_board,
}

// Expects this warning in both places or in neither, and returns the lines of the summary.
fn Expected.expect_run(self, arguments: Str, is_warned: Bool) -> List<Text> {
  result = run_on(@board, arguments)
  expect result.exit_code == 0
  expect result.stderr == if is_warned { @line } else { "" }
  expect saved_svg().count(">{@in_picture}</text>") == if is_warned { 1 } else { 0 }
  result.stdout.lines().map(line => Text(line))
}

test "a step of a whole pitch or more gives its skew, with a warning" with scenarios {
  with_tool(() => {
    expect coarse_step.expect_run("--wander 0 --angle 10 --step 0.42 0,0 100,0", is_warned: true)
      == [
        "route    100 mm in 239 steps",
        "P delay  678.196 ps",
        "N delay  680.702 ps",
        "skew     -2.506 ps (N arrives later)",
      ]

    expect coarse_step.expect_run("--wander 0 --angle 10 --step 2.4187 0,0 100,0", is_warned: true)
      == [
        "route    100 mm in 42 steps",
        "P delay  746.186 ps",
        "N delay  633.010 ps",
        "skew     113.176 ps (P arrives later)",
      ]
  })
}

test "a tenth of the pitch is fine, and a nanometer more is coarse" with scenarios {
  with_tool(() => {
    (step, is_warned) = each(("0.042", false), ("0.042001", true))
    expect coarse_step.expect_run("--wander 0 --angle 10 --step {step} 0,0 100,0", is_warned) == [
      "route    100 mm in 2,381 steps",
      "P delay  682.952 ps",
      "N delay  683.156 ps",
      "skew     -0.204 ps (N arrives later)",
    ]
  })
}

test "the default step counts like any other" with scenarios {
  with_tool(() => {
    (pitch, is_warned) = each(("0.2", false), ("0.199999", true))
    arguments = "--wander 0 --pitch {pitch} --bundle-width 0.12 --angle 2 0,0 30,0 40,10"
    expect coarse_step.expect_run(arguments, is_warned) == [
      "route    44.142136 mm in 2,208 steps",
      "P delay  303.114 ps",
      "N delay  302.914 ps",
      "skew     0.200 ps (P arrives later)",
    ]
  })
}

test "a step is coarse however short the route is" with scenarios {
  with_tool(() => {
    expect coarse_step.expect_run("--wander 0 --step 1 0,0 0.03,0", is_warned: true) == [
      "route    0.03 mm in 1 step",
      "P delay  0.173 ps",
      "N delay  0.211 ps",
      "skew     -0.038 ps (N arrives later)",
    ]
  })
}

// In nanometers. A pitch can be ten of these and a little more.
type StepLength = Int where 2 <= it < 1_000_000_000
type Excess = Int where -10 <= it <= 10

test "at any size, a step is coarse just if ten don't fit in a pitch" (
  step: StepLength,
  excess: Excess,
) with scenarios {
  with_tool(() => {
    length = Millimeters.units(step)
    pitch = Millimeters.units(10 * step - excess)
    sizes = "--pitch {pitch} --bundle-width {length} --width {length} --step {length}"
    expect coarse_step.expect_run("--wander 0 {sizes} 0,0 {length},0", is_warned: excess > 0).size
      == 4
  })
}

test "the picture's warning is under its title, and stands out" with scenarios {
  with_tool(() => {
    _ = coarse_step.expect_run("--wander 0 --step 1 0,0 10,0", is_warned: true)
    picture = Picture(saved_svg())
    title = picture.panels[0].heading
    warning = picture.panels[0].one("warning")
    expect warning.text() == coarse_step.in_picture and warning.number("x") == title.number("x")
    expect title.number("y") < warning.number("y") < picture.panels[1].heading.number("y")
    expect warning.source.contains(" style='font-weight: bold; fill: #c00' ")
  })
}

test "the warning is all that a coarse step adds to the picture" with scenarios {
  with_tool(() => {
    // Either step covers this route at once, so both give the same plots.
    _ = coarse_step.expect_run("--wander 0 --step 0.042 0,0 0.03,0", is_warned: false)
    fine = saved_svg()
    expect not fine.contains("warning")

    _ = coarse_step.expect_run("--wander 0 --step 0.043 0,0 0.03,0", is_warned: true)
    coarse = saved_svg().replace(">0.043 mm<", ">0.042 mm<")
    expect coarse.lines().filter(line => not line.contains(coarse_step.in_picture)) == fine.lines()
  })
}

test "a wrong command line gives no warning" with scenarios {
  with_tool(() => {
    expect run("--wander 0 --step 0.42 0,0")
      == refusal("the route needs at least two different points")
  })
}

test "the help gives the step's limit" with scenarios {
  with_tool(() => {
    help = run_command("--help").stdout
    expect help.lines()
      .any(line => line.contains("--step") and line.contains("a tenth of the pitch"))
  })
}

test "a constant that asks for more than all glass gives its skew, with a warning" with scenarios {
  with_tool(() => {
    expect lost_glass.expect_run("--wander 0 --laminate 4.4 0,0 50,0", is_warned: true) == [
      "route    50 mm in 2,500 steps",
      "P delay  318.456 ps",
      "N delay  397.204 ps",
      "skew     -78.748 ps (N arrives later)",
    ]
  })
}

test "either leg can ask for too much" with scenarios {
  with_tool(() => {
    // Only the leg that's along a bundle is ever over a crossing.
    _ = lost_glass.expect_run(
      "--wander 0 --laminate 4.4 {each("0,0 1,0", "1,0 0,0")}",
      is_warned: true,
    )
  })
}

test "no constant, one that fits, or one material gives no warning" with scenarios {
  with_tool(() => {
    laminate = each("", "--laminate 3.6", "--glass 3 --laminate 3")
    _ = lost_glass.expect_run("--wander 0 {laminate} 0,0 1,0", is_warned: false)
  })
}

test "the warning of lost glass follows the step's, and changes no exit code" with scenarios {
  with_tool(() => {
    (budget, exit_code) = each(("", 0), ("--budget 0", 3))
    result = run_on(open_board, "--wander 0 --laminate 4.4 --step 0.05 {budget} 0,0 5,0")
    expect result.exit_code == exit_code and result.stderr == coarse_step_line + lost_glass_line
  })
}

test "the picture's warnings are under its title, in order, and cover no text" with scenarios {
  with_tool(() => {
    (step, count) = each(("0.02", 1), ("0.05", 2))
    _ = run_on(
      open_board,
      "--wander 0 --laminate 4.4 --step {step} {each("", "--budget 9e15")} 0,0 5,0",
    )
    picture = Picture(saved_svg())
    picture.expect_texts_apart()

    title = picture.panels[0].heading
    warnings = picture.panels[0].all("warning")
    expect warnings.size == count and warnings[count - 1].text() == lost_glass.in_picture
    heights = ([title] + warnings + [picture.panels[1].heading]).map(text => text.number("y"))
    expect title.text_box().0.y > 0.0 and heights.is_sorted()
  })
}

test "a study can give both warnings, and miss its budget" with scenarios {
  with_tool(() => {
    study = "--boards 4 --angles 1:3:1 --tolerance 0.25 --budget 2"
    expect run_on(open_board, "--wander 0 --laminate 4.4 --step 0.05 {study} 0,0 40,0") == printed(
      [
        "angle 1: worst 11.308 ps, median 8.406 ps, 4 of 4 over budget",
        "angle 2: worst 4.867 ps, median 2.087 ps, 2 of 4 over budget",
        "angle 3: worst 3.774 ps, median 3.020 ps, 3 of 4 over budget",
        "chosen   angle 3, whose worst board is --angle 3 --seed 2",
        "route    40 mm in 800 steps",
        "P delay  272.263 ps",
        "N delay  276.037 ps",
        "skew     -3.774 ps (N arrives later)",
        "budget   2.000 ps, missed",
      ],
      exit_code: 3,
      stderr: coarse_step_line + lost_glass_line,
    )
  })
}

test "a study warns of lost glass only for the try that it names" with scenarios {
  with_tool(() => {
    design = "--spacing 0.05 --wander 0 --laminate 4.4 0,0 20,0"
    expect run("{design} --seed 2").stderr == lost_glass_line
    expect run("{design} --boards 2") == printed([
      "angle 0: worst 22.366 ps, median 22.366 ps",
      "chosen   angle 0, whose worst board is --angle 0 --seed 1",
      "route    20 mm in 1,000 steps",
      "P delay  127.860 ps",
      "N delay  150.226 ps",
      "skew     -22.366 ps (N arrives later)",
    ])

    expect not saved_svg().contains("warning")
  })
}
