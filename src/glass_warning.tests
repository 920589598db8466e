// These tests run the real main, and look for the warning about glass that's left out.
import server/scenarios { CommandResult, read_file, run_command }
import ./main
import ./picture { Picture }

const stack_up = "--pitch 0.45 --bundle-width 0.15 --glass 6.1 --resin 3 --width 0.1 --spacing 0.12"

const words = "--laminate asks for more glass than these bundles hold, so this skew may be too low"
const warning_line = "weave-skew: warning: {words}\n"

const step_line =
  "weave-skew: warning: --step is more than a tenth of --pitch, so this skew may be far off\n"

fn with_tool(scene: fn()) { scenarios.run(main.main, autostart: false, scene) }

// An option here overrides the stack-up's.
fn run(arguments: Str) -> CommandResult { run_command("{stack_up} --wander 0 {arguments}") }

fn saved_svg() -> Text { read_file("skew.svg") else panic("there are no plots") }

// Expects a warning in both places or in neither, and returns the lines of the summary.
fn expect_run(arguments: Str, is_warned: Bool) -> List<Text> {
  result = run(arguments)
  expect result.exit_code == 0
  expect result.stderr == if is_warned { warning_line } else { "" }
  expect saved_svg().count(">{words}</text>") == if is_warned { 1 } else { 0 }
  result.stdout.lines().map(line => Text(line))
}

test "a constant that asks for more than all glass gives its skew, with a warning" with scenarios {
  with_tool(() => {
    expect expect_run("--laminate 4.4 0,0 50,0", is_warned: true) == [
      "route    50 mm in 2,500 steps",
      "P delay  318.456 ps",
      "N delay  397.204 ps",
      "skew     -78.748 ps (N arrives later)",
    ]
  })
}

test "either leg can ask for too much" with scenarios {
  with_tool(() => {
    // Only the leg that's along a bundle is ever over a crossing.
    _ = expect_run("--laminate 4.4 {each("0,0 1,0", "1,0 0,0")}", is_warned: true)
  })
}

test "no constant, one that fits, or one material gives no warning" with scenarios {
  with_tool(() => {
    laminate = each("", "--laminate 3.6", "--glass 3 --laminate 3")
    _ = expect_run("{laminate} 0,0 1,0", is_warned: false)
  })
}

test "it follows the coarse step's warning, and changes no exit code" with scenarios {
  with_tool(() => {
    (budget, exit_code) = each(("", 0), ("--budget 0", 3))
    result = run("--laminate 4.4 --step 0.05 {budget} 0,0 5,0")
    expect result.exit_code == exit_code and result.stderr == step_line + warning_line
  })
}

test "a run that gives no skew gives no warning" with scenarios {
  with_tool(() => {
    unsaved = "weave-skew: can't save the plots: \"missing/skew.svg\": no such file or folder\n"
    expect run("--laminate 4.4 -o missing/skew.svg 0,0 5,0")
      == CommandResult { exit_code: 1, stderr: unsaved }
  })
}

test "the picture's warnings are under its title, in order, and cover no text" with scenarios {
  with_tool(() => {
    (step, count) = each(("0.02", 1), ("0.05", 2))
    _ = run("--laminate 4.4 --step {step} {each("", "--budget 9e15")} 0,0 5,0")
    picture = Picture(saved_svg())
    picture.expect_texts_apart()

    title = picture.panels[0].heading
    warnings = picture.panels[0].all("warning")
    expect warnings.size == count and warnings[count - 1].text() == words
    heights = ([title] + warnings + [picture.panels[1].heading]).map(text => text.number("y"))
    expect title.text_box().0.y > 0.0 and heights.is_sorted()
  })
}
