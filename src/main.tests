// These tests run the real main on a simulated machine.
import server/scenarios { CommandResult, read_file, run_command }
import ./model { Choices, Design, Hundredths }
import ./picture { Picture }
import ./tool { printed, readme_board, refusal, round_board, run, run_on, saved_svg, with_tool }

// Returns the femtoseconds on the line of the summary that starts with `label`.
fn printed_time(stdout: Str, label: Str) -> Int {
  line = stdout.lines().first_where(each => each.starts_with(label)) else panic("no {label}")
  (number, _) = line.trim_prefix(label).trim().cut(' ')
  number.replace(".", "").to_int() else panic("{line} has no number")
}

test "each segment starts with a new step, and one material gives no skew" with scenarios {
  with_tool(() => {
    expect run_on(round_board, "--glass 4 --resin 4 --step 2 0,0 3,0 -1,3").stdout.lines() == [
      "route    8 mm in 5 steps",
      "P delay  53.370 ps",
      "N delay  53.370 ps",
      "skew     0.000 ps (the legs arrive together)",
    ]
  })
}

test "the printed skew is the difference of the printed delays" (seed: u64, degrees: i8)
    with scenarios {
  with_tool(() => {
    stdout = run_on(round_board, "--seed {seed} --angle {degrees} 0,0 2,0 3,1").stdout
    expect printed_time(stdout, "skew")
      == printed_time(stdout, "P delay") - printed_time(stdout, "N delay")
  })
}

fn expect_model_summary(design: Design) {
  CommandResult { stdout, stderr, .. } = run_command(design.command_line())
  pieces = design.pieces()
  length = pieces[pieces.size - 1].to
  steps = pieces.size.with_noun("step", "steps")
  expect stdout.lines()[0] == "route    {F64(length) / 1e6} mm in {steps}"

  var p = 0.0, n = 0.0
  for piece in pieces {
    p += piece.p.delay * piece.millimeters() * 1000.0
    n += piece.n.delay * piece.millimeters() * 1000.0
  }

  rounding = 1000.0 * design.delay_rounding(length)
  expect F64(printed_time(stdout, "P delay")).is_near(p, rounding)
  expect F64(printed_time(stdout, "N delay")).is_near(n, rounding)
  expect F64(printed_time(stdout, "skew")).is_near(p - n, 2.0 * rounding)

  // Glass is never left out without a warning in both places, and there's none otherwise.
  is_left_out = pieces.any(piece => piece.p.glass_left_out + piece.n.glass_left_out > 0.0)
  for text in [stderr, saved_svg()] {
    expect text.count("--laminate asks for more glass") == if is_left_out { 1 } else { 0 }
  }
}

test "README's example gives the plain model's numbers" with scenarios {
  with_tool(() => expect_model_summary(model.readme_design()))
}

test "so does its route on cloth whose bundles pile up" with scenarios {
  with_tool(() => {
    expect_model_summary(Design { ..model.readme_design(), bundle_width: 420, wander: 420 })
  })
}

test "any design gives the plain model's numbers" (choices: Choices) with scenarios {
  with_tool(() => expect_model_summary(choices.design()))
}

test "so does any design with a laminate's constant" (choices: Choices, part: Hundredths)
    with scenarios {
  with_tool(() => expect_model_summary(choices.design().with_laminate(part)))
}

test "so does README's example, with less glass, more, and more than fits" with scenarios {
  with_tool(() => {
    expect_model_summary(Design { ..model.readme_design(), laminate: each(3.6, 4.25, 4.6, 6.1) })
  })
}

test "the same options give the same answer, and each option changes it" with scenarios {
  with_tool(() => {
    usual = run_on(round_board, "0,0 5,0")
    expect run_on(round_board, "0,0 5,0 --angle 0 --seed 1 --wander 0.05 --step 0.02") == usual
    for change in [
      "--pitch 0.6", "--bundle-width 0.2", "--glass 5", "--resin 2", "--width 0.2", "--spacing 0.2",
      "--angle 3", "--seed 2", "--wander 0", "--step 0.5",
    ] {
      changed = run_on(round_board, "0,0 5,0 {change}")
      expect changed.exit_code == 0
      expect printed_time(changed.stdout, "skew") != printed_time(usual.stdout, "skew")
    }
  })
}

test "an option that's left out has the default that README.md gives" with scenarios {
  with_tool(() => {
    // The planes show only in the plots. A second pitch tells a tenth of it from a fixed wander.
    (pitch, wander) = each(("0.5", "0.05"), ("0.42", "0.042"))
    defaults = "--angle 0 --seed 1 --wander {wander} --planes 0.3 --step 0.02 -o given.svg"
    expect run_on(round_board, "0,0 5,0 --pitch {pitch}")
      == run_on(round_board, "0,0 5,0 --pitch {pitch} {defaults}")
    svg = saved_svg()
    expect read_file("given.svg") == svg
  })
}

test "an option's last value counts, and a route can repeat a point or turn back" with scenarios {
  with_tool(() => {
    options = "--seed 9 --angle 30 {readme_board} --wander 0 --seed 5 --angle -2"
    expect run_command("{options} -10,-3 -10,-3 15,-3 5,-3 5,4.5") == printed([
      "route    42.5 mm in 2,125 steps",
      "P delay  290.469 ps",
      "N delay  289.604 ps",
      "skew     0.865 ps (P arrives later)",
    ])
  })
}

test "a single run's angle can pass a whole turn, with any number of places" with scenarios {
  with_tool(() => {
    expect run("--wander 0 --angle 450.1234567 --planes 0.5 0,0 25,0") == printed([
      "route    25 mm in 1,250 steps",
      "P delay  183.906 ps",
      "N delay  159.306 ps",
      "skew     24.600 ps (P arrives later)",
    ])
  })
}

test "a route that goes nowhere is refused" with scenarios {
  with_tool(() => {
    expect run_on(round_board, each("", "1,1", "1,1 1,1"))
      == refusal("the route needs at least two different points")
    expect run("--wander 0 3,4 3,4") == refusal("the route needs at least two different points")
    expect read_file("skew.svg") is none
  })
}

test "a board that can't be built is refused" with scenarios {
  with_tool(() => {
    expect run_on(round_board, "0,0 1,0 --bundle-width 0.6")
      == refusal("--bundle-width can't be more than --pitch")
    expect run_on(round_board, "0,0 1,0 --wander 0.6")
      == refusal("--wander has to be from 0 to --pitch")
    expect run_on(round_board, "0,0 1,0 --wander -0.1")
      == refusal("--wander has to be from 0 to --pitch")
    expect run_on(round_board, "0,0 1,0 --step 0")
      == refusal("--step: has to be above 0 and at most 10000 mm")
    expect run_on(round_board, "0,0 1,0 --resin 0.9")
      == refusal("--resin: has to be from 1 to 1000")
    for angle in ["nan", "inf", "1e999"] {
      expect run_on(round_board, "0,0 1,0 --angle {angle}")
        == refusal("--angle has to be a number, such as 0.5 or 1e-8")
    }

    expect run_command("0,0 1,0") == refusal("--pitch is needed")
  })
}

test "the plots go to skew.svg or the named file, and bear the printed skew" with scenarios {
  with_tool(() => {
    skew = run_on(round_board, "0,0 5,0").stdout.lines()[3].trim_prefix("skew").trim()
    svg = saved_svg()
    expect svg.starts_with("<svg ") and svg.contains("<title>Glass weave skew: {skew}</title>")
    expect run_on(round_board, "0,0 5,0 {each("-o", "--out")} again.svg").exit_code == 0
    expect read_file("again.svg") == svg
  })
}

test "the planes change the plots but not the skew" with scenarios {
  with_tool(() => {
    expect run_on(round_board, "0,0 5,0 --planes 0.5 -o far.svg")
      == run_on(round_board, "0,0 5,0 -o near.svg")
    expect read_file("far.svg") != read_file("near.svg")
  })
}

test "the picture lists the inputs" with scenarios {
  with_tool(() => {
    _ = run_on(round_board, "0,0 1,0 --planes 0.4 --angle -7.5 --seed 42")
    picture = Picture(saved_svg())
    expect picture.rows("Inputs") == [
      "Weave pitch: 0.5 mm",
      "Bundle width: 0.3 mm",
      "Wander: 0.05 mm",
      "Glass, resin: 6, 3",
      "Trace width: 0.1 mm",
      "Trace spacing: 0.15 mm",
      "Between planes: 0.4 mm",
      "Angle: -7.5°",
      "Step: 0.02 mm",
      "Seed: 42",
    ]

    // A single run has no other list.
    expect picture.texts().count(text => text.kind == "value") == 10
  })
}
