// These tests run the real main with --laminate.
import server/scenarios { CommandResult, read_file, run_command }
import ./picture { Panel, Picture }
import ./tool { lost_glass_line, refusal, run, saved_svg, with_tool }

fn summary_of(arguments: Str) -> List<Text> {
  result = run(arguments)
  expect result.exit_code == 0 and result.stderr == ""
  result.stdout.lines().map(line => Text(line))
}

test "half the glass gives about half the skew" with scenarios {
  with_tool(() => {
    expect summary_of("--wander 0 --laminate 3.6 0,0 100,0") == [
      "route    100 mm in 5,000 steps",
      "P delay  605.435 ps",
      "N delay  667.168 ps",
      "skew     -61.733 ps (N arrives later)",
    ]
  })
}

test "a datasheet can call for more glass than the cloth has" with scenarios {
  with_tool(() => {
    expect summary_of("--width 0.2 --wander 0 --laminate 4.4 --angle 2 --seed 7 0,0 30,0 40,10")
      == [
        "route    44.142136 mm in 2,208 steps",
        "P delay  309.651 ps",
        "N delay  309.007 ps",
        "skew     0.644 ps (P arrives later)",
      ]
  })
}

test "the resin's constant may be the higher" with scenarios {
  with_tool(() => {
    expect summary_of("--glass 4.5 --resin 10 --wander 0 --laminate 8.5 --angle 1 0,0 30,0 40,10")
      == [
        "route    44.142136 mm in 2,208 steps",
        "P delay  430.072 ps",
        "N delay  427.198 ps",
        "skew     2.874 ps (P arrives later)",
      ]
  })
}

test "all resin, or one material, gives no skew" with scenarios {
  with_tool(() => {
    expect summary_of("--laminate 3 --angle 1 0,0 60,0 75,15 110,15") == [
      "route    116.213203 mm in 5,811 steps",
      "P delay  671.422 ps",
      "N delay  671.422 ps",
      "skew     0.000 ps (the legs arrive together)",
    ]

    expect summary_of("--glass 3.5 --resin 3.5 --laminate 3.5 0,0 10,0") == [
      "route    10 mm in 500 steps",
      "P delay  62.404 ps",
      "N delay  62.404 ps",
      "skew     0.000 ps (the legs arrive together)",
    ]
  })
}

test "the cloth's own mean changes no number" with scenarios {
  with_tool(() => {
    design = "--pitch 0.5 --bundle-width 0.3 --glass 6 --angle 1 0,0 60,0 75,15 110,15"
    expect summary_of("{design} {each("", "--laminate 4.2")}") == [
      "route    116.213203 mm in 5,811 steps",
      "P delay  793.288 ps",
      "N delay  791.610 ps",
      "skew     1.678 ps (P arrives later)",
    ]
  })
}

test "a study uses it for every board" with scenarios {
  with_tool(() => {
    study = "--boards 10 --angles 0:6:2 --tolerance 0.5 --budget 3"
    expect summary_of("--wander 0 --laminate 3.6 {study} 0,0 50,0") == [
      "angle 0: worst 31.306 ps, median 30.805 ps, 10 of 10 over budget",
      "angle 2: worst 1.607 ps, median 1.139 ps, 0 of 10 over budget",
      "angle 4: worst 1.109 ps, median 0.818 ps, 0 of 10 over budget",
      "angle 6: worst 0.830 ps, median 0.483 ps, 0 of 10 over budget",
      "chosen   angle 2, whose worst board is --angle 1.722223 --seed 3",
      "route    50 mm in 2,500 steps",
      "P delay  316.909 ps",
      "N delay  315.302 ps",
      "skew     1.607 ps (P arrives later)",
      "budget   3.000 ps, met",
    ]
  })
}

test "the glass's own constant is accepted, and makes no leg slower than solid glass"
    with scenarios {
  with_tool(() => {
    // In this one step, P is over more glass than the cloth's mean, and so is N.
    step = "--wander 0 --seed 9 0,0 0.02,0"
    expect run("--laminate 6.1 {step}") == CommandResult {
      stdout: summary_of("--resin 6.1 {step}").join("\n") + "\n",
      stderr: lost_glass_line,
    }
  })
}

test "a constant that no mixture has is refused, and nothing is saved" with scenarios {
  with_tool(() => {
    arguments = each(
      "--laminate 2.999999",
      "--laminate 6.100001",
      "--glass 4.5 --resin 10 --laminate 4.499999",
      "--glass 4.5 --resin 10 --laminate 10.000001",
      "--glass 3 --laminate 3.000001",
      "--boards 2 --laminate 7",
    )

    expect run("{arguments} 0,0 10,0") == refusal("--laminate has to be from --resin to --glass")
    expect read_file("skew.svg") is none
  })
}

test "it's written like --glass" with scenarios {
  with_tool(() => {
    expect run("0,0 1,0 --laminate {each("3.60000000", "36e-1")}") == run("0,0 1,0 --laminate 3.6")
  })
}

test "what --glass refuses, it refuses by its own name" with scenarios {
  with_tool(() => {
    value = each("", "x", "nan", "-3.6", "0.9", "1000.000001", "3.6000001", "1e99")
    stderr = run("0,0 1,0 --glass {value}").stderr.replace("--glass", "--laminate")
    expect stderr.contains("--laminate")
    expect run("0,0 1,0 --laminate {value}") == CommandResult { exit_code: 2, stderr }
    expect read_file("skew.svg") is none
  })
}

test "the help describes it" with scenarios {
  with_tool(() => {
    expect run_command("--help").stdout.contains("--laminate DK        the datasheet's dielectric")
  })
}

fn svg_of(arguments: Str) -> Text {
  expect run(arguments).exit_code == 0
  saved_svg()
}

test "the picture lists it after the glass and resin, and no text covers another" with scenarios {
  with_tool(() => {
    // A chart of angles lies just under the list, and its legend is longest with this budget.
    others = each("", "--step 1", "--angles -359.999999:-359.999998:0.000001 --budget 9e15")
    value = each("3", "3.6", "999.999999")
    arguments = "--glass 1000 {others} 0,0 1,0"
    picture = Picture(svg_of("{arguments} --laminate {value}"))
    picture.expect_texts_apart()

    // A study's choice of angle can change with the laminate.
    var rows = Picture(svg_of(arguments)).rows("Inputs").filter(row => not row.starts_with("Angle"))
    rows.insert(4, "Laminate: {value}")
    expect picture.rows("Inputs").filter(row => not row.starts_with("Angle")) == rows
  })
}

test "the close-up draws the same bundles" with scenarios {
  with_tool(() => {
    heading = "Close-up of the pair on the glass"
    panel = Picture(svg_of("--angle 7 0,0 5,0")).panel(heading)
    expect not panel.all("bundle").is_empty()
    expect Picture(svg_of("--angle 7 --laminate {each("3", "3.6", "6.1")} 0,0 5,0")).panel(heading)
      == panel
  })
}

fn panels_but_inputs(arguments: Str) -> List<Panel> {
  Picture(svg_of(arguments)).panels.filter(panel => panel.heading.text() != "Inputs")
}

test "with the cloth's own mean, the picture differs only in its inputs" (seed: u64, degrees: i8)
    with scenarios {
  with_tool(() => {
    design = "--pitch 0.5 --bundle-width 0.3 --glass 6 --seed {seed} --angle {degrees} 0,0 2,1"
    expect panels_but_inputs("{design} --laminate 4.2") == panels_but_inputs(design)
  })
}
