// These tests run studies through the real main.
import server/scenarios { CommandResult, read_file }
import ./tool { coarse_step_line, printed, refusal, run, with_tool }

fn expect_refusal(arguments: Str, message: Str) {
  expect run("{arguments} -o refused.svg 0,0 10,0") == refusal(message)
  expect read_file("refused.svg") is none
}

test "a study names the worst of its boards, and gives that board's summary" with scenarios {
  with_tool(() => {
    expect run("--wander 0 --boards 20 --angle 1 --seed 7 0,0 30,0 40,10") == printed([
      "angle 1: worst 6.592 ps, median 4.595 ps",
      "chosen   angle 1, whose worst board is --angle 1 --seed 24",
      "route    44.142136 mm in 2,208 steps",
      "P delay  298.563 ps",
      "N delay  305.155 ps",
      "skew     -6.592 ps (N arrives later)",
    ])
  })
}

test "a study has from 1 to 10,000 boards, each with a seed" with scenarios {
  with_tool(() => {
    for count in ["0", "-1", "10001"] {
      expect_refusal("--boards {count}", "--boards: has to be from 1 to 10,000")
    }

    past = "--seed and --boards run past the largest seed"
    expect_refusal("--wander 0 --boards 3 --seed 18446744073709551614", past)
    expect run("--boards 10000 --seed 18446744073709541616 0,0 0.02,0").exit_code == 0
    expect_refusal("--boards 10000 --seed 18446744073709541617", past)
  })
}

test "only a study limits its angle" with scenarios {
  with_tool(() => {
    message = "in a study, --angle has to be from -360 to 360, with at most 6 decimal places"
    for angle in ["360.000001", "-361", "0.0000001", "1e-999", "1.00000000000000000001", "1e300"] {
      for option in ["--boards 1", "--tolerance 0", "--budget 1"] {
        expect_refusal("{option} --angle {angle}", message)
      }

      expect run("--angle {angle} 0,0 1,0").exit_code == 0
    }
  })
}

test "an angle is printed with no trailing zeros, and never as -0" with scenarios {
  with_tool(() => {
    (given, shown) = each(
      ("-0.0", "0"),
      ("-360.00", "-360"),
      ("1e-6", "0.000001"),
      ("+.50", "0.5"),
      ("1e2", "100"),
    )
    lines = run("--boards 1 --angle {given} 0,0 1,0").stdout.lines()
    expect lines[0].starts_with("angle {shown}: ")
    expect lines[1] == "chosen   angle {shown}, whose worst board is --angle {shown} --seed 1"
  })
}

test "each angle is printed in rising order, and the smallest worst is chosen" with scenarios {
  with_tool(() => {
    expect run("--wander 0 --boards 10 --angles 0.1:0.7:0.2 0,0 50,0").stdout.lines()[..5] == [
      "angle 0.1: worst 56.206 ps, median 46.610 ps",
      "angle 0.3: worst 28.969 ps, median 18.638 ps",
      "angle 0.5: worst 2.214 ps, median 2.133 ps",
      "angle 0.7: worst 13.643 ps, median 4.862 ps",
      "chosen   angle 0.5, whose worst board is --angle 0.5 --seed 5",
    ]
  })
}

test "a sweep has 1,000 angles at most" with scenarios {
  with_tool(() => {
    lines = run("--angles 0:0.999999:0.001 0,0 0.02,0").stdout.lines()
    expect lines.size == 1005 and lines[999].starts_with("angle 0.999: ")
    for range in ["0:1:0.001", "-360:360:0.000001"] {
      expect_refusal("--angles {range}", "--angles: can't give more than 1,000 angles")
    }
  })
}

test "a sweep that makes no sense is refused" with scenarios {
  with_tool(() => {
    expect_refusal(
      "--wander 0 --angle 0 --angles 0:10:5",
      "--angle and --angles can't both be given",
    )
    expect_refusal("--angles 0:0:0", "--angles: BY has to be above 0")
    expect_refusal("--angles 0:1:-1", "--angles: BY has to be above 0")
    expect_refusal("--angles 0.000001:0:1", "--angles: FROM can't be more than TO")

    form = "has to be FROM:TO:BY in degrees, each from -360 to 360 with at most 6 decimal places"
    for range in [
      "1", "0:1", "0:1:1:1", "0::1", "a:b:c", "-361:0:1", "0:360.000001:1", "0:1:361",
      "0:0:0.0000001",
    ] {
      expect_refusal("--angles {range}", "--angles {form}")
    }
  })
}

test "the worst board is named by its own angle, which the tolerance has moved" with scenarios {
  with_tool(() => {
    lines = run("--wander 0 --boards 7 --angles -0.5:2:1 --tolerance 0.5 0,0 50,0").stdout.lines()
    expect lines[3] == "chosen   angle 1.5, whose worst board is --angle 1.166667 --seed 2"
    expect lines[4..] == run("--wander 0 --angle 1.166667 --seed 2 0,0 50,0").stdout.lines()
  })
}

test "a tolerance is from 0 to 360, with at most 6 decimal places" with scenarios {
  with_tool(() => {
    expect run("--tolerance 360 0,0 1,0").stdout.starts_with("angle 0: ")
    expect_refusal("--tolerance -0.000001", "--tolerance: has to be from 0 to 360")
    expect_refusal("--tolerance 360.000001", "--tolerance: has to be from 0 to 360")
    expect_refusal(
      "--tolerance 0.0000001",
      "--tolerance has to be a number with at most 6 decimal places",
    )
  })
}

test "the least turn that meets the budget is chosen" with scenarios {
  with_tool(() => {
    result = run("--boards 50 --angles 0:6:2 --tolerance 1 --budget 5 0,0 50,0")
    expect result == printed([
      "angle 0: worst 58.247 ps, median 51.645 ps, 50 of 50 over budget",
      "angle 2: worst 12.584 ps, median 3.342 ps, 12 of 50 over budget",
      "angle 4: worst 3.289 ps, median 1.494 ps, 0 of 50 over budget",
      "angle 6: worst 1.818 ps, median 1.046 ps, 0 of 50 over budget",
      "chosen   angle 4, whose worst board is --angle 3 --seed 1",
      "route    50 mm in 2,500 steps",
      "P delay  340.268 ps",
      "N delay  343.557 ps",
      "skew     -3.289 ps (N arrives later)",
      "budget   5.000 ps, met",
    ])
  })
}

test "an angle can meet the budget between two that don't" with scenarios {
  with_tool(() => {
    result = run("--wander 0 --boards 10 --angles 0.1:0.7:0.2 --budget 3 0,0 50,0")
    expect result == printed([
      "angle 0.1: worst 56.206 ps, median 46.610 ps, 9 of 10 over budget",
      "angle 0.3: worst 28.969 ps, median 18.638 ps, 9 of 10 over budget",
      "angle 0.5: worst 2.214 ps, median 2.133 ps, 0 of 10 over budget",
      "angle 0.7: worst 13.643 ps, median 4.862 ps, 6 of 10 over budget",
      "chosen   angle 0.5, whose worst board is --angle 0.5 --seed 5",
      "route    50 mm in 2,500 steps",
      "P delay  342.806 ps",
      "N delay  340.592 ps",
      "skew     2.214 ps (P arrives later)",
      "budget   3.000 ps, met",
    ])
  })
}

test "a study that misses its budget prints as usual, and exits with 3" with scenarios {
  with_tool(() => {
    result = run("--wander 0 --boards 7 --angles -0.5:2:1 --tolerance 0.5 --budget 3 0,0 50,0")
    expect result == printed(
      [
        "angle -0.5: worst 59.256 ps, median 58.452 ps, 7 of 7 over budget",
        "angle 0.5: worst 59.256 ps, median 58.452 ps, 7 of 7 over budget",
        "angle 1.5: worst 4.971 ps, median 2.160 ps, 2 of 7 over budget",
        "chosen   angle 1.5, whose worst board is --angle 1.166667 --seed 2",
        "route    50 mm in 2,500 steps",
        "P delay  338.809 ps",
        "N delay  343.780 ps",
        "skew     -4.971 ps (N arrives later)",
        "budget   3.000 ps, missed",
      ],
      exit_code: 3,
    )
  })
}

test "one material meets a budget of 0, and the positive angle wins" with scenarios {
  with_tool(() => {
    boards = "--boards 2 --seed 18446744073709551614"
    result = run("--glass 3 --wander 0 {boards} --angles -3:3:2 --budget 0 0,0 10,0")
    expect result == printed([
      "angle -3: worst 0.000 ps, median 0.000 ps, 0 of 2 over budget",
      "angle -1: worst 0.000 ps, median 0.000 ps, 0 of 2 over budget",
      "angle 1: worst 0.000 ps, median 0.000 ps, 0 of 2 over budget",
      "angle 3: worst 0.000 ps, median 0.000 ps, 0 of 2 over budget",
      "chosen   angle 1, whose worst board is --angle 1 --seed 18446744073709551614",
      "route    10 mm in 500 steps",
      "P delay  57.775 ps",
      "N delay  57.775 ps",
      "skew     0.000 ps (the legs arrive together)",
      "budget   0.000 ps, met",
    ])
  })
}

test "a coarse study warns once, and a femtosecond over the budget misses it" with scenarios {
  with_tool(() => {
    lone = "--wander 0 --angle 10 --step 0.42 --tolerance 2 0,0 100,0"
    missed = printed(
      [
        "angle 10: worst 3.872 ps, median 3.872 ps, 1 of 1 over budget",
        "chosen   angle 10, whose worst board is --angle 8 --seed 1",
        "route    100 mm in 239 steps",
        "P delay  681.519 ps",
        "N delay  685.391 ps",
        "skew     -3.872 ps (N arrives later)",
        "budget   2.505 ps, missed",
      ],
      exit_code: 3,
    )
    expect run("{lone} --budget 2.505") == CommandResult { ..missed, stderr: coarse_step_line }
    expect read_file("skew.svg") is not none
    expect run("{lone} --budget 3.871").exit_code == 3
    expect run("{lone} --budget 3.872").exit_code == 0
    expect run("--step 1 --boards 3 --angles 0:2:1 0,0 5,0").stderr == coarse_step_line
  })
}

test "counts have commas" with scenarios {
  with_tool(() => {
    lines = run("--boards 1200 --budget 0 --glass 1000 --bundle-width 0.42 0,0 2,0").stdout.lines()
    expect lines[0].ends_with(", 1,200 of 1,200 over budget")
  })
}

test "a budget is 0 or more, with at most 3 decimal places" with scenarios {
  with_tool(() => {
    expect run("--budget 1000000 0,0 1,0").stdout.ends_with("\nbudget   1000000.000 ps, met\n")
    expect_refusal("--budget -0.001", "--budget: has to be 0 or more")
    expect_refusal("--budget 0.0001", "--budget has to be a number with at most 3 decimal places")
  })
}
