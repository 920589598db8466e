// These tests run studies with --tolerance through the real main.
import server/scenarios { run_command }
import ./tool { printed, run, with_tool }

test "a bad angle can't hide between two boards" with scenarios {
  set_time_limit(120s)
  with_tool(() => {
    expect run("--boards 10 --angles 0:6:2 --tolerance 2 --budget 50 0,0 300,0") == printed([
      "angle 0: worst 344.011 ps, median 332.750 ps, 9 of 10 over budget",
      "angle 2: worst 344.011 ps, median 332.750 ps, 9 of 10 over budget",
      "angle 4: worst 3.699 ps, median 1.212 ps, 0 of 10 over budget",
      "angle 6: worst 2.387 ps, median 1.027 ps, 0 of 10 over budget",
      "chosen   angle 4, whose worst board is --angle 2.444445 --seed 2",
      "route    300 mm in 15,000 steps",
      "P delay  2048.819 ps",
      "N delay  2052.518 ps",
      "skew     -3.699 ps (N arrives later)",
      "budget   50.000 ps, met",
    ])
  })
}

test "a lone board is tried at the ends of its tolerance" with scenarios {
  with_tool(() => {
    expect run("--wander 0 --angle 3 --tolerance 2.9 --budget 5 0,0 50,0") == printed(
      [
        "angle 3: worst 36.340 ps, median 36.340 ps, 1 of 1 over budget",
        "chosen   angle 3, whose worst board is --angle 0.1 --seed 1",
        "route    50 mm in 2,500 steps",
        "P delay  324.086 ps",
        "N delay  360.426 ps",
        "skew     -36.340 ps (N arrives later)",
        "budget   5.000 ps, missed",
      ],
      exit_code: 3,
    )

    result = run("--angle 3 --tolerance 3 --budget 5 0,0 50,0")
    expect result.exit_code == 3 and result.stdout.starts_with("angle 3: worst 57.033 ps, ")
  })
}

test "a slanted route is tried where it lines up with either thread" with scenarios {
  with_tool(() => {
    study = "--wander 0 --boards 2 --angles -37:53:90 --tolerance 3 --budget 5"
    expect run("{study} 0,0 40,30 41,30") == printed(
      [
        "angle -37: worst 58.567 ps, median 58.567 ps, 2 of 2 over budget",
        "angle 53: worst 55.248 ps, median 55.248 ps, 2 of 2 over budget",
        "chosen   angle 53, whose worst board is --angle 53.130102 --seed 2",
        "route    51 mm in 2,550 steps",
        "P delay  323.056 ps",
        "N delay  378.304 ps",
        "skew     -55.248 ps (N arrives later)",
        "budget   5.000 ps, missed",
      ],
      exit_code: 3,
    )
  })
}

test "square segments that make a tenth of the route are lined up, but not a micron less"
    with scenarios {
  with_tool(() => {
    study = "--wander 0 --boards 2 --seed 2 --angle 1 --tolerance 3"
    expect run("{study} 0,0 2.5,0 2.5,2.5 29.5,38.5") == printed([
      "angle 1: worst 5.928 ps, median 5.928 ps",
      "chosen   angle 1, whose worst board is --angle 0 --seed 3",
      "route    50 mm in 2,500 steps",
      "P delay  338.966 ps",
      "N delay  344.894 ps",
      "skew     -5.928 ps (N arrives later)",
    ])

    expect run("{study} 0,0 2.5,0 2.5,2.499 29.5,38.499") == printed([
      "angle 1: worst 5.198 ps, median 5.198 ps",
      "chosen   angle 1, whose worst board is --angle 1 --seed 3",
      "route    49.999 mm in 2,500 steps",
      "P delay  339.234 ps",
      "N delay  344.432 ps",
      "skew     -5.198 ps (N arrives later)",
    ])
  })
}

test "of tries that tie, the lowest angle is named" with scenarios {
  with_tool(() => {
    expect run("--glass 3 --angle 1 --tolerance 2 0,0 10,0") == printed([
      "angle 1: worst 0.000 ps, median 0.000 ps",
      "chosen   angle 1, whose worst board is --angle -1 --seed 1",
      "route    10 mm in 500 steps",
      "P delay  57.775 ps",
      "N delay  57.775 ps",
      "skew     0.000 ps (the legs arrive together)",
    ])
  })
}

test "the help says where a board is tried" with scenarios {
  with_tool(() => {
    help = run_command("--help").stdout.words().list().join(" ")
    for place in ["at the angle itself", "at both ends", "main directions up with the weave"] {
      expect help.contains(place)
    }
  })
}

test "angles aren't wrapped, but line up with the weave after a whole turn" with scenarios {
  with_tool(() => {
    study = "--boards 3 --angles -358:360:359 --tolerance 1.5 --seed 4"
    expect run("--wander 0 {study} 0,0 30,0") == printed([
      "angle -358: worst 5.292 ps, median 1.290 ps",
      "angle 1: worst 35.551 ps, median 35.291 ps",
      "angle 360: worst 35.551 ps, median 35.291 ps",
      "chosen   angle -358, whose worst board is --angle -359.5 --seed 4",
      "route    30 mm in 1,500 steps",
      "P delay  202.029 ps",
      "N delay  207.321 ps",
      "skew     -5.292 ps (N arrives later)",
    ])
  })
}
