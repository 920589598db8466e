// These tests run the real main with plots that can't be saved, which either the early look or the
// save itself finds out. test/out_paths.sh tries many more paths, on a real disk.
import server/scenarios { CommandResult, read_file, write_file }
import ./tool { open_board, readme_board, refusal, round_board, run, run_on, with_tool }

// Returns a board and the other arguments. If their plots were saved, these runs would give no
// warning, either one or both, and would meet a budget or miss it.
fn each_kind_of_run() -> (Str, Str) {
  each(
    (round_board, "0,0 1,0"),
    (readme_board, "--wander 0 --step 0.42 0,0 10,0"),
    (open_board, "--wander 0 --laminate 4.4 0,0 5,0"),
    (round_board, "--step 1 --laminate 6 0,0 5,0"),
    (round_board, "--step 1 --laminate 6 --budget 0 0,0 5,0"),
    (readme_board, "--step 1 --angles 0:2:1 --budget 0 0,0 5,0"),
    (readme_board, "--step 1 --angles 0:2:1 --budget 99 0,0 5,0"),
  )
}

// The result of a run that gives no skew and no warning.
fn unsaved(path: Str, reason: Str) -> CommandResult {
  stderr = "weave-skew: can't save the plots: \"{path}\": {reason}\n"
  CommandResult { exit_code: 1, stderr }
}

test "the early look refuses a missing folder, and nothing else is printed" with scenarios {
  with_tool(() => {
    (board, arguments) = each_kind_of_run()
    path = each("missing/a.svg", "missing/skew.svg")
    expect run_on(board, "{arguments} -o {path}") == unsaved(path, "no such file or folder")
  })
}

test "the early look comes before any board is walked" with scenarios {
  with_tool(() => {
    // Walking this study would run far past the test's time limit.
    expect run("--boards 2000 --angles 0:9:1 -o nope/x.svg 0,0 300,0")
      == unsaved("nope/x.svg", "no such file or folder")
  })
}

test "the early look refuses a folder, and leaves it alone" with scenarios {
  with_tool(() => {
    write_file("plots/keep.txt", "keep\n")
    expect run("--wander 0 --boards 2000 --angles 0:9:1 0,0 300,0 -o plots")
      == unsaved("plots", "it's a folder")
    expect read_file("plots/keep.txt") == "keep\n" and read_file("skew.svg") is none
  })
}

test "a wrong command line is reported before the early look" with scenarios {
  with_tool(() => {
    expect run("-o nope/x.svg --boards 0 0,0 1,0")
      == refusal("--boards: has to be from 1 to 10,000")
    expect run("--bundle-width 0.420001 --wander 0 0,0 10,0 -o nope/x.svg")
      == refusal("--bundle-width can't be more than --pitch")
    expect read_file("nope/x.svg") is none and read_file("skew.svg") is none
  })
}

test "standard output's names are printed to, even on a disk that has neither" with scenarios {
  with_tool(() => {
    result = run_on(round_board, "0,0 1,0 -o {each("/dev/stdout", "/dev/fd/1")}")
    expect result.exit_code == 0 and result.stdout.starts_with("<svg ")
  })
}

test "a save that only fails at the end is reported, and nothing else is printed" with scenarios {
  with_tool(() => {
    (board, arguments) = each_kind_of_run()
    scenarios.main_host().edit_disk(disk => { disk.free_bytes = 0 })
    expect run_on(board, arguments) == unsaved("skew.svg", "the disk is full")
  })
}
