// The command line, and the answers that a search can give. The tests of main's other jobs are in
// end_to_end/.
import exec { Script }
import server/scenarios { run_command, start_command }
import ./end_to_end/machine {
  arguments, check_folder, play, side_by_side, started_commands, temporary_files, wait_for_folder,
  with_tool,
}

with scenarios

test "it finds the culprit, and logs each set as it goes" {
  set_time_limit(120s)
  with_tool(() => {
    result = run_command(each(arguments, side_by_side))
    expect result.exit_code == 0
    expect result.stdout.starts_with("Culprit: -x -z\n")
    expect result.stderr == """
      info: set 1 verdict="fast" interval="1000.000..1000.000 ms" retests=0 flags=""
      info: set 2 verdict="slow" interval="2000.000..2000.000 ms" retests=0 flags="-x -y -z"
      info: set 3 verdict="fast" interval="1000.000..1000.000 ms" retests=0 flags="-x -y"
      info: set 4 verdict="fast" interval="1000.000..1000.000 ms" retests=0 flags="-z"
      info: set 5 verdict="fast" interval="1000.000..1000.000 ms" retests=0 flags="-x"
      info: set 6 verdict="fast" interval="1000.000..1000.000 ms" retests=0 flags="-y"
      info: set 7 verdict="fast" interval="1000.000..1000.000 ms" retests=0 flags="-y -z"
      info: set 8 verdict="slow" interval="2000.000..2000.000 ms" retests=0 flags="-x -z"
      info: check of set 1 verdict="fast" interval="1000.000..1000.000 ms" retests=0 flags=""
      info: check of set 2 verdict="slow" interval="2000.000..2000.000 ms" retests=0 flags="-x -y -z"
      info: check of set 8 verdict="slow" interval="2000.000..2000.000 ms" retests=0 flags="-x -z"
      info: check of set 4 verdict="fast" interval="1000.000..1000.000 ms" retests=0 flags="-z"
      info: check of set 5 verdict="fast" interval="1000.000..1000.000 ms" retests=0 flags="-x"

      """
  })
}

test "without a slowdown, it uses up the retests and exits with 1" {
  with_tool(() => {
    mode = each("", "--side-by-side")
    result = run_command("--build make --bench ./bench --retests 2 {mode} -- -x -y")
    expect result.exit_code == 1
    expect result.stdout.starts_with(
      "No culprit: the build with all flags wasn't measurably slower"
    )

    // Alone, the very first run is untimed, and so is one in each turn. A retest needs no more.
    untimed = if mode.is_empty() { 1 + 3 * 6 } else { 0 }
    expect started_commands().count(command => not command.build_dir().ends_with("/f00001"))
      == 2 * (1 + 3 * 6) + untimed
    expect result.stderr.lines().last()
      == `warn: set 2 verdict="undecided" interval="1000.000..1000.000 ms" retests=2 flags="-x -y"`
  })
}

test "if a set with one flag fewer times out, it's undecided and the exit code is 3" {
  with_tool(() => {
    // A slow build is no slow benchmark. This one is slow unless it has -x too.
    play(["build", "-z"], 2m)
    play(["build", "-x", "-z"], 5s)
    result = run_command("--build-timeout 1m {arguments}")
    expect result.exit_code == 3
    expect result.stdout.starts_with("Culprit: -x -z\nIt may not need all of these flags")
    expect result.stdout.contains("without -x  set 4  undecided  the build timed out\n")
    expect result.stderr.contains(`set 4 verdict="failed" failure="the build timed out" retests=0`)
  })
}

test "so is one whose untimed run times out, though its timed runs wouldn't" {
  run_as_written()
  with_tool(() => {
    process = start_command("--bench-timeout 3s {arguments}")
    wait_for_folder("/000004")
    Exec.register_once("sh", Script { steps: [:sleep(20s)] }, ["benchmark", "-z"])
    expect process.wait_for_exit(5m) == 3
    expect process.stdout().contains("without -x  set 4  undecided  the benchmark timed out\n")
    expect process.stderr().contains(`set 4 verdict="failed" failure="the benchmark timed out"`)
  })
}

test "if the check doesn't confirm the culprit, it exits with 5, and doesn't search again" {
  run_as_written()
  with_tool(() => {
    process = start_command(arguments)
    wait_for_folder(check_folder)
    play(["benchmark", "-z"], 2s)
    expect process.wait_for_exit(5m) == 5
    expect process.stdout().starts_with("Unconfirmed: -x -z\n")
    expect process.stdout().contains("  4    fast    slow   -z\n\nUndecided: none\n")
    expect Exec.calls.count(words => words.has("build")) == 8 + 5
    expect temporary_files() == []
  })
}

test "a wrong command line exits with 2, and runs nothing" {
  set_time_limit(120s)
  (line, message) = each(
    ("--bench b -- -x", "--build"),
    ("--build a -- -x", "--bench"),
    ("--build a --bench b", "FLAG"),
    ("--build a --bench b -O2", "unknown option"),
    ("--build= --bench b -- -x", "can't be blank"),
    ("-n 1 {arguments}".replace("-n 2", ""), "one timing has no interval"),
    ("-j 0 {arguments}", "has to be at least 1"),
    ("--retests=-1 {arguments}", "can't be negative"),
    ("--rounds 10 {arguments}", "--rounds needs --all"),
    ("--all --rounds 0 {arguments}", "has to be at least 1"),
    ("--build-timeout 0s {arguments}", "has to be more than 0s"),
    ("--always=-X {arguments}", "--always names what isn't among the flags: -X (see"),
    ("--always=-w --always=-x --always= --always=-w {arguments}", "the flags: -w '' (see"),
    ("--always=-x --always=-y --always=-z {arguments} -y", "--always leaves no flags to search"),
  )
  with_tool(() => {
    result = run_command(line)
    expect result.exit_code == 2 and result.stderr.contains(message)
    expect result.stdout.is_empty() and Exec.calls.is_empty()
  })
}
