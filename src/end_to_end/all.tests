// What --all prints, and its exit codes.
import exec { Script }
import server/scenarios { run_command, start_command, wait }
import ./machine {
  arguments, check_folder, find_all_arguments, play, side_by_side, started_commands,
  temporary_files, wait_for_folder, with_tool,
}

with scenarios

test "--all says which flags to keep, and each progress line says where it's from" {
  run_as_written()
  with_tool(() => {
    result = run_command(find_all_arguments)
    expect result.exit_code == 0
    expect result.stdout.starts_with("Culprit: -x -z\nKeep: -y\n\nLast check:\n")

    alone = run_command(arguments)
    expect result.stdout.contains("\nRound 1: -x -y -z\n{alone.stdout}\nRound 2: -y\nNo culprit: ")
    expect result.stderr.starts_with(alone.stderr.replace("info: ", "info: round 1: "))
    later = result.stderr.lines()[alone.stderr.lines().size..]
      .map(line => copy line.cut_text(" verdict=").0)
    expect later.join("\n") == """
      info: round 1: culprit flags="-x -z"
      {"warn: round 2: set 1\nwarn: round 2: set 2\n".repeat(4)}info: last check: check of set 1
      info: last check: check of set 2
      info: last check: check of set 3
      info: last check: keep flags="-y"
      """
  })
}

test "a filler's failure says which round it's from" {
  run_as_written()
  with_tool(() => {
    play(["benchmark"], 3s, code: 5)
    play(["benchmark", "-x"], 2s)
    result = run_command("--all {side_by_side}")
    expect result.exit_code == 4
    expect result.stderr.contains("warn: round 1: a filler failed ")
  })
}

test "--all exits with 3 if any culprit may not need all of its flags" {
  run_as_written()
  with_tool(() => {
    play(["benchmark", "-y"], 1.2s)
    play(["benchmark", "-x", "-y", "-z"], 2.2s)
    play(["build", "-z"], 1s, code: 1)
    play(["build", "-x", "-z"], 5s)
    result = run_command(find_all_arguments)
    expect result.exit_code == 3
    expect result.stdout.starts_with("Culprit: -x -z\nCulprit: -y\nKeep: (none)\n")
  })
}

test "--all exits with 6 if the rest fails, or is still slower when the rounds are used up" {
  run_as_written()
  with_tool(() => {
    (build_code, options) = each((1, ""), (0, "--rounds 1"))
    play(["benchmark", "-y"], 1.2s)
    play(["benchmark", "-x", "-y", "-z"], 2.2s)
    play(["build", "-y"], 5s, build_code)
    play(["build", "-x", "-y", "-z"], 5s)
    result = run_command("{options} {find_all_arguments}")
    expect result.exit_code == 6
    expect result.stdout.starts_with("Culprit: -x -z\nNot cleared: -y\n")
    expect not result.stderr.contains("keep")
  })
}

test "--all exits with 6 if the rest is fast, but only a stall of the baseline reaches it" {
  run_as_written()
  with_tool(() => {
    play(["benchmark", "-y"], 1.2s)
    play(["benchmark", "-x", "-y", "-z"], 2.2s)
    process = start_command("--rounds 1 --retests 0 {find_all_arguments}")
    wait_for_folder("/last-check/")

    // The baseline's untimed run comes first, and the stall is in the next.
    while started_commands().last()?.is_benchmark() != true { wait(0.25s) }
    Exec.register_once("sh", Script { steps: [:sleep(1.4s)] })
    expect process.wait_for_exit(5m) == 6
    expect process.stdout().starts_with("""
      Culprit: -x -z
      Not cleared: -y
      In the last check, the times were too noisy to clear these flags.
      """)
    expect process.stderr().contains(`last check: check of set 3 verdict="fast"`)
  })
}

test "--all uses at most 10 rounds by default" {
  set_time_limit(120s)
  run_as_written()
  with_tool(() => {
    play(["benchmark", "-s"], 2s)
    result = run_command("--all --build make --bench ./bench -n 2 --{" -s".repeat(11)}")
    expect result.exit_code == 6
    expect result.stdout.starts_with("Culprit: -s\n".repeat(10) + "Not cleared: -s\n")
  })
}

test "with no culprit, --all exits as its last round on the rest does" {
  run_as_written()
  with_tool(() => {
    expect run_command("--all --build make --bench ./bench -n 2 -- -x -y").exit_code == 1

    // The check finds -z slow too, and the second round no slowdown in the flags that were blamed.
    process = start_command("--rounds 2 {find_all_arguments}")
    wait_for_folder(check_folder)
    play(["benchmark", "-z"], 2s)
    wait_for_folder("/round-2/")
    play(["benchmark"], 2s)
    expect process.wait_for_exit(1h) == 5
    expect process.stdout().starts_with("Unconfirmed: -x -z\n\nRound 1: ")
    expect process.stdout().contains("\nRound 2: -x -z\nNo culprit: ")
  })
}

test "if the baseline fails later on, or a signal comes, the culprit is still given" {
  set_time_limit(120s)
  run_as_written()
  with_tool(() => {
    process = start_command(find_all_arguments)
    wait_for_folder(each("/round-2/", "/last-check/"))
    is_signaled = each(true, false)
    if is_signaled { process.signal(:term) } else { play(["benchmark"], 1s, code: 1) }
    expect process.wait_for_exit(5m) == if is_signaled { 143 } else { 4 }
    expect process.stdout().starts_with("Culprit: -x -z\nNot cleared: -y\nIt stopped in ")
    expect temporary_files() == []
  })
}
