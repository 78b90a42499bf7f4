// References and fillers that fail.
import search/lab { Stage }
import server/scenarios { run_command, start_command, wait }
import ./machine {
  FewJobs, arguments, check_folder, find_all_arguments, play, side_by_side, started_commands,
  wait_for_folder, with_tool,
}

with scenarios

test "if the slow build's benchmark times out, that's no slowdown, and it exits with 4" {
  run_as_written()
  with_tool(() => {
    result = run_command("--bench-timeout 1.5s {arguments}")
    expect result.exit_code == 4
    expect result.stdout.starts_with("No culprit: the baseline or the build with all flags failed.")
    expect result.stdout.contains("set 2, test: failed, the benchmark timed out\n")
  })
}

test "if the baseline's benchmark fails, that's what is reported, though the fillers fail too" {
  set_time_limit(120s)
  with_tool(() => {
    play(["benchmark"], 3s, code: 5)  // A filler has taken the slow build's place by then.
    play(["benchmark", "-x"], 2s)
    result = run_command(side_by_side)
    expect result.exit_code == 4
    expect result.stdout.starts_with("No culprit: the baseline or the build with all flags failed.")
    expect result.stdout.contains("set 1, test: failed, the benchmark exited with code 5\n")
    expect result.stderr.contains(`a filler failed failure="the benchmark exited with code 5"`)
  })
}

test "if the fillers keep failing, it blames no set and exits with 4" {
  with_tool(() => {
    process = start_command(side_by_side)
    wait(18s)  // The references have been measured.
    play(["benchmark"], 0.1s, code: 5)
    play(["benchmark", "-x"], 2s)
    play(["benchmark", "-z"], 1s)
    expect process.wait_for_exit(1m) == 4
    expect process.stdout().starts_with(
      "No culprit: the baseline's fillers kept failing: the benchmark exited with code 5.\n"
    )
  })
}

test "if a reference fails in the check, there's no culprit, and it exits with 4" {
  run_as_written()
  with_tool(() => {
    process = start_command(arguments)
    wait_for_folder(check_folder)
    play(["benchmark", "-x", "-y", "-z"], 2s, code: 7)
    expect process.wait_for_exit(5m) == 4
    expect process.stdout()
      .starts_with("No culprit: the baseline or the build with all flags failed.")
    expect process.stdout()
      .contains("check of set 2, test: failed, the benchmark exited with code 7\n")
  })
}

type SecondOfSurvey = Int where 0 <= it <= 130

// Commands start on whole seconds, and the one that fails takes less than a second.
test "whenever a reference fails, no command starts after it, and it's logged and reported" (
  second: SecondOfSurvey,
  is_baseline: Bool,
  stage: Stage,
  jobs: FewJobs,
  is_side_by_side: Bool,
) {
  set_time_limit(120s)
  run_as_written()

  // The baseline's benchmark is the only one that shifts out three stand-ins.
  words: List<Text> = match (is_baseline, stage) {
    (true, :build) => ["build"]
    (true, :benchmark) => ["benchmark", "shift 3; ./bench"]
    (false, _) => [stage.name, "-x", "-y", "-z"]
  }

  with_tool(() => {
    play(["build"], 1s)
    for flag in ["-x", "-y", "-z"] { play(["build", flag], 1s) }
    mode = if is_side_by_side { "--side-by-side" } else { "" }
    tool = start_command("{mode} -j {jobs} --retests 1 {find_all_arguments}")
    wait(Duration.from_seconds(second) + 0.5s)
    play(words, 0.7s, code: 9)

    folder_end = if is_baseline { "00001" } else { "00002" }
    from = Exec.calls.size
    while not has_started(from, words, folder_end) {
      if not tool.stdout().is_empty() { return }
      wait(1s)
    }

    started = Exec.calls.size
    expect tool.wait_for_exit(1h) == 4
    expect Exec.calls.size == started
    failure = "the {stage.name} exited with code 9"
    expect tool.stderr().contains("verdict=\"failed\" failure=\"{failure}\"")
    expect tool.stdout().contains(": failed, {failure}\n")
  })
}

// Looks among the commands from number `from` on, and leaves out the fillers'.
fn has_started(from: Size, words: [Text], folder_end: Str) -> Bool {
  started_commands(from).any(command => {
    command.build_dir().ends_with(folder_end)
      and not command.is_filler()
      and words.all(word => command.words.has(word))
  })
}
