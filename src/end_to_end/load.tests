// Neither the tool's own load nor a machine whose speed changes may favor a set.
import server/scenarios { run_command, start_command, wait }
import ./machine { Command, FewJobs, play, started_commands, with_tool }

with scenarios

// Searches three flags. In the middle of each second, `each_second` gets the commands that have
// started since its last call.
fn watch(options: Str, each_second: fn([Command])) -> scenarios.CommandResult {
  tool = start_command("--build make --bench ./bench {options} -- -f0 -f1 -f2")
  wait(0.5s)
  var seen = 0
  while tool.stdout().is_empty() {
    each_second(started_commands(from: seen))
    seen = Exec.calls.size
    wait(1s)
  }

  exit_code = tool.wait_for_exit(1s) else panic("it ends once it has reported")
  scenarios.CommandResult { exit_code, stdout: tool.stdout(), stderr: tool.stderr() }
}

fn flags_of(mask: Int) -> List<Text> {
  List.filled_by(3, at => at).filter(at => ((mask >> at) & 1) == 1).map(at => "-f{at}")
}

// What a set's build does, and for how many seconds its benchmark runs.
type Behavior = runs(Seconds) | crashes(Seconds) | does_not_build
type Seconds = Int where 1 <= it <= 4

// A command's process, which runs until the second `end`.
data Process { is_benchmark: Bool, has_flags: Bool, folder: Text, end: Int }

// Returns the processes that were running in each second of a search.
// `drawn` has the sets between the baseline and the one with all flags, in the order of their bit
// masks.
fn processes_by_second(drawn: [Behavior; 6], options: Str) -> List<List<Process>> {
  var seconds = Map<List<Text>, Int>()
  for mask in 0..8 {
    flags = flags_of(mask)
    behavior: Behavior = match mask {
      0 => :runs(1)
      7 => :runs(4)
      else => drawn[mask - 1]
    }

    play(flags + ["build"], 1s, if behavior == :does_not_build { 1 } else { 0 })
    if behavior is :runs(time) | :crashes(time) {
      seconds[flags] = time
      code = if behavior is :crashes(_) { 1 } else { 0 }
      play(flags + ["benchmark"], Duration.from_seconds(time), code)
    }
  }

  var running = List<Process>(), history = List<List<Process>>()
  _ = watch("-n 2 {options}", started => {
    now = history.size
    for command in started {
      running.push(Process {
        is_benchmark: command.is_benchmark(),
        has_flags: not command.flags().is_empty(),
        folder: command.build_dir(),
        end: now + if command.is_benchmark() { seconds[command.flags()] } else { 1 },
      })
    }

    running.retain(process => process.end > now)
    history.push(running)
  })

  history
}

fn is_for_check(folder: Str) -> Bool { folder.cut_last('/').1?.starts_with("c") == true }

test "every set is timed under the same load from start to end, and no folder is shared" (
  drawn: [Behavior; 6],
  jobs: FewJobs,
) {
  set_time_limit(120s)
  with_tool(() => {
    var loads = Set<Int>(), check_loads = Set<Int>()
    for running in processes_by_second(drawn, "--side-by-side -j {jobs}") {
      expect running.size <= jobs
      expect Set.of(running.map(process => process.folder)).size == running.size
      for process in running.filter(each => each.is_benchmark) {
        if is_for_check(process.folder) {
          _ = check_loads.add(running.size)
        } else if process.has_flags {
          _ = loads.add(running.size)
        }
      }
    }

    expect loads.size == 1
    expect loads.has(1) == (jobs == 1)
    expect check_loads.keys() == [1]
  })
}

test "by default, nothing runs beside a benchmark, though builds run beside each other" (
  drawn: [Behavior; 6],
  jobs: FewJobs,
) {
  set_time_limit(120s)
  with_tool(() => {
    history = processes_by_second(drawn, "-j {jobs}")
    for running in history {
      expect running.size <= if running.any(process => process.is_benchmark) { 1 } else { jobs }
    }

    expect history[0].size == min(jobs, 2)  // These are the references' builds.
  })
}

type Delay = Int where 0 <= it <= 15
type SecondOfDrift = Int where 0 <= it <= 200
type Guilt = Int where 1 <= it <= 7

// The guilty flags are those in a bit mask, and cost a second together. The machine adds some
// tenths of a second to every run, and changes that number once.
test "whenever the machine's speed changes, and by however much, no wrong culprit is given" (
  mask: Guilt,
  earlier: Delay,
  later: Delay,
  second: SecondOfDrift,
  jobs: FewJobs,
) {
  set_time_limit(120s)
  guilty = flags_of(mask)
  with_tool(() => {
    play(["build"], 1s)
    play_guilty(guilty, 1s + earlier * 0.1s)
    tool = start_command("--build make --bench ./bench -n 2 -j {jobs} -- -f0 -f1 -f2")
    wait(Duration.from_seconds(second))
    has_drifted = tool.stdout().is_empty() and earlier != later
    play_guilty(guilty, 1s + later * 0.1s)

    code = tool.wait_for_exit(1h)
    report = tool.stdout()
    if code == 0 or not has_drifted {
      expect code == 0 and report.starts_with("Culprit: {guilty.join(" ")}\n")
    }

    // One that may not need all of its flags still has to be slow.
    if report.lines()[0].strip_prefix("Culprit: ") is some(blamed) {
      expect guilty.all(flag => blamed.contains(flag))
    }
  })
}

fn play_guilty(guilty: [Text], usual: Duration) {
  play(["benchmark"], usual)
  play(["benchmark"] + guilty, usual + 1s)
}

type FewRuns = Int where 2 <= it <= 5

// No flag does anything, unless it's in the bit mask. Those cost 10 s together.
test "if runs are quick and slow in turn, sets that do the same work get the same range of times" (
  mask: Guilt?,
  is_first_slow: Bool,
  repeat: FewRuns,
  jobs: FewJobs,
) {
  set_time_limit(120s)
  run_as_written()
  guilty = flags_of(mask else 0)
  with_tool(() => {
    result = run_prepared("-n {repeat} -j {jobs} --retests 0", earlier => {
      usual = if (earlier.size % 2 == 0) == is_first_slow { 2s } else { 1s }
      play(["benchmark"], usual)
      if mask is not none { play(["benchmark"] + guilty, usual + 10s) }
    })

    expect result.exit_code == if mask is none { 1 } else { 0 }
    for line in result.stderr.lines() {
      expect line.contains(`"1000.000..2000.000 ms"`) or line.contains(`"11000.000..12000.000 ms"`)
    }
  })
}

// The guilty flags cost a second together. `legacies` has what a run of each set costs the next, if
// that's another set's, in the order of their bit masks. The very first run has a cost too.
test "whatever a run costs the next one, each set gets just its own time" (
  mask: Guilt,
  legacies: [Seconds; 8],
  repeat: FewRuns,
  jobs: FewJobs,
) {
  set_time_limit(120s)
  run_as_written()
  guilty = flags_of(mask)
  sets = List.filled_by(8, at => flags_of(at))
  with_tool(() => {
    mode = if jobs == 1 { each("", "--side-by-side") } else { "" }
    result = run_prepared("--all {mode} -n {repeat} -j {jobs} --retests 1", earlier => {
      previous = earlier.last()
      legacy = if previous is some(flags) {
        legacies[sets.find(flags) else panic("a set")]
      } else {
        1
      }

      for flags in sets {
        own = if guilty.all(flag => flags.has(flag)) { 2 } else { 1 }
        time = if previous == flags { own } else { own + legacy }
        play(["benchmark"] + flags, Duration.from_seconds(time))
      }
    })

    expect result.exit_code == 0
      and result.stdout.starts_with("Culprit: {guilty.join(" ")}\nKeep: ")
    for line in result.stderr.lines().filter(each => each.contains(" verdict=")) {
      own = if guilty.all(flag => line.contains(flag)) { 2 } else { 1 }
      expect line.contains(" interval=\"{own}000.000..{own}000.000 ms\"")
    }
  })
}

// Searches three flags. Before each benchmark, which has to take whole seconds, `prepare` gets the
// flags of all those that have started.
fn run_prepared(options: Str, prepare: fn([List<Text>])) -> scenarios.CommandResult {
  var earlier = List<List<Text>>()
  prepare(earlier)
  watch(options, started => {
    for command in started.filter(each => each.is_benchmark()) {
      earlier.push(command.flags())
      prepare(earlier)
    }
  })
}

type FlagSize = Int where 1 <= it <= 40
type FlagSizes = List<FlagSize> where 1 <= it.size <= 9

// Starting a process takes longer with more arguments or variables, and with longer ones.
test "every set's benchmark is started with as many arguments and variables, of the same size" (
  sizes: FlagSizes,
  jobs: FewJobs,
  is_side_by_side: Bool,
) {
  set_time_limit(120s)
  run_as_written()
  with_tool(() => {
    flags = sizes.map(size => "-" + "f".repeat(size)).join(" ")
    mode = if is_side_by_side { "--side-by-side" } else { "" }
    result = run_command("--build make --bench ./bench -n 2 -j {jobs} {mode} -- -x {flags} -z")
    expect result.stdout.starts_with("Culprit: -x -z\n")

    var costs = Set<(Int, Int)>()
    for command in started_commands() {
      if command.is_filler() or not command.is_benchmark() { continue }
      passed = command.words + command.variables.map(variable => variable.value)
      _ = costs.add((passed.size, passed.sum(word => word.size)))
    }

    expect costs.size == 1
  })
}
