// These tests run the real main on a simulated machine, whose shell plays scripts.
import exec { Script }
import file_details
import io
import sim
import system
import unix
import search/lab { Stage }
import server/scenarios {
  main_host, read_file, run_command, set_disk_fault, start_command, wait, write_file,
}

with scenarios

const arguments = "--build make --bench ./bench -n 2 -- -x -y -z"
const side_by_side = "--side-by-side {arguments}"

// On this machine, the benchmark takes 2 s if it was built with both -x and -z, and otherwise 1 s.
fn with_tool(scene: fn()) {
  scenarios.run(main, autostart: false, () => {
    sim.set_max_delay(0s)  // This makes the simulated times exact.
    play(["build"], 5s)
    play(["benchmark"], 1s)
    play(["benchmark", "-x", "-z"], 2s)
    scene()
  })
}

fn play(words: [Text], time: Duration, code: Int = 0) {
  Exec.register("sh", Script { steps: [:sleep(time)], code }, words)
}

// A command that the tool has started.
data Command { words: List<Text>, variables: List<exec.Variable> }

// Leaves out the commands before number `from`.
fn started_commands(from: Size = 0) -> List<Command> {
  List.filled_by(Exec.calls.size - from, at => {
    Command { words: Exec.calls[from + at], variables: Exec.start_settings[from + at].env }
  })
}

fn Command.variable(self, name: Str) -> Text {
  @variables.first_where(variable => variable.name == name)?.value else panic("it has the variable")
}

fn Command.build_dir(self) -> Text { @variable("BUILD_DIR") }
fn Command.is_benchmark(self) -> Bool { @words.has("benchmark") }
fn Command.is_filler(self) -> Bool { @build_dir().cut_last('/').1?.starts_with("f") == true }

// They come after `sh -c -- LINE STAGE` and any stand-ins.
fn Command.flags(self) -> List<Text> { @words[5..].filter(word => word.starts_with("-")) }

// The check's first build goes here.
const check_folder = "/c00001"

// Waits until a command has started whose $BUILD_DIR has this in it.
fn wait_for_folder(part: Str) {
  while not started_commands().any(command => command.build_dir().contains(part)) { wait(1s) }
}

test "it finds the culprit, and logs each set as it goes" {
  set_time_limit(120s)
  with_tool(() => {
    result = run_command(each(arguments, side_by_side))
    expect result.exit_code == 0
    expect result.stdout.starts_with("Culprit: -x -z\n")
    expect result.stderr == """
      info: set 1 verdict="fast" interval="1000.000..1000.000 ms" retests=0 flags=""
      info: set 2 verdict="slow" interval="2000.000..2000.000 ms" retests=0 flags="-x -y -z"
      info: set 3 verdict="fast" interval="1000.000..1000.000 ms" retests=0 flags="-x -y"
      info: set 4 verdict="fast" interval="1000.000..1000.000 ms" retests=0 flags="-z"
      info: set 5 verdict="fast" interval="1000.000..1000.000 ms" retests=0 flags="-x"
      info: set 6 verdict="fast" interval="1000.000..1000.000 ms" retests=0 flags="-y"
      info: set 7 verdict="fast" interval="1000.000..1000.000 ms" retests=0 flags="-y -z"
      info: set 8 verdict="slow" interval="2000.000..2000.000 ms" retests=0 flags="-x -z"
      info: check of set 1 verdict="fast" interval="1000.000..1000.000 ms" retests=0 flags=""
      info: check of set 2 verdict="slow" interval="2000.000..2000.000 ms" retests=0 flags="-x -y -z"
      info: check of set 8 verdict="slow" interval="2000.000..2000.000 ms" retests=0 flags="-x -z"
      info: check of set 4 verdict="fast" interval="1000.000..1000.000 ms" retests=0 flags="-z"
      info: check of set 5 verdict="fast" interval="1000.000..1000.000 ms" retests=0 flags="-x"

      """
  })
}

test "without a slowdown, it uses up the retests and exits with 1" {
  with_tool(() => {
    mode = each("", "--side-by-side")
    result = run_command("--build make --bench ./bench --retests 2 {mode} -- -x -y")
    expect result.exit_code == 1
    expect result.stdout.starts_with(
      "No culprit: the build with all flags wasn't measurably slower"
    )

    // Alone, the very first run is untimed, and so is one in each turn. A retest needs no more.
    untimed = if mode.is_empty() { 1 + 3 * 6 } else { 0 }
    expect started_commands().count(command => not command.build_dir().ends_with("/f00001"))
      == 2 * (1 + 3 * 6) + untimed
    expect result.stderr.lines().last()
      == `warn: set 2 verdict="undecided" interval="1000.000..1000.000 ms" retests=2 flags="-x -y"`
  })
}

test "if a set with one flag fewer times out, it's undecided and the exit code is 3" {
  with_tool(() => {
    // A slow build is no slow benchmark. This one is slow unless it has -x too.
    play(["build", "-z"], 2m)
    play(["build", "-x", "-z"], 5s)
    result = run_command("--build-timeout 1m {arguments}")
    expect result.exit_code == 3
    expect result.stdout.starts_with("Culprit: -x -z\nIt may not need all of these flags")
    expect result.stdout.contains("without -x  set 4  undecided  the build timed out\n")
    expect result.stderr.contains(`set 4 verdict="failed" failure="the build timed out" retests=0`)
  })
}

test "so is one whose untimed run times out, though its timed runs wouldn't" {
  run_as_written()
  with_tool(() => {
    process = start_command("--bench-timeout 3s {arguments}")
    wait_for_folder("/000004")
    Exec.register_once("sh", Script { steps: [:sleep(20s)] }, ["benchmark", "-z"])
    expect process.wait_for_exit(5m) == 3
    expect process.stdout().contains("without -x  set 4  undecided  the benchmark timed out\n")
    expect process.stderr().contains(`set 4 verdict="failed" failure="the benchmark timed out"`)
  })
}

test "if the slow build's benchmark times out, that's no slowdown, and it exits with 4" {
  run_as_written()
  with_tool(() => {
    result = run_command("--bench-timeout 1.5s {arguments}")
    expect result.exit_code == 4
    expect result.stdout.starts_with("No culprit: the baseline or the build with all flags failed.")
    expect result.stdout.contains("set 2, test: failed, the benchmark timed out\n")
  })
}

test "if the baseline's benchmark fails, that's what is reported, though the fillers fail too" {
  set_time_limit(120s)
  with_tool(() => {
    play(["benchmark"], 3s, code: 5)  // A filler has taken the slow build's place by then.
    play(["benchmark", "-x"], 2s)
    result = run_command(side_by_side)
    expect result.exit_code == 4
    expect result.stdout.starts_with("No culprit: the baseline or the build with all flags failed.")
    expect result.stdout.contains("set 1, test: failed, the benchmark exited with code 5\n")
    expect result.stderr.contains(`a filler failed failure="the benchmark exited with code 5"`)
  })
}

test "if the fillers keep failing, it blames no set and exits with 4" {
  with_tool(() => {
    process = start_command(side_by_side)
    wait(18s)  // The references have been measured.
    play(["benchmark"], 0.1s, code: 5)
    play(["benchmark", "-x"], 2s)
    play(["benchmark", "-z"], 1s)
    expect process.wait_for_exit(1m) == 4
    expect process.stdout().starts_with(
      "No culprit: the baseline's fillers kept failing: the benchmark exited with code 5.\n"
    )
  })
}

test "a wrong command line exits with 2, and runs nothing" {
  set_time_limit(120s)
  (line, message) = each(
    ("--bench b -- -x", "--build"),
    ("--build a -- -x", "--bench"),
    ("--build a --bench b", "FLAG"),
    ("--build a --bench b -O2", "unknown option"),
    ("--build= --bench b -- -x", "can't be blank"),
    ("-n 1 {arguments}".replace("-n 2", ""), "one timing has no interval"),
    ("-j 0 {arguments}", "has to be at least 1"),
    ("--retests=-1 {arguments}", "can't be negative"),
    ("--rounds 10 {arguments}", "--rounds needs --all"),
    ("--all --rounds 0 {arguments}", "has to be at least 1"),
    ("--build-timeout 0s {arguments}", "has to be more than 0s"),
    ("--always=-X {arguments}", "--always names what isn't among the flags: -X (see"),
    ("--always=-w --always=-x --always= --always=-w {arguments}", "the flags: -w '' (see"),
    ("--always=-x --always=-y --always=-z {arguments} -y", "--always leaves no flags to search"),
  )
  with_tool(() => {
    result = run_command(line)
    expect result.exit_code == 2 and result.stderr.contains(message)
    expect result.stdout.is_empty() and Exec.calls.is_empty()
  })
}

test "a signal ends it with a report of what was measured, and the cut-off run is no timing" {
  (signal, code) = each((unix.SignalKind.int, 130), (:term, 143), (:hup, 129))
  with_tool(() => {
    // The references take 15 s, or 14 to 16 s with a filler. The next sets are then built for 5 s,
    // and run for at least 2 s. Alone, their first run is untimed.
    (line, time) = each(
      (arguments, 17s),
      (arguments, 20.5s),
      (arguments, 24.5s),
      (side_by_side, 18s),
      (side_by_side, 21.5s),
    )
    process = start_command(line)
    wait(time)
    process.signal(signal)
    expect process.wait_for_exit(2s) == code
    expect process.stdout().starts_with("No culprit: the search was interrupted.")
    expect process.stdout().ends_with("slow, 2000.000..2000.000 ms, new runs: 2000.000 2000.000\n")
  })
}

test "if the check doesn't confirm the culprit, it exits with 5, and doesn't search again" {
  run_as_written()
  with_tool(() => {
    process = start_command(arguments)
    wait_for_folder(check_folder)
    play(["benchmark", "-z"], 2s)
    expect process.wait_for_exit(5m) == 5
    expect process.stdout().starts_with("Unconfirmed: -x -z\n")
    expect process.stdout().contains("  4    fast    slow   -z\n\nUndecided: none\n")
    expect Exec.calls.count(words => words.has("build")) == 8 + 5
    expect temporary_files() == []
  })
}

test "if a reference fails in the check, there's no culprit, and it exits with 4" {
  run_as_written()
  with_tool(() => {
    process = start_command(arguments)
    wait_for_folder(check_folder)
    play(["benchmark", "-x", "-y", "-z"], 2s, code: 7)
    expect process.wait_for_exit(5m) == 4
    expect process.stdout()
      .starts_with("No culprit: the baseline or the build with all flags failed.")
    expect process.stdout()
      .contains("check of set 2, test: failed, the benchmark exited with code 7\n")
  })
}

test "a signal during the check's builds or its runs gives no culprit, and leaves no build" {
  run_as_written()
  with_tool(() => {
    process = start_command(arguments)
    wait_for_folder(check_folder)
    wait(each(2s, 20s))
    process.signal(:int)
    expect process.wait_for_exit(2s) == 130
    expect process.stdout().starts_with("No culprit: the search was interrupted.")
    expect process.stdout().contains("\n  set 8, test: slow")
    expect temporary_files() == []
  })
}

// What a set's build does, and for how many seconds its benchmark runs.
type Behavior = runs(Seconds) | crashes(Seconds) | does_not_build
type Seconds = Int where 1 <= it <= 4
type FewJobs = Int where 1 <= it <= 4

// A command's process, which runs until the second `end`.
data Process { is_benchmark: Bool, has_flags: Bool, folder: Text, end: Int }

// Searches three flags. In the middle of each second, `each_second` gets the commands that have
// started since its last call.
fn watch(options: Str, each_second: fn([Command])) -> scenarios.CommandResult {
  tool = start_command("--build make --bench ./bench {options} -- -f0 -f1 -f2")
  wait(0.5s)
  var seen = 0
  while tool.stdout().is_empty() {
    each_second(started_commands(from: seen))
    seen = Exec.calls.size
    wait(1s)
  }

  exit_code = tool.wait_for_exit(1s) else panic("it ends once it has reported")
  scenarios.CommandResult { exit_code, stdout: tool.stdout(), stderr: tool.stderr() }
}

// Returns the processes that were running in each second of a search.
// `drawn` has the sets between the baseline and the one with all flags, in the order of their bit
// masks.
fn processes_by_second(drawn: [Behavior; 6], options: Str) -> List<List<Process>> {
  var seconds = Map<List<Text>, Int>()
  for mask in 0..8 {
    flags = flags_of(mask)
    behavior: Behavior = match mask {
      0 => :runs(1)
      7 => :runs(4)
      else => drawn[mask - 1]
    }

    play(flags + ["build"], 1s, if behavior == :does_not_build { 1 } else { 0 })
    if behavior is :runs(time) | :crashes(time) {
      seconds[flags] = time
      code = if behavior is :crashes(_) { 1 } else { 0 }
      play(flags + ["benchmark"], Duration.from_seconds(time), code)
    }
  }

  var running = List<Process>(), history = List<List<Process>>()
  _ = watch("-n 2 {options}", started => {
    now = history.size
    for command in started {
      running.push(Process {
        is_benchmark: command.is_benchmark(),
        has_flags: not command.flags().is_empty(),
        folder: command.build_dir(),
        end: now + if command.is_benchmark() { seconds[command.flags()] } else { 1 },
      })
    }

    running.retain(process => process.end > now)
    history.push(running)
  })

  history
}

fn is_for_check(folder: Str) -> Bool { folder.cut_last('/').1?.starts_with("c") == true }

test "every set is timed under the same load from start to end, and no folder is shared" (
  drawn: [Behavior; 6],
  jobs: FewJobs,
) {
  set_time_limit(120s)
  with_tool(() => {
    var loads = Set<Int>(), check_loads = Set<Int>()
    for running in processes_by_second(drawn, "--side-by-side -j {jobs}") {
      expect running.size <= jobs
      expect Set.of(running.map(process => process.folder)).size == running.size
      for process in running.filter(each => each.is_benchmark) {
        if is_for_check(process.folder) {
          _ = check_loads.add(running.size)
        } else if process.has_flags {
          _ = loads.add(running.size)
        }
      }
    }

    expect loads.size == 1
    expect loads.has(1) == (jobs == 1)
    expect check_loads.keys() == [1]
  })
}

test "by default, nothing runs beside a benchmark, though builds run beside each other" (
  drawn: [Behavior; 6],
  jobs: FewJobs,
) {
  set_time_limit(120s)
  with_tool(() => {
    history = processes_by_second(drawn, "-j {jobs}")
    for running in history {
      expect running.size <= if running.any(process => process.is_benchmark) { 1 } else { jobs }
    }

    expect history[0].size == min(jobs, 2)  // These are the references' builds.
  })
}

type Delay = Int where 0 <= it <= 15
type SecondOfDrift = Int where 0 <= it <= 200
type Guilt = Int where 1 <= it <= 7

// The guilty flags are those in a bit mask, and cost a second together. The machine adds some
// tenths of a second to every run, and changes that number once.
test "whenever the machine's speed changes, and by however much, no wrong culprit is given" (
  mask: Guilt,
  earlier: Delay,
  later: Delay,
  second: SecondOfDrift,
  jobs: FewJobs,
) {
  set_time_limit(120s)
  guilty = flags_of(mask)
  with_tool(() => {
    play(["build"], 1s)
    play_guilty(guilty, 1s + earlier * 0.1s)
    tool = start_command("--build make --bench ./bench -n 2 -j {jobs} -- -f0 -f1 -f2")
    wait(Duration.from_seconds(second))
    has_drifted = tool.stdout().is_empty() and earlier != later
    play_guilty(guilty, 1s + later * 0.1s)

    code = tool.wait_for_exit(1h)
    report = tool.stdout()
    if code == 0 or not has_drifted {
      expect code == 0 and report.starts_with("Culprit: {guilty.join(" ")}\n")
    }

    // One that may not need all of its flags still has to be slow.
    if report.lines()[0].strip_prefix("Culprit: ") is some(blamed) {
      expect guilty.all(flag => blamed.contains(flag))
    }
  })
}

fn play_guilty(guilty: [Text], usual: Duration) {
  play(["benchmark"], usual)
  play(["benchmark"] + guilty, usual + 1s)
}

type FewRuns = Int where 2 <= it <= 5

// No flag does anything, unless it's in the bit mask. Those cost 10 s together.
test "if runs are quick and slow in turn, sets that do the same work get the same range of times" (
  mask: Guilt?,
  is_first_slow: Bool,
  repeat: FewRuns,
  jobs: FewJobs,
) {
  set_time_limit(120s)
  run_as_written()
  guilty = flags_of(mask else 0)
  with_tool(() => {
    result = run_prepared("-n {repeat} -j {jobs} --retests 0", earlier => {
      usual = if (earlier.size % 2 == 0) == is_first_slow { 2s } else { 1s }
      play(["benchmark"], usual)
      if mask is not none { play(["benchmark"] + guilty, usual + 10s) }
    })

    expect result.exit_code == if mask is none { 1 } else { 0 }
    for line in result.stderr.lines() {
      expect line.contains(`"1000.000..2000.000 ms"`) or line.contains(`"11000.000..12000.000 ms"`)
    }
  })
}

// The guilty flags cost a second together. `legacies` has what a run of each set costs the next, if
// that's another set's, in the order of their bit masks. The very first run has a cost too.
test "whatever a run costs the next one, each set gets just its own time" (
  mask: Guilt,
  legacies: [Seconds; 8],
  repeat: FewRuns,
  jobs: FewJobs,
) {
  set_time_limit(120s)
  run_as_written()
  guilty = flags_of(mask)
  sets = List.filled_by(8, at => flags_of(at))
  with_tool(() => {
    mode = if jobs == 1 { each("", "--side-by-side") } else { "" }
    result = run_prepared("--all {mode} -n {repeat} -j {jobs} --retests 1", earlier => {
      previous = earlier.last()
      legacy = if previous is some(flags) {
        legacies[sets.find(flags) else panic("a set")]
      } else {
        1
      }

      for flags in sets {
        own = if guilty.all(flag => flags.has(flag)) { 2 } else { 1 }
        time = if previous == flags { own } else { own + legacy }
        play(["benchmark"] + flags, Duration.from_seconds(time))
      }
    })

    expect result.exit_code == 0
      and result.stdout.starts_with("Culprit: {guilty.join(" ")}\nKeep: ")
    for line in result.stderr.lines().filter(each => each.contains(" verdict=")) {
      own = if guilty.all(flag => line.contains(flag)) { 2 } else { 1 }
      expect line.contains(" interval=\"{own}000.000..{own}000.000 ms\"")
    }
  })
}

fn flags_of(mask: Int) -> List<Text> {
  List.filled_by(3, at => at).filter(at => ((mask >> at) & 1) == 1).map(at => "-f{at}")
}

// Searches three flags. Before each benchmark, which has to take whole seconds, `prepare` gets the
// flags of all those that have started.
fn run_prepared(options: Str, prepare: fn([List<Text>])) -> scenarios.CommandResult {
  var earlier = List<List<Text>>()
  prepare(earlier)
  watch(options, started => {
    for command in started.filter(each => each.is_benchmark()) {
      earlier.push(command.flags())
      prepare(earlier)
    }
  })
}

// The BUILD_DIR of each command so far, unless it has been removed.
fn build_folders() -> List<Text> {
  folders = Set.of(started_commands().map(command => command.build_dir())).keys()
  main_host().edit_disk(disk => folders.filter(folder => disk.is_folder(folder)))
}

fn temporary_files() -> List<Text> { main_host().run_function(() => io.list_names("/tmp")) }

test "a build with a read-only folder is removed, as Go's module cache would be" {
  run_as_written()
  with_tool(() => {
    process = start_command(side_by_side)
    wait(7s)  // The filler has been built, and the references are being built.
    for folder in build_folders() {
      write_file("{folder}/cache/module.go", "package module")
      main_host().run_function(() => file_details.chmod(system.any_path("{folder}/cache"), 0o555))
    }

    expect process.wait_for_exit(5m) == 0
    expect temporary_files() == []
    expect not process.stderr().contains("couldn't remove")
  })
}

// One level of the tree that a build leaves, whose folder has a file and a link.
data Level { folder_mode: Mode, file_mode: Mode }
type Mode = Int where 0 <= it <= 0o777
type Levels = List<Level> where 1 <= it.size <= 3

// The links lead to /here/source.
fn plant(build_folder: Str, levels: [Level]) {
  for depth, level in reverse levels {
    folder = build_folder + "/below".repeat(depth)
    write_file("{folder}/file", "object code")
    main_host().run_function(() => {
      file_details.make_symlink("/here/source", system.any_path("{folder}/link"))
      file_details.chmod(system.any_path("{folder}/file"), level.file_mode)
      file_details.chmod(system.any_path(folder), level.folder_mode)
    })
  }
}

test "whatever the builds hold, none is left, and nothing outside them is changed" (
  levels: Levels,
  is_interrupted: Bool,
) {
  set_time_limit(120s)
  with_tool(() => {
    write_file("/here/source/main.c", "int main;")
    main_host().run_function(() => file_details.chmod("/here/source", 0o555))
    process = start_command(side_by_side)
    wait(7s)  // The filler has been built, and the references are being built.
    for folder in build_folders() { plant(folder, levels) }

    if is_interrupted { process.signal(:term) }
    expect process.wait_for_exit(5m) == if is_interrupted { 143 } else { 0 }
    expect temporary_files() == []
    expect not process.stderr().contains("couldn't remove")
    expect read_file("/here/source/main.c") == "int main;"
    source = main_host().run_function(() => file_details.metadata("/here/source", follow: false))
    expect source?.mode == 0o555
  })
}

// Has every call on the builds wait, as if they were so large that removing them took this long.
fn stall_builds(time: Duration) {
  set_disk_fault(:stalled("/tmp"), optional: true)
  wait(time)
  set_disk_fault(:ok)
}

test "Ctrl-C gives the report and leaves no build, even if they take 30 s to remove" {
  run_as_written()
  with_tool(() => {
    process = start_command(arguments)
    wait(18s)  // The references have been measured.
    process.signal(:int)
    stall_builds(30s)
    expect process.wait_for_exit(1s) == 130
    expect process.stdout().starts_with("No culprit: the search was interrupted.")
    expect temporary_files() == []
  })
}

type SecondOfSearch = Int where 0 <= it <= 25
type StallSeconds = Int where 0 <= it <= 240

// The disk stalls from `stalled_before` seconds before the signal until `stalled_after` after it.
test "whenever a signal comes, and however slow the disk is, there's a report and no build" (
  second: SecondOfSearch,
  stalled_before: StallSeconds?,
  stalled_after: StallSeconds,
  is_side_by_side: Bool,
) {
  set_time_limit(120s)
  (signal, code) = each((unix.SignalKind.int, 130), (:term, 143), (:hup, 129))
  with_tool(() => {
    process = start_command(if is_side_by_side { side_by_side } else { arguments })
    wait(Duration.from_seconds(second) + 0.5s)
    set_disk_fault(:stalled("/tmp"), optional: true)
    wait(Duration.from_seconds(stalled_before else 0))
    process.signal(signal)

    // The report doesn't wait for the builds to go, since a second Ctrl-C would then lose it.
    wait(2s)
    if stalled_before is none { expect process.stdout().contains("\nRun log:") }

    stall_builds(Duration.from_seconds(stalled_after))
    expect process.wait_for_exit(2s) == code
    expect process.stdout().starts_with("No culprit: the search was interrupted.")
    expect process.stdout().count("\nRun log:") == 1
    expect temporary_files() == []
    expect not process.stderr().contains("couldn't remove")
  })
}

type FlagSize = Int where 1 <= it <= 40
type FlagSizes = List<FlagSize> where 1 <= it.size <= 9

// Starting a process takes longer with more arguments or variables, and with longer ones.
test "every set's benchmark is started with as many arguments and variables, of the same size" (
  sizes: FlagSizes,
  jobs: FewJobs,
  is_side_by_side: Bool,
) {
  set_time_limit(120s)
  run_as_written()
  with_tool(() => {
    flags = sizes.map(size => "-" + "f".repeat(size)).join(" ")
    mode = if is_side_by_side { "--side-by-side" } else { "" }
    result = run_command("--build make --bench ./bench -n 2 -j {jobs} {mode} -- -x {flags} -z")
    expect result.stdout.starts_with("Culprit: -x -z\n")

    var costs = Set<(Int, Int)>()
    for command in started_commands() {
      if command.is_filler() or not command.is_benchmark() { continue }
      passed = command.words + command.variables.map(variable => variable.value)
      _ = costs.add((passed.size, passed.sum(word => word.size)))
    }

    expect costs.size == 1
  })
}

const find_all_arguments = "--all {arguments}"

test "--all says which flags to keep, and each progress line says where it's from" {
  run_as_written()
  with_tool(() => {
    result = run_command(find_all_arguments)
    expect result.exit_code == 0
    expect result.stdout.starts_with("Culprit: -x -z\nKeep: -y\n\nLast check:\n")

    alone = run_command(arguments)
    expect result.stdout.contains("\nRound 1: -x -y -z\n{alone.stdout}\nRound 2: -y\nNo culprit: ")
    expect result.stderr.starts_with(alone.stderr.replace("info: ", "info: round 1: "))
    later = result.stderr.lines()[alone.stderr.lines().size..]
      .map(line => copy line.cut_text(" verdict=").0)
    expect later.join("\n") == """
      info: round 1: culprit flags="-x -z"
      {"warn: round 2: set 1\nwarn: round 2: set 2\n".repeat(4)}info: last check: check of set 1
      info: last check: check of set 2
      info: last check: check of set 3
      info: last check: keep flags="-y"
      """
  })
}

test "a filler's failure says which round it's from" {
  run_as_written()
  with_tool(() => {
    play(["benchmark"], 3s, code: 5)
    play(["benchmark", "-x"], 2s)
    result = run_command("--all {side_by_side}")
    expect result.exit_code == 4
    expect result.stderr.contains("warn: round 1: a filler failed ")
  })
}

test "--all exits with 3 if any culprit may not need all of its flags" {
  run_as_written()
  with_tool(() => {
    play(["benchmark", "-y"], 1.2s)
    play(["benchmark", "-x", "-y", "-z"], 2.2s)
    play(["build", "-z"], 1s, code: 1)
    play(["build", "-x", "-z"], 5s)
    result = run_command(find_all_arguments)
    expect result.exit_code == 3
    expect result.stdout.starts_with("Culprit: -x -z\nCulprit: -y\nKeep: (none)\n")
  })
}

test "--all exits with 6 if the rest fails, or is still slower when the rounds are used up" {
  run_as_written()
  with_tool(() => {
    (build_code, options) = each((1, ""), (0, "--rounds 1"))
    play(["benchmark", "-y"], 1.2s)
    play(["benchmark", "-x", "-y", "-z"], 2.2s)
    play(["build", "-y"], 5s, build_code)
    play(["build", "-x", "-y", "-z"], 5s)
    result = run_command("{options} {find_all_arguments}")
    expect result.exit_code == 6
    expect result.stdout.starts_with("Culprit: -x -z\nNot cleared: -y\n")
    expect not result.stderr.contains("keep")
  })
}

test "--all exits with 6 if the rest is fast, but only a stall of the baseline reaches it" {
  run_as_written()
  with_tool(() => {
    play(["benchmark", "-y"], 1.2s)
    play(["benchmark", "-x", "-y", "-z"], 2.2s)
    process = start_command("--rounds 1 --retests 0 {find_all_arguments}")
    wait_for_folder("/last-check/")

    // The baseline's untimed run comes first, and the stall is in the next.
    while started_commands().last()?.is_benchmark() != true { wait(0.25s) }
    Exec.register_once("sh", Script { steps: [:sleep(1.4s)] })
    expect process.wait_for_exit(5m) == 6
    expect process.stdout().starts_with("""
      Culprit: -x -z
      Not cleared: -y
      In the last check, the times were too noisy to clear these flags.
      """)
    expect process.stderr().contains(`last check: check of set 3 verdict="fast"`)
  })
}

test "--all uses at most 10 rounds by default" {
  set_time_limit(120s)
  run_as_written()
  with_tool(() => {
    play(["benchmark", "-s"], 2s)
    result = run_command("--all --build make --bench ./bench -n 2 --{" -s".repeat(11)}")
    expect result.exit_code == 6
    expect result.stdout.starts_with("Culprit: -s\n".repeat(10) + "Not cleared: -s\n")
  })
}

test "with no culprit, --all exits as its last round on the rest does" {
  run_as_written()
  with_tool(() => {
    expect run_command("--all --build make --bench ./bench -n 2 -- -x -y").exit_code == 1

    // The check finds -z slow too, and the second round no slowdown in the flags that were blamed.
    process = start_command("--rounds 2 {find_all_arguments}")
    wait_for_folder(check_folder)
    play(["benchmark", "-z"], 2s)
    wait_for_folder("/round-2/")
    play(["benchmark"], 2s)
    expect process.wait_for_exit(1h) == 5
    expect process.stdout().starts_with("Unconfirmed: -x -z\n\nRound 1: ")
    expect process.stdout().contains("\nRound 2: -x -z\nNo culprit: ")
  })
}

test "if the baseline fails later on, or a signal comes, the culprit is still given" {
  set_time_limit(120s)
  run_as_written()
  with_tool(() => {
    process = start_command(find_all_arguments)
    wait_for_folder(each("/round-2/", "/last-check/"))
    is_signaled = each(true, false)
    if is_signaled { process.signal(:term) } else { play(["benchmark"], 1s, code: 1) }
    expect process.wait_for_exit(5m) == if is_signaled { 143 } else { 4 }
    expect process.stdout().starts_with("Culprit: -x -z\nNot cleared: -y\nIt stopped in ")
    expect temporary_files() == []
  })
}

type SecondOfSurvey = Int where 0 <= it <= 130

// Commands start on whole seconds, and the one that fails takes less than a second.
test "whenever a reference fails, no command starts after it, and it's logged and reported" (
  second: SecondOfSurvey,
  is_baseline: Bool,
  stage: Stage,
  jobs: FewJobs,
  is_side_by_side: Bool,
) {
  set_time_limit(120s)
  run_as_written()

  // The baseline's benchmark is the only one that shifts out three stand-ins.
  words: List<Text> = match (is_baseline, stage) {
    (true, :build) => ["build"]
    (true, :benchmark) => ["benchmark", "shift 3; ./bench"]
    (false, _) => [stage.name, "-x", "-y", "-z"]
  }

  with_tool(() => {
    play(["build"], 1s)
    for flag in ["-x", "-y", "-z"] { play(["build", flag], 1s) }
    mode = if is_side_by_side { "--side-by-side" } else { "" }
    tool = start_command("{mode} -j {jobs} --retests 1 {find_all_arguments}")
    wait(Duration.from_seconds(second) + 0.5s)
    play(words, 0.7s, code: 9)

    folder_end = if is_baseline { "00001" } else { "00002" }
    from = Exec.calls.size
    while not has_started(from, words, folder_end) {
      if not tool.stdout().is_empty() { return }
      wait(1s)
    }

    started = Exec.calls.size
    expect tool.wait_for_exit(1h) == 4
    expect Exec.calls.size == started
    failure = "the {stage.name} exited with code 9"
    expect tool.stderr().contains("verdict=\"failed\" failure=\"{failure}\"")
    expect tool.stdout().contains(": failed, {failure}\n")
  })
}

// Looks among the commands from number `from` on, and leaves out the fillers'.
fn has_started(from: Size, words: [Text], folder_end: Str) -> Bool {
  started_commands(from).any(command => {
    command.build_dir().ends_with(folder_end)
      and not command.is_filler()
      and words.all(word => command.words.has(word))
  })
}

test "a round's builds are gone before the next starts, and its fillers too" {
  run_as_written()
  with_tool(() => {
    process = start_command("--all {side_by_side}")
    for step in ["/round-2/", "/last-check/"] {
      wait_for_folder(step)
      expect not build_folders().is_empty()
      expect build_folders().all(folder => folder.contains(step))
    }

    expect process.wait_for_exit(5m) == 0
    expect temporary_files() == []
  })
}

test "a signal while a round's builds are being removed gives its culprit, and leaves no build" {
  run_as_written()
  with_tool(() => {
    process = start_command(find_all_arguments)
    wait_for_folder(check_folder)

    // Each set has two timed runs and two untimed, less one for each of the five groups.
    while Exec.calls.count(words => words.has("benchmark")) < 4 * (8 + 5) - 5 { wait(0.25s) }
    set_disk_fault(:stalled("/tmp"), optional: true)  // The check's last run has begun.
    wait(10s)
    expect process.stderr().ends_with("culprit flags=\"-x -z\"\n")
    process.signal(:int)
    stall_builds(30s)
    expect process.wait_for_exit(2s) == 130
    expect process.stdout().starts_with("Culprit: -x -z\nNot cleared: -y\nIt stopped in round 2: ")
    expect temporary_files() == []
  })
}

test "with --always, the search and its log are those of the other flags alone" {
  run_as_written()
  with_tool(() => {
    options = "{each("", "--side-by-side")} --build make --bench ./bench -n 2"
    alone = run_command("{options} -- -x -y -z")
    result = run_command("--always=-L --always=-I --always=-L {options} -- -I -x -L -y -z -I")
    expect result.exit_code == 0 and result.stderr == alone.stderr
    expect result.stdout
      == alone.stdout.replace("measured fast.\n", "measured fast.\nIn every build: -I -L -I\n")
  })
}

test "a slowdown that the flags of --always cause by themselves isn't found" {
  run_as_written()
  with_tool(() => {
    expect run_command("--always=-x --always=-z {arguments}").exit_code == 1
    expect run_command("--always=-x {arguments}").stdout.starts_with("Culprit: -z\n")
  })
}

test "each copy of a searched flag keeps its side of a flag of --always, in later rounds too" {
  run_as_written()
  with_tool(() => {
    play(["benchmark", "-s"], 2s)
    result = run_command("--all --always=-I --build make --bench ./bench -n 2 -- -s -I -s")
    expect result.exit_code == 0
    expect result.stdout.starts_with("Culprit: -s\nCulprit: -s\nKeep: -I\nIn every build: -I\n\n")
    expect result.stderr.ends_with("info: last check: keep flags=\"-I\"\n")
    expect builds_in("/round-1/000") == ["-I", "-s -I -s", "-s -I", "-I -s"]
    expect builds_in("/round-2/000") == ["-I", "-I -s"]
    expect builds_in("/last-check/") == ["-I", "-s -I -s"]
  })
}

// The $FLAGS of each build in a folder whose path has this in it.
fn builds_in(part: Str) -> List<Text> {
  started_commands()
    .filter(command => not command.is_benchmark() and command.build_dir().contains(part))
    .map(command => command.variable("FLAGS"))
}

type Letter = a | b | s | i | l
type Letters = List<Letter> where it.size <= 4

// -s is slow, and so is -l. --always names -i, and -l if it's given.
test "every command gets each flag of --always, in order, and no culprit has one" (
  before: Letters,
  after: Letters,
  is_side_by_side: Bool,
  is_all: Bool,
) {
  set_time_limit(120s)
  run_as_written()
  given = (before + [:i, :s] + after).map(letter => "-{letter.name}")
  needed = given.filter(flag => flag is "-i" | "-l")
  with_tool(() => {
    play(["benchmark", "-l"], 3s)
    play(["benchmark", "-s"], 2s)
    play(["benchmark", "-l", "-s"], 4s)
    var options = needed.map(flag => "--always={flag}")
    if is_side_by_side { options.push("--side-by-side") }
    if is_all { options.push("--all") }
    result = run_command(
      "{options.join(" ")} --build make --bench ./bench -n 2 --retests 0 -- {given.join(" ")}"
    )

    opening = if is_all {
      "Culprit: -s\n".repeat(given.count(flag => flag == "-s"))
        + "Keep: {given.filter(flag => flag != "-s").join(" ")}"
    } else {
      "Culprit: -s\nEvery set with one flag fewer was measured fast."
    }

    expect result.exit_code == 0
    expect result.stdout.starts_with("{opening}\nIn every build: {needed.join(" ")}\n\n")
    for command in started_commands() {
      flags = command.flags()
      expect flags.filter(flag => needed.has(flag)) == needed
      expect is_in_order(flags, given)
    }
  })
}

fn is_in_order(flags: [Text], given: [Text]) -> Bool {
  var matched = 0
  for flag in given {
    if flags.get(matched) == flag { matched += 1 }
  }

  matched == flags.size
}
