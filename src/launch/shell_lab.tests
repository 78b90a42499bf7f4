import exec { FakeExec, FakeStreams, Script, Scripts }
import sim
import system { FakeDisk }
import search/flag { numbered }

with Exec, Scripts = FakeExec.new(), Net = FakeStreams.new()
with Fs, Disk, FileInfo, FileControl = FakeDisk.new()

fn shell() -> ShellLab {
  ShellLab {
    build: ShellCommand { line: "make", timeout: 1m },
    benchmark: ShellCommand { line: "./bench", timeout: 10s },
    builds_folder: "builds",
    all_flags: numbered(["-a", "-b", "-z"]),
  }
}

// Runs one build for each flag, and numbers them from 1.
fn run(stage: Stage, flags: [Text], filler_count: Size = 0) -> Lab.run {
  sim.set_max_delay(0s)  // This makes the simulated times exact.
  fillers = List.filled_by(filler_count, at => Build { number: at + 1, flags: [], is_filler: true })
  builds = List.filled_by(flags.size, at => Build { number: at + 1, flags: numbered([flags[at]]) })
  with Lab = shell() { Lab.run(stage, builds, fillers) }
}

fn ended(outcomes: List<Outcome>) -> Lab.run { :ended(Batch { outcomes }) }

fn script(flag: Text, steps: List<exec.ScriptStep>, code: Int = 0) {
  Exec.register("sh", Script { steps, code }, [flag])
}

// The variable's value in each command that has had it.
fn values_of(name: Str) -> List<Text> {
  Exec.start_settings
    .flat_map(start => start.env.filter(variable => variable.name == name))
    .map(variable => variable.value)
}

test "the commands run at the same time, and each has its own time" {
  script("-a", [:sleep(3s)])
  script("-b", [:sleep(1s)])
  script("-z", [:stderr("a warning"), :sleep(2s)])
  start = Clock.monotonic()
  expect run(:benchmark, ["-a", "-b", "-z"]) == ended([:took(3s), :took(1s), :took(2s)])
  expect Clock.monotonic() - start == 3s
}

test "each stage has its own command, and only a build has the flags in a variable" {
  script("-a", [])
  _ = run(:build, ["-a"])
  _ = run(:benchmark, ["-a"])
  benchmark = "sh -c -- shift 2; ./bench benchmark __ __ -a"
  expect Exec.calls.map(words => words.join(" "))
    == ["sh -c -- make build -a", benchmark, benchmark]
  folder = io.real_path("builds/000001")
  expect Exec.start_settings.map(start => start.env.map(each => each.value).join(" "))
    == ["{folder} -a", folder, folder]
  expect io.list_names("builds") == ["000001"]
}

test "every command also gets the flags of --always, in their places among the set's" {
  Exec.register("sh", Script { steps: [:sleep(1s)] })
  flags = numbered(["-a", "-I", "-a"])
  builds: List<Build> = [
    Build { number: 1, flags: [] },
    Build { number: 2, flags: [flags[0]] },
    Build { number: 3, flags: [flags[2]] },
    Build { number: 1, flags: [], is_filler: true },
  ]
  with Lab = ShellLab { ..shell(), all_flags: flags, always: [flags[1]] } {
    for stage in Stage.all {
      for build in builds { _ = Lab.run(stage, [build], []) }
    }
  }

  expect Exec.calls.map(words => words[3..].join(" ")) == [
    "make build -I",
    "make build -a -I",
    "make build -I -a",
    "make build -I",
    "shift 2; ./bench benchmark __ __ -I",
    "shift 2; ./bench benchmark __ __ -I",
    "shift 1; ./bench benchmark __ -a -I",
    "shift 1; ./bench benchmark __ -a -I",
    "shift 1; ./bench benchmark __ -I -a",
    "shift 1; ./bench benchmark __ -I -a",
    "./bench benchmark -I",
    "./bench benchmark -I",
  ]
  expect values_of("FLAGS") == ["-I", "-a -I", "-I -a", "-I"]
}

test "a lone benchmark gets an untimed run first, unless the latest command was a lone run of it" {
  sim.set_max_delay(0s)
  build = Build { number: 1, flags: [] }
  other = Build { number: 2, flags: [] }
  Exec.register("sh", Script { steps: [:sleep(1s)] })
  with Lab = shell() {
    _ = Lab.run(:benchmark, [build], [])
    between = each("nothing", "its build", "another", "its check", "a pair", "a filler", "a step")
    match between {
      "nothing" => {}
      "its build" => _ = Lab.run(:build, [build], [])
      "another" => _ = Lab.run(:benchmark, [other], [])
      "its check" => _ = Lab.run(:benchmark, [Build { ..build, phase: :check }], [])
      "a pair" => _ = Lab.run(:benchmark, [build, other], [])
      "a filler" => _ = Lab.run(:benchmark, [build], [Build { ..other, is_filler: true }])
      else => _ = Lab.begin(:last_check)
    }

    earlier = Exec.calls.size
    Exec.register_once("sh", Script { steps: [:sleep(5s)] })
    (time, runs) = if between == "nothing" { (5s, 1) } else { (1s, 2) }
    expect Lab.run(:benchmark, [build], []) == ended([:took(time)])
    expect Exec.calls.size - earlier == runs
  }
}

test "if the untimed run fails or times out, that's the outcome, and there's no timed one" {
  (first, cause): (Script, Cause) =
    each((Script { code: 7 }, :exited(7)), (Script { steps: [:sleep(11s)] }, :timed_out))
  script("-a", [])
  Exec.register_once("sh", first)
  expect run(:benchmark, ["-a"]) == ended([:failed(Failure { stage: :benchmark, cause })])
  expect Exec.calls.size == 1
}

test "a failure and a timeout are no timings, and keep the end of their output" {
  script("-a", [:stdout("x".repeat(5000)), :stdout("error")], code: 2)
  script("-b", [:stdout("linking"), :sleep(2m)])
  script("-z", [:sleep(30s)])
  expect run(:build, ["-a", "-b", "-z"]) == ended([
    :failed(Failure { stage: :build, cause: :exited(2), output: "x".repeat(1995) + "error" }),
    :failed(Failure { stage: :build, cause: :timed_out, output: "linking" }),
    :took(30s),
  ])
  expect run(:benchmark, ["-z"])
    == ended([:failed(Failure { stage: :benchmark, cause: :timed_out })])
}

test "a shell that won't start is no fault of the flags, and the other children are stopped" {
  Exec.register("sh", Script { runnable: false }, ["-a"])
  script("-b", [:sleep(30s)])
  expect run(:build, ["-a", "-b"]) == :broken("couldn't run sh for the build")
  expect Exec.calls.size == 1  // The other never started.

  expect run(:build, ["-b", "-a"]) == :broken("couldn't run sh for the build")
  expect Exec.signals.has(:term)
}

test "a cancel stops the children, and gives no timing" {
  script("-a", [:sleep(30s)])
  expect tasks.limit_waits(1s, () => run(:build, ["-a"])) is :canceled | :timed_out
  expect Exec.signals.has(:term)
}

test "fillers take the place of builds that have ended, and are left to finish" {
  Exec.register("sh", Script { steps: [:sleep(2s)] })
  script("-a", [:sleep(7s)])
  script("-b", [:sleep(1.5s)])
  start = Clock.monotonic()
  expect run(:benchmark, ["-a", "-b"], filler_count: 2) == ended([:took(7s), :took(1.5s)])

  // One lane has fillers from 0 s to 8 s, and another from 1.5 s to 7.5 s.
  expect Exec.calls.size == 2 + 4 + 3
  expect Clock.monotonic() - start == 8s
  expect Exec.signals.is_empty()
}

test "a filler's failure is reported, and it isn't started again" {
  Exec.register("sh", Script { code: 3 })
  script("-a", [:sleep(7s)])
  filler_failure = Failure { stage: :benchmark, cause: :exited(3) }
  expect run(:benchmark, ["-a"], filler_count: 1)
    == :ended(Batch { outcomes: [:took(7s)], filler_failure })
  expect Exec.calls.size == 2
}

test "a discarded build's folder is removed, and the filler's with the same number stays" {
  Exec.register("sh", Script { steps: [:sleep(1s)] })
  _ = run(:benchmark, ["-a"], filler_count: 1)
  with Lab = shell() {
    _ = Lab.discard([Build { number: 1, flags: numbered(["-a"]) }])
  }

  expect io.list_names("builds") == ["f00001"]
}

test "a set's build for the check has a new folder" {
  script("-a", [])
  _ = run(:build, ["-a"])
  with Lab = shell() {
    _ = Lab.run(:build, [Build { number: 1, flags: numbered(["-a"]), phase: :check }], [])
  }

  expect io.list_names("builds") == ["000001", "c00001"]
}

test "each step has new folders, and begins by removing the builds of the one before" {
  script("-a", [])
  with Lab = shell() {
    for (step, name) in [
      (Step.round(1), "round-1"),
      (:round(2), "round-2"),
      (:last_check, "last-check"),
    ] {
      _ = Lab.begin(step)
      _ = Lab.run(:build, [Build { number: 1, flags: numbered(["-a"]) }], [])
      expect io.list_names("builds") == [name]
      expect values_of("BUILD_DIR").last() == io.real_path("builds/{name}/000001")
    }
  }
}
