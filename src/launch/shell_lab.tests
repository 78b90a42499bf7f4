import exec { FakeExec, FakeStreams, Script, Scripts }
import sim
import system { FakeDisk }

with Exec, Scripts = FakeExec.new(), Net = FakeStreams.new()
with Fs, Disk, FileInfo, FileControl = FakeDisk.new()

// Runs one build for each flag, and numbers them from 1.
fn run(stage: Stage, flags: [Text]) -> Lab.run {
  sim.set_max_delay(0s)  // This makes the simulated times exact.
  shell = ShellLab {
    build: ShellCommand { line: "make", timeout: 1m },
    benchmark: ShellCommand { line: "./bench", timeout: 10s },
    builds_folder: "builds",
  }

  builds = List.filled_by(flags.size, at => Build { number: at + 1, flags: [flags[at]] })
  with Lab = shell { Lab.run(stage, builds) }
}

fn script(flag: Text, steps: List<exec.ScriptStep>, code: Int = 0) {
  Exec.register("sh", Script { steps, code }, [flag])
}

test "the commands run at the same time, and each has its own time" {
  script("-a", [:sleep(3s)])
  script("-b", [:sleep(1s)])
  script("-z", [:stderr("a warning"), :sleep(2s)])
  start = Clock.monotonic()
  expect run(:benchmark, ["-a", "-b", "-z"]) == :ended([:took(3s), :took(1s), :took(2s)])
  expect Clock.monotonic() - start == 3s
}

test "each stage has its own command, and only a build has the flags in a variable" {
  script("-a", [])
  _ = run(:build, ["-a"])
  _ = run(:benchmark, ["-a"])
  expect Exec.calls.map(words => words.join(" "))
    == ["sh -c -- make build -a", "sh -c -- ./bench benchmark -a"]
  folder = io.real_path("builds/000001")
  expect Exec.start_settings.map(start => start.env.map(each => each.value).join(" "))
    == ["{folder} -a", folder]
  expect io.list_names("builds") == ["000001"]
}

test "a failure and a timeout are no timings, and keep the end of their output" {
  script("-a", [:stdout("x".repeat(5000)), :stdout("error")], code: 2)
  script("-b", [:stdout("linking"), :sleep(2m)])
  script("-z", [:sleep(30s)])
  expect run(:build, ["-a", "-b", "-z"]) == :ended([
    :failed(Failure { stage: :build, cause: :exited(2), output: "x".repeat(1995) + "error" }),
    :failed(Failure { stage: :build, cause: :timed_out, output: "linking" }),
    :took(30s),
  ])
  expect run(:benchmark, ["-z"])
    == :ended([:failed(Failure { stage: :benchmark, cause: :timed_out })])
}

test "a shell that won't start is no fault of the flags, and the other children are stopped" {
  Exec.register("sh", Script { runnable: false }, ["-a"])
  script("-b", [:sleep(30s)])
  expect run(:build, ["-a", "-b"]) == :broken("couldn't run sh for the build")
  expect Exec.signals.has(:term)
}

test "a cancel stops the children, and gives no timing" {
  script("-a", [:sleep(30s)])
  expect tasks.limit_waits(1s, () => run(:build, ["-a"])) is :canceled | :timed_out
  expect Exec.signals.has(:term)
}
