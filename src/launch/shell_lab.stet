// Runs the user's build and benchmark commands in child processes, and times them.
pub module

import children { Children }
import exec
import io
import logging
import tasks
import search/lab { Build, Cause, Failure, Lab, Outcome, Stage }

// How much of the end of a command's output is kept, to explain a failure.
const kept_output_bytes = 2000

// `line` is a line for sh.
pub data ShellCommand { line: Text, timeout: Duration }

// Each build gets a folder of its own inside `builds_folder`, which this creates and removes.
pub data ShellLab { build: ShellCommand, benchmark: ShellCommand, builds_folder: Path }

type Trouble = canceled | broken(Text)

pub ShellLab is Lab {
  fn run(self, stage: Stage, builds: [Build]) -> Lab.run {
    outcomes = @run_all(stage, builds) catch trouble {
      return match trouble {
        :canceled => :canceled
        :broken(problem) => :broken(problem)
      }
    }

    :ended(outcomes)
  }

  // A build that can't be removed only costs disk space, so the search goes on.
  fn discard_builds(self) -> Lab.discard_builds {
    io.remove_tree(@builds_folder) catch e {
      if e.reason != :canceled { logging.warn("couldn't remove a build", [("reason", "{e}")]) }
    }

    :done
  }
}

fn ShellLab.command(self, stage: Stage) -> ShellCommand {
  match stage {
    :build => @build
    :benchmark => @benchmark
  }
}

// What's known of one child so far.
data Run { started_at: MonotonicTime, output: List<u8> = [], outcome: Outcome? = none }

fn ShellLab.run_all(self, stage: Stage, builds: [Build]) -> List<Outcome> fails Trouble {
  claim if succeeds { result.size == builds.size }

  folders = builds.map(build => @folder_for(build))

  // The starts overlap, so that no child's time includes the wait for the others to start.
  starts = tasks.map_index(builds.size, at => {
    (Clock.monotonic(), @start(stage, builds[at], folders[at]))
  })

  var running = Children<Size>.new(max_queued_bytes: 0), runs = List<Run>()
  for (started_at, started) in take starts {
    // The grace period lets a compiler remove its temporary files.
    stop = exec.StopOptions { grace: 1s }
    _ = running.add(runs.size, started, timeout: @command(stage).timeout, stop: stop)
    runs.push(Run { started_at })
  }

  wait_for_all(edit running, edit runs, stage) catch trouble {
    running.stop_all()
    fail trouble
  }

  runs.map(run => run.outcome else panic("every child has exited"))
}

// Makes the build's folder if it's missing, and returns its absolute path, which still works after
// a command changes folder. The names are equally long, for the reason that `start` gives.
fn ShellLab.folder_for(self, build: Build) -> Text fails Trouble {
  folder: Path = "{@builds_folder}/{build.number.zero_pad(6)}"
  {
    io.make_folders(folder, durable: false)
    io.real_path(folder)
  } catch e {
    if e.reason == :canceled { fail Trouble.canceled }
    fail Trouble.broken("couldn't make a folder for a build: {e.unquoted()}")
  }
}

// The flags go in as arguments and in a variable, so that the shell never reads them as code. The
// benchmark doesn't get the variable: the size of a program's environment moves its stack, which
// can change its speed, and that would look like an effect of the flags.
fn ShellLab.start(self, stage: Stage, build: Build, folder: Str) -> exec.StartResult {
  var env: List<exec.Variable> = [exec.Variable { name: "BUILD_DIR", value: folder }]
  if stage == :build {
    env.push(exec.Variable { name: "FLAGS", value: build.flags.join(" ") })
  }

  // Reading a benchmark's standard output would slow it down. With a tree, nothing that a command
  // leaves running can disturb a later timing.
  options = exec.Start {
    output: if stage == :build { :pipe } else { :discard },
    error: if stage == :build { :same_as_output } else { :pipe },
    group: :tree(0s),
    env,
  }

  words: List<Text> = ["-c", "--", @command(stage).line, stage.name]
  exec.start(exec.any_program("sh", words + build.flags), options)
}

fn wait_for_all(edit running: Children<Size>, edit runs: List<Run>, stage: Stage) fails Trouble {
  while not running.is_empty() {
    running.wait()
    now = Clock.monotonic()
    if tasks.is_canceled() { fail Trouble.canceled }

    while running.next() is some(event) {
      match event {
        :output(at, bytes) | :error(at, bytes) => runs[at].keep_output(bytes)
        :writable(_) => {}
        :exited(at, ending) => {
          edit run = runs[at]
          run.outcome = outcome_of(stage, ending.status, now - run.started_at, run.output)
        }
      }
    }
  }
}

fn Run.keep_output(edit self, bytes: [u8]) {
  @output.extend(bytes)
  if @output.size > kept_output_bytes { @output.remove_range(0, @output.size - kept_output_bytes) }
}

fn outcome_of(stage: Stage, status: exec.ExitStatus, elapsed: Duration, output: [u8]) -> Outcome
    fails Trouble {
  // Only a command that exited by itself with code 0 has a time.
  claim if status == :exited(0) { succeeds and result == :took(elapsed) }
  claim if status != :exited(0) and succeeds { result is :failed(_) }
  claim if status is :exited(_) | :killed(_) | :timed_out { succeeds }

  cause: Cause = match status {
    :exited(0) => return :took(elapsed)
    :exited(code) => :exited(code)
    :killed(signal) => :killed(signal)
    :timed_out => :timed_out
    :canceled => fail Trouble.canceled
    :not_runnable => fail Trouble.broken("couldn't run sh for the {stage.name}")
    :failed(reason) => fail Trouble.broken("couldn't run sh for the {stage.name}: {reason}")
    :needs_terminal => fail Trouble.broken("the {stage.name} tried to use the terminal")
    :too_large => panic("the output has no limit")
  }

  :failed(Failure { stage, cause, output: output.utf8_lossy() })
}
