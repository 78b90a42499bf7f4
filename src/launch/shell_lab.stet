// Runs the user's build and benchmark commands in child processes, and times them.
pub module

import children { Children }
import exec
import io
import logging
import tasks
import search/lab { Build, Cause, Failure, Lab, Outcome, Round, Stage, load_of }

// How much of the end of a command's output is kept, to explain a failure.
const kept_output_bytes = 2000

// `line` is a line for sh.
pub data ShellCommand { line: Text, timeout: Duration }

// Each build gets a folder of its own inside `builds_folder`, which this creates.
pub data ShellLab { build: ShellCommand, benchmark: ShellCommand, builds_folder: Path }

type Trouble = canceled | broken(Text)

pub ShellLab is Lab {
  fn run(self, stage: Stage, builds: [Build], fillers: [Build]) -> Lab.run {
    round = @run_all(stage, builds, fillers) catch trouble {
      return match trouble {
        :canceled => :canceled
        :broken(problem) => :broken(problem)
      }
    }

    :ended(round)
  }

  // A build that can't be removed only costs disk space, so the search goes on.
  fn discard(self, builds: [Build]) -> Lab.discard {
    for build in builds {
      io.remove_tree(@folder_of(build)) catch e {
        if e.reason != :canceled { logging.warn("couldn't remove a build", [("reason", "{e}")]) }
      }
    }

    :done
  }
}

fn ShellLab.command(self, stage: Stage) -> ShellCommand {
  match stage {
    :build => @build
    :benchmark => @benchmark
  }
}

// What a round's tasks share. Fillers are named by their positions.
type Rota { unfinished_builds: Size, idle_fillers: List<Size>, failure: Failure? = none }

shared port Fillers = Rota { finish_build, next_filler, finish_filler, first_failure }

fn Rota.finish_build(edit self) { @unfinished_builds -= 1 }

// After a filler fails, the round's times are of no use, so no more are started.
fn Rota.next_filler(edit self) -> Size? {
  if @unfinished_builds == 0 or @failure is not none { return none }
  @idle_fillers.pop()
}

fn Rota.finish_filler(edit self, filler: Size, outcome: Outcome) {
  @idle_fillers.push(filler)
  if @failure is none and outcome is :failed(failure) { @failure = failure }
}

fn Rota.first_failure(self) -> Failure? { @failure }

// Each lane runs one command at a time, in its own task, so that a child's end is seen even while
// another is starting. A filler is left to finish, since killing it could leave a lock behind.
fn ShellLab.run_all(self, stage: Stage, builds: [Build], fillers: [Build]) -> Round fails Trouble {
  claim if succeeds { result.outcomes.size == builds.size }

  folders = builds.map(build => @make_folder(build))
  filler_folders = fillers.map(filler => @make_folder(filler))
  idle_fillers = List.filled_by(fillers.size, at => Size(at))
  with Fillers = Rota { unfinished_builds: builds.size, idle_fillers } {
    lanes = tasks.map_index(max(builds.size, load_of(fillers)), lane => {
      var outcome: Outcome? = none
      if lane < builds.size {
        outcome = @run_one(stage, builds[lane], folders[lane])
        Fillers.finish_build()
      }

      while Fillers.next_filler() is some(at) {
        Fillers.finish_filler(at, @run_one(stage, fillers[at], filler_folders[at]))
      }

      outcome
    })

    outcomes = lanes[..builds.size].map(outcome => outcome else panic("this lane ran a build"))
    Round { outcomes, filler_failure: Fillers.first_failure() }
  }
}

// The names are equally long, for the reason that `start` gives.
fn ShellLab.folder_of(self, build: Build) -> Path {
  name = if build.is_filler { "f{build.number.zero_pad(5)}" } else { build.number.zero_pad(6) }
  "{@builds_folder}/{name}"
}

// Makes the build's folder if it's missing, and returns its absolute path, which still works after
// a command changes folder.
fn ShellLab.make_folder(self, build: Build) -> Text fails Trouble {
  folder = @folder_of(build)
  {
    io.make_folders(folder, durable: false)
    io.real_path(folder)
  } catch e {
    if e.reason == :canceled { fail Trouble.canceled }
    fail Trouble.broken("couldn't make a folder for a build: {e.unquoted()}")
  }
}

// The flags go in as arguments and in a variable, so that the shell never reads them as code. The
// benchmark doesn't get the variable: the size of a program's environment moves its stack, which
// can change its speed, and that would look like an effect of the flags.
fn ShellLab.start(self, stage: Stage, build: Build, folder: Str) -> exec.StartResult {
  var env: List<exec.Variable> = [exec.Variable { name: "BUILD_DIR", value: folder }]
  if stage == :build {
    env.push(exec.Variable { name: "FLAGS", value: build.flags.join(" ") })
  }

  // Reading a benchmark's standard output would slow it down. With a tree, nothing that a command
  // leaves running can disturb a later timing.
  options = exec.Start {
    output: if stage == :build { :pipe } else { :discard },
    error: if stage == :build { :same_as_output } else { :pipe },
    group: :tree(0s),
    env,
  }

  words: List<Text> = ["-c", "--", @command(stage).line, stage.name]
  exec.start(exec.any_program("sh", words + build.flags), options)
}

fn ShellLab.run_one(self, stage: Stage, build: Build, folder: Str) -> Outcome fails Trouble {
  var child = Children<Size>.new(max_queued_bytes: 0), output = List<u8>()

  // The grace period lets a compiler remove its temporary files.
  stop = exec.StopOptions { grace: 1s }
  started_at = Clock.monotonic()
  _ = child.add(0, @start(stage, build, folder), timeout: @command(stage).timeout, stop: stop)
  loop {
    child.wait()
    elapsed = Clock.monotonic() - started_at
    if tasks.is_canceled() {
      child.stop_all()
      fail Trouble.canceled
    }

    while child.next() is some(event) {
      match event {
        :output(_, bytes) | :error(_, bytes) => keep_end(edit output, bytes)
        :writable(_) => {}
        :exited(_, ending) => return outcome_of(stage, ending.status, elapsed, output)
      }
    }
  }
}

fn keep_end(edit output: List<u8>, bytes: [u8]) {
  output.extend(bytes)
  if output.size > kept_output_bytes { output.remove_range(0, output.size - kept_output_bytes) }
}

fn outcome_of(stage: Stage, status: exec.ExitStatus, elapsed: Duration, output: [u8]) -> Outcome
    fails Trouble {
  // Only a command that exited by itself with code 0 has a time.
  claim if status == :exited(0) { succeeds and result == :took(elapsed) }
  claim if status != :exited(0) and succeeds { result is :failed(_) }
  claim if status is :exited(_) | :killed(_) | :timed_out { succeeds }

  cause: Cause = match status {
    :exited(0) => return :took(elapsed)
    :exited(code) => :exited(code)
    :killed(signal) => :killed(signal)
    :timed_out => :timed_out
    :canceled => fail Trouble.canceled
    :not_runnable => fail Trouble.broken("couldn't run sh for the {stage.name}")
    :failed(reason) => fail Trouble.broken("couldn't run sh for the {stage.name}: {reason}")
    :needs_terminal => fail Trouble.broken("the {stage.name} tried to use the terminal")
    :too_large => panic("the output has no limit")
  }

  :failed(Failure { stage, cause, output: output.utf8_lossy() })
}
