// Runs the user's build and benchmark commands in child processes, and times them.
pub module

import children { Children }
import exec
import file_details
import io
import logging
import tasks
import search/flag { Flag, is_merged, joined, merged, texts_of }
import search/lab { Build, Cause, Failure, Lab, Outcome, Batch, Stage, Step, load_of }
import ./rota { Rota, Permit }

// How much of the end of a command's output is kept, to explain a failure.
const kept_output_bytes = 2000

// `line` is a line for sh.
pub data ShellCommand { line: Text, timeout: Duration }

// Each build gets a folder of its own inside `builds_folder`, which this creates if it has to.
// `all_flags` has every flag on the command line. A build has some of them, and its commands also
// get those in `always`.
pub data ShellLab {
  build: ShellCommand,
  benchmark: ShellCommand,
  builds_folder: Path,
  all_flags: List<Flag>,
  always: List<Flag> = [],
  step: Step? = none,
  // This is none unless the latest command was a benchmark that ran alone.
  last_run: Build? = none,
}

type Trouble = canceled | broken(Text)

pub ShellLab is Lab {
  fn run(edit self, stage: Stage, builds: [Build], fillers: [Build]) -> Lab.run {
    claim never uses programs except [ShellLab.run_warm]
    claim if result is :ended(batch) { last ShellLab.run_warm returned ran and ran == batch }

    batch = @run_warm(stage, builds, fillers) catch trouble {
      return match trouble {
        :canceled => :canceled
        :broken(problem) => :broken(problem)
      }
    }

    :ended(batch)
  }

  fn discard(self, builds: [Build]) -> Lab.discard {
    for build in builds { remove_or_warn(@folder_of(build)) }
    :done
  }

  fn begin(edit self, step: Step) -> Lab.begin {
    claim @always == old @always and @last_run is none

    if @step is not none { remove_or_warn(@step_folder()) }
    @step = step
    @last_run = none
    :done
  }
}

// Removes `builds_folder`, with the fillers, the check's builds and any that the search was halted
// on.
pub fn ShellLab.remove_builds(self) { remove_or_warn(@builds_folder) }

// A build that can't be removed only costs disk space, so the search goes on.
fn remove_or_warn(folder: Path) {
  remove_whatever_its_modes(folder) catch e {
    if e.reason != :canceled { logging.warn("couldn't remove a build", [("reason", "{e}")]) }
  }
}

// Some builds make read-only folders, which can't be emptied as they are. No link is followed.
fn remove_whatever_its_modes(folder: Path) {
  io.remove_tree(folder) catch io.Error { reason: :denied, .. } {
    file_details.chmod(folder, 0o700)
    top = io.Folder.open_to_edit(folder)
    _ = top.walk(enter: below => {
      file_details.set_metadata(top, below, mode: 0o700)
      true
    })

    io.remove_tree(folder)
  }
}

fn ShellLab.command(self, stage: Stage) -> ShellCommand {
  match stage {
    :build => @build
    :benchmark => @benchmark
  }
}

// A run can cost the next one time, as by leaving it a cold cache. So a benchmark that runs alone
// gets an untimed run first, unless its own build was the last to run.
fn ShellLab.run_warm(edit self, stage: Stage, builds: [Build], fillers: [Build]) -> Batch
    fails Trouble {
  spec is_alone = stage == :benchmark and builds.size == 1 and fillers.is_empty()
  claim @always == old @always
  claim if succeeds { result.outcomes.size == builds.size }

  // It only runs this batch, never after a failure, and gives the outcomes of its last run.
  claim never uses programs except [ShellLab.run_all]
  claim before ShellLab.run_all(_, its_stage, its_builds, its_fillers) {
    its_stage == stage and its_builds == builds and its_fillers == fillers
  }

  claim before ShellLab.run_all(_, _, _, _) {
    every ShellLab.run_all returned earlier { earlier.outcomes.first() is some(:took(_)) }
  }

  claim if succeeds { last ShellLab.run_all returned batch and batch == result }

  // A lone time is a second run's, unless that build was the last to run. No other run is added.
  spec runs = if is_alone and old @last_run != builds[0] { 2 } else { 1 }
  claim ShellLab.run_all.calls.size <= runs
  claim if succeeds and result.outcomes.first() is some(:took(_)) {
    ShellLab.run_all.calls.size == runs
  }

  claim if @last_run is some(build) { succeeds and is_alone and builds[0] == build }
  claim if succeeds and is_alone and result.outcomes[0] is :took(_) { @last_run == builds[0] }

  previous = @last_run.take()
  if stage == :build or builds.size != 1 or not fillers.is_empty() {
    return @run_all(stage, builds, fillers)
  }

  if previous != builds[0] {
    untimed = @run_all(stage, builds, fillers)
    if untimed.outcomes[0] is :failed(_) { return untimed }
  }

  timed = @run_all(stage, builds, fillers)
  @last_run = builds[0]
  timed
}

shared port Permits = Rota { next_permit, hand_back, outcome_of, first_filler_failure }

// Each lane runs one command at a time, in its own task, so that a child's end is seen even while
// another is starting. A filler is left to finish, since killing it could leave a lock behind.
fn ShellLab.run_all(self, stage: Stage, builds: [Build], fillers: [Build]) -> Batch fails Trouble {
  claim if succeeds { result.outcomes.size == builds.size }

  // A command needs a permit, and they all come from one rota.
  claim never uses programs except [ShellLab.run_one]
  claim Rota.new.calls.size <= 1
  claim before Rota.new(build_count, filler_count) {
    build_count == builds.size and filler_count == fillers.size
  }

  all = builds + fillers
  folders = all.map(build => @make_folder(build))
  with Permits = Rota.new(builds.size, fillers.size) {
    _ = tasks.map_index(max(builds.size, load_of(fillers)), _ => {
      while Permits.next_permit() is some(permit) {
        var held = take permit
        outcome = @run_one(stage, edit held, all, folders)
        is_reference = all[held.at].is_reference
        Permits.hand_back(held, outcome, is_reference)
      }
    })

    outcomes = List.filled_by(builds.size, at => Permits.outcome_of(at))
    Batch { outcomes, filler_failure: Permits.first_filler_failure() }
  }
}

// Each step has its own, so that a build that couldn't be removed isn't taken for a later one.
fn ShellLab.step_folder(self) -> Path {
  match @step {
    none => @builds_folder
    some(:round(number)) => "{@builds_folder}/round-{number}"
    some(:last_check) => "{@builds_folder}/last-check"
  }
}

fn ShellLab.folder_of(self, build: Build) -> Path { "{@step_folder()}/{folder_name(build)}" }

// The names are equally long, for the reason that `start` gives.
fn folder_name(build: Build) -> Text {
  if build.is_filler { return "f{build.number.zero_pad(5)}" }
  match build.phase {
    :search => build.number.zero_pad(6)
    :check => "c{build.number.zero_pad(5)}"
  }
}

pub proof fn builds_have_own_folders(one: Build, other: Build) {
  require one.number != other.number
    or one.is_filler != other.is_filler
    or (not one.is_filler and one.phase != other.phase)
  claim folder_name(one) != folder_name(other)
}

// Makes the build's folder if it's missing, and returns its absolute path, which still works after
// a command changes folder.
fn ShellLab.make_folder(self, build: Build) -> Text fails Trouble {
  folder = @folder_of(build)
  {
    io.make_folders(folder, durable: false)
    io.real_path(folder)
  } catch e {
    if e.reason == :canceled { fail Trouble.canceled }
    fail Trouble.broken("couldn't make a folder for a build: {e.unquoted()}")
  }
}

// A shell takes longer to start with more arguments, which would look like an effect of the flags.
// So a timed one also gets a stand-in for each flag that it lacks, and begins by dropping those.
fn ShellLab.arguments(self, stage: Stage, flags: [Flag], is_filler: Bool) -> List<Text> {
  claim result.ends_with(texts_of(flags))

  line = @command(stage).line
  if stage == :build or is_filler { return ["-c", "--", line, stage.name] + texts_of(flags) }

  var stand_ins = List<Text>(), matched = 0
  for flag in @all_flags {
    if flags.get(matched)?.text == flag.text {
      matched += 1
    } else {
      stand_ins.push("_".repeat(flag.text.size))
    }
  }

  count = "{stand_ins.size}".pad_start("{@all_flags.size}".size)
  ["-c", "--", "shift {count}; {line}", stage.name] + stand_ins + texts_of(flags)
}

// Also returns when it began, once the command was ready.
//
// The flags go in as arguments and in a variable, so that the shell never reads them as code. The
// benchmark doesn't get the variable: the size of a program's environment moves its stack, which
// can change its speed, and that would look like an effect of the flags.
fn ShellLab.start(
  self,
  stage: Stage,
  build: Build,
  folder: Str,
) -> (MonotonicTime, exec.StartResult) {
  claim before exec.start(_, options) {
    options.env.first() is some(variable)
      and variable.name == "BUILD_DIR"
      and variable.value == folder
  }

  // Whatever the build, the command gets its flags and those of `always`, in command-line order.
  claim before exec.start(_, options) {
    any merged returned flags {
      is_merged(flags, @always, build.flags)
        and (any ShellLab.arguments returned words { words.ends_with(texts_of(flags)) })
        and if stage == :build {
          options.env.last() is some(variable)
            and variable.name == "FLAGS"
            and variable.value == joined(flags)
        }
    }
  }

  claim before exec.start(_, _) {
    last ShellLab.arguments returned words and every flag in @always { words.has(flag.text) }
  }

  flags = merged(@always, build.flags)
  var env: List<exec.Variable> = [exec.Variable { name: "BUILD_DIR", value: folder }]
  if stage == :build {
    env.push(exec.Variable { name: "FLAGS", value: joined(flags) })
  }

  // Reading a benchmark's standard output would slow it down. With a tree, nothing that a command
  // leaves running can disturb a later timing.
  options = exec.Start {
    output: if stage == :build { :pipe } else { :discard },
    error: if stage == :build { :same_as_output } else { :pipe },
    group: :tree(0s),
    env,
  }

  command = exec.any_program("sh", @arguments(stage, flags, build.is_filler))
  started_at = Clock.monotonic()
  (started_at, exec.start(command, options))
}

// The permit is passed with `edit`, so that nothing else can use it until this returns.
fn ShellLab.run_one(
  self,
  stage: Stage,
  edit permit: Permit,
  builds: [Build],
  folders: [Text],
) -> Outcome fails Trouble {
  claim ShellLab.start.calls.size <= 1
  claim before ShellLab.start(_, started, build, folder) {
    started == stage
      and builds.get((old permit).at) == build
      and folders.get((old permit).at) == folder
  }

  claim if succeeds {
    last Children<Size>.next returned some(:exited(_, _))
      and last outcome_of returned outcome
      and outcome == result
  }

  build = builds[permit.at]
  folder = folders[permit.at]
  var child = Children<Size>.new(max_queued_bytes: 0), output = List<u8>()

  // The grace period lets a compiler remove its temporary files.
  stop = exec.StopOptions { grace: 1s }
  (started_at, started) = @start(stage, build, folder)
  _ = child.add(0, started, timeout: @command(stage).timeout, stop: stop)
  loop {
    child.wait()
    elapsed = Clock.monotonic() - started_at
    if tasks.is_canceled() {
      child.stop_all()
      fail Trouble.canceled
    }

    while child.next() is some(event) {
      match event {
        :output(_, bytes) | :error(_, bytes) => keep_end(edit output, bytes)
        :writable(_) => {}
        :exited(_, ending) => return outcome_of(stage, ending.status, elapsed, output)
      }
    }
  }
}

fn keep_end(edit output: List<u8>, bytes: [u8]) {
  output.extend(bytes)
  if output.size > kept_output_bytes { output.remove_range(0, output.size - kept_output_bytes) }
}

fn outcome_of(stage: Stage, status: exec.ExitStatus, elapsed: Duration, output: [u8]) -> Outcome
    fails Trouble {
  // Only a command that exited by itself with code 0 has a time.
  claim if status == :exited(0) { succeeds and result == :took(elapsed) }
  claim if status != :exited(0) and succeeds { result is :failed(_) }
  claim if status is :exited(_) | :killed(_) | :timed_out { succeeds }

  cause: Cause = match status {
    :exited(0) => return :took(elapsed)
    :exited(code) => :exited(code)
    :killed(signal) => :killed(signal)
    :timed_out => :timed_out
    :canceled => fail Trouble.canceled
    :not_runnable => fail Trouble.broken("couldn't run sh for the {stage.name}")
    :failed(reason) => fail Trouble.broken("couldn't run sh for the {stage.name}: {reason}")
    :needs_terminal => fail Trouble.broken("the {stage.name} tried to use the terminal")
    :too_large => panic("the output has no limit")
  }

  :failed(Failure { stage, cause, output: output.utf8_lossy() })
}
