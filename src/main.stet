// slowflags --build COMMAND --bench COMMAND [options] -- FLAG...
import cli
import io
import sockets
import system
import tasks
import launch/shell_lab { ShellCommand, ShellLab }
import search/check { CheckedFindings }
import search/flag { Flag, numbered }
import search/lab { Lab }
import search/measure { Plan, Progress, keeps_to }
import search/survey { MaxRounds, Survey, SurveyLog, find_all }
import search/trial { FillerLog, Jobs, Repeat, Retests }
import ./always { Division, Mistake, divide }
import ./progress_log { ProgressLog }
import ./report
import ./survey_report

// After a signal, the tool is killed if it's still running this much later, or at a second Ctrl-C.
// Nearly all of it is for removing large builds.
const time_to_stop = 10m

const default_rounds = 10

// Finds a smallest set of compiler flags that makes a benchmark slow. Put -- before the flags.
data Options {
  build: ShellLine,              // a shell line that builds into $BUILD_DIR with "$@" or $FLAGS
  bench: ShellLine,              // a shell line that runs the build in $BUILD_DIR, and is timed
  always: List<Text>,            // a flag that every build needs, as in --always=-Iinclude
  repeat: Repeat = 6,            // how many timed runs of the benchmark each test has
  retests: Retests = 3,          // how many more tests an undecided set may get
  jobs: Jobs = 2,                // how many builds run at once, and benchmarks with --side-by-side
  side_by_side: Bool,            // run benchmarks at once too, and not just builds
  all: Bool,                     // find every cause, in rounds, and say which flags can be kept
  rounds: MaxRounds?,            // the most rounds that --all may use (10 by default)
  build_timeout: Timeout = 30m,  // the time limit of one build
  bench_timeout: Timeout = 10m,  // the time limit of one run of the benchmark
  flags: FlagTexts,              // the flags of the slow build
} where all or rounds is none, "--rounds needs --all"

Options is cli.Cli {
  build as "--build COMMAND"
  bench as "--bench COMMAND"
  always as "--always FLAG"
  repeat as "-n --repeat"
  jobs as "-j --jobs"
  flags as "FLAG"
}

type FlagTexts = List<Text> where it.size > 0
type ShellLine = Text where not it.is_blank(), "can't be blank"
type Timeout = Duration where it > 0s, "has to be more than 0s"

// A wrong command line exits with 2.
table Exit         | code: u8 {
  minimal_culprit  | 0
  no_slowdown      | 1
  unsure_culprit   | 3
  could_not_finish | 4
  unconfirmed      | 5
  not_cleared      | 6
}

// These are the codes that README.md gives.
spec fn is_code_for(code: u8, findings: CheckedFindings) -> Bool {
  match findings.conclusion {
    :confirmed(culprit) => {
      is_minimal = every index in 0..culprit.size() {
        any subset, _ in findings.searched.latest {
          subset.indexes == culprit.indexes.without(index)
            and findings.searched.verdict(subset) == :fast
            and findings.checked.verdict(subset) == :fast
        }
      }

      code == if is_minimal { 0 } else { 3 }
    }
    :unconfirmed(_) => code == 5
    :no_slowdown => code == 1
    :reference_failed(_) | :halted(_) => code == 4
  }
}

fn exit_for(findings: CheckedFindings) -> Exit {
  claim is_code_for(result.code, findings)

  match findings.conclusion {
    :confirmed(culprit) if findings.is_known_minimal(culprit) => :minimal_culprit
    :confirmed(_) => :unsure_culprit
    :unconfirmed(_) => :unconfirmed
    :no_slowdown => :no_slowdown
    :reference_failed(_) | :halted(_) => :could_not_finish
  }
}

// These are the codes that README.md gives for --all.
spec fn is_code_for_all(code: u8, survey: Survey) -> Bool {
  match survey.ending {
    :checked(last) if last.ruling == :cleared => {
      is_minimal = every round in survey.rounds {
        round.findings.conclusion is not :confirmed(_) or is_code_for(0, round.findings)
      }

      code == if is_minimal { 0 } else { 3 }
    }
    :checked(last) => code == if last.ruling is :doubted(_) { 6 } else { 4 }
    :rest_failed => code == 6
    :stopped => code == 4
    :no_culprit => any at, round in survey.rounds {
      survey.is_last_on_rest(at) and is_code_for(code, round.findings)
    }
  }
}

fn exit_for_all(survey: Survey) -> Exit {
  claim is_code_for_all(result.code, survey)

  match survey.ending {
    :checked(last) => match last.ruling {
      :cleared => {
        is_unsure = survey.rounds.any(round => exit_for(round.findings) == :unsure_culprit)
        if is_unsure { :unsure_culprit } else { :minimal_culprit }
      }
      :doubted(_) => :not_cleared
      :reference_failed | :halted(_) => :could_not_finish
    }
    :no_culprit => exit_for(survey.rounds[survey.deciding_round()].findings)
    :rest_failed => :not_cleared
    :stopped => :could_not_finish
  }
}

fn lab_in(folder: Path, options: Options, always: [Flag]) -> ShellLab {
  ShellLab {
    build: ShellCommand { line: options.build, timeout: options.build_timeout },
    benchmark: ShellCommand { line: options.bench, timeout: options.bench_timeout },
    builds_folder: folder,
    all_flags: numbered(options.flags),
    always,
  }
}

// After a signal, this still shows what was measured until then. A reader gets 5 s to take it,
// counted from here, since stopping the commands may have used up the time for cleaning up.
fn print_report(text: Str, exit: Exit) -> u8 {
  {
    if tasks.is_canceled() {
      tasks.uncanceled(5s, () => io.write_stdout(text))
    } else {
      as_cleanup(() => io.write_stdout(text))
    }
  } catch e {
    return io.report(Exit.could_not_finish.code, "slowflags: the report was lost: {e}")
  }

  exit.code
}

spec fn is_plan_for(plan: Plan, options: Options) -> Bool {
  Division { always: plan.always, searched: plan.flags }.is_of(options.flags, options.always)
    and plan.repeat == options.repeat
    and plan.retests == options.retests
    and plan.jobs == options.jobs
    and plan.side_by_side == options.side_by_side
}

fn run(options: Options, flags: Division) -> u8 {
  proved require flags.is_of(options.flags, options.always)
  claim before check.search_and_check(plan) { options.all or is_plan_for(plan, options) }
  claim before find_all(plan, max_rounds) {
    options.all and is_plan_for(plan, options) and max_rounds == (options.rounds else 10)
  }

  // The lab has the flags that --always names, and no search has one of them to blame.
  claim before check.search_and_check(plan) {
    last lab_in returned shell
      and shell.always == flags.always
      and every flag in plan.flags { not options.always.has(flag.text) }
  }

  // The report and the exit code are those of the one search, or of the one survey with --all,
  // unless the report is lost.
  claim if not options.all { check.search_and_check.calls.size <= 1 }
  claim before report.write(findings, plan) {
    options.all or any check.search_and_check(searched) returned found {
      searched == plan and identical(found, findings)
    }
  }

  claim find_all.calls.size <= 1
  claim before survey_report.write(survey, plan) {
    any find_all(searched, _) returned found { searched == plan and identical(found, survey) }
  }

  claim before io.write_stdout(bytes) {
    if options.all {
      any survey_report.write returned text { bytes == text.bytes }
    } else {
      any report.write returned text { bytes == text.bytes }
    }
  }

  // Large builds take long to remove, and whoever gives up on that still has the report.
  claim before ShellLab.remove_builds(_) { io.write_stdout called }

  claim io.write_stdout returned _ or result == 4
  claim io.write_stdout failed _
    or io.with_temp_folder failed _
    or if options.all {
      any find_all returned survey { is_code_for_all(result, survey) }
    } else {
      any check.search_and_check returned findings { is_code_for(result, findings) }
    }

  plan = Plan {
    flags: flags.searched,
    always: flags.always,
    repeat: options.repeat,
    retests: options.retests,
    jobs: options.jobs,
    side_by_side: options.side_by_side,
  }

  io.with_temp_folder(folder => {
    var shell = lab_in(folder, options, plan.always)
    (text, exit) = with Lab = edit shell, Progress, FillerLog, SurveyLog = ProgressLog {} {
      if options.all {
        survey = find_all(plan, options.rounds else default_rounds)
        (survey_report.write(survey, plan), exit_for_all(survey))
      } else {
        findings = check.search_and_check(plan)
        (report.write(findings, plan), exit_for(findings))
      }
    }

    exit_code = print_report(text, exit)
    tasks.uncanceled(forever, () => shell.remove_builds())
    exit_code
  }) catch e {
    io.report(Exit.could_not_finish.code, "slowflags: couldn't make a temporary folder: {e}")
  }
}

fn describe_mistake(mistake: Mistake) -> LogLine {
  match mistake {
    :not_given(names) => {
      listed = system.unquoted_line(names.map(name => report.quoted(name)).join(" "))
      "--always names what isn't among the flags: {listed}"
    }
    :nothing_to_search => "--always leaves no flags to search"
  }
}

pub fn main() -> u8 {
  claim if divide failed _ { run never called }

  options = cli.read<Options>("slowflags") catch e { return cli.report(e) }
  flags = divide(options.flags, options.always) catch mistake {
    return cli.report(cli.invalid("slowflags", describe_mistake(mistake)))
  }

  (exit_code, received) =
    sockets.until_signal([:int, :term, :hup], time_to_stop, () => run(options, flags))

  // Shells expect a program to end by the signal that it received.
  if received is some(signal) { Signals.exit_with_signal(signal) }
  exit_code
}
