// What the search needs from the layer that launches commands.
pub module

import ./flag { Flag }

pub type Stage = build | benchmark

// The search finds a culprit, and the check then builds and times a few of its sets again.
pub type Phase = search | check

// One of the parts of a run with --all, each of which numbers its builds afresh.
pub type Step = round(number: Size) | last_check

// One subset's build, or a filler: a further build of the baseline, whose benchmark is run only for
// the load that it puts on the machine. No two builds of the same kind have the same number.
pub data Build {
  number: Size,
  flags: List<Flag>,
  is_filler: Bool = false,
  is_reference: Bool = false,
  phase: Phase = :search,
}

// No two of them would get the same folder.
pub spec fn are_different(builds: [Build]) -> Bool {
  every i in 0..builds.size {
    every j in 0..i {
      builds[j].number != builds[i].number or builds[j].is_filler != builds[i].is_filler
    }
  }
}

pub spec fn are_different_sets(builds: [Build]) -> Bool {
  are_different(builds) and every build in builds { not build.is_filler }
}

pub type Cause = exited(code: Int) | killed(signal: Int) | timed_out

// `output` is the end of what the command printed.
pub data Failure { stage: Stage, cause: Cause, output: Text = "" }

pub type Outcome = took(Duration) | failed(Failure)

// If a filler failed, the load may have dropped while the other commands ran.
pub data Batch { outcomes: List<Outcome>, filler_failure: Failure? = none }

pub port Lab {
  // Runs the stage's command once for each build, all at the same time, and returns the outcomes in
  // the same order. Until the last of them ends, or a reference fails, it runs the command for idle
  // fillers too, whenever fewer than `load_of(fillers)` are running. A benchmark that runs alone
  // may get an untimed run first, whose failure is then its outcome. `broken` is for trouble that
  // says nothing about the flags, such as a shell that won't start.
  run(stage: Stage, builds: [Build], fillers: [Build]) within forever -> ended(Batch) | broken(Text)
    guarded claim if result is :ended(batch) {
      batch.outcomes.size == builds.size
        and (batch.filler_failure is none or not fillers.is_empty())
    }

  // Removes builds that won't be benchmarked again.
  discard(builds: [Build]) within forever -> done

  // Removes all of the previous step's builds. Those that follow are new, whatever their numbers.
  begin(step: Step) within forever -> done
}

// How many commands the fillers can keep running, even when only one other is left.
pub fn load_of(fillers: [Build]) -> Int { fillers.size + 1 }

// What counts of all that the lab has said of one build, in order.
pub spec fn outcomes_of(build: Build, calls: [CallOf<Lab.run>]) -> [Outcome] {
  calls.flat_map(call => {
    if call.result is some(:ended(batch)) {
      outcome_in(build, call.args.stage, call.args.builds, batch)
    } else {
      []
    }
  })
}

// A failure always counts. A time counts if it's a benchmark's, and no command failed beside it.
pub spec fn outcome_in(build: Build, stage: Stage, builds: [Build], batch: Batch) -> [Outcome] {
  at = builds.find_where(each => each == build) else return []
  outcome = batch.outcomes.get(at) else return []
  is_fair = batch.filler_failure is none and every each in batch.outcomes { each is :took(_) }
  if outcome is :failed(_) or (stage == :benchmark and is_fair) { [outcome] } else { [] }
}

pub spec fn has_seen_a_reference_fail() -> Bool {
  any Lab.run(_, builds, _) returned :ended(batch) { fails_a_reference(builds, batch) }
}

pub spec fn fails_a_reference(builds: [Build], batch: Batch) -> Bool {
  any at, build in builds {
    build.is_reference and batch.outcomes.get(at) is some(:failed(_))
  }
}

pub fn Failure.describe(self) -> Text {
  match @cause {
    :exited(code) => "the {@stage.name} exited with code {code}"
    :killed(signal) => "the {@stage.name} was killed by signal {signal}"
    :timed_out => "the {@stage.name} timed out"
  }
}
