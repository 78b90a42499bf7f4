// A lab for tests, in which a benchmark takes 100 ms unless a quirk of its flags says otherwise.
import ./flag { Flag, numbered, texts_of }
import ./lab { Build, Failure, Lab, Outcome, Phase, Batch, Stage, Step, load_of }

pub type Effect =
  | adds(Duration)
  | stalls(runs: List<Int>)  // These runs of the benchmark, counting from 1, take 10 s more.
  | erratic                  // The runs take 1 ms and 10 s in turn, which never settles anything.
  | breaks_build
  | hangs(run: Int)
  | breaks_lab
  | crashes_fillers(run: Int)

// It applies to a build that has all of the flags in `given`, and none of those in `unless`.
pub data Quirk {
  given: Text,
  effect: Effect,
  unless: Text = "",
  only_in: Phase? = none,
  only_during: Step? = none,
}

pub fn slow(given: Str, by_time: Duration = 100ms) -> Quirk {
  Quirk { given, effect: :adds(by_time) }
}

pub fn in_check(quirk: Quirk) -> Quirk { Quirk { ..quirk, only_in: :check } }

pub fn words(text: Str) -> List<Text> { text.words().map(word => copy word) }

pub fn flags_in(text: Str) -> List<Flag> { numbered(words(text)) }

pub fn Quirk.applies_to(self, build: Build, step: Step?) -> Bool {
  if @only_during is not none and @only_during != step { return false }
  if @only_in is some(phase) and phase != build.phase { return false }
  flags = texts_of(build.flags)
  words(@given).all(flag => flags.has(flag)) and not words(@unless).any(flag => flags.has(flag))
}

pub shared type FakeLab {
  pub quirks: List<Quirk>,
  // What a benchmark takes more for each other one that runs beside it, and doesn't fail.
  pub crowding: Duration = 0ms,
  // The flags of every set that has been built so far, in order.
  pub built: List<List<Text>> = [],
  // How often each build that hasn't been discarded has been benchmarked.
  pub runs: Map<Build, Int> = Map(),
  pub most_at_once: Int = 0,
  pub step: Step? = none,
}

pub FakeLab is Lab {
  fn run(edit self, stage: Stage, builds: [Build], fillers: [Build]) -> Lab.run {
    running = builds + fillers.first_items(max(load_of(fillers) - builds.size, 0))
    @most_at_once = max(@most_at_once, running.size)
    var outcomes = List<Outcome>()
    for build in running {
      effects = @quirks.filter(quirk => quirk.applies_to(build, @step)).map(quirk => quirk.effect)
      if effects.has(:breaks_lab) { return :broken("the disk is full") }
      outcomes.push(match stage {
        :build => @compile(build, effects)
        :benchmark => @benchmark(build, effects)
      })
    }

    delay = @crowding * (outcomes.count(outcome => outcome is :took(_)) - 1)
    for edit outcome in outcomes {
      if outcome is :took(time) { outcome = :took(time + delay) }
    }

    var batch = Batch { outcomes: copy outcomes[..builds.size] }
    for outcome in outcomes[builds.size..] {
      if outcome is :failed(failure) { batch.filler_failure = failure }
    }

    :ended(batch)
  }

  fn discard(edit self, builds: [Build]) -> Lab.discard {
    @runs.retain((build, _) => not builds.has(build))
    :done
  }

  fn begin(edit self, step: Step) -> Lab.begin {
    @runs.clear()
    @step = step
    :done
  }
}

fn FakeLab.compile(edit self, build: Build, effects: [Effect]) -> Outcome {
  if not build.is_filler { @built.push(texts_of(build.flags)) }
  if effects.has(:breaks_build) { return :failed(Failure { stage: :build, cause: :exited(1) }) }
  @runs[build] = 0
  :took(1m)
}

fn FakeLab.benchmark(edit self, build: Build, effects: [Effect]) -> Outcome {
  run = (@runs.get(build) else panic("a missing build was benchmarked")) + 1
  @runs[build] = run
  if effects.has(:hangs(run)) {
    return :failed(Failure { stage: :benchmark, cause: :timed_out })
  }

  if build.is_filler and effects.has(:crashes_fillers(run)) {
    return :failed(Failure { stage: :benchmark, cause: :exited(1) })
  }

  if effects.has(:erratic) {
    return :took(if run % 2 == 1 { 1ms } else { 10s })
  }

  var time = 100ms
  for effect in effects {
    if effect is :adds(more) { time += more }
    if effect is :stalls(runs) and runs.has(run) { time += 10s }
  }

  :took(time)
}
