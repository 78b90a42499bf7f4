// What the search needs from the layer that launches commands.
pub module

pub type Stage = build | benchmark

// One subset's build. No two builds of a search have the same number.
pub data Build { number: Size, flags: List<Text> }

pub type Cause = exited(code: Int) | killed(signal: Int) | timed_out

// `output` is the end of what the command printed.
pub data Failure { stage: Stage, cause: Cause, output: Text = "" }

pub type Outcome = took(Duration) | failed(Failure)

pub port Lab {
  // Runs the stage's command once for each build, all at the same time, and returns the outcomes in
  // the same order. `broken` is for trouble that says nothing about the flags, such as a shell that
  // won't start.
  run(stage: Stage, builds: [Build]) within forever -> ended(List<Outcome>) | broken(Text)
    guarded claim if result is :ended(outcomes) { outcomes.size == builds.size }

  // Removes what has been built so far, which won't be benchmarked again.
  discard_builds() within forever -> done
}

pub fn Failure.describe(self) -> Text {
  match @cause {
    :exited(code) => "the {@stage.name} exited with code {code}"
    :killed(signal) => "the {@stage.name} was killed by signal {signal}"
    :timed_out => "the {@stage.name} timed out"
  }
}
