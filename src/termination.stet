// Proves that the search ends. The program doesn't use this file.
//
// `claim terminates` can't cover a lab that waits for processes, so it's claimed of a search whose
// lab answers at once, with any outcomes at all. Stet still wants a limit on the waits. The proof
// doesn't lean on that: each loop is shown to end by itself.
import cost
import tasks
import search/journal { Attempt }
import search/lab { Build, Failure, Lab, Outcome, Round, Stage }
import search/measure { Plan, Progress }
import search/shrink { Findings, search }
import search/trial { FillerLog }

pub fn search_ends(plan: Plan, take script: List<Outcome>, limit: Duration) -> Findings {
  claim terminates
  claim cost.wait_time() <= max(limit, 0s)

  with Lab = ScriptedLab { script }, Progress, FillerLog = Silence {} {
    tasks.limit_waits(limit, () => search(plan))
  }
}

// It goes through its script over and over, so that it never stops a search by running out.
type ScriptedLab { script: List<Outcome>, next: Size = 0 }

ScriptedLab is Lab {
  fn run(edit self, _stage: Stage, builds: [Build], _fillers: [Build]) -> Lab.run {
    if @script.is_empty() { return :broken("there's no script") }
    var round = Round { outcomes: [] }
    for _ in builds { round.outcomes.push(@next_outcome()) }
    if @next_outcome() is :failed(failure) { round.filler_failure = failure }
    :ended(round)
  }

  fn discard(self, _builds: [Build]) -> Lab.discard { :done }
}

fn ScriptedLab.next_outcome(edit self) -> Outcome {
  @next = (@next + 1) % @script.size
  @script[@next]
}

type Silence {}

Silence is Progress {
  fn measured(self, _attempt: Attempt, _flags: [Text]) {}
}

Silence is FillerLog {
  fn failed(self, _failure: Failure) {}
}
