// What --all does: it searches in rounds, dropping each culprit, and then checks what's left.
pub module

import ./check { search_and_check }
import ./lab { Lab, Step }
import ./last_check { LastCheck, check_rest }
import ./measure { Plan, Progress }
import ./round { Round, Sequel }
import ./subset { Subset }
import ./trial { FillerLog }

pub type MaxRounds = Int where it >= 1, "has to be at least 1"

// With `stopped`, the last round says why the tool couldn't finish.
pub type Ending = checked(LastCheck) | no_culprit | rest_failed | stopped

// `culprits` are in the order found, and `rest` has the flags that are in none of them.
pub data Survey { rounds: List<Round>, culprits: List<Subset>, rest: Subset, ending: Ending }

// Without a culprit, this is the index of the round that gives the first line and the exit code.
pub fn Survey.deciding_round(self) -> Size {
  last = if @ending is :stopped {
    Size.of(@rounds.size - 1)
  } else {
    @rounds.find_last_where(round => round.is_on_rest())
  }

  last else panic("the first round is on the rest")
}

// Hears how a survey is going, for whoever is watching.
pub port SurveyLog {
  began(step: Step)
  confirmed(flags: [Text])
  cleared(flags: [Text])
}

pub fn find_all(plan: Plan, max_rounds: MaxRounds) -> Survey
    uses Lab, Progress, FillerLog, SurveyLog {
  var rounds = List<Round>(), culprits = List<Subset>(), rest = Subset.first(plan.flags.size)
  var sequel = Sequel.search(rest)
  while rounds.size < max_rounds {
    :search(flags) = sequel else break
    round = run_round(rounds.size + 1, flags, rest, plan)
    if round.culprit() is some(culprit) {
      SurveyLog.confirmed(culprit.flags(plan.flags))
      culprits.push(culprit)
    }

    rest = round.rest_after()
    sequel = round.sequel(plan.flags.size)
    rounds.push(round)
  }

  ending: Ending = match sequel {
    :stop => :stopped
    :rest_failed => :rest_failed
    :search(_) | :nothing_to_search => if culprits.is_empty() {
      :no_culprit
    } else {
      :checked(run_last_check(rest, plan))
    }
  }

  Survey { rounds, culprits, rest, ending }
}

fn run_round(number: Size, flags: Subset, rest: Subset, whole: Plan) -> Round {
  begin(:round(number))
  plan = Plan { ..whole, flags: flags.flags(whole.flags) }
  findings = search_and_check(plan)
  Round { flags, rest, plan, findings }
}

fn run_last_check(rest: Subset, plan: Plan) -> LastCheck {
  begin(:last_check)
  last = check_rest(plan, rest)
  if last.ruling == :cleared { SurveyLog.cleared(rest.flags(plan.flags)) }
  last
}

// If this is interrupted, so is the step's first build, which halts it.
fn begin(step: Step) {
  SurveyLog.began(step)
  _ = Lab.begin(step)
}
