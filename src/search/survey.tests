import ./fake_lab { FakeLab, Quirk, flags_in, in_check, slow }
import ./flag { joined }
import ./lab { Phase }
import ./trial { Reference }

with Lab = FakeLab { quirks: [] }

fn plan(flags: Str) -> Plan {
  Plan { flags: flags_in(flags), repeat: 6, retests: 2, jobs: 2 }
}

fn broken(given: Str, unless: Str = "") -> Quirk { Quirk { given, unless, effect: :breaks_build } }
fn during(number: Size, quirk: Quirk) -> Quirk { Quirk { ..quirk, only_during: :round(number) } }

// Each round's flags and conclusion, and then the rest and the ending.
fn story(flags: Str, quirks: List<Quirk>, max_rounds: MaxRounds = 10) -> Text {
  Lab.quirks = quirks
  survey = find_all(plan(flags), max_rounds)
  rounds = survey.rounds.map(round => {
    "[{joined(round.plan.flags)}] " + match round.findings.conclusion {
      :confirmed(culprit) => joined(culprit.flags(round.plan.flags))
      :unconfirmed(suspect) => joined(suspect.flags(round.plan.flags)) + "?"
      :no_slowdown => "none"
      :reference_failed(_) => "failed"
      :halted(_) => "halted"
    }
  })

  ending = match survey.ending {
    :checked(last) => if last.ruling == :cleared { "cleared" } else { "not cleared" }
    :no_culprit => "no culprit"
    :rest_failed => "rest failed"
    :stopped => "stopped"
  }

  rounds.join(", ") + "; [{joined(survey.rest.flags(flags_in(flags)))}] {ending}"
}

test "each round searches the rest, until it finds no slowdown" {
  expect story("a b c d e", [slow("b"), slow("d e", 50ms)])
    == "[a b c d e] b, [a c d e] d e, [a c] none; [a c] cleared"
  expect SurveyLog.confirmed.calls.map(call => joined(call.args.flags)) == ["b", "d e"]
  expect SurveyLog.cleared.calls.map(call => joined(call.args.flags)) == ["a c"]
  expect Lab.begin.calls.map(call => call.args.step)
    == [:round(1), :round(2), :round(3), :last_check]
}

test "there's no round once no flags are left" {
  expect story("a b", [slow("a"), slow("b", 50ms)]) == "[a b] a, [b] b; [] cleared"
}

test "the flags of --always are logged with the rest, which is the baseline if it has no others" {
  flags = flags_in("-I a -L")
  Lab.quirks = [slow("a")]
  survey = find_all(Plan { ..plan("a"), flags: [flags[1]], always: [flags[0], flags[2]] }, 10)
  expect SurveyLog.confirmed.calls.map(call => joined(call.args.flags)) == ["a"]
  expect SurveyLog.cleared.calls.map(call => joined(call.args.flags)) == ["-I -L"]
  expect survey.rounds.size == 1
  expect survey.ending is :checked(last) and last.journal.latest.size == 2
}

test "each copy of a flag counts separately" {
  expect story("a b a c", [slow("a")]) == "[a b a c] a, [b a c] a, [b c] none; [b c] cleared"
}

test "the rest is checked when the rounds are used up, and may be cleared" {
  expect story("a b c", [slow("a"), slow("c", 20ms)], 1) == "[a b c] a; [b c] not cleared"
  expect SurveyLog.cleared never called
  expect story("a b c", [slow("a")], 1) == "[a b c] a; [b c] cleared"
}

test "without a culprit, there's no last check" {
  expect story("a b", []) == "[a b] none; [a b] no culprit"
}

// The first round's search sees all of the slowdown in "a", and its check only a part.
fn two_causes() -> List<Quirk> {
  [slow("a", 40ms), slow("c", 60ms), during(1, Quirk { ..slow("a"), only_in: :search })]
}

test "unconfirmed flags that were above the baseline get the next round to themselves" {
  expect story("a b c", two_causes()) == "[a b c] a?, [a] a, [b c] c, [b] none; [b] cleared"
  expect story("a b c", two_causes(), 1) == "[a b c] a?; [a b c] no culprit"
}

test "so do those that such a round blames in turn" {
  fooling = Quirk { ..slow("b", 1s), only_in: :search }
  quirks = [
    slow("b", 10ms),
    slow("c", 20ms),
    slow("e"),
    during(1, Quirk { ..fooling, given: "b c" }),
    during(2, fooling),
  ]
  expect story("a b c d e", quirks, 3) == "[a b c d e] b c?, [b c] b?, [b] b; [a c d e] not cleared"
}

test "if they weren't above it, failed or were all of the round's, the next searches the rest" {
  (quirk, blamed) = each(
    (in_check(Quirk { ..slow("a", -100ms), unless: "b" }), "a"),
    (in_check(broken("a", unless: "b")), "a"),
    (Quirk { ..slow("a", -100ms), unless: "b", only_in: :search }, "a b"),
  )
  expect story("a b", [slow("a"), during(1, quirk)])
    == "[a b] {blamed}?, [a b] a, [b] none; [b] cleared"
}

test "a round on blamed flags doesn't end the rounds, if they fail or show no slowdown" {
  (quirk, conclusion) =
    each((slow("a", -40ms), "none"), (broken("a"), "failed"), (in_check(broken("a")), "failed"))
  expect story("a b c", two_causes() + [during(2, quirk)], 3)
    == "[a b c] a?, [a] {conclusion}, [a b c] c; [a b] not cleared"
}

test "if the rest fails as a reference, there's no last check" {
  quirk = Quirk { ..broken("b", unless: "a"), only_in: each(Phase.all) }
  expect story("a b", [slow("a"), slow("b", 50ms), quirk]) == "[a b] a, [b] failed; [b] rest failed"
}

test "it stops if the baseline fails in any round, even beside the rest" {
  quirk = Quirk { ..broken("", unless: each("b", "")), only_in: each(Phase.all) }
  expect story("a b", [slow("a"), slow("b", 50ms), during(2, quirk)])
    == "[a b] a, [b] failed; [b] stopped"
  expect story("a b c", two_causes() + [during(2, Quirk { ..quirk, unless: "a" })])
    == "[a b c] a?, [a] failed; [a b c] stopped"
}

test "it stops if all of the flags fail, or the lab breaks" {
  expect story("a b", [broken("a b")]) == "[a b] failed; [a b] stopped"
  expect story("a b", [slow("a"), during(2, Quirk { given: "", effect: :breaks_lab })])
    == "[a b] a, [b] halted; [b] stopped"
}

test "it stops if a filler fails beside the run in which the rest does, in a test or a retest" {
  run = each(1, 7)
  (filler_run, blamed, ending) = each(
    (run, Reference.baseline, Ending.stopped),
    (run + 1, Reference.slow_build, Ending.rest_failed),
  )
  Lab.quirks = [
    slow("a"),
    during(2, Quirk { given: "b", effect: :hangs(run) }),
    during(2, Quirk { given: "", effect: :crashes_fillers(filler_run) }),
  ]
  survey = find_all(Plan { ..plan("a b c d"), side_by_side: true, jobs: 3 }, 10)
  expect survey.rounds[1].findings.conclusion == :reference_failed(blamed)
  expect survey.ending == ending
}

type Cost = Int where 0 <= it <= 3

test "on a steady machine, just the flags that cost nothing are kept" (
  costs: [Cost; 7],
  side_by_side: Bool,
) {
  flags = List.filled_by(costs.size, at => "f{at}")
  Lab.quirks = List.filled_by(costs.size, at => slow(flags[at], 20ms * costs[at]))
  survey = find_all(Plan { ..plan(flags.join(" ")), side_by_side }, 10)
  indexes = Subset.first(costs.size).indexes
  expect survey.rest.indexes == indexes.filter(at => costs[at] == 0)
  expect survey.culprits.flat_map(culprit => copy culprit.indexes).sorted()
    == indexes.filter(at => costs[at] > 0)
  expect survey.culprits.is_empty() or (survey.ending is :checked(last) and last.ruling == :cleared)
}
