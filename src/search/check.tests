import ./fake_lab { Effect, FakeLab, Quirk, flags_in, in_check, slow }
import ./flag { joined }
import ./lab { Phase }

with Lab = FakeLab { quirks: [] }

fn plan(flags: Str) -> Plan {
  Plan { flags: flags_in(flags), repeat: 6, retests: 2, jobs: 2 }
}

// The conclusion, and then each set of the check with its verdict.
fn outcome(flags: Str, quirks: List<Quirk>) -> Text {
  Lab.quirks = quirks
  findings = search_and_check(plan(flags))
  conclusion = match findings.conclusion {
    :confirmed(culprit) => if findings.is_known_minimal(culprit) { "minimal" } else { "unsure" }
    :unconfirmed(_) => "unconfirmed"
    :no_slowdown => "no slowdown"
    :reference_failed(_) => "reference failed"
    :halted(_) => "halted"
  }

  sets = findings.checked.latest.map((subset, measurement) => {
    label = measurement.label(findings.checked.verdict_of(measurement))
    " [{joined(subset.flags(flags_in(flags)))}] {label}"
  })

  conclusion + ":" + sets.join(",")
}

test "the check has the references, the culprit and its smaller sets, each of them once" {
  expect outcome("a b c", [slow("a c")])
    == "minimal: [] fast, [a b c] slow, [a c] slow, [c] fast, [a] fast"
  expect outcome("a b c", [slow("b")]) == "minimal: [] fast, [a b c] slow, [b] slow"
  expect outcome("a b", [slow("a b")]) == "minimal: [] fast, [a b] slow, [b] fast, [a] fast"
  expect outcome("a", [slow("a")]) == "minimal: [] fast, [a] slow"
}

test "a search that finds no culprit has no check" {
  expect outcome("a b", []) == "no slowdown:"
  expect outcome("a b", [Quirk { given: "a", effect: :breaks_build }]) == "reference failed:"
  expect Lab.built.size == 2 + 2
}

test "a smaller set that failed in the search isn't tried again" {
  crash = Quirk { given: "a", unless: "b", effect: :hangs(2), only_in: :search }
  expect outcome("a b", [slow("a b"), crash]) == "unsure: [] fast, [a b] slow, [b] fast"
}

test "a smaller set has to be fast in both the search and the check" {
  (phase, effect, label) = each(
    (Phase.search, Effect.erratic, "fast"),
    (:check, :erratic, "undecided"),
    (:check, :breaks_build, "failed"),
  )
  expect outcome("a b", [slow("a b"), Quirk { given: "a", unless: "b", effect, only_in: phase }])
    == "unsure: [] fast, [a b] slow, [b] fast, [a] {label}"
}

test "a culprit that's now fast, is undecided or fails is unconfirmed" {
  (effect, label) = each(
    (Effect.adds(-100ms), "fast"),
    (:erratic, "undecided"),
    (:breaks_build, "failed"),
    (:hangs(3), "failed"),
  )
  expect outcome("a b", [slow("a"), in_check(Quirk { given: "a", unless: "b", effect })])
    == "unconfirmed: [] fast, [a b] slow, [a] {label}"
}

test "so is one with a smaller set that's now slow" {
  expect outcome("a b", [slow("a b"), in_check(Quirk { ..slow("b"), unless: "a" })])
    == "unconfirmed: [] fast, [a b] slow, [b] slow, [a] fast"
}

test "so is one whose references are no longer apart" {
  expect outcome("a b", [slow("a"), in_check(Quirk { ..slow(""), unless: "a" })])
    == "unconfirmed: [] undecided, [a b] undecided, [a] undecided"
}

test "a reference that fails in the check ends it as in the search, even if it's the culprit" {
  expect outcome("a", [slow("a"), in_check(Quirk { given: "", unless: "a", effect: :hangs(1) })])
    == "reference failed: [] failed"
  expect outcome("a", [slow("a"), in_check(Quirk { given: "a", effect: :breaks_build })])
    == "reference failed: [a] failed"
}

test "a check that's halted gives no culprit, and keeps the search's measurements" {
  Lab.quirks = [slow("a"), in_check(Quirk { given: "a", effect: :breaks_lab })]
  findings = search_and_check(plan("a b"))
  expect findings.conclusion == :halted(:lab_broke("the disk is full"))
  expect findings.searched.latest.size == 4
}

test "the check has its own retests, however many the search used" {
  Lab.quirks = [slow("a b"), Quirk { given: "a", unless: "b", effect: :erratic }]
  findings = search_and_check(plan("a b"))
  expect findings.searched.latest[Subset.first(1)].retests == 2
  expect findings.checked.latest.all((_, measurement) => measurement.retests == 2)
}

// Draws what each set with one or two of three flags does, in the search and again in the check.
test "whatever the sets do, those in the check take turns alone, and none runs after failing" (
  effects: [u8; 12],
  side_by_side: Bool,
) {
  kinds: List<Effect> = [:adds(0ms), :adds(100ms), :erratic, :stalls([1]), :breaks_build, :hangs(8)]
  Lab.quirks = [slow("a b c")]
  sets = [("a", "b c"), ("b", "a c"), ("c", "a b"), ("a b", "c"), ("a c", "b"), ("b c", "a")]
  for at, drawn in effects {
    (given, unless) = sets[at / 2]
    effect = kinds[Int(drawn) % kinds.size]
    Lab.quirks.push(Quirk { given, unless, effect, only_in: Phase.all[at % 2] })
  }

  findings = search_and_check(Plan { ..plan("a b c"), side_by_side })
  var working = findings.checked.latest.map((_, measurement) => measurement.number)
  var waiting = List<Size>(), turns = 0
  for call in Lab.run.calls.filter(call => call.args.builds.any(build => build.phase == :check)) {
    some(:ended(batch)) = call.result else panic("the lab works")
    if call.args.stage == :benchmark {
      if waiting.is_empty() {
        waiting = if turns % 2 == 0 { copy working } else { working.reversed() }
        turns += 1
      }

      next = waiting.remove(0)
      expect call.args.builds.map(build => build.number) == [next]
      expect call.args.fillers.is_empty()
    }

    for at, build in call.args.builds {
      if batch.outcomes[at] is :failed(_) { working.retain(number => number != build.number) }
    }
  }

  // The last turn was finished, and so was the last test.
  expect waiting.is_empty() and turns > 0 and turns % 6 == 0
}
