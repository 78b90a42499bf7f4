import ./fake_lab { Effect, FakeLab, Quirk, flags_in, slow, words }
import ./flag { joined, numbered, texts_of }

with Lab = FakeLab { quirks: [] }

fn plan(flags: Str, jobs: Int = 2, side_by_side: Bool = true) -> Plan {
  Plan { flags: flags_in(flags), repeat: 6, retests: 2, jobs, side_by_side }
}

fn culprit_of(flags: Str, quirks: List<Quirk>, jobs: Int = 2) -> Text? {
  Lab.quirks = quirks
  :found(culprit) = search(plan(flags, jobs)).ending else return none
  joined(culprit.flags(flags_in(flags)))
}

fn forty_flags() -> Text { List.filled_by(40, at => "f{at}").join(" ") }

test "one flag in forty takes two builds for each halving" {
  flag = "f{each(0..40)}"
  expect culprit_of(forty_flags(), [slow(flag)]) == flag
  expect Lab.built.size <= 2 + 2 * 6
}

test "flags that are only slow together are all found, in command-line order" {
  expect culprit_of(forty_flags(), [slow("f38 f2 f21")], each(1, 2, 7, 100)) == "f2 f21 f38"
  expect Lab.built.size < 200
}

test "the whole list can be the culprit" {
  flags = each("a", "b a", "e d c b a")
  expect culprit_of(flags, [slow(flags)]) == flags
}

test "of two separate causes that are both seen, the one that a single job finds is kept" {
  quirks = [slow("a b c"), Quirk { ..slow("d e"), unless: "a" }]
  expect culprit_of("a b c d e", quirks, each(1, 2, 8)) == "a b c"
}

test "of two flags that are each slow, the first is kept, even if the other is slower" {
  quirks = [slow("a"), Quirk { ..slow("b", 120ms), unless: "a" }]
  expect culprit_of("a b", quirks, each(1, 2)) == "a"
}

test "flags that each add a little are kept until they explain over half of the slowdown" {
  quirks = [slow("a", 30ms), slow("c", 30ms), slow("e", 30ms)]
  expect culprit_of("a b c d e f", quirks) == "a c"
}

test "a set that's undecided or fails is never the culprit, even if it's truly slow" {
  effect = each(Effect.erratic, :breaks_build, :hangs(3))
  expect culprit_of("a b c d", [slow("a"), Quirk { given: "a", unless: "b", effect }]) == "a b"
}

test "a slight drift and one stall don't get an innocent flag blamed" {
  drift = Quirk { ..slow("b", 1ms), unless: "a" }
  expect culprit_of("a b c", [slow("a c"), drift, Quirk { ..drift, effect: :stalls([3]) }]) == "a c"
}

test "there's no search without a slowdown" {
  Lab.quirks = [each(slow("a", 0ms), slow("a", -50ms), Quirk { given: "a", effect: :erratic })]
  expect search(plan("a b")).ending == :no_slowdown
  expect Lab.built.size == 2
}

test "there's no search if a reference fails" {
  Lab.quirks = [slow("a"), Quirk { given: "", unless: each("a", ""), effect: :breaks_build }]
  expect search(plan("a b")).ending == :reference_failed(:baseline)
}

test "a search that's halted keeps what it had measured" {
  Lab.quirks = [slow("a"), Quirk { given: "a", unless: "b", effect: :breaks_lab }]
  findings = search(plan("a b c d"))
  expect findings.ending == :halted(:lab_broke("the disk is full"))
  expect findings.journal.latest.size == 4
}

type Nature = quick | sluggish | unsettled | broken | hanging

// Gives each subset of five flags a nature of its own, with no pattern for the search to rely on.
// A verdict has to follow from that nature alone, however much the benchmarks slow each other.
test "the rules hold however the subsets behave" (
  natures: [Nature; 32],
  extra_jobs: u8,
  crowding_ms: u8,
) {
  Lab.crowding = Duration.from_ms(crowding_ms)
  all_flags = words("e b d a c")
  var truth = Map<List<Text>, Nature>()
  for mask, drawn in natures {
    nature: Nature = if mask == 0 { :quick } else if mask == 31 { :sluggish } else { drawn }
    var given = List<Text>(), absent = List<Text>()
    for at, flag in all_flags {
      if ((mask >> at) & 1) == 1 { given.push(flag) } else { absent.push(flag) }
    }

    truth[given] = nature
    effect: Effect = match nature {
      :quick => :adds(0ms)
      :sluggish => :adds(100ms)
      :unsettled => :erratic
      :broken => :breaks_build
      :hanging => :hangs(2)
    }

    Lab.quirks.push(Quirk { given: given.join(" "), unless: absent.join(" "), effect })
  }

  jobs = 1 + Int(extra_jobs) % 5
  findings = search(plan(all_flags.join(" "), jobs))
  :found(culprit) = findings.ending else panic("the full set is slow")
  blamed = texts_of(culprit.flags(numbered(all_flags)))
  expect truth[blamed] == :sluggish
  for dropped in blamed {
    fewer = blamed.filter(flag => flag != dropped)
    expect Lab.built.has(fewer) and truth[fewer] != :sluggish
  }

  // The keys of `truth` are in command-line order.
  expect Lab.built.all(flags => truth.has(flags) and Lab.built.count(other => other == flags) == 1)
  expect Lab.most_at_once <= jobs
  for subset, measurement in findings.journal.latest {
    nature = truth[texts_of(subset.flags(numbered(all_flags)))]
    expect (findings.journal.verdict(subset) == :slow) == (nature == :sluggish)
    expect (findings.journal.verdict(subset) == :fast) == (nature == :quick)
    expect (measurement.reading is :failed(_)) == (nature is :broken | :hanging)
    expect measurement.retests == if nature == :unsettled { 2 } else { 0 }
  }

  // Benchmarks that run alone get the same verdicts, and so the same culprit.
  in_turn = search(plan(all_flags.join(" "), jobs, side_by_side: false))
  expect in_turn.ending == findings.ending
  for subset, _ in findings.journal.latest {
    expect in_turn.journal.verdict(subset) == findings.journal.verdict(subset)
  }

  // A single job finds the same culprit, and measures no smaller set that's slow.
  alone = search(plan(all_flags.join(" "), 1))
  expect alone.ending == findings.ending
  for subset, _ in alone.journal.latest {
    expect alone.journal.verdict(subset) != :slow or subset.size() >= culprit.size()
  }
}
