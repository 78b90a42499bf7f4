import ./fake_lab { FakeLab, Quirk, flags_in }

with Lab = FakeLab { quirks: [Quirk { given: "a", effect: :adds(100ms) }] }

fn plan(retests: Retests) -> Plan {
  Plan { flags: flags_in("a b"), repeat: 6, retests, jobs: 2, side_by_side: true }
}

// Measures the references, which are sets 1 and 2, and then "a" and "b", which are sets 3 and 4.
fn history(retests: Retests) -> Text {
  var journal = Journal.new()
  fillers = trial.build_fillers(1)
  _ = measure_references(edit journal, plan(retests), fillers)
  if journal.references is not none {
    measure(edit journal, plan(retests), fillers, Subset.first(2).parts_and_complements(2))
  }

  story_of(journal)
}

fn story_of(journal: Journal) -> Text {
  journal.attempts
    .map(attempt => {
      "{attempt.measurement.number} {attempt.measurement.label(attempt.verdict)}"
    })
    .join(", ")
}

test "what's settled at once isn't retested, and its build is discarded" {
  expect history(3) == "1 fast, 2 slow, 3 slow, 4 fast"
  expect Lab.run.calls.size == 1 + 2 * (1 + 6)
  expect Lab.runs.keys().map(build => build.is_filler) == [true]
}

test "a stall is settled by a retest of the same build" {
  Lab.quirks.push(Quirk { given: "b", unless: "a", effect: :stalls([2]) })
  expect history(3) == "1 fast, 2 slow, 3 slow, 4 undecided, 4 fast"
  expect Lab.built.size == 4
}

test "a set that never settles is retested exactly as often as the budget allows" {
  retests = each(0, 1, 3)
  Lab.quirks.push(Quirk { given: "b", unless: "a", effect: :erratic })
  expect history(retests) == "1 fast, 2 slow, 3 slow" + ", 4 undecided".repeat(1 + retests)
}

test "a failure isn't retested, even if it comes in a retest" {
  Lab.quirks.push(Quirk { given: "a", unless: "b", effect: :breaks_build })
  Lab.quirks.push(Quirk { given: "b", unless: "a", effect: :erratic })
  Lab.quirks.push(Quirk { given: "b", unless: "a", effect: :hangs(8) })
  expect history(3) == "1 fast, 2 slow, 3 failed, 4 undecided, 4 failed"
}

test "references that overlap are both retested" {
  Lab.quirks.push(Quirk { given: "", unless: "a b", effect: :stalls([1]) })
  expect history(1) == "1 undecided, 2 undecided, 1 fast, 2 slow, 3 slow, 4 fast"
  expect history(0) == "1 undecided, 2 undecided"
}

test "a reference that fails ends the retests of both" {
  Lab.quirks.push(Quirk { given: "a b", effect: :breaks_build })
  expect history(3) == "2 failed"
  expect Lab.run.calls.all(call => call.args.stage == :build)
}

test "each attempt is announced, with its retest count" {
  Lab.quirks.push(Quirk { given: "b", unless: "a", effect: :stalls([2]) })
  _ = history(3)
  expect Progress.measured.calls.map(call => call.args.attempt.measurement.retests)
    == [0, 0, 0, 0, 1]
}

// Measures the same four sets, and then measures them again with one more quirk.
fn history_again(quirk: Quirk, retests: Retests) -> Text {
  var searched = Journal.new(), journal = Journal.new()
  _ = measure_references(edit searched, plan(retests), [])
  measure(edit searched, plan(retests), [], Subset.first(2).parts_and_complements(2))
  Lab.quirks.push(quirk)
  numbers = Map.of(searched.latest.values(), each => (each.subset, each.number))
  _ = measure_again(edit journal, plan(retests), numbers)
  story_of(journal)
}

// The numbers of the sets in each of the check's batches.
fn batches_again(stage: Stage) -> List<List<Size>> {
  Lab.run.calls
    .filter(call => call.args.stage == stage and call.args.builds[0].phase == :check)
    .map(call => (call.args.builds + call.args.fillers).map(build => build.number))
}

test "sets that are measured again are built side by side, and then timed alone and in turn" {
  quirk = Quirk { given: "", effect: :adds(1s) }  // That would make them all slow in the search.
  expect history_again(quirk, 3) == "1 fast, 2 slow, 3 slow, 4 fast"
  expect batches_again(:build) == [[1, 2], [3, 4]]
  there_and_back: List<Size> = [1, 2, 3, 4, 4, 3, 2, 1]
  expect batches_again(:benchmark).join([]) == List.filled(3, there_and_back).join([])
  expect batches_again(:benchmark).size == 4 * 6
}

test "while one of them is undecided, all are retested, as often as the budget allows" {
  retests = each(0, 1, 3)
  expect history_again(Quirk { given: "b", unless: "a", effect: :erratic }, retests)
    == List.filled(1 + retests, "1 fast, 2 slow, 3 slow, 4 undecided").join(", ")
}

test "their references are worked out again after each test" {
  expect history_again(Quirk { given: "", unless: "a b", effect: :stalls([1]) }, 3)
    == "1 undecided, 2 undecided, 3 undecided, 4 undecided, 1 fast, 2 slow, 3 slow, 4 fast"
}

test "references that were apart can stop being so" {
  Lab.quirks.push(Quirk { given: "", unless: "a b", effect: :stalls([7, 8, 9, 10, 11, 12]) })
  expect history_again(Quirk { given: "b", unless: "a", effect: :erratic }, 1)
    == "1 fast, 2 slow, 3 slow, 4 undecided, 1 undecided, 2 undecided, 3 undecided, 4 undecided"
}

test "one that fails gets no retest, and causes none" {
  quirk = Quirk { given: "b", unless: "a", effect: each(:breaks_build, :hangs(2)) }
  expect history_again(quirk, 3) == "1 fast, 2 slow, 3 slow, 4 failed"
}

test "a reference that fails ends the retests of them all" {
  expect history_again(Quirk { given: "a b", effect: :hangs(2) }, 3) == "2 failed"
}

test "if a reference fails in a retest, that gives every failure, and no times" {
  Lab.quirks.push(Quirk { given: "b", unless: "a", effect: :erratic })
  Lab.quirks.push(Quirk { given: "a", unless: "b", effect: :hangs(7), only_in: :check })
  expect history_again(Quirk { given: "a b", effect: :hangs(8) }, 3)
    == "1 fast, 2 slow, 3 slow, 4 undecided, 2 failed, 3 failed"
}
