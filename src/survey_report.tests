import search/check
import search/fake_lab { Effect, FakeLab, Quirk, flags_in, slow }
import search/lab { Lab, Step }
import search/survey { MaxRounds, find_all }

with Lab = FakeLab { quirks: [] }

fn plan(flags: Str) -> Plan {
  Plan { flags: flags_in(flags), repeat: 2, retests: 1, jobs: 2 }
}

fn report_of(flags: Str, quirks: List<Quirk>, max_rounds: MaxRounds = 10) -> Text {
  Lab.quirks = quirks
  write(find_all(plan(flags), max_rounds), plan(flags))
}

fn opening_of(flags: Str, quirks: List<Quirk>, max_rounds: MaxRounds = 10) -> Text {
  copy report_of(flags, quirks, max_rounds).cut_text("\n\n").0
}

fn report_without_all(flags: Str) -> Text {
  report.write(check.search_and_check(plan(flags)), plan(flags))
}

test "it has the culprits, the rest, the last check, and each round's own report" {
  expect report_of("-a -b -c -d -e", [slow("-b"), slow("-d -e", 50ms)]) == """
    Culprit: -b
    Culprit: -d -e
    Keep: -a -c

    Last check:
      set        verdict  interval             median      retests  flags
      1 (check)  fast     100.000..100.000 ms  100.000 ms  0        (none)
      2 (check)  slow     250.000..250.000 ms  250.000 ms  0        -a -b -c -d -e
      3 (check)  fast     100.000..100.000 ms  100.000 ms  0        -a -c

    Run log:
      check of set 1, test: fast, 100.000..100.000 ms, new runs: 100.000 100.000
      check of set 2, test: slow, 250.000..250.000 ms, new runs: 250.000 250.000
      check of set 3, test: fast, 100.000..100.000 ms, new runs: 100.000 100.000

    Round 1: -a -b -c -d -e
    {report_without_all("-a -b -c -d -e")}
    Round 2: -a -c -d -e
    {report_without_all("-a -c -d -e")}
    Round 3: -a -c
    {report_without_all("-a -c")}
    """
}

test "an empty rest is shown as none, and flags are quoted for a shell" {
  expect opening_of("$a", [slow("$a")]) == "Culprit: '$a'\nKeep: (none)"
  expect opening_of("a $b", [slow("a")]) == "Culprit: a\nKeep: '$b'"
}

test "it says why the last check didn't clear the rest" {
  (given, unless, effect, reason) = each(
    ("b", "a", Effect.adds(100ms), "these flags were slow"),
    ("b", "a", :adds(1ms), "these flags were fast, but still measurably slower than the baseline"),
    ("b", "a", :erratic, "these flags stayed undecided"),
    ("b", "a", :breaks_build, "the build with these flags, or its benchmark, failed"),
    ("a", "", :adds(-100ms), "the build with all flags wasn't measurably slower than the baseline"),
  )
  expect opening_of("a b", [slow("a"), Quirk { given, unless, effect, only_during: :last_check }])
    == "Culprit: a\nNot cleared: b\nIn the last check, {reason}."
}

test "it says so if the times were too noisy to clear the rest" {
  noise = Quirk { given: "", unless: "b", effect: :stalls([1]), only_during: :last_check }
  expect opening_of("a b", [slow("a", 100s), slow("b", 1ms), noise], 1)
    == "Culprit: a\nNot cleared: b\nIn the last check, the times were too noisy to clear these flags."
}

test "it says so if the rest failed in its round, and then shows no last check" {
  text = report_of("a b", [slow("a"), Quirk { given: "b", unless: "a", effect: :breaks_build }])
  expect text.starts_with("""
    Culprit: a
    Not cleared: b
    The build with these flags, or its benchmark, failed in round 2.

    Round 1: a b
    """)
}

test "if it stops, the culprits until then are still given" {
  (step, place) = each((Step.round(2), "round 2"), (:last_check, "the last check"))
  (effect, reason) = each(
    (Effect.breaks_lab, "the disk is full"),
    (:breaks_build, "the baseline or the build with all flags failed"),
  )
  expect opening_of("a b", [slow("a"), Quirk { given: "", effect, only_during: step }])
    == "Culprit: a\nNot cleared: b\nIt stopped in {place}: {reason}."
}

test "with no culprit, it begins as the last round on the rest does, unless it stopped" {
  expect opening_of("a b", [])
    == "No culprit: the build with all flags wasn't measurably slower than the baseline."

  // The first round blames "a", and the second finds no slowdown in it.
  fooled: List<Quirk> = [
    slow("b"),
    Quirk { ..slow("a"), only_in: :search, only_during: :round(1) },
    Quirk { ..slow("a"), unless: "b", only_in: :search, only_during: :round(1) },
    Quirk { ..slow("a", 1ms), only_during: :round(1) },
  ]
  expect opening_of("a b", fooled, 2) == "Unconfirmed: a"
  expect report_of("a b", fooled, 2).contains("\nRound 2: a\nNo culprit: ")

  broken = Quirk { given: "", effect: :breaks_lab, only_during: :round(2) }
  expect opening_of("a b", fooled + [broken]) == """
    No culprit: the disk is full.
    Not cleared: a b
    It stopped in round 2: the disk is full.
    """
}

// Every build gets the second and the last of five flags, and the others are "a", "b" and "c".
fn plan_with_always() -> Plan {
  flags = flags_in("a -I b c $x")
  Plan { ..plan("a"), flags: [flags[0], flags[2], flags[3]], always: [flags[1], flags[4]] }
}

test "the flags of --always get one line, and are shown in the rest but in no set or round" {
  broken = Quirk { given: "", effect: :breaks_lab, only_during: :round(1) }
  always = "-I '$x'"
  (quirks, opening): (List<Quirk>, Text) = each(
    ([slow("b")], "Culprit: b\nKeep: a -I c '$x'"),
    (
      [slow("a"), slow("b", 40ms), slow("c", 10ms)],
      "Culprit: a\nCulprit: b\nCulprit: c\nKeep: {always}",
    ),
    ([], "No culprit: the build with all flags wasn't measurably slower than the baseline."),
    (
      [broken],
      """
        No culprit: the disk is full.
        Not cleared: a -I b c '$x'
        It stopped in round 1: the disk is full.
        """,
    ),
  )
  (_, some(sections)) = report_of("a b c", quirks).cut_text("\n\n") else panic("it has rounds")
  expect write(find_all(plan_with_always(), 10), plan_with_always())
    == "{opening}\nIn every build: {always}\n\n{sections}"
}
