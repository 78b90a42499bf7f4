// A signal stops the tool, which still reports what it has and removes its builds.
import unix
import server/scenarios { set_disk_fault, start_command, wait }
import ./machine {
  arguments, check_folder, find_all_arguments, side_by_side, temporary_files, wait_for_folder,
  with_tool,
}

with scenarios

test "a signal ends it with a report of what was measured, and the cut-off run is no timing" {
  (signal, code) = each((unix.SignalKind.int, 130), (:term, 143), (:hup, 129))
  with_tool(() => {
    // The references take 15 s, or 14 to 16 s with a filler. The next sets are then built for 5 s,
    // and run for at least 2 s. Alone, their first run is untimed.
    (line, time) = each(
      (arguments, 17s),
      (arguments, 20.5s),
      (arguments, 24.5s),
      (side_by_side, 18s),
      (side_by_side, 21.5s),
    )
    process = start_command(line)
    wait(time)
    process.signal(signal)
    expect process.wait_for_exit(2s) == code
    expect process.stdout().starts_with("No culprit: the search was interrupted.")
    expect process.stdout().ends_with("slow, 2000.000..2000.000 ms, new runs: 2000.000 2000.000\n")
  })
}

test "a signal during the check's builds or its runs gives no culprit, and leaves no build" {
  run_as_written()
  with_tool(() => {
    process = start_command(arguments)
    wait_for_folder(check_folder)
    wait(each(2s, 20s))
    process.signal(:int)
    expect process.wait_for_exit(2s) == 130
    expect process.stdout().starts_with("No culprit: the search was interrupted.")
    expect process.stdout().contains("\n  set 8, test: slow")
    expect temporary_files() == []
  })
}

// Has every call on the builds wait, as if they were so large that removing them took this long.
fn stall_builds(time: Duration) {
  set_disk_fault(:stalled("/tmp"), optional: true)
  wait(time)
  set_disk_fault(:ok)
}

test "Ctrl-C gives the report and leaves no build, even if they take 30 s to remove" {
  run_as_written()
  with_tool(() => {
    process = start_command(arguments)
    wait(18s)  // The references have been measured.
    process.signal(:int)
    stall_builds(30s)
    expect process.wait_for_exit(1s) == 130
    expect process.stdout().starts_with("No culprit: the search was interrupted.")
    expect temporary_files() == []
  })
}

type SecondOfSearch = Int where 0 <= it <= 25
type StallSeconds = Int where 0 <= it <= 240

// The disk stalls from `stalled_before` seconds before the signal until `stalled_after` after it.
test "whenever a signal comes, and however slow the disk is, there's a report and no build" (
  second: SecondOfSearch,
  stalled_before: StallSeconds?,
  stalled_after: StallSeconds,
  is_side_by_side: Bool,
) {
  set_time_limit(120s)
  (signal, code) = each((unix.SignalKind.int, 130), (:term, 143), (:hup, 129))
  with_tool(() => {
    process = start_command(if is_side_by_side { side_by_side } else { arguments })
    wait(Duration.from_seconds(second) + 0.5s)
    set_disk_fault(:stalled("/tmp"), optional: true)
    wait(Duration.from_seconds(stalled_before else 0))
    process.signal(signal)

    // The report doesn't wait for the builds to go, since a second Ctrl-C would then lose it.
    wait(2s)
    if stalled_before is none { expect process.stdout().contains("\nRun log:") }

    stall_builds(Duration.from_seconds(stalled_after))
    expect process.wait_for_exit(2s) == code
    expect process.stdout().starts_with("No culprit: the search was interrupted.")
    expect process.stdout().count("\nRun log:") == 1
    expect temporary_files() == []
    expect not process.stderr().contains("couldn't remove")
  })
}

test "a signal while a round's builds are being removed gives its culprit, and leaves no build" {
  run_as_written()
  with_tool(() => {
    process = start_command(find_all_arguments)
    wait_for_folder(check_folder)

    // Each set has two timed runs and two untimed, less one for each of the five groups.
    while Exec.calls.count(words => words.has("benchmark")) < 4 * (8 + 5) - 5 { wait(0.25s) }
    set_disk_fault(:stalled("/tmp"), optional: true)  // The check's last run has begun.
    wait(10s)
    expect process.stderr().ends_with("culprit flags=\"-x -z\"\n")
    process.signal(:int)
    stall_builds(30s)
    expect process.wait_for_exit(2s) == 130
    expect process.stdout().starts_with("Culprit: -x -z\nNot cleared: -y\nIt stopped in round 2: ")
    expect temporary_files() == []
  })
}
