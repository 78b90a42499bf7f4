// What --always passes to the commands, and what it prints.
import server/scenarios { run_command }
import ./machine { arguments, play, started_commands, with_tool }

with scenarios

test "with --always, the search and its log are those of the other flags alone" {
  run_as_written()
  with_tool(() => {
    options = "{each("", "--side-by-side")} --build make --bench ./bench -n 2"
    alone = run_command("{options} -- -x -y -z")
    result = run_command("--always=-L --always=-I --always=-L {options} -- -I -x -L -y -z -I")
    expect result.exit_code == 0 and result.stderr == alone.stderr
    expect result.stdout
      == alone.stdout.replace("measured fast.\n", "measured fast.\nIn every build: -I -L -I\n")
  })
}

test "a slowdown that the flags of --always cause by themselves isn't found" {
  run_as_written()
  with_tool(() => {
    expect run_command("--always=-x --always=-z {arguments}").exit_code == 1
    expect run_command("--always=-x {arguments}").stdout.starts_with("Culprit: -z\n")
  })
}

test "each copy of a searched flag keeps its side of a flag of --always, in later rounds too" {
  run_as_written()
  with_tool(() => {
    play(["benchmark", "-s"], 2s)
    result = run_command("--all --always=-I --build make --bench ./bench -n 2 -- -s -I -s")
    expect result.exit_code == 0
    expect result.stdout.starts_with("Culprit: -s\nCulprit: -s\nKeep: -I\nIn every build: -I\n\n")
    expect result.stderr.ends_with("info: last check: keep flags=\"-I\"\n")
    expect builds_in("/round-1/000") == ["-I", "-s -I -s", "-s -I", "-I -s"]
    expect builds_in("/round-2/000") == ["-I", "-I -s"]
    expect builds_in("/last-check/") == ["-I", "-s -I -s"]
  })
}

// The $FLAGS of each build in a folder whose path has this in it.
fn builds_in(part: Str) -> List<Text> {
  started_commands()
    .filter(command => not command.is_benchmark() and command.build_dir().contains(part))
    .map(command => command.variable("FLAGS"))
}

type Letter = a | b | s | i | l
type Letters = List<Letter> where it.size <= 4

// -s is slow, and so is -l. --always names -i, and -l if it's given.
test "every command gets each flag of --always, in order, and no culprit has one" (
  before: Letters,
  after: Letters,
  is_side_by_side: Bool,
  is_all: Bool,
) {
  set_time_limit(120s)
  run_as_written()
  given = (before + [:i, :s] + after).map(letter => "-{letter.name}")
  needed = given.filter(flag => flag is "-i" | "-l")
  with_tool(() => {
    play(["benchmark", "-l"], 3s)
    play(["benchmark", "-s"], 2s)
    play(["benchmark", "-l", "-s"], 4s)
    var options = needed.map(flag => "--always={flag}")
    if is_side_by_side { options.push("--side-by-side") }
    if is_all { options.push("--all") }
    result = run_command(
      "{options.join(" ")} --build make --bench ./bench -n 2 --retests 0 -- {given.join(" ")}"
    )

    opening = if is_all {
      "Culprit: -s\n".repeat(given.count(flag => flag == "-s"))
        + "Keep: {given.filter(flag => flag != "-s").join(" ")}"
    } else {
      "Culprit: -s\nEvery set with one flag fewer was measured fast."
    }

    expect result.exit_code == 0
    expect result.stdout.starts_with("{opening}\nIn every build: {needed.join(" ")}\n\n")
    for command in started_commands() {
      flags = command.flags()
      expect flags.filter(flag => needed.has(flag)) == needed
      expect is_in_order(flags, given)
    }
  })
}

fn is_in_order(flags: [Text], given: [Text]) -> Bool {
  var matched = 0
  for flag in given {
    if flags.get(matched) == flag { matched += 1 }
  }

  matched == flags.size
}
