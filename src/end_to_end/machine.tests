// Runs the real main on a simulated machine, whose shell plays scripts, for main.tests and the
// tests in this folder.
import exec { Script }
import io
import sim
import server/scenarios { main_host, wait }
import ../main

with scenarios

pub const arguments = "--build make --bench ./bench -n 2 -- -x -y -z"
pub const side_by_side = "--side-by-side {arguments}"
pub const find_all_arguments = "--all {arguments}"

pub type FewJobs = Int where 1 <= it <= 4

// On this machine, the benchmark takes 2 s if it was built with both -x and -z, and otherwise 1 s.
pub fn with_tool(scene: fn()) {
  scenarios.run(main.main, autostart: false, () => {
    sim.set_max_delay(0s)  // This makes the simulated times exact.
    play(["build"], 5s)
    play(["benchmark"], 1s)
    play(["benchmark", "-x", "-z"], 2s)
    scene()
  })
}

pub fn play(words: [Text], time: Duration, code: Int = 0) {
  Exec.register("sh", Script { steps: [:sleep(time)], code }, words)
}

// A command that the tool has started.
pub data Command { words: List<Text>, variables: List<exec.Variable> }

// Leaves out the commands before number `from`.
pub fn started_commands(from: Size = 0) -> List<Command> {
  List.filled_by(Exec.calls.size - from, at => {
    Command { words: Exec.calls[from + at], variables: Exec.start_settings[from + at].env }
  })
}

pub fn Command.variable(self, name: Str) -> Text {
  @variables.first_where(variable => variable.name == name)?.value else panic("it has the variable")
}

pub fn Command.build_dir(self) -> Text { @variable("BUILD_DIR") }
pub fn Command.is_benchmark(self) -> Bool { @words.has("benchmark") }
pub fn Command.is_filler(self) -> Bool { @build_dir().cut_last('/').1?.starts_with("f") == true }

// They come after `sh -c -- LINE STAGE` and any stand-ins.
pub fn Command.flags(self) -> List<Text> { @words[5..].filter(word => word.starts_with("-")) }

// The check's first build goes here.
pub const check_folder = "/c00001"

// Waits until a command has started whose $BUILD_DIR has this in it.
pub fn wait_for_folder(part: Str) {
  while not started_commands().any(command => command.build_dir().contains(part)) { wait(1s) }
}

// The BUILD_DIR of each command so far, unless it has been removed.
pub fn build_folders() -> List<Text> {
  folders = Set.of(started_commands().map(command => command.build_dir())).keys()
  main_host().edit_disk(disk => folders.filter(folder => disk.is_folder(folder)))
}

pub fn temporary_files() -> List<Text> { main_host().run_function(() => io.list_names("/tmp")) }
