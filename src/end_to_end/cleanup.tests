// The builds are removed, whatever they hold.
import file_details
import system
import server/scenarios { main_host, read_file, start_command, wait, write_file }
import ./machine { build_folders, side_by_side, temporary_files, wait_for_folder, with_tool }

with scenarios

test "a build with a read-only folder is removed, as Go's module cache would be" {
  run_as_written()
  with_tool(() => {
    process = start_command(side_by_side)
    wait(7s)  // The filler has been built, and the references are being built.
    for folder in build_folders() {
      write_file("{folder}/cache/module.go", "package module")
      main_host().run_function(() => file_details.chmod(system.any_path("{folder}/cache"), 0o555))
    }

    expect process.wait_for_exit(5m) == 0
    expect temporary_files() == []
    expect not process.stderr().contains("couldn't remove")
  })
}

// One level of the tree that a build leaves, whose folder has a file and a link.
data Level { folder_mode: Mode, file_mode: Mode }
type Mode = Int where 0 <= it <= 0o777
type Levels = List<Level> where 1 <= it.size <= 3

// The links lead to /here/source.
fn plant(build_folder: Str, levels: [Level]) {
  for depth, level in reverse levels {
    folder = build_folder + "/below".repeat(depth)
    write_file("{folder}/file", "object code")
    main_host().run_function(() => {
      file_details.make_symlink("/here/source", system.any_path("{folder}/link"))
      file_details.chmod(system.any_path("{folder}/file"), level.file_mode)
      file_details.chmod(system.any_path(folder), level.folder_mode)
    })
  }
}

test "whatever the builds hold, none is left, and nothing outside them is changed" (
  levels: Levels,
  is_interrupted: Bool,
) {
  set_time_limit(120s)
  with_tool(() => {
    write_file("/here/source/main.c", "int main;")
    main_host().run_function(() => file_details.chmod("/here/source", 0o555))
    process = start_command(side_by_side)
    wait(7s)  // The filler has been built, and the references are being built.
    for folder in build_folders() { plant(folder, levels) }

    if is_interrupted { process.signal(:term) }
    expect process.wait_for_exit(5m) == if is_interrupted { 143 } else { 0 }
    expect temporary_files() == []
    expect not process.stderr().contains("couldn't remove")
    expect read_file("/here/source/main.c") == "int main;"
    source = main_host().run_function(() => file_details.metadata("/here/source", follow: false))
    expect source?.mode == 0o555
  })
}

test "a round's builds are gone before the next starts, and its fillers too" {
  run_as_written()
  with_tool(() => {
    process = start_command("--all {side_by_side}")
    for step in ["/round-2/", "/last-check/"] {
      wait_for_folder(step)
      expect not build_folders().is_empty()
      expect build_folders().all(folder => folder.contains(step))
    }

    expect process.wait_for_exit(5m) == 0
    expect temporary_files() == []
  })
}
