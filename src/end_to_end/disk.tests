// Helpers that look at and change the simulated machine's files, behind the program's back.
import file_details
import io
import sim
import system
import server/scenarios { CommandResult, main_host, read_file_bytes, run_command, write_file }
import /src/main { output, put_line, with_index }

pub fn names_in(folder: Str) -> List<Text> {
  main_host().run_function(() => io.list_names("./{folder}"))
}

// Unlike `read_file_bytes`, this follows a link to the folder.
pub fn files_in(folder: Str) -> List<(Text, List<u8>)> {
  path = system.any_path(folder)
  names_in(folder)
    .map(name => (copy name, main_host().run_function(() => io.read("{path}/{name}"))))
}

pub fn copy_file(from: Str, to: Str) {
  write_file(to, read_file_bytes(from) else panic("the file is missing"))
}

pub fn copy_folder(from: Str, to: Str) {
  for name in names_in(from) { copy_file("{from}/{name}", "{to}/{name}") }
}

pub fn rename(from: Str, to: Str) {
  main_host().run_function(() => io.rename(system.any_path(from), system.any_path(to)))
}

pub fn make_link(target: Str, at: Str) {
  main_host().run_function(() => {
    file_details.make_symlink(system.any_path(target), system.any_path(at))
  })
}

pub fn mode_of(path: Str) -> Int? {
  main_host().run_function(() => file_details.metadata(system.any_path(path), false)?.mode)
}

pub fn set_mode(path: Str, mode: Int) {
  main_host().run_function(() => file_details.chmod(system.any_path(path), mode))
}

// The indexes `ours` and `theirs` use the same numbers. The batch has to be spilled.
pub fn with_two_indexes(scene: fn()) {
  with_index(scene: () => {
    for index in ["ours", "theirs"] {
      expect output("{index} init --segment-size 100") == ""
      for id in ["a", "b"] {
        expect output("{index} put {id}", "form {id} of {index}") == ""
      }
    }

    write_file("edit", "the second form")
    write_file("batch", put_line("a", "a long form ".repeat(9)) + put_line("z", "form"))
    scene()
  })
}

// Runs a command again and again, each time on a new place that `set_up` fills. Each run is paused
// one file operation later than the last, to call `meanwhile`. Then `check` gets what the command
// and `meanwhile` returned. For the last run that's none, since it ended before its pause.
pub fn at_each_file_operation<R: Owned>(
  command: Str,
  set_up: fn(Str),
  meanwhile: concurrent fn(Str) -> R,
  check: fn(Str, CommandResult, R?),
) {
  for operation in 1..Int.max_value() {
    place = "at{operation}"
    set_up(place)
    (ran, paused) = sim.pause_at_file_operation(
      operation,
      1m,
      () => run_command("{place} {command}"),
      _ => meanwhile(place),
    )

    check(place, ran, paused)
    if paused is none { return }
  }
}
