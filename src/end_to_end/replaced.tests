// Another index is put in the place of the one that a command is using.
import io
import server/scenarios {
  CommandResult, HostProcess, main_host, run_command, start_command, write_file,
}
import /src/main { failure, found_ids, output, put_line, store, with_index }
import ./disk {
  at_each_file_operation, copy_folder, files_in, make_link, names_in, rename, with_two_indexes,
}

fn no_longer_at(index: Str) -> CommandResult {
  failure("the index is no longer at {index}: it was moved, replaced or deleted during this change")
}

fn start_waiting(command: Str) -> HostProcess {
  process = start_command(command)
  expect process.wait_for_exit(1s) is none
  process
}

fn finish(process: HostProcess, input: Str) -> CommandResult {
  process.type_text(input)
  process.close_input()
  exit_code = process.wait_for_exit(1m) else panic("it didn't end")
  CommandResult { exit_code, stdout: process.stdout(), stderr: process.stderr() }
}

fn state_of(index: Str) -> Text { output("{index} search form") + output("{index} status") }

// What becomes of the index at a place when another takes its place.
type Replacement = moved_away | link_switched | deleted

// Puts a copy of `ours` at `place`, and one of `theirs` beside it.
fn set_up(place: Str, how: Replacement) {
  copy_folder("theirs", "{place}.new")
  if how is not :link_switched { return copy_folder("ours", place) }

  copy_folder("ours", "{place}.old")
  for (target, link) in [("{place}.old", "{place}"), ("{place}.new", "{place}.link")] {
    make_link(target, link)
  }
}

fn replace_index(place: Str, how: Replacement) {
  match how {
    :link_switched => return rename("{place}.link", place)
    :moved_away => rename(place, "{place}.old")
    :deleted => main_host().run_function(() => io.remove_tree("./{place}"))
  }

  rename("{place}.new", place)
}

test "a change doesn't undo those that were made to an index that has taken its place"
    with scenarios {
  with_index(scene: () => {
    store("pw", "secret")
    late = start_waiting("i apply")
    copy_folder("i", "new")
    rename("i", "old")
    rename("new", "i")
    store("kept", "text ".repeat(1000))
    expect output("i remove pw") == ""

    ran = finish(late, put_line("late", "x"))
    expect found_ids("''") == "kept" and output("old search -l ''") == "pw\n"
    expect ran == no_longer_at("i")
  })
}

test "a change notices a restore into its own folder" with scenarios {
  with_two_indexes(() => {
    late = start_waiting("ours apply")
    copy_folder("theirs", "ours")
    expect finish(late, put_line("z", each("form", "a long form ".repeat(9)[..])))
      == no_longer_at("ours")
    expect files_in("ours") == files_in("theirs")
  })
}

test "the changes that were waiting for a deleted index leave the next one alone" with scenarios {
  with_two_indexes(() => {
    (late, waiting) = (start_waiting("ours apply"), start_waiting("ours remove b"))
    main_host().run_function(() => io.remove_tree("ours"))
    expect output("ours init") == ""
    files = files_in("ours")
    expect finish(late, put_line("z", "form")) == no_longer_at("ours")
    expect finish(waiting, "") == no_longer_at("ours") and files_in("ours") == files
  })
}

test "wherever its index is replaced, a change is kept or says that it wasn't, and harms neither"
    with scenarios {
  set_time_limit(120s)
  (command, how) = (each("put a edit", "remove b", "apply batch", "merge"), each(Replacement.all))
  with_two_indexes(() => {
    for index in ["ours", "theirs"] {
      copy_folder(index, "{index}.changed")
      expect output("{index}.changed {command}") == ""
    }

    (before, after) = (state_of("ours"), state_of("ours.changed"))
    at_each_file_operation(
      command,
      set_up: place => set_up(place, how),
      meanwhile: place => {
        was_finished = state_of(place) == after and names_in(place) == names_in("ours.changed")
        replace_index(place, how)
        was_finished
      },
      check: (place, ran, paused) => {
        was_finished = paused else return
        if files_in(place) == files_in("theirs") {
          expect ran == no_longer_at(place) or (ran == CommandResult {} and was_finished)
        } else {
          // It hadn't begun, and took its turn on the new index.
          expect ran == CommandResult {} and state_of(place) == state_of("theirs.changed")
        }

        if how is not :deleted { expect [before[..], after].has(state_of("{place}.old")) }
      },
    )
  })
}

test "wherever its index is replaced, a command that reads answers from one of the two"
    with scenarios {
  (command, how) = (each("search form", "get b", "explain ours", "status"), each(Replacement.all))
  with_two_indexes(() => {
    answers = ["ours", "theirs"].map(index => run_command("{index} {command}"))
    at_each_file_operation(
      command,
      set_up: place => set_up(place, how),
      meanwhile: place => replace_index(place, how),
      check: (_, ran, _) => expect answers.has(ran),
    )
  })
}

test "wherever its folder is replaced, init leaves the new index alone" with scenarios {
  with_two_indexes(() => {
    at_each_file_operation(
      "init",
      set_up: place => {
        copy_folder("theirs", "{place}.new")
        write_file("{place}/notes", "not an index yet")
      },
      meanwhile: place => replace_index(place, :moved_away),
      check: (place, ran, paused) => if paused is not none {
        expect ran == CommandResult {} or ran == no_longer_at(place)
        expect files_in(place) == files_in("theirs")
      },
    )
  })
}
