// These tests run the real main on a simulated machine, as do those in src/end_to_end/.
import file_details
import json
import sim
import server/scenarios {
  CommandResult, HostProcess, main_host, run_command, start_command, write_file,
}
import ./end_to_end/disk {
  copy_folder, files_in, make_link, mode_of, names_in, rename, set_mode, with_two_indexes,
}

// Runs a test's commands on a machine that has an empty index in the folder `i`.
pub fn with_index(options: Str = "", scene: fn()) {
  scenarios.run(main, autostart: false, () => {
    expect output("i init {options}") == ""
    scene()
  })
}

// Runs a command that has to succeed, and returns what it printed.
pub fn output(arguments: Str, input: Str = "") -> Text {
  ran = run_command(arguments, input: input)
  expect (ran.exit_code, ran.stderr) == (0, "")
  ran.stdout
}

pub fn store(id: Str, text: Str) { expect output("i put {id}", text) == "" }

pub fn found_ids(arguments: Str) -> Text { output("i search --ids {arguments}").lines().join(" ") }

pub fn put_line(id: Str, text: Str) -> Text {
  "\{\"op\":\"put\",\"id\":{json.quote(id)},\"text\":{json.quote(text)}}\n"
}

pub fn remove_line(id: Str) -> Text { "\{\"op\":\"remove\",\"id\":{json.quote(id)}}\n" }

pub const nothing_found = CommandResult { exit_code: 1 }

pub fn failure(message: Str) -> CommandResult {
  CommandResult { exit_code: 2, stderr: "revgrep: {message}\n" }
}

test "every command takes any spelling of the index's folder" with scenarios {
  index = each("site/i/.", "site/i/", "./site/i/./", "site/./i/./.", "site//i//.")
  with_index(scene: () => {
    expect output("{index} init --segment-size 1") == ""
    expect output("{index} put a", "old form") == ""
    expect output("{index} apply", put_line("b", "form b") + put_line("c", "form c")) == ""
    expect output("{index} remove a") == "" and output("{index} merge") == ""
    expect output("{index} init") == ""
    expect output("site/i search form") == "b\t1\tform b\nc\t1\tform c\n"
    for command in ["search form", "get b", "explain form", "status"] {
      expect output("{index} {command}") == output("site/i {command}")
    }
  })
}

test "an index is the same by any path, and a change to one that isn't there fails" with scenarios {
  with_index(scene: () => {
    expect output("site/live init") == ""
    puts = [
      put_line("a", "bump the version\n"),
      put_line("b", "version 1\nversion 2\nfine\nversion 3\n"),
      put_line("kept", List.filled_by(300, i => "{i + 1}\n").join("")),
      put_line("pw", "version secret\n"),
    ]

    expect output("./site/live/ apply", puts.join("")) == ""
    expect output("site/../site/live remove pw") == ""
    expect output("site/live/. merge") == ""
    expect output("site/live search --max-lines 3 version") == "a\t1\tbump the version\n"
    expect output("site/live search --max-lines 2 --after a version")
      == "b\t1\tversion 1\nb\t2\tversion 2\nb\t4\tversion 3\n"
    expect run_command("site/live get pw")
      == CommandResult { exit_code: 1, stderr: "revgrep: there's no document pw\n" }
    expect run_command("site/moved put late", input: "x")
      == failure("there's no index in site/moved")
  })
}

fn no_longer_at(index: Str) -> CommandResult {
  failure("the index is no longer at {index}: it was moved, replaced or deleted during this change")
}

fn start_waiting(command: Str) -> HostProcess {
  process = start_command(command)
  expect process.wait_for_exit(1s) is none
  process
}

fn finish(process: HostProcess, input: Str) -> CommandResult {
  process.type_text(input)
  process.close_input()
  exit_code = process.wait_for_exit(1m) else panic("it didn't end")
  CommandResult { exit_code, stdout: process.stdout(), stderr: process.stderr() }
}

test "a change doesn't undo those that were made to an index that has taken its place"
    with scenarios {
  with_index(scene: () => {
    store("pw", "secret")
    late = start_waiting("i apply")
    copy_folder("i", "new")
    rename("i", "old")
    rename("new", "i")
    store("kept", "text ".repeat(1000))
    expect output("i remove pw") == ""

    ran = finish(late, put_line("late", "x"))
    expect found_ids("''") == "kept" and output("old search -l ''") == "pw\n"
    expect ran == no_longer_at("i")
  })
}

fn state_of(index: Str) -> Text { output("{index} search form") + output("{index} status") }

// What becomes of the index at a place when another takes its place.
type Replacement = moved_away | link_switched | deleted

// Puts a copy of `ours` at `place`, and one of `theirs` beside it.
fn set_up(place: Str, how: Replacement) {
  copy_folder("theirs", "{place}.new")
  if how is not :link_switched { return copy_folder("ours", place) }

  copy_folder("ours", "{place}.old")
  for (target, link) in [("{place}.old", "{place}"), ("{place}.new", "{place}.link")] {
    make_link(target, link)
  }
}

fn replace_index(place: Str, how: Replacement) {
  match how {
    :link_switched => return rename("{place}.link", place)
    :moved_away => rename(place, "{place}.old")
    :deleted => main_host().run_function(() => io.remove_tree("./{place}"))
  }

  rename("{place}.new", place)
}

test "wherever its index is replaced, a change is kept or says that it wasn't, and harms neither"
    with scenarios {
  set_time_limit(120s)
  (command, how) = (each("put a edit", "remove b", "apply batch", "merge"), each(Replacement.all))
  with_two_indexes(() => {
    for index in ["ours", "theirs"] {
      copy_folder(index, "{index}.changed")
      expect output("{index}.changed {command}") == ""
    }

    (before, after) = (state_of("ours"), state_of("ours.changed"))
    for operation in 1..Int.max_value() {
      place = "at{operation}"
      set_up(place, how)
      (ran, paused) = sim.pause_at_file_operation(
        operation,
        1m,
        () => run_command("{place} {command}"),
        _ => {
          was_finished = state_of(place) == after and names_in(place) == names_in("ours.changed")
          replace_index(place, how)
          was_finished
        },
      )

      was_finished = paused else break
      if files_in(place) == files_in("theirs") {
        expect ran == no_longer_at(place) or (ran == CommandResult {} and was_finished)
      } else {
        // It hadn't begun, and took its turn on the new index.
        expect ran == CommandResult {} and state_of(place) == state_of("theirs.changed")
      }

      if how is not :deleted { expect [before[..], after].has(state_of("{place}.old")) }
    }
  })
}

test "wherever its index is replaced, a command that reads answers from one of the two"
    with scenarios {
  (command, how) = (each("search form", "get b", "explain ours", "status"), each(Replacement.all))
  with_two_indexes(() => {
    answers = ["ours", "theirs"].map(index => run_command("{index} {command}"))
    for operation in 1..Int.max_value() {
      place = "at{operation}"
      set_up(place, how)
      (ran, paused) = sim.pause_at_file_operation(
        operation,
        1m,
        () => run_command("{place} {command}"),
        _ => replace_index(place, how),
      )

      expect answers.has(ran)
      if paused is none { break }
    }
  })
}

test "a change notices a restore into its own folder" with scenarios {
  with_two_indexes(() => {
    late = start_waiting("ours apply")
    copy_folder("theirs", "ours")
    expect finish(late, put_line("z", each("form", "a long form ".repeat(9)[..])))
      == no_longer_at("ours")
    expect files_in("ours") == files_in("theirs")
  })
}

test "the changes that were waiting for a deleted index leave the next one alone" with scenarios {
  with_two_indexes(() => {
    (late, waiting) = (start_waiting("ours apply"), start_waiting("ours remove b"))
    main_host().run_function(() => io.remove_tree("ours"))
    expect output("ours init") == ""
    files = files_in("ours")
    expect finish(late, put_line("z", "form")) == no_longer_at("ours")
    expect finish(waiting, "") == no_longer_at("ours") and files_in("ours") == files
  })
}

test "wherever its folder is replaced, init leaves the new index alone" with scenarios {
  with_two_indexes(() => {
    for operation in 1..Int.max_value() {
      place = "at{operation}"
      copy_folder("theirs", "{place}.new")
      write_file("{place}/notes", "not an index yet")
      (ran, paused) = sim.pause_at_file_operation(
        operation,
        1m,
        () => run_command("{place} init"),
        _ => replace_index(place, :moved_away),
      )

      if paused is none { break }
      expect ran == CommandResult {} or ran == no_longer_at(place)
      expect files_in(place) == files_in("theirs")
    }
  })
}

test "the manifest or a segment may be a link to another place in the folder" with scenarios {
  (name, target) = each(
    ("1.segment", "store/file"),
    ("1.segment", "./alias/../store//again"),
    ("1.segment", "/here/ours/alias/file"),
    ("manifest", "./alias/again"),
    ("manifest", "/here/ours/store/file"),
    ("manifest", "../ours/store/file"),
    ("manifest", "/here/current/store/file"),
  )

  index = each("ours", "current")
  with_two_indexes(() => {
    main_host().run_function(() => io.make_folders("ours/store"))
    rename("ours/{name}", "ours/store/file")
    for (to, at) in [("ours", "current"), ("store", "ours/alias"), ("file", "ours/store/again")] {
      make_link(to, at)
    }

    make_link(target, "ours/{name}")
    expect output("{index} put b edit") == ""
    expect output("{index} search form") == "a\t1\tform a of ours\nb\t1\tthe second form\n"
    expect main_host().run_function(() => file_details.link_target("ours/{name}")) == target.bytes
  })
}

test "a link in the folder can't lead out of it, or around in a loop" with scenarios {
  (target, problem) = each(
    ("../theirs/manifest", "access is denied"),
    ("/here/theirs/manifest", "access is denied"),
    ("manifest", "the path or the operation is invalid"),
  )

  with_two_indexes(() => {
    rename("ours/manifest", "ours/aside")
    make_link(target, "ours/manifest")
    for command in ["status", "remove a"] {
      ran = run_command("ours {command}")
      expect ran.exit_code == 2 and ran.stderr.ends_with("\"ours/manifest\": {problem}\n")
    }
  })
}

test "an index can be searched by someone who may not list its folder" with scenarios {
  with_two_indexes(() => {
    set_mode("ours", 0o111)
    expect output("ours search 'm b'") == "b\t1\tform b of ours\n"
  })
}

test "a merge keeps private text private" with scenarios {
  with_index(scene: () => {
    for id in ["a", "b"] { store(id, "secret ".repeat(200)) }
    for name in names_in("i") { set_mode("i/{name}", 0o600) }
    expect output("i merge") == ""
    expect names_in("i") == ["3.segment", "manifest"] and mode_of("i/3.segment") == 0o600
  })
}

test "whatever the change and the umask, no new file is ever more open than the manifest"
    with scenarios {
  set_time_limit(120s)
  command = each("put a edit", "apply batch", "merge")
  (mode, umask) = each((0o600, 0o022), (0o640, 0o000), (0o664, 0o077))
  with_two_indexes(() => {
    old_names = names_in("ours")
    main_host().edit_disk(disk => { disk.default_umask = umask })
    for operation in 1..Int.max_value() {
      place = "at{operation}"
      copy_folder("ours", place)
      for name in old_names {
        set_mode("{place}/{name}", if name == "manifest" { mode } else { 0o644 })
      }

      (ran, paused) = sim.pause_at_file_operation(
        operation,
        1m,
        () => run_command("{place} {command}"),
        _ => for name in names_in(place).filter(name => not old_names.has(name)) {
          expect mode_of("{place}/{name}") is some(found) and found & ~mode == 0
        },
      )

      expect ran == CommandResult {} and names_in(place) != old_names
      for name in names_in(place) {
        is_old_segment = name != "manifest" and old_names.has(name)
        expect mode_of("{place}/{name}") == if is_old_segment { 0o644 } else { mode }
      }

      if paused is none { break }
    }
  })
}

test "wherever a private manifest is deleted, a change leaves no text for others to read"
    with scenarios {
  with_index(scene: () => {
    write_file("edit", "secret".repeat(each(1, 200)))
    for operation in 1..Int.max_value() {
      place = "at{operation}"
      expect output("{place} init") == "" and mode_of("{place}/manifest") == 0o644
      set_mode("{place}/manifest", 0o600)
      (_, paused) = sim.pause_at_file_operation(
        operation,
        1m,
        () => run_command("{place} put a edit"),
        _ => scenarios.remove_file("{place}/manifest"),
      )

      for name in names_in(place) { expect mode_of("{place}/{name}") == 0o600 }
      if paused is none { break }
    }
  })
}
