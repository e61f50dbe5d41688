// No change writes text where the permissions are more open than the manifest's.
import server/scenarios { CommandResult, main_host, write_file }
import /src/main { output, store, with_index }
import ./disk { at_each_file_operation, copy_folder, mode_of, names_in, set_mode, with_two_indexes }

test "a merge keeps private text private" with scenarios {
  with_index(scene: () => {
    for id in ["a", "b"] { store(id, "secret ".repeat(200)) }
    for name in names_in("i") { set_mode("i/{name}", 0o600) }
    expect output("i merge") == ""
    expect names_in("i") == ["3.segment", "manifest"] and mode_of("i/3.segment") == 0o600
  })
}

test "whatever the change and the umask, no new file is ever more open than the manifest"
    with scenarios {
  set_time_limit(120s)
  command = each("put a edit", "apply batch", "merge")
  (mode, umask) = each((0o600, 0o022), (0o640, 0o000), (0o664, 0o077))
  with_two_indexes(() => {
    old_names = names_in("ours")
    main_host().edit_disk(disk => { disk.default_umask = umask })
    at_each_file_operation(
      command,
      set_up: place => {
        copy_folder("ours", place)
        for name in old_names {
          set_mode("{place}/{name}", if name == "manifest" { mode } else { 0o644 })
        }
      },
      meanwhile: place => for name in names_in(place).filter(name => not old_names.has(name)) {
        expect mode_of("{place}/{name}") is some(found) and found & ~mode == 0
      },
      check: (place, ran, _) => {
        expect ran == CommandResult {} and names_in(place) != old_names
        for name in names_in(place) {
          is_old_segment = name != "manifest" and old_names.has(name)
          expect mode_of("{place}/{name}") == if is_old_segment { 0o644 } else { mode }
        }
      },
    )
  })
}

test "wherever a private manifest is deleted, a change leaves no text for others to read"
    with scenarios {
  with_index(scene: () => {
    write_file("edit", "secret".repeat(each(1, 200)))
    at_each_file_operation(
      "put a edit",
      set_up: place => {
        expect output("{place} init") == "" and mode_of("{place}/manifest") == 0o644
        set_mode("{place}/manifest", 0o600)
      },
      meanwhile: place => scenarios.remove_file("{place}/manifest"),
      check: (place, _, _) => for name in names_in(place) {
        expect mode_of("{place}/{name}") == 0o600
      },
    )
  })
}
