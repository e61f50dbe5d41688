// The ways that an index's folder and files may be reached.
import file_details
import io
import server/scenarios { main_host, run_command }
import /src/main { failure, output, put_line, with_index }
import ./disk { make_link, rename, set_mode, with_two_indexes }

test "every command takes any spelling of the index's folder" with scenarios {
  index = each("site/i/.", "site/i/", "./site/i/./", "site/./i/./.", "site//i//.")
  with_index(scene: () => {
    expect output("{index} init --segment-size 1") == ""
    expect output("{index} put a", "old form") == ""
    expect output("{index} apply", put_line("b", "form b") + put_line("c", "form c")) == ""
    expect output("{index} remove a") == "" and output("{index} merge") == ""
    expect output("{index} init") == ""
    expect output("site/i search form") == "b\t1\tform b\nc\t1\tform c\n"
    for command in ["search form", "get b", "explain form", "status"] {
      expect output("{index} {command}") == output("site/i {command}")
    }
  })
}

test "an index is the same by any path" with scenarios {
  with_index(scene: () => {
    expect output("site/live init") == ""
    expect output("./site/live/ apply", put_line("a", "form a") + put_line("b", "form b")) == ""
    expect output("site/../site/live remove b") == ""
    expect output("site/live/. merge") == ""
    expect output("site/live search form") == "a\t1\tform a\n"
    expect output("site/live status") == "segment 2: 1 live, 0 masked\n"
  })
}

test "a change to an index that isn't there fails" with scenarios {
  with_index(scene: () => {
    expect output("site/live init") == ""
    expect run_command("site/moved put late", input: "x")
      == failure("there's no index in site/moved")
  })
}

test "the manifest or a segment may be a link to another place in the folder" with scenarios {
  (name, target) = each(
    ("1.segment", "store/file"),
    ("1.segment", "./alias/../store//again"),
    ("1.segment", "/here/ours/alias/file"),
    ("manifest", "./alias/again"),
    ("manifest", "/here/ours/store/file"),
    ("manifest", "../ours/store/file"),
    ("manifest", "/here/current/store/file"),
  )

  index = each("ours", "current")
  with_two_indexes(() => {
    main_host().run_function(() => io.make_folders("ours/store"))
    rename("ours/{name}", "ours/store/file")
    for (to, at) in [("ours", "current"), ("store", "ours/alias"), ("file", "ours/store/again")] {
      make_link(to, at)
    }

    make_link(target, "ours/{name}")
    expect output("{index} put b edit") == ""
    expect output("{index} search form") == "a\t1\tform a of ours\nb\t1\tthe second form\n"
    expect main_host().run_function(() => file_details.link_target("ours/{name}")) == target.bytes
  })
}

test "a link in the folder can't lead out of it, or around in a loop" with scenarios {
  (target, problem) = each(
    ("../theirs/manifest", "access is denied"),
    ("/here/theirs/manifest", "access is denied"),
    ("manifest", "the path or the operation is invalid"),
  )

  with_two_indexes(() => {
    rename("ours/manifest", "ours/aside")
    make_link(target, "ours/manifest")
    for command in ["status", "remove a"] {
      ran = run_command("ours {command}")
      expect ran.exit_code == 2 and ran.stderr.ends_with("\"ours/manifest\": {problem}\n")
    }
  })
}

test "an index can be searched by someone who may not list its folder" with scenarios {
  with_two_indexes(() => {
    set_mode("ours", 0o111)
    expect output("ours search 'm b'") == "b\t1\tform b of ours\n"
  })
}
