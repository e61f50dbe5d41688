// Faults and races in the streamed merge. src/end_to_end/faults.tests has some at its real size.
import io
import server/scenarios { check_all_or_nothing, check_concurrent, run_command }
import ./queries { Query }
import ./result_page { PageSize }
import ./results
import ./scopes { Scope }
import ./snapshot
import ./writer

// A program that streams even a few documents, so that a simulation can afford every fault.
fn streaming_main() -> u8 {
  [command] = Env.args() else return 2
  run_streaming(command) catch e { return io.report(2, "{e}") }
  0
}

fn run_streaming(command: Str) {
  if command == "search" {
    _ = results.print(
      snapshot.open("index"),
      Query { bytes: "form" },
      Scope.everything(),
      :lines,
      PageSize { documents: none, lines: none },
    )
    return
  }

  if command == "fill" { writer.create("index", 60) }
  writer.change("index", (edit draft) => {
    draft.streaming_cost = 0
    match command {
      "fill" => for id in ["e", "a", "c", "g", "b", "f"] { draft.put(id, "first form") }
      "remove" => for id in ["a", "g"] { draft.remove(id) }
      "edit" => for id in ["f", "d", "b", "h"] { draft.put(id, "second form") }
      else => draft.merge()
    }
  })
}

// Merging it streams two segments into two more, and so does the edit, from two spills.
fn with_streamed_index(scene: fn()) {
  scenarios.run(streaming_main, autostart: false, () => {
    for command in ["fill", "remove"] { expect run_command(command).exit_code == 0 }
    expect run_command("search").stdout.lines().size == 4
    scene()
  })
}

test "a streamed change is whole or absent after every fault" with scenarios {
  command = each("merge", "edit")
  with_streamed_index(() => check_all_or_nothing(command, reads: ["search"]))
}

test "a streamed change can be paused anywhere for another command" with scenarios {
  (first, second) =
    each(("merge", "edit"), ("edit", "merge"), ("merge", "search"), ("search", "merge"))
  with_streamed_index(() => check_concurrent(first, second, reads: ["search"]))
}
