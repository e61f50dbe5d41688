// Kills, power cuts, failing disks and commands that run at the same time. The first tests check
// that each index here brings on the work that it was made for.
import tasks
import server/scenarios { check_all_or_nothing, check_concurrent, read_file_bytes, write_file }
import /src/main { output, put_line, remove_line, store, with_index }
import /src/sweep

// An index with a masked document, where one more small segment brings on a merge. The batch in it
// fills more than one segment.
fn with_busy_index(scene: fn()) {
  with_index("--segment-size 100", () => {
    for id in ["a", "b", "c", "d", "e", "f", "g", "h"] {
      store(id, "the first form of {id}")
      if id == "c" { expect output("i remove c") == "" }
    }

    write_file("edit", "the second form")
    write_file(
      "batch",
      put_line("a", "a long form ".repeat(9)) + remove_line("b") + put_line("z", "form"),
    )
    scene()
  })
}

const changes: List<Text> = [
  "i put new edit", "i put a edit", "i remove a d", "i apply batch", "i merge",
]

// Seven short comments are in the manifest, and an eighth merges them into a file.
fn with_short_comments(scene: fn()) {
  with_index(scene: () => {
    for i in 0..7 { store("c{i}", "form {i}{".".repeat(90)}") }
    write_file("edit", "new form{".".repeat(90)}")
    scene()
  })
}

// Eight of these are enough for a merge to stream its documents, and four fill a window. Their bulk
// is in the id, since text would take far longer to index in each of the many runs.
fn bulky_id(i: Int) -> Text { "{i}" + ".".repeat(sweep.parallel_cost / 7) }

// Two segments whose ids interleave, each with a masked document. Merging them streams two more,
// and the first of those has two groups. So does the batch, which has to be spilled.
fn with_bulky_index(scene: fn()) {
  with_index("--segment-size {5 * bulky_id(0).size}", () => {
    for first in 0..2 {
      puts = List.filled_by(4, i => put_line(bulky_id(2 * i + first), "first form {i}"))
      expect output("i apply", puts.join("") + put_line("gone{first}", "old form")) == ""
    }

    expect output("i remove gone0 gone1") == ""
    edits = List.filled_by(8, i => put_line(bulky_id(8 - i), "second form {i}"))
    write_file("batch", edits.join(""))
    write_file("edit", "a new form")
    scene()
  })
}

const streamed_changes: List<Text> = ["i merge", "i apply batch"]

test "the busy index merges on the next put" with scenarios {
  with_busy_index(() => {
    expect output("i status").lines().size == 8
    expect output("i put new edit") == ""
    expect output("i status").lines().size == 4
  })
}

test "short comments need no files of their own until they're merged" with scenarios {
  with_short_comments(() => {
    expect output("i status").lines().size == 7 and read_file_bytes("i/7.segment") is none
    expect output("i put new edit") == ""
    expect output("i status") == "segment 9: 8 live, 0 masked\n"
    expect read_file_bytes("i/9.segment") is not none
  })
}

test "the bulky index is streamed into two segments" with scenarios {
  with_bulky_index(() => {
    expect output(streamed_changes[each(0..2)]) == ""
    expect output("i status")
      .ends_with("segment 3: 5 live, 0 masked\nsegment 4: 3 live, 0 masked\n")
  })
}

test "whatever fails, a change is made whole or not at all" with scenarios {
  command = changes[each(0..changes.size)]
  with_busy_index(() => check_all_or_nothing(command, reads: ["i search form", "i get a"]))
}

test "whatever fails, a short comment is saved whole or not at all" with scenarios {
  command = each("i put c0 edit", "i put new edit")
  with_short_comments(() => check_all_or_nothing(command, reads: ["i search form"]))
}

test "whatever fails, init can be run again" with scenarios {
  with_index(scene: () => check_all_or_nothing("new init", reads: ["new status"]))
}

test "whatever fails, a streamed change is made whole or not at all" with scenarios {
  set_time_limit(300s)
  command = streamed_changes[each(0..2)]
  with_bulky_index(() => check_all_or_nothing(command, reads: ["i search form", "i status"]))
}

test "two changes at once act as if one ran after the other" with scenarios {
  set_time_limit(120s)
  (first, second) = (changes[each(0..changes.size)], changes[each(0..changes.size)])
  with_busy_index(() => check_concurrent(first, second, reads: ["i search form"]))
}

test "a search during a change sees all of it or none" with scenarios {
  (command, search_first) = (changes[each(0..changes.size)], each(true, false))
  (first, second) = if search_first {
    ("i search form", command[..])
  } else {
    (command[..], "i search form")
  }

  with_busy_index(() => check_concurrent(first, second, reads: ["i search form"]))
}

test "a streamed change and another command act as if one ran after the other" with scenarios {
  set_time_limit(300s)
  (first, second) = each(
    ("i merge", "i put new edit"),
    ("i merge", "i search form"),
    ("i search form", "i merge"),
    ("i apply batch", "i search form"),
  )

  with_bulky_index(() => check_concurrent(first, second, reads: ["i search form"]))
}

test "among several editors and a merge, a reader sees exactly one form" with scenarios {
  with_index(scene: () => {
    store("a", "form 0")
    simulate(only: [], () => tasks.map_index(5, i => match i {
      0 | 1 => store("a", "form {i + 1}")
      2 => expect output("i merge") == ""
      else => for _ in 0..3 { expect output("i search form").lines().size == 1 }
    }))

    expect output("i search form") is "a\t1\tform 1\n" | "a\t1\tform 2\n"
  })
}
