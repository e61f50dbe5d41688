// Files that have been changed, or that belong to another index.
import server/scenarios { CommandResult, read_file_bytes, run_command, write_file }
import /src/main { failure, output, put_line, store, with_index }
import ./disk { copy_file }

// Expects every command that reads a's segment to refuse it.
pub fn expect_refused(name: Str) {
  for command in ["search form", "get a", "get b", "explain form", "status", "remove a"] {
    expect run_command("i {command}") == failure("i/{name} is damaged")
  }
}

test "a damaged segment gives an error or the right answer" with scenarios {
  with_index(scene: () => {
    store("a", List.filled_by(2000, i => "line {i}\n").join(""))
    right = run_command("i search 'e 777'")
    expect right == CommandResult { stdout: "a\t778\tline 777\n" }

    saved = read_file_bytes("i/1.segment") else panic("the segment is missing")
    var errors = 0
    for at in 0..saved.size by 1999 {
      var damaged = copy saved
      damaged[at] ^= 0x10
      write_file("i/1.segment", damaged)
      ran = run_command("i search 'e 777'")
      expect ran == right or ran == failure("i/1.segment is damaged")
      errors += Int(ran != right)
    }

    expect errors > 0
  })
}

test "damage never makes a read wrong, and no change builds on it" with scenarios {
  set_time_limit(120s)
  change = each("i put b edit", "i remove b", "i merge")
  reads: List<Text> = ["i search form", "i search m", "i search ''", "i get a", "i get b"]
  with_index("--segment-size 1000", () => {
    expect output("i apply", ["a", "b", "c"].map(id => put_line(id, "form {id}")).join("")) == ""
    expect output("i remove c") == ""
    write_file("edit", "new form")
    saved = read_file_bytes("i/1.segment") else panic("the segment is missing")
    copy_file("i/manifest", "manifest")
    before = reads.map(command => run_command(command))
    expect output(change) == ""
    after = reads.map(command => run_command(command))

    refusal = failure("i/1.segment is damaged")
    var refused_changes = 0
    for at in 0..saved.size by 3 {
      var damaged = copy saved
      damaged[at] ^= 1
      write_file("i/1.segment", damaged)
      copy_file("manifest", "i/manifest")
      changed = run_command(change)
      expect changed == CommandResult {} or changed == refusal
      refused_changes += Int(changed == refusal)
      for i, command in reads {
        ran = run_command(command)
        expect ran == refusal or ran == if changed == refusal { before[i] } else { after[i] }
      }
    }

    expect refused_changes > 0
  })
}

test "a segment from another index is damage, even if the index is a copy" with scenarios {
  with_index(scene: () => {
    expect output("j init") == ""
    if each(true, false) { copy_file("i/manifest", "j/manifest") }
    store("a", "our form".repeat(250))
    expect output("j put b", "its form".repeat(250)) == ""
    copy_file("j/1.segment", "i/1.segment")
    expect_refused("1.segment")
  })
}

test "a segment whose end is from another index gives an error or the right answer" with scenarios {
  with_index(scene: () => {
    expect output("j init") == ""
    store("a", "our form".repeat(100))
    expect output("j put a", "fur room".repeat(100)) == ""
    [some(ours), some(theirs)] = [read_file_bytes("i/1.segment"), read_file_bytes("j/1.segment")]
      else panic("a segment is missing")
    expect ours.size == theirs.size

    right = run_command("i search our")
    for at in 0..ours.size by 13 {
      write_file("i/1.segment", ours[..at] + theirs[at..])
      ran = run_command("i search our")
      expect ran == right or ran == failure("i/1.segment is damaged")
    }
  })
}

test "a change removes no segment on the word of a manifest that doesn't fit the folder"
    with scenarios {
  change = each("i put c edit", "i remove a", "i apply", "i merge")
  (wrong, refusal) = each(
    ("before_merge", `"i/2.segment": no such file or folder`),
    ("j/manifest", "i/1.segment is damaged"),
  )

  with_index("--segment-size 1000", () => {
    write_file("edit", "new form")
    expect output("j init --segment-size 1000") == "" and output("j put z edit") == ""
    store("full", "x".repeat(1000))
    store("a", "form a")
    copy_file("i/manifest", "before_merge")
    store("b", "form b")
    expect output("i merge") == ""
    copy_file("i/manifest", "right")

    copy_file(wrong, "i/manifest")
    changed = run_command(change)
    copy_file("right", "i/manifest")
    expect output("i search form") == "a\t1\tform a\nb\t1\tform b\n"
    expect changed == failure(refusal)
  })
}
