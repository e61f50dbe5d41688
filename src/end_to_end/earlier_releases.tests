// Indexes that the first and the second release wrote.
import server/scenarios { run_command, write_file }
import /src/main { failure, found_ids, output, store, with_index }
import /src/piles { Pile }
import /src/sealed_file { Identity }
import /src/sealing
import ./damage { expect_refused }

// The first release wrote these files. It imported "comment N\non line 7N" as cNNN for N below 200,
// with every fiftieth one empty, and then edited c007 and removed c077.
const first_release = embed "../samples/first_release/"

// The second release wrote these, with no stamps. It imported the same comments, made the same edit
// and removal, and then put "filler " 100 times as long.
const second_release = embed "../samples/second_release/"

test "an index that the first release wrote can be read, changed and merged" with scenarios {
  with_index(scene: () => {
    for (name, contents) in first_release { write_file("i/{name}", contents) }
    expect output("i status") == "segment 1: 198 live, 2 masked\nsegment 2: 1 live, 0 masked\n"
    expect output("i search 'ne 49'") == "c070\t2\ton line 490\nc071\t2\ton line 497\n"
    expect output("i search ed") == "c007\t1\tan edited comment\n"
    expect output("i get c050") == "" and run_command("i get c077").exit_code == 1

    store("c070", "now on line 49")
    expect output("i remove c007") == ""
    all_lines = output("i search ''")
    for _ in 0..2 {
      expect output("i search 'ne 49'") == "c070\t1\tnow on line 49\nc071\t2\ton line 497\n"
      expect output("i search -l ''").lines().size == 198
      expect output("i search ''") == all_lines
      expect output("i merge") == ""
    }

    expect output("i status") == "segment 4: 198 live, 0 masked\n"
  })
}

test "an index that the second release wrote can be read and changed" with scenarios {
  with_index(scene: () => {
    for (name, contents) in second_release { write_file("i/{name}", contents) }
    expect output("i search 'ne 49'") == "c070\t2\ton line 490\nc071\t2\ton line 497\n"
    expect output("i search ed") == "c007\t1\tan edited comment\n"
    expect output("i get long") == "filler ".repeat(100)
      and run_command("i get c077").exit_code == 1

    store("c070", "now on line 49")
    for _ in 0..2 {
      expect output("i search 'ne 49'") == "c070\t1\tnow on line 49\nc071\t2\ton line 497\n"
      expect output("i search -l ''").lines().size == 200
      expect output("i merge") == ""
    }
  })
}

test "an earlier release's index takes every option" with scenarios {
  with_index(scene: () => {
    for (name, contents) in each(first_release, second_release) { write_file("i/{name}", contents) }
    expect output("i search -i --in c07 --in c00 --after c006 --limit 2 'NE 49'")
      == "c070\t2\ton line 490\nc071\t2\ton line 497\n"
    expect found_ids("-i --in c00 --in c07 --after c005 --limit 5 C") == "c006 c007 c008 c009 c070"
    expect found_ids("--in c07 --after c075 ''") == "c076 c078 c079"
    expect output("i explain --in c05 --in c07 ''").starts_with("segment 1: scan; 19 documents to")
    expect output("i explain -i --in c07 COM")
      .starts_with("segment 1: \"COM\" at 0 (196); 9 documents to check\n")
  })
}

test "an earlier release's segment can't stand in for a stamped one" with scenarios {
  (_, contents) = each(first_release[0], second_release[0])
  with_index(scene: () => {
    store("a", "our form".repeat(250))
    write_file("i/1.segment", contents)
    expect_refused("1.segment")
  })
}

test "an earlier release's index refuses an unstamped segment of other documents" with scenarios {
  var theirs = Pile {}
  for i in 0..each(1, 200) { theirs.add("c{i.zero_pad(3)}", "their form") }

  with_index(scene: () => {
    for (name, contents) in each(first_release, second_release) { write_file("i/{name}", contents) }

    write_file("i/1.segment", sealing.in_memory(Identity { number: 1 }, theirs, theirs.items))
    expect_refused("1.segment")
    expect run_command("i merge") == failure("i/1.segment is damaged")
  })
}
