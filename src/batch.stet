// A batch is many puts and removals, with a line of JSON for each.
import io
import json { Json }
import system
import ./documents { Id }
import ./writer { Change }

type Operation = put(Put) | remove(Removal)
data Put { id: Id, text: Text }
data Removal { id: Id }
Operation is Json { tag = :member("op") }

pub data BadLine { number: Int, problem: Text }

pub BadLine is Shown {
  fn text(self) -> LogLine { "line {@number}: {system.unquoted_line(@problem)}" }
}

// Reads a line at a time, so a batch can be larger than memory.
pub fn add_to(edit change: Change, take input: io.Reader) {
  var number = 0
  input.each_line(line => {
    number += 1
    if line.trim().is_empty() { return }

    operation = json.decode<Operation>(line) catch e { fail BadLine { number, problem: "{e}" } }
    match operation {
      :put(put) => change.put(put.id, put.text)
      :remove(removal) => change.remove(removal.id)
    }
  })
}
