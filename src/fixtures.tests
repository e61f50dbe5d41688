// What the tests of several modules share. The files go on the calling test's own disk.
import io
import ./first_layout { Document }
import ./index_folder { IndexFolder }
import ./piles { Pile }
import ./sealed_file { Identity }
import ./segment { Segment }

// A generated list that's short enough for a test that does much with each item.
pub type AtMost<count, T> = List<T> where it.size <= count

pub fn here() -> IndexFolder { index_folder.open_to_change(".") }

pub fn document(id: Str, text: [u8]) -> Document { Document { id, text } }

pub type LayoutName = first | latest

// Writes and opens a segment that has no stamp, in place of any that has its number. The documents
// have to be in the order of their ids.
pub fn segment_with(
  contents: [Document],
  layout: LayoutName = :latest,
  number: Size = 1,
) -> Segment {
  path: Path = "./{number}.segment"
  io.remove(path)
  match layout {
    :first => first_layout.seal(path, number, contents)
    :latest => {
      var pile = Pile {}
      for document in contents { pile.add(document.id, document.text) }
      _ = segment.seal(here(), Identity { number }, pile, pile.items)
    }
  }

  segment.open(here(), Identity { number })
}
