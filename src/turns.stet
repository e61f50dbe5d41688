// A change's turn at an index. Someone who restores a backup takes no turn, and may put another
// index in its place at any moment. The open folder keeps the change away from that one, and the
// checks here make it fail, so that it's sent again.
//
// Each `require_` call keeps a rule. A `blame_` call keeps none: it's made once a change has failed
// anyway, and only chooses the message.
import io
import ./index_files { IndexFiles, NoIndex }
import ./index_folder { IndexFolder }

pub data Replaced { folder: Text }

pub Replaced is Shown {
  fn text(self) -> LogLine {
    "the index is no longer at {@folder}: it was moved, replaced or deleted during this change"
  }
}

fn replaced(folder: IndexFolder) -> Replaced { Replaced { folder: folder.folder_name() } }

// Waits for a turn, and does the work in it.
pub fn in_turn<E>(path: Path, work: fn(IndexFolder) fails E) {
  folder = index_folder.open_to_change(path)
  work(folder) catch e {
    blame_replacement(folder)
    fail e
  }

  require_in_place(folder)  // Success means that the work is in the index at this path.
}

fn require_in_place(folder: IndexFolder) {
  claim if succeeds { last IndexFolder.is_in_place returned true }

  if not folder.is_in_place() { fail replaced(folder) }
}

fn blame_replacement(folder: IndexFolder) {
  if not folder.is_in_place() { fail replaced(folder) }
}

// The manifest that a change builds on, which a restore into the folder itself would replace or
// write over. The file is kept open so that it keeps its inode.
pub type Base { folder: read IndexFolder, file: io.File, stat: io.Stat }

// A change whose index was replaced while it waited stops here, before it waits for any input.
pub fn require_base(folder: IndexFolder) -> Base {
  require_in_place(folder)
  file = folder.open_manifest() else fail NoIndex { folder: folder.folder_name() }
  stat = file.stat()
  Base { folder, file, stat }
}

// This comes just before a save, which mustn't undo a restore or change an index that has left.
pub fn Base.require_current(self) {
  require_in_place(@folder)
  if not @is_untouched() { fail replaced(@folder) }
}

pub fn Base.blame_restore(self) {
  if not @is_untouched() { fail replaced(@folder) }
}

fn Base.is_untouched(self) -> Bool { @folder.open_manifest() is some(now) and now.stat() == @stat }
