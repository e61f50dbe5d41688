// The folder that holds an index. A command opens it once and reaches every file through that, so
// it keeps to one index even if another is put at the same path meanwhile.
import io
import unix { FileInfo }
import ./index_files { IndexFiles, NoIndex, manifest_name }
import ./links

pub type IndexFolder { path: Path, opened: io.Folder, turn: io.Lock? = none }

pub IndexFolder is IndexFiles {
  fn folder_path(self) -> Path { @path }

  fn open(self, name: Str) -> io.File { links.open(@opened, name, @path_of(name)) }
}

// Returns none if it may not be listed.
pub fn open_to_read(path: Path) -> IndexFolder? {
  opened = try_to_open(
    path,
    () => io.Folder.open_to_read(path),
  ) catch io.Error { reason: :denied, .. } {
    return none
  }

  IndexFolder { path, opened }
}

// Waits until no other change has the folder. This one's turn lasts until the result is dropped.
pub fn open_to_change(path: Path) -> IndexFolder {
  try_to_open(path, () => {
    opened = io.Folder.open_to_edit(path)
    turn = opened.lock()
    IndexFolder { path, opened, turn }
  })
}

// A link that's switched back and forth without a pause can spoil several hundred tries in a row. A
// path that the limits always deny, such as /proc/self, uses them all up in well under a second.
const max_tries = 10_000

// The limits in package.stet follow a link once to see what's allowed, and again to see what's
// asked for. So if it's switched in between, they deny what the system wouldn't.
fn try_to_open<T: Owned>(path: Path, open: fn() -> T fails io.Error) -> T {
  var tries = 0
  loop {
    tries += 1
    FileInfo.forget_causes()
    return open() catch e {
      if e.reason is :missing { fail NoIndex { folder: "{path}" } }
      is_from_limits = e.reason is :denied and FileInfo.take_cause(:denied) is none
      if is_from_limits and tries < max_tries { continue }
      fail e
    }
  }
}

// Says whether the path that it was opened by still leads to it.
pub fn IndexFolder.is_in_place(self) -> Bool {
  there = io.stat(@path) catch io.Error { reason: :denied, .. } { none }  // See `try_to_open`.
  (some(ours), some(theirs)) = (@opened.stat(), there) else return false
  ours.is_same_file(theirs)
}

pub fn IndexFolder.list_names(self) -> List<Text> { @opened.list_names() }

pub fn IndexFolder.size_of(self, name: Str) -> Int { @opened.stat(name)?.size else 0 }

pub fn IndexFolder.sync(self) { @opened.sync() }

// It's gone for good once the folder is synced.
pub fn IndexFolder.remove(self, name: Str) { @opened.remove(name, durable: false) }

// The mode of a file that would have the manifest's, if someone has just deleted that.
const private = 0o600

// The file has the manifest's permissions before anything is written to it, whatever the umask.
pub fn IndexFolder.create(self, name: Str) -> io.File {
  @opened.create_new(name, replacing: @manifest_place(), mode: private)
}

// Returns a private file that has the name only for a moment, and is gone once it's dropped.
pub fn IndexFolder.create_unnamed(self, name: Str) -> io.File {
  file = @opened.create_new(name, none, mode: 0o400)
  @remove(name)
  file
}

// The first manifest's permissions come from the umask, and each later one keeps them. This also
// removes what a save that was killed left behind.
pub fn IndexFolder.save_manifest(self, contents: [u8], is_first: Bool) {
  @opened.save(@manifest_place(), contents, mode: if is_first { none } else { private })
}

// Where the manifest is in the folder, which isn't at its name if that's a link.
fn IndexFolder.manifest_place(self) -> Text {
  links.follow(@opened, manifest_name, @path_of(manifest_name))
}
