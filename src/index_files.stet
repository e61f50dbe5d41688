// What it takes to read an index: a way to open its files. That's nearly always an `IndexFolder`.
import io

pub trait IndexFiles {
  folder_path(self) -> Path
  open(self, name: Str) -> io.File fails io.Error
}

pub data NoIndex { folder: Text }

pub NoIndex is Shown {
  fn text(self) -> LogLine { "there's no index in {@folder}" }
}

pub const manifest_name = "manifest"

pub fn IndexFiles.folder_name(self) -> Text { "{@folder_path()}" }

// The manifest's name is written out, since only then may a link at it go out of the folder and
// come back.
pub fn IndexFiles.path_of(self, name: Str) -> Path {
  folder = @folder_path()
  if name == manifest_name { "{folder}/manifest" } else { "{folder}/{name}" }
}

// Returns none if there's no manifest.
pub fn IndexFiles.open_manifest(self) -> io.File? {
  @open(manifest_name) catch io.Error { reason: :missing, .. } { none }
}

// A folder can't be opened by someone who may open its files but not list them. Each file is then
// found by its path, so nothing keeps such a reader to one index.
pub data UnlistableFolder { path: Path }

pub UnlistableFolder is IndexFiles {
  fn folder_path(self) -> Path { @path }

  fn open(self, name: Str) -> io.File { io.open(@path_of(name)) }
}
