// An open folder follows no links, so this follows those that end inside it. Each function takes a
// name in the folder, and that name's whole `path`.
import file_details
import io
import system
import unix { FileInfo }

pub fn open(folder: io.Folder, name: Str, path: Path) -> io.File {
  folder.open(name) catch io.Error { reason: :link, .. } {
    target = folder.open(follow(folder, name, path)) catch io.Error(e) {
      fail io.error(path, e.reason)
    }

    io.File.of(target.into_handle(), "{path}")
  }
}

// As on Linux, more than this are taken for a loop.
const max_links = 40

// Returns the place in the folder that a name leads to. Only a link that goes out of the folder,
// and may come back, has to be looked up by its path.
pub fn follow(folder: io.Folder, name: Str, path: Path) -> Text {
  var steps: List<Text> = [name], reached = List<Text>(), link_count = 0
  while steps.pop() is some(step) {
    if step is "" | "." { continue }
    if step == ".." {
      if reached.pop() is none { return place_of(folder, path) }
      continue
    }

    reached.push(step)
    place = reached.join("/")
    if folder.stat(place)?.kind != :link { continue }

    _ = reached.pop()
    link_count += 1
    if link_count > max_links { fail io.error(path, :invalid) }
    var target = system.decode_file_name(file_details.link_target_in(folder, place))
    if target.starts_with("/") {
      target = copy (target.strip_prefix(real_prefix(folder)) else return place_of(folder, path))
      reached.clear()
    }

    steps.append(target.split('/').map(part => copy part).reversed())
  }

  reached.join("/")
}

// Returns where in the folder a path ends, and refuses one that ends elsewhere.
fn place_of(folder: io.Folder, path: Path) -> Text {
  copy (io.real_path(path).strip_prefix(real_prefix(folder)) else fail io.error(path, :denied))
}

// Returns where the folder is now, with no links and with a slash at the end.
fn real_prefix(folder: io.Folder) -> Text {
  match FileInfo.real_path_of(folder.handle) {
    :ok(real) => "{real.trim_suffix("/")}/"
    :failed(reason) => fail folder.error("", reason)
  }
}
