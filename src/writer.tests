import system { FakeDisk }
import ./snapshot

with Fs, Disk, FileInfo, FileControl = FakeDisk.new()

fn put(id: Id, text: Str) {
  change("index", (edit draft) => draft.put(id, copy text.bytes))
}

fn get(id: Id) -> Text? {
  var index = snapshot.open("index")
  index.get(id).map(text => text.utf8_lossy())
}

fn masks() -> List<List<Size>> {
  manifest.load("index").listings.map(listing => listing.masked.list())
}

test "an edit or a removal masks the old form, and leaves its segment as it was" {
  create("index", 1000)
  put("a", "old")
  sealed = io.read("index/1.segment")
  put("a", "new")
  expect get("a") == "new" and masks() == [[0], []]

  change("index", (edit draft) => draft.remove("a"))
  expect get("a") is none and masks() == [[0], [0]]
  expect io.read("index/1.segment") == sealed
}

test "the last word on an id counts, even in a change that fills several segments" {
  create("index", each(1, 40, 1000))
  change("index", (edit draft) => {
    for id in ["b", "a", "c"] { draft.put(id, copy "first".bytes) }
    draft.remove("b")
    draft.put("a", copy "second".bytes)
  })

  expect (get("a"), get("b"), get("c")) == ("second", none, "first")
}

data Abandoned {}

test "a change that fails leaves the index as it was" {
  create("index", 1)
  put("a", "old")
  expect change("index", (edit draft) => {
    draft.put("a", copy "new".bytes)
    fail Abandoned {}
  }) fails Abandoned {}

  expect get("a") == "old"
}

test "creating an index never loses one" {
  expect put("a", "text") fails manifest.NoIndex { .. }
  create("index", 1000)
  put("a", "text")
  create("index", 1000)
  expect get("a") == "text"

  io.remove("index/manifest")
  expect create("index", 1000) fails ManifestLost { .. }
}
