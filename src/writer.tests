import system { FakeDisk }
import ./snapshot

with Fs, Disk, FileInfo, FileControl = FakeDisk.new()

fn put(id: Id, text: Str) {
  change("index", (edit draft) => draft.put(id, copy text.bytes))
}

fn get(id: Id) -> Text? {
  index = snapshot.open("index")
  index.get(id).map(text => text.utf8_lossy())
}

fn saved() -> Manifest { manifest.load(index_folder.open_to_change("index")) }

fn masks() -> List<List<Size>> {
  saved().listings.map(listing => listing.masked.ordinals.list())
}

test "an edit or a removal masks the old form, and leaves its segment as it was" {
  create("index", 1000)
  put("a", "old")
  sealed = io.read("index/1.segment")
  put("a", "new")
  expect get("a") == "new" and masks() == [[0], []]

  change("index", (edit draft) => draft.remove("a"))
  expect get("a") is none and masks() == [[0], [0]]
  expect io.read("index/1.segment") == sealed
}

test "the last word on an id counts, even in a change that fills several segments" {
  create("index", each(1, 40, 1000))
  change("index", (edit draft) => {
    for id in ["b", "a", "c"] { draft.put(id, copy "first".bytes) }
    draft.remove("b")
    draft.put("a", copy "second".bytes)
  })

  expect (get("a"), get("b"), get("c")) == ("second", none, "first")
}

test "a large change's segments are in the order of their ids, however many spills it takes" {
  create("index", 60)
  count = each(10, 3 * max_spills + 9)
  change("index", (edit draft) => {
    for i in 0..count { draft.put((i * 7 % count).zero_pad(3), "first") }
    draft.put("001", "again")
    draft.remove("002")
  })

  index = snapshot.open("index")
  var ids = List<Text>()
  for part in index.parts {
    part.segment.each_document(part.segment.all_spans(1), stored => {
      if not part.listing.masked.ordinals.has(stored.ordinal) { ids.push(stored.id().utf8_lossy()) }
    })
  }

  expect ids.sorted() == List.filled_by(count, i => i.zero_pad(3)).filter(id => id != "002")
  expect ids.is_sorted() == (count == 10) and get("001") == "again"
  expect io.list_names("index").size == index.parts.size + 1
}

test "a spill's live size leaves out what the change has since replaced or removed" {
  create("index", 2 * (1 + 3 + 16))
  change("index", (edit draft) => {
    for id in ["a", "b", "c", "d", "a"] { draft.put(id, "old") }
    for id in ["c", "d", "e"] { draft.remove(id) }
    expect draft.spills.first_items(2).map(part => part.listing.live_size) == [20, 0]
  })
}

test "a merge of more than fits in a window keeps every document, and the segment size" {
  set_time_limit(120s)
  create("index", 800_000)
  texts = List.filled_by(24, i => "{i} ".repeat(if i == 5 { 300_000 } else { 12_000 }))
  change(
    "index",
    (edit draft) => for i, text in texts { draft.put((i * 5 % 24).zero_pad(2), text) },
  )
  change("index", (edit draft) => for id in ["00", "23"] { draft.remove(id) })
  merge()

  sizes = saved().listings.map(listing => listing.live_size)
  expect sizes.size == 2 and 800_000 <= sizes[0] < 840_000 and masks() == [[], []]
  for i, text in texts {
    id = (i * 5 % 24).zero_pad(2)
    expect get(id) == if id is "00" | "23" { none } else { text }
  }
}

data Abandoned {}

test "a change that fails leaves the index as it was" {
  create("index", 1)
  put("a", "old")
  expect change("index", (edit draft) => {
    draft.put("a", copy "new".bytes)
    fail Abandoned {}
  }) fails Abandoned {}

  expect get("a") == "old"
  expect io.list_names("index") == ["1.segment", "manifest"]
}

test "a change removes the files of one that was killed" {
  create("index", 1000)
  for name in ["1.segment", "7.segment", ".manifest.a1f6d4953bacabe4.saving~"] {
    io.save("index/{name}", "part of a file")
  }

  put("a", "text")
  expect io.list_names("index") == ["1.segment", "manifest"] and get("a") == "text"
}

fn merge() { change("index", (edit draft) => draft.merge()) }

test "a merge drops masked documents from the disk, and leaves other files alone" {
  create("index", 1000)
  io.save("index/notes.txt", "mine")
  put("full", "x".repeat(500))
  put("a", "secret")
  put("b", "kept")
  put("a", "edited")
  merge()
  expect io.list_names("index") == ["1.segment", "5.segment", "manifest", "notes.txt"]
  expect masks() == [[], []] and not io.read("index/5.segment").contains("secret")
  expect (get("a"), get("b")) == ("edited", "kept")

  merge()  // There's nothing left to gain.
  expect io.exists("index/5.segment")
}

test "a merge keeps to the segment size" {
  create("index", 100)
  for id in ["a", "b", "c", "d", "e"] { put(id, "x".repeat(23)) }
  merge()
  expect saved().listings.map(listing => listing.live_size) == [120, 80]
}

test "creating an index never loses one" {
  expect put("a", "text") fails index_files.NoIndex { .. }
  create("index", 1000)
  put("a", "text")
  create("index", 1000)
  expect get("a") == "text"

  io.remove("index/manifest")
  expect create("index", 1000) fails ManifestLost { .. }
}

test "segments don't pile up, however many changes there are" {
  create("index", 1 << 20)
  for i in 0..200 {
    put("comment {i % 150}", "text {i}")
    expect masks().size <= 21
  }

  for i in 50..200 { expect get("comment {i % 150}") == "text {i}" }
}
