import ./model { Letter, spelled }

type Short = List<Letter> where it.size <= 3

// Every id of up to three letters.
fn all_ids() -> List<List<u8>> {
  var ids = Letter.all.map(letter => spelled([letter]))
  for at in 0..30 {
    for letter in Letter.all { ids.push(ids[at] + [letter.byte]) }
  }

  ids.sorted()
}

test "a scope has the ids that the model's does" (letters: List<Short>, last: Short) {
  (prefixes, after) = (letters.first_items(6).map(prefix => spelled(prefix)), spelled(last))
  scope = Scope.new(prefixes, after)
  for id in all_ids() {
    expect scope.has(id) == model.is_searched(id, prefixes, after)
  }
}

test "a prefix that's inside another doesn't hide the rest of it" {
  scope = Scope.new(["api/pr/1", "api/", "api/pr/1"].map(prefix => copy prefix.bytes), [])
  expect scope.has(each("api/", "api/a", "api/pr/1", "api/pr/2"))
  expect not scope.has(each("api", "api2/pr/1", "API/pr/1"))
}

test "what it says of a range of ids is true of those in it" (letters: List<Short>, last: Short) {
  scope = Scope.new(letters.first_items(6).map(prefix => spelled(prefix)), spelled(last))
  ids = all_ids()
  for first, low in ids {
    var has_any = false, has_all = true
    for high in ids[first..] {
      (has_any, has_all) = (has_any or scope.has(high), has_all and scope.has(high))
      expect scope.may_have_any(low, high) or not has_any
      expect has_all or not scope.has_all(low, high)
    }
  }
}
