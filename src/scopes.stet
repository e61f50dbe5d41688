// A scope says which documents a search takes in, by their ids.

pub type Scope {
  prefixes: List<List<u8>>,  // in order, and none begins with another
  after: List<u8>,
}

// Every id begins with the empty prefix, and comes after the empty `after`.
pub fn Scope.everything() -> Scope { Scope { prefixes: [[]], after: [] } }

// Takes in the ids that come after `after` and begin with one of the prefixes, if there are any.
pub fn Scope.new(prefixes: [List<u8>], take after: List<u8>) -> Scope {
  if prefixes.is_empty() { return Scope { prefixes: [[]], after } }

  var outermost = List<List<u8>>()
  for prefix in prefixes.sorted() {
    if not (outermost.last() is some(last) and prefix.starts_with(last)) { outermost.push(prefix) }
  }

  Scope { prefixes: outermost, after }
}

pub fn Scope.is_everything(self) -> Bool {
  @after.is_empty() and @prefixes is [only] and only.is_empty()
}

pub fn Scope.has(self, id: [u8]) -> Bool {
  // Only the last prefix that isn't above the id can begin it.
  count = @prefixes.partition_point(prefix => prefix[..] <= id)
  id > @after[..] and count > 0 and id.starts_with(@prefixes[count - 1])
}
