// A scope says which documents a search takes in, by their ids.

pub type Scope {
  prefixes: List<List<u8>>,  // in order, and none begins with another
  after: List<u8>,
}

// Every id begins with the empty prefix, and comes after the empty `after`.
pub fn Scope.everything() -> Scope { Scope { prefixes: [[]], after: [] } }

// Takes in the ids that come after `after` and begin with one of the prefixes, if there are any.
pub fn Scope.new(prefixes: [List<u8>], take after: List<u8>) -> Scope {
  if prefixes.is_empty() { return Scope { prefixes: [[]], after } }

  var outermost = List<List<u8>>()
  for prefix in prefixes.sorted() {
    if not (outermost.last() is some(last) and prefix.starts_with(last)) { outermost.push(prefix) }
  }

  Scope { prefixes: outermost, after }
}

pub fn Scope.is_everything(self) -> Bool {
  @after.is_empty() and @prefixes is [only] and only.is_empty()
}

// Returns the last prefix that doesn't come after the id. No other can begin it.
fn Scope.prefix_for(self, id: [u8]) -> read List<u8>? {
  @prefixes.get(@prefixes.partition_point(prefix => prefix[..] <= id) - 1)
}

pub fn Scope.has(self, id: [u8]) -> Bool {
  id > @after[..] and @prefix_for(id) is some(prefix) and id.starts_with(prefix)
}

// Says whether it has every id from `low` to `high`, by one prefix.
pub fn Scope.has_all(self, low: [u8], high: [u8]) -> Bool {
  @has(low) and @prefix_for(low) is some(prefix) and high.starts_with(prefix)
}

// Returns false only if it has no id from `low` to `high`.
pub fn Scope.may_have_any(self, low: [u8], high: [u8]) -> Bool {
  prefix = @prefix_for(high) else return false
  from = if low > @after[..] { low } else { @after[..] }
  high > @after[..] and (from < prefix[..] or from.starts_with(prefix))
}
