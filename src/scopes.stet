// A scope says which documents a search takes in, by their ids.

pub type Scope { prefixes: List<List<u8>>, after: List<u8> }
  claim are_apart(@prefixes)

// They're in order, and none begins with another.
spec fn are_apart(prefixes: [List<u8>]) -> Bool {
  every j in 0..prefixes.size {
    every i in 0..j {
      prefixes[i] < prefixes[j] and not prefixes[j].starts_with(prefixes[i])
    }
  }
}

pub spec fn is_under(id: [u8], prefixes: [List<u8>]) -> Bool {
  any prefix in prefixes { id.starts_with(prefix) }
}

pub spec fn Scope.takes_in(self, id: [u8]) -> Bool { id > @after[..] and is_under(id, @prefixes) }

// Every id begins with the empty prefix, and comes after the empty `after`.
pub fn Scope.everything() -> Scope {
  claim result.is_everything()

  Scope { prefixes: [[]], after: [] }
}

// Takes in the ids that come after `after` and begin with one of the prefixes, if there are any.
pub fn Scope.new(prefixes: [List<u8>], take after: List<u8>) -> Scope {
  claim every id: List<u8> {
    result.takes_in(id) == (id > after and (prefixes.is_empty() or is_under(id, prefixes)))
  }

  claim if prefixes.is_empty() and after.is_empty() { result.is_everything() }

  if prefixes.is_empty() { return Scope { prefixes: [[]], after } }

  sorted = prefixes.sorted()
  var outermost = List<List<u8>>()
  for at, prefix in sorted {
    invariant every kept in outermost {
      any i in 0..at { sorted[i] == kept }
    }

    invariant every i in 0..at { is_under(sorted[i], outermost) }

    if outermost.last() is some(last) and prefix.starts_with(last) { continue }
    outermost.push(prefix)
  }

  Scope { prefixes: outermost, after }
}

pub fn Scope.is_everything(self) -> Bool {
  claim every id: List<u8> {
    if result and not id.is_empty() { @takes_in(id) }
  }

  @after.is_empty() and @prefixes is [only] and only.is_empty()
}

// Returns the last prefix that doesn't come after the id. No other can begin it, since all that
// comes between a prefix and an id under it is under it too.
fn Scope.prefix_for(self, id: [u8]) -> read List<u8>? {
  claim if result is some(found) { @prefixes.has(found) and found[..] <= id }
  claim every prefix in @prefixes {
    if prefix[..] <= id { result is some(found) and prefix <= found }
  }

  @prefixes.get(@prefixes.partition_point(prefix => prefix[..] <= id) - 1)
}

pub fn Scope.has(self, id: [u8]) -> Bool {
  claim result == @takes_in(id)

  prefix = @prefix_for(id) else return false
  id > @after[..] and id.starts_with(prefix)
}

// Says whether it has every id from `low` to `high`, by one prefix.
pub fn Scope.has_all(self, low: [u8], high: [u8]) -> Bool {
  @has(low) and @prefix_for(low) is some(prefix) and high.starts_with(prefix)
}

// Returns false only if it has no id from `low` to `high`.
pub fn Scope.may_have_any(self, low: [u8], high: [u8]) -> Bool {
  claim every id: List<u8> {
    if low <= id[..] <= high and @takes_in(id) { result }
  }

  prove every id: List<u8> {
    every own in @prefixes {
      if id.starts_with(own) { own <= id }
    }
  }

  prefix = @prefix_for(high) else return false
  from = if low > @after[..] { low } else { @after[..] }

  high > @after[..] and (from < prefix[..] or from.starts_with(prefix))
}
