type Part = a | b | accent | long

// Ids that often repeat, begin with one another, or differ only after many bytes.
fn id_from(parts: [Part]) -> Text {
  "x"
    + parts.first_items(5)
      .map(part => match part {
        :a => "a"
        :b => "b"
        :accent => "é"
        :long => "aaaaaa"
      })
      .join("")
}

test "the latest items are those that a map would keep" (ids: List<List<Part>>, rounds: u8) {
  var pile = Pile {}, plain = Map<Text, Item>()
  for _ in 0..=rounds % 32 {
    for parts in ids.first_items(100) {
      id = id_from(parts)
      pile.add(id, "text")
      plain[id] = pile.items[pile.items.size - 1]
    }
  }

  expect pile.latest(pile.items) == plain.keys().sorted().map(id => plain[id])
}

test "items keep their ids and texts as piles are joined and cut" {
  var pile = Pile {}, other = Pile {}
  pile.add("a", "one")
  other.add_removal("b")
  other.add("c", "two")
  pile.add_from(other, other.items)
  expect pile.size() == pile.items.sum(item => item.size())

  var first = copy pile
  expect first.split_off(1) == other and first.bytes == "aone".bytes and first.items.size == 1

  pile.remove_first(1)
  expect pile == other and pile.text(pile.items[1]) == "two".bytes
  pile.remove_first(2)
  expect pile == Pile {}
}
