// Writes segments as the first release did, for src/fixtures.tests.
import ./pages
import ./trigrams

pub data Document { id: Text, text: List<u8> }

pub fn seal(path: Path, number: Size, contents: [Document]) {
  require every i in 1..contents.size { contents[i - 1].id < contents[i].id }

  var collector = trigrams.Collector.new()
  for document in contents { collector.add_document(document.text) }

  var dictionary = List<Int>(), counts = List<Int>(), list_sizes = List<Int>()
  collector.each_list((trigram, list) => {
    dictionary.push(trigram)
    counts.push(list.count)
    list_sizes.push(list.bytes.size)
  })

  id_sizes = contents.map(document => document.id.size)
  text_sizes = contents.map(document => document.text.size)
  section_sizes = Section.all.map(section => match section {
    :id_starts | :text_starts => (contents.size + 1) * number_size
    :ids => id_sizes.sum()
    :texts => text_sizes.sum()
    :dictionary => dictionary.size * number_size
    :count_starts | :list_starts => (dictionary.size + 1) * number_size
    :lists => list_sizes.sum()
  })

  pages.save(path, number, add => {
    add(encoded(section_sizes))
    for section in Section.all {
      match section {
        :id_starts => add(encoded(starts_of(id_sizes)))
        :ids => for document in contents { add(document.id) }
        :text_starts => add(encoded(starts_of(text_sizes)))
        :texts => for document in contents { add(document.text) }
        :dictionary => add(encoded(dictionary))
        :count_starts => add(encoded(starts_of(counts)))
        :list_starts => add(encoded(starts_of(list_sizes)))
        :lists => collector.each_list((_, list) => add(list.bytes))
      }
    }
  })
}

fn encoded(numbers: [Int]) -> List<u8> {
  var bytes = List<u8>()
  for number in numbers { bytes.put_le64(u64(number)) }
  bytes
}
