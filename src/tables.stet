// A table is a part of a segment that has rows of one or two 64-bit words, in the order of their
// first word, which is the *key*. It's stored in blocks, and ends with a block of *fences*: the
// first key of each block but the first. So a lookup reads the fences, and then just one block.
import ./sealed_file { Identity, SealedFile, checksum_size }

const word_size = 8
const block_words = 256
const block_size = block_words * word_size + checksum_size

pub type Width = Int where 1 <= it <= 2

pub data Table { start: Size, rows: Size, width: Width }

fn Table.block_rows(self) -> Size { block_words >> (@width - 1) }

fn Table.fence_count(self) -> Size { max(@rows.ceil_div(@block_rows()) - 1, 0) }

fn Table.fences_start(self) -> Int {
  @start + @rows * @width * word_size + @rows.ceil_div(@block_rows()) * checksum_size
}

pub fn Table.end(self) -> Int { @fences_start() + @fence_count() * word_size + checksum_size }

// Returns the bytes of a table that will be at `start` in this segment.
pub fn encode(words: [u64], identity: Identity, start: Size) -> List<u8> {
  var bytes = List<u8>()
  bytes.reserve(words.size.ceil_div(block_words) * (block_size + word_size))
  for block in words.chunks(block_words) {
    block_start = bytes.size
    bytes.put_le64s(block, word => word)
    sealed_file.end_block(edit bytes, block_start, identity, start + block_start)
  }

  fences_start = bytes.size
  for at in block_words..words.size by block_words { bytes.put_le64(words[at]) }
  sealed_file.end_block(edit bytes, fences_start, identity, start + fences_start)
  bytes
}

// Reads a table, and keeps the last block that it used. It mustn't be used after a failure.
pub type Cursor {
  file: read SealedFile,
  layout: Table,
  fences: List<u8> = [],
  block: List<u8> = [],
  first_row: Size = 0,  // `block` has the rows from this one up to `end_row`
  end_row: Size = 0,
}

pub fn Cursor.new(file: SealedFile, layout: Table) -> Cursor { Cursor { file, layout } }

// A row's number may come from the file, so one that the table doesn't have counts as damage.
pub inline fn Cursor.word(edit self, row: Int, column: Size = 0) -> u64 {
  if not (@first_row <= row < @end_row) { @load(row) }
  @block.load_le64(((row - @first_row) * @layout.width + column) * word_size)
}

fn Cursor.load(edit self, row: Int) {
  if not (0 <= row < @layout.rows) { fail @file.damaged() }
  block_rows = @layout.block_rows()
  first_row = row / block_rows * block_rows
  end_row = min(first_row + block_rows, @layout.rows)
  start = @layout.start + row / block_rows * block_size
  end = start + (end_row - first_row) * @layout.width * word_size + checksum_size
  @file.read_block_into(start, end, start, edit @block)
  (@first_row, @end_row) = (first_row, end_row)
}

// Returns how many rows have a key below this one, which is the first row that has reached it.
pub fn Cursor.count_below(edit self, key: u64) -> Size {
  if @layout.rows == 0 { return 0 }
  row_size = @layout.width * word_size
  if @block.is_empty()
      or not (@block.load_le64(0) < key <= @block.load_le64(@block.size - row_size)) {
    if @fences.is_empty() and @layout.fence_count() > 0 {
      start = @layout.fences_start()
      @fences = @file.read_block(start, @layout.end(), start)
    }

    row = keys_below(@fences, word_size, key) * @layout.block_rows()
    if not (@first_row <= row < @end_row) { @load(row) }
  }

  @first_row + keys_below(@block, row_size, key)
}

// A binary search with no branch to mispredict.
inline fn keys_below(rows: [u8], row_size: Size, key: u64) -> Size {
  var low = 0, count = rows.size / row_size
  if count == 0 { return 0 }
  while count > 1 {
    half = count / 2
    low += half * Int(rows.load_le64((low + half - 1) * row_size) < key)
    count -= half
  }

  low + Int(rows.load_le64(low * row_size) < key)
}
