// Gathers what a search prints into writes of a size that suits a pipe.
import io

// A pipe holds 64 KB. With smaller writes, its reader works while the next one is being made.
const write_size = 24 << 10

pub type Output { buffer: List<u8> = [] }

pub fn Output.new() -> Output { Output {} }

// Lets `make` add a little to the end of the buffer, which saves copying it there.
pub inline fn Output.add_with(edit self, make: fn(edit List<u8>)) {
  make(edit @buffer)
  if @buffer.size >= write_size { @flush() }
}

pub fn Output.add(edit self, bytes: [u8]) {
  if bytes.size < write_size / 2 { return @add_with((edit buffer) => buffer.extend(bytes)) }

  @flush()
  part_size = bytes.size.ceil_div(bytes.size.ceil_div(write_size))
  io.with_stdout(write => for part in bytes.chunks(part_size) { write(part) })
}

pub fn Output.flush(edit self) {
  if not @buffer.is_empty() { io.with_stdout(write => write(@buffer)) }
  @buffer.clear()
}
