// The bytes of a stored document whose lines are all "a".
fn document_bytes(id_size: Size, line_count: Size) -> List<u8> {
  concat(["i".repeat(id_size), "a\n".repeat(line_count), [u8(0); padding]])
}

test "a job holds little output, though its small documents each have a lot" {
  bytes = document_bytes(3000, 2700)
  stored = Stored { ordinal: 0, bytes, id_size: 3000, text_size: 2 * 2700 }
  var pile = Pile {}
  for _ in 0..5 { render(stored, "a", :lines, edit pile) }
  expect pile.bytes.size <= max_rendered_size + 5 * bytes.size
}
