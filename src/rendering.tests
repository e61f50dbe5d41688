import ./fixtures { AtMost }

// The bytes of a stored document whose lines are all "a".
fn document_bytes(id_size: Size, line_count: Size) -> List<u8> {
  concat(["i".repeat(id_size), "a\n".repeat(line_count), [u8(0); padding]])
}

test "a job holds little output, though its small documents each have a lot" {
  bytes = document_bytes(3000, 2700)
  stored = Stored { ordinal: 0, bytes, id_size: 3000, text_size: 2 * 2700 }
  renderer = Renderer.new(Query { bytes: each("a", "a\n") }, :lines)
  var pile = Pile {}
  for _ in 0..5 { renderer.render(stored, edit pile) }
  expect pile.bytes.size <= max_rendered_size + 5 * bytes.size
}

test "a job holds no more than its documents and the limit" (sizes: AtMost<8, (u8, u8)>) {
  (query, style) = each(("a", Style.lines), ("", :lines), ("a\n", :terminal), ("a", :ids))
  renderer = Renderer.new(Query { bytes: query }, style)
  var pile = Pile {}, stored_size = 0
  for (width, height) in sizes {
    (id_size, line_count) = (1 + 200 * Int(width), 1 + Int(height))
    bytes = document_bytes(id_size, line_count)
    stored = Stored { ordinal: 0, bytes, id_size, text_size: 2 * line_count }
    renderer.render(stored, edit pile)
    stored_size += bytes.size
    expect pile.bytes.size <= max_rendered_size + stored_size
  }

  expect pile.items.size == sizes.size
}
