import system { FakeDisk }

with Fs, Disk, FileInfo, FileControl = FakeDisk.new()

fn read_in_pieces(source: Source, piece_bytes: Size) -> List<u8> {
  var buffer = List<u8>(), found = List<u8>()
  for start in 0..source.size() by piece_bytes {
    lines = source.read_lines(Span { start, end: start + piece_bytes }, edit buffer)
    expect buffer.size >= lines.end + padding
    expect lines.start == lines.end or buffer[lines.end - 1] == '\n'
    found.extend(buffer[lines.start..lines.end])
  }

  found
}

test "each line is read once, wherever the pieces are cut" (lengths: List<u8>, piece_bytes: u8) {
  text = lengths.map(length => "x".repeat(length / 8)).join("\n")
  expected = if text.is_empty() or text.ends_with("\n") { text } else { text + "\n" }
  expect read_in_pieces(:bytes(copy text.bytes), Int(piece_bytes) + 1) == expected.bytes
}

test "a line can be longer than many pieces" {
  text = "a\n{"x".repeat(min_file_bytes)}\nb\n"
  io.save("stock.csv", text)
  with_file("stock.csv", source => {
    expect source is :file(_, _)
    expect read_in_pieces(source, each(100, 5000)) == text.bytes
    expect [0, 2, text.size - 2].map(start => source.line_number(start)) == [1, 2, 3]
  })
}

test "a file that's cut short while it's read is refused" {
  io.save("stock.csv", "line\n".repeat(min_file_bytes))
  expect with_file("stock.csv", source => {
    io.open_to_write("stock.csv").resize(min_file_bytes)
    read_in_pieces(source, 5000)
  }) fails io.Error { reason: :changed, .. }
}
