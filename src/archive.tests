import system { FakeDisk }

with Fs, Disk, FileInfo, FileControl = FakeDisk.new()

fn open_either_way(bytes: [u8]) -> Archive {
  Fs.files["world"] = bytes
  Archive.open(if each(true, false) { :memory(bytes) } else { :file(io.open("world")) })
}

test "columns read back, with what's added to them" (columns: List<List<u8>>, more: List<u8>) {
  var archive = open_either_way(encode(columns).flatten()), expected = columns + [[]]
  for column in 0..expected.size by 2 {
    archive.end_of(column).extend(more)
    expected[column].extend(more)
  }

  for column, bytes in expected {
    expect archive.whole(column) == bytes
    expect archive.read(column, bytes.size / 3, bytes.size / 2)
      == bytes[bytes.size / 3..bytes.size / 2]
  }
}

test "damage is noticed in each piece of a long file" {
  var file = encode([List.filled(2 * piece_size + 9, u8(7))]).flatten()
  file[each(piece_size - 1, 2 * piece_size, file.size - 1)] ^= 1
  expect open_either_way(file) fails Damaged {}
}
