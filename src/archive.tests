import system { FakeDisk }

with Fs, Disk, FileInfo, FileControl = FakeDisk.new()

fn open_either_way(bytes: [u8]) -> Archive {
  Fs.files["world"] = bytes
  Archive.open(if each(true, false) { :memory(bytes) } else { :file(io.open("world")) })
}

test "columns read back, with what's added to them" (columns: List<List<u8>>, more: List<u8>) {
  var archive = open_either_way(encode(columns).flatten()), expected = columns + [[]]
  for column in 0..expected.size by 2 {
    archive.end_of(column).extend(more)
    expected[column].extend(more)
  }

  for column, bytes in expected {
    expect archive.whole(column) == bytes
    expect archive.read(column, bytes.size / 3, bytes.size / 2)
      == bytes[bytes.size / 3..bytes.size / 2]
  }
}

test "damage is noticed in each piece of a long file" {
  var file = encode([List.filled(2 * piece_size + 9, u8(7))]).flatten()
  file[each(piece_size - 1, 2 * piece_size, file.size - 1)] ^= 1
  expect open_either_way(file) fails Damaged {}
}

fn with_header(header: [u8], file: [u8]) -> List<u8> { concat([header, file[header.size..]]) }

test "an addition that was cut off counts whole or not at all, and other changes are damage" {
  file = encode([[1, 2], [3]]).flatten()
  var archive = Archive.open(:memory(file))
  archive.end_of(0).push(4)
  archive.end_of(5).extend([5, 6])
  addition = archive.addition() else panic("it's small")
  begun = with_header(addition.header_before, file) + addition.bytes
  finished = with_header(addition.header_after, begun)
  for size in file.size..begun.size {
    cut_off = Archive.open(:memory(begun[..size]))
    expect cut_off.whole(0) == [1, 2] and cut_off.whole(5) == [] and cut_off.addition() is none

    var torn = copy begun
    torn[size] ^= 1
    expect Archive.open(:memory(torn)).whole(0) == [1, 2]
    expect Archive.open(:memory(with_header(addition.header_after, torn))) fails Damaged {}
    expect Archive.open(:memory(finished[..size])) fails Damaged {}
  }

  for size in 0..header_size {
    expect Archive.open(:memory(with_header(addition.header_before[..size], file))).whole(0)
      == [1, 2]
    expect Archive.open(:memory(with_header(addition.header_after[..size], begun))).whole(0)
      == [1, 2, 4]
  }

  for whole in [begun, finished] {
    opened = Archive.open(:memory(whole))
    expect opened.whole(0) == [1, 2, 4] and opened.whole(5) == [5, 6]
    expect Archive.open(:memory(whole + [0])) fails Damaged {}
    expect Archive.open(:memory(whole[..file.size - 1])) fails Damaged {}
  }
}

test "a file is written whole once its additions are large" {
  var archive = Archive.open(:memory(encode([[1]]).flatten()))
  archive.end_of(0).grow_by(2 * small_additions, 0)
  expect archive.addition() is none
}
