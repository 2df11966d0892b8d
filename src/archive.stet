// A world's file, as numbered columns of bytes that are read only where they're needed.
//
//     header     the magic bytes, the file's size, a checksum of what follows, and its own checksum
//     directory  its own size, and then the size of each column
//     columns
//
// Opening checks the whole file, so damage anywhere is refused whatever is asked.
import crc
import io
import ./varint

pub data Damaged {}

pub type Source = memory(List<u8>) | file(io.File)

pub fn Source.size(self) -> Size {
  match self {
    :memory(bytes) => bytes.size
    :file(file) => file.size()
  }
}

pub fn Source.read(self, at: Size, size: Size) -> List<u8> {
  match self {
    :memory(bytes) => copy (bytes.slice(at, at + size) else fail Damaged {})
    :file(file) => file.read_exact(at, size) else fail Damaged {}
  }
}

// Small enough to stay in the processor's cache between being read and being summed.
const piece_size = 64 * 1024

fn Source.checksum(self, from: Size, to: Size) -> u64 {
  match self {
    :memory(bytes) => crc.crc64(0, bytes.slice(from, to) else fail Damaged {})
    :file(file) => {
      var piece = List.filled(min(piece_size, to - from), u8(0)), sum: u64 = 0
      for at in from..to by piece_size {
        size = min(piece_size, to - at)
        if file.read_at(at, edit piece[..size]) < size { fail Damaged {} }
        sum = crc.crc64(sum, piece[..size])
      }

      sum
    }
  }
}

const magic = "tales 2\n"
const header_size = 32

data Header { size: Size, checksum: u64 }

fn Header.encode(self) -> List<u8> {
  var bytes = copy magic.bytes
  for number in [u64(@size), @checksum] { bytes.put_le64(number) }
  bytes.put_le64(crc.crc64(0, bytes))
  bytes
}

fn Header.decode(bytes: [u8]) -> Header? {
  header = Header { size: try Size.of(try bytes.le64(8)), checksum: try bytes.le64(16) }
  if header.encode() == bytes and header.size >= header_size { header } else { none }
}

pub fn is_archive(source: Source) -> Bool {
  source.read(0, min(magic.size, source.size())) == magic.bytes
}

// Each column is what the file has of it, and then what's in memory.
pub type Archive {
  source: Source = :memory([]),
  starts: List<Size> = [],  // Where each column starts in the file, and then where the last ends.
  pub fresh: List<List<u8>> = [],
}

pub fn Archive.new() -> Archive { Archive {} }

pub fn Archive.open(take source: Source) -> Archive {
  header = Header.decode(source.read(0, header_size)) else fail Damaged {}
  if source.size() != header.size or source.checksum(header_size, header.size) != header.checksum {
    fail Damaged {}
  }

  directory = source.read(header_size + 8, Size(source.read(header_size, 8).load_le64(0)))
  var starts: List<Size> = [header_size + 8 + directory.size], at = 0
  while at < directory.size {
    starts.push(starts[starts.size - 1] + varint.read(directory, edit at))
  }

  Archive { source, starts }
}

pub fn Archive.stored_size(self, column: Size) -> Size {
  if column + 1 < @starts.size { @starts[column + 1] - @starts[column] } else { 0 }
}

pub fn Archive.fresh_part(self, column: Size) -> [u8] {
  if column < @fresh.size { @fresh[column] } else { [] }
}

pub fn Archive.size(self, column: Size) -> Size { @stored_size(column) + @fresh_part(column).size }

pub fn Archive.read(self, column: Size, from: Size, to: Size) -> List<u8> {
  stored = @stored_size(column)
  if from >= stored { return copy @fresh_part(column)[from - stored..to - stored] }
  var bytes = @source.read(@starts[column] + from, min(to, stored) - from)
  if to > stored { bytes.extend(@fresh_part(column)[..to - stored]) }
  bytes
}

pub fn Archive.whole(self, column: Size) -> List<u8> { @read(column, 0, @size(column)) }

// Returns the end of a column, to add to.
pub fn Archive.end_of(edit self, column: Size) -> edit List<u8> {
  @fresh.grow_to(column + 1, [])
  @fresh[column]
}

// Reads all of each column into memory, apart from one that's left empty.
pub fn Archive.load(edit self, except: Size) {
  @fresh.grow_to(@starts.size - 1, [])
  for column in 0..@starts.size - 1 {
    if column != except { @fresh[column] = @whole(column) }
  }

  @starts.clear()
}

// Returns a file's contents, in pieces.
pub fn encode(take columns: List<List<u8>>) -> List<List<u8>> {
  var directory = List.filled(8, u8(0))
  for column in columns { varint.put(edit directory, column.size) }
  directory.store_le64(0, u64(directory.size - 8))
  columns.insert(0, directory)
  var header = Header { size: header_size, checksum: 0 }
  for piece in columns {
    header = Header { size: header.size + piece.size, checksum: crc.crc64(header.checksum, piece) }
  }

  columns.insert(0, header.encode())
  columns
}
