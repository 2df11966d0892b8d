// A world's file, as numbered columns of bytes that are read only where they're needed.
//
//     header     the magic bytes, a turn, the intended extent, the settled extent, and the turn again
//     directory  its own size, and then the size of each column
//     columns
//     additions  each is a column's number, a size, and that many bytes to go at the column's end
//
// An extent is a size for the file, and a checksum of all that follows the header up to there.
// Before an addition is written, the first half of the header gets a new turn and extent, and
// afterward the second half does. So a crash can be told from a file that was cut short or added
// to. Either write can stop at any byte, and still leave the turns different and one extent true.
//
// Opening checks the whole file, so damage anywhere is refused whatever is asked.
import crc
import io
import ./varint

pub data Damaged {}

// What a file held when it was checked.
type Contents = ProofOnly<List<u8>>

pub type Source = memory(List<u8>) | file(io.File)

pub fn Source.size(self) -> Size {
  match self {
    :memory(bytes) => bytes.size
    :file(file) => file.size()
  }
}

pub fn Source.read(self, at: Size, size: Size) -> List<u8> {
  claim if succeeds { result.size == size }

  match self {
    :memory(bytes) => copy (bytes.slice(at, at + size) else fail Damaged {})
    :file(file) => file.read_exact(at, size) else fail Damaged {}
  }
}

fn Source.read_into(self, at: Size, edit into: [u8]) {
  match self {
    :memory(bytes) => into.copy_from(bytes.slice(at, at + into.size) else fail Damaged {})
    :file(file) => if file.read_at(at, edit into) < into.size { fail Damaged {} }
  }
}

// Each read so far has found what `contents` has there. No proof can know that a file stays as it
// is, so this is a condition of the claims about what's saved.
spec fn reads_agree_with(contents: [u8]) -> Bool {
  (every Source.read(_, at, _) returned bytes { appears_at(contents, bytes, at) })
    and every Source.read_into(_, at, into) returned _ { appears_at(contents, into, at) }
}

// Small enough to stay in the processor's cache between being read and being summed.
const piece_size = 64 * 1024

// For the proofs, it adds the bytes to `seen`.
fn Source.checksum(self, from: Size, to: Size, edit seen: Contents) -> u64 {
  claim if succeeds { seen.size == old seen.size + to - from }

  var piece = List.filled(min(piece_size, to - from), u8(0)), sum: u64 = 0
  var at = from
  while at < to {
    size = min(piece_size, to - at)
    @read_into(at, edit piece[..size])
    sum = crc.crc64(sum, piece[..size])
    seen = proof_only(seen + piece[..size])
    at += size
  }

  sum
}

// The second version laid its files out in the same way, but read statements by other rules. No
// checksum covers these, so they differ in more than one byte.
const magic = "Tales 3\n"
const second_magic = "tales 2\n"

const header_size = 42

// Turns differ in several bits, so that a damaged byte seldom looks like the next one.
const turn_step: u8 = 0x6b

data Extent { size: u64, checksum: u64 }

fn Extent.followed_by(self, bytes: [u8]) -> Extent {
  Extent { size: @size + u64(bytes.size), checksum: crc.crc64(@checksum, bytes) }
}

data Header { begun: u8, intended: Extent, settled: Extent, ended: u8 }

fn Header.at_rest(turn: u8, extent: Extent) -> Header {
  Header { begun: turn, intended: extent, settled: extent, ended: turn }
}

fn Header.encode(self) -> List<u8> {
  var bytes = concat([magic, [@begun]])
  for extent in [@intended, @settled] {
    bytes.put_le64(extent.size)
    bytes.put_le64(extent.checksum)
  }

  bytes.push(@ended)
  bytes
}

fn Header.read(source: Source) -> Header {
  bytes = source.read(0, header_size)
  if not is_magic(bytes[..magic.size]) { fail Damaged {} }
  Header {
    begun: bytes[8],
    intended: Extent { size: bytes.load_le64(9), checksum: bytes.load_le64(17) },
    settled: Extent { size: bytes.load_le64(25), checksum: bytes.load_le64(33) },
    ended: bytes[41],
  }
}

// Returns the extent that the file has.
fn Header.check(self, source: Source, edit seen: Contents) -> Extent {
  claim if succeeds { seen.size == result.size }

  size = u64(source.size())
  is_interrupted = @begun == @ended +% turn_step
  if not is_interrupted and self != Header.at_rest(@begun, @intended) { fail Damaged {} }
  if size == @intended.size and source.has(@intended, edit seen) { return @intended }
  is_cut_off = is_interrupted and (size == @settled.size or @settled.size < size <= @intended.size)
  if is_cut_off and source.has(@settled, edit seen) { @settled } else { fail Damaged {} }
}

fn Source.has(self, extent: Extent, edit seen: Contents) -> Bool {
  claim if succeeds and result { seen.size == extent.size }

  seen = proof_only(repeated_byte(0, header_size))  // Nothing reads the header again.
  extent.size >= header_size
    and @checksum(header_size, Size(extent.size), edit seen) == extent.checksum
}

fn is_magic(bytes: [u8]) -> Bool { bytes == magic.bytes or bytes == second_magic.bytes }

pub fn is_archive(source: Source) -> Bool {
  is_magic(source.read(0, min(magic.size, source.size())))
}

// Returns true if the archive is of this version, and not the second.
pub fn is_current(source: Source) -> Bool { source.read(0, magic.size) == magic.bytes }

// Each column is what the file has of it in one piece, and then what's in memory.
pub type Archive {
  source: Source = :memory([]),
  starts: List<Size> = [],  // Where each column starts in the file, and then where the last ends.
  pub fresh: List<List<u8>> = [],
  added_sizes: List<Size> = [],  // How much of each column's fresh part the file's additions have.
  extent: Extent = Extent { size: 0, checksum: 0 },
  turn: u8 = 0,
  pub readonly was_interrupted: Bool = false,
  contents: Contents = proof_only([]),
}
  claim every start in @starts { start <= @contents.size }
  claim every at in 1..@starts.size { @starts[at - 1] <= @starts[at] }

// The file still has what it had when it was opened, wherever it has been read.
pub spec fn Archive.is_steady(self) -> Bool { reads_agree_with(@contents) }

pub spec fn Archive.has_file_of(self, other: Archive) -> Bool { @contents == other.contents }

pub spec fn Archive.stored(self, column: Int) -> [u8] {
  if 0 <= column < @starts.size - 1 { @contents[@starts[column]..@starts[column + 1]] } else { [] }
}

pub spec fn Archive.column(self, column: Int) -> [u8] {
  @stored(column) + if 0 <= column < @fresh.size { @fresh[column] } else { [] }
}

pub fn Archive.new() -> Archive {
  claim every column: Int { result.column(column) == [] }

  Archive {}
}

pub fn Archive.open(take source: Source) -> Archive {
  header = Header.read(source)
  var contents: Contents = proof_only([])
  extent = header.check(source, edit contents)
  directory = source.read(header_size + 8, Size(source.read(header_size, 8).load_le64(0)))
  var starts = List<Size>(), end = header_size + 8 + directory.size, at = 0
  starts.reserve_exact(directory.size + 1)
  starts.push(end)
  while at < directory.size {
    invariant every start in starts { start <= end }

    end += varint.read(directory, edit at)
    starts.push(end)
  }

  additions = source.read(end, Size(extent.size) - end)
  var archive = Archive {
    source,
    starts,
    extent,
    turn: header.begun,
    was_interrupted: header.begun != header.ended,
    contents,
  }

  at = 0
  while at < additions.size {
    column = varint.read(additions, edit at)
    size = varint.read(additions, edit at)
    archive.end_of(column).extend(additions[at..at + size])
    at += size
  }

  archive.added_sizes = archive.fresh.map(part => part.size)
  archive
}

// What to write, in this order, to bring a file up to date. `bytes` go at the offset `at`.
pub data Addition { header_before: List<u8>, at: Size, bytes: List<u8>, header_after: List<u8> }

// Every run reads the additions into memory, so they're kept to this many bytes, and a sixteenth of
// the rest of the file.
const small_additions = 32 * 1024

// Returns none if the file has to be written whole.
pub fn Archive.addition(self) -> Addition? {
  columns_end = try @starts.last()
  if @was_interrupted { return none }
  var bytes = List<u8>()
  for column, part in @fresh {
    unsaved = part[(@added_sizes.get(column) else 0)..]
    if unsaved.is_empty() { continue }
    varint.put(edit bytes, column)
    varint.put(edit bytes, unsaved.size)
    bytes.extend(unsaved)
  }

  intended = @extent.followed_by(bytes)
  if Size(intended.size) - columns_end > small_additions + columns_end / 16 { return none }
  begun = @turn +% turn_step
  Addition {
    header_before: Header { begun, intended, settled: @extent, ended: @turn }.encode(),
    at: Size(@extent.size),
    bytes,
    header_after: Header.at_rest(begun, intended).encode(),
  }
}

pub fn Archive.stored_size(self, column: Size) -> Size {
  if column + 1 < @starts.size { @starts[column + 1] - @starts[column] } else { 0 }
}

pub fn Archive.fresh_part(self, column: Size) -> [u8] {
  if column < @fresh.size { @fresh[column] } else { [] }
}

pub fn Archive.size(self, column: Size) -> Size {
  claim result == @column(column).size

  @stored_size(column) + @fresh_part(column).size
}

pub fn Archive.read(self, column: Size, from: Size, to: Size) -> List<u8> {
  claim if succeeds and @is_steady() {
    from <= to <= @column(column).size and result == @column(column)[from..to]
  }

  stored = @stored_size(column)
  if from >= stored { return copy @fresh_part(column)[from - stored..to - stored] }
  if to <= stored { return @source.read(@starts[column] + from, to - from) }
  var bytes = List.filled(to - from, u8(0))
  @source.read_into(@starts[column] + from, edit bytes[..stored - from])
  bytes[stored - from..].copy_from(@fresh_part(column)[..to - stored])
  bytes
}

pub fn Archive.whole(self, column: Size) -> List<u8> {
  claim if succeeds and @is_steady() { result == @column(column) }

  @read(column, 0, @size(column))
}

// Returns an archive that has just one of the columns, all in memory.
pub fn Archive.excerpt(self, column: Size) -> Archive {
  claim if succeeds { result.has_file_of(self) }
  claim if succeeds and @is_steady() { result.column(column) == @column(column) }

  var excerpt = Archive { contents: @contents }
  excerpt.end_of(column).append(@whole(column))
  excerpt
}

// Returns the end of a column, to add to.
pub fn Archive.end_of(edit self, column: Size) -> edit List<u8> {
  @fresh.grow_to(column + 1, [])
  @fresh[column]
}

// Reads all of each column into memory, apart from one that's left empty. The file can't be
// added to after that.
pub fn Archive.load(edit self, except: Size) {
  claim @has_file_of(old self)
  claim if succeeds { @is_loaded() }
  claim if succeeds and @is_steady() {
    every column: Int {
      column == except or @column(column) == (old self).column(column)
    }
  }

  @fresh.grow_to(@starts.size - 1, [])
  for column in 0..@starts.size - 1 {
    if column != except { @fresh[column] = @whole(column) }
  }

  @starts.clear()
}

pub fn Archive.is_loaded(self) -> Bool { @starts.is_empty() }

// Returns a file's contents, in pieces.
pub fn encode(take columns: List<List<u8>>) -> List<List<u8>> {
  var directory = List.filled(8, u8(0))
  for column in columns { varint.put(edit directory, column.size) }
  directory.store_le64(0, u64(directory.size - 8))
  columns.insert(0, directory)
  var extent = Extent { size: header_size, checksum: 0 }
  for piece in columns { extent = extent.followed_by(piece) }
  columns.insert(0, Header.at_rest(0, extent).encode())
  columns
}
