// Numbers in a world's file, which take a byte for each seven bits.
import leb128

pub inline fn put(edit bytes: List<u8>, number: Int) { leb128.put(edit bytes, u64(number)) }

// For bytes that have passed their checksum, and so are as the program wrote them.
pub inline fn read(bytes: [u8], edit at: Int) -> Size {
  Size(leb128.read(bytes, edit at) else panic("a saved number is whole"))
}
