// Opens a world's file, whichever version of the program wrote it.
import bytes { Bytes }
import xxh
import ./archive
import ./archive { Damaged, Source }
import ./fact { Inference }
import ./shelf { Shelf }
import ./tale { Draft }
import ./world { World }

pub fn open(take source: Source) -> World {
  if archive.is_archive(source) { return World.of(Shelf.open(source)) }
  decode_first_version(source.read(0, source.size())) else fail Damaged {}
}

// The first version has the statements as they were written, each with the inferences that it led
// to, and loading takes the same steps again. Each inference is three events in a row.
data SavedStatement { number: Int, story: Text, text: Text, inferences: List<u32> }
data SavedWorld { next_number: Int, statements: List<SavedStatement> }

SavedWorld is Bytes { is_saved = true }

const checksum_size = 8

// Returns none if the file is damaged, or isn't a world.
fn decode_first_version(file: [u8]) -> World? {
  body = try file.slice(0, file.size - checksum_size)
  if file.le64(body.size) != xxh.xxh64(body) { return none }
  saved = try bytes.try_decode<SavedWorld>(body)
  var world = World.new(try Size.of(saved.next_number))
  for statement in saved.statements {
    draft = Draft.as_saved(statement.story, statement.text) catch _ { return none }
    if not world.restore(
      try Size.of(statement.number),
      draft,
      try unflatten(statement.inferences),
    ) {
      return none
    }
  }

  world
}

fn unflatten(events: [u32]) -> List<Inference>? {
  if events.size % 3 != 0 { return none }
  List.filled_by(events.size / 3, i => {
    Inference { first: events[3 * i], via: events[3 * i + 1], second: events[3 * i + 2] }
  })
}
