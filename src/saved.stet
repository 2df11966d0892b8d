// A world's file: its statements as they were written, each with the inferences that it led to.
//
// The grid isn't saved. Loading takes the same steps again, which also brings back the trail that
// contradictions are traced along.
import bytes { Bytes }
import xxh
import ./fact { Inference }
import ./tale { Draft }
import ./world { World }

// Each inference is three events in a row. A list of numbers is packed, so it's smaller than a list
// of records and much quicker to read.
data SavedStatement { number: Int, story: Text, text: Text, inferences: List<u32> }
data SavedWorld { next_number: Int, statements: List<SavedStatement> }

SavedWorld is Bytes { is_saved = true }

const checksum_size = 8

pub fn encode(world: World) -> List<u8> {
  var statements = List<SavedStatement>()
  for position, statement in world.statements {
    statements.push(SavedStatement {
      number: statement.number,
      story: statement.story,
      text: statement.text,
      inferences: flatten(world.inferences(position)),
    })
  }

  var file = bytes.encode(SavedWorld { next_number: world.next_number, statements })
  file.put_le64(xxh.xxh64(file))
  file
}

// Returns none if the file is damaged, or isn't a world.
pub fn decode(file: [u8]) -> World? {
  body = try file.slice(0, file.size - checksum_size)
  if file.le64(body.size) != xxh.xxh64(body) { return none }
  saved = try bytes.try_decode<SavedWorld>(body)
  var world = World.new(saved.next_number)
  for statement in saved.statements {
    draft = Draft(statement.story, statement.text) catch _ { return none }
    if not world.restore(statement.number, draft, try unflatten(statement.inferences)) {
      return none
    }
  }

  world
}

fn flatten(inferences: [Inference]) -> List<u32> {
  var events = List<u32>()
  for inference in inferences {
    events.extend([inference.first, inference.via, inference.second])
  }

  events
}

fn unflatten(events: [u32]) -> List<Inference>? {
  if events.size % 3 != 0 { return none }
  List.filled_by(events.size / 3, i => {
    Inference { first: events[3 * i], via: events[3 * i + 1], second: events[3 * i + 2] }
  })
}
