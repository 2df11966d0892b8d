// A world's file: its statements as they were written, each with the inferences that it led to.
//
// The grid isn't saved. Loading takes the same steps again, which also brings back the trail that
// contradictions are traced along.
import bytes { Bytes }
import xxh
import ./narrower { Inference }
import ./tale { Draft }
import ./world { World }

data SavedStatement { number: Int, story: Text, text: Text, inferences: List<Inference> }
data SavedWorld { next_number: Int, statements: List<SavedStatement> }

SavedWorld is Bytes { is_saved = true }

const checksum_size = 8

pub fn encode(world: World) -> List<u8> {
  var statements = List<SavedStatement>()
  for position, statement in world.statements {
    statements.push(SavedStatement {
      number: statement.number,
      story: statement.story,
      text: statement.text,
      inferences: world.inferences(position),
    })
  }

  var file = bytes.encode(SavedWorld { next_number: world.next_number, statements })
  file.put_le64(xxh.xxh64(file))
  file
}

// Returns none if the file is damaged, or isn't a world.
pub fn decode(file: [u8]) -> World? {
  body = try file.slice(0, file.size - checksum_size)
  if file.le64(body.size) != xxh.xxh64(body) { return none }
  saved = try bytes.try_decode<SavedWorld>(body)
  var world = World.new(saved.next_number)
  for statement in saved.statements {
    draft = Draft(statement.story, statement.text) catch _ { return none }
    if not world.restore(statement.number, draft, statement.inferences) { return none }
  }

  world
}
