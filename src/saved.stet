// Opens a world's file, whichever version of the program wrote it.
//
// Earlier versions read statements by other rules, so nothing that they worked out is believed.
// Their statements are narrowed afresh each time, until a change saves the world in today's form.
import bytes { Bytes }
import io
import xxh
import ./archive
import ./archive { Damaged, Source }
import ./entry { Statement, Wording }
import ./shelf { Shelf }
import ./tale { Draft }
import ./world { Conflicts, UnknownStatement, World, are_numbered_below }

pub type Opened = current(World) | earlier(Earlier)

// All that counts of a world that an earlier version saved.
pub type Earlier { statements: List<Statement>, next_number: Int, was_interrupted: Bool = false }

pub fn open(take source: Source) -> Opened {
  if not archive.is_archive(source) {
    return :earlier(decode_first_version(source.read(0, source.size())) else fail Damaged {})
  }

  is_current = archive.is_current(source)
  var world = World.of(Shelf.open(source))
  if is_current { return :current(world) }
  :earlier(Earlier {
    statements: world.statements(),
    next_number: world.next_number(),
    was_interrupted: world.was_interrupted,
  })
}

// Fails with the conflicts, if today's rules find any among an earlier version's statements.
pub fn Opened.world(edit self) -> edit World fails Conflicts | Damaged | io.Error {
  if self is :earlier(earlier) { self = :current(earlier.world()) }
  :current(world) = edit self else panic("it has just been converted")
  world
}

pub fn Opened.into_world(take self) -> World {
  match take self {
    :current(world) => world
    :earlier(earlier) => earlier.world()
  }
}

// They can be listed even if they conflict.
pub fn Opened.statements(edit self) -> List<Statement> {
  if self is :earlier(earlier) { copy earlier.statements } else { @world().statements() }
}

// Returns the statements that it took out. It fails with the conflicts if any would be left.
pub fn Opened.retract(edit self, numbers: [Int]) -> List<Statement> {
  :earlier(earlier) = self else return @world().retract(numbers)
  (world, retracted) = earlier.without(numbers) catch e {
    // As nothing is taken out, the editor needs all of the world's conflicts too.
    var found = earlier.conflicts()
    match e {
      Conflicts(left) => for list in left.lists { found.lists.push_unique(list) }
      UnknownStatement(unknown) if found.lists.is_empty() => fail unknown
      UnknownStatement(unknown) => found.unknown_number = unknown.number
      else => fail e
    }

    fail found
  }

  self = :current(world)
  retracted
}

fn Earlier.world(self) -> World {
  var world = World.of_statements(@statements, @next_number)
  world.was_interrupted = @was_interrupted
  world
}

fn Earlier.conflicts(self) -> Conflicts {
  _ = @world() catch Conflicts(found) { return found }
  Conflicts { lists: [] }
}

// Returns the world of the other statements, and those that have these numbers.
fn Earlier.without(self, numbers: [Int]) -> (World, List<Statement>) {
  // The world keeps every other statement, and none of those.
  claim if succeeds and result.0.is_steady() and are_numbered_below(@statements, @next_number) {
    result.0.register().next_number == @next_number and every wording: Wording {
      result.0.register().has(wording) == any statement in @statements {
        statement.wording() == wording and not numbers.has(statement.number)
      }
    }
  }

  (given, known) = (Set.of(numbers), Set.of(@statements.map(statement => statement.number)))
  for number in numbers {
    if not known.has(number) { fail UnknownStatement { number } }
  }

  rest = @statements.filter(statement => not given.has(statement.number))
  var world = World.of_statements(rest, @next_number)
  world.was_interrupted = @was_interrupted
  (world, @statements.filter(statement => given.has(statement.number)))
}

// The first version has the statements as they were written, each with the inferences that it led
// to.
data SavedStatement { number: Int, story: Text, text: Text, inferences: List<u32> }
data SavedWorld { next_number: Int, statements: List<SavedStatement> }

SavedWorld is Bytes { is_saved = true }

const checksum_size = 8

// Returns none if the file is damaged, or isn't a world.
fn decode_first_version(file: [u8]) -> Earlier? {
  body = try file.slice(0, file.size - checksum_size)
  if file.le64(body.size) != xxh.xxh64(body) { return none }
  saved = try bytes.try_decode<SavedWorld>(body)
  var statements = List<Statement>()
  for statement in saved.statements {
    draft = Draft.as_saved(statement.story, statement.text) catch _ { return none }
    number = try Size.of(statement.number)
    statements.push(Statement { number, story: draft.story, text: draft.text })
  }

  Earlier { statements, next_number: try Size.of(saved.next_number) }
}
