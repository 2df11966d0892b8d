// Opens a world's file, whichever version of the program wrote it.
//
// Earlier versions read statements by other rules, so nothing that they worked out is believed.
// Their statements are narrowed afresh each time, until a change saves the world in today's form.
import bytes { Bytes }
import io
import xxh
import ./archive
import ./archive { Damaged, Source }
import ./entry { Statement, Wording }
import ./sentence
import ./shelf { Shelf }
import ./tale
import ./world { Conflicts, UnknownStatement, World, are_numbered_below }

pub type Opened = current(World) | earlier(Earlier)

// All that counts of a world that an earlier version saved.
pub type Earlier { statements: List<Statement>, next_number: Int, was_interrupted: Bool = false }

pub spec fn Opened.has(self, wording: Wording) -> Bool {
  match self {
    :current(world) => world.register().has(wording)
    :earlier(earlier) => any statement in earlier.statements { statement.wording() == wording }
  }
}

pub spec fn Opened.next_number(self) -> Int {
  match self {
    :current(world) => world.register().next_number
    :earlier(earlier) => earlier.next_number
  }
}

// The condition of the claims about which statements it has.
pub spec fn Opened.is_sound(self) -> Bool {
  match self {
    :current(world) => world.is_sound()
    :earlier(earlier) => are_numbered_below(earlier.statements, earlier.next_number)
  }
}

pub spec fn Opened.is_steady(self) -> Bool {
  if self is :current(world) { world.is_steady() }
}

// If `was` was sound, so is this, and it has the same statements and the same next number.
pub spec fn Opened.keeps(self, was: Opened) -> Bool {
  match was {
    :current(world) => self is :current(now) and now.keeps(world)
    :earlier(earlier) => self is :earlier(now) and now == earlier
  }
}

pub fn open(take source: Source) -> Opened {
  if not archive.is_archive(source) {
    return :earlier(decode_first_version(source.read(0, source.size())) else fail Damaged {})
  }

  is_current = archive.is_current(source)
  var world = World.of(Shelf.open(source))
  if is_current { return :current(world) }
  :earlier(Earlier {
    statements: world.statements(),
    next_number: world.next_number(),
    was_interrupted: world.was_interrupted,
  })
}

// Narrows an earlier version's statements by today's rules, and fails with any conflicts among
// them.
pub fn Opened.convert(edit self) {
  claim if succeeds and (old self).is_sound() and @is_steady() {
    @is_sound()
      and @next_number() == (old self).next_number()
      and every wording: Wording { @has(wording) == (old self).has(wording) }
  }

  if self is :earlier(earlier) { self = :current(earlier.world()) }
}

pub fn Opened.world(edit self) -> edit World fails Conflicts | Damaged | io.Error {
  @convert()
  :current(world) = edit self else panic("it has just been converted")
  world
}

pub fn Opened.into_world(take self) -> World {
  match take self {
    :current(world) => world
    :earlier(earlier) => earlier.world()
  }
}

// The last run that added to the world's file didn't finish.
pub fn Opened.was_interrupted(self) -> Bool {
  match self {
    :current(world) => world.was_interrupted
    :earlier(earlier) => earlier.was_interrupted
  }
}

// Reads all of the world, for work that's going to need much of it.
pub fn Opened.load(edit self) {
  claim if succeeds { @keeps(old self) }

  if edit self is :current(world) { world.load() }
}

// They can be listed even if they conflict.
pub fn Opened.statements(edit self) -> List<Statement> {
  claim if succeeds and (old self).is_sound() {
    every one in result, other in result {
      one.number != other.number or one.wording() == other.wording()
    }
  }

  claim if succeeds and (old self).is_sound() {
    every wording: Wording {
      @has(wording) == any statement in result { statement.wording() == wording }
    }
  }

  claim if succeeds { @keeps(old self) }

  if self is :earlier(earlier) { copy earlier.statements } else { @world().statements() }
}

pub fn Opened.statement(edit self, number: Int) -> Statement? {
  claim if succeeds { @keeps(old self) }
  claim if succeeds and (old self).is_sound() {
    every wording: Wording {
      (@has(wording) and wording.number == number)
        == (result is some(found) and found.wording() == wording)
    }
  }

  :earlier(earlier) = self else return @world().statement(number)
  earlier.statements.first_where(statement => statement.number == number)
}

// What a command named, and the world doesn't have.
pub type Unknown = statement(number: Int) | story(title: Text)

// The editor is told of both, since the conflicts may stop the corrected command too.
pub data UnknownAmidConflicts { unknown: Unknown, conflicts: Conflicts }

// Returns the statements that it took out. It fails with the conflicts if any would be left.
pub fn Opened.retract(edit self, numbers: [Int]) -> List<Statement> {
  claim if succeeds { self is :current(_) }
  claim if succeeds and (old self).is_sound() and @is_steady() {
    @is_sound() and @next_number() == (old self).next_number() and every wording: Wording {
      @has(wording) == ((old self).has(wording) and not numbers.has(wording.number))
    }
  }

  claim if succeeds and (old self).is_sound() {
    every statement in result {
      (old self).has(statement.wording()) and numbers.has(statement.number)
    }
  }

  :earlier(earlier) = self else return @world().retract(numbers)
  (world, retracted) = earlier.without(numbers) catch e {
    match e {
      // As nothing is taken out, the editor needs all of the world's conflicts too.
      Conflicts(left) => {
        var conflicts = earlier.conflicts() else Conflicts { lists: [] }
        for list in left.lists { conflicts.lists.push_unique(list) }
        fail conflicts
      }
      UnknownStatement(unknown) => {
        conflicts = earlier.conflicts() else fail unknown
        fail UnknownAmidConflicts { unknown: :statement(unknown.number), conflicts }
      }
      else => fail e
    }
  }

  self = :current(world)
  retracted
}

fn Earlier.world(self) -> World {
  var world = World.of_statements(@statements, @next_number)
  world.was_interrupted = @was_interrupted
  world
}

fn Earlier.conflicts(self) -> Conflicts? {
  _ = @world() catch Conflicts(found) { return found }
  none
}

// Returns the world of the other statements, and those that have these numbers.
fn Earlier.without(self, numbers: [Int]) -> (World, List<Statement>) {
  // The world keeps every other statement, and none of those.
  claim if succeeds and result.0.is_steady() and are_numbered_below(@statements, @next_number) {
    result.0.register().next_number == @next_number and every wording: Wording {
      result.0.register().has(wording) == any statement in @statements {
        statement.wording() == wording and not numbers.has(statement.number)
      }
    }
  }

  claim if succeeds {
    every statement in result.1 { @statements.has(statement) and numbers.has(statement.number) }
  }

  (given, known) = (Set.of(numbers), Set.of(@statements.map(statement => statement.number)))
  for number in numbers {
    if not known.has(number) { fail UnknownStatement { number } }
  }

  rest = @statements.filter(statement => not given.has(statement.number))
  var world = World.of_statements(rest, @next_number)
  world.was_interrupted = @was_interrupted
  (world, @statements.filter(statement => given.has(statement.number)))
}

// The first version has the statements as they were written, each with the inferences that it led
// to.
data SavedStatement { number: Int, story: Text, text: Text, inferences: List<u32> }
data SavedWorld { next_number: Int, statements: List<SavedStatement> }

SavedWorld is Bytes { is_saved = true }

const checksum_size = 8

// Returns none if the file is damaged, or isn't a world.
fn decode_first_version(file: [u8]) -> Earlier? {
  body = try file.slice(0, file.size - checksum_size)
  if file.le64(body.size) != xxh.xxh64(body) { return none }
  saved = try bytes.try_decode<SavedWorld>(body)
  var statements = List<Statement>()
  for statement in saved.statements {
    SavedStatement { number, story, text, .. } = statement
    if not tale.is_printable(story) or sentence.as_saved(text) is none { return none }
    statements.push(Statement { number: try Size.of(number), story, text })
  }

  Earlier { statements, next_number: try Size.of(saved.next_number) }
}
