// Makes a world from the statements that an earlier version saved.
part of world

// The statements in each list can't all be true, and the others can go together without the last of
// each.
pub data Conflicts { lists: List<List<Statement>> }

// Makes a world from the words of statements that have their numbers already.
pub fn World.of_statements(statements: [Statement], next_number: Int) -> World {
  // No statement is lost, renumbered or reworded, and no number is given again.
  claim if succeeds and result.is_steady() and are_numbered_below(statements, next_number) {
    result.is_sound() and result.register().next_number == next_number and every wording: Wording {
      result.register().has(wording)
        == any statement in statements { statement.wording() == wording }
    }
  }

  // It fails only with statements that can't all be true, as they're worded.
  claim if fails Conflicts(found) {
    found.lists.size > 0 and every list in found.lists { conflict_on_their_own(list) }
  }

  var world = World.new(next_number), lists = List<List<Statement>>()
  world.load()
  for at, statement in statements {
    invariant if lists.is_empty()
        and world.is_steady()
        and are_numbered_below(statements, next_number) {
      world.is_sound()
        and world.register().next_number == next_number
        and (at == statements.size or world.register().is_below(statements[at].number))
        and every wording: Wording {
          world.register().has(wording)
            == any done in 0..at { statements[done].wording() == wording }
        }
    }

    if world.restore(statement) is some(conflict) { lists.push(conflict) }
  }

  if not lists.is_empty() { fail Conflicts { lists } }
  world
}

pub spec fn are_numbered_below(statements: [Statement], next_number: Int) -> Bool {
  (every statement in statements { statement.number < next_number })
    and every later in 0..statements.size, earlier in 0..later {
      statements[earlier].number < statements[later].number
    }
}

spec fn conflict_on_their_own(statements: [Statement]) -> Bool {
  every course: CourseOfEvents { not bears_out_all(course, statements) }
}

// Adds the statement, or else returns some that can't all be true, of which it's the last.
fn World.restore(edit self, statement: Statement) -> List<Statement>? {
  spec was = (old self).register()
  claim if succeeds { @shelf.has_file_of(old @shelf) }
  claim if succeeds and result is some(conflict) { conflict_on_their_own(conflict) }
  claim if succeeds
      and result is none
      and (old self).is_sound()
      and was.is_below(statement.number) {
    @is_sound()
      and @register().is_below(statement.number + 1)
      and @register().next_number == max(was.next_number, statement.number + 1)
      and @register().adds(was, statement.wording())
  }

  Reading { facts, new_keys, .. } = @read(sentence.of(statement))
  rejection = try @add_as(statement.number, statement.story, statement.text, facts, new_keys)
  offsets = @cite([rejection])[0]
  var conflict = @testify_against(statement.text, rejection.proposed, offsets)
  conflict.push(statement)
  conflict
}
