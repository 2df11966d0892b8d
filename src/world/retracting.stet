// Takes statements out of a world, along with all that followed from them.
part of world

pub data UnknownStatement { number: Int }

// Leaves the world that the other statements would have made, and returns those that it took out.
pub fn World.retract(edit self, numbers: [Int]) -> List<Statement> {
  spec was = (old self).register()
  claim never uses files except [files.read]

  // Just those statements go, and their numbers aren't given again.
  claim if succeeds and (old self).is_sound() {
    @is_sound() and @register().drops(was, numbers) and @register().next_number == was.next_number
  }

  claim if succeeds and (old self).is_sound() {
    (every statement in result { (old self).has(statement) and numbers.has(statement.number) })
      and every number in numbers {
        any statement in result { statement.number == number }
      }
  }

  // It refuses only a number that no statement has, and then takes out none.
  claim if fails UnknownStatement(unknown) {
    @keeps(old self)
      and numbers.has(unknown.number)
      and if (old self).is_sound() { not was.has_number(unknown.number) }
  }

  @load_ledger()
  offsets = @offsets_of(numbers)
  retracted = @quote(offsets)
  from = @strike_out(offsets)
  proof if (old self).is_sound() {
    register.after_striking_all(was, @register(), offsets, numbers)
  }

  @index = none
  if from is some(offset) { @redo(offset) }
  retracted
}

// Returns them in order, and once each.
fn World.offsets_of(self, numbers: [Int]) -> List<Size> {
  claim if succeeds and @is_sound() and @has_current_ledger() {
    (every offset in result {
      any number in numbers { @register().has_at(offset, number) }
    })
      and every number in numbers {
        any offset in result { @register().has_at(offset, number) }
      }
  }

  claim if fails UnknownStatement(unknown) {
    numbers.has(unknown.number)
      and if @is_sound() and @has_current_ledger() { not @register().has_number(unknown.number) }
  }

  var offsets = List<Size>()
  for at, number in numbers {
    invariant offsets.size == at
    invariant if @is_sound() and @has_current_ledger() {
      every done in 0..at { @register().has_at(offsets[done], numbers[done]) }
    }

    offsets.push(@offset_of(number) else fail UnknownStatement { number })
  }

  spec found = offsets
  offsets.sort()
  offsets.dedup()
  prove every offset in offsets { found.has(offset) }
  prove every offset in found { offsets.has(offset) }
  offsets
}

// Returns the offset from which the statements have to be narrowed again, if any do.
fn World.strike_out(edit self, offsets: [Size]) -> Size? {
  spec was = (old self).register()
  claim @shelf.has_file_of(old @shelf)
  claim if succeeds
      and (old self).is_sound()
      and (old self).has_current_ledger()
      and every offset in offsets { offset < was.entries.size } {
    @is_sound()
      and @has_current_ledger()
      and @register() == Register { ..was, struck: @register().struck }
      and @register().records() == ledger.struck_out(was.records(), offsets)
  }

  // Without a statement that led to no step and named no new event, the others would do as they
  // did.
  var from: Size? = none
  for at, offset in offsets {
    invariant @shelf.has_file_of(old @shelf)
      and @register() == Register { ..was, struck: @register().struck }
    invariant if (old self).is_sound()
        and (old self).has_current_ledger()
        and every struck in offsets { struck < was.entries.size } {
      @is_sound()
        and @has_current_ledger()
        and @register().records() == ledger.struck_out(was.records(), offsets[..at])
    }

    next = @ledger.offset_after(offset)
    if @shelf.mark(offset) != @shelf.mark(next) { from = min(offset, from else offset) }
    @ledger.strike(offset)
    @shelf.strike(offset)
    proof ledger.one_more_struck(was.records(), offsets[..at], offset)
  }

  from
}

// Narrowing can't be undone out of order, so this goes back to the statement at the offset
// `from`, and adds it and the later ones again, apart from those that have been struck out.
fn World.redo(edit self, from: Size) {
  spec was = (old self).register()
  claim if succeeds and (old self).is_sound() and (old self).has_current_ledger() {
    @is_sound() and @register().drops(was, []) and @register().next_number == was.next_number
  }

  @shelf.load()
  later = @ledger.split_off(from)
  offsets = later.live_offsets()
  statements = @shelf.statements(offsets)
  keys = @shelf.keys()
  @narrower = Narrower()
  (@narrower, @has_narrower) = (@shelf.rewind(later.offset(0), @ledger), true)
  spec cut = @register()
  proof if (old self).is_sound() and (old self).has_current_ledger() {
    register.after_cutting(was, cut, later.records())
    register.rest_comes_after(was, cut, later.records(), offsets, statements)
  }

  // Events are numbered in the order that they're first named, which may now be another.
  var renamed = List.filled_by(@shelf.totals.event_count, event => some(Event(event)))
  renamed.grow_to(keys.size, none)
  for at, statement in statements {
    invariant if (old self).is_sound() and (old self).has_current_ledger() {
      @is_sound()
        and @register().next_number == was.next_number
        and (at == statements.size or @register().is_below(statements[at].number))
        and every wording: Wording {
          @register().has(wording)
            == (cut.has(wording) or any done in 0..at { statements[done].wording() == wording })
        }
    }

    var facts = later.facts_of(offsets[at]), new_keys = List<Text>()
    spec masks = facts.map(fact => fact.allowed)
    for edit fact in facts {
      fact.first = @rename(fact.first, keys, edit renamed, edit new_keys)
      fact.second = @rename(fact.second, keys, edit renamed, edit new_keys)
    }

    prove every place, mask in masks { facts[place].allowed == mask }
    if @add_as(statement.number, statement.story, statement.text, facts, new_keys) is not none {
      panic("fewer statements can't have more contradictions")
    }
  }
}

// Returns the number that an event has now, which is the next free one if nothing has named it yet.
fn World.rename(
  self,
  event: Event,
  keys: [Text],
  edit renamed: [Event?],
  edit new_keys: List<Text>,
) -> Event {
  if renamed[event] is some(known) { return known }
  next = Event(@shelf.totals.event_count + new_keys.size)
  renamed[event] = next
  new_keys.push(keys[event])
  next
}
