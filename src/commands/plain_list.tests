// Compares random runs of commands with a plain list of statements.
import server/scenarios { read_file_bytes, run_command }
import /src/fact { Fact }
import /src/main { caveat, with_tool }
import /src/plain { SmallFact, few_events }
import /src/relations
import /src/relations { Relation }
import /src/sentence

type Action = add(SmallFact) | try_out(SmallFact) | retract(u8) | ask(SmallFact)

// A statement in a plain list, which stands for the world.
data Listed { number: Int, small: SmallFact }

fn facts_in(world: [Listed]) -> List<Fact> { world.map(listed => listed.small.fact()) }

// Returns the facts of the statements that a run cited, each of which the world has to have.
fn cited_in(output: Str, world: [Listed]) -> List<Fact> {
  output.lines().filter(line => line.starts_with("  #")).map(line => {
    found = world.first_where(listed => {
      line.starts_with("  #{listed.number} ") and line.ends_with("[Tale] {listed.small.text()}")
    })

    (found else panic("the world doesn't have {line}")).small.fact()
  })
}

// Returns true if the world gains the statement, or would.
fn check_add(command: Str, small: SmallFact, world: [Listed]) -> Bool {
  before = read_file_bytes("world.tales")
  result = run_command("{command} Tale '{small.text()}'")
  fits = plain.narrowed(few_events, facts_in(world) + [small.fact()]) is not none
  expect result.exit_code == Int(not fits) and result.stdout.ends_with(caveat) == fits
  expect fits or plain.narrowed(few_events, cited_in(result.stdout, world) + [small.fact()]) is none
  is_gained = fits and not world.any(listed => listed.small.text() == small.text())
  expect (read_file_bytes("world.tales") != before) == (is_gained and command == "add")
  is_gained
}

fn check_ask(asked: SmallFact, world: [Listed]) {
  result = run_command("ask --why e{asked.first} e{asked.second}")
  named = facts_in(world).flat_map(fact => [fact.first, fact.second])
  if not named.has(asked.first) or not named.has(asked.second) {
    expect result.exit_code == 2
    return
  }

  cells = plain.narrowed(few_events, facts_in(world)) else panic("a contradiction was missed")
  shown = Relation.all.filter(way => result.stdout.contains("\n  {sentence.word_for(way)} "))
  expect plain.mask_of(shown) == cells[asked.first][asked.second]
  otherwise = Fact { ..asked.fact(), allowed: relations.anything & ~plain.mask_of(shown) }
  expect plain.narrowed(few_events, cited_in(result.stdout, world) + [otherwise]) is none
}

// The list is narrowed afresh each time, with none of the program's tables and in no set order.
test "a run of commands agrees with a plain list of statements" (
  start: [SmallFact; 5],
  actions: [Action; 10],
) with scenarios {
  set_time_limit(120s)
  with_tool(() => {
    var world = List<Listed>(), next_number = 1
    for action in start.map(small => Action.add(small)) + actions {
      match action {
        :add(small) => if check_add("add", small, world) {
          world.push(Listed { number: next_number, small })
          next_number += 1
        }
        :try_out(small) => _ = check_add("add --dry-run", small, world)
        :retract(choice) => {
          number = Int(choice) % next_number
          is_there = world.any(listed => listed.number == number)
          expect run_command("retract {number}").exit_code == if is_there { 0 } else { 2 }
          world.retain(listed => listed.number != number)
        }
        :ask(asked) => check_ask(asked, world)
      }

      lines = world.map(listed => "{listed.small.text()}  #{listed.number}\n").join("")
      expect run_command("list").stdout.trim_prefix("[Tale]\n") == lines
    }
  })
}
