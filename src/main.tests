// These tests run the real main on a simulated machine.
import server/scenarios {
  CommandResult, check_all_or_nothing, check_concurrent, main_host, read_file_bytes, run_command,
  start_command, write_file,
}
import sim
import ./fact { Fact }
import ./plain { SmallFact, few_events }
import ./relations
import ./relations { Relation }

const salt = """
  [The Salt Chronicle]
  siege began during reign and ended before exile
  plague during siege
  """

const song = """
  [Song of Return]
  exile meets return
  return before reign  # The singer has this wrong.
  feast starts return
  """

pub const first_draft = """
  [Salt]
  siege began during reign and ended before exile
  plague during siege
  "Feast of Lamps" before plague
  [Song]
  exile meets return
  wedding after return
  """

const second_draft = """
  [Salt]
  Plague after siege
  siege began during reign and ended before exile  # as it was
  famine during plague
  """

// It moves a line from one story to another.
pub const both_drafts =
  "[Salt]\nplague during siege\nexile meets return\n[Song]\nwedding before return"

pub const caveat = "No contradiction found, which doesn't prove that there is none.\n"

pub fn with_tool(scene: fn()) {
  scenarios.run(main, autostart: false, files: [("salt", salt), ("song", song)], scene)
}

pub fn with_first_draft(scene: fn()) {
  with_tool(() => {
    write_file("first.tale", first_draft)
    write_file("salt.tale", second_draft)
    expect run_command("import first.tale").stdout.starts_with("5 statements added as #1 to #5.")
    scene()
  })
}

pub fn files_on_disk() -> Map<Text, List<u8>> { main_host().edit_disk(disk => disk.files) }

// Runs a command that mustn't change, make or remove any file.
pub fn run_leaving_world(command: Str) -> CommandResult {
  before = files_on_disk()
  result = run_command(command)
  expect files_on_disk() == before
  result
}

pub fn printed(lines: Str, exit_code: Int = 0) -> CommandResult {
  CommandResult { exit_code, stdout: lines + "\n" }
}

pub fn trouble(message: Str) -> CommandResult {
  CommandResult { exit_code: 2, stderr: "tales: {message}\n" }
}

pub const curly_war = "the name `“war”` has a curly quote in it, so drop the mark, "
  + "or put the name in straight double quotes"

pub const needs_title = "put a [Title] above this statement, as a path can't name a story "
  + "if it isn't UTF-8, has control characters, or begins or ends with a space"

pub fn unpaired(title: Str) -> Text { "the brackets in the title `{title}` don't pair up" }

pub fn no_story(title: Str) -> Text {
  "no statement from [{title}], so check its title, or use `import` for a new story"
}

// This is соль.tale in Windows-1251.
pub fn salt_path() -> Text { system.decode_file_name([0xf1, 0xee, 0xeb, 0xfc]) + ".tale" }

test "check finds that two tales can't both be true" with scenarios {
  with_tool(() => {
    expect run_command("check salt").stdout
      == "2 statements would be added.\nNew events: siege, reign, exile, plague.\n" + caveat
    expect run_command("check song").stdout
      == "3 statements would be added.\nNew events: exile, return, reign, feast.\n" + caveat
    expect run_command("check salt song") == printed(
      """
        Contradiction. These can't all be true, so the last is rejected:
          salt:2  [The Salt Chronicle] siege began during reign and ended before exile
          song:2  [Song of Return] exile meets return
          song:3  [Song of Return] return before reign

        4 statements would be added, 1 rejected.
        New events: siege, reign, exile, plague, return, feast.
        """,
      exit_code: 1,
    )
  })
}

// A reign has two ends, so three wars that never touch can't each be at one. No triangle shows it.
test "a contradiction that narrowing misses isn't called consistent" with scenarios {
  with_tool(() => {
    write_file(
      "wars",
      """
        a starts or finishes reign and before or after b and before or after c
        b starts or finishes reign and before or after c
        c starts or finishes reign
        """,
    )

    expect run_command("check wars") == CommandResult {
      stdout: "3 statements would be added.\nNew events: a, reign, b, c.\n" + caveat,
    }
  })
}

test "a loop among 992 events cites all of its statements, whatever else they say" with scenarios {
  with_tool(() => {
    wars = ["before or during", "before or after", "before or during"]
    lines = List.filled_by(99, at => {
      events = List.filled_by(9, event => " and contains e{at}.{event}").join("")
      war = if wars.get(at) is some(ways) { " and {ways} war" } else { "" }
      "reign{at} before reign{at + 1}{events}{war}\n"
    })

    write_file("kings.tale", "[Kings]\n" + lines.join(""))
    write_file("song.tale", "[Song]\nreign99 before reign0\n")
    rows = List.filled_by(99, at => "  {"kings.tale:{at + 2}".pad_end(14)}  [Kings] {lines[at]}")
    expect run_command("check kings.tale song.tale") == printed(
      """
        Contradiction. These can't all be true, so the last is rejected:
        {rows.join("")}  song.tale:2     [Song] reign99 before reign0

        99 statements would be added, 1 rejected.
        New events: reign0, reign1, e0.0, e0.1, e0.2, e0.3, e0.4, e0.5, e0.6, e0.7 and 982 more.
        """,
      exit_code: 1,
    )
  })
}

test "a world keeps what's accepted, and cites it in later runs" with scenarios {
  with_tool(() => {
    expect run_command("import salt") == CommandResult {
      stdout: "2 statements added as #1 to #2.\nNew events: siege, reign, exile, plague.\n"
        + caveat,
    }

    expect run_command("add Song 'exile meets return'")
      == CommandResult { stdout: "1 statement added as #3.\nNew events: return.\n" + caveat }

    expect run_leaving_world("add Rumor 'return meets ghost and before reign'") == printed(
      """
        Contradiction. These can't all be true, so the last is rejected:
          #1   [The Salt Chronicle] siege began during reign and ended before exile
          #3   [Song] exile meets return
          new  [Rumor] return meets ghost and before reign

        0 statements added, 1 rejected.
        """,
      exit_code: 1,
    )

    expect run_leaving_world("import salt").stdout
      == "0 statements added, 2 already there.\n" + caveat
    expect run_leaving_world("add --dry-run Song 'return after plague'").stdout
      == "1 statement would be added.\n" + caveat
    expect run_leaving_world("import --dry-run song").exit_code == 1
    expect run_command("--world other add Rumor 'return before reign'").exit_code == 0
  })
}

test "no world is made for a statement that's rejected, unreadable or only tried" with scenarios {
  with_tool(() => {
    expect run_leaving_world("add Rumor 'a before a'") == printed(
      """
        Contradiction. This can't be true:
          new  [Rumor] a before a

        0 statements added, 1 rejected.
        """,
      exit_code: 1,
    )

    expect run_leaving_world("add ' ' 'a before b'")
      == trouble("a story's title can't be blank or have control characters")
    expect run_leaving_world("import salt lost") == trouble("lost: no such file or folder")
    expect run_leaving_world("import -n salt").exit_code == 0
  })
}

test "a file that isn't a world is left alone" with scenarios {
  with_tool(() => {
    expect run_leaving_world("-w salt import song")
      == trouble("the world's file is damaged, or isn't a world")
  })
}

test "ask lists what's left, and why" with scenarios {
  with_tool(() => {
    expect run_command("ask siege reign") == trouble("world.tales: no such file or folder")
    _ = run_command("import salt")
    expect run_command("ask plague Reign") == printed("""
      How plague may relate to Reign (5 of 13 not ruled out):
        during         began and ended partway through Reign
        finishes       began partway through Reign, and ended with it
        after          began after Reign ended
        met-by         began just as Reign ended
        overlapped-by  began partway through Reign, and outlasted it
      What isn't ruled out may still be impossible.
      """)

    _ = run_command("add Aside 'feast after plague'")
    expect run_command("ask --why exile plague") == printed("""
      How exile may relate to plague (1 of 13 not ruled out):
        after  began after plague ended
      The rest are ruled out by:
        #1  [The Salt Chronicle] siege began during reign and ended before exile
        #2  [The Salt Chronicle] plague during siege
      What isn't ruled out may still be impossible.
      """)

    expect run_command("ask --why feast exile") == run_command("ask feast exile")
    expect run_command("ask siege dragon") == trouble("no statement mentions dragon")
  })
}

test "a retracted statement takes its conclusions with it, but not its number" with scenarios {
  with_tool(() => {
    expect run_command("retract 1") == trouble("world.tales: no such file or folder")
    expect run_command("import salt song").exit_code == 1
    expect run_command("retract 1 9") == trouble("there's no statement #9")
    expect run_command("retract 4 1") == printed("""
      Retracted:
        #1  [The Salt Chronicle] siege began during reign and ended before exile
        #4  [Song of Return] feast starts return
      """)

    expect run_command("ask siege reign") == trouble("no statement mentions reign")
    expect run_command("import song").exit_code == 0
    expect run_command("list") == printed("""
      [The Salt Chronicle]
      plague during siege  #2

      [Song of Return]
      exile meets return  #3
      return before reign  #5
      feast starts return  #6
      """)
  })
}

test "a statement that added nothing can be retracted, and made again" with scenarios {
  with_tool(() => {
    _ = run_command("import salt")
    _ = run_command("add Echo 'siege before exile'")
    expect run_command("retract 3") == printed("Retracted:\n  #3  [Echo] siege before exile")
    expect run_command("retract 3") == trouble("there's no statement #3")
    expect not run_command("list").stdout.contains("Echo")
    expect run_command("add Echo 'siege before exile'").stdout
      .starts_with("1 statement added as #4")
    expect run_command("retract 1").exit_code == 0
    expect run_command("ask --why siege exile").stdout
      .contains("by:\n  #4  [Echo] siege before exile\nW")
    expect run_command("retract 4").exit_code == 0
    expect run_command("list") == printed("[The Salt Chronicle]\nplague during siege  #2")
  })
}

test "a retraction can go back to just after a new event whose log is empty" with scenarios {
  with_tool(() => {
    for statement in ["a before b", "c equals c", "a before c"] {
      expect run_command("add Tale '{statement}'").exit_code == 0
    }

    expect run_command("retract 3").exit_code == 0
    expect run_command("ask a c").stdout.contains("13 of 13")
  })
}

test "a listing can be imported, whatever its names and titles" with scenarios {
  with_tool(() => {
    expect run_command(`add '[Book] #2 "Ansa' '"[war] #1" before Ægir'`).exit_code == 0
    listing = run_command("list").stdout
    write_file("listing", listing)
    expect run_command("-w copy import listing").exit_code == 0
    expect run_command("-w copy list").stdout == listing
  })
}

test "a first event whose name begins with a byte-order mark survives a retraction" with scenarios {
  with_tool(() => {
    for other in ["exile", "feast"] {
      expect run_command("add Tale '\"\u{feff}siege\" before {other}'").exit_code == 0
    }

    expect run_command("retract 1").exit_code == 0
    expect run_command("ask '\u{feff}siege' feast").stdout.contains("1 of 13")
  })
}

test "a trial run cites the world's statements by number, and its own by their lines"
    with scenarios {
  with_tool(() => {
    _ = run_command("import salt")
    write_file("draft", "[Song]\nexile before siege\nexile meets return\nreturn before reign")
    expect run_command("import --dry-run draft").stdout.contains("""
        #1       [The Salt Chronicle] siege began during reign and ended before exile
        draft:3  [Song] exile meets return
        draft:4  [Song] return before reign
      """)
    expect run_command("ask '' siege") == trouble("no statement mentions ")
  })
}

type Action = add(SmallFact) | try_out(SmallFact) | retract(u8) | ask(SmallFact)

// A statement in a plain list, which stands for the world.
data Listed { number: Int, small: SmallFact }

fn facts_in(world: [Listed]) -> List<Fact> { world.map(listed => listed.small.fact()) }

// Returns the facts of the statements that a run cited, each of which the world has to have.
fn cited_in(output: Str, world: [Listed]) -> List<Fact> {
  output.lines().filter(line => line.starts_with("  #")).map(line => {
    found = world.first_where(listed => {
      line.starts_with("  #{listed.number} ") and line.ends_with("[Tale] {listed.small.text()}")
    })

    (found else panic("the world doesn't have {line}")).small.fact()
  })
}

// Returns true if the world gains the statement, or would.
fn check_add(command: Str, small: SmallFact, world: [Listed]) -> Bool {
  before = read_file_bytes("world.tales")
  result = run_command("{command} Tale '{small.text()}'")
  fits = plain.narrowed(few_events, facts_in(world) + [small.fact()]) is not none
  expect result.exit_code == Int(not fits) and result.stdout.ends_with(caveat) == fits
  expect fits or plain.narrowed(few_events, cited_in(result.stdout, world) + [small.fact()]) is none
  is_gained = fits and not world.any(listed => listed.small.text() == small.text())
  expect (read_file_bytes("world.tales") != before) == (is_gained and command == "add")
  is_gained
}

fn check_ask(asked: SmallFact, world: [Listed]) {
  result = run_command("ask --why e{asked.first} e{asked.second}")
  named = facts_in(world).flat_map(fact => [fact.first, fact.second])
  if not named.has(asked.first) or not named.has(asked.second) {
    expect result.exit_code == 2
    return
  }

  cells = plain.narrowed(few_events, facts_in(world)) else panic("a contradiction was missed")
  shown = Relation.all.filter(way => result.stdout.contains("\n  {sentence.word_for(way)} "))
  expect plain.mask_of(shown) == cells[asked.first][asked.second]
  otherwise = Fact { ..asked.fact(), allowed: relations.anything & ~plain.mask_of(shown) }
  expect plain.narrowed(few_events, cited_in(result.stdout, world) + [otherwise]) is none
}

// The list is narrowed afresh each time, with none of the program's tables and in no set order.
test "a run of commands agrees with a plain list of statements" (
  start: [SmallFact; 5],
  actions: [Action; 10],
) with scenarios {
  set_time_limit(120s)
  with_tool(() => {
    var world = List<Listed>(), next_number = 1
    for action in start.map(small => Action.add(small)) + actions {
      match action {
        :add(small) => if check_add("add", small, world) {
          world.push(Listed { number: next_number, small })
          next_number += 1
        }
        :try_out(small) => _ = check_add("add --dry-run", small, world)
        :retract(choice) => {
          number = Int(choice) % next_number
          is_there = world.any(listed => listed.number == number)
          expect run_command("retract {number}").exit_code == if is_there { 0 } else { 2 }
          world.retain(listed => listed.number != number)
        }
        :ask(asked) => check_ask(asked, world)
      }

      lines = world.map(listed => "{listed.small.text()}  #{listed.number}\n").join("")
      expect run_command("list").stdout.trim_prefix("[Tale]\n") == lines
    }
  })
}

test "a reader that goes away ends the tool with 141" with scenarios {
  with_tool(() => {
    process = start_command("check salt")
    process.close_output()
    expect process.wait_for_exit(1m) == 141
  })
}
