// How statements, titles and paths are read, and which are refused.
import system
import server/scenarios { CommandResult, run_command, write_file }
import /src/main {
  caveat, needs_title, printed, run_leaving_world, salt_path, trouble, unpaired, with_first_draft,
  with_tool,
}

test "a tale that can't be read is trouble, and not a contradiction" with scenarios {
  with_tool(() => {
    write_file("typo", "a before b\nb before")
    expect run_command("check typo")
      == trouble("typo:2: expected an event's name, but found the end")
    expect run_command("check lost") == trouble("lost: no such file or folder")
    expect run_command("check").exit_code == 2
    expect run_command("--help").stdout.contains("usage")
  })
}

test "the byte-order mark of a file that was joined or pasted hides no contradiction"
    with scenarios {
  with_tool(() => {
    write_file("joined", "\u{feff}siege before exile\n\u{feff}exile before siege\n")
    expect run_command("import joined").exit_code == 1
    expect run_command("add Song '\u{feff}exile before siege'").exit_code == 1
  })
}

test "a comment doesn't swallow the statements after a line break of another kind" with scenarios {
  with_tool(() => {
    write_file("pasted", "siege before exile  # so they say\u{2028}exile before siege\n")
    write_file("mac", "# Notes\rsiege before exile\rexile before siege\r")
    name = each("pasted", "mac")
    expect run_command("check {name}")
      == trouble("{name}:1: this line has a line break in it that isn't LF or CR LF")
  })
}

test "during or after allows beginning just as the other ends, and likewise for ending"
    with scenarios {
  with_tool(() => {
    write_file(
      "t.tale",
      """
        [Salt]
        siege began during or after reign
        plague ended before or during exile
        feast began after or during reign
        [Song]
        reign meets siege
        plague meets exile
        """,
    )

    expect run_command("import t.tale") == CommandResult {
      stdout: "5 statements added as #1 to #5.\nNew events: siege, reign, plague, exile, feast.\n"
        + caveat,
    }

    expect run_command("ask --why feast reign") == printed("""
      How feast may relate to reign (8 of 13 not ruled out):
        starts         began with reign, and ended first
        during         began and ended partway through reign
        finishes       began partway through reign, and ended with it
        equals         began and ended with reign
        after          began after reign ended
        met-by         began just as reign ended
        overlapped-by  began partway through reign, and outlasted it
        started-by     began with reign, and outlasted it
      The rest are ruled out by:
        #3  [Salt] feast began after or during reign
      What isn't ruled out may still be impossible.
      """)
  })
}

test "other clauses don't allow the moment where two events meet" with scenarios {
  with_tool(() => {
    write_file(
      "t.tale",
      """
        [Salt]
        siege began during reign
        feast during or after reign
        plague ended before exile
        [Song]
        reign meets siege
        reign meets feast
        plague meets exile
        """,
    )

    expect run_command("check t.tale") == printed(
      """
        Contradiction. These can't all be true, so the last is rejected:
          t.tale:2  [Salt] siege began during reign
          t.tale:6  [Song] reign meets siege

        Contradiction. These can't all be true, so the last is rejected:
          t.tale:3  [Salt] feast during or after reign
          t.tale:7  [Song] reign meets feast

        Contradiction. These can't all be true, so the last is rejected:
          t.tale:4  [Salt] plague ended before exile
          t.tale:8  [Song] plague meets exile

        3 statements would be added, 3 rejected.
        New events: siege, reign, feast, plague, exile.
        """,
      exit_code: 1,
    )
  })
}

fn two_readings(clause: Str) -> Text {
  "`{clause}` may be about the whole event or just one end, "
    + "so repeat `began` or `ended`, or put the plain clause first"
}

test "a clause that began or ended could carry over to is refused" with scenarios {
  with_first_draft(() => {
    expect run_leaving_world("add Salt 'siege began after plague and before exile'")
      == trouble(two_readings("before exile"))
    expect run_leaving_world("replace 2 'flood ended after plague and before or during exile'")
      == trouble(two_readings("before or during exile"))

    write_file("t", "[Salt]\nsiege began after plague and before exile\nsiege overlaps exile")
    expect run_leaving_world("{each("check", "import", "revise")} t")
      == trouble("t:2: {two_readings("before exile")}")
  })
}

test "names that look the same hide no contradiction, and are cited word for word" with scenarios {
  with_tool(() => {
    write_file(
      "t.tale",
      """
        [Salt]
        "King's Fall" before exile
        exile before "Feast of Lamps"
        [Song]
        exile before "King’s Fall"
        "Feast  of\u{a0}Lamps" before ex\u{ad}ile
        """,
    )

    expect run_command("import t.tale") == printed(
      """
        Contradiction. These can't all be true, so the last is rejected:
          #1        [Salt] "King's Fall" before exile
          t.tale:5  [Song] exile before "King’s Fall"

        Contradiction. These can't all be true, so the last is rejected:
          #2        [Salt] exile before "Feast of Lamps"
          t.tale:6  [Song] "Feast  of\u{a0}Lamps" before ex\u{ad}ile

        2 statements added as #1 to #2, 2 rejected.
        New events: King's Fall, exile, Feast of Lamps.
        """,
      exit_code: 1,
    )

    expect run_command("ask 'king’s  fall' 'Feast of Lamps'") == printed("""
      How king’s  fall may relate to Feast of Lamps (1 of 13 not ruled out):
        before  ended before Feast of Lamps began
      What isn't ruled out may still be impossible.
      """)
  })
}

test "a comment can begin within a word, and names differ by punctuation but not by case"
    with scenarios {
  with_tool(() => {
    write_file(
      "t.tale",
      """
        [Wars]
        a starts or finishes reign and before or after b and before or after c
        b starts or finishes reign and before or after c
        c starts or finishes reign#2
        exile! before exile
        Maße before Masse
        """,
    )

    expect run_command("check t.tale") == printed(
      """
        Contradiction. This can't be true:
          t.tale:6  [Wars] Maße before Masse

        4 statements would be added, 1 rejected.
        New events: a, reign, b, c, exile!, exile.
        """,
      exit_code: 1,
    )
  })
}

test "a name with nothing to see in it is blank" with scenarios {
  with_tool(() => {
    name = each("\u{200b}", "\"\u{ad} \u{2060}\u{feff}\"")
    expect run_command("add Salt 'siege before {name}'")
      == trouble("an event's name can't be blank")
  })
}

test "punctuation makes no stray events" with scenarios {
  with_tool(() => {
    remedy = "so drop the mark, or put the name in straight double quotes"
    expect run_leaving_world("add Salt 'siege began during reign, and ended before exile.'")
      == trouble("the name `reign,` ends with punctuation, {remedy}")

    write_file("t.tale", "[Salt]\nexile before siege\n“siege” before “exile”\n")
    expect run_leaving_world("import t.tale")
      == trouble("t.tale:3: the name `“siege”` has a curly quote in it, {remedy}")

    expect run_command(`add Salt '"Aldric Jr." before St.Ives and before exile'`) == CommandResult {
      stdout: "1 statement added as #1.\nNew events: Aldric Jr., St.Ives, exile.\n" + caveat,
    }
  })
}

test "a pasted space hides no contradiction" with scenarios {
  with_tool(() => {
    (space, code) =
      each(("\u{a0}", "00A0"), ("\u{2009}", "2009"), ("\u{202f}", "202F"), ("\u{3000}", "3000"))
    message = "the name `reign{space}began` has a space (U+{code}) in it, "
      + "so type a plain space, or put the name in straight double quotes"
    text = "siege began after reign{space}began"
    write_file("a.tale", "[Salt]\n{text}\n[Song]\nsiege before reign\n")
    for command in ["check", "import", "revise"] {
      expect run_leaving_world("{command} a.tale") == trouble("a.tale:2: {message}")
    }

    for command in ["add Salt", "replace 1"] {
      expect run_leaving_world("{command} '{text}'") == trouble(message)
    }
  })
}

test "a statement doesn't vanish into a title" with scenarios {
  with_tool(() => {
    write_file(
      "b.tale",
      "[Salt] siege before reign # see [Song]\nx before y\n[Song]\nreign before siege\n",
    )
    expect run_leaving_world("import b.tale")
      == trouble("b.tale:1: {unpaired("Salt] siege before reign # see [Song")}")

    write_file("c.tale", "[Salt]\na before b\n[1] b before a [sic]\nc before d\n")
    expect run_leaving_world("{each("check", "import", "revise")} c.tale")
      == trouble("c.tale:3: {unpaired("1] b before a [sic")}")
    expect run_leaving_world("add 'Book [2' 'siege before reign'") == trouble(unpaired("Book [2"))
  })
}

test "clauses, titles and spaces that can't be misread are accepted" with scenarios {
  with_tool(() => {
    write_file(
      "good.tale",
      """
        [Book [2] #3] # see [Song]
        siege began after plague and began before exile
        flood before exile and began after plague
        "Great Feast" began after plague and before or meets exile
        [Song]
        siege\u{a0} overlaps exile
        "great\u{a0}feast" ended after flood and contains dance and before exile
        """,
    )

    expect run_command("import good.tale") == printed("""
      5 statements added as #1 to #5.
      New events: siege, plague, exile, flood, Great Feast, dance.
      No contradiction found, which doesn't prove that there is none.
      """)
  })
}

// This is река.tale in Windows-1251.
fn river_path() -> Text { system.decode_file_name([0xf0, 0xe5, 0xea, 0xe0]) + ".tale" }

test "untitled tales whose paths aren't UTF-8 aren't taken for one story" with scenarios {
  with_tool(() => {
    write_file(salt_path(), "siege before reign")
    write_file(river_path(), "# Notes\nflood before exile\n[Song]")
    for command in ["import", "revise", "check"] {
      expect run_leaving_world("{command} {salt_path()}") == trouble("����.tale:1: {needs_title}")
      expect run_leaving_world("{command} {river_path()}") == trouble("����.tale:2: {needs_title}")
    }

    write_file(salt_path(), "[Salt]\nsiege before reign")
    write_file(river_path(), "# Notes\n[River]\nflood before exile")
    expect run_command("import {salt_path()} {river_path()}").exit_code == 0
    expect run_leaving_world("revise {river_path()}").stdout
      == "1 story revised: 1 kept, 0 retracted, 0 added.\n" + caveat
  })
}

test "a path is made safe to print where it's cited" with scenarios {
  with_tool(() => {
    path = each(salt_path(), "\u{1b}\u{1b}\t\u{202e}.tale")
    write_file(path, "[Salt]\na before a")
    expect run_command("check '{path}'").stdout.contains("\n  ����.tale:2  [Salt] a before a\n")
  })
}

// What printing, trimming or matching names might lose from a path.
fn odd_pieces() -> List<Text> {
  pieces: List<Text> = [
    "",
    " ",
    "\u{a0}",
    "\u{feff}",
    "\u{200b}",
    "\t",
    "\u{1b}",
    "\u{200e}",
    "\u{fffd}",
    "é",
    "É",
    "e\u{301}",
  ]
  pieces + [system.decode_file_name([0xe8]), system.decode_file_name([0xe9])]
}

test "whatever the paths of untitled tales, revising one leaves the others alone" with scenarios {
  with_tool(() => {
    (start, end) = each(("", "ab"), ("a", "b"), ("ab", ""))
    paths = odd_pieces().map(piece => start + piece + end)
    for at, path in paths {
      write_file(path, "e{at} before exile")
      exit_code = run_command("import '{path}'").exit_code
      is_listed = run_command("list").stdout.contains("[{path}]\ne{at} before exile")
      expect exit_code == if is_listed { 0 } else { 2 }
    }

    for path in paths { _ = run_leaving_world("revise '{path}'") }
    expect run_command("list").stdout.contains("[{start}é{end}]")
  })
}
