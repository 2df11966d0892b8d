// Every command, on worlds that earlier versions saved.
import server/scenarios {
  CommandResult, check_all_or_nothing, check_concurrent, read_file_bytes, run_command, write_file,
}
import /src/fixtures { conflicted, lenient, misread }
import /src/main {
  caveat, curly_war, needs_title, no_story, printed, run_leaving_world, salt_path, trouble,
  unpaired, with_tool,
}

test "a world that an earlier version saved is left as it is until it changes" with scenarios {
  with_tool(() => {
    write_file("world.tales", misread)
    listing = run_leaving_world("list").stdout
    expect run_leaving_world("ask --why exile 'Feast of Lamps'").stdout
      .contains("  #4  [Song] exile")
    expect run_leaving_world("add -n Song 'exile meets return'").exit_code == 0
    expect run_leaving_world("add Song 'siege before reign'").exit_code == 1
    expect run_leaving_world("retract 3") == trouble("there's no statement #3")

    expect run_command("add Song 'exile meets return'").exit_code == 0
    expect read_file_bytes("world.tales")?.starts_with("Tales 3") == true
    expect run_command("list").stdout == listing + "exile meets return  #9\n"
  })
}

test "an earlier version's world is converted by a revision only if that changes it"
    with scenarios {
  with_tool(() => {
    write_file("world.tales", misread)
    write_file("listing", run_command("list").stdout)
    expect run_leaving_world("revise listing").stdout
      == "2 stories revised: 5 kept, 0 retracted, 0 added.\n" + caveat

    write_file("t", "[Song]\nsiege before reign")
    expect run_leaving_world("revise t").exit_code == 1
    write_file("t", "[Song]\nreign meets siege\n“war” before famine.")
    expect run_leaving_world("revise -n t").exit_code == 0
    expect run_command("revise t") == printed("""
      Retracted:
        #4  [Song] exile before "Feast of Lamps"
        #5  [Song] plague before "King’s  Fall"
      Added:
        #9  [Song] reign meets siege
      1 story revised: 1 kept, 2 retracted, 1 added.
      Events no longer mentioned: Feast of Lamps, plague.
      No contradiction found, which doesn't prove that there is none.
      """)

    // In another story, the same line would be new.
    write_file("moved", "[Song]\n[Salt]\n“war” before famine.")
    expect run_leaving_world("revise moved") == trouble("moved:3: {curly_war}")
    write_file("t", "[Song]")
    expect run_command("revise t").stdout.contains("no longer mentioned: “war”, famine..\n")
  })
}

test "an earlier version's world is converted by a replacement only if that changes it"
    with scenarios {
  with_tool(() => {
    write_file("world.tales", misread)
    expect run_leaving_world("replace 1 'siege began during or after reign'").stdout
      == "Already there:\n  #1  [Salt] siege began during or after reign\n" + caveat
    expect run_leaving_world("replace 3 'a before b'") == trouble("there's no statement #3")
    expect run_leaving_world("replace 7 'exile before plague'").exit_code == 1
    expect run_leaving_world("replace -n 7 'war before famine'").exit_code == 0
    expect run_command("replace 7 'war before famine'") == printed("""
      Retracted:
        #7  [Song] “war” before famine.
      Added:
        #9  [Song] war before famine
      New events: war, famine.
      Events no longer mentioned: “war”, famine..
      No contradiction found, which doesn't prove that there is none.
      """)
    expect read_file_bytes("world.tales")?.starts_with("Tales 3") == true
  })
}

test "whatever fails, a world that an earlier version saved is converted whole or not at all"
    with scenarios {
  set_time_limit(120s)
  with_tool(() => {
    write_file("world.tales", misread)
    check_all_or_nothing(each("add Song 'exile meets return'", "retract 1"), reads: ["list"])
  })
}

test "two editors can convert a world at once" with scenarios {
  with_tool(() => {
    write_file("world.tales", misread)
    check_concurrent("add Song 'exile meets return'", "retract 1", reads: ["list"])
  })
}

test "a world that an earlier version saved reads during or after as a new one does"
    with scenarios {
  with_tool(() => {
    write_file("world.tales", misread)
    expect run_command("ask siege reign").stdout.contains("met-by")
    expect run_command("add Song 'reign meets siege'").exit_code == 0
  })
}

test "a world that an earlier version saved joins the names that look the same" with scenarios {
  with_tool(() => {
    write_file("world.tales", misread)
    expect run_command("ask plague exile").stdout.contains("1 of 13")
    expect run_command("add Song 'exile before plague'").exit_code == 1
  })
}

test "saved statements keep their stray punctuation, and can be asked about and cited"
    with scenarios {
  with_tool(() => {
    write_file("world.tales", misread)
    if each(false, true) { expect run_command("retract 1").exit_code == 0 }
    cited = "[Song] “war” before famine.\n"
    expect run_command("ask --why “war” famine.").stdout.contains(cited)
    expect run_command(`add Rumor '"famine." before "“war”"'`).stdout.contains(cited)
    expect run_command("ask war famine.") == trouble("no statement mentions war")
  })
}

test "import skips a line that its story has, whatever its names, and check refuses it"
    with scenarios {
  with_tool(() => {
    write_file("world.tales", misread)
    if each(false, true) { expect run_command("retract 1").exit_code == 0 }
    write_file("old", "[Song]\n  “war” before famine.  #7\nexile meets return")
    expect run_command("check old") == trouble("old:2: {curly_war}")
    expect run_leaving_world("-w other import old") == trouble("old:2: {curly_war}")
    expect run_command("import -n old").stdout
      == "1 statement would be added, 1 already there.\nNew events: return.\n" + caveat
    expect run_command("import old").stdout
      == "1 statement added as #9, 1 already there.\nNew events: return.\n" + caveat

    expect run_command("retract 7").exit_code == 0
    expect run_command("import old") == trouble("old:2: {curly_war}")
  })
}

test "add and replace refuse a name that a new statement can't have, even if the story has it"
    with scenarios {
  with_tool(() => {
    write_file("world.tales", misread)
    command = each("add Song", "replace 7", "replace 4")
    expect run_leaving_world("{command} '“war” before famine.'") == trouble(curly_war)
  })
}

test "a saved line excuses no other, and the first that can't be read is reported" with scenarios {
  with_tool(() => {
    write_file("world.tales", misread)
    (lines, message) = each(
      ("“war”  before famine.\na before", "old:3: {curly_war}"),
      ("[Salt]\n“war” before famine.", "old:4: {curly_war}"),
      ("“war” before", "old:3: {curly_war}"),
      ("a before\nb before c.", "old:3: expected an event's name, but found the end"),
    )

    write_file("old", "[Song]\n“war” before famine.\n{lines}")
    expect run_leaving_world("import old lost") == trouble(message)
  })
}

test "a saved line that's retracted during an import doesn't come back as a new one"
    with scenarios {
  with_tool(() => {
    write_file("world.tales", misread)
    write_file("old", "[Song]\n“war” before famine.\nexile meets return")
    check_concurrent("import old", "retract 7", reads: ["list"])
  })
}

table Refused  | number: Int | text: Str                                   | pair: Str             | way: Str {
  two_readings | 1           | "siege began after plague and before exile" | "siege exile"         | "before"
  pasted_space | 2           | "flood began after reign\u{a0}began"        | "flood 'reign began'" | "after"
}

test "a saved statement that a new one can't copy keeps its meaning, and its place in its tale"
    with scenarios {
  with_tool(() => {
    write_file("world.tales", lenient)
    line = each(Refused.all)
    write_file("t", "[Salt]\n{line.text}")
    expect run_leaving_world("import t").stdout == "0 statements added, 1 already there.\n" + caveat
    for command in ["check t", "add Salt '{line.text}'", "replace {line.number} '{line.text}'"] {
      expect run_leaving_world(command).exit_code == 2
    }

    write_file("moved", "[Song]\n{line.text}")
    expect run_leaving_world("import moved").stderr.starts_with("tales: moved:2: ")

    answer = run_command("ask --why {line.pair}").stdout
    expect answer.contains("(1 of 13 not ruled out):\n  {line.way} ")
    expect answer.contains("#{line.number}  [Salt] {line.text}\n")
    expect run_command("revise t").stdout.contains("1 kept, 1 retracted, 0 added")
    expect run_command("ask --why {line.pair}").stdout == answer
  })
}

test "a saved title needn't pair its brackets, for as long as it has a statement" with scenarios {
  with_tool(() => {
    write_file("world.tales", lenient)
    (title, number) = each(("Salt] siege before reign # see [Song", 3), ("Book [2", 4))
    write_file("t", "[{title}]\na before b\nb before c")
    expect run_leaving_world("add -n '{title}' 'a before b'").exit_code == 0
    expect run_command("add ' {title}' 'a before b'").stdout.starts_with("1 statement added as #7.")
    expect run_command("import t").stdout.starts_with("1 statement added as #8, 1 already there.")
    expect run_command("replace {number} 'c before d'").stdout.contains("#9  [{title}] c before d")
    expect run_command("revise t").stdout.contains("2 kept, 1 retracted, 0 added")
    expect run_command("check t") == trouble("t:1: {unpaired(title)}")
    expect run_leaving_world("add 'Book [3' 'a before b'") == trouble(unpaired("Book [3"))

    write_file("withdrawn", "[{title}]")
    expect run_command("revise withdrawn").stdout.contains("0 kept, 2 retracted, 0 added")
    expect run_leaving_world("add '{title}' 'a before b'") == trouble(unpaired(title))
    expect run_leaving_world("import t") == trouble("t:1: {unpaired(title)}")
  })
}

test "a path's brackets have to pair up only if it names a new story" with scenarios {
  with_tool(() => {
    write_file("world.tales", lenient)
    for name in ["a[1.tale", "a[2.tale"] { write_file(name, "# Notes\np before q\nq before r") }
    command = each("import", "revise")
    expect run_leaving_world("{command} 'a[2.tale'")
      == trouble("a[2.tale:2: {unpaired("a[2.tale")}")
    expect run_command("{command} 'a[1.tale'").exit_code == 0
    write_file("a[2.tale", "[Salt]\np before q")
    expect run_command("{command} 'a[2.tale'").exit_code == 0
  })
}

test "a listing with statements and titles that new ones can't copy revises nothing"
    with scenarios {
  with_tool(() => {
    write_file("world.tales", lenient)
    write_file("listing", run_command("list").stdout)
    expect run_leaving_world("revise listing").stdout
      == "5 stories revised: 6 kept, 0 retracted, 0 added.\n" + caveat
  })
}

test "a saved title that's withdrawn during an add doesn't come back as a new one" with scenarios {
  with_tool(() => {
    write_file("world.tales", lenient)
    check_concurrent("add 'Book [2' 'a before b'", "retract 4", reads: ["list"])
  })
}

test "a story that was saved from a path that isn't UTF-8 needs its title" with scenarios {
  with_tool(() => {
    write_file("world.tales", lenient)
    command = "{each("import", "revise")} {salt_path()}"
    write_file(salt_path(), "siege before reign")
    expect run_leaving_world(command) == trouble("����.tale:1: {needs_title}")
    write_file(salt_path(), "[����.tale]\nsiege before reign")
    expect run_leaving_world(command).exit_code == 0
  })
}

const conflicts = """
  tales: this world's statements conflict, now that names that look the same are one event

  These can't all be true:
    #1  [Salt] "King's Fall" before exile
    #4  [Salt] exile before feast
    #5  [Song] feast before "King’s Fall"

  These can't all be true:
    #2  [Salt] siege meets reign
    #6  [Song] siege after re\u{ad}ign
  """

const advice =
  "Nothing was changed. One `retract` has to end them all, as the last of each would.\n"

test "a world whose statements now conflict can be listed, and other commands cite its conflicts"
    with scenarios {
  with_tool(() => {
    write_file("world.tales", conflicted)
    write_file("empty", "")
    command = each(
      "ask plague siege",
      "ask --why dragon siege",
      "add Song 'a before b'",
      "add -n Song 'a before b'",
      "add Salt 'siege meets reign'",
      "import song",
      "import empty",
      "retract 8",
    )

    expect run_leaving_world(command)
      == CommandResult { exit_code: 2, stderr: "{conflicts}\n\n{advice}" }
    expect run_leaving_world("list") == printed("""
      [Salt]
      "King's Fall" before exile  #1
      siege meets reign  #2
      exile before feast  #4

      [Song]
      feast before "King’s Fall"  #5
      siege after re\u{ad}ign  #6

      [Echo]
      siege before or meets reign  #7
      plague during siege  #8
      """)
  })
}

test "a retraction that would leave a conflict changes nothing, and cites what it would leave too"
    with scenarios {
  with_tool(() => {
    write_file("world.tales", conflicted)
    (numbers, more) = each(
      ("5", ""),
      ("5 6 3", "There's no statement #3.\n"),
      (
        "2 5",
        """
          These can't all be true:
            #6  [Song] siege after re\u{ad}ign
            #7  [Echo] siege before or meets reign


          """,
      ),
    )

    expect run_leaving_world("retract {numbers}")
      == CommandResult { exit_code: 2, stderr: "{conflicts}\n\n{more}{advice}" }
  })
}

test "a retraction that leaves no conflict brings the world back into use" with scenarios {
  with_tool(() => {
    write_file("world.tales", conflicted)
    expect run_command("retract 6 4 6") == printed("""
      Retracted:
        #4  [Salt] exile before feast
        #6  [Song] siege after re\u{ad}ign
      """)

    expect run_command("ask --why feast exile").stdout.contains("""
        #1  [Salt] "King's Fall" before exile
        #5  [Song] feast before "King’s Fall"
      """)
    expect run_command("add Song 'a before b'").stdout.starts_with("1 statement added as #9")
  })
}

test "a revision that would leave a conflict fails as its retraction would" with scenarios {
  with_tool(() => {
    write_file("world.tales", conflicted)
    (text, numbers) = each(
      (run_command("list").stdout, "8"),
      ("[Song]\nsiege after re\u{ad}ign\na before a", "5"),
      ("[Salt]", "1 2 4"),
    )

    write_file("t", text)
    result = run_leaving_world("revise {each("", "-n")} t")
    expect result.exit_code == 2 and result == run_command("retract {numbers}")
  })
}

test "an unknown story is named along with a world's conflicts" with scenarios {
  with_tool(() => {
    write_file("world.tales", conflicted)
    write_file("t", "[Song]\n[Slat]")
    expect run_leaving_world("revise t") == CommandResult {
      exit_code: 2,
      stderr: "{conflicts}\n\nThere's {no_story("Slat")}.\n{advice}",
    }
  })
}

test "a revision whose retractions end every conflict goes ahead" with scenarios {
  with_tool(() => {
    write_file("world.tales", conflicted)
    write_file("t", "[Song]\nfeast before exile")
    expect run_leaving_world("revise t").exit_code == 1
    write_file("t", "[Song]\nfeast meets siege")
    expect run_command("revise t").stdout.contains("Added:\n  #9  [Song] feast meets siege\n")
    expect run_command("ask exile reign").stdout.contains("1 of 13")
  })
}

test "a replacement that would leave a conflict fails as its retraction would" with scenarios {
  with_tool(() => {
    write_file("world.tales", conflicted)
    number = each(2, 3, 5, 8)
    result = run_leaving_world("replace {each("", "-n")} {number} 'a before b'")
    expect result.exit_code == 2 and result == run_command("retract {number}")
  })
}
