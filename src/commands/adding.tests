// The `check`, `add` and `import` commands.
import server/scenarios { CommandResult, run_command, write_file }
import /src/main { caveat, printed, run_leaving_world, trouble, with_tool }

test "check finds that two tales can't both be true" with scenarios {
  with_tool(() => {
    expect run_command("check salt").stdout
      == "2 statements would be added.\nNew events: siege, reign, exile, plague.\n" + caveat
    expect run_command("check song").stdout
      == "3 statements would be added.\nNew events: exile, return, reign, feast.\n" + caveat
    expect run_command("check salt song") == printed(
      """
        Contradiction. These can't all be true, so the last is rejected:
          salt:2  [The Salt Chronicle] siege began during reign and ended before exile
          song:2  [Song of Return] exile meets return
          song:3  [Song of Return] return before reign

        4 statements would be added, 1 rejected.
        New events: siege, reign, exile, plague, return, feast.
        """,
      exit_code: 1,
    )
  })
}

// A reign has two ends, so three wars that never touch can't each be at one. No triangle shows it.
test "a contradiction that narrowing misses isn't called consistent" with scenarios {
  with_tool(() => {
    write_file(
      "wars",
      """
        a starts or finishes reign and before or after b and before or after c
        b starts or finishes reign and before or after c
        c starts or finishes reign
        """,
    )

    expect run_command("check wars") == CommandResult {
      stdout: "3 statements would be added.\nNew events: a, reign, b, c.\n" + caveat,
    }
  })
}

test "a loop among 992 events cites all of its statements, whatever else they say" with scenarios {
  with_tool(() => {
    wars = ["before or during", "before or after", "before or during"]
    lines = List.filled_by(99, at => {
      events = List.filled_by(9, event => " and contains e{at}.{event}").join("")
      war = if wars.get(at) is some(ways) { " and {ways} war" } else { "" }
      "reign{at} before reign{at + 1}{events}{war}\n"
    })

    write_file("kings.tale", "[Kings]\n" + lines.join(""))
    write_file("song.tale", "[Song]\nreign99 before reign0\n")
    rows = List.filled_by(99, at => "  {"kings.tale:{at + 2}".pad_end(14)}  [Kings] {lines[at]}")
    expect run_command("check kings.tale song.tale") == printed(
      """
        Contradiction. These can't all be true, so the last is rejected:
        {rows.join("")}  song.tale:2     [Song] reign99 before reign0

        99 statements would be added, 1 rejected.
        New events: reign0, reign1, e0.0, e0.1, e0.2, e0.3, e0.4, e0.5, e0.6, e0.7 and 982 more.
        """,
      exit_code: 1,
    )
  })
}

test "a world keeps what's accepted, and cites it in later runs" with scenarios {
  with_tool(() => {
    expect run_command("import salt") == CommandResult {
      stdout: "2 statements added as #1 to #2.\nNew events: siege, reign, exile, plague.\n"
        + caveat,
    }

    expect run_command("add Song 'exile meets return'")
      == CommandResult { stdout: "1 statement added as #3.\nNew events: return.\n" + caveat }

    expect run_leaving_world("add Rumor 'return meets ghost and before reign'") == printed(
      """
        Contradiction. These can't all be true, so the last is rejected:
          #1   [The Salt Chronicle] siege began during reign and ended before exile
          #3   [Song] exile meets return
          new  [Rumor] return meets ghost and before reign

        0 statements added, 1 rejected.
        """,
      exit_code: 1,
    )

    expect run_leaving_world("import salt").stdout
      == "0 statements added, 2 already there.\n" + caveat
    expect run_leaving_world("add --dry-run Song 'return after plague'").stdout
      == "1 statement would be added.\n" + caveat
    expect run_leaving_world("import --dry-run song").exit_code == 1
    expect run_command("--world other add Rumor 'return before reign'").exit_code == 0
  })
}

test "no world is made for a statement that's rejected, unreadable or only tried" with scenarios {
  with_tool(() => {
    expect run_leaving_world("add Rumor 'a before a'") == printed(
      """
        Contradiction. This can't be true:
          new  [Rumor] a before a

        0 statements added, 1 rejected.
        """,
      exit_code: 1,
    )

    expect run_leaving_world("add ' ' 'a before b'")
      == trouble("a story's title can't be blank or have control characters")
    expect run_leaving_world("import salt lost") == trouble("lost: no such file or folder")
    expect run_leaving_world("import -n salt").exit_code == 0
  })
}

test "a trial run cites the world's statements by number, and its own by their lines"
    with scenarios {
  with_tool(() => {
    _ = run_command("import salt")
    write_file("draft", "[Song]\nexile before siege\nexile meets return\nreturn before reign")
    expect run_command("import --dry-run draft").stdout.contains("""
        #1       [The Salt Chronicle] siege began during reign and ended before exile
        draft:3  [Song] exile meets return
        draft:4  [Song] return before reign
      """)
    expect run_command("ask '' siege") == trouble("no statement mentions ")
  })
}

test "a file that isn't a world is left alone" with scenarios {
  with_tool(() => {
    expect run_leaving_world("-w salt import song")
      == trouble("the world's file is damaged, or isn't a world")
  })
}

test "a dry run tries a tale against the world, and check ignores the world" with scenarios {
  with_tool(() => {
    write_file(
      "salt.tale",
      "siege during reign\r\n[Song]\r\nreign before exile\r\n"
        + "exile meets return\r\nreturn before feast\r\n",
    )
    expect run_command("--world realm.tales import salt.tale") == printed("""
      4 statements added as #1 to #4.
      New events: siege, reign, exile, return, feast.
      No contradiction found, which doesn't prove that there is none.
      """)

    write_file(
      "rumor.tale",
      "[Song]\nreign before exile\n[Rumor]\nexile before siege\nflood after feast\n",
    )
    expect run_leaving_world("--world realm.tales import --dry-run rumor.tale") == printed(
      """
        Contradiction. These can't all be true, so the last is rejected:
          #1            [salt.tale] siege during reign
          #2            [Song] reign before exile
          rumor.tale:4  [Rumor] exile before siege

        1 statement would be added, 1 already there, 1 rejected.
        New events: flood.
        """,
      exit_code: 1,
    )

    expect run_leaving_world("--world realm.tales check rumor.tale") == printed("""
      3 statements would be added.
      New events: reign, exile, siege, flood, feast.
      No contradiction found, which doesn't prove that there is none.
      """)

    // The rumor fits once a statement that was cited against it has gone.
    expect run_leaving_world("--world realm.tales retract 2 5")
      == trouble("there's no statement #5")
    expect run_command("--world realm.tales retract 4 2") == printed("""
      Retracted:
        #2  [Song] reign before exile
        #4  [Song] return before feast
      """)

    expect run_command("--world realm.tales ask siege feast")
      == trouble("no statement mentions feast")
    expect run_command("--world realm.tales add Rumor 'exile before siege'")
      == CommandResult { stdout: "1 statement added as #5.\n" + caveat }
  })
}
