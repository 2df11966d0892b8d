// The `revise` command.
import server/scenarios { CommandResult, run_command, write_file }
import /src/main {
  curly_war, no_story, printed, run_leaving_world, trouble, with_first_draft, with_tool,
}

test "a revision keeps a story's unchanged lines, retracts the rest, and adds the new ones"
    with scenarios {
  with_first_draft(() => {
    expect run_leaving_world("revise --dry-run salt.tale") == printed("""
      Would retract:
        #2  [Salt] plague during siege
        #3  [Salt] "Feast of Lamps" before plague
      Would add:
        salt.tale:2  [Salt] Plague after siege
        salt.tale:4  [Salt] famine during plague
      1 story would be revised: 1 kept, 2 retracted, 2 added.
      New events: famine.
      Events no longer mentioned: Feast of Lamps.
      No contradiction found, which doesn't prove that there is none.
      """)

    expect run_command("revise salt.tale") == printed("""
      Retracted:
        #2  [Salt] plague during siege
        #3  [Salt] "Feast of Lamps" before plague
      Added:
        #6  [Salt] Plague after siege
        #7  [Salt] famine during plague
      1 story revised: 1 kept, 2 retracted, 2 added.
      New events: famine.
      Events no longer mentioned: Feast of Lamps.
      No contradiction found, which doesn't prove that there is none.
      """)
  })
}

test "a rejected line stops the revision of every story" with scenarios {
  with_first_draft(() => {
    _ = run_command("revise salt.tale")
    write_file(
      "bad.tale",
      """
        [Salt]
        siege began during reign and ended before exile
        plague before siege
        [Song]
        return before crowning
        crowning before reign
        exile meets return
        plague after siege
        """,
    )

    expect run_leaving_world("revise {each("", "-n")} bad.tale") == printed(
      """
        Contradiction. These can't all be true, so the last is rejected:
          #1          [Salt] siege began during reign and ended before exile
          #4          [Song] exile meets return
          bad.tale:5  [Song] return before crowning
          bad.tale:6  [Song] crowning before reign

        Contradiction. These can't all be true, so the last is rejected:
          bad.tale:3  [Salt] plague before siege
          bad.tale:8  [Song] plague after siege

        Nothing was revised: 2 statements rejected.
        """,
      exit_code: 1,
    )
  })
}

test "a draft can be spread over files, withdraw its story, or change nothing" with scenarios {
  with_first_draft(() => {
    _ = run_command("revise salt.tale")
    write_file(
      "a.tale",
      """
        [Salt]
        famine during plague
        exile meets return
        [Song]
        """,
    )

    write_file(
      "b.tale",
      """
        [Salt]
        Plague after siege
        exile meets return
        famine during plague
        siege began during reign and ended before exile
        """,
    )

    expect run_command("revise a.tale b.tale") == printed("""
      Retracted:
        #4  [Song] exile meets return
        #5  [Song] wedding after return
      Added:
        #8  [Salt] exile meets return
      2 stories revised: 3 kept, 2 retracted, 1 added.
      Events no longer mentioned: wedding.
      No contradiction found, which doesn't prove that there is none.
      """)

    write_file(
      "all.tale",
      """
        [Salt]
        siege began during reign and ended before exile  #1
        Plague after siege  #6
        famine during plague  #7
        exile meets return  #8
        """,
    )

    expect run_leaving_world("revise all.tale") == printed("""
      1 story revised: 4 kept, 0 retracted, 0 added.
      No contradiction found, which doesn't prove that there is none.
      """)

    expect run_command("list") == printed("""
      [Salt]
      siege began during reign and ended before exile  #1
      Plague after siege  #6
      famine during plague  #7
      exile meets return  #8
      """)
  })
}

test "an unknown story, an unreadable line or a blank file revises nothing" with scenarios {
  with_first_draft(() => {
    (text, message) = each(
      ("[Song]\n[Slat]\nplague before siege\n", "there's {no_story("Slat")}"),
      ("plague before siege\n[Song]", "there's {no_story("typo.tale")}"),
      ("[Song]\na before", "typo.tale:2: expected an event's name, but found the end"),
      ("[Song]\n“war” before exile", "typo.tale:2: {curly_war}"),
      ("\n# To do\n", "typo.tale: a draft needs a title or a statement"),
    )

    write_file("typo.tale", text)
    expect run_leaving_world("revise {each("", "-n")} salt.tale typo.tale") == trouble(message)
  })
}

test "a revision makes no world" with scenarios {
  with_tool(() => {
    expect run_leaving_world("revise {each("", "-n")} song")
      == trouble("there's {no_story("Song of Return")}")
  })
}

test "a repeated line is rejected once, and by no statement that's dropped" with scenarios {
  with_first_draft(() => {
    write_file("t", "[Song]\nreturn after exile\nreturn before exile\nreturn before exile")
    expect run_leaving_world("revise t") == printed(
      """
        Contradiction. These can't all be true, so the last is rejected:
          t:2  [Song] return after exile
          t:3  [Song] return before exile

        Nothing was revised: 1 statement rejected.
        """,
      exit_code: 1,
    )
  })
}

test "every story can be withdrawn, and their numbers aren't given again" with scenarios {
  with_first_draft(() => {
    write_file("none", "[Song]\n[Salt]")
    expect run_command("revise none").stdout.contains("""
      2 stories revised: 0 kept, 5 retracted, 0 added.
      Events no longer mentioned: siege, reign, exile, plague, Feast of Lamps, return, wedding.
      """)
    expect run_command("list") == CommandResult {}
    expect run_command("add Song 'a before b'").stdout.starts_with("1 statement added as #6")
  })
}

fn chain_of(letter: Str) -> Text {
  List.filled_by(11, at => "{letter}{at} before {letter}{at + 1}\n").join("")
}

test "a story with no title can be revised, and each line of events names ten" with scenarios {
  with_tool(() => {
    write_file("chain", chain_of("a"))
    _ = run_command("import chain")
    write_file("chain", chain_of("b"))
    expect run_command("revise chain").stdout.contains("""
      1 story revised: 0 kept, 11 retracted, 11 added.
      New events: b0, b1, b2, b3, b4, b5, b6, b7, b8, b9 and 2 more.
      Events no longer mentioned: a0, a1, a2, a3, a4, a5, a6, a7, a8, a9 and 2 more.
      """)
  })
}
