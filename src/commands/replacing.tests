// The `replace` command.
import server/scenarios { run_command, write_file }
import /src/main {
  caveat, curly_war, first_draft, printed, run_leaving_world, trouble, with_first_draft, with_tool,
}

test "a replacement retracts one statement, and offers the new words to its story" with scenarios {
  with_tool(() => {
    write_file("both.tale", first_draft.replace("[Song]", "[The Song of Return]"))
    expect run_command("import both.tale") == printed("""
      5 statements added as #1 to #5.
      New events: siege, reign, exile, plague, Feast of Lamps, return, wedding.
      No contradiction found, which doesn't prove that there is none.
      """)

    expect run_leaving_world("replace --dry-run 2 'Plague after siege'") == printed("""
      Would retract:
        #2  [Salt] plague during siege
      Would add:
        new  [Salt] Plague after siege
      No contradiction found, which doesn't prove that there is none.
      """)

    expect run_command("replace 3 'famine during plague'") == printed("""
      Retracted:
        #3  [Salt] "Feast of Lamps" before plague
      Added:
        #6  [Salt] famine during plague
      New events: famine.
      Events no longer mentioned: Feast of Lamps.
      No contradiction found, which doesn't prove that there is none.
      """)

    expect run_command("replace 5 'wedding before return'") == printed("""
      Retracted:
        #5  [The Song of Return] wedding after return
      Added:
        #7  [The Song of Return] wedding before return
      No contradiction found, which doesn't prove that there is none.
      """)

    expect run_leaving_world("replace 3 'famine after plague'")
      == trouble("there's no statement #3")
    expect run_leaving_world("replace 4 'exile meets return'") == printed("""
      Already there:
        #4  [The Song of Return] exile meets return
      No contradiction found, which doesn't prove that there is none.
      """)

    expect run_command("replace 6 'plague during siege'") == printed("""
      Retracted:
        #6  [Salt] famine during plague
      Already there:
        #2  [Salt] plague during siege
      Events no longer mentioned: famine.
      No contradiction found, which doesn't prove that there is none.
      """)

    expect run_command("list") == printed("""
      [Salt]
      siege began during reign and ended before exile  #1
      plague during siege  #2

      [The Song of Return]
      exile meets return  #4
      wedding before return  #7
      """)
  })
}

test "rejected words leave the statement that they'd have replaced, and don't cite it"
    with scenarios {
  with_first_draft(() => {
    command = "replace {each("", "-n")} 5"
    expect run_leaving_world("{command} 'wedding before return and meets ghost and equals return'")
      == printed(
        """
          Contradiction. This can't be true:
            new  [Song] wedding before return and meets ghost and equals return

          Nothing was replaced: 1 statement rejected.
          """,
        exit_code: 1,
      )

    expect run_leaving_world("{command} 'return before plague'") == printed(
      """
        Contradiction. These can't all be true, so the last is rejected:
          #1   [Salt] siege began during reign and ended before exile
          #2   [Salt] plague during siege
          #4   [Song] exile meets return
          new  [Song] return before plague

        Nothing was replaced: 1 statement rejected.
        """,
      exit_code: 1,
    )
  })
}

test "words are already there only if the same story has them, in a dry run too" with scenarios {
  with_first_draft(() => {
    expect run_leaving_world("replace -n 5 'exile meets return'") == printed("""
      Would retract:
        #5  [Song] wedding after return
      Already there:
        #4  [Song] exile meets return
      Events no longer mentioned: wedding.
      No contradiction found, which doesn't prove that there is none.
      """)

    expect run_leaving_world("replace -n 4 ' exile meets return '").stdout
      == "Already there:\n  #4  [Song] exile meets return\n" + caveat
    expect run_command("replace 3 'exile meets return'").stdout
      .contains("Added:\n  #6  [Salt] exile meets return\n")
  })
}

test "unreadable words, an unknown number or a missing world replace nothing" with scenarios {
  with_first_draft(() => {
    (arguments, message) = each(
      ("replace 2 'plague before'", "expected an event's name, but found the end"),
      ("replace 2 '“war” before exile'", curly_war),
      ("replace 6 'a before b'", "there's no statement #6"),
      ("-w lost replace 1 'a before b'", "lost: no such file or folder"),
      ("-w lost replace 1 '“war” before exile'", curly_war),
      ("-w salt replace 1 'a before b'", "the world's file is damaged, or isn't a world"),
    )

    expect run_leaving_world("{arguments} {each("", "-n")}") == trouble(message)
  })
}
