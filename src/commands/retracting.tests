// The `retract` command.
import server/scenarios { run_command }
import /src/main { printed, trouble, with_tool }

test "a retracted statement takes its conclusions with it, but not its number" with scenarios {
  with_tool(() => {
    expect run_command("retract 1") == trouble("world.tales: no such file or folder")
    expect run_command("import salt song").exit_code == 1
    expect run_command("retract 1 9") == trouble("there's no statement #9")
    expect run_command("retract 4 1") == printed("""
      Retracted:
        #1  [The Salt Chronicle] siege began during reign and ended before exile
        #4  [Song of Return] feast starts return
      """)

    expect run_command("ask siege reign") == trouble("no statement mentions reign")
    expect run_command("import song").exit_code == 0
    expect run_command("list") == printed("""
      [The Salt Chronicle]
      plague during siege  #2

      [Song of Return]
      exile meets return  #3
      return before reign  #5
      feast starts return  #6
      """)
  })
}

test "a statement that added nothing can be retracted, and made again" with scenarios {
  with_tool(() => {
    _ = run_command("import salt")
    _ = run_command("add Echo 'siege before exile'")
    expect run_command("retract 3") == printed("Retracted:\n  #3  [Echo] siege before exile")
    expect run_command("retract 3") == trouble("there's no statement #3")
    expect not run_command("list").stdout.contains("Echo")
    expect run_command("add Echo 'siege before exile'").stdout
      .starts_with("1 statement added as #4")
    expect run_command("retract 1").exit_code == 0
    expect run_command("ask --why siege exile").stdout
      .contains("by:\n  #4  [Echo] siege before exile\nW")
    expect run_command("retract 4").exit_code == 0
    expect run_command("list") == printed("[The Salt Chronicle]\nplague during siege  #2")
  })
}

test "a retraction can go back to just after a new event whose log is empty" with scenarios {
  with_tool(() => {
    for statement in ["a before b", "c equals c", "a before c"] {
      expect run_command("add Tale '{statement}'").exit_code == 0
    }

    expect run_command("retract 3").exit_code == 0
    expect run_command("ask a c").stdout.contains("13 of 13")
  })
}

test "a first event whose name begins with a byte-order mark survives a retraction" with scenarios {
  with_tool(() => {
    for other in ["exile", "feast"] {
      expect run_command("add Tale '\"\u{feff}siege\" before {other}'").exit_code == 0
    }

    expect run_command("retract 1").exit_code == 0
    expect run_command("ask '\u{feff}siege' feast").stdout.contains("1 of 13")
  })
}
