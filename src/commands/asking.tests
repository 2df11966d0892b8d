// The `ask` and `list` commands.
import server/scenarios { run_command, write_file }
import /src/main { printed, trouble, with_tool }

test "ask lists what's left, and why" with scenarios {
  with_tool(() => {
    expect run_command("ask siege reign") == trouble("world.tales: no such file or folder")
    _ = run_command("import salt")
    expect run_command("ask plague Reign") == printed("""
      How plague may relate to Reign (5 of 13 not ruled out):
        during         began and ended partway through Reign
        finishes       began partway through Reign, and ended with it
        after          began after Reign ended
        met-by         began just as Reign ended
        overlapped-by  began partway through Reign, and outlasted it
      What isn't ruled out may still be impossible.
      """)

    _ = run_command("add Aside 'feast after plague'")
    expect run_command("ask --why exile plague") == printed("""
      How exile may relate to plague (1 of 13 not ruled out):
        after  began after plague ended
      The rest are ruled out by:
        #1  [The Salt Chronicle] siege began during reign and ended before exile
        #2  [The Salt Chronicle] plague during siege
      What isn't ruled out may still be impossible.
      """)

    expect run_command("ask --why feast exile") == run_command("ask feast exile")
    expect run_command("ask siege dragon") == trouble("no statement mentions dragon")
  })
}

test "a listing can be imported, whatever its names and titles" with scenarios {
  with_tool(() => {
    expect run_command(`add '[Book] #2 "Ansa' '"[war] #1" before Ægir'`).exit_code == 0
    listing = run_command("list").stdout
    write_file("listing", listing)
    expect run_command("-w copy import listing").exit_code == 0
    expect run_command("-w copy list").stdout == listing
  })
}
