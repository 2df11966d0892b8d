// Runs that are killed, lose power or meet a failing disk, and the runs that come after them.
import server/scenarios { check_all_or_nothing, read_file_bytes, run_command, write_file }
import /src/fixtures { misread }
import /src/main { both_drafts, run_leaving_world, with_first_draft, with_tool }

test "whatever fails, the world is the old one or the new one" with scenarios {
  set_time_limit(120s)
  with_tool(() => {
    _ = run_command("import salt")
    check_all_or_nothing(each("add Song 'exile meets return'", "retract 1"), reads: [
      "ask siege return", "list",
    ])
  })
}

test "whatever fails, a world that has been added to or is being made is whole" with scenarios {
  set_time_limit(120s)
  with_tool(() => {
    if each(true, false) {
      _ = run_command("import salt")
      _ = run_command("add Song 'exile meets return'")
    }

    check_all_or_nothing("add Song 'return after reign'", reads: ["ask --why reign return", "list"])
  })
}

test "whatever fails, every story is revised or none is" with scenarios {
  set_time_limit(120s)
  with_first_draft(() => {
    if each(false, true) { write_file("world.tales", misread) }
    write_file("both.tale", both_drafts)
    check_all_or_nothing("revise both.tale", reads: ["ask wedding exile", "list"])
  })
}

test "whatever fails, a revision that's added to the file's end is whole" with scenarios {
  set_time_limit(120s)
  with_first_draft(() => {
    // This adds nothing new, so dropping it narrows nothing again.
    _ = run_command("add Echo 'siege before exile'")
    write_file("echo.tale", "[Echo]\nfeast after wedding\nfeast meets famine")
    check_all_or_nothing("revise echo.tale", reads: ["ask famine siege", "list"])
  })
}

test "whatever fails, a statement is replaced or left as it was" with scenarios {
  set_time_limit(120s)
  with_first_draft(() => {
    // This adds nothing new, so its replacement is added to the file's end.
    _ = run_command("add Echo 'siege before exile'")
    (is_earlier, number) = each((false, 2), (false, 6), (true, 2))
    if is_earlier { write_file("world.tales", misread) }
    check_all_or_nothing("replace {number} 'famine after siege'", reads: [
      "ask famine reign", "list",
    ])
  })
}

// Makes it look as if a run had stopped while adding to world.tales, and returns the file's bytes.
// The test runs once with the world that's there, and once with an earlier version's.
fn cut_off_last_addition() -> List<u8> {
  var file = each(read_file_bytes("world.tales") else panic("it's saved"), copy misread)
  file[8] +%= 0x6b  // The header's first turn moves on, and its last doesn't (see archive).
  write_file("world.tales", file)
  file
}

test "a world whose last addition was cut off is saved to vouch for a statement, not to reject one"
    with scenarios {
  with_tool(() => {
    _ = run_command("add Salt 'siege began during or after reign'")
    file = cut_off_last_addition()
    expect run_leaving_world("add Song 'siege before reign'").exit_code == 1
    expect run_command("add Salt 'siege began during or after reign'").stdout
      .starts_with("0 statements added, 1 already there")
    expect read_file_bytes("world.tales") != file
  })
}

test "a world whose last addition was cut off is saved to keep a statement, not to reject one"
    with scenarios {
  with_tool(() => {
    _ = run_command("import salt")
    file = cut_off_last_addition()
    listing = run_command("list").stdout
    write_file("t", listing + "a before a")
    expect run_leaving_world("revise t").exit_code == 1
    write_file("t", listing)
    expect run_command("revise t").exit_code == 0
    expect read_file_bytes("world.tales") != file
  })
}

test "a world whose last addition was cut off is saved to keep a statement's own words"
    with scenarios {
  with_tool(() => {
    _ = run_command("add Salt 'siege began during or after reign'")
    file = cut_off_last_addition()
    expect run_leaving_world("replace 1 'a before a'").exit_code == 1
    expect run_command("replace 1 'siege began during or after reign'").exit_code == 0
    expect read_file_bytes("world.tales") != file
  })
}
