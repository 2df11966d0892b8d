// Runs that share a world with other runs, and with programs that take no lock.
import sim
import server/scenarios { check_concurrent, main_host, read_file_bytes, run_command, write_file }
import /src/main { both_drafts, files_on_disk, with_first_draft, with_tool }

// Each pair of these is run on the same world, with one paused at each of its file operations.
table Concurrent | arguments: Str {
  one_way        | "add One 'siege before feast'"
  other_way      | "add Other 'feast before plague'"
  song           | "import song"
  retract        | "retract 2"
  ask            | "ask siege feast"
}

test "two editors at once act as if one went first" (first: Concurrent, second: Concurrent)
    with scenarios {
  set_time_limit(120s)
  with_tool(() => {
    _ = run_command("import salt")
    check_concurrent(first.arguments, second.arguments)
  })
}

test "two editors can start a world at once" with scenarios {
  with_tool(() => check_concurrent("import salt", "import song", reads: ["list"]))
}

test "a revision and another editor's change act as if one went first" with scenarios {
  set_time_limit(120s)
  with_first_draft(() => {
    write_file("both.tale", both_drafts)
    other = each("revise salt.tale", "add Song 'feast after wedding'", "retract 2", "list")
    (first, second) = each(("revise both.tale", other), (other, "revise both.tale"))
    check_concurrent(first, second, reads: ["list"])
  })
}

test "a replacement and another editor's change act as if one went first" with scenarios {
  set_time_limit(120s)
  with_first_draft(() => {
    replacing = "replace 2 'plague after siege'"
    other = each("replace 2 'plague meets siege'", "add Song 'plague during reign'", "list")
    (first, second) = each((replacing, other), (other, replacing))
    check_concurrent(first, second, reads: ["list"])
  })
}

// Makes world.tales, and returns it with a later version that has another editor's statement too.
fn ours_and_theirs() -> (List<u8>, List<u8>) {
  _ = run_command("import salt")
  ours = read_file_bytes("world.tales") else panic("it's saved")
  _ = run_command("add Them 'feast after reign and after siege and after plague'")
  theirs = read_file_bytes("world.tales") else panic("it's saved")
  write_file("world.tales", ours)
  (ours, theirs)
}

test "a world that's copied over the file during a run keeps its statements" with scenarios {
  with_tool(() => {
    (_, theirs) = ours_and_theirs()
    command = each("add Song 'exile meets return'", "retract 2")

    // By this operation, the run has checked the file and has yet to write.
    (result, copied) = sim.pause_at_file_operation(
      15,
      1m,
      () => run_command(command),
      _ => { write_file("world.tales", theirs) },
    )

    expect copied is not none and result.exit_code == 0
    expect run_command("list").stdout.contains("[Them]")
  })
}

// Another program, which takes no lock, overwrites the world or renames a file to its name.
fn put_in_place(contents: [u8], by_rename: Bool) {
  if not by_rename { return write_file("world.tales", contents) }
  main_host().edit_disk(disk => {
    disk.write_file("incoming", contents)
    with Fs = edit disk {
      expect Fs.rename(:path("incoming"), :path("world.tales")) is :done
    }
  })
}

test "until a run writes, whatever is put in the world's place counts as having come first"
    with scenarios {
  set_time_limit(120s)
  with_tool(() => {
    (ours, theirs) = ours_and_theirs()
    command = each("add Song 'exile meets return'", "import song", "retract 2")
    by_rename = each(false, true)
    files_before = files_on_disk()
    write_file("world.tales", theirs)
    expected = (run_command(command), run_command("list"))

    var operation = 1
    loop {
      // No program can notice a change that comes just before its first write.
      write_file("world.tales", ours)
      (_, has_written) = sim.pause_at_file_operation(
        operation + 1,
        1m,
        () => run_command(command),
        _ => { files_on_disk() != files_before },
      )

      if has_written != false { break }
      write_file("world.tales", ours)
      (result, _) = sim.pause_at_file_operation(
        operation,
        1m,
        () => run_command(command),
        _ => { put_in_place(theirs, by_rename) },
      )

      expect (result, run_command("list")) == expected
      operation += 1
    }

    expect operation > 15
  })
}
