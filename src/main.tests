// These tests run the real main on a simulated machine.
import server/scenarios { CommandResult, run_command, start_command, write_file }

const salt = """
  [The Salt Chronicle]
  siege began during reign and ended before exile
  plague during siege
  """

const song = """
  [Song of Return]
  exile meets return
  return before reign  # The singer has this wrong.
  feast starts return
  """

const caveat = "No contradiction found, which doesn't prove that there is none.\n"

fn with_tool(scene: fn()) {
  scenarios.run(main, autostart: false, files: [("salt", salt), ("song", song)], scene)
}

fn printed(lines: Str, exit_code: Int = 0) -> CommandResult {
  CommandResult { exit_code, stdout: lines + "\n" }
}

fn trouble(message: Str) -> CommandResult {
  CommandResult { exit_code: 2, stderr: "tales: {message}\n" }
}

test "check finds that two tales can't both be true" with scenarios {
  with_tool(() => {
    expect run_command("check salt").stdout == "2 statements would be added.\n" + caveat
    expect run_command("check song").stdout == "3 statements would be added.\n" + caveat
    expect run_command("check salt song") == printed(
      """
        Contradiction. These can't all be true, so the last is rejected:
          salt:2  [The Salt Chronicle] siege began during reign and ended before exile
          song:2  [Song of Return] exile meets return
          song:3  [Song of Return] return before reign

        4 statements would be added, 1 rejected.
        """,
      exit_code: 1,
    )
  })
}

// A reign has two ends, so three wars that never touch can't each be at one. No triangle shows it.
test "a contradiction that narrowing misses isn't called consistent" with scenarios {
  with_tool(() => {
    write_file(
      "wars",
      """
        a starts or finishes reign and before or after b and before or after c
        b starts or finishes reign and before or after c
        c starts or finishes reign
        """,
    )

    expect run_command("check wars")
      == CommandResult { stdout: "3 statements would be added.\n" + caveat }
  })
}

test "a tale that can't be read is trouble, and not a contradiction" with scenarios {
  with_tool(() => {
    write_file("typo", "a before b\nb before")
    expect run_command("check typo")
      == trouble("typo:2: expected an event's name, but found the end")
    expect run_command("check lost") == trouble("lost: no such file or folder")
    expect run_command("check").exit_code == 2
    expect run_command("--help").stdout.contains("usage")
  })
}

test "a reader that goes away ends the tool with 141" with scenarios {
  with_tool(() => {
    process = start_command("check salt")
    process.close_output()
    expect process.wait_for_exit(1m) == 141
  })
}
