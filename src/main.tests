// Runs the real main on a simulated machine. The tests in commands/ do that with these helpers.
import server/scenarios { CommandResult, main_host, run_command, start_command, write_file }

const salt = """
  [The Salt Chronicle]
  siege began during reign and ended before exile
  plague during siege
  """

const song = """
  [Song of Return]
  exile meets return
  return before reign  # The singer has this wrong.
  feast starts return
  """

pub const first_draft = """
  [Salt]
  siege began during reign and ended before exile
  plague during siege
  "Feast of Lamps" before plague
  [Song]
  exile meets return
  wedding after return
  """

const second_draft = """
  [Salt]
  Plague after siege
  siege began during reign and ended before exile  # as it was
  famine during plague
  """

// It moves a line from one story to another.
pub const both_drafts =
  "[Salt]\nplague during siege\nexile meets return\n[Song]\nwedding before return"

pub const caveat = "No contradiction found, which doesn't prove that there is none.\n"

pub fn with_tool(scene: fn()) {
  scenarios.run(main, autostart: false, files: [("salt", salt), ("song", song)], scene)
}

pub fn with_first_draft(scene: fn()) {
  with_tool(() => {
    write_file("first.tale", first_draft)
    write_file("salt.tale", second_draft)
    expect run_command("import first.tale").stdout.starts_with("5 statements added as #1 to #5.")
    scene()
  })
}

pub fn files_on_disk() -> Map<Text, List<u8>> { main_host().edit_disk(disk => disk.files) }

// Runs a command that mustn't change, make or remove any file.
pub fn run_leaving_world(command: Str) -> CommandResult {
  before = files_on_disk()
  result = run_command(command)
  expect files_on_disk() == before
  result
}

pub fn printed(lines: Str, exit_code: Int = 0) -> CommandResult {
  CommandResult { exit_code, stdout: lines + "\n" }
}

pub fn trouble(message: Str) -> CommandResult {
  CommandResult { exit_code: 2, stderr: "tales: {message}\n" }
}

pub const curly_war = "the name `“war”` has a curly quote in it, so drop the mark, "
  + "or put the name in straight double quotes"

pub const needs_title = "put a [Title] above this statement, as a path can't name a story "
  + "if it isn't UTF-8, has control characters, or begins or ends with a space"

pub fn unpaired(title: Str) -> Text { "the brackets in the title `{title}` don't pair up" }

pub fn no_story(title: Str) -> Text {
  "no statement from [{title}], so check its title, or use `import` for a new story"
}

// This is соль.tale in Windows-1251.
pub fn salt_path() -> Text { system.decode_file_name([0xf1, 0xee, 0xeb, 0xfc]) + ".tale" }

test "a reader that goes away ends the tool with 141" with scenarios {
  with_tool(() => {
    process = start_command("check salt")
    process.close_output()
    expect process.wait_for_exit(1m) == 141
  })
}
