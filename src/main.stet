// The command line. This is the only module that touches files.
import cli
import io
import printf
import system
import ./report { Report, Submission }
import ./tale
import ./world { World }

// Checks statements about when things happened, and traces contradictions to their stories.
data Options { command: Command }

type Command =
  | check(tales: TaleFiles)  // look for contradictions among tale files, without a world

type TaleFiles = List<cli.File> where it.size > 0

Options is cli.Cli { command as "COMMAND" }

// The command couldn't be carried out.
data Trouble { message: Text }

fn read_tales(files: [cli.File]) -> List<Submission> {
  var submissions = List<Submission>()
  for file in files {
    name = printf.replace_control_chars(file.text())
    lines = tale.parse(io.read_text(file.path()), name) catch tale.BadLine(line) {
      fail Trouble { message: "{name}:{line.number}: {line.reason}" }
    }

    for line in lines {
      submissions.push(Submission { place: "{name}:{line.number}", draft: line.draft })
    }
  }

  submissions
}

fn run(options: Options) -> Report {
  match options.command {
    :check(files) => {
      var empty = World.new()
      report.submit(edit empty, read_tales(files))
    }
  }
}

fn main() -> u8 {
  options = cli.read<Options>("tales") catch e { return cli.report(e) }
  result = run(options) catch e {
    message = match e {
      Trouble(trouble) => trouble.message
      io.Error(error) => error.unquoted()
    }

    return io.report(2, "tales: {system.unquoted_line(message)}")
  }

  io.with_stdout(add => add(result.text)) catch e {
    return io.report(3, "tales: output was lost: {e}")
  }

  if result.rejected > 0 { 1 } else { 0 }
}
