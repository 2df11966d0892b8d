// The command line.
import cli
import io
import printf
import system
import ./archive
import ./effect { Effect, needs_saving }
import ./excuse { Excusable, SavedLines, nothing_is_saved }
import ./replacement { replace_statement }
import ./report { Report, Submissions }
import ./revision { UnknownStory, revise }
import ./saved { Opened, UnknownAmidConflicts }
import ./sentence
import ./store
import ./submission { submit }
import ./tale { Correction, Proposal }
import ./world { Conflicts, UnknownEvent, UnknownStatement, World }

// Checks statements about when things happened, and traces contradictions to their stories.
data Options {
  world: cli.File?,  // the world's file, if it isn't world.tales
  command: Command,
}

type Command =
  // add a statement, such as 'siege began during reign'
  | add(story: Text, statement: Text, Adding)
  | import_tales(tales: TaleFiles, Adding)  // add the statements in tale files
  | revise(tales: TaleFiles, Adding)  // replace stories with their new drafts, or change nothing
  | replace(number: Int, statement: Text, Adding)  // reword one statement, or change nothing
  | ask(event: Text, other: Text, Asking)  // list the ways in which two events may relate
  | list  // print the world's statements as a tale file, with their numbers
  | retract(numbers: Numbers)  // take statements back
  | check(tales: TaleFiles)  // look for contradictions among tale files, without a world

type Numbers = List<Int> where it.size > 0
type TaleFiles = List<cli.File> where it.size > 0

data Adding {
  dry_run: Bool,  // say what would happen, and save nothing
}

data Asking {
  why: Bool,  // cite the statements that rule out the rest
}

Options is cli.Cli { world as "-w --world FILE", command as "COMMAND" }
Command is cli.Cli { import_tales as "import" }
Adding is cli.Cli { dry_run as "-n --dry-run" }

// The command couldn't be carried out.
data Trouble { message: Text }

// The paths and texts of tale files, as far as one that couldn't be read.
data Tales {
  files: List<(Text, Text)> = [],
  failure: io.Error? = none,
  may_be_blank: Bool,  // A file needn't have any title or statement.
}

fn Tales.read(files: [cli.File], may_be_blank: Bool = true) -> Tales {
  var tales = Tales { may_be_blank }
  for file in files {
    text = io.read_text(file.path()) catch e { return Tales { ..tales, failure: e } }
    tales.files.push((file.text(), text))
  }

  tales
}

// Fails with the first thing that's wrong.
fn Tales.submissions<E>(self, is_saved: fn(Excusable) -> Bool fails E) -> Submissions {
  var all = Submissions {}
  for (path, text) in @files {
    name = printf.replace_control_chars(path)
    tale.Tale { stories, lines } = tale.parse(text, path, is_saved) catch tale.BadLine(line) {
      fail Trouble { message: "{name}:{line.number}: {line.reason}" }
    }

    if stories.is_empty() and not @may_be_blank {
      fail Trouble { message: "{name}: a draft needs a title or a statement" }
    }

    all.stories.extend(stories)
    for line in take lines {
      all.places.push(:line(path, line.number))
      all.proposals.push(take line.proposal)
    }
  }

  if @failure is some(error) { fail copy error }
  all
}

// Where a command's statements come from.
type Input = typed(story: Str, text: Str) | tales(Tales)

fn Input.submissions<E>(self, is_saved: fn(Excusable) -> Bool fails E) -> Submissions {
  match self {
    :typed(story, text) => {
      Submissions { proposals: [Proposal(story, text, is_saved)], places: [:command_line] }
    }
    :tales(tales) => tales.submissions(is_saved)
  }
}

// What a command did to the world in memory, and what to say of it.
data Done { effect: Effect, report: Report }

// Every command that may change the world goes through here, and its effect alone decides whether
// the world is saved. Unless `may_create`, the file has to exist.
fn change_world<E>(
  path: Path,
  is_dry_run: Bool,
  may_create: Bool = true,
  apply: fn(edit Opened) -> Done fails E,
) -> Report {
  if is_dry_run {
    is_new = may_create and not io.exists(path)
    var opened = if is_new { :current(World.new()) } else { store.read(path) }
    return apply(edit opened).report
  }

  var result = Report { text: "" }
  store.change(path, may_create, (edit opened) => {
    done = apply(edit opened)
    result = take done.report
    needs_saving(done.effect, opened.was_interrupted())
  })

  result
}

data NeedsWorld {}

// Most input is read, or refused, before the world is opened. If it has a statement or a title that
// only the world can excuse, it's read again under the lock, so that nobody can retract that first.
fn change_by_input<E>(
  path: Path,
  input: Input,
  is_dry_run: Bool,
  apply: fn(edit Opened, Submissions) -> Done fails E,
) -> Report {
  early = some(input.submissions(_ => fail NeedsWorld {})) catch NeedsWorld {} { none }
  change_world(path, is_dry_run, (edit opened) => {
    if early is some(submissions) { return apply(edit opened, submissions) }
    saved = SavedLines(opened.statements())
    apply(edit opened, input.submissions(excusable => saved.has(excusable)))
  })
}

fn add_all(edit world: World, submissions: Submissions, will_save: Bool) -> Done {
  var rejections = ""
  tally = submit(edit world, submissions.proposals, (so_far, at, cited) => {
    rejections.add(report.rejection(submissions, at, cited, so_far, will_save))
  })

  Done { effect: tally.effect(), report: report.submission(rejections, tally, will_save) }
}

fn add_to_world(path: Path, input: Input, adding: Adding) -> Report {
  claim if adding.dry_run { store.change never called }

  change_by_input(path, input, adding.dry_run, (edit opened, submissions) => {
    add_all(edit opened.world(), submissions, will_save: not adding.dry_run)
  })
}

fn revise_world(path: Path, input: Input, adding: Adding) -> Report {
  claim if adding.dry_run { store.change never called }

  change_by_input(path, input, adding.dry_run, (edit opened, submissions) => {
    revised = revise(edit opened, submissions.stories.keys(), submissions.proposals)
    Done {
      effect: revised.effect(),
      report: report.revision(revised, submissions, will_save: not adding.dry_run),
    }
  })
}

fn replace_in_world(path: Path, number: Int, correction: Correction, adding: Adding) -> Report {
  claim if adding.dry_run { store.change never called }

  change_world(path, adding.dry_run, may_create: false, (edit opened) => {
    replaced = replace_statement(edit opened, number, correction)
    Done {
      effect: replaced.effect(),
      report: report.replacement(replaced, correction.text, will_save: not adding.dry_run),
    }
  })
}

fn retract_from_world(path: Path, numbers: [Int]) -> Report {
  change_world(path, is_dry_run: false, may_create: false, (edit opened) => {
    retracted = opened.retract(numbers)
    Done { effect: :changed, report: Report { text: report.retraction(retracted) } }
  })
}

fn run(options: Options) -> Report {
  path: Path = options.world?.path() else "world.tales"
  match options.command {
    :add(story, text, adding) => add_to_world(path, :typed(story, text), adding)
    :import_tales(files, adding) => add_to_world(path, :tales(Tales.read(files)), adding)
    :revise(files, adding) => {
      drafts = Tales.read(files, may_be_blank: false)
      revise_world(path, :tales(drafts), adding)
    }
    :replace(number, text, adding) => replace_in_world(path, number, Correction(text), adding)
    :ask(event, other, asking) => {
      var world = store.read(path).into_world()
      answer = world.ask(event, other, will_show_reasons: asking.why)
      Report { text: report.answer(answer, event, other, says_why: asking.why) }
    }
    :list => {
      var opened = store.read(path)
      Report { text: report.listing(opened.statements()) }
    }
    :retract(numbers) => retract_from_world(path, numbers)
    :check(files) => {
      var empty = World.new()
      tales = Tales.read(files)
      add_all(edit empty, tales.submissions(nothing_is_saved), will_save: false).report
    }
  }
}

// Prints a message of several lines, which `io.report` can't, and returns the exit code.
fn refuse_at_length(message: Str) -> u8 {
  io.print_error("tales: {message}")
  2
}

fn main() -> u8 {
  options = cli.read<Options>("tales") catch e { return cli.report(e) }
  result = run(options) catch e {
    message = match e {
      Trouble(trouble) => trouble.message
      sentence.Unreadable(mistake) => mistake.reason
      UnknownEvent(event) => "no statement mentions {event.name}"
      UnknownStatement(unknown) => "there's {report.lack_of(:statement(unknown.number))}"
      UnknownStory(unknown) => "there's {report.lack_of(:story(unknown.title))}"
      Conflicts(conflicts) => return refuse_at_length(report.conflicts(conflicts))
      UnknownAmidConflicts(both) => {
        return refuse_at_length(report.conflicts(both.conflicts, both.unknown))
      }
      archive.Damaged(_) => "the world's file is damaged, or isn't a world"
      io.Error(error) => error.unquoted()
    }

    return io.report(2, "tales: {system.unquoted_line(message)}")
  }

  io.with_stdout(add => add(result.text)) catch e {
    return io.report(3, "tales: output was lost: {e}")
  }

  if result.rejected > 0 { 1 } else { 0 }
}
