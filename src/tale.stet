// Statements as authors write them, alone or in a tale file:
//
//     [The Salt Chronicle]
//     siege began during reign  # a comment
import unicode
import ./entry { Statement }
import ./sentence { Sentence, Unreadable }

// A statement that has been read, but that no world has accepted yet.
pub type Proposal {
  pub readonly story: Str,
  pub readonly text: Str,
  pub readonly sentence: Sentence,
}

pub fn Proposal.new(story: Str, text: Str, saved: SavedLines = SavedLines([])) -> Proposal {
  from story, text

  Proposal { story: title(story, saved), text: trim(text), sentence: sentence.parse(trim(text)) }
}

// A statement that a world has accepted before keeps its very words, as its facts depend on them.
pub fn Proposal.as_saved(story: Str, text: Str) -> Proposal {
  Proposal { story: printable(story), text, sentence: sentence.parse(text, is_saved: true) }
}

// New words that have been read, for a saved statement whose story isn't known yet.
pub type Correction { pub readonly text: Str, sentence: Sentence }

pub fn Correction.new(text: Str) -> Correction {
  Correction { text: trim(text), sentence: sentence.parse(trim(text)) }
}

// The title isn't read again, as an earlier version may have saved one that's now trimmed or
// refused.
pub fn Correction.in_story(self, saved_title: Str) -> Proposal {
  Proposal { story: saved_title, text: @text, sentence: @sentence }
}

// Joining files or pasting from one leaves byte-order marks, which nobody can see.
fn trim(text: Str) -> Str {
  unicode.trim_where(text, c => c.is_space() or c == '\u{feff}')
}

fn title(story: Str, saved: SavedLines) -> Str {
  from story

  trimmed = printable(trim(story))
  if end_of_title("{trimmed}]") != trimmed.size {
    fail Unreadable { reason: "a story's title can't have a stray ] and then #" }
  }

  // Otherwise a line such as `[1] b before a [sic]` would be a title.
  if not has_paired_brackets(trimmed) and not saved.stories.has(trimmed) {
    fail Unreadable {
      reason: "the brackets in the title `{trimmed}` don't pair up",
      may_be_saved: true,
    }
  }

  trimmed
}

// If a path were altered to make a title, two files could be taken for one story.
fn title_from_path(path: Str, saved: SavedLines) -> Str {
  from path
  claim if succeeds { result == path }

  // The bytes that aren't UTF-8 are among the characters that are unsafe to print.
  if path.chars.any(c => c.is_unsafe_to_print()) or trim(path) != path {
    fail Unreadable {
      reason: "put a [Title] above this statement, as a path can't name a story "
        + "if it isn't UTF-8, has control characters, or begins or ends with a space",
    }
  }

  title(path, saved)
}

fn has_paired_brackets(text: Str) -> Bool {
  var depth = 0
  for byte in text.bytes {
    depth += Int(byte == '[') - Int(byte == ']')
    if depth < 0 { return false }
  }

  depth == 0
}

// Returns the position of the ] that ends a title, given what follows its [. A title may have # and
// brackets of its own, so a comment begins only where all of its brackets are closed.
fn end_of_title(rest: Str) -> Size? {
  var depth = 1
  for at, byte in rest.bytes {
    if byte == '[' { depth += 1 }
    if byte != ']' { continue }
    depth -= 1
    after = trim(rest[at + 1..])
    if after.is_empty() or (depth <= 0 and after.starts_with("#")) { return at }
  }

  none
}

fn printable(story: Str) -> Str {
  if story.is_empty() or story.chars.any(c => c.is_unsafe_to_print()) {
    fail Unreadable { reason: "a story's title can't be blank or have control characters" }
  }

  story
}

// The story and the words of each of a world's statements.
pub type SavedLines { all: Set<(Text, Text)>, stories: Set<Text> }

pub fn SavedLines.new(statements: [Statement]) -> SavedLines {
  SavedLines {
    all: Set.of(statements.map(statement => (statement.story, statement.text))),
    stories: Set.of(statements.map(statement => statement.story)),
  }
}

fn SavedLines.has(self, proposal: Proposal) -> Bool { @all.has((proposal.story, proposal.text)) }

pub data Line { number: Int, proposal: Proposal }

pub data BadLine {
  number: Int,
  reason: Text,
  may_be_saved: Bool = false,  // It could be read if a world had it already.
}

// Its stories are those that it has a title or a statement of, once each.
pub data Tale { stories: List<Str>, lines: List<Line> }

// Statements that come before any title belong to a story that's named by the file's `path`. A line
// isn't new if it's one of the `saved` statements, in the same story and word for word. Nor is a
// title that one of them has.
pub fn parse(text: Str, path: Str, saved: SavedLines = SavedLines([])) -> Tale {
  var story = path, stories = Set<Str>(), lines = List<Line>()
  for index, untrimmed in text.lines() {
    number = index + 1
    line = trim(untrimmed)
    {
      // An editor may show it as two lines, and a comment would hide the second.
      if line.chars.any(is_line_break) {
        fail Unreadable { reason: "this line has a line break in it that isn't LF or CR LF" }
      }

      if line.strip_prefix("[") is some(rest) {
        end = end_of_title(rest) else fail Unreadable {
          reason: "a title's line has to end with ], or with ] and a comment",
        }

        story = title(rest[..end], saved)
        stories.add(story)
      } else if not without_comment(line).is_empty() {
        if stories.is_empty() { stories.add(title_from_path(path, saved)) }
        lines.push(Line.read(number, story, without_comment(line), saved))
      }
    } catch Unreadable(e) {
      fail BadLine { number, reason: e.reason, may_be_saved: e.may_be_saved }
    }
  }

  Tale { stories: stories.keys(), lines }
}

fn Line.read(number: Int, story: Str, text: Str, saved: SavedLines) -> Line {
  proposal = Proposal.new(story, text, saved) catch e {
    as_saved = Proposal.as_saved(title(story, saved), trim(text)) catch _ { fail e }
    if not saved.has(as_saved) { fail Unreadable { ..e, may_be_saved: true } }
    as_saved
  }

  Line { number, proposal }
}

fn is_line_break(c: Char) -> Bool { c is '\n'..='\r' | '\u{85}' | '\u{2028}' | '\u{2029}' }

fn without_comment(line: Str) -> Str {
  var is_quoted = false
  for at, byte in line.bytes {
    if byte == '"' { is_quoted = not is_quoted }
    if byte == '#' and not is_quoted { return line[..at] }
  }

  line
}
