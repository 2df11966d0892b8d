// Statements as authors write them, alone or in a tale file:
//
//     [The Salt Chronicle]
//     siege began during reign  # a comment
import unicode
import ./excuse { Excusable, nothing_is_saved }
import ./sentence { Sentence, Unreadable }

// A statement that has been read, but that no world has accepted yet.
pub type Proposal {
  pub readonly story: Str,
  pub readonly text: Str,
  pub readonly sentence: Sentence,
}

pub fn Proposal.new<E>(
  story: Str,
  text: Str,
  is_saved: fn(Excusable) -> Bool fails E = nothing_is_saved,
) -> Proposal {
  from story, text

  Proposal { story: title(story, is_saved), text: trim(text), sentence: sentence.parse(trim(text)) }
}

// New words that have been read, for a saved statement whose story isn't known yet.
pub type Correction { pub readonly text: Str, sentence: Sentence }

pub fn Correction.new(text: Str) -> Correction {
  Correction { text: trim(text), sentence: sentence.parse(trim(text)) }
}

// The title isn't read again, as an earlier version may have saved one that's now trimmed or
// refused.
pub fn Correction.in_story(self, saved_title: Str) -> Proposal {
  Proposal { story: saved_title, text: @text, sentence: @sentence }
}

// Joining files or pasting from one leaves byte-order marks, which nobody can see.
fn trim(text: Str) -> Str {
  unicode.trim_where(text, c => c.is_space() or c == '\u{feff}')
}

fn title<E>(story: Str, is_saved: fn(Excusable) -> Bool fails E) -> Str {
  from story

  trimmed = trim(story)
  if not is_printable(trimmed) {
    fail Unreadable { reason: "a story's title can't be blank or have control characters" }
  }

  match brackets_in(trimmed) {
    :paired => {}

    // If new ones were allowed, a line such as `[1] b before a [sic]` would be a title.
    :unpaired => if not is_saved(:title(trimmed)) {
      fail Unreadable { reason: "the brackets in the title `{trimmed}` don't pair up" }
    }

    // In a tale file, such a title would end at that ], and the rest would be a comment.
    :stray_before_hash => {
      fail Unreadable { reason: "a story's title can't have a stray ] and then #" }
    }
  }

  trimmed
}

// If a path were altered to make a title, two files could be taken for one story.
fn title_from_path<E>(path: Str, is_saved: fn(Excusable) -> Bool fails E) -> Str {
  from path
  claim if succeeds { result == path }

  // The bytes that aren't UTF-8 are among the characters that are unsafe to print.
  if path.chars.any(c => c.is_unsafe_to_print()) or trim(path) != path {
    fail Unreadable {
      reason: "put a [Title] above this statement, as a path can't name a story "
        + "if it isn't UTF-8, has control characters, or begins or ends with a space",
    }
  }

  title(path, is_saved)
}

type Brackets = paired | unpaired | stray_before_hash

// A ] is stray if the title has then closed more brackets than it has opened.
fn brackets_in(story: Str) -> Brackets {
  var depth = 0, has_stray = false
  for at, byte in story.bytes {
    depth += Int(byte == '[') - Int(byte == ']')
    if byte == ']' and depth < 0 {
      if trim(story[at + 1..]).starts_with("#") { return :stray_before_hash }
      has_stray = true
    }
  }

  if depth == 0 and not has_stray { :paired } else { :unpaired }
}

// Returns the position of the ] that ends a title, given what follows its [. A title may have # and
// brackets of its own, so a comment begins only where all of its brackets are closed.
fn end_of_title(rest: Str) -> Size? {
  var depth = 1
  for at, byte in rest.bytes {
    if byte == '[' { depth += 1 }
    if byte != ']' { continue }
    depth -= 1
    after = trim(rest[at + 1..])
    if after.is_empty() or (depth <= 0 and after.starts_with("#")) { return at }
  }

  none
}

// Every version has asked this much of a title.
pub fn is_printable(story: Str) -> Bool {
  not story.is_empty() and not story.chars.any(c => c.is_unsafe_to_print())
}

pub data Line { number: Int, proposal: Proposal }
pub data BadLine { number: Int, reason: Text }

// Its stories are those that it has a title or a statement of, once each.
pub data Tale { stories: List<Str>, lines: List<Line> }

// Statements that come before any title belong to a story that's named by the file's `path`.
pub fn parse<E>(
  text: Str,
  path: Str,
  is_saved: fn(Excusable) -> Bool fails E = nothing_is_saved,
) -> Tale {
  var story = path, stories = Set<Str>(), lines = List<Line>()
  for index, untrimmed in text.lines() {
    number = index + 1
    line = trim(untrimmed)
    {
      // An editor may show it as two lines, and a comment would hide the second.
      if line.chars.any(is_line_break) {
        fail Unreadable { reason: "this line has a line break in it that isn't LF or CR LF" }
      }

      if line.strip_prefix("[") is some(rest) {
        end = end_of_title(rest) else fail Unreadable {
          reason: "a title's line has to end with ], or with ] and a comment",
        }

        story = title(rest[..end], is_saved)
        stories.add(story)
      } else if not without_comment(line).is_empty() {
        if stories.is_empty() { stories.add(title_from_path(path, is_saved)) }
        proposal = read_statement(story, trim(without_comment(line)), is_saved)
        lines.push(Line { number, proposal })
      }
    } catch Unreadable(e) {
      fail BadLine { number, reason: e.reason }
    }
  }

  Tale { stories: stories.keys(), lines }
}

// A line that's refused as a new statement is excused if its story has saved it.
fn read_statement<E>(story: Str, text: Str, is_saved: fn(Excusable) -> Bool fails E) -> Proposal {
  from story, text

  parsed = sentence.parse(text) catch refusal {
    as_saved = sentence.as_saved(text) else fail refusal
    if not is_saved(:line(story, text)) { fail refusal }
    as_saved
  }

  Proposal { story, text, sentence: parsed }
}

fn is_line_break(c: Char) -> Bool { c is '\n'..='\r' | '\u{85}' | '\u{2028}' | '\u{2029}' }

fn without_comment(line: Str) -> Str {
  var is_quoted = false
  for at, byte in line.bytes {
    if byte == '"' { is_quoted = not is_quoted }
    if byte == '#' and not is_quoted { return line[..at] }
  }

  line
}
