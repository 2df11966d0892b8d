import ./entry { Statement }
import ./excuse { SavedLines }

test "a tale has titles, statements, comments and blank lines" {
  text = "\u{feff}a before b\r\n\n  # note\n[ Song #2 ]\n\"#1\" meets b  # why\n"
  expect parse(text, "notes.tale").lines == [
    Line { number: 1, proposal: Proposal("notes.tale", "a before b") },
    Line { number: 5, proposal: Proposal("Song #2", "\"#1\" meets b") },
  ]
}

test "a tale's stories include those with no statements, and the default only if it has some" {
  expect parse("a before b\n[Song]\n[ Salt ]\nb before c\n[Song]", "x").stories
    == ["x", "Song", "Salt"]
  expect parse("# a note\n[Song]", "x").stories == ["Song"]
  expect parse("\n# a note", "x").stories.is_empty()
}

test "a title can have a comment after it" {
  comment = each("# answers [The Song]", "# second draft")
  expect parse("[Salt]  {comment}\na before b", "x").lines
    == [Line { number: 2, proposal: Proposal("Salt", "a before b") }]
}

test "a mistake is reported with its line" {
  expect parse("a before b\n" + each("[Song", "[ ]", "[a\u{1b}]", "a before"), "x") fails BadLine {
    number: 2,
    ..,
  }
}

data Asked {}

test "the world is asked only if the first mistake is one that it could excuse" {
  (excusable, hopeless) = (each("a before b.", "[Book [2]"), each("a. before", "[ ]"))
  expect parse("[Book [2]]\na before b", "x", _ => fail Asked {}).lines.size == 1
  expect parse("{excusable}\n{hopeless}", "x", _ => fail Asked {}) fails Asked {}
  expect parse("{hopeless}\n{excusable}", "x", _ => fail Asked {}) fails BadLine { number: 1, .. }
}

test "any text is read or refused" (text: Text) {
  _ = parse(text, "x") catch _ { return }
}

// The kinds of line that a tale has.
table Sample | line: Str {
  blank      | ""
  comment    | "# a note"
  title      | "[Song]"
  odd_title  | "[[Book] #2]"
  statement  | "a before b"
  quoted     | "  \"#1\" meets \"b]\""
}

// Returns what each statement says, and in which story.
fn proposals_in(text: Str) -> List<(Text, Text)> {
  parse(text, "x").lines.map(line => (copy line.proposal.story, copy line.proposal.text))
}

test "a byte-order mark at either end of any line changes nothing" (
  lines: List<(Sample, Bool, Bool)>,
) {
  marked = lines.map(((sample, is_before, is_after)) => {
    "\u{feff}".repeat(Int(is_before)) + sample.line + "\u{feff}".repeat(Int(is_after))
  })

  expect proposals_in(marked.join("\n")) == proposals_in(lines.map(line => line.0.line).join("\n"))
}

// What matters to how a line is cut up.
table Piece | text: Str {
  open      | "["
  close     | "]"
  hash      | "#"
  quote     | "\""
  space     | " "
  word      | "a"
}

fn text_of(pieces: [Piece]) -> Text { pieces.map(piece => piece.text).join("") }

test "a comment after any line changes nothing" (lines: List<(Sample, List<Piece>)>) {
  commented = lines.map(((sample, pieces)) => "{sample.line} #{text_of(pieces)}")
  expect proposals_in(commented.join("\n"))
    == proposals_in(lines.map(line => line.0.line).join("\n"))
}

fn pairs_up(text: Str) -> Bool {
  var brackets = text.bytes.filter(byte => byte is '[' | ']')
  while brackets.contains("[]") { brackets = brackets.replace("[]", "") }
  brackets.is_empty()
}

fn stories_in(text: Str, path: Str = "x") -> List<Text>? {
  tale = parse(text, path) catch _ { return none }
  tale.stories.map(story => copy story)
}

test "a title ends at the ] that closes its [, and only a comment may follow" (
  inside: [Piece; 3],
  beyond: [Piece; 3],
) {
  rest = "a{text_of(inside)}]{text_of(beyond)}{each("", "]")}"
  var expected: List<Text>? = none
  for at, byte in rest.bytes {
    if byte != ']' or not pairs_up(rest[..at]) { continue }
    if rest[at + 1..].cut('#').0.is_blank() { expected = [rest[..at].trim()] }
  }

  expect stories_in("[{rest}") == expected
}

test "a title that's given alone, or taken from a path, is accepted just if its brackets pair up" (
  pieces: [Piece; 5],
) {
  story = "a{text_of(pieces)}a"
  expect (stories_in("a before b", path: story) == [story]) == pairs_up(story)
  expect ((Proposal(story, "a before b").story == story) catch _ { false }) == pairs_up(story)
}

test "any title that's accepted can be written in a tale file" (pieces: [Piece; 7]) {
  story = text_of(pieces)
  is_saved = each(false, true)
  saved = SavedLines(
    if is_saved {
      [Statement { number: 1, story: story.trim(), text: "c meets d" }]
    } else {
      []
    }
  )
  proposal = Proposal(story, "a before b", excusable => saved.has(excusable)) catch _ {
    expect story.is_blank()
      or if is_saved { story.has(']') and story.has('#') } else { not pairs_up(story) }
    return
  }

  expect parse("[{proposal.story}]\na before b", "x", excusable => saved.has(excusable)).lines
    == [Line { number: 2, proposal }]
}

test "a saved title is refused just if a tale file would cut it short" (pieces: [Piece; 7]) {
  story = "a{text_of(pieces)}a"
  is_accepted = (title(story, _ => true) == story) catch _ { false }
  expect is_accepted == (end_of_title("{story}]") == story.size)
}

test "no statement is lost, whatever ends the lines" (lines: [(Sample, Bool); 4]) {
  texts = lines.map(((sample, has_comment)) => sample.line + " # why".repeat(Int(has_comment)))
  ending = each("\r\n", "\r", "\u{b}", "\u{c}", "\u{85}", "\u{2028}", "\u{2029}")
  found = proposals_in(texts.join(ending)) catch _ {
    expect ending != "\r\n"
    return
  }

  expect found == proposals_in(texts.join("\n"))
}
