import sim
import ./plain { mask_of }
import ./relations { Span, has, relation_between }

test "a statement has a clause for each thing that it says of its subject" {
  expect parse(`"Siege of Karth" BEGAN during reign and ended before  "War and Peace"`)
    == Sentence {
      subject: "Siege of Karth",
      clauses: [
        Clause {
          allowed: mask_of([:starts, :equals, :started_by, :during, :finishes, :overlapped_by]),
          object: "reign",
        },
        Clause { allowed: mask_of([:before]), object: "War and Peace" },
      ],
    }

  expect parse(`a before or met-by "before"`).clauses
    == [Clause { allowed: mask_of([:before, :met_by]), object: "before" }]
}

test "each relation has a word" {
  relation = each(Relation.all)
  expect parse("a {word_for(relation)} b").clauses[0].allowed == relation.bit()
}

fn means(text: Str, is_true: fn(Span, Span) -> Bool) -> Bool {
  allowed = parse(text).clauses[0].allowed
  spans = plain.spans_within(4)
  spans.all(a => spans.all(b => has(allowed, relation_between(a, b)) == is_true(a, b)))
}

test "a clause about an edge allows just the spans that it's true of" {
  expect means("a began before b", (a, b) => a.start < b.start)
  expect means("a began during b", (a, b) => b.start <= a.start < b.end)
  expect means("a began after b", (a, b) => a.start > b.end)
  expect means("a ended before b", (a, b) => a.end < b.start)
  expect means("a ended during b", (a, b) => b.start < a.end <= b.end)
  expect means("a ended after b", (a, b) => a.end > b.end)
  expect means("a began after b began", (a, b) => a.start > b.start)
  expect means("a began when b ended", (a, b) => a.start == b.end)
  expect means("a ended before b ended", (a, b) => a.end < b.end)
  expect means("a ended before or when b began", (a, b) => a.end <= b.start)
  expect means("a began before or during b", (a, b) => a.start < b.end)
}

// What one alternative says of the moment when an event began or ended.
fn is_true_at(moment: Int, edge: Str, word: Str, b: Span) -> Bool {
  match word {
    "before" => moment < b.start
    "after" => moment > b.end
    else => if edge == "began" { b.start <= moment < b.end } else { b.start < moment <= b.end }
  }
}

test "alternatives allow what each of them does, and leave no single moment out between them" {
  edge = each("began", "ended")
  words = List.filled_by(each(1..=3), _ => each("before", "during", "after"))
  expect means("a {edge} {words.join(" or ")} b", (a, b) => {
    // At twice the scale, there's a moment on each side of every edge.
    moment = 2 * if edge == "began" { a.start } else { a.end }
    other = Span { start: 2 * b.start, end: 2 * b.end }
    is_allowed = [-1, 0, 1].map(by => words.any(word => is_true_at(moment + by, edge, word, other)))
    is_allowed[1] or (is_allowed[0] and is_allowed[2])
  })
}

// A beginning's or an end's clause, with the word that says which, or else a plain one.
table Lead    | edge: Str | clause: Str {
  began       | "began"   | "began after b"
  ended       | "ended"   | "ENDED before or during b"
  both_edges  | "began"   | "began when b ended"
  plain       | ""        | "meets b"
  quoted_edge | ""        | "contains \"began\""
}

fn is_readable(text: Str) -> Bool {
  _ = parse(text) catch _ { return false }
  true
}

test "a new statement is refused just if began or ended could carry over an and" (
  leads: [Lead; 3],
  other: Relation,
) {
  ways = List.filled_by(1 + Sim.below(3), _ => sim.one_of([:before, :after, :during, other]))
  (doubtful, at) = ("{ways.map(word_for).join(" or ")} c", Sim.below(leads.size + 1))
  var clauses = leads.map(lead => copy lead.clause)
  clauses.insert(at, doubtful)
  text = "a {clauses.join(" and ")}"
  edge = leads.get(at - 1)?.edge else ""
  expect is_readable(text) == (edge.is_empty() or not is_readable("a {edge} {doubtful}"))

  // Once it's saved, each clause means what it would alone.
  expect parse(text, is_saved: true).clauses.map(clause => clause.allowed)
    == clauses.map(clause => parse("a {clause}").clauses[0].allowed)
}

table Mistake | text: Str                | reason: Str {
  empty       | ""                       | "expected an event's name, but found the end"
  no_object   | "a before and after b"   | "expected an event's name, but found \"and\""
  two_words   | "a before the war"       | "expected `and` or the end, but found \"war\""
  misspelled  | "a began durring b"      | "expected `before`, `after`, `when` or `during`, but found \"durring\""
  no_relation | "a b"                    | "expected `began`, `ended` or a relation such as `before`, but found \"b\""
  bare_when   | "a began when b"         | "`when` needs `began` or `ended` after the name"
  during_edge | "a began during b ended" | "`during` can't have `began` or `ended` after the name"
  open_quote  | "a before \"b"           | "a quote isn't closed"
  blank       | "a before \" \""         | "an event's name can't be blank"
  comment     | "a before b#2"           | "a name with # or [ in it needs quotes"
  newline     | "a before\nb"            | "a statement can't have control characters"
}

test "a mistake is named" {
  mistake = each(Mistake.all)
  expect parse(mistake.text) fails Unreadable { reason: mistake.reason }
}

test "a keyword isn't a name, even with an unusual space beside it" {
  expect parse("a before " + each("Meets", "\u{a0}meets", "when\u{2003}")) fails Unreadable { .. }
}

fn names_in(sentence: Sentence) -> List<Text> {
  [sentence.subject].map(name => copy name) + sentence.clauses.map(clause => copy clause.object)
}

// Puts something before and after one word of a statement.
fn with_marks(words: [Str], at: Size, before: Str, after: Str) -> Text {
  var marked = words.map(word => copy word)
  marked[at] = before + marked[at] + after
  marked.join(" ")
}

test "wherever prose would put a mark, and whatever hides it, it makes no new event" {
  words = "a began after b ended and meets or before c and ended during d".words().list()
  (before, after) =
    each(("", ","), ("", "."), ("", ";"), ("", ":"), ("“", ""), ("", "”"), ("“", "”"))
  unseen = each("", "\u{a0}", "\u{200b}", "\u{ad}\u{2003}")
  text = with_marks(words, each(0..words.size), before, after + unseen)
  expect parse(text) fails Unreadable { .. }
}

test "a name with a mark is read if it's in straight quotes, or was saved" {
  name = each("Jr.", "a,", "a;", "a:", "“a”", "a”b", ".")
  expect names_in(parse("\"{name}\" before \"{name}\"")) == [name, name]
  expect names_in(parse("{name} before {name}", is_saved: true)) == [name, name]
  expect parse(each("{name} before b", "b before {name}")) fails Unreadable { .. }
}

fn all_spaces() -> List<Char> {
  List
    .filled_by(0x10000, code => u32(code))
    .filter_map(code => Char.of(code))
    .filter(c => c.is_space())
}

const spaces = all_spaces()

fn seen_in(text: Str) -> (List<Text>, List<Mask>) {
  parsed = parse(text)
  (names_in(parsed).map(name => naming.key_for(name)), parsed.clauses.map(clause => clause.allowed))
}

test "whatever space is between two words, a statement is refused or means what it seems to" {
  words = "a began after b ended and meets or before c and ended when d began".words().list()
  at = each(1..words.size)
  gap = each("", " ", "\u{200b}") + "{each(spaces)}" + each("", " ", "\u{ad}")
  seen = seen_in(words[..at].join(" ") + gap + words[at..].join(" ")) catch _ { return }
  expect seen == seen_in(words.join(" "))
}

test "an unusual space may be at a name's end, in straight quotes, or in a saved name" {
  space = each(spaces.filter(c => c != ' ' and not c.is_unsafe_to_print()))
  end = each("{space}", "{space}\u{200b}", "\u{ad}{space}")
  expect seen_in("{end}a{end} before {end}b{end}") == seen_in("a before b")

  name = "a{space}b"
  expect names_in(parse("\"{name}\" before \"{name}\"")) == [name, name]
  expect names_in(parse("{name} before {name}", is_saved: true)) == [name, name]
  expect not is_readable("{name} before c") and not is_readable("c before {name}")
}

test "the space that's named is the one inside the name" {
  reason = (copy parse("\u{a0}\u{200b}\u{2009}a\u{202f}b before c").subject) catch e { e.reason }
  expect reason.contains("(U+202F)")
}

test "other punctuation needs no quotes" {
  name = each("St.Ives", "1,000", ".a", "a:b", "a!", "a?", "kings’", "‘a’", "(a)", "a…")
  expect names_in(parse("{name} before {name}")) == [name, name]
}

test "any text is read or refused" (text: Text) {
  _ = parse(text) catch _ { return }
}
