// Reads a statement such as `siege began during reign and ended before exile`.
//
//     statement  = NAME clause { "and" clause }
//     clause     = RELATION { "or" RELATION } NAME
//                | EDGE COMPARISON { "or" COMPARISON } NAME [ EDGE ]
import unicode
import ./relations { Edge, Mask, Relation, nothing, ordered }

// Says how the statement's subject relates to one other event.
pub data Clause { allowed: Mask, object: Str }
pub data Sentence { subject: Str, clauses: List<Clause> }

pub data Unreadable { reason: Text }

// A word in quotes is always a name, and so has no keyword.
data Word { text: Str, is_quoted: Bool, keyword: Keyword? }

type Keyword = joining | choosing | edge(Edge) | relation(Relation) | when

type Comparison = before | after | when | during

pub fn parse(text: Str) -> Sentence {
  var words = Words { rest: split_words(text) }
  words.rest.reverse()
  subject = words.name()
  var clauses: List<Clause> = [words.clause()]
  while words.skip(:joining) { clauses.push(words.clause()) }
  if not words.rest.is_empty() { fail words.expected("`and` or the end") }
  Sentence { subject, clauses }
}

pub fn word_for(relation: Relation) -> Text { relation.name.replace("_", "-") }

const keywords: List<(Text, Keyword)> = make_keywords()

fn make_keywords() -> List<(Text, Keyword)> {
  others: List<(Text, Keyword)> = [
    ("and", :joining),
    ("or", :choosing),
    ("began", :edge(:start)),
    ("ended", :edge(:end)),
    ("when", :when),
  ]
  others + Relation.all.map(relation => (word_for(relation), Keyword.relation(relation)))
}

fn keyword_for(word: Str) -> Keyword? {
  for (spelling, keyword) in keywords {
    if word.size == spelling.size and word.equals_no_case_ascii(spelling) { return keyword }
  }

  none
}

fn relation_named(keyword: Keyword) -> Relation? {
  if keyword is :relation(relation) { relation } else { none }
}

fn edge_named(keyword: Keyword) -> Edge? {
  if keyword is :edge(edge) { edge } else { none }
}

table comparison_named(keyword: Keyword) -> Comparison? {
  :relation(:before) => :before
  :relation(:after)  => :after
  :relation(:during) => :during
  :when              => :when
  else               => none
}

// Returns the relations in which the first span's `edge` compares in this way with the second span,
// or with its `other_edge`. Returns none if the words make no sense together.
table mask_for(edge: Edge, comparison: Comparison, other_edge: Edge?) -> Mask? {
  _      | :before | _           => ordered(edge, :earlier, other_edge else :start)
  _      | :after  | _           => ordered(edge, :later, other_edge else :end)
  _      | :when   | some(other) => ordered(edge, :same, other)
  :start | :during | none        => ordered(:start, :earlier, :end) & ~ordered(:start, :earlier, :start)
  :end   | :during | none        => ordered(:end, :later, :start) & ~ordered(:end, :later, :end)
  _      | _       | _           => none
}

fn split_words(text: Str) -> List<Word> {
  if text.chars.any(c => c != '\t' and c.is_unsafe_to_print()) {
    fail Unreadable { reason: "a statement can't have control characters" }
  }

  parts = text.split('"').list()
  if parts.size % 2 == 0 { fail Unreadable { reason: "a quote isn't closed" } }
  var words = List<Word>()
  words.reserve(8)
  for at, part in parts {
    if at % 2 == 1 {
      words.push(Word { text: part, is_quoted: true, keyword: none })
    } else if part.has('#') or part.has('[') {
      // In a tale file, these begin a comment and a story's title.
      fail Unreadable { reason: "a name with # or [ in it needs quotes" }
    } else {
      for word in part.words() {
        words.push(Word { text: word, is_quoted: false, keyword: keyword_for(word) })
      }
    }
  }

  words
}

// The words that are left to read, with the next one last.
type Words { rest: List<Word> }

fn Words.clause(edit self) -> Clause {
  if @read(edge_named) is some(edge) { return @edge_clause(edge) }
  var allowed = nothing
  loop {
    relation =
      @read(relation_named) else fail @expected("`began`, `ended` or a relation such as `before`")
    allowed |= relation.bit()
    if not @skip(:choosing) { return Clause { allowed, object: @name() } }
  }
}

fn Words.edge_clause(edit self, edge: Edge) -> Clause {
  var comparisons = List<Comparison>()
  loop {
    comparison =
      @read(comparison_named) else fail @expected("`before`, `after`, `when` or `during`")
    comparisons.push(comparison)
    if not @skip(:choosing) { break }
  }

  object = @name()
  other_edge = @read(edge_named)
  var allowed = nothing
  for comparison in comparisons {
    allowed |= mask_for(edge, comparison, other_edge) else {
      reason = if other_edge is none { "`when` needs" } else { "`during` can't have" }
      fail Unreadable { reason: "{reason} `began` or `ended` after the name" }
    }
  }

  Clause { allowed, object }
}

// A bare keyword isn't a name, so that a forgotten name is noticed.
fn Words.name(edit self) -> Str {
  word = @rest.last() else fail @expected("an event's name")
  name = unicode.trim(word.text)
  if name.is_empty() { fail Unreadable { reason: "an event's name can't be blank" } }
  if not word.is_quoted and keyword_for(name) is not none { fail @expected("an event's name") }
  _ = @rest.pop()
  name
}

// Reads the next word if it's a keyword that has a meaning here.
fn Words.read<T: Plain>(edit self, meaning_of: fn(Keyword) -> T?) -> T? {
  meaning = try meaning_of(try (try @rest.last()).keyword)
  _ = @rest.pop()
  meaning
}

fn Words.skip(edit self, wanted: Keyword) -> Bool {
  @read(keyword => if keyword == wanted { some(true) } else { none }) is not none
}

fn Words.expected(self, what: Str) -> Unreadable {
  found = if @rest.last() is some(word) { "\"{word.text}\"" } else { "the end" }
  Unreadable { reason: "expected {what}, but found {found}" }
}
