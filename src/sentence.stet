// Reads a statement such as `siege began during reign and ended before exile`.
//
//     statement  = NAME clause { "and" clause }
//     clause     = RELATION { "or" RELATION } NAME
//                | EDGE COMPARISON { "or" COMPARISON } NAME [ EDGE ]
part proofs/sentence

import unicode
import ./entry { Statement }
import ./naming
import ./relations { Edge, Mask, Relation, Span, has, nothing, ordered, relation_between }

// Says how the statement's subject relates to one other event.
pub data Clause { allowed: Mask, object: Str } where allowed != nothing
pub data Sentence { subject: Str, clauses: List<Clause> } where clauses.size > 0

pub data Unreadable { reason: Text }

// A word in quotes is always a name, and so has no keyword.
data Word { text: Str, is_quoted: Bool, keyword: Keyword? }

type Keyword = joining | choosing | edge(Edge) | relation(Relation) | when

type Comparison = before | after | when | during

// A statement that's saved may have names, or an order of clauses, that a new one can't.
pub fn parse(text: Str, is_saved: Bool = false) -> Sentence {
  // Every word is accounted for, and each clause allows just the spans that its words are true of.
  claim if succeeds and split_words(text) returns all {
    all.size > 0 and all[0].is_name(result.subject) and are_read_as(all[1..], result.clauses)
  }

  var words = Words { all: split_words(text), is_saved }
  subject = words.name()
  var clauses: List<Clause> = [words.clause()]
  while words.skip(:joining) {
    invariant 1 <= words.at <= words.all.size and are_read_as(words.all[1..words.at], clauses)

    spec start = words.at
    clauses.push(words.clause())
    prove words.all[1..words.at].find_last_where(word => word.keyword == :joining) == start - 2
  }

  if words.at < words.all.size { fail words.expected("`and` or the end") }
  if not is_saved { check_order_of_clauses(words.all[1..]) }
  Sentence { subject, clauses }
}

// Returns none if no version could have saved this text as a statement.
pub fn as_saved(text: Str) -> Sentence? {
  some(parse(text, is_saved: true)) catch _ { none }
}

// Reads the words of one of a world's statements.
pub fn of(statement: Statement) -> Sentence {
  as_saved(statement.text) else panic("only statements are saved")
}

// In `began after plague and before exile`, a reader may carry `began` over to the second clause.
fn check_order_of_clauses(words: [Word]) {
  var follows_edge = false
  for clause in words.split_where(word => word.keyword == :joining) {
    if follows_edge and clause.all(word => word.could_follow_edge()) {
      quoted = clause.map(word => word.text).join(" ")
      advice = "repeat `began` or `ended`, or put the plain clause first"
      fail Unreadable {
        reason: "`{quoted}` may be about the whole event or just one end, so {advice}",
      }
    }

    follows_edge = clause[0].keyword is some(:edge(_))
  }
}

fn Word.could_follow_edge(self) -> Bool {
  @keyword is none | some(:choosing | :relation(:before | :after | :during))
}

spec fn Word.is_name(self, name: Str) -> Bool { @keyword is none and unicode.trim(@text) == name }

// The clauses are what `and` separates.
spec fn are_read_as(words: [Word], clauses: [Clause]) -> Bool {
  last = clauses.last() else return false
  cut = words.find_last_where(word => word.keyword == :joining)
    else return clauses.size == 1 and is_read_as(words, last)

  is_read_as(words[cut + 1..], last) and are_read_as(words[..cut], clauses[..clauses.size - 1])
}

spec fn is_read_as(words: [Word], clause: Clause) -> Bool {
  opaque
  words.size > 0
    and (any word in words { word.is_name(clause.object) })
    and (every word in words { word.keyword is not none or word.is_name(clause.object) })
    and every a: Span, b: Span {
      has(clause.allowed, relation_between(a, b))
        == (falls_between_alternatives(words, a, b) or any word in words {
          is_true_of(word.keyword, edge_in(words[0]), edge_in(words[words.size - 1]), a, b)
        })
    }
}

// "began during or after" also allows beginning just as the other ends, and "ended before or
// during" ending just as it begins.
spec fn falls_between_alternatives(words: [Word], a: Span, b: Span) -> Bool {
  first = words.first() else return false
  edge = edge_in(first) else return false
  mentions(words, :during) and match edge {
    :start => mentions(words, :after) and a.start == b.end
    :end => mentions(words, :before) and a.end == b.start
  }
}

spec fn mentions(words: [Word], relation: Relation) -> Bool {
  any word in words { word.keyword == :relation(relation) }
}

spec fn edge_in(word: Word) -> Edge? {
  if word.keyword is some(:edge(edge)) { edge } else { none }
}

// What one of a clause's alternatives says of its subject, a, and its object, b, if the clause
// begins and ends with these edges. It's written from the README and the notes, with no masks.
spec fn is_true_of(keyword: Keyword?, first: Edge?, last: Edge?, a: Span, b: Span) -> Bool {
  edge = first else return keyword == :relation(relation_between(a, b))
  match keyword {
    some(:relation(:before)) => a.moment(edge) < b.moment(last else :start)
    some(:relation(:after)) => a.moment(edge) > b.moment(last else :end)
    some(:when) => last is some(other) and a.moment(edge) == b.moment(other)
    some(:relation(:during)) if edge == :start => b.start <= a.start < b.end
    some(:relation(:during)) => b.start < a.end <= b.end
    else => false
  }
}

pub fn word_for(relation: Relation) -> Text { relation.name.replace("_", "-") }

const keywords: List<(Text, Keyword)> = make_keywords()

fn make_keywords() -> List<(Text, Keyword)> {
  others: List<(Text, Keyword)> = [
    ("and", :joining),
    ("or", :choosing),
    ("began", :edge(:start)),
    ("ended", :edge(:end)),
    ("when", :when),
  ]
  others + Relation.all.map(relation => (word_for(relation), Keyword.relation(relation)))
}

fn keyword_for(word: Str) -> Keyword? {
  for (spelling, keyword) in keywords {
    if word.size == spelling.size and word.equals_no_case_ascii(spelling) { return keyword }
  }

  none
}

fn relation_named(keyword: Keyword) -> Relation? {
  if keyword is :relation(relation) { relation } else { none }
}

fn edge_named(keyword: Keyword) -> Edge? {
  if keyword is :edge(edge) { edge } else { none }
}

table comparison_named(keyword: Keyword) -> Comparison? {
  :relation(:before) => :before
  :relation(:after)  => :after
  :relation(:during) => :during
  :when              => :when
  else               => none
}

// Returns the relations in which the first span's `edge` compares in this way with the second span,
// or with its `other_edge`. Returns none if the words make no sense together.
table mask_for(edge: Edge, comparison: Comparison, other_edge: Edge?) -> Mask? {
  _      | :before | _           => ordered(edge, :earlier, other_edge else :start)
  _      | :after  | _           => ordered(edge, :later, other_edge else :end)
  _      | :when   | some(other) => ordered(edge, :same, other)
  :start | :during | none        => ordered(:start, :earlier, :end) & ~ordered(:start, :earlier, :start)
  :end   | :during | none        => ordered(:end, :later, :start) & ~ordered(:end, :later, :end)
  _      | _       | _           => none
}

fn split_words(text: Str) -> List<Word> {
  if text.chars.any(c => c != '\t' and c.is_unsafe_to_print()) {
    fail Unreadable { reason: "a statement can't have control characters" }
  }

  parts = text.split('"').list()
  if parts.size % 2 == 0 { fail Unreadable { reason: "a quote isn't closed" } }
  var words = List<Word>()
  words.reserve(8)
  for at, part in parts {
    if at % 2 == 1 {
      words.push(Word { text: part, is_quoted: true, keyword: none })
    } else if part.has('#') or part.has('[') {
      // In a tale file, these begin a comment and a story's title.
      fail Unreadable { reason: "a name with # or [ in it needs quotes" }
    } else {
      for word in part.words() {
        words.push(Word { text: word, is_quoted: false, keyword: keyword_for(word) })
      }
    }
  }

  words
}

// A statement's words, and the position of the next one to read.
type Words { all: List<Word>, is_saved: Bool, at: Size = 0 }

fn Words.clause(edit self) -> Clause {
  claim if succeeds { @has_read(old self, old @at, result) }

  if @read(edge_named) is some(edge) { return @edge_clause(edge) }
  var allowed = nothing
  loop {
    invariant @all == old @all and old @at <= @at
    invariant every at in old @at..@at { @all[at].keyword is some(:relation(_) | :choosing) }
    invariant every other: Relation {
      has(allowed, other) == any at in old @at..@at { @all[at].keyword == :relation(other) }
    }

    relation =
      @read(relation_named) else fail @expected("`began`, `ended` or a relation such as `before`")
    allowed |= relation.bit()
    if not @skip(:choosing) { return Clause { allowed, object: @name() } }
  }
}

// The words from `start` up to the next one are one whole clause.
spec fn Words.has_read(self, earlier: Words, start: Int, clause: Clause) -> Bool {
  @all == earlier.all
    and 0 <= start < @at <= @all.size
    and (every at in start..@at { @all[at].keyword != :joining })
    and is_read_as(@all[start..@at], clause)
}

fn Words.edge_clause(edit self, edge: Edge) -> Clause {
  proved require 0 < @at <= @all.size and @all[@at - 1].keyword == :edge(edge)
  claim if succeeds { @has_read(old self, old @at - 1, result) }

  var comparisons = List<Comparison>()
  loop {
    invariant @all == old @all and old @at <= @at <= @all.size
    invariant every at in old @at..@at {
      @all[at].keyword is some(:relation(_) | :when | :choosing)
    }

    invariant every other: Comparison {
      comparisons.has(other) == any at in old @at..@at {
        @all[at].keyword is some(keyword) and comparison_named(keyword) == other
      }
    }

    comparison =
      @read(comparison_named) else fail @expected("`before`, `after`, `when` or `during`")
    comparisons.push(comparison)
    if not @skip(:choosing) { break }
  }

  object = @name()
  other_edge = @read(edge_named)
  var allowed = nothing
  for at, comparison in comparisons {
    invariant every a: Span, b: Span {
      has(allowed, relation_between(a, b))
        == any done in comparisons[..at] { is_true_of(done.keyword(), edge, other_edge, a, b) }
    }

    proof mask_has_its_meaning(edge, comparison, other_edge)
    allowed |= mask_for(edge, comparison, other_edge) else {
      reason = if other_edge is none { "`when` needs" } else { "`during` can't have" }
      fail Unreadable { reason: "{reason} `began` or `ended` after the name" }
    }
  }

  // `during` stops a moment short of `after` or `before`, and whoever gives both means no gap.
  if comparisons.has(:during) {
    if edge == :start and comparisons.has(:after) { allowed |= ordered(:start, :same, :end) }
    if edge == :end and comparisons.has(:before) { allowed |= ordered(:end, :same, :start) }
  }

  // The claim goes by the words, and the code by the comparisons that it made of them.
  prove every comparison: Comparison {
    if comparison.keyword() is :relation(relation) {
      mentions(@all[old @at - 1..@at], relation) == comparisons.has(comparison)
    }
  }

  Clause { allowed, object }
}

// A bare keyword isn't a name, so that a forgotten name is noticed.
fn Words.name(edit self) -> Str {
  claim @all == old @all
  claim if succeeds {
    @at == old @at + 1 and @at <= @all.size and @all[old @at].is_name(result)
  }

  word = @all.get(@at) else fail @expected("an event's name")
  name = unicode.trim(word.text)
  if not @is_saved { word.check_as_new_name() }
  is_keyword = word.keyword is not none or (not word.is_quoted and keyword_for(name) is not none)
  if is_keyword { fail @expected("an event's name") }
  @at += 1
  name
}

fn Word.check_as_new_name(self) {
  seen = naming.as_seen(@text)
  last = seen.bytes.last() else fail Unreadable { reason: "an event's name can't be blank" }
  if @is_quoted { return }

  // Such a space looks like one between words, and may have joined `began` or `ended` to the name.
  if naming.space_inside(@text) is some(space) {
    code = Int(space).hex(4).upper_ascii()
    advice = "type a plain space, or put the name in straight double quotes"
    fail Unreadable { reason: "the name `{@text}` has a space (U+{code}) in it, so {advice}" }
  }

  // Such a mark is more likely the sentence's than the name's, and would make a stray event.
  if seen.contains("“") or seen.contains("”") { fail @stray_mark("has a curly quote in it") }
  if last is ',' | '.' | ';' | ':' { fail @stray_mark("ends with punctuation") }
}

fn Word.stray_mark(self, fault: Str) -> Unreadable {
  advice = "drop the mark, or put the name in straight double quotes"
  Unreadable { reason: "the name `{@text}` {fault}, so {advice}" }
}

// Reads the next word if it's a keyword that has a meaning here.
fn Words.read<T: Plain>(edit self, meaning_of: fn(Keyword) -> T?) -> T? {
  meaning = try meaning_of(try (try @all.get(@at)).keyword)
  @at += 1
  meaning
}

fn Words.skip(edit self, wanted: Keyword) -> Bool {
  @read(keyword => if keyword == wanted { some(true) } else { none }) is not none
}

fn Words.expected(self, what: Str) -> Unreadable {
  found = if @all.get(@at) is some(word) { "\"{word.text}\"" } else { "the end" }
  Unreadable { reason: "expected {what}, but found {found}" }
}
