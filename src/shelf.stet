// Says which column of an archive holds what, and how it's written.
import ./archive { Addition, Archive, Source }
import ./change { Change }
import ./entry
import ./entry { Head, Mark, Statement, Wording, wording_at }
import ./fact { Event, Fact }
import ./ledger
import ./ledger { Ledger, is_struck, records_for }
import ./narrower { Narrower, width_for }
import ./register
import ./register { Register }
import ./relations { Mask, anything, converse }
import ./rows
import ./step_log
import ./step_log { Guide, Log, Record }
import ./trace { TimedStep }
import ./varint

// The events' logs come after these. Only the grid is ever changed other than by adding to its end.
type Column =
  | totals  // The last record counts.
  | entries
  | facts   // Each with its statement's offset among the entries.
  | struck  // The offsets of statements that were retracted without going back to them.
  | names   // Each event's `naming.key_for`, on a line.
  | links   // The events of each step that was a link.
  // As it was when the file was last written whole: where each row starts, and then the rows.
  | grid

const first_log = Column.all.size

// A statement, and how far the world had got before it.
pub data Entry { statement: Statement, mark: Mark }

pub data Totals {
  next_number: Int = 1,
  event_count: Size = 0,
  fact_count: Size = 0,
  step_count: Size = 0,
}

const totals_size = 40  // The last 8 bytes meant something only to the second version.

pub type Shelf {
  archive: Archive,
  pub totals: Totals,
  pub readonly has_current_grid: Bool = false,  // Nothing has changed since `keep_grid`.
  writer: step_log.Writer = step_log.Writer(),
  last_story: (Text, Size)? = none,  // A story's title, and the latest entry that spells it out.
}

// The file still has what it had when it was opened, wherever it has been read.
pub spec fn Shelf.is_steady(self) -> Bool { @archive.is_steady() }

pub spec fn Shelf.entries(self) -> [u8] { @archive.column(Int(Column.entries)) }

pub spec fn Shelf.register(self) -> Register {
  Register {
    entries: @entries(),
    facts: @archive.column(Int(Column.facts)),
    struck: @archive.column(Int(Column.struck)),
    fact_count: @totals.fact_count,
    next_number: @totals.next_number,
    last_story: @last_story,
  }
}

pub spec fn Shelf.has_file_of(self, other: Shelf) -> Bool { @archive.has_file_of(other.archive) }

pub fn Shelf.new(next_number: Int = 1) -> Shelf {
  claim result.register().is_sound() and result.register().records().is_empty()

  Shelf { archive: Archive(), totals: Totals { next_number } }
}

pub fn Shelf.open(take source: Source) -> Shelf {
  archive = Archive.open(source)
  end = archive.size(Int(Column.totals))
  bytes = archive.read(Int(Column.totals), end - totals_size, end)
  numbers = [0, 8, 16, 24].map(at => Size(bytes.load_le64(at)))
  totals = Totals {
    next_number: numbers[0],
    event_count: numbers[1],
    fact_count: numbers[2],
    step_count: numbers[3],
  }

  Shelf { archive, totals }
}

fn Totals.encode(self) -> List<u8> {
  var bytes = List<u8>()
  for number in [@next_number, @event_count, @fact_count, @step_count, 0] {
    bytes.put_le64(u64(number))
  }

  bytes
}

// Loads the shelf, and puts the grid of a narrower that has taken all of its steps on it.
pub fn Shelf.keep_grid(edit self, take narrower: Narrower) {
  claim @has_file_of(old self)
  claim if succeeds and @is_steady() { @register() == (old self).register() }

  count = @totals.event_count
  var grid = List.filled(8 * (count + 1), u8(0))
  for event in 0..count {
    grid.store_le64(8 * event, u64(grid.size))
    rows.put(edit grid, narrower.row(Event(event))[..width_for(count)])
  }

  grid.store_le64(8 * count, u64(grid.size))
  _ = take narrower  // Its memory can go before the rest is loaded.
  @load()
  @archive.fresh[Int(Column.grid)] = grid
  @has_current_grid = true
}

// Returns a file's contents, in pieces.
pub fn Shelf.encode(take self) -> List<List<u8>> {
  require @has_current_grid

  var shelf = self
  shelf.archive.fresh[Int(Column.totals)] = shelf.totals.encode()
  archive.encode(shelf.archive.fresh.take())
}

// Returns what the file lacks, or none if it has to be written whole.
pub fn Shelf.addition(edit self) -> Addition? {
  @archive.end_of(Int(Column.totals)).extend(@totals.encode())
  @archive.addition()
}

pub fn Shelf.was_interrupted(self) -> Bool { @archive.was_interrupted }

// Reads everything into memory but the grid, which can't be asked for afterward.
pub fn Shelf.load(edit self) {
  claim @has_file_of(old self)
  claim if succeeds { @is_loaded() }
  claim if succeeds and @is_steady() { @register() == (old self).register() }

  @archive.load(except: Int(Column.grid))
  @archive.fresh.grow_to(first_log + @totals.event_count, [])
}

// Returns the offset that the next statement will have.
pub fn Shelf.end(self) -> Size { @archive.size(Int(Column.entries)) }

// Adds a statement, with the keys of the events that it's the first to name, and what it led to.
pub fn Shelf.push(
  edit self,
  number: Int,
  story: Str,
  text: Str,
  facts: [Fact],
  new_keys: [Text],
  changes: [Change],
) {
  spec was = (old self).register()
  claim @has_file_of(old self) and @totals.next_number == max(was.next_number, number + 1)
  claim if was.is_sound() and was.is_below(number) {
    @register().is_sound()
      and @register().is_below(number + 1)
      and @register().records() == was.records() + records_for(was.entries.size, facts)
      and if any fact in facts { not is_struck(fact) } {
        @register().adds(was, Wording { number, story, text })
      }
  }

  @has_current_grid = false
  offset = @end()
  @push_entry(number, story, text)
  ledger.put(edit @archive.end_of(Int(Column.facts)), offset, facts)
  @totals.fact_count += facts.size
  @totals.next_number = max(@totals.next_number, number + 1)
  proof if was.is_sound() and was.is_below(number) {
    register.after_adding(was, @register(), Wording { number, story, text }, facts)
  }

  @push_steps(new_keys, changes)
}

fn Shelf.push_steps(edit self, new_keys: [Text], changes: [Change]) {
  claim @has_file_of(old self) and @register() == (old self).register()

  edit names = @archive.end_of(Int(Column.names))
  for key in new_keys { names.extend("{key}\n") }
  edit links = @archive.end_of(Int(Column.links))
  for change in changes {
    if not change.is_link() { continue }
    varint.put(edit links, change.first)
    varint.put(edit links, change.second)
  }

  @totals.event_count += new_keys.size
  @archive.fresh.grow_to(first_log + @totals.event_count, [])
  @writer.add(edit @archive.fresh[first_log..], changes, @totals.step_count)
  @totals.step_count += changes.size
}

fn Shelf.push_entry(edit self, number: Int, story: Str, text: Str) {
  spec was = (old self).register()
  claim @has_file_of(old self)
  claim @register() == Register { ..was, entries: @entries(), last_story: @last_story }
  claim was.entries.is_prefix_of(@entries())
  claim if was.is_sound() {
    wording_at(@entries(), was.entries.size) == Wording { number, story, text }
  }

  claim @last_story == was.last_story
    or (@last_story is some((title, at)) and title == story and at == was.entries.size)

  (offset, mark) = (@end(), @mark_now())
  distance = if @last_story is some((title, at)) and title == story {
    some(Size(offset - at))
  } else {
    none
  }

  stored: ProofOnly<List<u8>> = proof_only(@archive.stored(Int(Column.entries)))
  edit bytes = @archive.end_of(Int(Column.entries))

  entry.put(edit bytes, number, story, text, mark, distance, stored)

  if distance is none { @last_story = (story, offset) }
}

pub fn Shelf.entry(self, offset: Size) -> Entry {
  claim if succeeds and @is_steady() and wording_at(@entries(), offset) is some(wording) {
    result.statement.wording() == wording
  }

  end = min(offset + entry.most_head_size, @end())
  head = Head.read(@archive.read(Int(Column.entries), offset, end))
  proof if @is_steady() {
    entry.sizes_move(@entries()[offset..end], @entries(), offset, 0)
  }

  text = @text_at(offset + head.size, head.text_size)
  story = if head.distance > 0 {
    @entry(offset - head.distance).statement.story
  } else {
    @text_at(offset + head.size + head.text_size, head.story_size)
  }

  Entry { statement: Statement { number: head.number, story, text }, mark: head.mark }
}

// For more statements than this, one read of all the entries is quicker than a few for each.
const few_statements = 200

pub fn Shelf.statements(self, offsets: [Size]) -> List<Statement> {
  claim if succeeds { result.size == offsets.size }
  claim if succeeds and @is_steady() { are_at(@entries(), offsets, result) }

  if offsets.size <= few_statements or @is_loaded() { return @read_each(offsets) }
  Shelf { archive: @archive.excerpt(Int(Column.entries)), totals: Totals {} }.read_each(offsets)
}

pub spec fn are_at(entries: [u8], offsets: [Size], statements: [Statement]) -> Bool {
  statements.size == offsets.size and every at, offset in offsets {
    if wording_at(entries, offset) is some(wording) { statements[at].wording() == wording }
  }
}

fn Shelf.read_each(self, offsets: [Size]) -> List<Statement> {
  claim if succeeds { result.size == offsets.size }
  claim if succeeds and @is_steady() { are_at(@entries(), offsets, result) }

  var statements = List<Statement>()
  statements.reserve_exact(offsets.size)
  for at, offset in offsets {
    invariant if @is_steady() { are_at(@entries(), offsets[..at], statements) }

    statements.push(@entry(offset).statement)
  }

  statements
}

fn Shelf.text_at(self, at: Size, size: Size) -> Text {
  claim if succeeds and @is_steady() {
    at + size <= @entries().size and result == @entries()[at..at + size]
  }

  @archive.read(Int(Column.entries), at, at + size).into_text() else panic("only text is saved")
}

pub fn Shelf.read_ledger(self) -> Ledger {
  claim if succeeds and @is_steady() and @register().is_sound() {
    result.records() == @register().records() and ledger.has_whole_records(result.bytes)
  }

  var found = Ledger(@archive.whole(Int(Column.facts))), at = 0
  struck = @archive.whole(Int(Column.struck))
  spec whole = found
  spec var done: List<Int> = []
  while at < struck.size {
    invariant varint.numbers_from(struck, 0) == done + varint.numbers_from(struck, at)
    invariant if ledger.is_in_order(whole.records()) {
      found.records() == ledger.struck_out(whole.records(), done)
    }

    offset = varint.read(struck, edit at)
    found.strike(offset)
    spec done = done + [offset]
  }

  found
}

pub fn Shelf.strike(edit self, offset: Size) {
  spec was = (old self).register()
  claim @has_file_of(old self) and @register() == Register { ..was, struck: @register().struck }
  claim if was.is_sound() and offset < was.entries.size {
    @register().is_sound() and @register().records() == ledger.struck_out(was.records(), [offset])
  }

  varint.put(edit @archive.end_of(Int(Column.struck)), offset)
  proof if was.is_sound() and offset < was.entries.size {
    added = @archive.fresh[Int(Column.struck)][(old @archive).fresh_part(Int(Column.struck)).size..]
    varint.one_more_number(was.struck, added, 0)
    register.after_striking(was, @register(), offset)
  }
}

// Returns how far the world had got before the statement at this offset, or has now if it's none.
pub fn Shelf.mark(self, offset: Size?) -> Mark {
  if offset is some(at) { @entry(at).mark } else { @mark_now() }
}

fn Shelf.mark_now(self) -> Mark {
  links_size = @archive.size(Int(Column.links))
  Mark { event_count: @totals.event_count, step_count: @totals.step_count, links_size }
}

// Returns each event's `naming.key_for`, in order.
pub fn Shelf.keys(self) -> List<Text> { keys_in(@names()).map(key => copy key) }

pub fn Shelf.event_with_key(self, key: Str) -> Event? {
  keys_in(@names()).find(key).map(at => Event(at))
}

fn Shelf.names(self) -> Text {
  @archive.whole(Int(Column.names)).into_text() else panic("only text is saved")
}

fn keys_in(names: Str) -> List<Str> {
  var keys = names.split('\n').list()
  keys.pop()
  keys
}

// Returns the steps before the time `end` that narrowed how two events relate.
pub fn Shelf.steps_between(self, a: Event, b: Event, end: Size) -> List<TimedStep> {
  (guide, bytes_of_a, bytes_of_b) =
    (Guide.blank(), @archive.whole(first_log + a), @archive.whole(first_log + b))
  step_log.steps_between(
    Log { owner: a, bytes: bytes_of_a, guide },
    Log { owner: b, bytes: bytes_of_b, guide },
    end,
  )
}

pub fn Shelf.is_loaded(self) -> Bool { @archive.is_loaded() }

// The events' logs, once the shelf is loaded.
pub fn Shelf.logs(self) -> [List<u8>] { @archive.fresh[min(first_log, @archive.fresh.size)..] }

// Returns how an event may relate to each of the shelf's other events.
pub fn Shelf.row(self, event: Event) -> List<Mask> {
  count = @grid_event_count()
  var row = List.filled<u16>(width_for(@totals.event_count), anything)
  if event < count {
    starts = @archive.read(Int(Column.grid), 8 * event, 8 * event + 16)
    bytes = @archive.read(Int(Column.grid), Size(starts.load_le64(0)), Size(starts.load_le64(8)))
    rows.read(bytes, edit row[..width_for(count)])
  }

  @each_fresh_record((offset, record) => {
    if offset == event { row[record.other] &= record.allowed }
    if record.other == event { row[offset] &= converse(record.allowed) }
  })

  row[..@totals.event_count].map(cell => Mask(cell))
}

fn Shelf.grid_event_count(self) -> Size {
  if @archive.size(Int(Column.grid)) == 0 { return 0 }
  Size(@archive.read(Int(Column.grid), 0, 8).load_le64(0)) / 8 - 1
}

// Visits the steps that are in memory, which include all that the grid is missing.
inline fn Shelf.each_fresh_record(self, visit: fn(Event, Record)) {
  for offset in 0..Event(@totals.event_count) {
    log = @archive.fresh_part(first_log + offset)
    _ = step_log.each_record(log, @totals.step_count, record => visit(offset, record))
  }
}

// Returns a narrower that has taken the shelf's steps, and that expects up to `capacity` events.
pub fn Shelf.narrower(self, capacity: Size) -> Narrower {
  var narrower = blank_narrower(@totals.event_count, capacity)
  (grid, count) = (@archive.whole(Int(Column.grid)), @grid_event_count())
  _ = narrower.fill_rows(count, (event, edit row) => {
    rows.read(grid[Size(grid.load_le64(8 * event))..], edit row[..width_for(count)])
    0
  })

  @each_fresh_record(
    (offset, record) => narrower.recall(offset, Event(record.other), record.allowed)
  )
  @restore_links(edit narrower)
  narrower
}

fn blank_narrower(event_count: Size, capacity: Size) -> Narrower {
  var narrower = Narrower()
  narrower.plan_for(capacity)
  narrower.make_room(event_count)
  narrower
}

fn Shelf.restore_links(self, edit narrower: Narrower) {
  links = @archive.whole(Int(Column.links))
  var at = 0
  while at < links.size {
    first = Event(varint.read(links, edit at))
    narrower.link(first, Event(varint.read(links, edit at)))
  }
}

// Goes back to how things were before the statement at this offset, and returns a narrower that
// has got that far. `earlier` has the facts up to there.
pub fn Shelf.rewind(edit self, offset: Size, earlier: Ledger) -> Narrower {
  spec was = (old self).register()
  claim @has_file_of(old self)
  claim if succeeds and @is_steady() and offset <= was.entries.size {
    @register() == Register {
      entries: was.entries[..offset],
      facts: earlier.bytes,
      struck: [],
      fact_count: earlier.size(),
      next_number: was.next_number,
      last_story: none,
    }
  }

  mark = @entry(offset).mark
  @load()
  var narrower = blank_narrower(mark.event_count, capacity: @totals.event_count)
  logs = @logs()
  log_sizes = narrower.fill_rows(mark.event_count, (event, edit row) => {
    step_log.each_record(logs[event], mark.step_count, record => {
      row[record.other] &= record.allowed
    })
  })

  narrower.match_directions()
  edit columns = @archive.fresh
  columns[Int(Column.entries)].truncate(offset)
  columns[Int(Column.links)].truncate(mark.links_size)
  edit names = columns[Int(Column.names)]
  var names_size = 0
  for _ in 0..mark.event_count { names_size += names[names_size..].find_or_end('\n') + 1 }
  names.truncate(names_size)
  columns[Int(Column.struck)].clear()
  columns[Int(Column.grid)].clear()
  columns[Int(Column.facts)] = earlier.bytes
  columns.truncate(first_log + mark.event_count)
  edit kept_logs = columns[first_log..]
  for event, size in log_sizes { kept_logs[event].truncate(size) }
  (@writer, @last_story, @has_current_grid) = (step_log.Writer(), none, false)
  @totals = Totals {
    next_number: @totals.next_number,
    event_count: mark.event_count,
    fact_count: earlier.size(),
    step_count: mark.step_count,
  }

  @restore_links(edit narrower)
  narrower
}
