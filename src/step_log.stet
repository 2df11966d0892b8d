// Every step that narrowing has taken, in two or three bytes each.
//
// Each event has a log, and a step is in the log of one of its two events, which is its owner. So a
// cell's steps are found by reading just two logs. Steps come in bursts about a few events, so the
// owner is the one whose log was written last, and most steps can be given by how they differ from
// the one before them. A log has these records, with their bits from the lowest up:
//
//     next    1 byte   0, mask (3), other's increase (4)
//     near    2 bytes  10, mask (3), other's increase (5), time's increase (6)
//     small   5 bytes  110, mask (3), is_reversed (1), time's increase (9), via (12), other (12)
//     common  a byte   1110, mask (3), is_reversed (1), then varints for time, via and other
//     rare    a byte   1111, is_fact (1), 00, is_reversed (1), the same varints, and one for the mask
//
// A fact's step has its position in place of `via`.
import ./change { Change, by_fact }
import ./common_masks
import ./fact { Cause, Event, Step }
import ./relations { Mask, converse }
import ./trace { TimedStep }
import ./varint

// A step as its owner's log has it. `allowed` is how the owner may relate to the other event, and
// the step is reversed if the owner was its second.
pub data Record { time: Int, other: Int, via: Int, allowed: Mask, is_reversed: Bool, is_fact: Bool }

// What a log's next record may be given in terms of. `course` is twice the latest's via, plus 1 if
// that was reversed.
data Last { time: Int, course: Int, other: Int }

// No record can be given by how it differs from this.
const no_last = Last { time: -1024, course: -1, other: 0 }

// Adds to the ends of logs. It begins each with a whole record, so it needn't read what they hold.
pub type Writer { lasts: List<Last> = [] }

pub fn Writer.new() -> Writer { Writer {} }

// The first change was at the time `start`.
pub fn Writer.add(edit self, edit logs: [List<u8>], changes: [Change], start: Size) {
  @lasts.grow_to(logs.size, no_last)
  edit lasts = @lasts[..logs.size]
  for at, change in changes {
    // A scan's steps are cheapest in one log, even if the other has been written more recently.
    is_reversed =
      lasts[change.second].time > lasts[change.first].time and not begins_run(changes, at)
    (owner, other) = if is_reversed {
      (change.second, change.first)
    } else {
      (change.first, change.second)
    }

    allowed = if is_reversed { converse(change.allowed) } else { change.allowed }
    (time, course) = (start + at, 2 * Int(change.source) + Int(is_reversed))
    edit last = lasts[owner]
    (wait, gap, is_alike) =
      (time - last.time - 1, Int(other) - last.other - 1, course == last.course)
    (last.time, last.course, last.other) = (time, course, other)
    edit log = logs[owner]
    if not change.has(by_fact) and common_masks.code_of(allowed) is some(code) {
      if is_alike and wait == 0 and 0 <= gap < 16 {
        log.push(u8((code << 1) | (gap << 4)))
        continue
      } else if is_alike and 0 <= wait < 64 and 0 <= gap < 32 {
        log.put_le16(u16(0b01 | (code << 2) | (gap << 5) | (wait << 10)))
        continue
      } else if 0 <= wait < 512 and change.source < 4096 and other < 4096 {
        log.push(u8(0b011 | (code << 3) | (Int(is_reversed) << 6) | ((wait & 1) << 7)))
        log.put_le32(u32(wait >> 1) | (change.source << 8) | (other << 20))
        continue
      }
    }

    is_fact = change.has(by_fact)
    put_whole(edit log, Record { time, other, via: change.source, allowed, is_reversed, is_fact })
  }
}

// The first step of a run takes about five bytes, and each of the others about one. So from this
// many steps on, a run is worth starting in its first event's log.
const shortest_run = 4

// A run's steps have the same first event and via, as a scan's do. This looks only at the two ends,
// since a wrong guess costs just a few bytes.
inline fn begins_run(changes: [Change], at: Size) -> Bool {
  later = changes.get(at + (shortest_run - 1)) else return false
  (later.first == changes[at].first) & (later.source == changes[at].source)
}

fn put_whole(edit log: List<u8>, record: Record) {
  code = if record.is_fact { none } else { common_masks.code_of(record.allowed) }
  tag = if code is some(known) {
    0b0111 | (known << 4)
  } else {
    0b1111 | (Int(record.is_fact) << 4)
  }

  log.push(u8(tag | (Int(record.is_reversed) << 7)))
  varint.put(edit log, record.time)
  varint.put(edit log, record.via)
  varint.put(edit log, record.other)
  if code is none { varint.put(edit log, record.allowed) }
}

// A place in a log, and the record before it.
data Bookmark { at: Size, record: Record }

const beginning = Bookmark {
  at: 0,
  record: Record { time: 0, other: 0, via: 0, allowed: 0, is_reversed: false, is_fact: false },
}

// Visits the records from before the time `end`, and returns the number of bytes that they take.
pub inline fn each_record(log: [u8], end: Size, visit: fn(Record)) -> Size {
  read_on(log, beginning, log.size, end, visit).at
}

// Stops at the first record that starts at or after `stop`, or whose time isn't before `end`.
inline fn read_on(log: [u8], from: Bookmark, stop: Size, end: Size, visit: fn(Record)) -> Bookmark {
  var Bookmark { at, record } = from
  while at < stop {
    (start, tag) = (at, Int(log[at]))
    if tag & 1 == 0 {
      record.time += 1
      record.other += (tag >> 4) + 1
      record.allowed = common_masks.all[(tag >> 1) & 7]
      record.is_fact = false
      at += 1
    } else if tag & 2 == 0 {
      bits = Int(log.load_le16(at))
      record.time += (bits >> 10) + 1
      record.other += ((bits >> 5) & 31) + 1
      record.allowed = common_masks.all[(bits >> 2) & 7]
      record.is_fact = false
      at += 2
    } else if tag & 4 == 0 {
      bits = Int(log.load_le32(at + 1))
      record = Record {
        time: record.time + (((bits & 255) << 1) | (tag >> 7)) + 1,
        other: bits >> 20,
        via: (bits >> 8) & 4095,
        allowed: common_masks.all[(tag >> 3) & 7],
        is_reversed: tag & 64 != 0,
        is_fact: false,
      }

      at += 5
    } else {
      (record, at) = read_whole(log, at)
    }

    if record.time >= end { return Bookmark { at: start, record } }
    visit(record)
  }

  Bookmark { at, record }
}

inline fn read_whole(log: [u8], start: Size) -> (Record, Size) {
  tag = Int(log[start])
  var at = start + 1
  time = varint.read(log, edit at)
  via = varint.read(log, edit at)
  other = varint.read(log, edit at)
  is_rare = tag & 8 != 0
  allowed = if is_rare { Mask(varint.read(log, edit at)) } else { common_masks.all[(tag >> 4) & 7] }

  is_fact = is_rare and tag & 16 != 0
  (Record { time, other, via, allowed, is_reversed: tag & 128 != 0, is_fact }, at)
}

const part_count = 8

// This is the largest Size, so reading up to it leaves no record out.
const end_of_time: Size = 1 << 56

// Cuts a log into parts, and has a bit for each part that names each other event. A blank guide
// says nothing, so that the whole log is read.
pub type Guide { starts: List<Bookmark> = [], parts_naming: List<u8> = [] }

pub fn Guide.blank() -> Guide { Guide {} }

pub fn Guide.new(log: [u8], event_count: Size) -> Guide {
  is_worth_its_memory = log.size >= event_count / part_count
  if is_worth_its_memory { Guide.of(log, event_count) } else { Guide {} }
}

fn Guide.of(log: [u8], event_count: Size) -> Guide {
  var starts: List<Bookmark> = [beginning], parts_naming = List.filled(event_count, u8(0))
  for part in 0..part_count {
    stop = log.size * (part + 1) / part_count
    starts.push(read_on(log, starts[part], stop, end_of_time, record => {
      parts_naming[record.other] |= u8(1) << part
    }))
  }

  Guide { starts, parts_naming }
}

pub data Log { owner: Event, bytes: [u8], guide: read Guide }

// Returns the steps before the time `end` that narrowed how the owners of two logs relate.
pub fn steps_between(a: Log, b: Log, end: Size) -> List<TimedStep> {
  var steps = List<TimedStep>()
  a.find_steps(b.owner, end, edit steps)
  b.find_steps(a.owner, end, edit steps)
  steps.sort_by(timed => timed.time)
  steps
}

fn Log.find_steps(self, other: Event, end: Size, edit steps: List<TimedStep>) {
  if @guide.starts.is_empty() {
    return @find_in(beginning, @bytes.size, other, end, edit steps)
  }

  var parts = @guide.parts_naming.get(other) else return
  while parts != 0 {
    part = parts.trailing_zeros()
    parts &= parts - 1
    @find_in(@guide.starts[part], @guide.starts[part + 1].at, other, end, edit steps)
  }
}

fn Log.find_in(
  self,
  from: Bookmark,
  stop: Size,
  other: Event,
  end: Size,
  edit steps: List<TimedStep>,
) {
  _ = read_on(@bytes, from, stop, end, record => {
    if record.other == other { steps.push(record.timed_step(@owner)) }
  })
}

fn Record.timed_step(self, owner: Event) -> TimedStep {
  cause: Cause = if @is_fact { :fact(u32(@via)) } else { :via(u32(@via)) }
  step = if @is_reversed {
    Step { first: Event(@other), second: owner, allowed: converse(@allowed), cause }
  } else {
    Step { first: owner, second: Event(@other), allowed: @allowed, cause }
  }

  TimedStep { time: @time, step }
}
