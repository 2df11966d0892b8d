// How a statement's words are saved. An entry has its texts' sizes, its numbers, and its texts. If
// an earlier entry has the same title, the title's size is 0, and the distance back to that entry
// follows.
//
// A statement's offset is the byte at which its entry starts. The program finds statements by their
// offsets, which a retraction can change. Users know them by their numbers, which never do.
part proofs/entry

import ./varint
import ./varint { end_of, number_at }

// Its number stays the same for good, and isn't given to another statement.
pub data Statement { number: Int, story: Text, text: Text }

// How much there was of each thing at some time.
pub data Mark { event_count: Size, step_count: Size, links_size: Size }

// A statement as claims have it, since they can't tell that saved bytes are text.
pub spec data Wording { number: Int, story: [u8], text: [u8] }

pub spec fn Statement.wording(self) -> Wording {
  Wording { number: @number, story: @story, text: @text }
}

// An entry's numbers, and how many bytes they take.
pub data Head {
  text_size: Size,
  story_size: Size,
  distance: Size,
  number: Size,
  mark: Mark,
  size: Size,
}

pub const most_head_size = 7 * 10

pub spec data Sizes { text_size: Int, story_size: Int, distance: Int, number: Int, size: Int }

pub spec fn Head.sizes(self) -> Sizes {
  Sizes {
    text_size: @text_size,
    story_size: @story_size,
    distance: @distance,
    number: @number,
    size: @size,
  }
}

pub spec fn sizes_at(entries: [u8], offset: Int) -> Sizes {
  opaque

  claim result.size > 0
    and result.text_size >= 0
    and result.story_size >= 0
    and result.distance >= 0

  second = end_of(entries, offset)
  third = end_of(entries, second)
  is_titled = number_at(entries, second) != 0
  at = if is_titled { third } else { end_of(entries, third) }
  Sizes {
    text_size: number_at(entries, offset),
    story_size: number_at(entries, second),
    distance: if is_titled { 0 } else { number_at(entries, third) },
    number: number_at(entries, at),
    size: end_of(entries, end_of(entries, end_of(entries, end_of(entries, at)))) - offset,
  }
}

// The statement at this offset, or none if there isn't a whole one.
pub spec fn wording_at(entries: [u8], offset: Int) -> Wording? {
  opaque

  decreases offset
  claim if result is some(wording) { 0 <= offset < entries.size and wording.story.size > 0 }

  sizes = sizes_at(entries, offset)
  start = offset + sizes.size
  middle = start + sizes.text_size
  if offset < 0 or middle + sizes.story_size > entries.size { return none }
  text = entries[start..middle]
  if sizes.story_size > 0 {
    return Wording { number: sizes.number, story: entries[middle..middle + sizes.story_size], text }
  }

  if not 0 < sizes.distance <= offset { return none }
  earlier = try wording_at(entries, offset - sizes.distance)
  Wording { number: sizes.number, story: earlier.story, text }
}

pub fn Head.read(bytes: [u8]) -> Head {
  claim result.sizes() == sizes_at(bytes, 0) and result.size <= bytes.size
  claim result.story_size == 0 or result.distance == 0

  var at = 0
  text_size = varint.read(bytes, edit at)
  story_size = varint.read(bytes, edit at)
  distance = if story_size == 0 { varint.read(bytes, edit at) } else { 0 }
  number = varint.read(bytes, edit at)
  event_count = varint.read(bytes, edit at)
  step_count = varint.read(bytes, edit at)
  links_size = varint.read(bytes, edit at)
  mark = Mark { event_count, step_count, links_size }
  Head { text_size, story_size, distance, number, mark, size: at }
}

// If there's a distance, the entry that far back has to have the same title. For the claim,
// `stored` is what the file has before `bytes`.
pub fn put(
  edit bytes: List<u8>,
  number: Size,
  story: Str,
  text: Str,
  mark: Mark,
  distance: Size?,
  stored: ProofOnly<List<u8>>,
) {
  spec offset = stored.size + old bytes.size
  require not story.is_empty()
  claim (old bytes).is_prefix_of(bytes)
  claim if distance is none or has_title(stored + old bytes, offset - (distance else 0), story) {
    wording_at(stored + bytes, offset) == Wording { number, story, text }
  }

  varint.put(edit bytes, text.size)
  varint.put(edit bytes, if distance is none { story.size } else { 0 })
  if distance is some(back) { varint.put(edit bytes, back) }
  varint.put(edit bytes, number)
  varint.put(edit bytes, mark.event_count)
  varint.put(edit bytes, mark.step_count)
  varint.put(edit bytes, mark.links_size)
  spec head = bytes
  bytes.extend(text)
  if distance is none { bytes.extend(story) }
  proof {
    sizes_move(head, stored + bytes, stored.size, old bytes.size)
    wording_stays(stored + old bytes, stored + bytes, offset - (distance else 0))
  }
}

pub spec fn has_title(entries: [u8], offset: Int, story: [u8]) -> Bool {
  wording_at(entries, offset) is some(wording) and wording.story == story
}
