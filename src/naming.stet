// Says which names are the same event's.
import unicode

// Saved worlds hold these keys, so a change here needs a new version of the file (see saved).
pub fn key_for(name: Str) -> Text { unicode.name_key(as_seen(name)) }

// Returns a name without the differences that keyboards and word processors make, and readers miss.
pub fn as_seen(name: Str) -> Text {
  var seen = "", has_gap = false
  for c in name.chars {
    if is_ignored(c) { continue }
    if c.is_space() {
      has_gap = not seen.is_empty()
      continue
    }

    if has_gap { seen.push(' ') }
    has_gap = false
    seen.push_char(if c is '‘' | '’' { '\'' } else { c })
  }

  seen
}

fn is_ignored(c: Char) -> Bool { c is '\u{ad}' | '\u{200b}' | '\u{2060}' | '\u{feff}' }

// Returns the first white space that has something to see on each side of it.
pub fn space_inside(name: Str) -> Char? {
  unicode.trim_where(name, c => c.is_space() or is_ignored(c)).chars.first_where(c => c.is_space())
}
