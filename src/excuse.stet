// A world may have saved statements and titles that would be refused as new ones, and those are
// excused when they come again. So before a reader refuses one, it asks its caller's `is_saved`.
import ./entry { Statement }

// Something that's refused unless the world has it already.
pub type Excusable = title(story: Str) | line(story: Str, text: Str)

pub fn nothing_is_saved(_excusable: Excusable) -> Bool { false }

// The story and the words of each of a world's statements.
pub type SavedLines { lines: Set<(Text, Text)>, stories: Set<Text> }

pub fn SavedLines.new(statements: [Statement]) -> SavedLines {
  SavedLines {
    lines: Set.of(statements.map(statement => (statement.story, statement.text))),
    stories: Set.of(statements.map(statement => statement.story)),
  }
}

pub fn SavedLines.has(self, excusable: Excusable) -> Bool {
  match excusable {
    :title(story) => @stories.has(story)
    :line(story, text) => @lines.has((story, text))
  }
}
