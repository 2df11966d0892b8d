# Notes

## Rules that must always hold
1. A relation is ruled out only when the statements, as they're now read, exclude it, whichever version saved the world.
2. A statement is rejected only with a list of statements that can't all be true, whatever else the world says.
3. A rejected statement changes nothing, not even by those of its clauses that would have fitted, and not even which statements are cited later.
4. "No contradiction found" is never worded as "consistent".
5. Narrowing goes on until nothing changes. So what's ruled out depends only on which statements a world has, and not on their order, or on what was retracted, revised or replaced.
6. A saved statement keeps its number, story, words and meaning until someone retracts it, replaces it, or revises its own story without it. That holds if two editors write at once, if the power fails, and in later versions.
7. Adding a statement among a thousand events feels immediate, whether it's accepted or rejected, within the limit that README.md gives under "Speed".
8. A revision or a replacement is all or nothing, even if two editors write at once or the power fails. Either the world is as it was, or each revised story has exactly its draft's statements, or the new words have taken the old statement's place in its story.

## Other rules
### What a statement means
- Every event has a length, so it can't begin and end at the same moment.
- `began during X` includes X's first moment and not its last, and `ended during X` includes its last and not its first.
- `began after X` and `ended after X` mean strictly after X ended. `began before X` and `ended before X` mean strictly before X began.

### Names
- A name needs quotes if it's a keyword, or has `#` or `[` in it. It can't contain a straight double quote.
- When names are matched, the ignored characters are taken out first. Then a run of white space counts as one space, or as none at either end. A new name with nothing left is refused as blank, and saved ones are all one event.
- Ignored characters don't count in finding a name's end, so they neither hide its last punctuation mark nor put a space inside it.
- An event exists while some statement names it, and `ask` finds it even by a saved name that a new statement couldn't have. Asking about any other is an error.

### Tale files
- Lines end with LF or CR LF. Another kind of line break within a line is refused, even in a comment.
- A byte-order mark at either end of a line, a statement or a title is ignored.
- A comment after a title begins only where the title's brackets are all closed. A title that would be cut short by that, such as `Book] #2`, is refused even if the world has it.

### Commands
- `import` and `check` take statements in order, and go on after one is rejected. But if any line can't be read, nothing is imported.
- `add` and `import` skip a statement that the same story has already made, in the same words.
- `retract` takes back all of the numbers that it's given, or none if one is unknown.
- `revise` makes every named story's retractions first, and then tries the new lines in the files' order. It goes on after a rejection, and never cites a statement that the drafts drop. A repeated line counts once, where it first stands, even if it's rejected.
- `revise` exits 2 for the first unreadable line, or file with neither title nor statement, or else for the first story that the world has no statement from. A world with no file has no stories.
- `replace` gives the new statement the old one's title exactly as it was saved, even if a new story couldn't have it.
- `replace` exits 2 for words that can't be read, or else for a missing world, or else for an unknown number. A dry run does the same.
- The lines of events of a revision or a replacement compare the whole world before and after. Events are spelled and ordered as they first appear in the added or retracted rows, and each line names ten at most.
- A citation is trimmed until narrowing needs every statement in it, unless the search came up with more than 100. It's not always the shortest one that exists, or the same one in every version.

### The world's file
- A file that's damaged is refused, and never overwritten. A forged one with a right checksum may open, miss contradictions, and stop a run with exit code 101.
- If another program, such as git or cp, changes the file before a run has begun to write it, the run starts again from the new file.
- A run that adds and retracts nothing leaves the file untouched, even if it's in an earlier format. But if the last write to the file was cut off, it's saved afresh before a statement is called kept or already there.
- In a world whose saved statements conflict, they're taken in order, and one conflict is cited on standard error for each that doesn't fit those kept before it. Retracting the last of each always works. Retracting another can uncover a further conflict, so a `retract`, `revise` or `replace` that fails also cites those that it would have left. Replacing a statement with its own words retracts nothing, and so ends no conflict.
