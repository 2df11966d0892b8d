# Notes

## Open questions
- **Should `check` accept a saved title whose brackets don't pair up?** Such a title is to work wherever it did, and `check` did take it. But `check` has no world to find it in, so it refuses it, as it does a saved statement that a new one can't copy. `import --dry-run` accepts it.
- **May an untitled tale also be refused if its path has control characters, or a space at one end?** The owner named only paths that aren't UTF-8. But a title can't hold these either, so two such files would be one story, and revising one would break rule 13. They're refused in the same way.

## Rules that must always hold
1. A relation is ruled out only when the statements, as they're now read, exclude it, whichever version saved the world.
2. A statement is rejected only with a list of statements that can't all be true, whatever else the world says.
3. A rejected statement changes nothing, not even by those of its clauses that would have fitted, and not even which statements are cited later.
4. "No contradiction found" is never worded as "consistent".
5. An accepted statement is kept until someone retracts it, replaces it or revises it away, even if two editors write at once or the power fails.
6. Narrowing goes on until nothing changes, so the answers don't depend on the order of the statements.
7. Adding a statement among a thousand events feels immediate.
8. No saved statement is lost, renumbered or reworded by a later version, or given another meaning than it has today.
9. A revision is all or nothing, even if two editors write at once or the power fails. Either each named story has exactly its draft's statements, or the world is as it was.
10. Every statement that a revision doesn't drop keeps its number, story and words.
11. After a revision or a replacement, just those relations are ruled out that would be in a new world with the same statements.
12. A replacement's new statement belongs to the old one's story, and every other statement keeps its number, story and words.
13. Revising a story leaves every other story alone.

## Other rules
- Every event has a length, so it can't begin and end at the same moment.
- `began during X` includes X's first moment, and `ended during X` its last. Plain `during` is Allen's strict relation, and `ended before X` alone is strict too.
- A `began` clause with both `during` and `after` among its alternatives also allows beginning just as the other event ends. An `ended` clause with both `before` and `during` also allows ending just as it begins. Plain `during or after` allows just those two relations.
- `began after X` and `ended after X` mean after X ended. `began before X` means before X began.
- Wherever names are matched, case doesn't count, ‘ and ’ count as ', and U+00AD, U+200B, U+2060 and U+FEFF are ignored. Then a run of white space counts as one space, or as none at either end. A new name with nothing left is refused as blank, and saved ones are all one event. Statements are listed and cited word for word.
- A name needs quotes if it's a keyword, or has a space, `#` or `[` in it. It can't contain a straight double quote.
- In a new statement, a name that's not in straight double quotes can't end with a comma, full stop, semicolon or colon, even before characters that are ignored, or contain “ or ”. Nor can it have white space inside it. A space with only ignored characters beyond it is at the name's end.
- Saved statements keep the names and the order of clauses that a new one can't have, and `ask` finds those names. A tale's line isn't new if its story has it in the world, word for word, so `import` skips it and `revise` keeps it. `check` has no world, and refuses it. `add` and `replace` refuse it even if the story has it.
- A byte-order mark at either end of a line, a statement or a title is ignored, so tale files can be joined.
- An event exists while some statement names it. Asking about any other is an error.
- `import` and `check` take statements in order, and go on after one is rejected. But if any line can't be read, nothing is imported.
- A tale file's lines end with LF or CR LF. Another kind of line break within a line is refused, even in a comment.
- In a tale file, statements above the first title belong to a story that's named by the file's path, exactly as it's typed. A path that really contains U+FFFD will do.
- A title may have `#` and brackets in it, so a comment after one begins only where its brackets are all closed. A title that would be cut short by that, such as `Book] #2`, is refused even if the world has it.
- A statement that the same story has already made, in the same words, is skipped. So a tale can be imported again, though only `revise` retracts the lines that it has lost.
- `revise` takes all that its files have under one title as that story's draft. Titles match exactly. A repeated line counts once, where it first stands, even if it's rejected.
- `revise` makes every named story's retractions first, and then tries the new lines in the files' order. It goes on after a rejection, and never cites a statement that the drafts drop against a new line.
- `revise` exits 2 for the first unreadable line, or file with neither title nor statement, or else for the first story that the world has no statement from. A world with no file has no stories.
- The lines of events of a revision or a replacement compare the whole world before and after. Events are spelled and ordered as they first appear in the added or retracted rows, and each line names ten at most.
- Rewriting a story takes about as long as retracting the first of its statements that added anything new, and rewriting every story about as long as importing them.
- `replace` saves its retraction and its addition together, or neither, so the old statement stays if the new words are rejected. The new statement has the old one's title exactly as it was saved, even if a new story couldn't.
- `replace` exits 2 for words that can't be read, or else for a missing world, or else for an unknown number. A dry run does the same.
- A statement's number is never reused. `retract` takes back all of the numbers that it's given, or none if one is unknown.
- A citation is trimmed until narrowing needs every statement in it, unless the search came up with more than 100. It's not always the shortest one that exists. A later version may cite other statements, so long as they conflict on their own and are trimmed in this way.
- A world's file that's damaged is refused, and never overwritten. A forged one with a right checksum may open, miss contradictions, and stop a run with exit code 101.
- If another program, such as git or cp, changes the world's file before a run has begun to write it, the run starts again from the new file.
- A world that an earlier version saved keeps its statements' numbers, stories and words, and answers by today's rules. It's slow until it next changes, when it's converted, and earlier versions can't read it after that. Asking, listing, a dry run, a rejection, and a revision or a replacement that changes nothing leave its file untouched. But if the last write to a file was cut off, it's saved afresh before a statement is called kept or already there.
- If joining names makes such a world's statements conflict, none is dropped. `list` works, and so does a `retract`, `revise` or `replace` whose retractions leave no conflict. Any other command on it exits 2, changes nothing, and cites the conflicts on standard error. That includes replacing a statement with its own words, which retracts nothing. A `retract`, `revise` or `replace` that fails also cites those that it would have left.
- Such a world's statements are taken in order, and one conflict is cited for each that doesn't fit those kept before it. Retracting the last of each always works. Retracting another can uncover a further conflict.
- A retracted statement is never listed or cited again, but its words may stay in the world's file.
