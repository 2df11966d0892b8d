# Notes

## Open questions
- **May a faster version cite other statements for the same contradiction?** Here it may not, so the program takes the same steps as src/model and saves them all. That's most of what `import` and `retract` cost, and most of the file. The one exception is after a rejected statement that named many new events. Earlier versions let that change what the same import went on to cite, against rule 3.
- **Is `./salt.tale` the same story as `salt.tale`?** Here a story with no title is named by the path as it's typed, which keeps two folders' files apart. But importing one file by two paths adds its statements twice, and each copy has to be retracted.
- **Must a run survive another program writing the world's file at any moment?** Here it doesn't, since such a program takes no lock. A copy that lands once a run has begun to write can be lost, or leave a file that's refused as damaged until it's copied again. One that overwrites the file while it's being read can stop the run with exit code 101 or 102, and nothing saved.
- **Is a file whose words and facts disagree "damaged", if its checksum is right?** Here it isn't, since only a bug or a forgery makes one. It opens, may miss contradictions, and stops a run that quotes such a statement with exit code 101. `list` still works, and importing that listing makes a sound world, with new numbers.

## Rules that must always hold
1. A relation is ruled out only when the statements exclude it.
2. A statement is rejected only with a list of statements that can't all be true, whatever else the world says.
3. A rejected statement changes nothing, not even by those of its clauses that would have fitted, and not even which statements are cited later.
4. "No contradiction found" is never worded as "consistent".
5. An accepted statement is kept until someone retracts it, even if two editors write at once or the power fails.
6. Narrowing goes on until nothing changes, so the answers don't depend on the order of the statements.
7. Adding a statement among a thousand events feels immediate.

## Other rules
- Every event has a length, so it can't begin and end at the same moment.
- `began during X` includes X's first moment, and `ended during X` its last. Plain `during` is Allen's strict relation, and `ended before X` alone is strict too.
- A `began` clause with both `during` and `after` among its alternatives also allows beginning just as the other event ends. An `ended` clause with both `before` and `during` also allows ending just as it begins. Plain `during or after` allows just those two relations.
- `began after X` and `ended after X` mean after X ended. `began before X` means before X began.
- Wherever names are matched, case doesn't count, ‘ and ’ count as ', and U+00AD, U+200B, U+2060 and U+FEFF are ignored. Then a run of white space counts as one space, or as none at either end. A new name with nothing left is refused as blank, and saved ones are all one event. Statements are listed and cited word for word.
- A name needs quotes if it's a keyword, or has a space, `#` or `[` in it. It can't contain a straight double quote.
- In a new statement, a name that's not in straight double quotes can't end with a comma, full stop, semicolon or colon, even before characters that are ignored, or contain “ or ”. Saved statements keep such names, and `ask` finds them.
- A byte-order mark at either end of a line, a statement or a title is ignored, so tale files can be joined.
- An event exists while some statement names it. Asking about any other is an error.
- `import` and `check` take statements in order, and go on after one is rejected. But if any line can't be read, nothing is imported.
- A tale file's lines end with LF or CR LF. Another kind of line break within a line is refused, even in a comment.
- In a tale file, statements above the first title belong to a story that's named after the file.
- A title may have `#` and brackets in it, so a comment after one begins only where its brackets are all closed. A title that would be cut short by that, such as `Book] #2`, is refused.
- A statement that the same story has already made, in the same words, is skipped. So a tale can be imported again, though that doesn't retract lines that it has lost.
- A statement's number is never reused. `retract` takes back all of the numbers that it's given, or none if one is unknown.
- A citation is trimmed until narrowing needs every statement in it, unless the search came up with more than 100. It's not always the shortest one that exists.
- A world's file that's damaged is refused, and never overwritten.
- If another program, such as git or cp, changes the world's file before a run has begun to write it, the run starts again from the new file.
- A world that an earlier version saved keeps its statements' numbers, stories and words, and answers by today's rules. It's slow until it next changes, when it's converted, and earlier versions can't read it after that. Asking, listing, a dry run and a rejection leave its file untouched.
- If joining names makes such a world's statements conflict, none is dropped. `list` works, and so does a `retract` that leaves no conflict. Any other command on it exits 2, changes nothing, and cites the conflicts on standard error. A `retract` that fails also cites those that it would have left.
- A retracted statement is never listed or cited again, but its words may stay in the world's file.
