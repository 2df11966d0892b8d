# Could Both Tales Be True

`tales` is a continuity checker for the editors of a shared fictional world. You give it each story's statements about when things happened, such as that a siege began during a reign. It rejects a statement that contradicts the others, and cites the stories involved. It also answers questions about how two events may relate.

Two spans of time relate in just one of thirteen ways, such as `before`, `meets` and `during`. These are known as Allen's relations. For each pair of events, `tales` keeps those that aren't ruled out yet. If the siege was before the exile, and the exile before the return, it rules out all but `before` for the siege and the return. It repeats such steps, three events at a time, until nothing changes. This is called *narrowing*, and a statement is rejected if narrowing would leave some pair with no relation.

## Checking tales
Build the program with `stet release -o out/tales`, and put the folder out/ on your PATH. The examples below run in order from this project's top folder, starting with no world.tales there.

A tale is a text file with a story's title and its statements. Give `check` some tales to see whether they contradict each other.

    $ cat examples/salt.tale
    [The Salt Chronicle]
    siege began during reign and ended before exile
    plague during siege
    "Feast of Lamps" starts reign

    $ tales check examples/salt.tale examples/song.tale
    Contradiction. These can't all be true, so the last is rejected:
      examples/salt.tale:2  [The Salt Chronicle] siege began during reign and ended before exile
      examples/song.tale:2  [Song of Return] exile meets return
      examples/song.tale:3  [Song of Return] return before reign

    4 statements would be added, 1 rejected.
    New events: siege, reign, exile, plague, Feast of Lamps, return.

## Keeping a world
`check` saves nothing. The other commands keep the accepted statements in a world, which is the file world.tales unless `--world` names another. `import` adds a tale's statements, `add` adds a single one, `ask` says how two events may relate, and `retract` takes a statement back by its number. A number is never given twice.

    $ tales import examples/salt.tale
    3 statements added as #1 to #3.
    New events: siege, reign, exile, plague, Feast of Lamps.
    No contradiction found, which doesn't prove that there is none.

    $ tales add 'Song of Return' 'exile meets return'
    1 statement added as #4.
    New events: return.
    No contradiction found, which doesn't prove that there is none.

    $ tales ask --why return plague
    How return may relate to plague (1 of 13 not ruled out):
      after  began after plague ended
    The rest are ruled out by:
      #1  [The Salt Chronicle] siege began during reign and ended before exile
      #2  [The Salt Chronicle] plague during siege
      #4  [Song of Return] exile meets return
    What isn't ruled out may still be impossible.

    $ tales retract 4
    Retracted:
      #4  [Song of Return] exile meets return

When an author rewrites a story, `revise` replaces its statements with those of the new draft.

    $ tales revise examples/salt-redrafted.tale
    Retracted:
      #2  [The Salt Chronicle] plague during siege
      #3  [The Salt Chronicle] "Feast of Lamps" starts reign
    Added:
      #5  [The Salt Chronicle] plague after siege
      #6  [The Salt Chronicle] famine during plague
    1 story revised: 1 kept, 2 retracted, 2 added.
    New events: famine.
    Events no longer mentioned: Feast of Lamps.
    No contradiction found, which doesn't prove that there is none.

All that the files have under one title is that story's whole draft, so a title with no statements withdraws its story. A line that's the same word for word keeps its number, and other stories are left alone. If any new line is rejected, nothing is revised, in any story. A story that the world has no statement from needs `import`.

To correct just one statement, give `replace` its number and the new words.

    $ tales replace 6 'drought during plague'
    Retracted:
      #6  [The Salt Chronicle] famine during plague
    Added:
      #7  [The Salt Chronicle] drought during plague
    New events: drought.
    Events no longer mentioned: famine.
    No contradiction found, which doesn't prove that there is none.

The new words go to the same story, and aren't checked against those that they correct. If the story has them under another number, the old statement is retracted and nothing is added. If they're the statement's own words, or they're rejected, nothing changes.

`tales list` prints the world as a tale file, with each statement's number. Statements are always listed and cited word for word. `add`, `import`, `revise` and `replace` take `--dry-run`. The exit code is 1 if a statement was rejected, 2 if the command couldn't be carried out, and 3 if its output was lost.

## Writing statements
A statement is an event's name, and then clauses about it that are joined by `and`. A name is one word, or anything in straight double quotes. It needs those quotes to end with a comma, full stop, semicolon or colon, as in `"Aldric Jr."`, or to contain “ or ”. So don't punctuate a statement as you would a sentence. Words are separated by plain spaces or tabs. A name with any other space inside it, such as a pasted no-break space, is refused unless it's in those quotes, and the message gives the character's code.

Names are matched whatever their case and spacing. ‘ and ’ count as ', and soft hyphens, zero-width spaces, word joiners and byte-order marks are ignored.

| A clause | Examples |
|-|-|
| One of Allen's relations | `before exile`, `meets exile`, and likewise `overlaps`, `starts`, `during`, `finishes`, `equals`, `after`, `met-by`, `overlapped-by`, `started-by`, `contains` and `finished-by` |
| When it began or ended | `began during reign`, `ended before exile`, `began after exile` |
| The same, against the other's beginning or end | `began after reign began`, `ended when exile began` |
| Alternatives | `before or after plague`, `ended before or when exile began` |

`began during or after reign` includes beginning just as the reign ends, and `ended before or during reign` includes ending just as it begins.

`began` and `ended` don't carry over an `and`. So that nobody thinks they do, a clause with either can't be directly followed by a plain one whose alternatives are all among `before`, `after` and `during`. In place of `siege began after plague and before exile`, write `siege began after plague and began before exile`, or, if the whole siege came first, `siege before exile and began after plague`.

A tale file has a statement on each line, under its story's `[Title]`. `#` begins a comment. A title may have brackets of its own, as in `[Book [2] #3]`, but they have to pair up: each `]` closes an earlier `[`, and none stays open. That goes for a title that's given to `add`, or taken from a path, too.

Give every story a title. One without is named by its file's path as you type it, so importing `salt.tale` and then `./salt.tale` adds its statements twice. A statement above the first title is refused if the path isn't UTF-8, has control characters, or begins or ends with a space.

## Worlds that an earlier version saved
Such a world keeps every statement's number, story and words, and answers by today's rules.

Today's file format is the third, and its files begin with `Tales 3`. A world in either of the first two formats is narrowed afresh by each command that uses it, except `list`. That takes about as long as importing it. Its next change saves it in today's format, which the versions that wrote those formats can't read.

A saved statement may have a name that a new one can't, such as `exile.`, or one with a no-break space and no quotes. Or it may be like `siege began after plague and before exile`, which still means that the whole siege was before the exile. If its author meant only the beginning, correct it with `replace`. If a story's tale has such a saved line word for word, `import` skips it and `revise` keeps it. `check` has no world, and refuses it. `add` and `replace` refuse it too.

A title whose brackets don't pair up still works in `add`, `import`, `revise` and `replace`, for as long as the world has a statement from it. `check` refuses it.

A story that was saved from a path that's now refused keeps its title, such as `����.tale`. To revise it, give the file that title as `list` prints it. Look at the listing first, since several files may have gone into that one story.

Names that were separate events in the first two formats may now be one, and that can make a world's statements conflict. None is dropped. `list` works, and so does a `retract`, `revise` or `replace` whose retractions leave no conflict. Any other command exits 2, changes nothing, and cites the conflicts with their statements' numbers.

## What it can miss
Narrowing looks at three events at a time, which doesn't find every contradiction. Say that three wars never touch, and that each starts or finishes the same reign. That's impossible, as a reign has only two ends, but no three of those events show it. So `tales` never says that a world is consistent, or that a relation is possible.

Names that only look alike in some other way are separate events, so a contradiction between them is missed. That includes the Turkish capitals, as in `İpek` and `ipek`, and different dashes. Watch the list of new events.

## Other limits
- `check` ignores `--world`, so use `import --dry-run` to try a tale against a world.
- In a tale, an unquoted `#` begins a comment even within a word, so `war#2` is read as `war`.
- `ask` takes names without a statement's quotes, as in `tales ask 'Feast of Lamps' siege`. `add` takes titles without their brackets.
- Titles match exactly, so `[Salt]` and `[salt]` are two stories. `Maße` and `Masse` are one name, and `exile!` isn't `exile`.
- Untitled files with the same typed path are one story, even if they're in different folders.
- Joining tales with `cat` can lose a title, if the file before it ends with a comment and no line break.
- A hard link splits a world. After a change through one name, the other keeps the old world.
- A retracted statement's words may stay in the world's file.
- After a disk error, a run that exits 2 may have saved its change. Look at `list` before you try again.

Runs of `tales` can share a world, but other programs, such as git, cp or a sync, shouldn't write its file during a run. A copy that lands once a run has begun to write can be lost, or leave a file that's refused as damaged until it's copied again. One that lands while the file is being read can stop the run, with nothing saved.

## Speed
These are whole runs on four cores, in the worlds that test/day.py makes.

| | 10,000 statements, 1,000 events | 20,000 statements, 2,000 events |
|-|-|-|
| `import`, with hundreds of rejections | 0.3 s, 21 MB | 0.9 s, 43 MB |
| `add` or `ask`, usually | 3 ms, 4 MB | 5 ms, 4 MB |
| `retract`, at most | 0.15 s, 12 MB | 0.7 s, 35 MB |
| The world's file | 3 MB | 10 MB |

An `add` takes about three times as long if it narrows events that were already there, or has several clauses. A `retract` narrows the later statements again, so an early one takes longest, unless it added nothing new. An `add` to a world with a second hard link, or through a symbolic link, rewrites the whole file. One under a title whose brackets don't pair up reads every statement first.

A rejection that cites 99 statements about 992 events takes about 20 ms, and at most a few times that in the worlds with alternatives that test/rejections.py makes. It can still take a second or more if the cited statements tie hundreds of events into the same loops, with alternatives that a few tries can't fit together.

Revising a story takes a few milliseconds more than retracting the lines that it drops. Rewriting every story takes about a third longer than importing them. A `replace` takes about as long as a `retract` and an `add`. test/revise.py times all three.

Memory and the file grow as the square of the number of events. A chain of ten thousand takes 76 MB of disk, and 20 to 110 ms and up to 230 MB of memory for most `add`s. One that joins its two halves takes a few seconds and 900 MB, and leaves a file of 176 MB.

## What's proved, and what's tested
A rule that's *proved* holds for every input. One that's *checked on every call* is about code that isn't proved: a small, proved check works each result out again, and stops the program if it's wrong. Everything else is *only tested*.

### The promises in SPEC.md
1. **A relation is ruled out only when the statements exclude it.** This is checked on every call of `ask`, against the statements' words, whatever the world's file contains. With `--why`, the statements that it cites are enough on their own.
2. **Every contradiction cites statements that conflict on their own.** This is checked on every call in the same way, both for a rejected statement and for a conflict in an earlier version's world.
3. **A rejected statement changes nothing.** It's proved that trying one leaves the statements, events and recorded conclusions in memory as they were. The working table of relations is proved to be put back too, if it said the same of each pair from both sides. For a table that was read from a file or rebuilt for a retraction, that condition is only tested. It's also only tested that the rejection leaves no trace in the file.
4. **Finding no contradiction is never presented as proof of consistency.** It's proved that the report of an `add`, `import`, `check`, `revise` or `replace` that rejects nothing ends with its warning, and that an answer from `ask` does too.
5. **Adding a statement among a thousand events feels immediate.** This is only tested, by the scripts in test/.

All of the proofs and checks trust the program to find a tale's statements, split them into words, match their names, and print the results. Those jobs are only tested, so a line that's misread can still be wrongly accepted or rejected.

### What else is proved
Once a statement is split into words, no clause is left out, and each allows just the relations that its words say. A title that's made from a path is exactly that path.

The next rules are proved of the world that a run holds in memory. They suppose that its file gives back what the program left there.
- `add` and `import` keep the earlier statements, and add just the accepted ones. They skip a statement only if its story has it already.
- `retract` takes out just the statements that it's given.
- `revise` takes out just the statements that the named stories' drafts lack, and adds only lines of those drafts. That it adds every new line, unless it reports a rejection, is checked on every call.
- `replace` takes out no statement but the one that it's given, and never cites that one. It can add only the new words, and the story has them unless they're rejected.
- `list` has just the world's statements, and no retracted one is cited.
- No two statements have the same number, and a number is never given again.
- Converting a world from an earlier format keeps just its statements, with their numbers, stories and words. That supposes that its numbers rise, and are below the next one to be given.

Three things are proved about saving. A dry run never calls the code that saves. A rejected revision or replacement counts as abandoned work, and the rule for when to save refuses such work. When a change is added to the end of the file, each write is synced before the next is made.

### What's only tested
- Tests show that narrowing misses nothing that three events at a time can show, whatever the order of the statements, and whatever was retracted, revised or replaced. They compare its steps, answers and citations with those of src/model, a slow, plain version that's proved to rule out only what the statements exclude.
- Tests show that the commands follow the rule for when to save, so that a rejected revision or replacement loses nothing. They also show that a world reads back as it was saved, and that a change is saved whole or not at all, through crashes and other editors' changes.
- Tests cover which statements, titles and paths are refused or excused, when an earlier version's world is refused for its conflicts, and the rest of the output.
- Tests show that a citation is trimmed as NOTES.md says, and that the checks above don't stop a run on a world that the program saved.
