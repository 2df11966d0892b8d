# Could Both Tales Be True

`tales` is a continuity checker for a shared fictional world. Give it statements about when things happened, and it works out which of Allen's thirteen relations are left between each pair of events. It rejects a statement that contradicts the others, and cites the stories involved.

Build it with `stet release -o out/tales`, and put out/ on your PATH.

    $ tales check examples/salt.tale examples/song.tale
    Contradiction. These can't all be true, so the last is rejected:
      examples/salt.tale:2  [The Salt Chronicle] siege began during reign and ended before exile
      examples/song.tale:2  [Song of Return] exile meets return
      examples/song.tale:3  [Song of Return] return before reign

    4 statements would be added, 1 rejected.
    New events: siege, reign, exile, plague, Feast of Lamps, return.

`check` saves nothing. The other commands use a world, which is the file world.tales unless `--world` names another.

    $ tales import examples/salt.tale
    3 statements added as #1 to #3.
    New events: siege, reign, exile, plague, Feast of Lamps.
    No contradiction found, which doesn't prove that there is none.

    $ tales add 'Song of Return' 'exile meets return'
    1 statement added as #4.
    New events: return.
    No contradiction found, which doesn't prove that there is none.

    $ tales ask --why return plague
    How return may relate to plague (1 of 13 not ruled out):
      after  began after plague ended
    The rest are ruled out by:
      #1  [The Salt Chronicle] siege began during reign and ended before exile
      #2  [The Salt Chronicle] plague during siege
      #4  [Song of Return] exile meets return
    What isn't ruled out may still be impossible.

    $ tales retract 4
    Retracted:
      #4  [Song of Return] exile meets return

When an author rewrites a story, `revise` replaces its statements with those of the new draft.

    $ tales revise examples/salt-redrafted.tale
    Retracted:
      #2  [The Salt Chronicle] plague during siege
      #3  [The Salt Chronicle] "Feast of Lamps" starts reign
    Added:
      #5  [The Salt Chronicle] plague after siege
      #6  [The Salt Chronicle] famine during plague
    1 story revised: 1 kept, 2 retracted, 2 added.
    New events: famine.
    Events no longer mentioned: Feast of Lamps.
    No contradiction found, which doesn't prove that there is none.

All that the files have under one title is that story's whole draft, so a title with no statements withdraws its story. A line that's the same word for word keeps its number, and other stories are left alone. If any new line is rejected, nothing is revised, in any story. A story that the world has no statement from needs `import`.

To correct just one statement, give `replace` its number and the new words.

    $ tales replace 6 'drought during plague'
    Retracted:
      #6  [The Salt Chronicle] famine during plague
    Added:
      #7  [The Salt Chronicle] drought during plague
    New events: drought.
    Events no longer mentioned: famine.
    No contradiction found, which doesn't prove that there is none.

The new words go to the same story, and aren't checked against those that they correct. If the story has them under another number, the old statement is retracted and nothing is added. If they're the statement's own words, or they're rejected, nothing changes.

`tales list` prints the world as a tale file, with each statement's number. `add`, `import`, `revise` and `replace` take `--dry-run`. The exit code is 1 if a statement was rejected, 2 if the command couldn't be carried out, and 3 if its output was lost.

## Writing statements
A statement is an event's name, and then clauses about it that are joined by `and`. A name is one word, or anything in straight double quotes. It needs those quotes to end with a comma, full stop, semicolon or colon, as in `"Aldric Jr."`, or to contain “ or ”. So don't punctuate a statement as you would a sentence. Words are separated by plain spaces or tabs. A name with any other space inside it, such as a pasted no-break space, is refused unless it's in those quotes, and the message gives the character's code.

Names are matched whatever their case and spacing. ‘ and ’ count as ', and soft hyphens, zero-width spaces, word joiners and byte-order marks are ignored.

| A clause | Examples |
|-|-|
| One of Allen's relations | `before exile`, `meets exile`, and likewise `overlaps`, `starts`, `during`, `finishes`, `equals`, `after`, `met-by`, `overlapped-by`, `started-by`, `contains` and `finished-by` |
| When it began or ended | `began during reign`, `ended before exile`, `began after exile` |
| The same, against the other's beginning or end | `began after reign began`, `ended when exile began` |
| Alternatives | `before or after plague`, `ended before or when exile began` |

`began during or after reign` includes beginning just as the reign ends, and `ended before or during reign` includes ending just as it begins.

`began` and `ended` don't carry over an `and`. So that nobody thinks they do, a clause with either can't be directly followed by a plain one whose alternatives are all among `before`, `after` and `during`. In place of `siege began after plague and before exile`, write `siege began after plague and began before exile`, or, if the whole siege came first, `siege before exile and began after plague`.

A tale file has a statement on each line, under its story's `[Title]`. `#` begins a comment. A title may have brackets of its own, as in `[Book [2] #3]`, but they have to pair up: each `]` closes an earlier `[`, and none stays open. That goes for a title that's given to `add`, or taken from a path, too.

Give every story a title. One without is named by its file's path as you type it, so importing `salt.tale` and then `./salt.tale` adds its statements twice. A statement above the first title is refused if the path isn't UTF-8, has control characters, or begins or ends with a space.

## Worlds that an earlier version saved
They keep every statement's number, story and words, and answer by today's rules. Until such a world next changes, each command but `list` narrows it afresh, which takes about as long as importing it. After that, earlier versions can't read it.

A saved statement may have a name that a new one can't, such as `exile.`, or one with a no-break space and no quotes. Or it may be like `siege began after plague and before exile`, which still means that the whole siege was before the exile. If its author meant only the beginning, correct it with `replace`. If a story's tale has such a saved line word for word, `import` skips it and `revise` keeps it. `check` has no world, and refuses it. `add` and `replace` refuse it too.

A title whose brackets don't pair up still works in `add`, `import`, `revise` and `replace`, for as long as the world has a statement from it. `check` refuses it.

A story that was saved from a path that's now refused keeps its title, such as `����.tale`. To revise it, give the file that title as `list` prints it. Look at the listing first, since several files may have gone into that one story.

Names that were separate events may now be one, and that can make a world's statements conflict. None is dropped. `list` works, and so does a `retract`, `revise` or `replace` whose retractions leave no conflict. Any other command exits 2, changes nothing, and cites the conflicts with their statements' numbers.

## What it can miss
It narrows three events at a time, which doesn't find every contradiction. Say that three wars never touch, and that each starts or finishes the same reign. That's impossible, as a reign has only two ends, but no three of those events show it. So `tales` never says that a world is consistent, or that a relation is possible.

Names that only look alike in some other way are separate events, so a contradiction between them is missed. That includes the Turkish capitals, as in `İpek` and `ipek`, and different dashes. Watch the list of new events.

Runs of `tales` can share a world, but other programs, such as git, cp or a sync, shouldn't write its file during a run. A copy that lands once a run has begun to write can be lost, or leave a file that's refused as damaged until it's copied again. One that lands while the file is being read can stop the run, with nothing saved.

## Speed
These are whole runs on four cores, in the worlds that test/day.py makes.

| | 10,000 statements, 1,000 events | 20,000 statements, 2,000 events |
|-|-|-|
| `import`, with hundreds of rejections | 0.3 s, 21 MB | 0.9 s, 43 MB |
| `add` or `ask`, usually | 3 ms, 4 MB | 5 ms, 4 MB |
| `retract`, at most | 0.15 s, 12 MB | 0.7 s, 35 MB |
| The world's file | 3 MB | 10 MB |

An `add` takes about three times as long if it narrows events that were already there, or has several clauses. A `retract` narrows the later statements again, so an early one takes longest, unless it added nothing new. An `add` to a world with a second hard link, or through a symbolic link, rewrites the whole file. One under a title whose brackets don't pair up reads every statement first.

A rejection that cites 99 statements about 992 events takes about 20 ms, and at most a few times that in the worlds with alternatives that test/rejections.py makes. It can still take a second or more if the cited statements tie hundreds of events into the same loops, with alternatives that a few tries can't fit together.

Revising a story takes a few milliseconds more than retracting the lines that it drops. Rewriting every story takes about a third longer than importing them. A `replace` takes about as long as a `retract` and an `add`. test/revise.py times all three.

Memory and the file grow as the square of the number of events. A chain of ten thousand takes 76 MB of disk, and 20 to 110 ms and up to 230 MB of memory for most `add`s. One that joins its two halves takes a few seconds and 900 MB, and leaves a file of 176 MB.

## What's proved, and what's tested
All of the proofs and checks trust the program to find a tale's statements, split them into words, match their names, and print the results. Those jobs are only tested, so a line that's misread can still be wrongly accepted or rejected.

**Checked on every call.** Narrowing and the search for citations aren't proved. So a small, proved check works each result out again from the words of the statements behind it, and the program stops if that fails. These hold whatever the world's file contains:
- `ask` rules a relation out only if some statements, as they're worded, exclude it on their own. With `--why`, they're the ones that it cites.
- The statements that are cited against a rejected one can't all be true together with it.
- The statements of each conflict that's found in an earlier version's world can't all be true.

**Proved of reading a statement.** No clause is left out, and each allows just the relations that its words say.

**Proved of a world's statements.** These are about the world that a run holds in memory. Opening its file, deciding whether to save it, and writing it are only tested. The proofs suppose that the file gives back what the program left in it, and isn't overwritten during the run.
- After `add` or `import`, the world has its earlier statements and the accepted ones, word for word, and no others. A statement is skipped only if its story has it already.
- `retract` takes out just the statements with the numbers that it's given. In a world that this version saved, it calls a number unknown only if no statement has it, and then takes out none.
- `revise` takes out just those statements of the named stories that their drafts lack. Every other keeps its number, story and words. It adds only lines of the drafts, with new numbers. That it adds every new line, unless it reports a rejection, is checked on every call.
- `replace` takes out the statement with the number that it's given, unless the new words are its own. Every other keeps its number, story and words. It can add only the new words, in the same story and with the next number, and the story has them unless it reports a rejection. It never cites the old statement against them.
- `list` has just the world's statements. No other, such as a retracted one, is ever cited or stands behind an answer.
- No two statements have the same number, and a number is never given again.
- Converting an earlier version's world keeps each statement's number, story and words, and adds none. That supposes that the old file's numbers rise, and are below the next one to be given.

`revise` and `replace` retract before they try the new words, and a rejection keeps the old statements only because nothing is saved. So it's only tested that a rejected revision or replacement loses nothing.

**Also proved:**
- Trying a statement that's rejected leaves the world's statements, events and recorded conclusions as they were. It also puts back the working table of relations between events, provided that the table said the same of each pair from both sides. A new table is proved to do so, and to go on doing so as statements are added.
- Narrowing rejects a statement just when one of its steps leaves some pair with no relation. That doesn't show that it takes every step that it could. A statement of one clause often takes a shortcut, which is only tested.
- The report of an `add`, `import`, `check`, `revise` or `replace` that rejects nothing ends with the warning that this proves nothing. An answer from `ask` ends with its own warning.
- A title that's made from a path is exactly that path. That an untitled tale's statements get that title is only tested.
- A dry run doesn't call the code that saves.
- When a change is added to the end of the world's file, each write is synced to the disk before the next is made.

src/model is a slow, plain version whose narrowing is proved to rule out only what the statements exclude.

**Only tested:**
- That the program takes the same steps as the model, and gives the same answers and citations. Whole runs are also compared with a plain list of statements.
- That no contradiction is missed that three events at a time can show, and that `ask` rules out all that they do, whatever the order of the statements. That includes saving just the facts that an accepted statement's words say, and keeping track of which event has which name.
- Finding a tale file's titles, statements and comments, splitting text into words, the keywords' spellings, which statements, titles and paths are refused, which saved ones are excused, matching names, and wording the output.
- That an import saves the same bytes with or without its rejected statements. That the table of relations says the same of each pair from both sides, once it has been read from a file or rebuilt for a retraction.
- That a citation has no statement to spare (see NOTES.md), and that retracting leaves the steps that the other statements would have made.
- That a world reads back as it was saved, by this version or an earlier one, that a rejection leaves its file untouched, and that the file survives crashes, several editors at once, and another program replacing it before a run writes.
- That a revision is saved whole or not at all, through rejections, crashes and other editors' changes. That it leaves the answers of a new world with the same statements, which drafts it refuses, and its counts and lines of events.
- The same of a replacement: that it's saved whole or not at all, so that rejected words leave the old statement, and that it leaves the answers of a new world. Also which words and numbers it refuses, that it adds nothing that the story has already, and its lines of events.
- That an earlier version's world is refused just when narrowing finds a conflict in it, that retracting the last statement of each conflict is enough, and what `list`, `retract`, `revise` and `replace` print for such a world.
- That the checks above never stop a run on a world that the program saved.
- The speed.
