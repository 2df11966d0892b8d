# Reviews

## 2027-01-07, of commit 90dc3ef

### Bugs, worst first
**1. A no-break space before a clause's last word makes a stray event, and hides a contradiction.**

    printf '[Salt]\nsiege began after reign\302\240began\n[Song]\nsiege before reign\n' > a.tale
    tales import a.tale

- Right: reject line 4 and exit 1, as with a plain space, or else refuse line 2 and exit 2. NOTES.md says that a name with a space needs quotes, and names are matched with this character as a space. Text that's pasted from a web page or a word processor can have one, and nobody can see it.
- It did: added both, printed `New events: siege, reign began, reign.` and `No contradiction found`, and exited 0. `tales ask siege reign` then leaves only `before`, which line 2 excludes. U+2009, U+202F and U+3000 make the same stray event. The same space before `before` is refused.

**2. A statement on a title's line is lost without a word, if the line's comment ends with `]`.**

    printf '[Salt] siege before reign # see [Song]\nx before y\n[Song]\nreign before siege\n' > b.tale
    tales import b.tale

- Right: refuse line 1, import nothing and exit 2, as it does when the comment is `# see Song`. The brackets are all closed at the `#`, so by NOTES.md a comment begins there, and its words shouldn't matter.
- It did: added two statements, printed `No contradiction found`, and exited 0. `siege before reign` was never tried, so line 4 was accepted. `x before y` went to a story named `Salt] siege before reign # see [Song`, which the import's output doesn't show.

**3. An `add` can take far more than README.md's limit for a chain of ten thousand.** Import `e0 before e1` to `e9998 before e9999`, less `e5000 before e5001`, and then add that one.

- Right, by README.md: 20 to 110 ms, up to 230 MB of memory, and 76 MB of disk.
- It did: 1.4 s, 863 MB of memory, and a file of 176 MB. This is ten times the size that SPEC.md names.

### Gaps, for the owner to decide
Each was tried. The present rules allow them, but they could hurt a user.

- **`revise` can retract another author's statements.** Two untitled files named notes.tale, each imported from its own folder into one `--world`, are one story. Revising either retracts the other's statements, though it does list them. Conversely, after importing both `s.tale` and `./s.tale`, a correction is rejected against its own old copy.
- **A draft that's cut short withdraws the rest of its story,** or all of it if only the title is left. The rows are printed, but their numbers can't be had back.
- **A copy over the world's file during a run can be lost.** In 1,000 copies that were timed to collide, 22 were lost and 27 left a damaged file. The run exited 0 in all 49.
- **A hard link splits a world.** After a change through one name, the other keeps the old world. Two `add`s that together contradict the world were both accepted, each as #4. README.md says only that the file is rewritten.
- **Any line that begins with `[` and ends with `]` can be a title.** `[1] b before a [sic]` isn't checked, and the lines below it go to a new story. `import` never names the stories that it starts, so `King's Tale` and `King’s Tale` also pass as two unnoticed.
- **A `#` within a word begins a comment.** In a tale, `siege after war#1` and `siege before war#2` are both about `war`, and the second is rejected.
- **`check` ignores `--world` without saying so.** It prints `No contradiction found` for a tale that contradicts the named world.
- **Look-alike names hide contradictions:** `İpek` and `ipek`, or `salt-war` and `salt–war`. `exile!`, `exile?`, `exile…`, `'exile'` and `(exile)` are also accepted as events of their own. The only sign is the list of new events, which names ten at most.
- **README.md's three wars are accepted,** with the usual warning.
- **A retracted statement's words can still be read in the file,** which matters if a world is shared after a spoiler is withdrawn.
- **An old world's listing doesn't always read back.** If an earlier version saved the title `Salt] # see [Song`, `revise` refuses the listing, and `import` adds that story's statements again under `Salt`.
- **`ask` doesn't take a name as a statement writes it.** `tales ask '"Feast of Lamps"' a` says `no statement mentions "Feast of Lamps"`, though one does.

### Tried, with nothing found
- About 2,700 random sessions of 40 changes each, with up to 100 events, against an independent solver. They mixed `add`, `import`, `retract`, `revise`, `replace` and dry runs, and compared rejections, answers, numbers and lines of events. Each citation against a statement conflicted on its own, with none to spare. About half began on a world that a build of the first or second version had saved.
- Replacing a statement in old worlds with conflicts and odd titles.
- Eight editors making 2,000 changes at once, some through a symbolic link, and 600 runs sent a kill at a random moment.
- A small world's file cut at each byte, changed at each byte, and doubled. Each was refused, and left alone.
- Dangling and looping links, a folder or an empty file as the world, `list` piped into `revise`, text that isn't UTF-8, and numbers out of range.
- Over 20 awkward worlds of about 1,000 events, such as joined chains, eras and many alternatives. The slowest `add` took about 30 ms. A world of 30,000 events worked, in 1.7 GB.

## 2027-01-07, a second review, of commit 2398d0e
The code is the same as in the review above, so its bugs and gaps stand, and aren't repeated here.

### Bugs, worst first
**1. Untitled tales whose file names aren't UTF-8 can be taken for one story, so revising one retracts the other's statements.** These are соль.tale and река.tale in Windows-1251, as files copied from an older system may be named. Their contents are plain ASCII.

    salt=$(printf '\361\356\353\374.tale') river=$(printf '\360\345\352\340.tale')
    echo 'siege before reign' > "$salt"
    echo 'flood before exile' > "$river"
    tales import "$salt"; tales import "$river"
    tales revise "$river"

- Right: `1 kept, 0 retracted, 0 added`, or else refuse such a name and exit 2. NOTES.md names an untitled story by its path as it's typed, and these paths differ. README.md says that other stories are left alone.
- It did: named both stories `����.tale`, retracted `#1 siege before reign`, and exited 0. It lists that row, but under what looks like the revised story's title. `caf\351.tale` and `caf\350.tale` are joined too.

**2. Minor: a rejected `add` among a thousand events can take a second.** This world has 99 statements and 992 events.

    python3 - > kings.tale <<'END'
    print("[Kings]")
    war = ["before or during war", "before or after war", "before or during war"]
    for i in range(99):
        clauses = [f"before reign{i + 1}"] + [f"contains e{i}.{j}" for j in range(9)]
        print(f"reign{i}", " and ".join(clauses + war[i:i + 1]))
    END
    tales import kings.tale
    tales add Song 'reign99 before reign0'

- Right: a rejection that feels immediate, by SPEC.md and rule 7. Without the three clauses about the war, which play no part in the contradiction, it takes 12 ms.
- It did: rejected it rightly, in 1.0 s. Importing the 50 lines from `reign50 before reign0` to `reign99 before reign0` took 6.3 s on four cores, against 0.07 s without the war. Another editor's `add` waited 6 s for that import. Of 829 such worlds with other alternatives, chosen at random, 58 took over 0.3 s.

### Gaps, for the owner to decide
Each was tried. The present rules allow them, but they could hurt a user.

- **`began` doesn't carry over an `and`.** `siege began after plague and before exile` is read as saying that the whole siege was before the exile. So `siege overlaps exile` is rejected, though in plain English both can be true. README.md doesn't warn of this.
- **Joining tales can lose a title.** If the first file ends with a comment and no line break, `cat` puts the second's title in that comment. Its statements go to the first story without a word, and revising that story retracts them.
- **Exit code 2 doesn't always mean that nothing changed.** With a disk error injected into the last sync, `add`, `retract` and `replace` each said only `the system reported an error`, but the world had the change. Trying that `replace` again would name a number that's gone.
- **A title that's copied with its brackets starts a new story.** `tales add '[Salt]' …` files the statement under `[[Salt]]`, and doesn't say so. A correction in Salt's draft is then rejected against it.
- **Ignoring case joins some different words.** `Maße before b` and `b before Masse` are called a contradiction.
- **Titles and names that look the same can be separate.** `[Café]` with é as one character and as two are two stories, though as names they'd be one event. A zero-width joiner (U+200D) in a name makes another event.

### Tried, with nothing found
- About 3,000 random sessions on worlds of 130 to 1,000 events, and five of 4,300 or 5,000, against an independent solver. They had hubs, ties, many alternatives and up to twelve clauses a statement, and mixed `import`, `add`, `retract` and `ask --why`. Rejections and answers were compared, and so was every pair of events in about 10,000 saved files.
- About 3,100 random tales of up to 700 events. `check` printed what a dry run did, leaving out the rejected lines saved the same bytes, shuffling left the same relations, and revising from `list` changed nothing.
- 87,000 lists, questions and dry runs while two editors made 17,000 changes, and 300 races of six editors to create a world.
- `add`, `retract`, `replace` and `revise` with the file's size limited at every byte. Each saved all or nothing, and the next `add` worked. Interrupted rewrites left no stray files, and a rewrite kept the file's owner, mode and access list.
- Odd options, numbers and paths, a file name of 255 bytes, closed or full output, and about 30 odd tales, with stray quotes, brackets and invisible characters, and statements about an event and itself.
- Dense worlds of up to 125,000 statements, a statement of 1,000 clauses, and an import with 4,000 rejections. Apart from bug 2, the slowest `add` among 1,000 events took about 0.4 s, in a random world with many alternatives.
- Not tried: worlds that earlier versions saved, which the review above covers, and real power failures.
