#!/usr/bin/env python3
"""Times an editor's day: one large import into a new world, and then 200 runs on that world.

    test/day.py [PROGRAM...]

It fails unless each build, or else $PROGRAM, prints just what the first version of the program
did, which narrowed as src/model does, and exits with the same codes.
"""
import collections, hashlib, os, random, sys, tempfile, time

RELATIONS = """before meets overlaps starts during finishes equals after met-by overlapped-by
    started-by contains finished-by""".split()
KINDS = "siege battle reign feast plague exile voyage council".split()
STORIES = 400

# For each number of events, a digest of the first version's day.
DIGESTS = {1000: "3e4fd5518a3d5261", 2000: "191caab292b31b9a"}


def relation(a, b):
    if a[1] <= b[0]: return "before" if a[1] < b[0] else "meets"
    if b[1] <= a[0]: return "after" if b[1] < a[0] else "met-by"
    if a == b: return "equals"
    if a[0] == b[0]: return "starts" if a[1] < b[1] else "started-by"
    if a[1] == b[1]: return "finishes" if a[0] > b[0] else "finished-by"
    if a[0] < b[0]: return "overlaps" if a[1] < b[1] else "contains"
    return "during" if a[1] < b[1] else "overlapped-by"


def true_clause(rng, a, b, name):
    kind = rng.random()
    if kind < 0.4: return f"{relation(a, b)} {name}"
    if kind < 0.47:
        choices = {relation(a, b), *rng.sample(RELATIONS, rng.randint(1, 2))}
        return f"{' or '.join(sorted(choices))} {name}"

    edges, edge = ["began", "ended"], rng.randrange(2)
    moment = a[edge]
    if rng.random() < 0.6:
        if moment < b[0]: return f"{edges[edge]} before {name}"
        if moment > b[1]: return f"{edges[edge]} after {name}"
        if moment != b[1 - edge]: return f"{edges[edge]} during {name}"

    other = rng.randrange(2)
    order = "before" if moment < b[other] else "after" if moment > b[other] else "when"
    return f"{edges[edge]} {order} {name} {edges[other]}"


def make_day(event_count, statement_count, seed):
    """Returns a tale's text, and the arguments of each run that follows its import."""
    rng = random.Random(seed)

    def any_span():
        start = rng.randrange(10 * event_count)
        return start, start + (rng.randint(200, 1000) if rng.random() < 0.05 else rng.randint(1, 60))

    def any_pair():
        i = rng.randrange(event_count)
        while True:
            j = i + rng.randint(-15, 15) if rng.random() < 0.9 else rng.randrange(event_count)
            if j != i and 0 <= j < event_count: return i, j

    spans = sorted(any_span() for _ in range(event_count))
    names = [f"{rng.choice(KINDS)}{i}" if i % 3 else f'"The {rng.choice(KINDS).title()} of {i}"'
             for i in range(event_count)]
    lines = []
    for story in range(STORIES):
        lines.append(f"[Story {story}]")
        for _ in range(statement_count // STORIES):
            i, j = any_pair()
            if rng.random() < 0.02:
                lines.append(f"{names[i]} {rng.choice(RELATIONS)} {names[j]}")
            else:
                lines.append(f"{names[i]} {true_clause(rng, spans[i], spans[j], names[j])}")

    kinds = ["add"] * 90 + ["wrong"] * 30 + ["ask"] * 35 + ["why"] * 35 + ["retract"] * 10
    rng.shuffle(kinds)
    retracted = rng.sample(range(1, statement_count * 9 // 10), 10)
    runs = []
    for turn, kind in enumerate(kinds):
        i, j = any_pair()
        story = f"Story {rng.randrange(STORIES)}"
        if kind == "add":
            name, span = names[i], spans[i]
            if rng.random() < 0.8:
                start = span[0] + rng.randint(-5, 5)
                name, span = f"new{turn}", (start, start + rng.randint(1, 60))
            runs.append(["add", story, f"{name} {true_clause(rng, span, spans[j], names[j])}"])
        elif kind == "wrong":
            order = "after" if spans[i] < spans[j] else "before"
            runs.append(["add", story, f"{names[i]} {order} {names[j]}"])
        elif kind == "retract":
            runs.append(["retract", str(retracted.pop())])
        else:
            runs.append(["ask"] + ["--why"] * (kind == "why") + [names[k].strip('"') for k in (i, j)])

    return "\n".join(lines) + "\n", runs


def spend_day(program, tale, runs):
    """Prints the times, and returns a digest of the exit codes and all that the runs printed."""
    times, codes = collections.defaultdict(list), []
    with tempfile.TemporaryDirectory() as folder, tempfile.TemporaryFile() as output:
        os.chdir(folder)
        with open("day.tale", "w") as file: file.write(tale)
        streams = [(os.POSIX_SPAWN_DUP2, output.fileno(), stream) for stream in (1, 2)]
        for run in [["import", "day.tale"]] + runs:
            start = time.perf_counter()
            process = os.posix_spawn(program, [program] + run, {}, file_actions=streams)
            codes.append(os.waitstatus_to_exitcode(os.waitpid(process, 0)[1]))
            times[run[0]].append(1000 * (time.perf_counter() - start))

        each = ", ".join(f"{name} {sum(ms) / len(ms):.1f} ms" for name, ms in times.items())
        seconds, size = sum(map(sum, times.values())) / 1000, os.path.getsize("world.tales")
        print(f"  {seconds:.2f} s ({each}), {size / 1e6:.1f} MB on disk", flush=True)
        output.seek(0)
        return hashlib.sha256(bytes(codes) + output.read()).hexdigest()[:16]


if __name__ == "__main__":
    programs = [os.path.abspath(path) for path in sys.argv[1:] or [os.environ["PROGRAM"]]]
    for event_count, expected in DIGESTS.items():
        print(f"{event_count} events:")
        day = make_day(event_count, 10 * event_count, seed=event_count // 1000)
        for program in programs:
            digest = spend_day(program, *day)
            if digest != expected: sys.exit(f"expected the digest {expected}, but got {digest}")
