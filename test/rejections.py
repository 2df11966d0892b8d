#!/usr/bin/env python3
"""Times rejections with long citations among 992 events, with random alternatives and without.

    test/rejections.py [PROGRAM]

It fails if the alternatives make the build, or else $PROGRAM, more than a few times as slow.
"""
import os, random, resource, subprocess, sys, tempfile

RELATIONS = """before meets overlaps starts during finishes equals after met-by overlapped-by
    started-by contains finished-by""".split()
REIGNS = 99
WORLDS_OF_EACH_KIND = 8
RUNS = [["add", "Song", f"reign{REIGNS} before reign0"], ["import", "song.tale"]]


def run(world, arguments):
    """Returns the exit code and the processor time, which a busy machine changes least."""
    def spent(): return sum(resource.getrusage(resource.RUSAGE_CHILDREN)[:2])

    start = spent()
    code = subprocess.call([program, "-w", world] + arguments, stdout=subprocess.DEVNULL)
    return code, spent() - start


def make_world(world, is_tied, wars):
    """A tied reign names the last one's events too. Returns False if a statement is rejected."""
    with open("kings.tale", "w") as file:
        for i in range(REIGNS):
            clauses = [f"before reign{i + 1}"] + [f"contains e{i}.{j}" for j in range(9)]
            if is_tied and i > 0: clauses += [f"after e{i - 1}.{j}" for j in range(9)]
            if i in wars: clauses.append(f"{wars[i]} war")
            print(f"reign{i}", " and ".join(clauses), file=file)

    if os.path.exists(world): os.remove(world)
    code, _ = run(world, ["import", "kings.tale"])
    if code not in (0, 1): sys.exit(f"the import with {wars} exited with {code}")
    return code == 0


def slowdown(arguments):
    (code, with_war), (other_code, without) = run("war", arguments), run("peace", arguments)
    if (code, other_code) != (1, 1): sys.exit(f"{arguments} exited with {code} and {other_code}")
    return with_war / without


def check_kind(reigns, war_count, relations, is_tied, most_slowdown):
    rng = random.Random(1)
    if not make_world("peace", is_tied, {}): sys.exit("the reigns alone were rejected")
    for _ in range(WORLDS_OF_EACH_KIND):
        while True:
            wars = {i: " or ".join(rng.sample(relations, rng.randint(2, len(relations) * 3 // 4)))
                    for i in rng.sample(reigns, war_count)}
            if make_world("war", is_tied, wars): break

        for arguments in RUNS:
            if all(slowdown(arguments) > most_slowdown for _ in range(3)):
                sys.exit(f"{arguments[0]} took {slowdown(arguments):.0f} times as long with {wars}")


if __name__ == "__main__":
    program = os.path.abspath(sys.argv[1] if sys.argv[1:] else os.environ["PROGRAM"])
    with tempfile.TemporaryDirectory() as folder:
        os.chdir(folder)
        with open("song.tale", "w") as file:
            for i in range(50, REIGNS + 1): print(f"reign{i} before reign0", file=file)

        check_kind(range(3), 3, ["before", "during", "after"], is_tied=False, most_slowdown=5)
        check_kind(range(REIGNS), 8, RELATIONS, is_tied=False, most_slowdown=5)
        check_kind(range(REIGNS), 8, RELATIONS, is_tied=True, most_slowdown=10)
