#!/usr/bin/env python3
"""Times revise and replace in the worlds of test/day.py, against retract and import.

    test/revise.py [PROGRAM [EVENTS]]
"""
import os, random, re, shutil, subprocess, sys, tempfile, time

sys.dont_write_bytecode = True
from day import make_day

PROGRAM = os.path.abspath(sys.argv[1] if sys.argv[1:] else os.environ["PROGRAM"])
EVENTS = int(sys.argv[2]) if sys.argv[2:] else 1000


def tales(*arguments, code=0):
    run = subprocess.run([PROGRAM, *arguments], capture_output=True, text=True)
    assert run.returncode == code, (arguments, run.returncode, run.stderr)
    return run.stdout


def best_ms(world, *arguments):
    """Times a run on a copy of a world, or on none, and leaves the result in world.tales."""
    times = []
    for _ in range(5):
        os.remove("world.tales")
        if world: shutil.copy(world, "world.tales")
        start = time.perf_counter()
        tales(*arguments)
        times.append(1000 * (time.perf_counter() - start))

    return min(times)


def compare(what, ms, other, other_ms):
    print(f"{what}: {ms:.0f} ms, {other} {other_ms:.0f} ms", flush=True)

    # The margin is for a slow and busy machine.
    assert ms < 2 * other_ms + 100, f"{what} took too long"


def write(name, text):
    with open(name, "w") as file: file.write(text)


def rewritten(listing):
    """Returns a draft that says the same, with no line in the same words."""
    return "\n".join(line if line.startswith("[") else line.upper() for line in listing.split("\n"))


def check_against_new_world():
    listing = tales("list")
    write("listed.tale", listing)
    tales("-w", "new", "import", "listed.tale")
    names = re.findall(r'"(.*?)"', listing)
    rng = random.Random(1)
    for _ in range(40):
        at = rng.randrange(len(names) - 1)
        question = ["ask", names[at], names[at + 1]]
        assert tales(*question) == tales("-w", "new", *question), question

    os.remove("new")


with tempfile.TemporaryDirectory() as folder:
    os.chdir(folder)
    write("day.tale", make_day(EVENTS, 10 * EVENTS, seed=1)[0])
    tales("import", "day.tale", code=1)
    shutil.copy("world.tales", "first")
    listing = tales("list")
    stories = listing.split("\n\n")
    for at in [0, len(stories) // 2, len(stories) - 1]:
        write("draft.tale", rewritten(stories[at]))
        retract_ms = best_ms("first", "retract", *re.findall(r"#(\d+)", stories[at]))
        compare(f"revising story {at}", best_ms("first", "revise", "draft.tale"), "retract", retract_ms)
        check_against_new_world()

    write("draft.tale", rewritten(listing))
    import_ms = best_ms(None, "import", "draft.tale")
    compare("revising every story", best_ms("first", "revise", "draft.tale"), "import", import_ms)
    check_against_new_world()

    for at in [0, len(stories) // 2, len(stories) - 1]:
        title, line = stories[at].split("\n")[:2]
        words, number = line.upper().rsplit("  #", 1)
        retract_ms = best_ms("first", "retract", number)
        tales("add", title[1:-1], words)
        expected = tales("list")
        replace_ms = best_ms("first", "replace", number, words)
        compare(f"replacing #{number}", replace_ms, "retract", retract_ms)
        assert tales("list") == expected
        check_against_new_world()
