#!/usr/bin/env python3
# Runs `set` and `plan` of the built program, $PROGRAM, on plans that are larger than any real one:
# 20,000 holds of 32 corners, for 20 walls of 1,000 bolts each.
import json
import math
import os
import subprocess
import time


def outline(radius, corners):
    turns = [2 * math.pi * i / corners for i in range(corners)]
    return [f"{radius * math.cos(t):.2f},{radius * math.sin(t):.2f}" for t in turns]


def run(*arguments, code=0):
    start = time.monotonic()
    done = subprocess.run([os.environ["PROGRAM"], *arguments], capture_output=True, text=True)
    print(f"{' '.join(arguments)}: {time.monotonic() - start:.2f} s")
    assert done.returncode == code, (arguments, done.returncode, done.stderr[:500])
    return (done.stderr if code else done.stdout).splitlines()


def set_route(route, lines, *options, code=0):
    with open("plan.tsv", "w") as file:
        file.write("\n".join(lines))
    return run("set", route, "plan.tsv", *options, code=code)


bolts = {f"b{i}": f"{i % 40 * 100},{i // 40 * 100}" for i in range(1000)}
holds = {f"h{i}": {"outline": outline(49, 32)} for i in range(20_000)}
holds["volume"] = {"outline": outline(9000, 32)}
with open("holds.json", "w") as file:
    json.dump({"walls": {f"w{i:02}": bolts for i in range(20)}, "holds": holds}, file)

everything = [f"h{i}\tw{i // 1000:02}\tb{i % 1000}\t{i % 360}" for i in range(20_000)]
assert len(set_route("all", everything)) == 20_000
assert run("plan", "all") == everything

# Every failed line is reported, and all that's in the way is named.
failures = set_route("new", [line + ".5" for line in everything], code=1)
assert len(failures) == 20_000
widest = ["--within", "10000", "--swing", "180"]
in_the_way = ", ".join(sorted(f"h{i}" for i in range(1000)))
assert set_route("new", ["volume\tw00\tb0\t0"], *widest, code=1) == [
    f"holds: refused: line 1: {in_the_way} are in the way"
]

# These all ask for one bolt, and fill the wall from there. The rest come down.
crowd = set_route("all", [f"h{i}\tw00\tb0\t0" for i in range(1000)], *widest)
assert crowd[999] == "h999: wall w00, bolt b999, 0 degrees, on all (asked for bolt b0, 0 degrees)"
assert sum(line.endswith("in storage") for line in crowd) == 19_000

# The volume tries every angle on 999 bolts, and each time has to compare the outlines.
assert set_route("all", ["h0\tw00\tb0\t0", "volume\tw00\tb0\t0"], *widest, "--try", code=1) == [
    "holds: refused: line 2: h0 is in the way"
]
