#!/usr/bin/env python3
# Runs each command of the built program, $PROGRAM, on a gym that's larger than any real one: 20
# walls, each with 1,000 holds of 32 corners, on 2,000 routes.
import json
import math
import os
import signal
import subprocess
import time


def outline(radius, corners):
    turns = [2 * math.pi * i / corners for i in range(corners)]
    return [f"{radius * math.cos(t):.2f},{radius * math.sin(t):.2f}" for t in turns]


def run(*arguments, code=0):
    start = time.monotonic()
    done = subprocess.run([os.environ["PROGRAM"], *arguments], capture_output=True, text=True)
    print(f"{arguments[0]}: {time.monotonic() - start:.2f} s")
    assert done.returncode == code, (arguments[:4], done.returncode, done.stderr)
    return (done.stdout + done.stderr).splitlines()


bolts = {f"b{i}": f"{i % 40 * 100},{i // 40 * 100}" for i in range(1000)}
holds = {}
for i in range(20_000):
    placed = {"wall": f"w{i // 1000}", "bolt": f"b{i % 1000}", "angle": i % 360}
    holds[f"h{i}"] = {"outline": outline(49, 32), "placed": {**placed, "routes": [f"r{i // 10}"]}}
with open("holds.json", "w") as file:
    json.dump({"walls": {f"w{i}": bolts for i in range(20)}, "holds": holds}, file)

run("add-wall", "roof", *[f"{name}={position}" for name, position in bolts.items()])
run("add-hold", "volume", *outline(60, 5000))
assert run("place", "volume", "w0", "b0", "--route", "new", code=1) == [
    "holds: refused: h0, h1, h40 are in the way"
]
run("place", "volume", "roof", "b0", "--route", "new")
run("turn", "volume", "33.3")
assert run("remeasure", "h0", *outline(60, 5000), code=1) == [
    "holds: refused: h1, h40 are in the way"
]
assert run("remeasure", "h41", *outline(50, 5000)) == [
    "h41: wall w0, bolt b41, 41 degrees, on r4"
]
assert run("move", "h0", "roof", "b1", code=1) == ["holds: refused: volume is in the way"]
run("move", "h0", "roof", "b41")
run("share", "h0", "new")
run("remove", "h1")
assert sum(line.endswith("in storage") for line in run("take-down", "r0")) == 8
assert len(run("holds")) == 20_001
assert len(run("routes")) == 2_000
assert len(run("walls")) == 21
run("forget-hold", "h1")
run("forget-wall", "w19", code=1)

# The reader leaves partway through a listing, as `head` does.
with subprocess.Popen([os.environ["PROGRAM"], "holds"], stdout=subprocess.PIPE) as listing:
    listing.stdout.readline()
assert listing.returncode == -signal.SIGPIPE, listing.returncode
