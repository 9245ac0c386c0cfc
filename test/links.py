#!/usr/bin/env python3
# Runs the built program, $PROGRAM, on histories that have links. The simulated disk won't do, since
# it's the real runtime that adds its own advice to standard error when it's asked to follow one out.
import os
import random
import shutil
import subprocess


def run(*arguments):
    done = subprocess.run([os.environ["PROGRAM"], *arguments], capture_output=True, text=True, timeout=60)
    return done.returncode, done.stdout, done.stderr


def denied(path):
    return 2, "", f'roamsplit: "{path}": access is denied\n'


os.mkdir("h")
run("sample", "41", "--calls", "1", "--sequence", "41")
run("sample", "42", "--calls", "1", "--sequence", "42", "--credit")
run("sample", "43", "--calls", "1", "--sequence", "43")
run("split", "41", "h/1", "--history", "h", "--sequence", "1")
run("split", "42", "h/2", "--history", "h", "--sequence", "2")

os.mkdir("h/latest")
os.symlink("../2/accepted.rbat", "h/latest/accepted.rbat")
got = run("check", "43", "--history", "h")
assert got == (0, "earlier batches: 2\n0 faults, spoiling 0 of 1 call\n", ""), got

os.remove("h/latest/accepted.rbat")
os.symlink("../../42", "h/latest/accepted.rbat")
got = run("check", "43", "--history", "h")
assert got == denied("h/latest/accepted.rbat"), got
shutil.rmtree("h/latest")


# Makes a link that leads to `target`, written in one of several ways.
def link(at, target):
    here, target = os.path.realpath(os.path.dirname(at)), os.path.realpath(target)
    relative = os.path.relpath(target, here)
    # `down` is a link to a folder that's two deep, so the `..` after it can't just cancel it.
    detour = os.path.relpath("g", here) + "/down/../../" + os.path.relpath(target, "g")
    spellings = [relative, "./" + relative.replace("/", "//"), target, "/./" + target, detour]
    written = rng.choice(spellings + [relative + "/"] * os.path.isdir(target))
    if rng.random() < 0.3:
        hop = f"g/store/hop{rng.random()}"
        os.symlink(target, hop)
        written = os.path.relpath(hop, here)
    os.symlink(written, at)


def move_and_link(path, folder):
    moved = f"{folder}/{rng.random()}"
    os.rename(path, moved)
    link(path, moved)


# Links that stay inside change no answer, and one that leads out is named on a line of its own.
run("split", "43", "h/3", "--history", "h", "--sequence", "3")
run("sample", "44", "--calls", "1", "--sequence", "44")
answers = {batch: run("check", batch, "--history", "h") for batch in ["41", "42", "43", "44"]}
assert [answer[0] for answer in answers.values()] == [3, 3, 3, 1]
os.mkdir("outside")
os.symlink("g", "alias")
for seed in range(200):
    rng = random.Random(seed)
    shutil.copytree("h", "g")
    os.makedirs("g/store/deep")
    os.symlink("store/deep", "g/down")
    files = [f"{split}/{name}" for split in "123" for name in ["accepted.rbat", "sent_sequence.txt"]]
    for path in rng.sample("123", rng.randrange(3)) + rng.sample(files, rng.randrange(4)):
        move_and_link("g/" + path, rng.choice(["g/store", "g/store/deep"]))
    link("g/0-current", "g/" + rng.choice("123"))
    os.mkdir("g/latest")
    link("g/latest/accepted.rbat", f"g/{rng.choice('123')}/accepted.rbat")
    os.symlink(rng.choice(["gone", "gone/../1", "1/accepted.rbat", "1/accepted.rbat/..", "."]), "g/no-split")

    history = rng.choice(["g", "./g", "alias", os.path.abspath("g"), os.path.abspath("alias")])
    for batch, answer in answers.items():
        got = run("check", batch, "--history", history)
        assert got == answer, (seed, batch, got)

    shutil.copytree("h/1", "g/4")
    path = rng.choice(["4", "4/accepted.rbat", "4/sent_sequence.txt"])
    move_and_link("g/" + path, "outside")
    got = run("split", "44", "out", "--history", history)
    assert got == denied(history + "/" + (path if "/" in path else "4/accepted.rbat")), (seed, got)
    assert not os.path.exists("out")
    shutil.rmtree("g")

# An absolute link may name the history as the command line does, and links that loop are refused.
shutil.copytree("h", "g")
os.renames("g/3", "g/old/3")
os.symlink(os.path.abspath("alias/old/3"), "g/3")
assert run("check", "44", "--history", os.path.abspath("alias")) == answers["44"]
os.symlink("loop", "h/loop")
got = run("check", "44", "--history", "h")
assert got == (2, "", 'roamsplit: "h/loop/accepted.rbat": the path or the operation is invalid\n'), got
