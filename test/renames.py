#!/usr/bin/env python3
# Runs the built program, $PROGRAM, while its history's folders are renamed over and over. That
# reaches what a single pause in a simulation doesn't: a name that goes and comes back in one run.
import os
import random
import shutil
import subprocess
import threading
import time


def run(*arguments):
    done = subprocess.run([os.environ["PROGRAM"], *arguments], capture_output=True, text=True, timeout=60)
    return done.returncode, done.stdout


def keep_renaming(stop):
    rng = random.Random(1)
    while not stop.is_set():
        first, second = rng.sample(["h/1", "h/2", "h/3"], 2)
        os.rename(first, "h/aside")
        if rng.random() < 0.5:
            os.rename(second, first)
            first = second
        os.rename("h/aside", first)
        time.sleep(rng.choice([0, 0, 0.0002, 0.002]))


os.mkdir("h")
for sent_as in [41, 42, 43, 44]:
    run("sample", str(sent_as), "--calls", "1", "--sequence", str(sent_as), *["--credit"] * (sent_as == 42))
for mine in [1, 2, 3]:
    assert run("split", str(40 + mine), f"h/{mine}", "--history", "h", "--sequence", str(mine))[0] == 0
answers = {batch: run("split", batch, "out" + batch, "--history", "h") for batch in ["41", "42", "43", "44"]}
assert [answer[0] for answer in answers.values()] == [3, 3, 3, 1]

stop = threading.Event()
threading.Thread(target=keep_renaming, args=[stop], daemon=True).start()
for batch, answer in list(answers.items()) * 200:
    got = run("split", batch, "out", "--history", "h")
    if got == (2, ""):
        assert not os.path.exists("out")
    else:
        assert got == answer, (batch, got)
        shutil.rmtree("out")
stop.set()
