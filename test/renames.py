#!/usr/bin/env python3
# Runs the built program, $PROGRAM, while its history's folders are renamed over and over. That
# reaches what a single pause in a simulation doesn't: a name that goes and comes back in one run.
import os
import random
import shutil
import threading
import time

from common import answers_by, make_batches, make_history, run


def keep_renaming(stop):
    rng = random.Random(1)
    while not stop.is_set():
        first, second = rng.sample(["splits/1", "splits/2", "splits/3"], 2)
        os.rename(first, "splits/aside")
        if rng.random() < 0.5:
            os.rename(second, first)
            first = second
        os.rename("splits/aside", first)
        time.sleep(rng.choice([0, 0, 0.0002, 0.002]))


make_batches()
make_history("splits")
answers = answers_by(lambda batch: run("split", batch, "out" + batch, "--history", "splits"))

stop = threading.Event()
threading.Thread(target=keep_renaming, args=[stop], daemon=True).start()
for batch, answer in list(answers.items()) * 200:
    got = run("split", batch, "out", "--history", "splits")
    if got[:2] == (2, ""):
        assert not os.path.exists("out")
    else:
        assert got == answer, (batch, got)
        shutil.rmtree("out")
stop.set()
