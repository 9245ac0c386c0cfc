#!/usr/bin/env python3
# Runs the built program, $PROGRAM, on histories that have links. The simulated disk won't do, since
# it's the real runtime that adds its own advice to standard error when it's asked to follow one out.
import os
import subprocess


def run(*arguments):
    done = subprocess.run([os.environ["PROGRAM"], *arguments], capture_output=True, text=True, timeout=60)
    return done.returncode, done.stdout, done.stderr


def denied(path):
    return 2, "", f'roamsplit: "{path}": access is denied\n'


os.mkdir("h")
run("sample", "41", "--calls", "1", "--sequence", "41")
run("sample", "42", "--calls", "1", "--sequence", "42", "--credit")
run("sample", "43", "--calls", "1", "--sequence", "43")
run("split", "41", "h/1", "--history", "h", "--sequence", "1")
run("split", "42", "h/2", "--history", "h", "--sequence", "2")

os.mkdir("h/latest")
os.symlink("../2/accepted.rbat", "h/latest/accepted.rbat")
got = run("check", "43", "--history", "h")
assert got == (0, "earlier batches: 2\n0 faults, spoiling 0 of 1 call\n", ""), got

os.remove("h/latest/accepted.rbat")
os.symlink("../../42", "h/latest/accepted.rbat")
got = run("check", "43", "--history", "h")
assert got == denied("h/latest/accepted.rbat"), got
