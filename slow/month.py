#!/usr/bin/env python3
# Splits a batch against a month of thirty others, each of a million calls, and checks what that
# costs. It takes about four minutes and 6 GB of disk. Set $PROGRAM to the built program.
import os
import subprocess
import tempfile
import time

program = os.path.abspath(os.environ["PROGRAM"])


# Returns the output, the seconds that it took, and its peak memory in MB.
def run(exit_code, *arguments):
    began = time.monotonic()
    child = subprocess.Popen([program, *arguments], stdout=subprocess.PIPE, text=True)
    output = child.stdout.read()
    _, status, usage = os.wait4(child.pid, 0)
    assert os.waitstatus_to_exitcode(status) == exit_code, arguments
    return output, time.monotonic() - began, usage.ru_maxrss // 1024


def sample(name, day, *more):
    run(0, "sample", name, "--calls", "1000000", "--seed", str(day), "--sequence", str(day), *more)


with tempfile.TemporaryDirectory() as folder:
    os.chdir(folder)
    os.mkdir("splits")
    sample("new.rbat", 31, "--fault", "duplicate-call")
    _, check_seconds, _ = run(1, "check", "new.rbat")

    costs = {}
    for day in range(1, 31):
        sample("day.rbat", day)
        run(0, "split", "day.rbat", f"splits/{day}")
        os.remove("day.rbat")
        if day in (1, 2, 30):
            output, seconds, megabytes = run(1, "split", "new.rbat", f"out{day}", "--history", "splits")
            assert output.startswith(f"earlier batches: {day}\n") and "1 of 1,000,001 calls" in output
            print(f"against {day}: {seconds:.1f} s, {megabytes} MB")
            costs[day] = (seconds, megabytes)

    each = (costs[30][0] - costs[1][0]) / 29
    print(f"each earlier batch: {each:.1f} s, against {check_seconds:.1f} s for a check")
    assert each < 1.5 * check_seconds and costs[30][1] < 1.1 * costs[2][1]
