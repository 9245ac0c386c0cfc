# What links.py and renames.py share. It has no #! line, so it isn't run as a script.
import os
import subprocess

# One call is billed in batch 41, credited in 42, and billed again in 43 and 44. Each is in a file of
# that name.
BATCHES = ["41", "42", "43", "44"]


# Returns the exit code, standard output and standard error of the built program, $PROGRAM.
def run(*arguments):
    done = subprocess.run([os.environ["PROGRAM"], *arguments], capture_output=True, text=True, timeout=60)
    return done.returncode, done.stdout, done.stderr


def make_batches():
    for batch in BATCHES:
        credit = ["--credit"] if batch == "42" else []
        assert run("sample", batch, "--calls", "1", "--sequence", batch, *credit)[0] == 0


# Splits the first three batches into FOLDER/1, FOLDER/2 and FOLDER/3, with those as my numbers.
def make_history(folder):
    os.mkdir(folder)
    for mine, batch in enumerate(BATCHES[:3], 1):
        assert run("split", batch, f"{folder}/{mine}", "--history", folder, "--sequence", str(mine))[0] == 0


# Takes a function that runs one batch against that history, and returns each answer.
def answers_by(run_batch):
    answers = {batch: run_batch(batch) for batch in BATCHES}
    assert [answer[0] for answer in answers.values()] == [3, 3, 3, 1], answers
    return answers
