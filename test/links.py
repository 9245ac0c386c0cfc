#!/usr/bin/env python3
# Runs the built program, $PROGRAM, on histories that have links. The simulated disk won't do, since
# it's the real runtime that adds its own advice to standard error when it's asked to follow one out.
# Each check makes its own history in `splits`, and `alias` is a link to that.
import os
import random
import shutil

from common import answers_by, make_batches, make_history, run


def check(batch, history="splits"):
    return run("check", batch, "--history", history)


def denied(path):
    return 2, "", f'roamsplit: "{path}": access is denied\n'


def expect(got, expected, *context):
    assert got == expected, (*context, got)


# Starts again from a history without links, which has the first three batches.
def reset_history():
    shutil.rmtree("splits", ignore_errors=True)
    shutil.copytree("plain", "splits")


# Makes a link that leads to `target`, written in one of several ways.
def link(rng, at, target):
    here, target = os.path.realpath(os.path.dirname(at)), os.path.realpath(target)
    relative = os.path.relpath(target, here)
    # `down` is a link to a folder that's two deep, so the `..` after it can't just cancel it.
    detour = os.path.relpath("splits", here) + "/down/../../" + os.path.relpath(target, "splits")
    spellings = [relative, "./" + relative.replace("/", "//"), target, "/./" + target, detour]
    written = rng.choice(spellings + [relative + "/"] * os.path.isdir(target))
    if rng.random() < 0.3:
        hop = f"splits/store/hop{rng.random()}"
        os.symlink(target, hop)
        written = os.path.relpath(hop, here)
    os.symlink(written, at)


def move_and_link(rng, path, folder):
    moved = f"{folder}/{rng.random()}"
    os.rename(path, moved)
    link(rng, path, moved)


def a_link_to_a_file_is_followed_unless_it_leads_out():
    reset_history()
    shutil.rmtree("splits/3")
    os.mkdir("splits/latest")
    os.symlink("../2/accepted.rbat", "splits/latest/accepted.rbat")
    expect(check("43"), (0, "earlier batches: 2\n0 faults, spoiling 0 of 1 call\n", ""))

    os.remove("splits/latest/accepted.rbat")
    os.symlink("../../42", "splits/latest/accepted.rbat")
    expect(check("43"), denied("splits/latest/accepted.rbat"))


def a_link_to_a_folder_counts_its_split_once_unless_it_leads_out(answers):
    reset_history()
    shutil.rmtree("splits/3")
    os.symlink("1", "splits/current")
    os.mkdir("splits/old")
    code, report, _ = run("split", "43", "splits/old/3", "--history", "splits")
    assert code == 0 and report.startswith("earlier batches: 2\n"), report

    os.symlink("old/3", "splits/3")
    shutil.copytree("splits/1", "splits/backup")
    for batch, answer in answers.items():
        expect(check(batch), answer, batch)
    assert "earlier batches: 3\n" in answers["41"][1] and "batch 41 was already accepted" in answers["41"][1]

    os.symlink("../plain/1", "splits/outside")
    expect(check("43"), denied("splits/outside/accepted.rbat"))


# Links that stay inside change no answer, and one that leads out is named on a line of its own.
def it_makes_no_difference_how_links_are_written(answers, seed):
    rng = random.Random(seed)
    reset_history()
    os.makedirs("splits/store/deep")
    os.symlink("store/deep", "splits/down")
    files = [f"{split}/{name}" for split in "123" for name in ["accepted.rbat", "sent_sequence.txt"]]
    for path in rng.sample("123", rng.randrange(3)) + rng.sample(files, rng.randrange(4)):
        move_and_link(rng, "splits/" + path, rng.choice(["splits/store", "splits/store/deep"]))
    link(rng, "splits/0-current", "splits/" + rng.choice("123"))
    os.mkdir("splits/latest")
    link(rng, "splits/latest/accepted.rbat", f"splits/{rng.choice('123')}/accepted.rbat")
    os.symlink(rng.choice(["gone", "gone/../1", "1/accepted.rbat", "1/accepted.rbat/..", "."]), "splits/no-split")

    history = rng.choice(["splits", "./splits", "alias", os.path.abspath("splits"), os.path.abspath("alias")])
    for batch, answer in answers.items():
        expect(check(batch, history), answer, seed, batch)

    shutil.copytree("plain/1", "splits/4")
    path = rng.choice(["4", "4/accepted.rbat", "4/sent_sequence.txt"])
    move_and_link(rng, "splits/" + path, "outside")
    named = path if "/" in path else "4/accepted.rbat"
    expect(run("split", "44", "out", "--history", history), denied(f"{history}/{named}"), seed)
    assert not os.path.exists("out")


def an_absolute_link_may_name_the_history_as_the_command_line_does(answers):
    reset_history()
    os.renames("splits/3", "splits/old/3")
    os.symlink(os.path.abspath("alias/old/3"), "splits/3")
    expect(check("44", os.path.abspath("alias")), answers["44"])


def a_link_that_loops_is_refused():
    reset_history()
    os.symlink("loop", "splits/loop")
    expect(check("44"), (2, "", 'roamsplit: "splits/loop/accepted.rbat": the path or the operation is invalid\n'))


def main():
    make_batches()
    make_history("plain")
    answers = answers_by(lambda batch: check(batch, "plain"))
    os.mkdir("outside")
    os.symlink("splits", "alias")

    a_link_to_a_file_is_followed_unless_it_leads_out()
    a_link_to_a_folder_counts_its_split_once_unless_it_leads_out(answers)
    for seed in range(200):
        it_makes_no_difference_how_links_are_written(answers, seed)
    an_absolute_link_may_name_the_history_as_the_command_line_does(answers)
    a_link_that_loops_is_refused()


main()
