# Reviews
Bugs 1 to 5 have since been mended. So have two of the points for the owner: a second `--history`, and an
accepted.rbat that's moved out of its folder. The other points stay as they are.

## 2027-01-07, of commit 1ae3e17
I found four bugs, all in reading the history. The first two pay for a call without warning.

**Tried, and found right:** the edges of amounts, rounding, codes, the cutoff and `--sequence`; 3,000
batches with damaged fields, for their sums, their strays, and the same return file with `--sequence`
and without; a million calls; a batch of 4.6 GB, whole and cut short; pipes, a full standard output, and
the program's own files as input; kills during a save; odd folder names; whole-folder copies, hard
links and a copy inside itself; a cut-short accepted.rbat, and links that loop or leave the history.

### Bugs, worst first
Bugs 1, 2 and 4 each start afresh from this:

    roamsplit sample bill.rbat --calls 1 --sequence 41
    roamsplit sample credit.rbat --calls 1 --sequence 42 --credit
    roamsplit sample rebill.rbat --calls 1 --sequence 43
    roamsplit sample again.rbat --calls 1 --sequence 44
    mkdir h
    roamsplit split bill.rbat h/1 --history h --sequence 1
    roamsplit split credit.rbat h/2 --history h --sequence 2

**1. A copy of a numbered accepted.rbat counts twice, so a call is paid for twice.**

    roamsplit split rebill.rbat h/3 --history h --sequence 3
    mkdir h/outbox && cp h/2/accepted.rbat h/outbox/
    roamsplit split again.rbat h/4 --history h --sequence 4

- Right: the call is returned, `already billed in batch 43`, with exit code 1. That's the answer without
  the copy, with a copy of the whole folder, or without `--sequence`. The ticket says that accepted
  files that are byte for byte the same are one earlier batch, and NOTES.md's rule 10 allows one more
  bill than credits.
- Got: `earlier batches: 3`, `0 faults`, exit code 0, and 683 accepted. That makes three bills and one
  credit. README.md does say to copy whole folders, and FORMAT.md describes this way of counting. But
  the owner's ticket has no such condition, the original and its note are still there, and the report's
  first line says that the copy counted once.

**2. A sent_sequence.txt that's a broken link is passed over, so a resent batch is accepted.**

    rm h/1/sent_sequence.txt && ln -s gone.txt h/1/sent_sequence.txt
    roamsplit split bill.rbat h/5 --history h --sequence 5

- Right: it names the file, saves nothing and exits with 2, as README.md says of a sent_sequence.txt
  that can't be read. An accepted.rbat that's a broken link does get that.
- Got: `0 faults`, exit code 0, and batch 41 accepted a second time, with its 683.

**3. A history of linked splits takes minutes.** Put 3,000 one-call splits in `h/old/`, give each a link
such as `h/17 -> old/17`, and run `check` on any batch with `--history h`. That's under a year of daily
batches from ten partners.

- Right: about the 0.08 s that `--history h/old` takes. README.md allows such links, and says that each
  earlier batch takes about as long as checking it does.
- Got: the right answer after 120 s. With 2,000 links it took 33 s, and with 1,000 it took 11 s.

**4. A link that stays inside the history is refused if it's the accepted.rbat.**

    mkdir h/latest && ln -s ../2/accepted.rbat h/latest/accepted.rbat
    roamsplit check rebill.rbat --history h

- Right: `earlier batches: 2`, no faults and exit code 0. README.md says that a link that stays inside is
  followed, and makes no split count twice.
- Got: exit code 2, `"h/latest/accepted.rbat": access is denied`, and advice to edit package.stet. Every
  check and split against that history fails until the link is removed.

### For the owner to decide
I saw each of these. They're documented or look deliberate, but could cost you or a partner money.

- **Any credit lets a call be billed again in full.** A bill of 1000, a credit of 1 and another bill of
  1000 for one call are all accepted, in one batch or three, so you pay 1999. Should a new bill wait
  until the old one is credited in full?
- **A bill of 0 blocks the real bill,** which is returned as a duplicate.
- **A credit that came before its bill blocks the next credit.** With batches of -1000, 1000, -1000 and
  1000 for one call, the third is returned and the fourth is accepted. You pay 1000 where they net to 0.
- **Of two `--history` options, only the last is used.** With `--history h --history empty`, a batch
  that's in `h` is accepted again. Should that be a wrong command line?
- **Splitting a batch again to correct its N makes it count twice,** if both folders stay in the history.
  Done to a credit, that lets an extra bill through, as in bug 1.
- **Moving accepted.rbat out to pass it on makes the history forget the batch,** with no warning, even
  though its sent_sequence.txt is left behind. So does a link to a split that has since been moved.
- **A sent_sequence.txt that's cut short can still be read.** With `41` cut to `4`, and no newline, batch
  41 is accepted again once its call has been credited. Should the newline be required?
- **Two splits of one batch that run at once both accept it.**
- **A table entry with a bad length is left out of the return file** unless the batch has a stray. So the
  partner doesn't get back the entry that spoiled their calls, nor a whole call that was inside it.
- **An entry that has its code twice doesn't make a good entry with that code a duplicate,** even at a
  different rate. Calls are accepted at the good one's rate.
- **An unknown field in the trailer is dropped from both files,** with no fault and exit code 0.

## 2027-01-07, a second review, of commit e277172
I found one more bug, which accepts a batch twice without warning. The code hasn't changed since the
review above, so its four bugs are still open.

**Tried, and found right:** 12,000 batches with shuffled, unknown and damaged fields, in runs of twenty
into one history, against a new model of FORMAT.md, comparing the files' records byte for byte and every
fault's scope, reason, path and offset; 2,000 samples with mixed faults; `split` and `show` on batches
with half a million charges, entries, unknown fields or similar calls; a history of 30,000 splits;
slow/month.py; README.md's release command and first example; odd numbers and paths on the command line;
absolute links, pipes and plain files in the history; signals, closed output, umasks, and limits on file
size, open files and memory. I couldn't try a folder that the user may not read, since I ran as root.

### Bug
**5. If a numbered split is renamed while the history is being read, a resent batch is accepted.** A job
that marks each split as passed on could do that. The folder stays whole, and directly inside the history.

    roamsplit sample bill.rbat --calls 1000000 --sequence 41
    roamsplit sample credit.rbat --calls 1000000 --sequence 42 --credit
    mkdir h
    roamsplit split bill.rbat h/a --history h --sequence 7
    roamsplit split credit.rbat h/b --history h --sequence 8
    (sleep 1.5; mv h/a h/a.done) &
    roamsplit split bill.rbat h/c --history h --sequence 9

- Right: `batch 41 was already accepted` and exit code 3, by NOTES.md's rule 10. That's the answer if the
  rename comes before the run, or if the split wasn't numbered. Exit code 2 with nothing saved would also
  do, and is what renaming `h/b` gives. None of README.md's four limits covers this.
- Got, three times out of three: `earlier batches: 2`, `0 faults`, exit code 0, and batch 41 accepted a
  second time, with its 1,418,274,051. The rename has to come while `h/a` is being read. Here any sleep
  from 1 to 2.5 s hit that, on a machine where the first split takes 5 s.
- The same rename also sends the partner wrong answers. Their new batch 7 is spoiled with `batch 7 was
  already accepted`, though 7 is only your number. (Use `sample seven.rbat --calls 3 --seed 5 --sequence 7`,
  and sleep for 0.7 s.) And without the credit, the resent calls go back as `already billed in batch 7`,
  though NOTES.md says that a detail never has your number.

### For the owner to decide
I saw each of these too. They follow the rules as written, but could cost you or a partner money.

- **A correction that's resent under a new number is applied again.** After a bill of 1000, a batch with
  a credit of 1000 and a bill of 1200 for that call is accepted each time, with exit code 0. Sent twice,
  it makes you pay 1400 and not 1200. Should a credit have to match the bill that it cancels?
- **A corrected bill that arrives before its credit is returned,** and then the credit is accepted, so
  the partner is paid nothing. Sending that batch again is refused, unless it has a new number.
- **Correcting a time offset makes its calls new ones.** The same calls, resent under a new number with
  the offset changed from 0 to 60, are paid for again.
- **A batch for any recipient is accepted,** so one with a mistyped recipient and its corrected copy are
  both paid for. Should you be able to name yourself?
- **The header's values are taken on trust.** A batch that's billed in EUR may convert EUR at a rate of
  2, or have its cutoff and calls in the year 8307. A charge may also have the same tax three times.
- **A split that's saved too deep gets no warning.** With `--history h`, one batch can be split into
  `h/2027/a` and then `h/2027/b`, and is accepted both times. Should `split` say so?
- **Exit code 2 can come after the files are saved,** if the report can't be written. A script that tries
  again in a new folder then has the batch both accepted, in the first, and returned whole, in the second.
- **Splitting a numbered accepted.rbat again uses up your number as the partner's.** If it was numbered
  1, their real batch 1 is then spoiled as already accepted.
- **A link such as `h/latest -> ../h/1` stops every run,** as in bug 4, though it ends up inside.
