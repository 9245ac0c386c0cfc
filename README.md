# roamsplit

Phone carriers bill each other for visiting customers in binary batches of calls. `roamsplit` checks
such a batch, and splits it into a batch of the calls that are accepted and a return file that names
each fault's path and offset. Each file gets its own code tables and control totals. But if the batch
has a *stray*, which is a misplaced record or a code of the wrong size, the return file keeps the tables
and the codes that were sent. The layout is invented, and [FORMAT.md](FORMAT.md) describes it and lists
the faults.

Build it with `stet release -o out/roamsplit`, and put out/ on your PATH.

    $ roamsplit sample day.rbat --calls 10 --fault missing --fault bad-entry
    $ roamsplit split day.rbat day
    entry /header/time_offset[4]/minutes at byte 393: bad_value: 1440 isn't from -720 to 840
    call  /call[3]/duration at byte 659: missing: the call needs one
    call  /call[8]/offset_code at byte 1491: bad_entry: the time_offset with code 115 is faulty
    3 faults, spoiling 2 of 10 calls
                    calls      charges       amount          tax
    accepted            8           13        12485         1552
    returned            2            2         3240          264
    original           10           15        15725         1816

| Command | What it does |
|-|-|
| `sample FILE [--calls N] [--seed N] [--sequence N] [--credit] [--fault REASON]...` | Makes up a batch, with any faults that you ask for but `duplicate-batch`. `--credit` negates its amounts and taxes, and `--fault duplicate-call` adds a copy of a call, on top of `--calls` |
| `check FILE [--history FOLDER]` | Lists a batch's faults |
| `split FILE FOLDER [--history FOLDER] [--sequence N]` | Also saves accepted.rbat, sent_sequence.txt and returned.rret in a new folder. A spoiled batch has only returned.rret |
| `show FILE` | Lists the records of a batch or a return file, with their offsets |

The exit code is 0 if there are no faults, 1 if there are faults in calls or table entries, 3 if the
whole batch is spoiled, and 2 for a wrong command line, a file that can't be read or written, or a
faulty history. No command replaces a file or a folder. Amounts are whole minor units.

A batch is held in memory. A million calls (157 MB) take about 5 seconds and 1 GB to split. Faults
take more, and all are listed: five million of them, which fit in a batch of 6 MB, take 2 GB, and make
a return file of 550 MB.

## Numbering the accepted batch
`split --sequence N` gives the accepted batch the number N, from 1 to 2147483647, even if it has no
calls. Nothing else in it changes, and nor do the return file, the report or the exit code. You keep
the count, so any N will do. A spoiled batch still has no accepted file, and so doesn't use up your
number. The option doesn't mend a `sequence` that's missing or faulty.

With every accepted.rbat, numbered or not, comes sent_sequence.txt, which has the number that the
partner sent. The history needs that to know a resent batch, so leave it beside accepted.rbat.

## Not paying twice
A call that's repeated within a batch is always returned. To also return what was accepted on earlier
days, keep your splits in one folder, and name it with `--history`. Giving that option twice is a wrong
command line.

    $ mkdir splits
    $ roamsplit sample mon.rbat --calls 2
    $ roamsplit split mon.rbat splits/mon --history splits > mon.txt
    $ roamsplit sample tue.rbat --calls 3 --sequence 2
    $ roamsplit check tue.rbat --history splits
    earlier batches: 1
    call  /call[1] at byte 377: duplicate_call: already billed in batch 1
    call  /call[2] at byte 510: duplicate_call: already billed in batch 1
    2 faults, spoiling 2 of 3 calls

The history is the accepted.rbat of each folder directly inside that one. Only batches with the new
one's sender and recipient count, and the report's first line says how many do. A batch whose sequence
number is among them is spoiled. A call is returned if it was last accepted as the same kind, bill or
credit, so a bill, its credit and a new bill all get through. FORMAT.md has the exact rules.

The history goes by the partner's numbers, and not by those that you gave with `--sequence`. A copy of
a split's folder counts once: accepted files that are byte for byte the same are one earlier batch. But
if the partner sent them under different numbers, they're only one in the report's first line, and the
numbers and calls of both count.

An accepted.rbat with no sent_sequence.txt is a copy if it's byte for byte the same as one that has such
a file, and then neither its number nor its calls count. Any other goes by its own number.

If the folder can't be listed, or any accepted.rbat in it can't be read or has a fault other than
`duplicate_call`, the command names it, prints no report, saves nothing and exits with 2. So does a
sent_sequence.txt that can't be read as a sequence number, even a link to nothing, or that has no
accepted.rbat beside it. So to pass a batch on, copy it, and to drop a split, remove its whole folder. A
folder with neither file, such as a spoiled batch's, is passed over.

A link that leads out of the folder, even to come back in, also stops the command. A link that stays
inside is followed, whether it's to a folder or to a file, but makes no split count twice.

If you rename a split's folder within the history during a run, you get the same answer, or exit code 2
with nothing saved. Then just run it again.

There are five limits:
- **Only what's in the history is known.** A split that was saved elsewhere, moved deeper or removed
  can be paid for again.
- **Two splits that run at once don't see each other,** so both may accept the same batch or call. Run
  them one after the other.
- **A batch that you really passed on twice looks like a copy,** so its bills and credits count once.
- **An older split with no sent_sequence.txt looks like a copy if it's identical to a numbered one.**
  That happens if you give a batch of the same calls the number that the older one was sent with. The
  older one's number and calls are then forgotten, and can be paid for again.
- **A numbered accepted.rbat without its sent_sequence.txt is taken for the partner's batch N,** unless
  the split that it's a copy of is in the history too. So move whole folders. The same goes for a batch
  that was patched by hand inside the history.

You can mend the last two by writing the partner's number in a sent_sequence.txt beside the file.

Earlier batches are read one at a time, and each takes about as long as checking it does. Splitting a
million calls against thirty batches of a million takes about a minute and 1.2 GB, which is the same
memory as against one. slow/month.py measures that.

## What's proved
These hold for any file, any history and any `--sequence`, from the bytes that `split` reads to the
bytes that it hands over to be saved. They're about the runs that finish. src/rules.stet and
`split.run` have the main claims.

A record that's in the wrong group, or a number of the wrong size, is a fault and isn't read. So below
it doesn't count as a call, an amount or a code, except under "Strays".

**Money and calls**
- If the batch can be read, so can both files. Their amounts add up to the original amounts, and so do
  their taxes. Each file's trailer states the counts and totals of its own calls.
- Every call goes to exactly one file, in its original order. It's returned just when it has a fault or
  the batch is spoiled. A file that can't be read is returned whole.
- A call changes in nothing but its codes, so its unknown fields stay where they were.
- Each code in a call finds the same entries after renumbering as before, or none if it found none.
  Each header keeps its own fields, known or not, but for the number that `--sequence` replaces. It has
  no entry that its calls don't use, unless it's the return file's and the batch has a stray.
- The accepted file has no faults when it's read and checked again, without a history.

**Numbering**
- The accepted file has the number that `--sequence` gives, or else the one that was sent. The option
  changes nothing else in it, nor whether there is one.
- The return file is the same, byte for byte, with the option or without. So are the faults and totals.

**Duplicates,** going by the earlier batches that were found. Finding them, reading their
sent_sequence.txt and telling which are copies are only tested.
- A batch is never accepted if the history has one from the same sender to the same recipient, sent
  under the same number.
- A split keeps what the history will need to know it by: the sender, the recipient, the partner's
  number, and each accepted call as the same call and the same kind. The number is handed over for
  sent_sequence.txt whenever there's an accepted file.
- Once two earlier batches are known to have the same accepted file and the same partner's number, the
  second changes nothing. Nor does an accepted file with no sent_sequence.txt, once one that's the same
  has been counted. Those with such a file are always counted first.
- A split never leaves a call with two more bills than credits, unless the history already had that.
  This counts bills and credits, and doesn't compare their amounts: a credit of 1 lets a call of 1000 be
  billed again in full.
- A call with no other fault is returned from an unspoiled batch just if it was last accepted as the
  same kind. Then it really was accepted as that kind, earlier in this batch or in the history. For the
  history, "last" goes by counts and not by order: a call was last a bill if it has more bills than
  credits, and otherwise a credit if it has any.

**Strays,** in a batch that can be read
- Every stray is in the return file, byte for byte and in its order. But a table entry with a bad length
  isn't looked into, so nothing in it counts as a stray, and it may be left out of both files.
- If there's one, the return file's header and calls are the ones that were sent. So every code in a
  returned call points to what it did, even if it's in the wrong place or has the wrong size.
- That file's trailer has its four counts and totals, then the original trailer's misplaced records,
  and nothing else.

**Faults**
- A call has no faults just when its fields are all there and valid, its codes have good entries, it
  starts by the cutoff, each amount and tax is what its rate gives, with halves rounded away from
  zero, and it isn't a duplicate. None of those tests is skipped for a call that's accepted.
- A batch is spoiled just when it can't be read, the header's own fields are faulty, the trailer is
  faulty or wrong, or the history has its number. Nothing inside a table entry can spoil it, even a bad
  length.
- A sound call stays sound whatever happens to the entries that it doesn't use, apart from being a
  duplicate, which depends on the other calls that are accepted. A call that uses a bad entry, or a code
  with no entry, always has a fault.
- The return file lists every fault that the check found, and each `returned_call` names the right call.
- `split` exits with 3 for a spoiled batch, 1 for any other fault, even in an unused entry, and 0 for
  none, unless a file or its report can't be read or written, or the history is faulty.

**Files**
- Reading a file's records always ends, and can't panic except by running out of stack.
- `split` saves before it prints. Files are only saved by two of std's calls, and neither is allowed to
  replace anything. Reading the history changes nothing.

## What's only tested
- What the proofs take from the code: the layout's tags and groups, the valid ranges and forms of text,
  which fields are codes, which records are strays, and which code an entry defines.
- That the strays are just the records that are reported as `misplaced`, or as a code's `wrong_size`.
- That a faulty call, entry or batch has *all* of its faults listed, with the right reasons, paths,
  offsets and details. The proofs only say that it has at least one.
- That a file that can't be read goes back with its *first* fault. The proofs allow any fault there.
- That every accepted.rbat in the history is found and added once, that a faulty one stops the
  command, and that what an interrupted split leaves behind doesn't count.
- That copying a split's folder or its accepted.rbat changes no answer, and the count in the report's
  first line. Accepted files are compared by their SHA-256 digests.
- That sent_sequence.txt is written and read back, and that one with no valid number in it, or no
  accepted.rbat beside it, stops the command.
- That a rename during a run gives the same answer or stops it, and that links are followed just as long
  as they stay inside the history.
- Which batch or call a duplicate's detail names.
- That renumbered codes go from 1, in the table's order.
- That the bytes reach the files with the right names, and that a split saves all of its files or none,
  despite a kill, a power cut, a failing disk or a second split into the same folder.
- That records are never read more than four deep, so the stack doesn't run out.
- The command line, the text that's printed, that `check` agrees with `split`, and the commands
  `sample` and `show`.

The tests compare splits and their faults with a separate plain reading of FORMAT.md, on generated
batches, and on ones whose bytes or whole fields are damaged. They do the same for runs of splits into
one history, and compare a history that has numbered splits and copies with one that has neither.

Apart from reading, it isn't proved that the program never panics. That every code has been given a new
number, and that every length and number fits in its bytes, is checked at run time, before anything is
saved. One kind of batch is known to fail that check: if a trailer's misplaced records come within 56
bytes of 4 GiB, no trailer can hold them and the four totals too, so `split` panics and saves nothing.
