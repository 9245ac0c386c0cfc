# roamsplit

Phone carriers bill each other for visiting customers by sending binary batches of calls. When a partner
sends you a batch, `roamsplit` checks it and splits it in two: a batch of the calls that you accept, and
a return file that sends the rest back and names each fault's path and offset. Each file gets its own
code tables and control totals, and their charges add up exactly to the original's.

The layout is invented. [FORMAT.md](FORMAT.md) describes it and lists the faults, and
[NOTES.md](NOTES.md) has the rules that must always hold.

## Splitting a batch
Build the program with `stet release -o out/roamsplit`, and put out/ on your PATH. Then, in an empty
folder, make up a batch with two faulty calls, and split it:

    $ roamsplit sample day.rbat --calls 10 --fault missing --fault bad-entry
    $ roamsplit split day.rbat day
    entry /header/time_offset[4]/minutes at byte 393: bad_value: 1440 isn't from -720 to 840
    call  /call[3]/duration at byte 659: missing: the call needs one
    call  /call[8]/offset_code at byte 1491: bad_entry: the time_offset with code 115 is faulty
    3 faults, spoiling 2 of 10 calls
                    calls      charges       amount          tax
    accepted            8           13        12485         1552
    returned            2            2         3240          264
    original           10           15        15725         1816

The third call has no duration, and the eighth uses a bad entry in the table of time offsets, so those
two are returned. Amounts are whole minor units, such as cents. The new folder, day, has three files:

- **accepted.rbat** is a batch of the other eight calls, which you can pass on.
- **returned.rret** has the faults and the two calls, and goes back to the partner.
- **sent_sequence.txt** has the sequence number that the partner gave the batch. Leave it where it is,
  since that's how the batch is known if it's sent again.

Some faults, such as a wrong total, *spoil* the whole batch. Then every call is returned, and the folder
has only returned.rret.

## The commands
| Command | What it does |
|-|-|
| `split FILE FOLDER [--history FOLDER] [--sequence N]` | It lists a batch's faults, and saves the split in a new folder. |
| `check FILE [--history FOLDER]` | It lists the same faults, and saves nothing. |
| `show FILE` | It lists the records of a batch or a return file, with their offsets. |
| `sample FILE [--calls N] [--seed N] [--sequence N] [--credit] [--fault REASON]...` | It makes up a batch, with any faults that you ask for but `duplicate-batch`. `--credit` negates its amounts and taxes, and `--fault duplicate-call` adds a copy of a call, on top of `--calls`. |

The exit code is 0 if there are no faults, 1 if there are faults in calls or table entries, and 3 if the
whole batch is spoiled. It's 2 for a wrong command line, a file that can't be read or written, or a
faulty history. No command replaces a file or a folder.

Giving `--history` twice is a wrong command line. Each `--fault` counts, and any other option that's
repeated has its last value.

## Giving the accepted batch your own sequence number
`split --sequence N` gives the accepted batch the number N, from 1 to 2147483647, even if it has no
calls. Nothing else in it changes, and nor do the return file, the report or the exit code. You keep
the count, so any N will do. A spoiled batch still has no accepted file, and so doesn't use up your
number. The option doesn't mend a `sequence` that's missing or faulty.

## Not paying twice
A call that's repeated within a batch is always returned. To also return what was accepted on earlier
days, keep your splits in one folder, the *history*, and name it with `--history`.

    $ mkdir splits
    $ roamsplit sample mon.rbat --calls 2
    $ roamsplit split mon.rbat splits/mon --history splits > mon.txt
    $ roamsplit sample tue.rbat --calls 3 --sequence 2
    $ roamsplit check tue.rbat --history splits
    earlier batches: 1
    call  /call[1] at byte 377: duplicate_call: already billed in batch 1
    call  /call[2] at byte 510: duplicate_call: already billed in batch 1
    2 faults, spoiling 2 of 3 calls

The program reads the accepted.rbat of each folder directly inside the history. Only batches with the
new one's sender and recipient count, and the report's first line says how many do. The new batch is
spoiled if the partner already used its sequence number for one of them. A call is returned if it was
last accepted as the same kind, bill or credit, so a bill, its credit and a new bill all get through.
[FORMAT.md](FORMAT.md#duplicates) has the exact rules, including those for copies.

To pass a batch on, copy it, and to drop a split, remove its whole folder. Copies may stay in the
history. A folder with neither accepted.rbat nor sent_sequence.txt, such as a spoiled batch's, is passed
over. A link that stays inside the history is followed, whether it's to a folder or to a file, and makes
no split count twice.

If the history is faulty, the command names the file or folder, prints no report, saves nothing and
exits with 2. That happens in these cases:
- The history's folder can't be listed.
- An accepted.rbat can't be read, or has a fault other than `duplicate_call`.
- A sent_sequence.txt has no accepted.rbat beside it, or can't be read as a sequence number, even if
  it's a link to nothing.
- A link leads out of the history, even to come back in.

If you rename a split's folder within the history during a run, you get the same answer, or exit code 2
with nothing saved. Then just run it again.

## Limits
### What counts as a duplicate
- **Amounts aren't compared.** A credit of 1 lets a call of 1000 be billed again in full, and a bill of 0
  blocks the real one. A correction that's resent under a new number is applied again.
- **Order matters.** A corrected bill that comes before its credit is returned. A credit that comes
  before its first bill lets one more bill through, and the next credit is returned unless that bill
  has come.
- **Calls that are resent with another time offset, or to another recipient, are new calls.**
- **The header's rates and cutoff are taken on trust.**

### What the history knows
- **Only what's in the history is known.** A split that was saved elsewhere, moved deeper or removed
  can be paid for again. A link to a split that has moved is passed over with no warning.
- **Two splits that run at once don't see each other,** so both may accept the same batch or call. Run
  them one after the other.
- **A batch that you really passed on twice looks like a copy,** so its bills and credits count once.
- **A batch that's split again under another N counts twice** if both folders stay in the history.
- **Splitting an accepted.rbat that has your number into the history uses up that number as the
  partner's.**
- **A sent_sequence.txt that's cut short may still be read,** so batch 41 may be taken for batch 4.
- **An older split with no sent_sequence.txt looks like a copy if it's identical to a newer one.** That
  happens if you give a batch of the same calls the number that the older one was sent with, and `split`
  doesn't refuse that. The older one's number and calls are then forgotten, and can be paid for again.
- **An accepted.rbat that has your number N and no sent_sequence.txt is taken for the partner's batch
  N,** unless the split that it's a copy of is in the history too. So move whole folders. The same goes
  for a batch that was patched by hand inside the history.

You can mend the last two by writing the partner's number in a sent_sequence.txt beside the file.

### Running it
- **Exit code 2 can come after the files are saved,** if the report can't be written. So look for the
  folder before you try again.
- **A batch is held in memory.** A million calls (157 MB) take about 5 seconds and 1 GB to split. Faults
  take more, and all are listed: five million of them, which fit in a batch of 6 MB, take 2 GB, and make
  a return file of 550 MB.
- **Each earlier batch takes about as long to read as to check.** They're read one at a time. Splitting
  a million calls against thirty batches of a million takes about a minute and 1.2 GB, which is the same
  memory as against one. slow/month.py measures that.
- **One kind of batch is known to make `split` panic,** and save nothing. If a trailer's misplaced
  records come within 56 bytes of 4 GiB, no trailer can hold them and the four totals too.

## What's proved
Stet's compiler proves the statements below for any file, any history and any `--sequence`, from the
bytes that `split` reads to the bytes that it hands over to be saved. They're about the runs that
finish. src/rules.stet and `split.run` have the main claims, and `stet prove` checks them.

A record that's in the wrong group, or a number of the wrong size, is a fault and isn't read. So below
it doesn't count as a call, an amount or a code, except under "Strays". A *stray* is a misplaced record
or a code of the wrong size. If a batch has one, its return file keeps the tables and the codes that
were sent. Otherwise each file has just the table entries that it uses, and their codes are renumbered.

**Money and calls**
- If the batch can be read, so can both files. Their amounts add up to the original amounts, and so do
  their taxes. Each file's trailer states the counts and totals of its own calls.
- Every call goes to exactly one file, in its original order. It's returned just when it has a fault or
  the batch is spoiled. A file that can't be read is returned whole.
- A call changes in nothing but its codes, so its unknown fields stay where they were.
- Each code in a call finds the same entries after renumbering as before, or none if it found none.
  Each header keeps its own fields, known or not, but for the number that `--sequence` replaces. It has
  no entry that its calls don't use, unless it's the return file's and the batch has a stray.
- The accepted file has no faults when it's read and checked again, without a history.

**Your own sequence number**
- The accepted file has the number that `--sequence` gives, or else the one that was sent. The option
  changes nothing else in it, nor whether there is one.
- The return file is the same, byte for byte, with the option or without. So are the faults and totals.

**Duplicates**

These go by the earlier batches that were found. Finding them, reading their sent_sequence.txt and
telling which files are the same are only tested.
- A batch is never accepted if the history has one from the same sender to the same recipient, sent
  under the same number.
- A split keeps what the history will need to know it by: the sender, the recipient, the partner's
  number, and each accepted call as the same call and the same kind. The number is handed over for
  sent_sequence.txt whenever there's an accepted file.
- Once two earlier batches are known to have the same accepted file and the same partner's number, the
  second changes nothing. Nor does an accepted file with no sent_sequence.txt, once one that's the same
  has been counted. Those with such a file are always counted first.
- A split never leaves a call with two more bills than credits, unless the history already had that.
  This counts bills and credits, and doesn't compare their amounts.
- A call with no other fault is returned from an unspoiled batch just if it was last accepted as the
  same kind. Then it really was accepted as that kind, earlier in this batch or in the history. For the
  history, "last" goes by counts and not by order: a call was last a bill if it has more bills than
  credits, and otherwise a credit if it has any.

**Strays**
- If the batch can be read, every stray is in the return file, byte for byte and in its order. But a
  table entry with a bad length isn't looked into, so nothing in it counts as a stray, and it may be left
  out of both files.
- If such a batch has a stray, the return file's header and calls are the ones that were sent. So every
  code in a returned call points to what it did, even if it's in the wrong place or has the wrong size.
- That file's trailer has its four counts and totals, then the original trailer's misplaced records,
  and nothing else.

**Faults**
- A call has no faults just when its fields are all there and valid, its codes have good entries, it
  starts by the cutoff, each amount and tax is what its rate gives, with halves rounded away from
  zero, and it isn't a duplicate. None of those tests is skipped for a call that's accepted.
- A batch is spoiled just when it can't be read, the header's own fields are faulty, the trailer is
  faulty or wrong, or the history has its number. Nothing inside a table entry can spoil it, even a bad
  length.
- A sound call stays sound whatever happens to the entries that it doesn't use, apart from being a
  duplicate, which depends on the other calls that are accepted. A call that uses a bad entry, or a code
  with no entry, always has a fault.
- The return file lists every fault that the check found, and each `returned_call` names the right call.
- `split` exits with 3 for a spoiled batch, 1 for any other fault, even in an unused entry, and 0 for
  none, unless a file or its report can't be read or written, or the history is faulty.

**Files**
- Reading a file's records always ends, and can't panic except by running out of stack.
- `split` saves before it prints. Files are only saved by two of std's calls, and neither is allowed to
  replace anything. Reading the history changes nothing.

## What's only tested
The statements below aren't proved. `stet test --scripts` tests them.

- The layout's tags and groups, the valid ranges and forms of text, which fields are codes, which records
  are strays and which code an entry defines are as FORMAT.md says. The proofs take these from the code.
- The strays are just the records that are reported as `misplaced`, or as a code's `wrong_size`.
- A faulty call, entry or batch has *all* of its faults listed, with the right reasons, paths, offsets
  and details. The proofs only say that it has at least one.
- A file that can't be read goes back with its *first* fault. The proofs allow any fault there.
- Every accepted.rbat in the history is found and added once, a faulty one stops the command, and what
  an interrupted split leaves behind doesn't count.
- Copying a split's folder or its accepted.rbat changes no answer, and the count in the report's first
  line is right. Accepted files are compared by their SHA-256 digests.
- sent_sequence.txt is written and read back. One with no valid number in it, or no accepted.rbat beside
  it, stops the command.
- A rename during a run gives the same answer or stops it, and links are followed just as long as they
  stay inside the history.
- A duplicate's detail names the right batch or call.
- Renumbered codes go from 1, in the table's order.
- The bytes reach the files with the right names. A split saves all of its files or none, despite a
  kill, a power cut, a failing disk or a second split into the same folder.
- Records are never read more than four deep, so the stack doesn't run out.
- The command line, the text that's printed, and the commands `sample` and `show` work as described, and
  `check` agrees with `split`.

The tests compare splits and their faults with a separate plain reading of FORMAT.md, on generated
batches, and on ones whose bytes or whole fields are damaged. They do the same for runs of splits into
one history, and compare a history that has your own numbers and copies with one that has neither.

Apart from reading, it isn't proved that the program never panics. That every code has been given a new
number, and that every length and number fits in its bytes, is checked at run time, before anything is
saved.
