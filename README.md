# roamsplit

Phone carriers bill each other for visiting customers in binary batches of calls. `roamsplit` checks
such a batch, and splits it into a batch of the calls that are accepted and a return file that names
each fault's path and offset. Each file gets its own code tables and control totals. The layout is
invented, and [FORMAT.md](FORMAT.md) describes it and lists the faults.

Build it with `stet release -o out/roamsplit`, and put out/ on your PATH.

    $ roamsplit sample day.rbat --calls 10 --fault missing --fault bad-entry
    $ roamsplit split day.rbat day
    entry /header/time_offset[4]/minutes at byte 393: bad_value: 1440 isn't from -720 to 840
    call  /call[3]/duration at byte 659: missing: the call needs one
    call  /call[8]/offset_code at byte 1491: bad_entry: the time_offset with code 115 is faulty
    3 faults, spoiling 2 of 10 calls
                    calls      charges       amount          tax
    accepted            8           13        12485         1552
    returned            2            2         3240          264
    original           10           15        15725         1816

| Command | What it does |
|-|-|
| `sample FILE [--calls N] [--seed N] [--fault REASON]...` | Makes up a batch, with any faults that you ask for |
| `check FILE` | Lists a batch's faults |
| `split FILE FOLDER` | Also saves accepted.rbat and returned.rret in a new folder. A spoiled batch has no accepted.rbat |
| `show FILE` | Lists the records of a batch or a return file, with their offsets |

The exit code is 0 if there are no faults, 1 if there are faults in calls or table entries, 3 if the
whole batch is spoiled, and 2 for a wrong command line or a file that can't be read or written. No
command replaces a file or a folder. Amounts are whole minor units.

A batch is held in memory. A million calls (157 MB) take about 5 seconds and 1 GB to split.

## What's proved
These hold for any batch, once its bytes have been read into records and until they're written.

- The accepted and the returned amounts add up to the original amounts, and so do the taxes. Each
  part's trailer states the counts and totals of its own calls.
- Every call goes to exactly one part, in its original order. It's returned just when the check found
  a fault in it or in the whole batch.
- A call changes in nothing but its codes, so its unknown fields stay where they were.
- Each code in a call finds the same entries after renumbering as before, or none if it found none.
- Whether a call has faults doesn't depend on the table entries that it doesn't use. A call that uses
  a bad entry, or a code with no entry, always has one.

## What's only tested
- Reading the bytes, writing each part to its file, and that a file that can't be read is returned whole.
- That the check finds the faults that FORMAT.md lists, with the right paths and offsets. That includes
  which entries are bad, and that a bad entry never spoils the whole batch.
- Telling which fields are codes and which code an entry defines, which the proofs take from the code.
- That an accepted batch has no faults when it's checked again, that unused entries are dropped, and
  that codes are numbered from 1.
- That a split saves all of its files or none, despite a kill, a power cut, a failing disk or a second
  split into the same folder, and that nothing is overwritten.

The tests compare splits with a separate plain model, on generated and on damaged batches. It isn't
proved that the program never panics. That every code has been given a new number is checked at run
time, before anything is saved.
