# Notes

## Rules that must always hold
1. **No money appears or vanishes.** The accepted and the returned charges add up to the original charges, to the minor unit, and so do the taxes.
2. **Every call ends up in exactly one file,** in its original order. It's returned if it has a fault or the batch is spoiled, and otherwise accepted.
3. **A bad table entry costs me only the calls that use it.** Any other call is returned only for a fault of its own, which may be that it's a duplicate. So a faulty credit may cost me the bill after it.
4. **A call changes in nothing but its codes.** Fields that the program doesn't know stay where they were.
5. **Every code in either file points to what it pointed to in the original batch,** even if it's in the wrong place or has the wrong size. A code that pointed to nothing still points to nothing.
6. **Every record that's reported as misplaced is in the return file,** byte for byte.
7. **I can pass the accepted batch straight on:** it has no faults, and each file's trailer matches its calls.
8. **I get all of a split's files or none,** and nothing that I already have is overwritten.
9. **I don't pay twice,** within the limits that README.md lists. If I always split into and against one history, with `--sequence` or without, no batch is accepted twice, and no call's accepted bills outnumber its credits by more than one.
10. **A call is returned as a duplicate only if the same call really was accepted before.**
11. **`--sequence N` gives any accepted batch the number N, and changes nothing else.** That batch has the same calls as without it, and the return file is the same, byte for byte.
12. **Copying a split's folder, or just its `accepted.rbat`, to a new folder in the history changes no answer.**
13. **If I rename a split's folder within the history during a run, I get the same answer,** or exit code 2 with nothing saved.

## Other rules
### Checking a batch
- A wrong length inside a call spoils the whole batch, since the charges and codes after it can be neither added up nor renumbered.
- The totals count every readable amount and tax in a call's charges, even a repeated one. One that's missing, misplaced or the wrong size counts as nothing. Its call is returned, and if the trailer counted on it, the trailer is wrong and the whole batch goes back.
- An entry that defines no code, such as one with a bad length or with its code twice, isn't a duplicate of any other. So if a good entry has that code too, calls are accepted at the good one's rate.
- A rule that compares a field is skipped if that field is missing, repeated, the wrong size or out of range, or its code has no good entry. A tax is compared with its charge's stated amount, so one wrong amount can also make a `wrong_tax`.
- An unknown field in a table entry goes with the entry. One in the trailer is left out of both files, since it may be a total that we can't work out again. An unknown record at the top level spoils the batch, since it might hold charges.
- `split` always writes a return file, even one with no faults. If each call is faulty, it writes an accepted batch with no calls, so the partner has still used that sequence number.
- `show` doesn't check a file. It exits with 3 only if the file's beginning is wrong, or a length that isn't inside a table entry.

### The history
- Every call in an earlier `accepted.rbat` counts as accepted, even one that would now be a `duplicate_call`, since it was paid.
- A batch that's spoiled for another reason still gets its `duplicate_batch`, unless its sequence number is itself faulty.
- A duplicate's detail names the partner's number for a batch, and never mine, since it goes back to them.
- If the history's names change while its splits are being found, they're looked for again. After 100 tries, the run stops with exit code 2.
- Each folder directly inside the history has to be one that I may list, and not just enter.
- Any link to nothing that's directly inside the history is passed over, whether or not it ever led to a split.
