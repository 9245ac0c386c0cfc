# Notes

## Open questions
- **Should `split` refuse to save an accepted batch that's identical to an older split with no `sent_sequence.txt`?** It doesn't, since any N will do, and the ticket takes this as a limit. But the older split then looks like a copy, so its calls can be paid for again. It's the one case where numbering breaks rule 10.

## Rules that must always hold
1. **No money appears or vanishes.** The accepted and the returned charges add up to the original charges, to the minor unit, and so do the taxes.
2. **Every call ends up in exactly one file,** in its original order. It's returned if it has a fault or the batch is spoiled, and otherwise accepted.
3. **A bad table entry costs me only the calls that use it.** Any other call is returned only for a fault of its own, which may be that it's a duplicate. So a faulty credit may cost me the bill after it.
4. **A call changes in nothing but its codes.** Fields that the program doesn't know stay where they were.
5. **A renumbered code means what it meant before,** and a code that pointed to nothing still points to nothing.
6. **I can pass the accepted batch straight on:** it has no faults, and each file's trailer matches its calls.
7. **I get all of a split's files or none,** and nothing that I already have is overwritten.
8. **Every code in a returned call points to what it pointed to in my batch,** even if it's in the wrong place or has the wrong size.
9. **Every record that's reported as misplaced is in the return file,** byte for byte.
10. **I don't pay twice.** If I always split into and against one history, and number all of my new splits, some or none, no batch is accepted twice, and no call's accepted bills outnumber its credits by more than one.
11. **A call is returned as a duplicate only if the same call really was accepted before.**
12. **With `--sequence N`, any accepted batch has the number N,** and the same calls as without it.
13. **The return file is the same, byte for byte, with `--sequence` or without.**
14. **Copying a split's folder, or just its `accepted.rbat`, to a new folder in the history changes no answer.**
15. **If I rename a split's folder within the history during a run, I get the same answer,** or exit code 2 with nothing saved.

## Other rules
- A wrong length inside a call spoils the whole batch, since the charges and codes after it can be neither added up nor renumbered.
- An amount that's missing or has the wrong size counts as nothing. Its call is returned, and if the trailer counted on that amount, the trailer is wrong and the whole batch goes back.
- An unknown field in the trailer is left out of both files, since it may be a total that we can't work out again.
- An entry that defines no code, such as one with a bad length or with its code twice, isn't a duplicate of any other. So if a good entry has that code too, calls are accepted at the good one's rate.
- Every fault is listed, with no limit.
- A bad entry that no call uses is reported, and makes the exit code 1, though every call is accepted.
- `split` always writes a return file, even one with no faults, and writes an accepted batch with no calls if each call is faulty.
- `split` saves before it prints, so its files are there even if its report can't be written.
- Unknown fields in the header are copied to both files, and those in a table entry go with the entry. An unknown record at the top level spoils the batch, since it might hold charges.
- The totals count every readable amount and tax in a call's charges, even a repeated one. A misplaced one isn't counted.
- A rule that compares a field is skipped if that field is missing, repeated, the wrong size or out of range, or its code has no good entry. A tax is compared with its charge's stated amount, so one wrong amount can also make a `wrong_tax`.
- Every call in an earlier `accepted.rbat` counts as accepted, even one that would now be a `duplicate_call`, since it was paid.
- The history is judged by its counts and not by its order. So a call whose credit came before its only bill was last a credit: it can be billed once more, and another credit is a duplicate.
- A batch that's spoiled for another reason still gets its `duplicate_batch`, unless its sequence number is itself faulty.
- A batch whose calls were all returned has still used its sequence number, since it leaves an accepted batch with no calls.
- A duplicate's detail names the partner's number for a batch, and never mine, since it goes back to them.
- If the history's names change while its splits are being found, they're looked for again. After 100 tries, the run stops with exit code 2.
- Each folder directly inside the history has to be one that I may list, and not just enter.
- A link to nothing that's directly inside the history is passed over, even if it once led to a split.
- Any option but `--history` may be repeated, and its last value is used. Each `--fault` counts.
- `show` doesn't check a file. It exits with 3 only if the file's beginning is wrong, or a length that isn't inside a table entry.
