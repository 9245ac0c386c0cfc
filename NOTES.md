# Notes

## Open questions
There are none.

## Rules that must always hold
1. **No money appears or vanishes.** The accepted and the returned charges add up to the original charges, to the minor unit, and so do the taxes.
2. **Every call ends up in exactly one file,** in its original order. It's returned if it has a fault or the batch is spoiled, and otherwise accepted.
3. **A bad table entry costs me only the calls that use it.**
4. **A call changes in nothing but its codes.** Fields that the program doesn't know stay where they were.
5. **A renumbered code means what it meant before,** and a code that pointed to nothing still points to nothing.
6. **I can pass the accepted batch straight on:** it has no faults, and each file's trailer matches its calls.
7. **I get all of a split's files or none,** and nothing that I already have is overwritten.
8. **Every code in a returned call points to what it pointed to in my batch,** even if it's in the wrong place or has the wrong size.
9. **Every record that's reported as misplaced is in the return file,** byte for byte.

## Other rules
- A wrong length inside a call spoils the whole batch, since the charges and codes after it can be neither added up nor renumbered.
- An amount that's missing or has the wrong size counts as nothing. Its call is returned, and if the trailer counted on that amount, the trailer is wrong and the whole batch goes back.
- An unknown field in the trailer is left out of both files, since it may be a total that we can't work out again.
- An entry that defines no code, such as one with a bad length or with its code twice, isn't a duplicate of any other. So if a good entry has that code too, calls are accepted at the good one's rate.
- Every fault is listed, with no limit.
- A bad entry that no call uses is reported, and makes the exit code 1, though every call is accepted.
- `split` always writes a return file, even one with no faults, and writes an accepted batch with no calls if each call is faulty.
- `split` saves before it prints, so its files are there even if its report can't be written.
- Unknown fields in the header are copied to both files, and those in a table entry go with the entry. An unknown record at the top level spoils the batch, since it might hold charges.
- The totals count every readable amount and tax in a call's charges, even a repeated one. A misplaced one isn't counted.
- A rule that compares a field is skipped if that field is missing, repeated, the wrong size or out of range, or its code has no good entry. A tax is compared with its charge's stated amount, so one wrong amount can also make a `wrong_tax`.
- Two identical calls are both accepted.
- `show` doesn't check a file. It exits with 3 only if the file's beginning is wrong, or a length that isn't inside a table entry.
