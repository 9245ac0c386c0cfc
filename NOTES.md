# Notes

## Open questions
SPEC.md is a brief, so FORMAT.md's layout is ours. These choices are the ones most worth a second look.

- **Is a wrong length inside one call a fault of that call?** Here it spoils the whole batch, since the charges and codes after it can be neither added up nor renumbered.
- **What is a charge worth if its amount is missing or has the wrong size?** Nothing. Its call is returned, and if the trailer counted on that amount, the trailer is wrong and the whole batch goes back.
- **What becomes of an unknown field in the trailer?** It's left out of both files, since it may be a total that we can't work out again.

## Rules that must always hold
1. **No money appears or vanishes.** The accepted and the returned charges add up to the original charges, to the minor unit, and so do the taxes.
2. **Every call ends up in exactly one file,** in its original order. It's returned if it has a fault or the batch is spoiled, and otherwise accepted.
3. **A bad table entry costs me only the calls that use it.**
4. **A call changes in nothing but its codes.** Fields that the program doesn't know stay where they were.
5. **A renumbered code means what it meant before,** and a code that pointed to nothing still points to nothing.
6. **I can pass the accepted batch straight on:** it has no faults, and each file's trailer matches its calls.
7. **I get all of a split's files or none,** and nothing that I already have is overwritten.
