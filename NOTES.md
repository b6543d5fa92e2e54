# Notes

## Open questions about the spec
- **Is the overnight period part of the daily allowance, or an allowance of its own?** It's taken to
  be its own, as on most satellite plans. Nothing that's unused carries over.
- **What should happen to a file that's larger than both allowances?** It waits, and the ledger says
  why. It isn't split across periods, since the far end would hold part of a file as if it were whole.
- **Should the far end hear that a file was deleted or renamed?** It doesn't. A renamed file is sent
  as a new one.

## Rules that must always hold
1. We never release more bytes in a period than its allowance, even across restarts.
2. An ending is sent alone only when the earlier bytes match what was already released.
3. Overdue files that fit go before files that can still wait.
4. What's in the outbox is a complete, fixed copy, whatever happens to the original afterward.
5. No change is forgotten. A changed file is either released, or in the ledger with the reason why not.
6. The office's own files are never changed.
