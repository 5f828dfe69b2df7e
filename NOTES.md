# Notes

## Open questions
SPEC.md is a brief, so these were decided here. The owner may want them otherwise.

1. **Which later changes are "affected"?** All that take effect after the late one. Each is reversed
   and reissued, even if its price comes out the same, since the cover that it describes has changed.
2. **Is a cancellation that's dated before a later change contradictory?** Yes, so it's held: it
   would erase that change. A clerk who means it voids the later change first.
3. **What if the rate table differs from the one that a policy was billed under?** The table has no
   dates, so the next accepted change reprices that policy's whole term from the table supplied, and
   the difference is reversed and reissued. Other policies are left alone.
4. **Where do the earlier charges come from?** From the output of earlier runs, given back as a
   ledger. Without one, nothing has been charged yet.

## Rules that must always hold
1. A backdated change never erases a later change to a different field.
2. Every covered day belongs to exactly one period, and no other day belongs to any.
3. Earlier charges plus the new records equal the recomputed premium, to the cent.
4. A contradictory change is held, and a held change alters neither cover nor charges.
5. Nobody is charged twice for a change that's sent twice.
6. What a customer pays in all doesn't depend on how late her changes arrived.
7. Nothing is billed from a file that can't be read in full.
