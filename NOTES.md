# Notes

## Rules that must always hold
1. A backdated change never erases a later change to a different field, in whichever term.
2. Every covered day belongs to exactly one period, and no other day belongs to any or is charged.
   A day in a lapse isn't covered, and nor is any from the date of a CANCEL that's in force.
3. Earlier charges plus the new records equal the recomputed premium, and the TRM amounts add up to
   NET's, both to the cent.
4. A contradictory change is held, and a held change alters neither cover nor charges.
5. A CHANGE is never accepted if a DEL that was removing nothing would then end one of its values.
6. Nobody is charged twice for a change that's sent twice. This needs the right ledger, and all of
   it, so a run whose `--run` or `--after` doesn't match its ledger bills nobody.
7. What a customer pays in all doesn't depend on how late her accepted changes arrived, or on
   whether the later RENEWs were voided before a CANCEL or withdrawn by it. (A correction to the
   rate table is the exception: it reaches a policy only with its next accepted change.)
8. Each term costs exactly what a separate policy with its dates and cover would, from the same
   table. Adding rows dated after its start never alters that, however late its changes arrive.
9. Whole policy years of unchanged cover cost exactly that many annual premiums. Each term counts
   them from its own start.
10. Nothing is billed from a file that can't be read in full, or that's cut inside a line. Under
    `--trailers`, nobody is billed if the changes or the rates have lost records from their end.
11. A ledger that an earlier version wrote opens with the same cover and charges, even if it has
    changes that would now be held, or an END with no checksum.

## Other rules
### Changes
- A late change or a VOID reverses and reissues every later change that stays in force, RENEWs
  included, even if its price comes out the same.
- Changes of one date are posted in the order they arrived, and the first to arrive wins a
  disagreement. A CHANGE on a term's first day overrides the NEW or the cover that was carried in,
  and isn't held for that.
- A change that arrives before its policy's NEW is held, even if the NEW is later in the same file.
- A voided change stays voided, and is a DUP if it's sent again. To reinstate it, use a new number.
- A CHANGE starts a period, and holds an earlier CANCEL as ERASES, even if it alters no value. That
  includes a DEL that's left with nothing to remove.
- A canceled term keeps its dates. So a RENEW that starts before the CANCEL is held as OVERLAP even
  if it shares only canceled days, and a CHANGE or a CANCEL outside every term is held as TERM,
  even after the CANCEL.

### Prices
- Each change is priced for the cover as it left it, even if another replaces that on the same date.
  So NO-RATE or TOO-LARGE can be given for cover that's in no period, such as what's carried into a
  RENEW.
- The RENEWs that come back when a CANCEL is voided are priced for the cover that's now carried into
  them. If one of those can't be priced, the VOID is held.
- Half a cent rounds up. Running totals are what's rounded, so equal periods may differ by a cent.
- No field is compulsory: a policy without one just lacks its charge and its factor.
- A new form that repeats a misspelled value is held as SPELLING, even if the policy already has
  that value. A value that's exactly `*` has the `*` row as its own, so it isn't held for that.

### Input
- Policy numbers and field names are one word of ASCII. They and values are matched exactly, case
  included.
- One malformed record refuses the whole input. That includes a NEW or a CHANGE with no fields, and
  a field that's given twice under one header.
- A rate table is refused if it has a negative number. Its columns may be in any order.
- A line that begins with TRL is taken for a trailer, and may have trailing spaces. In the rate
  table, one that has a comma, or is inside a quoted cell, is part of a row. Each line of such a
  cell counts.
- An option that's given twice is refused.
- A ledger is refused if a run in it is cut short, repeated or out of order, or has lost or gained a
  record, or if a TRM record is missing, extra or out of order. So of two runs that started from the
  same ledger, only one can be added.
- A run whose END has no checksum is covered by the next run's. So to correct a ledger by hand,
  delete the checksums from the edit onward, and leave `--after` out of the next run.
