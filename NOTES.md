# Notes

## Open questions
- Should a new form that repeats a misspelled value, which the policy already has, be held as
  SPELLING? Here it is, since it gives that value. "Values that are already accepted hold nothing"
  is taken to mean that they don't hold a form that leaves them alone.

## Rules that must always hold
1. A backdated change never erases a later change to a different field, in whichever term.
2. Every covered day belongs to exactly one period, and no other day belongs to any. A day in a
   lapse isn't covered.
3. Earlier charges plus the new records equal the recomputed premium, to the cent. The TRM amounts
   add up to NET's, to the cent.
4. A contradictory change is held, and a held change alters neither cover nor charges.
5. Nobody is charged twice for a change that's sent twice. This needs the whole ledger, so a run
   whose `--run` is wrong bills nobody.
6. What a customer pays in all doesn't depend on how late her accepted changes arrived. (A
   correction to the rate table is the exception: it reaches a policy only with its next accepted
   change.)
7. Nothing is billed from a file that can't be read in full, or that's cut inside a line. Under
   `--trailers`, nobody is billed if the changes or the rates have lost records from their end.
8. Adding rows dated after a term's start never alters what that term is billed, however late its
   changes arrive.
9. Whole policy years of unchanged cover cost exactly that many annual premiums. Each term counts
   them from its own start.
10. From the same table, each term costs exactly what a separate policy with its dates and cover
    would.
11. While a CANCEL is in force, no day from its date onward is covered or charged, in any term.
12. The total after an accepted CANCEL is just what voiding each later RENEW first, and then
    canceling, gives.
13. A CHANGE is never accepted if a DEL that was removing nothing would then end one of its values.
14. Under `--after`, nobody is billed from a ledger that ends with another checksum.
15. A ledger that an earlier version wrote opens with the same cover and charges, even if it has
    changes that would now be held.

## Other rules
- A late change affects all that take effect after it. Each is reversed and reissued, even if its
  price comes out the same, since the cover that it describes has changed. That includes RENEWs, and
  a late RENEW or the VOID of one does the same to those after it. But a CANCEL withdraws the RENEWs
  that start after its date, so they're only reversed.
- A CANCEL is held if a CHANGE or a CANCEL is in force on or after its date, even in a term that it
  would withdraw. The hold names that change, and not the RENEW. A clerk who means it voids that
  change first.
- A backdated value lasts until the next change to that same field, across terms and lapses.
- Changes of one date are posted in the order they arrived, after a RENEW of that date, and the
  first to arrive wins a disagreement. A CHANGE on a term's first day overrides the NEW or the cover
  that was carried in, and isn't held for that.
- A change that arrives before its policy's NEW is held, even if the NEW is later in the same file.
- A NEW can't be voided. A CANCEL on a term's first day refunds that term in full.
- A voided change that's sent again is a DUP, and stays voided. To reinstate it, use a new number.
- Each change is priced for the cover as it left it, even if another replaces that on the same date.
  So NO-RATE or TOO-LARGE can be given for cover that's in no period. That includes the cover that's
  carried into a RENEW.
- Voiding a CANCEL restores every day of its term, and reissues the RENEWs that it withdrew, for the
  cover that's now carried into them. If one of those can't be priced, the VOID is held. A RENEW
  that was itself voided stays voided.
- A canceled term keeps its dates. So a RENEW that starts before the CANCEL is held as OVERLAP even
  if it shares only canceled days, and a CHANGE or a CANCEL outside every term is held as TERM,
  even after the CANCEL.
- A RENEW that's accepted and then voided or withdrawn in one run gets no TRM record. The policy's
  other terms get theirs, then and in every later run that has its NET.
- A DEL whose field is later voided away, or removed from an earlier date, stays in force. It starts
  a period, holds an earlier CANCEL as ERASES, and would end any value that came to precede it. So
  a CHANGE that would give it one is held as STALE-DEL, until a clerk voids the DEL.
- Every change that has a date starts a period, even if it alters no value.
- Half a cent rounds up. Running totals are what's rounded, so equal periods may differ by a cent.
- No field is compulsory: a policy without one just lacks its charge and its factor.
- Policy numbers and field names are one word of ASCII. They and values are matched exactly, case
  included.
- A value that's exactly `*` has the `*` row as its own, so it isn't held as SPELLING.
- One malformed record refuses the whole input. That includes a NEW or a CHANGE with no fields, and
  a field that's given twice under one header.
- A rate table is refused if it has a negative number. Its columns may be in any order, and others
  are ignored.
- A line that begins with TRL is taken for a trailer, and may have trailing spaces. In the rate
  table, one that has a comma, or is inside a quoted cell, is part of a row. Each line of such a
  cell counts.
- An option that's given twice is refused.
- A ledger is refused if a run in it is cut short, repeated or out of order, has lost or gained a
  record, or has changes, postings, periods, TRM records and a NET that don't match each other. So
  of two runs that started from the same ledger, only one can be added. A TRM record that's missing,
  extra or out of order refuses it too.
- A ledger is also refused if a checksum is wrong. An END with no checksum, as earlier versions
  wrote, is accepted, and the next run's checksum covers that run. So to correct a ledger by hand,
  delete the checksums from the edit onward, and leave `--after` out of the next run.
