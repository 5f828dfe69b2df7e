# Reviews

## 2027-01-09, of b995594
**No bug found.**

### What was tried, on the built program
- 180,000 drawn changes to 5,000 policies, each over six runs through the ledger, against a model
  written for this review. They had ties, leap days, lapses, dated and corrected rates, every reason
  for a hold, and 1,568 CANCELs that withdrew a term. Every record matched, leaving aside END and
  the holds' explanations.
- Odd text and numbers: full columns, Unicode spaces, CR LF, the years 0000 and 9999, the largest
  premium, and about 40 odd or broken rate tables.
- The example's files cut at every byte, with `--trailers`, and its ledger cut or altered at every
  byte. All were refused, except a ledger that's cut between runs (see 5). Also a repeated run, a
  linked ledger, a full disk, and the output piped back in or appended straight to the ledger.
- Size: 500,000 renewed policies take 2 s. A fleet of 10,000 cars with 998 changes takes 3 s and
  1.5 GB, or 25 s if every car has a factor.

### For the owner to decide
README.md or NOTES.md gives each of these, but they could hurt a customer. Each was seen. The policy
is a sedan at 365.00 a year, opened for 2026.

1. **Voiding a CANCEL brings back the renewals that it withdrew.** RENEW for 2027, CANCEL on
   2026-12-01, and VOID that CANCEL. She owes 396.00, of which 365.00 is for 2027. The ticket says
   that a withdrawn RENEW is like a voided one "from then on", which would give 31.00. But then her
   total would depend on the order of arrival. This is the open question in NOTES.md.
2. **Any CHANGE in a later term still stops a CANCEL.** RENEW for 2027, make a free change of
   address from 2027-01-01, and CANCEL on 2026-12-01. It's held as ERASES, and she stays charged
   396.00 too much until a clerk voids the CHANGE. The ticket wanted one form to do it.
3. **A slip in the rate table rebills past days, with exit code 0.** Edit 365.00 to 400.00, and a
   free change of address on 2026-12-15 bills her 35.00. A customer who sends no change keeps the
   old price. A rise that's dated on the start of a renewal that's already sold reprices it in the
   same way. And a heading `From` for `from` is ignored: with `CAR1,*` at 365.00 and a new
   `CAR1,SEDAN` at 730.00 from 2027, that change bills her 365.00 more for 2026.
4. **A dropped rate stops a refund.** Without the sedan's row, her CANCEL is held as NO-RATE.
5. **The two guards against lost data are off unless they're asked for.** Without `--run`, a ledger
   that's forgotten or emptied bills a resent NEW again. Without `--trailers`, example/may.txt cut
   after line 2 is billed without its AREA, and the whole NEW is then held as REUSED. A rate table
   that has lost its last row bills the older rate. The wrong bills all exit with 0.
6. **A policy number can't be used again.** A NEW with the wrong dates can't be voided, and after a
   CANCEL on its first day, the right NEW is held as OPEN. A customer who cancels, and comes back
   six months later, has her RENEW held as CANCELED. Voiding the CANCEL would charge her for days
   that she had canceled, so she needs a new number.
