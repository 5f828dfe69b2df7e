# Reviews

Since these were written, the owner has settled 1: the VOID does bring back the renewals. The
heading in 3 is now refused. For 7, 9, 11 and 12, README.md gives STALE-DEL, the number 000,
`--after` and SPELLING, and what each doesn't catch. The other findings stand.

## 2027-01-09, of b995594
**No bug found.**

### What was tried, on the built program
- 180,000 drawn changes to 5,000 policies, each over six runs through the ledger, against a model
  written for this review. They had ties, leap days, lapses, dated and corrected rates, every reason
  for a hold, and 1,568 CANCELs that withdrew a term. Every record matched, leaving aside END and
  the holds' explanations.
- Odd text and numbers: full columns, Unicode spaces, CR LF, the years 0000 and 9999, the largest
  premium, and about 40 odd or broken rate tables.
- The example's files cut at every byte, with `--trailers`, and its ledger cut or altered at every
  byte. All were refused, except a ledger that's cut between runs (see 5). Also a repeated run, a
  linked ledger, a full disk, and the output piped back in or appended straight to the ledger.
- Size: 500,000 renewed policies take 2 s. A fleet of 10,000 cars with 998 changes takes 3 s and
  1.5 GB, or 25 s if every car has a factor.

### For the owner to decide
README.md or NOTES.md gives each of these, but they could hurt a customer. Each was seen. The policy
is a sedan at 365.00 a year, opened for 2026.

1. **Voiding a CANCEL brings back the renewals that it withdrew.** RENEW for 2027, CANCEL on
   2026-12-01, and VOID that CANCEL. She owes 396.00, of which 365.00 is for 2027. The ticket says
   that a withdrawn RENEW is like a voided one "from then on", which would give 31.00. But then her
   total would depend on the order of arrival. This is the open question in NOTES.md.
2. **Any CHANGE in a later term still stops a CANCEL.** RENEW for 2027, make a free change of
   address from 2027-01-01, and CANCEL on 2026-12-01. It's held as ERASES, and she stays charged
   396.00 too much until a clerk voids the CHANGE. The ticket wanted one form to do it.
3. **A slip in the rate table rebills past days, with exit code 0.** Edit 365.00 to 400.00, and a
   free change of address on 2026-12-15 bills her 35.00. A customer who sends no change keeps the
   old price. A rise that's dated on the start of a renewal that's already sold reprices it in the
   same way. And a heading `From` for `from` is ignored: with `CAR1,*` at 365.00 and a new
   `CAR1,SEDAN` at 730.00 from 2027, that change bills her 365.00 more for 2026.
4. **A dropped rate stops a refund.** Without the sedan's row, her CANCEL is held as NO-RATE.
5. **The two guards against lost data are off unless they're asked for.** Without `--run`, a ledger
   that's forgotten or emptied bills a resent NEW again. Without `--trailers`, example/may.txt cut
   after line 2 is billed without its AREA, and the whole NEW is then held as REUSED. A rate table
   that has lost its last row bills the older rate. The wrong bills all exit with 0.
6. **A policy number can't be used again.** A NEW with the wrong dates can't be voided, and after a
   CANCEL on its first day, the right NEW is held as OPEN. A customer who cancels, and comes back
   six months later, has her RENEW held as CANCELED. Voiding the CANCEL would charge her for days
   that she had canceled, so she needs a new number.

## 2027-01-09, of b988b3c
**No bug found.** This one looked where the review above didn't. One line of NOTES.md misleads
(see 7).

### What was tried, on the built program
- Ledgers that earlier versions really wrote. Five were built from the history, and took turns with
  today's on 30 ledgers of 400 policies, with corrected rates. Every ledger opened, and every NET
  matched its postings. After one more change, 11,700 policies cost just what a fresh run gives.
- Nearly every Unicode character as a value, and each space, control and format character in seven
  positions. Whatever was accepted came back from the ledger as a DUP. Also policies and values that
  look like records, fields resent in another order, and about 40 more odd rate tables.
- Ledgers that were padded, given CR LF, or corrected by hand as NOTES.md says.
- Closed, full, slow and non-blocking streams, pipes in place of files, signals during the output,
  and empty or misspelled options. No output that was cut short came with exit code 0 or 1.
- Size: a 4.5 GB ledger opens in 36 s and 5.7 GB. A NEW with 300,000 fields takes 1 s, and 20,000
  held changes to one fleet take 7 s. A fleet of 2,000 cars, each with a factor and a yearly rise,
  takes 26 s over 20 terms and 999 changes.

### For the owner to decide
Each was seen, on the same policy as above. An SUV costs 730.00 a year.

7. **A DEL that "has no effect" can later end a new car's cover, with exit code 0.** She has an SUV
   as CAR2. Send `DEL CAR2` for 2026-09-01, correct that with another for 06-01, and then add her
   new SUV as CAR2 from 07-01. It's covered only until 09-01, and she owes 124.00 in place of
   368.00. NOTES.md says that the first DEL "stays and has no effect". But rule 6 and README.md's
   "until the next change to that same field" both require this answer, so it isn't counted as a
   bug. That line should warn the clerk to VOID the first DEL.
8. **A held change can't be called off.** Add an SUV from 2026-07-01, and a mistaken CANCEL for
   06-01 is held as ERASES. Its VOID is held as NO-CHANGE. Later the SUV's change is voided. If the
   CANCEL's file is now sent again, it's no DUP: it ends her cover, with exit code 0.
9. **A policy that has used all 999 numbers can't be canceled.** Its CANCEL is held as REUSED, and
   the number 1000 refuses the whole file. A RENEW frees no numbers, so a fleet with a change each
   day gets there in under three years.
10. **A declined renewal stops an earlier CANCEL.** RENEW for 2027, CANCEL on 2027-01-01, and then
    CANCEL on 2026-12-01. As in 2, that's held as ERASES, and she stays charged 31.00 too much.
11. **`--run` doesn't notice another book's ledger** that has had as many runs, as two nightly books
    would. A resent NEW is billed again, with exit code 0. Once that output is added to the right
    ledger, the next run refuses it.
12. **A `*` row hides a slip in a value.** With `CAR1,*` at 1000.00 beside the sedan's row, `Sedan`
    is billed 1000.00, with exit code 0. So is `SEDAN` with a no-break space after it, in the change
    or in the table, though that looks right in the output.
13. **A fleet's share of the ledger grows with the square of its runs**, since each prints all its
    periods again. With one change a night, 100 cars make 149 MB in a year. 1,000 cars make 480 MB
    in 204 nights, and then a run for any policy takes 5 s and 0.8 GB.
