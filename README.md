# Backdated Policy Change Sequencer

This command bills changes to insurance policies, including those that are reported late. It reads
the changes as fixed-width records, puts each policy's in the order that they take effect, and
prices the cover from a rate table. When a late change comes before others that are already billed,
it reverses and reissues those. It then prints the policy's periods of cover and the net amount
owed. A change that contradicts the others is held for a clerk to look at.

Its main rules for billing one policy are proved, but reading and printing the records are only
tested. [The last section](#whats-proved-and-whats-tested) says which is which.

## An example

A customer adds a car in May. In June she reports that she moved to the city in March. Run these
commands from the project's folder, and begin by building the program:

    stet release -o out/sequencer

The rates are in example/rates.csv. A sedan costs 365.00 a year, and cover costs half as much again
in the city. In each of these files, the last line counts the lines above it.

    field,value,charge,factor
    CAR1,SEDAN,365.00,
    CAR1,SUV,730.00,
    CAR2,SEDAN,365.00,
    CAR2,SUV,730.00,
    AREA,RURAL,,1
    AREA,CITY,,1.5
    ADDRESS,*,,
    TRL 0000000008

The changes in example/may.txt open her policy for 2026, and add an SUV from May 1:

    HDR PA-1001      001 NEW    2026-01-01 2027-01-01
    FLD CAR1         SEDAN
    FLD AREA         RURAL
    HDR PA-1001      002 CHANGE 2026-05-01
    FLD CAR2         SUV
    TRL 0000000005

The program keeps nothing between runs, so save its output as a ledger:

    out/sequencer example/may.txt --rates example/rates.csv > ledger.txt

Her move arrives later, in example/june.txt:

    HDR PA-1001      003 CHANGE 2026-03-01
    FLD AREA         CITY
    TRL 0000000002

Bill it against the ledger, and then add this run's output to the ledger too:

    out/sequencer example/june.txt --rates example/rates.csv --ledger ledger.txt > run.txt
    cat run.txt >> ledger.txt

In run.txt, the SUV's charge is reversed (REV), the move is charged (ISS), and the SUV is charged
again at the city's rate (REI). Her three periods of cover follow. The NET record says that she was
charged 855.00 before, and owes 398.00 more:

    HDR PA-1001      003 CHANGE 2026-03-01
    FLD AREA         CITY
    REV PA-1001      002 2026-05-01           -490.00
    ISS PA-1001      003 2026-03-01            153.00
    REI PA-1001      002 2026-05-01            735.00
    PER PA-1001      2026-01-01 2026-03-01            365.00             59.00
    VAL AREA         RURAL
    VAL CAR1         SEDAN
    PER PA-1001      2026-03-01 2026-05-01            547.50             91.50
    VAL AREA         CITY
    VAL CAR1         SEDAN
    PER PA-1001      2026-05-01 2027-01-01           1642.50           1102.50
    VAL AREA         CITY
    VAL CAR1         SEDAN
    VAL CAR2         SUV
    NET PA-1001                 855.00            398.00           1253.00
    END 0000000002 0000000016 0500992388

## Running it

    sequencer [CHANGES] --rates FILE [--ledger FILE] [--run N] [--after CHECKSUM] [--trailers]

It reads the changes in the order they arrived, from standard input if no file is named. The ledger
is the output of all earlier runs, joined in order, and tells it what has been accepted and charged.
The last three options guard against a wrong ledger or a cut file, so use them for real billing.

| Exit code | Meaning |
|-|-|
| 0 | No change was held. |
| 1 | Some changes were held. The output is complete, and belongs in the ledger. |
| 2 | An option or an input is bad, and nothing was printed. |
| any other | The output may be incomplete, so leave it out of the ledger. |

### The ledger

The ledger's changes, postings, periods and totals have to agree, and each run ends with a checksum.
That catches a stray edit, but not a forgery.

`--run N` gives the number that this run's END should have, and the run is refused if it would have
another. With no ledger, or an empty one, the run is 1. Count the runs yourself, and don't take N
from the ledger. **Without `--run`, a ledger that's forgotten, emptied or has lost its last runs
goes unnoticed**, and their changes are charged again if they're sent again.

`--after CHECKSUM` gives the ten digits that end the last run's END. The run is refused unless the
ledger's last END has that checksum, so also if it has none, or there's no END or no ledger. It
doesn't need `--run`. **Without `--after`, another book's ledger goes unnoticed** if it has had as
many runs, and a resent change is charged again. Keep the checksum from the run's output, apart from
the ledger. `--after` doesn't catch one that was copied from the wrong ledger, an old ledger that's
given with its old checksum, or another book's changes or rates. It can't guard a book's first run,
or the next after an END with no checksum.

For example, June's run above could have had `--run 2 --after 1093806664`.

**A fleet's share of the ledger grows with the square of its runs**, since each run that accepts a
change prints all of its periods again. With one change a night, 100 cars make about 150 MB in a
year. Every run reads the whole ledger, so that slows the runs for other policies too.

### Files that are cut short

Every line of every input has to have a line ending, or the file is refused as cut short.

The changes and the rate table may each end with a trailer: `TRL`, a space, and ten digits that
count all the lines above it, blank lines and the table's heading included. A wrong count, or
anything but blank lines after it, refuses the file. With `--trailers` both must have one, even an
empty file or standard input. The ledger has none. **Without `--trailers`, a file that's cut exactly
at the end of a line loses its trailer too, and is billed as if it were whole**, unless that leaves
a NEW or a CHANGE with no fields. A change that lost some of its fields that way is held as REUSED
when it's sent again in full.

## Changes

A record is a line of UTF-8 with its type in columns 1-3. Columns count bytes, cells have a space
between them, and trailing spaces are optional. Dates are YYYY-MM-DD. A change takes effect at the
start of its date, and a term or a period stops at the start of its end date.

| Type | Columns |
|-|-|
| HDR | 5-16 policy, 18-20 change number (001-999 and unique in the policy, but see [Canceling](#canceling) for 000), 22-27 action, and the action's own |
| FLD | 5-16 field, 18-57 its new value |
| DEL | 5-16 a field to remove |

| Action | Columns | What it does |
|-|-|-|
| NEW | 29-38 start, 40-49 expiry | Opens the policy, with the FLD records that follow. |
| RENEW | 29-38 start, 40-49 expiry | Adds a term. No FLD or DEL record may follow it. |
| CHANGE | 29-38 effective date | Alters just the fields in the FLD and DEL records that follow. |
| CANCEL | 29-38 effective date | Ends the cover early. |
| VOID | 29-31 change number | Undoes a RENEW, a CHANGE or a CANCEL, as if it had never been made. A NEW can't be voided. |

### Renewing

Renewals may arrive in any order, and may leave a lapse between terms. A lapse has no cover and no
charge, and a late RENEW may fill it. Fields carry on across terms and lapses, so a value lasts
until the next change to that same field, in whichever term. Each term starts a period. A CHANGE or
a CANCEL may be dated on any day of any term.

A RENEW comes before the other changes of its date, and is charged its whole term, for the cover
that's carried into it. A CHANGE's or a CANCEL's own amount is for its own term only, so a late
CHANGE reaches later terms by reversing and reissuing their RENEWs.

To go on with the example, she renews for 2027 in example/december.txt:

    HDR PA-1001      004 RENEW  2027-01-01 2028-01-01
    TRL 0000000001

Then she reports, in example/january.txt, that she moved back to the country in November:

    HDR PA-1001      005 CHANGE 2026-11-01
    FLD AREA         RURAL
    TRL 0000000002

These two runs also check their numbers and their files' trailers:

    out/sequencer example/december.txt --rates example/rates.csv --ledger ledger.txt \
      --run 3 --trailers > run.txt
    cat run.txt >> ledger.txt
    out/sequencer example/january.txt --rates example/rates.csv --ledger ledger.txt \
      --run 4 --trailers > run.txt
    cat run.txt >> ledger.txt

The move crosses the renewal, which is reversed and reissued. She's due 91.50 for 2026, and 547.50
for 2027:

    HDR PA-1001      005 CHANGE 2026-11-01
    FLD AREA         RURAL
    REV PA-1001      004 2027-01-01          -1642.50
    ISS PA-1001      005 2026-11-01            -91.50
    REI PA-1001      004 2027-01-01           1095.00
    PER PA-1001      2026-01-01 2026-03-01            365.00             59.00
    VAL AREA         RURAL
    VAL CAR1         SEDAN
    PER PA-1001      2026-03-01 2026-05-01            547.50             91.50
    VAL AREA         CITY
    VAL CAR1         SEDAN
    PER PA-1001      2026-05-01 2026-11-01           1642.50            828.00
    VAL AREA         CITY
    VAL CAR1         SEDAN
    VAL CAR2         SUV
    PER PA-1001      2026-11-01 2027-01-01           1095.00            183.00
    VAL AREA         RURAL
    VAL CAR1         SEDAN
    VAL CAR2         SUV
    PER PA-1001      2027-01-01 2028-01-01           1095.00           1095.00
    VAL AREA         RURAL
    VAL CAR1         SEDAN
    VAL CAR2         SUV
    TRM PA-1001      001 2026-01-01 2027-01-01           1253.00            -91.50           1161.50
    TRM PA-1001      004 2027-01-01 2028-01-01           1642.50           -547.50           1095.00
    NET PA-1001                2895.50           -639.00           2256.50
    END 0000000004 0000000026 1172470025

### Canceling

**A CANCEL withdraws every term that starts after its date**, across lapses too. Their RENEWs are
reversed, latest first, and aren't reissued. Then comes the CANCEL's own ISS, and no VOID record is
written. Here a customer who has been renewed for 2027 sells her car on December 1:

    HDR PB-1         003 CANCEL 2026-12-01
    REV PB-1         002 2027-01-01           -730.00
    ISS PB-1         003 2026-12-01            -31.00

A CANCEL on a term's first day keeps that term, but refunds it in full. One that's held withdraws
nothing, as when it's dated in a lapse, or would erase a CHANGE in a later term.

A withdrawn RENEW is treated like a voided one. It's a DUP if it's sent again, a VOID of it is held
as NO-CHANGE, a change in its term is held as TERM, and a late change doesn't reissue it. But
**voiding the CANCEL brings back the terms that it withdrew**, and reissues their RENEWs, since a
customer's total mustn't depend on whether her RENEW arrived before that mistake or after it. To
leave such a term out, void its RENEW once it's back.

**A CANCEL may have the number 000**, on any policy, so one that has used all 999 numbers can still
be canceled. It's then like any other CANCEL, and a VOID may name it. Any other action that's
numbered 000 refuses the file. That's just one more number, and once it's accepted it's used for
good. **A full policy still has none for a VOID**, so its CANCEL can't be undone or moved, and has
to be dated after its last CHANGE. Nor does this help if it already has a CANCEL in force.

### Removing a field

**A DEL stays in force when it's left with nothing to remove**, as when a DEL from an earlier date
corrects it, or the change that added its field is voided. Those are accepted. But a CHANGE is held
as STALE-DEL if it sets a field that the policy lacks on that date, and the next change in force to
that field, in whichever term, removes it. Say that 002 removes CAR2 from September 1, and 003
corrects that to June 1. Then 004 can't add a new CAR2 from July 1:

    HLD PC-1         004 STALE-DEL change 002 would then remove CAR2

Void 002, and send 004 again. If 002 also altered other fields, or the new car really does go on
September 1, send that afterward under a new number.

STALE-DEL only looks at a CHANGE as it arrives. **It doesn't catch a new car that's sent before the
correction**, as 002, 004 and then 003, since 004 then only replaces a car that's due to go. Nor
does it catch a VOID that leaves a value to an old DEL, or a change that's already in the ledger.
Each of those is still ended by the DEL. So to correct a DEL's date, it's safest to void it first.

## Rates

The table is CSV, with the columns `field,value,charge,factor`, as in example/rates.csv. A year of
cover costs the sum of the charges for the policy's fields, times all of their factors, rounded once
to the cent. A charge has up to 2 decimal places and a factor up to 4, and either may be empty. The
value `*` stands for any that has no row of its own. Every field needs a row, even a free one.

A day costs the annual premium divided by the length of its own policy year. A policy year runs from
one anniversary of its term's start to the next, even if the term ends sooner. In a common year,
February 29's anniversary is March 1. Each term rounds its own running totals. Earlier versions
divided every day by the first year's length. A policy that they billed that way is corrected, by
reversal and reissue, with its next accepted change.

### Changing a rate

The table may also have a column `from`, with a YYYY-MM-DD date. An empty cell, or no such column,
means earlier than every date. **Each whole term is priced as of its own start date**, whatever the
date of a change. Rows from after that start are ignored. Of a value's remaining rows, the
latest applies, and if it has none, its field's latest remaining `*` row does. The order of rows
doesn't matter. A bad date, or two rows with the same field, value and `from`, refuses the table.

To raise a rate, keep the old row and add a dated one. Here a sedan costs 730.00 in a term that
starts on July 1, 2026 or later, and still 365.00 in one that started before:

    field,value,charge,factor,from
    CAR1,SEDAN,365.00,,
    CAR1,SEDAN,730.00,,2026-07-01

**Editing or dropping a row that applies to a term, or adding one that does, is a correction.**
The policy's next accepted change reprices all its terms, past days included, and bills the
difference by reversal and reissue. So date a rise after the start of every term that's already
sold, even one that hasn't begun yet. And **keep a row for every value that a policy has had**, even
one that was replaced on the day it was set. Without it, that policy's changes are held as NO-RATE,
and that includes a RENEW or a CANCEL.

A table is also refused if it has `from` as a heading with any capital letter, such as `From`, even
beside a proper one. Other unknown columns are ignored. **That doesn't catch any other slip in the
heading**, such as `form`, `start` or a no-break space after it, whose rows then count as undated.

### Misspelled values

**A NEW or a CHANGE is held as SPELLING** if a value that it gives would be priced by `*`, but
matches a row of its field once the case of A to Z is ignored, and every space, no-break space
(U+00A0) and zero-width space (U+200B). Only the rows that apply to the term that it's dated in
count. So beside `CAR1,*` and `CAR1,SEDAN`, both `Sedan` and `SE DAN` are held. The slip may be in
the table, so mend whichever is wrong, or give that spelling its own row. With no `*` row, it's
NO-RATE.

**SPELLING doesn't catch other slips**, such as `SEDANS`, `ü` for `Ü`, or another kind of space,
and `*` prices those. Nor does it look at values that are already accepted. They're priced as before
and hold nothing, even in a later term that has a lookalike row, or if a slip in the table has taken
their own row away.

## Output

Records are grouped by policy. An accepted change is copied out, with its postings below it. If any
was accepted, the policy's periods and its net follow. A negative amount is due to the customer.

| Type | Meaning | Columns |
|-|-|-|
| ISS, REV, REI | A change's first charge, a reversal, a reissue | 5-16 policy, 18-20 change, 22-31 effective date, 33-49 amount |
| DUP | A change that was already accepted, and is skipped | 5-16 policy, 18-20 change |
| HLD | A held change | 5-16 policy, 18-20 change, 22-30 reason, 32-121 explanation |
| PER | A period of cover | 5-16 policy, 18-27 start, 29-38 end, 40-56 annual premium, 58-74 the period's premium |
| VAL | A field of that period | 5-16 field, 18-57 value |
| TRM | One term's totals | 5-16 policy, 18-20 its NEW or RENEW, 22-31 start, 33-42 expiry, 44-60 earlier charges, 62-78 owed, 80-96 premium |
| NET | The policy's totals | 5-16 policy, 18-34 earlier charges, 36-52 **net amount owed**, 54-70 recomputed premium |
| END | The end of the run | 5-14 run number, 16-25 how many records it has above this one, 27-36 checksum |

Once a policy has had a RENEW accepted, TRM records come between its periods and its NET, and add up
to the NET. There's one for each term that's in force, or was when the run began, ordered by start
and then by number. A canceled term shows its expiry, and a voided or withdrawn term's premium is
0.00.

The checksum is the CRC-32, in decimal, of all the ledger's records above it, earlier runs included.
Each record counts without trailing spaces, and with one LF.

### Held changes

A held change isn't applied or kept. Correct it, or VOID the one that it contradicts, and send it
again. **A held change can't be called off**, since a VOID only reaches one that was accepted. If
it's ever sent again it isn't a DUP, and it's accepted if the reason for the hold has gone. So take
a mistaken one out of any file that might be resent.

| Reason | The change is held because |
|-|-|
| SAME-DAY | another CHANGE alters one of its fields differently on the same date |
| ERASES | it's a CANCEL, and a CHANGE or a CANCEL is in force on or after its date, in any term; or it voids a RENEW, and a CHANGE or a CANCEL is in force in that term |
| CANCELED | the policy is canceled by its date |
| TERM | its date is in no term, or it's a NEW or a RENEW whose term has no days, or a RENEW that starts before the NEW |
| OVERLAP | it's a RENEW that shares a day with a term in force, and the earliest such term is named |
| NO-POLICY, OPEN | the policy hasn't been opened, or it's a second NEW |
| NO-FIELD, NO-CHANGE | the field that it removes, or the change that it voids, isn't there |
| REUSED | a different change was accepted under its number |
| STALE-DEL | a leftover DEL would end one of its values (see [Removing a field](#removing-a-field)) |
| SPELLING | the rate table spells one of its values differently (see [Misspelled values](#misspelled-values)) |
| NO-RATE, TOO-LARGE | a value on the policy has no rate, or a year would cost over 99,999,999.99, in any term |

A RENEW is held for the first of NO-POLICY, TERM, CANCELED and OVERLAP, and only then for its price.
ERASES names the CANCEL if one would be erased, and otherwise the first CHANGE in effective order.
STALE-DEL and then SPELLING come after the other reasons, but before NO-RATE and TOO-LARGE. Each
names the first such field on the form.

## What's proved, and what's tested

A rule that's proved holds for every input, and `stet prove` checks that. One that's only tested has
been tried on written and generated cases, by `stet test --scripts`.

### Proved

These rules are proved of the billing of one policy, once its changes, its earlier charges and the
rate table have been read. **Reading those and printing the records are only tested**, so a rule
holds across runs only if the ledger is written and read back rightly. Most of the claims are on
`Account.post`, and src/history.stet defines the words that they use.
- **Every change gets the right outcome.** It's skipped just when the same change was already
  accepted. It's held if its number is taken or it contradicts the accepted changes. Otherwise it's
  accepted, unless the rule for STALE-DEL or SPELLING applies to the field that the hold names, or a
  term can't be priced. That takes a value with no rate, or values that together cost too much,
  among those that the policy has had by that term's end.
- **A CHANGE is never accepted if a DEL that was removing nothing would then end one of its
  values.**
- **A NEW or a CHANGE is never accepted if `*` would price one of its values that looks like a row**
  of its field, among those for its own term. Which spellings look alike is only tested.
- **The policy is made of just the accepted changes** that haven't been voided or withdrawn. A held
  or repeated change alters no cover and has no postings, and no change number is accepted twice.
- **Nothing is erased.** A CHANGE, however late, leaves every field that it doesn't name as it was,
  on every day. Each of its values lasts from its date until the next change to that same field,
  in whichever term, and leaves that change's value alone. A RENEW or a CANCEL alters no value. The
  periods show just those values.
- **Every covered day is in exactly one period**, and no other day is in any, so none in a lapse.
  No period crosses from one term into another.
- **While a CANCEL is in force, no day from its date onward is covered or charged.** No period runs
  past that date, and each term that starts on or after it has a premium of 0.00.
- **A CANCEL leaves the same total whether or not the later RENEWs were voided first**, if both are
  priced from the same table. That its periods and TRM records are the same too is only tested.
- **Earlier charges plus the new postings equal the recomputed premium.** That's the sum of the
  periods' premiums, none of which is negative. Each term's share is the cost of its days to the
  nearest cent. The rows that apply, the annual premiums and the cost of a day are as "Rates" says.
- **Each term costs what a separate policy with its dates and cover would**, from the same table, or
  from one that differs only in rows from after that term's start.
- **The totals by term add up to the policy's**, in all three amounts. A renewed policy has one for
  each term that's in force or was when the run began, with what was charged in that term before and
  what its periods cost now. A policy that was never renewed has none. That they're in order, and
  that a term's own postings add up to what it shows as owed, is only tested.
- **A period of whole policy years costs exactly that many annual premiums.** That it's still so
  when a free change splits it into two periods is only tested.
- **The order of arrival doesn't change the total.** The same accepted changes, VOIDs included, cost
  the same in any order and over any number of runs, if the last to arrive is priced from the same
  table. But the order can decide which changes are held, and so what's billed: a CHANGE that
  arrives before its term's RENEW is held until it's sent again.
- **Rows from after the start of a policy's last term don't change its total.** The same accepted
  changes cost the same from two tables that differ only in such rows. That those rows alter none of
  its other records is only tested.
- Billing one policy doesn't touch another's account.

Two checks on the ledger are proved. A change in it passes just when its number is free and it
contradicts none before it, even if it would now be held as STALE-DEL or SPELLING. A policy's
periods pass only if they show the cover that its changes give, and add up to its charges, term by
term. It's only tested that these checks are made on the whole ledger, that its TRM records are
checked, and that a sound ledger always opens.

Of the command, it's proved that billing doesn't begin if `--run` differs from the ledger's next
run, or if `--after` differs from the checksum that was read from its last END. Counting the
ledger's runs, reading that checksum and printing END are only tested.

### Only tested

The rest is only tested:
- reading and writing the records, the rate table and the ledger, and refusing a cut or damaged file
- the trailers, the ledger's checksum, the table's headings, and that only a CANCEL may be 000
- sorting the changes by policy, handing them to the right account, and the exit codes
- which changes are reversed and reissued, and how a term's cost is split among postings and periods
- which reason and explanation a contradictory change gets, and that TOO-LARGE is only given for
  the cover as one of the changes left it
- the order of STALE-DEL, SPELLING and the holds for a price, and that those two name the first such
  field

Whole runs are compared with a plain model, through the ledger, with leap days, renewals, lapses,
withdrawn terms, dated and corrected rates, and every reason for a hold. Others are shuffled and
split among runs, given another book's ledger or one that has lost its last runs, or cut at each
line. The built program is run on 100,000 policies, and on a fleet of 1,000 cars with 999 changes,
999 terms or a CANCEL that withdraws 996. Each takes a second or two. It's also run on tables of
336,000 dated rows and of 300,000 values. If every car's rate also changes in every term, that fleet
takes about 40 seconds over 400 renewals in one run, and several minutes over 998.

It isn't proved that the program can't panic. Overflow, that each value fits its columns, and that
each charge from the ledger is dated in a term are checked at run time, and a failure there exits
with 101.
