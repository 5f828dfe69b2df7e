# Backdated Policy Change Sequencer

Replays fixed-width insurance policy changes in effective order. When one arrives late, it reverses
and reissues the later ones, and prints the policy's periods of cover and the net amount owed.

Build it with `stet release -o out/sequencer`.

    sequencer [CHANGES] --rates FILE [--ledger FILE] [--run N] [--trailers]

It reads the changes in the order they arrived, from standard input if no file is named. It keeps
nothing itself: add each run's output to a ledger, and give that to the next run, so that it knows
what has been accepted and charged.

| Exit code | Meaning |
|-|-|
| 0 | No change was held. |
| 1 | Some changes were held. The output is complete, and belongs in the ledger. |
| 2 | An option or an input is bad, and nothing was printed. |
| any other | The output may be incomplete, so leave it out of the ledger. |

Every line of every input has to have a line ending, or the file is refused as cut short.

The changes and the rate table may each end with a trailer: `TRL`, a space, and ten digits that
count all the lines above it, blank lines and the table's heading included. A wrong count, or
anything but blank lines after it, refuses the file. With `--trailers` both must have one, even an
empty file or standard input. The ledger has none. **Without `--trailers`, a file that's cut exactly
at the end of a line loses its trailer too, and is billed as if it were whole**, unless that leaves
a NEW or a CHANGE with no fields. A change that lost some of its fields that way is held as REUSED
when it's sent again in full.

The ledger's changes, postings, periods and totals have to agree, and each run ends with a checksum.
That catches a stray edit, but not a forgery.

`--run N` gives the number that this run's END should have, and the run is refused if it would have
another. With no ledger, or an empty one, the run is 1. Count the runs yourself, and don't take N
from the ledger. **Without `--run`, a ledger that's forgotten, emptied or has lost its last runs
goes unnoticed**, and their changes are charged again if they're sent again.

## An example

A customer adds a car in May. In June she reports that she moved to the city in March.

    out/sequencer example/may.txt --rates example/rates.csv --run 1 --trailers > ledger.txt
    out/sequencer example/june.txt --rates example/rates.csv --ledger ledger.txt \
      --run 2 --trailers > run.txt
    cat run.txt >> ledger.txt

run.txt then says that she was charged 855.00 before, and owes 398.00 more:

    HDR PA-1001      003 CHANGE 2026-03-01
    FLD AREA         CITY
    REV PA-1001      002 2026-05-01           -490.00
    ISS PA-1001      003 2026-03-01            153.00
    REI PA-1001      002 2026-05-01            735.00
    PER PA-1001      2026-01-01 2026-03-01            365.00             59.00
    VAL AREA         RURAL
    VAL CAR1         SEDAN
    PER PA-1001      2026-03-01 2026-05-01            547.50             91.50
    VAL AREA         CITY
    VAL CAR1         SEDAN
    PER PA-1001      2026-05-01 2027-01-01           1642.50           1102.50
    VAL AREA         CITY
    VAL CAR1         SEDAN
    VAL CAR2         SUV
    NET PA-1001                 855.00            398.00           1253.00
    END 0000000002 0000000016 0500992388

## Changes

A record is a line of UTF-8 with its type in columns 1-3. Columns count bytes, cells have a space
between them, and trailing spaces are optional. Dates are YYYY-MM-DD. A change takes effect at the
start of its date, and a term or a period stops at the start of its end date.

| Type | Columns |
|-|-|
| HDR | 5-16 policy, 18-20 change number (001-999, unique in the policy), 22-27 action, and the action's own |
| FLD | 5-16 field, 18-57 its new value |
| DEL | 5-16 a field to remove |

| Action | Columns | What it does |
|-|-|-|
| NEW | 29-38 start, 40-49 expiry | Opens the policy, with the FLD records that follow. |
| CHANGE | 29-38 effective date | Alters just the fields in the FLD and DEL records that follow. |
| CANCEL | 29-38 effective date | Ends the cover early. |
| VOID | 29-31 change number | Withdraws a CHANGE or a CANCEL, as if it had never been made. |

## Rates

The table is CSV, with the columns `field,value,charge,factor`, as in example/rates.csv. A year of
cover costs the sum of the charges for the policy's fields, times all of their factors, rounded once
to the cent. A charge has up to 2 decimal places and a factor up to 4, and either may be empty. The
value `*` stands for any that has no row of its own. Every field needs a row, even a free one.

The table may also have a column `from`, with a YYYY-MM-DD date. An empty cell, or no such column,
means earlier than every date. **A policy's whole term is priced as of its start date**, whatever
the date of a change. Rows from after that start are ignored. Of a value's remaining rows, the
latest applies, and if it has none, its field's latest remaining `*` row does. The order of rows
doesn't matter. A bad date, or two rows with the same field, value and `from`, refuses the table.

To raise a rate, keep the old row and add a dated one. Here a sedan costs 730.00 on a policy that
starts on July 1, 2026 or later, and still 365.00 on one that started before:

    field,value,charge,factor,from
    CAR1,SEDAN,365.00,,
    CAR1,SEDAN,730.00,,2026-07-01

**Editing or dropping a row that applies to a policy, or adding one that does, is a correction.**
The policy's next accepted change reprices its whole term, past days included, and bills the
difference by reversal and reissue. So date a rise after the start of every policy that's already
sold, even one that hasn't begun yet. And **keep a row for every value that a policy has had**, even
one that was replaced on the day it was set. Without it, that policy's changes are held as NO-RATE,
and that includes a CANCEL.

A day costs the annual premium divided by the length of its own policy year. A policy year runs from
one anniversary of the start to the next, even if the term ends sooner. In a common year, February
29's anniversary is March 1. Earlier versions divided every day by the first year's length. A policy
that they billed that way is corrected, by reversal and reissue, with its next accepted change.

## Output

Records are grouped by policy. An accepted change is copied out, with its postings below it. If any
was accepted, the policy's periods and its net follow. A negative amount is due to the customer.

| Type | Meaning | Columns |
|-|-|-|
| ISS, REV, REI | A change's first charge, a reversal, a reissue | 5-16 policy, 18-20 change, 22-31 effective date, 33-49 amount |
| DUP | A change that was already accepted, and is skipped | 5-16 policy, 18-20 change |
| HLD | A held change | 5-16 policy, 18-20 change, 22-30 reason, 32-121 explanation |
| PER | A period of cover | 5-16 policy, 18-27 start, 29-38 end, 40-56 annual premium, 58-74 the period's premium |
| VAL | A field of that period | 5-16 field, 18-57 value |
| NET | The policy's totals | 5-16 policy, 18-34 earlier charges, 36-52 **net amount owed**, 54-70 recomputed premium |
| END | The end of the run | 5-14 run number, 16-25 how many records it has above this one, 27-36 checksum |

The checksum is the CRC-32, in decimal, of all the ledger's records above it, earlier runs included.
Each record counts without trailing spaces, and with one LF.

A held change isn't applied or kept. Correct it, or VOID the one that it contradicts, and send it
again.

| Reason | The change is held because |
|-|-|
| SAME-DAY | another CHANGE alters one of its fields differently on the same date |
| ERASES | it's a CANCEL, and a CHANGE or a CANCEL is in force on or after its date |
| CANCELED | the policy is canceled by its date |
| TERM | its date is outside the term, or it's a NEW whose term has no days |
| NO-POLICY, OPEN | the policy hasn't been opened, or it's a second NEW |
| NO-FIELD, NO-CHANGE | the field that it removes, or the change that it voids, isn't there |
| REUSED | a different change was accepted under its number |
| NO-RATE, TOO-LARGE | a value on the policy has no rate, or a year would cost over 99,999,999.99 |

## What's proved, and what's tested

These are proved of one policy's account, from when it's handed its changes and the rate table until
it returns a statement. src/history.stet defines the terms, and `Account.post` has most
of the claims.
- **Every change gets the right outcome.** It's skipped just when the same change was already
  accepted. It's held if its number is taken or it contradicts the accepted changes. Otherwise it's
  accepted, unless one of the policy's values has no rate, or some of them together cost too much.
- **The policy is made of just the accepted changes** that haven't been voided. So a held or
  repeated change alters no cover, it has no postings, and no change number is accepted twice.
- **Nothing is erased.** A CHANGE, however late, leaves every field that it doesn't name as it was,
  on every day. Each of its values lasts from its date until the next change to that same field,
  and leaves that change's value alone. The periods show just those values.
- **Every covered day is in exactly one period**, and no other day is in any.
- **Earlier charges plus the new postings equal the recomputed premium.** That's the sum of the
  periods' premiums, none of which is negative, and is the cost of their days to the nearest cent.
  The rows that apply, the annual premiums and the cost of a day are as "Rates" says.
- **A period of whole policy years costs exactly that many annual premiums.** That it's still so
  when a free change splits it into two periods is only tested.
- **The order of arrival doesn't change the total.** The same accepted changes, VOIDs included, cost
  the same in any order and over any number of runs, if the last was priced from the same table.
  Which changes are accepted can depend on the order.
- **Rows from after a policy's start don't change its total.** The same accepted changes cost the
  same from two tables that differ only in such rows. That those rows alter none of its other
  records is only tested.
- Billing one policy doesn't touch another's account.

Of the ledger, it's proved that changes are restored under the same rules of contradiction, and that
periods pass their check only if they show the cover that those changes give, and add up to the
charges. That the reader makes this check on every statement is only tested.

Of the command, it's proved that billing doesn't begin if `--run` differs from the ledger's next
run. Counting the ledger's runs, and printing that number in END, are only tested.

The rest is only tested:
- reading and writing the records, the rate table and the ledger, and refusing a cut or damaged file
- the trailers, and the ledger's checksum
- sorting the changes by policy, handing them to the right account, and the exit codes
- which changes are reversed and reissued, and how the total is split among postings and periods
- which reason and explanation a contradictory change gets, and that TOO-LARGE is only given for
  the cover as one of the changes left it

Whole runs are compared with a plain model, through the ledger, with leap days, dated and corrected
rates, and every reason for a hold. Others are shuffled and split among runs, given a ledger that
has lost its last runs, or cut at each line. The built program is run on 100,000 policies, and on a
fleet of 1,000 cars with 999 changes. Each takes a second or two. It's also run on a table of
336,000 dated rows.

It isn't proved that the program can't panic. Overflow, and that each value fits its columns, are
checked at run time, and a failure there exits with 101.
