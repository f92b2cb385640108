# Airport kiosk rent relief

A kiosk pays the greater of a guaranteed minimum and a percentage of its sales. This library works
out the traffic that each kiosk lost when gates closed or flights moved, decides when relief starts
and stops, lowers the minimum, and returns each month's credit against the rent already paid.
If the lease guarantees its minimum by the year, each finished year is trued up.

## The command

    stet build
    tmp/main examples/pier-closure.json

prints

    Pier A Coffee
    month    traffic  baseline    lost  low  relief   minimum  of sales      rent      paid     credit     due
    2026-01   50,000    50,000       0   no      no  9,000.00  9,600.00  9,600.00  9,600.00       0.00    0.00
    2026-02   29,000    50,000  21,000  yes      no  9,000.00  5,400.00  9,000.00  9,000.00       0.00    0.00
    2026-03        0    50,000  50,000  yes     yes      0.00    300.00    300.00  9,000.00   8,700.00    0.00
    2026-04   27,500    50,000  22,500  yes     yes  4,950.00  5,760.00  5,760.00  9,000.00   3,240.00    0.00
    2026-05   47,000    50,000   3,000   no     yes  8,460.00  7,920.00  8,460.00  8,000.00       0.00  460.00
    2026-06   51,000    50,000       0   no      no  9,000.00  8,880.00  9,000.00  9,000.00       0.00    0.00
    total                                                                                    11,940.00  460.00

Relief starts in March, the second low month. In April the minimum falls to 4,950, but the credit
stops at the 5,760 that's owed on sales. In May the vendor paid too little, and still owes 460.

With no file it reads standard input, and `--json` prints JSON. It exits with 1 if it refuses the
records, 2 for a wrong option or a file that it can't read, and 3 if it can't write, even to a pipe
that was closed early. An airport of 250 gates and 400 kiosks takes about a second for 20 years.
Many detours slow it down: with one for every gate in every month, it takes about 12 seconds.

## Lease years
A lease with `year_ends` also gets a row for each lease year that has an account.
`tmp/main examples/year-end.json` prints

    Pier A
    month    traffic  baseline    lost  low  relief     minimum   of sales        rent        paid     credit   due
    2026-01   80,000    80,000       0   no      no   10,000.00   8,640.00   10,000.00   10,000.00       0.00  0.00
    2026-02   78,000    78,000       0   no      no   10,000.00   8,424.00   10,000.00   10,000.00       0.00  0.00
    2026-03   28,500    95,000  66,500  yes      no   10,000.00   3,078.00   10,000.00   10,000.00       0.00  0.00
    2026-04   30,000   100,000  70,000  yes      no   10,000.00   3,240.00   10,000.00   10,000.00       0.00  0.00
    2026-05   31,500   105,000  73,500  yes     yes    3,000.00   3,402.00    3,402.00   10,000.00   6,598.00  0.00
    2026-06   35,400   118,000  82,600  yes     yes    3,000.00   3,823.20    3,823.20   10,000.00   6,176.80  0.00
    2026-07  125,000   125,000       0   no     yes   10,000.00  13,500.00   13,500.00   13,500.00       0.00  0.00
    2026-08  122,000   122,000       0   no      no   10,000.00  13,176.00   13,176.00   13,176.00       0.00  0.00
    2026-09   98,000    98,000       0   no      no   10,000.00  10,584.00   10,584.00   10,584.00       0.00  0.00
    2026-10  100,000   100,000       0   no      no   10,000.00  10,800.00   10,800.00   10,800.00       0.00  0.00
    2026-11   92,000    92,000       0   no      no   10,000.00   9,936.00   10,000.00   10,000.00       0.00  0.00
    2026-12   97,000    97,000       0   no      no   10,000.00  10,476.00   10,476.00   10,476.00       0.00  0.00
    final                                            106,000.00  99,079.20  106,000.00  128,536.00  22,536.00  0.00
    total                                                                                           22,536.00  0.00

**A year's credit replaces its months' credits,** and its due replaces their debts, so don't pay
both. Here May and June come to 12,774.80, and that's part of the year's 22,536.00. The totals are
the sums of the years.

| Status | Its accounts | Its amounts |
|-|-|-|
| `final` | Every one of its months has one. | It's trued up. |
| `open` | Its first month has one, but its last doesn't yet. | The plain sums of its months'. |
| `partial` | Its first month has none. | The plain sums of its months'. |

A final year's rent is the greater of the sum of its months' minimums, after relief, and the sum of
their percentage rents. Its `paid` is their payments less `refunded`. Its credit is what was paid
above the rent, and its due is what was paid short. Nothing carries from one year to another. With
`--json`, `years` follows `months`, and also has each year's `true_up`, which is how much less its
rent is than its months' rents, and its `relief`, which is how much higher its rent would be with the
full minimum.

Once a year's credit has been paid, record it as `refunded` on the year's last account. The months'
rows stay as they were, and the table shows the refund under `paid`. With `"refunded": 22536`, this
year ends with

    refund                                                                              -22,536.00
    final                                            106,000.00  99,079.20  106,000.00  106,000.00      0.00  0.00
    total                                                                                               0.00  0.00

## Backdating
Many leases make the vendor wait for a run of low months, and then grant relief from the first of
them. For those, add `backdate`:

    "relief": {"threshold": 75, "months_to_start": 3, "months_to_stop": 2, "backdate": true}

`tmp/main examples/backdated.json` prints

    Pier A
    month    traffic  baseline    lost  low  relief    minimum   of sales       rent       paid     credit   due
    2026-01   80,000    80,000       0   no      no  10,000.00   8,640.00  10,000.00  10,000.00       0.00  0.00
    2026-02   78,000    78,000       0   no      no  10,000.00   8,424.00  10,000.00  10,000.00       0.00  0.00
    2026-03   28,500    95,000  66,500  yes     yes   3,000.00   3,078.00   3,078.00  10,000.00   6,922.00  0.00
    2026-04   30,000   100,000  70,000  yes     yes   3,000.00   3,240.00   3,240.00  10,000.00   6,760.00  0.00
    2026-05   31,500   105,000  73,500  yes     yes   3,000.00   3,402.00   3,402.00  10,000.00   6,598.00  0.00
    2026-06   35,400   118,000  82,600  yes     yes   3,000.00   3,823.20   3,823.20  10,000.00   6,176.80  0.00
    2026-07  125,000   125,000       0   no     yes  10,000.00  13,500.00  13,500.00  13,500.00       0.00  0.00
    2026-08  122,000   122,000       0   no      no  10,000.00  13,176.00  13,176.00  13,176.00       0.00  0.00
    2026-09   98,000    98,000       0   no      no  10,000.00  10,584.00  10,584.00  10,584.00       0.00  0.00
    2026-10  100,000   100,000       0   no      no  10,000.00  10,800.00  10,800.00  10,800.00       0.00  0.00
    2026-11   92,000    92,000       0   no      no  10,000.00   9,936.00  10,000.00  10,000.00       0.00  0.00
    2026-12   97,000    97,000       0   no      no  10,000.00  10,476.00  10,476.00  10,476.00       0.00  0.00
    total                                                                                        26,456.80  0.00

May completes the run, so March and April get relief too, each priced from its own figures. Without
`backdate` the credit is 12,774.80. Relief stops in August either way.

Each closure is backdated. A run that's broken gives nothing, and nor does one that's still too short
at the kiosk's last account, whatever later counts the gates have. So a statement through April shows
no relief, and March and April change once May has an account.

**The months that a run backdates need accounts** in the statement that completes it, or their credit
would be lost. Here, accounts that include May but begin in April or May are refused, and the message
names March. They may begin after the run is complete, or at the start of a lease year.

**Relief isn't backdated across the end of a lease year,** because later accounts never change a final
year. If this lease's years ended in March, then April would be backdated and March wouldn't, though
it would still count toward the run. That's so even if the earlier year is partial.

## The records
[examples/pier-closure.json](examples/pier-closure.json) shows the layout. Months are written as
`"2026-03"`. Money and percentages have up to two digits after the point, in quotes or not. More are
refused even if they're zeros, since `9.000` could mean nine thousand. Percentages are in percent,
so 80% is `80`. A `threshold` or a `percent_of_sales`, in a lease or an account, must be 0 or from 1
to 100, since `0.8` was probably meant as 80%. A route's `share` may be below 1.

| Field | Meaning |
|-|-|
| `places` | Every name that a route or a frontage may use. Places are compared exactly. |
| `gates[].name`, `kiosks[].name` | Two gates, or two kiosks, are refused as listed twice if their names differ only in the case of A to Z or in spaces at either end. Names are printed as written. |
| `gates[].routes` | The whole walks that the gate's passengers take: the places in `via`, and a `share` in percent (100 if it's left out). Every route needs at least one place, and the shares add up to 100. |
| `gates[].detours` | Optional. Other `routes` that apply `from` one month `through` another, or for good if there's no `through`. They may not overlap. |
| `gates[].passengers` | A count for every month from a lease's first through its last account, and for the baseline months that those are compared with. A closed gate has 0. |
| `total_passengers` | Optional. The airport's published totals, in the form of a gate's `passengers`. For each month that it lists, every gate needs a count, and the counts must add up to exactly that total. **In a month with no total, a gate that's left out can go unnoticed,** and make the credit wrong. |
| `kiosks[].frontage` | The places from which a passenger can step up to the kiosk. A route with a share above 0 has to pass at least one of them. It must be one of a gate's usual routes, or in a detour that covers a month of the kiosk's baseline year or a month from its lease's first through its last account. |
| `lease.minimum`, `lease.percent_of_sales` | The monthly minimum, and the airport's share of sales, for each account that doesn't give its own. |
| `lease.baseline` | The traffic that the lease assumed: `{"agreed": 50000}` each month, or `{"year_starting": "2025-01"}` for the kiosk's own traffic in the same calendar month of that year. |
| `lease.relief` | A month is low if its traffic is below `threshold` percent of the baseline. Relief starts with `months_to_start` low months in a row, and stops with `months_to_stop` in a row at or above it. A month whose baseline is 0 is neither: it breaks both kinds of run, leaves relief on or off as it was, and keeps its full minimum. |
| `lease.relief.backdate` | Optional. `true`, or `false` if it's left out. With `true`, the earlier months of a run that starts relief get it too, as "Backdating" says. |
| `lease.first_month` | Optional. The month that runs are counted from. **Without it, the lease begins with its first account,** so accounts that begin during a closure get relief late. It can't be after the first account, and must be after the baseline year. Months before the first account get no line, and "Backdating" says when that's refused. It's ignored if there are no accounts. |
| `lease.last_month` | Optional. The lease's last month. An account after it is refused. It ends the last lease year, which may be short. |
| `lease.year_ends` | Optional. The calendar month, 1 to 12, that ends each lease year. It needs `first_month`, which begins the first year, so that year may be short. Without it, each month stands alone. |
| `kiosks[].accounts` | Consecutive months, each with its `sales`, the rent `paid` less any credit already given, and optionally a `minimum` or a `percent_of_sales` in place of the lease's, for that month alone. One of 0 counts as given. |
| `accounts[].refunded` | Optional. On a final year's last account, the money already returned for that year, apart from any that's been taken off a month's `paid`. It keeps a later run from crediting it again. It can't be more than the year's payments, or above 0 on any other account. So a refunded year's accounts can be left off all together, but not in part. |

**Editing a lease's terms reprices every account,** even in a year that's been refunded. So a new
minimum or rate belongs on each account that it covers, and not in the lease.

In a month of relief, the minimum is multiplied by traffic / baseline, if that's less than 1.
[NOTES.md](NOTES.md) has the choices that the specification left open.

## The library
Build an `Airport` from the same fields, or decode one, and call `settle`. It uses no files or
clock, and fails with a `Problem` if the records don't fit together.
[kiosk_relief.stet](kiosk_relief.stet) lists the types. In your own project, run
`stet add THIS_FOLDER airport/kiosk_relief`, and then write:

```stet
import io
import json
import airport/kiosk_relief { Airport }

fn main() {
  records = json.decode_strict<Airport>(io.read_stdin())
  for statement in records.settle() {
    // A year's credit and due replace its months', so never bill both.
    if statement.years is some(years) {
      for year in years {
        period = "{year.from} to {year.through}"
        Console.print("{statement.kiosk} {period}: credit {year.credit}, due {year.due}")
      }
    } else {
      for line in statement.lines {
        month = line.settlement
        Console.print("{statement.kiosk} {line.month}: credit {month.credit}, due {month.due}")
      }
    }
  }
}
```

That prints what to bill. A statement's `years` is none if its lease has no `year_ends`. Otherwise it
lists the years, and those are what to bill from, and not the lines.

In src/, `traffic` counts passengers, `relief` finds the months of relief, `rent` prices one month,
`kiosk` joins those for a lease, `lease_year` trues up its years, and `airport` checks the records
and settles every kiosk.

## What's proved
**Which records are accepted.** `Airport.settle` never overflows or panics, and it returns
statements if and only if all of these hold:
- No gate or kiosk is listed twice, even in another case of A to Z or with spaces at either end.
- In each month that has a total, every gate has a count, and the counts add up to that total.
- Every route has a place, and every place on a route, a detour or a frontage is in `places`.
- Each kiosk is passed by a route with a share above 0, which is a usual one, or is in a detour during
  the kiosk's baseline year or its lease's months.
- Each kiosk's accounts are for consecutive months. If it has any, its lease begins no later than the
  first of them, and after its baseline year if it has one. None is after its `last_month`.
- If a month with an account completes a run, each month that the run backdates has an account.
- A lease with `year_ends` has a `first_month`. A `refunded` above 0 is on the last account of a final
  year, and is no more than that year's payments.
- Every gate has a count for each month from a lease's first through its last account, and for the
  baseline months that those are compared with.
- A month's traffic fits in 63 bits. So, in cents, do a year's sums of its months' amounts, and a
  kiosk's total credit and total due.

**What the statements say.** For every set that `Airport.settle` returns:
- A kiosk's traffic counts each route that passes it once, and is never more than the gates' total.
  A detour replaces a gate's routes in just the months from its first through its last.
- Apart from backdating, relief starts just when there have been `months_to_start` low months in a
  row, counted from the lease's first month. It stops just when `months_to_stop` in a row have had a
  baseline above 0, and traffic at or above the threshold.
- `backdate` gives relief to the earlier months of each run that starts it, and to no others. Each is
  a low month of a completed run. If a lease year ends during the run, only the months after that
  are backdated. The end of relief doesn't move.
- A statement that completes a run has a line, with relief, for every month that the run backdates.
- Backdating never raises a month's rent, or takes it below the percentage of sales. It changes no
  line but those of the months that gain relief.
- With the same `first_month`, leaving off a kiosk's earlier accounts never changes a later month's
  line. It can still change the credit, since a year that loses its first month isn't trued up.
- A month's rent is never below its own percentage of its sales, rounded to the nearest cent. That's
  the account's `percent_of_sales` if it has one, and otherwise the lease's.
- A new `minimum` or `percent_of_sales` in the lease changes no line of an account that gives both.
- The minimum falls only in a month of relief, and by the share of traffic that was lost. Relief
  never raises the rent.
- A month's credit is exactly what was paid above its rent, and never more than was paid.
- With `year_ends`, each line is in exactly one year, and a new year begins just after that month.
  Each year's status and amounts are as "Lease years" says.
- A year's rent is never below its percentage rent, and never above the sum of its months' rents. Its
  refund and its credit together are never more than was paid for it.
- Adding later accounts never changes a final year or its lines. It changes no other line either,
  except that with `backdate`, the low months at the end of a statement may gain relief, if their
  lease year hasn't ended. This is proved when the lease and the gates' counts stay the same. Adding
  the new months' counts along with their accounts is only tested.
- The totals are the sums of the years if the lease has them, and otherwise of the months.

**What the command does with them.**
- It decodes what it read, settles those records, and writes their statements in the form that was
  asked for. It stops early only if one of those steps fails. If it refuses the records, it writes
  no statement and exits with 1.
- Standard output gets only the statements, or the help when it's asked for.
- Once its options are accepted, it exits with 0 just when the statements were written. If writing
  them fails, it exits with 3.
- The JSON reads back as the statements, with every kiosk, month, year and figure in its place.
  That the tables show the right figures is only tested.

**Where the proofs stop.** They take the records as true. A gate that's left out of a month with no
total, a wrong count, a passenger who's counted at two gates, or one listed place written for another
can still give too much relief or too little. They don't show that reading or printing never panics.

**Checked at run time,** as a record is read or built: the ranges of numbers, that shares add up to
100, that a detour doesn't end before it begins, and that detours don't overlap. That last check is
proved to refuse just the detours that share a month. Decoding fails if a check does, but building
such a record in code panics, so test outside values first, as with `Routes.of`, `Money.of` and
`LeasePercent.of`. Decode with `json.decode_strict`, as the command does. Plain `json.decode` skips
a misspelled field, so a detour or `backdate` could be lost with no warning. Both refuse a third
digit after the point, but only JSON's readers do. If you read amounts from another format, or with
`Amount.read`, `9.000` is taken as 9.00, so check the text yourself.

**Only tested:**
- That the command reads the file that was named, and exits with 2 for a wrong option or a file that
  it can't read.
- Reading the JSON. That includes refusing a missing or unknown field, a third digit after the point,
  or a `backdate` that isn't `true` or `false`.
- Which problem a refusal names, such as the earliest month with a wrong total.
- That leaving off earlier accounts is refused only if it splits a refunded year, or leaves out a
  month that the rest backdate. A total that no longer fits in 63 bits would be refused too.
- The wording of refusals and the help, and the spelling of the JSON's field names and numbers.
- The speed, and use from another project, including what the sample above prints.

Tests also compare every figure with a slow model that follows each passenger, in the library's
result, the tables and the JSON.
