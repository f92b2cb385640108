# Airport kiosk rent relief

Each month, an airport kiosk pays the greater of a guaranteed minimum and a percentage of its sales.
The minimum assumes that passengers will walk past, so many leases lower it when gates close or
flights move. That's called relief.

This library, and the command that drives it, work out that relief. You give them the passengers'
walking routes, the counts at each gate, and each kiosk's lease, sales and payments. They return a
statement for each kiosk, which shows the traffic that it lost, the months that have relief, and
what the airport and the vendor now owe each other.

## Running it
Build the command, and give it a JSON file of an airport's records:

    stet build
    tmp/main examples/pier-closure.json

It prints this statement:

    Pier A Coffee
    month    traffic  baseline    lost  low  relief   minimum  of sales      rent      paid     credit     due
    2026-01   50,000    50,000       0   no      no  9,000.00  9,600.00  9,600.00  9,600.00       0.00    0.00
    2026-02   29,000    50,000  21,000  yes      no  9,000.00  5,400.00  9,000.00  9,000.00       0.00    0.00
    2026-03        0    50,000  50,000  yes     yes      0.00    300.00    300.00  9,000.00   8,700.00    0.00
    2026-04   27,500    50,000  22,500  yes     yes  4,950.00  5,760.00  5,760.00  9,000.00   3,240.00    0.00
    2026-05   47,000    50,000   3,000   no     yes  8,460.00  7,920.00  8,460.00  8,000.00       0.00  460.00
    2026-06   51,000    50,000       0   no      no  9,000.00  8,880.00  9,000.00  9,000.00       0.00    0.00
    total                                                                                    11,940.00  460.00

The `traffic` is the passengers who walked past the kiosk, each counted once, and the `baseline` is
the number that the lease assumed. This lease calls a month `low` if its traffic is below 80% of the
baseline. Relief starts with two low months in a row, so March is the first month with it. It stops
with two in a row that have recovered, so June is the first month without it.

In a month of relief, the `minimum` is multiplied by traffic / baseline, if that's less than 1. The
`rent` is the greater of that and the percentage `of sales`. The `credit` is what the vendor paid
above the rent, and the `due` is what they still owe. So in April the minimum falls to 4,950, but the
rent stops at the 5,760 that's owed on sales. In May the vendor paid too little, and still owes 460.

With no file, the command reads standard input. With `--json`, it prints JSON. It exits with 1 if it
refuses the records, and then it names the first problem and prints no statement for any kiosk. It
exits with 2 for a wrong option or a file that it can't read, and with 3 if it can't write, even to
a pipe that was closed early.

An airport of 250 gates and 400 kiosks takes about a second for 20 years. Many detours slow it down,
by an amount that depends on their routes. With a detour for every gate in every month, that airport
took 16 seconds with one route in each, and 21 seconds with three.

## The records
[examples/pier-closure.json](examples/pier-closure.json) shows the layout. The records have `places`,
`gates` and `kiosks`, and may have `total_passengers`. A field that isn't known is refused.
[NOTES.md](NOTES.md) has the finer rules, such as how figures are rounded.

Months are written as `"2026-03"`. Money and percentages have up to two digits after the point, in
quotes or not. More are refused even if they're zeros, since `9.000` could mean nine thousand.

Percentages are in percent, so 80% is `80`. A `threshold` or a `percent_of_sales` must be 0 or from 1
to 100, since `0.8` was probably meant as 80%. A route's `share` may be below 1.

Each gate and each kiosk has a `name`. Two gates, or two kiosks, are refused as listed twice if their
names differ only in the case of A to Z, or in spaces at either end. The JSON output has a kiosk's
name as it was written. A table shows U+FFFD in place of a control character or a right-to-left mark.

### Places and gates
- `places` lists every name that a route or a frontage may use. Places are compared exactly.
- A gate's `routes` are the whole walks that its passengers take. Each lists at least one place in
  `via`, and has a `share` of the passengers, which is 100 if it's left out. The shares add up to 100.
- A gate may have `detours`. Each gives other `routes`, which apply `from` one month `through`
  another, or for good if there's no `through`. A gate's detours may not overlap.
- A gate's `passengers` has a count for every month from a lease's first through its last account,
  and for the baseline months that those are compared with. A closed gate has 0.
- `total_passengers` has the airport's published totals, in the form of a gate's `passengers`. In each
  month that it lists, every gate needs a count, and the counts must add up to exactly that total.

### Kiosks
A kiosk has a `frontage`, a `lease` and `accounts`. Its `frontage` lists the places from which a
passenger can step up to it. A route with a share above 0 has to pass at least one of them. That may
be one of a gate's usual routes. It may also be in a detour, if the detour covers a month of the
kiosk's baseline year, or a month from its lease's first through its last account.

### Leases
- `minimum` is the monthly minimum, and `percent_of_sales` is the airport's share of sales.
- `baseline` is the traffic that the lease assumed. With `{"agreed": 50000}`, it's that number in
  every month. With `{"year_starting": "2025-01"}`, it's the kiosk's own traffic in the same calendar
  month of that one year, however long ago that was.
- `relief` says when relief starts and stops. A month is low if its traffic is below `threshold`
  percent of the baseline. Relief starts with `months_to_start` low months in a row, and stops with
  `months_to_stop` in a row at or above the threshold. A month whose baseline is 0 is neither. It
  breaks both kinds of run, leaves relief on or off as it was, and keeps its full minimum.
- `relief` may also have `backdate`, which is `true` or `false`, and is `false` if it's left out.
  "Backdating" explains it.
- `first_month` is optional, and is the month that runs are counted from. Without it, the lease
  begins with its first account. It can't be after the first account, and must be after the baseline
  year. Months before the first account get no line. It's ignored if there are no accounts.
- `last_month` is optional, and is the lease's last month. An account after it is refused.
- `year_ends` is optional, and is the calendar month, from 1 to 12, that ends each lease year. It
  needs a `first_month`. Without it, each month stands alone. "Lease years" explains it.

### Accounts
A kiosk has one account for each month that's to be settled, and the months must be consecutive.
- Each account has its `month`, its `sales`, and the rent that was `paid`, less any credit that has
  already been given for that month.
- It may have its own `minimum` or `percent_of_sales`, which replaces the lease's for that month
  alone. One of 0 counts as given.
- The last account of a final lease year may have `refunded`, as "Lease years" explains.

## Lease years
Some leases guarantee their minimum by the year, so that a strong month makes up for a weak one. For
those, give `year_ends`. The first year begins with `first_month`, and the last ends with any
`last_month`, so either may be short. The statement then has a row for each year that has an account.
`tmp/main examples/year-end.json` prints this:

    Pier A
    month    traffic  baseline    lost  low  relief     minimum   of sales        rent        paid     credit   due
    2026-01   80,000    80,000       0   no      no   10,000.00   8,640.00   10,000.00   10,000.00       0.00  0.00
    2026-02   78,000    78,000       0   no      no   10,000.00   8,424.00   10,000.00   10,000.00       0.00  0.00
    2026-03   28,500    95,000  66,500  yes      no   10,000.00   3,078.00   10,000.00   10,000.00       0.00  0.00
    2026-04   30,000   100,000  70,000  yes      no   10,000.00   3,240.00   10,000.00   10,000.00       0.00  0.00
    2026-05   31,500   105,000  73,500  yes     yes    3,000.00   3,402.00    3,402.00   10,000.00   6,598.00  0.00
    2026-06   35,400   118,000  82,600  yes     yes    3,000.00   3,823.20    3,823.20   10,000.00   6,176.80  0.00
    2026-07  125,000   125,000       0   no     yes   10,000.00  13,500.00   13,500.00   13,500.00       0.00  0.00
    2026-08  122,000   122,000       0   no      no   10,000.00  13,176.00   13,176.00   13,176.00       0.00  0.00
    2026-09   98,000    98,000       0   no      no   10,000.00  10,584.00   10,584.00   10,584.00       0.00  0.00
    2026-10  100,000   100,000       0   no      no   10,000.00  10,800.00   10,800.00   10,800.00       0.00  0.00
    2026-11   92,000    92,000       0   no      no   10,000.00   9,936.00   10,000.00   10,000.00       0.00  0.00
    2026-12   97,000    97,000       0   no      no   10,000.00  10,476.00   10,476.00   10,476.00       0.00  0.00
    final                                            106,000.00  99,079.20  106,000.00  128,536.00  22,536.00  0.00
    total                                                                                           22,536.00  0.00

**A year's credit replaces its months' credits,** and its due replaces their debts, so don't pay
both. Here May and June come to 12,774.80, and that's part of the year's 22,536.00. The totals are
the sums of the years.

A year is `final` if every one of its months has an account. It's `open` if its first month has one
but its last doesn't yet, and `partial` if its first month has none. An open or a partial year's
amounts are the plain sums of its months'.

Only a final year is trued up. Its rent is the greater of the sum of its months' minimums, after
relief, and the sum of their percentage rents. Its `paid` is their payments less any refund. Its
credit is what was paid above the rent, and its due is what was paid short. Nothing carries from one
year to another.

With `--json`, `years` follows `months`. Each year there also has its `true_up`, which is how much
less its rent is than its months' rents, and its `relief`, which is how much higher its rent would be
with the full minimum.

Once a year's credit has been paid, record it as `refunded` on the year's last account, so that it
isn't credited again. A refund can't be more than the year's payments, or above 0 on any other
account. The months' rows stay as they were, and the table shows the refund under `paid`. With
`"refunded": 22536`, this year ends with these rows:

    refund                                                                              -22,536.00
    final                                            106,000.00  99,079.20  106,000.00  106,000.00      0.00  0.00
    total                                                                                               0.00  0.00

You can leave off all of a refunded year's accounts together. Leaving off only its first ones is
refused. **Leaving off its last account isn't refused, and takes the refund with it.** Without
December, this example credits 12,774.80 again.

## Backdating
Many leases make the vendor wait for a run of low months, and then grant relief from the first of
them. For those, add `backdate`:

    "relief": {"threshold": 75, "months_to_start": 3, "months_to_stop": 2, "backdate": true}

`tmp/main examples/backdated.json` prints this:

    Pier A
    month    traffic  baseline    lost  low  relief    minimum   of sales       rent       paid     credit   due
    2026-01   80,000    80,000       0   no      no  10,000.00   8,640.00  10,000.00  10,000.00       0.00  0.00
    2026-02   78,000    78,000       0   no      no  10,000.00   8,424.00  10,000.00  10,000.00       0.00  0.00
    2026-03   28,500    95,000  66,500  yes     yes   3,000.00   3,078.00   3,078.00  10,000.00   6,922.00  0.00
    2026-04   30,000   100,000  70,000  yes     yes   3,000.00   3,240.00   3,240.00  10,000.00   6,760.00  0.00
    2026-05   31,500   105,000  73,500  yes     yes   3,000.00   3,402.00   3,402.00  10,000.00   6,598.00  0.00
    2026-06   35,400   118,000  82,600  yes     yes   3,000.00   3,823.20   3,823.20  10,000.00   6,176.80  0.00
    2026-07  125,000   125,000       0   no     yes  10,000.00  13,500.00  13,500.00  13,500.00       0.00  0.00
    2026-08  122,000   122,000       0   no      no  10,000.00  13,176.00  13,176.00  13,176.00       0.00  0.00
    2026-09   98,000    98,000       0   no      no  10,000.00  10,584.00  10,584.00  10,584.00       0.00  0.00
    2026-10  100,000   100,000       0   no      no  10,000.00  10,800.00  10,800.00  10,800.00       0.00  0.00
    2026-11   92,000    92,000       0   no      no  10,000.00   9,936.00  10,000.00  10,000.00       0.00  0.00
    2026-12   97,000    97,000       0   no      no  10,000.00  10,476.00  10,476.00  10,476.00       0.00  0.00
    total                                                                                        26,456.80  0.00

May completes the run, so March and April get relief too, each priced from its own figures. Without
`backdate` the credit is 12,774.80. Relief stops in August either way.

Each closure is backdated. A run that's broken gives nothing, and nor does one that's still too short
at the kiosk's last account, whatever later counts the gates have. So a statement through April shows
no relief, and March and April change once May has an account.

**The months that a run backdates need accounts** in the statement that completes it, or their credit
would be lost. Here, accounts that include May but begin in April or May are refused, and the message
names March. They may begin after the run is complete, or at the start of a lease year.

**Relief isn't backdated across the end of a lease year,** because later accounts never change a final
year. If this lease's years ended in March, then April would be backdated and March wouldn't, though
it would still count toward the run. That's so even if the earlier year is partial.

## Mistakes that aren't caught
Each of these can give a wrong credit, with no warning.

**Every statement is worked out afresh, so an edit can rewrite the past.**
- Editing a gate's usual `routes` changes the traffic of past months. When a walk changes for good,
  add a detour with no `through`.
- Editing a lease's terms reprices its accounts, even in a year that's been refunded. Put a new
  minimum or rate on every account that it covers, and not in the lease or on its first month alone.
- Moving `first_month` forward when you leave off old accounts begins a new first year. The rest of
  an old year can then be trued up as if it were the whole.
- A credit that's both taken off a month's `paid` and included in `refunded` counts twice, and shows
  as due. Record it in only one of them.

**A gap in the records can change the relief.**
- A gate that's left out can look like lost traffic, in any month with no `total_passengers`.
- With no `first_month`, accounts that begin during a closure get their relief late.
- A year that lacks an account isn't trued up, and the only sign is `partial` or `open` in its row.
  So give a `last_month` for a lease that has ended midyear.

**The records are believed.**
- A wrong count, a passenger who's counted at two gates, or one listed place written for another is
  taken as true. The totals can't catch a wrong place.
- Names that differ in other ways, such as "Café" and "CAFÉ", are different names. A gate that's
  listed under both is counted twice, and a kiosk is credited twice.
- The `threshold` is the traffic that remains, so a lease that says "a fall of 20%" needs 80. An
  `agreed` baseline is a month's traffic, and not a year's.
- A closure in the baseline year can leave a month with a baseline of 0. That month breaks a run, so
  it can cancel a later closure's relief.

## The library
Build an `Airport` from the same fields, or decode one, and call `settle`. It uses no files or
clock, and fails with a `Problem` if the records don't fit together.
[kiosk_relief.stet](kiosk_relief.stet) lists the types. In your own project, run
`stet add THIS_FOLDER airport/kiosk_relief`, and then write:

```stet
import io
import json
import airport/kiosk_relief { Airport }

fn main() {
  records = json.decode_strict<Airport>(io.read_stdin())
  for statement in records.settle() {
    // A year's credit and due replace its months', so never bill both.
    if statement.years is some(years) {
      for year in years {
        period = "{year.from} to {year.through}"
        Console.print("{statement.kiosk} {period}: credit {year.credit}, due {year.due}")
      }
    } else {
      for line in statement.lines {
        month = line.settlement
        Console.print("{statement.kiosk} {line.month}: credit {month.credit}, due {month.due}")
      }
    }
  }
}
```

That prints what to bill. A statement's `years` is none if its lease has no `year_ends`. Otherwise it
lists the years, and those are what to bill from, and not the lines.

Decode with `json.decode_strict`, as the command does. Plain `json.decode` skips a misspelled field,
so a detour or `backdate` could be lost with no warning. Both refuse a third digit after the point,
but only JSON's readers do. If you read amounts from another format, or with `Amount.read`, `9.000`
is taken as 9.00, so check the text yourself.

Decoding fails if a value is out of range, but building such a record in code panics. So test outside
values first, as with `Routes.of`, `Money.of` and `LeasePercent.of`.

## What's proved and what's tested
A rule that's proved holds for every possible input, and `stet prove` checks the proofs. One that's
only tested has been tried on examples or on generated airports, by `stet test --scripts`.

**It's proved which records are accepted.** `Airport.settle` never overflows or panics, and it
returns statements if and only if all of these hold:
- No gate or kiosk is listed twice, even in another case of A to Z or with spaces at either end.
- In each month that has a total, every gate has a count, and the counts add up to that total.
- Every route has a place, and every place on a route, a detour or a frontage is in `places`.
- Each kiosk is passed by a route with a share above 0, which is a usual one, or is in a detour during
  the kiosk's baseline year or its lease's months.
- Each kiosk's accounts are for consecutive months. If it has any, its lease begins no later than the
  first of them, and after its baseline year if it has one. None is after its `last_month`.
- If a month with an account completes a run, each month that the run backdates has an account.
- A lease with `year_ends` has a `first_month`. A `refunded` above 0 is on the last account of a final
  year, and is no more than that year's payments.
- Every gate has a count for each month from a lease's first through its last account, and for the
  baseline months that those are compared with.
- A month's traffic fits in 63 bits. So, in cents, do a year's sums of its months' amounts, and a
  kiosk's total credit and total due.

**It's proved what the statements say.** These hold whenever `Airport.settle` returns them:
- A kiosk's traffic counts each route that passes it once, and is never more than the gates' total.
  A detour replaces a gate's routes in just the months from its first through its last.
- Apart from backdating, relief starts just when there have been `months_to_start` low months in a
  row, counted from the lease's first month. It stops just when `months_to_stop` in a row have had a
  baseline above 0, and traffic at or above the threshold.
- `backdate` gives relief to the earlier months of each run that starts it, and to no others. Each is
  a low month of a completed run. If a lease year ends during the run, only the months after that
  are backdated. The end of relief doesn't move.
- A statement that completes a run has a line, with relief, for every month that the run backdates.
- Backdating never raises a month's rent, or takes it below the percentage of sales. It changes no
  line but those of the months that gain relief.
- With the same `first_month`, leaving off a kiosk's earlier accounts never changes a later month's
  line. It can still change the credit, since a year that loses its first month isn't trued up.
- A month's rent is never below its own percentage of its sales, rounded to the nearest cent. That's
  the account's `percent_of_sales` if it has one, and otherwise the lease's.
- A new `minimum` or `percent_of_sales` in the lease changes no line of an account that gives both.
- The minimum falls only in a month of relief, and by the share of traffic that was lost. Relief
  never raises the rent.
- A month's credit is exactly what was paid above its rent, and never more than was paid.
- With `year_ends`, each line is in exactly one year, and a new year begins just after that month.
  Each year's status and amounts are as "Lease years" says.
- A year's rent is never below its percentage rent, and never above the sum of its months' rents. Its
  refund and its credit together are never more than was paid for it.
- Adding later accounts never changes a final year or its lines. It changes no other line either,
  except that with `backdate`, the low months at the end of a statement may gain relief, if their
  lease year hasn't ended. This is proved when the lease and the gates' counts stay the same. Adding
  the new months' counts along with their accounts is only tested.
- The totals are the sums of the years if the lease has them, and otherwise of the months.

**It's proved what the command does with them.**
- It decodes what it read, settles those records, and writes their statements in the form that was
  asked for. It stops early only if one of those steps fails. If it refuses the records, it writes
  no statement and exits with 1.
- Standard output gets only the statements, or the help when it's asked for.
- Once its options are accepted, it exits with 0 just when the statements were written. If writing
  them fails, it exits with 3.
- The JSON reads back as the statements, with every kiosk, month, year and figure in its place.
  That the tables show the right figures is only tested.

**The proofs take the records as true,** so they don't guard against the mistakes under "Mistakes
that aren't caught". They also don't show that reading or printing never panics.

**Some rules are checked at run time,** as a record is read or built. Numbers have to be in range,
shares have to add up to 100, a detour can't end before it begins, and detours can't overlap. That
last check is proved to refuse just the detours that share a month.

**These are only tested:**
- The command reads the file that was named, and exits with 2 for a wrong option or a file that it
  can't read.
- The JSON records are read correctly. That includes refusing a missing or unknown field, a third
  digit after the point, or a `backdate` that isn't `true` or `false`.
- A refusal names the right problem, such as the earliest month with a wrong total.
- Leaving off earlier accounts is refused only if the rest begin partway through a refunded year, or
  leave out a month that they backdate. A total that no longer fits in 63 bits would be refused too.
- Refusals and the help are worded as intended, and the JSON's names and numbers are spelled so.
- A large airport is settled correctly, and long routes don't multiply the time that its months take.
- Another project can use the library, and the sample above prints what to bill.

Tests also compare every figure with a slow model that follows each passenger, in the library's
result, the tables and the JSON.

## Finding your way in the code
Start at `Airport.settle` in [src/airport.stet](src/airport.stet). Its comment lists each refusal in
the order that they're checked. In src/, `traffic` counts passengers, `relief` finds the months of
relief, and `rent` prices one month. `kiosk` joins those for one lease, with a file in src/kiosk/ for
each job. `lease_year` trues up the years, `report` lays out the statements, and `main` is the command.

A module's tests are beside it. The command's are in main.tests, statements.tests and refusals.tests,
and start from the records in samples.tests. properties.tests compares the library with the slow model
in model.tests, on airports from generator.tests. The scripts in test/ run the built program.
