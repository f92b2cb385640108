# Notes

## Rules that must always hold
1. A passenger counts at most once for each kiosk, however often their walk passes it.
2. Relief starts only after the lease's number of low months in a row, and stops only after its
   number of consecutive months that each have a baseline above 0 and traffic at or above the
   threshold. Once such a run is complete, it does start or stop. Only `backdate` gives relief to a
   month before it starts (rule 11).
3. A month's rent is never below its own percentage of its sales, with or without relief.
4. Relief never raises the rent, and a month without relief keeps its full minimum.
5. A vendor is credited exactly what they paid above the resettled rent, and never money that they
   didn't pay. In a final lease year that's the year's rent, and what was refunded isn't paid.
6. A missing or contradictory record is refused. It's never read as lost traffic. A gate that's left
   out altogether can only be caught by a total, or by a kiosk that's then on no route.
7. No statement comes from gates whose counts disagree with a total that the records give.
8. With the same `first_month`, leaving off a kiosk's earlier accounts never changes a later month's
   line. It's refused only if it splits a refunded year, or would break rule 13.
9. Adding later accounts never changes a final year, or any of its months' lines.
10. A year's rent is never below its percentage rent, and never above the sum of its months' rents.
11. A month is only backdated if it's a low month of a completed run.
12. Backdating never raises a month's rent, and never takes it below the percentage owed on sales.
13. A statement that completes a run has a line for every month that the run backdates.

## Other rules
- If a lease needs three low months, the third is the first with relief. With `backdate`, the first
  two get it too, once the third has an account. Either way, the month that completes the recovery is
  the first without it.
- Backdating stops at the start of the lease year in which the run is completed (rule 9). That's so
  even if the year before is partial, since its lines must be the same as if it were final (rule 8).
- With `backdate`, a later account can give relief to months that an earlier statement showed without
  it, unless their lease year has ended.
- A `backdate` of `null` is refused, like any other value but `true` or `false`.
- Traffic that's exactly at the threshold isn't low. It breaks a run of low months, and counts toward
  recovery.
- Lost traffic is measured against a baseline that the lease fixes, and that doesn't roll forward.
- The minimum falls by the share of the baseline that was lost, in every month of relief, including
  those in which traffic is recovering.
- The cause of a loss doesn't matter, since counts by gate can't tell a closure from a quiet month.
- A month's line is always settled alone. With `year_ends`, a final year is then trued up, and the
  totals are the sums of the years. Nothing carries from one year to another.
- `year_ends` needs `first_month` even if the kiosk has no accounts. `last_month` is only compared
  with the accounts, so it's ignored if there are none, as `first_month` is.
- A lease with no `year_ends` has no final year, so any `refunded` above 0 is refused. A `refunded` of
  0 is accepted on any account.
- A refund above a year's credit is accepted, up to the year's payments, and the excess is due.
- A year is refused as too large if the sum of any of its months' amounts is, even the rents before
  the true-up or the payments before the refund.
- A total that doesn't fit in 63 bits of cents is refused, even if that's only because leaving off
  accounts made a year partial. That's the one exception to rule 8.
- A connecting passenger who's in the counts of two gates is two passengers. For rule 1 above, the
  counts have to put each passenger at one gate.
- A month's traffic is rounded once, to the nearest passenger, and that's the figure that is compared
  with the threshold. Money is rounded to the nearest cent. Halves go up.
- An overpayment is credited even in a month without relief. One month's credit is only set against
  another's debt within a final year.
- Sales and payments can't be negative.
- A month's own `minimum` or `percent_of_sales` is for that month alone, so after a rise each later
  month needs one too. One that's `null` isn't given.
- The digits after a point are counted as they're written, so `9.000e3` is refused, and `9e3` isn't.
- A JSON field that isn't known is refused.
- A kiosk with no accounts has no months in its lease, so a detour only puts it on a route during its
  baseline year.
- Only the space character is ignored at the ends of a name. A tab or a no-break space makes it
  another name.
- If any record is refused, no kiosk gets a statement.
