# Notes

## Rules that must always hold
1. A passenger counts at most once for each kiosk, however often their walk passes it.
2. Relief starts just when the lease's number of low months in a row is complete. It stops just when
   its number of months in a row have each had a baseline above 0, and traffic at or above the
   threshold. Only `backdate` gives relief to an earlier month, and only to a low month of a
   completed run.
3. A month's rent is never below its own percentage of its sales. Relief never raises it, backdated
   or not, and a month without relief keeps its full minimum.
4. A year's rent is never below its percentage rent, and never above the sum of its months' rents.
5. A vendor is credited exactly what they paid above the resettled rent, and never money that they
   didn't pay. In a final lease year that's the year's rent, and what was refunded isn't paid.
6. A missing or contradictory record is refused, and is never read as lost traffic. That includes
   counts that disagree with a total that the records give. A gate that's left out altogether can
   only be caught by a total, or by a kiosk that's then on no route.
7. A statement that completes a run has a line for every month that the run backdates.
8. With the same `first_month`, leaving off a kiosk's earlier accounts never changes a later month's
   line. It's refused only if the rest would break rule 7, keep a year's refund without that year's
   first account, or have a total that no longer fits in 63 bits of cents. Leaving off a refunded
   year's last account isn't refused, since the refund goes with it.
9. Adding later accounts never changes a final year, or any of its months' lines.

## Other rules
- The cause of a loss doesn't matter, since counts by gate can't tell a closure from a quiet month.
- A connecting passenger who's in the counts of two gates is two passengers. For rule 1, the counts
  have to put each passenger at one gate.
- A month's traffic is rounded once, to the nearest passenger, and that's the figure that is compared
  with the threshold. Money is rounded to the nearest cent. Halves go up.
- An overpayment is credited even in a month without relief. One month's credit is only set against
  another's debt within a final year.
- A refund above a year's credit is accepted, up to the year's payments, and the excess is due.
- A year is refused as too large if the sum of any of its months' amounts is, even the rents before
  the true-up or the payments before the refund.
- A kiosk with no accounts still needs a `first_month` if it has `year_ends`. Its `last_month` is
  ignored, and a detour only puts it on a route during its baseline year.
- Sales and payments can't be negative.
- An account's `minimum` or `percent_of_sales` that's `null` isn't given.
- The digits after a point are counted as they're written, so `9.000e3` is refused, and `9e3` isn't.
- Only the space character is ignored at the ends of a name. A tab or a no-break space makes it
  another name.
