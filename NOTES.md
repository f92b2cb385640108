# Notes

## Open questions
None.

## Rules that must always hold
1. A passenger counts at most once for each kiosk, however often their walk passes it.
2. Relief starts only after the lease's number of low months in a row, and stops only after its
   number of consecutive months that each have a baseline above 0 and traffic at or above the
   threshold. Once such a run is complete, it does start or stop.
3. Relief never takes the rent below the percentage owed on actual sales.
4. Relief never raises the rent, and a month without relief keeps its full minimum.
5. A vendor is credited exactly what they paid above the resettled rent, and never money that they
   didn't pay.
6. A missing or contradictory record is refused. It's never read as lost traffic. A gate that's left
   out altogether can only be caught by a total, or by a kiosk that's then on no route.
7. No statement comes from gates whose counts disagree with a total that the records give.
8. With the same `first_month`, leaving off a kiosk's earlier accounts never changes a later month's
   line.

## Other rules
- Relief isn't backdated. If a lease needs three low months, the third is the first with relief. The
  month that completes the recovery is the first without it.
- Traffic that's exactly at the threshold isn't low. It breaks a run of low months, and counts toward
  recovery.
- Lost traffic is measured against a baseline that the lease fixes, and that doesn't roll forward.
- The minimum falls by the share of the baseline that was lost, in every month of relief, including
  those in which traffic is recovering.
- The cause of a loss doesn't matter, since counts by gate can't tell a closure from a quiet month.
- The minimum is monthly. Each month is settled alone, with no yearly true-up.
- A connecting passenger who's in the counts of two gates is two passengers. For rule 1 above, the
  counts have to put each passenger at one gate.
- A month's traffic is rounded once, to the nearest passenger, and that's the figure that is compared
  with the threshold. Money is rounded to the nearest cent. Halves go up.
- An overpayment is credited even in a month without relief. One month's credit isn't set against
  another's debt.
- Sales and payments can't be negative.
- A month's own `minimum` is for that month alone, so after a rise each later month needs one too.
- A JSON field that isn't known is refused.
- A kiosk with no accounts has no months in its lease, so a detour only puts it on a route during its
  baseline year.
- Only the space character is ignored at the ends of a name. A tab or a no-break space makes it
  another name.
- If any record is refused, no kiosk gets a statement.
