# Reviews

## 2027-01-09, at b3a48ac
**No bug found.**

### What was tried
- 3,000 random airports, with 15,000 kiosks, against a new model in exact fractions. They mixed
  backdating, lease years, refunds, detours, baselines of 0, ties at the threshold, accounts that begin
  late, and the years 1 and 9999. Every figure agreed, in the tables and the JSON. So did the 23 given
  cases.
- About 120 odd inputs and options: repeated fields and months, nulls, exponents, fractions of a cent,
  the largest numbers, control characters in names, other encodings, the same document twice, and the
  program's own output. Also a file cut short at 213 places, a link and a slow pipe. Each was read
  rightly or refused, and none panicked.
- The library from another project, with records that were decoded, encoded again and edited.
- Size. 250 gates, 400 kiosks and 20 years take 0.8 s. A detour for every gate in every month makes
  that 11 s, or 20 s with three routes in each. 6,000 kiosks take 9 s and 1.3 GB with `--json`.

### For the owner to decide
Each of these gives a credit that could hurt someone, with no warning. README.md or NOTES.md allows
all but the last two, which come from how the program is used. The first matters most.

In examples/backdated.json, whose credit is 26,456.80:
1. **Backdating stops at a year end.** With `"year_ends": 4`, March and April get no relief, though May
   completes their run. The credit is 12,774.80, just as without `backdate`. Backdating them would make
   it 26,774.80. The ticket gives relief to all of a run's earlier months, and an earlier one says that
   a final year never changes. This is the open question in NOTES.md. Should the vendor lose those
   14,000.00, and if so, should the statement say so?
2. **Backdated months with no account are never credited.** Accounts through April give 0.00, and then
   accounts from May give 12,774.80. So someone who settles only the new months each time misses
   13,682.00. The ticket asks for no line there. Should the statement say that earlier months are owed?
3. **A baseline of 0 in one month can cancel a closure's relief.** With gate A's count for 2025-05 at 0,
   as after a closure in that year, the credit is 0.00.

In examples/year-end.json, whose credit is 22,536.00:

4. **A year that lacks an account isn't trued up.** Without January, the credit is 12,774.80. It's the
   same for a lease that ended in November and has no `last_month`, which is owed 22,060.00. The only
   sign is `partial` or `open` in the year's row.

In examples/pier-closure.json, whose credit is 11,940.00:

5. **A gate that's left out, or a wrong place.** With no `total_passengers`, leaving out A1 gives
   15,740.00. So does writing "pier B" for "pier A" in its route, which no total would catch.
6. **No `first_month`.** Accounts from March give 3,240.00.
7. **A repeat in another spelling.** Kiosks named "Café" and "CAFÉ" are each credited 11,940.00, and so
   is a copy whose name ends in a no-break space. Listing A1 again in that way gives 2,250.00.
8. **A rise that's written once.** A `minimum` of 10,000 on April alone leaves 460.00 due. On April, May
   and June, it's 2,400.00.
9. **A percentage written as a fraction.** A `threshold` of 0.8 gives 0.00, and a `percent_of_sales` of
   0.12 gives 13,647.00. Should one below 1 be refused?
10. **A library caller who uses `json.decode`,** and not `json.decode_strict` as the sample does, has
    unknown fields skipped. With `detour` for `detours`, the credit is 8,640.00. The command refuses it.
