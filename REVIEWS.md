# Reviews

## 2027-01-09, at b3a48ac
**No bug found.**

### What was tried
- 3,000 random airports, with 15,000 kiosks, against a new model in exact fractions. They mixed
  backdating, lease years, refunds, detours, baselines of 0, ties at the threshold, accounts that begin
  late, and the years 1 and 9999. Every figure agreed, in the tables and the JSON. So did the 23 given
  cases.
- About 120 odd inputs and options: repeated fields and months, nulls, exponents, fractions of a cent,
  the largest numbers, control characters in names, other encodings, the same document twice, and the
  program's own output. Also a file cut short at 213 places, a link and a slow pipe. Each was read
  rightly or refused, and none panicked.
- The library from another project, with records that were decoded, encoded again and edited.
- Size. 250 gates, 400 kiosks and 20 years take 0.8 s. A detour for every gate in every month makes
  that 11 s, or 20 s with three routes in each. 6,000 kiosks take 9 s and 1.3 GB with `--json`.

### For the owner to decide
Each of these gives a credit that could hurt someone, with no warning. README.md or NOTES.md allows
all but the last two, which come from how the program is used. The first matters most.

In examples/backdated.json, whose credit is 26,456.80:
1. **Backdating stops at a year end.** With `"year_ends": 4`, March and April get no relief, though May
   completes their run. The credit is 12,774.80, just as without `backdate`. Backdating them would make
   it 26,774.80. The ticket gives relief to all of a run's earlier months, and an earlier one says that
   a final year never changes. This is the open question in NOTES.md. Should the vendor lose those
   14,000.00, and if so, should the statement say so?
2. **Backdated months with no account are never credited.** Accounts through April give 0.00, and then
   accounts from May give 12,774.80. So someone who settles only the new months each time misses
   13,682.00. The ticket asks for no line there. Should the statement say that earlier months are owed?
3. **A baseline of 0 in one month can cancel a closure's relief.** With gate A's count for 2025-05 at 0,
   as after a closure in that year, the credit is 0.00.

In examples/year-end.json, whose credit is 22,536.00:

4. **A year that lacks an account isn't trued up.** Without January, the credit is 12,774.80. It's the
   same for a lease that ended in November and has no `last_month`, which is owed 22,060.00. The only
   sign is `partial` or `open` in the year's row.

In examples/pier-closure.json, whose credit is 11,940.00:

5. **A gate that's left out, or a wrong place.** With no `total_passengers`, leaving out A1 gives
   15,740.00. So does writing "pier B" for "pier A" in its route, which no total would catch.
6. **No `first_month`.** Accounts from March give 3,240.00.
7. **A repeat in another spelling.** Kiosks named "Café" and "CAFÉ" are each credited 11,940.00, and so
   is a copy whose name ends in a no-break space. Listing A1 again in that way gives 2,250.00.
8. **A rise that's written once.** A `minimum` of 10,000 on April alone leaves 460.00 due. On April, May
   and June, it's 2,400.00.
9. **A percentage written as a fraction.** A `threshold` of 0.8 gives 0.00, and a `percent_of_sales` of
   0.12 gives 13,647.00. Should one below 1 be refused?
10. **A library caller who uses `json.decode`,** and not `json.decode_strict` as the sample does, has
    unknown fields skipped. With `detour` for `detours`, the credit is 8,640.00. The command refuses it.

## 2027-01-09, at 568ad9c
**No bug found.** This review looked where the one above didn't.

### What was tried
- Billing over time. 400 kiosks were settled every month for three years, with each credit or debt
  paid and then recorded in `paid` or `refunded`. The money that moved was just what one statement at
  the end gives, and nothing was left owing.
- 300 random airports with their lists reordered, a gate split in two, walks that double back, and one
  kiosk settled alone. No figure changed.
- About 90 odd inputs and options, such as two baselines at once, repeats hidden by escapes, numbers in
  quotes or that wrap around 64 bits, deep nesting, and a document inside a name. None panicked.
- A file that's replaced or rewritten while it's read, sockets, pipes that don't block, closed streams,
  a limit on the output's size, and signals. It never exited with 0 after a wrong or partial statement.
- The library from another project and in its tests. Seven edits that break a record each panicked, as
  README.md says. A release build prints the same as a plain one.
- Size. A lease of 120,000 months takes 0.2 s, 50,000 kiosks 0.8 s, and 20,000 gates 11 s. With a detour
  for every gate in every month, README.md's 12 s becomes 38 s if each has five routes of 30 places.
  That's a file of 200 MB, and settling just its last month still takes 26 s.

### For the owner to decide
These also give no warning, and follow on from the ten above. The first two matter most.

In examples/year-end.json with `"refunded": 22536` on December, so that nothing is owed:

11. **New terms reprice a year that's been settled.** Raising the lease's `minimum` to 10,500 for the
    next year makes 5,300.00 due for this one. Raising `percent_of_sales` to 14 makes 9,592.40 due.
    README.md's promise about final years is only for a lease that stays the same. A month can have
    its own minimum but not its own percentage, so a rate that changes midyear can't be written at all.
    Should an account be able to give one?
12. **A year that's been refunded still shows credits.** The sample in README.md prints 6598.00 for May
    and 6176.80 for June, so a caller who copies it pays 12,774.80 again.
    Only the text below it says to bill from the years. The table shows those two credits as well, above
    a total of 0.00, and never shows the refund. Should the sample use the years, and the table say
    what was refunded?
13. **Accounts that are cut.** Without December, the refund goes too, and 12,774.80 is credited again.
    So NOTES.md's rule 8 only refuses leaving off the start of a refunded year. Leaving off January to
    June is refused, but if `first_month` is then moved to July, the half year is `final`, with
    22,472.00 due.
14. **A credit that's recorded twice.** If May's and June's credits were also taken off their `paid`,
    12,774.80 is due. README.md says not to do both.

In examples/backdated.json, whose credit is 26,456.80:

15. **Changing a gate's usual routes rewrites the past.** If gate B's passengers walk past pier A from
    2027, a detour from then leaves the credit alone. Editing B's `routes` makes it 0.00.

In examples/pier-closure.json, whose credit is 11,940.00:

16. **A point between thousands.** April's `sales` as `"48.000"` is read as 48.00, and gives 12,750.00.
    README.md says that money has up to two decimal places, but further zeros are accepted, in quotes
    or not. Should they be refused?
17. **A term in another sense.** A `threshold` of 20, for a lease that says "a fall of 20%", gives 0.00.
    An `agreed` baseline of 600,000, which is a year's traffic, gives 15,740.00.
18. **A name isn't always printed as written,** though README.md says so. The table shows U+FFFD for a
    control character, and also for the right-to-left mark (U+200F) that a Hebrew or Arabic name may
    hold. That looks deliberate, and changes no figure. The JSON keeps the name.
