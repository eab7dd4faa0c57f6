# Reviews

## 2027-01-07, at 577e474: no bug found
I read the code, and ran the built server on Postgres. I tried:
- README.md's examples; odd JSON, text, days, ids and pages; strangers, advisers on administrators' routes, replaced tokens and another car's ids; and repeats under one key, also eight at once.
- 400 drawn pairs of cars with 1,457 visits, one car opened with the right miles and the other corrected down to them. Their estimates, reports and guarantees always matched, and reopening always undid closing.
- 32 callers at once, 200 races among corrections, closings, readings and a new line, and 30 kills of a second copy around a closing. Nothing was lost, doubled or half done.
- An order of 200 lines, for a car with 6,000 reports or 1,000 guarantees. No request took a second.

I didn't try an upgrade from an older build.

### For the owner to decide
Each of these follows NOTES.md or looks deliberate, but could hurt someone. I saw each one. Basic runs for 36 months or 36,000 miles from 2022-01-15, with no deductible, and a pump costs $900.

**A correction**
1. **A report that was mistyped too can lock a car out.** A pump report and its order are both entered at 358,000 miles on 2024-03-01. The order is corrected to 35,800, and neither it nor its estimate shows the report. Closing repairs the report, so it can't be removed, and the next visit, at 38,000, gets 409. It takes an administrator to reopen the order. Should a correction or a closing warn of such a report?
2. **If both were mistyped low, the correction doesn't change who pays.** Both are entered at 3,650, and the order is corrected to 36,500. Basic still pays $900, by the report.
3. **Question 15 can lose a fault.** An order is opened at 358,000, and repairs the pump. Its diagnosis of the radio names a pump report from that day at 35,900. It's corrected to 35,800 and closed, and no radio report is entered. Ada then pays $300 for the radio at 36,500. Had the order been opened at 35,800, the line couldn't have named that report, and Basic pays the $300. In the same way, a pump repair that names a later radio report ends it.

**Reopening**

4. **A dismissal changes an old bill.** Basic pays $150 for a diagnosis at 36,500, by a pump report at 35,000 that the line doesn't name. The report is later dismissed. Reopening the order and closing it unchanged bills Ada the $150, and enters a new open report of the dismissed fault.
5. **Closing again can end a fault that came back.** A pump is repaired and closed on 2024-03-01, and reported again on 2025-02-01. The order is reopened, and closed with the day 2025-02-10. The new report shows as repaired, and the 12-month guarantee now runs to 2026-02-10. Closing with the first day does the same to a report that was entered after the closing, on that day.
6. **It can lose a guarantee.** If the plan's `parts` were emptied since, reopening and closing leaves the car with none.

**Reports.** In 7 to 9, Basic pays $900 for a pump on 2026-12-01 at 90,000 miles.

7. **Any adviser can name any open report.** The pump's line names a radio report from 2022. Closing also ends the radio's report.
8. **A diagnosis is remembered forever.** The pump was diagnosed in 2022, and never repaired. It's the same if a 2024 order diagnosed the pump and then repaired a hose, naming the pump's report: closing ends that report, and enters another with its day.
9. **A report that's entered late outlives its repair.** The pump was repaired on 2024-03-01, and its report of 2024-02-20 was entered after the closing.
10. **An extended plan pays for an older fault if its report has no part** and no line names it. With a report of 2024-02-20, a plan from 2024-02-25 paid $800.
11. **Any adviser can remove the report that a deferral left,** and no list shows that it was there. Ada then pays $900 at 36,500 for a pump that she put off at 35,800.

**Other**

12. **Ada can pay two deductibles where one would do.** She pays $200 where a powertrain warranty takes the pump, and an extended plan that covers both takes the radio. She also pays one plan's $100 twice if an order closes and another opens on that day.
13. **A plan for miles 36,000 to 72,000 pays at mile 10.**
14. **`POST /accounts/:id/token` ignores `Idempotency-Key`.** A repeat returns a second token, and the first then gets 401. README.md promised that every write is done once.
15. **An order of 200 lines gets a 500 on closing if its car has 2,000 guarantees,** as README.md says. A real car is unlikely to have so many.
