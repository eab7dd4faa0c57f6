# Reviews

## 2027-01-07, at 577e474: no bug found
I read the code, and ran the built server on Postgres. I tried:
- README.md's examples; odd JSON, text, days, ids and pages; strangers, advisers on administrators' routes, replaced tokens and another car's ids; and repeats under one key, also eight at once.
- 400 drawn pairs of cars with 1,457 visits, one car opened with the right miles and the other corrected down to them. Their estimates, reports and guarantees always matched, and reopening always undid closing.
- 32 callers at once, 200 races among corrections, closings, readings and a new line, and 30 kills of a second copy around a closing. Nothing was lost, doubled or half done.
- An order of 200 lines, for a car with 6,000 reports or 1,000 guarantees. No request took a second.

I didn't try an upgrade from an older build.

### For the owner to decide
Each of these follows NOTES.md or looks deliberate, but could hurt someone. I saw each one. Basic runs for 36 months or 36,000 miles from 2022-01-15, with no deductible, and a pump costs $900.

**A correction**
1. **A report that was mistyped too can lock a car out.** A pump report and its order are both entered at 358,000 miles on 2024-03-01. The order is corrected to 35,800, and neither it nor its estimate shows the report. Closing repairs the report, so it can't be removed, and the next visit, at 38,000, gets 409. It takes an administrator to reopen the order. Should a correction or a closing warn of such a report?
2. **If both were mistyped low, the correction doesn't change who pays.** Both are entered at 3,650, and the order is corrected to 36,500. Basic still pays $900, by the report.
3. **Question 15 can lose a fault.** An order is opened at 358,000, and repairs the pump. Its diagnosis of the radio names a pump report from that day at 35,900. It's corrected to 35,800 and closed, and no radio report is entered. Ada then pays $300 for the radio at 36,500. Had the order been opened at 35,800, the line couldn't have named that report, and Basic pays the $300. In the same way, a pump repair that names a later radio report ends it.

**Reopening**

4. **A dismissal changes an old bill.** Basic pays $150 for a diagnosis at 36,500, by a pump report at 35,000 that the line doesn't name. The report is later dismissed. Reopening the order and closing it unchanged bills Ada the $150, and enters a new open report of the dismissed fault.
5. **Closing again can end a fault that came back.** A pump is repaired and closed on 2024-03-01, and reported again on 2025-02-01. The order is reopened, and closed with the day 2025-02-10. The new report shows as repaired, and the 12-month guarantee now runs to 2026-02-10. Closing with the first day does the same to a report that was entered after the closing, on that day.
6. **It can lose a guarantee.** If the plan's `parts` were emptied since, reopening and closing leaves the car with none.

**Reports.** In 7 to 9, Basic pays $900 for a pump on 2026-12-01 at 90,000 miles.

7. **Any adviser can name any open report.** The pump's line names a radio report from 2022. Closing also ends the radio's report.
8. **A diagnosis is remembered forever.** The pump was diagnosed in 2022, and never repaired. It's the same if a 2024 order diagnosed the pump and then repaired a hose, naming the pump's report: closing ends that report, and enters another with its day.
9. **A report that's entered late outlives its repair.** The pump was repaired on 2024-03-01, and its report of 2024-02-20 was entered after the closing.
10. **An extended plan pays for an older fault if its report has no part** and no line names it. With a report of 2024-02-20, a plan from 2024-02-25 paid $800.
11. **Any adviser can remove the report that a deferral left,** and no list shows that it was there. Ada then pays $900 at 36,500 for a pump that she put off at 35,800.

**Other**

12. **Ada can pay two deductibles where one would do.** She pays $200 where a powertrain warranty takes the pump, and an extended plan that covers both takes the radio. She also pays one plan's $100 twice if an order closes and another opens on that day.
13. **A plan for miles 36,000 to 72,000 pays at mile 10.**
14. **`POST /accounts/:id/token` ignores `Idempotency-Key`.** A repeat returns a second token, and the first then gets 401. README.md promised that every write is done once.
15. **An order of 200 lines gets a 500 on closing if its car has 2,000 guarantees,** as README.md says. A real car is unlikely to have so many.

## 2027-01-07, at 67c0d80: no bug found
I read the code, and looked where the last review didn't, with the built server on Postgres. I tried:
- Upgrades from five older builds, each by itself and all in turn, with 50 drawn cars each time and three new copies starting at once. Every record and closed bill read as before, and a token and a retry's key still worked. Every closed order could then be reopened, closed again and removed. A build from before `work` refused to start afterward.
- 120 visits while the connection to the database was cut about 700 times, 75 of them just after a commit. Each retry under its key was done once. Without a key, no write was doubled, and one that was saved in spite of a 503 said that it might have been.
- Keys that were shared by two accounts, or reused after a new token, a reopening or a removal. With its stored time moved back, a key held at 23 hours, and had ended at 25.
- 50,000 cars with a million lines, where no request took 2 s. 64 callers at once on separate cars, and 24 estimates at once of 200 lines and 100 plans. None failed, and the slowest took 6 s.
- Changes to plans, limits at a month's end and in leap years, a part named `null`, pages of several sizes with ties, another list's cursor, and a database with another time zone and date style.
- Breaking the database's own rules by plain SQL, which it refused; and `stet release`, whose program I ran.

I didn't try two different builds running at once, or a restore from a backup.

### For the owner to decide
These go on from the list above, with the same Basic and pump. I saw each one. Plus is an extended plan of 84 months or 100,000 miles, with a $100 deductible, and isn't transferable. Shop is a guarantee of 12 months or 12,000 miles.

**Accounts**

16. **Nobody can list the accounts.** An administrator makes a spare administrator's account, and keeps its token. Once her own token is replaced, the spare still works, and can get her a new one. No route shows that it exists, or turns a report's `entered_by` into a name.

**What any adviser can do**

17. **Remove a sale, and so revive a plan.** Ada sold the car to Ben, who owes $900, since Plus is `car_sold`. An adviser removes the sale, closes the order and enters the sale again. The bill names Ada, and Plus pays $800.
18. **Backdate a report by years.** On 2026-12-01 at 90,000 miles, a pump report dated 2022-02-01 at mile 1 has Basic pay $900. The report shows when it was entered, but the estimate doesn't. A reading that stands in the way of low miles can be removed too.
19. **Give a guarantee for nothing.** A $0 repair of the pump is closed, and Shop pays $900 a month later.
20. **Overwrite another car by mistake.** `PUT /vehicles/:vin` with a VIN that's in use gets 204, and replaces its description and first owner. Ada's open order is then billed to Cy.

**Reports**

21. **Closing brings back a dismissed fault,** with no reopening as in 4. A diagnosis names a pump report at 35,000 miles, which is dismissed while the order is open. Closing enters a new open report at 35,000, and Basic pays $900 on 2026-12-01 at 90,000.
22. **A declined quote outlives the repair.** An order at 35,000 miles repairs the pump for $900, and has a $1,200 quote for it marked `deferred`. Closing enters an open pump report, and Basic again pays $900 at 90,000.
23. **A buyer inherits the seller's deferral.** Ada puts off the pump in 2022. Ben buys the car and Plus in 2024, and pays all $900 for a pump in 2026, as `reported_before_plan`.

**Sales, guarantees and miles**

24. **A sale to the same owner ends a plan.** A sale from Ada to Ada is accepted, and she pays $900, as `car_sold`.
25. **A plan with no `bought_on` can pass to the buyer.** Ada's Plus starts on 2025-01-15, and she sells the car in 2024. It pays $800 for Ben.
26. **Raising Shop's deductible changes guarantees that were already given.** Ada's pump was guaranteed with none. The plan's is raised to $500, and she pays that when the pump fails.
27. **Miles that were mistyped low cost the guarantee.** An order closes at 4,000 for 40,000. At 41,000 Shop is `past_mileage_limit`, and Ada pays $900. The first order can't be reopened until the second is removed.
28. **Readings of one day can be any distance apart.** After a reading of 40,000, an order at 4,000 on that day is accepted, and Basic pays $900.

**Running it**

29. **`/healthz` answers 200 while the database can't be reached,** and other requests get 503. A load balancer would keep sending callers to a copy that has lost it.
