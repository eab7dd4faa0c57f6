# Notes

## Rules that must always hold
1. No plan pays for a part that it doesn't cover, or for a fault first reported after its date or mileage limit.
2. I don't pay for a line that one of my plans covers, apart from its deductible. If I reported the fault in time, it doesn't matter how late the repair is.
3. I pay a plan's deductible at most once per visit, and never more than the work that it covers.
4. The payers' shares add up to the repair total, to the cent.
5. For every line, the estimate gives a true reason for each plan that was passed over.
6. A car's odometer never runs backward.
7. A closed order's bill doesn't change, unless an administrator reopens it.
8. An account has at most one token that works. One that has been replaced starts no change, even for a request that was already on its way.
9. A plan that isn't transferable never pays for a fault first reported once its holder has sold the car to someone else. Its holder is the car's owner on the day that it was bought.
10. An extended plan never pays for a fault first reported before the day that it began.
11. I pay nothing for a line that a guarantee or factory warranty with no deductible covers.
12. Once a fault is on record for a part, no line for that part is judged by a later day or mileage, until its report is repaired, dismissed or removed. A report for the part puts it on record, and so does one that the line's own order names for the part. So does a closed order's diagnosis or deferral, unless a dismissed report judges that line, for which closing enters no report.
13. Nobody pays for work that was put off.
14. No line on a later visit is judged by a report that's been repaired.
15. Once an order that repairs a part is closed, no report that it names for that part is still open. README.md gives an exception for orders that an earlier build closed.
16. An order whose miles were corrected is priced and guaranteed just as if it had been opened with the new miles.
17. A correction of an order's miles changes nothing else on record, and one that fails changes nothing at all.
18. A correction never leaves an open or named report that the car arrived with after its arrival.
19. Closing an order again repairs no report that's dated after an earlier closing of it.

## Other rules
These are the ones that neither SPEC.md nor README.md gives.

### Plans and coverages
- A plan needs a limit in months or miles. The limit itself is covered, so 36 months or 36,000 miles from 2024-01-15 covers 2027-01-15 and mile 36,000. If the last month is too short, the limit is that month's last day.
- A coverage doesn't wait for its starting mileage. `start_miles` only sets its limit, so a plan for miles 36,000 to 72,000 pays at mile 10 once its day has come.
- A coverage's `bought_on` may be before or after its `starts_on`. A guarantee that closing gives counts as bought on its order's day of arrival.
- A change to a plan's deductible or parts applies to every car that has the plan, in every open order. But a guarantee keeps the parts that it was given with.
- A guarantee that an administrator enters by hand covers the parts that it names, even if its plan doesn't list them.

### Days, owners and visits
- A reading, a report, an arrival, a sale, a closing or a `bought_on` that's given can't be dated in the future, going by the earliest time zone (UTC+14). A coverage's `starts_on` can be.
- The customer is the car's owner on the day of arrival. A car is the buyer's from the day of the sale, and so is a coverage that's bought on that day. A car has at most one sale a day.
- A new order has to arrive on a later day than the car's last one, and not before that one closed. One that arrives on the day that the last one closed is a new visit, with its own deductible, even if the car never left.
- A report and an order's arrival are odometer readings too, and those readings can't be removed by themselves. Readings of one day may differ.
- An open order's miles can be corrected up or down, any number of times, and the mistyped number isn't kept. Where several reports stand in a correction's way, its refusal gives the one with the lowest id.

### Reports
- A report can be backdated as far as the odometer allows. Each shows who entered it, and when.
- A fault that comes back after its repair is a new fault, and is for the repair's guarantee.
- A report can't be removed while a line names it.
- The earliest of several reports is found by day, then miles, then id.
- A line may name a report for another part or for none. If it's open, that report counts for the order's other lines as README.md says, for any kind of work and whichever line was entered first.
- A line can't name a report that's repaired, dismissed or from after the car arrived, and is refused for the first of those that's so. A line that named a report before it was dismissed keeps it, and can still be judged by it.
- An order's `other_faults` are the reports that a line could name and none does, apart from those for a part that's on the order, for any kind of work.
- Removing a line or an open order leaves no report behind, so mark a repair that the customer puts off as `deferred`.

### Estimates
- A deductible is taken from the plan's lines in the order that they were entered. Two coverages under one plan share it.
- An `outranked` coverage's sentence says that the payer has no deductible where that alone put it ahead of an earlier kind.

### Closing and reopening
- Closing marks the repaired reports first, including any for a repaired part from during the visit. It then takes the lines that have to leave a report, in order. Each needs an open report that has its part and is as early as its own first report. If there's none, the report that it was judged by takes its part, if that report is open and has no part. Otherwise closing enters a new one, with the line's part and description, and its first report's day and miles. That one shows as entered by whoever closed the order.
- Reopening undoes all of that and withdraws the order's guarantees, but undoes no dismissal. So a report that the closing entered stays if it has been dismissed, and closing again can enter another.
