# Notes

## Rules that must always hold
1. No plan pays for a part that it doesn't cover, or for a fault first reported after its date or mileage limit.
2. I don't pay for a line that one of my plans covers, apart from its deductible. If I reported the fault in time, it doesn't matter how late the repair is.
3. I pay a plan's deductible at most once per visit, and never more than the work that it covers.
4. The payers' shares add up to the repair total, to the cent.
5. For every line, the estimate gives a true reason for each plan that was passed over.
6. A car's odometer never runs backward.
7. A closed order's bill doesn't change, unless an administrator reopens it.
8. An account has at most one token that works. One that has been replaced starts no change, even for a request that was already on its way.
9. A plan that isn't transferable never pays for a fault first reported once its holder has sold the car to someone else. Its holder is the car's owner on the day that it was bought.
10. An extended plan never pays for a fault first reported before the day that it began.
11. I pay nothing for a line that a guarantee or factory warranty with no deductible covers.
12. Once a fault is on record for a part, no line for that part is judged by a later day or mileage, until its report is repaired, dismissed or removed. A report for the part puts it on record, and so does one that the line's own order names for the part. So does a closed order's diagnosis or deferral, unless a dismissed report judges that line, for which closing enters no report.
13. Nobody pays for work that was put off.
14. No line on a later visit is judged by a report that's been repaired.
15. Once an order that repairs a part is closed, no report that it names for that part is still open. An order that an earlier build closed can have left one open, until it's reopened and closed again.
16. An order whose miles were corrected is priced and guaranteed just as if it had been opened with the new miles.
17. A correction of an order's miles changes nothing else on record, and one that fails changes nothing at all.
18. A correction never leaves an open or named report that the car arrived with after its arrival.
19. Closing an order again repairs no report that's dated after an earlier closing of it.

## Other rules
- The four kinds of coverage are a repair guarantee, a basic factory warranty, a powertrain warranty and an extended plan.
- Of the coverages that apply to a line, those of rule 11 come first. Each of the two groups goes by kind, in the order above, then by the lower deductible, then by the coverage that was recorded first. So an extended plan is last, even a free one. Each line is decided by itself.
- An `outranked` coverage's sentence says that the payer has no deductible where that alone put it ahead of an earlier kind.
- The limit itself is covered. 36 months or 36,000 miles from 2024-01-15 covers 2027-01-15 and mile 36,000.
- A coverage doesn't wait for its starting mileage. `start_miles` only sets its limit, so a plan for miles 36,000 to 72,000 pays at mile 10 once its day has come.
- A coverage's `bought_on` may be before or after its `starts_on`. Left out, it's `starts_on`, even a future one. A guarantee that closing gives counts as bought on its order's day of arrival. Coverages that were stored without a day get theirs by those two rules.
- A coverage of any kind begins on the later of `starts_on` and `bought_on`, and is `not_started` for a car that arrived before that day.
- Guarantees and factory warranties cover a fault that's older than they are.
- A coverage that isn't transferable is ended by the first sale after its `bought_on`. As with the other limits, a fault that was reported before then is still honored, even for the new owner. A sale doesn't count if its buyer has exactly the name of the car's owner on the day before, as the records now stand.
- A visit is one repair order. So that it can't be split and its deductible charged twice, a car has one open order at a time, and one order for each day of arrival. An order that arrives on the day that the last one closed is still a new visit, with its own deductible, even if the car never left.
- A report is open until it's repaired or dismissed, and never lapses. A fault that comes back is a new fault, and is for the repair's guarantee.
- A line is judged by the earliest of the report that it names and the open reports for its part, by day, then miles, then id. Reports from after the car arrived don't count, even one that the line named before an earlier build corrected the order's miles. With none, it's judged by the arrival. An open order follows the reports as they change, and a closed one doesn't.
- An open report that a line names also counts, on that order, as an open report for that line's part. That's so for any kind of work, whichever line was entered first, and whether the report has another part or none.
- A line may name a report for another part or for none. It can't name one that's repaired, dismissed or from after the car arrived, and is refused for the first of those that's so. A line that named a report before it was dismissed keeps it, and can still be judged by it. A dismissed report counts for no other line.
- An order's `other_faults` are the reports that a line could name and none does, apart from those for a part that's on the order, for any kind of work.
- A diagnosis is paid for just as a repair is, but repairs nothing. A deferred line counts in no total, share or deductible, but is one of the order's 200 lines.
- On closing, each repair line first repairs every open report that it, or another of the order's lines for its part, names. It also repairs every open report for its part that's dated no later than the closing, even one from during the visit, as far as rule 19 allows. An order that an earlier build left closed counts its stored day, but that build kept nothing of a closing that it undid.
- Then, in order and going by each report's own part, each deferred line must leave an open report for its part that's as early as its own first report. So must each diagnosis, unless the order repaired its part or the report that it names. If there's none, the report that it was judged by takes its part, if that report is open and has no part. Otherwise closing enters a new one, with the line's part and description, and its first report's day and miles. That one shows as entered by whoever closed the order.
- Reopening undoes both of those steps, but no dismissal. So a report that the closing entered stays if it has been dismissed, and closing again can enter another.
- Removing a line or an open order leaves no report behind, so mark a repair that the customer puts off as `deferred`.
- Reports that were stored before they had parts have none, and keep their state. Lines from then are repairs, and bills from then have no `deferred`, `work` or `fault_id`.
- Reports can be backdated, as far as the odometer allows. Each shows who entered it, and when.
- Closing an order guarantees the parts of its repair lines under every `repair_guarantee` plan that lists them, whoever paid. The guarantee runs from the day that's given, even on closing again, and the mileage on arrival. To stop offering one, empty its plan's `parts`. Reopening the order withdraws it.
- A reopened order is priced and guaranteed again by the plans as they now are, so correcting a bill can lose a guarantee that's no longer offered.
- A change to a plan's deductible or parts applies to every car that has the plan, in every open order. But a guarantee keeps the parts that it was given with.
- A guarantee that an administrator enters by hand covers the parts that it names, even if its plan doesn't list them.
- A plan needs a limit in months or miles. If the last month is too short, the limit is that month's last day.
- A deductible is taken from the plan's lines in the order that they were entered. Two coverages under one plan share it.
- Where several reasons rule a plan out, the estimate gives the first in README.md's list.
- The customer is the car's owner on the day of arrival. A car is the buyer's from the day of the sale, and so is a coverage that's bought on that day. A car has at most one sale a day.
- A new order has to arrive on a later day than the car's last one, and not before that one closed.
- A fault's report and an order's arrival are odometer readings too. Readings of one day may differ. A report can't be removed if a line names it, or if a closed order repaired it or was judged by it. Nor can a reading that belongs to a report or an order.
- Any account can correct an open order's miles on arrival, up or down and any number of times. The arrival's reading keeps its id and its day, and the mistyped number isn't kept. Reports keep their own miles.
- A correction is refused with 409, as a new order would be, if its miles are below an earlier day's reading or above a later day's.
- Where several reports stand in a correction's way, its refusal gives the one with the lowest id.
- A reading, a report, a sale, a closing or a `bought_on` that's given can't be dated in the future, going by the earliest time zone (UTC+14).
- A line has one price, for its parts, labor and any tax, of up to $10,000,000. An order has up to 200 lines, a plan up to 2,000 parts, and a car up to 100 coverages besides the guarantees that closing gives it.
