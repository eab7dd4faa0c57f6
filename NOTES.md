# Notes

## Open questions
- **8. Must a line match the report that it names?** No. A report has no part, so a radio's line can name a coolant leak from within the warranty, and the adviser is trusted not to. The alternative is for a report to list its parts. A line can also leave its report out, and is then judged by the car's arrival, so an extended plan that began after the report pays. The order still shows that report in `other_faults`.
- **9. What about a fault that's found during a visit?** Its line is judged by the car's arrival, however long the order stays open, and can't name a later report. If such a report is left after the repair, a later visit can name it, and have a plan pay that has since ended. So the refusal says to remove it. The alternative is to let the line name it, which needs a choice of whether the report or the arrival then counts.
- **12. Must an estimate explain guarantees that ended long ago?** It does, for every line, and nothing limits how many a car gets. An order of 200 lines closes with 1,000 of them, as a bill of 38 MB, but runs out of memory and gets a 500 with 2,000, or fewer if plans have long names. An administrator can then remove old ones. The alternative is to leave them out, or explain each once.

## Rules that must always hold
1. No plan pays for a part that it doesn't cover, or for a fault first reported after its date or mileage limit.
2. I don't pay for a line that one of my plans covers, apart from its deductible. If I reported the fault in time, it doesn't matter how late the repair is.
3. I pay a plan's deductible at most once per visit, and never more than the work that it covers.
4. The payers' shares add up to the repair total, to the cent.
5. For every line, the estimate gives a true reason for each plan that was passed over.
6. A car's odometer never runs backward.
7. A closed order's bill doesn't change, unless an administrator reopens it.
8. An account has at most one token that works. One that has been replaced starts no change, even for a request that was already on its way.
9. A plan that isn't transferable never pays for a fault first reported once its holder has sold the car. Its holder is the car's owner on the day that it was bought.
10. An extended plan never pays for a fault first reported before it began.
11. I pay nothing for a line that a guarantee or factory warranty with no deductible covers.

## Other rules
- The four kinds of coverage are a repair guarantee, a basic factory warranty, a powertrain warranty and an extended plan.
- Of the coverages that apply to a line, guarantees and factory warranties with no deductible come first, and all the others follow. Each of those two groups goes by kind, in the order above, then by the lower deductible, then by the coverage that was recorded first. So an extended plan is last, even a free one. Each line is decided by itself.
- An `outranked` coverage's sentence says that the payer has no deductible where that alone put it ahead of an earlier kind.
- The limit itself is covered. 36 months or 36,000 miles from 2024-01-15 covers 2027-01-15 and mile 36,000.
- A coverage doesn't wait for its starting mileage. `start_miles` only sets its limit, so a plan for miles 36,000 to 72,000 pays at mile 10 once its day has come.
- A coverage's `bought_on` may be before or after its `starts_on`. Left out, it's `starts_on`, even a future one. A guarantee that closing gives counts as bought on its order's day of arrival. Coverages that were stored without a day get theirs by those two rules.
- A coverage of any kind begins on the later of `starts_on` and `bought_on`, and is `not_started` for a car that arrived before that day.
- An extended plan covers a fault that's first reported on the day that it began, but none from before. The other three kinds cover older faults. This is the only way in which reporting a fault sooner can lose a coverage.
- A coverage that isn't transferable is ended by the first sale after its `bought_on`. As with the other limits, a fault that was reported before then is still honored, even for the new owner.
- A visit is one repair order. So that it can't be split and its deductible charged twice, a car has one open order at a time, and one order for each day of arrival. An order that arrives on the day that the last one closed is still a new visit, with its own deductible, even if the car never left.
- A line is judged by an earlier report only if its `fault_id` names it. Otherwise it's judged by the car's arrival. An order shows the reports that a line could name and none does, as `other_faults`.
- Removing a line or an order leaves no report behind, so enter a repair that the customer puts off as a fault.
- A line can't name a fault that was reported after the car arrived, or one that a closed order has repaired. A fault that comes back is a new fault, and is for the repair's guarantee.
- Reports can be backdated, as far as the odometer allows. Each shows who entered it, and when.
- Closing an order guarantees its parts under every `repair_guarantee` plan that lists them, whoever paid. The guarantee runs from the day of closing and the mileage on arrival. To stop offering one, empty its plan's `parts`. Reopening the order withdraws it.
- A reopened order is priced and guaranteed again by the plans as they now are, so correcting a bill can lose a guarantee that's no longer offered.
- A change to a plan's deductible or parts applies to every car that has the plan, in every open order. But a guarantee keeps the parts that it was given with.
- A guarantee that an administrator enters by hand covers the parts that it names, even if its plan doesn't list them.
- A plan needs a limit in months or miles. If the last month is too short, the limit is that month's last day.
- A deductible is taken from the plan's lines in the order that they were entered. Two coverages under one plan share it.
- Where several reasons rule a plan out, the estimate gives the first in README.md's list.
- The customer is the car's owner on the day of arrival. A car is the buyer's from the day of the sale, and so is a coverage that's bought on that day. A car changes hands at most once a day.
- A new order has to arrive on a later day than the car's last one, and not before that one closed.
- A fault's report and an order's arrival are odometer readings too. Readings of one day may differ. A fault that a line names, or a reading that belongs to a fault or an order, can't be removed.
- A reading, a report, a sale, a closing or a `bought_on` that's given can't be dated in the future, going by the earliest time zone (UTC+14).
- A line has one price, for its parts, labor and any tax, of up to $10,000,000. An order has up to 200 lines, a plan up to 2,000 parts, and a car up to 100 coverages besides the guarantees that closing gives it.
