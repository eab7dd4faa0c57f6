# Notes

## Open questions
1. **Which are the four kinds of coverage?** SPEC.md names three besides the customer. Factory warranties are taken as two kinds, basic and powertrain.
2. **Who pays when several plans could?** A repair guarantee, then the basic warranty, then the powertrain warranty, then an extended plan. Within a kind it's the lower deductible, then the coverage that was recorded first. Each line is decided by itself, so a customer can owe two plans' deductibles where one plan could have paid for both lines.
3. **Is the limit itself covered?** Yes. 36 months or 36,000 miles from 2024-01-15 covers 2027-01-15 and mile 36,000.
4. **Is a fault that's older than the plan covered?** Yes, if the plan had started when the car arrived. SPEC.md has no exclusion for these, though many real extended plans do.
5. **What does a sale do?** It ends each plan that isn't transferable. As with the other limits, a fault that was reported before then is still honored, even for the new owner.
6. **What is a visit?** One repair order. So that a visit can't be split and its deductible charged twice, a car has one open order at a time, and one order for each day of arrival.

## Rules that must always hold
1. No plan pays for a part that it doesn't cover, or for a fault first reported after its date or mileage limit.
2. I don't pay for a line that one of my plans covers, apart from its deductible. If I reported the fault in time, it doesn't matter how late the repair is.
3. I pay a plan's deductible at most once per visit, and never more than the work that it covers.
4. The payers' shares add up to the repair total, to the cent.
5. For every line, the estimate gives a true reason for each plan that was passed over.
6. A car's odometer never runs backward.
7. A closed order's bill doesn't change, unless an administrator reopens it.
