# Who Pays for This Repair

An HTTP service on Postgres that divides a repair order among factory warranties, extended plans, the guarantees of earlier repairs and the customer. Its estimate names a payer for every line, and says why each other plan was passed over. NOTES.md has the rules, and the choices that were made where SPEC.md is silent.

Lines are decided one by one, in a fixed order of payers, and that isn't always the cheapest choice for the customer. They can owe two plans' deductibles where one plan could have paid for both lines, or a guarantee's deductible where an extended plan has none.

## Running it
It needs Postgres 14 or later.

    export ADMIN_TOKEN=$(openssl rand -hex 16)
    stet run        # serves http://127.0.0.1:8080, on a development database
    stet release    # writes a release to out/, which uses the Postgres that DATABASE_URL names

`HOST` and `PORT` say where it listens, and `HOSTS` lists the names that it answers to. Several copies can share one database. When you upgrade from a build whose lines have no `work`, stop its copies first, since they'd bill deferred work. Such a build won't start on the database again.

## An example
A leak is reported 200 miles before the basic warranty ends, and the car comes back 2,000 miles after. Run this on an empty database, with the same `ADMIN_TOKEN`.

```sh
api() { curl -sS -X "$1" "127.0.0.1:${PORT:-8080}$2" -H "Authorization: Bearer $ADMIN_TOKEN" ${3:+--json} ${3:+"$3"}; echo; }
car=/vehicles/1HGCM82633A004352

api PUT /parts/water-pump '{"name": "Water pump"}'
api PUT /parts/radio '{"name": "Radio"}'
api POST /plans '{"name": "Basic", "kind": "factory_basic", "months": 36, "miles": 36000,
  "is_transferable": true, "deductible_cents": 0, "parts": ["water-pump", "radio"]}'
api POST /plans '{"name": "Plus", "kind": "extended", "months": 84, "miles": 100000,
  "is_transferable": false, "deductible_cents": 10000, "parts": ["water-pump", "radio"]}'
api PUT $car '{"description": "2024 sedan", "first_owner": "Ada"}'
api POST $car/coverages '{"plan_id": 1, "starts_on": "2024-01-15", "start_miles": 0}'
api POST $car/coverages '{"plan_id": 2, "starts_on": "2024-01-15", "start_miles": 0}'

api POST $car/faults '{"description": "Coolant leak", "day": "2025-11-01", "miles": 35800}'
api POST $car/repair-orders '{"day": "2026-01-10", "miles": 38000}'
api POST /repair-orders/1/lines '{"part": "water-pump", "description": "Replace", "cents": 64010, "fault_id": 1}'
api POST /repair-orders/1/lines '{"part": "radio", "description": "Replace", "cents": 36033}'
api GET /repair-orders/1/estimate
api POST /repair-orders/1/close '{"day": "2026-01-11"}'
```

Basic pays $640.10 for the pump, Plus pays $260.33 for the radio, and Ada pays Plus's $100 deductible. The radio's line says of Basic: "The fault was first reported at 38,000 miles, past its limit of 36,000."

## A diagnosis, and then its repair
The service remembers a fault's first report until it's repaired. Here a second car's leak is diagnosed 200 miles before the warranty ends, and repaired 500 miles after. Run this next, in the same shell.

```sh
car=/vehicles/JH4KA7561PC008269
api PUT $car '{"description": "2022 coupe", "first_owner": "Bo"}'
api POST $car/coverages '{"plan_id": 1, "starts_on": "2022-01-15", "start_miles": 0}'

api POST $car/faults '{"description": "Coolant leak", "day": "2024-03-01", "miles": 35800}'
api POST $car/repair-orders '{"day": "2024-03-01", "miles": 35800}'
api POST /repair-orders/2/lines '{"part": "water-pump", "description": "Find the leak", "cents": 15000,
  "work": "diagnosis", "fault_id": 2}'
api POST /repair-orders/2/close '{"day": "2024-03-01"}'
api GET $car/faults

api POST $car/repair-orders '{"day": "2024-03-20", "miles": 36500}'
api POST /repair-orders/3/lines '{"part": "water-pump", "description": "Replace", "cents": 90000}'
api GET /repair-orders/3/estimate
api POST /repair-orders/3/close '{"day": "2024-03-20"}'
```

Basic pays $150 for the diagnosis, which leaves the report open and makes the pump its part. So the repair is judged by that report without naming it, and Basic pays the $900 too. Closing the second order repairs the report. A `deferred` line keeps its fault on record in the same way, and costs nothing.

That memory has two limits:
- **A part's code counts as one place on the car.** With one code for all four tires, a report of one serves a line for any, and repairing any ends it. Give each place its own code.
- **A report with no part is used only on an order where a line names it.** It then counts for all of that order's lines for the same part, and closing repairs it if any of them is a repair. Until a line names it, an order shows it in `other_faults`.

## Routes
Send a token as `Authorization: Bearer …`. Those marked * are for administrators, and the rest for any account. A field marked ? may be left out. Money is in cents, and days are YYYY-MM-DD.

| Route | Body, or what it does |
|-|-|
| `POST /accounts` * | `name`, `role` (`adviser` or `administrator`) |
| `POST /accounts/:id/token` * | Returns a new token, and ends the last one. Account 1 is refused, since its token is `ADMIN_TOKEN` |
| `PUT /parts/:code` * | `name`. A code has lower-case letters, digits, `-` and `_` |
| `POST /plans` * | `name`, `kind`, `months`?, `miles`?, `is_transferable`, `deductible_cents`, `parts` |
| `PATCH /plans/:id` * | `name`?, `deductible_cents`?, `parts`? |
| `PUT /vehicles/:vin` | `description`, `first_owner`. A VIN has capitals and digits |
| `POST /vehicles/:vin/coverages` * | `plan_id`, `starts_on`, `start_miles`, `bought_on`?, and for a repair guarantee its `parts` |
| `POST /vehicles/:vin/ownership-changes` | `day`, `owner` |
| `POST /vehicles/:vin/readings` | `day`, `miles` |
| `POST /vehicles/:vin/faults` | `description`, `day`, `miles`, `part`? |
| `POST /vehicles/:vin/faults/:id/dismiss` | Ends an open report of a fault that went away or was fixed elsewhere |
| `POST /vehicles/:vin/repair-orders` | `day` and `miles` on arrival |
| `PATCH /repair-orders/:id` | `miles`. Corrects an open order's miles on arrival |
| `POST /repair-orders/:id/lines` | `part`, `description`, `cents`, `work`?, `fault_id`? |
| `PATCH /repair-orders/:id/lines/:id` | `work` |
| `GET /repair-orders/:id/estimate` | The shares, each line's payer and reasons, and the `deferred` work |
| `POST /repair-orders/:id/close` | `day`. Saves the estimate as the bill, settles the car's reports and guarantees the repairs |
| `POST /repair-orders/:id/reopen` * | Undoes the closing of the car's latest order |

- `GET` lists `/parts`, `/plans` and each of a car's five lists, by `?limit=` and `?after=`. It also shows a plan, a car or an order. `/healthz` needs no token.
- `DELETE` removes a mistake: an open order, `/repair-orders/:id/lines/:id`, or an item of a car's `coverages` *, `ownership-changes`, `readings` or `faults`, by its id.
- A correction keeps the order's id, day and lines, and its reading's id. It gets 409 for a closed order, as `order_closed`, and for miles that would make the odometer run backward. It changes no report, so remove one that was mistyped too, along with any line that names it, before closing. Otherwise its miles block the car's later readings.
- A plan's `kind` is `repair_guarantee`, `factory_basic`, `factory_powertrain` or `extended`. Its miles count from the coverage's `start_miles`, which is 0 for a plan that counts from new.
- A coverage's `bought_on` says whose it is, and it begins on the later of that day and `starts_on`. Left out, it's `starts_on`. Its months always count from `starts_on`.
- A line's `work` is `repair`, which is the default, `diagnosis` or `deferred`. Its `fault_id` on an order is the report that it names, and on an estimate the one that it's judged by.
- A report shows its `part`, `is_repaired` and `dismissed_by`. Naming or dismissing one that isn't open gets 409, as `already_repaired` or `already_dismissed`.
- A `reason` for passing a plan over is `part_not_covered`, `not_started`, `reported_before_plan`, `past_date_limit`, `past_mileage_limit`, `car_sold` or `outranked`.
- A write that's sent again with the same `Idempotency-Key` header is done once. A refusal is `{"error": …}`, with a `code` or a `field` where one applies.

## What's proved
Of the estimate's record, as it's about to be sent or saved as a bill, for any coverages and lines that were loaded (`estimate`, in src/estimates.stet):
- Nobody pays for a deferred line. It's listed in `deferred` alone, and the rest of this list is about the other lines.
- A plan pays for a line only if the car's coverage under it lists the part, had started and been bought when the car arrived, and hadn't ended by date, mileage or sale when the fault was first reported. An extended plan also has to have started and been bought by that first report. That's by the report that the line is judged by, or else the car's arrival. Nothing checks that a report which the adviser names is the right one.
- If any coverage meets those terms, the line names the one that comes first. Guarantees and factory warranties with no deductible come before all others. Otherwise it's a guarantee, then basic, powertrain and extended, then the lower deductible, then the older record.
- The customer pays nothing for a line if a guarantee or factory warranty with no deductible meets those terms.
- Every other coverage is listed once for the line, with a `reason` and a sentence that are true of it. That includes the dates and miles that it quotes, and whether it was outranked by a free warranty, by kind, by a lower deductible or by the older record.
- For all the lines that name a plan's id, the customer pays its deductible once, or the cost of those lines if that's less.
- Each line is paid for exactly, and no part of it is negative. Each plan that's named has one share, and no other has any. Each share, including the customer's, is the sum of its lines, and the shares add up to the total.

Of the steps before it (src/contracts.stet and coverage.stet):
- All of a plan's coverages get the same deductible, and each keeps the parts, days and limits of the row that was loaded.
- Of the sales that were loaded, the first after a coverage's `bought_on` ends it, unless its plan is transferable. It then applies to no fault first reported on or after the day of that sale.
- Reporting a fault sooner, or repairing it later, never makes a coverage stop applying, unless it's an extended plan and the report then comes before it began.

Of an open order's lines, for the open reports that were loaded (src/reports.stet):
- A report that a line names is set aside if it's from after the arrival, as it can be once the miles are corrected, and the line then starts from the arrival. No other is set aside.
- A line is judged by the earliest of the report that it names, unless that was set aside, and the open ones that the car arrived with, which either have its part or are named by a line for its part. It's judged by no other report.
- It's judged by no later day or mileage than any open report that has its part, or that its order names for its part, given that the odometer runs forward and that a report from after the arrival was set aside first.
- For each part that the order repairs, closing picks as repaired every report that a line for that part names, and those that have that part and are dated no later than the closing. It picks no others.
- For each deferred line, and each diagnosis whose part and named report weren't repaired, closing either leaves open a report for its part that's as early as the line's first report, or picks a line for that part to record one. A report that's picked to take a part stays open, had none, and is the one that its line was judged by.

The proofs stop at the SQL on one side and the JSON on the other. They're about an estimate that's returned, so it's only tested that working one out doesn't fail, and one for a car with thousands of guarantees can. An estimate explains every guarantee for every line, however long ago it ended. An order of 200 lines closes with 1,000 of them, but runs out of memory and gets a 500 with 2,000, or fewer if plans have long names. An administrator can then remove old ones.

## What's only tested, or checked as it runs
- **Tested against a separate model:** what's stored and loaded, which includes the report that a line names, that each line is judged along with the rest of its order, after a later report is set aside, that a corrected order is priced and guaranteed as if it had been opened with the new miles, that a correction changes nothing else, which reports are open, the refusal to name one that isn't (so that no later visit is judged by a repaired one), what closing does to them and reopening undoes, a coverage's parts, limits and day of purchase, sales, the customer's name, and the guarantees that closing gives and reopening withdraws; that closing leaves no more reports than it has to, and enters one only where none can take the part; which reason is given where several are true; which lines a deductible is taken from; the sentence that says who pays a line; the reports that an order offers; the JSON; and that a bill outlasts later changes. src/histories.tests takes 32 drawn histories of three cars through the routes, and compares them after each step with src/model.tests and books.tests. A plain `stet test` runs only a few of them, and `--thorough` runs them all.
- **Tested by examples and simulations:** roles, retries and requests that race; that every route that writes refuses a token that ends during its request; closing, reopening and correcting through crashes; that an upgrade gives stored coverages their `bought_on`, keeps stored reports' state and leaves closed orders and their bills alone; and an order of 200 lines for a car with 200 coverages or 2,000 reports (test/largest.py).
- **Checked on every estimate:** its coverages were loaded in the order of their ids, with none repeated. The proofs of "the older record" rely on that.
- **Checked by the database on every write:** account 1 has no stored token, the odometer never runs backward, a car has one open order and one for each day of arrival, a report that a closed order repaired or was judged by isn't removed, a line changes only its `work`, a reading changes only its miles and only if it's an open order's arrival, and a closed order, its lines and its bill are neither changed nor removed unless it's reopened.
