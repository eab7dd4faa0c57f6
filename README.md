# Who Pays for This Repair

An HTTP service on Postgres that divides a repair order among factory warranties, extended plans, the guarantees of earlier repairs and the customer. Its estimate names a payer for every line, and says why each other plan was passed over. NOTES.md has the rules, and the choices that were made where SPEC.md is silent.

Lines are decided one by one, in a fixed order of payers, and that isn't always the cheapest choice for the customer. They can owe two plans' deductibles where one plan could have paid for both lines, or a guarantee's deductible where an extended plan has none.

## Running it
It needs Postgres 14 or later.

    export ADMIN_TOKEN=$(openssl rand -hex 16)
    stet run        # serves http://127.0.0.1:8080, on a development database
    stet release    # writes a release to out/, which uses the Postgres that DATABASE_URL names

`HOST` and `PORT` say where it listens, and `HOSTS` lists the names that it answers to. Several copies can share one database. When you upgrade from a build whose lines have no `work`, stop its copies first, since they'd bill deferred work. Such a build won't start on the database again.

An earlier build could correct an order's miles to below a report that one of its lines names. That report no longer judges the line, but closing still treats it as named. So if a radio diagnosis names such a pump report, and the order repairs the pump, closing leaves no report of the radio. To avoid that, remove the line and enter it again with no `fault_id` before you close the order.

## An example
A leak is reported 200 miles before the basic warranty ends, and the car comes back 2,000 miles after. Run this on an empty database, with the same `ADMIN_TOKEN`.

```sh
api() { curl -sS -X "$1" "127.0.0.1:${PORT:-8080}$2" -H "Authorization: Bearer $ADMIN_TOKEN" ${3:+--json} ${3:+"$3"}; echo; }
car=/vehicles/1HGCM82633A004352

api PUT /parts/water-pump '{"name": "Water pump"}'
api PUT /parts/radio '{"name": "Radio"}'
api POST /plans '{"name": "Basic", "kind": "factory_basic", "months": 36, "miles": 36000,
  "is_transferable": true, "deductible_cents": 0, "parts": ["water-pump", "radio"]}'
api POST /plans '{"name": "Plus", "kind": "extended", "months": 84, "miles": 100000,
  "is_transferable": false, "deductible_cents": 10000, "parts": ["water-pump", "radio"]}'
api PUT $car '{"description": "2024 sedan", "first_owner": "Ada"}'
api POST $car/coverages '{"plan_id": 1, "starts_on": "2024-01-15", "start_miles": 0}'
api POST $car/coverages '{"plan_id": 2, "starts_on": "2024-01-15", "start_miles": 0}'

api POST $car/faults '{"description": "Coolant leak", "day": "2025-11-01", "miles": 35800}'
api POST $car/repair-orders '{"day": "2026-01-10", "miles": 38000}'
api POST /repair-orders/1/lines '{"part": "water-pump", "description": "Replace", "cents": 64010, "fault_id": 1}'
api POST /repair-orders/1/lines '{"part": "radio", "description": "Replace", "cents": 36033}'
api GET /repair-orders/1/estimate
api POST /repair-orders/1/close '{"day": "2026-01-11"}'
```

Basic pays $640.10 for the pump, Plus pays $260.33 for the radio, and Ada pays Plus's $100 deductible. The radio's line says of Basic: "The fault was first reported at 38,000 miles, past its limit of 36,000."

## A diagnosis, and then its repair
The service remembers a fault's first report until it's repaired. Here a second car's leak is diagnosed 200 miles before the warranty ends, and repaired 500 miles after. Run this next, in the same shell.

```sh
car=/vehicles/JH4KA7561PC008269
api PUT $car '{"description": "2022 coupe", "first_owner": "Bo"}'
api POST $car/coverages '{"plan_id": 1, "starts_on": "2022-01-15", "start_miles": 0}'

api POST $car/faults '{"description": "Coolant leak", "day": "2024-03-01", "miles": 35800}'
api POST $car/repair-orders '{"day": "2024-03-01", "miles": 35800}'
api POST /repair-orders/2/lines '{"part": "water-pump", "description": "Find the leak", "cents": 15000,
  "work": "diagnosis", "fault_id": 2}'
api POST /repair-orders/2/close '{"day": "2024-03-01"}'
api GET $car/faults

api POST $car/repair-orders '{"day": "2024-03-20", "miles": 36500}'
api POST /repair-orders/3/lines '{"part": "water-pump", "description": "Replace", "cents": 90000}'
api GET /repair-orders/3/estimate
api POST /repair-orders/3/close '{"day": "2024-03-20"}'
```

Basic pays $150 for the diagnosis, which leaves the report open and makes the pump its part. So the repair is judged by that report without naming it, and Basic pays the $900 too. Closing the second order repairs the report. A `deferred` line keeps its fault on record in the same way, and costs nothing.

A diagnosis or a deferred line that's judged by a dismissed report leaves no report, though that report still decides who pays it.

That memory has three limits:
- **A part's code counts as one place on the car.** With one code for all four tires, a report of one serves a line for any, and repairing any ends it. Give each place its own code.
- **A report with no part is used only on an order where a line names it.** It then counts for all of that order's lines for the same part, and closing repairs it if any of them is a repair. Until a line names it, an order shows it in `other_faults`.
- **A line that doesn't name the dismissed report still leaves one.** Closing takes such a diagnosis or deferred line for a new fault, so dismiss its report after closing.

## Routes
Send a token as `Authorization: Bearer …`. Those marked * are for administrators, and the rest for any account. A field marked ? may be left out. Money is in cents, and days are YYYY-MM-DD.

| Route | Body, or what it does |
|-|-|
| `GET /accounts` * | Lists every account's `id`, `name` and `role`, by id |
| `POST /accounts` * | `name`, `role` (`adviser` or `administrator`) |
| `POST /accounts/:id/token` * | Returns a new token, and ends the last one. Account 1 is refused, since its token is `ADMIN_TOKEN` |
| `PUT /parts/:code` * | `name`. A code has lower-case letters, digits, `-` and `_` |
| `POST /plans` * | `name`, `kind`, `months`?, `miles`?, `is_transferable`, `deductible_cents`, `parts` |
| `PATCH /plans/:id` * | `name`?, `deductible_cents`?, `parts`? |
| `PUT /vehicles/:vin` | `description`, `first_owner`. A VIN has capitals and digits |
| `POST /vehicles/:vin/coverages` * | `plan_id`, `starts_on`, `start_miles`, `bought_on`?, and for a repair guarantee its `parts` |
| `POST /vehicles/:vin/ownership-changes` | `day`, `owner` |
| `POST /vehicles/:vin/readings` | `day`, `miles` |
| `POST /vehicles/:vin/faults` | `description`, `day`, `miles`, `part`? |
| `POST /vehicles/:vin/faults/:id/dismiss` | Ends an open report of a fault that went away or was fixed elsewhere |
| `POST /vehicles/:vin/repair-orders` | `day` and `miles` on arrival |
| `PATCH /repair-orders/:id` | `miles`. Corrects an open order's miles on arrival |
| `POST /repair-orders/:id/lines` | `part`, `description`, `cents`, `work`?, `fault_id`? |
| `PATCH /repair-orders/:id/lines/:id` | `work` |
| `GET /repair-orders/:id/estimate` | The shares, each line's payer and reasons, and the `deferred` work |
| `POST /repair-orders/:id/close` | `day`. Saves the estimate as the bill, settles the car's reports and guarantees the repairs |
| `POST /repair-orders/:id/reopen` * | Undoes the closing of the car's latest order |

- `GET` lists `/accounts` *, `/parts`, `/plans` and each of a car's five lists, by `?limit=` and `?after=`. It also shows a plan, a car or an order. `/healthz` needs no token.
- `DELETE` removes a mistake: an open order, `/repair-orders/:id/lines/:id`, or an item of a car's `coverages` *, `ownership-changes`, `readings` or `faults`, by its id.
- A correction keeps the order's id, day and lines, and its reading's id. It gets 409 for a closed order, as `order_closed`, and for miles that would make the odometer run backward. It changes no report.
  - Failing those, it gets 409 as `reported_after_arrival` if it would go below the miles of a report that the car arrived with, and that's open or named by one of the order's lines. The sentence gives the report's id and miles. If that report was mistyped too, remove any line that names it and then the report, correct the order, and enter them again with the right miles. If the report is right, correct the order to no fewer miles than it has.
  - Dismissing a report that no line names also gets past that refusal, but its miles stay on record. So remove a mistyped one, or it blocks the car's later readings.
  - Nothing notices a report that was mistyped low. Remove it by hand, or it goes on judging its lines after the order is corrected upward.
- On closing again, a repair ends its part's reports only up to the earliest day that the order has ever been closed with, counting this closing. So a fault that has come back since stays open, and a later report that really was repaired has to be dismissed. Reports that its lines name are repaired as usual, and the guarantee still runs from the day that's given.
- A plan's `kind` is `repair_guarantee`, `factory_basic`, `factory_powertrain` or `extended`. Its miles count from the coverage's `start_miles`, which is 0 for a plan that counts from new.
- A coverage's `bought_on` says whose it is, and it begins on the later of that day and `starts_on`. Left out, it's `starts_on`. Its months always count from `starts_on`.
- A sale ends no coverage if its buyer has exactly the name of the car's owner on the day before, as the records now stand. It's still accepted and listed. So two owners of one name have to be entered differently, and one owner always in the same way, down to capitals and spaces.
- A line's `work` is `repair`, which is the default, `diagnosis` or `deferred`. Its `fault_id` on an order is the report that it names, and on an estimate the one that it's judged by.
- A report shows its `part`, `is_repaired` and `dismissed_by`. Naming or dismissing one that isn't open gets 409, as `already_repaired` or `already_dismissed`.
- A `reason` for passing a plan over is `part_not_covered`, `not_started`, `reported_before_plan`, `past_date_limit`, `past_mileage_limit`, `car_sold` or `outranked`.
- A write that's sent again with the same `Idempotency-Key` header within a day is done once, except that each request for a token gets a new one. A refusal is `{"error": …}`, with a `code` or a `field` where one applies.

## What's proved
The proofs are about the records as they were loaded. Loading the right ones, handing each step's answer to the next, saving the result and writing its JSON are only tested. So is that an estimate is returned at all.

**Which report a line is judged by** (src/reports.stet). That report's day and miles are the line's *first report*. With no report, they're those of the car's arrival.
- On an open order, a line is judged by the earliest of the report that it names, the open reports for its part, and the open reports that other lines for its part name. It's judged by no other.
- A report from after the car arrived never judges a line, even one that the line named before an earlier build corrected the miles. Closing still treats that report as named.
- A line is judged by no later day or mileage than any of those open reports. This relies on the odometer running forward, which the database checks.

Nothing checks that a report is true, or that the adviser named the right one.

**When a coverage applies** (src/coverage.stet, contracts.stet and estimates.stet)
- It applies just when it lists the part, its `starts_on` and `bought_on` had come when the car arrived, and it hadn't ended by date, mileage or sale at the first report. For an extended plan, those two days must also have come by the first report.
- Its parts, days and limits are those that were loaded for it. All of a plan's coverages have the same deductible.
- Unless its plan is transferable, the first sale after its `bought_on` ends it. It applies to no fault first reported on or after the day of that sale. A sale to the car's own owner isn't loaded, and leaving those out is only tested.
- Reporting a fault sooner, or repairing it later, never loses a coverage, unless the report then comes before an extended plan began.

**Who pays** (`estimate`, in src/estimates.stet). This holds for an estimate, and for the bill that closing makes of it.
- Nobody pays for a deferred line. It's listed only in `deferred`, and the rest of this list is about the other lines.
- A line's payer is the first coverage that applies, and the customer if none does. Guarantees and factory warranties with no deductible come before all others. Within each of those two groups, the order is guarantee, basic, powertrain, extended. A tie goes to the lower deductible, and then to the older record.
- The customer pays nothing for a line if a guarantee or factory warranty with no deductible applies to it.
- Each line lists every other coverage once, with a true `reason` and a true sentence. That includes the dates and miles that it quotes, and why it was outranked.
- On one order, the customer pays a plan's deductible once, or the cost of that plan's lines if that's less. A visit that's entered as two orders pays it twice.
- Each line is paid for exactly, and no amount is negative. Each plan that's a line's payer has one share, and no other plan has any. Each share, including the customer's, is the sum of its lines, and the shares add up to the total.

**What closing decides about the open reports** (src/reports.stet)
- A repair of a part ends every report that a line for that part names, and every report for that part that's dated no later than the order's earliest closing. No other report is ended. Remembering that day through a reopening is only tested.
- A line that's judged by a report which isn't open leaves nothing on record. That such a report is always a dismissed one is only tested.
- Any other deferred line's fault stays on record, at a day and mileage no later than its first report. Either an open report for its part does that already, or closing chooses to record one.
- So does any other diagnosed fault, unless the order repairs its part or ends the report that the diagnosis names.
- Closing gives a part only to a report that has none, stays open, and judged a line for that part.

An estimate explains every guarantee for every line, however long ago it ended. So an order of 200 lines closes for a car with 1,000 guarantees, but runs out of memory and gets a 500 with 2,000, or fewer if plans have long names. An administrator can then remove old ones.

## What's only tested, or checked as it runs
- **Tested against a separate model.** src/histories.tests takes 32 drawn histories of three cars through the routes, and compares them after each step with src/model.tests and books.tests. A plain `stet test` runs only a few of them, and `--thorough` runs them all. They cover:
  - *Records:* a coverage's parts, limits and day of purchase, sales and which of them end a plan, the customer's name, and the JSON.
  - *Reports:* which are open, which one a line names, and which ones an order offers. Each line is judged along with the rest of its order, and by no report from after the arrival. A line can't name a report that isn't open, so no later visit is judged by a repaired one.
  - *Corrections:* a corrected order is priced and guaranteed as if it had been opened with the new miles, and nothing else changes. No correction puts an open or named report that the car arrived with after its arrival.
  - *Closing:* the reports and guarantees that it saves, and that reopening undoes them. It leaves no more reports than it has to, and enters one only where none can take the part, and never for a line that a dismissed report judges. Closing again repairs no report that's dated after an earlier closing. A bill outlasts later changes.
  - *Estimates:* which reason is given where several are true, which lines a deductible is taken from, and the sentence that says who pays a line.
- **Tested by examples and simulations:** roles, retries and requests that race; that every account is listed; that every route that writes refuses a token that ends during its request; closing, reopening and correcting through crashes; which refusal a correction gets; that an order which an earlier build corrected below a named report is priced as it was; that an upgrade gives stored coverages their `bought_on`, keeps stored reports' state, counts a closed order's stored day and leaves closed orders and their bills alone; and an order of 200 lines for a car with 200 coverages, or 2,000 reports and 2,000 sales (test/largest.py).
- **Checked on every estimate:** its coverages were loaded in the order of their ids, with none repeated. The proofs of "the older record" rely on that.
- **Checked by the database on every write:** account 1 has no stored token, the odometer never runs backward, a car has one open order and one for each day of arrival, a report that a closed order repaired or was judged by isn't removed, a line changes only its `work`, a reading changes only its miles and only if it's an open order's arrival, and a closed order, its lines and its bill are neither changed nor removed unless it's reopened.
