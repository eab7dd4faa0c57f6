# Who Pays for This Repair

A car can arrive at a dealership with a basic factory warranty, a powertrain warranty, an extended plan and the guarantee of an earlier repair, and each of them ends at a different date or mileage. This HTTP service works out which of them pays for each line of a repair order, and what's left for the customer. It honors a fault that was reported before a coverage ran out, however late the repair is, and it says why each other plan was passed over. It keeps its records in Postgres.

## How it works
An administrator records the catalog of parts and the **plans**. A plan lists the parts that it covers, its deductible, and how many months or miles it lasts. A **coverage** gives one plan to one car.

Service advisers record the rest. When a customer mentions a fault, an adviser enters a **report** with the day and the miles, and with the part if that's known. A report is **open** until its fault is repaired, or until someone **dismisses** it because the fault went away or was fixed elsewhere.

Each visit is one **order**, which has the day and the miles of the car's arrival. Each **line** of an order is a repair, a diagnosis, or **deferred** work that the customer has put off. A line may **name** a report by its id.

A line is **judged by** the earliest report that counts for it, such as the one that it names or an open one for its part. That report's day and miles are the line's **first report**, and they decide whether a coverage had ended. A line with no report goes by the car's arrival.

An open order's **estimate** follows the records as they change. **Closing** the order saves that estimate as its **bill**, marks the reports that it repaired, keeps unfinished faults on record and guarantees the repairs. An administrator can **reopen** a car's latest order, which undoes its closing.

## Running it
You need Stet, and Postgres 14 or later. This starts the service at http://127.0.0.1:8080, on a development database that's empty the first time:

    export ADMIN_TOKEN=$(openssl rand -hex 16)
    echo $ADMIN_TOKEN
    stet run

`ADMIN_TOKEN` is the first administrator's token. For production, `stet release` writes a program to out/, which uses the Postgres that `DATABASE_URL` names. `HOST` and `PORT` say where it listens, and `HOSTS` lists the names that it answers to. Several copies can share one database.

## An example
A leak is reported 200 miles before the basic warranty ends, and the car comes back 2,000 miles after it ends. Run this in a second shell, with `ADMIN_TOKEN` set to the token that was printed. It needs an empty database, since it relies on the first ids, and curl 7.82 or later.

```sh
api() { curl -sS -X "$1" "127.0.0.1:${PORT:-8080}$2" -H "Authorization: Bearer $ADMIN_TOKEN" ${3:+--json} ${3:+"$3"}; echo; }
car=/vehicles/1HGCM82633A004352

api PUT /parts/water-pump '{"name": "Water pump"}'
api PUT /parts/radio '{"name": "Radio"}'
api POST /plans '{"name": "Basic", "kind": "factory_basic", "months": 36, "miles": 36000,
  "is_transferable": true, "deductible_cents": 0, "parts": ["water-pump", "radio"]}'
api POST /plans '{"name": "Plus", "kind": "extended", "months": 84, "miles": 100000,
  "is_transferable": false, "deductible_cents": 10000, "parts": ["water-pump", "radio"]}'
api PUT $car '{"description": "2024 sedan", "first_owner": "Ada"}'
api POST $car/coverages '{"plan_id": 1, "starts_on": "2024-01-15", "start_miles": 0}'
api POST $car/coverages '{"plan_id": 2, "starts_on": "2024-01-15", "start_miles": 0}'

api POST $car/faults '{"description": "Coolant leak", "day": "2025-11-01", "miles": 35800}'
api POST $car/repair-orders '{"day": "2026-01-10", "miles": 38000}'
api POST /repair-orders/1/lines '{"part": "water-pump", "description": "Replace", "cents": 64010, "fault_id": 1}'
api POST /repair-orders/1/lines '{"part": "radio", "description": "Replace", "cents": 36033}'
api GET /repair-orders/1/estimate
api POST /repair-orders/1/close '{"day": "2026-01-11"}'
```

The estimate shows that Basic pays $640.10 for the pump, because the leak was reported in time. Plus pays $260.33 for the radio, and Ada pays Plus's $100 deductible. The radio's line says of Basic: "The fault was first reported at 38,000 miles, past its limit of 36,000." The last request closes the order, and prints `{"total_cents":100043,"customer_cents":10000}`.

### A diagnosis, and then its repair
A second car's leak is diagnosed 200 miles before the warranty ends, and repaired 500 miles after it ends. Run this next, in the same shell.

```sh
car=/vehicles/JH4KA7561PC008269
api PUT $car '{"description": "2022 coupe", "first_owner": "Bo"}'
api POST $car/coverages '{"plan_id": 1, "starts_on": "2022-01-15", "start_miles": 0}'

api POST $car/faults '{"description": "Coolant leak", "day": "2024-03-01", "miles": 35800}'
api POST $car/repair-orders '{"day": "2024-03-01", "miles": 35800}'
api POST /repair-orders/2/lines '{"part": "water-pump", "description": "Find the leak", "cents": 15000,
  "work": "diagnosis", "fault_id": 2}'
api POST /repair-orders/2/close '{"day": "2024-03-01"}'
api GET $car/faults

api POST $car/repair-orders '{"day": "2024-03-20", "miles": 36500}'
api POST /repair-orders/3/lines '{"part": "water-pump", "description": "Replace", "cents": 90000}'
api GET /repair-orders/3/estimate
api POST /repair-orders/3/close '{"day": "2024-03-20"}'
```

Basic pays $150 for the diagnosis. Closing that order leaves the report open, and makes the pump its part. So the later repair is judged by that report without naming it, and Basic pays the $900 too. Closing the second order marks the report as repaired.

## Routes
Send a token as `Authorization: Bearer …`. Routes marked * are for administrators, and the rest are for any account. A field marked ? may be left out. Money is in cents, and days are written YYYY-MM-DD.

| Route | Body, or what it does |
|-|-|
| `GET /accounts` * | Lists every account's `id`, `name` and `role`, by id |
| `POST /accounts` * | `name`, `role` (`adviser` or `administrator`) |
| `POST /accounts/:id/token` * | Returns a new token, and ends the last one. Account 1 is refused, since its token is `ADMIN_TOKEN` |
| `PUT /parts/:code` * | `name`. A code has lower-case letters, digits, `-` and `_` |
| `POST /plans` * | `name`, `kind`, `months`?, `miles`?, `is_transferable`, `deductible_cents`, `parts` |
| `PATCH /plans/:id` * | `name`?, `deductible_cents`?, `parts`? |
| `PUT /vehicles/:vin` | `description`, `first_owner`. A VIN has capitals and digits |
| `POST /vehicles/:vin/coverages` * | `plan_id`, `starts_on`, `start_miles`, `bought_on`?, and for a repair guarantee its `parts` |
| `POST /vehicles/:vin/ownership-changes` | `day`, `owner` |
| `POST /vehicles/:vin/readings` | `day`, `miles` |
| `POST /vehicles/:vin/faults` | `description`, `day`, `miles`, `part`? |
| `POST /vehicles/:vin/faults/:id/dismiss` | Dismisses an open report |
| `POST /vehicles/:vin/repair-orders` | `day` and `miles` on arrival |
| `PATCH /repair-orders/:id` | `miles`. Corrects an open order's miles on arrival |
| `POST /repair-orders/:id/lines` | `part`, `description`, `cents`, `work`?, `fault_id`? |
| `PATCH /repair-orders/:id/lines/:id` | `work` |
| `GET /repair-orders/:id/estimate` | The shares, each line's payer and reasons, and the `deferred` work |
| `POST /repair-orders/:id/close` | `day`. Saves the estimate as the bill, settles the car's reports and guarantees the repairs |
| `POST /repair-orders/:id/reopen` * | Undoes the closing of the car's latest order |

`GET` also shows a plan, a car or an order. It lists `/parts`, `/plans` and a car's five lists, which are its `coverages`, `ownership-changes`, `readings`, `faults` and `repair-orders`. Lists are paged by `?limit=` and `?after=`. `GET /healthz` needs no token.

`DELETE` removes a mistake by its id. It works on an open order, on one of its lines, and on an item of a car's `coverages` *, `ownership-changes`, `readings` or `faults`.

A refusal is `{"error": …}`, with a `code` or a `field` where one applies. A write that's sent again with the same `Idempotency-Key` header within a day is done only once, except that each request for a token gets a new one.

## The rules
NOTES.md has the rules that must always hold, and the finer points that this page leaves out.

### Plans, coverages and sales
- A plan's `kind` is `repair_guarantee`, `factory_basic`, `factory_powertrain` or `extended`.
- A coverage's months count from its `starts_on`. Its miles count from its `start_miles`, which is 0 for a plan that counts from new.
- A coverage belongs to whoever owned the car on its `bought_on`, which is `starts_on` if you leave it out. It begins on the later of those two days.
- An extended plan doesn't cover a fault that was first reported before it began, but the other three kinds do.
- A coverage that isn't transferable is ended by the first sale after its `bought_on`. A fault that was reported before the sale is still honored, even for the new owner.
- A sale ends no coverage if its buyer has exactly the name of the car's owner on the day before, as the records now stand. Such a sale is still accepted and listed.

### Lines and reports
- A line's `work` is `repair`, which is the default, `diagnosis` or `deferred`. A diagnosis is paid for just as a repair is, but repairs nothing. Nobody pays for a deferred line.
- A line is judged by the earliest of the report that it names, the open reports for its part, and the open reports that the order's other lines for that part name. A report from after the car arrived doesn't count.
- On an order, a line's `fault_id` is the report that it names. On an estimate, it's the report that it's judged by.
- A report shows its `part`, `is_repaired` and `dismissed_by`. Naming or dismissing one that isn't open gets 409, as `already_repaired` or `already_dismissed`.

### Who pays
- Each line goes to the first coverage that applies to it, and to the customer if none does. Guarantees and factory warranties with no deductible come before all others. Within each of those two groups, the order is guarantee, basic, powertrain and extended. A tie goes to the lower deductible, and then to the older record.
- The estimate gives a `reason` for passing over each other coverage. It's the first that's true of `part_not_covered`, `not_started`, `reported_before_plan`, `past_date_limit`, `past_mileage_limit`, `car_sold` and `outranked`.

### Closing and reopening
- A repair ends the open reports that the order names for its part. It also ends its part's other open reports, up to the day of closing.
- A deferred line leaves an open report for its part, and so does a diagnosis that the order doesn't repair. Neither leaves one if it's judged by a dismissed report, though that report still decides who pays.
- Each repaired part is guaranteed under every `repair_guarantee` plan that lists it, whoever paid. The guarantee runs from the day of closing and the miles on arrival. To stop offering one, empty its plan's `parts`.
- When an order is closed again, a repair ends its part's reports only up to the order's **earliest closing**, which is the earliest day that it has ever been closed with. So a fault that has come back since stays open, and a later report that really was repaired has to be dismissed. Named reports are repaired as usual, and the guarantee runs from the new day.

### Correcting an order's miles
A correction keeps the order's id, day and lines, and its reading's id, and it changes no report. It gets 409 for the first of these that's true:
1. The order is closed. The code is `order_closed`.
2. The miles would make the odometer run backward.
3. The miles are below those of a report that the car arrived with, and that's open or named by one of the order's lines. The code is `reported_after_arrival`, and the sentence gives the report's id and miles.

In the third case, if the report is right, correct the order to no fewer miles than the report has. If it was mistyped too, remove any line that names it and then the report, correct the order, and enter them again. Dismissing a report that no line names also gets past the refusal, but its miles stay on record and block the car's later readings.

## Limits
- **Advisers are trusted.** They can backdate, name or remove a report, remove a sale, overwrite a car's first owner, and close a $0 repair that earns a guarantee.
- **The payers aren't always the cheapest for the customer,** because each line is decided by itself. A customer can owe two plans' deductibles where one plan could have paid for both lines, or a guarantee's deductible where an extended plan has none.
- **A diagnosis or a deferral is remembered until it's repaired, dismissed or removed,** even after the car is sold.
- **A part's code counts as one place on the car.** With one code for all four tires, a report of one serves a line for any, and repairing any ends it. Give each place its own code.
- **A report with no part is used only on an order where a line names it.** Until then, the order shows it in `other_faults`.
- **A line that doesn't name a dismissed report still leaves a new one.** Closing takes such a diagnosis or deferred line for a new fault, so dismiss its report after closing.
- **A reopened order goes by today's plans and reports.** Its bill can change, and it can lose a guarantee that's no longer offered.
- **A change to a plan's deductible reaches the guarantees that were already given.**
- **Miles that were mistyped low aren't always caught.** They're accepted unless an earlier day has a higher reading. Remove such a report by hand, or it goes on judging its lines after the order is corrected upward.
- **Owners are known only by their names.** Enter two owners of one name differently, and one owner always in the same way, down to capitals and spaces.
- **`/healthz` doesn't ask the database,** so it answers 200 even while other requests get 503.
- **Sizes are limited.** A line has one price for its parts, labor and any tax, of up to $10,000,000. An order has up to 200 lines, counting deferred ones, and a plan has up to 2,000 parts. A car has up to 100 coverages besides the guarantees that closing gives it.
- **An estimate explains every guarantee for every line,** however long ago it ended. So an order of 200 lines closes for a car with 1,000 guarantees, but runs out of memory and gets a 500 with 2,000, or fewer if plans have long names. An administrator can then remove old ones.

## Upgrading from an earlier build
The service migrates its database as it starts. Closed orders and their bills stay as they were until they're reopened.

- If you're upgrading from a build whose lines have no `work`, stop its copies first, since they'd bill deferred work. Such a build won't start on the database again.
- Lines from such a build are repairs, and its bills have no `deferred`, `work` or `fault_id`. Its reports have no part, and are still open or repaired as they were.
- A coverage that was stored with no `bought_on` counts as bought on its `starts_on`. A guarantee that closing gave counts as bought on its order's day of arrival.
- An order that an earlier build closed can have left open a report that it names for a part that it repaired. Reopening it and closing it again repairs that report.
- An order that an earlier build left closed counts its stored day toward its earliest closing. That build kept nothing of a closing that it undid.
- An earlier build could correct an order's miles to below a report that one of its lines names. That report no longer judges the line, but closing still treats it as named. So if a radio diagnosis names such a pump report, and the order repairs the pump, closing leaves no report of the radio. To avoid that, remove the line and enter it again with no `fault_id` before you close the order.

## What's proved
A proved statement holds for every input, and `stet prove` checks it. The proofs are about the records as they were loaded. Loading the right ones, handing each step's answer to the next, saving the result and writing its JSON are only tested. So is that an estimate is returned at all.

**Which report a line is judged by** (src/reports.stet)
- On an open order, a line is judged by the earliest of the report that it names, the open reports for its part, and the open reports that other lines for its part name. It's judged by no other, and with none it goes by the arrival.
- A report from after the car arrived never judges a line, even if the line names it.
- A line is judged by no later day or mileage than any of those open reports. This relies on the odometer running forward, which the database checks.

Nothing checks that a report is true, or that the adviser named the right one.

**When a coverage applies** (src/coverage.stet, contracts.stet and estimates.stet)
- It applies just when it lists the part, its `starts_on` and `bought_on` had come when the car arrived, and it hadn't ended by date, mileage or sale at the first report. For an extended plan, those two days must also have come by the first report.
- Its parts, days and limits are those that were loaded for it. All of a plan's coverages have the same deductible.
- Unless its plan is transferable, the first sale after its `bought_on` ends it. It applies to no fault first reported on or after the day of that sale. A sale to the car's own owner isn't loaded, and leaving those out is only tested.
- Reporting a fault sooner, or repairing it later, never loses a coverage, unless the report then comes before an extended plan began.

**What an estimate says** (`estimate`, in src/estimates.stet). This also holds for the bill that closing makes of it.
- Nobody pays for a deferred line. It's listed only in `deferred`, and the rest of this list is about the other lines.
- A line's payer is the first coverage that applies, in the order under "Who pays" above, and the customer if none does.
- The customer pays nothing for a line if a guarantee or factory warranty with no deductible applies to it.
- Each line lists every other coverage once, with a true `reason` and a true sentence. That includes the dates and miles that it quotes, and why it was outranked.
- On one order, the customer pays a plan's deductible once, or the cost of that plan's lines if that's less. A visit that's entered as two orders pays it twice.
- Each line is paid for exactly, and no amount is negative. Each plan that's a line's payer has one share, and no other plan has any. Each share, including the customer's, is the sum of its lines, and the shares add up to the total.

**What closing decides about the open reports** (src/reports.stet)
- A repair of a part ends every report that a line for that part names, and every report for that part that's dated no later than the order's earliest closing. No other report is ended. Remembering that day through a reopening is only tested.
- A line that's judged by a dismissed or repaired report leaves nothing on record. That a repaired one never judges an open order's line is only tested.
- Any other deferred line's fault stays on record, at a day and mileage no later than its first report. Either an open report for its part does that already, or closing chooses to record one.
- So does any other diagnosed fault, unless the order repairs its part or ends the report that the diagnosis names.
- Closing gives a part only to a report that has none, stays open, and judged a line for that part.

## What's only tested, or checked as it runs
`stet test` runs the tests. With `--thorough --scripts` it tries more inputs and faults, and runs the built server too.

- **Tested against a separate model.** src/histories.tests takes 32 drawn histories of three cars through the routes, and compares them after each step with src/model.tests and books.tests. A plain `stet test` runs only a few of them. They cover these things:
  - *Records.* The service agrees on a coverage's parts, limits and day of purchase, on which sales end a plan, on the customer's name, and on the JSON.
  - *Reports.* It agrees on which are open, which one a line names, and which ones an order offers. Each line is judged along with the rest of its order, and by no report from after the arrival. A line can't name a report that isn't open, so no later visit is judged by a repaired one.
  - *Corrections.* A corrected order is priced and guaranteed as if it had been opened with the new miles, and nothing else changes. No correction puts an open or named report that the car arrived with after its arrival.
  - *Closing.* It saves the right reports and guarantees, and reopening undoes them. It leaves no more reports than it has to, and enters one only where none can take the part, and never for a line that a dismissed report judges. Closing again repairs no report that's dated after an earlier closing. A bill outlasts later changes.
  - *Estimates.* The service agrees on which reason is given where several are true, which lines a deductible is taken from, and the sentence that says who pays a line.
- **Tested by examples and simulations.**
  - Each route keeps to its role, every account is listed, and every route that writes refuses a token that ends during its request.
  - Retries and requests that race leave the records whole, and so do crashes during a closing, a reopening or a correction.
  - A correction gets the right one of its refusals.
  - An upgrade gives stored coverages their `bought_on`, keeps stored reports' state, counts a closed order's stored day, and leaves closed orders and their bills alone. An order that was corrected below a named report is priced as it was. These tests write the old rows by SQL, and don't run an earlier build.
  - The built server handles an order of 200 lines for a car with 200 coverages, or with 2,000 reports and 2,000 sales (test/largest.py).
- **Checked on every estimate.** Its coverages were loaded in the order of their ids, with none repeated. The proofs of "the older record" rely on that.
- **Checked by the database on every write.**
  - Account 1 has no stored token.
  - The odometer never runs backward. A reading changes only its miles, and only if it's an open order's arrival.
  - A car has at most one open order, and one order for each day of arrival.
  - A report isn't removed if a closed order repaired it or was judged by it.
  - A line changes only its `work`. A closed order, its lines and its bill are neither changed nor removed unless it's reopened.
