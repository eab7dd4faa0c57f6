# Who Pays for This Repair

An HTTP service on Postgres that divides a repair order among factory warranties, extended plans, the guarantees of earlier repairs and the customer. Its estimate names a payer for every line, and says why each other plan was passed over. NOTES.md has the rules, and the choices that were made where SPEC.md is silent.

Lines are decided one by one, in a fixed order of payers, and that isn't always the cheapest choice for the customer. They can owe two plans' deductibles where one plan could have paid for both lines, or a guarantee's deductible where an extended plan has none.

## Running it
It needs Postgres 14 or later.

    export ADMIN_TOKEN=$(openssl rand -hex 16)
    stet run        # serves http://127.0.0.1:8080, on a development database
    stet release    # writes a release to out/, which uses the Postgres that DATABASE_URL names

`HOST` and `PORT` say where it listens, and `HOSTS` lists the names that it answers to. Several copies can share one database.

## An example
A leak is reported 200 miles before the basic warranty ends, and the car comes back 2,000 miles after. Run this on an empty database, with the same `ADMIN_TOKEN`.

```sh
api() { curl -sS -X "$1" "127.0.0.1:${PORT:-8080}$2" -H "Authorization: Bearer $ADMIN_TOKEN" ${3:+--json} ${3:+"$3"}; echo; }
car=/vehicles/1HGCM82633A004352

api PUT /parts/water-pump '{"name": "Water pump"}'
api PUT /parts/radio '{"name": "Radio"}'
api POST /plans '{"name": "Basic", "kind": "factory_basic", "months": 36, "miles": 36000,
  "is_transferable": true, "deductible_cents": 0, "parts": ["water-pump", "radio"]}'
api POST /plans '{"name": "Plus", "kind": "extended", "months": 84, "miles": 100000,
  "is_transferable": false, "deductible_cents": 10000, "parts": ["water-pump", "radio"]}'
api PUT $car '{"description": "2024 sedan", "first_owner": "Ada"}'
api POST $car/coverages '{"plan_id": 1, "starts_on": "2024-01-15", "start_miles": 0}'
api POST $car/coverages '{"plan_id": 2, "starts_on": "2024-01-15", "start_miles": 0}'

api POST $car/faults '{"description": "Coolant leak", "day": "2025-11-01", "miles": 35800}'
api POST $car/repair-orders '{"day": "2026-01-10", "miles": 38000}'
api POST /repair-orders/1/lines '{"part": "water-pump", "description": "Replace", "cents": 64010, "fault_id": 1}'
api POST /repair-orders/1/lines '{"part": "radio", "description": "Replace", "cents": 36033}'
api GET /repair-orders/1/estimate
api POST /repair-orders/1/close '{"day": "2026-01-11"}'
```

Basic pays $640.10 for the pump, Plus pays $260.33 for the radio, and Ada pays Plus's $100 deductible. The radio's line says of Basic: "The fault was first reported at 38,000 miles, past its limit of 36,000."

## Routes
Send a token as `Authorization: Bearer …`. Those marked * are for administrators, and the rest for any account. A field marked ? may be left out. Money is in cents, and days are YYYY-MM-DD.

| Route | Body, or what it does |
|-|-|
| `POST /accounts` * | `name`, `role` (`adviser` or `administrator`) |
| `POST /accounts/:id/token` * | Returns a new token, and ends the last one. Account 1 is refused, since its token is `ADMIN_TOKEN` |
| `PUT /parts/:code` * | `name`. A code has lower-case letters, digits, `-` and `_` |
| `POST /plans` * | `name`, `kind`, `months`?, `miles`?, `is_transferable`, `deductible_cents`, `parts` |
| `PATCH /plans/:id` * | `name`?, `deductible_cents`?, `parts`? |
| `PUT /vehicles/:vin` | `description`, `first_owner`. A VIN has capitals and digits |
| `POST /vehicles/:vin/coverages` * | `plan_id`, `starts_on`, `start_miles`, `bought_on`?, and for a repair guarantee its `parts` |
| `POST /vehicles/:vin/ownership-changes` | `day`, `owner` |
| `POST /vehicles/:vin/readings` | `day`, `miles` |
| `POST /vehicles/:vin/faults` | `description`, `day`, `miles` |
| `POST /vehicles/:vin/repair-orders` | `day` and `miles` on arrival |
| `POST /repair-orders/:id/lines` | `part`, `description`, `cents`, `fault_id`? |
| `GET /repair-orders/:id/estimate` | The shares, and each line's payer and reasons |
| `POST /repair-orders/:id/close` | `day`. Saves the estimate as the bill, and guarantees the repair |
| `POST /repair-orders/:id/reopen` * | Undoes the closing of the car's latest order |

- `GET` lists `/parts`, `/plans` and each of a car's five lists, by `?limit=` and `?after=`. It also shows a plan, a car or an order. `/healthz` needs no token.
- `DELETE` removes a mistake: an open order, `/repair-orders/:id/lines/:id`, or an item of a car's `coverages` *, `ownership-changes`, `readings` or `faults`, by its id.
- A plan's `kind` is `repair_guarantee`, `factory_basic`, `factory_powertrain` or `extended`. Its miles count from the coverage's `start_miles`, which is 0 for a plan that counts from new.
- A coverage's `bought_on` says whose it is, and it begins on the later of that day and `starts_on`. Left out, it's `starts_on`. Its months always count from `starts_on`.
- A `reason` for passing a plan over is `part_not_covered`, `not_started`, `reported_before_plan`, `past_date_limit`, `past_mileage_limit`, `car_sold` or `outranked`.
- A write that's sent again with the same `Idempotency-Key` header is done once. A refusal is `{"error": …}`, with a `code` or a `field` where one applies.

## What's proved
Of the estimate's record, as it's about to be sent or saved as a bill, for any coverages and lines that were loaded (`estimate`, in src/estimates.stet):
- A plan pays for a line only if the car's coverage under it lists the part, had started and been bought when the car arrived, and hadn't ended by date, mileage or sale when the fault was first reported. An extended plan also has to have started and been bought by that first report. That's by the report that the line names, or else the car's arrival, and nothing checks that the adviser named the right one.
- If any coverage meets those terms, the line names the one that comes first. Guarantees and factory warranties with no deductible come before all others. Otherwise it's a guarantee, then basic, powertrain and extended, then the lower deductible, then the older record.
- The customer pays nothing for a line if a guarantee or factory warranty with no deductible meets those terms.
- Every other coverage is listed once for the line, with a `reason` and a sentence that are true of it. That includes the dates and miles that it quotes, and whether it was outranked by a free warranty, by kind, by a lower deductible or by the older record.
- For all the lines that name a plan's id, the customer pays its deductible once, or the cost of those lines if that's less.
- Each line is paid for exactly, and no part of it is negative. Each plan that's named has one share, and no other has any. Each share, including the customer's, is the sum of its lines, and the shares add up to the total.

Of the steps before it (src/contracts.stet and coverage.stet):
- All of a plan's coverages get the same deductible, and each keeps the parts, days and limits of the row that was loaded.
- Of the sales that were loaded, the first after a coverage's `bought_on` ends it, unless its plan is transferable. It then applies to no fault first reported on or after the day of that sale.
- Reporting a fault sooner, or repairing it later, never makes a coverage stop applying, unless it's an extended plan and the report then comes before it began.

The proofs stop at the SQL on one side and the JSON on the other. They're about an estimate that's returned, so it's only tested that working one out doesn't fail, and one for a car with thousands of guarantees can (NOTES.md, question 12).

## What's only tested, or checked as it runs
- **Tested against a separate model:** what's stored and loaded, which includes a line's first report, a coverage's parts, limits and day of purchase, sales, the customer's name, and the guarantees that closing gives and reopening withdraws; which reason is given where several are true; which lines a deductible is taken from; the sentence that says who pays a line; the reports that an order offers; the JSON; and that a bill outlasts later changes. src/histories.tests takes 32 drawn histories of three cars through the routes, and compares them after each step with src/model.tests and books.tests. A plain `stet test` runs only a few of them, and `--thorough` runs them all.
- **Tested by examples and simulations:** roles, retries and requests that race; that every route that writes refuses a token that ends during its request; closing and reopening through crashes; that an upgrade gives stored coverages their `bought_on` and leaves closed bills alone; and an order of 200 lines for a car with 200 coverages (test/largest.py).
- **Checked on every estimate:** its coverages were loaded in the order of their ids, with none repeated. The proofs of "the older record" rely on that.
- **Checked by the database on every write:** account 1 has no stored token, the odometer never runs backward, a car has one open order and one for each day of arrival, and a closed order, its lines and its bill are neither changed nor removed unless it's reopened.
