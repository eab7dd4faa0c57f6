// An order's estimate: who pays for each line and why, and each payer's share.
import error
import json { Json }
import time { Date }
import server/db { Tx }
import server/http { SignedIn }
import server/verbs { Verbs }
import ./access
import ./bill { Charge, Item }
import ./choice { Verdict }
import ./contracts
import ./coverage { Coverage, Plan, Reading, Repair }
import ./explanations { PassedOver }
import ./orders { Line, Order }
import ./vehicles

// The largest order has 200 lines, and explains a hundred coverages or more for each.
pub const options = http.Options { cpu: 5s }

pub fn add_routes(edit router: http.Router<Text>) {
  router.with(options, group => group.query("GET /repair-orders/:id/estimate", show_estimate))
}

pub data Payer { coverage_id: Int, plan_id: Int, plan: Text }

// With no payer, the line is the customer's.
pub data EstimateLine {
  id: Int,
  part: Text,
  description: Text,
  cents: Int,
  first_reported: Reading,
  payer: Payer?,
  plan_cents: Int,
  customer_cents: Int,
  explanation: Text,
  passed_over: List<PassedOver>,
}

EstimateLine is Json { writes_null = true }

pub data PlanShare { plan: Plan, cents: Int, deductible_charged_cents: Int }
pub data CustomerShare { name: Text, cents: Int }

pub data Estimate {
  order_id: Int,
  vin: Text,
  arrived: Reading,
  closed_on: Date?,
  total_cents: Int,
  customer: CustomerShare,
  plans: List<PlanShare>,
  lines: List<EstimateLine>,
}

pub Estimate is Json { writes_null = true }

fn item_of(line: Line, order: Order) -> Item {
  Item {
    repair: Repair {
      part: line.part,
      arrived_on: order.arrived.day,
      first_reported: line.first_reported,
    },
    cents: line.cents,
  }
}

// Whether the line reports this verdict on the coverage.
spec fn reports(
  payer: Payer?,
  passed_over: [PassedOver],
  each: Coverage,
  verdict: Verdict,
) -> Bool {
  if verdict is :pays { return payer is some(named) and named.coverage_id == each.id }
  any passed in passed_over {
    passed.coverage_id == each.id and explanations.gives(passed.reason, verdict)
  }
}

fn explain(line: Line, repair: Repair, charge: Charge, coverages: [Coverage]) -> EstimateLine {
  proved require choice.is_right(charge.choice, coverages, repair)
  claim every at, each in coverages {
    reports(result.payer, result.passed_over, each, charge.choice.verdicts[at])
  }

  claim (result.payer is none) == (charge.choice.plan is none)
  claim result.passed_over.size == charge.choice.verdicts.count(verdict => verdict is not :pays)
  claim result.cents == line.cents
  claim result.plan_cents == charge.plan_cents and result.customer_cents == charge.customer_cents

  var payer: Payer? = none, passed_over = List<PassedOver>()
  for at, each in coverages {
    verdict = charge.choice.verdicts[at]
    match explanations.passed_over(each, verdict, charge.choice.plan, repair) {
      some(passed) => passed_over.push(passed)
      none => payer = Payer { coverage_id: each.id, plan_id: each.plan.id, plan: each.plan.name }
    }
  }

  EstimateLine {
    id: line.id,
    part: line.part,
    description: line.description,
    cents: line.cents,
    first_reported: line.first_reported,
    payer,
    plan_cents: charge.plan_cents,
    customer_cents: charge.customer_cents,
    explanation: explanations.who_pays(charge, repair),
    passed_over,
  }
}

fn estimate(order: Order, owner: Str, coverages: [Coverage], lines: [Line]) -> Estimate {
  proved require coverage.agree_on_terms(coverages)
  claim result.lines.size == lines.size

  // The customer is left with a line only if nothing covers it.
  claim every at, line in lines {
    repair = Repair {
      part: line.part,
      arrived_on: order.arrived.day,
      first_reported: line.first_reported,
    }

    (result.lines[at].payer is none)
      == every each in coverages { not coverage.covers(each, repair) }
  }

  // The record that's sent adds up, line by line and as a whole.
  claim every at, line in result.lines { line.plan_cents + line.customer_cents == lines[at].cents }
  claim result.total_cents == lines.sum(line => line.cents)
  claim result.plans.sum(share => share.cents) + result.customer.cents == result.total_cents
  claim every share in result.plans {
    share.deductible_charged_cents <= share.plan.deductible_cents
  }

  items = lines.map(line => item_of(line, order))
  divided = bill.divide(coverages, items)
  Estimate {
    order_id: order.id,
    vin: order.vin,
    arrived: order.arrived,
    closed_on: order.closed_on,
    total_cents: divided.total_cents,
    customer: CustomerShare { name: owner, cents: divided.customer_cents },
    plans: divided.shares.map(share => {
      PlanShare {
        plan: share.plan,
        cents: share.cents,
        deductible_charged_cents: share.deductible_cents,
      }
    }),
    lines: List.filled_by(lines.size, at => {
      explain(lines[at], items[at].repair, divided.charges[at], coverages)
    }),
  }
}

// Works out the order's estimate from the records as they are now.
pub fn work_out(edit tx: Tx, order: Order) -> Estimate {
  owner = vehicles.owner_on(edit tx, order.vin, order.arrived.day)
  coverages = contracts.coverages_of(edit tx, order.vin)
  estimate(order, owner, coverages, orders.lines_of(edit tx, order.id))
}

// A closed order's estimate is the one that was saved as its bill.
fn show_estimate(_: SignedIn<Text>, edit tx: Tx, id: Int) -> http.Response {
  saved = error.found(tx.one<Text?>("select bill from {access.orders()} where id = {id}"))
  http.json(200, saved else json.encode(work_out(edit tx, orders.find(edit tx, id))))
}
