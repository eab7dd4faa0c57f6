// An order's estimate: who pays for each line and why, and each payer's share.
import error
import json { Json }
import time { Date }
import server/db { Tx }
import server/http
import server/verbs { Verbs }
import ./access { Credential, Employee }
import ./bill { Charge, Item }
import ./choice { Verdict }
import ./contracts
import ./coverage { Coverage, Plan, Reading, Repair, covers }
import ./explanations { PassedOver }
import ./orders { Order }
import ./repair_lines { Work }
import ./reports { Judged }
import ./vehicles

// The largest order has 200 lines, and explains a hundred coverages or more for each.
pub const options = http.Options { cpu: 5s }

pub fn add_routes(edit router: http.Router<Credential>) {
  router.with(options, group => group.query("GET /repair-orders/:id/estimate", show_estimate))
}

pub data Payer { coverage_id: Int, plan_id: Int, plan: Text }

// With no payer, the line is the customer's. `fault_id` is the report that it's judged by.
pub data EstimateLine {
  id: Int,
  part: Text,
  description: Text,
  cents: Int,
  work: Work,
  fault_id: Int?,
  first_reported: Reading,
  payer: Payer?,
  plan_cents: Int,
  customer_cents: Int,
  explanation: Text,
  passed_over: List<PassedOver>,
}

EstimateLine is Json { writes_null = true }

// Work that was quoted and put off, which nobody pays for.
pub data DeferredLine {
  id: Int,
  part: Text,
  description: Text,
  cents: Int,
  fault_id: Int?,
  first_reported: Reading,
}

DeferredLine is Json { writes_null = true }

pub data PlanShare { plan: Plan, cents: Int, deductible_charged_cents: Int }
pub data CustomerShare { name: Text, cents: Int }

pub data Estimate {
  order_id: Int,
  vin: Text,
  arrived: Reading,
  closed_on: Date?,
  total_cents: Int,
  customer: CustomerShare,
  plans: List<PlanShare>,
  lines: List<EstimateLine>,
  deferred: List<DeferredLine>,
}

pub Estimate is Json { writes_null = true }

// ## What an estimate promises
// For claims. These read the record that's sent, and not the bill that it was made from.

spec fn repair_of(judged: Judged, order: Order) -> Repair {
  Repair {
    part: judged.line.part,
    arrived_on: order.arrived.day,
    first_reported: judged.first_reported,
  }
}

// Whether the payer that's named covers the repair, and comes before every other that does.
spec fn is_payer(payer: Payer, at: Int, coverages: [Coverage], repair: Repair) -> Bool {
  chosen = coverages.get(at) else return false
  payer.coverage_id == chosen.id
    and payer.plan_id == chosen.plan.id
    and payer.plan == chosen.plan.name
    and covers(chosen, repair)
    and every i, other in coverages {
      i == at or not covers(other, repair) or choice.comes_before(chosen, other)
    }
}

spec fn are_true_reasons(
  passed_over: [PassedOver],
  others: [Coverage],
  payer: Coverage?,
  repair: Repair,
) -> Bool {
  passed_over.size == others.size and every at, each in others {
    explanations.is_true_reason(passed_over[at], each, payer, repair)
  }
}

// The line names the right payer, or none if nothing covers it. It lists each other coverage once,
// with a true reason.
spec fn is_explained(sent: EstimateLine, coverages: [Coverage], repair: Repair) -> Bool {
  match sent.payer {
    none => (every each in coverages { not covers(each, repair) })
      and are_true_reasons(sent.passed_over, coverages, none, repair)
    some(payer) => any at, chosen in coverages {
      is_payer(payer, at, coverages, repair)
        and are_true_reasons(sent.passed_over, coverages.without(at), chosen, repair)
    }
  }
}

spec fn is_copy_of(sent: EstimateLine, judged: Judged) -> Bool {
  line = judged.line
  sent.id == line.id
    and sent.part == line.part
    and sent.description == line.description
    and sent.cents == line.cents
    and sent.work == line.work
    and sent.fault_id == judged.judged_by?.id
    and sent.first_reported == judged.first_reported
}

spec fn is_quote_of(sent: DeferredLine, judged: Judged) -> Bool {
  line = judged.line
  sent.id == line.id
    and sent.part == line.part
    and sent.description == line.description
    and sent.cents == line.cents
    and sent.fault_id == judged.judged_by?.id
    and sent.first_reported == judged.first_reported
}

// The line is paid for exactly, and wholly by the customer if it has no payer.
spec fn is_paid(sent: EstimateLine) -> Bool {
  sent.plan_cents >= 0
    and sent.customer_cents >= 0
    and sent.plan_cents + sent.customer_cents == sent.cents
    and (sent.payer is not none or sent.plan_cents == 0)
}

// Adds up an amount over the lines that name this plan as their payer.
spec fn sum_for(plan_id: Int, lines: [EstimateLine], amount: fn(EstimateLine) -> Int) -> Int {
  lines.sum(line => if line.payer?.plan_id == some(plan_id) { amount(line) } else { 0 })
}

// Lines that repeat the bill's charges have the same sums for each plan.
proof fn sums_are_kept(plan_id: Int, lines: [EstimateLine], charges: [Charge]) {
  require lines.size == charges.size
  require every at, sent in lines {
    sent.payer?.plan_id == charges[at].choice.plan?.id
      and sent.plan_cents == charges[at].plan_cents
      and sent.customer_cents == charges[at].customer_cents
      and sent.cents == sent.plan_cents + sent.customer_cents
  }

  claim sum_for(plan_id, lines, line => line.plan_cents) == bill.paid_by_plan(charges, plan_id)
  claim sum_for(plan_id, lines, line => line.customer_cents)
    == bill.deductible_paid(charges, plan_id)
  claim sum_for(plan_id, lines, line => line.cents)
    == bill.paid_by_plan(charges, plan_id) + bill.deductible_paid(charges, plan_id)
}

// ## Working it out

fn item_of(judged: Judged, order: Order) -> Item {
  Item {
    repair: Repair {
      part: judged.line.part,
      arrived_on: order.arrived.day,
      first_reported: judged.first_reported,
    },
    cents: judged.line.cents,
  }
}

fn explain(judged: Judged, repair: Repair, charge: Charge, coverages: [Coverage]) -> EstimateLine {
  proved require choice.is_right(charge.choice, coverages, repair)
  proved require coverage.are_in_recorded_order(coverages)
  claim is_explained(result, coverages, repair)
  claim result.payer?.plan_id == charge.choice.plan?.id
  claim is_copy_of(result, judged)
  claim result.plan_cents == charge.plan_cents and result.customer_cents == charge.customer_cents

  verdicts = charge.choice.verdicts
  payer_at = verdicts.find_where(verdict => verdict is :pays)
  chosen: read Coverage? = if payer_at is some(at) { coverages[at] } else { none }
  var passed_over = List<PassedOver>()
  for at, each in coverages {
    // The payer is skipped, so the reasons after it are one place behind their coverages.
    invariant passed_over.size
      == if payer_at is some(skipped) and skipped < at { at - 1 } else { at }
    invariant every i, passed in passed_over {
      place = if payer_at is some(skipped) and skipped <= i { i + 1 } else { i }
      explanations.is_true_reason(passed, coverages[place], chosen, repair)
    }

    if explanations.passed_over(each, verdicts[at], chosen, repair) is some(passed) {
      passed_over.push(passed)
    }
  }

  line = judged.line
  EstimateLine {
    id: line.id,
    part: line.part,
    description: line.description,
    cents: line.cents,
    work: line.work,
    fault_id: judged.judged_by?.id,
    first_reported: judged.first_reported,
    payer: chosen.map(each => Payer {
      coverage_id: each.id,
      plan_id: each.plan.id,
      plan: each.plan.name,
    }),
    plan_cents: charge.plan_cents,
    customer_cents: charge.customer_cents,
    explanation: explanations.who_pays(charge, repair),
    passed_over,
  }
}

fn quote(judged: Judged) -> DeferredLine {
  line = judged.line
  DeferredLine {
    id: line.id,
    part: line.part,
    description: line.description,
    cents: line.cents,
    fault_id: judged.judged_by?.id,
    first_reported: judged.first_reported,
  }
}

fn estimate(order: Order, owner: Str, coverages: [Coverage], all_lines: [Judged]) -> Estimate {
  proved require coverage.agree_on_terms(coverages), coverage.are_in_recorded_order(coverages)

  // Nobody pays for work that was put off. It's listed apart, as it was entered.
  claim every sent in result.lines { sent.work is not :deferred }
  claim result.plans.sum(share => share.cents) + result.customer.cents
    == all_lines.sum(each => if each.line.work is :deferred { 0 } else { each.line.cents })
  spec put_off = all_lines.filter(each => each.line.work is :deferred)
  claim result.deferred.size == put_off.size
  claim every at, sent in result.deferred { is_quote_of(sent, put_off[at]) }

  // The other claims are about the lines that aren't put off.
  spec lines = all_lines.filter(each => each.line.work is not :deferred)
  claim result.lines.size == lines.size

  // Each line names the right payer, and gives a true reason for passing over each other coverage.
  claim every at, judged in lines {
    is_explained(result.lines[at], coverages, repair_of(judged, order))
  }

  // The customer is left with a line only if nothing covers it.
  claim every at, judged in lines {
    (result.lines[at].payer is none)
      == every each in coverages { not covers(each, repair_of(judged, order)) }
  }

  // Nothing pays for a visit from before it started or was bought, and an extended plan doesn't pay
  // for a fault that was first reported before then.
  claim every sent in result.lines {
    every each in coverages {
      if sent.payer?.coverage_id == some(each.id) {
        each.starts_on <= order.arrived.day and each.bought_on <= order.arrived.day
      }
    }
  }

  claim every sent in result.lines {
    every each in coverages {
      if sent.payer?.coverage_id == some(each.id) and each.plan.kind is :extended {
        each.starts_on <= sent.first_reported.day and each.bought_on <= sent.first_reported.day
      }
    }
  }

  // The customer pays nothing for a line that a free guarantee or factory warranty covers.
  claim every at, judged in lines {
    every each in coverages {
      is_free = each.plan.kind is not :extended and each.plan.deductible_cents == 0
      if is_free and covers(each, repair_of(judged, order)) { result.lines[at].customer_cents == 0 }
    }
  }

  // It repeats the order and its lines, and each line is paid for exactly.
  claim result.order_id == order.id and result.vin == order.vin and result.customer.name == owner
  claim result.arrived == order.arrived and result.closed_on == order.closed_on
  claim every at, sent in result.lines { is_copy_of(sent, lines[at]) and is_paid(sent) }

  // For a plan's lines the customer pays its deductible once, or their cost if that's less.
  claim every each in coverages {
    sum_for(each.plan.id, result.lines, line => line.customer_cents)
      == min(each.plan.deductible_cents, sum_for(each.plan.id, result.lines, line => line.cents))
  }

  // Each plan that's named as a payer has one share, and no other plan has any.
  claim every sent in result.lines {
    sent.payer is none or any share in result.plans { sent.payer?.plan_id == some(share.plan.id) }
  }

  claim every i, a in result.plans {
    every j, b in result.plans { i == j or a.plan.id != b.plan.id }
  }

  claim every share in result.plans {
    (any sent in result.lines { sent.payer?.plan_id == some(share.plan.id) })
      and any each in coverages { each.plan == share.plan }
  }

  // Each share is the sum of its lines, and the shares add up to the total.
  claim every share in result.plans {
    share.cents == sum_for(share.plan.id, result.lines, line => line.plan_cents)
      and share.deductible_charged_cents
        == sum_for(share.plan.id, result.lines, line => line.customer_cents)
  }

  claim result.customer.cents == result.lines.sum(line => line.customer_cents)
  claim result.total_cents == lines.sum(each => each.line.cents)
  claim result.plans.sum(share => share.cents) + result.customer.cents == result.total_cents
  claim every share in result.plans {
    share.deductible_charged_cents <= share.plan.deductible_cents
  }

  billed = all_lines.filter(each => each.line.work is not :deferred)
  items = billed.map(judged => item_of(judged, order))
  divided = bill.divide(coverages, items)
  explained = List.filled_by(billed.size, at => {
    explain(billed[at], items[at].repair, divided.charges[at], coverages)
  })

  prove every sent in explained {
    sent.payer is none or any share in divided.shares { sent.payer?.plan_id == some(share.plan.id) }
  }

  prove explained.sum(line => line.customer_cents) == divided.customer_cents
  prove every each in coverages {
    sum_for(each.plan.id, explained, line => line.customer_cents)
      == min(each.plan.deductible_cents, sum_for(each.plan.id, explained, line => line.cents))
  } by {
    sums_are_kept(each.plan.id, explained, divided.charges)
  }

  prove every share in divided.shares {
    share.cents == sum_for(share.plan.id, explained, line => line.plan_cents)
      and share.deductible_cents == sum_for(share.plan.id, explained, line => line.customer_cents)
  } by {
    sums_are_kept(share.plan.id, explained, divided.charges)
  }

  Estimate {
    order_id: order.id,
    vin: order.vin,
    arrived: order.arrived,
    closed_on: order.closed_on,
    total_cents: divided.total_cents,
    customer: CustomerShare { name: owner, cents: divided.customer_cents },
    plans: divided.shares.map(share => {
      PlanShare {
        plan: share.plan,
        cents: share.cents,
        deductible_charged_cents: share.deductible_cents,
      }
    }),
    lines: explained,
    deferred: all_lines.filter(each => each.line.work is :deferred).map(each => quote(each)),
  }
}

// Works out the order's estimate from the records as they are now.
pub fn work_out(edit tx: Tx, order: Order, lines: [Judged]) -> Estimate {
  owner = vehicles.owner_on(edit tx, order.vin, order.arrived.day)
  coverages = contracts.coverages_of(edit tx, order.vin)
  estimate(order, owner, coverages, lines)
}

// A closed order's estimate is the one that was saved as its bill.
fn show_estimate(_: Employee, edit tx: Tx, id: Int) -> http.Response {
  saved = error.found(tx.one<Text?>("select bill from {access.orders()} where id = {id}"))
  if saved is some(text) { return http.json(200, text) }

  order = orders.find(edit tx, id)
  lines = repair_lines.judge_now(edit tx, order)
  http.json(200, json.encode(work_out(edit tx, order, lines)))
}
