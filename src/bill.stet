// Divides one visit's cost among its payers.
import ./choice { Choice }
import ./coverage { Cents, Coverage, Plan, Repair, agree_on_terms }

pub data Item { repair: Repair, cents: Cents }

// One line's division. If a plan pays, the customer's part goes toward that plan's deductible.
pub data Charge { choice: Choice, plan_cents: Cents, customer_cents: Cents }

// What a plan pays for the whole visit, and how much of its deductible the customer pays.
pub data Share { plan: Plan, cents: Int, deductible_cents: Int }

// There's a charge for each item, in their order.
pub data Bill { charges: List<Charge>, shares: List<Share>, customer_cents: Int, total_cents: Int }

pub spec fn paid_by_plan(charges: [Charge], plan_id: Int) -> Int {
  charges.sum(charge => if charge.choice.plan?.id == some(plan_id) { charge.plan_cents } else { 0 })
}

pub spec fn deductible_paid(charges: [Charge], plan_id: Int) -> Int {
  charges.sum(charge => if charge.choice.plan?.id == some(plan_id) {
    charge.customer_cents
  } else {
    0
  })
}

// The deductible is paid once and in full, unless the plan's lines cost less than that.
spec fn pays_deductible_once(charges: [Charge], plan: Plan) -> Bool {
  paid = deductible_paid(charges, plan.id)
  paid == min(plan.deductible_cents, paid + paid_by_plan(charges, plan.id))
}

spec fn is_charge_for(charge: Charge, item: Item, coverages: [Coverage]) -> Bool {
  choice.is_right(charge.choice, coverages, item.repair)
    and charge.plan_cents + charge.customer_cents == item.cents
    and (charge.choice.plan is not none or charge.plan_cents == 0)
}

// A deductible belongs to the plan and not to the coverage, so two guarantees under one plan share
// it. It's taken from the plan's lines in order, until it has been met.
fn next_charge(earlier: [Charge], take chosen: Choice, cents: Cents) -> Charge {
  plan = chosen.plan else return Charge { choice: chosen, plan_cents: 0, customer_cents: cents }
  paid =
    earlier.sum(each => if each.choice.plan?.id == some(plan.id) { each.customer_cents } else { 0 })
  due = min(plan.deductible_cents - paid, cents)
  Charge { choice: chosen, plan_cents: cents - due, customer_cents: due }
}

fn charge_items(coverages: [Coverage], items: [Item]) -> List<Charge> {
  proved require agree_on_terms(coverages)
  claim result.size == items.size
  claim every at, item in items { is_charge_for(result[at], item, coverages) }
  claim every each in coverages { pays_deductible_once(result, each.plan) }
  claim result.sum(each => each.plan_cents) + result.sum(each => each.customer_cents)
    == items.sum(item => item.cents)

  var charges = List<Charge>()
  for at, item in items {
    invariant charges.size == at
    invariant every i in 0..at { is_charge_for(charges[i], items[i], coverages) }
    invariant every each in coverages { pays_deductible_once(charges, each.plan) }

    charges.push(next_charge(charges, choice.choose(coverages, item.repair), item.cents))
  }

  charges
}

// Each plan that's chosen for a line has one share, which is the sum of its lines. No other has
// any.
spec fn are_shares_of(shares: [Share], charges: [Charge]) -> Bool {
  (every share in shares {
    share.cents == paid_by_plan(charges, share.plan.id)
      and share.deductible_cents == deductible_paid(charges, share.plan.id)
      and any charge in charges { charge.choice.plan == some(share.plan) }
  })
    and (every i, a in shares {
      every j, b in shares { i == j or a.plan.id != b.plan.id }
    })
    and every charge in charges {
      charge.choice.plan is none
        or any share in shares { charge.choice.plan?.id == some(share.plan.id) }
    }
}

fn share_out(charges: [Charge]) -> List<Share> {
  proved require every charge in charges {
    charge.choice.plan is not none or charge.plan_cents == 0
  }

  claim are_shares_of(result, charges)
  claim result.sum(share => share.cents) == charges.sum(charge => charge.plan_cents)

  var shares = List<Share>()
  for at, charge in charges {
    invariant are_shares_of(shares, charges[..at])

    plan = charge.choice.plan else continue
    if shares.find_where(share => share.plan.id == plan.id) is some(found) {
      shares[found].cents += charge.plan_cents
      shares[found].deductible_cents += charge.customer_cents
    } else {
      shares.push(Share { plan, cents: charge.plan_cents, deductible_cents: charge.customer_cents })
    }
  }

  shares
}

pub fn divide(coverages: [Coverage], items: [Item]) -> Bill {
  proved require agree_on_terms(coverages)

  // Each line has the right payer, and is paid for exactly.
  claim result.charges.size == items.size
  claim every at, item in items { is_charge_for(result.charges[at], item, coverages) }

  claim every each in coverages { pays_deductible_once(result.charges, each.plan) }

  // A line that a free warranty covers costs the customer nothing.
  claim every at, item in items {
    every each in coverages {
      if choice.is_free_warranty(each.plan) and coverage.covers(each, item.repair) {
        result.charges[at].customer_cents == 0
      }
    }
  }

  // The shares agree with the lines, and add up to the total.
  claim are_shares_of(result.shares, result.charges)
  claim result.customer_cents == result.charges.sum(charge => charge.customer_cents)
  claim result.total_cents == items.sum(item => item.cents)
  claim result.shares.sum(share => share.cents) + result.customer_cents == result.total_cents

  // Having coverage never costs the customer extra, and no payer is owed money.
  claim 0 <= result.customer_cents <= result.total_cents
  claim every share in result.shares {
    share.cents >= 0 and 0 <= share.deductible_cents <= share.plan.deductible_cents
  }

  charges = charge_items(coverages, items)
  shares = share_out(charges)
  customer_cents = charges.sum(charge => charge.customer_cents)
  Bill { charges, shares, customer_cents, total_cents: items.sum(item => item.cents) }
}
