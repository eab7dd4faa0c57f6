// Chooses who pays for one repair line, and keeps the reason for passing over each other coverage.
import ./coverage { Coverage, Exclusion, Plan, Repair, covers, is_true_of }

// A coverage is outranked if it applies, but another comes first.
pub type Verdict = pays | outranked | excluded(Exclusion)

// There's a verdict for each of the car's coverages, in their order. With no plan, the customer
// pays.
pub data Choice { plan: Plan?, verdicts: List<Verdict> }

pub spec fn is_free_warranty(plan: Plan) -> Bool {
  plan.deductible_cents == 0
    and plan.kind is :repair_guarantee | :factory_basic | :factory_powertrain
}

// The order of payers, for claims: guarantees and factory warranties with no deductible come first.
// Otherwise it's by kind, then the lower deductible, then the older record.
pub spec fn comes_before(a: Coverage, b: Coverage) -> Bool {
  if is_free_warranty(a.plan) != is_free_warranty(b.plan) { return is_free_warranty(a.plan) }
  if a.plan.kind.rank != b.plan.kind.rank { return a.plan.kind.rank < b.plan.kind.rank }
  if a.plan.deductible_cents != b.plan.deductible_cents {
    return a.plan.deductible_cents < b.plan.deductible_cents
  }

  a.id < b.id
}

// All that a choice promises.
pub spec fn is_right(choice: Choice, coverages: [Coverage], repair: Repair) -> Bool {
  verdicts = choice.verdicts
  verdicts.size == coverages.size
    and (choice.plan is none) == (every each in coverages { not covers(each, repair) })
    and (choice.plan is none) == (every verdict in verdicts { verdict is not :pays })
    and every at, each in coverages {
      match verdicts[at] {
        :pays => covers(each, repair)
          and choice.plan == some(each.plan)
          and (every other in coverages {
            not covers(other, repair) or not comes_before(other, each)
          })
          and (every i, verdict in verdicts { i == at or verdict is not :pays })
        :outranked => covers(each, repair)
        :excluded(exclusion) => is_true_of(exclusion, each, repair)
      }
    }
}

fn precedence(each: Coverage) -> (Int, Int, Int, Int) {
  goes_first = each.plan.deductible_cents == 0 and each.plan.kind is not :extended
  (if goes_first { 0 } else { 1 }, each.plan.kind.rank, each.plan.deductible_cents, each.id)
}

// Whether `best` is the position of the payer among the first `count` coverages.
spec fn is_best(best: Int?, coverages: [Coverage], repair: Repair, count: Int) -> Bool {
  (if best is some(at) {
    0 <= at < count and at < coverages.size and covers(coverages[at], repair)
  } else {
    true
  })
    and every i, each in coverages {
      i >= count
        or not covers(each, repair)
        or (best is some(at) and not comes_before(each, coverages[at]))
    }
}

// Returns the position of the coverage that pays.
fn find_payer(coverages: [Coverage], repair: Repair) -> Int? {
  claim is_best(result, coverages, repair, coverages.size)

  var best: Int? = none
  for at, each in coverages {
    // `best` is the payer among the coverages seen so far.
    invariant is_best(best, coverages, repair, at)

    if each.exclusion(repair) is not none { continue }
    if best is some(leader) and precedence(coverages[leader]) <= precedence(each) { continue }
    best = at
  }

  best
}

pub fn choose(coverages: [Coverage], repair: Repair) -> Choice {
  claim is_right(result, coverages, repair)

  payer = find_payer(coverages, repair)
  verdicts = List.filled_by(coverages.size, at => {
    if coverages[at].exclusion(repair) is some(exclusion) { return Verdict.excluded(exclusion) }
    if payer == some(at) { Verdict.pays } else { Verdict.outranked }
  })

  Choice { plan: payer.map(at => coverages[at].plan), verdicts }
}
