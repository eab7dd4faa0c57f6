import ./examples { repair, warranty }

fn item(part: Str, cents: Cents) -> Item { Item { repair: repair(part), cents } }

fn customer_parts(bill: Bill) -> List<Int> { bill.charges.map(each => Int(each.customer_cents)) }

test "a deductible is spread over a plan's lines until it's met" {
  items = [item("pump", 60_00), item("tire", 90_00), item("radio", 70_00), item("pump", 5_01)]
  bill = divide([warranty(1, :extended, 100_00)], items)
  expect customer_parts(bill) == [60_00, 90_00, 40_00, 0]
  expect bill.shares.map(share => (share.cents, share.deductible_cents)) == [(35_01, 100_00)]
  expect (bill.customer_cents, bill.total_cents) == (190_00, 225_01)
}

test "a repair that costs less than the deductible costs just its price" {
  bill = divide([warranty(1, :extended, 100_00)], [item("pump", 30_00)])
  expect bill.customer_cents == 30_00 and bill.shares[0].cents == 0
}

test "each plan that pays has its own deductible, and one that's passed over has none" {
  coverages = [
    Coverage { ..warranty(1, :factory_powertrain, 50_00), parts: ["pump"] },
    warranty(2, :extended, 100_00),
    warranty(3, :extended, 200_00),
  ]

  bill = divide(coverages, [item("pump", 500_00), item("radio", 500_00)])
  expect customer_parts(bill) == [50_00, 100_00]
  expect bill.shares.map(share => share.plan.id) == [1, 2]
}

test "two guarantees under one plan share its deductible" {
  first = Coverage { ..warranty(1, :repair_guarantee, 25_00), parts: ["pump"] }
  second = Coverage { ..copy first, id: 2, parts: ["radio"] }
  bill = divide([first, second], [item("pump", 100_00), item("radio", 100_00)])
  expect customer_parts(bill) == [25_00, 0] and bill.shares.size == 1
}

test "two plans that differ only in their ids each have a deductible" {
  first = Coverage { ..warranty(1, :extended, 25_00), parts: ["pump"] }
  second = Coverage {
    ..copy first,
    id: 2,
    plan: Plan { ..copy first.plan, id: 2 },
    parts: ["radio"],
  }

  bill = divide([first, second], [item("pump", 100_00), item("radio", 100_00)])
  expect customer_parts(bill) == [25_00, 25_00] and bill.shares.size == 2
}

test "an empty order costs nothing" {
  expect divide([warranty(1, :extended, 100_00)], [])
    == Bill { charges: [], shares: [], customer_cents: 0, total_cents: 0 }
}

type Part = pump | radio | tire

test "the order of the lines doesn't change what the customer pays" (
  lines: List<(Part, u8)>,
  a: u8,
  b: u8,
) {
  coverages = [
    Coverage { ..warranty(1, :factory_basic, a), parts: ["pump"] },
    warranty(2, :extended, b),
  ]
  items = lines.map(((part, cents)) => item(part.name, cents))
  expect divide(coverages, items).customer_cents
    == divide(coverages, items.reversed()).customer_cents
}
