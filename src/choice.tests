import ./examples { day, repair, warranty }

fn four_kinds() -> List<Coverage> {
  [
    Coverage { ..warranty(1, :extended), last_mile: 100_000 },
    Coverage { ..warranty(2, :factory_powertrain), last_mile: 60_000 },
    warranty(3, :factory_basic),
    Coverage { ..warranty(4, :repair_guarantee), last_mile: 12_000 },
  ]
}

fn payer_at(coverages: [Coverage], miles: Int) -> Int? {
  choose(coverages, repair("pump", miles: miles)).plan?.id
}

test "each kind takes over as the one before it runs out" {
  expect payer_at(four_kinds(), 12_000) == 4
  expect payer_at(four_kinds(), 12_001) == 3
  expect payer_at(four_kinds(), 36_001) == 2
  expect payer_at(four_kinds(), 60_001) == 1
  expect payer_at(four_kinds(), 100_001) is none
}

test "every coverage gets a verdict" {
  expect choose(four_kinds(), repair("pump", miles: 40_000)).verdicts == [
    :outranked,
    :pays,
    :excluded(:past_mileage_limit(36_000)),
    :excluded(:past_mileage_limit(12_000)),
  ]
}

test "within a kind the lower deductible pays, and then the older record" {
  expect payer_at([warranty(1, :extended, 100), warranty(2, :extended, 50)], 0) == 2
  expect payer_at([warranty(2, :extended, 50), warranty(1, :extended, 50)], 0) == 1
}

test "free guarantees and factory warranties come first, and then the others by kind" {
  in_order = [
    warranty(8, :repair_guarantee),
    warranty(7, :factory_basic),
    warranty(6, :factory_powertrain),
    warranty(5, :repair_guarantee, 3),
    warranty(4, :factory_basic, 2),
    warranty(3, :factory_powertrain, 1),
    warranty(2, :extended),
    warranty(1, :extended, 1),
  ]

  for at, first in in_order { expect payer_at(in_order[at..].reversed(), 0) == first.id }
}

test "the customer pays if the car has no coverage" {
  expect choose([], repair("pump")) == Choice { plan: none, verdicts: [] }
}
