import ./examples { day, repair, warranty }

test "a coverage ends after its last day or its last mile, whichever comes first" {
  basic = warranty(1)
  expect basic.exclusion(repair("pump", "2027-01-15", 36_000)) is none
  expect basic.exclusion(repair("pump", "2027-01-16", 10)) == :past_date_limit(day("2027-01-15"))
  expect basic.exclusion(repair("pump", "2024-06-01", 36_001)) == :past_mileage_limit(36_000)
}

test "a coverage applies from its first day, and only to its parts" {
  basic = warranty(1)
  expect basic.exclusion(repair("pump", "2024-01-15", 0)) is none
  expect basic.exclusion(repair("pump", "2024-01-14", 0)) == :not_started(day("2024-01-15"))
  expect basic.exclusion(repair("tire")) == :part_not_covered
}

test "every kind begins once it's bought, and only an extended plan refuses an older fault" {
  kind = each(Kind.all)
  bought = Coverage { ..warranty(1, kind), bought_on: day("2025-06-01") }
  expect bought.exclusion(repair("pump", "2025-06-01")) is none
  expect bought.exclusion(repair("pump", "2025-05-31")) == :not_started(day("2025-06-01"))

  older = Repair { ..repair("pump", "2025-05-31"), arrived_on: day("2025-06-01") }
  expect bought.exclusion(older)
    == if kind is :extended {
      some(Exclusion.reported_before_plan(day("2025-06-01")))
    } else {
      none
    }
}

test "a fault that was reported in time is honored years later" {
  late = Repair { ..repair("pump", "2027-01-15", 36_000), arrived_on: day("2031-05-05") }
  expect warranty(1).exclusion(late) is none
}

test "a limit that's left out never ends a coverage" {
  expect Coverage { ..warranty(1), last_day: none }.exclusion(repair("pump", "9999-12-31")) is none
  expect Coverage { ..warranty(1), last_mile: none }.exclusion(repair("pump", miles: 900_000))
    is none
}

test "a sale ends a coverage from the day of the sale" {
  sold = Coverage { ..warranty(1), ended_by_sale_on: day("2025-03-01") }
  expect sold.exclusion(repair("pump", "2025-02-28")) is none
  expect sold.exclusion(repair("pump", "2025-03-01")) == :car_sold(day("2025-03-01"))
}

test "only the first handover after the purchase counts, in whatever order they come" {
  handovers = ["2026-01-01", "2023-01-01", "2025-01-01", "2024-01-15"].map(text => day(text))
  expect first_handover_after(day("2024-01-15"), handovers) == day("2025-01-01")
  expect first_handover_after(day("2026-01-01"), handovers) is none
  expect first_handover_after(day("2026-01-01"), []) is none
}
