// Values for the tests of the rules.
import time { Date }
import ./coverage { Cents, Coverage, Kind, Plan, Reading, Repair }

pub fn day(text: Str) -> Date { Date.parse(text) else panic("that isn't a date") }

// Covers the pump and the radio for 36 months or 36,000 miles. Its plan has the same id.
pub fn warranty(id: Int, kind: Kind = :factory_basic, deductible_cents: Cents = 0) -> Coverage {
  Coverage {
    id,
    plan: Plan { id, name: "Plan {id}", kind, deductible_cents },
    parts: ["pump", "radio"],
    starts_on: day("2024-01-15"),
    bought_on: day("2024-01-15"),
    last_day: day("2027-01-15"),
    last_mile: 36_000,
  }
}

// A repair whose fault is first reported as the car arrives.
pub fn repair(part: Str, on: Str = "2025-06-01", miles: Int = 20_000) -> Repair {
  Repair { part, arrived_on: day(on), first_reported: Reading { day: day(on), miles } }
}
