import json
import keys
import server/scenarios { TestClient }
import ./helpers {
  add_adviser, add_car, car, plus, pump_order, sell, set_up_with, shares, with_server,
}

with scenarios
with keys.Keys, KeyChecks = helpers.server_keys()

test "the owner is the latest buyer, in whatever order the sales are entered" {
  with_server(() => {
    ann = add_adviser("ann")
    expect ann.get(car).status() == 404 and sell(ann, "2026-05-01", "Cy").status() == 404
    add_car(ann)
    expect ann.get(car).text_at("owner") == "Ada"

    latest = sell(ann, "2026-05-01", "Cy").int_at("id")
    expect sell(ann, "2025-05-01", "Bo").status() == 201
    expect ann.get(car).text_at("owner") == "Cy"
    expect ann.get("{car}/ownership-changes").text_at("items.0.owner") == "Bo"

    expect ann.delete("/vehicles/OTHER/ownership-changes/{latest}").status() == 404
    expect ann.delete("{car}/ownership-changes/{latest}").status() == 204
    expect ann.get(car).text_at("owner") == "Bo"
  })
}

test "a sale needs a day of its own, which has begun somewhere" {
  with_server(() => {
    ann = add_adviser("ann")
    add_car(ann)
    expect sell(ann, "2027-03-01", "Bo").status() == 201
    expect sell(ann, "2027-03-01", "Cy").text_at("code") == "already_sold"
    expect sell(ann, "0000-01-01", "Cy").status() == 400
    expect sell(ann, "2027-03-02", "Cy").text_at("code") == "future_day"

    scenarios.wait(1h)  // It's now past 10:00 UTC, which is midnight in Kiribati.
    expect sell(ann, "2027-03-02", "Cy").status() == 201
  })
}

fn expect_sold(ann: TestClient, order: Str, on: Str, customer: Str) {
  estimate = ann.get("{order}/estimate")
  expect estimate.text_at("lines.0.passed_over.0.reason") == "car_sold"
  expect estimate.text_at("lines.0.passed_over.0.explanation").ends_with("sold on {on}.")
  expect estimate.text_at("customer.name") == customer
  expect estimate.int_at("customer.cents") == 900_00
}

test "a sale to the car's owner ends no plan, going by the records as they now stand" {
  with_server(() => {
    ann = set_up_with(plus)
    order = pump_order(ann, "2024-03-01", 40_000)
    expect sell(ann, "2023-01-01", "Ada").status() == 201
    expect ann.get("{car}/ownership-changes").text_at("items.0.owner") == "Ada"
    expect shares(ann, order) == ["Plus 80000", "Ada 10000"]

    to_ben = sell(ann, "2022-06-01", "Ben").int_at("id")
    expect_sold(ann, order, "2022-06-01", "Ada")
    expect ann.delete("{car}/ownership-changes/{to_ben}").status() == 204
    expect shares(ann, order) == ["Plus 80000", "Ada 10000"]

    expect sell(ann, "2023-06-01", "Ben").status() == 201
    expect_sold(ann, order, "2023-06-01", "Ben")
  })
}

test "a sale ends a plan unless the names are exactly the same, and the first can be corrected" {
  with_server(() => {
    ann = set_up_with(plus)
    order = pump_order(ann, "2024-03-01", 40_000)
    buyer = each("ada", "Ada ", "Ada (junior)")
    expect sell(ann, "2023-01-01", buyer).status() == 201
    expect_sold(ann, order, "2023-01-01", buyer)

    details = json.object().put("description", "2024 sedan").put("first_owner", buyer)
    expect ann.put(car, details.finish()).status() == 204
    expect ann.get("{order}/estimate").int_at("customer.cents") == 100_00
  })
}

// Each of these days may have a sale. Plus was bought on the second, and the car arrives on the
// last.
const days: List<Text> = ["2021-06-01", "2022-01-15", "2022-01-16", "2022-01-17", "2024-03-01"]

type Buyer = ada | ben | cy

table name_of(buyer: Buyer) -> Str {
  :ada => "Ada"
  :ben => "Ben"
  :cy  => "Cy"
}

test "whatever sales are entered, a plan lasts until someone other than its holder has the car" (
  buyers: [Buyer?; 5],
  is_entered_backward: Bool,
) {
  with_server(() => {
    ann = set_up_with(plus)
    order = pump_order(ann, "2024-03-01", 40_000)
    for turn in 0..days.size {
      at = if is_entered_backward { days.size - 1 - turn } else { turn }
      if buyers[at] is some(buyer) { expect sell(ann, days[at], name_of(buyer)).status() == 201 }
    }

    holder = buyers[1] else buyers[0] else Buyer.ada
    estimate = ann.get("{order}/estimate")
    if buyers[2..].find_where(each => each is some(buyer) and buyer != holder) is some(at) {
      expect estimate.text_at("lines.0.passed_over.0.explanation")
        .ends_with("sold on {days[2 + at]}.")
    } else {
      expect estimate.int_at("customer.cents") == 100_00
    }
  })
}
