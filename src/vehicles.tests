import keys
import server/scenarios
import ./helpers { add_adviser, add_car, car, sell, with_server }

with scenarios
with keys.Keys, KeyChecks = helpers.server_keys()

test "the owner is the latest buyer, in whatever order the sales are entered" {
  with_server(() => {
    ann = add_adviser("ann")
    expect ann.get(car).status() == 404 and sell(ann, "2026-05-01", "Cy").status() == 404
    add_car(ann)
    expect ann.get(car).text_at("owner") == "Ada"

    latest = sell(ann, "2026-05-01", "Cy").int_at("id")
    expect sell(ann, "2025-05-01", "Bo").status() == 201
    expect ann.get(car).text_at("owner") == "Cy"
    expect ann.get("{car}/ownership-changes").text_at("items.0.owner") == "Bo"

    expect ann.delete("/vehicles/OTHER/ownership-changes/{latest}").status() == 404
    expect ann.delete("{car}/ownership-changes/{latest}").status() == 204
    expect ann.get(car).text_at("owner") == "Bo"
  })
}

test "a sale needs a day of its own, which has begun somewhere" {
  with_server(() => {
    ann = add_adviser("ann")
    add_car(ann)
    expect sell(ann, "2027-03-01", "Bo").status() == 201
    expect sell(ann, "2027-03-01", "Cy").text_at("code") == "already_sold"
    expect sell(ann, "0000-01-01", "Cy").status() == 400
    expect sell(ann, "2027-03-02", "Cy").text_at("code") == "future_day"

    scenarios.wait(1h)  // It's now past 10:00 UTC, which is midnight in Kiribati.
    expect sell(ann, "2027-03-02", "Cy").status() == 201
  })
}
