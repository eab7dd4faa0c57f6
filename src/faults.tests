import keys
import server/scenarios
import ./helpers { add_adviser, add_car, car, report, set_up, with_server }

with scenarios
with keys.Keys, KeyChecks = helpers.server_keys()

test "a fault's report says who entered it, and counts as an odometer reading" {
  with_server(() => {
    ann = add_adviser("ann")
    add_car(ann)
    id = report(ann, "2026-01-01", 20_000).int_at("id")
    expect report(ann, "2026-02-01", 19_000).status() == 409

    listed = ann.get("{car}/faults")
    expect listed.int_at("items.size") == 1 and listed.int_at("items.0.miles") == 20_000
    expect listed.int_at("items.0.entered_by") == 2
    expect listed.text_at("items.0.entered_at").starts_with("2027-03-01")

    // Its reading only goes when it does.
    reading_id = ann.get("{car}/readings").int_at("items.0.id")
    expect ann.delete("{car}/readings/{reading_id}").status() == 409
    expect ann.delete("/vehicles/OTHER/faults/{id}").status() == 404
    expect ann.delete("{car}/faults/{id}").status() == 204
    expect ann.get("{car}/readings").int_at("items.size") == 0
  })
}

test "a report shows its part, which has to be in the catalog, or null" {
  with_server(() => {
    ann = set_up()
    refused = report(ann, "2026-01-01", 20_000, part: "pmup")
    expect refused.status() == 400 and refused.text_at("field") == "part"
    expect ann.get("{car}/readings").int_at("items.size") == 0

    _ = report(ann, "2026-01-01", 20_000, part: "pump")
    _ = report(ann, "2026-01-01", 20_000)
    listed = ann.get("{car}/faults")
    expect [0, 1].map(at => listed.json_at("items.{at}.part")) == [`"pump"`, "null"]
  })
}
