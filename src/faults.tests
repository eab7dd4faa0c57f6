import keys
import server/scenarios
import ./helpers {
  add_adviser, add_car, car, close_order, dismiss, enter_line, new_order, report, set_up,
  with_server,
}

with scenarios
with keys.Keys, KeyChecks = helpers.server_keys()

test "a fault's report says who entered it, and counts as an odometer reading" {
  with_server(() => {
    ann = add_adviser("ann")
    add_car(ann)
    id = report(ann, "2026-01-01", 20_000).int_at("id")
    expect report(ann, "2026-02-01", 19_000).status() == 409

    listed = ann.get("{car}/faults")
    expect listed.int_at("items.size") == 1 and listed.int_at("items.0.miles") == 20_000
    expect listed.int_at("items.0.entered_by") == 2
    expect listed.text_at("items.0.entered_at").starts_with("2027-03-01")

    // Its reading only goes when it does.
    reading_id = ann.get("{car}/readings").int_at("items.0.id")
    expect ann.delete("{car}/readings/{reading_id}").status() == 409
    expect ann.delete("/vehicles/OTHER/faults/{id}").status() == 404
    expect ann.delete("{car}/faults/{id}").status() == 204
    expect ann.get("{car}/readings").int_at("items.size") == 0
  })
}

test "a report shows its part, which has to be in the catalog, or null" {
  with_server(() => {
    ann = set_up()
    refused = report(ann, "2026-01-01", 20_000, part: "pmup")
    expect refused.status() == 400 and refused.text_at("field") == "part"
    expect ann.get("{car}/readings").int_at("items.size") == 0

    _ = report(ann, "2026-01-01", 20_000, part: "pump")
    _ = report(ann, "2026-01-01", 20_000)
    listed = ann.get("{car}/faults")
    expect [0, 1].map(at => listed.json_at("items.{at}.part")) == [`"pump"`, "null"]
  })
}

test "a dismissed report shows who did that, and only the lines that named it keep it" {
  with_server(() => {
    ann = set_up()
    add_car(ann, "/vehicles/OTHER")
    (named, unnamed) = (
      report(ann, "2026-01-01", 20_000).int_at("id"),
      report(ann, "2026-01-01", 20_000).int_at("id"),
    )
    order = new_order(ann, "2026-02-01", 21_000)
    _ = enter_line(ann, order, "pump", 500_00, named)
    expect dismiss(ann, named, "/vehicles/OTHER").status() == 404
    expect ann.get("{car}/faults").json_at("items.0.dismissed_by") == "null"

    for id in [named, unnamed] {
      expect dismiss(ann, id).status() == 204
      for refused in [dismiss(ann, id), enter_line(ann, order, "radio", 1, id)] {
        expect refused.status() == 409 and refused.text_at("code") == "already_dismissed"
      }
    }

    shown = ann.get(order)
    expect shown.int_at("lines.0.fault_id") == named and shown.int_at("other_faults.size") == 0
    expect shown.int_at("lines.0.first_reported.miles") == 20_000

    _ = close_order(ann, order, "2026-02-01")
    listed = ann.get("{car}/faults")
    expect listed.int_at("items.0.dismissed_by") == 2
      and listed.json_at("items.0.is_repaired") == "false"
  })
}

test "a report that's repaired can't be dismissed" {
  with_server(() => {
    ann = set_up()
    id = report(ann, "2026-01-01", 20_000).int_at("id")
    order = new_order(ann, "2026-02-01", 21_000)
    _ = enter_line(ann, order, "pump", 500_00, id)
    _ = close_order(ann, order, "2026-02-01")
    refused = dismiss(ann, id)
    expect refused.status() == 409 and refused.text_at("code") == "already_repaired"
  })
}
