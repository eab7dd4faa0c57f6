// The owner's cases, in which several rules meet. Each has its answers from the owner's own words.
import json
import keys
import server/scenarios { Reply }
import ./helpers {
  SamplePlan, add_plan, admin, arrive, basic, car, close_order, cover, dismiss, enter_line,
  new_order, on_record, plus, pump_order, reopen, report, set_up, set_up_with, shares, shop,
  with_server,
}

with scenarios
with keys.Keys, KeyChecks = helpers.server_keys()

// The day that an order arrives and closes, unless its case gives another.
const day: Str = "2024-03-01"

fn refusal(reply: Reply) -> Text { "{reply.status()} {reply.text_at("code")}" }

test "a line is refused for its part, then for a dismissal, then for a report after the arrival" {
  with_server(() => {
    ann = set_up_with(basic)
    order = new_order(ann, day, 35_800)
    id = report(ann, "2024-03-02", 35_810, part: "radio").int_at("id")
    refused = enter_line(ann, order, "pump", 900_00, id)
    expect refusal(refused) == "409 reported_after_arrival"
    expect refused.text_at("error")
      == "That fault was reported after the car arrived. To repair it on this visit, remove its report and leave fault_id out."

    expect dismiss(ann, id).status() == 204
    expect refusal(enter_line(ann, order, "pump", 900_00, id)) == "409 already_dismissed"
    expect refusal(enter_line(ann, order, "pmup", 900_00, id)) == "400 unknown_part"
  })
}

test "closing again repairs a report from the day of the first closing, and not from the next" {
  with_server(() => {
    ann = set_up_with(basic)
    order = pump_order(ann, day, 35_800)
    expect close_order(ann, order, day).status() == 200
    for reported in [day, "2024-03-02"] { _ = report(ann, reported, 35_810, part: "pump") }
    reopen(order)
    expect close_order(ann, order, "2024-03-05").status() == 200
    expect on_record(ann) == ["pump, 2024-03-01, 35810, repaired", "pump, 2024-03-02, 35810, open"]
  })
}

test "dismissing the report that judged a closed order changes nothing until it's reopened" {
  with_server(() => {
    ann = set_up_with(basic)
    id = report(ann, "2024-02-01", 35_000, part: "pump").int_at("id")
    order = new_order(ann, day, 36_500)
    _ = enter_line(ann, order, "pump", 150_00, work: "diagnosis")
    expect close_order(ann, order, day).status() == 200
    expect shares(ann, order) == ["Basic 15000", "Ada 0"]
    bill = ann.get("{order}/estimate").body

    expect dismiss(ann, id).status() == 204
    expect ann.get("{order}/estimate").body == bill
    expect ann.get(order).json_at("lines.0.first_reported") == `{"day":"2024-02-01","miles":35000}`
    expect ann.delete("{car}/faults/{id}").status() == 409

    reopen(order)
    expect shares(ann, order) == ["Ada 15000"]
    expect close_order(ann, order, day).status() == 200
    expect on_record(ann) == ["pump, 2024-02-01, 35000, dismissed", "pump, 2024-03-01, 36500, open"]
  })
}

test "a guarantee keeps its parts but follows its plan's deductible, and reopening can lose it" {
  with_server(() => {
    ann = set_up()
    plan = "/plans/{add_plan(shop)}"
    first = pump_order(ann, day, 35_000)
    expect close_order(ann, first, day).status() == 200
    expect admin().patch(plan, `{"parts":[]}`).status() == 204

    second = pump_order(ann, "2024-04-01", 36_000)
    expect shares(ann, second) == ["Shop 90000", "Ada 0"]
    expect admin().patch(plan, `{"deductible_cents":5000}`).status() == 204
    expect shares(ann, second) == ["Shop 85000", "Ada 5000"]

    expect ann.delete(second).status() == 204
    reopen(first)
    expect close_order(ann, first, day).status() == 200
    expect ann.get("{car}/coverages").int_at("items.size") == 0
  })
}

test "a plan pays below its starting miles, and a guarantee by hand covers the parts it names" {
  with_server(() => {
    ann = set_up()
    _ = cover(add_plan(plus), "2022-01-15", 36_000)
    expect ann.get("{car}/coverages").int_at("items.0.last_mile") == 136_000
    order = pump_order(ann, day, 10)
    expect shares(ann, order) == ["Plus 80000", "Ada 10000"]

    expect add_plan(shop) == 2
    by_hand = `{"plan_id":2,"starts_on":"2024-01-01","start_miles":0,"parts":["tire"]}`
    expect admin().post("{car}/coverages", by_hand).status() == 201
    _ = enter_line(ann, order, "tire", 90_00)
    expect shares(ann, order) == ["Plus 80000", "Shop 9000", "Ada 10000"]
  })
}

test "a refusal names the field at fault, and a future day comes before an unknown part" {
  with_server(() => {
    ann = set_up_with(basic)
    for (plan, field) in [
      (SamplePlan { parts: ["pump", "pmup"] }, "parts[1]"),
      (SamplePlan { parts: ["pmup"] }, "parts"),
    ] {
      refused = admin().post("/plans", json.encode(plan))
      expect refusal(refused) == "400 unknown_part" and refused.text_at("field") == field
    }

    for refused in [report(ann, "2999-01-01", 10, part: "pmup"), arrive(ann, "2999-01-01", 10)] {
      expect refusal(refused) == "400 future_day" and refused.text_at("field") == "day"
    }

    expect ann.get("{car}/readings").int_at("items.size") == 0
  })
}

test "an unknown car has no lists, and an unknown account has no token" {
  with_server(() => {
    ann = set_up_with(basic)
    for list in ["coverages", "ownership-changes", "readings", "faults", "repair-orders"] {
      expect ann.get("{car}/{list}").status() == 200
      expect ann.get("/vehicles/UNKNOWN/{list}").status() == 404
    }

    expect admin().post("/accounts/99/token", "").status() == 404
  })
}

test "a token that's asked for twice under one key is replaced" {
  with_server(() => {
    id = helpers.hire("ann", "adviser")
    retrying = admin().with_header("idempotency-key", "k")
    tokens = List.filled_by(2, _ => retrying.post("/accounts/{id}/token", "").text_at("token"))
    expect tokens.map(token => helpers.with_token("ann", token).get("/parts").status())
      == [401, 200]
  })
}
