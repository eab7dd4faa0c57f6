import json
import keys
import server/scenarios
import ./helpers { SamplePlan, add_adviser, add_parts, admin, basic, with_server }

with scenarios
with keys.Keys, KeyChecks = helpers.server_keys()

test "administrators record and correct plans, and advisers read them" {
  with_server(() => {
    add_parts()
    ann = add_adviser("ann")
    id = helpers.add_plan(SamplePlan { kind: :extended, months: none, deductible_cents: 100_00 })
    expect ann.post("/plans", json.encode(basic)).status() == 403
    expect ann.patch("/plans/{id}", `{"deductible_cents":0}`).status() == 403
    expect admin().patch("/plans/{id}", `{"parts":["tire"]}`).status() == 204

    plan = ann.get("/plans/{id}")
    expect plan.json_at("parts") == `["tire"]` and plan.int_at("deductible_cents") == 100_00
    expect plan.json_at("months") == "null" and plan.int_at("miles") == 36_000
    expect ann.get("/plans").text_at("items.0.kind") == "extended"
    expect ann.get("/plans/99").status() == 404
  })
}

test "a plan needs a limit, known parts and numbers in range" {
  with_server(() => {
    add_parts()
    for (plan, code) in [
      (SamplePlan { months: none, miles: none }, "no_limit"),
      (SamplePlan { parts: ["pump", "pmup"] }, "unknown_part"),
    ] {
      expect admin().post("/plans", json.encode(plan)).text_at("code") == code
    }

    expect admin().post("/plans", json.encode(SamplePlan { months: 0 })).status() == 400
    expect admin().post("/plans", json.encode(SamplePlan { deductible_cents: -1 })).status() == 400

    id = helpers.add_plan(basic)
    expect admin().patch("/plans/{id}", `{"parts":["pmup"]}`).text_at("code") == "unknown_part"
    expect admin().patch("/plans/{id}", `{"months":1}`).status() == 400
  })
}
