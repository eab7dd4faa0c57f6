import keys
import server/scenarios
import ./helpers { add_adviser, admin, with_server }

with scenarios
with Keys, keys.KeyChecks = helpers.server_keys()

test "administrators add and rename parts, and advisers read them" {
  with_server(() => {
    ann = add_adviser("ann")
    expect ann.put("/parts/pump", `{"name":"Pump"}`).status() == 403
    expect admin().put("/parts/pump", `{"name":"Pump"}`).status() == 204
    expect admin().put("/parts/pump", `{"name":"Water pump"}`).status() == 204
    expect admin().put("/parts/pump", `{"name":" "}`).status() == 400
    expect admin().put("/parts/Pump", `{"name":"Pump"}`).status() == 404
    expect ann.get("/parts").json_at("items") == `[{"code":"pump","name":"Water pump"}]`
  })
}
