import keys
import server/scenarios { anonymous }
import ./helpers { add_adviser, admin, with_server }

with scenarios
with Keys, keys.KeyChecks = helpers.server_keys()

test "only administrators hand out tokens, and a new token ends the last one" {
  with_server(() => {
    ann = add_adviser("ann")
    expect ann.get("/parts").status() == 200 and anonymous().get("/parts").status() == 401
    expect ann.post("/accounts", `{"name":"bo","role":"administrator"}`).status() == 403
    expect ann.post("/accounts/2/token", "").status() == 403
    expect admin().post("/accounts/2/token", "").status() == 201
    expect ann.get("/parts").status() == 401
  })
}
