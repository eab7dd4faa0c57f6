import json { Json }
import keys
import tasks
import server/scenarios { TestClient, anonymous }
import ./access { Role }
import ./helpers { hire, add_adviser, admin, new_token, with_server }

with scenarios
with Keys, keys.KeyChecks = helpers.server_keys()

test "only administrators hand out tokens, and a new token ends the last one" {
  with_server(() => {
    ann = add_adviser("ann")
    expect ann.get("/parts").status() == 200 and anonymous().get("/parts").status() == 401
    expect ann.post("/accounts", `{"name":"bo","role":"administrator"}`).status() == 403
    expect ann.post("/accounts/2/token", "").status() == 403
    expect admin().post("/accounts/2/token", "").status() == 201
    expect ann.get("/parts").status() == 401
  })
}

test "an administrator sees every account, with or without a token, and nobody else does" {
  with_server(() => {
    al = add_adviser("Al")
    _ = hire("Spare", "administrator")
    first = `{"id":1,"name":"admin","role":"administrator"},{"id":2,"name":"Al","role":"adviser"}`
    spare = `{"id":3,"name":"Spare","role":"administrator"}`
    listed = admin().get("/accounts")
    expect listed.status() == 200 and listed.json_at("items") == "[{first},{spare}]"

    page = admin().get("/accounts?limit=2")
    expect page.json_at("items") == "[{first}]"
    expect admin().get("/accounts?limit=2&after={page.text_at("next")}").json_at("items")
      == "[{spare}]"
    expect al.get("/accounts").status() == 403 and anonymous().get("/accounts").status() == 401
  })
}

// Starts a request with the account's token, and replaces that token before the body has all come.
// The body takes under 3 s, since after that the server library signs the caller in again itself.
fn status_if_dismissed_during(id: Int, method: Str, path: Str) -> Int {
  eve = new_token("eve", id).with_slow_body(2s)
  statuses = tasks.map_index(2, i => {
    if i == 0 {
      return eve.call(method, path, `{"name":"Sent slowly"}`).status()
    }

    scenarios.wait(1s)
    admin().post("/accounts/{id}/token", "").status()
  })

  expect statuses[1] == 201
  statuses[0]
}

test "a dismissed administrator can't get a new token from a request that she began earlier" {
  with_server(() => {
    id = hire("eve", "administrator")
    expect status_if_dismissed_during(id, "POST", "/accounts/{id}/token") == 401
  })
}

// This covers routes that are added later. The caller is checked before the path and the body are.
test "no route writes for a token that has ended, whenever its request began" {
  with_server(() => {
    id = hire("eve", "administrator")
    writes = scenarios.served_routes().filter(((method, _)) => method != "GET")
    let_in = writes.filter(((method, pattern)) => {
      status_if_dismissed_during(id, method, scenarios.fill_in_path(pattern, ["1"])[0]) != 401
    })

    expect not writes.is_empty() and let_in == []
  })
}

test "the first account isn't given a token beside ADMIN_TOKEN" {
  with_server(() => {
    reply = admin().post("/accounts/1/token", "")
    expect reply.status() == 409 and reply.text_at("code") == "token_is_setting"
  })
}

// A new token comes from the route, for an account's id, or from a restart with a new ADMIN_TOKEN.
type Renewal = by_route(Int) | by_setting

test "of all the tokens that an account has had, only the newest works" {
  renewals =
    List.filled_by(3, _ => each(Renewal.by_route(1), Renewal.by_route(2), Renewal.by_setting))
  with_server(() => {
    expect hire("eve", "administrator") == 2
    var issued: List<(Int, TestClient)> = [(1, admin())], newest = Map.of_pairs([(1, 0)])
    for renewal in renewals {
      (id, token) = match renewal {
        :by_route(account) => {
          reply = issued[newest[1]].1.post("/accounts/{account}/token", "")
          if account == 1 and reply.status() == 409 { continue }
          (account, reply.text_at("token"))
        }
        :by_setting => {
          setting = "the admin's token, number {issued.size}"
          scenarios.kill()
          Keys.put("ADMIN_TOKEN", setting.bytes)
          scenarios.start([])
          (1, setting)
        }
      }

      newest[id] = issued.size
      issued.push((id, helpers.with_token("holder", token)))
      for at, (account, holder) in issued {
        expect holder.get("/parts").status() == if newest[account] == at { 200 } else { 401 }
      }
    }
  })
}

data Listed is Json { id: Int, name: Text, role: Text }
data ListedPage is Json { items: List<Listed>, next: Text? }

type PageSize = Int where 1 <= it <= 4

// Reads every page, and fails for a field that Listed doesn't have.
fn list_all(limit: PageSize) -> List<Listed> {
  var all = List<Listed>(), after = ""
  loop {
    page = json.decode_strict<ListedPage>(admin().get("/accounts?limit={limit}&after={after}").body)
    all += page.items
    after = page.next else return all
  }
}

data Hiring { role: Role, gets_token: Bool }

// Each is hired by the newest administrator who has a token. They all have one name.
test "once each listed account's token is replaced, no old token works" (
  hirings: [Hiring; 4],
  limit: PageSize,
) {
  with_server(() => {
    var accounts: List<Listed> = [Listed { id: 1, name: "admin", role: "administrator" }]
    var boss = admin(), holders = List<TestClient>()
    for Hiring { role, gets_token } in hirings {
      body = json.object().put("name", "Al").put("role", role.name).finish()
      id = boss.post("/accounts", body).int_at("id")
      accounts.push(Listed { id, name: "Al", role: role.name })
      if not gets_token { continue }

      holder = helpers.with_token("holder", boss.post("/accounts/{id}/token", "").text_at("token"))
      holders.push(holder)
      if role is :administrator { boss = holder }
    }

    listed = list_all(limit)
    expect listed == accounts
    for account in listed[1..] { _ = new_token("nobody", account.id) }
    expect holders.all(holder => holder.get("/parts").status() == 401)
  })
}
