import keys
import tasks
import server/scenarios { Reply, TestClient }
import ./helpers { add_adviser, add_car, car, reading, with_server }

with scenarios
with keys.Keys, KeyChecks = helpers.server_keys()

fn enter(client: TestClient, day: Str, miles: Int, path: Str = car) -> Reply {
  client.post("{path}/readings", reading(day, miles).finish())
}

test "a reading has to fit between the earlier and the later ones" {
  with_server(() => {
    ann = add_adviser("ann")
    add_car(ann)
    expect enter(ann, "2025-01-01", 10_000).status() == 201
    expect enter(ann, "2026-01-01", 20_000).status() == 201
    expect enter(ann, "2025-06-01", 9_999).status() == 409
    expect enter(ann, "2025-06-01", 20_001).status() == 409
    expect enter(ann, "2025-06-01", 20_000).status() == 201
    expect enter(ann, "2025-06-01", 10_000).status() == 201  // A day's readings come in any order.
    expect enter(ann, "2027-04-01", 30_000).text_at("code") == "future_day"
    expect enter(ann, "2024-01-01", -1).status() == 400
    expect ann.get("{car}/readings").int_at("items.size") == 4

    add_car(ann, "/vehicles/OTHER")
    expect enter(ann, "2026-06-01", 5, "/vehicles/OTHER").status() == 201
  })
}

test "a mistyped reading can be removed" {
  with_server(() => {
    ann = add_adviser("ann")
    add_car(ann)
    mistyped = enter(ann, "2025-01-01", 100_000).int_at("id")
    expect enter(ann, "2026-01-01", 20_000).status() == 409
    expect ann.delete("/vehicles/OTHER/readings/{mistyped}").status() == 404
    expect ann.delete("{car}/readings/{mistyped}").status() == 204
    expect enter(ann, "2026-01-01", 20_000).status() == 201
  })
}

test "of two readings at once that contradict each other, one is refused" {
  with_server(() => {
    advisers = [add_adviser("ann"), add_adviser("bo")]
    add_car(advisers[0])
    statuses = tasks.map_index(2, i => enter(advisers[i], "202{5 + i}-01-01", 900 - i).status())
    expect statuses.sorted() == [201, 409]
  })
}
