import keys
import tasks
import server/scenarios
import ./helpers { add_adviser, arrive, car, enter_line, new_order, report, set_up, with_server }

with scenarios
with keys.Keys, KeyChecks = helpers.server_keys()

test "a line or a whole order can be removed" {
  with_server(() => {
    ann = set_up()
    order = new_order(ann, "2027-02-01", 400_000)
    line_id = enter_line(ann, order, "tire", 90_00).int_at("id")
    _ = enter_line(ann, order, "pump", 500_00)
    expect ann.delete("{order}/lines/{line_id}").status() == 204
    expect ann.get(order).text_at("lines.0.part") == "pump"
    expect ann.delete(order).status() == 204 and ann.get(order).status() == 404
    expect ann.get("{car}/readings").int_at("items.size") == 0
  })
}

test "when two advisers open an order for one car at once, it gets one" {
  with_server(() => {
    advisers = [set_up(), add_adviser("bo")]
    statuses = tasks.map_index(2, i => arrive(advisers[i], "2027-02-0{1 + i}", 40_000).status())
    expect statuses.sorted() == [201, 409]
    expect advisers[0].get("{car}/repair-orders").int_at("items.size") == 1
  })
}

test "an order doesn't offer a report from a road test after the car arrived" {
  with_server(() => {
    ann = set_up()
    order = new_order(ann, "2027-02-01", 40_000)
    on_arrival = report(ann, "2027-02-01", 40_000).int_at("id")
    on_road_test = report(ann, "2027-02-01", 40_005).int_at("id")
    expect enter_line(ann, order, "pump", 1, on_road_test).status() == 409

    shown = ann.get(order)
    expect shown.int_at("other_faults.size") == 1
      and shown.int_at("other_faults.0.id") == on_arrival
  })
}
