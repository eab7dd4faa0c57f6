// Takes drawn histories of three cars through the routes, and compares the service with the model.
// The folder histories/ has the drawing, the requests, the checks for harm and the hard cases.
import json
import keys
import server/scenarios
import ./helpers
import ./histories/drawing { run_history, seeds, three_cars }
import ./histories/harms
import ./histories/service

type Seed = Int where 0 <= it < seeds

test "the service agrees with the model through a drawn history" (seed: Seed)
    with scenarios, keys.Keys, KeyChecks = helpers.server_keys() {
  set_time_limit(5m)
  helpers.with_server(() => {
    helpers.add_parts()
    ann = helpers.add_adviser("ann")
    for car in three_cars() {
      details = json.object().put("description", "A car").put("first_owner", car.first_owner)
      expect ann.put("/vehicles/{car.vin}", details.finish()).status() == 204
    }

    final = run_history(seed, (all, car_at, step) => {
      vin = all.cars[car_at].vin
      reply = match step {
        :correct_miles(id, miles) => harms.watch_correction(
          ann,
          all.cars[car_at],
          id,
          miles,
          () => service.send(ann, vin, step),
        )
        else => service.send(ann, vin, step)
      }

      if step is :close(id, _) and reply.status() == 200 {
        harms.check_entered_reports(ann, all.cars[car_at], id)
        harms.check_repaired_reports(ann, all.cars[car_at])
      }

      var expected = service.status_when_done(step)
      new_id = service.first_new_id(ann, all.cars[car_at], step, reply)
      all.apply(car_at, step, new_id) catch refused { expected = refused.status }

      expect (step, reply.status()) == (step, expected)
      car = all.cars[car_at]
      if step is :close(id, _) and expected == 200 {
        bill = car.orders.last()?.bill else panic("order {id} was closed")
        expect reply.int_at("total_cents") == bill.total_cents
        expect reply.int_at("customer_cents") == bill.customer.cents
        harms.check_named_reports(ann, car)
      }

      service.compare(ann, all.plans, car, car.orders.last_items(1))
      harms.check_first_reports(ann, car)
    })

    // Every bill is still what it was on closing, whatever has been changed since.
    scenarios.kill()
    scenarios.start([])
    for car in final.cars { service.compare(ann, final.plans, car, car.orders) }
  })
}
