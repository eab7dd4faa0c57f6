// Orders that an earlier build corrected. upgrades.tests has the rows from before a migration.
import keys
import server/db
import server/scenarios
import server/test_db
import ./examples
import ./helpers {
  basic, close_order, correct, enter_line, on_record, pump_order, reopen, report, set_up_with,
  shares, with_server,
}

with scenarios
with keys.Keys, KeyChecks = helpers.server_keys()

// The day that each order arrives and closes.
const day: Str = "2024-03-01"

test "a closed line goes by the arrival if the report that it names is from after that" {
  reported = Reading { day: examples.day(day), miles: 36_100 }
  expect without_later_report(reported, Reading { ..reported, miles: 36_101 }) == reported
  arrived = Reading { ..reported, miles: 36_099 }
  expect without_later_report(reported, arrived) == arrived
}

// Corrects the open order as an earlier build did, whatever its reports.
fn correct_as_before(miles: Int) {
  with db.Pool = db.new_pool(), db.Db = test_db.of_scene() {
    db.transaction(tx => tx.must_change("""
      update {access.readings()} set miles = {miles}
      where id = (select reading_id from {access.orders()} where closed_on is null)
      """))
  }
}

test "a line keeps a report that an earlier build's correction passed, but isn't judged by it" {
  with_server(() => {
    ann = set_up_with(basic)
    leak = report(ann, day, 358_000, part: each(none, some("pump"))).int_at("id")
    order = pump_order(ann, day, 358_000, leak)
    correct_as_before(35_900)
    expect correct(ann, order, 35_800).status() == 204
    expect shares(ann, order) == ["Basic 90000", "Ada 0"]
    expect ann.get("{order}/estimate").json_at("lines.0.fault_id") == "null"
    shown = ann.get(order)
    expect shown.int_at("lines.0.fault_id") == leak
    expect shown.int_at("lines.0.first_reported.miles") == 35_800

    // The closed order reads as its bill does, and has repaired the report that it names.
    expect close_order(ann, order, day).int_at("customer_cents") == 0
    expect ann.get(order).json_at("lines") == shown.json_at("lines")
    expect on_record(ann)[0].ends_with("358000, repaired")

    reopen(order)
    expect correct(ann, order, 358_000).status() == 204
    expect ann.get("{order}/estimate").int_at("lines.0.fault_id") == leak
  })
}

test "work that's put off is kept by an earlier build's correction, below the report it names" {
  with_server(() => {
    ann = set_up_with(basic)
    hum = report(ann, day, 36_100).int_at("id")
    order = pump_order(ann, day, 36_100)
    _ = enter_line(ann, order, "radio", 300_00, hum, "deferred")
    correct_as_before(35_800)
    expect close_order(ann, order, day).status() == 200
    expect on_record(ann) == ["no part, 2024-03-01, 36100, open", "radio, 2024-03-01, 35800, open"]
  })
}
