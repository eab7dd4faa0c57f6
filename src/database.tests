// The rules that the database keeps by itself. The routes refuse these writes first, so only a
// plain statement shows whether a migration has lost or loosened one.
import keys
import server/scenarios
import server/test_db
import ./access
import ./helpers { close_order, enter_line, new_order, set_up, with_server }
import ./main

with scenarios
with keys.Keys, KeyChecks = helpers.server_keys()

fn remove_order(id: Int) {
  db.transaction(tx => {
    tx.execute("delete from {access.lines()} where order_id = {id}")
    tx.must_change("delete from {access.orders()} where id = {id}")
  })
}

test "the database refuses to remove a closed order, even along with its lines" {
  with_server(() => {
    ann = set_up()
    closed = new_order(ann, "2025-03-01", 10_000)
    _ = enter_line(ann, closed, "pump", 500_00)
    _ = close_order(ann, closed, "2025-03-01")
    _ = enter_line(ann, new_order(ann, "2025-04-01", 11_000), "pump", 500_00)

    with db.Pool = db.new_pool(), db.Db = test_db.of_scene() {
      expect remove_order(1) fails _
      expect remove_order(2) succeeds  // It's still open.
    }

    expect ann.get("{closed}/estimate").int_at("total_cents") == 500_00
  })
}

// Adds an open order for the car, with a reading of its own.
fn insert_order(day: Str, miles: Int) {
  vin = helpers.car.trim_prefix("/vehicles/")
  db.transaction(tx => {
    reading_id = tx.execute_one<Int>("""
      insert into {access.readings()} (vin, day, miles) values ({vin}, {day}::text::date, {miles})
      returning id
      """)
    tx.execute("""
      insert into {access.orders()} (vin, reading_id, arrived_on)
      values ({vin}, {reading_id}, {day}::text::date)
      """)
  })
}

test "the database refuses a second order for a visit, and an odometer that runs backward" {
  with_server(() => {
    ann = set_up()
    _ = close_order(ann, new_order(ann, "2025-03-01", 10_000), "2025-03-01")

    with db.Pool = db.new_pool(), db.Db = test_db.of_scene() {
      expect insert_order("2025-03-01", 10_000) fails _  // That day has an order.
      expect insert_order("2025-03-02", 9_999) fails _
      expect insert_order("2025-03-02", 10_000) succeeds
      expect insert_order("2025-03-03", 10_000) fails _  // The last one is still open.
      expect db.transaction(
        tx => tx.execute("update {access.readings()} set miles = 20000 where id = 1")
      ) fails _
    }
  })
}

test "an upgrade ends a token that was stored for the first account, and keeps the others" {
  earlier = Migrations.steps[..21]  // those before admin_token_is_setting
  test_db.run(
    main.main,
    earlier,
    inserts: [
      "update account set token_hash = sha256('the-first-accounts-token') where id = 1",
      "insert into account (name, role, token_hash) values ('ann', 'adviser', sha256('anns-own-stored-token'))",
    ],
    () => {
      expect helpers.with_token("admin", "the-first-accounts-token").get("/parts").status() == 401
      expect helpers.with_token("ann", "anns-own-stored-token").get("/parts").status() == 200
    },
  )
}
