// The rules that the database keeps by itself. The routes refuse these writes first, so only a
// plain statement shows whether a migration has lost or loosened one.
import keys
import sql
import server/scenarios
import server/test_db
import ./access
import ./helpers { close_order, enter_line, new_order, set_up, with_server }

with scenarios
with keys.Keys, KeyChecks = helpers.server_keys()

test "the database refuses to change a closed order" {
  with_server(() => {
    ann = set_up()
    order = new_order(ann, "2025-03-01", 10_000)
    _ = enter_line(ann, order, "pump", 500_00)
    _ = close_order(ann, order, "2025-03-01")

    with db.Pool = db.new_pool(), db.Db = test_db.of_scene() {
      (lines, all) = (access.lines(), access.orders())
      expect db.transaction(tx => tx.execute("delete from {lines} where id = 1")) fails _
      expect db.transaction(tx => tx.execute("update {lines} set cents = 1 where id = 1")) fails _
      expect db.transaction(tx => tx.execute("update {all} set bill = '' where id = 1")) fails _
      expect db.transaction(
        tx => tx.execute(
          "insert into {lines} (order_id, part, description, cents) values (1, 'pump', 'More', 1)"
        )
      ) fails _
    }
  })
}

fn remove_order(id: Int) {
  db.transaction(tx => {
    tx.execute("delete from {access.lines()} where order_id = {id}")
    tx.must_change("delete from {access.orders()} where id = {id}")
  })
}

test "the database refuses to remove a closed order, even along with its lines" {
  with_server(() => {
    ann = set_up()
    closed = new_order(ann, "2025-03-01", 10_000)
    _ = enter_line(ann, closed, "pump", 500_00)
    _ = close_order(ann, closed, "2025-03-01")
    _ = enter_line(ann, new_order(ann, "2025-04-01", 11_000), "pump", 500_00)

    with db.Pool = db.new_pool(), db.Db = test_db.of_scene() {
      expect remove_order(1) fails _
      expect remove_order(2) succeeds  // It's still open.
    }

    expect ann.get("{closed}/estimate").int_at("total_cents") == 500_00
  })
}

fn update_line(id: Int, change: sql.Assign<access.Lines, sql.Everyone>) {
  db.transaction(tx => tx.must_change("update {access.lines()} set {change} where id = {id}"))
}

test "the database lets a line change only its work, and only while its order is open" {
  with_server(() => {
    ann = set_up()
    closed = new_order(ann, "2025-03-01", 10_000)
    _ = enter_line(ann, closed, "pump", 500_00)
    _ = close_order(ann, closed, "2025-03-01")
    _ = enter_line(ann, new_order(ann, "2025-04-01", 11_000), "pump", 500_00)
    _ = helpers.report(ann, "2025-04-01", 11_000)

    with db.Pool = db.new_pool(), db.Db = test_db.of_scene() {
      expect update_line(1, "work = 'deferred'") fails _
      expect update_line(2, "work = 'deferred'") succeeds
      expect update_line(2, "order_id = 1") fails _
      expect update_line(2, "part = 'radio'") fails _
      expect update_line(2, "description = 'Other'") fails _
      expect update_line(2, "cents = 1") fails _
      expect update_line(2, "fault_id = 1") fails _
    }
  })
}

// Adds an open order for the car, with a reading of its own.
fn insert_order(day: Str, miles: Int) {
  vin = helpers.car.trim_prefix("/vehicles/")
  db.transaction(tx => {
    reading_id = tx.execute_one<Int>("""
      insert into {access.readings()} (vin, day, miles) values ({vin}, {day}::text::date, {miles})
      returning id
      """)
    tx.execute("""
      insert into {access.orders()} (vin, reading_id, arrived_on)
      values ({vin}, {reading_id}, {day}::text::date)
      """)
  })
}

test "the database refuses a second order for a visit, and an odometer that runs backward" {
  with_server(() => {
    ann = set_up()
    _ = close_order(ann, new_order(ann, "2025-03-01", 10_000), "2025-03-01")

    with db.Pool = db.new_pool(), db.Db = test_db.of_scene() {
      expect insert_order("2025-03-01", 10_000) fails _  // That day has an order.
      expect insert_order("2025-03-02", 9_999) fails _
      expect insert_order("2025-03-02", 10_000) succeeds
      expect insert_order("2025-03-03", 10_000) fails _  // The last one is still open.
      expect db.transaction(
        tx => tx.execute("update {access.readings()} set miles = 20000 where id = 1")
      ) fails _
    }
  })
}

fn update_reading(id: Int, change: sql.Assign<access.Readings, sql.Everyone>) {
  db.transaction(tx => tx.must_change("update {access.readings()} set {change} where id = {id}"))
}

test "the database lets only an open order's reading change, and only to miles that fit" {
  with_server(() => {
    ann = set_up()
    helpers.add_car(ann, "/vehicles/OTHER")
    _ = close_order(ann, new_order(ann, "2025-03-01", 10_000), "2025-03-01")
    _ = new_order(ann, "2025-04-01", 11_000)
    _ = helpers.report(ann, "2025-04-01", 11_000)
    _ = ann.post("{helpers.car}/readings", helpers.reading("2025-05-01", 12_000).finish())

    with db.Pool = db.new_pool(), db.Db = test_db.of_scene() {
      expect update_reading(1, "miles = 10001") fails _  // a closed order's
      expect update_reading(3, "miles = 11001") fails _  // a report's
      expect update_reading(4, "miles = 12001") fails _  // one that stands alone
      expect update_reading(2, "day = '2025-04-02'") fails _
      expect update_reading(2, "vin = 'OTHER'") fails _
      expect update_reading(2, "miles = 9999") fails _
      expect update_reading(2, "miles = 12001") fails _
      expect update_reading(2, "miles = 10000") succeeds
      expect update_reading(2, "miles = 12000") succeeds
    }
  })
}
