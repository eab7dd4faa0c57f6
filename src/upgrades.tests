// Each scene starts today's server on the tables and the rows that an earlier build left.
import keys
import server/db
import server/scenarios
import server/test_db
import ./database { Migrations }
import ./helpers { close_order, enter_line }
import ./main

with scenarios
with keys.Keys, KeyChecks = helpers.server_keys()

// Finds a migration by some words of its SQL, since a step doesn't show its name.
fn find_step(words: Str) -> Int {
  Migrations.steps.find_where(step => step.statement().with_placeholders().contains(words))
    else panic("no migration has those words")
}

fn steps_before(words: Str) -> List<db.Step> { Migrations.steps[..find_step(words)] }
fn steps_through(words: Str) -> List<db.Step> { Migrations.steps[..find_step(words) + 1] }

test "an upgrade ends a token that was stored for the first account, and keeps the others" {
  test_db.run(
    main.main,
    steps_before("constraint admin_token_is_setting"),
    inserts: [
      "update account set token_hash = sha256('the-first-accounts-token') where id = 1",
      "insert into account (name, role, token_hash) values ('ann', 'adviser', sha256('anns-own-stored-token'))",
    ],
    () => {
      expect helpers.with_token("admin", "the-first-accounts-token").get("/parts").status() == 401
      expect helpers.with_token("ann", "anns-own-stored-token").get("/parts").status() == 200
    },
  )
}

// A bill that an earlier build saved. It charges a guarantee's deductible beside a free warranty.
const old_bill: Str = `{"order_id":2,"vin":"A","arrived":{"day":"2023-06-01","miles":18000},"closed_on":"2023-06-01","total_cents":90000,"customer":{"name":"Ada","cents":10000},"plans":[{"plan":{"id":2,"name":"Shop","kind":"repair_guarantee","deductible_cents":10000},"cents":80000,"deductible_charged_cents":10000}],"lines":[{"id":2,"part":"pump","description":"Replace","cents":90000,"first_reported":{"day":"2023-06-01","miles":18000},"payer":{"coverage_id":2,"plan_id":2,"plan":"Shop"},"plan_cents":80000,"customer_cents":10000,"explanation":"Shop covers this fault, first reported on 2023-06-01 at 18,000 miles. The customer pays $100.00 of its $100.00 deductible here.","passed_over":[{"coverage_id":1,"plan_id":1,"plan":"Basic","reason":"outranked","explanation":"It covers this line too, but Shop pays, because a repair guarantee comes before a basic factory warranty."}]}]}`

test "an upgrade gives each stored coverage its day of purchase, and leaves the bills alone" {
  test_db.run(
    main.main,
    steps_before("add column bought_on"),
    inserts: [
      "insert into part values ('pump', 'Pump')",
      "insert into vehicle values ('A', 'Sedan', 'Ada')",
      """
        insert into plan (name, kind, months, miles, is_transferable, deductible_cents, parts)
        values ('Basic', 'factory_basic', 36, 36000, true, 0, array['pump']),
          ('Shop', 'repair_guarantee', 12, 12000, false, 10000, array['pump'])
        """,
      """
        insert into reading (vin, day, miles)
        values ('A', '2023-03-01', 15000), ('A', '2023-06-01', 18000)
        """,
      """
        insert into repair_order (vin, reading_id, arrived_on, closed_on, bill)
        values ('A', 1, '2023-03-01', '2023-03-03', 'the first bill');
        insert into repair_order (vin, reading_id, arrived_on) values ('A', 2, '2023-06-01')
        """,
      """
        insert into line (id, order_id, part, description, cents)
        values (2, 2, 'pump', 'Replace', 90000)
        """,
      """
        insert into coverage (vin, plan_id, order_id, starts_on, last_day, last_mile, repaired_parts)
        values ('A', 1, null, '2022-01-15', '2025-01-15', 36000, array[]::text[]),
          ('A', 2, 1, '2023-03-03', '2024-03-03', 27000, array['pump'])
        """,
      "update repair_order set closed_on = '2023-06-01', bill = {old_bill} where id = 2",
    ],
    () => {
      listed = helpers.admin().get("/vehicles/A/coverages")
      expect [0, 1].map(at => listed.text_at("items.{at}.bought_on"))
        == ["2022-01-15", "2023-03-01"]
      expect helpers.admin().get("/repair-orders/2/estimate").body == old_bill
    },
  )
}

test "an upgrade keeps each stored report's state, and makes the stored lines repairs" {
  test_db.run(
    main.main,
    steps_before("fault add column part text"),
    inserts: [
      "insert into part values ('pump', 'Pump')",
      "insert into vehicle values ('A', 'Sedan', 'Ada')",
      """
        insert into reading (vin, day, miles)
        values ('A', '2023-03-01', 15000), ('A', '2023-04-01', 16000), ('A', '2023-06-01', 18000)
        """,
      """
        insert into fault (vin, reading_id, description, entered_by)
        values ('A', 1, 'It leaks', 1), ('A', 2, 'It hums', 1)
        """,
      "insert into repair_order (id, vin, reading_id, arrived_on) values (2, 'A', 3, '2023-06-01')",
      """
        insert into line (order_id, part, description, cents, fault_id)
        values (2, 'pump', 'Replace', 90000, 1)
        """,
      "update repair_order set closed_on = '2023-06-01', bill = {old_bill} where id = 2",
    ],
    () => {
      (boss, order, car) = (helpers.admin(), "/repair-orders/2", "/vehicles/A")
      listed = boss.get("{car}/faults")
      expect [0, 1].map(at => listed.json_at("items.{at}.part")) == ["null", "null"]
      expect [0, 1].map(at => listed.json_at("items.{at}.is_repaired")) == ["true", "false"]
      expect helpers.dismiss(boss, 1, car).text_at("code") == "already_repaired"
      expect boss.delete("{car}/faults/1").status() == 409

      // A new report for its part changes nothing about the closed order.
      expect helpers.report(boss, "2023-01-01", 14_000, car, "pump").status() == 201
      shown = boss.get(order)
      expect shown.text_at("lines.0.work") == "repair"
      expect shown.int_at("lines.0.first_reported.miles") == 15_000
      expect boss.get("{order}/estimate").body == old_bill

      expect boss.post("{order}/reopen", "").status() == 204
      expect boss.get("{car}/faults").json_at("items.0.is_repaired") == "false"
    },
  )
}

// An earlier build saved this bill, and showed its order so. It judged the repair by the arrival,
// though the diagnosis names a report.
const leak_bill: Str = `{"order_id":1,"vin":"A","arrived":{"day":"2024-03-20","miles":36500},"closed_on":"2024-03-20","total_cents":105000,"customer":{"name":"Ada","cents":90000},"plans":[{"plan":{"id":1,"name":"Basic","kind":"factory_basic","deductible_cents":0},"cents":15000,"deductible_charged_cents":0}],"lines":[{"id":1,"part":"pump","description":"Find","cents":15000,"work":"diagnosis","fault_id":1,"first_reported":{"day":"2024-03-01","miles":35800},"payer":{"coverage_id":1,"plan_id":1,"plan":"Basic"},"plan_cents":15000,"customer_cents":0,"explanation":"Basic covers this fault, first reported on 2024-03-01 at 35,800 miles.","passed_over":[]},{"id":2,"part":"pump","description":"Replace","cents":90000,"work":"repair","fault_id":null,"first_reported":{"day":"2024-03-20","miles":36500},"payer":null,"plan_cents":0,"customer_cents":90000,"explanation":"No plan covers this line, so the customer pays.","passed_over":[{"coverage_id":1,"plan_id":1,"plan":"Basic","reason":"past_mileage_limit","explanation":"The fault was first reported at 36,500 miles, past its limit of 36,000."}]}],"deferred":[]}`
const leak_order: Str = `{"id":1,"vin":"A","arrived":{"day":"2024-03-20","miles":36500},"closed_on":"2024-03-20","lines":[{"id":1,"part":"pump","description":"Find","cents":15000,"work":"diagnosis","fault_id":1,"first_reported":{"day":"2024-03-01","miles":35800}},{"id":2,"part":"pump","description":"Replace","cents":90000,"work":"repair","fault_id":null,"first_reported":{"day":"2024-03-20","miles":36500}}],"other_faults":[]}`

test "a closed order is judged by today's rules only once it's reopened" {
  test_db.run(
    main.main,
    steps_through("add column entered_in"),
    inserts: [
      "insert into part values ('pump', 'Pump')",
      "insert into vehicle values ('A', 'Sedan', 'Ada')",
      """
        insert into plan (name, kind, months, miles, is_transferable, deductible_cents, parts)
        values ('Basic', 'factory_basic', 36, 36000, true, 0, array['pump', 'radio']);
        insert into coverage (vin, plan_id, starts_on, last_day, last_mile, repaired_parts)
        values ('A', 1, '2022-01-15', '2025-01-15', 36000, array[]::text[])
        """,
      """
        insert into reading (vin, day, miles)
        values ('A', '2024-03-01', 35800), ('A', '2024-03-20', 36500);
        insert into fault (vin, reading_id, description, entered_by) values ('A', 1, 'It leaks', 1);
        insert into repair_order (vin, reading_id, arrived_on) values ('A', 2, '2024-03-20')
        """,
      """
        insert into line (order_id, part, description, cents, work, fault_id)
        values (1, 'pump', 'Find', 15000, 'diagnosis', 1), (1, 'pump', 'Replace', 90000, 'repair', null)
        """,
      "insert into judgment (line_id, fault_id) values (1, 1)",
      "update repair_order set closed_on = '2024-03-20', bill = {leak_bill} where id = 1",
    ],
    () => {
      (boss, order, reports) = (helpers.admin(), "/repair-orders/1", "/vehicles/A/faults")
      expect boss.get("{order}/estimate").body == leak_bill
      expect boss.get(order).body == leak_order
      expect boss.get(reports).json_at("items.0.is_repaired") == "false"

      expect boss.post("{order}/reopen", "").status() == 204
      expect boss.get("{order}/estimate").int_at("plans.0.cents") == 1050_00
      expect close_order(boss, order, "2024-03-20").int_at("customer_cents") == 0
      expect boss.get(reports).json_at("items.0.is_repaired") == "true"
    },
  )
}

test "an order that an earlier build closed repairs nothing past its stored day when closed again" {
  test_db.run(
    main.main,
    steps_before("add column once_closed_on"),
    inserts: [
      "insert into part values ('pump', 'Pump')",
      "insert into vehicle values ('A', 'Sedan', 'Ada')",
      """
        insert into plan (name, kind, months, miles, is_transferable, deductible_cents, parts)
        values ('Shop', 'repair_guarantee', 12, 12000, true, 0, array['pump', 'radio']);
        insert into reading (vin, day, miles) values ('A', '2024-03-01', 35000);
        insert into repair_order (vin, reading_id, arrived_on) values ('A', 1, '2024-03-01');
        insert into line (order_id, part, description, cents) values (1, 'pump', 'Replace', 90000)
        """,
      """
        update repair_order set closed_on = '2024-03-01', bill = 'the first bill';
        insert into coverage (vin, plan_id, order_id, starts_on, last_day, last_mile, repaired_parts)
        values ('A', 1, 1, '2024-03-01', '2025-03-01', 47000, array['pump'])
        """,
    ],
    () => {
      (boss, order, car) = (helpers.admin(), "/repair-orders/1", "/vehicles/A")
      expect helpers.report(boss, "2025-02-01", 45_000, car, "pump").status() == 201
      for _ in 0..2 {
        expect boss.post("{order}/reopen", "").status() == 204
        expect close_order(boss, order, "2025-02-10").status() == 200
        expect boss.get("{car}/faults").json_at("items.0.is_repaired") == "false"
      }

      expect boss.get("{car}/coverages").text_at("items.0.last_day") == "2026-02-10"
      _ = boss.post("{car}/repair-orders", helpers.reading("2025-03-20", 48_000).finish())
      _ = enter_line(boss, "/repair-orders/2", "pump", 900_00)
      expect helpers.shares(boss, "/repair-orders/2") == ["Shop 90000", "Ada 0"]
    },
  )
}
