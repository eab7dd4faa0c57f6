// The tables.
import server/db
import server/db_rules
import server/idempotency_sql

pub type Migrations {}

// At startup the server runs any of these that it hasn't run before. To change a table, add a step
// at the end, and never edit one that has run.
pub Migrations is db.Schema {
  steps = [
    // Another app has another id, so neither starts on the other's database. Only change it if you
    // copy this project to begin a new app.
    db.app_id("5455a77955284e1d"),
    idempotency_sql.create_table,
    db.step(
      "create_account",
      """
        create table account (
          id bigserial primary key,
          name text not null,
          role text not null,
          token_hash bytea unique);
        insert into account (name, role) values ('admin', 'administrator')
        """,
    ),
    db.step("create_part", "create table part (code text primary key, name text not null)"),
    db.step(
      "create_plan",
      """
        create table plan (
          id bigserial primary key,
          name text not null,
          kind text not null,
          months bigint,
          miles bigint,
          is_transferable boolean not null,
          deductible_cents bigint not null check (deductible_cents >= 0),
          parts text[] not null,
          constraint plan_has_limit check (months is not null or miles is not null))
        """,
    ),
    db.step(
      "create_vehicle",
      """
        create table vehicle (
          vin text primary key,
          description text not null,
          first_owner text not null);
        create table sale (
          id bigserial primary key,
          vin text not null references vehicle,
          day date not null,
          owner text not null,
          unique (vin, day))
        """,
    ),
    db.step(
      "create_reading",
      """
        create table reading (
          id bigserial primary key,
          vin text not null references vehicle,
          day date not null,
          miles bigint not null check (miles >= 0));
        create index reading_by_vehicle on reading (vin, day, miles, id)
        """,
    ),
    db_rules.on_insert(
      "odometer_runs_forward",
      "reading",
      """
        not exists (
          select 1 from reading other
          where other.vin = new.vin
            and ((other.day < new.day and other.miles > new.miles)
              or (other.day > new.day and other.miles < new.miles)))
        """,
      message: "That mileage is below an earlier day's reading, or above a later day's.",
    ),
    db_rules.on_update("reading_is_final", "reading", "false"),
    // A repair guarantee covers its repaired parts, and any other coverage its plan's parts.
    db.step(
      "create_coverage",
      """
        create table coverage (
          id bigserial primary key,
          vin text not null references vehicle,
          plan_id bigint not null references plan,
          starts_on date not null,
          last_day date,
          last_mile bigint,
          repaired_parts text[] not null);
        create index coverage_by_vehicle on coverage (vin, id)
        """,
    ),
    db.step(
      "create_fault",
      """
        create table fault (
          id bigserial primary key,
          vin text not null references vehicle,
          reading_id bigint not null unique references reading,
          description text not null,
          entered_by bigint not null references account,
          entered_at timestamptz not null default now());
        create index fault_by_vehicle on fault (vin, id)
        """,
    ),
    // An order's arrived_on repeats its reading's day, for the unique key.
    db.step(
      "create_repair_order",
      """
        create table repair_order (
          id bigserial primary key,
          vin text not null references vehicle,
          reading_id bigint not null unique references reading,
          arrived_on date not null,
          constraint one_order_a_day unique (vin, arrived_on));
        create table line (
          id bigserial primary key,
          order_id bigint not null references repair_order,
          part text not null references part,
          description text not null,
          cents bigint not null check (cents >= 0),
          fault_id bigint references fault);
        create index line_by_order on line (order_id, id);
        create index line_by_fault on line (fault_id)
        """,
    ),
    // The bill is the JSON of the order's estimate, as it was on closing.
    db.step(
      "close_orders",
      """
        alter table repair_order
          add column closed_on date,
          add column bill text,
          add constraint closed_after_arrival check (closed_on >= arrived_on),
          add constraint closed_with_bill check ((closed_on is null) = (bill is null));
        create unique index one_open_order on repair_order (vin) where closed_on is null
        """,
    ),
    db_rules.on_update("bill_is_final", "repair_order", "old.bill is null"),
    db_rules.on_update("line_is_final", "line", "false"),
    db_rules.on_insert(
      "line_added_while_open",
      "line",
      "not exists (select 1 from repair_order where id = new.order_id and closed_on is not null)",
    ),
    db_rules.on_delete(
      "line_removed_while_open",
      "line",
      "not exists (select 1 from repair_order where id = old.order_id and closed_on is not null)",
    ),
    db.step(
      "guarantee_orders",
      """
        alter table coverage add column order_id bigint references repair_order;
        create unique index one_guarantee_per_plan on coverage (order_id, plan_id)
        """,
    ),
    db_rules.drop("bill_is_final"),
    db_rules.on_update(
      "bill_is_final_until_reopened",
      "repair_order",
      "old.bill is null or new.bill is null",
    ),
    // Rules are checked at the commit, so the lines' rule doesn't see an order that went with them.
    db_rules.on_delete("order_removed_while_open", "repair_order", "old.bill is null"),
    // The first account's token is ADMIN_TOKEN, and a stored one would outlast a change to that.
    db.step(
      "admin_token_is_setting",
      """
        update account set token_hash = null where id = 1;
        alter table account
          add constraint admin_token_is_setting check (id <> 1 or token_hash is null)
        """,
    ),
    // It's null unless a day was given, and contracts.stet then works one out as it reads the row.
    db.step("add_coverage_bought_on", "alter table coverage add column bought_on date"),
    db.step("add_fault_part", "alter table fault add column part text references part"),
    db.step(
      "add_fault_dismissed_by",
      "alter table fault add column dismissed_by bigint references account",
    ),
    db.step(
      "add_fault_repaired_in",
      """
        alter table fault
          add column repaired_in bigint references repair_order,
          add constraint repaired_or_dismissed check (repaired_in is null or dismissed_by is null);
        create index fault_by_repaired_in on fault (repaired_in)
        """,
    ),
    db_rules.on_delete(
      "repaired_fault_stays",
      "fault",
      "old.repaired_in is null",
      message: "A closed order repaired that fault, so its report can't be removed.",
    ),
    // The report that a closed order's line was judged by. An open order has no rows here.
    db.step(
      "create_judgment",
      """
        create table judgment (
          line_id bigint primary key references line,
          fault_id bigint not null references fault);
        create index judgment_by_fault on judgment (fault_id)
        """,
    ),
    // An older build would bill work that was put off, so it must not start.
    db.step("add_line_work", "alter table line add column work text not null default 'repair'")
      .block_rollback(),
    db_rules.on_update(
      "line_changes_only_work_while_open",
      "line",
      """
        (new.id, new.order_id, new.part, new.description, new.cents, new.fault_id)
            is not distinct from (old.id, old.order_id, old.part, old.description, old.cents, old.fault_id)
          and not exists (select 1 from repair_order where id = old.order_id and closed_on is not null)
        """,
    ),
    db_rules.drop("line_is_final"),
    // The order whose closing entered a report, or gave it its part, so that reopening can undo
    // that.
    db.step(
      "add_fault_entered_in",
      """
        alter table fault
          add column entered_in bigint references repair_order,
          add column part_given_in bigint references repair_order;
        create index fault_by_entered_in on fault (entered_in);
        create index fault_by_part_given_in on fault (part_given_in)
        """,
    ),
    db_rules.on_update(
      "reading_changes_only_open_arrival_miles",
      "reading",
      """
        (new.id, new.vin, new.day) = (old.id, old.vin, old.day)
          and exists (select 1 from repair_order where reading_id = old.id and closed_on is null)
        """,
    ),
    // odometer_runs_forward only sees the readings that are added.
    db_rules.on_update(
      "corrected_odometer_runs_forward",
      "reading",
      """
        not exists (
          select 1 from reading other
          where other.vin = new.vin
            and ((other.day < new.day and other.miles > new.miles)
              or (other.day > new.day and other.miles < new.miles)))
        """,
      message: "That mileage is below an earlier day's reading, or above a later day's.",
    ),
    db_rules.drop("reading_is_final"),
    // The earliest day of the closings that have been undone. It's null until an order is reopened.
    db.step("add_order_once_closed_on", "alter table repair_order add column once_closed_on date"),
  ]
}
