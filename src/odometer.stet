// Odometer readings. A rule in the database refuses one that would make the odometer run backward.
import error
import json { Json }
import sql { Row }
import time { Date }
import server/db { Page, Tx }
import server/http { Created }
import server/row
import server/verbs { Verbs }
import ./access { Credential, Employee }
import ./fields { Added, Day, Miles, Paging }
import ./vehicles { Vin }

pub fn add_routes(edit router: http.Router<Credential>) {
  router.query("GET /vehicles/:vin/readings", list_readings)
  router.change("POST /vehicles/:vin/readings", add_reading)
  router.change("DELETE /vehicles/:vin/readings/:id", remove_reading)
}

pub data NewReading is Json { day: Day, miles: Miles }

pub fn record(edit tx: Tx, vin: Vin, new: NewReading) -> Added {
  vehicles.check_known(edit tx, vin)
  fields.check_not_future(edit tx, new.day)
  row.required(tx.execute_one<Added>("""
    insert into {access.readings()} (vin, day, miles) values ({vin}, {new.day}, {new.miles})
    returning id
    """))
}

// Refuses miles that are below an earlier day's reading, just as the database would at the commit.
// It's only needed where another refusal would otherwise come first.
pub fn check_not_below_earlier(edit tx: Tx, vin: Vin, day: Date, miles: Miles) {
  higher = tx.one<Int>("""
    select id from {access.readings()} where vin = {vin} and day < {day} and miles > {miles} limit 1
    """)
  if higher is not none {
    fail error.conflict("That mileage is below an earlier day's reading, or above a later day's.")
  }
}

// A foreign key refuses this with 409 while the reading belongs to another record.
pub fn remove(edit tx: Tx, vin: Str, id: Int) {
  tx.must_change("delete from {access.readings()} where vin = {vin} and id = {id}")
}

data Listed is Json, Row { id: Int, day: Date, miles: Int }

fn list_readings(_: Employee, edit tx: Tx, vin: Vin, paging: Paging) -> Page<Listed> {
  vehicles.check_known(edit tx, vin)
  tx.page<Listed>(access.readings().where("vin = {vin}"), "day, miles, id", paging.page())
}

fn add_reading(_: Employee, edit tx: Tx, vin: Vin, new: NewReading) -> Created<Added> {
  Created(record(edit tx, vin, new))
}

// A mistyped reading has to be removable, or it could block every later one.
fn remove_reading(_: Employee, edit tx: Tx, vin: Vin, id: Int) { remove(edit tx, vin, id) }
