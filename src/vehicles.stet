// Cars, and who has owned them.
import error
import json { Json }
import sql { Row }
import time { Date }
import server/db { Page, Tx }
import server/http { Created }
import server/verbs { Verbs }
import ./access { Credential, Employee }
import ./fields { Added, Day, Name, Paging }

pub fn add_routes(edit router: http.Router<Credential>) {
  router.query("GET /vehicles/:vin", show_vehicle)
  router.change("PUT /vehicles/:vin", put_vehicle)
  router.query("GET /vehicles/:vin/ownership-changes", list_sales)
  router.change("POST /vehicles/:vin/ownership-changes", add_sale)
  router.change("DELETE /vehicles/:vin/ownership-changes/:id", remove_sale)
}

// Cars from before 1981 have shorter VINs than today's 17 characters.
pub type Vin = Text where 1 <= it.size <= 17 and it.bytes.all(b => b is 'A'..='Z' | '0'..='9')

data Details is Json, Row { description: Name, first_owner: Name }

fn find(edit tx: Tx, vin: Vin) -> Details {
  error.found(tx.one<Details>("select * from {access.vehicles()} where vin = {vin}"))
}

// Fails with 404 for a car that isn't on record.
pub fn check_known(edit tx: Tx, vin: Vin) { _ = find(edit tx, vin) }

// A car is its buyer's from the day of the sale.
pub fn owner_on(edit tx: Tx, vin: Vin, day: Date) -> Text {
  tx.one<Text>("""
    select owner from {access.sales()} where vin = {vin} and day <= {day} order by day desc limit 1
    """)
    else find(edit tx, vin).first_owner
}

// Returns the days when the car changed hands. That leaves out a sale whose buyer has exactly the
// name of the car's owner on the day before.
pub fn handovers(edit tx: Tx, vin: Vin) -> List<Date> {
  tx.all<Date>("""
    select day from (
      select day, owner, lag(owner, 1, first_owner) over (order by day) as seller
      from {access.sales()} join {access.vehicles()} on vehicle.vin = sale.vin
      where sale.vin = {vin}) sold
    where owner <> seller
    """)
}

data Vehicle is Json { vin: Vin, description: Text, first_owner: Text, owner: Text }

fn show_vehicle(_: Employee, edit tx: Tx, vin: Vin) -> Vehicle {
  Details { description, first_owner } = find(edit tx, vin)
  Vehicle { vin, description, first_owner, owner: owner_on(edit tx, vin, fields.today(edit tx)) }
}

// Adds a car, or corrects its details.
fn put_vehicle(_: Employee, edit tx: Tx, vin: Vin, details: Details) {
  tx.execute("""
    insert into {access.vehicles()} (vin, description, first_owner)
    values ({vin}, {details.description}, {details.first_owner})
    on conflict (vin) do update
    set description = excluded.description, first_owner = excluded.first_owner
    """)
}

data Sale is Json, Row { id: Int, day: Date, owner: Text }

fn list_sales(_: Employee, edit tx: Tx, vin: Vin, paging: Paging) -> Page<Sale> {
  check_known(edit tx, vin)
  tx.page<Sale>(access.sales().where("vin = {vin}"), "day, id", paging.page())
}

data NewSale is Json { day: Day, owner: Name }

fn add_sale(_: Employee, edit tx: Tx, vin: Vin, new: NewSale) -> Created<Added> {
  check_known(edit tx, vin)
  fields.check_not_future(edit tx, new.day)
  Created(
    tx.execute_one<Added>("""
      insert into {access.sales()} (vin, day, owner) values ({vin}, {new.day}, {new.owner})
      on conflict (vin, day) do nothing returning id
      """)
      else fail error.conflict("The car already changed hands that day.", code: "already_sold")
  )
}

fn remove_sale(_: Employee, edit tx: Tx, vin: Vin, id: Int) {
  tx.must_change("delete from {access.sales()} where vin = {vin} and id = {id}")
}
