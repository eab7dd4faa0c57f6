// Which of a car's reports matter to one of its orders.
import sql { Row }
import server/db { Tx }
import ./access
import ./coverage { Reading }
import ./faults { Fault }
import ./fields { Miles }
import ./orders { Order }
import ./reports { Report, State }

// `is_named` says that one of the order's lines names the report, and `is_for_part` that one is for
// its part. Neither is ever null, so they can be negated.
data Related is Row { fault: Fault, state: State, is_named: Bool, is_for_part: Bool }

fn related_to(order: Order) -> sql.Rows<Related> {
  """
    select *,
      id in (
        select line.fault_id from {access.lines()}
        where line.order_id = {order.id} and line.fault_id is not null) as is_named,
      part is not null and part in (
        select line.part from {access.lines()} where line.order_id = {order.id}) as is_for_part
    from {faults.faults_of(order.vin)}
    """
}

// Returns the reports that can judge the order's lines, or that closing it can change.
pub fn for_lines(edit tx: Tx, order: Order) -> List<Report> {
  tx.all<Report>("""
    select id, part, day, miles, state from {related_to(order)}
    where (is_named or (is_for_part and state = 'open'))
    order by id
    """)
}

// Returns the reports that a line could name, and that don't yet count for any line.
pub fn unused(edit tx: Tx, order: Order) -> List<Fault> {
  open = tx.all<Fault>("""
    select id, part, description, day, miles, entered_by, entered_at, dismissed_by, is_repaired
    from {related_to(order)}
    where state = 'open' and not is_named and not is_for_part
    order by id
    """)
  open.filter(fault => order.arrived_with(Reading { day: fault.day, miles: fault.miles }))
}

// Returns the first open or named report that the car arrived with, and that would come after its
// arrival if that were at these miles.
pub fn first_stranded_by(edit tx: Tx, order: Order, miles: Miles) -> Report? {
  above = tx.all<Report>("""
    select id, part, day, miles, state from {related_to(order)}
    where miles > {miles} and (state = 'open' or is_named)
    order by id
    """)
  above.first_where(report => order.arrived_with(report.reported))
}
