// Reading what earlier builds stored. None of this changes an answer about records that today's
// build has written from start to end.
import sql { Row }
import ./access
import ./coverage { Reading }
import ./reports

pub data Repaired is Row { fault_id: Int? }

// An order that was closed before there was a `repaired_in` repaired the reports that its repair
// lines name.
pub fn repaired_reports(vin: Str) -> sql.Rows<Repaired> {
  """
    select line.fault_id
    from {access.lines()} join {access.orders()} on repair_order.id = line.order_id
    where repair_order.vin = {vin} and repair_order.closed_on is not null
      and line.work = 'repair' and line.fault_id is not null
    """
}

// An order that was closed before there was a table of judgments judged each line by the report
// that it names. This is that report's id, in a statement that reads `line`.
pub const unsaved_judgment: Sql = "line.fault_id"

// A correction could once leave a line naming a report from after the car arrived. Closing saves no
// judgment for such a line either, but it was judged by the arrival.
pub fn without_later_report(reported: Reading, arrived: Reading) -> Reading {
  // No day or mileage from after the arrival counts against the customer.
  claim result.day <= arrived.day and result.miles <= arrived.miles

  // A report that the car arrived with isn't lost.
  claim result
    == if reported.day > arrived.day or reported.miles > arrived.miles { arrived } else { reported }

  if reports.is_as_early(reported, arrived) { reported } else { arrived }
}
