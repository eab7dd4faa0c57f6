// Reading what earlier builds stored. None of this changes an answer about records that today's
// build has written from start to end.
import sql { Row }
import ./access
import ./coverage { Reading }
import ./reports

pub data Repaired is Row { fault_id: Int? }

// An order that was closed before there was a `repaired_in` repaired the reports that its repair
// lines name.
pub fn repaired_reports() -> sql.Rows<Repaired> {
  """
    select line.fault_id
    from {access.lines()} join {access.orders()} on repair_order.id = line.order_id
    where line.work = 'repair' and repair_order.closed_on is not null
    """
}

pub data JudgedBy is Row { line_id: Int, fault_id: Int? }

// Stands in for the table of judgments. An order that was closed before there was one judged each
// line by the report that it names.
pub fn with_unsaved_judgments(order_id: Int) -> sql.Rows<JudgedBy> {
  """
    select line.id as line_id, coalesce(judgment.fault_id, line.fault_id) as fault_id
    from {access.lines()} left join {access.judgments()} on judgment.line_id = line.id
    where line.order_id = {order_id}
    """
}

// A correction could once leave a line naming a report from after the car arrived. Closing saves no
// judgment for such a line either, but it was judged by the arrival.
pub fn without_later_report(reported: Reading, arrived: Reading) -> Reading {
  // No day or mileage from after the arrival counts against the customer.
  claim result.day <= arrived.day and result.miles <= arrived.miles

  // A report that the car arrived with isn't lost.
  claim result
    == if reported.day > arrived.day or reported.miles > arrived.miles { arrived } else { reported }

  if reports.is_as_early(reported, arrived) { reported } else { arrived }
}
